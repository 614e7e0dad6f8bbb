// The frame of the page. Its address is all in the query string, so any static host can serve it.
import icons { Icon }
import widgets/dialog
import widgets/shortcuts
import widgets/toasts
import widgets/tooltips
import ./desk
import ./views/follow_ups { CallSheet }
import ./views/households { Households }
import ./views/interviewers { Interviewers }
import ./views/survey_screen { NothingToCompare, SurveyScreen }
import ./views/unreadable { UnreadableDecisions }
import ./views/unsaved { UnsavedWork }

// Each of these erases every decision, and Undo can't bring them back.
claim before desk.clear_decisions() { dialog.confirm returned true }
claim before desk.start_blank() { dialog.confirm returned true }
claim before desk.load_sample() { dialog.confirm returned true }

table Screen   | title: Str {
  households   | "Households"
  ask          | "Still to ask"
  interviewers | "Interviewers"
  survey       | "Survey"
}

type Shortcut = undo | redo

const commands: List<shortcuts.Command<Shortcut>> = [
  shortcuts.Command { id: :undo, label: "Undo", keys: "mod+z" },
  shortcuts.Command { id: :redo, label: "Redo", keys: "mod+shift+z" },
]

view Page(screen: Screen = :households, household: Text = "") at "/" {
  var listener = shortcuts.Listener()

  // A change to the query string scrolls nothing by itself.
  task start_at_top {
    restart on screen, household
    Window.scroll_to("top")
  }

  fn press(key: KeyEvent) {
    shortcut = @listener.press(key, commands) else return
    match shortcut {
      :undo => desk.step_back()
      :redo => desk.step_forward()
    }
  }

  <div class="shell" id="top" on.keydown={press(event)}>
    <header>
      <a class="brand" href="/"><Icon name={icons.split}/>"Interview and Callback"</a>
      <nav aria-label="Screens">
        for each_screen in Screen.all {
          <ScreenLink screen={each_screen} is_open={each_screen == screen}/>
        }
      </nav>
      <UndoButtons/>
    </header>
    <title>"{screen.title} · Interview and Callback"</title>
    <UnsavedWork/>
    if desk.are_decisions_unreadable { <UnreadableDecisions has_button={screen is not :survey}/> }
    match screen {
      :survey => <SurveyScreen/>
      _ if desk.reviews.is_empty() => <NothingToCompare/>
      :households => <Households chosen={household}/>
      :ask => <CallSheet/>
      :interviewers => <Interviewers/>
    }
    <dialog.ConfirmDialog/>
    <toasts.ToastList/>
    <tooltips.Tooltips/>
  </div>
}

view ScreenLink(screen: Screen, is_open: Bool) {
  <a href="/?screen={screen.name}" aria-current={if is_open { "page" }}>
    <Icon name={icon_for(screen)}/>
    {screen.title}
    if screen is :ask and desk.unasked_count > 0 {
      <span class="badge warning">"{desk.unasked_count}"</span>
    }
  </a>
}

table icon_for(screen: Screen) -> icons.Drawing {
  :households   => icons.house
  :ask          => icons.phone
  :interviewers => icons.users
  :survey       => icons.file_text
}

view UndoButtons() {
  <div class="row">
    <button
      class="ghost icon"
      aria-label="Undo"
      data-tip="Undo a decision"
      disabled={not desk.can_undo}
      on.click={desk.step_back()}
    >
      <Icon name={icons.undo_2}/>
    </button>
    <button
      class="ghost icon"
      aria-label="Redo"
      data-tip="Redo"
      disabled={not desk.can_redo}
      on.click={desk.step_forward()}
    >
      <Icon name={icons.redo_2}/>
    </button>
  </div>
}
