// Where the supervisor gives the page a questionnaire and the two sheets of answers.
import icons { Icon }
import widgets/dialog
import widgets/tabs
import ../desk
import ../reading/survey { Source }
import ./clear_decisions { ClearDecisionsButton }
import ./source_editor { SourceEditor }
import ./source_help { QuestionnaireHelp, SheetHelp }

pub view SurveyScreen() {
  var source =
    Source.all.first_where(it => not desk.loaded.problems(it).is_empty()) else :questionnaire

  action start_over(with_sample: Bool) {
    skip if running

    is_sure = await dialog.confirm(
      if with_sample { "Go back to the sample?" } else { "Start a blank survey?" },
      detail: "The questionnaire, both sheets and all your decisions will be removed from this browser.",
      accept: "Start over",
      is_destructive: true,
    )
    if not is_sure { return }

    if with_sample { desk.load_sample() } else { desk.start_blank() }
    @source = :questionnaire
  }

  <main class="flow">
    <header>
      <hgroup>
        <h1>"The survey"</h1>
        <p>
          "Type, paste or open your questionnaire and both sets of answers. They stay in this browser."
        </p>
        <p>"Opening new sheets keeps your decisions. For a new round, clear them."</p>
      </hgroup>
      <div class="row">
        <button class="ghost" on.click={start_over(true)}>"Load the sample"</button>
        <ClearDecisionsButton/>
        <button on.click={start_over(false)}>"Start blank"</button>
      </div>
    </header>
    <tabs.Tabs
      id="sources"
      aria-label="Parts of the survey"
      items={Source.all}
      selected={@source}
      on.select={@source = value}
    >
      view label(tab) {
        problems = desk.loaded.problems(tab).size
        {tab.title}
        if problems > 0 { " " <span class="badge danger">"{problems}"</span> }
      }
    </tabs.Tabs>
    <tabs.Panel id="sources">
      <div class="source">
        <SourceEditor key={@source} source={@source}/>
        <aside class="panel">
          if @source is :questionnaire {
            <QuestionnaireHelp/>
          } else {
            <SheetHelp source={@source}/>
          }
        </aside>
      </div>
    </tabs.Panel>
  </main>
}

// Stands in for the other screens, whose counts would be wrong or empty.
pub view NothingToCompare() {
  live problems = desk.loaded.problem_count()

  <main class="flow narrow">
    <div class="empty">
      <Icon name={icons.file_text}/>
      <h1>"Nothing to compare yet"</h1>
      if @problems > 0 {
        <p>"The survey has {@problems.with_noun("problem", "problems")} to fix first."</p>
      } else {
        <p>
          "Add a questionnaire, and at least one household that has both an interview and a callback."
        </p>
      }
      <a class="button primary" href="/?screen=survey">"Open the survey"</a>
    </div>
  </main>
}
