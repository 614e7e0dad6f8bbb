import widgets/dialog
import widgets/toasts
import ../desk

action clear_if_confirmed() {
  skip if running

  is_sure = await dialog.confirm(
    "Clear all decisions?",
    detail: "Every ruling and pairing will be removed, and Undo can't bring them back. The questionnaire and both sheets will stay.",
    accept: "Clear them",
    is_destructive: true,
  )
  if not is_sure { return }

  desk.clear_decisions()
  toasts.show("Cleared the decisions.")
}

pub view ClearDecisionsButton() {
  <button on.click={clear_if_confirmed()}>"Clear decisions"</button>
}

// `has_button` is false on a screen that has its own.
pub view UnreadableDecisions(has_button: Bool) {
  <div class="unreadable alert danger" role="alert">
    <p>
      <strong>"Your saved decisions can't be read."</strong>
      " None is used, and no new one is taken, until you clear them or start over."
    </p>
    if has_button { <ClearDecisionsButton/> }
  </div>
}
