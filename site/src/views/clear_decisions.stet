// The button that removes every decision, once that's confirmed.
import widgets/dialog
import widgets/toasts
import ../desk

action clear_if_confirmed() {
  skip if running

  is_sure = await dialog.confirm(
    "Clear all decisions?",
    detail: "Every ruling and pairing will be removed, and Undo can't bring them back. The questionnaire and both sheets will stay.",
    accept: "Clear them",
    is_destructive: true,
  )
  if not is_sure { return }

  desk.clear_decisions()
  toasts.show("Cleared the decisions.")
}

pub view ClearDecisionsButton() {
  <button on.click={clear_if_confirmed()}>"Clear decisions"</button>
}
