// Says what the browser wouldn't save, for as long as that's unsaved.
import ../desk

pub view UnsavedWork() {
  what = unsaved_part(desk.are_sources_unsaved, desk.are_decisions_unsaved) else return

  <div class="unsaved alert danger" role="alert">
    <p>
      <strong>"Your latest {what} aren't saved. A reload will lose them."</strong>
      " You can still work and download. Make room in this browser, and the next such change will try again."
    </p>
  </div>
}

table unsaved_part(has_edits: Bool, has_decisions: Bool) -> Str? {
  true  | true  => "decisions and edits to the survey"
  true  | false => "edits to the survey"
  false | true  => "decisions"
  false | false => none
}
