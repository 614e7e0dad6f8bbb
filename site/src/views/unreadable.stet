// Says that the saved decisions can't be read.
import ./clear_decisions { ClearDecisionsButton }

// `has_button` is false on a screen that has its own.
pub view UnreadableDecisions(has_button: Bool) {
  <div class="unreadable alert danger" role="alert">
    <p>
      <strong>"Your saved decisions can't be read."</strong>
      " None is used, and no new one is taken, until you clear them or start over."
    </p>
    if has_button { <ClearDecisionsButton/> }
  </div>
}
