// The two calls to a household.
import ./answers { Entry }
import ./audit { Audit }

pub table Side | title: Str {
  interview    | "Interview"
  callback     | "Callback"
}

pub fn Side.record(self, audit: Audit) -> [Entry] {
  match self {
    :interview => audit.interview
    :callback => audit.callback
  }
}
