import ../rules/answers { Entry }
import ../rules/wording { show_entry }

// An entry's words. Each kind of entry that isn't a plain answer has a look of its own.
pub view EntryText(entry: Entry) {
  <span class="entry {look_of(entry)}">{show_entry(entry)}</span>
}

table look_of(entry: Entry) -> Literal {
  :answered(:refused) => "refused"
  :answered(:unknown) => "unknown"
  :answered(_)        => "given"
  :skipped            => "skipped"
  :unasked            => "unasked"
  :disputed           => "disputed"
  :waiting            => "waiting"
  :unchecked          => "unchecked"
}
