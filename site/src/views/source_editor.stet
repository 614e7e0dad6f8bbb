// Edits one of the survey's three texts, and says what was read from it.
import icons { Icon }
import uploads
import extra/code_view { CodeField, Mark }
import widgets/dialog
import widgets/toasts
import ../desk
import ../reading/problems { Problem }
import ../reading/sheets { Sheet }
import ../reading/survey { Source, Survey, households_only_in }
import ../rules/questions { Questionnaire }
import ../rules/wording { count_questions }
import ../sample/sample
import ./download { DownloadButton, download }

const most_problems_shown = 5
const most_names_shown = 6

action open_file(source: Source, file: File) {
  overlap if running

  text = await Files.read_text(file) else {
    toasts.show(
      "{Files.name(file)} isn't UTF-8 text. Save it as “CSV UTF-8” or plain text.",
      kind: :error,
    )
    return
  }

  replaced = Text(desk.sources.text(source))
  desk.set_source(source, text)

  // The supervisor may have no other copy of their own text, so that offer has no time limit.
  is_own = not replaced.is_blank() and replaced != sample.sources.text(source)
  duration = if is_own { 0s } else { 10s }
  notice = "Opened {Files.name(file)}."
  while await toasts.show_with_button(notice, "Put back", duration: duration) {
    if desk.sources.text(source) == text or await confirm_replacing(source) {
      desk.set_source(source, replaced)
      return
    }
  }
}

fn confirm_replacing(source: Source) -> Bool {
  await dialog.confirm(
    "Put back the earlier text?",
    detail: "The text of the {source.name} has changed since that file was opened. What's there now will be lost.",
    accept: "Replace it",
    is_destructive: true,
  )
}

pub view SourceEditor(source: Source) {
  var draft = Text(desk.sources.text(source))

  live saved = Text(desk.sources.text(source))
  live found = first_few(desk.loaded.problems(source))

  // The text is also changed by a file that's opened, and by other tabs.
  task follow_saved {
    restart on @saved
    @draft = @saved
  }

  fn open_first(files: [File]) {
    if files.first() is some(file) { open_file(source, file) }
  }

  <uploads.DropZone class="editor" on.files={open_first(value)}>
    <div class="row">
      <uploads.FileButton multiple={false} accept=".txt,.csv,.tsv" on.files={open_first(value)}>
        <Icon name={icons.folder_open}/>
        "Open a file"
      </uploads.FileButton>
      <DownloadButton class="ghost" on.click={download(source.file_name, @draft)}>
        "Download"
      </DownloadButton>
    </div>
    <CodeField
      aria-label="Text of the {source.name}"
      value={edit @draft}
      marks={marks_for(@found, @draft)}
      on.input={desk.set_source(source, @draft)}
    />
    <div class="reading" role="status">
      for at, problem in @found key at {
        <p class="danger"><b>"Line {problem.line}: "</b> {problem.message}</p>
      }
      for sentence in summary(desk.loaded, source) { <p>{sentence}</p> }
    </div>
  </uploads.DropZone>
}

fn first_few(all: [Problem]) -> List<Problem> { all[..min(all.size, most_problems_shown)] }

fn marks_for(found: [Problem], text: Str) -> List<Mark> {
  lines = text.lines()
  found.filter_map(problem => Mark {
    line: problem.line,
    start: 0,
    end: (try lines.get(problem.line - 1)).size,
  })
}

fn summary(loaded: Survey, source: Source) -> List<Text> {
  problem_count = loaded.problems(source).size
  if problem_count > most_problems_shown {
    return ["And {problem_count - most_problems_shown} more."]
  }

  if problem_count > 0 { return [] }

  match source {
    :questionnaire => questionnaire_summary(loaded.questionnaire)
    _ if not loaded.has_questionnaire() => ["This will be read once the questionnaire is ready."]
    :interviews => sheet_summary(loaded.interviews, loaded.callbacks, "Not called back")
    :callbacks => sheet_summary(loaded.callbacks, loaded.interviews, "No interview to compare with")
  }
}

fn questionnaire_summary(questionnaire: Questionnaire) -> List<Text> {
  (household, person) = (questionnaire.household.size, questionnaire.person.size)
  var sentences: List<Text> = [
    "Read {count_questions(household)} for the household, and {person} for each person.",
  ]
  if questionnaire.forms is some(forms) and not forms.is_empty() {
    sentences.push("Callback forms: {list_some(forms.map(form => copy form.name))}.")
  }

  sentences
}

fn sheet_summary(sheet: Sheet, other: Sheet, unmatched_label: Str) -> List<Text> {
  households = sheet.visits.size.with_noun("household", "households")
  people = sheet.visits.sum(visit => visit.people.size).with_noun("person", "people")
  var sentences: List<Text> = ["Read {households} and {people}."]
  unmatched = households_only_in(sheet, other)
  if not unmatched.is_empty() { sentences.push("{unmatched_label}: {list_some(unmatched)}.") }
  if not sheet.ignored_columns.is_empty() {
    sentences.push("Columns that aren't used: {list_some(sheet.ignored_columns)}.")
  }

  sentences
}

fn list_some(names: [Text]) -> Text {
  if names.size <= most_names_shown { return names.join(", ") }
  "{names[..most_names_shown].join(", ")} and {names.size - most_names_shown} more"
}
