// How to write each of the survey's texts.
import ../desk
import ../reading/sheets { column_names }
import ../reading/survey { Source }
import ../reports/files { write_csv }
import ./download { DownloadButton, download }

const example = """
  [Household]
  rooms: How many rooms?
    number

  [Each person]
  works: Do they work?
    choose Yes, No
  job: What is the job?
    text
    if works = Yes
  """

pub view QuestionnaireHelp() {
  <h2>"Writing the rules"</h2>
  <p>"Give each question a name and its wording, then its kind of answer, then when it's asked."</p>
  <pre>{example}</pre>
  <ul>
    <li>"A rule can test any question above it, with " <code>"= != < <= > >="</code> "."</li>
    <li><code>"if crop = Rice, Maize"</code> " takes either answer."</li>
    <li>
      "Join tests with "
      <code>"and"</code>
      " or with "
      <code>"or"</code>
      ". Several "
      <code>"if"</code>
      " lines must all be true."
    </li>
    <li>
      "A refused or unknown answer only passes a test that names it, as "
      <code>"if pay = refused"</code>
      " does."
    </li>
  </ul>
}

pub view SheetHelp(source: Source) {
  live columns = column_names(desk.loaded.questionnaire, source is :interviews)

  <h2>"Laying out the sheet"</h2>
  <p>"Use CSV, or cells pasted from a spreadsheet, with a row for each person."</p>
  <ul>
    <li>
      "The first row names the columns: " <code>"household"</code> ", "
      if source is :interviews { <code>"interviewer"</code> ", " }
      <code>"person"</code> " and each question."
    </li>
    <li>"A household's own answers can be on any of its rows."</li>
    <li>
      "Namesakes are told apart by their answers, so a decision about one lapses if those change."
    </li>
    <li>
      "Write "
      <code>"refused"</code>
      " or "
      <code>"unknown"</code>
      " for those answers, in place of any code such as -99."
    </li>
    <li>
      "Leave a cell blank, or write " <code>"skipped"</code> ", if the question wasn't asked."
    </li>
  </ul>
  <DownloadButton
    disabled={not desk.loaded.has_questionnaire()}
    on.click={download(source.file_name, write_csv(@columns, []))}
  >
    "Blank sheet"
  </DownloadButton>
}
