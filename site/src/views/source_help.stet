// How to write each of the survey's texts.
import ../desk
import ../reading/columns { column_names }
import ../reading/survey { Source }
import ../reports/files { write_csv }
import ../rules/sides { Side }
import ./download { DownloadButton, download }

const example = """
  [Household]
  rooms: How many rooms?
    number

  [Each person]
  works: Do they work?
    choose Yes, No
  job: What is the job?
    text
    if works = Yes
  """

const example_tolerances = """
  hours: How many hours?
    number within 2
  pay: How much pay?
    number within 10%
  """

const example_forms = """
  [Callbacks]
  short: rooms, works
  roster: person
  """

pub view QuestionnaireHelp() {
  <h2>"Writing the rules"</h2>
  <p>"Give each question a name and its wording, then its kind of answer, then when it's asked."</p>
  <pre>{example}</pre>
  <ul>
    <li>"A rule can test any question above it, with " <code>"= != < <= > >="</code> "."</li>
    <li><code>"if crop = Rice, Maize"</code> " takes either answer."</li>
    <li>
      "Join tests with "
      <code>"and"</code>
      " or with "
      <code>"or"</code>
      ". Several "
      <code>"if"</code>
      " lines must all be true."
    </li>
    <li>
      "A refused or unknown answer only passes a test that names it, as "
      <code>"if pay = refused"</code>
      " does."
    </li>
  </ul>
  <h2>"Numbers that are close enough"</h2>
  <p>
    "Give a number question a tolerance, and the calls' numbers may be that far apart without being a cause. The record keeps the interview's."
  </p>
  <pre>{example_tolerances}</pre>
  <ul>
    <li>"A percentage is of the interview's number."</li>
    <li>"Blanks, refusals and unknowns are never close to anything."</li>
    <li>
      "Numbers that could lead to different questions are still a cause, as 14 and 16 are under "
      <code>"if age >= 15"</code> "."
    </li>
  </ul>
  <h2>"Shorter callbacks"</h2>
  <p>
    "If callbacks repeat only some questions, end with a form for each version. The other questions are shown as not checked."
  </p>
  <pre>{example_forms}</pre>
  <ul>
    <li>"A form has to list every question that its questions' rules read."</li>
    <li>
      "It compares members if it lists " <code>"person"</code> " or any of each person's questions."
    </li>
    <li>
      "The callbacks sheet names each household's form, so no question can be called "
      <code>"form"</code> "."
    </li>
  </ul>
}

pub view SheetHelp(source: Source) {
  live side = if source is :interviews { Side.interview } else { Side.callback }
  live columns = column_names(desk.loaded.questionnaire, @side)

  <h2>"Laying out the sheet"</h2>
  <p>"Use CSV, or cells pasted from a spreadsheet, with a row for each person."</p>
  <ul>
    <li>
      "The first row names the columns: " <code>"household"</code> ", "
      if source is :interviews { <code>"interviewer"</code> ", " }
      <code>"person"</code> " and each question."
    </li>
    <li>"A household's own answers can be on any of its rows."</li>
    if source is :callbacks {
      <li>
        "If the questionnaire has forms, name a household's in a " <code>"form"</code>
        " column, on any of its rows. With none given, it repeated every question. Without that column, every household has the first form."
      </li>
      <li>
        "Only the forms that are used need their columns. Leave blank what a household's form doesn't cover."
      </li>
    }
    <li>
      "Namesakes are told apart by their answers, so a decision about one lapses if those change."
    </li>
    <li>
      "Write "
      <code>"refused"</code>
      " or "
      <code>"unknown"</code>
      " for those answers, in place of any code such as -99."
    </li>
    <li>
      "Leave a cell blank, or write " <code>"skipped"</code> ", if the question wasn't asked."
    </li>
  </ul>
  <DownloadButton
    disabled={not desk.loaded.has_questionnaire()}
    on.click={download(source.file_name, write_csv(@columns, []))}
  >
    "Blank sheet"
  </DownloadButton>
}
