// Reads the three texts that make up a survey, and matches each interview with its callback.
import json { Json }
import ../rules/fixed_columns { person_column }
import ../rules/questions { Questionnaire }
import ../rules/reviews { Review }
import ../rules/saved { Index, Saved }
import ../rules/spelling { plain }
import ../rules/visits { Visit }
import ./problems { Problem }
import ./questionnaire { read_questionnaire }
import ./sheets { Sheet, read_sheet }

pub table Source | title: Str      | file_name: Str {
  questionnaire  | "Questionnaire" | "questionnaire.txt"
  interviews     | "Interviews"    | "interviews.csv"
  callbacks      | "Callbacks"     | "callbacks.csv"
}

pub data Sources { questionnaire: Text = "", interviews: Text = "", callbacks: Text = "" }
pub Sources is Json

pub fn Sources.text(self, source: Source) -> Str {
  match source {
    :questionnaire => @questionnaire
    :interviews => @interviews
    :callbacks => @callbacks
  }
}

pub fn Sources.set_text(edit self, source: Source, text: Str) {
  match source {
    :questionnaire => @questionnaire = text
    :interviews => @interviews = text
    :callbacks => @callbacks = text
  }
}

pub data Survey {
  questionnaire: Questionnaire,
  questionnaire_problems: List<Problem>,
  interviews: Sheet = Sheet {},
  callbacks: Sheet = Sheet {},
}

// The sheets are left unread until there's a sound questionnaire to read them by.
pub fn read_survey(sources: Sources) -> Survey {
  // Whatever is in the sheets, the questionnaire is only blamed for its own mistakes.
  claim result.questionnaire_problems == read_questionnaire(sources.questionnaire).1

  (questionnaire, questionnaire_problems) = read_questionnaire(sources.questionnaire)
  var survey = Survey { questionnaire, questionnaire_problems }
  if survey.has_questionnaire() {
    survey.interviews = read_sheet(sources.interviews, questionnaire, :interview)
    survey.callbacks = read_sheet(sources.callbacks, questionnaire, :callback)
    if questionnaire.person.is_empty() {
      on_forms = Set.of(
        survey.callbacks.visits.filter(it => it.form is not none).map(it => plain(it.household))
      )
      drop_one_sided_people(edit survey.interviews, survey.callbacks, on_forms)
      drop_one_sided_people(edit survey.callbacks, survey.interviews, on_forms)
    }
  }

  survey
}

// With no questions for each person, a sheet needn't list anyone. If it doesn't, the people in the
// other sheet aren't missing from it. The households in `on_forms` go by their form instead.
fn drop_one_sided_people(edit sheet: Sheet, other: Sheet, on_forms: Set<Text>) {
  if other.visits.is_empty() or lists_people(other) or not lists_people(sheet) { return }

  for edit visit in sheet.visits {
    if not on_forms.has(plain(visit.household)) { visit.people.clear() }
  }

  if not lists_people(sheet) { sheet.ignored_columns.push(person_column) }
}

fn lists_people(sheet: Sheet) -> Bool { sheet.visits.any(visit => not visit.people.is_empty()) }

pub fn Survey.has_questionnaire(self) -> Bool {
  @questionnaire_problems.is_empty() and not @questionnaire.all().is_empty()
}

pub fn Survey.problems(self, source: Source) -> [Problem] {
  match source {
    :questionnaire => @questionnaire_problems
    :interviews => @interviews.problems
    :callbacks => @callbacks.problems
  }
}

pub fn Survey.problem_count(self) -> Int { Source.all.sum(source => @problems(source).size) }

// Nothing is compared while there's a problem, since a row that wasn't read would look like a slip.
pub fn Survey.reviews(self, saved: Saved) -> List<Review> {
  if @problem_count() > 0 { return [] }

  positions = positions_by_name(@callbacks.visits)
  index = Index(saved)
  @interviews.visits.filter_map(interview => {
    callback = @callbacks.visits[try positions.get(plain(interview.household))]
    decided = index.decisions_for(interview, callback, @questionnaire.person)
    Review(@questionnaire, interview, callback, decided)
  })
}

// The names of the households that are in one sheet and not in the other.
pub fn households_only_in(sheet: Sheet, other: Sheet) -> List<Text> {
  positions = positions_by_name(other.visits)
  sheet.visits
    .filter(visit => not positions.has(plain(visit.household)))
    .map(visit => copy visit.household)
}

fn positions_by_name(visits: [Visit]) -> Map<Text, Size> {
  var positions = Map<Text, Size>()
  for at, visit in visits { positions[plain(visit.household)] = at }

  positions
}
