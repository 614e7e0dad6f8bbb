# Interview and Callback

This is a page for survey supervisors. To check an interview, you call the household back and ask
the questions again. One answer decides which questions follow, so a single slip can look like
twenty. The page compares the two calls, and groups their differences under the answer that first
sent them down different paths. You settle each of those causes. You then get a consistent record,
the questions still to ask, and counts of the slips that shortened each interviewer's calls.

The page runs in your browser with no server, and keeps its data there. It's written in Stet, whose
pages are experimental and have been tried mostly in Chromium.

## Starting it

Run `stet run --watch` in this folder, and open http://127.0.0.1:8080. The page opens on a made-up
survey that you can try. To publish it, run `stet release`, which writes the site to site/dist.

## A first survey

1. Open **Survey**, press **Start blank**, and confirm with **Start over**.

2. Paste this into the **Questionnaire** tab. It only asks about rent and arrears if the home is
   rented.

   ```
   tenure: Owned or rented?
     choose Owned, Rented
   rent: What is the rent?
     number
     if tenure = Rented
   arrears: Is any overdue?
     choose Yes, No
     if tenure = Rented
   ```

3. Paste Kim's two interviews into the **Interviews** tab.

   ```
   household,interviewer,tenure,rent,arrears
   A,Kim,Owned,,
   B,Kim,Rented,300,No
   ```

4. Paste what the same households said later into the **Callbacks** tab.

   ```
   household,tenure,rent,arrears
   A,Rented,450,refused
   B,Owned,,
   ```

5. Open **Households**. Household A has “3 differences, 1 cause”, because the calls disagree on
   tenure, and so only the callback asked the other two questions. A map shows both paths, and the
   cause has a card below it.

6. On that card, take the callback's answer, Rented. The card says “One slip by Kim. Shortened the
   call by 2 questions.” If you look at **Interviewers** now, it says “These counts may change, with
   1 cause still to settle.”

7. In **Households**, press **Next household**, and take the callback's answer in B too. That slip
   lengthened the call by 2 questions, since Kim asked about a rent that B doesn't pay.

8. Open **Interviewers**. The sentence about counts that may change has gone, and Kim has this row.

   | Called back | Differences | To settle | Slips | Shortened a call | Questions cut by those slips | Checked | Slip rate |
   |-|-|-|-|-|-|-|-|
   | 2 | 6 | 0 | 2 | 1 | 2 | 2 | 100.0% |

9. In **Households**, open the **Settled record** tab and press **All settled records**, which
   downloads this file.

   ```
   household,interviewer,person,tenure,rent,arrears,in household
   A,Kim,,Rented,450,refused,
   B,Kim,,Owned,skipped,skipped,
   ```

In a larger survey, a settled path can reach questions that neither call answered. **Still to ask**
lists those, and takes their answers. A household's **People** tab lets you correct who is who.
Ctrl+Z undoes a decision.

## Limits

The page can mislead you in these cases, and gives no warning.

- **An interview that broke off** gets a slip for each blank that you settle, and not one for
  stopping.
- **A callback that reached nobody** still counts as a check if it has a row. Its blanks are causes
  and count as answers checked. If both calls are blank, they're said to agree.
- **Some faulty sheets are read with no problem.** A sheet that was cut short has wrong or blank
  answers, and one that was pasted twice gives everyone a namesake. A comma with no quotes shifts its
  row if the last cell is blank. Between tabs, a lone `"` as a ditto mark in two rows joins them, and
  the Tab key types spaces instead of starting a cell. Free text such as “Skipped” or “Unsettled” is
  read as a blank.
- **Two households with one name** are read as one, unless their interviewers or their household
  answers clash.
- **A roster, which is a callback that only lists the members, has just their names to go by.**
  Mario and Maria Rossi can pass as one person with no doubt, and namesakes are paired by the order of
  their rows. With no questions for each person, one household's roster also makes causes of the
  members of another, if that one has no form and its callback lists nobody.
- **“Two people” outlasts a corrected sheet.** If you part two people and then correct a name so that
  they match, they stay apart, and any slip stays too. Pair them again in People.
- **The filter of “Every slip”** offers each spelling of an interviewer's name separately, so it can
  leave out some of their slips. The totals above it count them all.
- **Undo can erase another tab's work.** While one tab's decisions are unsaved, Undo there erases what
  another tab has saved since.

## The rules

### The questionnaire

A question has a name and its wording, then its kind of answer, and then any *rule* for when it's
asked. The kind is `choose` with a list of choices, `number` or `text`. The questions under
`[Each person]` are asked of every member, and those above are the household's.

```
[Household]
tenure: Is this home owned or rented?
  choose Owned, Rented, Rent-free

[Each person]
age: How old are they?
  number
job: What work do they do?
  text
  if age >= 15 and tenure = Owned, Rented
```

- A rule tests any question above it with `= != < <= > >=`, so a household's question can't depend on
  its members' answers. An `if` line joins its tests with `and` or with `or`, and several `if` lines
  must all be true.
- Only an answer meets a test, and never a blank. A refusal or an unknown only meets a test that
  names it.
- Whatever follows `choose` is a list of choices, so `choose Late, Paid within 30` has no tolerance.

### The sheets

A sheet is CSV, or cells pasted from a spreadsheet, with a row for each person. Commas, semicolons,
tabs or `|` separate its cells. You can type, paste or open each of the three texts. If a file
replaces a text of yours, you can put that back until you dismiss the notice or reload.

- The columns are `household`, `interviewer` (in the interviews only), `person` and each question's
  name. Survey names any column that isn't used.
- A cell holds an answer, `refused`, `unknown` or nothing, and `skipped` is the same as nothing. A
  code such as -99 is read as a number, so replace it with one of those words first.
- Between tabs, a cell that goes on after its closing quote is read as it's written, as
  `"Boda" driver` is. It's a problem if its quoted part has a tab, a line break or a doubled quote,
  since cells or rows may have run together. With any other separator, it's always a problem.
- Only a household that has both an interview and a callback is compared. Nothing is compared while
  any line of the three texts has a problem, since a row that wasn't read would look like a slip.

### Words and numbers

- Words and names match whatever their case and spacing, and whether an accented letter is one
  character or two. The page shows them as they were written. An accent itself counts, so Tomas isn't
  Tomás, and Weiß isn't Weiss.
- The letters i, I, ı and İ count as one, since the page can't know the language. So Kır and Kir are
  one household, two namesakes, or a choice that's listed twice.
- A number has at most 4 places, and two numbers have to match exactly unless their question has a
  tolerance.
- A number that may be in thousands is a problem. In a rule's test of a number question, that's a comma
  between a digit and exactly three digits, so write `1200` or `1, 200`. In a sheet with semicolons,
  it's one to three digits that don't start with 0, a point and exactly three digits, with or without
  a sign. Anywhere else a point is a decimal point, so 1.200 is 1.2.

### Causes and the settled record

A call's *path* is the questions that its own answers lead to. A question is *skipped* if the rules
led past it, and *unasked* if they led to it and its cell is blank. Skipped, unasked, refused and
unknown all stay distinct. An answer that's off its own call's path is shown, but never used.

- A *cause* is a question that both calls reached and on which they differ, even if one of them left
  it unasked. Every other difference goes under the cause that led to it, or under the first if
  several did.
- You settle a cause with a *ruling*, which is the interview's answer, the callback's or another. A
  cause needs none once the settled path skips it.
- The settled record holds answers only for the questions on its own path. It keeps an answer that
  nobody disputes, and lists a question that nobody has answered as still to ask. A question *waits*
  while an open answer could still lead to it.
- A household is complete when nothing in its record is disputed, waiting or unasked, and no pair of
  people is in doubt.

### Who is who

- A name that each call lists exactly once in a household is paired with itself, whatever the
  answers. Everyone else is guessed from those who are left. Either can be wrong, as when a callback
  renumbers its members, and a pairing that you make by hand overrides both.
- Looking through someone's possible partners changes nothing until you pick one.
- A pair is *in doubt*, until you decide, if their names aren't alike, or if they disagree on two or
  more of the questions that every person is asked. The notice shows what disagrees. Blanks,
  refusals, unknowns and numbers at most 1 apart don't disagree here. Tolerances play no part in
  guessing or doubting people.
- A member who's in only one call is one cause. Their answers go under it, apart from any that a
  differing answer of the household's also decided.
- Namesakes in a sheet are numbered, as Ana and Ana (2). Someone whom only the callback lists, under
  another member's name, is Ana (callback).
- With no form and no questions for each person, members are only compared if both sheets list some.

### Slips

- A *slip* is a question that the interview reached and that was settled otherwise, however many
  differences came from it. A question that both calls left blank becomes one when you fill it in.
- You can excuse a slip that wasn't the interviewer's fault, and it then counts against nobody.
- A slip *shortened* a call if, because of it, the interview missed more questions on the settled
  path than it asked off that path. The difference is the questions that it *cut*.
- A question that two slips each hid counts under the first, even if that one is excused. With `and`,
  the excused answer alone would have led past it. With `or` it wouldn't, and this gives the
  interviewer the benefit of the doubt.
- The answers *checked* are the questions that both calls reached, plus one for each member compared.
  A household shows that number beside its form, or beside “Whole questionnaire”.
- The *slip rate* is the percentage of an interviewer's checked answers that are slips counting
  against them, to one place, with halves rounded up. A slip that isn't among the answers checked
  isn't in the rate. With nothing checked the rate is a dash, which sorts after the others and is
  blank in the download.

### Numbers that are close enough

A number question may have a *tolerance*, which is an amount or a percentage.

```
hours: For how many hours?
  number within 2
pay: What did they earn?
  number within 10%
```

- Two unequal numbers are *close enough* if both calls reached the question and they're at most that
  far apart. A percentage is of the interview's number, ignoring its sign. It isn't rounded, and may
  be over 100. Blanks, refusals and unknowns are never close to anything.
- Such a pair counts as checked, and is no difference, cause or slip, so calls with no other
  difference “agree”. The map marks it, and the household says how many it has.
- The record and its download keep the interview's number. On the page, the Callback column has the
  callback's own, and the basis is “Close enough” unless the settled path skips the question or
  waits.
- A tolerance never decides which questions are asked. Under `if age >= 15`, ages of 14 and 16 are a
  cause, even if the form leaves out the question that they lead to. So a birthday can be a slip,
  which you can excuse. Each test is taken alone, so 39 and 41 are a cause under
  `if hours > 39 and hours < 41`.
- Numbers that a rule tells apart are still accepted if other answers decide that rule anyway. Those
  have to be answers that no ruling can change, and that the calls agree on exactly or the form
  leaves unchecked. So under `if sex = Female and age <= 49`, a man's 49 and 50 can be close enough.
- Capitals, and a space before `%`, don't matter. A tolerance that's missing, negative or not one
  number is a problem on its line, and so is `text within 1`.

### Callbacks that repeat only some questions

A questionnaire may end with a `[Callbacks]` section, which has a *form* on each line. No question
may then be called `form`.

```
[Callbacks]
short: tenure, age, job
roster: person
```

- A form has a name of its own, which is any words before the colon. It lists at least one question,
  in any order, and must list every question that its questions' rules read. A question that's listed
  twice counts once.
- A form compares members if it lists `person` or any of each person's questions. People are then
  guessed and doubted by their names and the form's questions alone. If it doesn't, the interview's
  members stand.
- The callbacks sheet gives a household's form in a `form` column, on any of its rows. With none
  given, the whole questionnaire was repeated. Without that column every household has the first
  form, or the whole questionnaire if the section is empty.
- The sheet needs only the columns of the forms that it uses. An unknown form, two forms for one
  household, and an answer or a person that the form doesn't cover are problems on their row.
- A question outside the form is *not checked*, as the map and the record show. It's never a
  difference or a cause, and isn't among the answers checked. It can still be a slip, if you fill in
  its blank, or be among the questions that a slip cut.
- Where the settled path reaches such a question, the record keeps the interview's answer if that was
  on the interview's own path. Otherwise it's still to ask. Where the path skips it, the answer is
  dropped, and is listed on the card of the first settled cause that dropped it.

### Decisions, when the texts change

Your *decisions* are your rulings and your pairings by hand. They outlast an edit or a newly opened
sheet, since most of those are new exports of the same round. For a new round, **Clear decisions** in
Survey removes them all, along with Undo's history, and keeps the three texts.

- A decision stays with its person, wherever their row stands. If they have a namesake in their
  household's sheet, now or when it was made, it applies only to the row whose own answers are all as
  they were then. Adding or removing a question that they answered is a change too. Identical rows go
  by their order, and so do decisions that were saved before the page kept people's answers with
  them.
- A decision that an edit has put out of use has *lapsed*, and comes back if the edit is reversed. A
  ruling lapses if its question or its member is renamed, if either call's answer to it changes, or
  if the question no longer takes the ruling's answer.
- A ruling also lapses if its member is now guessed to be someone else, which a new order of the rows
  can cause where two guesses tie. A change to whether members are compared makes the rulings about
  paired members lapse.
- A ruling lapses, too, if an edit gives its question another answer that nobody disputes. That
  happens when a tolerance accepts the pair, or when a question that the callback left blank leaves
  the form. If the record has the ruling's answer all the same, it isn't counted as lapsed.
- A household says how many of its rulings have lapsed, and can be complete all the same. That notice
  can't be dismissed, and goes when the edit is reversed or the decisions are cleared.
- The count leaves out lapsed pairings, and rulings that the settled path has only set aside. It also
  leaves out a ruling about a pairing that you've since changed by hand, so long as its people and
  answers are still in the sheets. A household that's renamed or removed has no page on which to
  count its rulings.
- If two rulings come to be about one question and member, the later stands. Decisions that were
  saved under several spellings of one household all apply, and the interview's spelling wins a
  clash. Those that were saved while ı and İ were letters of their own keep their people and answers.

### Saving

The browser saves the three texts and the decisions as you go, and holds about 5 MB. With 480
households called back, a ruling or an edit took up to a third of a second, and a ruling on every
cause took 0.3 MB.

- While the browser won't save a decision or an edit, every screen says which is unsaved, and that a
  reload will lose it. You can still work and download. That notice can't be dismissed, and goes only
  when everything is saved.
- Once there's room, the next decision saves all the decisions, and the next edit saves all three
  texts. Neither saves the other. If another tab has saved its own meanwhile, this tab's stay unsaved.
- If the saved decisions can't be read, every screen says so. None is used or overwritten, and no new
  one is taken, until you've confirmed clearing them or starting over.
- If the three saved texts can't be read, the page shows the sample's, with no notice.

### Downloads

- The settled records have a row for each member, apart from anyone who's settled as not belonging. A
  cell with no answer says `skipped`, `unasked` or `unsettled`.
- Their last column is `in household`. It says `unsettled` if the member's belonging is still open or
  their pair is in doubt, and otherwise `yes`, even where the form doesn't compare members. It's blank
  on a row with no person, and isn't used if the file is read back as a sheet.
- A cell that a spreadsheet would run as a formula has a `'` put before it, which is taken off if the
  file is read back.

## What's proved, and what's only tested

`stet prove` proves the claims in the code, for any questionnaire, answers, rulings, forms and
tolerances. Most of the proofs begin once the three texts have been read and a household's decisions
have been found, and end before anything is drawn, saved or written to a file. They take the members
as they've been paired, and a wrong pair can hide differences or add some. They say nothing of code
that panics.

### Proved

**The settled record** holds answers only on its own path. Each is one that a call or the supervisor
gave to that very question, and an undisputed answer on the path is kept. Only a ruling settles a
disagreement, unless it's two numbers that are close enough. A question is unasked, waiting or
skipped just when the rules above say, and what's skipped or answered stays so however the open
questions are then ruled on. A household is said to be complete just when it is, and a cause is still
to settle until it's ruled on or skipped.

**A ruling** is only used for its own question and member, and only while both calls' answers are the
ones that it was about. Other capitals, spacing or encoding don't lose it. Someone with a namesake
must still have all the same answers, if the ruling was saved with those.

**Causes.** Every difference is linked to one cause, which is the first if there are several. If two
calls wrote down the same things on the form but for one answer, that's the only cause.

**Slips.** There's one slip for each question that the interview reached and that was settled
otherwise, and none for a question that it was led past. The questions that it cut are counted as
above. None is counted under two slips, and none that differs is lost between them. A slip counts
against an interviewer just when it's been ruled on and not excused, and the list of slips has a row
for each of those and no other.

**Totals.** Each interviewer with a callback has one row, which has the sums over their own
households and the slip rate of those sums. Only the slips that shortened a call add to the questions
cut. A household never has more slips in the rate than answers checked.

**Members.** A pairing lists everyone in both calls once, each with their own partner, however it's
changed by hand. A name that each call lists exactly once is paired with itself, unless a pairing by
hand is about either of the two. No two members are given the same name. Each member gets the
questionnaire's own questions and rules, with the answers of the two people who were paired. A rule
reads only questions above its own, which are the household's or that member's.

**Tolerances.** Only two numbers that are within their tolerance are ever accepted, with nothing
rounded, however large they are. They're always accepted if each single test treats them alike. An
accepted pair counts as checked, is no difference, cause or slip, and leaves the interview's number
in the record whatever was ruled. The interview's accepted numbers would have led the callback to the
same questions on its form.

**Forms.** The answers checked are just those that both calls reached and the form has, and a
question outside the form is never a difference or a cause. Where the path reaches such a question,
the record has the interview's answer if that was on its own path, and otherwise only one that was
asked since. The answers listed as dropped are just the unchecked ones on the interview's path that
the settled path skips. Within its form, a callback's record is what a whole callback's would be.

**The downloaded record** has a word of its own for each of refused, unknown, skipped, unasked and
unsettled, and a member's cells are that member's settled answers and gaps. A row only says `yes`
under `in household` if its member is settled as belonging and their pair isn't in doubt.

**A questionnaire's problems** are those that it has when it's read alone, whatever is in the sheets.

**The page** only starts a blank survey, loads the sample or clears the decisions after you've
confirmed. That proof rests on Stet's experimental model of a page.

### Only tested

`stet test` runs the tests, some of which need Chromium. These jobs are tested and not proved:

- The page reads the questionnaire, its tolerances, its forms and the sheets, and matches each
  interview with its callback and its form. It spots namesakes and notes their answers, and takes no
  choice or free text that's spelled like a gap.
- It decides which words and names are the same, and which answers a question allows. The proofs take
  its word for both.
- It refuses a form that leaves out a question which its rules read. The proofs rely on that, and
  it's checked again on every comparison.
- It guesses who everyone else is, doubts some pairs, and makes and reads back a pairing by hand.
- It accepts two numbers because other answers decide their rule. That the whole settled path is the
  same with either call's accepted numbers is only tested too.
- It makes, excuses, saves and undoes a ruling. It finds a household's saved decisions, reads their
  older forms, and counts the rulings that have lapsed. It leaves unreadable decisions alone, and
  says what's unsaved.
- It gives each member a row in the downloaded record, beside their own name, with `yes` or
  `unsettled` for each who should have it. It orders the columns, writes the numbers and the CSV, and
  makes the downloads of the counts and of the questions still to ask.
- It draws everything, including the sums in headings, each answer's basis, “Not checked”, and the
  card on which a dropped answer is listed.

That the lists in a comparison have the same length, and that a position is inside its list, is
checked at run time wherever it isn't proved.

## The code

The code is in site/src. desk.stet holds the state, and views/ draws it. The other folders have no
vars or views.

| Where | What it does |
|-|-|
| reading/ | It reads the three texts. grid.stet splits a sheet into cells, columns.stet finds its columns, and sheets.stet builds its visits. |
| rules/ | It compares and settles a household, starting from reviews.stet. layout.stet is only for the prover, and says what `lay_out` has to make. |
| rules/spelling.stet | It says when two texts or answers are the same. |
| rules/decisions.stet | It has a household's decisions. saved.stet saves and finds those, and older_decisions.stet reads what earlier versions saved. |
| reports/ | It makes the counts and the downloads. |
| drawing/ | It lays out the map. |
| sample/ | It has the made-up survey. |
| testing/ | It has the tests' shared helpers, in surveys.tests for the rules and pages.tests for the page. |

example.tests goes through the first survey above. reports/model.tests takes made-up surveys from
their text to their downloads, and compares those with a plain model that shares no code with the
page. Its questions all take numbers, and half of its surveys have a form and half have tolerances.
rules/decisions.tests has another model, of where each decision goes when rows are moved, added,
changed or removed.

The page uses Stet's look, data_table, code_view, undo, uploads, icons, dialog, toasts, tabs, menus,
tooltips and shortcuts. It leaves out these parts:

- It has no tree_view, since a cascade is short, always open, and has nothing to select.
- It has no diff_view, since that compares lines of text, and these differences follow rules.
- It has no zoomable, since the map only grows sideways, and scrolls with its names pinned.
- It has no panes, since neither column needs resizing.
- It has no combobox or sortable, since a household is small enough to pair with the Select of menus.
