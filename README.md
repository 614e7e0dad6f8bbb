# Interview and Callback

A page for survey supervisors. It compares each interview with its quality-control callback, and
traces a cascade of different answers to the one question that sent the calls down different paths.
You settle each cause, and get a consistent record, the questions still to ask, and counts of the
slips that shortened each interviewer's calls.

It runs in the browser with no server, and keeps its data there. It's written in Stet, whose pages
are experimental and have been tried mostly in Chromium.

    stet run --watch    # serves it at http://127.0.0.1:8080
    stet test           # some of the tests need Chromium
    stet prove
    stet release        # writes the site to site/dist

## What the owner has settled

1. **A decision stays with its person.** Namesakes are accepted. If someone has a namesake in their
   household's sheet, now or when a ruling or a pairing by hand was made, that decision applies only
   to the row whose own answers are all as they were then, wherever it stands. With no such row, it
   lapses. Rows that are identical still go by their order, and so do decisions that were saved
   before the page kept each person's answers with them.
2. **A pair is in doubt** if their names aren't alike. Whatever the names, it's also in doubt if two
   or more of the questions that every person is asked disagree. Blanks, refusals, unknowns and
   numbers at most 1 apart don't disagree here. The notice shows what does.
3. **A household says how many of its rulings have lapsed** because the questionnaire or a sheet
   changed. Those that the settled path or a pairing by hand has only set aside aren't counted. A
   household can be complete all the same.
4. **Saved decisions that can't be read are never overwritten without a confirmation.** Every screen
   says that they can't be read. None is used, and no new one is taken, until you've confirmed
   clearing them or starting over.
5. **Opening sheets keeps the decisions,** since most are new exports of the same round. For a new
   round, “Clear decisions” in Survey removes all rulings, pairings and Undo's history, and keeps the
   three texts.
6. **A number that may be in thousands is a problem.** In a test of a number question, that's a comma
   between a digit and exactly three digits, so write `1200` or `1, 200`. In a sheet that's separated
   by semicolons, it's one to three digits that don't start with 0, a point and exactly three digits,
   with or without a sign. Anywhere else a point is a decimal point, so 1.200 is 1.2. A code such as
   -99 is a number.
7. **Looking through someone's possible partners changes nothing** until you pick one.
8. **Between tabs, a cell that goes on after its closing quote is read as it's written,** as
   `"Boda" driver` is. The other separators are strict.
9. **A question that two slips each hid counts under the first.** If that one is excused, it counts
   against nobody. With `and`, the excused answer alone would have led past it. With `or` it
   wouldn't, and this gives the interviewer the benefit of the doubt.
10. **A callback may repeat only the questions of a form.** A question that it didn't repeat is never
    a difference or a cause, and is never shown or counted as checked. Whatever the form, the settled
    record holds answers only on its own path, and one branching answer is one slip. Without a
    `[Callbacks]` section, every survey and saved decision gives the answers that it did before
    there were forms.
11. **The notice of lapsed rulings can't be dismissed.** It goes when the edit is reversed, or the
    decisions are cleared.
12. **Two numbers may be close enough,** if their question has a tolerance. Numbers that are further
    apart are never accepted. An accepted pair leaves the interview's own number in the record, and
    never counts against the interviewer. Without a tolerance, every survey and saved decision gives
    the answers that it did before there were tolerances.
13. **A name that each call lists exactly once in a household is paired with itself,** whatever the
    answers, unless you've changed either one's pairing by hand. Case and spacing don't count.
    Everyone else is guessed from those who are left. This can be wrong, as when a callback
    renumbers its members. Such a pair is only in doubt by rule 2, and People corrects it.
14. **Unsaved work never looks saved.** While the browser won't save a decision or one of the three
    texts, every screen says so, and that a reload will lose it. That notice can't be dismissed, and
    goes only when everything is saved. You can still work and download.
15. **The download of settled records ends with `in household`.** That's `unsettled` if the member's
    belonging is still open or their pair is in doubt, and otherwise `yes`, even where the form
    doesn't compare members. It's blank on a row with no person. Someone who's settled as not
    belonging has no row. If the download is read back as a sheet, that column isn't used.
16. **Wherever case is ignored in words and names, i, I, ı and İ are one letter,** since the page can't
    know the language. The price is that Kır and Kir are the same word: one household, two namesakes,
    or a choice that's listed twice. Other accents still count, and the page shows what was written.
    Decisions that were saved while those letters were told apart keep their people and answers.

## Using it

It opens on a made-up survey.

- **Households** maps both calls' paths, with a card for each cause. Choose the interview's answer,
  the callback's or another. Its tabs also let you correct who is who, and read or download the
  settled record. Ctrl+Z undoes a decision.
- **Still to ask** lists what the settled paths reach and neither call answered, and takes the
  answers.
- **Interviewers** counts the slips, those that shortened a call, and the answers checked. The *slip
  rate* is the percentage of an interviewer's checked answers that are slips counting against them,
  to one place, with halves rounded up. With nothing checked it's a dash, and blank in the download.
- **Survey** takes your own questionnaire and two sheets of answers, typed, pasted or opened. If a
  file replaces a text of yours, you can put that back until you dismiss the notice or reload. It
  also clears the decisions for a new round.

A questionnaire is text like this. A rule tests any question above it with `= != < <= > >=`. It joins
tests with `and` or with `or`, and several `if` lines must all be true.

    [Household]
    tenure: Is this home owned or rented?
      choose Owned, Rented, Rent-free
    rent: What is the rent each month?
      number
      if tenure = Rented

    [Each person]
    age: How old are they?
      number
    job: What work do they do?
      text
      if age >= 15 and tenure = Owned, Rented

A sheet is CSV, or cells from a spreadsheet, with a row for each person. Its columns are `household`,
`interviewer` (for the interviews), `person` and each question's name. A cell holds an answer,
`refused`, `unknown`, or nothing. Codes such as -99 have to be replaced by those words first.

### Numbers that are close enough

A number question may have a *tolerance*, which is an amount or a percentage.

    hours: For how many hours?
      number within 2
    pay: What did they earn?
      number within 10%

- **Two numbers are *close enough*** if both calls reached the question and they're at most that far
  apart. A percentage is of the interview's number, ignoring its sign, and isn't rounded. Equal numbers
  simply agree. Blanks, refusals and unknowns are never close to anything.
- **A tolerance never decides which questions are asked.** Under `if age >= 15`, ages of 14 and 16 are
  a cause whatever the tolerance, even if the form leaves out the question that they lead to. They're
  only accepted if answers that the calls agree on exactly, and that no ruling can change, decide the
  matter anyway. So under `if sex = Female and age <= 49`, a man's 49 and 50 can be close enough.
- **An accepted pair** is no difference, cause or slip, and counts as checked. The record and its
  download keep the interview's number. On the page its basis is “Close enough”, and the Callback
  column has the callback's own number. The map marks it, and the household says how many it has.
- **An earlier ruling on it** isn't used, and counts as lapsed unless it was for the interview's
  number. It's back if the tolerance is taken off.
- Guessing and doubting people don't use tolerances.
- Capitals, and a space before `%`, don't matter. A tolerance that's missing, negative or not one
  number is a problem on its line, and so is `text within 1`.
- What follows `choose` is always choices, so `choose Late, Paid within 30` has no tolerance.

### Callbacks that repeat only some questions

A questionnaire may end with a `[Callbacks]` section, which has a *form* on each line. No question
may then be called `form`.

    [Callbacks]
    short: tenure, age, job
    roster: person

- **A form** lists the questions that a callback repeats, in any order and any capitals. It needs a
  name of its own, at least one question, and every question that its questions' rules read. It
  compares members if it lists `person` or any of each person's questions. If it doesn't, the
  interview's members stand.
- **The callbacks sheet** gives a household's form in a `form` column, on any of its rows. With none
  given, the whole questionnaire was repeated. Without that column, every household has the first
  form. The sheet needs only the columns of the forms that it uses. An unknown form, two forms for one
  household, and an answer or a person that the form doesn't cover are problems on their row.
- **A question outside the form is *not checked*,** as the map and the record show. Within the form,
  blanks count as ever. People are guessed and doubted by names and the form's questions alone. So
  with a roster alone, namesakes are paired by their rows' order.
- **The answers *checked*** are the form's questions that both calls reached, plus one for each member
  compared. A household shows that number, and its form.
- **Where the settled path reaches an unchecked question,** the record keeps the interview's answer, if
  that was on the interview's own path. Otherwise it's still to ask. Where the path skips it, the
  answer is dropped, and is listed on the card of the settled cause that dropped it.
- **Slips and the questions that they cut** include unchecked questions. A slip that isn't one of the
  answers checked, such as a blank that you fill in outside the form, isn't in the slip rate.
- Changing a form can make rulings lapse, like any other edit.

## The rules that it keeps

These are proved for any questionnaire, answers and rulings, whatever the forms and the tolerances
(site/src/rules and site/src/reports). They take the members as they've been paired. Beyond the names
that each call lists once, guessing who is who is only tested. A wrong pair can hide differences or
add some.

**The settled record**

- **It holds answers only for questions on its own path.** A question is on that path just when the
  record's earlier answers meet its rule. Only an answer meets a test, and never a gap.
- **A question is unasked just when the settled path reaches it and nobody has answered it.** An
  answer that's off its own call's path doesn't count.
- **A question waits only while an answer that its own rule reads is open,** which means disputed,
  unasked or waiting. It's skipped just when part of its rule has failed, and that part reads no open
  answer. So what's skipped or answered stays so, however the open questions are then ruled on.
- **No answer is made up, or turned into another.** Each settled answer is one that a call or the
  supervisor gave to that very question, so a skip, a refusal and an unknown stay distinct. A
  refusal or an unknown only opens a branch that names it.
- **Only the supervisor settles a disagreement,** unless it's two numbers that are close enough. An
  undisputed answer on the path is kept.
- **A ruling is only used for its own question and member,** and only while both calls' answers are
  the ones that it was about. Other capitals, spacing or encoding don't lose it. Someone with a
  namesake, then or now, must still have all the same answers. Spotting namesakes, and noting their
  answers, is only tested.
- **A household is complete just when nothing in its record is disputed, waiting or unasked,** and no
  pair is in doubt. A cause is still to settle until it's ruled on or the settled path skips it.
- **In the download, refused, unknown, skipped, unasked and unsettled each have a word of their
  own,** and a member's cells are that member's settled answers and gaps.
- **A row only says `yes` under `in household` if that member is settled as belonging,** and their pair
  isn't in doubt. That each such member does get `yes`, and the others `unsettled`, is only tested.

**Forms**

- **A question that the callback didn't repeat is never a difference or a cause, and is never counted
  as checked.** The answers checked are just those that both calls reached and the form has. Which
  form a household has, and what that lists, is only tested, as is drawing “Not checked”.
- **Where the settled path reaches such a question,** the record has the interview's answer if that
  was on the interview's own path, and otherwise only one that was asked since.
- **Within its form, a callback's record is what a whole callback's would be.** With no form, no
  question is unchecked.
- **The unchecked answers that are listed as dropped** are just those on the interview's path that the
  settled path skips. Which card lists each is only tested.
- **A form has every question that its rules read.** The proofs rely on this, and don't prove it. It's
  tested that any other form is refused, and it's checked on every comparison.

**Tolerances**

- **Only two numbers that are within their question's tolerance are ever accepted,** with nothing
  rounded, however large they are. With no tolerances, the calls are compared just as they are.
- **An accepted pair counts as checked, and is no difference, cause or slip.** Wherever the settled
  path reaches it, the record has the interview's own number, whatever was ruled.
- **A tolerance never decides which questions are asked.** What's proved is that the interview's
  accepted numbers would have led the callback to the same questions on its form. That the settled
  path is the same with either call's numbers, on the form or off it, is only tested.
- **Numbers within their tolerance are no difference if no rule tells them apart.** That's proved
  where each single test, such as `age >= 15`, treats the two alike. Numbers on either side of a
  range are still a cause, as 39 and 41 are under `if hours > 39 and hours < 41`. Accepting a pair
  because other answers decide its rule is only tested.

**Members**

- **A pairing lists everyone in both calls once,** each with their own partner, however it's changed
  by hand.
- **A name that each call lists exactly once is paired with itself,** unless a pairing by hand is
  about either of the two.
- **No two members of a household are given the same name.**
- **A member's rules read only that member's answers and the household's.** Each member gets the
  questionnaire's own questions and rules, with the answers of the two people who were paired. A
  rule only ever tests questions above its own.

**Causes and slips**

- **Every difference is linked to one cause:** a question that both calls reached, and on which they
  differ. If several answers each kept a call away from a question, it goes under the first cause.
  If two calls wrote down the same things on the form but for one answer, that's the only cause.
- **Differences caused by one branching answer count as one error.** There's one slip for each
  question that the interview reached and that was settled otherwise, and none for a question that
  it was led past.
- **The questions that a slip cut** are those under it that the settled path reaches and the
  interviewer left blank, less those that they answered and the settled path skips. No question is
  counted under two slips, and none that differs is lost between them.
- **A slip counts against an interviewer just when it's been ruled on and not excused.** The list
  of slips has a row for each of those, and no other.
- **Each interviewer with a callback has one row of totals,** which are the sums over their own
  households that were called back. Only the slips that shortened a call add to the questions cut.
- **The slip rate** is that of those totals, to the nearest tenth with halves rounded up, and there's
  none just when nothing was checked. It only counts slips that are among the answers checked, so a
  household never has more of those than answers.

**A questionnaire's problems** are those that it has when it's read alone, whatever is in the sheets.

**The page** only starts a blank survey, loads the sample or clears the decisions after you've
confirmed. That proof rests on Stet's experimental model of a page.

### Where the proofs stop

Apart from the last two rules, they begin once the questionnaire and the sheets have been read, and
end before anything is drawn, saved or written to a file. They say nothing of code that panics. These
are only tested:

- Reading the questionnaire, its tolerances, its forms and the sheets, and matching each interview
  with its callback. That includes keeping namesakes apart, and that no choice or free text is
  spelled like a gap.
- Which names and words are the same but for their case, spacing or accents' encoding, and which
  answers a question allows. The proofs take the page's word for both.
- Guessing who everyone else is, which pairs are in doubt, and making and reading back a pairing by
  hand.
- Counting the rulings that have lapsed.
- Finding a household's saved decisions, bringing older ones up to date, and putting each member's
  name beside their own answers.
- Which members get a row in the downloaded record, its columns' order, how a number is written, the
  downloads of the counts and of the questions still to ask, and the CSV itself.
- Making, excusing and saving a ruling, Undo, leaving unreadable decisions alone, and saying what's
  unsaved.
- All that's drawn, including the sums in headings and each answer's basis in the record.

site/src/reports/model.tests takes made-up surveys from their text to their downloads, and compares
those with a plain model that shares no code with the page. Its questions all take numbers.
Half of its surveys have a form, and half have tolerances.
site/src/rules/decisions.tests has another model, of where each decision goes when rows are moved,
added, changed or removed. It's what checks that a new order never moves one to a different person.

That the lists in a comparison have the same length, and that a position is inside its list, is
checked at run time wherever it isn't proved.

## What the brief left open

- *Skipped* means that the rules led past a question. A cell that's blank or says `skipped`, on a
  question that the rules lead to, is *unasked*. If the other call answered it, that's a cause.
- An answer that's off its own call's path is shown in the record, but never used.
- A member who's in only one call is one cause. Their answers go under it, apart from any that a
  differing answer of the household's also decided. If there are no questions for each person,
  members are only compared when both sheets list some. If the household has a form, that decides.
- Namesakes in a sheet are numbered, as Ana and Ana (2). Someone whom only the callback lists, under
  another member's name, is Ana (callback).
- A slip *shortened* a call if, because of it, the interview missed more questions on the settled
  path than it asked off that path. Only settled answers make slips, so a question that both calls
  left blank becomes one when you fill it in. You can excuse a slip that wasn't the interviewer's.
- Without a tolerance, numbers have to match exactly. Words and names match whatever their case and
  spacing, and whether an accented letter is one character or two. An accent itself counts, so Tomas
  isn't Tomás, and Weiß isn't Weiss.
- Numbers that a rule tells apart are a cause even within their tolerance, since accepting them would
  leave differences with no cause, or questions unasked. They're settled and counted like any other,
  so a birthday across a rule's limit can still be a slip, which you can excuse. An interview's answer
  that the form leaves unchecked can decide such a rule, as an agreed one can.
- A tolerance has at most 4 places, like any number, and a percentage may be over 100.
- An accepted pair that the settled path skips or waits for has that as its basis, and is still
  counted as close enough. If a household's only unequal answers are close enough, its calls “agree”.
- A ruling lapses if either call's answer to that question is changed, or the question or the
  member is renamed. A namesake's rulings and pairings also lapse if any answer of theirs is added,
  changed or removed, even by adding or removing its question. They come back if the edit is
  reversed. If two rulings come to be about one question and member, the later stands.
- If decisions were saved under several spellings of one household, they all apply. Where two clash,
  the one under the interview's spelling stands.
- A ruling also counts as lapsed if a change gives its question another answer that nobody
  disputes, or has its member guessed to be someone else. Where two guesses tie, a new order of the
  rows can do that. One about a pairing that you've since changed by hand is only set aside, so long
  as its people and answers are still in the sheets. Lapsed pairings aren't counted, and a household
  that's renamed or removed has no page on which to count its rulings.
- A ruling on a blank in the callback lapses when its question leaves the form, if the interview has
  another answer on its own path. If the record keeps the ruling's answer, it isn't counted as lapsed.
  A change to whether members are compared makes the rulings about paired members lapse.
- A `[Callbacks]` section may be empty, and every household then repeats the whole questionnaire. A
  form's name is any words before the colon, and a question that it lists twice counts once.
- An unchecked answer that two settled causes each dropped is listed under the first, as it's
  counted.
- With no form, a household says “Whole questionnaire” beside its answers checked. An interviewer with
  nothing checked sorts after the rates.
- If the three saved texts can't be read, the page shows the sample's, with no notice.
- Once there's room, the next decision saves all the decisions, and the next edit saves all three
  texts. Neither saves the other. If another tab has saved its own meanwhile, this tab's stay unsaved.
- Nothing is compared while any line has a problem, since an unread row would look like a slip.
- A downloaded cell that a spreadsheet would run as a formula has a `'` put before it, which is
  taken off if that sheet is read back.
- Between tabs, a cell that goes on after its closing quote is still a problem if its quoted part has
  a tab, a line break or a doubled quote, since that may be two cells or rows that have run together.
- A household's question can't depend on its members' answers.
- The browser holds about 5 MB. With 480 households called back, a ruling or an edit took up to a
  third of a second, and a ruling on every cause took 0.3 MB.

## The code

In site/src, rules/ has the comparison, reading/ the parsers, reports/ the counts and downloads, and
drawing/ the map's layout. None of those has vars or views. desk.stet holds the state, and views/
draws it. rules/layout.stet is only for the prover, and says what `lay_out` has to make.
rules/saved.stet finds a household's saved decisions, and brings older ones up to date.

The page uses Stet's look, data_table, code_view, undo, uploads, icons, dialog, toasts, tabs, menus,
tooltips and shortcuts. These parts were left out:

- tree_view, since a cascade is short, always open, and has nothing to select.
- diff_view, since it compares lines of text, and these differences follow rules.
- zoomable, since the map only grows sideways, and scrolls with its names pinned.
- panes, since neither column needs resizing.
- combobox and sortable, since a household is small enough to pair with the Select of menus.
