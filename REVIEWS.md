# Reviews

## 2027-01-09, of 5ee8f80

I drove the built page in Chromium, with real clicks, files and downloads. These were all right:

- 150 random households with choices, tolerances and forms, settled on the page. Their downloaded
  records kept to their own paths, and the slips matched a count made separately.
- Odd household names in addresses and downloads, the largest number, byte-order marks, Windows line
  ends, double clicks, Ctrl+Z in and out of the editor, two tabs, and putting back a replaced text.
- Size. A ruling took under a second with 2,000 callbacks, and 1.5 s with 200 households of six
  people and 150 questions each.

### Bugs, worst first

**1. Two people whom both calls list under the very same names are paired crosswise, and the calls
are said to agree.**

    [Each person]
    sex: Sex?
      choose M, F
    age: Age?
      number
    school: School?
      choose Yes, No
      if age >= 5

    household,interviewer,person,sex,age,school        household,person,sex,age,school
    H,Kim,1001-03,F,4,                                 H,1001-03,F,9,Yes
    H,Kim,1001-04,F,9,Yes                              H,1001-04,F,4,

- *Right:* 4 differences and 2 causes, as the page gives when the two are called `3` and `4`, or at
  least a pair in doubt. The calls disagree on each child's age, and one of them put each child's
  answers under the other's name.
- *Seen:* “The two calls agree” and “This household's record is complete”, with no doubt. Only the
  People tab shows that 1001-03 was paired with 1001-04. It's the same with sisters called Mariana
  and Mariama, or Daniela and Daniele.

**2. Once the notice of a failed save is dismissed, later rulings are lost with no warning.**

Load sheets that nearly fill the browser's storage. I used the sample's interviews 3,009 times over
(5.2 MB) and its callbacks 5 times, with each copy's households numbered. Settle Okafor0, Okafor1 and
Okafor2, which is 12 rulings. The fifth brings “Your changes couldn't be saved on this device”. Press
Dismiss, make the other seven, and reload.

- *Right:* each ruling that isn't saved says so, or the page goes on showing that there's unsaved
  work. The one notice was about an earlier change.
- *Seen:* no notice for any of the seven, and all three households were “Settled”. After the reload
  only the first 4 rulings were left.

**3. With no questions for each person, the download shows a disputed member as settled.**

    tenure: Owned or rented?
      choose Owned, Rented
    [Callbacks]
    roster: person

    household,interviewer,person,tenure        household,person
    H,Kim,Ana,Owned                            H,Ana
    H,Kim,Ghost,                               H,Chidi

Settle nothing, and download “All settled records”.

- *Right:* something marks Ghost and Chidi as unsettled. The page has both as “Disputed”, and the
  download says `unsettled` for every other dispute, as it does in Chidi's row in the sample.
- *Seen:* the rows `H,Kim,Ana,Owned`, `H,Kim,Ghost,Owned` and `H,Kim,Chidi,Owned`. The file is the
  same as after ruling that both belong, so it has a household of three where each call found two.

**4. Numbers within their tolerance are a cause, though their rule treats them alike.** This is minor.

Give `hours` the kind `number within 2`, and give a later question the only rule,
`if hours > 39 and hours < 41`. The interview has 39, and the callback has 41.

- *Right:* close enough. Both numbers skip that question, and README.md only excepts numbers that a
  rule tells apart.
- *Seen:* “1 difference, 1 cause”.

### For the owner to decide

I saw each of these. Most are gaps that README.md names, and may be deliberate.

- **With a roster alone, different people with like names pass as one.** Mr Okafor in the interview
  and Mrs Okafor in the callback give “The two calls agree”, with no doubt. So do Mario and Maria
  Rossi, 1001-04 and 1001-05, and 王小明 and 王小红.
- **With a roster alone, namesakes go by row order.** If the interview has Ana, 70, and Ana, 8, and
  the callback has one Ana, the child is the one who's missing, with no doubt.
- **“Two people” outlasts a corrected sheet.** Part Abuela from Rosa in Navarro, and rule that Abuela
  isn't listed. Then correct Rosa to Abuela in the callbacks. Dana Reyes keeps a slip for listing her,
  though both sheets now do, and “Abuela (callback)” is a new cause.
- **A birthday across a rule's limit can be a slip.** With age `within 1` and Mateo 14 and then 15,
  taking the callback's age gives Dana Reyes a slip that cut 7 questions, unless it's excused.
- **Saved texts that can't be read** show the sample with no notice, and the next edit saves the
  sample in their place. The page offers no way back to the old text.
- **Renaming a household in both sheets** puts its rulings out of use, and no notice counts them.
- **A sheet that's cut short or pasted twice is read with no problem.** Cut inside Kofi's pay of 240,
  the callback has 24 and two blanks, which are three causes. Pasted twice, everyone has a namesake,
  and each of those is a cause.
- **Ditto marks in pasted cells join rows.** Between tabs, a lone `"` as the job of Bo and of Cy below
  him gives Bo the job “38 H Kim Cy” and Cy's age. Cy is lost, and no line has a problem.
- **`choose Yes, No within 1`** is no problem while nothing says “No”, and the page offers the answer
  “No within 1”. A real `choose Late, Paid within 30` is reported as a fault whenever a sheet has
  one, which also turns off “Blank sheet”.
- **The sample's own rulings carry over.** Follow “load your own” on a first visit, and open a survey
  that has a household called Tran. It says that 1 ruling has lapsed, though you've made none.
- **A questionnaire whose lines end in a bare carriage return** is read as one line. The sample's
  begins with a comment, so it gives “Read 0 questions”, with no problem.

## 2027-01-09, a second review, of 3607868

I drove the built page in Chromium, and looked where the first review hadn't. Its four bugs aren't
fixed yet, so the numbers here go on from them. These were all right:

- 6,800 random steps of ruling, pairing, Undo, Redo and Back, while another tab moved, copied and
  removed rows and changed the questionnaire. Nothing panicked, and 150 reloads changed no count.
- Cells pasted along with a picture of them, dropped files, and files that are empty, in UTF-16 or in
  a Windows code page. Numbers such as `1e3`, `.5` and `-0`, Greek and Cyrillic capitals, and a
  downloaded record with formulas and quotes, read back as the interviews.
- Sorting and downloading the counts, double clicks on doubts and on questions still to ask, very long
  names and answers, dark mode, and a phone's width.
- Size. A ruling took 0.2 s in a household of 30 people with 200 questions each, and an answer took
  0.5 s with 1,500 still to ask. A key in the editor took 0.4 s with 2,000 callbacks.

### Bugs, worst first

**5. Turkish words and names don't match their own capitals.**

    job: Job?
      text

    household,interviewer,job        household,job
    H1,Ali,İŞÇİ                      H1,İşçi
    H2,ALİ,Cook                      H2,Cook
    Yılmaz,Ali,Cook                  YILMAZ,Cook

- *Right:* three households whose calls agree, and one interviewer. README.md says that words and
  names match whatever their case, and in Turkish the capitals of `i` and `ı` are `İ` and `I`.
- *Seen:* H1 has a cause, and taking the callback's answer is a slip against Ali. Ali and ALİ each have
  a row of totals. Yılmaz isn't compared, and Survey says “No interview to compare with: YILMAZ”.
  Under `choose Evet, Hayır`, a cell with `HAYIR` is a problem.

**6. The download can show a disputed member as settled, even with questions for each person.** This
is bug 3 in a case that README.md doesn't except.

    farms: Does anyone farm?
      choose Yes, No
    [Each person]
    hours: Hours on the farm?
      number
      if farms = Yes

    household,interviewer,person,farms,hours        household,person,farms,hours
    H,Kim,Ana,No,                                   H,Ana,No,
    H,Kim,Ghost,,

Settle nothing, and download “All settled records”.

- *Right:* something marks Ghost as unsettled, since the page has “1 difference, 1 cause” about them.
- *Seen:* `H,Kim,Ana,No,skipped` and `H,Kim,Ghost,No,skipped`.

**7. Filtering “Every slip” by an interviewer leaves out some of their slips.** This is minor.

    rooms: How many rooms?
      number

    household,interviewer,rooms        household,rooms
    A,Dana Reyes,1                     A,2
    B,dana reyes,1                     B,2
    C,DANA REYES,1                     C,2

Take the callback's answer in each household. In Interviewers, filter “Every slip” by Dana Reyes.

- *Right:* her 3 slips. Names match whatever their case, and the totals above have one Dana Reyes,
  with 3.
- *Seen:* only A's. The filter offers her three times, with 1 slip each.

### For the owner to decide

I saw each of these, and they may be deliberate.

- **An interview that breaks off is a slip for each blank.** Blank all of Maja's answers after `works`
  in the interview, and take the callback's. Priya Nair has 6 slips that shortened a call, for
  stopping once.
- **A callback that reached nobody counts as a check.** Add a row with only `Castillo` to the
  callbacks. It has 4 causes and “4 answers checked”, and Priya's checked answers go from 57 to 61.
  With a blank row in both sheets, it's “The two calls agree” and “3 answers checked”.
- **After “Two people”, someone whom both calls list is said to be missing.** The interview has Ana,
  F, 4 and Bob, M, 9, and the callback has their answers exchanged. The page asks if Ana is Bob, and
  if Bob is Ana. Say “Two people” to both, and there are 4 causes, which have Ana and Bob as
  “Not listed” in each call in turn. Nothing points to the People tab, where they can be paired.
- **The Tab key types two spaces in a sheet that's separated by tabs.** Finish a row with Cook, Tab
  and Hotel, under two text questions. The first is “Cook Hotel” and the second is blank, with no
  problem on the line.
- **Free text that says “Unsettled” or “Skipped” is read as a blank,** with no notice. With
  “Unsettled” in the interview and “Worried” in the callback, the interview is “Unasked”, and taking
  the callback's answer is a slip that shortened the call.
- **A comma with no quotes shifts a row unnoticed, if its last cell is blank.** Under
  `household,interviewer,job,place`, the row `H,Kim,Cook, part time,` has the place “part time”.
- **One household's roster changes another's result.** With no questions for each person, B repeats
  the whole questionnaire, its callback lists nobody, and its calls agree. Add a row for A on a roster
  form, and each of B's members becomes a cause.
- **The download doesn't mark a pair that's in doubt.** A household that's still at “Check people” has
  the same rows as a settled one.
- **Two households with one name are read as one,** if they have the same interviewer and the same
  household answers, even with other rows between them. The second's members are then causes.
