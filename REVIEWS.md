# Reviews

## 2027-01-09, of 5ee8f80

I drove the built page in Chromium, with real clicks, files and downloads. These were all right:

- 150 random households with choices, tolerances and forms, settled on the page. Their downloaded
  records kept to their own paths, and the slips matched a count made separately.
- Odd household names in addresses and downloads, the largest number, byte-order marks, Windows line
  ends, double clicks, Ctrl+Z in and out of the editor, two tabs, and putting back a replaced text.
- Size. A ruling took under a second with 2,000 callbacks, and 1.5 s with 200 households of six
  people and 150 questions each.

### Bugs, worst first

**1. Two people whom both calls list under the very same names are paired crosswise, and the calls
are said to agree.**

    [Each person]
    sex: Sex?
      choose M, F
    age: Age?
      number
    school: School?
      choose Yes, No
      if age >= 5

    household,interviewer,person,sex,age,school        household,person,sex,age,school
    H,Kim,1001-03,F,4,                                 H,1001-03,F,9,Yes
    H,Kim,1001-04,F,9,Yes                              H,1001-04,F,4,

- *Right:* 4 differences and 2 causes, as the page gives when the two are called `3` and `4`, or at
  least a pair in doubt. The calls disagree on each child's age, and one of them put each child's
  answers under the other's name.
- *Seen:* “The two calls agree” and “This household's record is complete”, with no doubt. Only the
  People tab shows that 1001-03 was paired with 1001-04. It's the same with sisters called Mariana
  and Mariama, or Daniela and Daniele.

**2. Once the notice of a failed save is dismissed, later rulings are lost with no warning.**

Load sheets that nearly fill the browser's storage. I used the sample's interviews 3,009 times over
(5.2 MB) and its callbacks 5 times, with each copy's households numbered. Settle Okafor0, Okafor1 and
Okafor2, which is 12 rulings. The fifth brings “Your changes couldn't be saved on this device”. Press
Dismiss, make the other seven, and reload.

- *Right:* each ruling that isn't saved says so, or the page goes on showing that there's unsaved
  work. The one notice was about an earlier change.
- *Seen:* no notice for any of the seven, and all three households were “Settled”. After the reload
  only the first 4 rulings were left.

**3. With no questions for each person, the download shows a disputed member as settled.**

    tenure: Owned or rented?
      choose Owned, Rented
    [Callbacks]
    roster: person

    household,interviewer,person,tenure        household,person
    H,Kim,Ana,Owned                            H,Ana
    H,Kim,Ghost,                               H,Chidi

Settle nothing, and download “All settled records”.

- *Right:* something marks Ghost and Chidi as unsettled. The page has both as “Disputed”, and the
  download says `unsettled` for every other dispute, as it does in Chidi's row in the sample.
- *Seen:* the rows `H,Kim,Ana,Owned`, `H,Kim,Ghost,Owned` and `H,Kim,Chidi,Owned`. The file is the
  same as after ruling that both belong, so it has a household of three where each call found two.

**4. Numbers within their tolerance are a cause, though their rule treats them alike.** This is minor.

Give `hours` the kind `number within 2`, and give a later question the only rule,
`if hours > 39 and hours < 41`. The interview has 39, and the callback has 41.

- *Right:* close enough. Both numbers skip that question, and README.md only excepts numbers that a
  rule tells apart.
- *Seen:* “1 difference, 1 cause”.

### For the owner to decide

I saw each of these. Most are gaps that README.md names, and may be deliberate.

- **With a roster alone, different people with like names pass as one.** Mr Okafor in the interview
  and Mrs Okafor in the callback give “The two calls agree”, with no doubt. So do Mario and Maria
  Rossi, 1001-04 and 1001-05, and 王小明 and 王小红.
- **With a roster alone, namesakes go by row order.** If the interview has Ana, 70, and Ana, 8, and
  the callback has one Ana, the child is the one who's missing, with no doubt.
- **“Two people” outlasts a corrected sheet.** Part Abuela from Rosa in Navarro, and rule that Abuela
  isn't listed. Then correct Rosa to Abuela in the callbacks. Dana Reyes keeps a slip for listing her,
  though both sheets now do, and “Abuela (callback)” is a new cause.
- **A birthday across a rule's limit can be a slip.** With age `within 1` and Mateo 14 and then 15,
  taking the callback's age gives Dana Reyes a slip that cut 7 questions, unless it's excused.
- **Saved texts that can't be read** show the sample with no notice, and the next edit saves the
  sample in their place. The page offers no way back to the old text.
- **Renaming a household in both sheets** puts its rulings out of use, and no notice counts them.
- **A sheet that's cut short or pasted twice is read with no problem.** Cut inside Kofi's pay of 240,
  the callback has 24 and two blanks, which are three causes. Pasted twice, everyone has a namesake,
  and each of those is a cause.
- **Ditto marks in pasted cells join rows.** Between tabs, a lone `"` as the job of Bo and of Cy below
  him gives Bo the job “38 H Kim Cy” and Cy's age. Cy is lost, and no line has a problem.
- **`choose Yes, No within 1`** is no problem while nothing says “No”, and the page offers the answer
  “No within 1”. A real `choose Late, Paid within 30` is reported as a fault whenever a sheet has
  one, which also turns off “Blank sheet”.
- **The sample's own rulings carry over.** Follow “load your own” on a first visit, and open a survey
  that has a household called Tran. It says that 1 ruling has lapsed, though you've made none.
- **A questionnaire whose lines end in a bare carriage return** is read as one line. The sample's
  begins with a comment, so it gives “Read 0 questions”, with no problem.
