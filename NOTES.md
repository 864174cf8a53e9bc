# Notes

## Open questions
- Should words that a spreadsheet reads as a date or a time, such as "3 May" or "5 pm", be marked
  too? They aren't, since ordinary words are to stay as they are, and which ones are read that way
  depends on the program's language.
- The margins were to keep holding wherever they held. On a few crowds they held only by counting
  estimates that rule 26 now withholds, and those that are left come from the luckier crowds.
  Rule 26 is kept, and README.md has an example.

## Rules that always hold
A *visit* is what the brief calls a session: one visitor's go at one survey. An *entry* sets aside
one visit, or the visits that began in a stretch of time.

Who may do what:
- A **visitor** has no account. With a survey's link they can begin a visit while it's open, and
  answer in that visit. They see its welcome and one question at a time, and nothing else. A gallery
  tablet has no account either.
- A **curator** signs in, and reads every survey with its visits, entries, answers and rates. They
  change none.
- An **evaluator** also writes, opens and closes surveys, removes written answers, makes and undoes
  entries, and invites or disables curators.
- An **admin** also gives out roles. Nobody gets an account without an invitation.

Visits:
1. Each visit begins one question further down the list than the last one did, and goes round it.
2. A visit only begins while its survey is open.
3. No visitor is ever shown an answer, whether it's someone else's or their own.
4. A visit that has ended or expired can't be continued, and what it recorded stays as it was.
   Until then it has its survey's time limit from when it began, answered or stayed. Its ticket and
   its start time never change. No visit is ever deleted.
5. An answer is only saved for the question that its visit was showing, only once, and only if
   it fits that question.
6. Nobody can reword an answer, and only an evaluator can remove one, which has to be written.

Surveys:

7. Only an evaluator can add, change or delete a survey.
8. Once a survey has had a visitor, its questions never change and it can't be deleted.

Figures:

9. A visitor who walks away counts against the question that was showing and its position, and
   against no other. Answering a question is reaching the next, so someone who then stops counts
   against the next, even if they press stop before it appears.
10. A question or a position that a visitor never reached is left out of its rate.
11. A visit that's still going is in no rate, and one that's over counts once, unless it's set aside.
12. Unticking a question never lowers the figure, so no shorter version is given fewer finishers
    than the whole survey really had. Nor does any count someone who walked away having been shown
    only ticked questions. That goes for the percentage and the number of visitors as they're
    shown, so rounding stops at both limits. A limit is shown to the nearest 1%, like any share.
13. With many visits, the estimate is close to what happens when the shorter version is really run.
    If that version would really do worse than a longer one, rule 12 comes first.

The verdict:

14. The length is never blamed unless at least five visitors walked away at the third position or
    later.
15. Every rate that a verdict quotes can be worked out from the charts below it.
16. A plain bad question and plain tiring are each found in nine crowds of ten, and nine crowds in
    ten that leave at random are given no cause. With two questions, rule 14 comes first. So does
    the two-thirds rule for "the first screen", below, for a crowd that leaves at random but fast.

Setting aside:

17. A visit is set aside while any entry of its survey covers it. A stretch covers the visits that
    began at or after its From and before its To, even those that began after the entry was made.
18. Every figure is just what the visits that aren't set aside give. Each visit is in exactly one
    of three counts: "Visits", "Answering now" or set aside.
19. Setting aside loses nothing. No visit or answer is changed by it, and once an entry is undone,
    every figure is what it would be had the entry never been made.
20. Only an evaluator or an admin makes or undoes an entry, and only staff see one. Nothing that a
    visitor is sent depends on one.
21. An entry says who really made it and when, and is never edited.

Roughness:

22. Every estimate comes with the margin for the number of visits that it was worked out from: 20
    percentage points from 30 visits, 10 from 100, and 3 from 1,000. Nothing else has a margin.
23. Only an estimate is rounded to 5%, and never a figure that's counted.

Invitations:

24. No invitation works once the person who last sent it has been disabled or demoted. It's withdrawn
    then, and enabling or promoting them doesn't bring it back. That leaves out one that has been
    accepted, and one from a release that didn't save its sender.

The spreadsheet:

25. It has a row for every visit, in order, however many there are. Only staff can download it.

Too few visitors:

26. There's no estimate until five visitors have really answered as many questions as are ticked, as
    the chart above it counts them. The message about 30 visits comes first.

## Other rules that a user would notice
- A visitor can't skip a question. An evaluator can offer "Rather not say" as a choice.
- Each survey has its own time limit, from 30 seconds to 10 minutes without an answer or any typing.
  It's a minute unless an evaluator changes it. Someone who is partway through gets the new limit
  when they next answer or stay.
- A visit that a power cut or an outage ends is a walk-away. If an answer is saved but its reply
  never arrives, the visit counts against the question that the server moved it on to.
- A visitor who presses "I'd like to stop" or "Start again" has walked away at once. One who reloads
  or closes the page can't resume, and has walked away when their visit expires.
- The page asks "Still there?" for the last 15 seconds, and returns to its welcome 8 seconds after a
  visit ends. It counts from when each call was made, so on a slow network it may warn early.
- A visitor whose answer was saved unheard, and who then gives another, is moved on to the next
  question. The first answer is the one that's kept.
- A message about a visitor's press goes at the next screen, or after 8 seconds between visits.
- The answers of a visitor who walked away are kept and shown.
- A visit can't begin on a device where staff are signed in. They have a preview, which isn't counted.
- A survey takes at most 200 new visits a minute, and asks any more to try again.
- Closing a survey lets those who are partway through finish. It can be opened again, and it goes
  back to being a draft if nobody has visited.
- An open survey's questions are locked. Its title, welcome and time limit can always be changed.
- Removing a written answer changes no rate.
- The spreadsheet has the visits and entries that there were when its download began. Each visit's
  progress and answers are as they were when its row was sent.
- In the spreadsheet, a choice, a written answer or a reason has a ' before it if it could run as a
  formula, or be changed as a number: 1-2, 007, 10/10, 1.50, true, or a whole number of over 11
  digits. Words aren't marked, even in "3 May". Nor are the first six columns.
- A visit that's already set aside can be given another entry. Undoing an entry that someone else
  has just undone does nothing. Deleting a draft deletes its entries.
- Entries are listed newest first, and Undo asks first. A new stretch starts as the one that the
  visits are narrowed to. "Show those set aside" is for one question, and only there while any are.
- If no visit counts and some are set aside, "Those set aside don't count." takes the place of "There
  have been 0."
- When the clocks go back, a From or a To in the repeated hour means its first time round. One in
  the hour that's skipped when they go forward moves on by that hour.
- On a phone that's 360 pixels wide, all five of a survey's tabs are in view.
- If visits are set aside until none that counts was shown a ticked question, there's no estimate,
  and the page says "Nobody has got that far".
- The verdict and the estimate wait for 30 visits that aren't set aside. A cause needs five
  walk-aways, a rate 1.3 times the usual one, and more of a difference than luck explains. "The
  first screen" is also named if every question loses over two thirds of those who get it first. In
  its sentences, "the others" are the questions that it doesn't blame.
- "The start" is named when the second position loses clearly more than the later ones together, and
  a bad question doesn't explain it. If fewer than five visitors got to a third position, as with
  two questions, it's compared with the first instead. It takes the place of "the first screen", and
  the length is then judged on the third position onward alone. Its sentence gives the rates at the
  first and second positions, and at the later ones if anyone reached them.
