# Notes

A *visit* is what the brief calls a session: one visitor's go at one survey. An *entry* sets aside
one visit, or the visits that began in a stretch of time.

## Rules that always hold
1. **Who may do what.** Nobody gets an account without an invitation.
   - A *visitor* has no account, and nor has a gallery tablet. With a survey's link they can begin a
     visit while it's open, and answer in that visit. They see its welcome and one question at a
     time. Nothing that they're sent depends on an entry, or on anyone's answer, even their own.
   - A *curator* signs in, and reads every survey with its visits, entries, answers, rates and
     spreadsheet. They change none.
   - An *evaluator* also adds, changes and deletes surveys, removes written answers, makes and undoes
     entries, and invites or disables curators.
   - An *admin* also gives out roles.
2. **Invitations.** An unaccepted invitation is withdrawn for good when the person who last sent it
   is disabled or demoted, unless it's from a release that didn't save its sender.
3. **Surveys.** Once a survey has had a visitor, its questions never change and it can't be deleted.
4. **Visits.** Each begins one question further down the list than the last one did, and goes round
   it. It has its survey's time limit from when it began, answered or stayed. Once it has ended or
   expired it can't be continued, and what it recorded stays as it was. Its ticket and its start time
   never change. No visit is ever deleted, and the spreadsheet has a row for each, in order.
5. **Answers.** One is only saved for the question that its visit was showing, only once, and only if
   it fits that question. Nobody can reword it, and only a written one can be removed.
6. **Rates.** A walk-away counts against the question that was showing and its position, and no
   other. Answering a question is reaching the next, so someone who then stops counts against the
   next, even if they press stop before it appears. What they never reached is left out of its rate.
7. **Counts.** Each visit is in exactly one of three: "Visits" once it's over, "Answering now" until
   then, or set aside. Only the first are in the rates, the verdict and the estimate.
8. **Setting aside.** A visit is set aside while any entry of its survey covers it. A stretch covers
   the visits that began at or after its From and before its To, even those that began after the
   entry was made. An entry says who really made it and when, and is never edited. It changes no
   visit or answer, so once it's undone, every figure is what it would be had it never been made.
9. **The verdict.** Every rate that it quotes can be worked out from the charts below it. The length
   is never blamed unless at least five visitors walked away at the third position or later. A plain
   bad question and plain tiring are each found in nine crowds of ten, and nine crowds in ten that
   leave at random are given no cause. That gives way to those five walk-aways, which two questions
   can't have, and to the two-thirds rule for "the first screen" below.
10. **The estimate** for a shorter version.
    - There's none until there have been 30 visits, five visitors have answered as many questions as
      are ticked, and someone has been shown each of those. The page names the first that's missing.
    - It's at least those who really finished the whole survey, and never counts someone who walked
      away having been shown only ticked questions. Unticking a question never lowers it. That goes
      for the percentage and the number of visitors as they're shown, so rounding stops at both
      limits, and a limit is shown to the nearest 1%.
    - Within those rules, with many visits it's close to what the shorter version would really get.
    - It always has the margin and the rounding that README.md gives for its number of visits, which
      no counted figure has. Halves go up, and the number of visitors is the rounded share of the
      visits. One that would round to 0% or 100% is given as it would be from 1,000 visits.

## Other rules that a user would notice
In the gallery:
- A visitor can't skip a question. An evaluator can offer "Rather not say" as a choice.
- Each survey has its own time limit, from 30 seconds to 10 minutes without an answer or any typing.
  Someone who is partway through gets a new limit when they next answer or stay.
- A visitor who presses "I'd like to stop" or "Start again" has walked away at once. One who reloads
  or closes the page can't resume, and has walked away when their visit expires.
- A visit that a power cut or an outage ends is a walk-away. If an answer is saved but its reply
  never arrives, the visit counts against the question that the server moved it on to. If the visitor
  then gives another, they're moved on too, and the first answer is the one that's kept.
- The page asks "Still there?" for the last 15 seconds, and returns to its welcome 8 seconds after a
  visit ends. It counts from when each call was made, so on a slow network it may warn early.
- A message about a visitor's press goes at the next screen, or after 8 seconds between visits.

Surveys and answers:
- Closing a survey lets those who are partway through finish. It can be opened again, and it goes
  back to being a draft if nobody has visited.
- A survey's title, welcome and time limit can always be changed.
- A copy's title ends in "(copy)" or "(shorter)", unless that would take it over 80 characters.
- The answers of a visitor who walked away are kept and shown. Removing one changes no rate.
- The spreadsheet has the visits and entries that there were when its download began. Each visit's
  progress and answers are as they were when its row was sent.
- In the spreadsheet, a choice, a written answer or a reason has a ' before it if it could run as a
  formula, or be changed as a number: 1-2, 007, 10/10, 1.50, true, or a whole number of over 11
  digits. Words have none, even in "3 May".
- On a phone that's 360 pixels wide, all five of a survey's tabs are in view.

Setting aside:
- An entry needs a reason of up to 100 characters. Entries may overlap, and there can be any number.
  A copy of a survey starts with none, and deleting a draft deletes its own.
- Entries are listed newest first, 25 to a page. Any evaluator can undo any of them, and is asked
  first. Undoing one that someone else has just undone does nothing.
- A new stretch starts as the one that the visits are narrowed to. Times are typed and shown in the
  device's time zone. When the clocks go back, one in the repeated hour means its first time round.
  One in the hour that's skipped when they go forward moves on by that hour.
- A visit that's set aside still takes a turn in the rotation, counts towards the 200 a minute, and
  locks the questions. The spreadsheet's last column has all of its reasons.
- Its answers are left out too, but "Show those set aside" lists one question's written ones.
- The results say how many visits are set aside. If some are and none counts, "Those set aside don't
  count." takes the place of "There have been 0."

The verdict:
- A cause needs five walk-aways, a rate 1.3 times the usual one, and more of a difference than luck
  explains. "The first screen" is also named if every question loses over two thirds of those who get
  it first. In its sentences, "the others" are the questions that it doesn't blame.
- "The start" compares the second position with the later ones together, and isn't named if a bad
  question explains it. If fewer than five visitors got to a third position, as with two questions,
  it's compared with the first instead. It takes the place of "the first screen", and the length is
  then judged on the third position onward alone. Its sentence gives the rates at the first and
  second positions, and at the later ones if anyone reached them.
- With no cause, it's "Nearly everyone finishes" if at least nine in ten do, and otherwise "No one
  cause stands out".
