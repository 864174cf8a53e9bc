# Where Visitors Walk Away

A museum gallery survey that rotates its questions, to find out whether visitors quit because of one question or because it's too long.

An evaluator writes 2 to 12 questions and opens the survey on a tablet or by a link. Each visitor begins one question further down the list than the last, so every question takes its turn at every position. Curators get the answers, the quitting rate by question and by position, a verdict in plain words, and how many would finish a shorter version. NOTES.md has the rules.

## Starting it

    ADMIN_EMAIL=you@example.com ADMIN_PASSWORD=a-long-password stet run --watch

Sign in at http://127.0.0.1:8081. **Example** shows the results of a made-up survey. Invite curators and evaluators under **People**, and `stet run` prints their mail. To answer as a visitor, open a survey's gallery page in a private window, since it won't take answers where staff are signed in. `stet test` runs the tests, and needs Node 22.15 or later. slow/flood.py can take over a minute, so it's run by hand.

Any admin can demote or disable any other. Disabling or demoting someone withdraws the unaccepted invitations that they were the last to send. Earlier releases didn't save who sent one, so look under **People** for any of those, and delete them by hand. Anyone who has a gallery link can answer, as often as they like, up to a survey's 200 new visits a minute. No visit is ever deleted, but false ones can be set aside.

## Setting visits aside
A survey's **Visits** tab lists its visits for all staff, newest first, and can be narrowed to a stretch of time. There an evaluator or an admin can set aside one visit, or a stretch, with a reason of up to 100 characters. That makes an *entry*, which any of them can undo.

- A stretch covers the visits that began at or after its From and before its To, whenever they ended. It can be booked ahead, as for a staff trial. Times are typed and shown in your device's time zone.
- Entries may overlap, and a visit is set aside while any covers it. A copy of a survey starts with none.
- Such a visit is left out of every figure, the verdict, the estimate and the answers, and the results say how many are set aside. To read or remove their written answers, tick **Show those set aside**. The spreadsheet keeps every row, and its last column has the reasons.
- Visitors notice nothing. Their visits still take a turn in the rotation, count towards the 200 a minute, and lock the questions. So after setting some aside, the questions may not have come first equally often.

There's no limit on the number of entries. The results read each visit that's set aside once, however many entries cover it. With a flood of 20,000 set aside, the server took about 12 ms to give them, against 2 ms with none, and about the same with 2,000 entries. Only the spreadsheet grows with overlaps, since each row has all of its reasons.

## The spreadsheet, and removed answers
**Download CSV,** on the Answers tab, has a row for every visit, however many there are. It's sent a row at a time. After 5,500 visits of the longest answers it was 132 MB, and took under a second with almost no more memory.

A ' goes before a choice, a written answer or a reason that a spreadsheet program would run as a formula or change as a number, such as `1-2`, `007` or `10/10`. Words aren't marked, so `3 May` can still become a date.

A written answer that's removed goes from the pages and the spreadsheet at once. It stays on the disk until the server next starts, and in any backup that was made before then.

## How far to trust the verdict
It can name a question, the length, the first screen or the start. "The start" means that the second position loses clearly more than the later ones, which a shorter version wouldn't cure. With just two questions there's nothing to cut, so a clear rise at the second is called the start too.

A lone spike at the third position or later may still be called the length, so look at the chart by position before you cut.

On made-up crowds that leave at random, about 3 verdicts in 100 still name a cause, or up to about 5, depending on the numbers of questions and visits. Someone who keeps looking as 500 visits come in sees one named, at some point, in about one such survey in four. That's with three to nine questions, and it's less often with two or twelve. The verdict gets no stricter for those who keep looking.

## How far to trust the estimate
The chart under **Shorter version** is counted, but the figure for a chosen set of questions is an estimate, and with few visits it's a rough one. There's none until there have been 30 visits, and five visitors have answered as many questions as are ticked. The page gives each estimate a margin, by the number under "Visits" on Walk-aways. On ordinary made-up crowds of 30, 100 and 1,000 visits, nine estimates in ten were that close to what the shorter version would really get:

| Visits | Give or take | Rounded to the nearest |
|-|-|-|
| 30 to 99 | 20 percentage points | 5% |
| 100 to 999 | 10 points | 5% |
| 1,000 or more | 3 points | 1% |

So with 30 visits, "About 70%" means somewhere from 50% to 90%, and one time in ten not even that. Don't choose between two versions by a few points.

Halves go up. Under 1,000 visits, the number of visitors is the rounded share of the visits, to the nearest whole one, so 79% of 30 is given as "About 80%" and 24. There are three exceptions:
- An estimate that would round to 0% or 100% is given as it would be from 1,000 visits, since nearly everyone isn't everyone.
- Rounding down stops at the share and the number who really finished the whole survey. If 47% did, an estimate of 47% is "About 47%", and not "About 45%".
- Rounding up stops short of anyone who walked away having been shown only ticked questions, since they'd have left the shorter version too. If 2 of 30 did, it's at most "About 93%" and 28. The estimate itself never goes past that either.

Figures that are counted, such as the charts and "against 47% now", aren't rounded to 5%, and have no margin.

### Where the margins are too narrow
A margin goes by all the visits, so it's too narrow when few of them say anything about the chosen version. Of the estimates for these made-up crowds, this many were within it, in place of nine in ten:

| Questions | Who leaves | Ticked | 100 visits | 1,000 visits |
|-|-|-|-|-|
| 6 | 80% at C and at F, and 4% at each other | all but those | 79% | 76% |
| 6 | 90% at C and at F, and 4% at each other | all but those | 73% | 64% |
| 12 | 90% at B, and 4% at each other | all but B | 78% | 75% |
| 12 | 80% at F and at L, and 4% at each other | all but those | 61% | 57% |
| 12 | 30% at every question | A and B | 73% | 61% |

It's also too narrow when five visitors have only just got that far, since the crowds that manage it are the lucky ones, and their estimates run high. With 12 questions that slowly tire people, of which D loses 70%, 82% of the estimates for all but D were within it at 100 visits.

The estimate takes a question to be equally off-putting wherever it comes. So more visits don't help if one only puts people off at certain positions, or after a certain other question. With four questions, of which A loses 80% only when it's first, A and B are given 80% where 60% would finish.

## What's proved
The proofs take Stet's store at its word, and say nothing of a call that panics. They cover what's saved, sent and worked out. What the page then shows is only tested.

**Saved data.** These hold for every mutation and job, and are checked again before each change is saved:
- Only an evaluator or an admin changes a survey. Once it has had a visitor, its questions don't change and it isn't deleted.
- A visit begins only in an open survey, one question on from where the last one began. Its start time is when it really began, and that and its ticket never change.
- A visit's deadline is always its survey's time limit from when it began, answered or stayed. One that's over or past its deadline can't move on or get more time.
- An answer is only saved under the question that its visit was showing, and it fits that question. Splitting an evaluator's text into choices is only tested.
- An answer is never reworded. Only a written one is removed, and only by an evaluator or an admin.
- Only an evaluator or an admin makes or undoes an entry. It says who really made it and when, and is never edited.

**A visitor's calls.**
- The app refuses to begin a visit only if the survey isn't open, someone is signed in on the device, or 200 visits have begun in the last minute. A live visit can always stay, leave, or give an answer that fits the question showing. The server's own limits come before that, such as the one on calls from one address.
- The answer that's saved is the one that the page sent. Leaving ends a visitor's own visit, and none of their calls changes anyone else's.
- A visitor is sent their survey's time limit, and the question that they'd count against if they left. Here and below, that's the question that's "showing", even if a lost reply means that they never saw it.
- No reply or refusal from the five calls in src/gallery.stet depends on a saved answer, or on an entry. That leaves out how long a reply takes. Only one function can give out a saved answer, and it takes a signed-in user.
- The gallery screen's own code never uses the browser's storage. Stet can store typing by itself, and that it stores none here is only tested.

**The figures,** as the server sends them to the results and to the list of surveys:
- A visit is set aside exactly when an entry of its survey names it, or has a stretch that it began in. It's then counted as set aside, and in no other figure.
- Making an entry saves what was asked for, and undoing it removes that one. Neither changes any other entry, or any visit, answer or survey. The figures depend only on what's saved now, so an entry that's undone leaves no trace in them.
- Any other visit that's saved as over counts once, in its own survey. One that's still going is in no rate, and is counted under "Answering now". That a visit is saved as over when its deadline passes is only tested.
- A walk-away counts against the question, the position and the cell of the grid that were showing, and no other. What a visitor never reached is left out of its counts, and a length's count is of those who answered at least that many.
- The grid's rows and columns add up to the two charts. A rate is those who quit over those who reached it, from 0% to 100%, and there's none if nobody reached it.

**The verdict and the estimate,** for which only the visits that aren't set aside count. These are limits on what they may say. It isn't proved that a verdict is right, or that an estimate is within its margin.
- There's a verdict from the 30th visit on, and none before.
- A question, the length or the start is only blamed on at least five walk-aways, at a rate at least 1.3 times the one that it's compared with. The rate that's blamed is the question's own, or for the start the second position's. Working out the length's rate, and each rate that's compared with, is only tested.
- The length is never blamed unless at least five visitors walked away at the third position or later. When the start is named, the first screen isn't, and any tiring is said to begin at the fourth position or later.
- There's an estimate exactly when there have been 30 visits, five visitors answered as many questions as are ticked, and someone was shown each of those. So after 30 visits, every version has one if five have finished.
- An estimate, rounded or not, is at least those who really finished the whole survey, and never counts anyone who left having been shown only ticked questions. Unticking a question never lowers it, or takes it away while any are ticked. That all goes for both the share and the number of visitors.
- Every estimate is labeled with the margin that the table above gives for its number of visits.
- Rounding to 5% moves an estimate by at most about 2.5 points, and isn't done from 1,000 visits on. It never turns an estimate into 0% or 100%, though one can be 0% or 100% to begin with.

## What's checked as it runs
- Before each change is saved: that only an evaluator or an admin sets someone else's name, that an invitation says who really sent it, that an entry has a survey and any visit that it names, and that a new visit fits its survey. It's proved that all saved visits then do, which the figures' proofs rest on.
- When a new release first starts: that every saved visit fits its survey, every entry has its survey and its visit, and every saved answer has a visit and fits its question. If not, it doesn't start, and its log names the row.

## What's only tested
- That an estimate lands on a multiple of 5% with halves going up, and that its number of visitors is that share of the visits.
- The rest of the page, including how it prints each figure and margin, that the tabs fit a phone, and that it never shows one visitor's typing to the next or keeps it on the device.
- Whether the verdict names the real cause, and how close the estimate is for a chosen set of questions. They're statistics, tested on simulated crowds whose reasons are known. The margins don't hold for every crowd, as the table above shows.
- That each rate in a verdict's sentences can be worked out from the charts.
- The answers' totals, the list of written answers and the spreadsheet, including what they do with visits that are set aside, and that the spreadsheet has every row.
- The Visits tab: its list, each visit's reasons, how many each entry covers, and time zones.
- That an evaluator's valid changes to a survey are accepted, and saved as they were made.
- Who may read what, and signing in. That no other call gives a visitor an answer is tested by comparing two runs that differ only in one.
- That disabling or demoting someone withdraws their invitations, and no others.
- That closing a survey doesn't end anyone's visit.
- Expiry, lost replies, crashes and people acting at once. src/counting.tests compares the whole server with a plain list of visits and entries.

## Finding your way
- src/state.stet has the saved data, src/rules.stet its rules, and src/access.stet who may see what. src/gallery.stet is all of a survey that a visitor can call, and src/privacy.stet proves that it gives no answer away. src/entries.stet makes and undoes entries, src/covering.stet finds the visits that they set aside, and src/counting.stet fetches the tally of the rest.
- share/ has the plain logic: `trail` rotates, `tally` counts, `diagnosis` gives the verdict, `forecast` the estimate, and `rough_figure` its rounding and its margin.
- site/src/ has a file for each screen.
- proofs/found/ is written by `stet prove`, and saves it some long searches.

The page uses Stet's look, data tables, sortable list, tabs, dialogs and toasts. Stet has no part for charts, so the bars are plain HTML. Menus and tooltips were left out because every action fits as a button, and every figure is printed beside its bar.

## Putting it online
Stet's pages are experimental, and `stet doc KNOWN.pages` lists their known bugs. Back up before a new release, since the one before may refuse the data that it saves. A gallery tablet keeps the old page until it's reloaded, so reload each one after a new release. The tablets have no accounts, so keep them off the public Wi-Fi, on a network address of their own. The server takes only 100,000 changes a day from each address, and a script can use those up in seconds, after which nobody there can answer for a day.

For a hosting service, run `stet release --verify --target x86_64-linux-gnu` and then `stet deploy docker`, which adds a Dockerfile and out/backup. Ship everything in out/, and give it these settings. `stet doc DEPLOY BACKUPS` has the rest.
- HOST=0.0.0.0 serves other machines, and PORT is 8080 by default. HOSTS lists the names that people call it by, separated by commas, such as notes.example.com or a router's nas.lan or nas.fritz.box. The server refuses any other, apart from an address or a local name such as localhost.
- STET_BEHIND_PROXY=https says that a proxy in front of it handles TLS. With no proxy, as on a local network, set it to `none`. Passwords and cookies then travel unencrypted.
- DATA is the folder that it saves in, which has to be on a disk that lasts. After the first start, set DATA_THERE=1, so that it won't start empty if that disk is missing. Back it up with `out/backup --from FOLDER --to NEW_FOLDER`, and never with cp.
- ADMIN_EMAIL and ADMIN_PASSWORD add an admin. Use an address that's yours, since its mail can reset the password. If no admin can sign in, a new address adds another.
- SMTP is the mail relay's HOST:PORT, and SMTP_LOGIN is user:password@HOST if it needs a login. MAIL_FROM is the sender's address, and SITE_URL is where a mail's links lead.
