# Where Visitors Walk Away

This is a survey for a museum gallery. It finds out whether visitors quit because of one question, or because there are too many.

An evaluator writes 2 to 12 questions, and visitors answer them one at a time on a tablet or a phone. Each visitor begins one question further down the list than the last, so every question takes its turn at every position. Curators then read the answers, the quitting rates, a verdict in plain words, and an estimate of how many would finish a shorter version.

## A first survey
**1. Start it.** With Stet installed, run this in the project's folder. Then sign in at http://127.0.0.1:8081 with the same address and password.

    ADMIN_EMAIL=you@example.com ADMIN_PASSWORD=a-long-password stet run --watch

**2. Write the questions.** Press **New survey**, call it "Ice Age", and press **Create**. For each of these, press **Add a question** and then **Save question**.

| | Question | Visitors answer by |
|-|-|-|
| A | Who did you come with? | Picking one choice, from "Alone" and "Family" |
| B | What do you earn? | Writing |
| C | How much did you learn? | Rating from 1 to 5 |

**3. Open it.** Press **Open to visitors**, which locks the questions, and then **Copy link**. Paste the link into a private window, since the page takes no answers where staff are signed in. Staff have **Preview** instead, which is never counted.

**4. Answer as three visitors.** Each presses **Start**, and **Next visitor** clears the screen after them. Keep going once you've begun, since a visit expires after a minute of doing nothing, unless you change that under **Setup**.

- The first begins at A. Pick "Family", and then press **I'd like to stop**.
- The second begins at B. Press **I'd like to stop** at once.
- The third begins at C. Pick 4 and then "Alone", write "Enough", and press **Next**.

**5. Read the results** in your first window. **Walk-aways** shows 3 visits, of which 33% finished, and these rates. A walk-away counts only against the question that was showing, and a visitor who never reached a question is left out of its rate.

| Question | Reached it | Left at it | Quitting rate |
|-|-|-|-|
| A | 2 | 0 | 0% |
| B | 3 | 2 | 67% |
| C | 1 | 0 | 0% |

The chart by position shows 33%, 50% and 0%. **Shorter version** shows that 2 of the 3 answered at least one question. **Answers** has what they said, and **Download CSV** there gives a row for every visit.

**6. See a verdict and an estimate.** Both wait for 30 visits, so your survey says "Too early to say". Press **Example** for one with 480 made-up visits. Its verdict is "It's question D, and the length". With D unticked, it estimates that "About 70%" would finish, against 43% now.

### After that
Invite colleagues under **People**. On your own machine, `stet run` prints their mail. Curators read the results, evaluators also run surveys, and admins also give roles. Any admin can demote or disable any other.

Anyone who has the link can answer as often as they like, up to a survey's 200 new visits a minute. No visit is ever deleted. To leave false ones out of the results, an evaluator sets aside one visit or a stretch of time on the **Visits** tab. That makes an *entry*, which can be undone. NOTES.md has the rest of the rules.

## How far to trust the verdict
The verdict can name a question, the length, the first screen or the start. "The start" means that the second position loses clearly more than the later ones, which a shorter version wouldn't cure. With just two questions there's nothing to cut, so a clear rise at the second is called the start too.

- A lone spike at the third position or later may be called the length, so look at the chart by position before you cut.
- On made-up crowds that leave at random, about 3 to 5 verdicts in 100 still name a cause. If you keep looking as 500 visits come in, you'll see one named at some point in up to one such survey in four.
- After visits are set aside, the questions may not have come first equally often.

## How far to trust the estimate
The charts are counted, but the figure for a chosen set of questions is an estimate. There's none until there have been 30 visits, and five visitors have answered as many questions as are ticked. On ordinary made-up crowds, nine estimates in ten were within the margin that the page gives.

| Visits | Give or take | Rounded to the nearest |
|-|-|-|
| 30 to 99 | 20 percentage points | 5% |
| 100 to 999 | 10 points | 5% |
| 1,000 or more | 3 points | 1% |

So with 30 visits, "About 70%" means somewhere from 50% to 90%, and one time in ten not even that. Don't choose between two versions by a few points. Rounding stops at what was really counted, and short of 0% and 100%, so you may also see "About 47%".

A margin goes by all the visits, so it's too narrow when few of them say anything about the chosen version. For these made-up crowds, this many estimates were within it, in place of nine in ten.

| Questions | Who leaves | Ticked | 100 visits | 1,000 visits |
|-|-|-|-|-|
| 6 | 80% at C and at F, and 4% at each other | all but those | 79% | 76% |
| 6 | 90% at C and at F, and 4% at each other | all but those | 73% | 64% |
| 12 | 90% at B, and 4% at each other | all but B | 78% | 75% |
| 12 | 80% at F and at L, and 4% at each other | all but those | 61% | 57% |
| 12 | 30% at every question | A and B | 73% | 61% |

It's also too narrow when five visitors have only just got that far, since such crowds are the lucky ones, and their estimates run high. With 12 questions that slowly tire people, of which D loses 70%, 82% of the estimates for all but D were within it at 100 visits.

The estimate takes a question to be equally off-putting wherever it comes, and more visits don't help if that's wrong. With four questions, of which A loses 80% only when it's first, A and B are given 80% where 60% would finish.

## What's proved
`stet prove --thorough` proves these for every input. The proofs cover what's saved, sent and worked out, and not what the page then shows. They take Stet's store at its word, and say nothing of a call that panics.

**Saved data**
- Only an evaluator or an admin changes a survey, removes a written answer, or makes or undoes an entry. Once a survey has had a visitor, its questions don't change and it isn't deleted.
- A visit begins only in an open survey, one question on from the last. It keeps its real start time, and gets its survey's time limit whenever it goes on. It can't go on once it has ended or expired.
- An answer is saved as it was sent, under the question that was showing, and only if it fits. It's never reworded, and only a written one is removed.
- An entry is saved as it was asked for, says who really made it and when, and is never edited. Making or undoing one changes nothing else.

**Visitors**
- The app refuses to begin a visit only if the survey isn't open, someone is signed in on the device, or 200 have begun in the last minute. A visitor who is still in time can always stay, leave, or give an answer that fits. The server's own limits on calls come before that.
- A visitor is sent their time limit and the question that they'd count against, which is "showing" even if the reply is lost. None of their calls changes anyone else's visit.
- No reply to the gallery's five calls depends on a saved answer or an entry, though its timing might. Only one function gives out a saved answer, and it takes a signed-in user. The gallery screen's own code never uses the browser's storage.

**The figures**
- A visit that an entry covers is counted as set aside, and in no other total or rate. Any other is "Answering now" until it's saved as over, and then counts once.
- A walk-away counts against the question and the position that were showing, and no other. What a visitor never reached is left out. The grid adds up to the two charts, and the count for each length is of those who answered at least that many.

**Limits on the verdict and the estimate**
- There's a verdict from the 30th visit on. A question, the length or the start is only blamed on at least five walk-aways, at 1.3 times the rate that it's compared with. The length also needs five at the third position or later.
- There's an estimate exactly when there have been 30 visits, five visitors answered as many questions as are ticked, and someone was shown each of those.
- An estimate, rounded or not, is at least those who finished the whole survey, and never counts anyone who left having seen only ticked questions. Unticking a question never lowers it.
- It's labeled with the margin in the table above. Rounding to 5% moves it by at most about 2.5 points, and never to 0% or 100%.

A few more rules are checked before each change is saved, such as that an invitation says who really sent it, and that a new visit fits its survey, which the figures' proofs rest on. A new release won't start on saved visits, answers or entries that don't fit their surveys.

## What's only tested
`stet test --scripts` runs the tests, and needs Node 22.15 or later. `python3 slow/flood.py` is run by hand.

- Simulated crowds test whether the verdict names the real cause, and how close the estimate is. Tests also cover the length's rate, the rates that a verdict compares with, the steps of 5%, and the reason given for having no estimate.
- Everything that the page shows is only tested, including the survey above, time zones, and that it never keeps one visitor's typing or shows it to the next.
- So are the answers' totals and lists, the Visits tab and the spreadsheet, splitting a question's text into choices, and that an evaluator's valid changes are accepted.
- So are signing in, invitations, who may read what, and that no call outside the gallery's five gives a visitor an answer.
- So are that a visit is saved as over at its deadline, that closing a survey ends none, and lost replies, crashes and people acting at once.

## Putting it online
Stet's pages are experimental, and `stet doc KNOWN.pages` lists their known bugs.

- Back up before a new release, since the one before may refuse the data that it saves. Then reload each gallery tablet, which keeps the old page until you do.
- Keep the tablets off the public Wi-Fi, on a network address of their own. The server takes only 100,000 changes a day from each address, and a script can use those up in seconds, after which nobody there can answer for a day.
- A removed answer stays on the disk until the server next starts, and in any backup that was made before then.
- Early releases didn't save who sent an invitation, so those outlast a sender who is disabled or demoted. Delete them under **People**.

For a hosting service, run `stet release --verify --target x86_64-linux-gnu` and then `stet deploy docker`, which adds a Dockerfile and out/backup. Ship everything in out/, and give it these settings. `stet doc DEPLOY BACKUPS` has the rest.
- HOST=0.0.0.0 serves other machines, and PORT is 8080 by default. HOSTS lists the names that people call it by, separated by commas, such as notes.example.com or a router's nas.lan or nas.fritz.box. The server refuses any other, apart from an address or a local name such as localhost.
- STET_BEHIND_PROXY=https says that a proxy in front of it handles TLS. With no proxy, as on a local network, set it to `none`. Passwords and cookies then travel unencrypted.
- DATA is the folder that it saves in, which has to be on a disk that lasts. After the first start, set DATA_THERE=1, so that it won't start empty if that disk is missing. Back it up with `out/backup --from FOLDER --to NEW_FOLDER`, and never with cp.
- ADMIN_EMAIL and ADMIN_PASSWORD add an admin. Use an address that's yours, since its mail can reset the password. If no admin can sign in, a new address adds another.
- SMTP is the mail relay's HOST:PORT, and SMTP_LOGIN is user:password@HOST if it needs a login. MAIL_FROM is the sender's address, and SITE_URL is where a mail's links lead.

## Working on it
AGENTS.md says what's where. The page uses Stet's look, data tables, sortable list, tabs, dialogs and toasts. Stet has no part for charts, so the bars are plain HTML. Menus and tooltips were left out because every action fits as a button, and every figure is printed beside its bar.
