# Where Visitors Walk Away

A museum gallery survey that rotates its questions, to find out whether visitors quit because of one question or because it's too long.

An evaluator writes 2 to 12 questions and opens the survey on a tablet or by a link. Each visitor begins one question further down the list than the last, so every question takes its turn at every position. Curators get the answers, the quitting rate by question and by position, a verdict in plain words, and how many would finish a shorter version. NOTES.md has the rules.

## Starting it

    ADMIN_EMAIL=you@example.com ADMIN_PASSWORD=a-long-password stet run --watch

Sign in at http://127.0.0.1:8081. **Example** shows the results of a made-up survey. Invite curators and evaluators under **People**, and `stet run` prints their mail. To answer as a visitor, open a survey's gallery page in a private window, since it won't take answers where staff are signed in. `stet test` runs the tests, and needs Node 22.15 or later.

Any admin can demote or disable any other. Anyone who has a gallery link can answer, as often as they like.

## How far to trust the estimate
The chart under **Shorter version** is counted, but the figure for a chosen set of questions is an estimate, and with few visits it's a rough one. On made-up crowds, nine estimates in ten were this close to what the shorter version would really get:

| Visits | Within |
|-|-|
| 30 | 20 percentage points |
| 100 | 10 points |
| 1,000 | 3 points |

So with 30 visits, "About 70%" means somewhere from 50% to 90%, and one time in ten not even that. Don't choose between two versions by a few points.

Unticking a question never lowers the figure. Where luck would make it drop, it is held up, so with few visits it tends to be a few points too high, and several versions may show the same figure. More visits cure that. They don't help if a question only puts people off at certain positions, or after a certain other question, since the estimate takes a question to be equally off-putting wherever it comes.

## What's proved
These hold for every mutation and job, and are checked again before each change is saved:
- Only an evaluator or an admin changes a survey. Once it has had a visitor, its questions don't change and it isn't deleted.
- A visit begins only in an open survey, one question on from where the last one began.
- A visit that's over or past its deadline can't move on or get more time. Setting that deadline is only tested.
- An answer is only saved under the question that its visit was showing. It's never reworded, and only an evaluator or an admin removes it.

These are proved too:
- A walk-away counts against the question and the position that were showing, and no other. What a visitor never reached is left out of its counts, and a length's count is of those who answered at least that many. Fetching the visits from the store, and turning counts into percentages, are only tested.
- Unticking a question never lowers the estimate for a shorter version, and no estimate is below the share who really finished the whole survey. When there's an estimate at all, how close it is, and how the page rounds and shows it, are only tested.
- Only one function can read a saved answer, and it takes a signed-in user. That no visitor's call gives one away is tested too, by comparing two runs that differ only in an answer.

## What's only tested
- Everything on the page, including that it never shows one visitor's typing to the next.
- The verdict, and how close the estimate is for a chosen set of questions. They're statistics, tested on simulated crowds whose reasons are known. When those crowds leave at random, about 3 verdicts in 100 still name a cause. It's likelier for someone who keeps looking as visits come in.
- The grid of questions by positions, the answers' totals and the spreadsheet.
- Who may read what, signing in, and lost replies, crashes and people acting at once.

## Finding your way
- src/state.stet has the saved data, src/rules.stet its rules, and src/access.stet who may see what. src/gallery.stet is all of a survey that a visitor can call.
- share/ has the plain logic: `trail` rotates, `tally` counts, `diagnosis` gives the verdict and `forecast` the estimate.
- site/src/ has a file for each screen.

The page uses Stet's look, data tables, sortable list, tabs, dialogs and toasts. Stet has no part for charts, so the bars are plain HTML. Menus and tooltips were left out because every action fits as a button, and every figure is printed beside its bar.

## Putting it online
Stet's pages are experimental, and `stet doc KNOWN.pages` lists their known bugs.

For a hosting service, run `stet release --verify --target x86_64-linux-gnu` and then `stet deploy docker`, which adds a Dockerfile and out/backup. Ship everything in out/, and give it these settings. `stet doc DEPLOY BACKUPS` has the rest.
- HOST=0.0.0.0 serves other machines, and PORT is 8080 by default. HOSTS lists the names that people call it by, separated by commas, such as notes.example.com or a router's nas.lan or nas.fritz.box. The server refuses any other, apart from an address or a local name such as localhost.
- STET_BEHIND_PROXY=https says that a proxy in front of it handles TLS. With no proxy, as on a local network, set it to `none`. Passwords and cookies then travel unencrypted.
- DATA is the folder that it saves in, which has to be on a disk that lasts. After the first start, set DATA_THERE=1, so that it won't start empty if that disk is missing. Back it up with `out/backup --from FOLDER --to NEW_FOLDER`, and never with cp.
- ADMIN_EMAIL and ADMIN_PASSWORD add an admin. Use an address that's yours, since its mail can reset the password. If no admin can sign in, a new address adds another.
- SMTP is the mail relay's HOST:PORT, and SMTP_LOGIN is user:password@HOST if it needs a login. MAIL_FROM is the sender's address, and SITE_URL is where a mail's links lead.
