# Reviews

## 2027-01-09, at 1bc343c

**Tried,** on the built server and in Chromium: the estimate and the verdict on made-up and hand-built crowds; the ticket's cases 1, 7 and 8; Undo, Back, double taps and odd text on the gallery's page; Back after staff sign out, and a tablet whose staff session has ended; strangers and lower roles; 20 answers at once; setting aside in another time zone; floods; and 50,000 visits of 12 questions, where nothing took a second but the restart. Scenes covered lost replies and restarts during a visit. No answer was leaked or lost, and nothing panicked.

Below, a crowd is written as one digit for each visit, in order, which is how many questions it answered before it left or finished. The figures are those that **Shorter version** opens with.

### Bugs

**1. When two questions put most people off, the estimate for the good ones can be far outside its margin, down to "About 0%".** The survey has A, B, C and D. Everyone answers A and C and leaves on reaching B or D, so the crowd is `10` over and over. Only visit 2, which begins at B, differs. A and C are ticked.

| Visits | Visit 2 | A and C lose | The page says |
|-|-|-|-|
| 200 | leaves at B, like the rest | 0% and 0% | "About 100%", give or take 10 |
| 200 | answers B and C, and leaves at D | 0% and 0% | "About 60%", give or take 10 |
| 1,000 | the same | 0% and 0% | "About 62%", give or take 3 |
| 1,000 | answers B, and leaves at C | 0% and <1% | "About 0%", "about 0 of the 1000", give or take 3 |

The right answer is close to 100%, or else that there's too little to go on. In the second and third rows nobody ever left at A or C, and the verdict is "It's questions B and D", adding "The others lose 0%." One visitor in 1,000 shouldn't move a figure by 38 or 100 points when it's said to be within 3. This breaks rule 13, and tells a curator that cutting the two bad questions is of little or no use.

It isn't only hand-built crowds. Take six questions that lose 4% each wherever they come, except C and F, so that 85% would finish without those two. Of 400 made-up crowds each, these were within the margin shown, where README.md reports nine in ten:

| C and F each lose | 100 visits | 1,000 visits |
|-|-|-|
| 60% | 76% | 83% |
| 80% | 56% | 60% |
| 90% | 49% | 46% |

A short crowd of that kind, `230` and then `210` nine times, gets "About 0%" for A, B, D and E, which between them lost one visitor.

**2. The estimate says that everyone would finish a version that visitors really left at its first screen.** Six questions, and the crowd `601656666056366056666066656606`. D is blamed and unticked, and the page says "About 100%" and "That's about 30 of the 30 so far", beside "4% leave" at A, B and E. Visits 2 and 29 left at B and E without answering anything, and never saw D. So it should be under 100%, and at most 28 of the 30: as the ticket says, nearly everyone isn't everyone. With the made-up crowds above whose C and F lose 80%, 47 of 400 were given 100% in this way at 100 visits, where 85% would finish.

### For the owner to decide
README.md or NOTES.md names the first four.
- **A question that only puts people off when it's first** gets a confident, wrong estimate. With four questions, A losing 80% when first and no other losses, 1,000 visits give A and B "About 80%", give or take 3. Really 60% would finish. The warning is only in README.md, which curators don't read.
- **A lone spike is called tiring.** If 29% leave at the third position and nobody at the other five, the verdict is "It's the length" and "Visitors tire."
- **A stranger with the link can shut a survey.** After 200 starts in a minute, a visitor at another address is refused. And 100,000 calls, which took 12 seconds, got the next start from that address refused too, which README.md says lasts a day.
- **A lost reply counts against a question that was never shown.** If the network drops the replies to Start, the visitor sees only the welcome, and is a walk-away at A. SPEC.md counts a session only against the question that it was showing.
- **Several bad questions can hide one another early on.** With six questions and `10` 21 times, B, D and F lose 100% and the rest 0%, yet the verdict is "No one cause stands out".
- **A newcomer can read what the last visitor typed and didn't send,** until that visit expires, by pressing "Yes, keep going". It's still the same session, so SPEC.md allows it.

## 2027-01-09, at 26191c6

**Tried,** where the review above didn't, on the built server and in Chromium: invitations, and two admins demoting each other at once; two evaluators in one draft; dragging, rewording, copying and deleting; paging, searching and removing written answers; odd text in the spreadsheet; a phone keyboard's unfinished word; a killed and a frozen server under an open tablet; upgrading from 0cb93db during a visit; the longest texts at 360 pixels; printing; and visitors answering while three staff search 20,000 visits. I also ran the verdict on 17 kinds of made-up crowd and the estimate on crowds with one bad question or none, with 2 to 12 questions. No answer was leaked or lost. Releases, backups and real mail weren't tried.

Crowds are written as above. The two bugs above haven't been fixed yet, and these are besides them.

### Bugs

**1. When most visitors leave at the first screen, the estimate can say that everyone would finish.** No question has to be bad. In each of these the verdict is "It's the first screen", and the margin is 20 points:

| Questions | Crowd | Ticked | Answered even one | The page says |
|-|-|-|-|-|
| 6 | `000020600000006000600060506060` | A, B and C | 8 of 30 | "About 100%", "30 of the 30" |
| 6 | `603000006060000000000000000000` | A, B and C | 4 of 30 | "About 100%", "30 of the 30" |
| 5 | `000000500000000000000000000000000000501000000000000500000000` | all but E | 4 of 60 | "About 100%", "60 of the 60" |

The right answers are near 25%, 15% and 5%, since a shorter version still has a first screen. In the first row, 10 of the 15 who began at A, B or C left there. In the last, the four ticked questions each say that 73% to 80% leave. The chart just above the estimate contradicts it, and a curator is told that a cut would take 5% to 100%. README.md says that with few visits it tends to be "a few points too high".

These crowds were picked from random ones. With 80% leaving at the first position and 5% at each later one, 19% would finish A and B. Of 200 such crowds of 30 visits:

| Questions | Within the margin | Too high, on average, by |
|-|-|-|
| 6 | 81% | 14 points |
| 8 | 64% | 21 points |
| 12 | 33% | 35 points |

With 12 questions and 60% leaving first, 67% were within it. By 1,000 visits it had gone in all of these.

**2. A flood of long answers stops the spreadsheet from downloading, and setting the flood aside doesn't bring it back.** Open a survey of 12 written questions. Have 5,500 visitors answer each with 500 of 😀, set them all aside, and press **Download CSV**. The download fails, and the page says nothing. The server gives 507, "this needs more than a request's memory limit of 268435456 bytes: ask for less at a time", and there's no way to ask for less.

It should download, as it does after 5,000 such visits, at 120 MB. README.md offers setting aside as the cure for false visits, and says that the spreadsheet keeps every row. It's the only export of the real visitors' answers, and what's left is to remove thousands of answers one by one. It takes 71,500 calls, and 28 minutes at 200 visits a minute, so README.md's limits let a stranger with the link do it from one address. It also fails after 20,000 visits whose 12 answers are 480 characters of ordinary text, though few museums would get those. I filled these surveys with an uncommitted copy that had no limit on visits a minute, and saw both failures in the committed program.

### For the owner to decide
- **The ticket's margins are too narrow for some crowds with one bad question, or none.** README.md reports nine in ten. With 12 questions, of which B loses 90% and the rest 4%, unticking B was within the margin in 66% of 200 crowds at 100 visits, and 70% at 1,000. With 12 that all lose 30%, A and B were within it in 63% at 1,000.
- **A disabled admin's invitations still work.** Bo invites a second address of his own as an admin, and is then disabled. He opens the link, and is an admin again. People lists the invitation, but not who sent it.
- **Choices such as `1-2`, `3-5` and `007` go into the spreadsheet unmarked,** as does a written `10/10`. `stet doc csv.ColumnFormat` says that a spreadsheet changes such cells, so ranges may turn into dates. There was no spreadsheet program here to see it in.
- **An answer that's removed "for good" is still in the data folder.** It was there after the server stopped, and gone once it had started again. That matters if it was removed for its personal details.
- **A crowd that leaves at random, but fast, is blamed on the first screen.** With three questions that lose 70% at every position, 95 of 100 crowds of 3,000 were. NOTES.md's two-thirds rule asks for that, and its rule 16 rules it out.
- **Printing Walk-aways for 12 questions cuts off the grid's last position,** on upright Letter paper.
