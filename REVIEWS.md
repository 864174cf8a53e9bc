# Reviews

## 2027-01-09, at 1bc343c

**Tried,** on the built server and in Chromium: the estimate and the verdict on made-up and hand-built crowds; the ticket's cases 1, 7 and 8; Undo, Back, double taps and odd text on the gallery's page; Back after staff sign out, and a tablet whose staff session has ended; strangers and lower roles; 20 answers at once; setting aside in another time zone; floods; and 50,000 visits of 12 questions, where nothing took a second but the restart. Scenes covered lost replies and restarts during a visit. No answer was leaked or lost, and nothing panicked.

Below, a crowd is written as one digit for each visit, in order, which is how many questions it answered before it left or finished. The figures are those that **Shorter version** opens with.

### Bugs

**1. When two questions put most people off, the estimate for the good ones can be far outside its margin, down to "About 0%".** The survey has A, B, C and D. Everyone answers A and C and leaves on reaching B or D, so the crowd is `10` over and over. Only visit 2, which begins at B, differs. A and C are ticked.

| Visits | Visit 2 | A and C lose | The page says |
|-|-|-|-|
| 200 | leaves at B, like the rest | 0% and 0% | "About 100%", give or take 10 |
| 200 | answers B and C, and leaves at D | 0% and 0% | "About 60%", give or take 10 |
| 1,000 | the same | 0% and 0% | "About 62%", give or take 3 |
| 1,000 | answers B, and leaves at C | 0% and <1% | "About 0%", "about 0 of the 1000", give or take 3 |

The right answer is close to 100%, or else that there's too little to go on. In the second and third rows nobody ever left at A or C, and the verdict is "It's questions B and D", adding "The others lose 0%." One visitor in 1,000 shouldn't move a figure by 38 or 100 points when it's said to be within 3. This breaks rule 13, and tells a curator that cutting the two bad questions is of little or no use.

It isn't only hand-built crowds. Take six questions that lose 4% each wherever they come, except C and F, so that 85% would finish without those two. Of 400 made-up crowds each, these were within the margin shown, where README.md reports nine in ten:

| C and F each lose | 100 visits | 1,000 visits |
|-|-|-|
| 60% | 76% | 83% |
| 80% | 56% | 60% |
| 90% | 49% | 46% |

A short crowd of that kind, `230` and then `210` nine times, gets "About 0%" for A, B, D and E, which between them lost one visitor.

**2. The estimate says that everyone would finish a version that visitors really left at its first screen.** Six questions, and the crowd `601656666056366056666066656606`. D is blamed and unticked, and the page says "About 100%" and "That's about 30 of the 30 so far", beside "4% leave" at A, B and E. Visits 2 and 29 left at B and E without answering anything, and never saw D. So it should be under 100%, and at most 28 of the 30: as the ticket says, nearly everyone isn't everyone. With the made-up crowds above whose C and F lose 80%, 47 of 400 were given 100% in this way at 100 visits, where 85% would finish.

### For the owner to decide
README.md or NOTES.md names the first four.
- **A question that only puts people off when it's first** gets a confident, wrong estimate. With four questions, A losing 80% when first and no other losses, 1,000 visits give A and B "About 80%", give or take 3. Really 60% would finish. The warning is only in README.md, which curators don't read.
- **A lone spike is called tiring.** If 29% leave at the third position and nobody at the other five, the verdict is "It's the length" and "Visitors tire."
- **A stranger with the link can shut a survey.** After 200 starts in a minute, a visitor at another address is refused. And 100,000 calls, which took 12 seconds, got the next start from that address refused too, which README.md says lasts a day.
- **A lost reply counts against a question that was never shown.** If the network drops the replies to Start, the visitor sees only the welcome, and is a walk-away at A. SPEC.md counts a session only against the question that it was showing.
- **Several bad questions can hide one another early on.** With six questions and `10` 21 times, B, D and F lose 100% and the rest 0%, yet the verdict is "No one cause stands out".
- **A newcomer can read what the last visitor typed and didn't send,** until that visit expires, by pressing "Yes, keep going". It's still the same session, so SPEC.md allows it.
