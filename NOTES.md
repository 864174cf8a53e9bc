# Notes

## Open questions
- **May a visitor skip a question?** The brief doesn't say. They can't, since a skip would hide the
  very reluctance that the survey measures. An evaluator can offer "Rather not say" as a choice.
- **When does a session expire?** The brief gives no time. Each survey has its own, from 30 seconds
  to 10 minutes without an answer or any typing, and it's a minute unless an evaluator changes it.
- **Is a session that a power cut or an outage ends a walk-away?** The server can't tell the two
  apart, so it is. An outage falls on no question in particular.

## Rules that always hold
A *visit* is what the brief calls a session: one visitor's go at one survey.

Who may do what:
- A **visitor** has no account. With a survey's link they can begin a visit while it's open, and
  answer in that visit. They see its welcome and one question at a time, and nothing else.
- A **curator** signs in, and reads every survey with its answers and rates. They change none.
- An **evaluator** also writes, opens and closes surveys, removes written answers, and invites or
  disables curators.
- An **admin** also gives out roles. Nobody gets an account without an invitation.

Visits:
1. Each visit begins one question further down the list than the last one did, and goes round it.
2. A visit only begins while its survey is open.
3. No visitor is ever shown an answer, whether it's someone else's or their own.
4. A visit that has ended or expired can't be continued, and what it recorded stays as it was.
5. An answer is only saved for the question that its visit was showing, and only once.
6. Nobody can reword an answer, and only an evaluator can remove one.

Surveys:

7. Only an evaluator can add, change or delete a survey.
8. Once a survey has had a visitor, its questions never change and it can't be deleted.

Figures:

9. A visitor who walks away counts against the question that was showing and its position, and
   against no other.
10. A question or a position that a visitor never reached is left out of its rate.
11. A visit that's still going is in no rate.
