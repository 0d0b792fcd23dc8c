# Notes

## Open questions
- **Which visit is the planned one?** The plan gives each piece of work a number of visits, and the first that many working visits are the planned ones. If a repair falls between two of them, the records can't tell it apart: the number of rework visits is right, but the last visit is the one that's called rework. A planned return that has a row of its own in the plan, such as "plumbing trim", is never mixed up.
- **How is a wasted trip known?** The check-in has to say whether the crew worked. A guess from a short stay would call a quick repair a wasted trip.
- **Who pays when two problems need the same visit?** One of them takes all of its hours. They aren't split.
- **What's an idle day?** Here it's Monday to Friday. Holidays and weather aren't known.

## Rules that must always hold
1. A planned visit never counts as rework.
2. A visit's hours are charged to at most one original problem.
3. A trip is called premature only if required earlier work was unfinished when the crew arrived.
4. Every visit is counted once, as first work, continuation, a wasted trip or rework.
5. A problem is never charged for planned work, or for a visit that began before it was reported.
6. An idle day is charged to at most one problem, and a day when a crew worked on the lot isn't idle.
