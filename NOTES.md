# Notes

## Open questions
- **What do the two servers send?** SPEC.md gives no routes or fields, so README.md sets them out. They haven't been tried against the cooperative's servers.
- **What is the allowance?** SPEC.md gives no amount or unit. It can be a share of what a section was supplied or a number of kWh, and is 10% unless the user says otherwise.
- **What of a meter that was fitted, replaced or removed during the period?** The servers don't say when that happened, so the meter counts as one that could have used any amount. Its section can't be flagged for that period.
- **Do the meters round?** Each reading is taken as exact, and the allowance has to cover the meters' own error.

## Rules that must always hold
1. A section is flagged only when its smallest possible loss exceeds the allowance, and then it always is. Nobody is sent to inspect a loss that the gaps between readings could explain.
2. An unread meter is never treated as using nothing.
3. Each household is subtracted exactly once, from its nearest upstream meter. So is each branch meter.
4. What a meter really counted in the period lies in the range given for it, and so does what a section really lost.
5. No report is made from part of the data. If a page of readings is lost, or a meter has no place in the wiring tree, the command says so and stops.

## Other rules
- A meter whose readings go backward, or differ at the same moment, could have used any amount. Only the readings in the period, which includes its two ends, and the nearest beyond each end are looked at, so an older replacement does no harm.
- A reading that's dated in the future is ignored, with a warning, since it's probably a Bikram Sambat date.
- An unread branch meter stays a boundary. The sections on its two sides aren't merged, and neither can be flagged. The village's total doesn't depend on it.
- A share is taken of what the section was supplied, which includes what it passed on to the next branches. The smallest loss is judged by the smallest supply, and the largest by the largest. The allowance that's shown is that of the largest supply under "Within the allowance", and of the smallest elsewhere.
- A section whose largest possible loss is below zero is listed under "More drawn than supplied". If only its smallest is, the loss is shown as "at most".
- In each list, the section with the largest certain loss comes first, and the rest follow the tree.
- A call is tried up to three times, for a minute each. Redirects aren't followed.
