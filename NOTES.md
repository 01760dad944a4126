# Notes

## Open questions
The owner has left both of these for a later ticket.
- **What of a meter that was fitted, replaced or removed during the period?** The servers don't say when that happened, so the meter counts as one that could have used any amount. Its section can't be flagged for that period. The same goes for one replaced between a reading at an end of the period and the next one out, which can't be told from a glitch.
- **Do the servers keep households that were disconnected or moved?** The wiring is taken to have held for the whole period, so a household that moved is subtracted from its new section alone. One that left years ago stops every report if billing still sends its last reading, and putting it back in the tree keeps its section from being flagged. Ignoring it would also ignore an unread household that's missing from the tree. Dates of connection would settle both.

## Rules that must always hold
1. A section is flagged only when its smallest possible loss exceeds the allowance, and then it always is. Nobody is sent to inspect a loss that the gaps between readings could explain.
2. An unread meter is never treated as using nothing. A number that billing carries forward without marking it as an estimate counts as a reading.
3. Each household is subtracted exactly once, from its nearest upstream meter. So is each branch meter.
4. What a meter really counted in the period lies in the range given for it, and so does what a section really lost.
5. No report is made from part of the data. If a page of readings is lost, or a meter has no place in the wiring tree, the command says so and stops.
6. No section is listed as worth inspecting without naming each meter subtracted from it whose dial didn't move.

## Other rules
- The servers' routes and fields are those in README.md, and the allowance is 10% unless the user gives another.
- A `kwh` that's exactly 0.000001 from a whole watt-hour still counts as that watt-hour, and the limits on a dial apply to the result. So -0.000001 is 0, and 999999999.9999999 is refused. Every digit that's sent counts toward the distance, and a number in quotes is read in the same way.
- Each reading is taken as exact, so the allowance has to cover the meters' own error.
- A household, a branch meter or the plant whose dial didn't move has a row among the meters, whatever its section's verdict.
- Directly under the table "Worth inspecting", and in its order, each section that subtracts such a meter has one line that names them. Branch meters come first, in the order of "Runs to", and then households, in the order of the list of meters.
- The sections on the two sides of an unread branch meter are judged apart, even if they're certain to have lost too much between them. Only the village's total shows that.
- A section is flagged by the usual rule even if the one below it drew more than it was supplied.
- A meter whose readings go backward, or differ at the same moment, could have used any amount. Only the readings in the period, which includes its two ends, and the nearest beyond each end are looked at, so an older replacement does no harm.
- A reading that's dated in the future is ignored, with a warning, since it's probably a Bikram Sambat date. That includes a day that no Gregorian month has, in a future year.
- A share is taken of what the section was supplied, which includes what it passed on to the next branches. The smallest loss is judged by the smallest supply, and the largest by the largest. The allowance that's shown is that of the largest supply under "Within the allowance", and of the smallest elsewhere.
- A section whose largest possible loss is below zero is listed under "More drawn than supplied". If only its smallest is, the loss is shown as "at most".
- In each list, the section with the largest certain loss comes first, and the rest follow the tree.
- A call is tried up to three times, for a minute each. Redirects aren't followed.
