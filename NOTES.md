# Notes

## Open questions
- **What do the two servers send?** SPEC.md gives no routes or fields, so README.md sets them out. They haven't been tried against the cooperative's servers. A server that ends its pages with `"next": ""`, or sends `"estimated": null` or a dial such as 1050.0000000000002, gets no report.
- **How does billing record a household that wasn't read?** It has to be blank or marked as an estimate. If the last number is carried forward, or 0 is entered each time, the household seems to have used nothing, and its section may be flagged. Distrusting every dial that stands still would let one empty house keep its section from being flagged.
- **What is the allowance?** SPEC.md gives no amount or unit. It can be a share of what a section was supplied or a number of kWh, and is 10% unless the user says otherwise.
- **What of a meter that was fitted, replaced or removed during the period?** The servers don't say when that happened, so the meter counts as one that could have used any amount. Its section can't be flagged for that period. The same goes for one replaced between a reading at an end of the period and the next one out, which can't be told from a glitch.
- **Do the servers keep households that were disconnected or moved?** The wiring is taken to have held for the whole period, so a household that moved is subtracted from its new section alone. One that left years ago stops every report if billing still sends its last reading, and putting it back in the tree keeps its section from being flagged. Ignoring it would also ignore an unread household that's missing from the tree. Dates of connection would settle both.
- **Should the sections on the two sides of an unread branch meter be judged together?** They aren't, so neither can be flagged, even if they're certain to have lost 900 of 1,000 kWh between them. Only the village's total shows it.
- **Should a section be flagged if the one below it drew more than it was supplied?** It is, by SPEC.md's rule, though a stuck branch meter between them would explain both. The report lists the lower one under "More drawn than supplied". It could distrust that meter instead.
- **Do the meters round?** Each reading is taken as exact, and the allowance has to cover the meters' own error.

## Rules that must always hold
1. A section is flagged only when its smallest possible loss exceeds the allowance, and then it always is. Nobody is sent to inspect a loss that the gaps between readings could explain.
2. An unread meter is never treated as using nothing.
3. Each household is subtracted exactly once, from its nearest upstream meter. So is each branch meter.
4. What a meter really counted in the period lies in the range given for it, and so does what a section really lost.
5. No report is made from part of the data. If a page of readings is lost, or a meter has no place in the wiring tree, the command says so and stops.

## Other rules
- A meter whose readings go backward, or differ at the same moment, could have used any amount. Only the readings in the period, which includes its two ends, and the nearest beyond each end are looked at, so an older replacement does no harm.
- A reading that's dated in the future is ignored, with a warning, since it's probably a Bikram Sambat date. That includes a day that no Gregorian month has, in a future year.
- A share is taken of what the section was supplied, which includes what it passed on to the next branches. The smallest loss is judged by the smallest supply, and the largest by the largest. The allowance that's shown is that of the largest supply under "Within the allowance", and of the smallest elsewhere.
- A section whose largest possible loss is below zero is listed under "More drawn than supplied". If only its smallest is, the loss is shown as "at most".
- In each list, the section with the largest certain loss comes first, and the rest follow the tree.
- A call is tried up to three times, for a minute each. Redirects aren't followed.
