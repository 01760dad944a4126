# Notes

## Open questions
- **Should a slow branch meter be named when only the meters further down show it?** Say that p feeds b, b feeds c, and h is at c. p counts 100, b 20 and h 68. If c is unread, or is as slow as b, then p is flagged but b isn't named, since b's own section isn't under "More drawn than supplied". Rule 13 takes "drawn below it" to mean by the meters that its own section subtracts. `--skip-branch c` gets b named.

## Rules that must always hold
1. A section is flagged only when its smallest possible loss exceeds the allowance, and then it always is. Nobody is sent to inspect a loss that the gaps between readings could explain.
2. An unread meter is never treated as using nothing, and nor is a skipped household, whose section is never flagged. A number that billing carries forward without marking it as an estimate counts as a reading.
3. What a household used is subtracted exactly once, from the section that it was in at the time, which is that of its nearest upstream meter that isn't left out. Each branch meter that isn't left out is subtracted exactly once too. One is left out if it's skipped, or has no fitting that counts in the period. The plant's never is.
4. What a meter really counted in the period lies in the range given for it, and so does what a section really lost.
5. No report is made from part of the data. If a page of readings is lost, or a meter has no place in the wiring tree, or a reading shows use outside its meter's fittings, the command says so and stops, even if that meter is skipped.
6. No section is listed as worth inspecting without naming each meter subtracted from it whose dial didn't move.
7. Only the wiring's dates make a household count as disconnected. Missing readings never do, and one fitting's readings never narrow another's range.
8. With nothing skipped and no placeholder time, wiring with no fittings gives the report that it did before there were fittings, in which each meter is there for all time, apart from the lines on slow meters and on readings that go backward.
9. Leaving out a branch meter never changes the village's totals.
10. Every meter that an option skips is named in the report, and its readings and dials have no say in any range.
11. With nothing skipped, no placeholder time, and every branch meter there for some of the period, the report is what it was before meters could be left out, apart from those same lines.
12. No report comes without a warning that names each unknown field, and each meter with a reading that was ignored for its date.
13. No section is listed as worth inspecting without naming each meter subtracted from it that counted less than was drawn below it. That's one whose own section is under "More drawn than supplied".

## Other rules
- The servers' routes and fields are those in README.md, and the allowance is 10% unless the user gives another.
- The warnings of unknown fields are for `the wiring`, `the powerhouse's readings` and `the billing server's readings`, in that order, with each name once, sorted by code point. Blanks and estimates are covered too. They come before any other message, once every response has been read, even if the run then stops.
- A `kwh` that's exactly 0.000001 from a whole watt-hour still counts as that watt-hour, and the limits on a dial apply to the result. So -0.000001 is 0, and 999999999.9999999 is refused. Every digit that's sent counts toward the distance, and a number in quotes is read in the same way.
- A time in a fitting is in the future on the same terms as a reading's, so `2083-03-32T00:00:00+05:45` exits with 3, and not with 1.
- A household's own `node` has to be listed, even if each of its fittings names another.
- Every reading that's sent is checked against its meter's fittings, however far it is from the period. Blanks, estimates and readings dated in the future or before 1971 aren't.
- If some meters aren't listed and others were read outside their fittings, one message names them all.
- The ids to skip are checked once the servers have answered and the wiring is known to be right, and before the readings are checked against it. So skipping a household that's billed but isn't in the wiring exits with 2, and not with 3. One message names every wrong id.
- A skipped household is counted only in the sections where it has a fitting that counts. With none, it's just named in the "Skipped" line.
- Each reading is taken as exact, so the allowance has to cover the meters' own error.
- A household, a branch meter or the plant whose dial didn't move has a row among the meters, whatever its section's verdict, unless it's skipped.
- Directly under the table "Worth inspecting", and in its order, each section that subtracts such a meter has one line that names them. Branch meters come first, in the order of "Runs to", and then households, in the order of the list of meters.
- A flagged section's line on meters that counted less than was drawn below them directly follows its line on dials, or takes its place. It's in the order of "Runs to", leaves out those that the line on dials names, and isn't there if that leaves none.
- The sections on the two sides of an unread branch meter are judged apart, even if they're certain to have lost too much between them. Only the village's total shows that.
- A section is flagged by the usual rule even if the one below it drew more than it was supplied.
- A fitting whose readings go backward, or differ at the same moment, could have used any amount. Only the readings in its part of the period, which includes the two ends, and the nearest beyond each end are looked at, so an older replacement does no harm even if it isn't in the wiring.
- Each row that says `readings go backward or disagree` has a line directly under the table of meters, in its order. It takes the readings and dials that were looked at in the fitting that gave the problem, in order of time and highest first at the same moment, and names the first two neighbors where the dial falls. A branch meter or the plant's goes by its id alone.
- A reading that's dated in the future is ignored, with a warning, since it's probably a Bikram Sambat date. That includes a day that no Gregorian month has, in a future year. A skipped meter gets the warning too.
- A reading that's dated before 1971 is ignored in the same way, whatever its dial, and its warning follows those. Its time has to be readable, so `0000-00-00T00:00:00Z` exits with 1. `--from` and `--to` may be before 1971.
- A share is taken of what the section was supplied, which includes what it passed on to the next branches. The smallest loss is judged by the smallest supply, and the largest by the largest. The allowance that's shown is that of the largest supply under "Within the allowance", and of the smallest elsewhere.
- A section whose largest possible loss is below zero is listed under "More drawn than supplied". If only its smallest is, the loss is shown as "at most".
- In each list, the section with the largest certain loss comes first, and the rest follow the tree.
- A call is tried up to three times, for a minute each, of which a TLS handshake may take 25 seconds. Redirects aren't followed.
