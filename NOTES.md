# Notes

## Rules that must always hold
1. A section is flagged only when its smallest possible loss exceeds the allowance, and then it always is. Nobody is sent to inspect a loss that the gaps between readings could explain.
2. A meter that's unread or skipped is never treated as using nothing. A skipped meter is named in the report, and its readings and dials have no say in any range, so a skipped household's section is never flagged.
3. What a household used is subtracted exactly once, from the section that it was in at the time, which is that of its nearest upstream meter that isn't left out. Each branch meter that isn't left out is subtracted exactly once too, and leaving one out never changes the village's totals. One is left out if it's skipped, or has no fitting that counts in the period. The plant's never is.
4. What a meter really counted in the period lies in the range given for it, and so does what a section really lost.
5. No report is made from part of the data. If a page of readings is lost, or a meter has no place in the wiring tree, or a reading shows use outside its meter's fittings, the command says so and stops, even if that meter is skipped.
6. No section is listed as worth inspecting without naming each meter subtracted from it whose dial didn't move, or whose own section is under "More drawn than supplied".
7. Only the wiring's dates make a household count as disconnected. Missing readings never do, and one fitting's readings never narrow another's range.
8. No report comes without a warning that names each unknown field, and each meter with a reading that was ignored for its date.

## Other rules
### Reading what's sent
- A `kwh` that's exactly 0.000001 from a whole watt-hour still counts as that watt-hour, and the limits on a dial apply to the result. So -0.000001 is 0, and 999999999.9999999 is refused. Every digit that's sent counts toward the distance, and a number in quotes is read in the same way.
- In a reading or a fitting, a day that no Gregorian month has is in the future if its year is, since it's probably a Bikram Sambat date. So `2083-03-32T00:00:00+05:45` is ignored in a reading, and exits with 3 in a fitting. A time before 1971 has to be readable, so `0000-00-00T00:00:00Z` exits with 1.
- A reading that's ignored for its date may have any dial. `--from` and `--to` may be before 1971.
- A household's own `node` has to be listed, even if each of its fittings names another.
- Every reading that's sent is checked against its meter's fittings, however far it is from the period. Blanks, estimates and readings that are ignored for their dates aren't.

### Warnings and refusals
- The warnings of unknown fields come before any other message, once every response has been read, even if the run then stops. They're for `the wiring`, `the powerhouse's readings` and `the billing server's readings`, in that order, with each name once, sorted by code point. Blanks and estimates are covered too.
- The warnings of ignored dates follow once the wiring is known to be right. Those for the future come before those for before 1971, and in each pair branch meters come before households. Each names its meters in the order of their ignored readings, even those that are skipped.
- The ids to skip are checked next, before the readings are checked against the wiring. So skipping a household that's billed but isn't in the wiring exits with 2, and not with 3. One message names every wrong id.
- If some meters aren't listed and others were read outside their fittings, one message names them all.

### Ranges and verdicts
- A fitting's range comes only from the readings in its part of the period, which includes the two ends, and the nearest beyond each end. So an older replacement does no harm even if it isn't in the wiring. Two of those readings disagree if they differ at the same moment.
- A share is taken of what the section was supplied, which includes what it passed on to the next branches. The smallest loss is judged by the smallest supply, and the largest by the largest. The allowance that's shown is that of the largest supply under "Within the allowance", and of the smallest elsewhere.
- The sections on the two sides of an unread branch meter are judged apart, even if they're certain to have lost too much between them. Only the village's total shows that.

### The report
- In each list, the section with the largest certain loss comes first, and the rest follow the tree. A loss whose smallest amount is below zero is shown as "at most".
- A skipped household is counted only in the sections where it has a fitting that counts. With none, it's just named in the "Skipped" line.
- A household, a branch meter or the plant whose dial didn't move has a row among the meters, whatever its section's verdict, unless it's skipped.
- The "Before walking" lines are directly under the table "Worth inspecting", in its order, and a section's line on dials comes before its line on slow meters. Branch meters are named first, in the order of "Runs to", and then households, in the order of the list of meters. A line that would name nothing is left out.
- Each row that says `readings go backward or disagree`, and no other, has a line directly under the table of meters, in its order. The line takes the readings and dials that the range came from, in the fitting that gave the problem. It puts them in order of time, with the highest first at the same moment, and names the first two neighbors where the dial falls. A branch meter or the plant's goes by its id alone.
