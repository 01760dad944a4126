# Reviews

## 2027-01-07, at 6aeba24
**No bug was found.** All of this was tried on the built program, over real sockets. https wasn't tried.
- **5,000 random villages,** against a new model of README.md's and NOTES.md's rules. They had fittings, moves, skipped and absent meters, stuck and falling dials, repeated readings, readings on every boundary, and ids shared by a node and a household. Every total, row, verdict, exit code, "Skipped" line and "Before walking" line agreed.
- **Odd text:** dials, times, allowances and periods at their edges, Devanagari and control characters in ids, cursors that need escaping, nulls, repeated keys, and two documents in one response.
- **Failing calls:** dropped, reset, cut short, redirected, busy, dripping for over a minute, and one hanging while another fails. Each gave the whole report or none. Each token went to its own server alone, and a full disk exits with 101.
- **The limits:** 10,000 pages and 16 MiB pass, and one more of either is refused. 600,000 households, or 150,000 branch meters with 50,000 skipped, take about a second at most.

### For the owner to decide
These follow the rules as they're written, but could hurt a user. The plant is p, b is a branch meter under it, and g and h are households. Where there's a b, g is at p and h is at b. The period is one day, the allowance is 10%, and amounts are in kWh.

**Someone may be sent to walk a sound line.**
1. **A dial that sticks partway, or a number that's carried forward.** p counts 100. h reads 0 at the start, and 4 at 01:00, at noon and at the end. p is worth inspecting, with Lost 96, and nothing points to h. Should a dial that has stood still since an earlier reading be named too?
2. **A member who's wrongly marked as having left, and is still billed on estimates.** p counts 100. h's fitting ends before the period, and billing sends estimates of 0 and 95. p is worth inspecting, with Lost 100, and h isn't mentioned, even with `--meters`. Should rising estimates outside the fittings get a warning?
3. **A dial that rises while its household is cut off.** p counts 100. h reads 0 and 95, and has a gap from `last_kwh` 5 to `first_kwh` 90. p has Lost 90, and nothing points to h. The wiring can't say that it's the same meter. Should it?
4. **A replacement that isn't recorded, if the new dial is higher.** p counts 100. h's old meter reads 10 at the start, and its new one 15 at the end. p has Lost 95, with no warning. Only the wiring can show this.
5. **A slow branch meter.** p counts 100, b 20, g 30 and h 68. p is worth inspecting, with Lost 50, though the whole village lost 2. b is under "More drawn than supplied", but p has no "Before walking" line. A wrong date for a move does the same. Should p get such a line?

**A real loss may not be flagged.**

6. **One skipped or unread household.** p counts 1,000 and g 30, and h is skipped. p is "Can't tell", with at most 970. This is NOTES.md's open question.
7. **A household with no reading at or before the start has no upper limit, even if its dial is low.** p counts 1,000, and h's only reading is 50, at the end. No dial is below 0, so at least 950 was lost, but p is "Can't tell". Should a later dial limit the use? That would be wrong if the meter had been replaced with no record.
8. **An unread branch meter.** p counts 1,000, and g and h 50 each. The total says Lost 900, and both sections are "Can't tell". `--skip-branch b` flags p. Should the report suggest that?
9. **A share includes the power that's passed on.** p counts 1,000, b and h 900 each, and g 5. p lost 95 of the 100 that it kept, and is within the allowance. Skipping can hide a loss in a like way: with p 1,000, g 900, b 100 and h 10, b is flagged, but with `--skip-branch b` nothing is.

**An entry isn't treated as its sender may expect.** Each of these gives a message.

10. **A blank can still stop the run,** though README.md says that it's ignored. It exits with 3 if its meter isn't in the wiring, and with 1 if its time isn't text, as in `{"meter": "h", "at": 0, "kwh": null}`. With `"at": "n/a"` it's ignored.
11. **A reading that's taken during the run counts as dated in the future.** So if a server reads a dial when it's asked, that reading is dropped, and the meter may have `no reading at or after the end`.
