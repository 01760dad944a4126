# Reviews

## 2027-01-07, at 6aeba24
**No bug was found.** All of this was tried on the built program, over real sockets. https wasn't tried.
- **5,000 random villages,** against a new model of README.md's and NOTES.md's rules. They had fittings, moves, skipped and absent meters, stuck and falling dials, repeated readings, readings on every boundary, and ids shared by a node and a household. Every total, row, verdict, exit code, "Skipped" line and "Before walking" line agreed.
- **Odd text:** dials, times, allowances and periods at their edges, Devanagari and control characters in ids, cursors that need escaping, nulls, repeated keys, and two documents in one response.
- **Failing calls:** dropped, reset, cut short, redirected, busy, dripping for over a minute, and one hanging while another fails. Each gave the whole report or none. Each token went to its own server alone, and a full disk exits with 101.
- **The limits:** 10,000 pages and 16 MiB pass, and one more of either is refused. 600,000 households, or 150,000 branch meters with 50,000 skipped, take about a second at most.

### For the owner to decide
These follow the rules as they're written, but could hurt a user. The plant is p, b is a branch meter under it, and g and h are households. Where there's a b, g is at p and h is at b. The period is one day, the allowance is 10%, and amounts are in kWh.

**Someone may be sent to walk a sound line.**
1. **A dial that sticks partway, or a number that's carried forward.** p counts 100. h reads 0 at the start, and 4 at 01:00, at noon and at the end. p is worth inspecting, with Lost 96, and nothing points to h. Should a dial that has stood still since an earlier reading be named too?
2. **A member who's wrongly marked as having left, and is still billed on estimates.** p counts 100. h's fitting ends before the period, and billing sends estimates of 0 and 95. p is worth inspecting, with Lost 100, and h isn't mentioned, even with `--meters`. Should rising estimates outside the fittings get a warning?
3. **A dial that rises while its household is cut off.** p counts 100. h reads 0 and 95, and has a gap from `last_kwh` 5 to `first_kwh` 90. p has Lost 90, and nothing points to h. The wiring can't say that it's the same meter. Should it?
4. **A replacement that isn't recorded, if the new dial is higher.** p counts 100. h's old meter reads 10 at the start, and its new one 15 at the end. p has Lost 95, with no warning. Only the wiring can show this.
5. **A slow branch meter.** p counts 100, b 20, g 30 and h 68. p is worth inspecting, with Lost 50, though the whole village lost 2. b is under "More drawn than supplied", but p has no "Before walking" line. A wrong date for a move does the same. Should p get such a line?

**A real loss may not be flagged.**

6. **One skipped or unread household.** p counts 1,000 and g 30, and h is skipped. p is "Can't tell", with at most 970. This is NOTES.md's open question.
7. **A household with no reading at or before the start has no upper limit, even if its dial is low.** p counts 1,000, and h's only reading is 50, at the end. No dial is below 0, so at least 950 was lost, but p is "Can't tell". Should a later dial limit the use? That would be wrong if the meter had been replaced with no record.
8. **An unread branch meter.** p counts 1,000, and g and h 50 each. The total says Lost 900, and both sections are "Can't tell". `--skip-branch b` flags p. Should the report suggest that?
9. **A share includes the power that's passed on.** p counts 1,000, b and h 900 each, and g 5. p lost 95 of the 100 that it kept, and is within the allowance. Skipping can hide a loss in a like way: with p 1,000, g 900, b 100 and h 10, b is flagged, but with `--skip-branch b` nothing is.

**An entry isn't treated as its sender may expect.** Each of these gives a message.

10. **A blank can still stop the run,** though README.md says that it's ignored. It exits with 3 if its meter isn't in the wiring, and with 1 if its time isn't text, as in `{"meter": "h", "at": 0, "kwh": null}`. With `"at": "n/a"` it's ignored.
11. **A reading that's taken during the run counts as dated in the future.** So if a server reads a dial when it's asked, that reading is dropped, and the meter may have `no reading at or after the end`.

## 2027-01-08, at 7e8fa12
**One small bug was found,** which costs a report but never gives a wrong one. This review looked where the last one didn't, on the built program.
- **https,** with a test authority: a good certificate gives the same report as http. An untrusted or expired one, or one for another host, exits with 1, and no token is sent. README.md's release works through a link, from another folder.
- **Other ways to speak HTTP:** gzip, chunks, no length, a byte-order mark, 1xx and empty responses, a login page, `Retry-After`, IPv6, proxy settings, and addresses that are swapped or have a query or a password. Each gave the whole report or none.
- **1,000 random villages,** with periods from 12 ms to 60 days. Each was run against servers that send everything, and against ones that send only what `from` and `to` ask for, shuffled, in mixed time zones and on overlapping pages. The two reports always matched.
- **Options and sizes:** ids with commas, dashes or spaces, dials with millions of digits or huge exponents, and messages that name 100,000 meters, none of which was cut short.

### Bug
**Over https, a slow call is given up after 10 seconds, and not a minute.**
- **Input:** any good village, from an https server with a trusted certificate, which accepts each connection and waits 12 seconds before its side of the TLS handshake.
- **Right answer:** the report, and exit 0. NOTES.md says "A call is tried up to three times, for a minute each." The same server does get a report if it waits 12 or 50 seconds just after the handshake.
- **What it did:** it exited with 1 after 32 seconds in all, saying `it wasn't sent, because its timeout, or the time for connecting and the TLS handshake (Network.connect_timeout), ran out first`. A wait of 8 seconds passes. An https powerhouse that serves one connection at a time, and takes 35 seconds to answer, fails in the same way, though over http it gets a report.

### For the owner to decide
These go on from the last review's list, with the same names and units.

**Someone may be sent to walk a sound line.**

12. **A misspelled field is passed over in silence.** p counts 100, and each of these flags it with no warning. Should a field that the program doesn't know get one?
    - h reads 0, and then 20 with `"Estimated": true` or `"is_estimate": true`. The estimate counts as a reading, and p has Lost 80.
    - h reads 10 and 45, and its replacement at noon, from 60 to 0, is under `fitting` in place of `fittings`. p has Lost 65, and not 5.
    - h reads 0 and 5, and billing sends `next_cursor` in place of `next`. The second page, where an unlisted household uses 90, is never fetched. p has Lost 95, where `next` gives exit 3.
13. **A placeholder or a reset clock is believed.** A date in the future gets a warning, but none of these does. Should they?
    - p counts 100. h reads 95 at the end, and its only other reading is 90, taken in the period but dated 1970-01-01. p has Lost 95 to 100.
    - p's reading at the start is missed and sent as 0, and it reads 5,100 at the end. h counts 95. p has Lost 5,005.
    - p counts 100. h has no readings, and its fitting's empty `until` is sent as `0001-01-01T00:00:00Z`. h counts as having left, and p has Lost 100.
14. **A branch that's now fed from somewhere else spoils earlier reports.** Branch meter c was under b in the period, and is now listed under p. p counts 100, b 70, c and its household 40, and g and h 30 each. Nothing was lost, but b is flagged, with Lost 40, and p is under "More drawn than supplied". Only a household's move can be recorded. Should a node's be?

**A real loss may not be flagged.**

15. **One glitch discards all of a meter's readings.** p is logged hourly from 5,000 to 7,400, but reads 0 at noon. h counts 50. p is "Can't tell", and the report doesn't say which reading went backward. The plant can't be skipped. Should the reading be named?
16. **The nearest entry beyond an end may be an estimate.** p counts 100. h reads 0 at the start, has an estimate an hour after the end, and reads 5 a day after it. If billing sends all three, p is flagged, with Lost 95 to 100. If it stops at the estimate, p is "Can't tell". Should README.md tell servers to send the nearest real reading?

**A run may be slow, or end with no report.**

17. **A powerhouse that serves one connection at a time, and keeps it open,** makes every run take 61 seconds, even with four meters. Python's `HTTPServer` does that under HTTP/1.1. The report is right, and under HTTP/1.0 it takes under 0.1 seconds.
18. **Some calls are tried only once.** A single 500 or 408 exits with 1 at once. And if each of 100 pages gets a 503 at its first try, the 52nd isn't tried again, and the run exits with 1. With a 503 on every second page, it passes.
