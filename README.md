# Where Village Power Goes
`village-power` compares a small hydro plant's output with its branch and household meters, and lists the line sections that lost more than the gaps between readings can explain.

Meters are seldom read just as a period starts or ends, so each one's use is a range. The readings inside the period give the least, and the nearest ones outside give the most. A *section* is the line from one meter down to the next meters, and is named after the meter that supplies it. Its loss is what that meter counted, less its households and the next branch meters.

## Running it
This builds it, and runs it on the made-up village in demo/.

    stet build
    python3 -m http.server 8000 --bind 127.0.0.1 --directory demo    # in another terminal
    export POWERHOUSE_URL=http://127.0.0.1:8000/powerhouse BILLING_URL=http://127.0.0.1:8000/billing
    tmp/main --from 2026-07-01 --to 2026-10-01

```text
From 2026-07-01T00:00:00+05:45 to 2026-10-01T00:00:00+05:45
The allowance is 10% of what a section was supplied. Amounts are in kWh.

Generated           2,040
Used by households  at least 849.5
Lost                at most 1,190.5

Worth inspecting: the smallest possible loss is over the allowance
  Section  Lost          Allowance  Households  Runs to
  bazaar   483 to 864.5  96.3       2           the end of the line

Can't tell: the readings leave it open
  Section     Lost         Allowance  Households  Runs to
  upper-ward  at most 226  31         2           the end of the line

Within the allowance
  Section  Lost       Allowance  Households  Runs to
  plant    40 to 145  204        1           bazaar, upper-ward

Meters to read or check
  Section     Meter           Used     Problem
  upper-ward  household H-04  unknown  no reading at or after the end
```

| Option | Meaning |
|-|-|
| `--from`, `--to` | The period, which has to be over. Each is a time such as `2026-10-01T07:00:00+05:45`, or a Gregorian date, which means the midnight that begins that day in Nepal. |
| `--allowance` | What each section may lose: a share of what it was supplied, such as `7.5%`, or an amount, such as `50kWh`. The default is `10%`. |
| `--meters` | Lists every meter's range. |
| `--skip-branch ID`, `--skip-household ID` | [Leaves out a meter](#skipping-a-faulty-meter) that you know is faulty. Each may be given many times. |

A dial *didn't move* if its meter has an upper limit, and its range, or that of any one of its [fittings](#recording-changes), is exactly 0. The readings can't tell a stuck meter, or a number that was carried forward, from an empty house. So the dial is taken at its word, and is listed under "Meters to read or check". Each flagged section that subtracts one also gets a line under "Worth inspecting":

    Before walking bazaar, check these dials, which didn't move: school-lane, household H-02

Billing has to send an unread meter as a blank or an estimate, and a dial that stood still for only part of its time in the period isn't noticed.

A branch meter that runs slow also looks like a loss in the section above it. If its own section is under "More drawn than supplied", the flagged one above keeps its verdict, and names it, unless the line on dials already has:

    Before walking plant, check these meters, which counted less than was drawn below them: bazaar

A meter whose `readings go backward or disagree` could have counted any amount. A line under the table of meters names the first two readings where its dial falls:

    household H-02 read 410 at 2026-08-03T09:00:00+05:45, and 41 at 2026-09-02T09:30:00+05:45

A longer period, or one that begins and ends near a round of readings, leaves less in doubt.

Each call is tried up to three times, for a minute each. Over https, the handshake can take only 25 seconds of that minute, since Stet's TLS library waits no longer.

If a server needs a bearer token, set `POWERHOUSE_TOKEN` or `BILLING_TOKEN`. A token is only sent over https, or to the same machine. To install the program, build it with `stet release -o out/village-power` and copy all of out/.

It exits with 0 after a report, whether or not a section is flagged. With no report, it exits with 1 if a server can't be reached or understood, 2 for a wrong option or setting, and 3 if the wiring isn't a tree, has wrong fittings, or leaves out a meter or a fitting that has readings. If the report can't be written, as on a full disk, it exits with 101.

## Skipping a faulty meter
A skipped meter's readings and dials aren't used, in any of its fittings. It has no row among the meters, even with `--meters`, and is in no "Before walking" line. The report's third line names what was skipped, with branch meters first, in the order given:

    Skipped: bazaar, household H-04

- **A branch meter's** node counts as unmetered, so its section joins the one above, which runs on to the next meters. The village's totals don't change. A joined section's share is taken of the upper meter's supply, so a lower `--allowance` may be needed to see a loss in it.
- **A household** is still counted under "Households", and could have used any amount. So its section can't be flagged, and the village's loss has no lower limit.
- **A branch meter that wasn't there,** having no fitting that counts in the period, is left out in the same way, unasked. It's in the "Skipped" line only if an option names it.

The plant's meter can't be skipped. Its id, or one that isn't a meter of that kind in the wiring, exits with 2. The wiring and the readings are checked as usual, a skipped meter's too, so skipping doesn't get past anything that stops a run.

## What the servers send
The powerhouse answers `GET /wiring`. The plant is the one node with no parent, and has to be metered. A node's meter counts everything below it, including the households at that node.
```json
{"nodes": [{"id": "plant", "metered": true}, {"id": "bridge", "parent": "plant"}],
 "households": [{"id": "mill", "node": "bridge"}]}
```
Both servers answer `GET /readings?from=TIME&to=TIME`, with each meter's readings in the period, which includes its two ends, and the nearest beyond each end. They may send more, in any order. `meter` is a node's id at the powerhouse, and a household's at the billing server.
```json
{"readings": [{"meter": "mill", "at": "2026-06-29T10:00:00+05:45", "kwh": 9020.5}], "next": "page-2"}
```
`kwh` is what the dial shows, with up to nine digits and three decimal places. One that's within 0.000001 of a whole watt-hour, such as 1050.0000000000002, counts as that watt-hour. A reading with no `kwh`, or with `"estimated": true`, is ignored. `"estimated": null` means that it isn't an estimate. While a page has a `next` that isn't null or `""`, the command asks again with `&cursor=` and that value. Each response can be up to 16 MiB, and each server can send up to 10,000 pages.

A reading that's dated in the future, or before 1971-01-01T00:00:00Z as by a clock that was reset, is ignored, and a warning on standard error names its meter. Any other wrong date is believed, and so is a missed reading that's sent as 0. Either can get a sound line flagged.

A field that isn't described here is ignored, but it may be a misspelling that changes the report. So the wiring and each server's readings get a line on standard error that names their unknown fields, though not what's inside them:

    village-power: ignored unknown fields, in the wiring: fitting, phone

## Recording changes
In the wiring, a household or a metered node may list `fittings`, in any order. Each is one meter in one place. A missing, null or empty list means one fitting for all time.
```json
{"id": "h", "node": "b", "fittings": [
  {"until": "2025-01-01T12:00:00+05:45", "last_kwh": 540, "node": "p"},
  {"from": "2025-01-01T12:00:00+05:45", "first_kwh": 0}]}
```
Any field may be missing or null. With no `from` the meter was always there, and with no `until` it still is. `first_kwh` and `last_kwh` are its readings at those moments. `node` is where a household was then connected, by default its own. Times and dials are written as in readings, and a bad one exits with 1.

| What happened | What to record |
|-|-|
| A member joined | A fitting with `from` and `first_kwh`. |
| A member left | `until` and `last_kwh` on the last fitting. Keep the household in the wiring, and its node too. |
| A meter was replaced | `until` and `last_kwh` for the old one, and a new fitting with `from` at that same moment, and `first_kwh`. |
| A household moved | The same two fittings, even if it kept its meter. Give the old one its old `node`, and change the household's own. |
| A household was cut off, and later reconnected | Two fittings, with a gap between them. |
| A household stayed connected with no meter | A fitting for that time, with no dials and no readings. |
| A branch meter or the plant's was fitted, taken out or put back | Fittings for the times that it was there. The node stays `metered`. |

**The dates are trusted.** Outside its fittings a household is taken to be disconnected, and to use nothing. If it was really connected and nothing was read, what it used shows as a loss. A wrong date for a move puts its use in the wrong section.

- **Readings.** One belongs to the fitting whose time includes it, ends included. One at the very moment where two fittings meet is ignored, so note both dials in the wiring. One outside every fitting is ignored if it equals the `last_kwh` of the fitting just before it, or the `first_kwh` of the one just after. Any other stops the run with exit 3, and the message names each such meter.
- **Ranges.** Each fitting gets a range from its own readings alone, over the part of the period that it covers, and a meter's range is their sum. A fitting that covers none, or only an instant, doesn't count.
- **Problems.** Power still passes a node while its meter is out. So unless its fittings cover the whole period, it has no upper limit, and `no meter for part of the period`. A branch meter that covers none of it is [left out](#skipping-a-faulty-meter) instead. Any other meter with no upper limit takes the problem of its earliest such fitting. That's `not read when fitted or removed` if its readings agree, but it began or ended strictly inside the period with no reading then.
- **Sections.** Each of a household's fittings is subtracted from the nearest meter upstream of that fitting's node. In each section where it has a fitting that counts, the household is counted once, and is one meter made of those fittings. With none, it's in no count and no row. The village's totals take in all of its fittings.
- **Wrong fittings** exit with 3 and name the household or node, whatever the period. They are fittings that overlap by more than an instant, an `until` that isn't after its `from`, a time in the future (which is probably Bikram Sambat) or before 1971 (a placeholder), a `first_kwh` with no `from` or a `last_kwh` with no `until`, a `node` that isn't listed, any `node` in a node's fitting, and any fitting on an unmetered node.

## What's proved, and what's tested
The proofs suppose that the wiring, its dates and the readings are exact and right, and that a meter only counts up. A stuck dial, a number that billing carries forward, or a household that's listed in the wrong place can still get a sound line flagged. Nothing is supposed of a skipped meter's readings or dials.

These rules are proved, from the servers' decoded responses to the figures and verdicts that the report is written from. Decoding the responses and printing the report are only tested.
- **No report is made from part of the pages.** Each server's pages are followed to the last one, and no further than that or 10,000. If one can't be fetched, there's no report.
- **No reading is lost or made up.** Each is kept under its own meter, except for blanks, estimates and those dated after the run began or before 1971. The wiring and the branch readings come from the powerhouse, and the households' readings from billing.
- **Nothing that's noted for a warning is forgotten.** Each meter with a reading that's ignored for its date is noted, and so are the unknown fields that were found in each response. There's no report unless all of those were passed on to be warned of. Finding the fields and writing the warnings are only tested.
- **The wiring is used as it was sent,** with each node, household and fitting once, in its listed place. It's refused if it isn't a tree under a metered plant, or if a meter's fittings overlap.
- **A stray reading stops the run.** That's when a server names a meter that isn't in the wiring, even in a blank, or sends a reading from outside the meter's fittings, unless that just repeats the `last_kwh` before it or the `first_kwh` after it. The run also stops if an id to skip is the plant's, or isn't a meter of that kind.
- **A branch meter is left out exactly when it's skipped, or wasn't there in the period.** The plant's never is. Leaving one out doesn't change the village's totals. In the rules below, its node counts as unmetered.
- **A fitting's range holds what it really counted.** The range comes from its own dials and readings: those in its part of the period, and the nearest on each side. If they go backward or disagree, the range is any amount, and the two that are blamed are among them. That those are the first two is only tested. A range with an upper limit is no wider than it has to be.
- **A meter's range is the sum of its fittings' ranges.** Only the wiring's dates decide which fittings count. A branch meter or the plant's has no upper limit unless it was there for the whole period.
- **An unread meter never counts as zero.** A fitting has no upper limit unless it was read at or beyond both ends of its part of the period. A skipped household has none either. A section that subtracts one of those is never flagged.
- **What a household used is subtracted exactly once,** from the nearest meter upstream of where it was at the time. Each branch meter is subtracted once too, from the nearest one above it. The plant's meter and each branch meter supply one section, which subtracts nothing else.
- **A section is flagged exactly when its smallest possible loss exceeds the allowance.** That loss is the least that its meter counted, less the most that the meters below it did. Whatever happened between the readings, what it really lost lies in its range, a flagged section really lost more than the allowance, and one that's "within the allowance" didn't.
- **"More drawn than supplied"** is said exactly when even a section's largest possible loss is below zero.
- **"Can't tell"** is only said of a section whose own meter has no upper limit, or whose largest possible loss is over the allowance.
- **The village's loss** is what the plant generated, less what every household used. All three ranges hold the real amounts.
- **A section's dials to check** are all those that it subtracts and that didn't move, and no others.
- **A section's slow meters to check** are all the branch meters that it subtracts and whose own sections are under "More drawn than supplied", apart from those dials, and no others.
- **The names for the "Skipped" line** include every skipped meter.

The claims about the findings are on `audit` in src/audit.stet, in terms that src/audit_rules.stet defines. Those about which fitting a reading belongs to are in src/meters.stet. Those about the dials and meters to check are on `still_dials`, `slow_meters` and `overdrawn_sections` in src/report.stet, and those about the skipped names are in src/skips.stet.

These are only tested:
- That the printed report has each section once, in order, under its own verdict and with its own range. The same goes for the meters, their problems, the "Before walking" and "Skipped" lines, the lines on readings that go backward, and the totals. Generated findings are printed and read back. Generated villages, whose real leaks are known, are also run from fake servers to the printed report, and compared with a slow model. In some of them, meters come and go, run slow or are skipped, and households move.
- That good responses do lead to a report, as when one fitting begins just as another ends, and that a fitting dated in the future or before 1971 is refused.
- Which problem a meter with no upper limit is given, and every exit code and message.
- Reading the options and the JSON, including which entries are blank or dated in the future or before 1971, which moment a time stands for and which watt-hour a dial counts as, and the calls themselves: each server's address and token, the dates and the cursor that are sent, retries, timeouts and redirects. The fake servers fail in many ways. The built program is also run against an https server whose handshake is up to 21 seconds late, or whose certificate isn't trusted.
- That a run ends without a panic, which the proofs take for granted. Wiring with loops is tried, in every arrangement of a plant and three other nodes.
- The built program, over real sockets, with 50,000 households and 1.5 million readings. That takes about a second of its own time, and 100 MB, even with floating-point noise in every dial. It's also run with every branch meter skipped, with 10,000 households skipped, with every household moved, with tens of thousands of slow meters, falling dials, placeholder dates and unknown fields, and with 100,000 fittings of one, which takes as long, and 155 MB.

Sums are checked for overflow as it runs.
