# Where Village Power Goes
`village-power` compares a small hydro plant's output with its branch and household meters, and lists the line sections that lost more than the gaps between readings can explain.

Meters are seldom read just as a period starts or ends, so each one's use is a range. The readings inside the period give the least, and the nearest ones outside give the most. A *section* is the line from one meter down to the next meters, and is named after the meter that supplies it. Its loss is what that meter counted, less its households and the next branch meters.

## Running it
This builds it, and runs it on the made-up village in demo/.

    stet build
    python3 -m http.server 8000 --bind 127.0.0.1 --directory demo    # in another terminal
    export POWERHOUSE_URL=http://127.0.0.1:8000/powerhouse BILLING_URL=http://127.0.0.1:8000/billing
    tmp/main --from 2026-07-01 --to 2026-10-01

```text
From 2026-07-01T00:00:00+05:45 to 2026-10-01T00:00:00+05:45
The allowance is 10% of what a section was supplied. Amounts are in kWh.

Generated           2,040
Used by households  at least 849.5
Lost                at most 1,190.5

Worth inspecting: the smallest possible loss is over the allowance
  Section  Lost          Allowance  Households  Runs to
  bazaar   483 to 864.5  96.3       2           the end of the line

Can't tell: the readings leave it open
  Section     Lost         Allowance  Households  Runs to
  upper-ward  at most 226  31         2           the end of the line

Within the allowance
  Section  Lost       Allowance  Households  Runs to
  plant    40 to 145  204        1           bazaar, upper-ward

Meters to read or check
  Section     Meter           Used     Problem
  upper-ward  household H-04  unknown  no reading at or after the end
```

| Option | Meaning |
|-|-|
| `--from`, `--to` | The period, which has to be over. Each is a time such as `2026-10-01T07:00:00+05:45`, or a Gregorian date, which means the midnight that begins that day in Nepal. |
| `--allowance` | What each section may lose: a share of what it was supplied, such as `7.5%`, or an amount, such as `50kWh`. The default is `10%`. |
| `--meters` | Lists every meter's range. |
| `--skip-branch ID`, `--skip-household ID` | [Leaves out a meter](#skipping-a-faulty-meter) that you know is faulty. Each may be given many times. |

A dial *didn't move* if its meter has an upper limit, and its range, or that of any one of its [fittings](#recording-changes), is exactly 0. The readings can't tell a stuck meter, or a number that was carried forward, from an empty house. So the dial is taken at its word, and is listed under "Meters to read or check". Each flagged section that subtracts one also gets a line under "Worth inspecting":

    Before walking bazaar, check these dials, which didn't move: school-lane, household H-02

Billing has to send an unread meter as a blank or an estimate, and a dial that stood still for only part of its time in the period isn't noticed.

A longer period, or one that begins and ends near a round of readings, leaves less in doubt.

If a server needs a bearer token, set `POWERHOUSE_TOKEN` or `BILLING_TOKEN`. A token is only sent over https, or to the same machine. To install the program, build it with `stet release -o out/village-power` and copy all of out/.

It exits with 0 after a report, whether or not a section is flagged. With no report, it exits with 1 if a server can't be reached or understood, 2 for a wrong option or setting, and 3 if the wiring isn't a tree, has wrong fittings, or leaves out a meter or a fitting that has readings. If the report can't be written, as on a full disk, it exits with 101.

## Skipping a faulty meter
A skipped meter's readings and dials aren't used, in any of its fittings. It has no row among the meters, even with `--meters`, and is in no "Before walking" line. The report's third line names what was skipped, with branch meters first, in the order given:

    Skipped: bazaar, household H-04

- **A branch meter's** node counts as unmetered, so its section joins the one above, which runs on to the next meters. The village's totals don't change. A joined section's share is taken of the upper meter's supply, so a lower `--allowance` may be needed to see a loss in it.
- **A household** is still counted under "Households", and could have used any amount. So its section can't be flagged, and the village's loss has no lower limit.
- **A branch meter that wasn't there,** having no fitting that counts in the period, is left out in the same way, unasked. It's in the "Skipped" line only if an option names it.

The plant's meter can't be skipped. Its id, or one that isn't a meter of that kind in the wiring, exits with 2. The wiring and the readings are checked as usual, a skipped meter's too, so skipping doesn't get past anything that stops a run.

## What the servers send
The powerhouse answers `GET /wiring`. The plant is the one node with no parent, and has to be metered. A node's meter counts everything below it, including the households at that node.
```json
{"nodes": [{"id": "plant", "metered": true}, {"id": "bridge", "parent": "plant"}],
 "households": [{"id": "mill", "node": "bridge"}]}
```
Both servers answer `GET /readings?from=TIME&to=TIME`, with each meter's readings in the period, which includes its two ends, and the nearest beyond each end. They may send more, in any order. `meter` is a node's id at the powerhouse, and a household's at the billing server.
```json
{"readings": [{"meter": "mill", "at": "2026-06-29T10:00:00+05:45", "kwh": 9020.5}], "next": "page-2"}
```
`kwh` is what the dial shows, with up to nine digits and three decimal places. One that's within 0.000001 of a whole watt-hour, such as 1050.0000000000002, counts as that watt-hour. A reading with no `kwh`, or with `"estimated": true`, is ignored. `"estimated": null` means that it isn't an estimate. While a page has a `next` that isn't null or `""`, the command asks again with `&cursor=` and that value. Each response can be up to 16 MiB, and each server can send up to 10,000 pages.

## Recording changes
In the wiring, a household or a metered node may list `fittings`, in any order. Each is one meter in one place. A missing, null or empty list means one fitting for all time.
```json
{"id": "h", "node": "b", "fittings": [
  {"until": "2025-01-01T12:00:00+05:45", "last_kwh": 540, "node": "p"},
  {"from": "2025-01-01T12:00:00+05:45", "first_kwh": 0}]}
```
Any field may be missing or null. With no `from` the meter was always there, and with no `until` it still is. `first_kwh` and `last_kwh` are its readings at those moments. `node` is where a household was then connected, by default its own. Times and dials are written as in readings, and a bad one exits with 1.

| What happened | What to record |
|-|-|
| A member joined | A fitting with `from` and `first_kwh`. |
| A member left | `until` and `last_kwh` on the last fitting. Keep the household in the wiring, and its node too. |
| A meter was replaced | `until` and `last_kwh` for the old one, and a new fitting with `from` at that same moment, and `first_kwh`. |
| A household moved | The same two fittings, even if it kept its meter. Give the old one its old `node`, and change the household's own. |
| A household was cut off, and later reconnected | Two fittings, with a gap between them. |
| A household stayed connected with no meter | A fitting for that time, with no dials and no readings. |
| A branch meter or the plant's was fitted, taken out or put back | Fittings for the times that it was there. The node stays `metered`. |

**The dates are trusted.** Outside its fittings a household is taken to be disconnected, and to use nothing. If it was really connected and nothing was read, what it used shows as a loss. A wrong date for a move puts its use in the wrong section.

- **Readings.** One belongs to the fitting whose time includes it, ends included. One at the very moment where two fittings meet is ignored, so note both dials in the wiring. One outside every fitting is ignored if it equals the `last_kwh` of the fitting just before it, or the `first_kwh` of the one just after. Any other stops the run with exit 3, and the message names each such meter.
- **Ranges.** Each fitting gets a range from its own readings alone, over the part of the period that it covers, and a meter's range is their sum. A fitting that covers none, or only an instant, doesn't count.
- **Problems.** Power still passes a node while its meter is out. So unless its fittings cover the whole period, it has no upper limit, and `no meter for part of the period`. A branch meter that covers none of it is [left out](#skipping-a-faulty-meter) instead. Any other meter with no upper limit takes the problem of its earliest such fitting. That's `not read when fitted or removed` if its readings agree, but it began or ended strictly inside the period with no reading then.
- **Sections.** Each of a household's fittings is subtracted from the nearest meter upstream of that fitting's node. In each section where it has a fitting that counts, the household is counted once, and is one meter made of those fittings. With none, it's in no count and no row. The village's totals take in all of its fittings.
- **Wrong fittings** exit with 3 and name the household or node, whatever the period. They are fittings that overlap by more than an instant, an `until` that isn't after its `from`, a time in the future (which is probably Bikram Sambat), a `first_kwh` with no `from` or a `last_kwh` with no `until`, a `node` that isn't listed, any `node` in a node's fitting, and any fitting on an unmetered node.

## What's proved, and what's tested
All of this supposes that the readings and the fittings' dates are exact and right, and that a meter only counts up. Nothing is supposed of a skipped meter's readings or dials. A branch meter that's left out counts as a pole.

Proved, from the servers' decoded responses to the findings that the report is written from:
- **Fetching.** No report is written unless each server's pages were followed until one had no `next`, or an empty one, and none failed. Nothing is asked for after that page, and no more than 10,000 are asked of a server. Each reading on them is kept under its own meter, except for blanks, estimates and those dated in the future, and none is made up. The wiring and the branch readings are the powerhouse's, and the households' readings are the billing server's.
- **The wiring.** The tree has each listed node once, with its listed parent and meter, and each household once. Each meter has its listed fittings, with their times, dials and nodes, or else one for all time. Wiring is refused exactly when it isn't such a tree under a metered plant, or has wrong or unreadable fittings. The audit stops exactly when a server names a meter that isn't in it, or sends a reading from outside the fittings that isn't one to ignore, or when an id to skip is the plant's or isn't a meter of its kind.
- **Meters that are left out.** A branch meter is left out exactly when it's skipped or has no fitting that counts, and the plant's never is. The village's totals come from the plant's meter and the households' fittings alone, so they're the same whichever branch meters are left out. Each of a skipped household's fittings could have counted any amount, and no section that subtracts one is flagged. The names for the "Skipped" line include every skipped meter. That the line is printed, and in what order, is only tested.
- **Each fitting.** The wiring's dates alone decide whether it counts. Unless its meter is skipped, its range comes from its own two dials and the readings that belong to it at its own server: those in its part of the period, and the nearest on each side. If they agree, what it really counted lies in the range, and it could have counted either end, so the range is no wider than it has to be. If they don't, the range is any amount, as it always is if the dial fell between two successive readings whose gap touches that part.
- **Each meter.** Its range is the sum of its fittings' ranges, except that a node has no upper limit unless its fittings cover the period.
- **An unread meter never counts as zero.** Unless each fitting that counts was read at or beyond both ends of its part of the period, its meter has no upper limit, and the section that it's subtracted from isn't flagged.
- **What a household used is subtracted exactly once.** Each of its fittings that counts is subtracted from the nearest meter upstream of that fitting's node, in the wiring that was sent, and each branch meter from the nearest one above it. There's one section for each meter. Its supply is that meter, it subtracts no others, and it has no household twice.
- **A section is flagged exactly when its smallest possible loss exceeds the allowance.** That loss is the least that its meter counted, less the most that the meters below it did. Whatever happened between the readings, what it really lost lies in its range, a flagged section really lost more than the allowance, and one that's "within the allowance" didn't.
- **"Can't tell"** is only said of a section whose own meter has no upper limit, or whose largest possible loss is over the allowance.
- **The village's total** is the plant less every household's fittings that count, and its three ranges hold the real amounts.
- **The dials to check** for a section are those of the meters subtracted from it that have an upper limit and a fitting whose range is exactly 0, and no others. That they're printed for each flagged section, and in what order, is only tested.

The claims about the findings are on `audit` in src/audit.stet, in terms that src/audit_rules.stet defines. Those about which fitting a reading belongs to are in src/meters.stet. Those about the dials to check are on `still_dials` in src/report.stet, and those about the skipped names are in src/skips.stet.

The proofs stop at HTTP and JSON on one side, and at the report's text on the other. These are only tested:
- That the text has each section once, under its own verdict, with its own range, and likewise the meters, their problems, the "Before walking" lines and the totals. Generated findings are printed and read back. Generated villages, whose real leaks are known, are also run from fake servers to the printed report, and compared with a slow model. In some of them, meters come and go or are skipped, and households move.
- Which problem a meter with no upper limit is given, and which exit code and message wrong fittings get.
- Reading the options and the JSON, including which entries are blank or dated in the future, which moment a time stands for and which watt-hour a dial counts as, and the calls themselves: each server's address and token, the dates and the cursor that are sent, retries, timeouts and redirects. The fake servers fail in many ways.
- That a run ends without a panic, which the proofs take for granted. Wiring with loops is tried, in every arrangement of a plant and three other nodes.
- The built program, over real sockets, with 50,000 households and 1.5 million readings. That takes about a second of its own time, and 90 MB, even with floating-point noise in every dial. It's also run with every branch meter skipped, with 10,000 households skipped, with every household moved, and with 100,000 fittings of one, which takes as long, and 125 MB.

Sums are checked for overflow as it runs.
