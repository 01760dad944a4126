# Where Village Power Goes
`village-power` tells a small hydro cooperative which stretches of its line are worth walking to look for lost power. It fetches the wiring and the branch meters' readings from the powerhouse's server, and the households' readings from the billing server. Then it lists the sections that lost more than the gaps between readings can explain.

A *section* is the line from one meter down to the next meters, and is named after the meter that supplies it. Its loss is what that meter counted, less what its households and the next branch meters did. Meters are seldom read just as a period starts or ends, so each amount is a range. The readings inside the period give the least, and the nearest ones outside give the most.

## A first run
You need `stet` and Python 3. From this folder, these commands build the program, serve the made-up village in demo/, and report on one quarter.

```sh
stet build
python3 -m http.server 8000 --bind 127.0.0.1 --directory demo >/dev/null 2>&1 &
sleep 1
export POWERHOUSE_URL=http://127.0.0.1:8000/powerhouse BILLING_URL=http://127.0.0.1:8000/billing
tmp/main --from 2026-07-01 --to 2026-10-01
kill $!
```

```text
From 2026-07-01T00:00:00+05:45 to 2026-10-01T00:00:00+05:45
The allowance is 10% of what a section was supplied. Amounts are in kWh.

Generated           2,040
Used by households  at least 849.5
Lost                at most 1,190.5

Worth inspecting: the smallest possible loss is over the allowance
  Section  Lost          Allowance  Households  Runs to
  bazaar   483 to 864.5  96.3       2           the end of the line

Can't tell: the readings leave it open
  Section     Lost         Allowance  Households  Runs to
  upper-ward  at most 226  31         2           the end of the line

Within the allowance
  Section  Lost       Allowance  Households  Runs to
  plant    40 to 145  204        1           bazaar, upper-ward

Meters to read or check
  Section     Meter           Used     Problem
  upper-ward  household H-04  unknown  no reading at or after the end
```

The bazaar section lost at least 483 kWh, where 96.3 was allowed, so that's the line to walk. The upper ward can't be judged until household H-04 is read.

## Reading the report
Each section gets one of four verdicts, by comparing its range of losses with the *allowance*, which is how much a sound line may lose.

| Verdict | What it means | What to do |
|-|-|-|
| Worth inspecting | Even its smallest possible loss is over the allowance. Such a section is *flagged*. | Check any meters that a "Before walking" line names, and then walk it. |
| More drawn than supplied | Even its largest possible loss is below zero. | Check its meters and the wiring, since one of them is wrong. |
| Can't tell | The readings leave it open whether it lost too much. | Read the meters that are listed. A longer period, or one that begins and ends near a round of readings, also leaves less in doubt. |
| Within the allowance | Even its largest possible loss isn't over the allowance. | Nothing is needed. |

"Meters to read or check" lists each meter that has a problem, such as a missing reading. Three kinds of faulty meter can also get a line under a table.

**A dial that didn't move** may be stuck, or its house may be empty. It's that of a meter that has an upper limit, and whose range is exactly 0, as a whole or in any one of its [fittings](#recording-changes). The dial is taken at its word, but it's listed among the meters, and each flagged section that subtracts it names it:

    Before walking bazaar, check these dials, which didn't move: school-lane, household H-02

**A branch meter that runs slow** looks like a loss in the section above it. That section stays flagged, and names the meter, unless the line on dials already has:

    Before walking plant, check these meters, which counted less than was drawn below them: bazaar

A slow branch meter is named only if its own section is under "More drawn than supplied". [Skipping](#skipping-a-faulty-meter) an unread meter below it may get it named.

**A meter whose readings go backward or disagree** could have counted any amount. A line under the table of meters names the first two readings where its dial falls:

    household H-02 read 410 at 2026-08-03T09:00:00+05:45, and 41 at 2026-09-02T09:30:00+05:45

## Running it on your village
To install the program, build it with `stet release -o out/village-power` and copy all of out/. Set `POWERHOUSE_URL` and `BILLING_URL` to your [two servers](#what-the-servers-send). If one needs a bearer token, set `POWERHOUSE_TOKEN` or `BILLING_TOKEN`. A token is only sent over https, or to the same machine.

| Option | Meaning |
|-|-|
| `--from`, `--to` | These give the period, which has to be over. Each is a time such as `2026-10-01T07:00:00+05:45`, or a Gregorian date, which means the midnight that begins that day in Nepal. |
| `--allowance` | This is a share of what a section was supplied, such as `7.5%`, or an amount, such as `50kWh`. The default is `10%`. |
| `--meters` | This lists every meter's range. |
| `--skip-branch ID`, `--skip-household ID` | These [leave out a meter](#skipping-a-faulty-meter) that you know is faulty. Each may be given many times. |

The report goes to standard output, and warnings and errors go to standard error.

| Exit code | Meaning |
|-|-|
| 0 | There's a report, whether or not a section is flagged. |
| 1 | A server can't be reached or understood. |
| 2 | An option or a setting is wrong. |
| 3 | The wiring isn't a tree, has wrong fittings, or leaves out a meter or a fitting that has readings. |
| 101 | The report can't be written, as on a full disk. |

## Skipping a faulty meter
A skipped meter's readings and dials aren't used, in any of its fittings. It has no row among the meters, even with `--meters`, and is in no "Before walking" line. The report's third line names what was skipped, with branch meters first, in the order given:

    Skipped: bazaar, household H-04

- **A branch meter's** node counts as unmetered, so its section joins the one above, which runs on to the next meters. The village's totals don't change. A joined section's share is taken of the upper meter's supply, so a lower `--allowance` may be needed to see a loss in it.
- **A household** is still counted under "Households", and could have used any amount. So its section can't be flagged, and the village's loss has no lower limit.
- **A branch meter that wasn't there,** having no fitting that counts in the period, is left out in the same way, unasked. It's in the "Skipped" line only if an option names it.

The plant's meter can't be skipped. Its id, or one that isn't a meter of that kind in the wiring, exits with 2. The wiring and the readings are checked as usual, a skipped meter's too, so skipping doesn't get past anything that stops a run.

## What the servers send
The powerhouse answers `GET /wiring`. The plant is the one node with no parent, and has to be metered. A node's meter counts everything below it, including the households at that node.
```json
{"nodes": [{"id": "plant", "metered": true}, {"id": "bridge", "parent": "plant"}],
 "households": [{"id": "mill", "node": "bridge"}]}
```
Both servers answer `GET /readings?from=TIME&to=TIME`, with each meter's readings in the period, which includes its two ends. A server should also send the nearest real reading beyond each end, and not stop at an estimate. It may send more, in any order.
```json
{"readings": [{"meter": "mill", "at": "2026-06-29T10:00:00+05:45", "kwh": 9020.5}], "next": "page-2"}
```
`meter` is a node's id at the powerhouse, and a household's at the billing server. `kwh` is what the dial shows. One that's within 0.000001 of a whole watt-hour, such as 1050.0000000000002, counts as that watt-hour. While a page has a `next` that isn't null or `""`, the command asks again with `&cursor=` and that value.

Three things are ignored.
- **Blanks and estimates** aren't readings. A blank has a missing or null `kwh`, and an estimate has `"estimated": true`, where a null means that it isn't one. Either still has to name a listed meter, and its time has to be text or null.
- **A reading with an impossible date** gets a warning that names its meter. That's a date in the future, or one before 1971-01-01T00:00:00Z, as from a clock that was reset.
- **A field that isn't described here** may be a misspelling that changes the report. So the wiring and each server's readings get a warning that names their unknown fields, though not what's inside them:

      village-power: ignored unknown fields, in the wiring: fitting, phone

## Recording changes
In the wiring, a household or a metered node may list `fittings`, in any order. Each is one meter in one place. A missing, null or empty list means one fitting for all time.
```json
{"id": "h", "node": "b", "fittings": [
  {"until": "2025-01-01T12:00:00+05:45", "last_kwh": 540, "node": "p"},
  {"from": "2025-01-01T12:00:00+05:45", "first_kwh": 0}]}
```
Any field may be missing or null. With no `from` the meter was always there, and with no `until` it still is. `first_kwh` and `last_kwh` are its readings at those moments. `node` is where a household was then connected, by default its own. Times and dials are written as in readings, and a bad one exits with 1.

| What happened | What to record |
|-|-|
| A member joined | A fitting with `from` and `first_kwh`. |
| A member left | `until` and `last_kwh` on the last fitting. Keep the household in the wiring, and its node too. |
| A meter was replaced | `until` and `last_kwh` for the old one, and a new fitting with `from` at that same moment, and `first_kwh`. |
| A household moved | The same two fittings, even if it kept its meter. Give the old one its old `node`, and change the household's own. |
| A household was cut off, and later reconnected | Two fittings, with a gap between them. |
| A household stayed connected with no meter | A fitting for that time, with no dials and no readings. |
| A branch meter or the plant's was fitted, taken out or put back | Fittings for the times that it was there. The node stays `metered`. |

**The dates are trusted.** Outside its fittings a household is taken to be disconnected, and to use nothing. If it was really connected and nothing was read, what it used shows as a loss. A wrong date for a move puts its use in the wrong section.

- **Readings.** One belongs to the fitting whose time includes it, ends included. One at the very moment where two fittings meet is ignored, so note both dials in the wiring. One outside every fitting is ignored if it equals the `last_kwh` of the fitting just before it, or the `first_kwh` of the one just after. Any other stops the run with exit 3, and the message names each such meter.
- **Ranges.** Each fitting gets a range from its own readings alone, over the part of the period that it covers, and a meter's range is their sum. A fitting that covers none, or only an instant, doesn't count.
- **Problems.** Power still passes a node while its meter is out. So unless its fittings cover the whole period, it has no upper limit, and `no meter for part of the period`. A branch meter that covers none of it is [left out](#skipping-a-faulty-meter) instead. Any other meter with no upper limit takes the problem of its earliest such fitting. That's `not read when fitted or removed` if its readings agree, but it began or ended strictly inside the period with no reading then.
- **Sections.** Each of a household's fittings is subtracted from the nearest meter upstream of that fitting's node. In each section where it has a fitting that counts, the household is counted once, and is one meter made of those fittings. With none, it's in no count and no row. The village's totals take in all of its fittings.
- **Wrong fittings** exit with 3 and name the household or node, whatever the period. They are fittings that overlap by more than an instant, an `until` that isn't after its `from`, a time in the future (which is probably Bikram Sambat) or before 1971 (a placeholder), a `first_kwh` with no `from` or a `last_kwh` with no `until`, a `node` that isn't listed, any `node` in a node's fitting, and any fitting on an unmetered node.

## Limits
**The program believes what it's sent,** so each of these can get a sound line flagged.
- Each reading is taken as exact, so the allowance has to cover the meters' own error.
- A number that billing carries forward counts as a reading, and so does a missed reading that's sent as 0. Billing has to send an unread meter as a blank or an estimate.
- A dial that stood still for only part of its time in the period isn't noticed.
- A wrong date is believed if it's between 1971 and now, and so is a household that's listed in the wrong place.

**The servers have to keep within these limits.**
- A dial can have up to nine digits and three decimal places.
- Each response can be up to 16 MiB, and each server can send up to 10,000 pages. Redirects aren't followed.
- Each call is tried up to three times, for a minute each. Over https, the handshake can take only 25 seconds of that minute, since Stet's TLS library waits no longer.
- A 429, 502, 503 or 504 is tried again, but a 408 or a 500 isn't. A server that's busy on very many pages stops being tried again.

A network of 50,000 households and 1.5 million readings takes one or two seconds of the program's own time, and about 110 MB. With 100,000 fittings it takes about 155 MB.

## What's proved, and what's only tested
Stet's compiler proves the rules below for every input, from the servers' decoded responses to the figures and verdicts that the report is written from. The proofs suppose that the wiring, its dates and the readings are right, apart from a skipped meter's, and that a meter only counts up.

- **The verdicts are right.** A section is flagged exactly when its smallest possible loss exceeds the allowance, and is under "More drawn than supplied" exactly when its largest is below zero. Whatever happened between the readings, a flagged section really lost too much, and one that's within the allowance didn't. "Can't tell" is only said if its largest possible loss is too much, or its own meter has no upper limit.
- **The ranges hold the real amounts,** for each meter, each section and the village's totals. A meter's range adds up those of its fittings, and each of those comes from its own readings. A fitting's range that has an upper limit is no wider than they require.
- **An unread meter never counts as zero.** A section is never flagged if it subtracts a skipped household, a meter that wasn't read at or beyond both ends of its time, or a branch meter that was out for part of the period.
- **Everything is subtracted exactly once,** from the nearest meter upstream of where the wiring says that it was at the time. A branch meter is left out exactly when it's skipped or wasn't there, and that never changes the village's totals.
- **No report is made from part of the data.** Every page is fetched from its own server, no reading is made up, and none is lost apart from those that are ignored. The run stops if a page can't be fetched, if the wiring isn't a tree or has fittings that overlap, if a meter isn't listed or shows use outside its fittings, or if an id to skip is wrong.
- **Nothing doubtful is forgotten.** A section's lists of still dials and slow meters have all that they should and no others, and the list for the "Skipped" line has every skipped meter. The unknown fields that were found, and the meters with an ignored date, are all passed on for a warning.

The rest is only tested.
- **Reading the options and the JSON is only tested.** That includes finding unknown fields, which entries are blanks or have an ignored date, and which moment and watt-hour a reading stands for.
- **Printing is only tested,** for the report, the warnings, the messages and the exit codes. So are the problem that a meter is given, and which two readings are named where a dial falls. Generated villages, whose real leaks are known, are run from fake servers to the printed report and compared with slow models.
- **The calls are only tested,** with their addresses, tokens, retries and time limits. The fake servers fail in many ways, and the built program is run over real sockets, on the large network above and against a slow https server.
- **That good responses lead to a report is only tested,** and so is that a run doesn't panic, which the proofs take for granted. Sums are checked for overflow as it runs.

## Working on it
`stet prove` checks the proofs, and `stet test --scripts` runs the tests. NOTES.md has the rules that must always hold, and the finer ones that this page leaves out.

Start at `run` in src/main.stet, which fetches the records, audits them and writes the report. The main claims are on `audit` in src/audit.stet, in terms that src/audit_rules.stet defines. Each module's tests are beside it, and those of the whole command are in src/scenes, by subject. src/testing has their fake servers, village generators and slow models, and the scripts in test/ run the built program.
