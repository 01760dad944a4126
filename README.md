# Where Village Power Goes
`village-power` compares a small hydro plant's output with its branch and household meters, and lists the line sections that lost more than the gaps between readings can explain.

Meters are seldom read just as a period starts or ends, so each one's use is a range. The readings inside the period give the least, and the nearest ones outside give the most. A *section* is the line from one meter down to the next meters, and is named after the meter that supplies it. Its loss is what that meter counted, less its households and the next branch meters.

## Running it
This builds it, and runs it on the made-up village in demo/.

    stet build
    python3 -m http.server 8000 --bind 127.0.0.1 --directory demo    # in another terminal
    export POWERHOUSE_URL=http://127.0.0.1:8000/powerhouse BILLING_URL=http://127.0.0.1:8000/billing
    tmp/main --from 2026-07-01 --to 2026-10-01

```text
From 2026-07-01T00:00:00+05:45 to 2026-10-01T00:00:00+05:45
The allowance is 10% of what a section was supplied. Amounts are in kWh.

Generated           2,040
Used by households  at least 849.5
Lost                at most 1,190.5

Worth inspecting: the smallest possible loss is over the allowance
  Section  Lost          Allowance  Households  Runs to
  bazaar   483 to 864.5  96.3       2           the end of the line

Can't tell: the readings leave it open
  Section     Lost         Allowance  Households  Runs to
  upper-ward  at most 226  31         2           the end of the line

Within the allowance
  Section  Lost       Allowance  Households  Runs to
  plant    40 to 145  204        1           bazaar, upper-ward

Meters to read or check
  Section     Meter           Used     Problem
  upper-ward  household H-04  unknown  no reading at or after the end
```

| Option | Meaning |
|-|-|
| `--from`, `--to` | The period, which has to be over. Each is a time such as `2026-10-01T07:00:00+05:45`, or a Gregorian date, which means the midnight that begins that day in Nepal. |
| `--allowance` | What each section may lose: a share of what it was supplied, such as `7.5%`, or an amount, such as `50kWh`. The default is `10%`. |
| `--meters` | Lists every meter's range. |

A dial *didn't move* if its meter's range is exactly 0. The readings can't tell a stuck meter, or a number that was carried forward, from an empty house. So the dial is taken at its word, and is listed under "Meters to read or check". Each flagged section that subtracts one also gets a line under "Worth inspecting":

    Before walking bazaar, check these dials, which didn't move: school-lane, household H-02

Billing has to send an unread meter as a blank or an estimate, and a dial that stood still for only part of the period isn't noticed.

A longer period, or one that begins and ends near a round of readings, leaves less in doubt.

If a server needs a bearer token, set `POWERHOUSE_TOKEN` or `BILLING_TOKEN`. A token is only sent over https, or to the same machine. To install the program, build it with `stet release -o out/village-power` and copy all of out/.

It exits with 0 after a report, whether or not a section is flagged. With no report, it exits with 1 if a server can't be reached or understood, 2 for a wrong option or setting, and 3 if the wiring isn't a tree or leaves out a meter that has readings. If the report can't be written, as on a full disk, it exits with 101.

## What the servers send
The powerhouse answers `GET /wiring`. The plant is the one node with no parent, and has to be metered. A node's meter counts everything below it, including the households at that node.
```json
{"nodes": [{"id": "plant", "metered": true}, {"id": "bridge", "parent": "plant"}],
 "households": [{"id": "mill", "node": "bridge"}]}
```
Both servers answer `GET /readings?from=TIME&to=TIME`, with each meter's readings in the period, which includes its two ends, and the nearest beyond each end. They may send more, in any order. `meter` is a node's id at the powerhouse, and a household's at the billing server.
```json
{"readings": [{"meter": "mill", "at": "2026-06-29T10:00:00+05:45", "kwh": 9020.5}], "next": "page-2"}
```
`kwh` is what the dial shows, with up to nine digits and three decimal places. One that's within 0.000001 of a whole watt-hour, such as 1050.0000000000002, counts as that watt-hour. A reading with no `kwh`, or with `"estimated": true`, is ignored. `"estimated": null` means that it isn't an estimate. While a page has a `next` that isn't null or `""`, the command asks again with `&cursor=` and that value. Each response can be up to 16 MiB, and each server can send up to 10,000 pages.

## What's proved, and what's tested
All of this supposes that the readings are exact and right, and that a meter only counts up.

Proved, from the servers' decoded responses to the findings that the report is written from:
- **Fetching.** No report is written unless each server's pages were followed until one had no `next`, or an empty one, and none failed. Nothing is asked for after that page, and no more than 10,000 are asked of a server. Each reading on them is kept under its own meter, except for blanks, estimates and those dated in the future, and none is made up. The wiring and the branch readings are the powerhouse's, and the households' readings are the billing server's.
- **The wiring.** The tree has each listed node once, with its listed parent and meter, and each household once, at its listed node. Wiring is refused exactly when it isn't such a tree under a metered plant. The audit stops exactly when a server names a meter that isn't in it.
- **Each meter.** Its range comes from its own readings at its own server: those in the period, and the nearest on each side. If they agree, what it really counted lies in the range, and it could have counted either end, so the range is no wider than it has to be. If they don't, the range is any amount, as it always is if the dial fell between two successive readings whose gap touches the period.
- **An unread meter never counts as zero.** Unless a meter was read at or beyond both ends of the period, it has no upper limit, and the section that it's subtracted from isn't flagged.
- **Each household is subtracted exactly once,** from its nearest upstream meter in the wiring that was sent, and so is each branch meter. There's one section for each meter. Its supply is that meter, and it subtracts no others.
- **A section is flagged exactly when its smallest possible loss exceeds the allowance.** That loss is the least that its meter counted, less the most that the meters below it did. Whatever happened between the readings, what it really lost lies in its range, a flagged section really lost more than the allowance, and one that's "within the allowance" didn't.
- **"Can't tell"** is only said of a section whose own meter has no upper limit, or whose largest possible loss is over the allowance.
- **The village's total** is the plant less every household, and its three ranges hold the real amounts.
- **The dials to check** for a section are those of the meters subtracted from it whose range is exactly 0, and no others. That they're printed for each flagged section, and in what order, is only tested.

The claims about the findings are on `audit` in src/audit.stet, in terms that src/audit_rules.stet defines. Those about the dials to check are on `still_dials` in src/report.stet.

The proofs stop at HTTP and JSON on one side, and at the report's text on the other. These are only tested:
- That the text has each section once, under its own verdict, with its own range, and likewise the meters, their problems, the "Before walking" lines and the totals. Generated findings are printed and read back. Generated villages, whose real leaks are known, are also run from fake servers to the printed report, and compared with a slow model.
- Reading the options and the JSON, including which entries are blank or dated in the future and which watt-hour a `kwh` counts as, and the calls themselves: each server's address and token, the dates and the cursor that are sent, retries, timeouts and redirects. The fake servers fail in many ways.
- That a run ends without a panic, which the proofs take for granted. Wiring with loops is tried, in every arrangement of a plant and three other nodes.
- The built program, over real sockets, with 50,000 households and 1.5 million readings. That takes about a second of its own time, and 70 MB, even with floating-point noise in every dial.

Sums are checked for overflow as it runs.
