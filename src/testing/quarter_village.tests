// A village of three sections that's read over one quarter, and the report that it should get.
import ./fake_servers { Dates, Served, entry, midnight_of, paged }

const village_wiring = """
  \{"nodes": [\{"id": "plant", "metered": true},
             \{"id": "fork", "parent": "plant"},
             \{"id": "bazaar", "parent": "fork", "metered": true},
             \{"id": "ridge", "parent": "fork", "metered": true}],
   "households": [\{"id": "mill", "node": "fork"}, \{"id": "shop", "node": "bazaar"},
                  \{"id": "inn", "node": "bazaar"}, \{"id": "farm", "node": "ridge"}]}
  """

pub const branch_readings: List<Text> = [
  entry("plant", midnight_of("2026-10-01"), "50000"),
  entry("plant", midnight_of("2027-01-01"), "52000"),
  entry("bazaar", midnight_of("2026-10-01"), "7000"),
  entry("bazaar", midnight_of("2027-01-01"), "8200"),
  entry("ridge", midnight_of("2026-10-01"), "900"),
  entry("ridge", midnight_of("2027-01-01"), "1200"),
]

const household_readings: List<Text> = [
  entry("mill", midnight_of("2026-10-01"), "100"),
  entry("mill", midnight_of("2027-01-01"), "550"),
  entry("shop", midnight_of("2026-09-20"), "1000"),
  entry("shop", midnight_of("2026-10-18"), "1080"),
  entry("shop", midnight_of("2026-12-21"), "1300"),
  entry("shop", midnight_of("2027-01-05"), "1350"),
  entry("inn", midnight_of("2026-09-28"), "40"),
  entry("inn", midnight_of("2027-01-03"), "440"),
  entry("farm", midnight_of("2026-09-25"), "10"),
]

pub const quarter = Dates {
  options: "--from 2026-10-01 --to 2027-01-01",
  from: "2026-09-30T18:15:00.000Z",
  to: "2026-12-31T18:15:00.000Z",
}

pub const hill_village = Served {
  dates: quarter,
  wiring: village_wiring,
  powerhouse: paged(branch_readings),
  billing: paged(household_readings),
}

pub fn also_billing(extra: Text) -> Served {
  Served { ..hill_village, billing: paged(household_readings + [extra]) }
}

pub const quarter_report = """
  From 2026-10-01T00:00:00+05:45 to 2027-01-01T00:00:00+05:45
  The allowance is 10% of what a section was supplied. Amounts are in kWh.

  Generated           2,000
  Used by households  at least 670
  Lost                at most 1,330

  Worth inspecting: the smallest possible loss is over the allowance
    Section  Lost        Allowance  Households  Runs to
    bazaar   450 to 980  120        2           the end of the line

  Can't tell: the readings leave it open
    Section  Lost         Allowance  Households  Runs to
    ridge    at most 300  30         1           the end of the line

  Within the allowance
    Section  Lost  Allowance  Households  Runs to
    plant    50    200        1           bazaar, ridge

  Meters to read or check
    Section  Meter           Used     Problem
    ridge    household farm  unknown  no reading at or after the end

  """
