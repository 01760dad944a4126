// Generated villages, from the servers to the report.
import server/scenarios { Peers }
import ../testing/fake_servers { Served, Servers, with_servers }
import ../testing/printed { BeforeWalking, SectionRow }
import ../testing/village_generator {
  Part, all_of, assemble, branch_named, id_of, leaked, pages_of, served_of, with_idle,
}
import ../testing/village_model {
  before_walking_due, model_before_walking, model_section, model_totals,
}

with scenarios
with Peers = Servers()

type Parts = List<Part> where 3 <= it.size <= 12

test "a generated village's report has each section once, with what really leaked in its range" (
  plant: Part,
  others: Parts,
  is_always_read: Bool,
  idle: u16,
) {
  parts = with_idle(assemble(plant, others, is_always_read), idle)
  with_servers(() => {
    run = served_of(parts).run()
    expect run.exit_code == 0 and run.stderr == ""

    shown = printed.parse(run.stdout)
    rows = shown.sections.map(row => SectionRow { ..row, runs_to: row.runs_to.sorted() })
    expect rows.sorted_by(row => branch_named(parts, row.id))
      == all_of(parts, :branch).map(meter => model_section(parts, meter))
    expect shown.totals == model_totals(parts)

    lines = shown.before_walking.map(line => BeforeWalking { ..line, names: line.names.sorted() })
    expect lines.sorted_by(line => branch_named(parts, line.section))
      == all_of(parts, :branch).filter_map(meter => model_before_walking(parts, meter))

    for row in rows {
      lost = leaked(parts, branch_named(parts, row.id))
      expect (row.lost.least else lost) <= lost <= (row.lost.most else lost)
    }
  })
}

test "no section is flagged without naming each meter that counted less than was drawn below it" (
  plant: Part,
  others: Parts,
  is_always_read: Bool,
  idle: u16,
  paces: [u8; 13],
) {
  parts = with_idle(assemble(plant, others, is_always_read), idle)

  // Each branch meter counts all of what passes it, or two thirds, a third or none.
  powerhouse = pages_of(parts, :branch, (at, amount) => {
    thirds = if at == 0 { 3 } else { 3 - Int(paces[at]) % 4 }
    amount * thirds / 3
  })

  with_servers(() => {
    shown = printed.parse(Served { ..served_of(parts), powerhouse }.run("--meters").stdout)
    expect shown.before_walking == shown.sections
      .filter(row => row.verdict == :inspect)
      .flat_map(row => before_walking_due(shown, row))
  })
}

test "skipping branch meters gives the report of a village with poles there, and the same totals" (
  plant: Part,
  others: Parts,
  is_always_read: Bool,
  trusted: u16,
) {
  parts = assemble(plant, others, is_always_read)
  skipped = all_of(parts, :branch).filter(at => at > 0 and (Int(trusted) >> at) % 2 == 0)
  options = skipped.map(at => "--skip-branch {id_of(parts, at)}").join(" ")
  var with_poles = copy parts
  for at in skipped { with_poles[at].kind = :pole }

  with_servers(() => {
    shown = report_on(parts, options)
    names = skipped.map(at => id_of(parts, at))
    expect shown == printed.Report { ..report_on(with_poles), skipped: names }
    expect shown.totals == report_on(parts).totals
  })
}

fn report_on(parts: [Part], options: Str = "") -> printed.Report {
  run = served_of(parts).run("--meters {options}")
  expect run.exit_code == 0 and run.stderr == ""
  printed.parse(run.stdout)
}
