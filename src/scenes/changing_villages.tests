// Generated villages whose meters come and go, from the servers to the report.
import server/scenarios { Peers }
import ../testing/changing_village_generator { Village }
import ../testing/changing_village_model
import ../testing/fake_servers { Servers, with_servers }
import ../testing/printed

with scenarios
with Peers = Servers()

test "a village whose meters come and go has the model's report, with what really leaked in range" (
  village: Village,
) {
  expect_as_modeled(Village { ..village, faulty: 0 })
}

test "a changing village with skipped meters has the model's report, with its leaks in range" (
  village: Village,
) {
  expect_as_modeled(village)
}

fn expect_as_modeled(village: Village) {
  with_servers(() => {
    run = village.served().run("--meters {village.skip_options()}")
    expect run.exit_code == 0 and run.stderr == ""

    var shown = printed.parse(run.stdout)
    shown.sections.sort_by(row => (row.id != "p", row.id[..]))
    shown.before_walking.sort_by(line => (line.section != "p", line.section[..]))
    expect shown == changing_village_model.report_of(village)
    for row in shown.sections {
      lost = village.leaked(row.id)
      expect (row.lost.least else lost) <= lost <= (row.lost.most else lost)
    }
  })
}
