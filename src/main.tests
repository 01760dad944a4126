// Tests of the command and its options. Its other tests are in src/scenes, by subject.
import server/scenarios { CommandResult, Peers, run_command }
import ./testing/fake_servers { Servers, with_servers, with_settings }
import ./testing/quarter_village { hill_village, quarter_report }

with scenarios
with Peers = Servers()

test "the section whose loss the gaps can't explain is flagged" {
  with_servers(() => {
    expect hill_village.run() == CommandResult { stdout: quarter_report }
  })
}

test "the allowance decides what's flagged" {
  with_servers(() => {
    expect hill_village.run("--allowance 449.999kWh").stdout.contains("Worth inspecting")
    expect hill_village.run("--allowance 450kWh").stdout.contains("No section is certain")
    expect hill_village.run("--allowance 37.49%").stdout.contains("Worth inspecting")
    expect hill_village.run("--allowance 37.5%").stdout.contains("No section is certain")
  })
}

test "--meters lists each meter's range" {
  all_meters = """
    All meters
      Section  Meter           Used        Problem
      plant    its own meter   2,000
      plant    household mill  450
      bazaar   its own meter   1,200
      bazaar   household shop  220 to 350
      bazaar   household inn   0 to 400
      ridge    its own meter   300
      ridge    household farm  unknown     no reading at or after the end

    """
  with_servers(() => {
    expect hill_village.run("--meters").stdout.ends_with(all_meters)
  })
}

test "a wrong option or a missing address exits with 2" {
  with_settings([], () => {
    expect run_command("--from 2026-10-01").exit_code == 2
    wrong = hill_village.run("--allowance 10")
    expect wrong.exit_code == 2 and wrong.stderr.contains("--allowance must be")
    expect hill_village.run()
      == CommandResult { exit_code: 2, stderr: "village-power: POWERHOUSE_URL isn't set\n" }
  })
}

test "--help gives both ways to skip a meter" {
  with_servers(() => {
    help = run_command("--help").stdout
    expect help.contains("--skip-branch ID") and help.contains("--skip-household ID")
  })
}
