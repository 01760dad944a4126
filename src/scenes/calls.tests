// The calls to the two servers: their failures, their time limits and their tokens.
import server/scenarios { Behavior, CommandResult, Peers, checkpoint, set_peer, set_peer_behavior }
import ../testing/day_village { Day, only_loss }
import ../testing/fake_servers {
  Served, Servers, credentials_sent, expect_refusal, server_addresses, with_servers, with_settings,
}
import ../testing/quarter_village { hill_village, quarter_report }

with scenarios
with Peers = Servers()

test "whatever the network does, there's the whole report or none" {
  with_servers(() => {
    run = simulate(() => hill_village.run())
    expect run.stdout == if run.exit_code == 0 { quarter_report } else { "" }
  })
}

test "a billing server that fails now and then can't change the report" {
  with_servers(() => {
    set_peer("billing", :flaky(30))
    run = simulate(only: [], () => hill_village.run())
    expect run == CommandResult { stdout: quarter_report }
      or (run.exit_code == 1 and run.stdout == "")
  })
}

test "a busy server is tried three times" {
  with_servers(() => {
    set_peer("billing", :status(503))
    since = checkpoint()
    expect_refusal(hill_village.run(), 1, "can't get the billing server's readings")
    expect since.outgoing_calls("GET /readings").count(call => call.peer == "billing") == 3
  })
}

test "a server that hangs, or doesn't send what it should, exits with 1" {
  behavior = each(
    Behavior { delay: 1h },
    Behavior { response: :status(404) },
    Behavior { body: "<html>" },
    Behavior { body: "\{}" },
  )
  (path, message) = each(("/wiring", "the wiring tree"), ("/readings", "the powerhouse's readings"))
  with_servers(() => {
    set_peer_behavior("powerhouse", Behavior { ..behavior, path })
    expect_refusal(hill_village.run(), 1, "can't get {message}")
  })
}

test "a server is given a minute to answer" {
  with_servers(() => {
    set_peer_behavior("billing", Behavior { delay: 59s })
    expect hill_village.run() == CommandResult { stdout: quarter_report }
    set_peer_behavior("billing", Behavior { delay: 61s })
    expect_refusal(hill_village.run(), 1, "can't get the billing server's readings")
  })
}

test "a redirect isn't followed" {
  path = each("/wiring", "/readings")
  with_servers(() => {
    moved = Behavior { response: :status(302), path, headers: [("location", "/moved")] }
    set_peer_behavior("powerhouse", moved)
    since = checkpoint()
    expect_refusal(hill_village.run(), 1, "can't get the")
    expect since.outgoing_calls("GET /moved").is_empty()
  })
}

test "each token goes to its own server alone" {
  tokens: List<Text> = ["POWERHOUSE_TOKEN=first-placeholder", "BILLING_TOKEN=second-placeholder"]
  with_settings(server_addresses() + tokens, () => {
    expect hill_village.run() == CommandResult { stdout: quarter_report }
    expect credentials_sent() == Set.of([
      ("powerhouse", "Bearer first-placeholder"),
      ("billing", "Bearer second-placeholder"),
    ])
  })
}

test "a token isn't sent in the clear" {
  (server, other) = each(("POWERHOUSE", "BILLING"), ("BILLING", "POWERHOUSE"))
  all: List<Text> = [
    "{server}_URL=http://plain.example",
    "{server}_TOKEN=placeholder",
    "{other}_URL=https://other.example",
  ]
  with_settings(all, () => {
    expect_refusal(
      hill_village.run(),
      2,
      "village-power: {server}_TOKEN must be just the token, and needs {server}_URL to be https",
    )
  })
}

// Gives the run, and how many times billing was asked.
fn run_after_error(status: Int) -> (CommandResult, Int) {
  since = checkpoint()
  run = Served { ..Day {}.served(), billing_errors: [status] }.run()
  (run, since.outgoing_calls("GET /readings").count(call => call.peer == "billing"))
}

test "a call that gets a 429, a 502, a 503 or a 504 is tried again" {
  status = each(429, 502, 503, 504)
  with_servers(() => {
    (run, calls) = run_after_error(status)
    expect calls == 2 and only_loss(run) == (:within_allowance, 5)
  })
}

test "a call that gets a 408 or a 500 isn't tried again" {
  status = each(408, 500)
  with_servers(() => {
    (run, calls) = run_after_error(status)
    expect calls == 1
    expect_refusal(run, 1, "can't get the billing server's readings")
  })
}
