// The lines that the command writes on standard error. A warning is one that doesn't stop the run.
import system
import ./servers { Answers }

// Messages hold names from the servers, so control characters are escaped.
pub fn line(message: Str) -> LogLine { "village-power: {system.unquoted_line(message)}" }

pub fn warn_of_unknown_fields(answers: Answers) {
  warn_of_fields("the wiring", answers.listing.unknown)
  warn_of_fields("the powerhouse's readings", answers.branches.unknown)
  warn_of_fields("the billing server's readings", answers.households.unknown)
}

fn warn_of_fields(source: Str, names: Set<Text>) {
  if names.is_empty() { return }
  Log.line(line("ignored unknown fields, in {source}: {names.keys().sorted().join(", ")}"))
}

pub fn warn_of_ignored_dates(answers: Answers) {
  warn_of_dates("in the future", "branch meters", answers.branches.with_future_time)
  warn_of_dates("in the future", "households", answers.households.with_future_time)
  warn_of_dates("before 1971", "branch meters", answers.branches.with_placeholder_time)
  warn_of_dates("before 1971", "households", answers.households.with_placeholder_time)
}

fn warn_of_dates(when: Str, kind: Str, ids: Set<Text>) {
  if ids.is_empty() { return }
  Log.line(line("ignored readings dated {when}, of {kind}: {ids.keys().join(", ")}"))
}
