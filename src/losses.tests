import ./testing/samples { at_least, between }

fn verdict(supplied: Usage, drawn: Usage, allowance: Allowance = :share(10)) -> Verdict {
  settle(supplied, [drawn], allowance).verdict
}

test "the smallest loss is the least supplied less the most drawn" {
  expect settle(between(1000, 1100), [between(200, 300), between(100, 400)], :share(10))
    == Account { loss: Loss { least: 300, most: 800 }, allowed: 100, verdict: :inspect }
  expect subtract(between(5, 7), []) == Loss { least: 5, most: 7 }
}

test "a loss has to exceed the allowance, and not just reach it" {
  expect verdict(between(1000, 1000), between(900, 900)) == :within_allowance
  expect verdict(between(1000, 1000), between(899, 899)) == :inspect
  expect verdict(between(1000, 1000), between(0, 900)) == :unclear
  expect verdict(between(1000, 1000), between(950, 950), :fixed(50)) == :within_allowance
  expect verdict(between(1000, 1000), between(949, 949), :fixed(50)) == :inspect
  expect verdict(between(0, 0), between(0, 0), :share(0)) == :within_allowance
}

test "an unread meter could explain any loss" {
  expect subtract(between(1000, 1000), [between(1, 2), at_least(0)])
    == Loss { least: none, most: 999 }
  expect verdict(between(1000, 1000), at_least(0)) == :unclear
  expect verdict(at_least(0), between(0, 0)) == :unclear
}

test "a meter with no upper limit still counts for what it's known to have used" {
  expect verdict(at_least(1000), between(0, 500)) == :inspect
  expect verdict(between(1000, 1000), at_least(950)) == :within_allowance
}

test "a line can't deliver more than it was supplied" {
  expect verdict(between(900, 1000), at_least(1001)) == :impossible
  expect verdict(between(1000, 1000), at_least(1000)) == :within_allowance
}

test "a loosely read supply doesn't leave a loss open that's surely within the share" {
  expect settle(between(0, 1000), [between(950, 950)], :share(10))
    == Account { loss: Loss { least: -950, most: 50 }, allowed: 100, verdict: :within_allowance }
  expect verdict(between(0, 1000), between(900, 900)) == :within_allowance
  expect verdict(between(0, 1000), between(899, 899)) == :unclear
}

test "a share is exact, even of more than a hundred thousand full dials" {
  supplied = Usage { least: 250_000_000_000_000_009, most: :unknown(:meter_out) }
  expect settle(supplied, [], :share(10)).allowed == 25_000_000_000_000_000
}
