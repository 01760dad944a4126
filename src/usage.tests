import ./testing/samples { at_least, between, day, days, fell, readings_on }

// Takes a day and a count for each reading.
fn usage_of(counts: [(Int, Count)]) -> Usage {
  measure(nearest(readings_on(counts), days(10, 20)), days(10, 20))
}

test "readings at both ends give the exact use" {
  expect usage_of([(5, 1), (10, 100), (20, 130), (25, 900)]) == between(30, 30)
}

test "the readings inside give the least, and those outside give the most" {
  expect usage_of([(22, 150), (12, 105), (8, 100), (18, 130)]) == between(25, 50)
  expect usage_of([(8, 100), (15, 120), (22, 150)]) == between(0, 50)
  expect usage_of([(8, 100), (22, 150)]) == between(0, 50)
}

test "only readings can show that a meter used nothing" {
  expect usage_of([(8, 100), (22, 100)]) == between(0, 0)
  expect usage_of([]) == at_least(0, :never_read)
  expect usage_of([(1, 100), (8, 100)]) == at_least(0, :not_read_after)
  expect usage_of([(8, 100), (19, 100)]) == at_least(0, :not_read_after)
  expect usage_of([(11, 0), (20, 40)]) == at_least(40, :not_read_before)
  expect usage_of([(11, 5), (19, 40)]) == at_least(35, :only_read_during)
}

test "readings that contradict each other say nothing" {
  expect usage_of([(8, 100), (12, 900), (15, 3), (22, 950)]) == fell((12, 900), (15, 3))
  expect usage_of([(8, 100), (8, 101), (22, 150)]) == fell((8, 101), (8, 100))
  expect usage_of([(8, 100), (8, 100), (22, 150)]) == between(0, 50)
}

test "a reading at an end of the period is checked against the next one out, and no further" {
  expect usage_of([(9, 90), (10, 0), (20, 130)]) == fell((9, 90), (10, 0))
  expect usage_of([(10, 100), (20, 930), (21, 135)]) == fell((20, 930), (21, 135))
  expect usage_of([(1, 9000), (9, 90), (10, 100), (20, 130), (21, 135), (30, 2)]) == between(30, 30)
}

test "a meter that was replaced well outside the period still counts" {
  expect usage_of([(1, 9000), (8, 100), (22, 150), (30, 2)]) == between(0, 50)
}

// Tries every way that a meter could run from 0 to 3 over days 0 to 5, and keeps those that match
// the readings. So this also shows that the range is no wider than it has to be.
test "the range is that of all the histories that fit the readings" {
  var histories: List<List<Count>> = [[]]
  for _ in 0..6 {
    var longer = List<List<Count>>()
    for history in histories {
      for count in (history.last() else 0)..=3 { longer.push(history + [count]) }
    }

    histories = longer
  }

  period = days(1, 4)
  for truth in histories {
    for choice in 0..64 {
      read_days = [0, 1, 2, 3, 4, 5].filter(number => (choice >> number) % 2 == 1)
      uses = histories
        .filter(history => read_days.all(number => history[number] == truth[number]))
        .map(history => history[4] - history[1])
      readings = read_days.map(number => Reading { at: day(number), count: truth[number] })

      usage = measure(nearest(readings.reversed(), period), period)
      expect uses.min() == usage.least
      if read_days.any(number => number <= 1) and read_days.any(number => number >= 4) {
        expect usage.most is :at_most(most) and uses.max() == most
      } else {
        expect usage.most is :unknown(_)
      }
    }
  }
}
