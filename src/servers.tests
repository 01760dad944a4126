import ./testing/samples { day, days }

// Fetches from a server that gives these pages, on the tenth day of 1971.
fn fetch(pages: [Str]) -> Fetched {
  var http = web.FakeHttp { replies: pages.map(page => web.reply(200, page)) }
  server = server_at("https://billing.example", none)
  with Http = edit http { server.readings(days(1, 3), day(9)) }
}

fn page_with(members: Str) -> Text { `{"readings": [{"meter": "h", ` + members + "}]}" }

fn has_no_reading(fetched: Fetched) -> Bool {
  fetched.readings.get("h") is some(readings) and readings.is_empty()
}

test "a meter's readings are gathered from every page, even past an empty one" {
  fetched = fetch([
    `{"readings": [{"meter": "h", "at": "1971-01-02T05:45:00+05:45", "kwh": 1.5}], "next": "a"}`,
    `{"readings": [], "next": "b"}`,
    `{"readings": [{"meter": "h", "at": "1971-01-05T00:00:00Z", "kwh": 20}], "next": null}`,
  ])
  expect fetched.readings.values()
    == [[Reading { at: day(1), count: 1500 }, Reading { at: day(4), count: 20_000 }]]
}

test "an empty next ends the pages, as a missing or null one does" {
  ending = each("", `, "next": null`, `, "next": ""`)
  fetched = fetch([
    `{"readings": [], "next": " "}`,
    `{"readings": [{"meter": "h", "at": "1971-01-05T00:00:00Z", "kwh": 20}]` + ending + "}",
    "this isn't asked for",
  ])
  expect fetched.readings.values() == [[Reading { at: day(4), count: 20_000 }]]
}

test "a blank or an estimate isn't a reading" {
  members = each(`"kwh": null`, `"note": "gate locked"`, `"kwh": 7, "estimated": true`)
  expect has_no_reading(fetch([page_with(`"at": "1971-01-05T00:00:00Z", ` + members)]))
}

test "a reading from the future is left out, and noted" {
  fetched = fetch([page_with(`"at": "2026-09-17T00:00:00Z", "kwh": 7`)])
  expect has_no_reading(fetched) and fetched.with_future_time.keys() == ["h"]
}

test "the largest count is read to the watt-hour" {
  fetched = fetch([page_with(`"at": "1971-01-05T00:00:00Z", "kwh": 999999999.999`)])
  expect fetched.readings.values() == [[Reading { at: day(4), count: 999_999_999_999 }]]
}

test "a count that no dial could show is refused" {
  kwh = each("-1", "1000000000", "1e30", "0.0005", `"seven"`)
  expect fetch([page_with(`"at": "1971-01-05T00:00:00Z", "kwh": ` + kwh)]) fails error.Error { .. }
}

// The watt-hours that a reading with this `kwh` counts as, or none if it's refused.
fn count_of(kwh: Str) -> Int? {
  fetched = fetch([page_with(`"at": "1971-01-05T00:00:00Z", "kwh": ` + kwh)]) catch _ {
    return none
  }

  fetched.readings.values()[0][0].count
}

test "a count within a millionth of a kWh of a watt-hour is that watt-hour" {
  (kwh, count) = each(
    ("1050.0000000000002", 1_050_000),
    ("1049.9999999999998", 1_050_000),
    ("1049.999999", 1_050_000),
    ("1050.000001", 1_050_000),
    ("1050.000001000000000000000000000000", 1_050_000),
    ("1049.999999000000000000000000000001", 1_050_000),
    ("1.0500000000000002E+3", 1_050_000),
    ("0.30000000000000004", 300),
    ("5.551115123125783e-17", 0),
    ("1e-99999999999999999999", 0),
    ("-0.000001", 0),
    ("999999999.999001", 999_999_999_999),
  )
  expect count_of(kwh) == count and count_of(json.quote(kwh)) == count
}

test "a count is refused unless it's within a millionth of a kWh of what a dial can show" {
  kwh = each(
    "1049.999998",
    "1050.0005",
    "1050.000001000000000000000000000001",
    "1049.999998999999999999999999999999",
    "-0.0000011",
    "-0.0009999",
    "999999999.9999999",
    "1e99999999999999999999",
  )
  expect count_of(kwh) is none and count_of(json.quote(kwh)) is none
}

test "a count in quotes still has to be written as JSON would write it" {
  expect count_of(json.quote(each("+7", "07", ".5", "7.", " 7", "7,000", "NaN", ""))) is none
}

type NearDial = Int where -2 <= it <= 1_000_000_000_001

test "any watt-hour is found from up to a millionth away, and from no further" (
  watt_hours: NearDial,
  places: u8,
) {
  // The number is this many millionths from the watt-hour, and then `nudge` in its very last place.
  (millionths, nudge) = (each(-500, -2, -1, 0, 1, 2, 499), each(-1, 0, 1))
  scale = 10.pow(1 + Int(places) % 18)
  digits = (i128(watt_hours) * 1000 + millionths) * scale + nudge
  is_near = (millionths * i128(scale) + nudge).abs() <= scale
  expected: Int? = if is_near and 0 <= watt_hours < 1_000_000_000_000 { watt_hours } else { none }
  expect count_of("{digits}e-{7 + Int(places) % 18}") == expected
}

table SentTime  | member: Str {
  past          | `"at": "1971-01-05T00:00:00Z", `
  future        | `"at": "1971-01-10T00:00:01Z", `
  placeholder   | `"at": "1970-12-31T23:59:59.9999999Z", `
  bikram_sambat | `"at": "2026-03-32T00:00:00+05:45", `
  no_such_day   | `"at": "1971-01-32T00:00:00Z", `
  no_offset     | `"at": "1971-01-05T00:00:00", `
  seconds       | `"at": "345600", `
  empty         | `"at": "", `
  null          | `"at": null, `
  missing       | ""
}

table SentDial | member: Str {
  number       | `"kwh": 7.5, `
  quoted       | `"kwh": "7.500", `
  noisy        | `"kwh": 7.499999999999999, `
  too_fine     | `"kwh": 7.33333333333333333333, `
  too_large    | `"kwh": 1e30, `
  negative     | `"kwh": -1, `
  words        | `"kwh": "n/a", `
  null         | `"kwh": null , `
  missing      | ""
}

test "every kind of entry is kept, ignored or refused, and only a reading is ever refused" {
  (at, kwh, estimated) = (each(SentTime.all), each(SentDial.all), each("false", "null", "true"))
  page = page_with("{at.member}{kwh.member}\"estimated\": {estimated}")
  if estimated == "true" or kwh is :null | :missing {
    expect has_no_reading(fetch([page])) and fetch([page]).with_future_time.is_empty()
    expect fetch([page]).with_placeholder_time.is_empty()
  } else if at is :future | :bikram_sambat {
    expect has_no_reading(fetch([page])) and fetch([page]).with_future_time.keys() == ["h"]
  } else if at == :placeholder {
    expect has_no_reading(fetch([page])) and fetch([page]).with_placeholder_time.keys() == ["h"]
  } else if at == :past and kwh is :number | :quoted | :noisy {
    expect fetch([page]).readings.values() == [[Reading { at: day(4), count: 7500 }]]
  } else {
    expect fetch([page]) fails error.Error { .. }
  }
}

test "pages that go around in a circle are refused" {
  pages: [Str] = [
    `{"readings": [], "next": "a"}`,
    `{"readings": [], "next": "b"}`,
    `{"readings": [], "next": "a"}`,
    `{"readings": []}`,
  ]
  expect fetch(pages) fails error.Error { .. }
}

// Each has a new cursor, as from a server that goes on counting past the end of its readings.
fn unfinished_pages(count: Size) -> List<Text> {
  List.filled_by(count, number => "\{\"readings\": [], \"next\": \"{number}\"}")
}

test "pages that never end are given up on" {
  var http = web.FakeHttp { replies: unfinished_pages(11_000).map(page => web.reply(200, page)) }
  server = server_at("https://billing.example", none)
  with Http = edit http {
    expect server.readings(days(1, 3), day(9)) fails error.Error { .. }
  }

  expect http.sent.size < 11_000
}

test "a server can send 10,000 pages, and no more" {
  last = page_with(`"at": "1971-01-05T00:00:00Z", "kwh": 7`).trim_suffix("}")
    + each("}", `, "next": ""}`)
  pages = unfinished_pages(10_000) + [last]
  all = pages.map(page => page[..])
  expect fetch(all[1..]).readings.values() == [[Reading { at: day(4), count: 7000 }]]
  expect fetch(all) fails error.Error { .. }
}
