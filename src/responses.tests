import error

data Shelf is Json { label: Text? = none, jars: List<Jar> = [], lid: Jar? = none }
data Jar is Json { grams: json.RawJson? = none }

fn unknown_in(body: Str) -> List<Text> {
  var http = web.FakeHttp { replies: [web.reply(200, body)] }
  api = web.Client { site: web.site("https://pantry.example") }
  with Http = edit http { get<Shelf>(api, "/shelf").unknown.keys() }
}

test "a name is unknown if its own object's type doesn't have it, however it's escaped" {
  body = `{"l\u0061bel": "a", "\u0078": 1, "jars": [{"label": 1}, {"x": 2}], "lid": {"jars": 3}}`
  expect unknown_in(each("", "\u{feff}") + body) == ["x", "label", "jars"]
}

test "nothing is named from inside an unknown field, or a value that's kept as it was sent" {
  deep = `{"in": `.repeat(20_000) + "0" + "}".repeat(20_000)
  expect unknown_in(`{"jars": [{"grams": {"net": 1}}], "x": ` + deep + "}") == ["x"]
}

const pieces: List<Text> = [
  "[",
  "]",
  "\{",
  "}",
  ",",
  ":",
  `"`,
  `"a"`,
  `"a":`,
  `\`,
  `\u`,
  `\ud800`,
  `\u0000`,
  "0",
  "1",
  "-",
  ".",
  "e",
  "e999",
  "null",
  "true",
  "NaN",
  " ",
  "\n",
  "\u{1}",
  "\u{feff}",
  "é",
]

// The response is read twice, and the second reader mustn't refuse what the first one took.
test "whatever an unknown field holds, it's named or the response is refused" (
  chosen: List<u8>,
  is_quoted: Bool,
) {
  text = chosen.first_items(5).map(at => pieces[Int(at) % pieces.size]).join("")
  body = `{"x": ` + (if is_quoted { "\"{text}\"" } else { text }) + "}"
  if json.try_decode<Shelf>(body) is none {
    expect unknown_in(body) fails error.Error { .. }
  } else {
    expect unknown_in(body).has("x")
  }
}
