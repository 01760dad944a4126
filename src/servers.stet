// Calls the powerhouse server and the billing server. README.md says what they have to send.
import error
import json { Json, RawJson }
import settings
import time
import web
import ./notation
import ./records { Readings, readings_of }
import ./responses { Sent }
import ./usage { Count, Period, Reading }
import ./wiring { Listing }

pub type Server { api: web.Client }

pub fn powerhouse() -> Server {
  url = settings.url("POWERHOUSE_URL") else fail error.other("POWERHOUSE_URL isn't set")
  if not settings.has("POWERHOUSE_TOKEN") { return server_at(url, none) }
  auth = web.bearer_from_env("POWERHOUSE_TOKEN", url) catch _ { fail unusable_token("POWERHOUSE") }
  server_at(url, auth)
}

pub fn billing() -> Server {
  url = settings.url("BILLING_URL") else fail error.other("BILLING_URL isn't set")
  if not settings.has("BILLING_TOKEN") { return server_at(url, none) }
  auth = web.bearer_from_env("BILLING_TOKEN", url) catch _ { fail unusable_token("BILLING") }
  server_at(url, auth)
}

// The library's own message is for programmers.
fn unusable_token(server: LogLine) -> error.Error {
  error.other(
    "{server}_TOKEN must be just the token, and needs {server}_URL to be https or on this machine"
  )
}

// A link to the hills can be slow or drop out, and every call only reads, so it's safe to repeat.
fn server_at(url: Url, take auth: web.Auth?) -> Server {
  retry = web.Retry { max_attempts: 3, first_delay: 1s }
  timeout = 60s

  // Without this a TLS handshake gets 10 seconds. With it, it gets the library's most, which is 25.
  network = web.Network { connect_timeout: timeout }
  Server { api: web.Client { site: web.site(url), auth, timeout, retry, network } }
}

pub fn Server.wiring(self) -> Sent<Listing> {
  claim if succeeds {
    last responses.get<Listing>(_, _) returned sent and sent == result
  }

  responses.get<Listing>(@api, "/wiring")
}

// The time and the dial are left as they were sent, since an ignored entry's needn't make sense.
data Entry is Json { meter: Text, at: Text?, kwh: RawJson?, estimated: Bool? = none }
data Page is Json { readings: List<Entry>, next: Text? = none }

fn Entry.sent_time(self, now: Moment) -> notation.SentTime {
  notation.read_time(@at else return :unreadable, now)
}

fn Entry.dial(self) -> Count? { notation.count(try @kwh) }

fn Entry.is_blank(self) -> Bool { notation.is_blank(@kwh) }

pub data Fetched {
  readings: Readings = Map(),
  unknown: Set<Text> = Set(),                // the names of the unknown fields, on any page
  with_future_time: Set<Text> = Set(),       // the meters with a reading that's dated in the future
  with_placeholder_time: Set<Text> = Set(),  // and those with one that's dated before 1971
}

// All that the two servers sent in one run.
pub data Answers { listing: Sent<Listing>, branches: Fetched, households: Fetched }

// Only claims use these three, to say what a time is without asking `notation.read_time`. They
// aren't spec functions because `time.parse` can't take a proof's text.
fn moment_of(entry: Entry) -> Moment? { time.parse(try entry.at) }

fn has_future_time(entry: Entry, now: Moment) -> Bool {
  if moment_of(entry) is some(at) { return at > now }
  entry.at is some(text) and notation.has_future_year(text, now)
}

fn has_placeholder_time(entry: Entry) -> Bool {
  moment_of(entry) is some(at) and notation.is_placeholder(at)
}

// The reading that was really taken from the meter, if the entry is one.
spec fn taken(entry: Entry, now: Moment) -> Reading? {
  at = try moment_of(entry)
  if entry.estimated == true or entry.is_blank() { return none }
  if at > now or notation.is_placeholder(at) { return none }
  Reading { at, count: try entry.dial() }
}

// Whether each entry's meter is noted, with its reading unless there's a reason to ignore it. If
// that reason is its date, the meter is noted for a warning too.
spec fn are_kept(entries: [Entry], fetched: Fetched, now: Moment) -> Bool {
  every entry in entries {
    fetched.readings.has(entry.meter)
      and if taken(entry, now) is some(reading) {
        readings_of(entry.meter, fetched.readings).has(reading)
      } else {
        entry.estimated == true
          or entry.is_blank()
          or (has_future_time(entry, now) and fetched.with_future_time.has(entry.meter))
          or (has_placeholder_time(entry) and fetched.with_placeholder_time.has(entry.meter))
      }
  }
}

// Whether each meter's readings were given for that meter, on the pages fetched so far.
spec fn were_sent(readings: Readings, now: Moment) -> Bool {
  every meter, kept in readings {
    every reading in kept {
      any responses.get<Page>(_, _) returned page {
        any entry in page.value.readings { entry.meter == meter and taken(entry, now) == reading }
      }
    }
  }
}

// Whether each meter was named on the pages fetched so far, even if it has no readings.
spec fn were_named(readings: Readings) -> Bool {
  every meter, _ in readings {
    any responses.get<Page>(_, _) returned page {
      any entry in page.value.readings { entry.meter == meter }
    }
  }
}

// Whether the page says that there are no more.
spec fn is_last(page: Page) -> Bool { page.next is none or page.next == "" }

// Even at 100 to a page, this is a year of hourly readings from over a hundred meters.
const max_pages = 10_000

pub fn Server.readings(self, period: Period, now: Moment) -> Fetched {
  // **Every page, or none.** No page failed, and the last one said that there were no more.
  claim if succeeds {
    responses.get never failed
      and last responses.get<Page>(_, _) returned final
      and is_last(final.value)
  }

  // **Nothing more is asked for** once a page has said that.
  claim before responses.get<Page>(_, _) {
    every responses.get<Page>(_, _) returned earlier { not is_last(earlier.value) }
  }

  // **No reading is dropped, made up or given to another meter.**
  claim if succeeds {
    were_sent(result.readings, now) and every responses.get<Page>(_, _) returned sent {
      are_kept(sent.value.readings, result, now)
    }
  }

  // **No meter is made up,** which would stop the audit.
  claim if succeeds { were_named(result.readings) }

  // **No page's unknown fields are forgotten.**
  claim if succeeds {
    every responses.get<Page>(_, _) returned sent { result.unknown.has_all(sent.unknown) }
  }

  // **No server can keep it asking forever.**
  claim responses.get.calls.size <= max_pages

  var fetched = Fetched {}, cursors = Set<Text>()
  var page = responses.get<Page>(@api, "/readings?from={period.start}&to={period.end}")
  loop {
    invariant responses.get.calls.size == cursors.size + 1 <= max_pages
    invariant responses.get never failed
    invariant last responses.get<Page>(_, _) returned latest and latest == page
    invariant were_sent(fetched.readings, now) and were_named(fetched.readings)
    invariant every responses.get<Page>(_, _) returned sent {
      sent == page
        or (are_kept(sent.value.readings, fetched, now) and fetched.unknown.has_all(sent.unknown))
    }

    fetched.unknown.add_all(page.unknown)
    for at, entry in page.value.readings {
      invariant were_sent(fetched.readings, now) and were_named(fetched.readings)
      invariant are_kept(page.value.readings[..at], fetched, now)
      invariant every responses.get<Page>(_, _) returned sent {
        sent == page or are_kept(sent.value.readings, fetched, now)
      }

      fetched.add(entry, now)
    }

    cursor = page.value.next else return fetched
    if cursor.is_empty() { return fetched }
    if cursors.has(cursor) { fail error.other("its pages go around in a circle") }
    cursors.add(cursor)
    if cursors.size == max_pages {
      fail error.other("it still had more after {max_pages} pages")
    }

    page =
      responses.get<Page>(@api, "/readings?from={period.start}&to={period.end}&cursor={cursor}")
  }
}

// Leaving a reading out can only widen the meter's range. The meter is noted all the same, so that
// one that's missing from the wiring tree is still found.
fn Fetched.add(edit self, entry: Entry, now: Moment) {
  edit readings = @readings.get_or_insert(entry.meter, [])
  if entry.estimated == true or entry.is_blank() { return }

  match entry.sent_time(now) {
    :real(at) => {
      count = entry.dial() else fail unreadable(entry, "kwh must be {notation.dial_rule}")
      readings.push(Reading { at, count })
    }
    :future => @with_future_time.add(entry.meter)
    :placeholder => @with_placeholder_time.add(entry.meter)
    :unreadable => fail unreadable(entry, "at must be a time such as {notation.example_time}")
  }
}

fn unreadable(entry: Entry, rule: LogLine) -> error.Error {
  error.other("in the reading of {entry.meter} dated {entry.at else ""}, {rule}")
}
