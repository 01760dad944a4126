// Local time, in which the user gives dates and the report prints times.
import time

// Nepal is 5:45 ahead of UTC all year.
const offset: time.Offset = 345

pub fn start_of_day(date: time.Date) -> Moment { date.start_of_day() - 1m * offset }

pub fn format(at: Moment) -> Text { time.Timestamp.of(at).format_with_offset(offset) }
