// Where a person has lived. The present stay is the end of the record's row, and the past ones are
// stored after it, a line to each. A record that has never moved is stored as just its row, with no
// newline at the end, so its last byte is enough to tell.
import time
import ./record { Field, Row, refused }

// An address, a tab and the first day, as they are at the end of a row.
pub type Stay = List<u8>

// A date as YYYY-MM-DD. These sort in the order of time.
pub type Day = List<u8>

// The past stays are in the order of their first days, and all begin before the present one.
pub data Record { row: Row, past: List<Stay> = [] }

const date_size = 10

pub fn parse_day(text: Str) -> Day {
  if time.Date.parse(text) is none {
    fail refused("expected a date such as 1990-12-31, and not \"{text}\"")
  }

  text.bytes
}

pub fn stay_at(address: Str, day: [u8]) -> Stay { concat([address, "\t", day]) }

// The day that a stay begins, or a row's present stay.
pub fn first_day(stay: [u8]) -> [u8] { stay[stay.size - date_size..] }

pub fn present_stay(row: [u8]) -> [u8] { row[stay_start(row)..] }

// Returns the row with the address and first day of another stay.
pub fn during(row: [u8], stay: [u8]) -> Row { concat([row[..stay_start(row)], stay]) }

fn stay_start(row: [u8]) -> Size {
  [Field.name, :national_id, :born].sum(field => field.value_in(row).size + 1)
}

// Returns where the stay that begins on the day is, or where it would go.
pub fn place_of(past: [Stay], day: [u8]) -> Size {
  past.partition_point(stay => first_day(stay) < day)
}

// Returns where the stay that begins on the day is, if there is one.
pub fn find(past: [Stay], day: [u8]) -> Size? {
  at = place_of(past, day)
  if at < past.size and first_day(past[at]) == day { at } else { none }
}

pub spec fn Record.encoded(self) -> [u8] {
  if @past.is_empty() { @row } else { @row + ['\n'] + lines_of(@past) }
}

spec fn lines_of(past: [Stay]) -> [u8] {
  last = past.last() else return []
  lines_of(past[..past.size - 1]) + last + ['\n']
}

pub fn Record.encode(self) -> List<u8> {
  claim result == @encoded()

  var stored = copy @row
  if @past.size > 0 { stored.push('\n') }
  for stay in @past {
    stored.extend(stay)
    stored.push('\n')
  }

  stored
}

pub fn decode(stored: [u8]) -> Record { Record { row: row_in(stored), past: past_in(stored) } }

pub spec fn row_of(stored: [u8]) -> [u8] {
  if stored.last() == '\n' { stored.cut('\n').0 } else { stored }
}

pub spec fn past_of(stored: [u8]) -> [[u8]] {
  if stored.last() == '\n' { stored[..stored.size - 1].parts('\n')[1..] } else { [] }
}

pub fn has_past(stored: [u8]) -> Bool { stored.last() == '\n' }

pub fn row_in(stored: [u8]) -> [u8] {
  claim result == row_of(stored)

  if has_past(stored) { stored.cut('\n').0 } else { stored }
}

pub fn past_in(stored: [u8]) -> List<Stay> {
  claim result == past_of(stored)

  if not has_past(stored) { return [] }
  stored[..stored.size - 1].split('\n').list()[1..].map(line => copy line)
}

// Whether each past stay has an address and a date, and begins before the next stay.
pub fn are_sound(row: [u8], past: [Stay]) -> Bool {
  var next_day = first_day(row)
  for stay in reverse past {
    day = stay.cut('\t').1 else return false
    if time.Date.parse(day) is none or day >= next_day { return false }
    next_day = day
  }

  true
}

// The row as a search sees it: as it is now, or during the stay that covers the day, if one does.
pub spec fn seen_on(stored: [u8], day: Day?) -> [u8]? {
  row = row_of(stored)
  on = day else return row
  if not on.less(first_day(row)) { return row }
  during(row, try past_of(stored).last_where(stay => not on.less(first_day(stay))))
}

// Returns the row as it was on a day before its present stay, or none if no stay had begun by then.
pub fn past_row(stored: [u8], day: [u8]) -> Row? {
  past = past_in(stored)
  during(row_in(stored), try past.last_where(stay => first_day(stay) <= day))
}

// The stays as `history` prints them.
pub fn Record.history(self) -> List<u8> {
  stays = @past + [copy present_stay(@row)]
  var lines = List<u8>()
  for at, stay in stays {
    last_day = if stays.get(at + 1) is some(next) { day_before(first_day(next)) } else { "" }
    lines += concat([first_day(stay), "..{last_day}\t", stay.cut('\t').0, "\n"])
  }

  lines
}

fn day_before(day: [u8]) -> Text {
  before = time.Date.parse(day)?.plus_days(-1) else panic("an earlier stay begins before this day")
  "{before}"
}
