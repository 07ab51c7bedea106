// Where a person has lived. The present stay is the end of the record's row, and the past ones are
// stored after it, a line to each. A record that has never moved is stored as just its row, with no
// newline at the end, so its last byte is enough to tell.
import time
import ./record { Field, Row, refused }

// An address, a tab and the first day, as they are at the end of a row.
pub type Stay = List<u8>

// A date as YYYY-MM-DD. These sort in the order of time.
pub type Day = List<u8>

// The past stays are in the order of their first days, and all begin before the present one.
pub data Record { row: Row, past: List<Stay> = [] }

const date_size = 10

pub fn parse_day(text: Str) -> Day {
  if time.Date.parse(text) is none {
    fail refused("expected a date such as 1990-12-31, and not \"{text}\"")
  }

  text.bytes
}

pub fn stay_at(address: Str, day: [u8]) -> Stay { concat([address, "\t", day]) }

pub spec fn day_of(stay: [u8]) -> [u8] { stay[max(stay.size - date_size, 0)..] }

pub fn first_day(stay: [u8]) -> [u8] {
  claim result == day_of(stay)

  stay[stay.size - date_size..]
}

// What follows the row's first three values.
pub spec fn stay_of(row: [u8]) -> [u8] {
  opaque

  row[min(row_during(row, []).size, row.size)..]
}

pub fn present_stay(row: [u8]) -> [u8] {
  claim result == stay_of(row)

  (name, national_id) = (Field.name.value_in(row), Field.national_id.value_in(row))
  row[name.size + national_id.size + Field.born.value_in(row).size + 3..]
}

pub fn moved_in(row: [u8]) -> [u8] { first_day(present_stay(row)) }

pub spec fn row_during(row: [u8], stay: [u8]) -> [u8] {
  opaque

  Field.name.value_of(row)
    + ['\t']
    + Field.national_id.value_of(row)
    + ['\t']
    + Field.born.value_of(row)
    + ['\t']
    + stay
}

// Returns the row with the address and first day of another stay.
pub fn during(row: [u8], stay: [u8]) -> Row {
  claim result == row_during(row, stay) and stay_of(result) == stay
  claim if not row.has(0) and not stay.has(0) { not result.has(0) }

  proof only_the_stay_differs(row, stay)
  proof if not row.has(0) {
    prove every field: Field { not field.value_of(row).has(0) }
  }

  var then = Row()
  for field in [Field.name, :national_id, :born] {
    then.extend(field.value_in(row))
    then.push('\t')
  }

  then.extend(stay)
  then
}

pub proof fn only_the_stay_differs(row: [u8], stay: [u8]) {
  claim stay_of(row_during(row, stay)) == stay
  claim every field: Field {
    field.is_of_stay or field.value_of(row_during(row, stay)) == field.value_of(row)
  }

  claim every address: List<u8> {
    every day: Day {
      if stay == address + ['\t'] + day and not address.has('\t') and not day.has('\t') {
        Field.address.value_of(row_during(row, stay)) == address
          and Field.moved_in.value_of(row_during(row, stay)) == day
      }
    }
  } by {
    parts_join(address, '\t', day)
  }

  (name, national_id, born) =
    (Field.name.value_of(row), Field.national_id.value_of(row), Field.born.value_of(row))
  parts_join(born, '\t', stay)
  parts_join(national_id, '\t', born + ['\t'] + stay)
  parts_join(name, '\t', national_id + ['\t'] + born + ['\t'] + stay)
  prove row_during(row, stay).parts('\t') == [name, national_id, born] + stay.parts('\t')
}

pub spec fn are_in_order(past: [[u8]]) -> Bool {
  every later in 0..past.size {
    every at in 0..later { day_of(past[at]).less(day_of(past[later])) }
  }
}

// No two stays begin on the same day, and the present one is the latest.
pub spec fn is_in_order(row: [u8], past: [[u8]]) -> Bool {
  are_in_order(past) and every stay in past { day_of(stay).less(day_of(stay_of(row))) }
}

pub spec fn has_stay(row: [u8], past: [[u8]], stay: [u8]) -> Bool {
  stay == stay_of(row) or past.has(stay)
}

// Returns where the stay that begins on the day is, or where it would go.
pub fn place_of(past: [Stay], day: [u8]) -> Size {
  claim result <= past.size
  claim if are_in_order(past) {
    every at, stay in past { day_of(stay).less(day) == (at < result) }
  }

  past.partition_point(stay => first_day(stay) < day)
}

// Returns where the stay that begins on the day is, if there is one.
pub fn find(past: [Stay], day: [u8]) -> Size? {
  claim if result is some(at) { at < past.size and day_of(past[at]) == day }
  claim if result is none and are_in_order(past) {
    every stay in past { day_of(stay) != day }
  }

  at = place_of(past, day)
  if at < past.size and first_day(past[at]) == day { at } else { none }
}

pub spec fn Record.encoded(self) -> [u8] {
  if @past.is_empty() { @row } else { @row + ['\n'] + lines_of(@past) }
}

spec fn lines_of(past: [Stay]) -> [u8] {
  last = past.last() else return []
  lines_of(past[..past.size - 1]) + last + ['\n']
}

pub fn Record.encode(self) -> List<u8> {
  claim result == @encoded()

  var stored = copy @row
  if @past.size > 0 { stored.push('\n') }
  for stay in @past {
    stored.extend(stay)
    stored.push('\n')
  }

  stored
}

pub fn decode(stored: [u8]) -> Record { Record { row: row_in(stored), past: past_in(stored) } }

// No value has a newline, so the stays are read back as they were written.
pub proof fn reads_back(person: Record) {
  require not person.row.has('\n'), every stay in person.past { not stay.has('\n') }
  claim row_of(person.encoded()) == person.row and past_of(person.encoded()) == person.past

  if person.past.size > 0 { lines_read_back(person.row, person.past) }
}

proof fn lines_read_back(row: [u8], past: [Stay]) {
  require not row.has('\n'), every stay in past { not stay.has('\n') }

  spec stored = row + ['\n'] + lines_of(past)
  claim stored.last() == '\n' and stored[..stored.size - 1].parts('\n') == [row] + past

  decreases past.size

  if past.last() is some(last) { lines_read_back(row, past[..past.size - 1]) }
}

pub spec fn row_of(stored: [u8]) -> [u8] {
  if stored.last() == '\n' { stored.cut('\n').0 } else { stored }
}

pub spec fn past_of(stored: [u8]) -> [[u8]] {
  if stored.last() == '\n' { stored[..stored.size - 1].parts('\n')[1..] } else { [] }
}

pub fn has_past(stored: [u8]) -> Bool { stored.last() == '\n' }

pub fn row_in(stored: [u8]) -> [u8] {
  claim result == row_of(stored)

  if has_past(stored) { stored.cut('\n').0 } else { stored }
}

pub fn past_in(stored: [u8]) -> List<Stay> {
  claim result == past_of(stored)

  if not has_past(stored) { return [] }
  stored[..stored.size - 1].split('\n').list()[1..].map(line => copy line)
}

// Whether each past stay has an address and a date, and begins before the next stay.
pub fn are_sound(row: [u8], past: [Stay]) -> Bool {
  var next_day = moved_in(row)
  for stay in reverse past {
    day = stay.cut('\t').1 else return false
    if time.Date.parse(day) is none or day >= next_day { return false }
    next_day = day
  }

  true
}

// The row as a search sees it: as it is now, or during the stay that covers the day, if one does.
pub spec fn seen_on(stored: [u8], day: Day?) -> [u8]? {
  opaque

  row = row_of(stored)
  on = day else return row
  if not on.less(day_of(stay_of(row))) { return row }
  row_during(row, try past_of(stored).last_where(stay => not on.less(day_of(stay))))
}

// A stay lasts from its first day until the next one begins.
pub proof fn sees_the_stay_that_covers(stored: [u8], day: Day, stay: [u8]) {
  require is_in_order(row_of(stored), past_of(stored))
  claim (seen_on(stored, day) is some(seen) and stay_of(seen) == stay)
    == (has_stay(row_of(stored), past_of(stored), stay)
      and not day.less(day_of(stay))
      and every other in past_of(stored) + [stay_of(row_of(stored))] {
        day.less(day_of(other)) or not day_of(stay).less(day_of(other))
      })

  if past_of(stored).last_where(each => not day.less(day_of(each))) is some(latest) {
    only_the_stay_differs(row_of(stored), latest)
  }
}

// Returns the row as it was on a day before its present stay, or none if no stay had begun by then.
pub fn past_row(stored: [u8], day: Day) -> Row? {
  claim if day.less(day_of(stay_of(row_of(stored)))) { result == seen_on(stored, day) }

  past = past_in(stored)
  during(row_in(stored), try past.last_where(stay => first_day(stay) <= day[..]))
}

// The stays as `history` prints them.
pub fn Record.history(self) -> List<u8> {
  stays = @past + [copy present_stay(@row)]
  var lines = List<u8>()
  for at, stay in stays {
    last_day = if stays.get(at + 1) is some(next) { day_before(first_day(next)) } else { "" }
    lines += concat([first_day(stay), "..{last_day}\t", stay.cut('\t').0, "\n"])
  }

  lines
}

fn day_before(day: [u8]) -> Text {
  before = time.Date.parse(day)?.plus_days(-1) else panic("an earlier stay begins before this day")
  "{before}"
}
