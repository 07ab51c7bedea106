// An ordinary update, and the line of text that asks for one.
import ./record { Field, Id, Row, refused }
import ./stays {
  Day, Record, Stay, day_of, during, first_day, has_stay, is_in_order, moved_in, stay_of,
}

pub data Assignment { field: Field, value: Text }
pub type Action = put(Row) | set(List<Assignment>) | delete | move(Stay) | unmove(Day)
pub data Change { id: Id, action: Action }

// What a batch of changes does to one record, all in all. None stands for no record.
pub data Revision { id: Id, before: Record?, after: Record? }

// Reads a line such as `set<TAB>7<TAB>address=1 Elm St`.
pub fn parse_line(line: [u8]) -> Change {
  text = line.utf8() else fail refused("the line isn't UTF-8")
  words = text.split('\t').list()
  [verb, id, ..] =
    words else fail refused("expected put, set, delete, move or unmove, a tab and an id")
  Change { id: record.parse_id(id), action: parse_action(verb, words[2..]) }
}

spec fn Action.has_no_zero(self) -> Bool {
  match self {
    :put(row) => not row.has(0)
    :set(assignments) => every each in assignments { not each.value.bytes.has(0) }
    :delete | :unmove(_) => true
    :move(stay) => not stay.has(0)
  }
}

pub fn parse_action(verb: Str, values: [Str]) -> Action {
  claim if succeeds { result.has_no_zero() }

  match verb {
    "put" => :put(record.parse_row(values))
    "set" if values.size > 0 => :set(values.map(value => parse_assignment(value)))
    "set" => fail refused("set needs a FIELD=VALUE")
    "delete" if values.is_empty() => :delete
    "delete" => fail refused("delete takes only an id")
    "move" => {
      [address, day] = values else fail refused("move takes an id, an address and a date")
      Field.address.check(address)
      :move(stays.stay_at(address, stays.parse_day(day)))
    }
    "unmove" => {
      [day] = values else fail refused("unmove takes an id and a date")
      :unmove(stays.parse_day(day))
    }
    else => fail refused("expected put, set, delete, move or unmove, and not \"{verb}\"")
  }
}

fn parse_assignment(text: Str) -> Assignment {
  claim if succeeds { not result.value.bytes.has(0) }

  (name, some(value)) = text.cut('=') else fail refused("expected FIELD=VALUE, and not \"{text}\"")
  field = record.parse_field(name)
  field.check(value)
  Assignment { field, value }
}

spec fn has_stay_on(person: Record, day: [u8]) -> Bool {
  day_of(stay_of(person.row)) == day or any stay in person.past { day_of(stay) == day }
}

// The row is the one that the change leaves the record with, as far as its stay goes.
spec fn Change.leads_to(self, was: Record, row: Row?) -> Bool {
  now = row else return @action is :delete
  present = stay_of(was.row)
  match @action {
    :put(_) | :set(_) => every stay in was.past { day_of(stay).less(day_of(stay_of(now))) }
    :delete => false
    :move(stay) => stay_of(now) == if day_of(stay).less(day_of(present)) { present } else { stay }
    :unmove(day) => if day == day_of(present) {
      was.past.last() == stay_of(now)
    } else {
      now == was.row
    }
  }
}

// What the change does to a record's stays.
pub spec fn Change.is_made(self, before: Record?, after: Record?) -> Bool {
  opaque

  was = before else return after is none or after is some(new) and new.past.is_empty()
  now = after else return @action is :delete
  is_in_order(now.row, now.past) and match @action {
    :put(_) | :set(_) => now.past == was.past
    :delete => false
    :move(added) => every stay: Stay {
      has_stay(now.row, now.past, stay)
        == (stay == added or (has_stay(was.row, was.past, stay) and day_of(stay) != day_of(added)))
    }
    :unmove(day) => every stay: Stay {
      has_stay(now.row, now.past, stay)
        == (has_stay(was.row, was.past, stay) and day_of(stay) != day)
    }
  }
}

// Nobody loses a past stay, except by naming its day or deleting the record.
pub spec fn Change.loses_no_stay(self, before: Record?, after: Record?) -> Bool {
  opaque

  was = before else return true
  every stay in was.past {
    (after is some(now) and has_stay(now.row, now.past, stay))
      or @action is :delete
      or (@action is :move(other) and day_of(other) == day_of(stay))
      or (@action is :unmove(day) and day == day_of(stay))
  }
}

pub spec fn is_orderly(person: Record?) -> Bool {
  if person is some(known) { is_in_order(known.row, known.past) }
}

// Returns the record's row after the change, or refuses the change. None stands for no record.
//
// A unique index may still refuse that row, so the past stays are left to `record_after`. That way
// they needn't be copied for each change.
pub fn Change.row_after(self, before: Record?) -> Row? {
  // No change puts a zero in a row, which finding duplicates relies on.
  claim if succeeds and result is some(row) and @action.has_no_zero() {
    not row.has(0)
      or (before is some(was) and (was.row.has(0) or any stay in was.past { stay.has(0) }))
  }

  claim if succeeds and is_orderly(before) and before is some(was) { @leads_to(was, result) }

  // A record can always be moved, and any stay but its only one can be taken away.
  claim if @action is :move(_) { succeeds == (before is not none) }
  claim if @action is :unmove(day) and is_orderly(before) {
    succeeds == (before is some(was) and was.past.size > 0 and has_stay_on(was, day))
  }

  was = before else {
    if @action is :put(row) { return row }
    if @action is :delete { return none }
    fail refused("there's no record {@id}")
  }

  match @action {
    :put(row) => correction(row, was.past)
    :set(assignments) => {
      var row = copy was.row
      for assignment in assignments { row = assignment.field.replace_in(row, assignment.value) }
      correction(row, was.past)
    }
    :delete => none
    :move(stay) if first_day(stay) < moved_in(was.row) => was.row
    :move(stay) => during(was.row, stay)
    :unmove(day) if day == moved_in(was.row) => {
      during(was.row, was.past.last() else fail refused("record {@id} has no other stay"))
    }
    :unmove(day) if stays.find(was.past, day) is not none => was.row
    :unmove(day) => fail refused("record {@id} has no stay that begins on {day.utf8_lossy()}")
  }
}

// Returns the row, unless its stay would no longer be the latest.
fn correction(take row: Row, past: [Stay]) -> Row {
  claim if succeeds { result == old row }
  claim if stays.are_in_order(past) {
    succeeds == every stay in past { day_of(stay).less(day_of(stay_of(old row))) }
  }

  if past.last() is some(latest) and moved_in(row) <= first_day(latest) {
    day = first_day(latest).utf8_lossy()
    fail refused("moved_in has to be later than {day}, when a past stay began")
  }

  row
}

// Returns the record after the change, given the row that `row_after` returned for it.
pub fn Change.record_after(self, take before: Record?, take row: Row?) -> Record? {
  claim result?.row == old row
  claim if is_orderly(old before) and (if (old before) is some(was) { @leads_to(was, old row) }) {
    @is_made(old before, result) and @loses_no_stay(old before, result)
  }

  now = row else return none
  Record { row: was, past: kept } = take before else return Record { row: now }
  var past = kept
  match @action {
    :put(_) | :set(_) | :delete => {}
    :move(stay) => if moved_in(was) < first_day(stay) {
      past.push(stays.present_stay(was))
    } else if stays.find(past, first_day(stay)) is some(at) {
      past[at] = stay
    } else if first_day(stay) < moved_in(was) {
      past.insert(stays.place_of(past, first_day(stay)), stay)
    }
    :unmove(day) if day == moved_in(was) => { _ = past.pop() }
    :unmove(day) => {
      _ = past.remove(stays.find(past, day) else panic("`row_after` has found it"))
    }
  }

  Record { row: now, past }
}
