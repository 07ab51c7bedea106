// What a search asks for.
import ./entry_specs { entry_for, key_for }
import ./record { Field, Id, Row, refused }

// The field's value is from `low` to `high`, with both included. They differ only for a date.
pub type Condition { pub readonly field: Field, pub readonly low: Text, pub readonly high: Text }
  // A zero ends a value in a key, so a range that ended with one would stop too soon.
  claim every byte in @high.bytes { byte != 0 }

// Reads FIELD=VALUE, or for a date FIELD=FROM..TO, where either end may be left out.
pub fn parse_condition(text: Str) -> Condition {
  (name, some(value)) = text.cut('=') else fail refused("expected FIELD=VALUE, and not \"{text}\"")
  field = record.parse_field(name)
  (low, high) = if field.is_date and value.cut_text("..") is (from, some(to)) {
    (
      if from.is_empty() { "0000-01-01" } else { from },
      if to.is_empty() { "9999-12-31" } else { to },
    )
  } else {
    (value, value)
  }

  field.check(low)
  field.check(high)
  if low > high { fail refused("the range {value} ends before it starts") }
  Condition { field, low, high }
}

pub spec fn meets_all(conditions: [Condition], row: [u8]) -> Bool {
  every each in conditions {
    not each.field.value_of(row).less(each.low.bytes)
      and not each.high.bytes.less(each.field.value_of(row))
  }
}

pub fn matches(conditions: [Condition], row: [u8]) -> Bool {
  claim result == meets_all(conditions, row)

  conditions.all(each => each.low.bytes <= each.field.value_in(row) <= each.high.bytes)
}

// The entries of an index from `start`, and below `end`.
pub data Range { start: List<u8>, end: List<u8>, fields_used: Size }

pub spec fn Range.holds(self, entry: [u8]) -> Bool { not entry.less(@start) and entry.less(@end) }

// In an index on these fields, no record that meets the conditions has its entry outside the range.
pub spec fn Range.misses_no_match(self, fields: [Field], conditions: [Condition]) -> Bool {
  every id: Id {
    every row: Row {
      if meets_all(conditions, row) { @holds(entry_for(fields, id, row)) }
    }
  }
}

// Returns a range that has the entry of every record that meets the conditions, or none if they
// say nothing about the index's first field. It may have other entries too.
pub fn range_in(fields: [Field], conditions: [Condition]) -> Range? {
  claim if result is some(found) { found.misses_no_match(fields, conditions) }
  claim (result is not none)
    == (fields.size > 0 and any each in conditions { each.field == fields[0] })

  var range: Range? = none, prefix = List<u8>()
  for at, field in fields {
    invariant (range is none) == (at == 0)
    invariant every row: Row {
      if meets_all(conditions, row) { prefix == key_for(fields[..at], row) }
    }

    condition = conditions.first_where(each => each.field == field) else break

    // In a key a value is followed by a zero, so a one is just above all those that have it.
    range = Range {
      start: concat([prefix, condition.low]),
      end: concat([prefix, condition.high, "\u{1}"]),
      fields_used: at + 1,
    }

    prove every id: Id {
      every row: Row {
        if meets_all(conditions, row) {
          range is some(found) and found.holds(entry_for(fields, id, row))
        }
      }
    } by {
      entry_specs.key_begins_with(fields, at + 1, row)
      entry_is_between(
        prefix,
        condition.low.bytes,
        field.value_of(row),
        condition.high.bytes,
        entry_for(fields, id, row),
      )
    }

    if condition.low != condition.high { break }
    prefix = concat([prefix, condition.low, "\u{0}"])
  }

  range
}

proof fn entry_is_between(prefix: [u8], low: [u8], value: [u8], high: [u8], entry: [u8]) {
  require (prefix + value + [0]).is_prefix_of(entry)
  require not value.less(low), not high.less(value), every byte in high { byte != 0 }
  claim not entry.less(prefix + low) and entry.less(prefix + high + [1])

  rest = entry[prefix.size..]
  less_past(entry, prefix + high + [1], prefix.size)
  longer_is_not_less(low, value, rest)
  zero_ends_below_one(value, high, rest)
}

proof fn longer_is_not_less(low: [u8], value: [u8], longer: [u8]) {
  require value.is_prefix_of(longer), not value.less(low)
  claim not longer.less(low)
}

proof fn zero_ends_below_one(value: [u8], high: [u8], longer: [u8]) {
  require (value + [0]).is_prefix_of(longer)
  require not high.less(value), every byte in high { byte != 0 }
  claim longer.less(high + [1])
  decreases value.size

  if value.size > 0 and high.size > 0 and value[0] == high[0] {
    zero_ends_below_one(value[1..], high[1..], longer[1..])
  }
}
