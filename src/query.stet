// What a search asks for.
import ./record { Field, refused }

// The field's value is from `low` to `high`, with both included. They differ only for a date.
pub data Condition { field: Field, low: Text, high: Text }

// Reads FIELD=VALUE, or for a date FIELD=FROM..TO, where either end may be left out.
pub fn parse_condition(text: Str) -> Condition {
  (name, some(value)) = text.cut('=') else fail refused("expected FIELD=VALUE, and not \"{text}\"")
  field = record.parse_field(name)
  condition = if field.is_date and value.cut_text("..") is (from, some(to)) {
    Condition {
      field,
      low: if from.is_empty() { "0000-01-01" } else { from },
      high: if to.is_empty() { "9999-12-31" } else { to },
    }
  } else {
    Condition { field, low: value, high: value }
  }

  field.check(condition.low)
  field.check(condition.high)
  if condition.low > condition.high { fail refused("the range {value} ends before it starts") }
  condition
}

pub fn matches(conditions: [Condition], row: [u8]) -> Bool {
  conditions.all(each => each.low.bytes <= each.field.value_in(row) <= each.high.bytes)
}

// The entries of an index from `start`, and below `end`.
pub data Range { start: List<u8>, end: List<u8>, fields_used: Size }

// Returns a range that has the entry of every record that meets the conditions, or none if they
// say nothing about the index's first field. It may have other entries too.
pub fn range_in(fields: [Field], conditions: [Condition]) -> Range? {
  var range: Range? = none, prefix = List<u8>()
  for at, field in fields {
    condition = conditions.first_where(each => each.field == field) else break

    // In a key a value is followed by a zero, so a one is just above all those that have it.
    range = Range {
      start: concat([prefix, condition.low]),
      end: concat([prefix, condition.high, "\u{1}"]),
      fields_used: at + 1,
    }

    if condition.low != condition.high { break }
    prefix = concat([prefix, condition.low, "\u{0}"])
  }

  range
}
