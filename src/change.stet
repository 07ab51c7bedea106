// An ordinary update, and the line of text that asks for one.
import ./record { Field, Id, Row, refused }

pub data Assignment { field: Field, value: Text }
pub type Action = put(Row) | set(List<Assignment>) | delete
pub data Change { id: Id, action: Action }

// What a batch of changes does to one record, all in all. None stands for no record.
pub data Revision { id: Id, before: Row?, after: Row? }

// Reads a line such as `set<TAB>7<TAB>address=1 Elm St`.
pub fn parse_line(line: [u8]) -> Change {
  text = line.utf8() else fail refused("the line isn't UTF-8")
  words = text.split('\t').list()
  [verb, id, ..] = words else fail refused("expected put, set or delete, a tab and an id")
  Change { id: record.parse_id(id), action: parse_action(verb, words[2..]) }
}

spec fn Action.has_no_zero(self) -> Bool {
  match self {
    :put(row) => not row.has(0)
    :set(assignments) => every each in assignments { not each.value.bytes.has(0) }
    :delete => true
  }
}

pub fn parse_action(verb: Str, values: [Str]) -> Action {
  claim if succeeds { result.has_no_zero() }

  match verb {
    "put" => :put(record.parse_row(values))
    "set" if values.size > 0 => :set(values.map(value => parse_assignment(value)))
    "set" => fail refused("set needs a FIELD=VALUE")
    "delete" if values.is_empty() => :delete
    "delete" => fail refused("delete takes only an id")
    else => fail refused("expected put, set or delete, and not \"{verb}\"")
  }
}

fn parse_assignment(text: Str) -> Assignment {
  claim if succeeds { not result.value.bytes.has(0) }

  (name, some(value)) = text.cut('=') else fail refused("expected FIELD=VALUE, and not \"{text}\"")
  field = record.parse_field(name)
  field.check(value)
  Assignment { field, value }
}

// Returns the record's row after the change. None stands for no record.
pub fn Change.row_after(self, take before: Row?) -> Row? {
  // No change puts a zero in a row, which finding duplicates relies on.
  claim if succeeds and result is some(row) and @action.has_no_zero() {
    not row.has(0) or ((old before) is some(was) and was.has(0))
  }

  match @action {
    :put(row) => row
    :delete => none
    :set(assignments) => {
      var row = before else fail refused("there's no record {@id}")
      for assignment in assignments { row = assignment.field.replace_in(row, assignment.value) }
      row
    }
  }
}
