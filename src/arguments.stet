// The command line's arguments, which come with some of their bytes escaped.
import system
import ./record { refused }

// Undoes the escapes, which would make a value differ from the same one in a line for apply.
pub fn as_typed(argument: Str) -> Text {
  unescaped(argument) else fail refused("an argument isn't UTF-8")
}

// Returns the name to save for a new index. It has to be UTF-8, but it keeps its escapes, since
// `index build` and `index drop` look it up by their own arguments as those come.
pub fn name_to_save(argument: Str) -> Text {
  _ = as_typed(argument)
  argument
}

// Returns a saved name as it was typed. An older program may have saved one that isn't UTF-8, and
// that's left escaped.
pub fn name_to_show(saved: Str) -> Text { unescaped(saved) else saved }

fn unescaped(argument: Str) -> Text? { system.raw_name_bytes(argument).into_text() }
