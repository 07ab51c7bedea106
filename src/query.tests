import ./record { Refused }

fn finds_ada(condition: Str) -> Bool {
  matches([parse_condition(condition)], "Ada\tN1\t1990-12-31\t1 Elm St\t2020-02-29")
}

test finds_ada {
  "name=Ada"                    => true
  "name=Ad"                     => false
  "name=A..B"                   => false
  "born=1990-12-31..1990-12-31" => true
  "born=..1990-12-31"           => true
  "born=..1990-12-30"           => false
  "born=1991-01-01.."           => false
  "moved_in=.."                 => true
}

test "a malformed condition is refused" {
  text = each("name", "age=3", "born=1990", "born=..1990", "born=1991-01-01..1990-01-01")
  expect parse_condition(text) fails Refused { .. }
}
