// Made-up records and changes, as the lines that `apply` reads.
import random
import time
import ./record { Id }

const first_names = "Ada Bo Cleo Dag Eva Finn Greta Hugo Ines Jon Kaja Leo Mira Nils Olga Per"
const last_names = "Aho Berg Costa Dahl Eze Falk Gill Holm Ito Juhl Kovac Lund Moen Novak Ortiz"
const streets = "Alder Birch Cedar Dock Elm Ferry Glebe Hill Kiln Lake Mill North Oak Park Quay"
const towns = "Ashby Brill Colne Deal Ely Frome Goole Hythe Ilkley Jarrow Kelso Looe Marlow Neath"

const first_day = time.Date { year: 1930, month: 1, day: 1 }.day_number()
const last_day = time.Date { year: 2026, month: 12, day: 31 }.day_number()

pub type Generator { rng: random.Rng }

pub fn Generator.new(seed: Int) -> Generator { Generator { rng: random.new(seed) } }

// The national id follows from the id, so no two records share one.
pub fn Generator.put(edit self, id: Id) -> Text {
  name = "{@word(first_names)} {@word(last_names)}"
  national_id = (u64(id) *% 0x9e37_79b9_7f4a_7c15).hex(16)
  born = @date_from(first_day)
  "put\t{id}\t{name}\t{national_id}\t{born}\t{@address()}\t{@date_from(born.day_number())}\n"
}

// Replaces or deletes one of the records from 1 to `last_id`.
pub fn Generator.change(edit self, last_id: Id) -> Text {
  id = 1 + @rng.below(last_id)
  if @rng.below(5) == 0 { "delete\t{id}\n" } else { @put(id) }
}

fn Generator.address(edit self) -> Text {
  "{1 + @rng.below(999)} {@word(streets)} St, {@word(towns)}"
}

fn Generator.word(edit self, words: Str) -> Str {
  from words

  @rng.choice(words.words().list()) else panic("no list of words is empty")
}

fn Generator.date_from(edit self, day: Int) -> time.Date {
  time.Date.from_day_number(day + @rng.below(last_day - day + 1))
}
