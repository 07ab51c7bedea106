// Runs random updates and build steps on the store and on a plain map, and compares their searches.
import random
import system { FakeDisk }
import ./build
import ./change
import ./index { Definition }
import ./record { Field }
import ./update

with Fs, Disk, FileInfo, FileControl = FakeDisk.new()

// With so few values, records often share them. Some begin with others, and one is empty.
const words: List<Text> = ["", "a", "a b", "ab", "é"]
const dates: List<Text> = ["0000-01-01", "1999-12-31", "2000-01-01", "9999-12-31"]
const ids: List<Int> = [1, 2, 3, 4, 5, 6, 7, 8, 9, 255, 256, 257, 1 << 40, Int.max_value()]

// Each record's values, by its id.
type Model = Map<Int, List<Text>>

type World { rng: random.Rng, model: Model = Map(), definitions: List<Definition> = [] }

fn World.pick<T: Copy + Owned>(edit self, items: [T]) -> T { items[@rng.below(items.size)] }

fn World.value_for(edit self, field: Field) -> Text {
  if field is :born | :moved_in { @pick(dates) } else { @pick(words) }
}

fn World.update(edit self) {
  var lines = List<Text>()
  for _ in 0..=@rng.below(5) {
    id = @pick(ids)
    if @rng.below(4) == 0 {
      lines.push("delete\t{id}")
      _ = @model.swap_remove(id)
    } else if @model.has(id) and @rng.below(2) == 0 {
      field = @pick(Field.all)
      value = @value_for(field)
      lines.push("set\t{id}\t{field.name}={value}")
      @model.get_or_insert(id, [])[Int(field)] = value
    } else {
      values = Field.all.map(field => @value_for(field))
      lines.push("put\t{id}\t{values.join("\t")}")
      @model[id] = values
    }
  }

  expect update.apply("db", lines.map(line => change.parse_line(line))).saved == lines.size
}

fn World.create_index(edit self, name: Str) {
  definition = Definition { name, fields: @rng.sample(Field.all, 1 + @rng.below(3)) }
  build.create("db", definition)
  @definitions.push(definition)
}

fn World.build_step(edit self, name: Str) -> Bool {
  limits = build.Limits { step_size: 1 + @rng.below(4), fan_in: 2 }
  build.step("db", name, limits).index.status is :ready(_)
}

// Searches by some of the index's fields, both ways.
fn World.check_search(edit self, definition: Definition) {
  var texts = List<Text>(), expected = @model.keys().sorted()
  for field in definition.fields[..1 + @rng.below(definition.fields.size)] {
    low = @value_for(field)
    high = if field is :born | :moved_in { [low, @value_for(field)].max() else low } else { low }
    texts.push(if low == high { "{field.name}={low}" } else { "{field.name}={low}..{high}" })
    expected.retain(id => @model.get(id) is some(values) and low <= values[Int(field)] <= high)
  }

  lines = expected.map(id => "{id} {(@model.get(id) else []).join("\t")}")
  conditions = texts.map(text => query.parse_condition(text))
  view = store.snapshot("db")
  var scanned = List<Text>(), looked_up = List<Text>()
  full_scan(view, conditions, (id, row) => scanned.push("{id} {row.utf8_lossy()}"))
  expect scanned == lines and view.catalog.record_count == @model.size

  if plan(view.catalog, conditions) is some(lookup) {
    by_index(view, lookup, conditions, (id, row) => looked_up.push("{id} {row.utf8_lossy()}"))
    expect looked_up == lines
  }
}

test "searches agree with a plain map before, during and after builds" (seed: Int) {
  set_time_limit(120s)
  store.create("db", page_size: 128)
  var world = World { rng: random.new(seed) }
  for _ in 0..world.rng.below(8) { world.update() }
  world.create_index("first")
  world.create_index("second")
  for _ in 0..40 {
    definition = world.pick(copy world.definitions)
    if world.rng.below(3) == 0 { world.update() } else { _ = world.build_step(definition.name) }
    world.check_search(definition)
  }

  for definition in copy world.definitions {
    while not world.build_step(definition.name) { world.check_search(definition) }
    for _ in 0..10 { world.check_search(definition) }
  }
}
