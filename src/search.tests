// Runs random updates and build steps on the store and on a plain map, and compares their answers.
import random
import system { FakeDisk }
import ./build
import ./definitions { Definition }
import ./testing/db

with Fs, Disk, FileInfo, FileControl = FakeDisk.new()

// With so few values, records often share them. Some begin with others, and one is empty.
const words: List<Text> = ["", "a", "a b", "ab", "é"]
const dates: List<Text> = ["0000-01-01", "1999-12-31", "2000-01-01", "2000-03-01", "9999-12-31"]
const ids: List<Int> = [1, 2, 3, 4, 5, 6, 7, 8, 9, 255, 256, 257, 1 << 40, Int.max_value()]

const days_between: List<Text> = ["0000-01-02", "1999-12-30", "2000-02-29", "9999-12-30"]

// The values before `address`, and the address of each stay by its first day.
data Person { values: List<Text>, homes: Map<Text, Text> = Map() }

type Model = Map<Int, Person>

// Returns the five values on the day, or with no day, those of the present stay.
fn Person.on(self, day: Text?) -> List<Text>? {
  began = @homes.keys().filter(first => day is none or day is some(last) and first <= last).sorted()
  first = try began.last()
  @values + [copy @homes[first], copy first]
}

fn Person.now(self) -> List<Text> { @on(none) else panic("a record has a stay") }

// Returns whether the correction is allowed.
fn Person.correct(edit self, values: [Text]) -> Bool {
  if @homes.size > 0 { _ = @homes.swap_remove(@now()[4]) }
  is_allowed = @homes.all((first, _) => first < values[4])
  @values = values[..3]
  @homes[values[4]] = values[3]
  is_allowed
}

type World {
  rng: random.Rng,
  has_moves: Bool,
  skips_empty: Bool,  // the unique index does, and more values are empty
  model: Model = Map(),
  definitions: List<Definition> = [],
  enforced: List<Definition> = [],  // the unique indexes that have been switched on
}

fn World.pick<T: Copy + Owned>(edit self, items: [T]) -> T { items[@rng.below(items.size)] }

fn World.value_for(edit self, field: Field) -> Text {
  if field is :born | :moved_in { return @pick(dates) }
  if @skips_empty and @rng.below(3) == 0 { @pick(["", "", " "]) } else { @pick(words) }
}

fn Person.values_for(self, fields: [Field]) -> List<Text> {
  fields.map(field => copy @now()[Int(field)])
}

// Returns the ids of the records that have the same values for the index's fields, in groups.
fn conflicts_in(model: Model, definition: Definition) -> List<List<Int>> {
  var judged = model.keys().sorted()
  if definition.skips_empty {
    judged.retain(id => model[id].values_for(definition.fields).all(value => value != ""))
  }

  groups = judged.group_by(id => model[id].values_for(definition.fields))
  groups.values().filter(group => group.size > 1).sorted()
}

// Makes a random change in `model`, and returns its line and whether its stays allow it.
fn World.random_line(edit self, edit model: Model) -> (Text, Bool) {
  id = @pick(ids)
  percent_moving = if model.has(id) { 70 } else { 5 }
  if @has_moves and @rng.below(100) < percent_moving {
    @random_move(edit model, id)
  } else if @rng.below(4) == 0 {
    _ = model.swap_remove(id)
    ("delete\t{id}", true)
  } else if model.has(id) and @rng.below(2) == 0 {
    field = @pick(Field.all)
    var values = model[id].now()
    values[Int(field)] = @value_for(field)
    ("set\t{id}\t{field.name}={values[Int(field)]}", model[id].correct(values))
  } else {
    values = Field.all.map(field => @value_for(field))
    ("put\t{id}\t{values.join("\t")}", model.get_or_insert(id, Person { values }).correct(values))
  }
}

fn World.random_move(edit self, edit model: Model, id: Int) -> (Text, Bool) {
  (address, day, is_undoing) = (@pick(words), @pick(dates), @rng.below(4) == 0)
  line = if is_undoing { "unmove\t{id}\t{day}" } else { "move\t{id}\t{address}\t{day}" }
  edit person = model.get(id) else return (line, false)
  if is_undoing {
    return (line, person.homes.size > 1 and person.homes.swap_remove(day) is not none)
  }

  person.homes[day] = address
  (line, true)
}

fn World.update(edit self) {
  var lines = List<Text>(), proposed = copy @model, accepted = 0, is_refused = false
  for _ in 0..=@rng.below(if @has_moves { 10 } else { 5 }) {
    (line, is_allowed) = @random_line(edit proposed)
    lines.push(line)
    if not is_allowed or @enforced.any(each => conflicts_in(proposed, each).size > 0) {
      is_refused = true
    }

    if not is_refused { (@model, accepted) = (copy proposed, accepted + 1) }
  }

  outcome = db.apply(lines)
  expect outcome.saved == accepted and (outcome.refusal is not none) == is_refused
  @check_stays()
}

fn World.check_stays(self) {
  view = db.snapshot()
  var records = view.catalog.records.cursor(view.pages)
  for id, person in @model {
    expect records.find(view.pages, record.key_of(id))
    lines = stays.decode(records.value()).history().utf8_lossy()
    expect lines.lines().map(line => "{line[..10]} {line.cut('\t').1 else "?"}")
      == person.homes.map((first, address) => "{first} {address}").sorted()
  }
}

fn World.create_index(edit self, name: Str, is_unique: Bool) {
  fields = @rng.sample(Field.all, 1 + @rng.below(3))
  definition = Definition { name, fields, is_unique, skips_empty: is_unique and @skips_empty }
  db.create_index(definition)
  @definitions.push(definition)
}

// Takes a step, and returns whether the index is ready. If it's blocked, may correct a conflict.
fn World.build_step(edit self, definition: Definition) -> Bool {
  limits = build.Limits { step_size: 1 + @rng.below(4), fan_in: 2 }
  progress = db.step(definition.name, limits)
  expected = if definition.is_unique { conflicts_in(@model, definition) } else { [] }
  if progress.conflicts is some(found) {
    var reported = List<List<Int>>()
    found.for_each((_, group) => reported.push(group.map(id => Int(id))))
    expect expected.size > 0 and reported.sorted() == expected
    if @rng.below(2) == 0 {
      id = @pick(@pick(expected))
      _ = @model.swap_remove(id)
      db.save("delete\t{id}")
    }
  }

  if progress.index.status is not :ready(_) { return false }
  expect expected.is_empty()
  if definition.is_unique { @enforced.push_unique(definition) }
  true
}

// Searches by some of the index's fields, now and on some day.
fn World.check_search(edit self, definition: Definition) {
  @check_search_on(definition, none)
  @check_search_on(definition, @pick(dates + days_between))
}

// Searches both ways.
fn World.check_search_on(edit self, definition: Definition, on: Text?) {
  var texts = List<Text>()
  var expected = @model.keys().sorted().filter_map(id => (id, try @model[id].on(on)))
  for field in definition.fields[..1 + @rng.below(definition.fields.size)] {
    low = @value_for(field)
    high = if field is :born | :moved_in { [low, @value_for(field)].max() else low } else { low }
    texts.push(if low == high { "{field.name}={low}" } else { "{field.name}={low}..{high}" })
    expected.retain(((_, values)) => low <= values[Int(field)] <= high)
  }

  lines = expected.map(((id, values)) => "{id} {values.join("\t")}")
  day = on.map(text => stays.parse_day(text))
  conditions = texts.map(text => query.parse_condition(text))
  view = db.snapshot()
  var scanned = List<Text>(), looked_up = List<Text>()
  full_scan(view, conditions, day, (id, row) => scanned.push("{id} {row.utf8_lossy()}"))
  expect scanned == lines and view.catalog.record_count == @model.size

  chosen = plan(view.catalog, conditions, day)
  may_pass_over = on is not none
    and definition.is_unique
    and definition.fields.any(field => field is :address | :moved_in)
  if view.catalog.indexes[definition.name].status is :ready(_) and not may_pass_over {
    expect chosen is not none
  }

  if chosen is some(lookup) {
    by_index(view, lookup, conditions, day, (id, row) => looked_up.push("{id} {row.utf8_lossy()}"))
    expect looked_up == lines
  }
}

fn compare_with_model(seed: Int, has_moves: Bool, skips_empty: Bool = false) {
  db.init(page_size: 128)
  var world = World { rng: random.new(seed), has_moves, skips_empty }
  for _ in 0..world.rng.below(8) { world.update() }
  world.create_index("first", is_unique: false)
  world.create_index("second", is_unique: true)
  for _ in 0..40 {
    definition = world.pick(copy world.definitions)
    if world.rng.below(3) == 0 { world.update() } else { _ = world.build_step(definition) }
    world.check_search(definition)
    db.check()
  }

  for definition in copy world.definitions {
    while not world.build_step(definition) { world.check_search(definition) }
    for _ in 0..8 {
      world.check_search(definition)
      world.update()
    }
  }

  db.check()
}

test "searches, conflicts and refusals agree with a plain map before, during and after builds" (
  seed: Int,
) {
  set_time_limit(120s)
  compare_with_model(seed, has_moves: false)
}

test "they agree while people move, and so do their stays" (seed: Int) {
  set_time_limit(120s)
  compare_with_model(seed, has_moves: true)
}

test "they agree if the unique index skips empty values" (seed: Int, has_moves: Bool) {
  set_time_limit(120s)
  compare_with_model(seed, has_moves, skips_empty: true)
}
