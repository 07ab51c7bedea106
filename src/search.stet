// Finds the records that meet some conditions, and passes them on in the order of their ids.
import ./query { Condition }
import ./record { Id }
import ./store { Snapshot }

pub fn full_scan<E>(view: Snapshot, conditions: [Condition], found: fn(Id, [u8]) fails E) {
  var records = view.catalog.records.cursor(view.pages)
  while records.has_entry() {
    if query.matches(conditions, records.value()) {
      found(record.id_in(records.key()), records.value())
    }

    records.advance(view.pages)
  }
}
