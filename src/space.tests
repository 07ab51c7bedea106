type Count = Int where 1 <= it <= 3
type Step = allocate(Count) | retire(which: u8) | commit | start_reading | stop_reading(which: u8)

const still_in_use = 1 << 40

test "a page isn't handed out while it's in use, or while a snapshot can see it" (
  steps: List<Step>,
) {
  var space = Space {}, committed = 0, in_use = List<(Extent, Int)>(), readers = List<Size>()
  var lifetimes = Map<Int, (Int, Int)>()  // the generations that refer to each page that isn't free
  for step in steps {
    match step {
      :allocate(count) => {
        start = space.allocate(count)
        for page in start..start + count {
          expect page < space.page_count and not lifetimes.has(page)
          lifetimes[page] = (committed + 1, still_in_use)
        }

        in_use.push((Extent { start, end: start + count }, committed + 1))
      }
      :retire(which) => if in_use.size > 0 {
        (extent, born) = in_use.remove(Int(which) % in_use.size)
        space.retired.push(Retired { extent, born, until: committed + 1 })
        for page in extent.start..extent.end { lifetimes[page] = (born, committed + 1) }
      }
      :commit => {
        committed += 1
        space.join_retired()
        space.reclaim(readers)
        lifetimes.retain((_, life) => {
          life.1 == still_in_use or readers.any(reader => life.0 <= reader < life.1)
        })
      }
      :start_reading => readers.push(committed)
      :stop_reading(which) => if readers.size > 0 { readers.remove(Int(which) % readers.size) }
    }

    expect space.free.sum(extent => extent.end - extent.start) + lifetimes.size == space.page_count
  }
}

test "neighboring free pages are joined, and used before the file grows" {
  var space = Space {}
  _ = space.allocate(4)
  for start in [2, 0, 1] {
    space.retired.push(Retired { extent: Extent { start, end: start + 1 }, born: 0, until: 1 })
  }

  space.reclaim([])
  expect space.allocate(3) == 0
  expect space.allocate(1) == 4
}
