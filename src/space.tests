type Count = Int where 1 <= it <= 3
type Step = allocate(Count) | retire(which: u8) | commit | reclaim(age: u8)

test "a page isn't handed out while it's in use, or while a snapshot can see it" (
  steps: List<Step>,
) {
  var space = Space {}, generation = 1, in_use = List<Extent>()
  var seen_before = Map<Int, Int>()  // for each page, the first generation that doesn't use it
  for step in steps {
    match step {
      :allocate(count) => {
        start = space.allocate(count)
        for page in start..start + count {
          expect page < space.page_count and not seen_before.has(page)
          seen_before[page] = Int.max_value()
        }

        in_use.push(Extent { start, end: start + count })
      }
      :retire(which) => if in_use.size > 0 {
        extent = in_use.remove(Int(which) % in_use.size)
        space.retire(extent, generation)
        for page in extent.start..extent.end { seen_before[page] = generation }
      }
      :commit => generation += 1
      :reclaim(age) => {
        oldest = Int(age) % generation
        space.reclaim(oldest)
        seen_before.retain((_, until) => until > oldest)
      }
    }

    expect space.free.sum(extent => extent.end - extent.start) + seen_before.size
      == space.page_count
  }
}

test "neighboring free pages are joined, and used before the file grows" {
  var space = Space {}
  _ = space.allocate(4)
  for start in [2, 0, 1] { space.retire(Extent { start, end: start + 1 }, 1) }
  space.reclaim(1)
  expect space.allocate(3) == 0
  expect space.allocate(1) == 4
}
