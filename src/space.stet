// Which pages of the file are free. A commit never overwrites a page that the store refers to: it
// writes elsewhere and retires the old page, which becomes free once no reader can still see it.

pub data Extent { start: Size, end: Size } where start < end

pub spec fn is_in_any(page: Int, extents: [Extent]) -> Bool {
  any extent in extents { extent.start <= page < extent.end }
}

// Pages that only the snapshots of the generations from `born`, and before `until`, refer to.
pub data Retired { extent: Extent, born: Size, until: Size }

// A stray is a page that's in no tree, and is neither free nor retired. Dropping an index leaves
// some if its branches can't be read.
pub data Space {
  page_count: Size = 0,
  free: List<Extent> = [],  // the lowest last, so that the start of the file is filled first
  retired: List<Retired> = [],
  may_have_strays: Bool = false,
}

// Returns the first of `count` consecutive pages.
pub fn Space.allocate(edit self, count: Size) -> Size {
  require count > 0

  at = @free.find_last_where(extent => extent.end - extent.start >= count) else {
    @page_count += count
    return @page_count - count
  }

  Extent { start, end } = @free[at]
  if start + count == end { @free.remove(at) } else { @free[at].start += count }
  start
}

// Frees the retired pages that none of the readers' snapshots refers to. So however long a reader
// takes, it holds only the pages of its own snapshot.
pub fn Space.reclaim(edit self, readers: [Size]) {
  // Pages that a reader can see stay retired, and for that reader.
  claim every was in old @retired {
    every reader in readers {
      if was.born <= reader < was.until {
        any kept in @retired {
          kept.extent == was.extent and kept.born <= reader < kept.until
        }
      }
    }
  }

  var extents = replace(edit @free, [])
  for retired in replace(edit @retired, []) {
    if retired.narrowed_to(readers) is some(held) {
      @retired.push(held)
    } else {
      extents.push(retired.extent)
    }
  }

  extents.sort_by_int(extent => -extent.start)
  for extent in extents {
    if edit @free.last() is some(above) and above.start == extent.end {
      above.start = extent.start
    } else {
      @free.push(extent)
    }
  }
}

// Returns none if no reader refers to the pages. No new reader can get an old generation, so only
// these readers matter, and naming just them lets neighbors be joined.
fn Retired.narrowed_to(self, readers: [Size]) -> Retired? {
  claim (result is none) == every reader in readers { not (@born <= reader < @until) }
  claim if result is some(kept) {
    kept.extent == @extent and every reader in readers {
      if @born <= reader < @until { kept.born <= reader < kept.until }
    }
  }

  var held: Retired? = none
  for reader in readers {
    if not (@born <= reader < @until) { continue }
    held = Retired {
      extent: @extent,
      born: min(held?.born else reader, reader),
      until: max(held?.until else reader, reader + 1),
    }
  }

  held
}

// Retires the strays, given the pages of every tree. Nothing says how old a stray is, so it's kept
// for any reader from before `until`.
pub fn Space.retire_strays(edit self, in_trees: [Extent], until: Size) {
  spec was_retired = (old @retired).map(retired => retired.extent)

  // It retires each page that nothing has, and no other, and keeps them for every older reader.
  claim @free == old @free and (old @retired).is_prefix_of(@retired)
  claim every stray in @retired[(old @retired).size..] { stray.born == 0 and stray.until == until }
  claim every page in 0..@page_count {
    (any stray in @retired[(old @retired).size..] { stray.extent.start <= page < stray.extent.end })
      == not (is_in_any(page, in_trees) or is_in_any(page, @free) or is_in_any(page, was_retired))
  }

  taken = in_trees + @free + @retired.map(retired => retired.extent)
  for extent in gaps_between(taken, @page_count) {
    @retired.push(Retired { extent, born: 0, until })
  }

  @may_have_strays = false
}

// Returns the pages below `page_count` that are in none of the extents.
fn gaps_between(take extents: List<Extent>, page_count: Size) -> List<Extent> {
  claim every page in 0..page_count { is_in_any(page, result) == not is_in_any(page, old extents) }

  extents.sort_by_int(extent => extent.start)
  var gaps = List<Extent>(), next: Size = 0
  for at, extent in extents {
    invariant every done in extents[..at] { done.end <= next }
    invariant every gap in gaps { gap.end <= next }
    invariant every page in 0..next { is_in_any(page, gaps) == not is_in_any(page, extents) }

    if next < extent.start { gaps.push(Extent { start: next, end: extent.start }) }
    next = max(next, extent.end)
  }

  if next < page_count { gaps.push(Extent { start: next, end: page_count }) }
  gaps
}

// Joins the neighbors that the same snapshots refer to, since each commit saves the whole list.
pub fn Space.join_retired(edit self) {
  @retired.sort_by_int(retired => retired.extent.start)
  for next in replace(edit @retired, []) {
    if edit @retired.last() is some(below)
        and (below.extent.end, below.born, below.until)
          == (next.extent.start, next.born, next.until) {
      below.extent.end = next.extent.end
    } else {
      @retired.push(next)
    }
  }
}
