// Which pages of the file are free. A commit never overwrites a page that the store refers to: it
// writes elsewhere and retires the old page, which becomes free once no reader can still see it.

pub data Extent { start: Size, end: Size } where start < end

// The pages that one commit stopped using. Only snapshots from before that commit refer to them.
pub data Retired { generation: Size, extents: List<Extent> }

pub data Space {
  page_count: Size = 0,
  free: List<Extent> = [],      // the lowest last, so that the start of the file is filled first
  retired: List<Retired> = [],  // the oldest first
}

// Returns the first of `count` consecutive pages.
pub fn Space.allocate(edit self, count: Size) -> Size {
  require count > 0

  at = @free.find_last_where(extent => extent.end - extent.start >= count) else {
    @page_count += count
    return @page_count - count
  }

  Extent { start, end } = @free[at]
  if start + count == end { @free.remove(at) } else { @free[at].start += count }
  start
}

pub fn Space.retire(edit self, extent: Extent, generation: Size) {
  if edit @retired.last() is some(latest) and latest.generation == generation {
    latest.extents.push(extent)
  } else {
    @retired.push(Retired { generation, extents: [extent] })
  }
}

// Frees the pages that no snapshot from `oldest_snapshot` on refers to.
pub fn Space.reclaim(edit self, oldest_snapshot: Size) {
  var extents = replace(edit @free, [])
  for group in @retired {
    if group.generation <= oldest_snapshot { extents.extend(group.extents) }
  }

  @retired.retain(group => group.generation > oldest_snapshot)
  extents.sort_by_int(extent => -extent.start)
  for extent in extents {
    if edit @free.last() is some(above) and above.start == extent.end {
      above.start = extent.start
    } else {
      @free.push(extent)
    }
  }
}
