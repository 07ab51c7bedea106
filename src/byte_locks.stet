// Locks on bytes of a file that only stand for numbers. The kernel unlocks them when the file is
// closed or its process ends, however that happens.
import io
import system { Disk }

// Every number is below this.
pub const limit = 1 << 61

// Fails with :busy if another holder is in the way.
pub fn set(file: io.File, start: Int, end: Int, mode: system.Lock) {
  if start >= end { return }
  if Disk.lock(file.handle, start, end - start, mode) is :failed(reason) { fail file.error(reason) }
}

// Whether others have locked any number in the range.
fn is_any_held(file: io.File, start: Int, end: Int) -> Bool {
  if start >= end { return false }
  match Disk.is_locked(file.handle, start, end - start) {
    :unlocked => false
    :locked => true
    :failed(reason) => fail file.error(reason)
  }
}

// Returns the numbers in the range that others have locked, from the lowest up.
pub fn held(file: io.File, start: Size, end: Size) -> List<Size> {
  if not is_any_held(file, start, end) { return [] }
  if end - start == 1 { return [start] }
  middle = (start + end) / 2
  held(file, start, middle) + held(file, middle, end)
}
