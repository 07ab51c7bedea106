// Gives writers their turns in the order that they asked.
//
// The lock on the folder is what keeps them apart, but it has no queue, so a build that asked again
// as soon as it had finished a step would nearly always win. So each writer first takes a place, by
// locking a byte of `queue` above all the others, and waits until no lower one is locked.
import io
import tasks
import ./byte_locks

// A writer that's running takes a free turn well within this time.
const patience = 250ms

// Returns the lock on the folder. The place in the queue is given up then.
pub fn wait(folder: io.Folder) -> io.Lock {
  queue = folder.open_to_write("queue", durable: false)
  place = join(queue)
  joined = Clock.monotonic()
  var ahead_when_free: List<Size>? = none
  while not reaches_front(queue, place, joined) {
    // If the turn is free twice and nobody ahead has moved, they're suspended, and it goes to us.
    lock = folder.lock(0s) catch io.Error { reason: :busy, .. } { continue }
    ahead = byte_locks.held(queue, 0, place)
    if ahead_when_free == ahead { return lock }
    ahead_when_free = ahead
  }

  folder.lock()
}

fn join(queue: io.File) -> Size {
  loop {
    var end = 1
    while byte_locks.is_any_held(queue, end, byte_locks.limit) { end *= 2 }
    place = byte_locks.held(queue, 0, end).last().map(last => last + 1) else 0
    byte_locks.set(queue, place, place + 1, :exclusive) catch io.Error { reason: :busy, .. } {
      continue
    }

    return place
  }
}

// Gives up after `patience`. The longer a writer has waited, the less often it looks.
fn reaches_front(queue: io.File, place: Size, joined: MonotonicTime) -> Bool {
  deadline = Clock.monotonic() + patience
  while byte_locks.is_any_held(queue, 0, place) {
    now = Clock.monotonic()
    if now >= deadline { return false }
    pause = max(1ms, min((now - joined) / 1000, 50ms))
    if tasks.sleep(pause) is not :woke { fail queue.error(:canceled) }
  }

  true
}
