// Gives writers their turns in the order that they asked.
//
// The lock on the folder is what keeps them apart, but it has no queue, so a build that asked again
// as soon as it had finished a step would nearly always win. So a writer that has to wait puts a
// ticket in the file `queue`, and nobody tries the lock while a running writer has an earlier one.
import clock { Timer }
import io
import ./tickets { Micros, Ticket }

// A writer that wakes this much too late is taken to be suspended.
const patience: Micros = 1_000_000

// How long a writer sleeps for each one that's ahead of it. Few turns are shorter than this.
const short_turn: Micros = 1_000

// The writer at the front of the queue says so if it's kept waiting for this long.
const long_turn: Micros = 10_000_000

// How a waiting writer sleeps. It's a port since simulated processes share a core, and can't block.
pub port Nap {
  sleep(time: Duration) within forever -> woke
}

// A long `tasks.sleep` makes the runtime start a thread, which wakes every 5 ms while the writer
// waits for a processor. Among thousands of writers, those threads leave no time for anything else.
type BlockingNap {}

BlockingNap is Nap {
  fn sleep(self, time: Duration) -> Nap.sleep {
    Timer.block_core(time)
    :woke
  }
}

default Nap = BlockingNap {}

// The seat only settles a tie.
data Place { asked: Micros, seat: Size }
Place is Ordered

// Returns the lock on the folder.
pub fn wait(folder: io.Folder) -> io.Lock {
  claim if succeeds { io.Folder.lock(shared: false) returned _ }
  claim before io.Folder.lock(_, _, _) { last count_ahead returned 0 }

  asked = Clock.monotonic_micros()
  queue = tickets.open(folder)
  var ahead = count_ahead(folder, queue, Place { asked, seat: Size.largest() }, asked)
  if ahead == 0 and try_lock(folder) is some(lock) { return lock }

  seat = tickets.take_seat(folder, queue, asked)
  place = Place { asked, seat: seat.number }
  var now = asked, pace = Pace { since: asked }, trusts_all_until = 0
  loop {
    pause = pace.next_pause(folder, ahead, now)
    due = now + pause
    seat.write(queue, Ticket { asked, expires: Clock.monotonic_micros() + pause + patience })
    if Nap.sleep(1us * pause) is not :woke { fail queue.error(:canceled) }

    // Whatever held this writer up, such as Ctrl-Z on a script, may have held up those ahead too.
    now = Clock.monotonic_micros()
    if now - due >= patience / 2 { trusts_all_until = now + patience }

    ahead = count_ahead(folder, queue, place, if now < trusts_all_until { 0 } else { now })
    if ahead == 0 and try_lock(folder) is some(lock) {
      seat.leave(queue)
      return lock
    }
  }
}

fn try_lock(folder: io.Folder) -> io.Lock? {
  folder.lock(0s) catch io.Error { reason: :busy, .. } { none }
}

// Returns how many writers have an earlier place, and a ticket that's still valid at `now`. It's
// enough to know that the first is alive, so this may count others that aren't.
fn count_ahead(folder: io.Folder, queue: io.File, own: Place, now: Micros) -> Size {
  // Nobody who asked earlier is passed over, unless their ticket has expired or been removed.
  claim if succeeds and result == 0 {
    last tickets.read_all returned all and every seat in 0..all.seat_count() {
      all.at(seat).asked >= own.asked or all.at(seat).expires <= now
    }
  }

  loop {
    all = tickets.read_all(queue)
    var count = 0, first = own
    for seat in 0..all.seat_count() {
      invariant count > 0 or every earlier in 0..seat {
        all.at(earlier).asked >= own.asked or all.at(earlier).expires <= now
      }

      Ticket { asked, expires } = all.at(seat)
      place = Place { asked, seat }
      if expires > now and place < own { (count, first) = (count + 1, min(first, place)) }
    }

    if count == 0 { return 0 }
    abandoned = tickets.try_seat(folder, first.seat) else return count
    abandoned.leave(queue)
  }
}

// How many writers have been ahead of this one, and since when.
type Pace { ahead: Size = 0, since: Micros, has_warned: Bool = false }

// A writer looks less often the further back it is, so a long queue is hardly more work than a
// short one. It also slows down while the queue stands still.
fn Pace.next_pause(edit self, folder: io.Folder, ahead: Size, now: Micros) -> Micros {
  if ahead != @ahead { (@ahead, @since) = (ahead, now) }
  if ahead == 0 and now - @since >= long_turn and not @has_warned {
    Log.line("waiting for the lock on {folder.name}, which another process has")
    @has_warned = true
  }

  max(max(ahead, 1) * short_turn, min((now - @since) / 1000, 50 * short_turn))
}
