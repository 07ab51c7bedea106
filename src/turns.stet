// Gives writers their turns in the order that they asked.
//
// The lock on the folder is what keeps them apart, but it has no queue, so a build that asked again
// as soon as it had finished a step would nearly always win. So a writer that has to wait puts a
// ticket in the file `queue`, and nobody tries the lock while a running writer has an earlier one.
import clock { Timer }
import io
import ./tickets { Heeding, Micros, Ticket }

// A writer that wakes this much too late is taken to be suspended.
const patience: Micros = 1_000_000

// How long a writer sleeps for each one that's ahead of it. Few turns are shorter than this.
const short_turn: Micros = 1_000

// The writer at the front of the queue says so if it's kept waiting for this long.
const long_turn: Micros = 10_000_000

// While the queue stands still, a writer sleeps for a thousandth of how long that has lasted, up to
// a limit. So sleeping adds little to its wait.
const pauses_per_standstill = 1000
const longest_standstill_pause: Micros = 50 * short_turn

// How a waiting writer sleeps. It's a port since simulated processes share a core, and can't block.
pub port Nap {
  sleep(time: Duration) within forever -> woke
}

// A long `tasks.sleep` makes the runtime start a thread, which wakes every 5 ms while the writer
// waits for a processor. Among thousands of writers, those threads leave no time for anything else.
type BlockingNap {}

BlockingNap is Nap {
  fn sleep(self, time: Duration) -> Nap.sleep {
    Timer.block_core(time)
    :woke
  }
}

default Nap = BlockingNap {}

// The seat only settles a tie.
data Place { asked: Micros, seat: Size }
Place is Ordered

// A writer that wants a turn. It takes a seat only once it knows that it has to wait.
data Asker { asked: Micros, seat: Size? }

// One that has no seat yet loses any tie.
fn Asker.is_behind(self, place: Place) -> Bool {
  if @seat is some(seat) { place < Place { asked: @asked, seat } } else { place.asked <= @asked }
}

// Returns the lock on the folder.
pub fn wait(folder: io.Folder) -> io.Lock {
  claim if succeeds { io.Folder.lock(shared: false) returned _ }
  claim before io.Folder.lock(_, _, _) { last count_ahead returned 0 }

  asked = Clock.monotonic_micros()
  queue = tickets.open(folder)
  var ahead = count_ahead(folder, queue, Asker { asked, seat: none }, :valid_at(asked))
  if ahead == 0 and try_lock(folder) is some(lock) { return lock }

  seat = tickets.take_seat(folder, queue, asked)
  var now = asked, standstill = Standstill { ahead, since: asked }, has_warned = false
  var woke_late_at: Micros? = none
  loop {
    standstill.note(ahead, now)
    if standstill.is_long_at_front(now) and not has_warned {
      Log.line("waiting for the lock on {folder.name}, which another process has")
      has_warned = true
    }

    pause = standstill.next_pause(now)
    due = now + pause
    seat.write(queue, Ticket { asked, expires: Clock.monotonic_micros() + pause + patience })
    if Nap.sleep(1us * pause) is not :woke { fail queue.error(:canceled) }

    now = Clock.monotonic_micros()
    if now - due >= patience / 2 { woke_late_at = now }
    heeding = heeding_at(now, woke_late_at)
    ahead = count_ahead(folder, queue, Asker { asked, seat: seat.number }, heeding)
    if ahead == 0 and try_lock(folder) is some(lock) {
      seat.leave(queue)
      return lock
    }
  }
}

// Whatever made a writer wake late, such as Ctrl-Z on a script, may have held up those ahead too.
// So it gives them time to renew their tickets.
fn heeding_at(now: Micros, woke_late_at: Micros?) -> Heeding {
  if woke_late_at is some(then) and now < then + patience { :even_expired } else { :valid_at(now) }
}

fn try_lock(folder: io.Folder) -> io.Lock? {
  folder.lock(0s) catch io.Error { reason: :busy, .. } { none }
}

// The ticket's writer didn't ask earlier, or the ticket has expired or been removed.
spec fn may_pass_over(ticket: Ticket, own: Asker, heeding: Heeding) -> Bool {
  ticket.asked >= own.asked or match heeding {
    :valid_at(now) => ticket.expires <= now
    :even_expired => ticket.expires <= 0
  }
}

// Returns how many writers have an earlier place, and a ticket to heed. It's enough to know that
// the first is alive, so this may count others that aren't.
fn count_ahead(folder: io.Folder, queue: io.File, own: Asker, heeding: Heeding) -> Size {
  // Nobody who asked earlier is passed over, unless their ticket has expired or been removed.
  claim if succeeds and result == 0 {
    last tickets.read_all returned all
      and every seat in 0..all.seat_count() { may_pass_over(all.at(seat), own, heeding) }
  }

  loop {
    all = tickets.read_all(queue)
    var count = 0, first: Place? = none
    for seat in 0..all.seat_count() {
      invariant (count == 0) == (first is none)
      invariant count > 0
        or every earlier in 0..seat { may_pass_over(all.at(earlier), own, heeding) }

      ticket = all.at(seat)
      place = Place { asked: ticket.asked, seat }
      if ticket.is_heeded(heeding) and own.is_behind(place) {
        (count, first) = (count + 1, min(first else place, place))
      }
    }

    front = first else return 0
    abandoned = tickets.try_seat(folder, front.seat) else return count
    abandoned.leave(queue)
  }
}

// How many writers are ahead of this one, and since when that hasn't changed.
type Standstill { ahead: Size, since: Micros }

fn Standstill.note(edit self, ahead: Size, now: Micros) {
  if ahead != @ahead { self = Standstill { ahead, since: now } }
}

fn Standstill.is_long_at_front(self, now: Micros) -> Bool {
  @ahead == 0 and now - @since >= long_turn
}

// A writer looks less often the further back it is, so a long queue is hardly more work than a
// short one. It also slows down while the queue stands still.
fn Standstill.next_pause(self, now: Micros) -> Micros {
  for_place = max(@ahead, 1) * short_turn
  for_standstill = min((now - @since) / pauses_per_standstill, longest_standstill_pause)
  max(for_place, for_standstill)
}
