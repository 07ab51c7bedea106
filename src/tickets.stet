// The file `queue`, which has a seat for each writer that's waiting.
//
// A writer holds a lock on its seat, which shows that it's alive. It renews the ticket there each
// time that it wakes, which shows that it isn't suspended. A ticket counts only while both hold, so
// the file needs no sync, and it doesn't matter what a crash leaves in it.
import io
import ./byte_locks

// Microseconds on the monotonic clock, which is the same for all of the machine's processes.
pub type Micros = Int

pub data Ticket { asked: Micros, expires: Micros }

// What an empty seat has.
const blank = Ticket { asked: 0, expires: 0 }

// Which tickets to heed: those that are still valid at some time, or any that hasn't been removed.
pub type Heeding = valid_at(Micros) | even_expired

pub fn Ticket.is_heeded(self, heeding: Heeding) -> Bool {
  match heeding {
    :valid_at(now) => @expires > now
    :even_expired => @expires > blank.expires
  }
}

const ticket_size = 16

// The kernel goes through all of a file's locks to set or release one. So a long queue has its
// later seats' locks in other files, which stay empty.
const locks_per_file = 256

// The right to write a seat's ticket, until this is dropped.
pub type Seat { pub readonly number: Size, lock_file: io.File }

pub fn open(folder: io.Folder) -> io.File { folder.open_to_write("queue", durable: false) }

// The file as it was at one look.
pub type Tickets { bytes: List<u8> }

pub fn read_all(queue: io.File) -> Tickets {
  Tickets { bytes: queue.read_exact(0, queue.size()) else fail queue.error(:changed) }
}

pub fn Tickets.seat_count(self) -> Size { @bytes.size / ticket_size }

pub fn Tickets.at(self, seat: Size) -> Ticket {
  require seat < @seat_count()

  Ticket {
    asked: Int.wrap(@bytes.load_le64(seat * ticket_size)),
    expires: Int.wrap(@bytes.load_le64(seat * ticket_size + 8)),
  }
}

// Returns none if someone has it.
pub fn try_seat(folder: io.Folder, number: Size) -> Seat? {
  name = if number < locks_per_file { "queue" } else { "queue-{number / locks_per_file}" }
  lock_file = folder.open_to_write(name, durable: false)
  byte_locks.set(lock_file, number, number + 1, :exclusive) catch io.Error { reason: :busy, .. } {
    return none
  }

  Seat { number, lock_file }
}

// A ticket that has expired may be a dead writer's, so its seat is worth a try. But there's only
// one such try, since any number of writers may be suspended.
pub fn take_seat(folder: io.Folder, queue: io.File, now: Micros) -> Seat {
  var number = first_open(queue, 0, :valid_at(now)), misses = 0
  loop {
    if try_seat(folder, number) is some(seat) { return seat }

    // In a burst, many others are trying the same seats, so each skips a few of them at random.
    misses += 1
    number = first_open(queue, number + 1 + Random.below(misses), :even_expired)
  }
}

// Returns the first seat from `start` on that has no ticket to heed.
fn first_open(queue: io.File, start: Size, heeding: Heeding) -> Size {
  all = read_all(queue)
  var number = start
  while number < all.seat_count() and all.at(number).is_heeded(heeding) { number += 1 }
  number
}

pub fn Seat.write(self, queue: io.File, ticket: Ticket) {
  times = concat([u64(ticket.asked).le_bytes(), u64(ticket.expires).le_bytes()])
  queue.write_at(@number * ticket_size, times)
}

pub fn Seat.leave(take self, queue: io.File) { @write(queue, blank) }
