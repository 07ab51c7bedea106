// Saves a stream of changes from standard input, a batch to a commit.
import io
import tasks
import ./change { Change }
import ./record { Refused, refused }
import ./site { Site }
import ./update

pub type BatchSize = Size where it >= 1

// How long a change waits for others to share its commit, if the input is slow to come.
const linger = 50ms

// The changes that have been read. If there's a refusal, it's of the line after them.
data Gathered { changes: List<Change> = [], refusal: Refused? = none }

// Prints `saved N` whenever the first N lines are durable, and stops at a line that's refused.
pub fn apply_input(site: Site, edit input: io.Reader, batch_size: BatchSize) {
  var saved = 0
  while input.fill(1) > 0 {
    gathered = gather(edit input, batch_size)
    outcome = update.apply(site, gathered.changes)
    saved += outcome.saved
    if outcome.saved > 0 { io.write_stdout("saved {saved}\n") }
    if (outcome.refusal else gathered.refusal) is some(refusal) {
      fail refused("line {saved + 1}: {refusal.reason}")
    }
  }
}

fn gather(edit input: io.Reader, batch_size: BatchSize) -> Gathered {
  var gathered = Gathered {}
  {
    if next_change(edit input) is some(first) { gathered.changes.push(first) }
    tasks.limit_waits(
      linger,
      () => while gathered.changes.size < batch_size {
        next = next_change(edit input) catch io.Error { reason: :busy | :canceled, .. } { none }
        gathered.changes.push(next else break)
      },
    )
  } catch Refused(refusal) {
    gathered.refusal = refusal
  }

  gathered
}

// Returns none at the end of the input. If a wait is cut short, the line is left unread.
fn next_change(edit input: io.Reader) -> Change? {
  var searched = 0
  loop {
    if input.buffered()[searched..].find('\n') is some(offset) {
      line = input.buffered()[..searched + offset]
      next = change.parse_line(line.strip_suffix("\r") else line)
      input.skip(searched + offset + 1)
      return next
    }

    searched = input.buffered().size
    if input.fill(searched + 1) > searched { continue }
    if searched == 0 { return none }

    // If its writer died, `delete 12` may be what's left of `delete 1234`.
    fail refused("it has no newline, so it may have been cut off")
  }
}
