// Sizes the steps of one `index build`, so that it gains on any rate of updates.
import ./catch_up { Backlog }
import ./index { Build }
import ./sorter { StepSize }

pub type StepSizer {
  seen: Backlog? = none,  // the catch-up file as it was at the last step
  entries_left: Int = 0,  // of as many as there could be at the first step, those not yet scanned
  extra: Int = 0,         // how much larger the steps have become
}

pub fn StepSizer.new() -> StepSizer { StepSizer {} }

// Returns how many entries the build's next step is to take.
pub fn StepSizer.next_size(
  edit self,
  build: Build,
  most_entries: Size,
  asked: StepSize,
) -> StepSize {
  var arrivals = 0
  if @seen is some(earlier) and earlier.file_number == build.backlog.file_number {
    arrivals = build.backlog.added - earlier.added
  } else {
    self = StepSizer { entries_left: most_entries }
  }

  @seen = build.backlog
  if build.stage is :scanning(_, runs) and runs.merging is none {
    // A scan that should have ended by now is chasing new records or stays.
    if @entries_left < 0 { @extra += asked }
    @entries_left -= asked
  }

  min(asked + @extra + if build.stage is :catching_up(_) { arrivals } else { 0 }, Size.largest())
}
