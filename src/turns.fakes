// Simulated processes share a core, and can't block. So a file of tests that runs several writers
// says `with turns`, and they sleep as tasks do.
import tasks

type TaskNap {}

pub TaskNap is Nap {
  fn sleep(self, time: Duration) -> Nap.sleep {
    if tasks.sleep(time) is :woke { :woke } else { :canceled }
  }
}

with Nap = TaskNap {}
