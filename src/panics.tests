// Lets a test see that a check at run time stops the program.
import runtime
import sim
import tasks

// Returns none if the work didn't panic.
pub fn panic_message(work: concurrent fn()) -> Text? {
  sim.allow_panics(1)
  tasks.isolated(work) catch _ { return runtime.last_stop()?.message }
  none
}
