// Checks a call's answer and its time, and prints the time.

import preferences
import tasks

// This is several times what the slowest check needs.
const time_limit = 10s

pub data WrongAnswer { step: Text }
pub data Stopped { step: Text, report: tasks.StopReport }

pub fn check(
  step: Str,
  is_right: concurrent fn() -> Bool fails preferences.Contradiction<Int> | preferences.Conflict<Int> | preferences.Overlap<Int> | preferences.InvalidWeight | preferences.InvalidTolerance,
) {
  start = Clock.monotonic()
  limits = tasks.Limits { cpu: :total(time_limit) }
  was_right = tasks.isolated(limits, () => is_right()) catch tasks.StopReport(report) {
    fail Stopped { step, report }
  }

  if not was_right { fail WrongAnswer { step } }
  Console.print("{step.pad_end(44)} {(Clock.monotonic() - start).ms()} ms")
}
