// Measures what the programs in this folder use.

import tasks
import unix

pub fn confirm(is_right: Bool) {
  if not is_right { panic("a wrong answer") }
}

// The most memory that the process has had. It never falls, so each case needs its own process.
pub fn peak_megabytes() -> Int {
  :ok(_, _, bytes) = Process.resource_usage() else panic("the process can't be measured")
  bytes / 1_000_000
}

// Stops work that takes too long. The limit is on CPU time, since the scripts run side by side.
pub fn timed<T: Copy + Owned, E: Copy>(
  name: Str,
  limit: Duration,
  work: concurrent fn() -> T fails E,
) -> T fails E {
  start = Clock.monotonic()
  result = tasks.isolated(
    limits: tasks.Limits { cpu: :total(limit) },
    () => work(),
  ) catch tasks.StopReport(report) {
    Console.print("{name}: {report}")
    panic("it didn't finish in time")
  }

  Console.print("{name}: {(Clock.monotonic() - start).ms()} ms")
  result
}
