// Checks the answers of the programs in this folder and in slow/, and measures what they use.

import tasks
import unix

pub fn confirm(is_right: Bool) {
  if not is_right { panic("a wrong answer") }
}

// The most memory that the process has had. It never falls, so each case needs its own process.
pub fn peak_megabytes() -> Int {
  :ok(_, _, bytes) = Process.resource_usage() else panic("the process can't be measured")
  bytes / 1_000_000
}

// Prints how long the work took.
pub fn timed<T: Owned, E>(name: Str, work: fn() -> T fails E) -> T fails E {
  start = Clock.monotonic()
  result = work()
  Console.print("{name.pad_end(56)} {(Clock.monotonic() - start).ms()} ms")
  result
}

// Also stops work that takes too long. The limit is on CPU time, as the programs run side by side.
pub fn timed_within<T: Copy + Owned, E: Copy>(
  name: Str,
  limit: Duration,
  work: concurrent fn() -> T fails E,
) -> T fails E {
  timed(name, () => {
    tasks.isolated(
      limits: tasks.Limits { cpu: :total(limit) },
      () => work(),
    ) catch tasks.StopReport(report) {
      Console.print("{name}: {report}")
      panic("it didn't finish in time")
    }
  })
}
