// Lets a script time its work and check the answer.
import tasks

pub data WrongAnswer { title: Text, expected: Text, found: Text }

// Prints how long the work took, and fails unless it returned what's expected.
pub fn timed<T: Equal + Shown, E>(title: Str, expected: T, work: fn() -> T fails E) {
  start = Clock.monotonic()
  found = work()
  Console.print("{title}: {Clock.monotonic() - start}")
  if found != expected {
    fail WrongAnswer { title, expected: "{expected}", found: "{found}" }
  }
}

// Stops the work, and fails, once it has used this much processor time.
pub fn in_time<T: Owned + Copy, E: Copy>(limit: Duration, work: fn() -> T fails E) -> T {
  tasks.isolated(limits: tasks.Limits { cpu: :total(limit) }, () => work())
}
