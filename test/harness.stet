// How the scripts check an answer and time a call. This has no `main`, so it isn't a script itself.

pub data WrongAnswer { name: Text }
pub data TooSlow { name: Text }

pub fn check(name: Str, is_right: Bool) {
  if not is_right { fail WrongAnswer { name } }
}

// The call's answer, and how long it took.
pub fn timed<R, E>(call: fn() -> R fails E) -> (R, Duration) fails E {
  start = Clock.monotonic()
  answer = call()
  (answer, Clock.monotonic() - start)
}

// How long it takes to make the call and drop its answer.
pub fn time_of<R, E>(call: fn() -> R fails E) -> Duration fails E {
  timed(() => { _ = call() }).1
}

// One try at a call. Its time is judged against the `usual` time of other work, so that the
// machine's speed doesn't matter.
pub data Trial<R> { answer: R, taken: Duration, usual: Duration }

// There are several tries, since the scripts run side by side and one stall mustn't decide it.
pub data Limit { most_times_slower: Int, tries: Int }

// Returns the answer of the first try that's within this limit.
pub fn Limit.enforce<R, E>(self, name: Str, try_once: fn() -> Trial<R> fails E) -> R
    fails E | TooSlow {
  for _ in 0..@tries {
    Trial { answer, taken, usual } = try_once()
    Console.print("{name}: {taken.ms()} ms, against {usual.ms()} ms")
    if taken <= usual * @most_times_slower { return answer }
  }

  fail TooSlow { name }
}
