// Checks that a call doesn't slow down as a recorder's backlog grows.
import pagelend { Machine, Refusal }

const block_size = 6400

// Returns the time of the best of several rounds, so that a busy host doesn't count.
fn time_writes(backlog: Size) -> Duration fails Refusal {
  var machine = Machine.new(5 * backlog)
  capture = machine.spawn()
  recorder = machine.spawn()
  pool = machine.allocate(capture, (backlog + 1) * block_size)
  for number in 0..backlog {
    _ = machine.lend(capture, recorder, pool.part(number * block_size, block_size))
  }

  var best = 1h
  for _ in 0..10 {
    start = Clock.monotonic()
    for _ in 0..200 {
      machine.write(capture, pool.address + backlog * block_size, "sound")
    }

    best = min(best, Clock.monotonic() - start)
  }

  best
}

fn main() {
  // At 60 blocks a second, these are a quarter of a minute and an hour.
  (short, long) = (time_writes(900), time_writes(216_000))
  if long > short * 20 {
    panic("writes took {long} with a long backlog, and {short} with a short")
  }
}
