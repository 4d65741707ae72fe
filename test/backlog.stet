// Checks that no call slows down as a machine comes to hold more of anything.
import pagelend { Buffer, Machine, Process, Refusal }

const block_size = 6400

// At 60 blocks a second, these are a quarter of a minute and an hour.
const short_backlog = 900
const long_backlog = 216_000

// What has become of each of the earlier blocks.
type Backlog = lent_from_pool | given_from_pool | lent_alone | lent_to_a_process_each

type Call = allocate | write | refused_write | read | scan | lend | give | spawn

// A capture program, which has come to the last two blocks of its pool. The first is on loan.
data Scene { machine: Machine, capture: Process, recorder: Process, lent: Buffer, next: Buffer }

fn Scene.new(backlog: Backlog, blocks: Size) -> Scene fails Refusal {
  var machine = Machine.new(8 * blocks)
  capture = machine.spawn()
  recorder = machine.spawn()
  pool = machine.allocate(capture, (blocks + 2) * block_size)
  for number in 0..blocks {
    block = pool.part(number * block_size, block_size)
    _ = match backlog {
      :lent_from_pool => machine.lend(capture, recorder, block)
      :given_from_pool => machine.give(capture, recorder, block)
      :lent_alone => machine.lend(capture, recorder, machine.allocate(capture, block_size))
      :lent_to_a_process_each => machine.lend(capture, machine.spawn(), block)
    }
  }

  lent = pool.part(blocks * block_size, block_size)
  _ = machine.lend(capture, recorder, lent)
  next = pool.part((blocks + 1) * block_size, block_size)
  Scene { machine, capture, recorder, lent, next }
}

// Makes a call, and undoes it.
fn Scene.make(edit self, call: Call) fails Refusal {
  edit machine = @machine
  match call {
    :allocate => machine.release(@capture, machine.allocate(@capture, block_size))
    :write => machine.write(@capture, @next.address, "sound")
    :refused_write => machine.write(@capture, @lent.address, "sound") catch :lent {}
    :read => { _ = machine.read(@capture, @next) }
    :scan => machine.scan(@capture, @next, _ => {})
    :lend => machine.release(@recorder, machine.lend(@capture, @recorder, @next).buffer)
    // This part has no whole page, so the giver loses nothing.
    :give => machine.release(@recorder, machine.give(@capture, @recorder, @next.part(0, 9)).buffer)
    :spawn => machine.exit(machine.spawn())
  }
}

// Returns the time of the best of many rounds, so that a busy host doesn't count.
fn Scene.time(edit self, call: Call) -> Duration fails Refusal {
  var best = 1h
  for _ in 0..10 {
    start = Clock.monotonic()
    for _ in 0..1000 { @make(call) }
    best = min(best, Clock.monotonic() - start)
  }

  best
}

fn main() -> u8 {
  var has_slowed = false
  for backlog in Backlog.all {
    var short = Scene.new(backlog, short_backlog), long = Scene.new(backlog, long_backlog)
    for call in Call.all {
      (before, after) = (short.time(call), long.time(call))
      if after > before * 20 {
        Log.line("{backlog}: {call} went from {before} to {after}")
        has_slowed = true
      }
    }
  }

  if has_slowed { 1 } else { 0 }
}
