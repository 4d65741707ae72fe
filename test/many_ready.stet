// Checks that no call slows down as a process keeps more mappings ready, or hears from more
// senders.
import pagelend { Buffer, Machine, Process, Refusal, page_size }

const frame_pages = 10
const frame_size = frame_pages * page_size - 100

const few = 4
const many = 16_000

// What's done with each frame of a ring.
type Use =
  | lent
  | lent_by_many
  | lent_beside_an_allocation
  | lent_beside_another_size
  | lent_beside_a_copy
  | lent_after_weighing
  | lent_after_a_refusal
  | given_and_allocated_again

data Scene {
  use: Use,
  machine: Machine,
  recorder: Process,
  senders: List<Process>,
  ring: List<Buffer>,
  turn: Size = 0,
}

fn Scene.new(use: Use, frames: Size) -> Scene fails Refusal {
  spare_pages = if use == :lent_after_a_refusal { 1 } else { 1000 }
  var machine = Machine.new(frames * frame_pages + spare_pages)
  if use == :lent_after_weighing { machine.costs.remap = 3_500_000 }
  recorder = machine.spawn()
  sender_count = if use == :lent_by_many { min(frames, 4000) } else { 1 }
  senders = List.filled_by(sender_count, _ => machine.spawn())
  var ring = List.filled_by(frames, at => machine.allocate(senders[at % sender_count], frame_size))
  if use == :given_and_allocated_again {
    for edit frame in ring { frame = machine.give(senders[0], recorder, frame).buffer }
  }

  var scene = Scene { use, machine, recorder, senders, ring }
  for _ in 0..2 * frames { scene.play_frame() }
  scene
}

fn Scene.play_frame(edit self) fails Refusal {
  (at, sender) = (@turn % @ring.size, @senders[@turn % @senders.size])
  frame = @ring[at]
  @turn += 1
  edit machine = @machine
  match @use {
    :lent | :lent_by_many | :lent_after_weighing => {}
    :lent_beside_an_allocation =>
      machine.release(@recorder, machine.allocate(@recorder, frame_size))
    :lent_beside_another_size => {
      machine.release(@recorder, machine.allocate(@recorder, frame_size + 64 * page_size))
    }
    :lent_beside_a_copy => {
      // Its sender is new, so the copy never finds a ready mapping.
      visitor = machine.spawn()
      still = machine.allocate(visitor, frame_size)
      machine.release(@recorder, machine.lend(visitor, @recorder, still, only: :copying).buffer)
      machine.exit(visitor)
    }
    :lent_after_a_refusal => {
      _ = machine.lend(sender, @recorder, frame, only: :copying) catch :out_of_memory {}
    }
    :given_and_allocated_again => {
      machine.release(@recorder, frame)
      @ring[at] = machine.give(sender, @recorder, machine.allocate(sender, frame_size)).buffer
      return
    }
  }

  machine.release(@recorder, machine.lend(sender, @recorder, frame).buffer)
}

fn Scene.time(edit self) -> Duration fails Refusal {
  start = Clock.monotonic()
  for _ in 0..2000 { @play_frame() }
  Clock.monotonic() - start
}

fn main() -> u8 {
  var has_slowed = false
  for use in Use.all {
    var short = Scene.new(use, few), long = Scene.new(use, many)

    // They take turns, and each has its best of many, so that a busy host doesn't count.
    var before = 1h, after = 1h
    for _ in 0..100 {
      before = min(before, short.time())
      after = min(after, long.time())
    }

    Console.print("{use}: {before} with a few, and {after} with many")
    has_slowed = has_slowed or after > before * 10
  }

  if has_slowed { 1 } else { 0 }
}
