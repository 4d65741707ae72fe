// Draws steady streams, in which each round allocates buffers and passes parts of them on. Every
// process holds what it gets for its own number of rounds.
import pagelend { Buffer, Machine, Process, page_size }
import random

const process_count = 5

// Anything smaller may be copied, and a steady stream is one of large frames.
const least_size = 8 * page_size

// A part's address is its offset in the buffer of an earlier stage.
data Source { stage: Size, part: Buffer }

// A glance is a loan that's returned at once.
type Arrival = allocation | gift(Source) | loan(Source) | glance(Source)

data Stage {
  arrival: Arrival,
  process: Size,
  size: Size,
  hold: Size?,    // For how many more rounds, unless it's gone before the end of its own.
  spare: Buffer,  // The part that later stages may use, which is neither given nor on loan.
}

pub data Pipeline { stages: List<Stage> = [] }

// Draws a number below a limit, which is often nothing, a header or some whole pages.
fn draw_margin(edit rng: random.Rng, limit: Size) -> Size {
  anything = rng.below(limit)
  [0, 64 % limit, anything % 20_000, anything - anything % page_size, anything][rng.below(5)]
}

pub fn Pipeline.draw(edit rng: random.Rng, buffers: Size, longest_hold: Size) -> Pipeline {
  var pipeline = Pipeline {}
  for _ in 0..buffers {
    first = pipeline.stages.size

    // It often has about as many pages as another, so that they could be taken for each other.
    pages = pipeline.stages.get(rng.below(2 * first + 1)).map(stage => stage.size / page_size)
      else (100 + rng.below(2000))
    size = max(pages * page_size + draw_margin(edit rng, page_size), least_size + 1)
    pipeline.add(edit rng, :allocation, size, longest_hold)
    for _ in 0..1 + rng.below(6) {
      pipeline.pass_on(edit rng, first + rng.below(pipeline.stages.size - first), longest_hold)
    }
  }

  pipeline
}

fn Pipeline.add(edit self, edit rng: random.Rng, arrival: Arrival, size: Size, longest_hold: Size) {
  is_glance = arrival is :glance(_)
  @stages.push(Stage {
    arrival,
    process: rng.below(process_count),
    size,
    hold: if is_glance { none } else { rng.below(2) * rng.below(longest_hold + 1) },
    spare: Buffer { address: 0, size: if is_glance { 0 } else { size } },
  })
}

fn Pipeline.pass_on(edit self, edit rng: random.Rng, stage: Size, longest_hold: Size) {
  spare = @stages[stage].spare
  if spare.size <= least_size { return }
  before = draw_margin(edit rng, spare.size - least_size)
  after = draw_margin(edit rng, spare.size - least_size - before)
  source = Source { stage, part: spare.part(before, spare.size - before - after) }
  ways = if @stages[stage].arrival is :loan(_) { 2 } else { 4 }
  arrival = [Arrival.loan(source), :glance(source), :gift(source), :gift(source)][rng.below(ways)]
  if arrival is :gift(_) and source.part.size == @stages[stage].size { @stages[stage].hold = none }
  if arrival is not :glance(_) {
    @stages[stage].spare = if before > after {
      spare.part(0, before)
    } else {
      spare.part(spare.size - after, after)
    }
  }

  @add(edit rng, arrival, source.part.size, longest_hold)
}

// How many rounds it takes for all of a buffer's pages to come back.
pub fn Pipeline.lap(self) -> Size { 1 + (@stages.filter_map(stage => stage.hold).max() else 0) }

// How many pages it takes for each buffer in rotation to have its own, with any partial ones.
pub fn Pipeline.pages(self) -> Size {
  @lap() * @stages.sum(stage => if stage.arrival is :allocation {
    stage.size.ceil_div(page_size)
  } else {
    2
  })
}

// Returns the last round that edited more than two entries for each page that a giver kept. The
// processes are new ones, and exit afterward.
pub fn Pipeline.last_unsettled(self, edit machine: Machine, rounds: Size) -> Size {
  processes = List.filled_by(process_count, _ => machine.spawn())
  var history = List<List<Buffer>>(), last = 0
  for round in 0..rounds {
    before = machine.work
    (buffers, kept) = @send(edit machine, processes)
    history.push(buffers)
    for at, stage in @stages {
      if stage.hold is some(hold) and hold <= round {
        machine.release(processes[stage.process], history[round - hold][at])
      }
    }

    if machine.work.since(before).page_edits > 2 * kept { last = round }
  }

  for process in processes { machine.exit(process) }
  last
}

// Returns each stage's buffer, and the sum of the pages that each gift left its giver.
fn Pipeline.send(self, edit machine: Machine, processes: [Process]) -> (List<Buffer>, Int) {
  var buffers = List<Buffer>(), pages = List<Int>(), kept = 0
  for stage in @stages {
    to = processes[stage.process]
    buffer = match stage.arrival {
      :allocation => machine.allocate(to, stage.size)
      :gift(source) | :loan(source) | :glance(source) => {
        from = processes[@stages[source.stage].process]
        part = buffers[source.stage].part(source.part.address, source.part.size)
        is_gift = stage.arrival is :gift(_)
        if is_gift and part != buffers[source.stage] {
          pages[source.stage] -= (part.address + part.size) / page_size
            - part.address.ceil_div(page_size)
          kept += pages[source.stage]
        }

        if is_gift {
          machine.give(from, to, part).buffer
        } else {
          machine.lend(from, to, part).buffer
        }
      }
    }

    if stage.arrival is :glance(_) { machine.release(to, buffer) }
    buffers.push(buffer)
    pages.push((buffer.address % page_size + buffer.size).ceil_div(page_size))
  }

  (buffers, kept)
}
