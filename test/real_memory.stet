// Checks that what's kept ready stays within the real memory that README.md gives.
import pagelend { Buffer, Machine, Process, page_size }
import random
import unix

const megabyte = 1_000_000
const packet_size = 1316

fn peak_memory() -> Int {
  :ok(_, _, peak) = unix.Process.resource_usage() else panic("the host reports peak memory")
  peak
}

fn insist_under(limit: Int, used: Int, what: Str) {
  Console.print("{what}: {used.with_commas()} bytes")
  if used >= limit { panic("that's too much real memory") }
}

// A muxer borrows encoded frames, and lends each onward as packets that are all out together.
fn mux(packets: Size) {
  var machine = Machine.new(65_536)
  (encoder, muxer, network) = (machine.spawn(), machine.spawn(), machine.spawn())
  pool = machine.allocate(encoder, 128 << 20)
  for round in 0..20_000 {
    frame = machine.lend(encoder, muxer, pool.part(round * page_size, packets * packet_size)).buffer
    sent = List.filled_by(packets, at => {
      machine.lend(muxer, network, frame.part(at * packet_size, packet_size)).buffer
    })

    for packet in sent { machine.release(network, packet) }
    machine.release(muxer, frame)
  }

  if machine.free_pages() != 32_768 { panic("only the encoder's pool is left") }
  insist_under(45 * megabyte, peak_memory(), "a muxer of {packets} packets")
}

// What a process does with each of its buffers.
data Use { loans: Size, gifts: Size, is_released_first: Bool }

fn Use.apply(self, edit machine: Machine, keeper: Process, receiver: Process, buffer: Buffer) {
  for at in 0..@gifts {
    gift = machine.give(keeper, receiver, buffer.part((1 + 2 * at) * page_size, page_size))
    machine.release(receiver, gift.buffer)
  }

  loans = List.filled_by(@loans, _ => machine.lend(keeper, receiver, buffer.part(0, 9)).buffer)
  if @is_released_first { machine.release(keeper, buffer) }
  for loan in loans { machine.release(receiver, loan) }
  if not @is_released_first { machine.release(keeper, buffer) }
}

// A process is given more buffers than it keeps ready. Each has about 2 MiB, and none repeats.
// They're all on one machine, since the host's allocator doesn't give back all of a discarded one.
fn fill_up(uses: [Use]) {
  at_start = peak_memory()
  var machine = Machine.new(65_536)
  (sender, keeper, receiver) = (machine.spawn(), machine.spawn(), machine.spawn())
  for number, use in uses {
    for round in 0..40_000 {
      pool = machine.allocate(sender, 41_000 * page_size)
      part = pool.part(round * page_size, (2 << 20) - number * page_size)
      buffer = machine.give(sender, keeper, part).buffer
      use.apply(edit machine, keeper, receiver, buffer)
      machine.release(sender, pool)
    }

    insist_under(15 * megabyte, peak_memory() - at_start, "{use}")
  }
}

fn main() {
  // The peak never falls, so the lowest limit comes first.
  var rng = random.new(1)
  fill_up(List.filled_by(8, scale => Use {
    loans: rng.below(2 << scale),
    gifts: rng.below(2 << scale),
    is_released_first: rng.below(2) == 0,
  }))

  mux(150)
  mux(1500)
}
