// Checks that what's kept ready stays within the real memory that README.md gives.
import pagelend { Machine, page_size }
import unix { Process }

const megabyte = 1_000_000
const packet_size = 1316

fn peak_memory() -> Int {
  :ok(_, _, peak) = Process.resource_usage() else panic("the host reports peak memory")
  peak
}

fn insist_under(limit: Int, used: Int, what: Str) {
  Console.print("{what}: {used.with_commas()} bytes")
  if used >= limit { panic("that's too much real memory") }
}

// A muxer borrows encoded frames, and lends each onward as packets that are all out together.
fn mux(packets: Size) {
  var machine = Machine.new(65_536)
  (encoder, muxer, network) = (machine.spawn(), machine.spawn(), machine.spawn())
  pool = machine.allocate(encoder, 128 << 20)
  for round in 0..20_000 {
    frame = machine.lend(encoder, muxer, pool.part(round * page_size, packets * packet_size)).buffer
    sent = List.filled_by(packets, at => {
      machine.lend(muxer, network, frame.part(at * packet_size, packet_size)).buffer
    })

    for packet in sent { machine.release(network, packet) }
    machine.release(muxer, frame)
  }

  if machine.free_pages() != 32_768 { panic("only the encoder's pool is left") }
  insist_under(45 * megabyte, peak_memory(), "a muxer of {packets} packets")
}

fn main() {
  mux(150)
  mux(1500)
}
