import pagelend { Buffer, Machine, Method, Process, Routes }
import ./helpers { pattern, zeros }

test "a process reads back what it wrote, across pages" {
  var machine = Machine.new(8)
  capture = machine.spawn()
  buffer = machine.allocate(capture, 10_000)
  machine.write(capture, buffer.address + 100, pattern(9000, 1))
  expect machine.read(capture, buffer) == zeros(100) + pattern(9000, 1) + zeros(900)

  var sizes = List<Int>()
  machine.scan(capture, buffer.part(100, 9000), piece => sizes.push(piece.size))
  expect sizes == [3996, 4096, 908]
}

test "each process has addresses of its own" {
  var machine = Machine.new(8)
  capture = machine.spawn()
  preview = machine.spawn()
  buffer = machine.allocate(capture, 100)
  machine.write(capture, buffer.address, pattern(100, 1))
  expect machine.read(preview, buffer) fails :unmapped
  expect machine.allocate(preview, 100) == buffer
  expect machine.read(preview, buffer) == zeros(100)
}

test "a page that's used again shows nothing of its last owner" {
  var machine = Machine.new(1)
  capture = machine.spawn()
  preview = machine.spawn()
  machine.write(capture, machine.allocate(capture, 4096).address, pattern(4096, 1))
  expect machine.allocate(preview, 1) fails :out_of_memory
  machine.exit(capture)
  expect machine.read(preview, Buffer { ..machine.allocate(preview, 1), size: 4096 }) == zeros(4096)
}

test "only a whole buffer can be released, and only once" {
  var machine = Machine.new(8)
  capture = machine.spawn()
  buffer = machine.allocate(capture, 5000)
  expect machine.release(capture, buffer.part(0, 4096)) fails :not_a_buffer
  expect machine.free_pages() == 6
  machine.release(capture, buffer)
  expect machine.free_pages() == 8
  expect machine.release(capture, buffer) fails :unmapped
  expect machine.read(capture, buffer) fails :unmapped
}

test "a write that runs off the end writes nothing" {
  var machine = Machine.new(1024)
  capture = machine.spawn()
  buffer = machine.allocate(capture, each(4096, 512 * 4096))
  _ = machine.allocate(capture, 4096)
  last = buffer.part(buffer.size - 1, 1)
  expect machine.write(capture, last.address, [1, 2]) fails :unmapped
  expect machine.write(capture, last.address + 1, [2]) fails :unmapped
  expect machine.read(capture, last) == [0]
}

test "absurd numbers are refused" {
  var machine = Machine.new(8)
  capture = machine.spawn()
  buffer = machine.allocate(capture, 100)
  expect machine.allocate(capture, 0) fails :bad_size
  expect machine.allocate(capture, Int.min_value()) fails :bad_size
  expect machine.allocate(capture, Int.max_value()) fails :out_of_memory
  expect machine.read(capture, Buffer { ..buffer, size: -1 }) fails :bad_size
  expect machine.read(capture, Buffer { ..buffer, size: Int.max_value() }) fails :unmapped
  for address in [Int.min_value(), -1, 0, buffer.address - 1, Int.max_value()] {
    expect machine.write(capture, address, [1]) fails :unmapped
  }
}

test "reading or writing no bytes does nothing" {
  var machine = Machine.new(0)
  capture = machine.spawn()
  machine.write(capture, 0, [])
  expect machine.read(capture, Buffer { address: 0, size: 0 }) == []
}

test "a process that has exited can do nothing" {
  var machine = Machine.new(8)
  capture = machine.spawn()
  buffer = machine.allocate(capture, 100)
  machine.exit(capture)
  expect machine.spawn() != capture
  expect machine.read(capture, buffer) fails :exited
  expect machine.write(capture, buffer.address, []) fails :exited
  expect machine.allocate(capture, 1) fails :exited
  expect machine.exit(capture) fails :exited
}

test "a large write is read back whole, wherever its pages and their earlier writes are" {
  var machine = Machine.new(200)
  capture = machine.spawn()
  small = List.filled_by(20, _ => machine.allocate(capture, 4096))
  for number in 0..20 by 2 { machine.release(capture, small[number]) }
  buffer = machine.allocate(capture, 190 * 4096)
  for page in [150, 3, 90] { machine.write(capture, buffer.address + page * 4096, [7]) }

  machine.write(capture, buffer.address + 5000, pattern(760_000, 0))
  expect machine.read(capture, buffer) == zeros(5000) + pattern(760_000, 0) + zeros(13_240)
  expect machine.read(capture, buffer.part(5001, 300_000)) == pattern(300_000, 1)
}

test "a later process can't be reached by the name of one that has exited" {
  var machine = Machine.new(8)
  first = machine.spawn()
  _ = machine.allocate(first, 100)
  machine.exit(first)
  second = machine.spawn()
  buffer = machine.allocate(second, 100)
  expect machine.read(first, buffer) fails :exited
  expect machine.lend(second, first, buffer) fails :exited
  expect machine.exit(first) fails :exited
}

test "many processes with many buffers each reach only their own" {
  var machine = Machine.new(1200)
  var held = List<(Process, Buffer)>()
  processes = List.filled_by(each(2, 600), _ => machine.spawn())
  for number in 0..1200 {
    process = processes[number % processes.size]
    buffer = machine.allocate(process, 2)
    machine.write(process, buffer.address, u16(number).le_bytes())
    held.push((process, buffer))
  }

  for number, (process, buffer) in held {
    expect machine.read(process, buffer) == u16(number).le_bytes()
  }
}

test "an exit lets go of everything, however much the process holds" {
  var machine = Machine.new(2000)
  capture = machine.spawn()
  recorder = machine.spawn()
  frames = List.filled_by(300, _ => machine.allocate(capture, 5000))
  method = each(Method.all)
  var held = List<Buffer>()
  for frame in frames {
    held.push(machine.lend(capture, recorder, frame, method).buffer)
    held.push(machine.allocate(recorder, 1))
  }

  machine.exit(recorder)
  expect machine.free_pages() == 2000 - 600
  for frame in frames { expect machine.write(capture, frame.address, [1]) succeeds }
  for buffer in held { expect machine.read(recorder, buffer) fails :exited }
}

// The buffer has 20 directory entries. Its mapping's id goes to the next buffer.
test "no address of a large buffer leads anywhere once it's released" {
  var machine = Machine.new(20 * 512, routes: Routes { max_ready: 0 })
  capture = machine.spawn()
  large = machine.allocate(capture, 20 * 512 * 4096)
  bytes = List.filled_by(20, slot => large.part(slot * 512 * 4096, 1))
  for byte in bytes { expect machine.read(capture, byte) == [0] }

  machine.release(capture, large)
  _ = machine.allocate(if each(true, false) { capture } else { machine.spawn() }, large.size)
  for byte in bytes { expect machine.read(capture, byte) fails :unmapped }
}

test "a recorder that exits with an 8K frame ends its loan" {
  var machine = Machine.new(40_000)
  capture = machine.spawn()
  recorder = machine.spawn()
  frame = machine.allocate(capture, 132_710_400)
  _ = machine.lend(capture, recorder, frame)
  machine.exit(recorder)
  expect machine.write(capture, frame.address, [1]) succeeds
  machine.release(capture, frame)
  expect machine.free_pages() == 40_000
}
