import pagelend { Buffer, Machine, Process }
import random
import ./helpers { filled, lend_and_return, pattern, with_margins, zeros }

// With the default costs, the first is copied and the second is remapped.
const sizes = [5000, 50_000]

test "a borrower sees the frame, and only zeros around it" {
  var machine = Machine.new(64)
  capture = machine.spawn()
  preview = machine.spawn()

  // Every free page holds an old secret.
  machine.release(capture, filled(edit machine, capture, 64 * 4096))

  offset = each(0, 1, 4095, 4096)
  size = each(1, 4095, 4096, 4097, 49_152, 50_000)
  frame = filled(edit machine, capture, 60_000).part(offset, size)
  seen = machine.lend(capture, preview, frame).buffer
  pages = with_margins(seen)
  before = offset % 4096
  expect machine.read(preview, pages)
    == zeros(before) + pattern(size, offset) + zeros(pages.size - before - size)
  expect machine.read(preview, Buffer { address: pages.address - 1, size: 1 }) fails :unmapped
  expect machine.read(preview, Buffer { ..pages, size: pages.size + 1 }) fails :unmapped
}

test "a frame is frozen until its last borrower returns it or exits" {
  var machine = Machine.new(64)
  capture = machine.spawn()
  preview = machine.spawn()
  recorder = machine.spawn()
  frame = filled(edit machine, capture, each(sizes))
  shown = machine.lend(capture, preview, frame).buffer
  recorded = machine.lend(capture, recorder, frame).buffer
  expect machine.write(preview, shown.address, [0]) fails :borrowed

  machine.release(preview, shown)
  expect machine.read(preview, shown) fails :unmapped
  expect machine.write(capture, frame.address, [0]) fails :lent

  if each(true, false) { machine.exit(recorder) } else { machine.release(recorder, recorded) }
  expect machine.write(capture, frame.address, [0]) succeeds
}

test "each frame of a packed ring is frozen while any of its loans is out" {
  var machine = Machine.new(400)
  capture = machine.spawn()
  borrowers = [machine.spawn(), machine.spawn()]
  size = each(sizes)
  pool = machine.allocate(capture, 64 + 8 * size)
  frames = List.filled_by(8, slot => pool.part(64 + slot * size, size))
  var loans = List<(Process, Buffer, Buffer)>()
  for frame in frames {
    for borrower in borrowers {
      loans.push((borrower, machine.lend(capture, borrower, frame).buffer, frame))
    }
  }

  // The loans come back oldest first, newest first, or out of order.
  stride = each(0, -1, 5)
  while not loans.is_empty() {
    (borrower, seen, _) = loans.remove(stride.floor_mod(loans.size))
    machine.release(borrower, seen)
    for frame in frames {
      if loans.any(((_, _, lent)) => lent == frame) {
        expect machine.write(capture, frame.address, [1]) fails :lent
        expect machine.write(capture, frame.address + size - 1, [1]) fails :lent
        expect machine.give(capture, borrower, frame) fails :lent
      } else {
        expect machine.write(capture, frame.address, pattern(size, 0)) succeeds
      }
    }

    for (holder, shown, _) in loans { expect machine.read(holder, shown) == zeros(size) }
  }
}

// The pool has three directory entries, and the loans' ends fall on and beside their boundaries.
test "a byte can be written just when none of a pool's many loans has it" (seed: u64) {
  var machine = Machine.new(2000), rng = random.new(seed)
  capture = machine.spawn()
  preview = machine.spawn()
  pool = machine.allocate(capture, 3 * 512 * 4096)
  edges = List.filled_by(25, n => n * 64 * 4096).flat_map(at => List.filled_by(3, n => at + n - 1))
  offsets = edges[1..edges.size - 1]
  var loans = List<(Buffer, Buffer)>()
  for step in 0..100 {
    if not loans.is_empty() and rng.below(100) < step {
      machine.release(preview, loans.remove(rng.below(loans.size)).0)
    } else {
      first = rng.below(offsets.size - 1)
      end = offsets[min(first + 1 + rng.below(4), offsets.size - 1)]
      part = pool.part(offsets[first], end - offsets[first])
      loans.push((machine.lend(capture, preview, part).buffer, part))
    }

    for offset in offsets[..offsets.size - 1] {
      address = pool.address + offset
      if loans.any(((_, lent)) => lent.address <= address < lent.address + lent.size) {
        expect machine.write(capture, address, [1]) fails :lent
      } else {
        expect machine.write(capture, address, [1]) succeeds
      }
    }
  }
}

test "the bytes next to a lent frame can still be written" {
  var machine = Machine.new(64)
  capture = machine.spawn()
  frame = filled(edit machine, capture, 60_000).part(100, each(sizes))
  _ = machine.lend(capture, machine.spawn(), frame)
  end = frame.address + frame.size
  expect machine.write(capture, frame.address - 1, [0]) succeeds
  expect machine.write(capture, end, [0]) succeeds
  expect machine.write(capture, frame.address - 1, [0, 0]) fails :lent
  expect machine.write(capture, end - 1, [0, 0]) fails :lent
  expect machine.read(capture, frame) == pattern(frame.size, 100)
}

test "a loan that crosses directory entries is frozen at both ends" {
  var machine = Machine.new(2200)
  capture = machine.spawn()
  preview = machine.spawn()
  pool = machine.allocate(capture, 1100 * 4096)
  first = machine.lend(capture, preview, pool.part(0, 512 * 4096 + 1)).buffer
  second = pool.part(512 * 4096 + 1, 512 * 4096)
  _ = machine.lend(capture, preview, second)
  expect machine.write(capture, second.address - 1, [0]) fails :lent

  machine.release(preview, first)
  expect machine.write(capture, second.address - 1, [0]) succeeds
  expect machine.write(capture, second.address, [0]) fails :lent
  expect machine.write(capture, second.address + second.size - 1, [0]) fails :lent
}

test "a frame outlives a lender that frees it or exits" {
  var machine = Machine.new(32)
  capture = machine.spawn()
  preview = machine.spawn()
  frame = filled(edit machine, capture, each(sizes))
  seen = machine.lend(capture, preview, frame).buffer
  if each(true, false) { machine.exit(capture) } else { machine.release(capture, frame) }

  _ = machine.allocate(preview, machine.free_pages() * 4096)
  expect machine.read(preview, seen) == pattern(frame.size, 0)
  machine.exit(preview)
  expect machine.free_pages() == 32
}

test "a frame that's lent onward stays frozen until the end of the chain" {
  var machine = Machine.new(64)
  capture = machine.spawn()
  preview = machine.spawn()
  recorder = machine.spawn()
  frame = filled(edit machine, capture, each(sizes))
  shown = machine.lend(capture, preview, frame).buffer
  recorded = machine.lend(preview, recorder, shown).buffer
  machine.exit(preview)
  expect machine.write(capture, frame.address, [0]) fails :lent
  expect machine.read(recorder, recorded) == pattern(frame.size, 0)

  machine.release(recorder, recorded)
  expect machine.write(capture, frame.address, [0]) succeeds
}

test "a loan that's refused freezes nothing" {
  var machine = Machine.new(1)
  capture = machine.spawn()
  preview = machine.spawn()
  frame = machine.allocate(capture, 100)
  expect machine.lend(capture, preview, frame) fails :out_of_memory
  expect machine.lend(capture, preview, frame.part(0, 0)) fails :bad_size
  expect machine.lend(capture, preview, Buffer { ..frame, size: 101 }) fails :past_the_end
  expect machine.lend(preview, capture, frame) fails :unmapped
  machine.exit(preview)
  expect machine.lend(capture, preview, frame) fails :exited
  expect machine.write(capture, frame.address, [0]) succeeds
}

test "a second release ends a later loan that has the same address" {
  var machine = Machine.new(65_536)
  (capture, preview) = (machine.spawn(), machine.spawn())
  frame = machine.allocate(capture, 6_220_800)
  returned = List.filled_by(3, _ => lend_and_return(edit machine, capture, preview, frame).buffer)
  fourth = machine.lend(capture, preview, frame).buffer
  expect fourth == returned[2]
  expect machine.write(capture, frame.address, [1]) fails :lent

  machine.release(preview, returned[2])
  expect machine.read(preview, fourth) fails :unmapped
  expect machine.write(capture, frame.address, [1]) succeeds
}

test "a loan of a header keeps all of a released frame's pages, and a gift of it doesn't" {
  var machine = Machine.new(65_536)
  (capture, preview) = (machine.spawn(), machine.spawn())
  frame = machine.allocate(capture, 6_220_800)
  (is_gift, free_pages) = each((false, 64_016), (true, 65_535))
  header = if is_gift {
    machine.give(capture, preview, frame.part(0, 64))
  } else {
    machine.lend(capture, preview, frame.part(0, 64))
  }

  machine.release(capture, frame)
  expect machine.free_pages() == free_pages
  machine.release(preview, header.buffer)
  expect machine.free_pages() == 65_536
}
