// Reads and writes memory through a buffer's page entries. The bytes are counted from the first
// entry's page, and the caller has checked that they're mapped.
import ./entries { Entries }
import ./memory { Memory, Page }
import ./span { Span, page_size }
import ./store { chunk_bytes, parallel_bytes }

pub fn write(entries: Entries, bytes: Span, contents: [u8], edit memory: Memory) {
  if is_in_one_page(bytes) {
    return memory.write(entries.page(bytes.start / page_size), bytes.start % page_size, contents)
  }

  each_stretch(entries, bytes, (page, part) => {
    at = part.start - bytes.start
    memory.write_run(page, part.start % page_size, contents[at..at + part.size()])
  })
}

pub fn read(entries: Entries, bytes: Span, memory: Memory) -> List<u8> {
  if is_in_one_page(bytes) { return copy in_one_page(entries, bytes, memory) }
  if bytes.size() >= parallel_bytes { return read_in_parallel(entries, bytes, memory) }
  var contents = List<u8>()
  contents.reserve_exact(bytes.size())
  each_stretch(entries, bytes, (page, part) => {
    memory.read_run(page, part.start % page_size, part.size(), piece => contents.extend(piece))
  })

  contents
}

fn read_in_parallel(entries: Entries, bytes: Span, memory: Memory) -> List<u8> {
  var contents = List.filled(bytes.size(), u8(0))
  contents.parallel_chunks(chunk_bytes, (at, edit chunk) => {
    read_into(edit chunk, entries, bytes.start + at, memory)
  })

  contents
}

fn read_into(edit contents: [u8], entries: Entries, start: Size, memory: Memory) {
  var done = 0
  each_stretch(entries, Span { start, end: start + contents.size }, (page, part) => {
    memory.read_run(page, part.start % page_size, part.size(), piece => {
      contents[done..done + piece.size].copy_from(piece)
      done += piece.size
    })
  })
}

// Calls visit with the bytes in each page, in order.
pub fn scan<E>(entries: Entries, bytes: Span, memory: Memory, visit: fn([u8]) fails E) fails E {
  if is_in_one_page(bytes) { return visit(in_one_page(entries, bytes, memory)) }
  entries.each_run(bytes.touched(page_size), (run, first) => {
    for entry in run.start..run.end {
      page = first + (entry - run.start)
      piece = bytes.in_page(entry)
      visit(memory.contents(page)[piece.start..piece.end])
    }
  })
}

fn is_in_one_page(bytes: Span) -> Bool { bytes.start % page_size + bytes.size() <= page_size }

fn in_one_page(entries: Entries, bytes: Span, memory: Memory) -> [u8] {
  memory.contents(entries.page(bytes.start / page_size))[bytes.start % page_size..][..bytes.size()]
}

// Calls visit with each part of the bytes that's in consecutive pages, and the first of those.
inline fn each_stretch(entries: Entries, bytes: Span, visit: fn(Page, Span)) {
  entries.each_run(bytes.touched(page_size), (run, page) => {
    start = max(bytes.start, run.start * page_size)
    visit(page, Span { start, end: min(bytes.end, run.end * page_size) })
  })
}
