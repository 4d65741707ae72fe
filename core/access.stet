// Reads and writes memory through a buffer's page entries. The bytes are counted from the first
// entry's page, and the caller has checked that they're mapped.
part proofs/access

import ./entries { Entries }
import ./memory { Memory, no_page }
import ./span { Span, page_size }
import ./store { chunk_bytes, overwritten, parallel_bytes }

pub fn write(entries: Entries, bytes: Span, contents: [u8], edit memory: Memory) {
  require bytes.size() == contents.size, contents.size > 0
  spec pages = bytes.touched(page_size)
  proved require entries.are_mapped(bytes.touched(page_size).start, bytes.touched(page_size).end)
  claim has_written(entries, pages.start, pages.end, bytes, contents, old memory, memory)

  if is_in_one_page(bytes) {
    return memory.write(entries.page(bytes.start / page_size), bytes.start % page_size, contents)
  }

  spec var done = pages.start
  entries.each_run(bytes.touched(page_size), (run, page) => {
    prove run.start == done
      and entries.at(done) == page
      and page != no_page
      and run.end <= pages.end
    spec before = memory
    part = stretch(bytes, run)
    at = part.start - bytes.start
    memory.write_run(page, part.start % page_size, contents[at..at + part.size()])
    proof wrote_more(
      entries,
      pages.start,
      done,
      run.end,
      page,
      bytes,
      contents,
      old memory,
      before,
      memory,
    )
    spec done = run.end
  })
}

// Whether the entries from start up to end have had their part of a write, and no other page has
// changed.
pub spec fn has_written(
  entries: Entries,
  start: Int,
  end: Int,
  bytes: Span,
  contents: [u8],
  earlier: Memory,
  now: Memory,
) -> Bool {
  now.has_same_pages(earlier)
    and every page: Int {
      now.keeps(earlier, page) or any entry in start..end { entries.at(entry) == page }
    }
    and if entries.are_distinct(bytes.touched(page_size)) {
      every entry in start..end, at in 0..page_size {
        page = entries.at(entry)
        now.byte(page, at)
          == overwritten(earlier.byte(page, at), entry * page_size + at, bytes.start, contents)
      }
    }
}

pub fn read(entries: Entries, bytes: Span, memory: Memory) -> List<u8> {
  require bytes.size() > 0
  spec pages = bytes.touched(page_size)
  proved require entries.are_mapped(bytes.touched(page_size).start, bytes.touched(page_size).end)
  claim result.size == bytes.size()
    and every at, byte in result { byte == entries.byte(memory, bytes.start + at) }

  if is_in_one_page(bytes) { return copy in_one_page(entries, bytes, memory) }
  if bytes.size() >= parallel_bytes { return read_in_parallel(entries, bytes, memory) }
  var contents = List<u8>()
  contents.reserve_exact(bytes.size())
  spec var done = pages.start
  entries.each_run(bytes.touched(page_size), (run, page) => {
    invariant pages.start <= done
      and contents.size == (done * page_size - bytes.start).clamp(0, bytes.size())
    invariant every at, byte in contents { byte == entries.byte(memory, bytes.start + at) }

    prove run.start == done
      and entries.at(done) == page
      and page != no_page
      and run.end <= pages.end
    prove every entry in done..run.end { entries.at(entry) == page + entry - done }
    part = stretch(bytes, run)
    memory.append_run(page, part.start % page_size, part.size(), edit contents)
    spec done = run.end
  })

  contents
}

fn read_in_parallel(entries: Entries, bytes: Span, memory: Memory) -> List<u8> {
  proved require entries.are_mapped(bytes.touched(page_size).start, bytes.touched(page_size).end)
  claim result.size == bytes.size()
    and every at, byte in result { byte == entries.byte(memory, bytes.start + at) }

  var contents = List.filled(bytes.size(), u8(0))
  contents.parallel_chunks(chunk_bytes, (at, edit chunk) => {
    read_into(edit chunk, entries, bytes.start + at, memory)
  })

  contents
}

fn read_into(edit contents: [u8], entries: Entries, start: Size, memory: Memory) {
  spec is_mapped =
    entries.are_mapped(start / page_size, (start + contents.size + page_size - 1) / page_size)
  claim if is_mapped {
    every at, byte in contents { byte == entries.byte(memory, start + at) }
  }

  bytes = Span { start, end: start + contents.size }
  spec pages = bytes.touched(page_size)
  spec var done = pages.start
  entries.each_run(bytes.touched(page_size), (run, page) => {
    invariant pages.start <= done
    invariant if is_mapped {
      every at in 0..min(done * page_size - start, contents.size) {
        contents[at] == entries.byte(memory, start + at)
      }
    }

    prove run.start == done and entries.at(done) == page and run.end <= pages.end
    prove if is_mapped {
      every entry in done..run.end { entries.at(entry) == page + entry - done }
    }

    part = stretch(bytes, run)
    memory.copy_run(
      page,
      part.start % page_size,
      edit contents[part.start - start..part.end - start],
    )
    spec done = run.end
  })
}

// Calls visit with the bytes in each page, in order, and with how many came before them.
pub fn scan<E>(entries: Entries, bytes: Span, memory: Memory, visit: fn(Int, [u8]) fails E)
    fails E {
  if is_in_one_page(bytes) { return visit(0, in_one_page(entries, bytes, memory)) }
  spec pages = bytes.touched(page_size)
  spec var done = pages.start
  var shown = 0
  entries.each_run(bytes.touched(page_size), (run, first) => {
    invariant pages.start <= done
      and shown == (done * page_size - bytes.start).clamp(0, bytes.size())

    for entry in run.start..run.end {
      invariant shown == (entry * page_size - bytes.start).clamp(0, bytes.size())

      page = first + (entry - run.start)
      piece = bytes.in_page(entry)
      visit(shown, memory.contents(page)[piece.start..piece.end])
      shown += piece.size()
    }

    spec done = run.end
  })
}

// What a scan shows, put together, is just what a read returns. Nothing has to run this.
fn scanned(entries: Entries, bytes: Span, memory: Memory) -> List<u8> {
  proved require bytes.size() > 0
    and entries.are_mapped(bytes.touched(page_size).start, bytes.touched(page_size).end)
  claim result.size == bytes.size()
    and every at, byte in result { byte == entries.byte(memory, bytes.start + at) }

  var contents = List<u8>()
  scan(entries, bytes, memory, (shown, piece) => {
    invariant contents.size == shown

    contents.extend(piece)
  })

  contents
}

fn is_in_one_page(bytes: Span) -> Bool { bytes.start % page_size + bytes.size() <= page_size }

fn in_one_page(entries: Entries, bytes: Span, memory: Memory) -> [u8] {
  memory.contents(entries.page(bytes.start / page_size))[bytes.start % page_size..][..bytes.size()]
}

// Returns the part of some bytes that's in a run of entries.
fn stretch(bytes: Span, run: Span) -> Span {
  Span { start: max(bytes.start, run.start * page_size), end: min(bytes.end, run.end * page_size) }
}
