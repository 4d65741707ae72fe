// The plainest machine that gives the package's answers, down to its addresses and its counts of
// work. It has an entry for each page, and searches for whatever it needs. It shares no logic with
// the package, and has to stay that way.
//
// It leaves out three things that only a long run reaches, and its answers differ from there on:
// - It has no senders' shares, so a full process always drops the mapping that's been idle longest.
// - It has no limit on what it remembers of patches.
// - It never runs out of addresses, and so never goes round them.
part plain_feeds

import pagelend { Buffer, Costs, Counts, Delivery, Method, Order, Refusal, Routes, Transfer, Work }

const page = 4096
const slot = 512 * page

data Range { start: Int = 0, end: Int = 0 }

fn Range.has(self, number: Int) -> Bool { @start <= number < @end }

fn Range.size(self) -> Int { @end - @start }

fn Range.touched(self, unit: Int) -> Range {
  Range { start: @start / unit, end: @end.ceil_div(unit) }
}

fn Range.whole(self) -> Range {
  start = @start.ceil_div(page)
  Range { start, end: max(start, @end / page) }
}

type Access = closed | read_only | read_write

data Table {
  process: Int,
  base: Int,
  entries: List<Int>,
  first_entries: List<Int>? = none,  // Those that the directory led to, until a gift replaced them.
  given: Map<Int, Int> = Map(),      // The page that each entry had, if it was given away.
  access: Access = :closed,
  bytes: Range = Range {},
  foreign: Range = Range {},
  is_only_for_remaps: Bool = true,
  lender: Int? = none,
  loans: Map<Int, Range> = Map(),
  is_busy: Bool = false,
  awaited: Int? = none,  // The entry that has to name a free page, if it isn't the middle one.
  awaits_all: Bool = false,
}

fn Table.buffer(self) -> Buffer {
  Buffer { address: @base + @bytes.start, size: @bytes.size() }
}

fn Table.slots(self) -> Range {
  Range { start: @base, end: @base + @entries.size * page }.touched(slot)
}

fn Table.has_lent(self, bytes: Range) -> Bool {
  @loans.any((_, lent) => lent.start < bytes.end and bytes.start < lent.end)
}

// Counts the directory entries that would be writable if they had no loans under them.
fn Table.protected(self) -> Int {
  var count = 0
  for entry in 0..@slots().size() {
    if @has_lent(Range { start: entry * slot, end: (entry + 1) * slot }) { count += 1 }
  }

  if @access == :read_write { count } else { 0 }
}

data Patch { count: Int, lost: List<Int>, excess: Int, is_forgotten: Bool = false }

data Space {
  slots: Map<Int, Int> = Map(),
  next_slot: Int = 1,
  senders: List<Int> = [],
  ready: List<Int> = [],
  patches: List<Patch> = [],
  paused: Map<Int, Int> = Map(),  // How many more new tables a size gets before it's patched again.
}

pub type Plain {
  pub readonly work: Work = Work {},
  pub costs: Costs,
  routes: Routes,
  memory: List<u8>,
  is_free: List<Bool>,
  next_search: Int = 0,
  kept_by_givers: Int = 0,
  spaces: List<Space> = [],
  exited: Set<Int> = Set(),
  tables: List<Table> = [],
  feeds: List<Feed> = [],
}

pub fn Plain.new(pages: Size, routes: Routes) -> Plain {
  Plain {
    costs: Costs {},
    routes,
    memory: List.filled((pages + 1) * page, u8(0)),
    is_free: List.filled_by(pages + 1, number => number > 0),
  }
}

pub fn Plain.free_pages(self) -> Int { @is_free.count(is_free => is_free) }

pub fn Plain.spawn(edit self) -> Int {
  @spaces.push(Space {})
  @spaces.size - 1
}

pub fn Plain.exit(edit self, process: Int) fails Refusal {
  if not @exited.add(process) { fail :exited }
  @leave_feeds(process)
  all = Set.of(@spaces[process].slots.values())
  for id in all.filter(id => @tables[id].access != :closed) { @close(id) }
}

pub fn Plain.allocate(edit self, process: Int, size: Int) -> Buffer fails Refusal {
  if @exited.has(process) { fail :exited }
  if size <= 0 { fail :bad_size }
  if size.ceil_div(page) > @free_pages() { fail :out_of_memory }
  id = @add_zeros(process, size, :read_write)
  @tables[id].buffer()
}

fn Plain.add_zeros(edit self, process: Int, size: Int, access: Access) -> Int {
  count = size.ceil_div(page)
  id = @table_for(process, count, @find_ready(process, List.filled(count, 0), Range {}))
  @take_pages(id, Range {})
  @tables[id].bytes = Range { end: size }
  @work.zeroed_bytes += count * page
  @set_access(id, access)
  id
}

pub fn Plain.release(edit self, process: Int, buffer: Buffer) fails Refusal {
  id = @open_table_at(process, buffer.address)
  if @is_frame(id) { fail :in_a_feed }
  if buffer != @tables[id].buffer() { fail :not_a_buffer }
  @close(id)
}

// Returns the part of the buffer that's in each page.
pub fn Plain.scan(self, process: Int, buffer: Buffer) -> List<List<u8>> fails Refusal {
  if buffer.size == 0 and not @exited.has(process) { return [] }
  (id, bytes) = @locate(process, buffer)
  pieces(@tables[id].entries, bytes).map(piece => copy @memory[piece.start..piece.end])
}

pub fn Plain.write(edit self, process: Int, address: Int, contents: [u8]) fails Refusal {
  if contents.is_empty() and not @exited.has(process) { return }
  (id, bytes) = @locate(process, Buffer { address, size: contents.size })
  @check_can_change(id, bytes)
  var done = 0
  for piece in pieces(@tables[id].entries, bytes) {
    @memory[piece.start..piece.end].copy_from(contents[done..done + piece.size()])
    done += piece.size()
  }
}

pub data Request { is_gift: Bool, from: Int, to: Int, buffer: Buffer, only: Method? }

pub fn Plain.send(edit self, request: Request) -> Transfer fails Refusal {
  if @exited.has(request.to) { fail :exited }
  (source, sent) = @locate(request.from, request.buffer)
  if @is_frame(source) { fail :in_a_feed }
  all = @tables[source].bytes
  if sent.start < all.start or sent.end > all.end { fail :past_the_end }
  if request.is_gift { @check_can_change(source, sent) }
  @send_from(source, sent, request)
}

fn Plain.send_from(edit self, source: Int, sent: Range, request: Request) -> Transfer
    fails Refusal {
  touched = sent.touched(page)
  pages = copy @tables[source].entries[touched.start..touched.end]
  bytes = Range { start: sent.start % page, end: sent.start % page + sent.size() }
  method = @choose(request, pages, bytes)
  shared = shared_by(method, bytes)

  before = @work
  target = @table_for(request.to, pages.size, @find_ready(request.to, pages, shared))
  if @spaces[request.to].senders.last_items(@routes.history).has(request.from) {
    for id in [source, target] { @tables[id].is_busy = true }
  }

  @spaces[request.to].senders.push(request.from)
  @fill(target, pages, bytes, shared)
  if method == :remapping { @work.remaps += 1 }
  if request.is_gift {
    @take_away(source, sent, method)
  } else {
    @change_loans(source, (edit loans) => { loans[target] = sent })
    @tables[target].lender = source
    @tables[target].foreign = shared
  }

  @set_access(target, if request.is_gift { :read_write } else { :read_only })
  Transfer { buffer: @tables[target].buffer(), method, work: @work.since(before) }
}

fn shared_by(method: Method, bytes: Range) -> Range {
  if method == :remapping { bytes.whole() } else { Range {} }
}

fn Plain.choose(self, request: Request, pages: [Int], bytes: Range) -> Method fails Refusal {
  if request.only == :remapping and bytes.whole().size() == 0 { fail :no_whole_page }
  permitted = Method.all.filter(method => {
    shared = shared_by(method, bytes).size()
    (request.only is none or request.only == method)
      and (method == :copying or shared > 0)
      and pages.size - shared <= @free_pages()
  })

  permitted.min_by(method => {
    shared = shared_by(method, bytes)
    var edits = pages.size
    if @find_ready(request.to, pages, shared) is some(id) {
      for index, entry in @tables[id].entries {
        edits -= Int(if shared.has(index) { entry == pages[index] } else { @is_free[entry] })
      }
    }

    price = (bytes.size() - shared.size() * page) * @costs.copied_byte + edits * @costs.page_edit
    (if method == :remapping { price + @costs.remap } else { price }, method == :copying)
  }) else fail :out_of_memory
}

fn Plain.fill(edit self, id: Int, pages: [Int], bytes: Range, shared: Range) {
  for index in shared.start..shared.end {
    if @tables[id].entries[index] != pages[index] { @work.page_edits += 1 }
    @tables[id].entries[index] = pages[index]
  }

  @take_pages(id, shared)
  @tables[id].bytes = bytes
  targets = pieces(@tables[id].entries, bytes)
  for index, piece in pieces(pages, bytes) {
    if shared.has(index) { continue }
    @memory.copy_items(piece.start, targets[index].start, piece.size())
    @work.copied_bytes += piece.size()
    @work.zeroed_bytes += page - piece.size()
  }
}

fn Plain.take_away(edit self, id: Int, sent: Range, method: Method) {
  if sent == @tables[id].bytes {
    @tables[id].foreign = shared_by(method, sent)
    return @close(id)
  }

  edit giver = @tables[id]
  lost = sent.whole()
  kept = giver.entries.count(entry => entry != 0) - lost.size()
  if kept < lost.size() {
    if giver.first_entries is none { giver.first_entries = copy giver.entries }
    @work.directory_edits += giver.slots().size()
  }

  if lost.size() * 3 >= giver.entries.size { giver.awaited = (lost.start + lost.end) / 2 }
  @kept_by_givers += kept
  @work.page_edits += min(kept, lost.size())
  for index in lost.start..lost.end {
    if method == :copying { @is_free[giver.entries[index]] = true }
    giver.given[index] = replace(edit giver.entries[index], 0)
  }
}

// Returns where some bytes of a table are in physical memory, page by page.
fn pieces(entries: [Int], bytes: Range) -> List<Range> {
  first = bytes.start / page
  List.filled_by(bytes.touched(page).size(), number => {
    index = first + number
    shift = (entries[index] - index) * page
    Range {
      start: max(bytes.start, index * page) + shift,
      end: min(bytes.end, (index + 1) * page) + shift,
    }
  })
}

fn Plain.open_table_at(self, process: Int, address: Int) -> Int fails Refusal {
  if @exited.has(process) { fail :exited }
  id = @spaces[process].slots.get(address.floor_div(slot)) else fail :unmapped
  if @tables[id].access == :closed { fail :unmapped }
  id
}

fn Plain.locate(self, process: Int, buffer: Buffer) -> (Int, Range) fails Refusal {
  id = @open_table_at(process, buffer.address)
  if buffer.size <= 0 { fail :bad_size }
  start = buffer.address - @tables[id].base
  if buffer.size > @tables[id].entries.size * page - start { fail :unmapped }
  bytes = Range { start, end: start + buffer.size }
  touched = bytes.touched(page)
  if @tables[id].entries[touched.start..touched.end].has(0) { fail :unmapped }
  (id, bytes)
}

fn Plain.check_can_change(self, id: Int, bytes: Range) fails Refusal {
  if @tables[id].lender is not none { fail :borrowed }
  if @is_frame(id) and not @feeds.any(feed => feed.claimed == id) { fail :not_claimed }
  if @tables[id].has_lent(bytes) { fail :lent }
}

fn Plain.find_ready(self, process: Int, pages: [Int], shared: Range) -> Int? {
  @spaces[process].ready.last_where(id => {
    entries = @tables[id].entries
    entries.size == pages.size
      and if shared.size() > 0 {
        middle = (shared.start + shared.end) / 2
        @tables[id].bytes.whole() == shared and entries[middle] == pages[middle]
      } else {
        not @tables[id].is_only_for_remaps
          and @is_free[entries[@tables[id].awaited else (pages.size / 2)]]
          and (not @tables[id].awaits_all or entries.all(entry => @is_free[entry]))
      }
  })
}

fn Plain.table_for(edit self, process: Int, count: Int, ready: Int?) -> Int {
  edit space = @spaces[process]
  if ready is some(id) {
    space.ready.retain(other => other != id)
    @tables[id].awaited = none
    return id
  }

  added = Table { process, base: space.next_slot * slot, entries: List.filled(count, 0) }
  for number in added.slots().start..added.slots().end { space.slots[number] = @tables.size }
  space.next_slot = added.slots().end + 1
  @tables.push(added)
  @tables.size - 1
}

// Gives a page of zeros to each entry that isn't shared.
fn Plain.take_pages(edit self, id: Int, shared: Range) {
  if shared.size() == 0 { @tables[id].is_only_for_remaps = false }
  edit entries = @tables[id].entries
  lost = entries.filter(entry => not @is_free[entry])
  for index in 0..entries.size {
    if shared.has(index) { continue }
    if @is_free[entries[index]] { @is_free[entries[index]] = false } else { entries[index] = 0 }
  }

  for index in 0..entries.size {
    if entries[index] == 0 {
      while not @is_free[@next_search % @is_free.size] { @next_search += 1 }
      entries[index] = @next_search % @is_free.size
      @is_free[entries[index]] = false
      @next_search += 1
      @work.page_edits += 1
    }

    if not shared.has(index) { @memory.chunk(entries[index], page).fill(0) }
  }

  if shared.size() == 0 and not lost.is_empty() { @note_loss(id, lost) }
}

fn Plain.note_loss(edit self, id: Int, take lost: List<Int>) {
  (count, free) = (@tables[id].entries.size, @free_pages())
  edit space = @spaces[@tables[id].process]
  is_new = lost.has(0)
  if is_new {
    if edit space.paused.get(count) is some(left) { left -= 1 }
    return space.paused.retain((_, left) => left > 0)
  }

  patch = Patch { count, lost, excess: @work.page_edits - 2 * @kept_by_givers }
  series = space.patches.filter(other => other.is_like(patch))
  first =
    space.patches.find_where(other => other.is_like(patch)) else return space.patches.push(patch)
  lap = space.patches[first..].sum(other => other.count)
  if lap / count * (count - patch.lost.size) > free {
    space.forget_like(patch)
    return space.patches.push(patch)
  }

  space.patches.push(patch)
  if series[0].lost.all(entry => @is_free[entry])
      and 8 * (series.size + 1) >= min(64, space.patches.size - first)
      and (2 * lap <= free or patch.excess > series[series.size - 1].excess) {
    space.paused.get_or_insert(count, 0) += 2 * (series.size + 1)
    space.forget_like(patch)
  }
}

fn Space.forget_like(edit self, patch: Patch) {
  for edit other in @patches {
    if other.is_like(patch) { other.is_forgotten = true }
  }
}

fn Patch.is_like(self, other: Patch) -> Bool {
  not @is_forgotten and @count == other.count and @lost.size == other.lost.size
}

fn Plain.set_access(edit self, id: Int, access: Access) {
  @tables[id].access = access
  @work.directory_edits += @tables[id].slots().size()
}

fn Plain.change_loans(edit self, id: Int, change: fn(edit Map<Int, Range>)) {
  before = @tables[id].protected()
  change(edit @tables[id].loans)
  @work.directory_edits += (@tables[id].protected() - before).abs()
}

fn Plain.close(edit self, id: Int) {
  @set_access(id, :closed)
  var current = id
  loop { current = @retire_if_idle(current) else return }
}

// Returns the lender, if that ends a loan.
fn Plain.retire_if_idle(edit self, id: Int) -> Int? {
  if @is_waiting(id) { return none }
  edit held = @tables[id]
  if held.access != :closed or not held.loans.is_empty() { return none }
  for edit feed in @feeds {
    for edit member in feed.members { member.loans.retain(other => other != id) }
  }

  for index, entry in held.entries {
    if entry != 0 and not held.foreign.has(index) { @is_free[entry] = true }
  }

  held.foreign = Range {}
  lender = held.lender.take()
  edit space = @spaces[held.process]
  var dropped: Int? = id
  if held.is_busy and @routes.max_ready > 0 and not @exited.has(held.process) {
    if held.first_entries.take() is some(first) { held.entries = first }
    for (index, entry) in replace(edit held.given, Map()).into_list() {
      if replace(edit held.entries[index], entry) != entry { @work.page_edits += 1 }
    }

    held.awaits_all = space.paused.has(held.entries.size)
    space.ready.push(id)
    dropped = if space.ready.size > @routes.max_ready { space.ready.remove(0) } else { none }
  }

  if dropped is some(gone) {
    for number in @tables[gone].slots().start..@tables[gone].slots().end {
      space.slots.swap_remove(number)
    }
  }

  @change_loans(try lender, (edit loans) => { loans.swap_remove(id) })
  lender
}
