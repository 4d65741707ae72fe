// Passes large frames between simulated processes by remapping their pages, and copies only where
// that's cheaper or a page is partial.
//
// A Machine has physical memory, and processes that each have an address space. A call that's
// refused changes nothing.

pub module

part feeds, laws, routes, transfers

import ./core/access
import ./core/choice { Choice, remapped_pages }
import ./core/costs
import ./core/entries { Entries, all_are_counted, new_edits_all }
import ./core/loans { Loan, Loans }
import ./core/mapping { Depth, Mapping, MappingId, loans_fault }
import ./core/memory { Memory, Page, no_page }
import ./core/page_table { Access, directory_entry_bytes, pages_per_directory_entry }
import ./core/ready { Ready, Seat, View }
import ./core/rings { FeedId, Hold, Place, Rings, waiting_frame_is_kept }
import ./core/sharing {
  adds_no_stray, all_are_needed, changes_just, changes_nothing, frames_are_frozen,
  frames_are_linked, is_private, is_stray, is_unowned, loans_are_linked, loans_last,
  nothing_is_lost, only_changes, only_closes, only_adds, only_changes_roles, only_closes_own,
  only_lets_go, only_recycles, only_retires, pages_are_owned_once,
}
import ./core/sleepers { Sleepers }
import ./core/space { SpaceId }
import ./core/spaces { Spaces }
import ./core/span { Span }
import ./core/subscription

pub type Count = costs.Count

pub const page_size = span.page_size

pub type Costs = costs.Costs
pub type Method = choice.Method
pub type Routes = space.Routes
pub type Work = costs.Work
pub type PageCount = memory.PageCount

// Names a process of the machine that spawned it. It's never used again for another.
pub type Process { id: SpaceId }

Process is Equal

// A run of bytes at an ordinary address in some process.
pub data Buffer { address: Int, size: Int }

// Returns the bytes of a buffer that start at an offset.
pub fn Buffer.part(self, offset: Int, size: Int) -> Buffer {
  require 0 <= offset <= @size, 0 <= size <= @size - offset

  Buffer { address: @address + offset, size }
}

pub table Refusal    | reason: Str {
  exited             | "the process has exited"
  bad_size           | "the size is zero or negative"
  out_of_memory      | "the machine has too few free pages"
  unmapped           | "the process has nothing at some of those addresses"
  not_a_buffer       | "that isn't a whole buffer that the process holds"
  past_the_end       | "some of those bytes are outside the process's buffer"
  borrowed           | "the process has only borrowed those bytes"
  lent               | "some of those bytes are on loan"
  no_whole_page      | "there is no whole page to remap"
  too_few_frames     | "a feed needs two or more frames"
  closed             | "the feed is closed"
  not_the_producer   | "the process isn't the feed's producer"
  not_claimed        | "the producer hasn't claimed that frame"
  in_a_feed          | "those bytes are part of a feed's frame"
  bad_limit          | "a subscriber's limit has to be at least one"
  no_room            | "the feed has too little room for that limit"
  already_subscribed | "the process is already subscribed to the feed"
  not_subscribed     | "the process isn't subscribed to the feed"
}

Refusal is Shown {
  fn text(self) -> Text { @reason }
}

pub type Machine {
  pub readonly work: Work = Work {},  // Everything that the machine has done so far.
  pub costs: Costs,                   // This may be changed at any time.
  routes: Routes,
  allowed_edits: i128 = 0,  // Two for each page that the giver of a part has kept.
  memory: Memory,
  spaces: Spaces = Spaces(),
  sleepers: Sleepers = Sleepers(),
  crowded: Set<SpaceId> = Set(),  // The processes that count their senders' shares.
  rings: Rings = Rings(),
  // One that was removed stays here, closed, until its id is used again.
  mappings: List<Mapping> = [],
  vacant_ids: List<MappingId> = [],
  // The mapping that an address was in lately, by a hash. It's only a guess, and is always checked.
  guesses: List<MappingId> = List.filled(guess_count, 0),
}
  // These hold between any two calls. core/sharing.stet says what each means.
  claim every held in @mappings { held.is_sound() }
  claim pages_are_owned_once(@mappings, @memory)
  claim loans_are_linked(@mappings)
  claim frames_are_linked(@mappings, @rings)
  // Only a running process has a buffer open, and its address space lists them all.
  claim every id, held in @mappings {
    if held.is_open() { @spaces.leads_to(held.owner, held.table.slots.start, id) }
  }
  // No call changes a frame that's on loan, as either its lender or its borrower sees it, or a
  // feed's frame that isn't claimed.
  claim every pub method {
    frames_are_frozen(@mappings, @memory, old @mappings, old @memory)
  }
  claim every pub method { loans_last(@mappings, old @mappings) }
  // Serial numbers only go up, so a new process is never taken for an earlier one.
  claim every pub method { @spaces.next_serial >= old @spaces.next_serial }
  // No call loses track of a page, and a new machine has lost none.
  claim every pub method {
    if nothing_is_lost(old @mappings, old @memory) { nothing_is_lost(@mappings, @memory) }
  }

const guess_count = 512

fn guess_for(process: SpaceId, slot: Int) -> Size {
  Int((u64.wrap(process.serial) *% 157 +% u64.wrap(slot)) % guess_count)
}

// Returns the number of the directory entry that an address comes under.
fn slot_of(address: Int) -> Int { address.floor_div(directory_entry_bytes) }

pub fn Machine.new(
  pages: PageCount,
  costs: Costs = Costs {},
  routes: Routes = Routes {},
) -> Machine {
  claim nothing_is_lost(result.mappings, result.memory) and result.free_pages() == pages

  Machine { costs, routes, memory: Memory.new(pages) }
}

pub fn Machine.free_pages(self) -> Size { @memory.free_pages }

// Starts a process, whose address space is empty.
pub fn Machine.spawn(edit self) -> Process {
  claim identical(self, Machine { ..old self, spaces: @spaces })
  claim old @spaces.next_serial <= result.id.serial < @spaces.next_serial

  Process { id: @spaces.add() }
}

// Ends a process. That ends its feeds and subscriptions, and releases every buffer that it holds.
pub fn Machine.exit(edit self, process: Process) fails Refusal {
  claim if fails { identical(self, old self) }
  claim changes_nothing(@mappings, @memory, old @mappings, old @memory)
  claim every id, before in old @mappings {
    if before.is_open() and before.owner.serial != process.id.serial { @mappings[id].is_open() }
  }

  // The process holds nothing afterward. So its loans have ended, unless it lent them onward.
  claim succeeds == (old @spaces).has(process.id) and not @spaces.has(process.id)
  claim if succeeds {
    every held in @mappings { held.owner != process.id or not held.is_open() }
  }

  claim if succeeds {
    every feed: FeedId { not @rings.involves(feed, process.id.serial) }
  }

  if not @spaces.has(process.id) { fail :exited }
  @spaces.at(process.id).is_exiting = true
  @leave_feeds(process)
  listed = @spaces.at(process.id).mappings()
  for id in listed {
    invariant only_lets_go(@mappings, @memory, old @mappings, old @memory)
    invariant every other, held in @mappings {
      if held.is_open() and held.owner == process.id { _rest.has(other) }
    }

    if @mappings[id].is_open() { @close(process, id) }
  }

  exited = @spaces.remove(process.id)
  @close_routes(process.id, take exited.ready)
}

// Gives a process a buffer of zeros, which starts at the start of a page.
pub fn Machine.allocate(edit self, process: Process, size: Int) -> Buffer fails Refusal {
  claim if fails { identical(self, old self) }
  claim changes_nothing(@mappings, @memory, old @mappings, old @memory)
    and only_closes(@mappings, old @mappings, none)

  // The buffer's pages are all zeros, whoever had them before.
  claim if succeeds {
    @holds(process, result)
      and result.size == size
      and @mappings[@guess_at(process, result)].is_zeros(@memory)
  }

  if not @spaces.has(process.id) { fail :exited }
  if size <= 0 { fail :bad_size }
  if pages_for(size) > @memory.free_pages { fail :out_of_memory }
  @open(process, @add_zeros(process, size), :read_write)
}

fn pages_for(size: Int) -> Int { (size - 1) / page_size + 1 }

// Puts a mapping to use with new pages, and leaves it closed.
inline fn Machine.add_zeros(edit self, process: Process, size: Size) -> MappingId {
  proved require size > 0
  claim only_recycles(@mappings, old @mappings, result)
  claim changes_nothing(@mappings, @memory, old @mappings, old @memory)
  claim adds_no_stray(@mappings, @memory, old @mappings, old @memory)
  claim if all_are_needed(old @mappings, none) { all_are_needed(@mappings, result) }
  claim @mappings[result].is_in_use
    and @mappings[result].owner.serial == process.id.serial
    and @mappings[result].lender is none
    and not @mappings[result].is_frame()
    and @mappings[result].bytes == Span { start: 0, end: size }
    and @mappings[result].is_zeros(@memory)

  page_count = pages_for(size)

  // Nothing has to be cleared here.
  proof memory.free_pages_are_zeros(@memory)
  id = @mapping_with_new_pages(process, page_count)
  edit held = @mappings[id]
  held.is_in_use = true
  held.sender = none
  held.bytes = Span { start: 0, end: size }
  proof all_are_counted(held.table.entries, page_count)
  @work.zeroed_bytes += page_count * page_size
  id
}

// Returns a borrowed buffer, or frees one that the process owns. If any of it is on loan, the
// borrowers can go on reading it, and its memory is freed when the last of them has finished.
pub fn Machine.release(edit self, process: Process, buffer: Buffer) fails Refusal {
  claim if fails { identical(self, old self) }
  claim changes_nothing(@mappings, @memory, old @mappings, old @memory)
  claim if succeeds {
    (old self).open_mapping_at(process, buffer.address) returns id
      and not (old @mappings)[id].is_frame()
      and not @mappings[id].is_open()
      and only_closes(@mappings, old @mappings, id)
  }

  id = @open_mapping_at(process, buffer.address)
  if @mappings[id].is_frame() { fail :in_a_feed }
  if buffer != buffer_of(@mappings[id]) { fail :not_a_buffer }
  @close(process, id)
  proof sharing.nothing_leaves_frames_frozen(@mappings, @memory, old @mappings, old @memory)
}

// Returns a copy of the bytes at some addresses.
pub fn Machine.read(self, process: Process, buffer: Buffer) -> List<u8> fails Refusal {
  claim if @locate(process, buffer) returns (id, bytes) {
    succeeds and result.size == buffer.size and every at, byte in result {
      byte == @mappings[id].table.entries.byte(@memory, bytes.start + at)
    }
  }

  claim if succeeds and buffer.size != 0 { @locate(process, buffer) succeeds }

  // A buffer that has just been received can be read, right to the ends of its pages.
  claim if @mappings.get(@guess_at(process, buffer)) is some(held)
      and held.is_open_at(process.id, buffer.address)
      and 0 < buffer.size <= held.table.end() - buffer.address
      and held.table.entries.are_mapped(0, held.size()) {
    succeeds and result.size == buffer.size and every at, byte in result {
      byte == held.table.entries.byte(@memory, buffer.address - held.table.base + at)
    }
  }

  if buffer.size == 0 and @spaces.has(process.id) { return [] }
  (id, bytes) = @locate(process, buffer)
  access.read(@mappings[id].table.entries, bytes, @memory)
}

// Reads without copying, by calling visit with the bytes in each page, in order.
pub fn Machine.scan<E>(self, process: Process, buffer: Buffer, visit: fn([u8]) fails E)
    fails Refusal | E {
  if buffer.size == 0 and @spaces.has(process.id) { return }
  (id, bytes) = @locate(process, buffer)
  access.scan(@mappings[id].table.entries, bytes, @memory, (_, piece) => visit(piece))
}

pub fn Machine.write(edit self, process: Process, address: Int, contents: [u8]) fails Refusal {
  claim if fails { identical(self, old self) }
  claim if (old self).locate(process, Buffer { address, size: contents.size }) fails {
    identical(self, old self)
  }

  claim only_closes(@mappings, old @mappings, none)

  // A write is refused if its bytes are borrowed, in a feed's frame that isn't claimed or on loan,
  // and for no other reason once they've been found.
  claim if (old self).locate(process, Buffer { address, size: contents.size }) returns (id, bytes) {
    held = (old @mappings)[id]
    if held.lender is not none {
      fails :borrowed
    } else if held.is_unclaimed() {
      fails :not_claimed
    } else if any offset in bytes.start..bytes.end { held.is_lent(offset) } {
      fails :lent
    } else {
      succeeds
        and only_changes(@mappings, @memory, old @mappings, old @memory, id, bytes)
        and every at, byte in contents {
          @mappings[id].table.entries.byte(@memory, bytes.start + at) == byte
        }
    }
  }

  if contents.is_empty() and @spaces.has(process.id) { return }
  (id, bytes) = @locate(process, Buffer { address, size: contents.size })
  held = @mappings[id]
  if not held.table.is_writable(bytes) {
    // This is the fault handler. A loan protects whole directory entries, so the handler lets a
    // write through if it's only near a loan.
    if held.lender is not none { fail :borrowed }
    if held.is_unclaimed() { fail :not_claimed }
    if held.has_lent(bytes) { fail :lent }
  } else {
    proof loans_fault(held, bytes)
  }

  access.write(held.table.entries, bytes, contents, edit @memory)
  proof sharing.write_is_contained(@mappings, @memory, old @memory, id, bytes, contents)
  @guesses[guess_for(process.id, slot_of(address))] = id
}

// Finds the mapping that has some addresses, and their offsets from its base. As with real
// hardware, a process can reach all of any page that it has, even beyond the ends of its buffer.
inline fn Machine.locate(self, process: Process, buffer: Buffer) -> (MappingId, Span)
    fails Refusal {
  claim if succeeds {
    (id, bytes) = result
    pages = bytes.touched(page_size)
    id < @mappings.size
      and @mappings[id].is_open_at(process.id, buffer.address)
      and bytes.start == buffer.address - @mappings[id].table.base
      and bytes.size() == buffer.size
      and buffer.size > 0
      and @mappings[id].table.entries.are_mapped(pages.start, pages.end)
  }

  // Once the mapping is found, any of the pages that it still has can be reached.
  claim if @open_mapping_at(process, buffer.address) returns found {
    held = @mappings[found]
    first = buffer.address - held.table.base
    last = first + buffer.size - 1
    if 0 <= first <= last
        and held.table.entries.are_mapped(first / page_size, last / page_size + 1) {
      succeeds and result.0 == found
    }
  }

  id = @open_mapping_at(process, buffer.address)
  if buffer.size <= 0 { fail :bad_size }
  table = @mappings[id].table
  start = buffer.address - table.base
  if buffer.size > table.entries.size * page_size - start { fail :unmapped }
  bytes = Span { start, end: start + buffer.size }
  if table.entries.has_hole_in(bytes) { fail :unmapped }
  (id, bytes)
}

inline fn Machine.open_mapping_at(self, process: Process, address: Int) -> MappingId fails Refusal {
  slot = slot_of(address)
  guess = @guesses[guess_for(process.id, slot)]
  if guess < @mappings.size and @mappings[guess].is_open_at(process.id, address) { return guess }
  @look_up(process, slot)
}

fn Machine.look_up(self, process: Process, slot: Int) -> MappingId fails Refusal {
  if not @spaces.has(process.id) { fail :exited }
  id = @spaces.at(process.id).mapping_at(slot) else fail :unmapped
  if not @mappings[id].is_open() { fail :unmapped }
  if @mappings[id].owner.serial != process.id.serial { panic("a process's slots are its own") }
  id
}

// The mapping that a lookup tries first.
spec fn Machine.guess_at(self, process: Process, buffer: Buffer) -> Int {
  @guesses.get(guess_for(process.id, slot_of(buffer.address))) else @mappings.size
}

// Whether a process has a buffer in the mapping that a lookup tries first, and so is sure to find.
spec fn Machine.holds(self, process: Process, buffer: Buffer) -> Bool {
  @mappings.get(@guess_at(process, buffer)) is some(held)
    and held.is_open()
    and held.owner.serial == process.id.serial
    and buffer.address == held.table.base + held.bytes.start
    and buffer.size == held.bytes.size()
}

// Lets a process use a mapping, and returns the buffer that it has there.
inline fn Machine.open(edit self, process: Process, id: MappingId, allowed: Access) -> Buffer {
  spec before = (old @mappings)[id]
  proved require id < @mappings.size
    and before.is_in_use
    and not before.is_frame()
    and before.owner.serial == process.id.serial
  proved require allowed != :closed and (before.lender is none or allowed == :read_only)
  claim @holds(process, result) and @guess_at(process, result) == id
  claim adds_no_stray(@mappings, @memory, old @mappings, old @memory)
  claim if all_are_needed(old @mappings, id) { all_are_needed(@mappings, none) }
  claim @work.adds_directory_edits(old @work, before.table.slots.size())
  claim changes_just(@mappings, old @mappings, id)
  claim identical(@mappings[id], Mapping { ..before, table: @mappings[id].table })
  claim identical(@mappings[id].table.entries, before.table.entries)
    and @mappings[id].table.base == before.table.base

  edit held = @mappings[id]
  if @spaces.at(held.owner).mapping_at(held.table.slots.start) != id {
    panic("a mapping that's opened has addresses")
  }

  held.table.set_access(allowed, edit @work)
  @guesses[guess_for(process.id, held.table.slots.start)] = id
  buffer_of(held)
}

// Adds a mapping that's closed, and has no pages yet.
fn Machine.add_mapping(edit self, process: Process, page_count: Size) -> MappingId {
  claim every entry in 0..page_count { @mappings[result].page(entry) == no_page }
  claim only_recycles(@mappings, old @mappings, result)
    and @mappings[result].is_ready_for(process.id, page_count)

  id = @vacant_ids.pop() else @mappings.size
  table = @spaces.at(process.id).add_table(id, page_count)
  if id < @mappings.size and @mappings[id].is_in_use { panic("a vacant id isn't in use") }
  added = Mapping { owner: process.id, table, bytes: span.nothing }
  if id == @mappings.size { @mappings.push(added) } else { @mappings[id] = added }
  id
}

// Ends a process's access to a buffer.
fn Machine.close(edit self, process: Process, id: MappingId) {
  require @mappings[id].is_open(), @mappings[id].owner.serial == process.id.serial
  proved require if @mappings.get(id) is some(held) and held.place() is some(place) {
    @rings.kept(place)?.producer != process.id.serial
  }

  claim @rings.keeps_alike(old @rings) and @rings.involves_no_more(old @rings)
  claim only_lets_go(@mappings, @memory, old @mappings, old @memory)
  claim not @mappings[id].is_open() and only_closes(@mappings, old @mappings, id)
  claim if all_are_needed(old @mappings, none) { all_are_needed(@mappings, none) }

  @mappings[id].table.set_access(:closed, edit @work)
  @retire_unneeded(id)
}

// A closed mapping stays until its own loans have ended and no feed keeps it. So does the loan that
// it came from, so the last borrower in a chain may finish off several.
inline fn Machine.retire_unneeded(edit self, id: MappingId) {
  proved require id < @mappings.size and @mappings[id].is_in_use
  claim only_lets_go(@mappings, @memory, old @mappings, old @memory)
  claim only_closes(@mappings, old @mappings, none)
  claim if all_are_needed(old @mappings, id) { all_are_needed(@mappings, none) }
  claim @rings.keeps_alike(old @rings) and @rings.involves_no_more(old @rings)

  var current = id
  while not @mappings[current].is_needed() {
    invariant only_lets_go(@mappings, @memory, old @mappings, old @memory)
    invariant if all_are_needed(old @mappings, id) { all_are_needed(@mappings, current) }

    if @mappings[current].role is :taken(hold) { @rings.end_hold(hold) }
    lender = @retire(current, @mappings[current].foreign)
    @keep_or_remove(current)
    current = lender else return
  }
}

// Frees the pages of a mapping that nobody is using any more, but for those that are another's now.
// If it was borrowed, this ends the loan and returns the lender.
inline fn Machine.retire(edit self, id: MappingId, spared: Span) -> MappingId? {
  spec retired = (old @mappings)[id]
  proved require id < @mappings.size and retired.is_in_use
  proved require not retired.is_needed()
  proved require spared == retired.foreign or retired.lender is none
  claim not @mappings[id].is_in_use and result == retired.lender
  claim only_retires(@mappings, old @mappings) and only_closes(@mappings, old @mappings, none)
  claim loans_last(@mappings, old @mappings)
  claim changes_nothing(@mappings, @memory, old @mappings, old @memory)
  claim if all_are_needed(old @mappings, id) { all_are_needed(@mappings, result) }
  claim if result is some(source) {
    source < @mappings.size and @mappings[source].is_in_use
  } else {
    @work == old @work and changes_just(@mappings, old @mappings, id)
  }

  // It frees all of its own pages but the spared ones, and no others.
  claim retired.table.entries.freed(0, retired.size(), spared, old @memory, @memory)
  claim every page: Int {
    if is_stray(@mappings, @memory, page) {
      is_stray(old @mappings, old @memory, page) or any entry in spared.start..spared.end {
        retired.owns(entry) and retired.page(entry) == page
      }
    }
  }

  proof sharing.unlent_pages_are_private(@mappings, @memory, id)
  edit held = @mappings[id]
  held.table.entries.free_all_but(spared, edit @memory)
  held.is_in_use = false
  held.foreign = span.nothing
  held.role = :ordinary
  held.loans = Loans()  // It has none left, but would keep room for as many as it ever had.
  lender = held.lender.take()
  position = held.loan_position
  if lender is some(source) {
    moved = @mappings[source].end_loan(id, position, edit @work)
    @mappings[moved].loan_position = position
  }

  if not @sleepers.is_empty() {
    for freed in spared.gaps(@mappings[id].table.entries.size) { @wake_sleepers(id, freed) }
  }

  lender
}

fn Machine.remove_mapping(edit self, id: MappingId) {
  require not @mappings[id].is_open()

  held = @mappings[id]
  slots = held.table.slots
  owner = held.owner
  if @spaces.has(owner) { @spaces.at(owner).remove_slots(id, slots) }
  @vacant_ids.push(id)
}

fn buffer_of(held: Mapping) -> Buffer {
  Buffer { address: held.address(), size: held.bytes.size() }
}
