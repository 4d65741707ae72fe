# pagelend
Passes large frames between simulated processes by remapping their pages. It copies only the partial pages at a buffer's ends, or a whole buffer where a table of costs says that's cheaper. Mappings are kept ready along busy routes, so a steady stream edits no page entries.

Add it to a project with `stet add DIR video/pagelend`, where DIR is this folder.

```stet
import video/pagelend { Machine }

fn main() {
  var machine = Machine.new(pages: 4096)  // 16 MiB of physical memory.
  capture = machine.spawn()
  preview = machine.spawn()

  frame = machine.allocate(capture, 1920 * 1080 * 3)
  machine.write(capture, frame.address, "pixels")

  loan = machine.lend(capture, preview, frame)
  seen = machine.read(preview, loan.buffer.part(0, 6))
  Console.print("{seen.utf8_lossy()}, by {loan.method}")  // pixels, by remapping

  // Until the frame is returned, a write to it would fail with :lent.
  machine.release(preview, loan.buffer)
  machine.write(capture, frame.address, "next")
}
```

demo/main.stet is a longer example, with a ring of frames and a recorder. Build it with `stet build demo/main.stet -o tmp/demo`, and run tmp/demo.

## Calls
A `Buffer` is just an address and a size, and `buffer.part(offset, size)` is a piece of one. A call that's refused fails with a `Refusal`, and changes nothing.

| Call | What it does |
|-|-|
| `Machine.new(pages, costs, routes)` | Makes a machine with that many pages of 4,096 bytes. The last two are optional. |
| `spawn()`, `exit(process)` | Starts or ends a process. An exit closes its feeds, ends its subscriptions and releases all that it holds. |
| `allocate(process, size)` | Returns a buffer of zeros. |
| `write(process, address, bytes)`, `read(process, buffer)` | Reaches memory through the process's page table. |
| `scan(process, buffer, visit)` | Reads a page at a time, without copying. |
| `lend(from, to, buffer)` | Lets `to` read the bytes. Nobody can write or give them until every borrower has released them or exited. A borrower may lend them onward. |
| `give(from, to, buffer)` | Makes `to` their owner. The giver loses a whole buffer entirely. If it gives part of one, it loses that part's whole pages, and still has to release the buffer. |
| `release(process, buffer)` | Returns a loan, or frees a buffer. If any of it is on loan, all of it stays until those borrowers are done. |
| `work`, `free_pages()` | Say what the machine has done so far, and what memory is left. |

`lend` and `give` return a `Transfer`, with the receiver's `buffer`, the `method` and the `work` that it took. To insist on a method, pass `only: :copying` or `only: :remapping`.

`Costs` has a price for each kind of `Work`, and `costs.price(work)` adds them up. With the defaults, remapping pays from about five whole pages, and a tie is remapped.

| Price | Default, in picoseconds | For |
|-|-:|-|
| `copied_byte` | 100 | A byte that's copied |
| `zeroed_byte` | 50 | A byte that's cleared |
| `page_edit` | 50,000 | A change to one page's entry |
| `directory_edit` | 100,000 | A change to the entry that controls access to 512 pages |
| `remap` | 2,000,000 | The fixed part of a remap |

## Feeds
A feed runs a ring of frames for its producer, and never waits for a slow subscriber.

```stet
import video/pagelend { Machine }

fn main() {
  var machine = Machine.new(pages: 20_000)
  (capture, recorder, preview) = (machine.spawn(), machine.spawn(), machine.spawn())
  feed = machine.open_feed(capture, frames: 6, frame_size: 1920 * 1080 * 3)
  machine.subscribe(recorder, feed, :in_order, limit: 3)
  machine.subscribe(preview, feed, :newest, limit: 2)

  for _ in 0..100 {
    frame = machine.claim_frame(capture, feed)
    machine.write(capture, frame.address, "pixels")
    _ = machine.publish(capture, feed)

    // The preview gets every frame, though the recorder has stalled.
    if machine.take_frame(preview, feed) is :frame(number, loan) {
      seen = machine.read(preview, loan.buffer.part(0, 6))
      Console.print("{number}: {seen.utf8_lossy()}")
      machine.release(preview, loan.buffer)
    }
  }

  counts = machine.counts(recorder, feed)
  Console.print("{counts.waiting} waiting, {counts.missed} missed")  // 3 waiting, 97 missed
}
```

| Call | What it does | Its own refusals |
|-|-|-|
| `open_feed(producer, frames, frame_size)` | Allocates two or more frames of zeros, each on its own pages. | `:too_few_frames`, `:bad_size`, `:out_of_memory` |
| `claim_frame(producer, feed)` | Returns the next frame round the ring that's neither waiting nor held, with its bytes as they were. Until that's published, it returns the same one. | |
| `publish(producer, feed, size)` | Publishes the claimed frame, or its first `size` bytes if that's given. Returns its number, counted from 0. | `:not_claimed`, `:bad_size`, `:past_the_end` |
| `frames(producer, feed)` | Lists the frames, in their order round the ring. | |
| `close_feed(producer, feed)` | Takes the frames from the producer. Each is freed as soon as it's neither waiting nor held. | |
| `subscribe(subscriber, feed, order, limit, from_latest)` | Has later frames wait for the subscriber, while it has fewer than `limit` waiting and held. It misses the others. With `:newest` in place of `:in_order`, a new frame first displaces the one that's waiting, which counts as missed. `from_latest` is optional, and described below. | `:closed`, `:already_subscribed`, `:bad_limit`, `:no_room` |
| `take_frame(subscriber, feed)` | Returns `:frame(number, transfer)`, which is an ordinary loan of the oldest waiting frame. It's held until that loan has ended, with any that were made from it. If none is waiting, it returns `:nothing_yet`, or `:ended` once the feed is closed. | `:out_of_memory` |
| `unsubscribe(subscriber, feed)` | Drops the waiting frames, and gives back the room. Each frame that's still held keeps one, until its loan ends. | |
| `counts(subscriber, feed)` | Says how many frames are `waiting`, `held` and `missed`. | |
| `room(feed)` | Says how much is left for the limits of new subscriptions. It starts at the number of frames less one. | `:closed` |

A producer's calls are also refused with `:closed` or `:not_the_producer`, a subscriber's with `:not_subscribed`, and both with `:exited`. The producer can read all of its frames. A write to one that isn't claimed is refused with `:not_claimed`, and a loan, a gift or a release of any of them with `:in_a_feed`.

### Starting from the latest frame
A new subscriber is told `:nothing_yet` until the next publication. To show a still picture at once, it can start from the latest frame:

```stet
machine.subscribe(preview, feed, :newest, limit: 2, from_latest: true)
```

The most recent publication then waits for it, with its own number and length, whether or not anyone else has had it. That works with either order. It's like any waiting frame, so it counts toward the limit, can be displaced and can be taken once the feed has closed. Earlier publications aren't counted as missed, and if there has been none, nothing waits. Subscribing copies nothing, edits no entries and takes no pages.

## What can catch you out
- **Release a buffer only once.** Receivers get ordinary addresses, so a second release ends a later loan that has the same address and size, as it usually does in a steady stream. The lender may then write to that frame.
- **Use a Process or a Feed only with the machine that it came from.** That isn't checked. Another machine may take it for one of its own, and let it reach that one's buffers.
- **A released buffer keeps all of its pages until its last loan ends,** even if that loan is a copy of one byte. So a receiver that only wants a frame's header should be given it, and not lent it.
- **A gift needs a free page for each of its partial pages.** A full machine refuses it with `:out_of_memory`, even if the giver's own page was about to be freed.
- **A take needs a free page for each one that it copies,** and a feed keeps none in reserve. If there are too few, the frame goes on waiting, and the subscriber misses later ones once it's at its limit. So leave room for the loans that all of the subscribers may hold.
- **`from_latest` finds nothing if the producer has claimed the latest frame again,** since it may have been overwritten. The subscription succeeds with nothing waiting or missed, and starts from the next publication. A claim only gets that frame when all of the others are waiting or held. So a producer that publishes seldom should wait to claim until it has something to draw.
- **A subscriber that stalls keeps a closed feed's waiting frames,** until it takes them, unsubscribes or exits.
- **A `:newest` subscriber that's holding its limit misses a publication for good.** Returning a frame doesn't bring it back. To get the latest frame, unsubscribe, and subscribe again with `from_latest: true`.
- **Unsubscribe once you're told `:ended`.** Each subscription takes a little real memory until then, even if its feed's frames have all been freed.

## Steady streams
A route is busy if its sender made one of its receiver's last 4,096 transfers. When a mapping on a busy route is released, its directory entries are closed but its page entries stay, and each process keeps up to 16,384 of those. The next time the same pages come by, the directory is just reopened: lending a 1080p frame and getting it back takes 12 directory edits, in place of 1,519 page edits and those 12.

So to settle down, a stream should lend from a ring of frames, publish frames of one length to a feed, allocate frames of one size, or give whole buffers round a circle. That takes two or three laps, and on rare occasions four. A frame that starts and ends on page boundaries needs no copying at all. A buffer that's never sent is on no route, so it needn't settle down: keep a scratch frame, and don't allocate one each time.

A stream may also give part of each buffer that it allocates, such as the frame behind a header. A whole round then edits at most two entries for each page that the giver keeps. If the giver keeps fewer pages than it loses, those are entered in a new table and its directory is pointed at that, so the first table stays whole for the next buffer. Otherwise the gift's entries are cleared, and put back when the buffer is released. `work` counts all of that. A 1080p frame behind a header takes 2 page edits a round. With several gifts from one buffer, the bound is for each gift, and the pages that are kept just after it.

The parts may be lent or given onward, and each held for its own time. At first, a new buffer gets other pages in place of those that are still held. Once those are seen to come back, each buffer in rotation gets pages of its own, if there's memory for that. One process may also get several views of a frame, such as with and without its header. Each has its own mapping.

### Limits
With no `Routes` given, a stream settles down with up to 4,000 buffers in rotation in a process, and up to 4,000 transfers from others between two frames.

A process never keeps more than 16,384 mappings ready, even for buffers that never repeat. That's under 15 MB of real memory for buffers of up to 2 MiB, however many loans they've had, and more for larger or scattered ones. To keep another, it drops the longest idle of the sender that has the most, if that's over 4,096, and otherwise the longest idle of all:
- What the process allocates itself counts as one more sender's.
- The senders that have exited count as one, and their mappings also go before any newer one of the sender that has the most. So a sender that restarts settles down as it did the first time.
- A sender's frames that keep coming round are dropped after its buffers that don't.

So up to three senders can't crowd out a fourth's frames, whatever they send. More can, but only if the process needs over 16,384 mappings in one lap. In such a lap, a sender's own buffers that never repeat can crowd out its frames too.

`Routes { history, max_ready }` gives just those limits, and one that's left out has its default of 4,096 or 16,384. With any other `max_ready`, a process always drops the mapping that's been idle longest.

A ready mapping holds no memory, so a stream also needs to find its old pages free, all together, when it comes round. It may go on editing entries if another buffer has some of them just then. That happens on a machine with too little memory for each buffer in rotation to have pages of its own, and now and then beside buffers that never repeat, since those work their way round memory.

A stream whose parts are held for different times is only promised to settle with twice the pages that its buffers in rotation need. To count those, add up the pages of each buffer that a round allocates, rounded up, and two more for each loan or gift in the round. Multiply that by the rounds in a lap, which is one more than the most rounds that any part is held for.

## Speed and memory
The counts of work are the simulated machine's, and the package does less than they say. It keeps entries for consecutive pages as one run. A page takes real memory only from its first write, and its zeros needn't be filled in or copied. A `write` or a `read` of 256 KiB or more may be shared among the cores. `scan` is quicker than `read`, and needs no memory for a copy.

A freed page's memory goes to the next page that's written, and not back to the host. So a machine holds enough for the most pages that have been written at once, and if the host hasn't that much, the program ends as out of memory. Apart from that it takes under 5 bytes for each of its pages, so it can be far larger than its host. test/real_size.stet has one of a terabyte.

bench/session.stet plays a streamer's session on a machine of 256 MiB. Each tick has a 4K frame, a 1080p frame, a block of sound and an encoded packet. On four x86-64 cores, with the readers' own time included:

| Session | Time | Peak memory |
|-|-:|-:|
| 600 ticks, every byte, by `read` | 2.2 s (4.7 s on one core) | 151 MB |
| 600 ticks, every byte, by `scan` | 1.7 s (2.5 s on one core) | 134 MB |
| 216,000 ticks, the first 64 bytes of each buffer | 0.21 s | 2 MB |

bench/main.stet gave these times for a loan and its return:

| Frame | Steady | With no ready mapping | By copying |
|-|-:|-:|-:|
| 1080p RGB, 6 MB | 0.16 µs | 0.3 µs | 490 µs |
| 4K RGBA, 33 MB | 0.14 µs | 0.5 µs | 4,400 µs |
| 8K RGBA, 133 MB | 0.18 µs | 1 µs | 18,000 µs |

A frame whose pages are scattered takes longer: 4 µs for 12 MB with no two pages together. bench/odd.stet times that, and other uses that aren't streams. A buffer can have any number of loans out, and a write or a gift only searches those in the same 2 MiB of it. Gifts from one buffer slow down as it fills with holes, unless they go from front to back: giving away 4 GiB a page at a time, in random order, takes about a minute.

Ready mappings are looked up by their pages, so a loan takes about as long with 16,000 of them as with four. An allocation or a copy that passes many whose pages are in use takes a step for each, and they're then left out of searches until those pages are freed. An exit takes a step for each that it drops, which is 2 ms for all 16,384.

A publication takes a step for each subscriber, and a claim takes one for each 64 frames that it passes. Neither copies anything or edits a page's entry.

## What's proved, and what's only tested
The proofs cover any machine and any series of calls. They're about calls that return, and don't show that a call can't panic or run forever.

Proved:
- **A lent frame doesn't change.** No call changes it, as either its lender or its borrower sees it, even once the lender has released it or exited. A write or a gift of lent or borrowed bytes is refused, however many loans there are. A write to any other bytes that the process has is let through, unless they're in a feed's frame that isn't claimed. A loan lasts until its borrower, and everyone who borrowed from that one, is done, and no longer.
- **A receiver sees only the buffer.** Straight after a `lend` or a `give`, by either method, it can read all of the pages that its buffer touches. It finds what the sender would have read, and zeros on each side. A new buffer is all zeros, as is every free page.
- **Nobody changes another's bytes.** A write changes just the bytes that it names, in that one buffer, and a read returns what's there. A gift takes just the giver's own pages, and the giver of a part keeps the rest. No other call changes what any buffer holds, and no call closes another process's buffer.
- **What's returned or given can't be reached.** A read or a write only reaches a buffer that the caller has open, and a release closes it. A new process is never taken for an earlier one. A giver loses the gift's whole pages, and no other buffer has any of the receiver's.
- **The cheaper method is used.** If a transfer could be made by insisting on some method, then it's also made without insisting, and the work that it reports costs no more.
- **A partial gift edits few of the giver's entries.** Its page edits, beyond the receiver's, are the fewer of the pages that the giver loses and those that it still has afterward.
- **No page is lost.** Each page that's taken has one owner, which is a buffer that's open or has a loan out, or a closed feed's frame that waits for a subscriber. So once no buffer is open and no frame waits, every page is free. The count of free pages is exact.
- **A process that has exited holds nothing.** An exit closes every buffer and feed that the process has, and ends its subscriptions. Only a running process ever has a buffer open. So its loans have ended, apart from any that it lent onward to a borrower who isn't done.
- **No subscriber holds up a feed.** The producer's claim on an open feed is never refused, and the search for its frame can't come up empty or panic. It gets the next frame that's counted as neither waiting nor held. When a frame is published, whether it waits for a subscriber depends only on that one's order, limit and counts. Claiming and publishing copy nothing, and edit no page's entry.
- **A frame that's taken has the bytes that were published.** A frame that's waiting is never the claimed one, and no call changes a frame that isn't claimed, or frees one that's waiting. A take is a loan of the oldest waiting publication's bytes, under its number, with zeros on each side. It uses the method that the table of costs says is cheaper, and is only refused if neither is possible.
- **A subscriber can start from the latest frame.** The most recent publication, if there is one, waits for it with its number and length, unless the producer has claimed that frame again. Then nothing waits. A claim only gets that frame when all of the others are counted as waiting or held. Asking for the latest frame counts none as missed, and makes no difference to whether the subscription succeeds.
- **Subscribing disturbs nobody.** It copies nothing, edits no entries, takes no pages and uses up no publication's number. It changes no other subscriber's counts or waiting frames, and uses just its limit of the room.
- **Each publication is accounted for.** A subscriber gets publications in order, with none twice and none from before the one that it started from. Those that it has taken, has waiting and has missed add up to all that were published from that one on.
- **A call that's refused changes nothing.**

The claims are on `Machine` and its calls, in terms that core/sharing.stet defines, and on a feed's books in core/ring.stet and core/subscription.stet. laws.stet uses the public calls alone to state that a receiver sees only the buffer, and that the cheaper method is used.

Only tested:
- That an address goes on leading to the same buffer after the call that returned it, so that a later call on it isn't wrongly refused or sent to another of that process's buffers. The same goes for finding a process that's running.
- That `release` accepts a whole buffer, and that `allocate` succeeds when there's room.
- That a feed's frame is counted as held for just as long as its loan lasts, and against the right subscriber or the room. So it's only tested that a write to a claimed frame is never refused as `:lent`.
- That a subscriber that takes a frame, returns one or leaves doesn't cost another subscriber its waiting frames.
- When `open_feed`, `close_feed` and `unsubscribe` are refused, which refusal any call on a feed gets, and what `frames`, `room` and `counts` report.
- That a steady stream or feed finds its ready mappings, and so edits no page's entry, that what's kept ready stays within its limits, and that an exit drops it all.
- Which methods are possible for a loan, a gift or a take, and so when one is refused for lack of memory.
- How `Costs.price` adds up, and the work that's reported for calls other than `lend` and `give`, beyond what's said above. That includes a take's.
- That `scan` finds the same buffer as `read`. The pieces that it then cuts the buffer into are proved to be the same bytes.
- That a process can go on getting buffers once it has been through all of its addresses.
- Speed, and how much real memory is used.

Besides examples, random calls are compared with a plain model, and both methods of each transfer are tried on a copy of the machine to see which really costs less. Every answer, down to addresses and counts of work, is also compared with that of the plain machine in tests/plain.stet, on random calls and on the streamer's session. tests/stalling.tests has subscribers take, stall, lend onward and leave at random, beside one that has to get every frame. Examples and generated streams check that some kinds of stream and feed settle down, and test/real_size.stet does that with 4K frames and at both limits of 4,000. It also runs feeds with 200,000 frames or subscribers. tests/pipelines.stet draws streams whose parts are given, lent and held for different times, test/crowding.stet has a ring follow senders that exit, idle or trickle packets, and test/real_memory.stet measures what ready mappings take. test/backlog.stet checks that calls don't slow down as loans, buffers and processes pile up, and test/many_ready.stet does that for ready mappings.

Checked at run time, and relied on by the proofs:
- A buffer that's found by its address belongs to the right process.
- A buffer is listed in its process when it's opened, and no other buffer's or process's listing is overwritten or removed.
- A process has addresses left for another buffer.
- A mapping that's used again is idle, of the right size and restored from any gifts.
- A page isn't taken or freed twice, or written while it's free, and is blank before it's copied into.
- A frame that's taken has as many bytes as were published.
- Indexes and sums are in range.

A check that fails is a panic, and means a bug in the package, or a call of `part` or `since` with arguments out of range.
