# pagelend
A streamer's capture, preview and recording programs all need the same large frames. This package simulates a machine on which they share those frames with almost no copying. One process lends or gives a buffer to another, which reads it at an ordinary address. The package remaps the buffer's pages by editing page table entries, and copies only the partial pages at its ends, unless a table of costs says that copying it all is cheaper. A steady stream soon settles down, and then needs almost no edits either.

## Lending a frame
Add the package to your project with `stet add DIR video/pagelend`, where DIR is this folder. This program lends a 1080p frame from capture to a preview:

```stet
import video/pagelend { Machine }

fn main() {
  var machine = Machine.new(pages: 4096)  // 16 MiB of physical memory.
  capture = machine.spawn()
  preview = machine.spawn()

  frame = machine.allocate(capture, 1920 * 1080 * 3)
  machine.write(capture, frame.address, "pixels")

  loan = machine.lend(capture, preview, frame)
  seen = machine.read(preview, loan.buffer.part(0, 6))
  Console.print("{seen.utf8_lossy()}, by {loan.method}")  // pixels, by remapping

  // Until the frame is returned, a write to it would fail with :lent.
  machine.release(preview, loan.buffer)
  machine.write(capture, frame.address, "next")
}
```

## Feeding several processes
For a stream of frames, open a *feed*. Its producer claims a frame from a ring, draws on it and publishes it. The frame then *waits* until a subscriber takes it, and is *held* until that loan ends. A subscriber that has its limit of frames waiting and held *misses* new ones, so it never holds up the others. It can ask for frames in order, or for just the newest.

```stet
import video/pagelend { Machine }

fn main() {
  var machine = Machine.new(pages: 20_000)
  (capture, recorder, preview) = (machine.spawn(), machine.spawn(), machine.spawn())
  feed = machine.open_feed(capture, frames: 6, frame_size: 1920 * 1080 * 3)
  machine.subscribe(recorder, feed, :in_order, limit: 3)
  machine.subscribe(preview, feed, :newest, limit: 2)

  for _ in 0..100 {
    frame = machine.claim_frame(capture, feed)
    machine.write(capture, frame.address, "pixels")
    _ = machine.publish(capture, feed)

    // The preview gets every frame, though the recorder has stalled.
    if machine.take_frame(preview, feed) is :frame(number, loan) {
      seen = machine.read(preview, loan.buffer.part(0, 6))
      Console.print("{number}: {seen.utf8_lossy()}")
      machine.release(preview, loan.buffer)
    }
  }

  counts = machine.counts(recorder, feed)
  Console.print("{counts.waiting} waiting, {counts.missed} missed")  // 3 waiting, 97 missed
}
```

For a longer example, run `stet run demo/main.stet`.

## What's proved, and what's only tested
The proofs cover any machine and any series of calls. They don't show that a call can't panic or run forever.

Proved:
- **A lent frame doesn't change,** even once its lender has released it or exited. A write or a gift of lent or borrowed bytes is refused. A loan lasts until its borrower, and everyone who borrowed from that one, is done.
- **A receiver sees only the buffer.** Straight after a loan or a gift, it finds the sender's bytes, with zeros on each side. A new buffer is all zeros.
- **Nobody changes another's bytes.** A write changes just the bytes that it names, and a gift takes just the giver's pages. No other call changes what a buffer holds, and none closes another process's buffer.
- **What's returned or given can't be reached.** A release closes the buffer, and a giver loses the gift's whole pages.
- **The cheaper method is used.** If a loan or a gift could be made by insisting on a method, it's also made without insisting, and the work that it reports costs no more. A take also uses the method that the table says is cheaper.
- **A partial gift edits few of the giver's entries:** one for each page that it loses or for each that it keeps, whichever are fewer.
- **No page is lost.** Once no buffer is open and no frame waits, every page is free.
- **A process that has exited holds nothing:** no buffer, feed or subscription. A new process is never taken for it.
- **No subscriber holds up a feed.** A producer's claim on its open feed is never refused. Whether a publication waits for a subscriber depends only on that one's order, limit and counts. Claiming and publishing copy nothing, and edit no page's entry.
- **A frame that's taken has the bytes that were published** under its number.
- **Each publication is accounted for.** A subscriber gets them in order, and none twice. Those that it has taken, has waiting and has missed add up to all since it started.
- **A subscriber can start from the latest frame,** unless the producer has claimed that frame again.
- **Subscribing disturbs nobody.** It does no work, takes no pages, and changes no other subscriber's counts or waiting frames.
- **A call that's refused changes nothing.**

Only tested:
- That streams settle down, that what's kept ready stays within its limits, and that an exit drops it all.
- That an address goes on leading to the same buffer in later calls, that a running process is always found, and that `scan` finds the same buffer as `read`.
- That `release` accepts a whole buffer, and that `allocate` succeeds when there's room, even once a process has been through all of its addresses.
- That a frame is counted as held for just as long as its loan lasts, and against the right subscriber or the room, so that a write to a claimed frame is never refused as `:lent`.
- That a subscriber that takes, returns or leaves doesn't cost another its waiting frames.
- When `open_feed`, `close_feed` and `unsubscribe` are refused, which refusal a call on a feed gets, and what `frames`, `room` and `counts` report.
- Which methods are possible for a transfer, and so when it's refused for lack of memory.
- How `Costs.price` adds up, and the rest of the work that's reported for calls other than `lend` and `give`.
- Speed, and how much real memory is used.

The proofs rely on some checks at run time: that the lists of buffers and processes are consistent, that a process has addresses left, that a reused mapping is idle, whole and of the right size, that a page isn't taken or freed twice, written while free or copied into unless blank, that a taken frame is as long as what was published, and that indexes and sums are in range. A check that fails is a panic, and means a bug in the package, or a call of `part` or `since` with arguments out of range.

## Calls
A `Buffer` is just an address and a size, and `buffer.part(offset, size)` is a piece of one. A call that's refused fails with a `Refusal`.

| Call | What it does |
|-|-|
| `Machine.new(pages, costs, routes)` | Makes a machine with that many pages of 4,096 bytes. The last two are optional. |
| `spawn()`, `exit(process)` | Starts or ends a process. An exit closes its feeds, ends its subscriptions and releases all that it holds. |
| `allocate(process, size)` | Returns a buffer of zeros. |
| `write(process, address, bytes)`, `read(process, buffer)` | Reaches memory through the process's page table. |
| `scan(process, buffer, visit)` | Reads a page at a time, without copying. |
| `lend(from, to, buffer)` | Lets `to` read the bytes. Nobody can write or give them until every borrower has released them or exited. A borrower may lend them onward. |
| `give(from, to, buffer)` | Makes `to` their owner. The giver loses a whole buffer entirely. If it gives part of one, it loses that part's whole pages, and still has to release the buffer. |
| `release(process, buffer)` | Returns a loan, or frees a buffer. |
| `work`, `free_pages()` | Say what the machine has done so far, and what memory is left. |

`lend` and `give` return a `Transfer`, with the receiver's `buffer`, the `method` and the `work` that it took. To insist on a method, pass `only: :copying` or `only: :remapping`.

`Costs` has a price for each kind of `Work`, and `costs.price(work)` adds them up. With the defaults, remapping pays from about five whole pages. A tie is remapped.

| Price | Default, in picoseconds | For |
|-|-:|-|
| `copied_byte` | 100 | A byte that's copied |
| `zeroed_byte` | 50 | A byte that's cleared |
| `page_edit` | 50,000 | A change to one page's entry |
| `directory_edit` | 100,000 | A change to the entry that controls access to 512 pages |
| `remap` | 2,000,000 | The fixed part of a remap |

### Calls on a feed
| Call | What it does | Its own refusals |
|-|-|-|
| `open_feed(producer, frames, frame_size)` | Allocates two or more frames of zeros, each on its own pages. | `:too_few_frames`, `:bad_size`, `:out_of_memory` |
| `claim_frame(producer, feed)` | Returns the next frame round the ring that's neither waiting nor held, with its bytes as they were. Until that's published, it returns the same one. | |
| `publish(producer, feed, size)` | Publishes the claimed frame, or its first `size` bytes if that's given. Returns its number, counted from 0. | `:not_claimed`, `:bad_size`, `:past_the_end` |
| `frames(producer, feed)` | Lists the frames, in their order round the ring. | |
| `close_feed(producer, feed)` | Takes the frames from the producer. Each is freed as soon as it's neither waiting nor held. | |
| `subscribe(subscriber, feed, order, limit, from_latest)` | Has later frames wait for the subscriber, while it has fewer than `limit` waiting and held. With `:newest` in place of `:in_order`, a new frame first displaces the one that's waiting, which counts as missed. With `from_latest: true`, the most recent publication, if any, waits at once like any other, and earlier ones aren't counted as missed. | `:closed`, `:already_subscribed`, `:bad_limit`, `:no_room` |
| `take_frame(subscriber, feed)` | Returns `:frame(number, transfer)`, which is an ordinary loan of the oldest waiting frame. It's held until that loan has ended, with any that were made from it. If none is waiting, it returns `:nothing_yet`, or `:ended` once the feed is closed. | `:out_of_memory` |
| `unsubscribe(subscriber, feed)` | Drops the waiting frames, and gives back the room. Each frame that's still held keeps one, until its loan ends. | |
| `counts(subscriber, feed)` | Says how many frames are `waiting`, `held` and `missed`. | |
| `room(feed)` | Says how much is left for the limits of new subscriptions. It starts at the number of frames less one. | `:closed` |

A producer's calls are also refused with `:closed` or `:not_the_producer`, a subscriber's with `:not_subscribed`, and both with `:exited`. The producer can read all of its frames. A write to one that isn't claimed is refused with `:not_claimed`, and a loan, a gift or a release of any of them with `:in_a_feed`.

## What can catch you out
- **Release a buffer only once.** A second release ends a later loan that has the same address and size, as it usually does in a steady stream. The lender may then write to that frame.
- **Use a Process or a Feed only with the machine that it came from.** That isn't checked, and another machine may let it reach someone else's buffers.
- **If a receiver only wants a frame's header, give it, and don't lend it.** A released buffer keeps all of its pages until its last loan ends, even if that's a copy of one byte.
- **Leave a free page for each partial page of a gift.** A full machine refuses it with `:out_of_memory`, even if the giver's own page was about to be freed.
- **Leave room for the loans that all subscribers may hold.** A take needs a free page for each one that it copies, and a feed reserves none. If there are too few, the frame goes on waiting, and the subscriber misses later ones once it's at its limit.
- **If you publish seldom, don't claim until you have something to draw.** When all of the other frames are waiting or held, a claim gets the latest one again. A subscription `from_latest` then succeeds with nothing waiting or missed, and starts from the next publication.
- **A subscriber that stalls keeps a closed feed's waiting frames,** until it takes them, unsubscribes or exits.
- **A `:newest` subscriber that's holding its limit misses a publication for good.** Returning a frame doesn't bring it back. To get it, unsubscribe, and subscribe again with `from_latest: true`.
- **Unsubscribe once you're told `:ended`.** The subscription takes a little real memory until then.

## Getting a stream to settle down
A stream has *settled down* when it edits no page entries, and copies only the partial pages of large frames. That takes two or three laps of its buffers, and on rare occasions four.
- Lend from a ring of frames, publish frames of one length to a feed, allocate frames of one size, or give whole buffers round a circle.
- Start and end a frame on page boundaries, and it needs no copying at all.
- Keep a scratch frame, and don't allocate one each time. A buffer that's never sent needn't settle down.
- One process may get several views of a frame, such as with and without its header.
- You may give parts of each buffer that you allocate. They may be lent or given onward, and each held for its own time. A round then edits at most two entries for each page that a giver keeps, counted just after each gift. That's little for a header, but a buffer that's given as two halves edits about as many entries as it has pages.

### Limits
**Memory.** A stream needs to find its old pages free, all together, when it comes round. So it may go on editing entries if there's too little memory for each buffer in rotation to have pages of its own, and now and then beside buffers that never repeat, since those work their way round memory.

A stream whose parts are held for different times is only promised to settle with **twice** the pages that its buffers in rotation need. To count those:
1. Add up the pages of the buffers that one round allocates, rounding each up.
2. Add two for each loan or gift in the round, for its partial pages.
3. Multiply by the rounds in a lap, which is one more than the most rounds that any part is held for.

For example, a round allocates 761 pages and makes four gifts, one of which is released three rounds later. That needs (761 + 8) × 4 = 3,076 pages, so give it 6,152.

**Length.** With no `Routes` given, a stream settles down with up to 4,000 buffers in rotation in a process, and up to 4,000 transfers from others between two frames.

**Crowding.** A process keeps a *mapping* ready for each view of a buffer, but never more than 16,384. Up to three senders can't crowd out a fourth's frames, whatever they send. More can, but only if the process needs over 16,384 mappings in one lap. In such a lap, a sender's own buffers that never repeat can crowd out its frames too. A sender that restarts settles down as it did the first time.

**Your own limits.** `Routes { history, max_ready }` gives just those limits, and their defaults are 4,096 and 16,384. With any other `max_ready`, no sender is protected, and a process always drops the mapping that's been idle longest.

## Speed and real memory
A machine holds real memory for the most pages that have been written at once, and never gives it back. If the host hasn't that much, the program ends as out of memory. Apart from that it takes under 5 bytes a page, so it can be far larger than its host. A process's ready mappings take under 15 MB for buffers of up to 2 MiB, however many loans they've had, and more for larger or scattered ones.

- `scan` is quicker than `read`, and needs no memory for a copy. A `write` or a `read` of 256 KiB or more may be shared among the cores.
- Gifts from one buffer slow down as it fills with holes, unless they go from front to back. Giving away 4 GiB a page at a time, in random order, takes about a minute.
- A buffer can have any number of loans out. A write or a gift searches those in the same 2 MiB of it.
- A loan takes about as long with 16,000 mappings ready as with four. An allocation or a copy takes a step for each one that it passes whose pages are in use, and an exit for each that it drops, which is 2 ms for all 16,384.
- A publication takes a step for each subscriber, and a claim takes one for each 64 frames that it passes.

On four x86-64 cores, bench/main.stet gave these times for a loan and its return. A scattered frame takes longer: 4 µs for 12 MB with no two pages together.

| Frame | Steady | With no ready mapping | By copying |
|-|-:|-:|-:|
| 1080p RGB, 6 MB | 0.16 µs | 0.3 µs | 490 µs |
| 4K RGBA, 33 MB | 0.14 µs | 0.5 µs | 4,400 µs |
| 8K RGBA, 133 MB | 0.18 µs | 1 µs | 18,000 µs |

An hour of a streamer's session in bench/session.stet takes 0.21 s and 2 MB, if it touches 64 bytes of each buffer. Writing and scanning every byte, ten seconds of it take 1.7 s and 134 MB.

## How it works
A page table has an entry for each page, and a directory entry that controls access to each 512. A route is busy if its sender made one of its receiver's last `history` transfers. When a mapping on a busy route is released, its pages are freed and its directory is closed, but its page entries stay. The next time those pages come by, the directory is just reopened, which saves 1,519 page edits for a 1080p frame.

A full process drops a mapping of the sender that has the most, if that's over 4,096, and otherwise the one that's been idle longest. NOTES.md has the finer rules, and routes.stet is the place to start reading the policy.

The claims are on `Machine` and its calls, in laws.stet, and on a feed's books in core/ring.stet and core/subscription.stet. Check them with `stet prove`, and run the tests with `stet test --scripts`.

| Tests of | Are in |
|-|-|
| Single calls | tests/: processes, lending, giving, choosing |
| Feeds | tests/: publishing, subscribing, stalling, and feeds for 1080p scenes |
| Which ready mapping a call finds | tests/routes.tests |
| A stream's work in each round | tests/: settling, and pipelines for random streams |
| Random calls, against plain models | tests/: model, twins |
| Real sizes, crowding, speed and memory | The scripts in test/ |
