# Reviews

## 2027-01-08, at 78da44c
I found three steady streams that don't settle down. I found no wrong bytes, lost pages or panics.

### Bugs
Each breaks rule 5 of NOTES.md, and SPEC.md's "a steady stream should need almost no copying or table changes". Each is on `Machine.new(pages: 65_536)`, with the default costs and no `Routes`, and uses under 5,000 pages at once. README.md says that settling takes two or three laps. I ran each for 216,000 rounds, which is an hour at 60 a second.

**1. A process that keeps a header for longer than the frame behind it lasts.** Each round:
```stet
got = machine.give(capture, splitter, machine.allocate(capture, 6_220_864)).buffer
frame = machine.give(splitter, recorder, got.part(64, 6_220_800)).buffer
machine.release(recorder, frame)
if held is some(before) { machine.release(splitter, before) }
held = got
```
- Right answer: at most 4 page edits a round, since the splitter keeps two pages. README.md only excuses a gift that has half or less of it given on, and no buffer here fails to repeat.
- It did: 1,522 page edits a round, after 1,000 rounds and after 216,000. It's the same on 200,000 or 1,000,000 pages. If the splitter releases `got` in its own round, it's 2.

**2. A filter that crops newly allocated frames.** It borrows the top third of a 1080p RGBA frame, and gives an output of that size to a recorder that holds it for a round:
```stet
frame = machine.allocate(capture, 8_294_400)
machine.release(filter, machine.lend(capture, filter, frame.part(0, 2_764_800)).buffer)
machine.release(capture, frame)
sent = machine.give(filter, recorder, machine.allocate(filter, 2_764_800))
if held is some(before) { machine.release(recorder, before) }
held = sent.buffer
```
- Right answer: no page edits. README.md only excuses two streams that meet if their partial pages differ, and these have none.
- It did: 2,025 page edits in the last round. It was also still editing on 20,000, 200,000 and 1,000,000 pages. With a page of padding in the output, it edits none after the third round.

**3. A ring whose frames go to one process both with and without their header.** Capture allocates three frames of 6,220,864 bytes. Each round, with the next of them:
```stet
machine.release(recorder, machine.lend(capture, recorder, frame).buffer)
machine.release(recorder, machine.lend(capture, recorder, frame.part(64, 6_220_800)).buffer)
```
- Right answer: no page edits, since both loans are from a ring. README.md's exception for differing partial pages is only for newly allocated buffers.
- It did: 1,520 page edits in the last round, on all four sizes of machine. Either loan alone edits none.

### For the owner to decide
- **A preview can still open black on a still slide.** This is NOTES.md's open question, and the ticket's own feed of six frames reaches it. A recorder ("in order", limit 3) stalls on 0 to 2, and a preview ("newest", limit 2) holds 3 and 4. Capture publishes 5, and claims its next frame. The preview exits, and a new one subscribes from the latest frame. It's told "nothing yet", with none missed, until the picture changes.
- **A "newest" preview can be left on the old slide.** With a limit of 1, it holds 0 while capture publishes 1. It returns 0, and is told "nothing yet", with 1 missed. The tickets ask for that, but it's the same wait that `from_latest` was meant to end. Unsubscribing and subscribing from the latest frame gets it 1, which README.md doesn't mention.
- **A buffer that's never sent doesn't settle.** Allocating and releasing a 1080p scratch frame edits 1,519 entries every time. It's on no route, so that may be meant, but README.md lists "allocate frames of one size" as a way to settle down.

README.md's other warnings are true, and earlier tickets have settled them. The two that can do harm without a refusal are that a second release unfreezes a later loan, and that another machine's Process can read this one's buffers. The rest cost memory or frames: a loan of one byte keeps 1,520 pages, a full machine refuses a gift or a take, and a stalled subscriber keeps a closed feed's frames.

### What I tried
- 10,000 random sessions of 1,500 steps, against a model of my own. They had partial gifts, onward loans, exits and feeds with `from_latest`, on tight and roomy machines with four values of `max_ready`. Bytes, zeros at the edges, which calls were refused, claims, counts and room all agreed, and every page was free at the end.
- 20,000 random pipelines of up to three stages, which lend or give, strip headers and hold frames, to see which settle down.
- The least and greatest addresses and sizes, with extreme prices and `Routes`, on machines of 0, 1, 100 and 2^32 - 1 pages.
- 400,000 each of feeds, loans in one chain, and previews that start from the latest frame and exit. Each took under a second.
- README.md's two programs, and the demo.
- Two slips in a scratch copy: an unsubscribe that drops another subscriber's waiting frame, and a take that reports the wrong work. Every claim was still proved, and only tests failed.

## 2027-01-08, a second review, at 528ea27
I looked where the first review didn't: at restarts, real memory, several gifts from one buffer, and streams that run side by side. I found four more bugs, and no wrong bytes, lost pages or panics. The code hasn't changed, so the three above are still open.

### Bugs
Each has the default costs and no `Routes`.

**1. Once capture has restarted twice, its ring never settles.** On 6,000,000 pages, with one recorder throughout, run this three times. It's an hour of a one-minute replay ring, with one packet that never repeats after each frame:
```stet
capture = machine.spawn()
ring = List.filled_by(3600, _ => machine.allocate(capture, 6_220_800))
pool = machine.allocate(capture, 216_010 * 4096)
for n in 0..216_000 {
  machine.release(recorder, machine.lend(capture, recorder, ring[n % 3600]).buffer)
  machine.release(recorder, machine.lend(capture, recorder, pool.part(n * 4096, 40_960)).buffer)
}
machine.exit(capture)
```
- Right answer: after three laps, the frames' loans edit no page entries (rule 5). README.md says that up to three senders can't crowd out a fourth's frames, and that more can "only if the process needs over 16,384 mappings in one lap". Here there are two others, both have exited, and a lap needs 7,200.
- It did: none in the first two runs, and then 1,519 for each frame, for the whole hour, in the third, fourth and fifth. So did a ring of 120 frames with 50 packets after each, over 60 laps. A capture that doesn't restart still edits none after 500,000 frames.

**2. Ready mappings take 1.7 GB of real memory, where README.md says under 15 MB.** A muxer borrows encoded frames of just under 2 MiB, and lends each onward as network packets. On 65,536 pages:
```stet
pool = machine.allocate(encoder, 128 << 20)
for n in 0..20_000 {
  got = machine.lend(encoder, muxer, pool.part(n * 4096, 1500 * 1316)).buffer
  sent = List.filled_by(1500, at => machine.lend(muxer, network, got.part(at * 1316, 1316)))
  for loan in sent { machine.release(network, loan.buffer) }
  machine.release(muxer, got)
}
```
- Right answer: under 15 MB for each process. No buffer that's sent is over 2 MiB or scattered, nothing is written, and every loan ends in its own round.
- It did: a peak of 1,715,628 KB, for under six minutes of video on a machine of 256 MiB. With 150 packets a frame, which is 197 KB, it's 184,184 KB. If each packet is returned before the next is lent it's 11,268 KB, and with `max_ready: 0` it's 2,632 KB.

**3. A buffer that's given as two parts edits up to twice its bound, if one is held longer.** On 65,536 pages, of which it uses under 5,000, each round is:
```stet
both = machine.allocate(capture, 12_441_600)
left = machine.give(capture, recorder, both.part(0, 6_220_800)).buffer
right = machine.give(capture, preview, both.part(6_220_800, 6_220_800)).buffer
machine.release(capture, both)
if held is some(before) { machine.release(recorder, before) }
held = left
machine.release(preview, right)
```
- Right answer: at most 3,044 page edits a round, since capture keeps 1,520 pages and then 2 (rule 5). NOTES.md says that two halves edit about as many entries as the buffer has pages, which is 3,038.
- It did: 4,556 to 6,077 in each of the last 1,000 of 216,000 rounds, and at least 6,075 on 1,000,000 pages. If both halves are held for two rounds, it's 3,038. A 1080p frame that's given as planes of 2,073,600 and 1,036,800 bytes, with the second held for a round, edits 762 or 763 where 512 are allowed.

**4. A crop that's given, lent onward and held also passes that bound.** On 65,536 or 1,000,000 pages, each round is:
```stet
frame = machine.allocate(capture, 8_294_400)
got = machine.give(capture, filter, frame.part(0, 2_457_600)).buffer
machine.release(capture, frame)
machine.release(preview, machine.lend(filter, preview, got).buffer)
if held is some(before) { machine.release(filter, before) }
held = got
```
- Right answer: at most 2,850 page edits in the whole round, since capture keeps 1,425 pages (rule 5). Capture allocated the buffer, so README.md's exception for a gift that's given on doesn't apply.
- It did: 3,000 a round after 216,000 rounds, and 3,600 with a second borrower. With two borrowers, it's 1,200 if the crop isn't held, and 1,350 for a larger crop of 2,764,800 bytes.

### For the owner to decide
- **A sender's own packets can crowd out its frames, with no restart.** Bug 1's first run edits 1,519 entries a frame if it has four packets after each, and none with three. A ring of 120 with 200 packets does the same. Those laps need over 16,384 mappings, so it may be meant, but README.md's limits only count buffers in rotation and transfers "from others".
- **A subscriber that never leaves its closed feeds keeps real memory for each.** NOTES.md says that it stays subscribed, and README.md doesn't say to unsubscribe after "ended". After 100,000 restarts of a producer, the program took 79 MB, and at most 13 MB if the subscriber left each feed. Every page was free either way.

### What I tried
- 40,000 runs of up to four streams side by side among three processes: rings, packed rings, feeds, circles of gifts, new buffers that are lent, given or given back, and frames behind headers. Half of the runs changed streams and restarted processes several times first, and half of those were on machines with little memory to spare. All settled down, and every page came back.
- 1,200 real frames of up to 1080p, through a feed on scattered pages that had held other bytes, lent onward from odd offsets, while `costs` changed at random and copies of the machine were shut down. `read` and `scan` gave the right bytes and zeros, and it settled once the costs did.
- An hour each of packets of random sizes, alone and beside newly allocated frames, for time, real memory and harm to the frames.
- Giving a buffer away a page at a time, from front to back. 4 GiB takes 0.16 s, but 1 GiB with no two pages together takes 11 s. I don't count that, since a streamer wouldn't have such a buffer.
- Writing to the machine from inside its own `scan`, which the compiler refuses.
