# Reviews

## 2027-01-08, at 78da44c
I found three steady streams that don't settle down. I found no wrong bytes, lost pages or panics.

### Bugs
Each breaks rule 5 of NOTES.md, and SPEC.md's "a steady stream should need almost no copying or table changes". Each is on `Machine.new(pages: 65_536)`, with the default costs and no `Routes`, and uses under 5,000 pages at once. README.md says that settling takes two or three laps. I ran each for 216,000 rounds, which is an hour at 60 a second.

**1. A process that keeps a header for longer than the frame behind it lasts.** Each round:
```stet
got = machine.give(capture, splitter, machine.allocate(capture, 6_220_864)).buffer
frame = machine.give(splitter, recorder, got.part(64, 6_220_800)).buffer
machine.release(recorder, frame)
if held is some(before) { machine.release(splitter, before) }
held = got
```
- Right answer: at most 4 page edits a round, since the splitter keeps two pages. README.md only excuses a gift that has half or less of it given on, and no buffer here fails to repeat.
- It did: 1,522 page edits a round, after 1,000 rounds and after 216,000. It's the same on 200,000 or 1,000,000 pages. If the splitter releases `got` in its own round, it's 2.

**2. A filter that crops newly allocated frames.** It borrows the top third of a 1080p RGBA frame, and gives an output of that size to a recorder that holds it for a round:
```stet
frame = machine.allocate(capture, 8_294_400)
machine.release(filter, machine.lend(capture, filter, frame.part(0, 2_764_800)).buffer)
machine.release(capture, frame)
sent = machine.give(filter, recorder, machine.allocate(filter, 2_764_800))
if held is some(before) { machine.release(recorder, before) }
held = sent.buffer
```
- Right answer: no page edits. README.md only excuses two streams that meet if their partial pages differ, and these have none.
- It did: 2,025 page edits in the last round. It was also still editing on 20,000, 200,000 and 1,000,000 pages. With a page of padding in the output, it edits none after the third round.

**3. A ring whose frames go to one process both with and without their header.** Capture allocates three frames of 6,220,864 bytes. Each round, with the next of them:
```stet
machine.release(recorder, machine.lend(capture, recorder, frame).buffer)
machine.release(recorder, machine.lend(capture, recorder, frame.part(64, 6_220_800)).buffer)
```
- Right answer: no page edits, since both loans are from a ring. README.md's exception for differing partial pages is only for newly allocated buffers.
- It did: 1,520 page edits in the last round, on all four sizes of machine. Either loan alone edits none.

### For the owner to decide
- **A preview can still open black on a still slide.** This is NOTES.md's open question, and the ticket's own feed of six frames reaches it. A recorder ("in order", limit 3) stalls on 0 to 2, and a preview ("newest", limit 2) holds 3 and 4. Capture publishes 5, and claims its next frame. The preview exits, and a new one subscribes from the latest frame. It's told "nothing yet", with none missed, until the picture changes.
- **A "newest" preview can be left on the old slide.** With a limit of 1, it holds 0 while capture publishes 1. It returns 0, and is told "nothing yet", with 1 missed. The tickets ask for that, but it's the same wait that `from_latest` was meant to end. Unsubscribing and subscribing from the latest frame gets it 1, which README.md doesn't mention.
- **A buffer that's never sent doesn't settle.** Allocating and releasing a 1080p scratch frame edits 1,519 entries every time. It's on no route, so that may be meant, but README.md lists "allocate frames of one size" as a way to settle down.

README.md's other warnings are true, and earlier tickets have settled them. The two that can do harm without a refusal are that a second release unfreezes a later loan, and that another machine's Process can read this one's buffers. The rest cost memory or frames: a loan of one byte keeps 1,520 pages, a full machine refuses a gift or a take, and a stalled subscriber keeps a closed feed's frames.

### What I tried
- 10,000 random sessions of 1,500 steps, against a model of my own. They had partial gifts, onward loans, exits and feeds with `from_latest`, on tight and roomy machines with four values of `max_ready`. Bytes, zeros at the edges, which calls were refused, claims, counts and room all agreed, and every page was free at the end.
- 20,000 random pipelines of up to three stages, which lend or give, strip headers and hold frames, to see which settle down.
- The least and greatest addresses and sizes, with extreme prices and `Routes`, on machines of 0, 1, 100 and 2^32 - 1 pages.
- 400,000 each of feeds, loans in one chain, and previews that start from the latest frame and exit. Each took under a second.
- README.md's two programs, and the demo.
- Two slips in a scratch copy: an unsubscribe that drops another subscriber's waiting frame, and a take that reports the wrong work. Every claim was still proved, and only tests failed.
