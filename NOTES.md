# Notes

## Rules that must always hold
1. A frame that I lent can't change until every borrower has returned it or exited, even if I free it or exit first.
2. I receive exactly the buffer's bytes, and never see a byte from outside it.
3. Once I've returned a frame or given it away, I can't reach its pages, however many mappings are kept ready.
4. Each transfer uses whichever permitted method costs less according to the table.
5. Within README.md's limits, my steady stream, or my feed of frames of one length, settles down, whoever has exited before. It then edits no page's entry, and copies only the partial pages of large frames. The one exception is giving part of a buffer, where a whole round may edit two entries for each page that the giver keeps. A feed's frames that are never taken cost no copying or page edits.
6. No memory is lost. A buffer's pages are free as soon as everyone has let go of it, and a closed feed's frame as soon as it's neither waiting nor held.
7. A call that's refused changes nothing.
8. Once a process has exited, it holds nothing, and has no feed or subscription.
9. What's kept ready stays bounded, even for buffers that never repeat, and within the real memory that README.md gives, however its buffers were used.
10. However long a subscriber stalls, or whoever it lends to, my claim on an open feed succeeds, and no other subscriber misses a frame because of it, so long as there's memory for its takes.
11. A frame that I take has exactly the bytes that were published under its number. Each publication since I subscribed, and the latest before that if I started from it, is taken once, in order, or is waiting, or is counted as missed.
12. My subscribing, even from the latest frame, copies nothing, edits no entries, takes no pages, uses up no publication's number, and changes no other subscriber's counts or waiting frames.

## Other rules that a user would notice
Machines and buffers:
- An empty buffer can't be allocated or transferred. Reading or writing no bytes succeeds at any address.
- A process can read all of any page that it has, and write all of one that it owns, even past its buffer's ends. It can only transfer what's inside the buffer.
- A ready mapping's addresses are used again. So are other free addresses, once a process has been through all 2^56. An address that was released may thus come to name a later buffer, as a freed pointer can.
- Each count in `work` goes up to 2^63, which is 36 years of newly allocated 8K frames at 60 a second. A call that would take it further panics.

Loans and gifts:
- A process may lend or give to itself.
- Remapping needs a whole page in the buffer, and either method needs enough free memory.
- Each transfer is priced alone, with the mappings that are ready at that moment, and no looking ahead. So if a table prices a page's edit above its copy, a stream that has once been copied into a ready mapping is copied for ever. With the default table, that only happens to a frame of five whole pages.
- Both methods have the same effect on what each process may read and write. A frame that's lent by copying is frozen too.
- A receiver's address has the same offset in its page as the sender's had.
- The bytes next to a lent frame can be written, even in the same page. The fault that lets such a write through isn't counted as work.
- If the giver of a part keeps fewer pages than it loses, `work` counts entering those in a new table and pointing its directory at that. Otherwise it counts clearing the gift's entries.
- The holes that a partial gift leaves stay until the buffer is released. A release then counts an edit for each entry that it puts back to keep the mapping ready.

Ready mappings:
- An allocation or a copy never uses a mapping that was made for a remap.
- When parts of a stream's buffers are held, a new buffer at first gets other pages in their place. Once they're seen to come back, each buffer in rotation gets pages of its own, if there's memory for that.
- When a full process looks for the sender with the most mappings, what it allocated itself counts as one more sender's. The senders that have exited count as one, and theirs also go before any newer one of the sender that has the most.
- A sender loses its longest idle mapping, but its frames that keep coming round go after its buffers that don't.

Feeds:
- A feed's first claim gets its first frame, and each later one looks onward from the frame that was last published.
- A claim and a publication each count an edit to the frame's directory entries, since they change what the producer may do with it.
- A write to a frame that's on loan and isn't claimed is refused with `:not_claimed`, and not `:lent`.
- Closing a feed drops a claim that wasn't published.
- A call that needs an open feed is refused with `:closed` before it's asked who the producer is. A call by a process that has exited is refused with `:exited` before either.
- A producer may subscribe to its own feed.
- A process that subscribes again starts with none held or missed. Frames that it still holds from before use the feed's room, and not its new limit. If it starts from the latest frame, that waits even if it still holds it, and taking it makes a second loan.
- Subscribers that leave while holding the same frame keep one of the room for each of their loans.
- A subscriber that has been told "ended" can ask for its counts until it leaves.
