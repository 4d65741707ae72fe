# Notes

## Open questions about the spec
- **How much memory does it take for "each buffer in rotation to have pages of its own"?** A stream whose parts are held for different times settled in every trial with twice that many pages. With just that many, its new mappings can land on each other's pages, and about one drawn stream in 100 never settles. Here that's taken to be README.md's limit on too little memory.

## Rules that must always hold
1. A frame that I lent can't change until every borrower has returned it or exited, even if I free it or exit first.
2. I receive exactly the buffer's bytes, and never see a byte from outside it.
3. Once I've returned a frame or given it away, I can't reach its pages, however many mappings are kept ready.
4. Each transfer uses whichever permitted method costs less according to the table.
5. Within README.md's limits, my steady stream of large frames copies only their partial pages, and edits no page's entry, whoever has exited before. The one exception is giving part of a buffer, where a whole round may edit two entries for each page that the giver keeps.
6. No memory is lost: when everyone has let go of a buffer, its pages are free again.
7. A call that's refused changes nothing.
8. Once a process has exited, it holds nothing, and has no feed or subscription.
9. What's kept ready stays bounded, even for buffers that never repeat, and within the real memory that README.md gives, however its buffers were used.
10. However long a subscriber stalls, or whoever it lends to, my claim on an open feed succeeds, and no other subscriber misses a frame because of it, so long as there's memory for its takes.
11. A frame that I take has exactly the bytes that were published under its number. Each publication since I subscribed, and the latest before that if I started from it, is taken once, in order, or is waiting, or is counted as missed.
12. A feed of frames of one length settles down like any ring, and frames that are never taken cost no copying or page edits.
13. A closed feed's frame is freed as soon as it's neither waiting nor held.
14. Subscribing, even from the latest frame, copies nothing, edits no entries and takes no pages.
15. My subscribing changes no other subscriber's counts or waiting frames, and uses up no publication's number.

## Other rules that a user would notice
- A write to a lent frame is refused with `:lent`. It isn't turned into a copy. A write to a feed's frame that isn't claimed is refused with `:not_claimed`, whether or not it's on loan.
- The streams that README.md's limits leave out needn't settle down.
- The pages that a giver keeps are those that it has just after each gift. So a buffer that's given as two halves edits about as many entries as it has pages.
- Remapping needs a whole page in the buffer, either method needs enough free memory, and a caller may insist on one of them.
- Each transfer is priced alone, with the mappings that are ready at that moment, and no looking ahead. So if a table prices a page's edit above its copy, a stream that has once been copied into a ready mapping is copied for ever. With the default table, that only happens to a frame of five whole pages.
- A second release ends a later loan that has the same address and size, since receivers get ordinary addresses.
- Another machine's Process or Feed isn't checked for.
- A released buffer keeps all of its pages until its last loan ends.
- A gift needs a free page for each of its partial pages, even on a full machine.
- Both methods have the same effect on what each process may read and write. A frame that's lent by copying is frozen too.
- A receiver's address has the same offset in its page as the sender's had.
- A process can read all of any page that it has, and write all of one that it owns, even past its buffer's ends. It can only transfer what's inside the buffer.
- The bytes next to a lent frame can be written, even in the same page. The fault that lets such a write through isn't counted as work.
- The holes that a partial gift leaves stay until the buffer is released. A release then counts an edit for each entry that it puts back to keep the mapping ready.
- A borrower that lends a frame onward keeps its whole loan going until the later borrower is done.
- An empty buffer can't be allocated or transferred. Reading or writing no bytes succeeds at any address.
- A process may lend or give to itself.
- An allocation or a copy never uses a mapping that was made for a remap.
- A ready mapping holds no physical memory, and its addresses are used again. So are other free addresses, once a process has been through all 2^56. An address that was released may thus come to name a later buffer, as a freed pointer can.
- Each count in `work` goes up to 2^63, which is 36 years of newly allocated 8K frames at 60 a second. A call that would take it further panics.
- A feed's first claim gets its first frame, and each later one looks onward from the frame that was last published.
- A claim and a publication each count an edit to the frame's directory entries, since they change what the producer may do with it.
- Closing a feed drops a claim that wasn't published.
- A call that needs an open feed is refused with `:closed` before it's asked who the producer is. A call by a process that has exited is refused with `:exited` before either.
- If the producer has claimed the latest frame again, a subscription from it succeeds with nothing waiting or missed, and starts from the next publication.
- A producer may subscribe to its own feed.
- A process that subscribes again starts with none held or missed. Frames that it still holds from before use the feed's room, and not its new limit. If it starts from the latest frame, that waits even if it still holds it, and taking it makes a second loan.
- Subscribers that leave while holding the same frame keep one of the room for each of their loans.
- A subscriber that has been told "ended" stays subscribed, and can ask for its counts, until it leaves.
