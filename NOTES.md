# Notes

## Open questions about the spec
- **Should the streams that README.md's limits leave out settle down too?** They're those that lose their pages to another buffer, and those beside four or more senders whose buffers never repeat. None settled before. Keeping streams of one size apart mends some, but unsettles a few that settle now.
- **If a caller gives just one of `history` and `max_ready`, what's the other?** Here it's the default that a machine with no `Routes` has, and not 64.
- **Which pages does a giver "keep", if it makes several gifts from one buffer?** Here it's those that it has just after each gift. So a buffer that's given as two halves still edits about as many entries as it has pages.

## Rules that must always hold
1. A frame that I lent can't change until every borrower has returned it or exited, even if I free it or exit first.
2. I receive exactly the buffer's bytes, and never see a byte from outside it.
3. Once I've returned a frame or given it away, I can't reach its pages, however many mappings are kept ready.
4. Each transfer uses whichever permitted method costs less according to the table.
5. Within README.md's limits, my steady stream of large frames copies only their partial pages, and edits no page's entry. The one exception is giving part of a buffer, where a whole round may edit two entries for each page that the giver keeps.
6. No memory is lost: when everyone has let go of a buffer, its pages are free again.
7. A call that's refused changes nothing.
8. Once a process has exited, it holds nothing.
9. What's kept ready stays bounded, even for buffers that never repeat.

## Other rules that a user would notice
- A write to a lent frame is refused with `:lent`. It isn't turned into a copy.
- Remapping needs a whole page in the buffer, either method needs enough free memory, and a caller may insist on one of them.
- Each transfer is priced alone, with the mappings that are ready at that moment, and no looking ahead. So if a table prices a page's edit above its copy, a stream that has once been copied into a ready mapping is copied for ever. With the default table, that only happens to a frame of five whole pages.
- A second release ends a later loan that has the same address and size, since receivers get ordinary addresses.
- Another machine's Process isn't checked for.
- A released buffer keeps all of its pages until its last loan ends.
- A gift needs a free page for each of its partial pages, even on a full machine.
- Both methods have the same effect on what each process may read and write. A frame that's lent by copying is frozen too.
- A receiver's address has the same offset in its page as the sender's had.
- A process can read all of any page that it has, and write all of one that it owns, even past its buffer's ends. It can only transfer what's inside the buffer.
- The bytes next to a lent frame can be written, even in the same page. The fault that lets such a write through isn't counted as work.
- The holes that a partial gift leaves stay until the buffer is released. A release then counts an edit for each entry that it puts back to keep the mapping ready.
- A borrower that lends a frame onward keeps its whole loan going until the later borrower is done.
- An empty buffer can't be allocated or transferred. Reading or writing no bytes succeeds at any address.
- A process may lend or give to itself.
- A ready mapping holds no physical memory, and its addresses are used again. So are other free addresses, once a process has been through all 2^56. An address that was released may thus come to name a later buffer, as a freed pointer can.
- Each count in `work` goes up to 2^63, which is 36 years of newly allocated 8K frames at 60 a second. A call that would take it further panics.
