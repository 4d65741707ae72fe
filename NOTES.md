# Notes

## Open questions about the spec
- **What happens to a write to a lent frame?** The spec only says that the frame can't change. Here the write is refused with `:lent`. It isn't turned into a copy.
- **Which methods are "permitted"?** Here, remapping needs a whole page in the buffer, either method needs enough free memory, and a caller may insist on one of them.
- **Does "costs less" look ahead?** Here it doesn't. Each transfer is priced alone, with the mappings that are ready at that moment. So if a table prices a page's edit above its copy, a stream that has once been copied into a ready mapping is copied for ever, though one remap would soon pay for itself. With the default table, that only happens to a frame of five whole pages.
- **Should every steady stream settle down?** Here the three kinds that README.md lists don't. A ring of 64 1080p frames edits no entries, and a ring of 65 edits 1,519 for every frame. The limits could grow with the stream, at the cost of keeping more tables.
- **Should a second release of a buffer always be refused?** Here it isn't, if a later buffer has the same address and size, which is usual in a steady stream. It then ends that later loan, and the lender may write. Refusing it would take a handle in place of an ordinary address.
- **Should another machine's Process be refused?** Here it isn't. It may act as the process that this machine spawned in the same turn, and reach that one's buffers.
- **Should a released buffer keep the pages that aren't on loan?** Here it keeps them all until its last loan ends, even if that's a copy of one byte.
- **Should a full machine be able to give a whole buffer?** Here a partial page needs a free page to be copied to, even though the giver's is about to be freed. So it's refused with `:out_of_memory`.

## Rules that must always hold
1. A frame that I lent can't change until every borrower has returned it or exited, even if I free it or exit first.
2. I receive exactly the buffer's bytes, and never see a byte from outside it.
3. Once I've returned a frame or given it away, I can't reach the pages that its receiver or lender has, even where a mapping is kept ready.
4. Each transfer uses whichever permitted method costs less according to the table.
5. A steady stream of large frames copies only their partial pages, and edits no page's entry, apart from the kinds that the open questions name.
6. No memory is lost: when everyone has let go of a buffer, its pages are free again.
7. A call that's refused changes nothing.

## Other rules that a user would notice
- Both methods have the same effect on what each process may read and write. A frame that's lent by copying is frozen too.
- A receiver's address has the same offset in its page as the sender's had.
- A process can read all of any page that it has, and write all of one that it owns, even past its buffer's ends. It can only transfer what's inside the buffer.
- The bytes next to a lent frame can be written, even in the same page. The fault that lets such a write through isn't counted as work.
- The holes that a partial gift leaves can't be filled again.
- A borrower that lends a frame onward keeps its whole loan going until the later borrower is done.
- An empty buffer can't be allocated or transferred. Reading or writing no bytes succeeds at any address.
- A process may lend or give to itself.
- A ready mapping holds no physical memory, and its addresses are used again. So are other free addresses, once a process has been through all 2^56. An address that was released may thus come to name a later buffer, as a freed pointer can.
- Each count in `work` goes up to 2^63, which is 36 years of newly allocated 8K frames at 60 a second. A call that would take it further panics.
- A Process is only meaningful to the machine that spawned it.
