# Notes

## Open questions about the spec
- **What happens to a write to a lent frame?** The spec only says that the frame can't change. Here the write is refused with `:lent`. It isn't turned into a copy.
- **Which methods are "permitted"?** Here, remapping needs a whole page in the buffer, either method needs enough free memory, and a caller may insist on one of them.
- **Does "costs less" look ahead?** Here it doesn't. Each transfer is priced alone, with the mappings that are ready at that moment.

## Rules that must always hold
1. A frame that I lent can't change until every borrower has returned it or exited, even if I free it or exit first.
2. I receive exactly the buffer's bytes, and never see a byte from outside it.
3. Once I've returned a frame or given it away, I can't reach its pages, even where a mapping is kept ready.
4. Each transfer uses whichever permitted method costs less according to the table.
5. A steady stream copies only its partial pages, and edits no page's entry.
6. No memory is lost: when everyone has let go of a buffer, its pages are free again.
7. A call that's refused changes nothing.
