# Notes

## Open questions
There are none.

## Rules that always hold
1. Every access in my batch is served, and I read what was last written at its address. That's so
   on either side, however large the batch is, and whatever has been advised or prefetched.
2. Only one writable copy of a page ever exists, and no page is left with no copy.
3. A speculative fetch never evicts a page that my current batch needs, or a kept page.
4. A kept page isn't evicted while a frame holds a page that's neither kept nor needed by my batch.
5. A remote array never takes a frame.
6. However often my batch names a page, that page is fetched at most once.
7. A transfer is skipped only for a page that I overwrite, and a batch that does nothing but
   overwrite whole pages fetches nothing.
8. The host takes a page away from the accelerator only by writing it.
9. Every byte that crosses the link is reported, under the array that it belongs to.
10. A batch that's refused changes nothing.
11. The same calls always give the same counts.

## Other rules
These are the ones that SPEC.md, README.md and the pages that it links to don't give.

- The host's faults are sorted, merged and grown as the accelerator's are, but it never backs off.
- Neighbors of the accelerator's write fault are moved and arrive writable. Other neighbors, and all
  of the host's, arrive as read-only copies.
- Writing a shared page is a fault, but transfers nothing and grows no neighborhood.
- Pinned pages, and pages past an array's end, aren't counted as part of a neighborhood.
- If the spare frames can't hold all of a batch's neighbors, those at the lowest addresses come.
- Pinning counts only the accelerator's batches as time. A prefetch doesn't count as a crossing, but
  sending back an evicted page does.
- A pin that has run out is lifted when the accelerator next touches its block.
- Advice holds whatever the options are, so a remote array is pinned even with pinning off.
- After a change of advice, an array's guesses are still open or wrong.
- An access of no bytes touches no block, so it doesn't move a stream.
- A freed array stays in the report, and asking for its advice gives the last that it had.
- Another Memory's array passes for one of this Memory's own if it has the same name, address and
  size, in `free`, `traffic`, `advise` and `advice`.
- A page's size is any power of two up to 2^56, but addresses and counts panic at 2^63. Each array
  takes at least 64 pages of addresses, so at the largest size the third array panics, as does an
  array's 128th transfer in one direction. With 1 GiB pages, that's 2^27 arrays or 2^33 pages sent.
- Every array has to fit in the real machine's memory. The accelerator's size takes none of it.
- A large array takes real memory as it's written, on Linux usually 2 MB at a time. So one that's
  written in only a few scattered places takes far more than those bytes.
