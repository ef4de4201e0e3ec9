# Notes

## Open questions
- Should pages that are no longer used also be evicted ahead of other blocks' pages? Only the order
  within a block may change so far. So they stay in a block whose turn never comes, and a
  calculation that fits can still move pages for good. README.md has an example.

## Rules that always hold
1. I read what was last written at an address, whichever side wrote it and whichever side I ask.
2. Only one writable copy of a page ever exists, and no page is left with no copy.
3. A speculative fetch never evicts a page that my current batch needs.
4. Every access in my batch is served, even if the batch is larger than the accelerator's memory.
5. However often my batch names a page, that page is fetched at most once.
6. Every byte that crosses the link is reported, under the array that it belongs to.
7. A batch that's refused changes nothing.
8. The host takes a page away from the accelerator only by writing it.
9. Backing off never keeps a page that I ask for from being served, and never changes what I read.
10. The same calls always give the same counts.
11. A kept page is never evicted for a guess, nor while a frame holds a page that's neither kept nor
    needed by my batch.
12. A remote array never takes a frame.
13. Whatever advice I give, and whenever, I read what was last written and every access is served.
14. A batch that does nothing but overwrite whole pages fetches nothing.
15. A batch with no write of a whole page skips no transfer, and is served by the other rules alone.
16. If my arrays all fit on the accelerator together, the rules for those that don't change nothing.

## Other rules
- A page's bytes are stored once. It faults, takes a frame, is evicted and counts as traffic, but
  crossing the link copies nothing in real memory.
- Both sides may hold read-only copies of a page, so evicting an input matrix costs no traffic.
- A neighborhood's wanted pages are those that the batch faults on and those that the side already
  holds, so a scan of one page at a time also gets growing transfers.
- A batch needs every page that it touches, whether or not that page faulted, until it's done.
- Prefetching to the accelerator backs off when its guesses go unused, but not before the
  accelerator first runs out of frames, and not for good. README.md has the exact rule.
- A Memory needn't refuse another's array. One with the same name, address and size as its own
  passes for it, in `free`, `traffic`, `advise` and `advice`.
- Addresses are never reused, so a stale one is always refused. The accepted cost is that a freed
  array's page table stays: about 307 bytes for each block of 64 pages.
- The default pinning window is 64 batches, so a page that crosses less often is never pinned.
- A write overwrites a page if that one write covers all of its bytes. A side that lacks the page
  then takes it with no transfer. README.md has the exact rule.
- That's only if the overwrite is the batch's first access to the page. After a read or a smaller
  write the page is fetched, and what follows an overwrite makes no difference.
- The host's faults are sorted, merged and grown as the accelerator's are, but it never backs off.
- Neighbors of the accelerator's write fault are moved and arrive writable. Other neighbors, and all
  of the host's, arrive as read-only copies.
- Writing a shared page is a fault, but transfers nothing and grows no neighborhood.
- A page whose transfer is skipped grows no neighborhood, and is already there for other faults'.
  It takes a frame, and puts its block in the order of use, just as if it had been fetched.
- Pinned pages, and pages past an array's end, aren't counted as part of a neighborhood.
- A neighborhood isn't prefetched to the accelerator if it's wider than the frames that its block
  has to work with. README.md has the exact rule.
- If the spare frames can't hold all of a batch's neighbors, those at the lowest addresses come.
- Within a block, the least recently used pages are evicted first, once no wrong guess is left.
  README.md has the exact rule.
- Pinning counts only the accelerator's batches as time. A prefetch or a skipped transfer doesn't
  count as a crossing, but sending back an evicted page does.
- The pin of a page that had been evicted also runs out once it has cost a page's size in remote
  bytes. README.md has the exact rule.
- A pin that has run out is lifted when the accelerator next touches its block.
- Each array is advised as automatic, keep, stream or remote. README.md has the exact rules.
- Advice holds whatever the options are, so a remote array is pinned even with pinning off.
- A change of advice lifts the array's pins and forgets its crossings. Its guesses stay as they are,
  and so does the record of when its blocks were used.
- Making an array remote is no sign that frames have run out, so those evictions end no lap.
- Advice for a freed array is refused, but asking for its advice gives the last that it had.
- An access of no bytes touches no block, so it doesn't move a stream.
- A freed array stays in the report, but its record of crossings and pins is released.
- A page's size is any power of two up to 2^56, but addresses and counts panic at 2^63. Each array
  takes at least 64 pages of addresses, so at the largest size the third array panics, as does an
  array's 128th transfer in one direction. With 1 GiB pages, that's 2^27 arrays or 2^33 pages sent.
- Every array has to fit in the real machine's memory. The accelerator's size takes none of it.
- A large array takes real memory as it's written, on Linux usually 2 MB at a time. So one that's
  written in only a few scattered places takes far more than those bytes.
