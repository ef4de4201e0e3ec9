# Notes

## Open questions
- Does moving a page "across a simulated link" have to copy its bytes in real memory? We take it
  that it doesn't, since no caller can tell. A page faults, takes a frame, is evicted and counts as
  traffic, but its bytes are stored once. A link to a real device would need the copying back.
- Does "only one writable copy" allow copies that can't be written? We take it that it does. Both
  sides may hold a page while they only read it, so evicting an input matrix costs no traffic.
- What makes a neighborhood's page "wanted"? We count the pages that the batch faults on and those
  that the side already holds, so that a scan of one page at a time also gets growing transfers.
- Which pages does a batch "need"? We take the widest reading: every page that it touches, whether
  or not that page faulted, until the whole batch is done.
- Must a Memory refuse every array from another one? We take it that it needn't. One with the same
  name, address and size as its own passes for it, in `free` and `traffic`. Telling them apart takes
  a random id, for which every importer would have to grant `may use Random`.
- Should prefetching back off when its guesses go unused? It doesn't, and they may evict what the
  next batch needs. Reading 5 of each row's 8 pages, for 600 rows and 100 passes with 4,096 frames,
  moves 1,966 MB, against 12 MB with `prefetch: false`. Evicting unused guesses first might cure
  that, but needs a record of which pages were used.
- How slowly may a page go back and forth, and still be "bouncing"? By default, once in 64 batches.
  The counter in bench/study.stet crosses once in 80, so it's never pinned, and moves 67 MB. With a
  window of 128 it's pinned part of the time, and moves 47 MB.
- May addresses be reused? We take it that they mayn't, so that a stale one is always refused. But
  then a freed array's page table is never released: it's about 130 bytes for each block of 64
  pages, so allocating and freeing 1 GiB 4,000 times leaves 2 GB in use.

## Rules that always hold
1. I read what was last written at an address, whichever side wrote it and whichever side I ask.
2. Only one writable copy of a page ever exists, and no page is left with no copy.
3. A speculative fetch never evicts a page that my current batch needs.
4. Every access in my batch is served, even if the batch is larger than the accelerator's memory.
5. However often my batch names a page, that page is fetched at most once.
6. Every byte that crosses the link is reported, under the array that it belongs to.
7. A batch that's refused changes nothing.
8. The host takes a page away from the accelerator only by writing it.

## Other rules
- The host's faults are sorted, merged and grown just as the accelerator's are.
- Neighbors of the accelerator's write fault are moved and arrive writable. Other neighbors, and all
  of the host's, arrive as read-only copies.
- Writing a shared page is a fault, but transfers nothing and grows no neighborhood.
- Pinned pages, and pages past an array's end, aren't counted as part of a neighborhood.
- If the spare frames can't hold all of a batch's neighbors, those at the lowest addresses come.
- Within a block, the lowest pages are evicted first.
- Pinning counts only the accelerator's batches as time. A prefetch doesn't count as a crossing,
  but sending back an evicted page does.
- A pin that has run out is lifted when the accelerator next touches its block.
- A freed array stays in the report.
- A page's size is any power of two up to 2^56, but addresses and counts panic at 2^63. Each array
  takes at least 64 pages of addresses, so at the largest size the third array panics, as does an
  array's 128th transfer in one direction. With 1 GiB pages, that's 2^27 arrays or 2^33 pages sent.
- Every array has to fit in the real machine's memory. The accelerator's size takes none of it.
- A large array takes real memory as it's written, on Linux usually 2 MB at a time. So one that's
  written in only a few scattered places takes far more than those bytes.
