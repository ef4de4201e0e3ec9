# Reviews

## 2027-01-08, at c9497cd

**No bug found.** Four gaps that README.md or NOTES.md already names can cost a user a lot, and are
listed below for the owner to decide.

### What I tried
- Known answers: 300 workloads against a flat copy of the bytes, in an optimized build. They had
  pages of 1 byte to 1 GiB, batches of up to 9,000 overlapping accesses, sizes on each side of the
  limits for threads, and changing advice.
- Long runs: 300 of 1,200 batches each, against the plain version in tests/model.tests, whose own
  runs are much shorter. They mixed advice, frees, overwrites and long pins. The bytes, counts and
  placement all agreed.
- 1,200 repeated calculations over columns that fit, as automatic, kept and stream arrays. In a new
  Memory, traffic always stopped.
- Edges: empty arrays, accesses and batches, the least and greatest addresses, sizes of 2^56, and
  names that are empty, repeated, wide or hold control characters.
- A million arrays, allocated, advised as remote, reported and freed in 3 s.
- README.md's example as another project's import, the demo's figures, and four of the five rows of
  the table of overwrites. All match.

### For the owner to decide
These have the default options. To touch a page is to access its first 8 bytes.

1. **After a change of columns, a calculation that fits may never stop moving pages.** There are
   1,024 frames, and 64 rows of 64 pages. The accelerator reads by touching, with a row to a batch.
   It makes 5 passes over pages 48 to 63 of each row, and then 100 over pages 0 to 7. Those need
   only half of the frames, and 2.1 MB would do. They move 109 MB, half of it in the last 50 passes.
   Turning prefetching off doesn't help, nor does `:stream`, and `:keep` makes it 210 MB. With pages
   0 to 15 first and then 48 to 55, it's 2.1 MB. NOTES.md has this as "the lowest pages are evicted
   first". Should pages that are no longer used give way?
2. **Rows that aren't a whole number of pages gain little from overwriting.** There are 1,024
   frames, and the accelerator fills 16.8 MB with a row to a write. Rows of 1,000 floats still fetch
   15.9 MB, and rows of 10,000 fetch 8.2 MB, though only 0.8 MB of that array is in pages that two
   rows share. This follows the ticket's rules, and README.md says to align rows. Is that enough?
3. **Advising many arrays can take quadratic time.** There are 100,000 arrays of one page, all
   touched in order and all on the accelerator. Advising each as `:keep` takes 13 ms in that order,
   and 91 s in reverse (0.7 s for 10,000 arrays, and 13 s for 40,000). Making 40,000 kept arrays
   automatic takes 5 ms, or 10 s if a 4 GiB array has come to the accelerator since. README.md says
   that a change may go through all the blocks there, but its figure of 0.2 ms is for 10,000 arrays.
4. **Overwrites alone can still get a page pinned, and then each one crosses the link.** The sides
   write a word of one page in turn, twice each. The accelerator then overwrites the page in each
   of 100 batches, and the host leaves it alone. That costs 409,600 remote bytes, where taking the
   page would cost none. The ticket kept the rules of pinning. Should an overwrite be spared?

I also confirmed that `free` takes another Memory's array for its own if the name, address and
size match. The owner has already accepted that.

## 2027-01-08, at d7d7ccc

**One minor bug,** in which prefetching doesn't recover when README.md says that it will. I found no
wrong byte, miscount or panic. Three more gaps are listed for the owner.

The inputs have the default options and automatic arrays. A *pass* is the accelerator's reads of the
first 8 bytes of pages, in ascending order, with a page to a batch.

### The bug
**One pass over all of an array doesn't always clear its wrong guesses.**
- Input: there are 32 frames, and 64 rows of 60 pages. Make 3 passes over pages 1 to 6 of each row,
  and then 3 over the whole array.
- Right answer: the second whole pass has 420 faults and fetches 15.7 MB, as every whole pass does
  in a new Memory. README.md says that "one pass over all of an array clears its wrong guesses, so
  the next pass is prefetched in full".
- What it did: the second has 1,564 faults and fetches 64.1 MB. That's worse than the first, which
  has 944 and 58.5 MB. The third is right, and with 64 frames so is the second.

My model of README.md's exact rules has the same faults, so that sentence also disagrees with the
rules above it.

### What I tried
- A model of my own, in Python, that applies README.md's and NOTES.md's rules a page at a time.
  Over 3,000 workloads and 845,000 batches, with advice, frees, overwrites and pins, every count and
  placement agreed after every batch.
- 3,000 changes from columns to whole passes, and about 5,000 sets of forward, backward and
  side-by-side passes, with prefetching and without.
- 11 awkward orders of access, under each kind of advice, with from 1 frame to enough for all. At
  16,384 pages and at 262,144, none took over 330 ns a page.
- Six tasks that each run batches large enough for threads, in their own Memory. They all gave the
  same bytes and counts, on four cores and on one.
- An importer's `stet test`, `stet run` and `stet release`. The release passed in three minutes.
- The three benchmarks. The study's peak matches README.md, and most times are close or better.
  The worst in my one run, the study's scattered batches and a kept sweep, took half as long again.

### For the owner to decide
1. **A pass over some columns can make a later whole pass fetch 8 times the array.** There are 32
   frames, and 512 rows of 8 pages. After one pass over pages 0 to 4 of each row, a whole pass
   fetches 137 MB. It's 16.8 MB in a new Memory, or with prefetching off. The same happens with
   1,024 frames if a kept table holds 992. The next pass is back to normal, but with 32 frames and
   just 8 rows it keeps recurring: 200 whole passes move 459 MB against a new Memory's 74, and 218
   MB of that is in the last 100. README.md says that prefetching can cost more than it saves, but
   its example is under twice as much. Should prefetching back off here too?
2. **Pinning can multiply the traffic of an array that the host never touches.** There are 1,024
   frames and an 8 MiB array. The accelerator reads its first half 30 times, with one `read` each,
   and then its second half 30 times, for 50 rounds. That moves 3,641 MB, of which 3,423 is remote.
   It's 419 MB with pinning off, or if each half is read 60 times. This follows the rule, since a
   fetch after an eviction is a crossing, but working tile by tile is usual for a matrix that
   doesn't fit. Should pages that are reused between evictions be pinned?
3. **Small scratch arrays leave far more behind than README.md's 0.85 MiB for each GiB freed.** I
   allocated, wrote and freed one array at a time. With 4 KiB arrays, the process peaks at 119 MiB
   after 1 GiB, and 475 MiB after 4. With 32 KiB arrays, it's 158 MiB after 10 GiB. That's about 500
   bytes an array, and the figure is only near the mark for large ones. NOTES.md accepts that page
   tables and report rows stay. Is this much acceptable?
