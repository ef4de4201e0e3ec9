# Reviews

## 2027-01-08, at c9497cd

**No bug found.** Four gaps that README.md or NOTES.md already names can cost a user a lot, and are
listed below for the owner to decide.

### What I tried
- Known answers: 300 workloads against a flat copy of the bytes, in an optimized build. They had
  pages of 1 byte to 1 GiB, batches of up to 9,000 overlapping accesses, sizes on each side of the
  limits for threads, and changing advice.
- Long runs: 300 of 1,200 batches each, against the plain version in tests/model.tests, whose own
  runs are much shorter. They mixed advice, frees, overwrites and long pins. The bytes, counts and
  placement all agreed.
- 1,200 repeated calculations over columns that fit, as automatic, kept and stream arrays. In a new
  Memory, traffic always stopped.
- Edges: empty arrays, accesses and batches, the least and greatest addresses, sizes of 2^56, and
  names that are empty, repeated, wide or hold control characters.
- A million arrays, allocated, advised as remote, reported and freed in 3 s.
- README.md's example as another project's import, the demo's figures, and four of the five rows of
  the table of overwrites. All match.

### For the owner to decide
These have the default options. To touch a page is to access its first 8 bytes.

1. **After a change of columns, a calculation that fits may never stop moving pages.** There are
   1,024 frames, and 64 rows of 64 pages. The accelerator reads by touching, with a row to a batch.
   It makes 5 passes over pages 48 to 63 of each row, and then 100 over pages 0 to 7. Those need
   only half of the frames, and 2.1 MB would do. They move 109 MB, half of it in the last 50 passes.
   Turning prefetching off doesn't help, nor does `:stream`, and `:keep` makes it 210 MB. With pages
   0 to 15 first and then 48 to 55, it's 2.1 MB. NOTES.md has this as "the lowest pages are evicted
   first". Should pages that are no longer used give way?
2. **Rows that aren't a whole number of pages gain little from overwriting.** There are 1,024
   frames, and the accelerator fills 16.8 MB with a row to a write. Rows of 1,000 floats still fetch
   15.9 MB, and rows of 10,000 fetch 8.2 MB, though only 0.8 MB of that array is in pages that two
   rows share. This follows the ticket's rules, and README.md says to align rows. Is that enough?
3. **Advising many arrays can take quadratic time.** There are 100,000 arrays of one page, all
   touched in order and all on the accelerator. Advising each as `:keep` takes 13 ms in that order,
   and 91 s in reverse (0.7 s for 10,000 arrays, and 13 s for 40,000). Making 40,000 kept arrays
   automatic takes 5 ms, or 10 s if a 4 GiB array has come to the accelerator since. README.md says
   that a change may go through all the blocks there, but its figure of 0.2 ms is for 10,000 arrays.
4. **Overwrites alone can still get a page pinned, and then each one crosses the link.** The sides
   write a word of one page in turn, twice each. The accelerator then overwrites the page in each
   of 100 batches, and the host leaves it alone. That costs 409,600 remote bytes, where taking the
   page would cost none. The ticket kept the rules of pinning. Should an overwrite be spared?

I also confirmed that `free` takes another Memory's array for its own if the name, address and
size match. The owner has already accepted that.
