# The exact rules

[README.md](README.md) defines the words that are used here, and gives
[the steps by which a batch is served](README.md#how-a-batch-is-served). This page gives each rule
exactly, and says where it does badly. The figures are for the default options, and tests check
them. [NOTES.md](NOTES.md) has a few smaller rules.

## Overwriting a page

A write **overwrites** a page if that one write covers every byte of it. Smaller writes don't add up
to an overwrite, and an array's short last page is never overwritten.

When either side faults on a page that it lacks, just to overwrite it, the transfer is skipped. That
goes for every call that writes, whatever the options are. The overwrite has to be the batch's first
access to the page, so a page is still fetched if the batch reads it or writes part of it earlier.
- It counts as a fault, and repeats count as duplicates.
- The page becomes that side's alone. On the accelerator it takes a frame, room is made as for any
  fetch, and it's sent back if it's evicted.
- It adds no transfer and no bytes, and the pages on either side of it don't share a transfer.
- It isn't a crossing, so a page that the sides only overwrite in turn isn't pinned. One that's
  already bouncing is pinned as usual, and writing a pinned page costs remote bytes.
- It grows no neighborhood. In the neighborhood of another fault, it counts as already there.

These fill a 16.8 MB array with one write to a batch, and have 1,024 frames. The accelerator also
sends back 12.6 MB in each of its fills, and those transfers are counted here.

| Each write | Fetched | Faults | Transfers |
|-|-:|-:|-:|
| The accelerator's, of one page | 0 | 4,096 | 3,072 |
| Of 8 pages | 0 | 4,096 | 384 |
| Of 32 KiB, starting 8 bytes into a page | 14.9 MB | 704 | 448 |
| Of half a page, which overwrites nothing | 16.8 MB | 448 | 784 |
| The host's, of one page, after the first of those fills | 0 | 1,024 | 0 |

**Where it does badly.** Overwriting faults on every page, since none is prefetched, and pages that
come one at a time are sent back one at a time. Rows should also start and end where pages do, or
the faults at their ends prefetch most of the next rows before those are written.

## Advice

Every array starts as `:automatic`, and you can change that at any time, as in
`memory.advise(table, :keep)`. These have 1,024 frames, and count all the bytes that cross the link
for the array.

| Advice | It suits | For example | Automatic | Advised |
|-|-|-|-:|-:|
| `:keep` | An array that the accelerator reuses | A 2 MiB table that's read 8 times during a scan of 32 MiB | 16.8 MB | 2.1 MB |
| | | A 64 KiB vector that's read 50 times after each of 20 updates | 34.2 MB | 1.3 MB |
| `:stream` | One that's gone through from end to end | 10 passes over a matrix that's 10% too large | 46.1 MB | 8.4 MB |
| `:remote` | One of which little is used between the host's turns | A counter that's written 100 times before each of the host's 40 looks | 168 KB | 32 KB |

**Where it does badly.** Wrong advice can cost more than good advice saves.

| Advice | It's worse for | For example | Automatic | Advised |
|-|-|-|-:|-:|
| `:keep` | A page that bounces, since it's never pinned | The sides write a word in turn, 1,000 times each | 73 KB | 8.2 MB |
| | Other arrays, once it's no longer used | 10 passes over 2 MiB, beside an idle table of 3 MiB | 2.1 MB | 21 MB |
| | More than fits, which leaves no frame for a guess | 10 passes over a matrix that's 10% too large | 1,260 faults | 10,348 |
| | A batch that doesn't fit, if it's left one frame | One batch over 32 MiB | 128 transfers | 7,184 |
| `:stream` | A scan that looks back | A scan of 32 MiB that also reads 128 pages behind | 33.6 MB | 62.9 MB |
| `:remote` | An array that's read again and again | 1,000 reads of 64 KiB | 66 KB | 66 MB |

**Keep.** A *kept page* is one of the array's on the accelerator, other than a wrong guess. The
array's pages are never pinned, and the host still takes one by writing it.
- Prefetching, for any array, gets only the frames that hold neither a kept page nor a needed one.
- A batch that fits evicts kept pages last, and only as many as it must.
- A batch that doesn't fit works through the other frames. If kept pages hold every frame, it evicts
  one, from the most recently used block, and works through that frame.

**Stream.** A stream is *at* the blocks that were touched by the latest of the accelerator's batches
to touch the array, even one from before the advice, and has *left* its other blocks. The blocks
that it's at are treated as automatic, so a pass that's all one batch leaves none to evict early.

**Remote.** The array's pages are evicted at once, and show as pinned for as long as the advice
lasts. The accelerator's accesses count as remote bytes, and not as faults or pinned pages.

So a batch evicts the pages that it doesn't need in this order. Apart from wrong guesses, a block's
least recently used pages go first.
1. Wrong guesses, lowest address first.
2. Pages in blocks that any stream has left, most recently used block first.
3. Other pages that aren't kept, least recently used block first.
4. Kept pages, least recently used block first, if the batch fits.

A batch uses its blocks in order of address, and then uses those that it fetches pages for again, in
the same order, even if their transfers are skipped. That settles every tie.

A change of advice lifts the array's pins and forgets its crossings. It applies to the pages already
on the accelerator, whose blocks keep their place in the order of use, and only a change to remote
moves any. Repeating an array's advice changes nothing, and giving advice isn't a batch. Advice for
an array that's freed or unknown fails with `NotAllocated`.

## When an array doesn't fit

These three rules make no difference to a program whose arrays all fit on the accelerator together.

### When a pin runs out early

A page's pin is **metered** if the page has been evicted, not counting evictions from before its
previous pin or up to its array's latest change of advice. Such a pin also runs out once the page's
remote bytes under it add up to a page's size, which is what a fetch would have cost. It's lifted
when a later batch of the accelerator's touches its block, and the page then has to cross 4 more
times to be pinned again.

So a tile that's read again and again soon comes back, but with the default options one word in
each batch never uses a pin up. These have 1,024 frames, and count all the bytes that cross the
link.

| The accelerator's reads | Moved |
|-|-:|
| Each half of 8 MiB 30 times in turn, for 50 rounds, which is 419 MB with pinning off | 520 MB |
| A word of every page of 16 MiB, in each of 64 batches, which is 810 MB with pinning off | 57 MB |
| 512 bytes of every page of 16 MiB, in each of 256 batches | 1,374 MB |

**Where it does badly.** Wide columns keep using their pins up, and their pages then cross again for
no gain. The last row moves 1,374 MB to read 537 MB. Tiles also move somewhat more than they would
with pinning off.

### Which of a block's pages go first

A page is **used** by each of the accelerator's batches that touches it or brings it in. When a
block gives up only some of its pages, the least recently used go first, and the lowest of those
that were last used by the same batch. Wrong guesses still go before all others, by address.

So the pages of an earlier calculation give way to those of the next, once it's their block's turn.

| The accelerator's reads | Moved |
|-|-:|
| 100 passes over 8 of each row's 64 pages, after 16 others, with 64 rows and 1,024 frames | 2.1 MB |
| The same with a column to a batch, and not a row | 14.2 MB |
| 100 passes that touch each of 64 pages in two batches, with 60 frames | 26.2 MB |

**Where it does badly.** Unused pages don't go ahead of other blocks' pages. They stay in a block
whose turn never comes, and the traffic then never stops, even for a calculation that fits. That can
happen if a batch touches several blocks, as in the second row, or if a stream's old pages are in
blocks that it no longer uses. And a loop in one block that doesn't quite fit loses each page just
before it's wanted, so the last row fetches every page in every pass.

### How wide a neighborhood may be

A block's **allowance** is the accelerator's frames, less one for each page of another block that's
kept, or that the batch needs and isn't pinned. If the array has more pages in the block than that,
a neighborhood is prefetched to the accelerator only if its width, of 2 to 64 pages, is at most the
allowance.

So a neighborhood doesn't evict its own pages to fetch them back again, and a pass in order fetches
about what the array holds. These are for one pass over 16.8 MB, with a page to a batch.

| The earlier work | Frames | Fetched | Faults |
|-|-:|-:|-:|
| Nothing | 64 | 16.8 MB | 448 |
| Nothing | 32 | 16.8 MB | 768 |
| A pass over pages 0 to 4 of each row of 8 | 32 | 16.8 MB | 2,304 |
| A pass over pages 36 to 38 of each row of 64 | 64 | 23.0 MB | 2,023 |

**Where it does badly.** With few frames, a pass takes more faults. And the rule doesn't help with a
guess that's judged wrong just before the pass reaches it, which may be fetched twice, as in the
last row.

## When prefetching backs off

A guess is wrong once the calculation has come round again without it. Only the accelerator's
batches count here, and nothing changes until it has evicted a page to make room. Evictions for a
change to remote don't count.

- Each block's use is divided into **laps**, starting when it's first touched. A batch ends the lap,
  and begins the next, if it touches a page that was touched and then evicted during that lap.
- A prefetched page is an **open guess**, unless it has already been touched in this lap. Wherever
  the page goes, it stays a guess, open or wrong, until a batch touches it.
- When a lap ends, open guesses are **judged wrong** in two places. That's after the batch's touches
  are noted, and before it fetches anything.
  1. In the block's whole array, if that block still has an open guess.
  2. In each block, of any array, where no open guess has been made or touched after the batch that
     began that lap.
- **Wrong guesses** are evicted before any other page, lowest address first, and aren't prefetched
  to the accelerator. They count in a neighborhood like any other page.

So a slow scan of a whole array keeps its guesses, if it moves on at least once in each lap of the
other arrays and the page that it's on isn't evicted.

One pass over all of an array clears its wrong guesses, so the next pass is prefetched in full, with
any number of frames. That's if none of its pages is pinned, no other batch comes between theirs,
and both passes go in ascending order, or both in descending order with a page to a batch.

**Where it does badly.** Prefetching can still cost more than it saves, as the last row shows. These
have 4,096 frames.

| The accelerator's reads | With prefetching | Without |
|-|-:|-:|
| 5 of each row's 8 pages, for 600 rows and 100 passes | 21 MB, 1,885 faults | 12 MB, 3,000 faults |
| 100,000 random pages out of 8,192, one to a batch | 331 MB, 50,859 faults | 209 MB, 51,067 faults |
