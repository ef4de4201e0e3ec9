# uvm

One address space for a host and a simulated accelerator. Either side can read or write any array,
even one far larger than the accelerator's memory. Pages cross a simulated link when they fault,
and the traffic is reported for each array.

## Using it

Add the package to your program with `stet add PATH/TO/THIS/FOLDER lab/uvm`.

```stet
import lab/uvm { Access, Memory }

fn main() {
  var memory = Memory(256)  // The accelerator has 256 pages of 4 KiB.
  soil = memory.allocate("soil", 8 << 20)

  // Both sides use the same addresses. Each of these calls is a batch of one access.
  memory.write_floats(:host, soil.address, [0.25, 0.5])
  moisture = memory.read_floats(:accelerator, soil.address, 2)
  memory.write_floats(:accelerator, soil.address, moisture.map(level => level / 2.0))
  Console.print("{memory.read_floats(:host, soil.address, 2)}")  // [0.125, 0.25]

  // A batch can have any number of reads and writes. This one reads a word from every page.
  column = List.filled_by(2048, row => {
    Access { kind: :read, address: soil.address + row * 4096, size: 8 }
  })

  var buffer = List.filled(2048 * 8, u8(0))
  memory.run(:accelerator, column, edit buffer)
  Console.print(memory.report())
}
```

| Call | What it does |
|-|-|
| `Memory(accelerator_pages, options)` | Makes the two memories. `Options` has `page_size`, `prefetch` and `pinning`, and can be left out. |
| `allocate(name, size)`, `free(array)` | Makes an array of zero bytes, or releases one. |
| `advise(array, advice)`, `advice(array)` | Says how an array is used, or asks what was last said. It's `:automatic`, `:keep`, `:stream` or `:remote`. |
| `run(side, accesses, edit buffer)` | Runs a batch, with the same results as if it ran in order. The buffer has the accesses' bytes end to end, and must be exactly that long. |
| `read`, `write`, `read_floats`, `write_floats` | Runs a batch of one access, of any length. |
| `traffic(array)`, `report()` | Gives one array's counts, or a table of them all, which shows their advice unless all are automatic. |
| `placement(address)`, `resident_pages()` | Says where a page is, or how many are on the accelerator. |

An access that isn't inside one array fails its whole batch with `BadAddress`.

Use an array or an address only with the Memory that it came from. Every Memory hands out the same
addresses, so a mix-up can read, write or free the wrong array with no error.

In a loop, keep a scratch array instead of making a new one. Each GiB that's freed leaves 1.2 MiB
of page table behind, for as long as the Memory lasts.

[demo/main.stet](demo/main.stet) is a program to start from. It looks for drought tolerance markers
in a matrix four times the size of the accelerator. Prefetching cuts that matrix's faults from
12,288 to 1,344, and pinning cuts a watched counter's traffic from 50 MB to under 4. Advice
then cuts the counter's to 0.1 MB, and the matrix's from 50 MB to 42.

    stet build demo/main.stet -o tmp/demo && tmp/demo

## How a batch is served

This is what happens to automatic arrays. [Advice](#advice) changes parts of it, and a page that's
[overwritten](#overwriting-a-page) needs no transfer.

1. **It's sorted and deduplicated,** so a page faults once, and a block's adjacent pages share a
   transfer. A read leaves a read-only copy on each side, and a write discards the other side's.
2. **Bouncing pages are pinned.** If the accelerator faults on a page that has crossed the link 4
   times, with no gap of over 64 batches, the page stays on the host for 256 batches and is
   accessed remotely. `Pinning` sets those numbers. If the page had been evicted, its pin can
   [run out sooner](#when-a-pin-runs-out-early).
3. **Faults grow into neighborhoods.** Each block of 64 pages is a binary tree. If a node has a
   fault, and more than half of its pages are faults or already there, the rest is fetched too,
   apart from the accelerator's wrong guesses (see below). The accelerator also passes over
   [nodes that are too wide](#how-wide-a-neighborhood-may-be) for it.
4. **Room is made** by evicting wrong guesses, and then other pages that the batch doesn't need,
   from the least recently used blocks, [oldest pages first](#which-of-a-blocks-pages-go-first).
   If the batch itself doesn't fit, nothing is prefetched, and pages that it has finished with give
   way to the rest.

The link is simulated by recording where each page is and counting what crosses. A page's copies
never differ, so its bytes are stored once, and a transfer copies nothing in real memory.

## Overwriting a page

A write **overwrites** a page if that one write covers every byte of it. Smaller writes don't add up
to an overwrite, and an array's short last page is never overwritten.

When either side faults on a page that it lacks, just to overwrite it, the transfer is skipped. That
goes for every call that writes, whatever the options are. The overwrite has to be the batch's first
access to the page, so a page is still fetched if the batch reads it or writes part of it earlier.
- It counts as a fault, and repeats count as duplicates.
- The page becomes that side's alone. On the accelerator it takes a frame, room is made as for any
  fetch, and it's sent back if it's evicted.
- It adds no transfer and no bytes, and the pages on either side of it don't share a transfer.
- It isn't a crossing, so a page that the sides only overwrite in turn isn't pinned. One that's
  already bouncing is pinned as usual, and writing a pinned page costs remote bytes.
- It grows no neighborhood. In the neighborhood of another fault, it counts as already there.

These fill a 16.8 MB array with one write to a batch, and have 1,024 frames. The figures in brackets
are without this rule. The accelerator also sends back 12.6 MB either way, and those transfers are
counted here.

| Each write | Fetched | Faults | Transfers |
|-|-:|-:|-:|
| The accelerator's, of one page | 0 (16.8 MB) | 4,096 (448) | 3,072 (784) |
| Of 8 pages | 0 (16.8 MB) | 4,096 (2,048) | 384 (448) |
| Of 32 KiB, starting 8 bytes into a page | 14.9 MB (16.8 MB) | 704 (704) | 448 (447) |
| Of half a page | 16.8 MB (16.8 MB) | 448 (448) | 784 (784) |
| The host's, of one page, after the first of those fills | 0 (4.2 MB) | 1,024 (1,024) | 0 (112) |

Overwriting faults on every page, since none is prefetched. Rows should start and end where pages
do, or the faults at their ends prefetch most of the next rows before those are written.

## Advice

Every array starts as `:automatic`, and you can change that at any time, as in
`memory.advise(table, :keep)`. These have 1,024 frames, and count all the bytes that cross the link
for the array.

| Advice | It suits | For example | Automatic | Advised |
|-|-|-|-:|-:|
| `:keep` | An array that the accelerator reuses | A 2 MiB table that's read 8 times during a scan of 32 MiB | 16.8 MB | 2.1 MB |
| | | A 64 KiB vector that's read 50 times after each of 20 updates | 34.2 MB | 1.3 MB |
| `:stream` | One that's gone through from end to end | 10 passes over a matrix that's 10% too large | 46.1 MB | 8.4 MB |
| `:remote` | One of which little is used between the host's turns | A counter that's written 100 times before each of the host's 40 looks | 168 KB | 32 KB |

Wrong advice can cost more than good advice saves.

| Advice | It's worse for | For example | Automatic | Advised |
|-|-|-|-:|-:|
| `:keep` | A page that bounces, since it's never pinned | The sides write a word in turn, 1,000 times each | 73 KB | 8.2 MB |
| | Other arrays, once it's no longer used | 10 passes over 2 MiB, beside an idle table of 3 MiB | 2.1 MB | 21 MB |
| | More than fits, which leaves no frame for a guess | 10 passes over a matrix that's 10% too large | 1,260 faults | 10,348 |
| | A batch that doesn't fit, if it's left one frame | One batch over 32 MiB | 128 transfers | 7,184 |
| `:stream` | A scan that looks back | A scan of 32 MiB that also reads 128 pages behind | 33.6 MB | 62.9 MB |
| `:remote` | An array that's read again and again | 1,000 reads of 64 KiB | 66 KB | 66 MB |

**Keep.** A *kept page* is one of the array's on the accelerator, other than a wrong guess. The
array's pages are never pinned, and the host still takes one by writing it.
- Prefetching, for any array, gets only the frames that hold neither a kept page nor a needed one.
- A batch that fits evicts kept pages last, and only as many as it must.
- A batch that doesn't fit works through the other frames. If kept pages hold every frame, it evicts
  one, from the most recently used block, and works through that frame.

**Stream.** A stream is *at* the blocks that were touched by the latest of the accelerator's batches
to touch the array, even one from before the advice, and has *left* its other blocks. The blocks
that it's at are treated as automatic, so a pass that's all one batch leaves none to evict early.

**Remote.** The array's pages are evicted at once, and show as pinned for as long as the advice
lasts. The accelerator's accesses count as remote bytes, and not as faults or pinned pages.

So a batch evicts the pages that it doesn't need in this order. Apart from wrong guesses, a block's
least recently used pages go first.
1. Wrong guesses, lowest address first.
2. Pages in blocks that any stream has left, most recently used block first.
3. Other pages that aren't kept, least recently used block first.
4. Kept pages, least recently used block first, if the batch fits.

A batch uses its blocks in order of address, and then uses those that it fetches pages for again, in
the same order, even if their transfers are skipped. That settles every tie.

A change of advice lifts the array's pins and forgets its crossings. It applies to the pages already
on the accelerator, whose blocks keep their place in the order of use, and only a change to remote
moves any. Repeating an array's advice changes nothing, and giving advice isn't a batch. Advice for
an array that's freed or unknown fails with `NotAllocated`.

## When an array doesn't fit

These three rules make no difference to a program whose arrays all fit on the accelerator together.
Each table's last column is from before there were any of them.

### When a pin runs out early

A page's pin is **metered** if the page has been evicted, not counting evictions from before its
previous pin or up to its array's latest change of advice. Such a pin also runs out once the page's
remote bytes under it add up to a page's size, which is what a fetch would have cost. It's lifted
when a later batch of the accelerator's touches its block, and the page then has to cross 4 more
times to be pinned again.

So a tile that's read again and again soon comes back, but with the default options one word in
each batch never uses a pin up. Wider columns do, and pay for it. These have 1,024 frames, and count
all the bytes that cross the link.

| The accelerator's reads | Moved | Before |
|-|-:|-:|
| Each half of 8 MiB 30 times in turn, for 50 rounds, which is 419 MB with pinning off | 520 MB | 3,641 MB |
| A word of every page of 16 MiB, in each of 64 batches | 57 MB | 57 MB |
| 512 bytes of every page of 16 MiB, in each of 256 batches | 1,374 MB | 452 MB |

### Which of a block's pages go first

A page is **used** by each of the accelerator's batches that touches it or brings it in. When a
block gives up only some of its pages, the least recently used go first, and the lowest of those
that were last used by the same batch. Wrong guesses still go before all others, by address.

So the pages of an earlier calculation give way to those of the next, once it's their block's turn.
The rule doesn't change whose turn it is. Old pages stay in a block that never gets one, and the
traffic then never stops. That can happen if a batch touches several blocks, or if a stream's old
pages are in blocks that it no longer uses. And a loop in one block that doesn't quite fit loses each
page just before it's wanted.

| The accelerator's reads | Moved | Before |
|-|-:|-:|
| 100 passes over 8 of each row's 64 pages, after 16 others, with 64 rows and 1,024 frames | 2.1 MB | 109 MB |
| The same with a column to a batch, and not a row | 14.2 MB | 14.6 MB |
| 100 passes that touch each of 64 pages in two batches, with 60 frames | 26.2 MB | 3.5 MB |

### How wide a neighborhood may be

A block's **room** is the accelerator's frames, less one for each page of another block that's kept,
or that the batch needs and isn't pinned. If the array has more pages in the block than that, a node
is prefetched to the accelerator only if its width, of 2 to 64 pages, is at most the room.

So a neighborhood doesn't evict its own pages to fetch them back again, and a pass in order fetches
about what the array holds. With few frames it takes more faults. And the rule doesn't help with a
guess that's judged wrong just before the pass reaches it, which may be fetched twice. These are for
one pass over 16.8 MB, with a page to a batch.

| The earlier work | Frames | Fetched, and faults | Before |
|-|-:|-:|-:|
| A pass over pages 0 to 4 of each row of 8 | 32 | 16.8 MB, 2,304 | 137 MB, 2,368 |
| Nothing | 32 | 16.8 MB, 768 | 16.8 MB, 448 |
| A pass over pages 36 to 38 of each row of 64 | 64 | 23.0 MB, 2,023 | 23.0 MB, 2,023 |

## When prefetching backs off

A guess is wrong once the calculation has come round again without it. Only the accelerator's
batches count here, and nothing changes until it has evicted a page to make room. Evictions for a
change to remote don't count.

- Each block's use is divided into **laps**, starting when it's first touched. A batch ends the lap,
  and begins the next, if it touches a page that was touched and then evicted during that lap.
- A prefetched page is an **open guess**, unless it has already been touched in this lap. Wherever
  the page goes, it stays a guess, open or wrong, until a batch touches it.
- When a lap ends, open guesses are **judged wrong** in two places. That's after the batch's touches
  are noted, and before it fetches anything.
  1. In the block's whole array, if that block still has an open guess.
  2. In each block, of any array, where no open guess has been made or touched after the batch that
     began that lap.
- **Wrong guesses** are evicted before any other page, lowest address first, and aren't prefetched
  to the accelerator. They count in a neighborhood like any other page.

So a slow scan of a whole array keeps its guesses, if it moves on at least once in each lap of the
other arrays and the page that it's on isn't evicted.

One pass over all of an array clears its wrong guesses, so the next pass is prefetched in full, with
any number of frames. That's if none of its pages is pinned, no other batch comes between theirs,
and both passes go in ascending order, or both in descending order with a page to a batch.

Prefetching can still cost more than it saves, as the last row shows. These have 4,096 frames.

| The accelerator's reads | With prefetching | Without |
|-|-:|-:|
| 5 of each row's 8 pages, for 600 rows and 100 passes | 21 MB, 1,885 faults | 12 MB, 3,000 faults |
| 100,000 random pages out of 8,192, one to a batch | 331 MB, 50,859 faults | 209 MB, 51,067 faults |

## Speed

[bench/study.stet](bench/study.stet) is a drought study on a 1 GiB matrix of floats, with a 256 MiB
accelerator. It takes about 4.2 s on four cores of a Xeon, or 4.8 s on one. Its peak of
1,548 MiB is the matrix, its own 512 MiB of new rows, and 12 MiB for everything else. These times
include the study's own work, and vary by a fifth between runs.

| Part | Time |
|-|-:|
| The host fills the matrix, once | 150 ms |
| In each of 8 rounds, the accelerator reads each row and updates the effects | 220 ms |
| It runs 4,000 batches of 1,024 scattered accesses | 170 ms |
| It reads 32 columns | 33 ms |
| It rewrites 512 MiB in one batch | 25 ms |

A batch uses more than one thread if it has 4,096 accesses, or if it reads or writes 1 MiB by
consecutive accesses of at least 2 KiB. That changes no result. `STET_CORES=1` keeps it to one.

[bench/main.stet](bench/main.stet) uses a 4 GiB array and a 1 GiB accelerator, and needs about
4.3 GB. These are rough times for each 8-byte access, the best of five runs on a busy machine. The
last column has as many pages but makes them tiny, which leaves just the bookkeeping.

| Batches of 256 | 4 KiB pages | 16-byte pages |
|-|-:|-:|
| Random reads of a few resident pages | 20 ns | 20 ns |
| Random reads of all resident pages | 50 ns | 40 ns |
| A sweep that fetches each page | 35 ns | 20 ns |
| Random writes, most of which fetch a page and send one back | 220 ns | 180 ns |
| A million random writes as one batch | 30 ns | 30 ns |

[bench/advice.stet](bench/advice.stet) times that bookkeeping under each kind of advice, with the
same count of pages in one array or in 4,096. It was run in the same way, so compare within a row.

| Nanoseconds an access, for 1 and 4,096 arrays | Automatic | Keep | Stream | Remote |
|-|-:|-:|-:|-:|
| Random reads of resident pages, in batches of 256 | 50, 105 | 39, 79 | 72, 114 | 58, 99 |
| Random writes, in batches of 256 | 179, 287 | 170, 241 | 341, 383 | 89, 136 |
| A sweep, in batches of 256 | 12, 13 | 12, 13 | 14, 14 | 18, 18 |
| A sweep, with a page to a batch | 80, 94 | 208, 206 | 86, 99 | 94, 118 |
| A sweep, all in one batch | 11, 13 | 42, 43 | 11, 16 | 22, 17 |

Those kept arrays are four times too large, so in the last two rows each page is a transfer of its
own.

A change of advice goes through the array's blocks. To start or stop keeping one, it also looks up
each block's place in the order of use, in steps that grow with the logarithm of the blocks on the
accelerator. A change took 3 to 5 ms for a 16 GiB array, or up to 18 ms if its blocks had been used
at random, and 0.5 to 2 µs for each of 100,000 small arrays.

## What's proved, and what isn't

**Proved,** for every sequence of calls, whatever advice is given. The claims are in
[uvm.stet](uvm.stet), and [src/laws.stet](src/laws.stet) states SPEC.md's rules a page at a time.
A batch *fits* if it's the host's, or if the accelerator is large enough for all of the batch's
pages that aren't pinned.
- **You read what was last written,** on either side. A batch leaves memory and its buffer as its
  accesses would one by one, a new array is all zeros, and no call changes any other byte. Floats
  are stored as their bits, with one pattern for every NaN.
- **Only one writable copy of a page exists,** and every page has a copy somewhere. A write always
  goes to a page's only copy.
- **Every fault is served,** however large the batch is, with that side's own copy or a pinned one
  on the host. Serving always ends, and fetches no page twice. If the batch fits, all of its pages
  are still in place at the end.
- **Speculation never evicts a needed page.** A batch that doesn't fit prefetches nothing. In one
  that fits, the accelerator loses no page that it touches, unless that page gets pinned.
- **A batch that only overwrites whole pages fetches nothing.** It can still cause traffic, by
  evicting written pages or writing pinned ones. In any batch, a fetch is skipped just when the
  first access to that page overwrites it.
- **A batch evicts a kept page only as a last resort.** If it fits, that's when it's prefetching
  nothing, has evicted every other page that it doesn't need, and still lacks a frame. If it doesn't
  fit, that's when kept pages hold every frame. A page that's marked as a wrong guess isn't kept,
  and it's only tested that the mark is never on a page that you're using.
- **A remote array never takes a frame,** and all of its pages are pinned. No page of an array
  that's advised to keep is ever pinned.
- Only `advise` changes an array's advice, and it changes no byte. A change lifts that array's pins
  and forgets its crossings, and only a change to remote moves its pages. Other arrays are left
  alone, and a repeat or a refusal changes nothing.
- A batch of the host's takes from the accelerator only the pages that it writes.
- `placement` says where a page is. `resident_pages` is the number of pages that the accelerator
  holds, and never exceeds its size.
- Freeing an array releases its bytes, its frames and its record of crossings and pins, and no other
  array's.
- A read, a write or a batch is accepted exactly when each access is inside one array that hasn't
  been freed. One that's refused changes nothing, and addresses are never reused.
- Sorting and deduplicating a batch loses no page and adds none.
- The neighbors that are chosen for prefetching are those of step 3, with overwritten pages counted
  as already there. The accelerator's wrong guesses are left out, as are nodes over the block's
  limit on width, and as many of the rest are chosen as the block's share of the spare frames
  allows. Working out that limit is only tested.

**Where the proofs stop**
- The rules about pages are proved of the package's record of where each page is, and of which
  pages a batch served, fetched and evicted. They say nothing of the link's traffic. So it's only
  tested that a fetch is counted, that a skipped one costs no bytes, and that an evicted page that
  was written is sent back.
- The bytes are stored once, so they're proved apart from the paging. That this paging would carry
  the right bytes over a real link is only tested, by the plain version below.
- The proofs allow any choice of which pages to pin, which to mark as wrong guesses, and which
  unneeded pages to evict before the kept ones. So they don't say that those choices are good.
- They're about calls that return. `read`, `write`, `read_floats` and `write_floats` are proved to
  end and not to panic, unless a count overflows. So are the paging and the copying in `run`.
  Running out of real memory isn't covered.

A program that imports the package proves some of this again in its own `stet prove` or release,
which takes about three minutes on four cores the first time.

**Checked at run time,** with a panic
- `run`'s buffer is exactly as long as its accesses.
- Counts don't overflow, and nor do addresses in `allocate`. Indexes stay in range in the calls that
  aren't proved free of panics.
- A page is in place when it's served. That's also proved, and the check guards unproved builds.

**Only tested**
- Every traffic count, the array that it's reported under, and the report's table.
- That the neighbors that are chosen are really fetched.
- That a skipped transfer isn't a crossing, and that the rule of overwriting makes no other
  difference to a batch with no write of a whole page.
- Which guesses are judged wrong, and that none is before the first eviction.
- The three rules for [an array that doesn't fit](#when-an-array-doesnt-fit), and that they make no
  difference if all arrays fit.
- Which blocks a stream has left, and that guesses get all the frames that kept pages leave.
- Which pages are pinned and for how long, which are evicted first, how spare frames are shared
  among blocks, and which neighbors arrive writable.

Those are compared, along with the bytes and every page's placement, with a plain version that does
copy each page between two memories. Its random workloads have pages of 1 byte to 8 KiB, batches
large enough for threads, all four calls for one access, overwrites among other accesses, arrays
that come and go, and advice that changes. Two scripts run larger batches through optimized code,
one of them 64 times the size of the accelerator. A third times every change of advice, for 50,000
arrays in three orders.

Other tests check that traffic stops if the sides share no page and the array fits, or if the
accelerator repeats a calculation over columns that fit, in any order. Those start from a new
Memory. After calculations over other columns, it's tested that no block gives up a page in use
before its old ones, and that traffic stops if a batch is a row and no row spans two blocks.
Drawn workloads also test that pinning never doubles the traffic of work that goes tile by tile,
that a first pass in order fetches at most half as much again as its array holds and a second no
more than it holds, and that the second is prefetched as it is in a new Memory.
