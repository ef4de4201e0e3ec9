# uvm

This package gives a host and a simulated accelerator one address space. It's for calculations whose
matrices are larger than the accelerator's memory, such as a study of drought tolerance. Either side
can read or write any array at the same addresses. The package moves the data across a simulated
link as it's needed, and reports how much traffic each array caused.

## The words that it uses

- A **page** is the unit in which data moves, and is 4 KiB by default. Each starts on the host.
- A **block** is 64 consecutive pages of one array. The package keeps its records block by block.
- A **frame** is the space for one page in the accelerator's memory. When no frame is vacant, a page
  is **evicted** to make room. It's sent back only if the host has no current copy.
- A **fault** happens when a side uses a page that it lacks, or writes one that both sides hold. A
  page that it lacks is **fetched** across the link.
- A **batch** is a list of one side's reads and writes, whose faults are served together. It
  **needs** every page that it touches, until it's done. It **fits** if it's the host's, or if the
  accelerator has enough frames for all of those pages that aren't pinned.
- A **neighborhood** is an aligned run of 2, 4, 8, 16, 32 or 64 pages in a block. Once most of one
  is wanted, the rest is **prefetched**. Such a page is a guess, and a **wrong guess** if the
  calculation comes round again without it.
- A page that keeps crossing the link is **pinned**. It stays on the host for a while, and the
  accelerator reaches just the bytes that it asks for, remotely.
- A write **overwrites** a page if it covers every byte, so the old bytes needn't be fetched.

## A first program

Make a project, and add the package to it.

    stet new study tool empty
    cd study
    stet add PATH/TO/THIS/FOLDER lab/uvm

Put this in src/main.stet, and run it with `stet run src/main.stet`.

```stet
import lab/uvm { Access, Memory, float_size }

fn main() {
  // The accelerator has 256 frames of 4 KiB, and the matrix is eight times as large.
  var memory = Memory(256)
  (plants, row_size) = (2048, 512 * float_size)
  soil = memory.allocate("soil", plants * row_size)

  // The host fills in a row for each plant. Each of these calls is a batch of one access.
  for plant in 0..plants {
    memory.write_floats(:host, soil.address + plant * row_size, List.filled(512, 0.5))
  }

  // The accelerator halves every reading, at the same addresses.
  for plant in 0..plants {
    row = soil.address + plant * row_size
    moisture = memory.read_floats(:accelerator, row, 512)
    memory.write_floats(:accelerator, row, moisture.map(level => level / 2.0))
  }

  // A batch can have any number of accesses. In this one, the host reads a float from every row.
  column = List.filled_by(plants, plant => {
    Access { kind: :read, address: soil.address + plant * row_size, size: float_size }
  })

  var buffer = List.filled(plants * float_size, u8(0))

  // allow(slow-guard): checking the buffer's size costs little beside the batch
  memory.run(:host, column, edit buffer)
  Console.print("The first column adds up to {buffer.load_le64s(F64.from_bits).sum()}.")
  Console.print(memory.report())
}
```

It prints this.

```text
The first column adds up to 512.
array  faults  duplicates  prefetched  evicted  pinned  transfers   bytes in  bytes out  bytes remote
soil    2,528           0       1,824    1,792       0        424  8,388,608  8,388,608             0
```

The report has a row for each array, which counts all that both sides have done to it.

| Column | What it counts |
|-|-|
| faults | The pages that faulted. A page counts once in each batch. |
| duplicates | Further faults on those pages in the same batches, which cost nothing. |
| prefetched | The pages that were fetched only because of their neighbors. |
| evicted | The pages that were evicted, whether or not they had to be sent back. |
| pinned | The times that a page was pinned because it kept crossing. |
| transfers | The trips across the link. Each carries consecutive pages of one block. |
| bytes in, bytes out | The bytes that those trips carried to the accelerator, and to the host. |
| bytes remote | The bytes that the accelerator read or wrote in pinned pages. |

So this matrix crossed the link once in each direction, and 1,824 of its 2,048 pages were
prefetched. Most of the faults were writes to a page that had just been read, and moved nothing.

The note above `run` is there because `run` panics unless its buffer is exactly as long as its
accesses. It checks that by adding up their sizes on every call, and Stet gives a slow-guard warning
for any check that loops. This one costs little, since the batch goes through the same accesses
anyway. So copy the note wherever you get that warning at `run`.

[demo/main.stet](demo/main.stet) is a larger program, which finds drought tolerance markers in a
matrix four times the size of the accelerator. It shows what prefetching, pinning and advice save.
Run it from this folder.

    stet build demo/main.stet -o tmp/demo && tmp/demo

## The calls

| Call | What it does |
|-|-|
| `Memory(accelerator_pages, options)` | Makes the two memories. `Options` has `page_size`, `prefetch` and `pinning`, and can be left out. |
| `allocate(name, size)`, `free(array)` | Makes an array of zero bytes, or releases one. |
| `advise(array, advice)`, `advice(array)` | Says how an array is used, or asks what was last said. |
| `run(side, accesses, edit buffer)` | Runs a batch, with the same results as if it ran in order. The buffer has the accesses' bytes end to end. |
| `read`, `write`, `read_floats`, `write_floats` | Runs a batch of one access, of any length. |
| `traffic(array)`, `report()` | Gives one array's counts, or a table of them all, which shows their advice unless all are automatic. |
| `placement(address)`, `resident_pages()` | Says where a page is, or how many are on the accelerator. |

An access that isn't inside one array fails its whole batch with `BadAddress`.

Every array starts as `:automatic`, and you can give it other **advice** at any time.
[Wrong advice](RULES.md#advice) can cost more than good advice saves.
- `:keep` suits an array that the accelerator reuses. Its pages there are **kept**, which means that
  they're evicted last, and they're never pinned.
- `:stream` suits one that's gone through from end to end. The blocks that it has left are evicted
  early.
- `:remote` suits one of which little is used between the host's turns. It stays on the host, as if
  it were pinned.

Use an array or an address only with the Memory that it came from. Every Memory hands out the same
addresses, so a mix-up can read, write or free the wrong array with no error.

## What's proved, and what's only tested

These rules are **proved** for every sequence of calls, whatever advice is given. The claims are in
[uvm.stet](uvm.stet), and [src/laws.stet](src/laws.stet) states SPEC.md's rules a page at a time.
- **You read what was last written,** on either side. A batch leaves memory and its buffer as its
  accesses would one by one, a new array is all zeros, and no call changes any other byte. Floats
  are stored as their bits, with one pattern for every NaN.
- **Only one writable copy of a page exists,** and every page has a copy somewhere. A write always
  goes to a page's only copy.
- **Every fault is served,** however large the batch is, with that side's own copy or a pinned one
  on the host. Serving always ends, and fetches no page twice. If the batch fits, all of its pages
  are still in place at the end.
- **Prefetching never evicts a needed page.** A batch that doesn't fit prefetches nothing. In one
  that fits, the accelerator loses no page that it touches, unless that page gets pinned.
- **A batch that only overwrites whole pages fetches nothing.** It can still cause traffic, by
  evicting written pages or writing pinned ones. In any batch, a fetch is skipped just when the
  first access to that page overwrites it.
- **A batch evicts a kept page only as a last resort.** If it fits, that's when it's prefetching
  nothing, has evicted every other page that it doesn't need, and still lacks a frame. If it doesn't
  fit, that's when kept pages hold every frame. A page that's marked as a wrong guess isn't kept,
  and it's only tested that the mark is never on a page that you're using.
- **A remote array never takes a frame,** and all of its pages are pinned. No page of an array
  that's advised to keep is ever pinned.
- Only `advise` changes an array's advice, and it changes no byte. A change lifts that array's pins
  and forgets its crossings, and only a change to remote moves its pages. Other arrays are left
  alone, and a repeat or a refusal changes nothing.
- A batch of the host's takes from the accelerator only the pages that it writes.
- `placement` says where a page is. `resident_pages` is the number of pages that the accelerator
  holds, and never exceeds its size.
- Freeing an array releases its bytes, its frames and its record of crossings and pins, and no other
  array's.
- A read, a write or a batch is accepted exactly when each access is inside one array that hasn't
  been freed. One that's refused changes nothing, and addresses are never reused.
- Sorting and deduplicating a batch loses no page and adds none.
- The neighbors that are chosen for prefetching are those of [step 4](#how-a-batch-is-served), with
  overwritten pages counted as already there. The accelerator's wrong guesses are left out, as are
  neighborhoods over the block's limit on width, and as many of the rest are chosen as the block's
  share of the spare frames allows. Working out that limit is only tested.

The proofs stop short in these ways.
- The rules about pages are proved of the package's record of where each page is, and of which
  pages a batch served, fetched and evicted. They say nothing of the link's traffic. So it's only
  tested that a fetch is counted, that a skipped one costs no bytes, and that an evicted page that
  was written is sent back.
- The bytes are stored once, so they're proved apart from the paging. That this paging would carry
  the right bytes over a real link is only tested, by the plain version below.
- The proofs allow any choice of which pages to pin, which to mark as wrong guesses, and which
  unneeded pages to evict before the kept ones. So they don't say that those choices are good.
- They're about calls that return. `read`, `write`, `read_floats` and `write_floats` are proved to
  end and not to panic, unless a count overflows. So are the paging and the copying in `run`.
  Running out of real memory isn't covered.

A program that imports the package proves some of this again in its own `stet prove` or release,
which takes about three minutes on four cores the first time.

These are **checked at run time,** with a panic.
- `run`'s buffer is exactly as long as its accesses.
- Counts don't overflow, and nor do addresses in `allocate`. Indexes stay in range in the calls that
  aren't proved free of panics.
- A page is in place when it's served. That's also proved, and the check guards unproved builds.

These are **only tested.**
- Every traffic count is right, and is reported under its own array.
- The neighbors that are chosen are really fetched, and the right ones arrive writable. They get all
  the frames that needed and kept pages leave, shared among blocks as the rules say.
- A skipped transfer isn't a crossing, and the rule of overwriting makes no other difference to a
  batch with no write of a whole page.
- The right guesses are judged wrong, and none is before the first eviction.
- The right pages are pinned, and for the right time.
- Pages are evicted in the right order, which includes knowing the blocks that a stream has left.
- The three rules for [an array that doesn't fit](RULES.md#when-an-array-doesnt-fit) hold, and make
  no difference if all arrays fit.

The tests compare all of that, and the bytes, with a [plain version](tests/plain_version.tests) that
does copy each page between two memories. They draw its workloads at random, with pages of 1 byte to
8 KiB, batches large enough for threads, arrays that come and go, and advice that changes. Scripts
run batches of up to 64 times the accelerator's size, and time changes of advice for 50,000 arrays.

Other tests check that traffic stops if the sides share no page and the array fits, or if the
accelerator repeats a calculation over columns that fit, in any order. Those start from a new
Memory. After calculations over other columns, it's tested that no block gives up a page in use
before its old ones, and that traffic stops if a batch is a row and no row spans two blocks.
Drawn workloads also test that pinning never doubles the traffic of work that goes tile by tile,
that a first pass in order fetches at most half as much again as its array holds and a second no
more than it holds, and that the second is prefetched as it is in a new Memory.

## How a batch is served

This is what happens to automatic arrays in a batch of the accelerator's. [RULES.md](RULES.md) has
the exact rules, and what advice changes.

1. **The batch is sorted and deduplicated,** so a page faults once, and a block's adjacent pages
   share a transfer.
2. **Bouncing pages are pinned.** If the accelerator faults on a page that has crossed the link 4
   times, with no gap of over 64 batches, the page is pinned for 256 batches. `Pinning` sets those
   numbers. If the page had been evicted, its pin can
   [run out sooner](RULES.md#when-a-pin-runs-out-early).
3. **Pages that needn't move are served,** where they are.
4. **Faults grow into neighborhoods.** If a neighborhood has a fault, and more than half of its
   pages are faults or already there, the rest is fetched too. That leaves out
   [wrong guesses](RULES.md#when-prefetching-backs-off), and neighborhoods that are
   [too wide](RULES.md#how-wide-a-neighborhood-may-be). If the batch doesn't fit, nothing is
   prefetched.
5. **Room is made** by evicting wrong guesses, and then other pages that the batch doesn't need,
   from the least recently used blocks,
   [oldest pages first](RULES.md#which-of-a-blocks-pages-go-first).
6. **The pages are fetched, and served as they arrive.** A read leaves a read-only copy on each
   side, and a write discards the other side's. A page that's
   [overwritten](RULES.md#overwriting-a-page) needs no transfer. If the batch doesn't fit, pages
   that it has finished with give way to the rest.

The link is simulated by recording where each page is and counting what crosses. A page's copies
never differ, so its bytes are stored once, and a transfer copies nothing in real memory.

## Known limits

[RULES.md](RULES.md) has figures for the first five of these, and [SPEED.md](SPEED.md) has times.
- Unused pages don't go ahead of other blocks' pages. They stay in a block that's never the least
  recently used, so after a change of columns, a calculation that fits can move pages for good.
- A loop in one block that doesn't quite fit loses each page just before it's wanted.
- Prefetching moves more than it saves for random reads, and takes more faults if there are few
  frames. A first whole pass after some columns may fetch part of its array twice.
- Wide columns of a matrix that doesn't fit use up their pins, and their pages keep crossing.
- Overwriting faults on every page, and saves little unless rows start and end where pages do.
- A freed array leaves records behind for as long as the Memory lasts, so in a loop, keep a scratch
  array instead of making a new one. They take about 300 bytes for the array, and 300 for each of
  its blocks, of which it has at least one. That's 1.2 MiB for each GiB of large arrays, but
  allocating, touching and freeing 1 GiB as arrays of 4 KiB peaks at about 170 MiB.

## Finding your way in the source

[uvm.stet](uvm.stet) has the calls. A batch's bytes are copied by src/contents.stet, and its pages
are placed by src/pager.stet, whose jobs each have a file in src/pager/. The pager moves pages
through src/pages.stet, and learns which to choose from these.

| File in src/ | What it knows |
|-|-|
| batch.stet | The pages that a batch needs, block by block. |
| neighborhoods.stet, guesses.stet | The neighbors that are worth a guess, and the guesses that were wrong. |
| bounces.stet, pins.stet | The pages that keep crossing, and when their pins run out. |
| block_order.stet, page_order.stet | The order in which blocks were used, and each block's pages. |
| streams.stet | The blocks that streams have left. |

Tests of what a caller sees are in tests/, and the scripts are in test/. To check a change, run
`stet prove --thorough` and then `stet test --thorough --scripts`.
