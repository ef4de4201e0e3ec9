# Speed

[bench/study.stet](bench/study.stet) is a drought study on a 1 GiB matrix of floats, with a 256 MiB
accelerator. It takes about 4.2 s on four cores of a Xeon, or 4.8 s on one. Its peak of
1,548 MiB is the matrix, its own 512 MiB of new rows, and 12 MiB for everything else. These times
include the study's own work, and vary by a fifth between runs.

| Part | Time |
|-|-:|
| The host fills the matrix, once | 150 ms |
| In each of 8 rounds, the accelerator reads each row and updates the effects | 220 ms |
| It runs 4,000 batches of 1,024 scattered accesses | 170 ms |
| It reads 32 columns | 33 ms |
| It rewrites 512 MiB in one batch | 25 ms |

A batch uses more than one thread if it has 4,096 accesses, or if it reads or writes 1 MiB by
consecutive accesses of at least 2 KiB. That changes no result. `STET_CORES=1` keeps it to one.

[bench/main.stet](bench/main.stet) uses a 4 GiB array and a 1 GiB accelerator, and needs about
4.3 GB. These are rough times for each 8-byte access, the best of five runs on a busy machine. The
last column has as many pages but makes them tiny, which leaves just the bookkeeping.

| Batches of 256 | 4 KiB pages | 16-byte pages |
|-|-:|-:|
| Random reads of a few resident pages | 20 ns | 20 ns |
| Random reads of all resident pages | 50 ns | 40 ns |
| A sweep that fetches each page | 35 ns | 20 ns |
| Random writes, most of which fetch a page and send one back | 220 ns | 180 ns |
| A million random writes as one batch | 30 ns | 30 ns |

[bench/advice.stet](bench/advice.stet) times that bookkeeping under each kind of advice, with the
same count of pages in one array or in 4,096. It was run in the same way, so compare within a row.

| Nanoseconds an access, for 1 and 4,096 arrays | Automatic | Keep | Stream | Remote |
|-|-:|-:|-:|-:|
| Random reads of resident pages, in batches of 256 | 50, 105 | 39, 79 | 72, 114 | 58, 99 |
| Random writes, in batches of 256 | 179, 287 | 170, 241 | 341, 383 | 89, 136 |
| A sweep, in batches of 256 | 12, 13 | 12, 13 | 14, 14 | 18, 18 |
| A sweep, with a page to a batch | 80, 94 | 208, 206 | 86, 99 | 94, 118 |
| A sweep, all in one batch | 11, 13 | 42, 43 | 11, 16 | 22, 17 |

Those kept arrays are four times too large, so in the last two rows each page is a transfer of its
own.

A change of advice goes through the array's blocks. To start or stop keeping one, it also looks up
each block's place in the order of use, in steps that grow with the logarithm of the blocks on the
accelerator. A change took 3 to 5 ms for a 16 GiB array, or up to 18 ms if its blocks had been used
at random, and 0.5 to 2 µs for each of 100,000 small arrays.
