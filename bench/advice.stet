// Times batches under each kind of advice. The pages are tiny, which leaves just the bookkeeping.

import random
import uvm { Access, Advice, Kind, Memory, Options }

const word_size = 8

// A write of one word doesn't overwrite a page of two, so its page is still fetched.
const page_size = 2 * word_size
const page_count = 1 << 20
const accelerator_pages = 1 << 18

// `pages` are numbered through all the arrays, and each access is to one of them.
data Workload { title: Text, kind: Kind = :read, batch_size: Size, pages: List<Int> }

// Returns the nanoseconds that an access takes, once the first pages have filled the accelerator.
fn time_batches(workload: Workload, advice: Advice, array_count: Size) -> F64 {
  var memory = Memory(accelerator_pages, Options { page_size }), addresses = List<Int>()
  for _ in 0..array_count {
    array = memory.allocate("matrix", page_count / array_count * page_size)
    memory.advise(array, advice)
    memory.write(:host, array.address, List.filled(array.size, u8(1)))
    for offset in 0..array.size by page_size { addresses.push(array.address + offset) }
  }

  for address in addresses[..accelerator_pages] { _ = memory.read(:accelerator, address, 1) }
  accesses = workload.pages.map(page => {
    Access { kind: workload.kind, address: addresses[page], size: word_size }
  })

  var buffer = List.filled(workload.batch_size * word_size, u8(1))
  start = Clock.monotonic()
  for batch in accesses.chunks(workload.batch_size) { memory.run(:accelerator, batch, edit buffer) }
  (Clock.monotonic() - start).float_seconds() * 1e9 / F64(accesses.size)
}

fn main() {
  var rng = random.new(1)
  in_order = List.filled_by(page_count, page => page)
  resident = List.filled_by(page_count, _ => rng.below(accelerator_pages))
  anywhere = List.filled_by(page_count, _ => rng.below(page_count))
  workloads = [
    Workload { title: "random reads of resident pages", batch_size: 256, pages: resident },
    Workload { title: "the same, one to a batch", batch_size: 1, pages: resident },
    Workload { title: "a sweep", batch_size: 256, pages: in_order },
    Workload { title: "the same, one to a batch", batch_size: 1, pages: in_order },
    Workload { title: "the same, all in one batch", batch_size: page_count, pages: in_order },
    Workload { title: "random writes", kind: :write, batch_size: 256, pages: anywhere },
    Workload {
      title: "the same, all in one batch",
      kind: :write,
      batch_size: page_count,
      pages: anywhere,
    },
  ]

  for array_count in [1, 4096] {
    Console.print("Nanoseconds an access, with {array_count.with_noun("array", "arrays")}")
    Console.print(Advice.all.map(advice => advice.name.pad_start(10)).join(""))
    for workload in workloads {
      times = Advice.all.map(advice => time_batches(workload, advice, array_count))
      Console.print(
        "{times.map(time => time.to_fixed(0).pad_start(10)).join("")}  {workload.title}"
      )
    }
  }
}
