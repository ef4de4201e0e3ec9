// Times batches on a 4 GiB array, with 1 GiB on the accelerator.

import random
import uvm { Access, Kind, Memory, Options }

const array_pages = 1 << 20
const accelerator_pages = 1 << 18
const word_size = 8

// Each access is to one word.
fn time_batches(edit memory: Memory, title: Str, kind: Kind, batch_size: Size, addresses: [Int]) {
  accesses = addresses.map(address => Access { kind, address, size: word_size })
  var buffer = List.filled(batch_size * word_size, u8(1))
  start = Clock.monotonic()
  for batch in accesses.chunks(batch_size) { memory.run(:accelerator, batch, edit buffer) }
  nanoseconds = (Clock.monotonic() - start).float_seconds() * 1e9 / F64(accesses.size)
  Console.print("{nanoseconds.to_fixed(0).pad_start(6)} ns an access: {title}")
}

fn time_workloads(page_size: uvm.PageSize) {
  var memory = Memory(accelerator_pages, Options { page_size })
  matrix = memory.allocate("matrix", array_pages * page_size)
  in_order = List.filled_by(array_pages, page => matrix.address + page * page_size)

  // This keeps the real machine's page faults out of the times, and fills the accelerator.
  ones = List.filled(page_size, u8(1))
  for address in in_order { memory.write(:host, address, ones) }
  for address in in_order[..accelerator_pages] { _ = memory.read(:accelerator, address, 1) }

  var rng = random.new(1)
  hot = List.filled_by(array_pages, _ => in_order[rng.below(256)])
  resident = List.filled_by(array_pages, _ => in_order[rng.below(accelerator_pages)])
  anywhere = List.filled_by(array_pages, _ => in_order[rng.below(array_pages)])

  Console.print("Pages of {page_size} bytes")
  time_batches(edit memory, "random reads of 256 resident pages", :read, 256, hot)
  time_batches(edit memory, "the same, one to a batch", :read, 1, hot)
  time_batches(edit memory, "random reads of all resident pages", :read, 256, resident)
  time_batches(edit memory, "a sweep that reads each page", :read, 256, in_order)
  time_batches(edit memory, "random reads", :read, 256, anywhere)
  time_batches(edit memory, "a sweep that writes each page", :write, 256, in_order)
  time_batches(edit memory, "random writes", :write, 256, anywhere)
  time_batches(edit memory, "random writes, all in one batch", :write, array_pages, anywhere)
}

fn main() {
  time_workloads(4096)

  // With tiny pages the array fits in the processor's cache, which leaves the bookkeeping. They
  // have two words, so that a write of one doesn't overwrite its page.
  time_workloads(2 * word_size)
}
