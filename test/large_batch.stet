// Serves single batches of a million scattered accesses, over 64 times the accelerator's memory.

import random
import uvm { Access, Advice, Memory, Side }

const page_size = 4096
const array_pages = 1 << 16
const accelerator_pages = 1 << 10
const stride = 256

data Failed { check: Text }

fn main() {
  for advice in [Advice.automatic, :keep, :stream] {
    serve_large_batches(advice)
    overwrite_every_page(advice)
  }
}

fn serve_large_batches(advice: Advice) {
  var memory = Memory(accelerator_pages)
  matrix = memory.allocate("matrix", array_pages * page_size)
  memory.advise(matrix, advice)
  var addresses = List.filled_by(matrix.size / stride, at => matrix.address + at * stride)
  var rng = random.new(1)
  rng.shuffle(edit addresses)

  // Each word is given its own address as its value.
  var words = List<u8>()
  words.put_le64s(addresses, address => u64(address))
  writes = addresses.map(address => Access { kind: :write, address, size: 8 })
  memory.run(:accelerator, writes, edit words)

  traffic = memory.traffic(matrix)
  check(traffic.faults == array_pages, "each page faults once")
  check(traffic.duplicate_faults == addresses.size - array_pages, "the other faults are merged")
  check(traffic.bytes_to_accelerator == matrix.size, "each page is fetched once")

  reads = writes.map(write => Access { ..write, kind: :read })
  for (side, next_advice) in [
    (Side.accelerator, advice),
    (Side.host, advice),
    (Side.accelerator, Advice.remote),
  ] {
    memory.advise(matrix, next_advice)
    var found = List.filled(words.size, u8(0))
    memory.run(side, reads, edit found)
    check(found == words, "the {side} reads what was written")
  }

  check(memory.resident_pages() == 0, "a remote array takes no frame")
  check(memory.traffic(matrix).remote_bytes == words.size, "only the remote words cross the link")
}

fn overwrite_every_page(advice: Advice) {
  var memory = Memory(accelerator_pages)
  matrix = memory.allocate("matrix", array_pages * page_size)
  memory.advise(matrix, advice)
  var writes = List.filled_by(array_pages, page => {
    Access { kind: :write, address: matrix.address + page * page_size, size: page_size }
  })

  var rng = random.new(1), rows = List.filled(matrix.size, u8(1))
  rng.shuffle(edit writes)
  for side in [Side.accelerator, :host] { memory.run(side, writes, edit rows) }

  traffic = memory.traffic(matrix)
  evicted = array_pages - accelerator_pages
  check(traffic.faults == array_pages + accelerator_pages, "each page that a side lacks faults")
  check(traffic.bytes_to_accelerator == 0, "no overwritten page is fetched")
  check(traffic.bytes_to_host == evicted * page_size, "only the evicted pages are sent back")
}

fn check(holds: Bool, description: Str) {
  if not holds { fail Failed { check: description } }
}
