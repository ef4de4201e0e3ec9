// Runs batches of long, overlapping accesses, which are large enough for threads to share.

import random
import uvm { Access, Kind, Memory }

const array_size = 16 << 20
const longest = 100_000

data Differs { batch: Int }

fn main() {
  var memory = Memory(256), flat = List.filled(array_size, u8(0)), rng = random.new(1)
  _ = memory.allocate("soil", 1)
  matrix = memory.allocate("matrix", array_size)
  for batch in 0..8 {
    var accesses = List<Access>()
    for kind in [Kind.write, :read, :write] {
      for _ in 0..200 {
        size = rng.between(4096, longest)
        accesses.push(Access { kind, address: matrix.address + rng.below(array_size - size), size })
      }
    }

    var buffer = rng.bytes(accesses.sum(access => access.size)), expected = List<u8>()
    for access in accesses {
      start = access.address - matrix.address
      edit bytes = flat[start..start + access.size]
      if access.kind is :write { bytes.copy_from(buffer[expected.size..][..access.size]) }
      expected.extend(bytes)
    }

    memory.run(if batch % 3 == 0 { :host } else { :accelerator }, accesses, edit buffer)
    if buffer != expected or memory.read(:host, matrix.address, array_size) != flat {
      fail Differs { batch }
    }
  }
}
