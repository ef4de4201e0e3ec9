// Times changes of advice for many small arrays, on an accelerator that holds a great deal.

import random
import uvm { Access, Advice, Array, Memory, Options }

data Failed { check: Text }

fn main() {
  for order in [Order.backward, :shuffled] { keep_small_arrays(order) }
  release_kept_arrays()
  for from in Advice.all {
    for to in Advice.all {
      for order in Order.all { change_advice(from, to, order) }
    }
  }
}

// How the order of advice relates to the order of use.
type Order = forward | backward | shuffled

fn keep_small_arrays(order: Order) {
  var memory = Memory(100_000)
  arrays = List.filled_by(100_000, _ => memory.allocate("plant", 4096))
  for array in arrays { _ = memory.read(:accelerator, array.address, 8) }
  advise_all(edit memory, arrays, order, :keep)
  check_next_evicted(edit memory, arrays[0])
}

fn release_kept_arrays() {
  var memory = Memory(40_000 + (1 << 20), Options { page_size: 16 })
  arrays = List.filled_by(40_000, _ => memory.allocate("plant", 16))
  for array in arrays {
    memory.advise(array, :keep)
    _ = memory.read(:accelerator, array.address, 8)
  }

  matrix = memory.allocate("matrix", 16 << 20)
  var buffer = List.filled(8 << 20, u8(0))
  words = List.filled_by(1 << 20, page => {
    Access { kind: :read, address: matrix.address + 16 * page, size: 8 }
  })

  memory.run(:accelerator, words, edit buffer)
  advise_all(edit memory, arrays, :forward, :automatic)
  check_next_evicted(edit memory, arrays[0])
}

// Each array has a page in each of two blocks, so a stream has left one.
fn change_advice(from: Advice, to: Advice, order: Order) {
  var memory = Memory(100_000, Options { page_size: 1 })
  arrays = List.filled_by(50_000, _ => memory.allocate("plant", 65))
  for array in arrays {
    memory.advise(array, from)
    for page in [0, 64] { _ = memory.read(:accelerator, array.address + page, 1) }
  }

  // A page is fetched after each change, so the work can't just be put off until an eviction.
  rain = memory.allocate("rain", arrays.size)
  advise_all(edit memory, arrays, order, to, rain)
}

// Fails as soon as it has taken a second.
fn advise_all(
  edit memory: Memory,
  take arrays: List<Array>,
  order: Order,
  advice: Advice,
  scanned: Array? = none,
) {
  var rng = random.new(1)
  match order {
    :forward => {}
    :backward => arrays.reverse()
    :shuffled => rng.shuffle(edit arrays)
  }

  start = Clock.monotonic()
  for done, array in arrays {
    earlier = memory.advice(array)
    memory.advise(array, advice)
    if scanned is some(other) { _ = memory.read(:accelerator, other.address + done, 1) }
    if Clock.monotonic() - start >= 1s {
      fail Failed { check: "{earlier} to {advice}, {order}: {done} of {arrays.size} in a second" }
    }
  }
}

fn check_next_evicted(edit memory: Memory, array: Array) {
  _ = memory.read(:accelerator, memory.allocate("rain", 8).address, 8)
  if memory.traffic(array).evicted_pages != 1 {
    fail Failed { check: "the array that was used first is evicted first" }
  }
}
