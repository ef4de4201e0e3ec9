// Gives the package and its plain version the same calls, and compares their answers.

import random { Rng }
import uvm { Access, Advice, Array, BadAddress, Memory, Side, float_size }
import ./plain_version { Model }
import ./worlds { World }

// A world, and a plain version that has been given the same calls.
pub data Twins { world: World, model: Model }

// The world's Memory has to have been given nothing but its arrays.
pub fn Twins.new(take world: World) -> Twins {
  model = Model.new(world.frames, world.options, world.arrays)
  Twins { world, model }
}

pub fn Twins.allocate(edit self, size: Size) -> Array {
  array = @world.memory.allocate("rain", size)
  expect @world.arrays.all(older => older.address + older.size < array.address)
  @model.allocate(array)
  @world.arrays.push(array)
  array
}

// The array stays in the world's list, since it's still reported.
pub fn Twins.free(edit self, array: Array) {
  @world.memory.free(array)
  @model.free(array)
}

pub fn Twins.advise(edit self, array: Array, advice: Advice) {
  @world.memory.advise(array, advice)
  @model.advise(@world.arrays.find(array) else panic("it's in the world"), advice)
  expect @world.arrays.map(other => @world.memory.advice(other)) == @model.advice
  @expect_same_traffic()
}

// Runs a batch of random bytes, and compares the bytes and the traffic that come of it.
pub fn Twins.run(edit self, side: Side, accesses: [Access], edit rng: Rng) {
  var buffer = rng.bytes(accesses.sum(access => access.size))
  var expected = copy buffer
  @model.run(side, accesses, edit expected)
  if accesses is [access] and rng.chance(0.7) {
    call_for_one(edit @world.memory, side, access, are_floats(expected), edit buffer)
  } else {
    @world.memory.run(side, accesses, edit buffer)
  }

  expect buffer == expected
  @expect_same_traffic()
}

// Does the same for one access with these bytes, and always by a call that takes only one.
pub fn Twins.run_alone(
  edit self,
  side: Side,
  access: Access,
  as_floats: Bool,
  take buffer: List<u8>,
) {
  var expected = copy buffer
  @model.run(side, [access], edit expected)
  call_for_one(edit @world.memory, side, access, as_floats, edit buffer)
  expect buffer == expected
  @expect_same_traffic()
}

fn Twins.expect_same_traffic(self) {
  expect @world.arrays.map(array => @world.memory.traffic(array)) == @model.traffic
}

pub fn Twins.expect_same_report(self) {
  rows = @world.memory.report().lines()[1..].map(row => row.words().list().join(" "))
  expect rows.size == @model.traffic.size
  for at, traffic in @model.traffic {
    counts = [
      traffic.faults,
      traffic.duplicate_faults,
      traffic.prefetched_pages,
      traffic.evicted_pages,
      traffic.pinned_pages,
      traffic.transfers,
      traffic.bytes_to_accelerator,
      traffic.bytes_to_host,
      traffic.remote_bytes,
    ]
    var cells = [@world.arrays[at].name].list() + counts.map(count => count.with_commas())
    if @model.advice.any(advice => advice is not :automatic) { cells.push(@model.advice[at].name) }
    expect rows[at] == cells.join(" ")
  }
}

pub fn Twins.expect_same_placement(self) {
  for number, page in @model.pages {
    expect @world.memory.placement(number * @world.options.page_size) == page.place
  }

  expect @world.memory.resident_pages() == @model.frames_in_use
}

// Checks that every call refuses the last access, which has to be the only one that's in no array.
pub fn expect_refused(edit memory: Memory, side: Side, accesses: [Access], edit rng: Rng) {
  Access { address, size, .. } = accesses[accesses.size - 1]
  given = rng.bytes(accesses.sum(access => access.size))
  var buffer = copy given
  expect memory.run(side, accesses, edit buffer) fails BadAddress {
    address: (address),
    size: (size),
  }

  expect buffer == given
  expect memory.read(side, address, size) fails BadAddress { .. }
  expect memory.write(side, address, given[..size]) fails BadAddress { .. }
  expect memory.read_floats(side, address, size / float_size) fails BadAddress { .. }
  expect memory.write_floats(side, address, []) fails BadAddress { .. }
  expect memory.placement(address) fails BadAddress { .. }
}

// Runs an access by one of the calls that take only one.
fn call_for_one(
  edit memory: Memory,
  side: Side,
  access: Access,
  as_floats: Bool,
  edit buffer: [u8],
) {
  match (access.kind, as_floats) {
    (:write, false) => memory.write(side, access.address, buffer)
    (:write, true) => memory.write_floats(side, access.address, buffer.load_le64s(F64.from_bits))
    (:read, false) => buffer.copy_from(memory.read(side, access.address, access.size))
    (:read, true) => {
      values = memory.read_floats(side, access.address, access.size / float_size)
      buffer.copy_from(values.flat_map(value => value.bits().le_bytes().list()))
    }
  }
}

// A NaN doesn't keep its bits as a float.
fn are_floats(bytes: [u8]) -> Bool {
  bytes.size % float_size == 0 and bytes.load_le64s(F64.from_bits).all(value => not value.is_nan())
}
