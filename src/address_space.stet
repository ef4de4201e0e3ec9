// Hands out the addresses that both sides use, and finds the array that an address belongs to.

import ./batch { Access }
import ./page_set { block_shift }

pub type PageSize = Size where it.is_power_of_two()

// The logarithm of a PageSize.
pub type PageShift = Int where 0 <= it <= 56

// A named range of addresses. Its size is in bytes.
pub type Array { pub readonly name: Text, pub readonly address: Int, pub readonly size: Size }

Array is Equal

pub type AddressSpace {
  pub readonly page_shift: PageShift,
  pub readonly arrays: List<Array> = [],

  // For each block, the position of its array in `arrays`, or none once that's been freed. No two
  // arrays ever share a block, so a stale address can't reach a newer array.
  owners: List<u32?> = [],
}

pub fn AddressSpace.new(page_size: PageSize) -> AddressSpace {
  AddressSpace { page_shift: page_size.trailing_zeros() }
}

pub fn AddressSpace.add(edit self, name: Str, size: Size) -> Array {
  array = Array { name, address: @owners.size << (@page_shift + block_shift), size }

  // The blocks also cover the address just past the end, so that it's never in the next array.
  @owners.grow_by(@block_of(size) + 1, u32(@arrays.size))
  @arrays.push(array)
  array
}

// Returns the array's first block and the one after its last, or none if it was already removed.
pub fn AddressSpace.remove(edit self, position: Int) -> (Int, Int)? {
  array = @arrays[position]
  (first, end) = (@block_of(array.address), @block_of(array.address + array.size) + 1)
  if @owners[first] is none { return none }
  @owners[first..end].fill(none)
  (first, end)
}

// Finds an array even if it has been removed.
pub fn AddressSpace.position_of(self, array: Array) -> Int? {
  position = @arrays.partition_point(other => other.address < array.address)
  if @arrays.get(position) == array { position } else { none }
}

pub fn AddressSpace.block_count(self) -> Size { @owners.size }

// Returns the position of the array that has all of these bytes, if there is one.
pub fn AddressSpace.find(self, address: Int, size: Size) -> Int? {
  claim if result is some(position) {
    @arrays.get(position) is some(array)
      and array.address <= address
      and address + size <= array.address + array.size
  }

  entry = try @owners.get(@block_of(address))
  owner = try entry
  candidate = @arrays[owner]
  if 0 <= address - candidate.address <= candidate.size - size { Int(owner) } else { none }
}

// Returns the position of the first access that no single array has. An array is looked up only
// when an access isn't in the same one as the last.
pub fn AddressSpace.find_stray(self, accesses: [Access]) -> Int? {
  claim if result is none {
    every at in 0..accesses.size { @is_in_an_array(accesses[at].address, accesses[at].size) }
  }

  var start = 0, end = -1
  for at, access in accesses {
    if start <= access.address <= end - access.size { continue }
    position = @find(access.address, access.size) else return at
    start = @arrays[position].address
    end = start + @arrays[position].size
  }

  none
}

spec fn AddressSpace.is_in_an_array(self, address: Int, size: Size) -> Bool {
  @arrays.any(array => array.address <= address and address + size <= array.address + array.size)
}

fn AddressSpace.block_of(self, address: Int) -> Int { address >> (@page_shift + block_shift) }
