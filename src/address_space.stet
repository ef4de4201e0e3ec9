// Hands out the addresses that both sides use, and finds the array that an address belongs to.

import ./batch { Access }
import ./page_set { block_shift }

pub type PageSize = Size where it.is_power_of_two()

// The logarithm of a PageSize.
pub type PageShift = Int where 0 <= it <= 56

// A named range of addresses. Its size is in bytes.
pub type Array { pub readonly name: Text, pub readonly address: Int, pub readonly size: Size }

Array is Equal

pub type AddressSpace {
  pub readonly page_shift: PageShift,
  pub readonly arrays: List<Array> = [],

  // For each block, the position of its array in `arrays`, or none once that's been freed. No two
  // arrays ever share a block, so a stale address can't reach a newer array.
  owners: List<u32?> = [],
}
  // An array starts a block, and owns all of its blocks or none of them.
  claim every position, array in @arrays {
    first = array.address >> (@page_shift + block_shift)
    last = (array.address + array.size) >> (@page_shift + block_shift)
    0 <= first <= last < @owners.size
      and array.address == first << (@page_shift + block_shift)
      and (@owners[first] is none or @owners[first] is some(owner) and owner == position)
      and every block in first..last + 1 { @owners[block] == @owners[first] }
  }
  claim every entry in @owners {
    entry is none or entry is some(owner) and owner < @arrays.size
  }
  claim every array in @arrays { array.address + array.size <= Int.max_value() }
  // An address is never reused.
  claim every later in 0..@arrays.size {
    every earlier in 0..later {
      @arrays[earlier].address + @arrays[earlier].size < @arrays[later].address
    }
  }

pub fn AddressSpace.new(page_size: PageSize) -> AddressSpace {
  claim result.arrays.is_empty() and result.block_count() == 0

  AddressSpace { page_shift: page_size.trailing_zeros() }
}

pub fn AddressSpace.add(edit self, name: Str, size: Size) -> Array {
  claim @arrays == old @arrays + [result] and result.size == size
  claim result.address == (old self).block_count() << (@page_shift + block_shift)
  claim @block_count() == (old self).block_count() + (size >> (@page_shift + block_shift)) + 1
  claim every position in 0..@arrays.size {
    @is_live(position) == (position == old @arrays.size or (old self).is_live(position))
  }

  array = Array { name, address: @owners.size << (@page_shift + block_shift), size }

  // The blocks also cover the address just past the end, so that it's never in the next array.
  @owners.grow_to(@block_of(array.address + size) + 1, u32(@arrays.size))
  @arrays.push(array)
  array
}

// Returns the array's first block and the one after its last, or none if it was already removed.
pub fn AddressSpace.remove(edit self, position: Int) -> (Int, Int)? {
  claim (result is not none) == (old self).is_live(position)
  claim every other in 0..@arrays.size {
    @is_live(other) == (other != position and (old self).is_live(other))
  }

  claim @block_count() == (old self).block_count()
  claim if result is none { identical(self, old self) }

  (first, end) = try @live_blocks(position)
  @owners[first..end].fill(none)
  (first, end)
}

// Returns the array's first block and the one after its last, or none if it has been removed.
pub fn AddressSpace.live_blocks(self, position: Int) -> (Int, Int)? {
  array = @arrays[position]
  (first, end) = (@block_of(array.address), @block_of(array.address + array.size) + 1)
  if @owners[first] is none { none } else { (first, end) }
}

// Finds an array even if it has been removed.
pub fn AddressSpace.position_of(self, array: Array) -> Int? {
  claim if result is some(found) { @arrays.get(found) == array } else { not @arrays.has(array) }

  position = @arrays.partition_point(other => other.address < array.address)
  if @arrays.get(position) == array { position } else { none }
}

pub fn AddressSpace.block_count(self) -> Size { @owners.size }

// Returns the position of the array that has all of these bytes, if there is one.
pub fn AddressSpace.find(self, address: Int, size: Size) -> Int? {
  claim if result is some(position) { @has(position, address, size) }
  claim every position in 0..@arrays.size {
    if @has(position, address, size) { result == position }
  }

  entry = try @owners.get(@block_of(address))
  owner = try entry
  candidate = @arrays[owner]
  if 0 <= address - candidate.address <= candidate.size - size { Int(owner) } else { none }
}

// Returns the position of the first access that no single array has. An array is looked up only
// when an access isn't in the same one as the last.
pub fn AddressSpace.find_stray(self, accesses: [Access]) -> Int? {
  claim if result is none {
    every at in 0..accesses.size { @is_in_an_array(accesses[at].address, accesses[at].size) }
  }

  claim if result is some(stray) {
    0 <= stray < accesses.size
      and not @is_in_an_array(accesses[stray].address, accesses[stray].size)
      and every at in 0..stray { @is_in_an_array(accesses[at].address, accesses[at].size) }
  }

  var start = 0, end = -1
  for at, access in accesses {
    invariant end < start or any position in 0..@arrays.size { @has(position, start, end - start) }

    if start <= access.address <= end - access.size { continue }
    position = @find(access.address, access.size) else return at
    start = @arrays[position].address
    end = start + @arrays[position].size
  }

  none
}

// Whether there's an array at this position, and it hasn't been freed.
pub spec fn AddressSpace.is_live(self, position: Int) -> Bool {
  @arrays.get(position) is some(array)
    and @owners.get(@block_of(array.address)) is some(entry)
    and entry is not none
}

// Whether the array at this position is live, and has all of these bytes.
pub spec fn AddressSpace.has(self, position: Int, address: Int, size: Int) -> Bool {
  0 <= position < @arrays.size
    and @is_live(position)
    and @arrays[position].address <= address
    and address + size <= @arrays[position].address + @arrays[position].size
}

pub spec fn AddressSpace.is_in_an_array(self, address: Int, size: Int) -> Bool {
  any position in 0..@arrays.size { @has(position, address, size) }
}

// The position of the live array that has this byte, if any does.
pub spec fn AddressSpace.owner_of(self, address: Int) -> Int {
  claim every position in 0..@arrays.size {
    if @has(position, address, 1) { result == position }
  }

  if @owners.get(address >> (@page_shift + block_shift)) is some(entry) and entry is some(owner) {
    Int(owner)
  } else {
    -1
  }
}

pub fn AddressSpace.block_of(self, address: Int) -> Int { address >> (@page_shift + block_shift) }
