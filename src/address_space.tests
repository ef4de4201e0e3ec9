test "a range is found exactly when one array has all of it" {
  var space = AddressSpace.new(1)
  arrays = [3, 64, 0, 63, 130].map(size => space.add("soil", size))
  for address in -70..600 {
    for size in [0, 1, 3, 64, 130, 131] {
      expected = arrays.find_where(array => {
        array.address <= address and address + size <= array.address + array.size
      })

      expect space.find(address, size) == expected
    }
  }
}

test "an access is a stray whatever array the one before it was in" {
  var space = AddressSpace.new(1)
  arrays = [3, 64, 0, 63].map(size => space.add("soil", size))
  _ = space.remove(3)
  before = Access { kind: :read, address: arrays[each(0..3)].address, size: 0 }
  for address in List.filled_by(400, at => at - 10) + [Int.min_value(), Int.max_value()] {
    for size in [0, 1, 3, 64, 65, 1 << 56] {
      expected = if space.find(address, size) is none { some(1) } else { none }
      expect space.find_stray([before, Access { kind: :read, address, size }]) == expected
    }
  }
}

test "the byte after an array isn't in the next one" {
  var space = AddressSpace.new(8)
  soil = space.add("soil", 512)
  _ = space.add("rain", 512)
  expect space.find(soil.address + 512, 1) is none
}

test "extreme addresses are in no array" {
  var space = AddressSpace.new(4096)
  _ = space.add("soil", 10)
  expect space.find(each(Int.min_value(), -1, Int.max_value()), each(0, 1, 1 << 56)) is none
}
