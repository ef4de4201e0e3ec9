import sim
import tasks
import uvm { Access, BadAddress, Memory, Options, Traffic }
import ./helpers { layout, small_page, touch }

const options = Options { page_size: small_page, prefetch: false }

test "a read shares a page, and a write leaves one copy" {
  var memory = Memory(4, options)
  soil = memory.allocate("soil", 20)
  memory.write(:host, soil.address + 6, "loam")
  expect memory.read(:accelerator, soil.address + 6, 4) == "loam"
  expect layout(memory, soil, small_page) == "ssh"

  memory.write(:accelerator, soil.address + 6, "fo")
  expect layout(memory, soil, small_page) == "ash"
  memory.write(:host, soil.address + 9, "l")
  expect layout(memory, soil, small_page) == "ahh" and memory.resident_pages() == 1
  expect memory.read(:host, soil.address + 6, 4) == "foal"
  expect memory.traffic(soil)
    == Traffic { faults: 5, transfers: 2, bytes_to_accelerator: 16, bytes_to_host: 8 }
}

test "scattered and repeated faults become one transfer, under their own array" {
  var memory = Memory(4, options)
  soil = memory.allocate("soil", 40)
  rain = memory.allocate("rain", 40)
  touch(edit memory, :accelerator, :read, rain, [3, 1, 2, 1, 3, 3], small_page)
  expect memory.traffic(soil) == Traffic {}
  expect memory.traffic(rain)
    == Traffic { faults: 3, duplicate_faults: 3, transfers: 1, bytes_to_accelerator: 24 }
}

test "the least recently used block is evicted, and only a written page is sent back" {
  var memory = Memory(2, options)
  soil = memory.allocate("soil", small_page)
  rain = memory.allocate("rain", small_page)
  roots = memory.allocate("roots", small_page)
  touch(edit memory, :accelerator, :write, soil, [0], small_page)
  for array in [rain, soil, roots] {
    touch(edit memory, :accelerator, :read, array, [0], small_page)
  }

  expect layout(memory, soil, small_page) == "a"
  expect memory.traffic(rain) is Traffic { evicted_pages: 1, bytes_to_host: 0, .. }

  touch(edit memory, :accelerator, :read, rain, [0], small_page)
  expect memory.traffic(soil) is Traffic { evicted_pages: 1, bytes_to_host: 8, .. }
}

test "a batch larger than the accelerator is served, and fetches no page twice" {
  frames = each(1, 3, 64, 100)
  var memory = Memory(frames, options)
  soil = memory.allocate("soil", 200 * small_page)
  touch(edit memory, :accelerator, :write, soil, List.filled_by(200, page => page), small_page)
  expect memory.traffic(soil).bytes_to_accelerator == soil.size

  contents = List.filled_by(soil.size, at => u8(at % 251))
  memory.write(:accelerator, soil.address, contents)
  expect memory.traffic(soil).bytes_to_accelerator == soil.size

  expect memory.read(:accelerator, soil.address, soil.size) == contents
  expect memory.traffic(soil).bytes_to_accelerator == 2 * soil.size - frames * small_page
  expect memory.read(:host, soil.address, soil.size) == contents
}

test "a batch that faults in hundreds of blocks has a page fetched for each" {
  frames = each(256, 10)
  var memory = Memory(frames, options)
  soil = memory.allocate("soil", 256 * 64 * small_page)
  touch(
    edit memory,
    :accelerator,
    :write,
    soil,
    List.filled_by(256, block => block * 64),
    small_page,
  )
  expect memory.traffic(soil).bytes_to_accelerator == 256 * small_page
  expect layout(memory, soil, small_page).count("a") == frames
}

test "a batch's reads see its earlier writes, and not its later ones" {
  var memory = Memory(1, options)
  soil = memory.allocate("soil", 16)
  get = Access { kind: :read, address: soil.address + 7, size: 2 }
  put = Access { ..get, kind: :write }
  var buffer = copy "ab??cd??".bytes
  memory.run(each(:host, :accelerator), [put, get, put, get], edit buffer)
  expect buffer == "ababcdcd"
}

test "a batch with a bad address changes nothing" {
  var memory = Memory(4, options)
  soil = memory.allocate("soil", 10)
  good = Access { kind: :write, address: soil.address, size: 2 }
  var buffer = copy "abcd".bytes
  expect memory.run(
    :accelerator,
    [good, Access { ..good, address: 9 }],
    edit buffer,
  ) fails BadAddress { address: 9, size: 2 }
  expect memory.write(:accelerator, 9, "ab") fails BadAddress { .. }
  expect memory.read(:host, 0, 1 << 56) fails BadAddress { .. }
  expect memory.traffic(soil) == Traffic {}
  expect memory.read(:host, soil.address, 10).all(byte => byte == 0)
}

test "a batch panics unless its buffer is exactly as long as its accesses" {
  sim.allow_panics(2)
  expect read_word_with_buffer(8) succeeds
  expect read_word_with_buffer(7) fails tasks.StopReport { reason: :panic, .. }
  expect read_word_with_buffer(9) fails tasks.StopReport { reason: :panic, .. }
}

fn read_word_with_buffer(size: Size) {
  tasks.isolated(() => {
    var memory = Memory(16), buffer = List.filled(size, u8(0))
    soil = memory.allocate("soil", 4096)
    memory.run(:accelerator, [Access { kind: :read, address: soil.address, size: 8 }], edit buffer)
  })
}
