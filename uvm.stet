// Unified virtual memory: one address space for a host and a simulated accelerator.
//
// Either side can read or write any array, however large. Pages cross a simulated link when they
// fault, and the traffic is counted for each array.

pub module

part src/laws, src/proofs/uvm

import parallel
import ./src/address_space { AddressSpace }
import ./src/advice
import ./src/batch { Batch, bytes_in }
import ./src/bounces { one_more }
import ./src/contents { Contents }
import ./src/floats
import ./src/page_set { block_shift, pages_per_block }
import ./src/pager { Pager, View }
import ./src/pages { Pages }
import ./src/residency
import ./src/traffic { increase }

pub type Access = batch.Access
pub type Advice = advice.Advice
pub type Array = address_space.Array
pub type FrameCount = pages.FrameCount
pub type Kind = batch.Kind
pub type PageSize = address_space.PageSize
pub type Pinning = bounces.Pinning
pub type Positive = bounces.Positive
pub type Side = residency.Side
pub type Traffic = traffic.Traffic

// Floats are stored as little-endian F64s.
pub const float_size = floats.float_size

// As many floats as have a size in bytes that fits in a Size.
pub type FloatCount = Int where 0 <= it <= (1 << 56) / float_size

// A batch of fewer accesses than this gains nothing from a second thread.
const least_shared_batch = 4096

pub data Options {
  page_size: PageSize = 4096,

  // Whether to fetch a whole neighborhood once most of it is wanted.
  prefetch: Bool = true,

  // When to leave a bouncing page on the host. With none, pages always migrate.
  pinning: Pinning? = Pinning {},
}

// Where a page is. One that's `shared` has a copy on each side, and neither copy can be written.
// One that's `pinned` is on the host, where the accelerator reaches it remotely.
pub type Placement = host | accelerator | shared | pinned

// No single array has all of these bytes.
pub data BadAddress { address: Int, size: Size }

BadAddress is Shown {
  fn text(self) -> Text {
    "no array has {@size.with_noun("byte", "bytes")} at address {@address}"
  }
}

// The array has been freed, or this Memory never had one with its name, address and size.
pub data NotAllocated { name: Text }

NotAllocated is Shown {
  fn text(self) -> Text { "the array {@name} isn't allocated in this memory" }
}

// It's unique, since a copy that was made by accident would be a second copy of every page.
pub unique type Memory { space: AddressSpace, contents: Contents, batch: Batch, pager: Pager }
  claim @contents.backs(@space)
  claim @pager.block_count() == @space.block_count() and @batch.demands.size == @space.block_count()
  claim @pager.pages.page_shift == @space.page_shift and @batch.page_shift == @space.page_shift
  claim every array in @space.arrays { has_pages_of(@pager.pages, array) }
  claim every array in @space.arrays { @is_advised_alike(array) }
  claim every pub method { @pager.pages.frame_count == old @pager.pages.frame_count }
  claim every pub method except [advise] {
    every array in old @space.arrays { @advice_for(array) == (old self).advice_for(array) }
  }
  claim every pub method except [allocate, free] { identical(@space, old @space) }

pub fn Memory.new(accelerator_pages: FrameCount, options: Options = Options {}) -> Memory {
  claim result.pager.pages.frame_count == accelerator_pages
  claim 1 << result.space.page_shift == options.page_size
  claim result.space.arrays.is_empty()

  space = AddressSpace.new(options.page_size)
  pager = Pager.new(accelerator_pages, space.page_shift, options.prefetch, options.pinning)
  Memory { contents: Contents.new(), batch: Batch.new(space.page_shift), pager, space }
}

// Makes an array of `size` zero bytes, which starts on the host, at the start of a page.
pub fn Memory.allocate(edit self, name: Str, size: Size) -> Array {
  claim result.size == size and @is_live(result) and @advice_for(result) is :automatic
  claim every address in result.address..result.address + size { @byte_at(address) == 0 }
  claim @keeps_bytes(old self, result.address, size)
  claim every array in old @space.arrays {
    array.address + array.size < result.address and @is_live(array) == (old self).is_live(array)
  }

  array = @space.add(name, size)
  @contents.add(array)
  @pager.add(size, @space.block_count())
  @batch.cover(@space.block_count())
  proof new_array_has_pages(old @pager.pages, @pager.pages, array)
  array
}

// Releases an array's memory on both sides. Its addresses are refused from then on. Pass only this
// Memory's own arrays, since another's with the same name, address and size is taken for one.
pub fn Memory.free(edit self, array: Array) fails NotAllocated {
  claim succeeds == (old self).is_live(array)
  claim if fails { identical(self, old self) }
  claim @keeps_bytes(old self, 0, 0)
  claim every other in @space.arrays {
    @is_live(other) == (other != array and (old self).is_live(other))
  }

  // It gives back all of the array's frames, and no other array's.
  claim if succeeds {
    every block in 0..@space.block_count() {
      @pager.pages.resident(block)
        == if @is_block_of(array, block) { 0 } else { (old self).pager.pages.resident(block) }
    }
  }

  // It releases the array's record of crossings and pins, and no other array's.
  claim if succeeds {
    every block in 0..@space.block_count() {
      if @is_block_of(array, block) {
        @pager.bounces.is_blank(block)
      } else {
        @pager.bounces.keeps_record(block, (old self).pager.bounces)
      }
    }
  }

  position = @position_of(array)
  (first_block, end_block) = @space.remove(position) else fail NotAllocated { name: array.name }
  @contents.remove(position)
  @pager.remove(first_block, end_block)
}

// Says how an array is used, which also applies to its pages that are already on the accelerator.
// A change lifts the array's pins, and a change to remote evicts its pages.
pub fn Memory.advise(edit self, array: Array, advice: Advice) fails NotAllocated {
  claim succeeds == (old self).is_live(array)
  claim if fails { identical(self, old self) }
  claim identical(@contents, old @contents)
  claim @pager.bounces.now == old @pager.bounces.now

  // It changes this array's advice and no other's, and a repeat changes nothing at all.
  claim if succeeds {
    every other in @space.arrays {
      @advice_for(other) == if other == array { advice } else { (old self).advice_for(other) }
    }
  }

  claim if succeeds and (old self).advice_for(array) == advice { identical(self, old self) }

  // Only a change to remote moves a page, and only one of this array's.
  claim every block in 0..@space.block_count() {
    (advice is :remote and @is_block_of(array, block))
      or @pager.pages.residency(block) == (old self).pager.pages.residency(block)
  }

  // A change releases the array's record of crossings and pins, and no other array's.
  claim if succeeds and (old self).advice_for(array) != advice {
    every block in 0..@space.block_count() {
      if @is_block_of(array, block) {
        @pager.bounces.is_blank(block)
      } else {
        @pager.bounces.keeps_record(block, (old self).pager.bounces)
      }
    }
  }

  position = @position_of(array)
  (first_block, end_block) = @space.live_blocks(position)
    else fail NotAllocated { name: array.name }
  @pager.advise(first_block, end_block, advice)
}

// Returns an array's advice, or the last that it had if it has been freed.
pub fn Memory.advice(self, array: Array) -> Advice fails NotAllocated {
  claim succeeds == @space.arrays.has(array)
  claim if succeeds { result == @advice_for(array) }

  @advice_at(@position_of(array))
}

// Runs accesses as one batch, with the results that they'd have if they ran in order. `buffer` has
// their bytes end to end: a write takes its part of the buffer, and a read fills its part.
// allow(slow-guard): it goes through the accesses anyway, and adding up their sizes costs far less
pub fn Memory.run(edit self, side: Side, accesses: [Access], edit buffer: [u8]) fails BadAddress {
  require buffer.size == accesses.sum(access => Int(access.size))
  claim succeeds == every access in accesses { (old self).has(access.address, access.size) }
  claim if fails { identical(self, old self) and buffer == old buffer }

  // Memory and the buffer end up as they would if the accesses ran one by one.
  claim if succeeds {
    @contents.has_stored(old @contents, @space, accesses, accesses.size, old buffer)
      and (old @contents).has_filled(@space, accesses, accesses.size, old buffer, buffer)
  }

  // Every fault is served, however large the batch is.
  claim if succeeds { @has_served(side, accesses) }

  if @space.find_stray(accesses) is some(at) {
    fail BadAddress { address: accesses[at].address, size: accesses[at].size }
  }

  proof arrays_have_pages(self, accesses)
  if accesses.size < least_shared_batch {
    serve(edit @pager, edit @batch, side, accesses)
    @contents.exchange(@space, accesses, edit buffer)
  } else {
    // Where a page is makes no difference to its bytes, so neither job has to wait for the other.
    _ = parallel.both_complete(
      () => serve(edit @pager, edit @batch, side, accesses),
      () => @contents.exchange(@space, accesses, edit buffer),
    )
  }
}

// Reads bytes, as a batch of one access.
pub fn Memory.read(edit self, side: Side, address: Int, size: Size) -> List<u8> fails BadAddress {
  claim succeeds == (old self).has(address, size)
  claim if fails { identical(self, old self) }
  claim if succeeds { result == @bytes_at(address, size) }
  claim if succeeds { @has_served(side, [Access { kind: :read, address, size }]) }
  claim identical(@contents, old @contents)
  claim never panics except [increase, one_more, bytes_in]
  claim terminates

  array = @serve_one(side, Access { kind: :read, address, size })
  copy @contents.at(array, address, size)
}

// Writes bytes, as a batch of one access.
pub fn Memory.write(edit self, side: Side, address: Int, contents: [u8]) fails BadAddress {
  claim succeeds == (old self).has(address, contents.size)
  claim if fails { identical(self, old self) }
  claim if succeeds {
    @bytes_at(address, contents.size) == contents and @keeps_bytes(old self, address, contents.size)
  }

  claim if succeeds {
    @has_served(side, [Access { kind: :write, address, size: contents.size }])
  }

  claim never panics except [increase, one_more, bytes_in]
  claim terminates

  array = @serve_one(side, Access { kind: :write, address, size: contents.size })
  @contents.at(array, address, contents.size).copy_from(contents)
}

// Reads `count` floats of `float_size` bytes each, as a batch of one access.
pub fn Memory.read_floats(edit self, side: Side, address: Int, count: FloatCount) -> List<F64>
    fails BadAddress {
  claim succeeds == (old self).has(address, count * float_size)
  claim if fails { identical(self, old self) }
  claim if succeeds {
    floats.are_floats_of(result, @bytes_at(address, count * float_size))
  }

  claim if succeeds {
    @has_served(side, [Access { kind: :read, address, size: count * float_size }])
  }

  claim identical(@contents, old @contents)
  claim never panics except [increase, one_more, bytes_in]
  claim terminates

  size = count * float_size
  array = @serve_one(side, Access { kind: :read, address, size })
  floats.decode(@contents.at(array, address, size))
}

// Writes floats of `float_size` bytes each, as a batch of one access.
pub fn Memory.write_floats(edit self, side: Side, address: Int, values: [F64]) fails BadAddress {
  claim succeeds == (old self).has(address, values.size * float_size)
  claim if fails { identical(self, old self) }
  claim if succeeds {
    floats.are_bytes_of(@bytes_at(address, values.size * float_size), values)
      and @keeps_bytes(old self, address, values.size * float_size)
  }

  claim if succeeds {
    @has_served(side, [Access { kind: :write, address, size: values.size * float_size }])
  }

  claim never panics except [increase, one_more, bytes_in]
  claim terminates

  size = values.size * float_size
  array = @serve_one(side, Access { kind: :write, address, size })
  floats.encode(values, edit @contents.at(array, address, size))
}

// Says where the page with this address is, without moving it.
pub fn Memory.placement(self, address: Int) -> Placement fails BadAddress {
  claim succeeds == @has(address, 1)
  claim if succeeds { result == @place_of(address >> @space.page_shift) }

  _ = @locate(address, 1)
  page = address >> @space.page_shift
  holders = @pager.pages.residency(page >> block_shift)
  member = page_set.only(page % pages_per_block)
  if (@pager.pinned(page >> block_shift) & member) != 0 { return :pinned }
  if (holders.writable(:accelerator) & member) != 0 { return :accelerator }
  if (holders.writable(:host) & member) != 0 { :host } else { :shared }
}

// Counts the pages that are in the accelerator's memory.
pub fn Memory.resident_pages(self) -> Int {
  claim result == @pager.pages.frames_in_use() and 0 <= result <= @pager.pages.frame_count

  @pager.pages.frame_count - @pager.pages.vacant_frames
}

// Returns an array's traffic since it was allocated, even if it has been freed.
pub fn Memory.traffic(self, array: Array) -> Traffic fails NotAllocated {
  claim succeeds == @space.arrays.has(array)

  @pager.pages.array_traffic(@position_of(array))
}

// Returns every array's traffic as a table, in the order in which they were allocated. It shows
// their advice too, unless all are automatic.
pub fn Memory.report(self) -> Text {
  traffic.format_table(List.filled_by(@space.arrays.size, position => {
    (@space.arrays[position].name, @pager.pages.array_traffic(position), @advice_at(position))
  }))
}

// Whether the array was allocated here, and hasn't been freed.
spec fn Memory.is_live(self, array: Array) -> Bool {
  any position, other in @space.arrays { other == array and @space.is_live(position) }
}

// An array's blocks run from its address to the one just past its end.
spec fn Memory.is_block_of(self, array: Array, block: Int) -> Bool {
  shift = @space.page_shift + block_shift
  array.address >> shift <= block <= (array.address + array.size) >> shift
}

spec fn Memory.advice_for(self, array: Array) -> Advice {
  @pager.pages.advice_of(array.address >> (@space.page_shift + block_shift))
}

spec fn Memory.is_advised_alike(self, array: Array) -> Bool {
  every block in 0..@space.block_count() {
    if @is_block_of(array, block) { @pager.pages.advice_of(block) == @advice_for(array) }
  }
}

// Whether one live array has all of these bytes.
spec fn Memory.has(self, address: Int, size: Int) -> Bool { @space.is_in_an_array(address, size) }

// Whether these accesses were the last batch, and the pager kept its rules in serving them.
spec fn Memory.has_served(self, side: Side, accesses: [Access]) -> Bool {
  @batch.has_merged(accesses) and @pager.has_served(side, @batch)
}

// What either side would read at an address.
spec fn Memory.byte_at(self, address: Int) -> u8 { @contents.byte_at(@space, address) }

spec fn Memory.bytes_at(self, address: Int, size: Int) -> [u8] {
  range_list(0, size).map(at => @contents.byte_at(@space, address + at))
}

// Whether every byte is as it was, apart from the `size` that begin at `start`.
spec fn Memory.keeps_bytes(self, before: Memory, start: Int, size: Int) -> Bool {
  every address: Int {
    if @has(address, 1) and not (start <= address < start + size) {
      @byte_at(address) == before.byte_at(address)
    }
  }
}

fn Memory.position_of(self, array: Array) -> Int {
  @space.position_of(array) else fail NotAllocated { name: array.name }
}

fn Memory.advice_at(self, position: Int) -> Advice {
  @pager.pages.advice(@space.block_of(@space.arrays[position].address))
}

fn Memory.locate(self, address: Int, size: Size) -> Int {
  @space.find(address, size) else fail BadAddress { address, size }
}

// Puts the access's pages in place, and returns the position of its array.
fn Memory.serve_one(edit self, side: Side, access: Access) -> Int {
  claim succeeds == (old self).has(access.address, access.size)
  claim if succeeds {
    @space.has(result, access.address, access.size)
  } else {
    identical(self, old self)
  }

  claim if succeeds { @has_served(side, [access]) }
  claim never panics except [increase, one_more, bytes_in]
  claim terminates

  array = @locate(access.address, access.size)
  proof arrays_have_pages(self, [access])
  serve(edit @pager, edit @batch, side, [access])
  array
}

// The caller has to have located every access.
fn serve(edit pager: Pager, edit batch: Batch, side: Side, accesses: [Access]) {
  proved require has_pages_for(pager, accesses)
  proved require batch.demands.size == pager.block_count()
    and batch.page_shift == pager.pages.page_shift
  claim batch.has_merged(accesses) and pager.has_served(side, batch)
  claim pager.pages.has_layout_of((old pager).pages)
    and batch.demands.size == old batch.demands.size
  claim never panics except [increase, one_more, bytes_in]
  claim terminates

  batch.load(accesses)
  proof batch_is_covered(pager, batch, accesses)
  pager.serve(side, batch, accesses)
}
