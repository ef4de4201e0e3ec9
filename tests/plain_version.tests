// A plain version of the package, which handles one page at a time, searches for everything, and
// copies each page that it sends between two separate memories. The package has to return the same
// bytes, place every page as it does, and report the same traffic.
//
// It's written from README.md, RULES.md and NOTES.md, and has to share no code with the package.

import uvm { Access, Advice, Array, Kind, Options, Placement, Side, Traffic }
import ./worlds { pages_of }

pub type Guess = open | wrong

// What has happened to a page in its block's current lap.
pub type InLap = untouched | touched | touched_and_evicted

pub data Page {
  array: Int,
  place: Placement = :host,

  // The times of the page's crossings since it was last pinned.
  crossings: List<Int> = [],
  pinned_at: Int = 0,

  // Both are since its last pin was lifted.
  was_evicted: Bool = false,
  remote_bytes: Int = 0,

  // The latest of the accelerator's batches to touch the page or bring it in.
  used_at: Int = 0,
  guess: Guess? = none,
  in_lap: InLap = :untouched,

  // A copy goes stale when its side stops holding the page.
  host_copy: List<u8>,
  accelerator_copy: List<u8>,
}

pub data Model {
  frames: Int,
  options: Options,
  pages: Map<Int, Page>,
  traffic: List<Traffic>,
  advice: List<Advice> = [],
  backs_off: Bool = true,

  // Whether it meters pins, evicts a block's pages by their use, and leaves out wide neighborhoods.
  minds_crowding: Bool = true,
  now: Int = 0,
  frames_in_use: Int = 0,

  // From the least to the most recently used by the accelerator.
  blocks: List<Int> = [],

  // By array, the blocks that were touched by the latest of the accelerator's batches to touch it.
  positions: Map<Int, List<Int>> = Map(),

  // By block, when its lap began, and when an open guess there was last made or touched.
  lap_starts: Map<Int, Int> = Map(),
  advances: Map<Int, Int> = Map(),
}

pub fn Model.new(frames: Int, options: Options, arrays: [Array]) -> Model {
  var model = Model { frames, options, pages: Map(), traffic: [] }
  for array in arrays { model.allocate(array) }
  model
}

pub fn Model.allocate(edit self, array: Array) {
  zeros = List.filled(@options.page_size, u8(0))
  junk = List.filled(@options.page_size, u8(0xee))
  for number in @pages_of_array(array) {
    @pages[number] = Page { array: @traffic.size, host_copy: zeros, accelerator_copy: junk }
  }

  @traffic.push(Traffic {})
  @advice.push(:automatic)
}

pub fn Model.free(edit self, array: Array) {
  for number in @pages_of_array(array) {
    @put(number, :host)
    _ = @pages.swap_remove(number)
  }
}

pub fn Model.advise(edit self, array: Int, advice: Advice) {
  if replace(edit @advice[array], advice) == advice { return }
  numbers = @pages.keys().filter(number => @page(number).array == array).sorted()
  if advice is :remote {
    resident = numbers.filter(number => @holds(:accelerator, number))
    for _, in_block in resident.group_by(number => number / 64) { @evict(in_block) }
  }

  for number in numbers {
    if @page(number).place is :pinned { @put(number, :host) }
    if advice is :remote { @put(number, :pinned) }
    @page(number) = Page { ..@page(number), crossings: [], was_evicted: false, remote_bytes: 0 }
  }
}

fn Model.pages_of_array(self, array: Array) -> List<Int> {
  pages_of(Access { kind: :read, address: array.address, size: array.size }, @options.page_size)
}

// The steps are numbered as in README.md.
pub fn Model.run(edit self, side: Side, accesses: [Access], edit buffer: [u8]) {
  // 1. The batch is sorted and deduplicated.
  batch = Batch.sorted(side, accesses, @options.page_size)
  if side is :accelerator { @record_use(batch) }
  faults = @raise_faults(side, accesses)

  // 2. Bouncing pages are pinned.
  if side is :accelerator { @pin_bouncing(faults) }

  // 3. Pages that needn't move are served.
  @serve_in_place(batch, faults, edit buffer)

  // 4. Faults grow into neighborhoods.
  plan = @grow_neighborhoods(batch)

  // 5. Room is made.
  if side is :accelerator { @make_room(batch, plan.incoming.size) }

  // 6. The pages are fetched, and served as they arrive.
  @fetch_and_serve(batch, plan, edit buffer)
}

// `needed` has the pages that it touches, in ascending order.
data Batch { side: Side, needed: List<Int>, written: Set<Int>, pieces: Pieces }

fn Batch.sorted(side: Side, accesses: [Access], page_size: Int) -> Batch {
  writes = accesses.filter(access => access.kind is :write)
  Batch {
    side,
    needed: sorted_set(accesses.flat_map(access => pages_of(access, page_size))),
    written: Set.of(writes.flat_map(access => pages_of(access, page_size))),
    pieces: cut_into_pages(accesses, page_size).group_by(piece => piece.number),
  }
}

fn Batch.needs(self, number: Int) -> Bool { @pieces.has(number) }

// Notes all that follows from the accelerator's touching these pages, before any of them move.
fn Model.record_use(edit self, batch: Batch) {
  @now += 1
  blocks = blocks_of(batch.needed)
  for block in blocks { @use(block) }
  for number in batch.needed { @mark_used(number) }
  for array, numbers in batch.needed.group_by(number => @page(number).array) {
    @positions[array] = blocks_of(numbers)
  }

  @lift_pins(blocks)
  if @backs_off { @judge_guesses(batch.needed) }
}

fn Model.pin_bouncing(edit self, faults: [Int]) {
  for number in faults {
    if not @is_bouncing(number) { continue }
    @put(number, :pinned)
    @page(number) = Page { ..@page(number), crossings: [], pinned_at: @now }
    @counts(number).pinned_pages += 1
  }
}

fn Model.serve_in_place(edit self, batch: Batch, faults: [Int], edit buffer: [u8]) {
  side = batch.side

  // A fault on a page that the side holds is a write to a shared one.
  for number in faults {
    if @holds(side, number) { @put(number, alone_on(side)) }
  }

  if side is :accelerator { @count_remote_bytes(batch.pieces) }
  in_place = batch.needed.filter(number => @page(number).place is :pinned or @holds(side, number))
  @replay(side, in_place, batch.pieces, edit buffer)
}

// The pages that are to come, in ascending order. Those that are `skipped` need no transfer, and
// those that are `writable` leave no copy behind.
data Plan { incoming: List<Int>, skipped: Set<Int>, writable: Set<Int> }

fn Model.grow_neighborhoods(edit self, batch: Batch) -> Plan {
  side = batch.side
  unpinned = @unpinned(batch)
  lacked = unpinned.filter(number => not @holds(side, number))
  skipped = Set.of(lacked.filter(number => @is_overwrite(batch.pieces[number][0])))
  missing = lacked.filter(number => not skipped.has(number))
  reserved = Set.of(unpinned + @kept_pages())
  var neighbors = @neighbors(side, missing, lacked, reserved)
  var writable = copy batch.written
  if side is :accelerator {
    neighbors = @make_guesses(neighbors, max(@frames - reserved.size, 0))
    missing_writes = missing.filter(number => batch.written.has(number))
    writable.extend(@neighbors(side, missing_writes, lacked, reserved))
  }

  for number in neighbors { @counts(number).prefetched_pages += 1 }
  Plan { incoming: sorted_set(lacked + neighbors), skipped, writable }
}

// Returns as many neighbors as there are spare frames for, leaving out the wrong guesses.
fn Model.make_guesses(edit self, neighbors: [Int], spare: Int) -> List<Int> {
  var guesses = neighbors.filter(number => @page(number).guess != :wrong)
  guesses.truncate(spare)
  for number in guesses {
    @open_guess(number)
    @mark_used(number)
  }

  guesses
}

// Evicts wrong guesses, then the blocks that streams have left, then other pages that aren't kept,
// and then, if the batch fits, kept ones.
fn Model.make_room(edit self, batch: Batch, incoming: Int) {
  wrong_blocks = blocks_of(@pages.keys().filter(number => @page(number).guess == :wrong))
  @evict_for(incoming, wrong_blocks, (_, page) => page.guess == :wrong)
  @evict_for(incoming, @left_blocks().reversed(), (_, _) => true)
  kept = Set.of(@kept_pages())
  @evict_for(incoming, @blocks, (number, _) => not batch.needs(number) and not kept.has(number))
  if @unpinned(batch).size <= @frames {
    @evict_for(incoming, @blocks, (number, _) => not batch.needs(number))
  }
}

fn Model.fetch_and_serve(edit self, batch: Batch, plan: Plan, edit buffer: [u8]) {
  side = batch.side
  for block, in_block in plan.incoming.group_by(number => number / 64) {
    var waiting = copy in_block
    while not waiting.is_empty() {
      count = if side is :host { waiting.size } else { @make_room_for_round(block, waiting.size) }
      round = copy waiting[..count]
      waiting.remove_range(0, count)
      @transfer(side, round.filter(number => not plan.skipped.has(number)))
      for number in round {
        @put(number, if plan.writable.has(number) { alone_on(side) } else { :shared })
        if batch.needs(number) and not plan.skipped.has(number) { @record_crossing(number) }
      }

      @replay(side, round, batch.pieces, edit buffer)
    }
  }
}

fn Model.unpinned(self, batch: Batch) -> List<Int> {
  batch.needed.filter(number => @page(number).place is not :pinned)
}

fn Model.is_overwrite(self, piece: Piece) -> Bool {
  piece.kind is :write and piece.size == @options.page_size
}

// The part of an access that's in one page. It starts at `start` there, and `at` in the buffer.
data Piece { number: Int, kind: Kind, start: Int, at: Int, size: Int }

// Each page's pieces, in the batch's order.
type Pieces = Map<Int, List<Piece>>

fn cut_into_pages(accesses: [Access], page_size: Int) -> List<Piece> {
  var pieces = List<Piece>(), at = 0
  for access in accesses {
    for number in pages_of(access, page_size) {
      start = max(access.address - number * page_size, 0)
      size = min(access.address + access.size - number * page_size, page_size) - start
      pieces.push(Piece { number, kind: access.kind, start, at, size })
      at += size
    }
  }

  pieces
}

// Runs the parts of the accesses that fall in these pages, on the copies that the side reaches.
fn Model.replay(edit self, side: Side, numbers: [Int], pieces: Pieces, edit buffer: [u8]) {
  for number in numbers {
    in_page = pieces.get(number) else continue
    edit page = @page(number)
    is_on_host = side is :host or page.place is :pinned
    edit bytes = if is_on_host { page.host_copy } else { page.accelerator_copy }
    for piece in in_page {
      edit stored = bytes[piece.start..piece.start + piece.size]
      edit given = buffer[piece.at..piece.at + piece.size]
      if piece.kind is :write { stored.copy_from(given) } else { given.copy_from(stored) }
    }
  }
}

// Lifts the pins in these blocks that have run out.
fn Model.lift_pins(edit self, blocks: [Int]) {
  rule = @options.pinning else return
  for number in blocks.flat_map(block => @pages_in(block)) {
    if @advice_for(number) is :remote or @page(number).place is not :pinned { continue }
    is_spent = @page(number).was_evicted and @page(number).remote_bytes >= @options.page_size
    if is_spent or @now - @page(number).pinned_at >= rule.duration {
      @page(number) = Page { ..@page(number), place: :host, was_evicted: false, remote_bytes: 0 }
    }
  }
}

fn Model.judge_guesses(edit self, needed: [Int]) {
  for number in needed {
    if @page(number).guess == :open { @advances[number / 64] = @now }
    if not @lap_starts.has(number / 64) { @lap_starts[number / 64] = @now }
    @page(number).guess = none
  }

  ended = blocks_of(needed.filter(number => @page(number).in_lap is :touched_and_evicted))
  skipped = ended.flat_map(block => @pages_in(block)).filter(number => @page(number).guess == :open)
  arrays = Set.of(skipped.map(number => @page(number).array))
  for number, edit page in @pages {
    if page.guess != :open { continue }
    is_idle = ended.any(block => @advances[number / 64] <= @lap_starts[block])
    if is_idle or arrays.has(page.array) { page.guess = :wrong }
  }

  for block in ended {
    @lap_starts[block] = @now
    for number in @pages_in(block) { @page(number).in_lap = :untouched }
  }

  for number in needed { @page(number).in_lap = :touched }
}

fn Model.open_guess(edit self, number: Int) {
  if @page(number).in_lap is not :untouched { return }
  @page(number).guess = :open
  @advances[number / 64] = @now
}

fn Model.raise_faults(edit self, side: Side, accesses: [Access]) -> List<Int> {
  var faults = Set<Int>()
  for access in accesses {
    for number in pages_of(access, @options.page_size) {
      place = @page(number).place
      if place is :pinned or place == alone_on(side) { continue }
      if place is :shared and access.kind is :read { continue }
      edit counts = @counts(number)
      if faults.add(number) { counts.faults += 1 } else { counts.duplicate_faults += 1 }
    }
  }

  faults.keys()
}

fn Model.count_remote_bytes(edit self, pieces: Pieces) {
  for number, in_page in pieces {
    if @page(number).place is :pinned {
      bytes = in_page.sum(piece => piece.size)
      @counts(number).remote_bytes += bytes
      @page(number).remote_bytes += bytes
    }
  }
}

fn Model.is_bouncing(self, number: Int) -> Bool {
  rule = @options.pinning else return false
  if @advice_for(number) is :keep { return false }
  var times = copy @page(number).crossings.last_items(rule.crossings)
  if times.size < rule.crossings { return false }
  times.push(@now)
  List.filled_by(rule.crossings, at => times[at + 1] - times[at]).all(gap => gap <= rule.window)
}

// Climbs the tree from each of `leaves`, and collects the rest of each node that's mostly wanted.
fn Model.neighbors(
  self,
  side: Side,
  leaves: [Int],
  lacked: [Int],
  reserved: Set<Int>,
) -> List<Int> {
  if not @options.prefetch { return [] }
  faults = Set.of(lacked)
  allowances = Map.of(blocks_of(leaves), block => {
    allowance = @frames - reserved.count(number => number / 64 != block)
    (block, if side is :host or @pages_in(block).size <= allowance { 64 } else { allowance })
  })

  var found = List<Int>()
  for width in [2, 4, 8, 16, 32, 64] {
    for first in sorted_set(leaves.map(leaf => leaf / width * width)) {
      if @minds_crowding and width > allowances[first / 64] { continue }
      var node = List.filled_by(width, at => first + at)
      node.retain(number => @pages.get(number) is some(page) and page.place is not :pinned)
      rest = node.filter(number => not faults.has(number) and not @holds(side, number))
      if 2 * rest.size < node.size { found.extend(rest) }
    }
  }

  sorted_set(found)
}

// Returns how many of a block's waiting pages can come next.
fn Model.make_room_for_round(edit self, block: Int, waiting: Int) -> Int {
  kept = Set.of(@kept_pages())
  count = min(waiting, max(@frames - kept.size, 1))
  may_evict_kept = kept.size == @frames
  @evict_for(count, @blocks.reversed(), (number, _) => may_evict_kept or not kept.has(number))
  @use(block)
  count
}

// Returns the blocks that streams have left, from the least to the most recently used.
fn Model.left_blocks(self) -> List<Int> {
  @blocks.filter(block => {
    @pages.get(block * 64) is some(page)
      and @advice[page.array] is :stream
      and not @positions[page.array].has(block)
  })
}

fn Model.kept_pages(self) -> List<Int> {
  if not @advice.has(:keep) { return [] }
  @pages.keys().filter(number => {
    @advice_for(number) is :keep and @holds(:accelerator, number) and @page(number).guess != :wrong
  })
}

// Goes through blocks in this order, and evicts the pages that may go until `incoming` more fit.
fn Model.evict_for(edit self, incoming: Int, take order: List<Int>, may_go: fn(Int, Page) -> Bool) {
  for block in order {
    excess = @frames_in_use + incoming - @frames
    if excess <= 0 { return }
    var victims = @pages_in(block)
    victims.retain(number => @holds(:accelerator, number) and may_go(number, @page(number)))

    // Wrong guesses go by address. They're all gone before any other page is a victim.
    victims.sort_by(number => if @page(number).guess == :wrong { 0 } else { @page(number).used_at })
    victims.truncate(excess)
    @evict(victims)
    for number in victims {
      if @page(number).in_lap is :touched { @page(number).in_lap = :touched_and_evicted }
    }
  }
}

// The victims have to be in one block.
fn Model.evict(edit self, victims: [Int]) {
  dirty = victims.filter(number => not @holds(:host, number))
  @transfer(:host, dirty)
  for number in dirty { @record_crossing(number) }
  for number in victims {
    @put(number, :host)
    if @minds_crowding { @page(number).was_evicted = true }
    @counts(number).evicted_pages += 1
  }
}

fn Model.transfer(edit self, to: Side, numbers: [Int]) {
  size = @options.page_size
  for number in numbers {
    edit page = @page(number)
    match to {
      :host => page.host_copy = page.accelerator_copy
      :accelerator => page.accelerator_copy = page.host_copy
    }

    edit counts = @counts(number)
    if not numbers.has(number - 1) { counts.transfers += 1 }
    if to is :host { counts.bytes_to_host += size } else { counts.bytes_to_accelerator += size }
  }
}

fn Model.record_crossing(edit self, number: Int) {
  now = @now
  @page(number).crossings.push(now)
}

fn Model.mark_used(edit self, number: Int) {
  now = @now
  if @minds_crowding { @page(number).used_at = now }
}

fn Model.use(edit self, block: Int) {
  @blocks.retain(other => other != block)
  @blocks.push(block)
}

fn Model.put(edit self, number: Int, place: Placement) {
  @frames_in_use -= Int(@holds(:accelerator, number))
  @page(number).place = place
  @frames_in_use += Int(@holds(:accelerator, number))
}

fn Model.pages_in(self, block: Int) -> List<Int> {
  List.filled_by(64, at => block * 64 + at).filter(number => @pages.has(number))
}

fn Model.holds(self, side: Side, number: Int) -> Bool {
  place = @page(number).place
  place is :shared or place == alone_on(side)
}

fn Model.page(self, number: Int) -> edit Page { @pages.get(number) else panic("it's in an array") }

fn Model.counts(self, number: Int) -> edit Traffic { @traffic[@page(number).array] }

fn Model.advice_for(self, number: Int) -> Advice { @advice[@page(number).array] }

fn alone_on(side: Side) -> Placement {
  if side is :host { :host } else { :accelerator }
}

fn blocks_of(numbers: [Int]) -> List<Int> { sorted_set(numbers.map(number => number / 64)) }

fn sorted_set(numbers: [Int]) -> List<Int> { Set.of(numbers).keys().sorted() }
