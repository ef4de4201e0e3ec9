import ./batch { Access }

test "a stream that goes round and round with no eviction leaves few entries" {
  var pages = Pages.new(100, 0), batch = Batch.new(0), streams = Streams.new()
  pages.add(10 * 64, 10)
  batch.cover(10)
  streams.add(pages)
  streams.start(0, 10, pages)
  pages.advise(0, 10, :stream)
  for block in 0..10 { pages.fetch(:accelerator, block, 1, 0) }
  for now in 1..1000 {
    batch.load([Access { kind: :read, address: now % 10 * 64, size: 1 }])
    pages.touch(now % 10, 1, now)
    streams.record_batch(batch, now, pages)
    if now % 7 == 0 { streams.sort_left() }
    entries = streams.left.unordered() + streams.unsorted
    expect entries.size < 2 * 10 + least_purge
    expect entries.count(entry => streams.is_current(entry, pages)) == min(now - 1, 9)
  }
}

test "so does one that's stopped and started again and again" {
  var pages = Pages.new(100, 0), streams = Streams.new()
  pages.add(10 * 64, 10)
  streams.add(pages)
  for block in 0..10 {
    pages.touch(block, 1, block + 1)
    pages.fetch(:accelerator, block, 1, 0)
  }

  for _ in 0..100 {
    streams.stop(0)
    expect streams.unsorted.all(entry => not streams.is_current(entry, pages))
    streams.start(0, 10, pages)
    expect streams.unsorted.size < 2 * 10 + least_purge
    expect streams.unsorted.count(entry => streams.is_current(entry, pages)) == 9
  }
}
