test "pages that crossed together keep their own streaks once they part" {
  var bounces = Bounces.new(Pinning { crossings: 3, window: 2, duration: 2 })
  bounces.cover(1)
  for pages in [u64(0b1111), 0b0111, 0b0001, 0b1010] {
    bounces.start_batch()
    bounces.record_crossing(0, pages)
  }

  // The third page crossed only twice, and the last one paused for too long.
  expect bounces.pin_bouncing(0, 0b1101) == 0b0001
  bounces.start_batch()
  expect bounces.pin_bouncing(0, 0b1110) == 0b0010

  for expected in [u64(0b0011), 0b0010, 0] {
    bounces.expire_pins(0)
    expect bounces.pinned(0) == expected
    bounces.start_batch()
  }
}

test "a block never has more streaks than pages" (crossings: List<PageSet>) {
  var bounces = Bounces.new(Pinning { crossings: 3, window: Int.max_value() })
  bounces.cover(1)
  for pages in crossings {
    bounces.start_batch()
    bounces.record_crossing(0, pages & ~bounces.pin_bouncing(0, pages))
    bounces.record_crossing(0, 1)
    expect bounces.histories[0].streaks.size <= page_set.pages_per_block
  }
}

test "pages that cross one by one in a batch share a streak" {
  crossings_each = each(1, 2)
  var bounces = Bounces.new(Pinning {})
  bounces.cover(1)
  for pass in 1..=3 {
    bounces.start_batch()
    for page in 0..page_set.pages_per_block {
      for _ in 0..crossings_each { bounces.record_crossing(0, page_set.only(page)) }
    }

    expect bounces.histories[0].streaks
      == [Streak { pages: page_set.every_page, length: pass * crossings_each, latest: pass }]
  }
}

test "forgetting a block leaves the others alone" {
  var bounces = Bounces.new(Pinning { crossings: 1 })
  bounces.cover(3)
  for block in 0..3 {
    bounces.record_crossing(block, 0b11)
    _ = bounces.pin_bouncing(block, 0b01)
  }

  bounces.forget(1, 2)
  expect [0, 1, 2].map(block => bounces.pinned(block)) == [1, 0, 1]
  expect bounces.histories.map(history => history.streaks.size) == [1, 0, 1]
}
