fn listed(pages: PageSet) -> List<Int> {
  List.filled_by(64, page => page).filter(page => ((pages >> page) & 1) == 1)
}

test span {
  0, 0   => 1
  2, 4   => 0b11100
  63, 63 => 0x8000_0000_0000_0000
  0, 63  => every_page
}

test run_count {
  0          => 0
  0b1110     => 1
  0b1011001  => 3
  every_page => 1
}

test "a set's members come in ascending order" (pages: PageSet) {
  expect members(pages).list() == listed(pages)
}

test "lowest keeps the first members" (pages: PageSet) {
  for count in 0..=65 {
    expect listed(lowest(pages, count)) == listed(pages).first_items(count)
  }
}
