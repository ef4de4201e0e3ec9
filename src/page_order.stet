// The order in which a block's pages were last used.
//
// Each page has a small stamp, which is greater if it was used later. The stamps are stored a digit
// to a word, so any set of pages is stamped or compared in a few steps.

import ./page_set { PageSet, every_page, lowest }

const digit_values: [u64; 8] = [128, 64, 32, 16, 8, 4, 2, 1]

// Bit n of each word is a binary digit of page n's stamp.
pub type PageOrder { digits: [PageSet; 8] = [0; 8], latest: u8 = 0 }

pub fn PageOrder.new() -> PageOrder { PageOrder {} }

// Makes these pages the most recently used.
pub inline fn PageOrder.use(edit self, pages: PageSet) {
  claim never panics

  if @latest == u8.max_value() { @renumber() }
  @latest += 1
  @join_latest(pages)
}

// Counts these pages as part of the latest use.
pub inline fn PageOrder.join_latest(edit self, pages: PageSet) {
  claim never panics

  stamp = u64(@latest)
  for at, value in digit_values {
    ones = if (stamp & value) == 0 { 0 } else { pages }
    @digits[at] = (@digits[at] & ~pages) | ones
  }
}

// Returns the `count` least recently used of these pages, or all of them if there are fewer. Of
// those that were used together, it takes the lowest.
pub inline fn PageOrder.oldest(self, pages: PageSet, count: Int) -> PageSet {
  proved require count >= 0
  claim (result & ~pages) == 0 and result.count_ones() == min(pages.count_ones(), count)
  claim if pages.count_ones() <= count { result == pages }
  claim never panics

  if pages.count_ones() <= count { return pages }

  // The `tied` pages agree in the digits so far, and are newer than those that are `chosen`.
  var chosen: PageSet = 0, tied = pages
  for digit in @digits {
    invariant ((chosen | tied) & ~pages) == 0 and (chosen & tied) == 0
    invariant chosen.count_ones() <= count < chosen.count_ones() + tied.count_ones()

    older = tied & ~digit
    proof page_set.count_of_union(chosen, older)
    proof page_set.count_of_removal(tied, digit)
    if (chosen | older).count_ones() <= count {
      chosen |= older
      tied &= digit
    } else {
      tied = older
    }
  }

  rest = lowest(tied, count - chosen.count_ones())
  proof page_set.count_of_union(chosen, rest)
  chosen | rest
}

// Closes the gaps between the stamps, of which there are at most 64.
fn PageOrder.renumber(edit self) {
  claim @latest <= 64
  claim never panics

  var renumbered = PageOrder {}, rest = every_page
  for stamp in 1..=64 {
    var oldest = rest
    for digit in @digits {
      if (oldest & ~digit) != 0 { oldest &= ~digit }
    }

    renumbered.latest = u8(stamp)
    renumbered.join_latest(oldest)
    rest &= ~oldest
    if rest == 0 { break }
  }

  self = renumbered
}
