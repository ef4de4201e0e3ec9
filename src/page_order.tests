import random

test "the order agrees with a time for each page, long after the stamps run out" (seed: u64) {
  var rng = random.new(seed), order = PageOrder.new(), times = List.filled(64, 0)
  most_used = 1 << rng.below(6)
  for now in 1..600 {
    (touched, fetched) = (random_pages(edit rng, most_used), random_pages(edit rng, 1))
    order.use(touched)
    order.join_latest(fetched)
    for page in page_set.members(touched | fetched) { times[page] = now }
    if now % 20 != 0 { continue }

    (pages, count) = (random_pages(edit rng, 100), rng.below(40))
    by_age = page_set.members(pages).list().sorted_by(page => times[page])
    expect page_set.members(order.oldest(pages, count)).list() == by_age.first_items(count).sorted()
  }
}

fn random_pages(edit rng: random.Rng, most: Int) -> PageSet {
  var pages: PageSet = 0
  for _ in 0..rng.between(0, most) { pages |= page_set.only(rng.below(64)) }
  pages
}
