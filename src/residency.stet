// Which side holds each page of a block, and so who may read it and who may write it.

import ./page_set { PageSet, every_page }

pub type Side = host | accelerator

pub fn Side.other(self) -> Side {
  claim result != self

  if self is :host { :accelerator } else { :host }
}

pub type Residency { on_host: PageSet, on_accelerator: PageSet }
  // No page is ever left with no copy.
  claim (@on_host | @on_accelerator) == every_page

// Every page starts on the host.
pub fn Residency.new() -> Residency {
  claim result.writable(:host) == every_page

  Residency { on_host: every_page, on_accelerator: 0 }
}

// Returns the pages of which the side has a current copy.
pub fn Residency.held(self, side: Side) -> PageSet {
  if side is :host { @on_host } else { @on_accelerator }
}

pub fn Residency.writable(self, side: Side) -> PageSet {
  // A writable copy is the only copy, so a write can't leave a stale one behind.
  claim (result & ~@held(side)) == 0 and (result & @held(side.other())) == 0

  // And every page that the other side lacks can be written here.
  claim (result | @held(side.other())) == every_page

  @held(side) & ~@held(side.other())
}

// Records that the side has copies of these pages. The other side keeps any that it has.
pub fn Residency.share(edit self, side: Side, pages: PageSet) {
  claim @held(side) == ((old self).held(side) | pages)
  claim @held(side.other()) == (old self).held(side.other())

  if side is :host { @on_host |= pages } else { @on_accelerator |= pages }
}

// Forgets the other side's copies of these pages.
pub fn Residency.make_writable(edit self, side: Side, pages: PageSet) {
  require (pages & ~@held(side)) == 0
  claim @writable(side) == ((old self).writable(side) | pages)
  claim @held(side) == (old self).held(side)

  if side is :host { @on_accelerator &= ~pages } else { @on_host &= ~pages }
}
