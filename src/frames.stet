// The accelerator's memory, which is divided into frames of one page each, and its page table.

// A frame's number is a u32, whose largest value means that a page has no frame.
pub type FrameCount = Int where 1 <= it <= 0xffff_ffff

const no_frame = u32.max_value()

pub type Frames {
  page_shift: Int,
  pub readonly count: FrameCount,
  bytes: List<u8>,
  vacant: List<u32>,
  frame_of_page: List<u32> = [],
}

pub fn Frames.new(count: FrameCount, page_shift: Int) -> Frames {
  vacant = List.filled_by(count, at => u32(count - 1 - at))
  Frames { page_shift, count, bytes: List.filled(count << page_shift, u8(0)), vacant }
}

// Extends the page table to this many pages.
pub fn Frames.cover(edit self, page_count: Size) { @frame_of_page.grow_to(page_count, no_frame) }

pub fn Frames.vacant_count(self) -> Size { @vacant.size }

// Gives the page a vacant frame, which still has its last page's bytes.
pub fn Frames.map(edit self, page: Int) {
  require @frame_of_page[page] == no_frame

  @frame_of_page[page] = @vacant.pop() else panic("room is made before a page is fetched")
}

pub fn Frames.unmap(edit self, page: Int) {
  require @frame_of_page[page] != no_frame

  @vacant.push(replace(edit @frame_of_page[page], no_frame))
}

// Starts loading the page's entry into the processor's cache.
pub fn Frames.warm(self, page: Int) { @frame_of_page.prefetch(page) }

// Returns the accelerator's copy of some bytes, which have to be inside one mapped page.
pub fn Frames.at(self, address: Int, size: Int) -> edit [u8] {
  page = address >> @page_shift
  start = (Int(@frame_of_page[page]) << @page_shift) + (address - (page << @page_shift))
  @bytes[start..start + size]
}
