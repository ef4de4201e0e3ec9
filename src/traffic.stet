// What has crossed the link for one array, and why.

pub data Traffic {
  // A page counts once in each batch that couldn't use it as it was, on either side.
  faults: Int = 0,

  // Further faults on those pages in the same batches, which cost nothing.
  duplicate_faults: Int = 0,

  // Pages that were fetched, to either side, only because of their neighbors.
  prefetched_pages: Int = 0,
  evicted_pages: Int = 0,

  // How many times a page was left on the host because it kept bouncing.
  pinned_pages: Int = 0,

  // A transfer carries consecutive pages of one block, in either direction.
  transfers: Int = 0,
  bytes_to_accelerator: Int = 0,
  bytes_to_host: Int = 0,

  // What the accelerator read or wrote in pinned pages. It isn't part of any transfer.
  remote_bytes: Int = 0,
}
