// How an array is used, as its owner tells it. RULES.md has the exact rules.

pub type Advice =
  | automatic

  // The accelerator reuses it, so its pages are evicted last, and never pinned.
  | keep

  // It's gone through from end to end, so the blocks that it has left are evicted early.
  | stream

  // It stays on the host, where the accelerator reaches it remotely.
  | remote
