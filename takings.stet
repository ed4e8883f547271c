// How far a side table has got with those of its store's moves that took objects.

// After going back to a save, a newer move that took nothing can't be recognized, and a backlog
// takes it for the loaded store's own move of that number. It has no such effect here.
//
// Each move that took objects covers its own number, and those of the empty moves just before it.
internal type Takings {
  internal readonly covered: Size,  // Every number below this is covered, or no longer matters.
  followed_early: Map<Size, Size>,  // Where each later run of numbers starts, and where it ends.
}

// Makes one to which the first `move_count` moves don't matter.
internal fn Takings.new(move_count: Size) -> Takings {
  Takings { covered: move_count, followed_early: Map() }
}

internal fn Takings.cover(edit self, start: Size, end: Size) {
  if start > @covered {
    @followed_early[start] = end
  } else {
    @covered = max(@covered, end)
    while @followed_early.swap_remove(@covered) is some(later_end) { @covered = later_end }
  }
}
