// How far a side table has got through its store's moves, which it may follow in any order.

// Moves are covered by their numbers, a run at a time. A run that comes early waits until the gap
// below it has closed, so a table that keeps up takes no memory for this.
internal type Progress {
  internal readonly first_gap: Size,  // Every number below this is covered.
  early_runs: Map<Size, Size>,        // Where each run starts, and where it ends.
}
  claim not @early_runs.has(@first_gap)

internal fn Progress.new(first_gap: Size) -> Progress { Progress { first_gap, early_runs: Map() } }

// Whether a number is covered, provided that `@has_single_runs()`.
internal inline fn Progress.has(self, number: Size) -> Bool {
  number < @first_gap or @early_runs.has(number)
}

// Covers the numbers in `start..end`.
internal fn Progress.cover(edit self, start: Size, end: Size) {
  spec is_single = (old self).has_single_runs() and end == start + 1

  claim if is_single { @has_single_runs() and @first_gap >= old @first_gap }
  claim if is_single {
    every number: Size { @has(number) == (number == start or (old self).has(number)) }
  }

  if start > @first_gap {
    @early_runs[start] = end
    return
  }

  @first_gap = max(@first_gap, end)
  loop {
    invariant if is_single { @has_single_runs() and @first_gap >= old @first_gap }

    @first_gap = @early_runs.swap_remove(@first_gap) else return
  }
}

// Whether each run that's waiting is of just one number.
internal spec fn Progress.has_single_runs(self) -> Bool {
  every start, end in @early_runs { end == start + 1 }
}
