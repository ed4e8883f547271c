// What a side table keeps while its store has made moves that the table has yet to follow.

import ./layout { Handle }

// A table has one row for each slot, but a slot can have had several objects since the table last
// caught up. Their values wait here. A table can't tell a moved object from a removed one, so it
// keeps them all, and drops what's left once it has followed every move that it has heard of.
//
// A store numbers the moves out of it from 0.
internal type Backlog<T, V: Owned> {
  internal readonly values: Map<Handle<T>, V>,
  // The keys of those values that came after their objects had left. Only these can be waiting for
  // a move that's older than the table.
  internal readonly latecomers: Set<Handle<T>>,
  internal readonly heard: Size,  // How many moves the store is known to have made.
  internal readonly given_up: Size,  // How many it had made at the table's last `set` or `sweep`.
  next: Size,  // The first move that the table has neither followed nor given up on.
  followed_early: Set<Size>,
}
  claim @given_up <= @next and not @followed_early.has(@next)

// Makes a backlog that has given up on this many moves.
internal fn Backlog.new(move_count: Size) -> Backlog<T, V> {
  Backlog {
    values: Map(),
    latecomers: Set(),
    heard: move_count,
    given_up: move_count,
    next: move_count,
    followed_early: Set(),
  }
}

// Whether the table may still follow this move, even if the store has yet to make it.
internal inline fn Backlog.awaits(self, move: Size) -> Bool {
  move >= @next and not @followed_early.has(move)
}

// Whether `values` is being kept for this move.
internal inline fn Backlog.serves(self, move: Size) -> Bool { move < @heard and @awaits(move) }

// Whether it awaits any of the first `move_count` moves.
internal inline fn Backlog.is_behind(self, move_count: Size) -> Bool { @next < move_count }

// Whether it awaits any of those from `first` on. It only passes over moves that were followed
// early.
internal fn Backlog.is_behind_from(self, first: Size, move_count: Size) -> Bool {
  claim result == any move in first..move_count { @awaits(move) }

  for move in max(first, @next)..move_count {
    if @awaits(move) { return true }
  }

  false
}

// Whether it has heard of no more than this many moves, and awaits all those to come.
internal spec fn Backlog.is_within(self, move_count: Size) -> Bool {
  @heard <= move_count
    and @given_up <= move_count
    and every move: Size { move < move_count or @awaits(move) }
}

// Whether it differs from an earlier state in its values at most.
internal spec fn Backlog.has_moves_of(self, earlier: Backlog<T, V>) -> Bool {
  @heard == earlier.heard
    and @given_up == earlier.given_up
    and @next == earlier.next
    and identical(@followed_early, earlier.followed_early)
}

internal inline fn Backlog.hear_of(edit self, move_count: Size) { @heard = move_count }

internal inline fn Backlog.put(edit self, handle: Handle<T>, take value: V) {
  @values[handle] = value
}

internal inline fn Backlog.put_latecomer(edit self, handle: Handle<T>, take value: V) {
  @put(handle, value)
  @latecomers.add(handle)
}

internal inline fn Backlog.remove(edit self, handle: Handle<T>, move: Size) -> V? {
  if not @serves(move) { return none }
  @latecomers.swap_remove(handle)
  @values.swap_remove(handle)
}

internal fn Backlog.mark_followed(edit self, move: Size) {
  claim @heard == old @heard and @given_up == old @given_up
  claim every other: Size {
    @awaits(other) == (other != move and (old self).awaits(other))
  }

  claim if @is_behind(@heard) { identical(@values, old @values) } else { @values.is_empty() }
  claim if @is_behind(@heard) {
    identical(@latecomers, old @latecomers)
  } else {
    @latecomers.is_empty()
  }

  if move > @next { @followed_early.add(move) }
  if move == @next {
    @next += 1
    while @followed_early.has(@next) {
      invariant every other: Size {
        (other >= @next and not @followed_early.has(other))
          == (other != move and (old self).awaits(other))
      }

      @followed_early.swap_remove(@next)
      @next += 1
    }
  }

  if not @is_behind(@heard) {
    @values = Map()
    @latecomers = Set()
  }
}
