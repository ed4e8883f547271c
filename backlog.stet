// All that a side table knows about the moves out of its store, and the values that it keeps for
// those that it has yet to follow.

import ./layout { Handle }
import ./move_log { MoveLog }
import ./progress { Progress }

// A store doesn't know its tables, so each keeps its own account of the moves, by their numbers.
internal type Backlog<T, V: Owned> {
  // The moves below this are refused. They came before a `set` or a `sweep`, which may have dropped
  // their values, or before the save that the table was loaded from.
  internal readonly refused_moves: Size,

  // The moves that have been followed or are refused. The table *awaits* all the others.
  followed: Progress,

  // A second account, which only saving reads. An empty move that was made after a save can't be
  // recognized, so in `followed` it would pass for the loaded store's own move of that number, and
  // the table would be saved without that move's values. Here following an empty move counts for
  // nothing. Its number is covered along with the next move that took objects, and the older moves
  // are covered from the start.
  takings: Progress,

  // The moves below this were made before the table was, or before the save that it was loaded
  // from. They needn't be followed before a save, unless there's a latecomer.
  internal readonly older_moves: Size,

  // How many moves the store had made when the table last took in values or refused moves.
  // Following a move isn't given this store, so it goes by this to tell when it has caught up.
  internal readonly known_moves: Size,

  // A table has one row for each slot, but a slot can have had several objects since the table last
  // caught up. Their values wait here. A table can't tell a moved object from a removed one, so it
  // keeps them all, and drops what's left once it awaits none of the known moves.
  internal readonly values: Map<Handle<T>, V> = Map(),

  // The keys of those values that came after their objects had left. Only these can be waiting for
  // one of the older moves.
  internal readonly latecomers: Set<Handle<T>> = Set(),
}
  claim @refused_moves <= @followed.first_gap and @followed.has_single_runs()

// A new table may follow any of the moves that its store has made, but has no values for them.
internal fn Backlog.of_new_table(move_count: Size) -> Backlog<T, V> {
  Backlog {
    refused_moves: 0,
    followed: Progress(0),
    takings: Progress(move_count),
    older_moves: move_count,
    known_moves: 0,
  }
}

// A save has no values of objects that had left, so a loaded table refuses the moves before it.
internal fn Backlog.of_loaded_table(saved_move_count: Size) -> Backlog<T, V> {
  var backlog = Backlog<T, V>.of_new_table(saved_move_count)
  backlog.refuse_moves(saved_move_count)
  backlog
}

// Refuses the first `move_count` moves from now on, and so drops all that was kept for them.
internal fn Backlog.refuse_moves(edit self, move_count: Size) {
  self = Backlog {
    refused_moves: move_count,
    followed: Progress(move_count),
    takings: Progress(move_count),
    older_moves: @older_moves,
    known_moves: move_count,
  }
}

// Whether the table has yet to follow this move, even if the store has yet to make it.
internal inline fn Backlog.awaits(self, move: Size) -> Bool { not @followed.has(move) }

// Whether `values` is being kept for this move.
internal inline fn Backlog.serves(self, move: Size) -> Bool {
  move < @known_moves and @awaits(move)
}

// Whether it awaits any of the first `move_count` moves.
internal inline fn Backlog.is_behind(self, move_count: Size) -> Bool {
  @followed.first_gap < move_count
}

// Whether the table has to follow one of these moves before it's saved.
internal fn Backlog.has_move_to_follow(self, moves: MoveLog) -> Bool {
  claim result
    == (@takings.first_gap < moves.takings_end or any move in 0..moves.count {
      @awaits(move) and (move >= @older_moves or not @latecomers.is_empty())
    })

  // The loop only passes over moves that were followed early.
  first = if @latecomers.is_empty() { @older_moves } else { 0 }
  for move in max(first, @followed.first_gap)..moves.count {
    if @awaits(move) { return true }
  }

  @takings.first_gap < moves.takings_end
}

internal inline fn Backlog.hear_of(edit self, move_count: Size) { @known_moves = move_count }

internal inline fn Backlog.put(edit self, handle: Handle<T>, take value: V) {
  @values[handle] = value
}

internal inline fn Backlog.put_latecomer(edit self, handle: Handle<T>, take value: V) {
  @put(handle, value)
  @latecomers.add(handle)
}

internal inline fn Backlog.remove(edit self, handle: Handle<T>, move: Size) -> V? {
  if not @serves(move) { return none }
  @latecomers.swap_remove(handle)
  @values.swap_remove(handle)
}

// Notes that the move that came after `earlier` has been followed.
internal fn Backlog.mark_followed(edit self, earlier: MoveLog, took_objects: Bool) {
  claim @has_followed(old self, earlier.count)
  claim if @is_behind(@known_moves) {
    identical(@values, old @values) and identical(@latecomers, old @latecomers)
  } else {
    @values.is_empty() and @latecomers.is_empty()
  }

  @followed.cover(earlier.count, earlier.count + 1)
  if took_objects { @takings.cover(earlier.takings_end, earlier.count + 1) }
  if not @is_behind(@known_moves) {
    @values = Map()
    @latecomers = Set()
  }
}

// Whether it has heard of no more than this many moves, and awaits all those to come.
internal spec fn Backlog.is_within(self, move_count: Size) -> Bool {
  @known_moves <= move_count
    and @refused_moves <= move_count
    and @older_moves <= move_count
    and every move: Size { move < move_count or @awaits(move) }
}

// Whether it has got just as far through the moves as in an earlier state.
internal spec fn Backlog.has_progress_of(self, earlier: Backlog<T, V>) -> Bool {
  @refused_moves == earlier.refused_moves
    and identical(@followed, earlier.followed)
    and identical(@takings, earlier.takings)
    and @older_moves == earlier.older_moves
}

// Whether it differs from an earlier state in its values at most.
internal spec fn Backlog.has_moves_of(self, earlier: Backlog<T, V>) -> Bool {
  @has_progress_of(earlier) and @known_moves == earlier.known_moves
}

// Whether it awaits the moves that it did in an earlier state, apart from this one.
internal spec fn Backlog.has_followed(self, earlier: Backlog<T, V>, move: Size) -> Bool {
  @refused_moves == earlier.refused_moves
    and @older_moves == earlier.older_moves
    and @known_moves == earlier.known_moves
    and every other: Size { @awaits(other) == (other != move and earlier.awaits(other)) }
}
