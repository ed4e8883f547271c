// Letting a table's values follow their objects to another store.

part of side_table

// A live object's value is in a row. Once the object has left, its value may be set aside in the
// backlog. The claims speak of values in these three terms.

// The value in the table's row for a handle, even if its object has been removed or moved.
pub spec fn SideTable.kept_for(self, handle: Handle<T>) -> V? { row_value(@rows, handle) }

// The value that the table has for a handle, in a row or in the backlog.
pub spec fn SideTable.held_for(self, handle: Handle<T>) -> V? {
  @kept_for(handle) else @backlog.values.get(handle)
}

// The value that following this move would hand over.
pub spec fn SideTable.waiting_for(self, handle: Handle<T>, move: Size) -> V? {
  if @backlog.serves(move) { @held_for(handle) } else { @kept_for(handle) }
}

// Lets the values follow their objects after a move, into `target`, which is a table for
// `target_store`. Other moves may come between, and may be followed in any order, except that one
// object's moves have to be followed in the order they were made. A value that `target` already has
// for a moved object is newer, so it stays, and this table's is dropped.
//
// To `set` and `sweep`, moved objects look removed. So if this table has had a sweep or a
// successful set since the move, this fails and changes neither table, even if no value was lost.
// So does a table that was loaded from a save made since the move.
//
// It also fails, and changes neither table, if `target_store` has never handed out one of the new
// handles, nor skipped it in a trim. That move was made after the save that the store came from.
// Such moves mustn't be followed, since not all of them can be recognized.
pub fn SideTable.move_to(
  edit self,
  edit target: SideTable<T, V>,
  target_store: Store<T>,
  moved: Replacements<T>,
) fails FollowedTooLate | UnknownMove {
  require target.is_for(target_store)
  require moved.source == @rows.span and moved.target == target.rows.span
  claim if moved.number() < old @backlog.refused_moves {
    fails FollowedTooLate
  } else if target_store.has_received(moved) {
    succeeds
  } else {
    fails UnknownMove
  }

  claim if fails { identical(self, old self) and identical(target, old target) }

  // This table gives up the moved objects' values, and no longer awaits this move.
  claim if succeeds {
    @has_handed_over(old self, moved) and @backlog.has_followed(old @backlog, moved.number())
  }

  // Each moved object gets its value in the target, unless it has a newer one there.
  claim if succeeds {
    target.has_taken_in(old target, target_store, old self, moved)
  }

  // The target awaits the same moves out of its own store, and now knows how many there have been.
  claim target.is_for(target_store) and target.backlog.has_progress_of(old target.backlog)
  claim if succeeds { target.backlog.known_moves == target_store.moves.count }
  claim if (old target).is_in_step_with(target_store) { target.is_in_step_with(target_store) }

  if moved.number() < @backlog.refused_moves { fail FollowedTooLate {} }
  if not target_store.has_handed_out_all(moved) { fail UnknownMove {} }
  target.backlog.hear_of(target_store.moves.count)
  @hand_over(edit target, target_store, moved)
  @backlog.mark_followed(moved.earlier_moves, moved.size() > 0)
}

// Whether the moved objects' values have gone, while the others are still there for other moves.
spec fn SideTable.has_handed_over(self, earlier: SideTable<T, V>, moved: Replacements<T>) -> Bool {
  every handle: Handle<T> {
    if moved.get(handle) is not none {
      @has_released(earlier, handle)
    } else {
      identical(@kept_for(handle), earlier.kept_for(handle))
        and (earlier.backlog.values.has(handle) or not @backlog.values.has(handle))
        and every move: Size {
          move == moved.number()
            or identical(@waiting_for(handle, move), earlier.waiting_for(handle, move))
        }
    }
  }
}

// Whether each moved object has gained the value that was waiting for it in `source`, while every
// other object's value is the same.
spec fn SideTable.has_taken_in(
  self,
  earlier: SideTable<T, V>,
  store: Store<T>,
  source: SideTable<T, V>,
  moved: Replacements<T>,
) -> Bool {
  have_gained = every old_handle, new_handle in moved.new_handles {
    @has_gained(earlier, store, new_handle, source.waiting_for(old_handle, moved.number()))
  }

  have_gained and every handle: Handle<T> {
    moved.leads_to(handle) or @has_same_value(earlier, store, handle)
  }
}

// Whether the handle's row is gone, and its value hasn't just gone to the backlog.
spec fn SideTable.has_released(self, earlier: SideTable<T, V>, handle: Handle<T>) -> Bool {
  @kept_for(handle) is none
    and (earlier.backlog.values.has(handle) or not @backlog.values.has(handle))
}

// Whether the handle has the value that it had, or this one if it had none. An object that has left
// the store may have moved on. So its value is held while the table has a move to follow, and is
// noted as a latecomer, so that the table isn't saved without it.
spec fn SideTable.has_gained(
  self,
  earlier: SideTable<T, V>,
  store: Store<T>,
  handle: Handle<T>,
  value: V?,
) -> Bool {
  if store.has(handle) {
    identical(@get(store, handle), earlier.get(store, handle) else value)
  } else if @is_behind(store) {
    identical(@held_for(handle), earlier.held_for(handle) else value)
      and (@backlog.latecomers.has(handle) or value is none or earlier.held_for(handle) is not none)
  }
}

// Whether the handle has the value that it had. If its object has left the store, that only counts
// while the table has a move to follow. Otherwise the value may be dropped, and isn't set aside.
spec fn SideTable.has_same_value(
  self,
  earlier: SideTable<T, V>,
  store: Store<T>,
  handle: Handle<T>,
) -> Bool {
  identical(@get(store, handle), earlier.get(store, handle))
    and @backlog.latecomers.has(handle) == earlier.backlog.latecomers.has(handle)
    and if @is_behind(store) {
      identical(@held_for(handle), earlier.held_for(handle))
    } else {
      @backlog.values.has(handle) == earlier.backlog.values.has(handle)
    }
}

// Passes each moved object's value to the target.
inline fn SideTable.hand_over(
  edit self,
  edit target: SideTable<T, V>,
  target_store: Store<T>,
  moved: Replacements<T>,
) {
  proved require target.is_for(target_store) and target_store.has_received(moved)
  proved require moved.source == @rows.span and moved.target == target.rows.span
  claim @backlog.has_moves_of(old @backlog) and target.backlog.has_moves_of(old target.backlog)
  claim target.is_for(target_store)
    and target.has_taken_in(old target, target_store, old self, moved)
  claim if (old target).is_in_step_with(target_store) { target.is_in_step_with(target_store) }
  claim every handle: Handle<T> {
    if moved.get(handle) is none {
      @is_same_for(old self, handle)
    } else {
      @has_released(old self, handle)
    }
  }

  pairs = moved.new_handles
  for index in 0..pairs.size {
    invariant @rows.span == old @rows.span and target.rows.span == old target.rows.span
    invariant @backlog.has_moves_of(old @backlog)
      and target.backlog.has_moves_of(old target.backlog)
    invariant if (old target).is_in_step_with(target_store) { target.is_in_step_with(target_store) }
    invariant every handle: Handle<T> { pairs.has(handle) or @is_same_for(old self, handle) }
    invariant every handle: Handle<T> {
      moved.leads_to(handle) or target.has_same_value(old target, target_store, handle)
    }

    invariant every at, pair in pairs.entry_list() {
      spec waiting = (old self).waiting_for(pair.key, moved.number())
      if at < index {
        @has_released(old self, pair.key)
          and target.has_gained(old target, target_store, pair.value, waiting)
      } else {
        @is_same_for(old self, pair.key)
          and target.has_same_value(old target, target_store, pair.value)
      }
    }

    if index + lookahead < pairs.size {
      @rows.prefetch(pairs.key_at(index + lookahead))
      target.rows.prefetch(pairs.value_at(index + lookahead))
    }

    value = @release(pairs.key_at(index), moved.number()) else continue
    target.receive(target_store, pairs.value_at(index), value)
  }
}

// Takes out a moved object's value, wherever it has been waiting.
inline fn SideTable.release(edit self, handle: Handle<T>, move: Size) -> V? {
  proved require @rows.span.has(handle.word)
  claim identical(result, (old self).waiting_for(handle, move)) and @has_released(old self, handle)
  claim every other: Handle<T> { other == handle or @is_same_for(old self, other) }
  claim @backlog.has_moves_of(old @backlog)

  @detach(handle) else @backlog.remove(handle, move)
}

// Takes in the value of an object that was moved to `store`, and may have left it since. If the
// table has a value for it already, that one stays.
inline fn SideTable.receive(edit self, store: Store<T>, handle: Handle<T>, take value: V) {
  proved require @is_for(store) and @rows.span.has(handle.word)
  claim @has_gained(old self, store, handle, some(old value))
  claim every other: Handle<T> { other == handle or @has_same_value(old self, store, other) }
  claim @backlog.has_moves_of(old @backlog)
  claim if (old self).is_in_step_with(store) and store.has_issued(handle) {
    @is_in_step_with(store)
  }

  proof lookups_follow_rows(self, store)
  proof get_finds_value(@rows, handle)
  if @rows.get(handle) is not none { return }
  if store.has(handle) {
    if @is_behind(store) { @set_aside_stale_row(store, handle) }
    @attach(store, handle, value)
  } else if @is_behind(store) and not @backlog.values.has(handle) {
    @backlog.put_latecomer(handle, value)
  }

  // Without this step, proving `has_same_value` takes the longer search.
  prove every other: Handle<T> {
    if other != handle and (store.has(other) or @is_behind(store)) {
      identical(@held_for(other), (old self).held_for(other))
    }
  }

  proof lookups_follow_rows(self, store)
}

// If the row in this handle's slot is of an object that has left, its value goes to the backlog.
fn SideTable.set_aside_stale_row(edit self, store: Store<T>, handle: Handle<T>) {
  claim every other: Handle<T> { identical(@held_for(other), (old self).held_for(other)) }
  claim every other: Handle<T> {
    spec is_set_aside =
      @rows.span.slot(other.word) == @rows.span.slot(handle.word) and not store.has(other)
    identical(@kept_for(other), if is_set_aside { none } else { (old self).kept_for(other) })
  }

  claim @backlog.has_moves_of(old @backlog)
    and identical(@backlog.latecomers, old @backlog.latecomers)

  holder = @rows.holder_of_slot(handle) else return
  if store.has(holder) { return }
  value = @detach(holder) else panic("the row is the holder's")
  @backlog.put(holder, value)
}

// Whether the store has made a move that the table has yet to follow.
internal inline fn SideTable.is_behind(self, store: Store<T>) -> Bool {
  @backlog.is_behind(store.moves.count)
}

// Whether the handle's value is the same, and in the same place.
spec fn SideTable.is_same_for(self, earlier: SideTable<T, V>, handle: Handle<T>) -> Bool {
  identical(@kept_for(handle), earlier.kept_for(handle))
    and identical(@backlog.values.get(handle), earlier.backlog.values.get(handle))
}
