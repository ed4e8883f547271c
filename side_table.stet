// Extra values that are attached to a store's objects by handle.

part proofs/side_table

import ./backlog { Backlog }
import ./layout { Handle }
import ./replacements { Replacements }
import ./rows { Row, Rows, get_finds_value, rows_are_listed }
import ./store { Store, live_handles_differ_in_slot, lookahead }

// Holds at most one V for each object of one store. Each call is given that store, so that a value
// can't be found once its object is gone, and the store needn't know who has attached what. Passing
// another store is a bug, and panics.
pub type SideTable<T: Owned, V: Owned> {
  rows: Rows<T, V>,
  internal readonly backlog: Backlog<T, V>,
}
  claim every method except [get] {
    @rows.span == old @rows.span and @backlog.older_moves == old @backlog.older_moves
  }
  claim every method except [get, set, sweep] {
    @backlog.refused_moves == old @backlog.refused_moves
  }

pub data NoSuchObject {}

NoSuchObject is Shown {
  fn text(self) -> Text { "the handle doesn't refer to an object in this store" }
}

pub data FollowedTooLate {}

FollowedTooLate is Shown {
  fn text(self) -> Text {
    "the side table has had a set or a sweep since the move, "
      + "or was loaded from a save made since, so its values may be lost"
  }
}

pub data UnknownMove {}

UnknownMove is Shown {
  fn text(self) -> Text {
    "the target's store has never handed out one of the move's new handles, "
      + "as happens if it was loaded from a save made before the move"
  }
}

pub fn SideTable.new(store: Store<T>) -> SideTable<T, V> {
  claim result.is_for(store) and every handle: Handle<T> { result.kept_for(handle) is none }
  claim result.backlog.refused_moves == 0 and result.backlog.older_moves == store.moves.count
  claim not result.backlog.has_move_to_follow(store.moves)

  SideTable.empty(store, Backlog.of_new_table(store.moves.count))
}

internal fn SideTable.empty(store: Store<T>, take backlog: Backlog<T, V>) -> SideTable<T, V> {
  claim result.is_for(store) and every handle: Handle<T> { result.kept_for(handle) is none }
  claim identical(result.backlog, old backlog)

  SideTable { rows: Rows(store.span()), backlog }
}

// Puts back a saved value. Its object may have left the store since, and then the value waits to
// follow it, as it would have all along.
internal inline fn SideTable.restore(edit self, handle: Handle<T>, take value: V) {
  proved require @rows.span.has(handle.word)
  claim never panics
  claim identical(@kept_for(handle), some(old value)) and identical(@backlog, old @backlog)
  claim every other: Handle<T> {
    other == handle
      or @kept_for(other) is none
      or identical(@kept_for(other), (old self).kept_for(other))
  }

  @rows.put(handle, value)
}

pub fn SideTable.is_for(self, store: Store<T>) -> Bool { @rows.span.is_same(store.span()) }

// Returns the value itself, so it can be changed in place. It panics unless `@is_for(store)`.
pub fn SideTable.get(self, store: Store<T>, handle: Handle<T>) -> edit V? {
  // Together these are `require @is_for(store)`. With one for each answer, a caller that has just
  // asked the store about this handle branches once on it, and not twice.
  require not store.has(handle) or @is_for(store)
  require store.has(handle) or @is_for(store)

  if not store.has(handle) { return none }
  @rows.get(handle)
}

// Attaches a value to a live object, in place of any that it had.
pub fn SideTable.set(edit self, store: Store<T>, handle: Handle<T>, take value: V)
    fails NoSuchObject {
  require @is_for(store)
  claim never panics
  claim fails == not store.has(handle)
  claim if fails { identical(self, old self) }
  claim if (old self).is_in_step_with(store) { @is_in_step_with(store) }
  claim if succeeds { identical(@get(store, handle), some(old value)) }
  claim if succeeds { @backlog.refused_moves == store.moves.count }
  claim every other: Handle<T> {
    other == handle or identical(@get(store, other), (old self).get(store, other))
  }

  // A stale handle mustn't overwrite the value of the object that has its slot now.
  if not store.has(handle) { fail NoSuchObject {} }
  proof lookups_follow_rows(self, store)
  @attach(store, handle, value)

  // The moves so far can no longer be followed, so nothing more is kept for one that was skipped.
  if @backlog.refused_moves != store.moves.count { @backlog.refuse_moves(store.moves.count) }

  proof lookups_follow_rows(self, store)
}

// Detaches a live object's value and returns it.
pub fn SideTable.remove(edit self, store: Store<T>, handle: Handle<T>) -> V? {
  require @is_for(store)
  claim never panics
  claim identical(result, (old self).get(store, handle)) and @get(store, handle) is none
  claim if (old self).is_in_step_with(store) { @is_in_step_with(store) }
  claim every other: Handle<T> {
    other == handle or identical(@get(store, other), (old self).get(store, other))
  }

  // It drops no value that's waiting to follow a move.
  claim every other: Handle<T> {
    store.has(other) or identical(@kept_for(other), (old self).kept_for(other))
  }

  claim identical(@backlog, old @backlog)

  if not store.has(handle) { return none }
  proof lookups_follow_rows(self, store)
  value = @detach(handle)
  proof lookups_follow_rows(self, store)
  value
}

// Calls `visit` once for each live object that has a value. It stops at the first call that fails.
pub inline fn SideTable.each<T: Owned, V: Owned, E>(
  self,
  store: Store<T>,
  visit: fn(Handle<T>, V) fails E,
) fails E {
  require @is_for(store)

  // These steps are for the law in proofs/walks.stet, which also needs this walk to be inline.
  spec var done = 0
  spec var visited = 0
  @rows.each((handle, value) => {
    invariant done <= @rows.listed().size and visited == @live_rows(store, done).size

    prove @rows.is_listed_at(done, handle, value)
    prove done < @rows.listed().size
        and @live_rows(store, done + 1).size == visited + Int(store.has(handle)) by {
      unfold @rows.is_listed_at(done, handle, value)
      unfold @live_rows(store, done + 1)
    }

    if store.has(handle) {
      prove @is_listed_at(store, visited, handle, value) by {
        live_rows_come_first(self, store, done + 1, @rows.listed().size)
      }

      visit(handle, value)
      spec visited += 1
    }

    spec done += 1
  })

  prove done == @rows.listed().size
  prove visited == @listed(store).size
}

// Drops the values of removed objects. That only frees what they hold: they can't be found anyway,
// and each is dropped when the next object in its slot is given a value.
pub fn SideTable.sweep(edit self, store: Store<T>) {
  require @is_for(store)
  claim never panics
  claim every handle: Handle<T> {
    identical(@get(store, handle), (old self).get(store, handle))
  }

  claim every handle: Handle<T> { store.has(handle) or @held_for(handle) is none }
  claim @backlog.refused_moves == store.moves.count
  claim if (old self).is_in_step_with(store) { @is_in_step_with(store) }

  proof lookups_follow_rows(self, store)
  @rows.retain(handle => store.has(handle))
  @backlog.refuse_moves(store.moves.count)
  proof lookups_follow_rows(self, store)
}

// Lets the values follow their objects after a move, into `target`, which is a table for
// `target_store`. Other moves may come between, and may be followed in any order, except that one
// object's moves have to be followed in the order they were made. A value that `target` already has
// for a moved object is newer, so it stays, and this table's is dropped.
//
// To `set` and `sweep`, moved objects look removed. So if this table has had a sweep or a
// successful set since the move, this fails and changes neither table, even if no value was lost.
// So does a table that was loaded from a save made since the move.
//
// It also fails, and changes neither table, if `target_store` has never handed out one of the new
// handles, nor skipped it in a trim. That move was made after the save that the store came from.
pub fn SideTable.move_to(
  edit self,
  edit target: SideTable<T, V>,
  target_store: Store<T>,
  moved: Replacements<T>,
) fails FollowedTooLate | UnknownMove {
  require target.is_for(target_store)
  require moved.source == @rows.span and moved.target == target.rows.span
  claim if moved.number() < old @backlog.refused_moves {
    fails FollowedTooLate
  } else if target_store.has_received(moved) {
    succeeds
  } else {
    fails UnknownMove
  }

  claim if fails { identical(self, old self) and identical(target, old target) }
  claim target.is_for(target_store)
    and target.backlog.refused_moves == old target.backlog.refused_moves
  claim target.backlog.older_moves == old target.backlog.older_moves
  claim if (old target).is_in_step_with(target_store) { target.is_in_step_with(target_store) }

  // Only the moved objects, and those that had rows in the target, can join a backlog.
  claim every handle: Handle<T> {
    if @backlog.values.has(handle) { (old self).backlog.values.has(handle) }
  }

  claim every handle: Handle<T> {
    if target.backlog.values.has(handle) {
      moved.leads_to(handle) or (old target).held_for(handle) is not none
    }
  }

  // This table gives up the moved objects' values, and no others.
  claim if succeeds {
    every handle: Handle<T> {
      identical(
        @kept_for(handle),
        if moved.get(handle) is none { (old self).kept_for(handle) } else { none },
      )
    }
  }

  // It goes on waiting for its store's other moves, with their values.
  claim @backlog.known_moves == old @backlog.known_moves
  claim every move: Size {
    @backlog.awaits(move) == ((fails or move != moved.number()) and (old self).backlog.awaits(move))
  }

  claim every move: Size {
    every handle: Handle<T> {
      if move != moved.number() and moved.get(handle) is none {
        identical(@waiting_for(handle, move), (old self).waiting_for(handle, move))
      }
    }
  }

  // No value that the target has is replaced, even if it's waiting there to follow another move.
  claim every handle: Handle<T> {
    (old target).get(target_store, handle) is none
      or identical(target.get(target_store, handle), (old target).get(target_store, handle))
  }

  claim if target.is_behind(target_store) {
    every handle: Handle<T> {
      target_store.has(handle)
        or (old target).held_for(handle) is none
        or identical(target.held_for(handle), (old target).held_for(handle))
    }
  }

  // Each object that's still in the target's store gets its value if it has none there, and the
  // others there keep theirs.
  claim every old_handle, new_handle in moved.new_handles {
    if succeeds and target_store.has(new_handle) {
      identical(
        target.get(target_store, new_handle),
        (old target).get(target_store, new_handle)
          else (old self).waiting_for(old_handle, moved.number()),
      )
    }
  }

  claim every handle: Handle<T> {
    moved.leads_to(handle)
      or identical(target.get(target_store, handle), (old target).get(target_store, handle))
  }

  // An object that has left that store may have moved on. So while the target has a move to follow,
  // it holds such an object's value, whether that has just been brought or was there before.
  claim if succeeds { target.backlog.known_moves == target_store.moves.count }
  claim every move: Size {
    target.backlog.awaits(move) == (old target).backlog.awaits(move)
  }

  claim if succeeds and target.is_behind(target_store) {
    every old_handle, new_handle in moved.new_handles {
      target_store.has(new_handle)
        or identical(
          target.held_for(new_handle),
          (old target).held_for(new_handle) else (old self).waiting_for(old_handle, moved.number()),
        )
    }
  }

  claim if target.is_behind(target_store) {
    every handle: Handle<T> {
      moved.leads_to(handle) or identical(target.held_for(handle), (old target).held_for(handle))
    }
  }

  // It notes each such value that's brought, so that it isn't saved without it.
  claim if succeeds and target.is_behind(target_store) {
    every _, handle in moved.new_handles { target.is_noted_since(old target, target_store, handle) }
  }

  if moved.number() < @backlog.refused_moves { fail FollowedTooLate {} }
  if not target_store.has_handed_out_all(moved) { fail UnknownMove {} }
  proof lookups_follow_rows(target, target_store)
  target.backlog.hear_of(target_store.moves.count)
  spec told = target.backlog
  pairs = moved.new_handles
  spec entries = pairs.entry_list()
  for index in 0..pairs.size {
    invariant @rows.span == old @rows.span and target.rows.span == old target.rows.span
    invariant @backlog.has_moves_of(old @backlog) and target.backlog.has_moves_of(told)
    invariant if (old target).is_in_step_with(target_store) { target.is_in_step_with(target_store) }
    invariant every handle: Handle<T> {
      if @backlog.values.has(handle) { (old self).backlog.values.has(handle) }
    }

    invariant target.is_behind(target_store) or identical(target.backlog, told)
    invariant every at, entry in entries {
      if at < index { @kept_for(entry.key) is none } else { @is_same_for(old self, entry.key) }
    }

    invariant every handle: Handle<T> { pairs.has(handle) or @is_same_for(old self, handle) }

    invariant every at, entry in entries {
      if target_store.has(entry.value) {
        identical(
          target.kept_for(entry.value),
          if at < index {
            (old target).kept_for(entry.value)
              else (old self).waiting_for(entry.key, moved.number())
          } else {
            (old target).kept_for(entry.value)
          },
        )
      }
    }

    invariant every handle: Handle<T> {
      if target_store.has(handle) and not moved.leads_to(handle) {
        identical(target.kept_for(handle), (old target).kept_for(handle))
      }
    }

    invariant if target.is_behind(target_store) {
      every at, entry in entries {
        target_store.has(entry.value)
          or identical(
            target.held_for(entry.value),
            if at < index {
              (old target).held_for(entry.value)
                else (old self).waiting_for(entry.key, moved.number())
            } else {
              (old target).held_for(entry.value)
            },
          )
      }
    }

    invariant if target.is_behind(target_store) {
      every handle: Handle<T> {
        moved.leads_to(handle) or identical(target.held_for(handle), (old target).held_for(handle))
      }
    }

    invariant every _, handle in pairs { target.is_noted_since(old target, target_store, handle) }

    if index + lookahead < pairs.size {
      @rows.prefetch(pairs.key_at(index + lookahead))
      target.rows.prefetch(pairs.value_at(index + lookahead))
    }

    value = @release(pairs.key_at(index), moved.number()) else continue
    target.receive(target_store, pairs.value_at(index), value)
  }

  @backlog.mark_followed(moved.earlier_moves, not pairs.is_empty())
  proof lookups_follow_rows(target, target_store)
}

// Whether the store has made a move that the table has yet to follow.
internal inline fn SideTable.is_behind(self, store: Store<T>) -> Bool {
  @backlog.is_behind(store.moves.count)
}

// Takes out a moved object's value, wherever it has been waiting.
inline fn SideTable.release(edit self, handle: Handle<T>, move: Size) -> V? {
  proved require @rows.span.has(handle.word)
  claim identical(result, (old self).waiting_for(handle, move)) and @kept_for(handle) is none
  claim every other: Handle<T> { other == handle or @is_same_for(old self, other) }
  claim @backlog.has_moves_of(old @backlog)
  claim if @backlog.values.has(handle) { (old self).backlog.values.has(handle) }

  @detach(handle) else @backlog.remove(handle, move)
}

// Takes in the value of an object that was moved to `store`, and may have left it since. If the
// table has a value for it already, that one stays.
inline fn SideTable.receive(edit self, store: Store<T>, handle: Handle<T>, take value: V) {
  proved require @is_for(store) and @rows.span.has(handle.word)
  claim if store.has(handle) {
    identical(@kept_for(handle), (old self).kept_for(handle) else some(old value))
  }

  claim every other: Handle<T> {
    (other == handle and store.has(handle))
      or identical(@kept_for(other), (old self).kept_for(other))
      or (not store.has(other) and @kept_for(other) is none)
  }

  claim if @is_behind(store) {
    every other: Handle<T> {
      other == handle or identical(@held_for(other), (old self).held_for(other))
    }
  }

  claim if @is_behind(store) and not store.has(handle) {
    identical(@held_for(handle), (old self).held_for(handle) else some(old value))
  }

  claim every other: Handle<T> {
    @is_noted_since(old self, store, other)
      and (@backlog.latecomers.has(other) or not (old @backlog.latecomers).has(other))
  }

  claim @backlog.has_moves_of(old @backlog)
  claim @is_behind(store) or identical(@backlog, old @backlog)

  proof get_finds_value(@rows, handle)
  if @rows.get(handle) is not none { return }
  if store.has(handle) {
    if @is_behind(store) { @set_aside_stale_row(store, handle) }
    @attach(store, handle, value)
  } else if @is_behind(store) and not @backlog.values.has(handle) {
    @backlog.put_latecomer(handle, value)
  }
}

// If the row in this handle's slot is of an object that has left, its value goes to the backlog.
fn SideTable.set_aside_stale_row(edit self, store: Store<T>, handle: Handle<T>) {
  claim every other: Handle<T> { identical(@held_for(other), (old self).held_for(other)) }
  claim every other: Handle<T> {
    spec is_set_aside =
      @rows.span.slot(other.word) == @rows.span.slot(handle.word) and not store.has(other)
    identical(@kept_for(other), if is_set_aside { none } else { (old self).kept_for(other) })
  }

  claim @backlog.has_moves_of(old @backlog)
    and identical(@backlog.latecomers, old @backlog.latecomers)

  holder = @rows.holder_of_slot(handle) else return
  if store.has(holder) { return }
  value = @detach(holder) else panic("the row is the holder's")
  @backlog.put(holder, value)
}

inline fn SideTable.attach(edit self, store: Store<T>, handle: Handle<T>, take value: V) {
  proved require @is_for(store) and store.has(handle)
  claim identical(@kept_for(handle), some(old value))
  claim every other: Handle<T> {
    other == handle
      or identical(@kept_for(other), (old self).kept_for(other))
      or (not store.has(other) and @kept_for(other) is none)
  }

  // The row that this overwrites can't be another live object's.
  proof live_handles_differ_in_slot(store, handle)
  @rows.put(handle, value)
}

inline fn SideTable.detach(edit self, handle: Handle<T>) -> V? {
  proved require @rows.span.has(handle.word)
  claim identical(result, (old self).kept_for(handle)) and @kept_for(handle) is none
  claim every other: Handle<T> {
    other == handle or identical(@kept_for(other), (old self).kept_for(other))
  }

  @rows.remove(handle)
}

// The value in the table's row for a handle, even if its object has been removed or moved.
pub spec fn SideTable.kept_for(self, handle: Handle<T>) -> V? { row_value(@rows, handle) }

spec fn row_value<T, V: Owned>(rows: Rows<T, V>, handle: Handle<T>) -> V? {
  opaque

  rows.value_of(handle)
}

// The value that the table has for a handle, in a row or in the backlog.
pub spec fn SideTable.held_for(self, handle: Handle<T>) -> V? {
  @kept_for(handle) else @backlog.values.get(handle)
}

// The value that following this move would hand over.
pub spec fn SideTable.waiting_for(self, handle: Handle<T>, move: Size) -> V? {
  if @backlog.serves(move) { @held_for(handle) } else { @kept_for(handle) }
}

// Whether a value that has come since an earlier state, for an object that had left, is a
// latecomer.
internal spec fn SideTable.is_noted_since(
  self,
  earlier: SideTable<T, V>,
  store: Store<T>,
  handle: Handle<T>,
) -> Bool {
  store.has(handle)
    or @held_for(handle) is none
    or earlier.held_for(handle) is not none
    or @backlog.latecomers.has(handle)
}

spec fn SideTable.is_same_for(self, earlier: SideTable<T, V>, handle: Handle<T>) -> Bool {
  identical(@kept_for(handle), earlier.kept_for(handle))
    and identical(@backlog.values.get(handle), earlier.backlog.values.get(handle))
}

// Whether the table only has rows for handles that the store has handed out, and awaits the moves
// that it has yet to make. A table starts so and stays so, which is why a new object has no value.
pub spec fn SideTable.is_in_step_with(self, store: Store<T>) -> Bool {
  @is_for(store)
    and @backlog.is_within(store.moves.count)
    and every handle: Handle<T> { @kept_for(handle) is none or store.has_issued(handle) }
}

// The live objects' rows, in the order of their slots.
internal spec fn SideTable.listed(self, store: Store<T>) -> [Row<T, V>] {
  @live_rows(store, @rows.listed().size)
}

// The live objects' rows among the first `count` of all the rows.
spec fn SideTable.live_rows(self, store: Store<T>, count: Int) -> [Row<T, V>] {
  opaque

  row = @rows.listed().get(count - 1) else return []
  if store.has(row.handle) {
    @live_rows(store, count - 1) + [row]
  } else {
    @live_rows(store, count - 1)
  }
}

internal spec fn SideTable.is_listed_at(
  self,
  store: Store<T>,
  position: Int,
  handle: Handle<T>,
  value: V,
) -> Bool {
  opaque

  @listed(store).get(position) is some(row) and row.handle == handle and identical(row.value, value)
}
