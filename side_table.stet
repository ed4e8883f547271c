// Extra values that are attached to a store's objects by handle. side_table/moves.stet has how they
// follow a move, and begins with the terms that the claims use, such as `kept_for`.

part side_table/moves, proofs/side_table

import ./backlog { Backlog }
import ./layout { Handle }
import ./replacements { Replacements }
import ./rows { Row, Rows, get_finds_value, rows_are_listed }
import ./store { Store, live_handles_differ_in_slot, lookahead }

// Holds at most one V for each object of one store. Each call is given that store, so that a value
// can't be found once its object is gone, and the store needn't know who has attached what. Passing
// another store is a bug, and panics.
pub type SideTable<T: Owned, V: Owned> {
  rows: Rows<T, V>,
  internal readonly backlog: Backlog<T, V>,
}
  claim every method except [get] {
    @rows.span == old @rows.span and @backlog.older_moves == old @backlog.older_moves
  }
  claim every method except [get, set, sweep] {
    @backlog.refused_moves == old @backlog.refused_moves
  }

pub data NoSuchObject {}

NoSuchObject is Shown {
  fn text(self) -> Text { "the handle doesn't refer to an object in this store" }
}

pub data FollowedTooLate {}

FollowedTooLate is Shown {
  fn text(self) -> Text {
    "the side table has had a set or a sweep since the move, "
      + "or was loaded from a save made since, so its values may be lost"
  }
}

pub data UnknownMove {}

UnknownMove is Shown {
  fn text(self) -> Text {
    "the target's store has never handed out one of the move's new handles, "
      + "as happens if it was loaded from a save made before the move"
  }
}

pub fn SideTable.new(store: Store<T>) -> SideTable<T, V> {
  claim result.is_for(store) and every handle: Handle<T> { result.kept_for(handle) is none }
  claim result.backlog.refused_moves == 0 and result.backlog.older_moves == store.moves.count
  claim not result.backlog.has_move_to_follow(store.moves)

  SideTable.empty(store, Backlog.of_new_table(store.moves.count))
}

internal fn SideTable.empty(store: Store<T>, take backlog: Backlog<T, V>) -> SideTable<T, V> {
  claim result.is_for(store) and every handle: Handle<T> { result.kept_for(handle) is none }
  claim identical(result.backlog, old backlog)

  SideTable { rows: Rows(store.span()), backlog }
}

// Puts back a saved value. Its object may have left the store since, and then the value waits to
// follow it, as it would have all along.
internal inline fn SideTable.restore(edit self, handle: Handle<T>, take value: V) {
  proved require @rows.span.has(handle.word)
  claim never panics
  claim identical(@kept_for(handle), some(old value)) and identical(@backlog, old @backlog)
  claim every other: Handle<T> {
    other == handle
      or @kept_for(other) is none
      or identical(@kept_for(other), (old self).kept_for(other))
  }

  @rows.put(handle, value)
}

pub fn SideTable.is_for(self, store: Store<T>) -> Bool { @rows.span.is_same(store.span()) }

// Returns the value itself, so it can be changed in place. It panics unless `@is_for(store)`.
pub fn SideTable.get(self, store: Store<T>, handle: Handle<T>) -> edit V? {
  // Together these are `require @is_for(store)`. With one for each answer, a caller that has just
  // asked the store about this handle branches once on it, and not twice.
  require not store.has(handle) or @is_for(store)
  require store.has(handle) or @is_for(store)

  if not store.has(handle) { return none }
  @rows.get(handle)
}

// Attaches a value to a live object, in place of any that it had.
pub fn SideTable.set(edit self, store: Store<T>, handle: Handle<T>, take value: V)
    fails NoSuchObject {
  require @is_for(store)
  claim never panics
  claim fails == not store.has(handle)
  claim if fails { identical(self, old self) }
  claim if (old self).is_in_step_with(store) { @is_in_step_with(store) }
  claim if succeeds { identical(@get(store, handle), some(old value)) }
  claim if succeeds { @backlog.refused_moves == store.moves.count }
  claim every other: Handle<T> {
    other == handle or identical(@get(store, other), (old self).get(store, other))
  }

  // A stale handle mustn't overwrite the value of the object that has its slot now.
  if not store.has(handle) { fail NoSuchObject {} }
  proof lookups_follow_rows(self, store)
  @attach(store, handle, value)

  // The moves so far can no longer be followed, so nothing more is kept for one that was skipped.
  if @backlog.refused_moves != store.moves.count { @backlog.refuse_moves(store.moves.count) }

  proof lookups_follow_rows(self, store)
}

// Detaches a live object's value and returns it.
pub fn SideTable.remove(edit self, store: Store<T>, handle: Handle<T>) -> V? {
  require @is_for(store)
  claim never panics
  claim identical(result, (old self).get(store, handle)) and @get(store, handle) is none
  claim if (old self).is_in_step_with(store) { @is_in_step_with(store) }
  claim every other: Handle<T> {
    other == handle or identical(@get(store, other), (old self).get(store, other))
  }

  // It drops no value that's waiting to follow a move.
  claim every other: Handle<T> {
    store.has(other) or identical(@kept_for(other), (old self).kept_for(other))
  }

  claim identical(@backlog, old @backlog)

  if not store.has(handle) { return none }
  proof lookups_follow_rows(self, store)
  value = @detach(handle)
  proof lookups_follow_rows(self, store)
  value
}

// Calls `visit` once for each live object that has a value. It stops at the first call that fails.
pub inline fn SideTable.each<T: Owned, V: Owned, E>(
  self,
  store: Store<T>,
  visit: fn(Handle<T>, V) fails E,
) fails E {
  require @is_for(store)

  // These steps are for the law in proofs/walks.stet, which also needs this walk to be inline.
  spec var done = 0
  spec var visited = 0
  @rows.each((handle, value) => {
    invariant done <= @rows.listed().size and visited == @live_rows(store, done).size

    prove @rows.is_listed_at(done, handle, value)
    prove done < @rows.listed().size
        and @live_rows(store, done + 1).size == visited + Int(store.has(handle)) by {
      unfold @rows.is_listed_at(done, handle, value)
      unfold @live_rows(store, done + 1)
    }

    if store.has(handle) {
      prove @is_listed_at(store, visited, handle, value) by {
        live_rows_come_first(self, store, done + 1, @rows.listed().size)
      }

      visit(handle, value)
      spec visited += 1
    }

    spec done += 1
  })

  prove done == @rows.listed().size
  prove visited == @listed(store).size
}

// Drops the values of removed objects. That only frees what they hold: they can't be found anyway,
// and each is dropped when the next object in its slot is given a value.
pub fn SideTable.sweep(edit self, store: Store<T>) {
  require @is_for(store)
  claim never panics
  claim every handle: Handle<T> {
    identical(@get(store, handle), (old self).get(store, handle))
  }

  claim every handle: Handle<T> { store.has(handle) or @held_for(handle) is none }
  claim @backlog.refused_moves == store.moves.count
  claim if (old self).is_in_step_with(store) { @is_in_step_with(store) }

  proof lookups_follow_rows(self, store)
  @rows.retain(handle => store.has(handle))
  @backlog.refuse_moves(store.moves.count)
  proof lookups_follow_rows(self, store)
}

inline fn SideTable.attach(edit self, store: Store<T>, handle: Handle<T>, take value: V) {
  proved require @is_for(store) and store.has(handle)
  claim identical(@kept_for(handle), some(old value))
  claim every other: Handle<T> {
    other == handle
      or identical(@kept_for(other), (old self).kept_for(other))
      or (not store.has(other) and @kept_for(other) is none)
  }

  // The row that this overwrites can't be another live object's.
  proof live_handles_differ_in_slot(store, handle)
  @rows.put(handle, value)
}

inline fn SideTable.detach(edit self, handle: Handle<T>) -> V? {
  proved require @rows.span.has(handle.word)
  claim identical(result, (old self).kept_for(handle)) and @kept_for(handle) is none
  claim every other: Handle<T> {
    other == handle or identical(@kept_for(other), (old self).kept_for(other))
  }

  @rows.remove(handle)
}

spec fn row_value<T, V: Owned>(rows: Rows<T, V>, handle: Handle<T>) -> V? {
  opaque

  rows.value_of(handle)
}

// Whether the table only has rows for handles that the store has handed out, and awaits the moves
// that it has yet to make. A table starts so and stays so, which is why a new object has no value.
pub spec fn SideTable.is_in_step_with(self, store: Store<T>) -> Bool {
  @is_for(store)
    and @backlog.is_within(store.moves.count)
    and every handle: Handle<T> { @kept_for(handle) is none or store.has_issued(handle) }
}

// The live objects' rows, in the order of their slots.
internal spec fn SideTable.listed(self, store: Store<T>) -> [Row<T, V>] {
  @live_rows(store, @rows.listed().size)
}

// The live objects' rows among the first `count` of all the rows.
spec fn SideTable.live_rows(self, store: Store<T>, count: Int) -> [Row<T, V>] {
  opaque

  row = @rows.listed().get(count - 1) else return []
  if store.has(row.handle) {
    @live_rows(store, count - 1) + [row]
  } else {
    @live_rows(store, count - 1)
  }
}

internal spec fn SideTable.is_listed_at(
  self,
  store: Store<T>,
  position: Int,
  handle: Handle<T>,
  value: V,
) -> Bool {
  opaque

  @listed(store).get(position) is some(row) and row.handle == handle and identical(row.value, value)
}
