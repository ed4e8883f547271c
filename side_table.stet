// Extra values that are attached to a store's objects by handle.

import ./layout { Handle }
import ./replacements { Replacements }
import ./rows { Rows, get_finds_value }
import ./store { Store, live_handles_differ_in_slot, lookahead }

// Holds at most one V for each object of one store. Each call is given that store, so that a value
// can't be found once its object is gone, and the store needn't know who has attached what. Passing
// another store is a bug, and panics.
pub type SideTable<T: Owned, V: Owned> { rows: Rows<T, V> }

pub data NoSuchObject {}

NoSuchObject is Shown {
  fn text(self) -> Text { "the handle doesn't refer to an object in this store" }
}

pub fn SideTable.new(store: Store<T>) -> SideTable<T, V> { SideTable { rows: Rows(store.span()) } }

pub fn SideTable.is_for(self, store: Store<T>) -> Bool { @rows.span.is_same(store.span()) }

// Returns the value itself, so it can be changed in place. It panics unless `@is_for(store)`.
pub fn SideTable.get(self, store: Store<T>, handle: Handle<T>) -> edit V? {
  // With the check inside each branch, a caller that has just asked the store about this handle
  // branches once on the answer, and not twice.
  require if store.has(handle) { @is_for(store) } else { @is_for(store) }

  if not store.has(handle) { return none }
  @rows.get(handle)
}

// Attaches a value to a live object, in place of any that it had.
pub fn SideTable.set(edit self, store: Store<T>, handle: Handle<T>, take value: V)
    fails NoSuchObject {
  require @is_for(store)
  claim fails == not store.has(handle)
  claim if fails { identical(self, old self) }
  claim if succeeds { identical(@get(store, handle), some(old value)) }
  claim every other: Handle<T> {
    other == handle or identical(@get(store, other), (old self).get(store, other))
  }

  // A stale handle mustn't overwrite the value of the object that has its slot now.
  if not store.has(handle) { fail NoSuchObject {} }
  proof live_handles_differ_in_slot(store, handle)
  proof lookups_follow_rows(self, store)
  @rows.put(handle, value)
  proof lookups_follow_rows(self, store)
}

// Detaches a live object's value and returns it.
pub fn SideTable.remove(edit self, store: Store<T>, handle: Handle<T>) -> V? {
  require @is_for(store)
  claim identical(result, (old self).get(store, handle)) and @get(store, handle) is none
  claim every other: Handle<T> {
    other == handle or identical(@get(store, other), (old self).get(store, other))
  }

  if not store.has(handle) { return none }
  proof lookups_follow_rows(self, store)
  value = @rows.remove(handle)
  proof lookups_follow_rows(self, store)
  value
}

// Calls `visit` once for each live object that has a value. It stops at the first call that fails.
pub fn SideTable.each<T: Owned, V: Owned, E>(self, store: Store<T>, visit: fn(Handle<T>, V) fails E)
    fails E {
  require @is_for(store)

  @rows.each((handle, value) => {
    if store.has(handle) { visit(handle, value) }
  })
}

// Drops the values of removed objects. That only frees what they hold: they can't be found anyway,
// and each is dropped when the next object in its slot is given a value.
pub fn SideTable.sweep(edit self, store: Store<T>) {
  require @is_for(store)

  @rows.retain(handle => store.has(handle))
}

// Lets the values follow their objects after a move, into `target`, which is a table for
// `target_store`. Call it before the next `set` or `sweep` on this table, since to those the moved
// objects look removed.
pub fn SideTable.move_to(
  edit self,
  edit target: SideTable<T, V>,
  target_store: Store<T>,
  moved: Replacements<T>,
) {
  require target.is_for(target_store)
  require moved.source == @rows.span and moved.target == target.rows.span

  pairs = moved.new_handles
  for index in 0..pairs.size {
    if index + lookahead < pairs.size {
      @rows.prefetch(pairs.key_at(index + lookahead))
      target.rows.prefetch(pairs.value_at(index + lookahead))
    }

    value = @rows.remove(pairs.key_at(index)) else continue
    new_handle = pairs.value_at(index)
    if target_store.has(new_handle) { target.rows.put(new_handle, value) }
  }
}

proof fn lookups_follow_rows<T: Owned, V: Owned>(table: SideTable<T, V>, store: Store<T>) {
  require table.is_for(store)

  claim every handle: Handle<T> {
    identical(
      table.get(store, handle),
      if store.has(handle) { table.rows.value_of(handle) } else { none },
    )
  } by {
    if store.has(handle) { get_finds_value(table.rows, handle) }
  }
}
