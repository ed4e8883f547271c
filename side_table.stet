// Extra values that are attached to a store's objects by handle.

import ./layout { Handle, Span }
import ./replacements { Replacements }
import ./store { Store }

// Holds at most one V for each object of one store. Each call is given that store, so that a value
// can't be found once its object is gone, and the store needn't know who has attached what. Passing
// another store is a bug, and panics.
pub type SideTable<T: Owned, V: Owned> { span: Span, rows: List<Row<T, V>?> }

// A slot's row. It may be left over from an earlier object in that slot, which `handle` shows.
type Row<T, V: Owned> { handle: Handle<T>, value: V }

pub data NoSuchObject {}

NoSuchObject is Shown {
  fn text(self) -> Text { "the handle doesn't refer to an object in this store" }
}

pub fn SideTable.new(store: Store<T>) -> SideTable<T, V> {
  SideTable { span: store.span(), rows: [] }
}

pub fn SideTable.is_for(self, store: Store<T>) -> Bool { @span == store.span() }

// Returns the value itself, so it can be changed in place.
pub fn SideTable.get(self, store: Store<T>, handle: Handle<T>) -> edit V? {
  require @is_for(store)

  if not store.has(handle) { return none }
  edit row = try @rows[try @index(handle)]
  row.value
}

// Attaches a value to a live object, in place of any that it had.
pub fn SideTable.set(edit self, store: Store<T>, handle: Handle<T>, take value: V)
    fails NoSuchObject {
  require @is_for(store)
  claim fails == not store.has(handle)
  claim if succeeds {
    identical(@get(store, handle), some(old value))
  } else {
    identical(self, old self)
  }

  claim every other: Handle<T> {
    other == handle or identical(@get(store, other), (old self).get(store, other))
  }

  // A stale handle mustn't overwrite the value of the object that has its slot now.
  if not store.has(handle) { fail NoSuchObject {} }
  @put_value(handle, value)
}

// Detaches a live object's value and returns it.
pub fn SideTable.remove(edit self, store: Store<T>, handle: Handle<T>) -> V? {
  require @is_for(store)
  claim identical(result, (old self).get(store, handle)) and @get(store, handle) is none
  claim every other: Handle<T> {
    other == handle or identical(@get(store, other), (old self).get(store, other))
  }

  if store.has(handle) { @take_value(handle) } else { none }
}

// Calls `visit` once for each live object that has a value. It stops at the first call that fails.
pub fn SideTable.each<T: Owned, V: Owned, E>(self, store: Store<T>, visit: fn(Handle<T>, V) fails E)
    fails E {
  require @is_for(store)

  for entry in @rows {
    if entry is some(row) and store.has(row.handle) { visit(row.handle, row.value) }
  }
}

// Drops the values of removed objects. That only frees what they hold: they can't be found anyway,
// and each is dropped when the next object in its slot is given a value.
pub fn SideTable.sweep(edit self, store: Store<T>) {
  require @is_for(store)

  for edit entry in @rows {
    if entry is some(row) and not store.has(row.handle) { entry = none }
  }
}

// Lets the values follow their objects after a move, into `target`, which is a table for
// `target_store`. Call it before the next `set` or `sweep` on this table, since to those the moved
// objects look removed.
pub fn SideTable.move_to(
  edit self,
  edit target: SideTable<T, V>,
  target_store: Store<T>,
  moved: Replacements<T>,
) {
  require target.is_for(target_store)
  require moved.source == @span and moved.target == target.span

  moved.each((old_handle, new_handle) => {
    value = @take_value(old_handle) else return
    if target_store.has(new_handle) { target.put_value(new_handle, value) }
  })
}

// Finds the row that was set with this very handle, whether or not its object is still there.
inline fn SideTable.index(self, handle: Handle<T>) -> Size? {
  slot = @span.slot(handle.word)
  if slot < u64(@rows.size) and @rows[slot] is some(row) and row.handle.word == handle.word {
    Int(slot)
  } else {
    none
  }
}

fn SideTable.put_value(edit self, handle: Handle<T>, take value: V) {
  slot = @span.slot(handle.word)
  while u64(@rows.size) <= slot { @rows.push(none) }
  @rows[slot] = Row { handle, value }
}

fn SideTable.take_value(edit self, handle: Handle<T>) -> V? {
  row = try @rows[try @index(handle)].take()
  row.value
}
