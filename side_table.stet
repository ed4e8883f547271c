// Extra values that are attached to a store's objects by handle.

part proofs/side_table

import ./layout { Handle }
import ./replacements { Replacements }
import ./rows { Row, Rows, get_finds_value, rows_are_listed }
import ./store { Store, live_handles_differ_in_slot, lookahead }

// Holds at most one V for each object of one store. Each call is given that store, so that a value
// can't be found once its object is gone, and the store needn't know who has attached what. Passing
// another store is a bug, and panics.
pub type SideTable<T: Owned, V: Owned> { rows: Rows<T, V> }
  claim every method except [get] { @rows.span == old @rows.span }

pub data NoSuchObject {}

NoSuchObject is Shown {
  fn text(self) -> Text { "the handle doesn't refer to an object in this store" }
}

pub fn SideTable.new(store: Store<T>) -> SideTable<T, V> {
  claim result.is_for(store) and every handle: Handle<T> { result.kept_for(handle) is none }

  SideTable { rows: Rows(store.span()) }
}

pub fn SideTable.is_for(self, store: Store<T>) -> Bool { @rows.span.is_same(store.span()) }

// Returns the value itself, so it can be changed in place. It panics unless `@is_for(store)`.
pub fn SideTable.get(self, store: Store<T>, handle: Handle<T>) -> edit V? {
  // Together these are `require @is_for(store)`. With one for each answer, a caller that has just
  // asked the store about this handle branches once on it, and not twice.
  require not store.has(handle) or @is_for(store)
  require store.has(handle) or @is_for(store)

  if not store.has(handle) { return none }
  @rows.get(handle)
}

// Attaches a value to a live object, in place of any that it had.
pub fn SideTable.set(edit self, store: Store<T>, handle: Handle<T>, take value: V)
    fails NoSuchObject {
  require @is_for(store)
  claim never panics
  claim fails == not store.has(handle)
  claim if fails { identical(self, old self) }
  claim if (old self).is_in_step_with(store) { @is_in_step_with(store) }
  claim if succeeds { identical(@get(store, handle), some(old value)) }
  claim every other: Handle<T> {
    other == handle or identical(@get(store, other), (old self).get(store, other))
  }

  // A stale handle mustn't overwrite the value of the object that has its slot now.
  if not store.has(handle) { fail NoSuchObject {} }
  proof lookups_follow_rows(self, store)
  @attach(store, handle, value)
  proof lookups_follow_rows(self, store)
}

// Detaches a live object's value and returns it.
pub fn SideTable.remove(edit self, store: Store<T>, handle: Handle<T>) -> V? {
  require @is_for(store)
  claim never panics
  claim identical(result, (old self).get(store, handle)) and @get(store, handle) is none
  claim if (old self).is_in_step_with(store) { @is_in_step_with(store) }
  claim every other: Handle<T> {
    other == handle or identical(@get(store, other), (old self).get(store, other))
  }

  // It drops no value that's waiting to follow a move.
  claim every other: Handle<T> {
    store.has(other) or identical(@kept_for(other), (old self).kept_for(other))
  }

  if not store.has(handle) { return none }
  proof lookups_follow_rows(self, store)
  value = @detach(handle)
  proof lookups_follow_rows(self, store)
  value
}

// Calls `visit` once for each live object that has a value. It stops at the first call that fails.
pub inline fn SideTable.each<T: Owned, V: Owned, E>(
  self,
  store: Store<T>,
  visit: fn(Handle<T>, V) fails E,
) fails E {
  require @is_for(store)

  // These steps are for the law in proofs/walks.stet, which also needs this walk to be inline.
  spec var done = 0
  spec var visited = 0
  @rows.each((handle, value) => {
    invariant done <= @rows.listed().size and visited == @live_rows(store, done).size

    prove @rows.is_listed_at(done, handle, value)
    prove done < @rows.listed().size
        and @live_rows(store, done + 1).size == visited + Int(store.has(handle)) by {
      unfold @rows.is_listed_at(done, handle, value)
      unfold @live_rows(store, done + 1)
    }

    if store.has(handle) {
      prove @is_listed_at(store, visited, handle, value) by {
        live_rows_come_first(self, store, done + 1, @rows.listed().size)
      }

      visit(handle, value)
      spec visited += 1
    }

    spec done += 1
  })

  prove done == @rows.listed().size
  prove visited == @listed(store).size
}

// Drops the values of removed objects. That only frees what they hold: they can't be found anyway,
// and each is dropped when the next object in its slot is given a value.
pub fn SideTable.sweep(edit self, store: Store<T>) {
  require @is_for(store)
  claim never panics
  claim every handle: Handle<T> {
    identical(@get(store, handle), (old self).get(store, handle))
  }

  claim every handle: Handle<T> { store.has(handle) or @kept_for(handle) is none }
  claim if (old self).is_in_step_with(store) { @is_in_step_with(store) }

  proof lookups_follow_rows(self, store)
  @rows.retain(handle => store.has(handle))
  proof lookups_follow_rows(self, store)
}

// Lets the values follow their objects after a move, into `target`, which is a table for
// `target_store`. Call it before the next `set` or `sweep` on this table, since to those the moved
// objects look removed.
pub fn SideTable.move_to(
  edit self,
  edit target: SideTable<T, V>,
  target_store: Store<T>,
  moved: Replacements<T>,
) {
  require target.is_for(target_store)
  require moved.source == @rows.span and moved.target == target.rows.span
  claim target.is_for(target_store)
  claim if (old target).is_in_step_with(target_store) { target.is_in_step_with(target_store) }

  // This table gives up the moved objects' values, and no others.
  claim every handle: Handle<T> {
    identical(
      @kept_for(handle),
      if moved.get(handle) is none { (old self).kept_for(handle) } else { none },
    )
  }

  // The target gets each of them, unless its object has since been removed, and keeps its others.
  claim every old_handle, new_handle in moved.new_handles {
    if target_store.has(new_handle) {
      identical(
        target.get(target_store, new_handle),
        (old self).kept_for(old_handle) else (old target).get(target_store, new_handle),
      )
    }
  }

  claim every handle: Handle<T> {
    moved.leads_to(handle)
      or identical(target.get(target_store, handle), (old target).get(target_store, handle))
  }

  proof lookups_follow_rows(target, target_store)
  pairs = moved.new_handles
  spec entries = pairs.entry_list()
  for index in 0..pairs.size {
    invariant @rows.span == old @rows.span and target.rows.span == old target.rows.span
    invariant if (old target).is_in_step_with(target_store) { target.is_in_step_with(target_store) }
    invariant every at, entry in entries {
      identical(
        @kept_for(entry.key),
        if at < index { none } else { (old self).kept_for(entry.key) },
      )
    }

    invariant every handle: Handle<T> {
      pairs.has(handle) or identical(@kept_for(handle), (old self).kept_for(handle))
    }

    invariant every at, entry in entries {
      if target_store.has(entry.value) {
        identical(
          target.kept_for(entry.value),
          if at < index {
            (old self).kept_for(entry.key) else (old target).kept_for(entry.value)
          } else {
            (old target).kept_for(entry.value)
          },
        )
      }
    }

    invariant every handle: Handle<T> {
      if target_store.has(handle) and not moved.leads_to(handle) {
        identical(target.kept_for(handle), (old target).kept_for(handle))
      }
    }

    if index + lookahead < pairs.size {
      @rows.prefetch(pairs.key_at(index + lookahead))
      target.rows.prefetch(pairs.value_at(index + lookahead))
    }

    value = @detach(pairs.key_at(index)) else continue
    new_handle = pairs.value_at(index)
    if target_store.has(new_handle) { target.attach(target_store, new_handle, value) }
  }

  proof lookups_follow_rows(target, target_store)
}

inline fn SideTable.attach(edit self, store: Store<T>, handle: Handle<T>, take value: V) {
  proved require @is_for(store) and store.has(handle)
  claim identical(@kept_for(handle), some(old value))
  claim every other: Handle<T> {
    other == handle
      or identical(@kept_for(other), (old self).kept_for(other))
      or (not store.has(other) and @kept_for(other) is none)
  }

  // The row that this overwrites can't be another live object's.
  proof live_handles_differ_in_slot(store, handle)
  @rows.put(handle, value)
}

inline fn SideTable.detach(edit self, handle: Handle<T>) -> V? {
  proved require @rows.span.has(handle.word)
  claim identical(result, (old self).kept_for(handle)) and @kept_for(handle) is none
  claim every other: Handle<T> {
    other == handle or identical(@kept_for(other), (old self).kept_for(other))
  }

  @rows.remove(handle)
}

// The value that the table still holds for a handle, even if its object has been removed or moved.
pub spec fn SideTable.kept_for(self, handle: Handle<T>) -> V? {
  opaque

  @rows.value_of(handle)
}

// Whether the table only has values for handles that the store has handed out. A table starts so
// and stays so, which is why a new object has no value.
pub spec fn SideTable.is_in_step_with(self, store: Store<T>) -> Bool {
  @is_for(store)
    and every handle: Handle<T> { @kept_for(handle) is none or store.has_issued(handle) }
}

// The live objects' rows, in the order of their slots.
internal spec fn SideTable.listed(self, store: Store<T>) -> [Row<T, V>] {
  @live_rows(store, @rows.listed().size)
}

// The live objects' rows among the first `count` of all the rows.
spec fn SideTable.live_rows(self, store: Store<T>, count: Int) -> [Row<T, V>] {
  opaque

  row = @rows.listed().get(count - 1) else return []
  if store.has(row.handle) {
    @live_rows(store, count - 1) + [row]
  } else {
    @live_rows(store, count - 1)
  }
}

internal spec fn SideTable.is_listed_at(
  self,
  store: Store<T>,
  position: Int,
  handle: Handle<T>,
  value: V,
) -> Bool {
  opaque

  @listed(store).get(position) is some(row) and row.handle == handle and identical(row.value, value)
}
