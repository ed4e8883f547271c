// Laws about several calls. This file is only here for its proofs, and users can't import it.

part proofs/walks, proofs/side_values, proofs/saves

import crc
import ./format { is_sealed }
import ./layout {
  Handle, Layout, span_follows_layout, spans_are_apart, successor_is_next_generation,
}
import ./loading { Loading, begin }
import ./registry { Registry }
import ./replacements { Replacements }
import ./save { Save }
import ./side_table {
  FollowedTooLate, SideTable, UnknownMove, edit_through_get, lookups_follow_rows, values_are_listed,
}
import ./store { Store }

pub type Change =
  | insert(Text)
  | remove(Handle<Text>)
  | append(Handle<Text>, Text)
  | append_to_all(Text)
  | keep_short
  | clear
  | trim

// Returns the new handle, if the change made one.
fn apply(edit store: Store<Text>, change: Change) -> Handle<Text>? {
  claim store.follows(old store) and store.span() == (old store).span()

  match change {
    :insert(text) => return store.insert(text) catch _ { return none }
    :remove(handle) => _ = store.remove(handle)
    :append(handle, more) => if edit store.get(handle) is some(text) { text.add(more) }
    :append_to_all(more) => store.edit_each((_, edit text) => text.add(more))
    :keep_short => store.retain((_, edit text) => text.size < 5)
    :clear => store.clear()
    :trim => _ = store.trim()
  }

  none
}

// A removed object's handle finds nothing, in the store or in any side table, whatever comes later.
pub fn removed_stays_gone(
  edit store: Store<Text>,
  handle: Handle<Text>,
  changes: [Change],
  table: SideTable<Text, Int>,
) {
  claim if (old store).has(handle) { store.get(handle) is none }
  claim if (old store).has(handle) and table.is_for(store) { table.get(store, handle) is none }

  if store.remove(handle) is none { return }
  for change in changes {
    invariant store.is_spent(handle)

    _ = apply(edit store, change)
  }
}

// No insert returns a handle that has been in use before, whatever came between.
pub fn never_handed_out_twice(
  edit store: Store<Text>,
  handle: Handle<Text>,
  changes: [Change],
) -> Bool {
  claim result

  if not store.has(handle) { return true }
  for change in changes {
    invariant store.has(handle) or store.is_spent(handle)

    if apply(edit store, change) == handle { return false }
  }

  true
}

// No handle finds something in two stores of a registry, however many were made between them.
pub fn stores_share_no_handle(
  edit registry: Registry,
  between: Size,
  changes: [(Bool, Change)],
  handle: Handle<Text>,
) -> Bool {
  claim if succeeds { result }

  var earlier = registry.new_store<Text>()
  for _ in 0..between {
    invariant registry.has_made(earlier.span())

    _ = registry.new_store<Text>()
  }

  var later = registry.new_store<Text>()
  for (is_for_earlier, change) in changes {
    _ = if is_for_earlier { apply(edit earlier, change) } else { apply(edit later, change) }
  }

  not (earlier.has(handle) and later.has(handle))
}

// A handle's owner field is the number of stores that the registry had made before its own.
pub fn handles_name_their_store(
  edit registry: Registry,
  changes: [Change],
  handle: Handle<Text>,
) -> Bool {
  claim if succeeds and result {
    registry.layout.fields(handle).owner == (old registry).made_count()
  }

  spec owner = u64(min(registry.made_count(), registry.layout.last_owner()))
  var store = registry.new_store<Text>()
  for change in changes { _ = apply(edit store, change) }

  proof span_follows_layout(registry.layout, owner, handle)
  store.has(handle)
}

// A removal retires its slot just if the generation was the last that its width allows.
pub fn last_generation_retires_its_slot(
  edit store: Store<Text>,
  layout: Layout,
  owner: u64,
  handle: Handle<Text>,
) {
  require owner <= layout.last_owner() and store.span() == layout.span(owner) and store.has(handle)
  claim store.retired_count()
    == (old store).retired_count()
      + Int(layout.fields(handle).generation + 1 == 1 << layout.generation_bits)

  proof span_follows_layout(layout, owner, handle)
  proof successor_is_next_generation(store.span(), handle.word)
  _ = store.remove(handle)
}
