// Lemmas about a store.

part of store

internal proof fn live_handles_differ_in_slot<T: Owned>(store: Store<T>, handle: Handle<T>) {
  require store.has(handle)

  claim every other: Handle<T> {
    if store.has(other) and store.span().slot(other.word) == store.span().slot(handle.word) {
      other == handle
    }
  }
}

// The live and the retired runs are all kept, so only the vacant run gets shorter.
proof fn only_vacant_slots_go<T: Owned>(store: Store<T>, kept: Size) {
  require kept <= store.slots().size
  require every slot in kept..store.slots().size { store.can_give_up(slot) }

  spec span = store.span()
  spec live = store.slots()[..store.size()]
  spec vacant = store.slots()[store.size()..store.usable]
  spec retired = store.slots()[store.usable..]

  claim slots_below(span, store.slots(), kept) == live + slots_below(span, vacant, kept) + retired

  prove every position, handle in store.slots() {
    span.slot(handle.word) < kept or store.size() <= position < store.usable
  } by {
    if span.slot(handle.word) >= kept { prove store.can_give_up(Int(span.slot(handle.word))) }
  }

  prove store.slots() == live + vacant + retired
  filter_all(live, handle => span.slot(handle.word) < kept)
  filter_all(retired, handle => span.slot(handle.word) < kept)
  filter_join(live, vacant, handle => span.slot(handle.word) < kept)
}

proof fn all_are_distinct<T: Exact>(items: [T]) {
  require every later in 0..items.size {
    every earlier in 0..later { items[earlier] != items[later] }
  }

  claim distinct_count(items) == items.size

  if items.size > 0 { all_are_distinct(items[..items.size - 1]) }
}
