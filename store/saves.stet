// What saving reads of a store, and how loading makes one again.

part of store

// A handle for each slot that the store has: the live, the vacant and then the retired.
internal fn Store.slots(self) -> [Handle<T>] { @roster.handles }

// Makes a store of its roster's handles, with the last `retired_count` retired, and the objects of
// the first. It returns none if no store can be like that.
internal fn Store.restore(
  layout: Layout,
  owner: u64,
  slots: [Handle<T>],
  retired_count: Size,
  highest_given_up: Handle<T>?,
  move_count: Size,
  take objects: List<T>,
) -> Store<T>? {
  claim never panics
  claim (result is not none)
    == (owner <= layout.last_owner()
      and old objects.size + retired_count <= slots.size
      and are_slots_of(layout.span(owner), slots)
      and is_past_slots(highest_given_up, layout.span(owner), slots.size)
      and every position in slots.size - retired_count..slots.size {
        layout.span(owner).successor(slots[position].word) is none
      })

  claim if result is some(store) {
    store.layout == layout
      and store.owner == owner
      and store.slots() == slots
      and store.retired_count() == retired_count
      and store.highest_given_up == highest_given_up
      and store.moves.count == move_count
      and identical(store.objects, old objects)
  }

  if owner > layout.last_owner() or objects.size + retired_count > slots.size { return none }
  roster = try Roster<T>.restore(layout.span(owner), slots)
  if not is_past_slots(highest_given_up, roster.span, slots.size) { return none }
  usable = slots.size - retired_count
  for handle in roster.handles[usable..] {
    if roster.span.successor(handle.word) is not none { return none }
  }

  Store {
    objects,
    roster,
    usable,
    highest_given_up,
    given_up_generation_sum: 0,
    moves: MoveLog(move_count),
    layout,
    owner,
  }
}

// The sum of the slots' generations. A trim leaves it alone, since a slot that's given up goes on
// counting as it was. It may wrap.
internal fn Store.generation_sum(self) -> u64 {
  @given_up_generation_sum +% @generation_sum_from(0)
}

// The sum of the generations of the slots from `first` up.
fn Store.generation_sum_from(self, first: Size) -> u64 {
  var sum: u64 = 0
  for handle in @roster.handles {
    if @span().slot(handle.word) >= first { sum = sum +% @span().generation(handle.word) }
  }

  sum
}
