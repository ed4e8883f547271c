// Giving up the vacant slots at the top of a store.

part of store

// Gives up the vacant slots above the highest that's live, retired or worn, and returns how many.
// It frees their memory, and any spare room for objects. If the store grows again, those slots all
// come back at the highest generation that any of them had reached, so their old handles stay
// stale. That's why it keeps a worn slot, which has used more than half of its generations.
pub fn Store.trim(edit self) -> Size {
  claim never panics

  // Nothing is lost, and the room is the same.
  claim identical(@objects, old @objects) and @handles() == (old self).handles()
  claim every handle: Handle<T> { identical(@get(handle), (old self).get(handle)) }
  claim @retired_count() == (old self).retired_count() and @moves.count == old @moves.count
  claim every count: Size { @has_room_for(count) == (old self).has_room_for(count) }

  // It gives up all the slots at the top that it can, and the others stay in their order.
  claim result == (old self).slots().size - @slots().size
  claim every slot in @slots().size..(old self).slots().size { (old self).can_give_up(slot) }
  claim if (old self).has_given_up_worn_slots() {
    result == 0
  } else {
    @slots().is_empty() or not (old self).can_give_up(@slots().size - 1)
  }

  claim @slots() == slots_below(@span(), (old self).slots(), @slots().size)

  // It only skips generations of slots that have been used, and are now given up.
  claim every handle: Handle<T> {
    @has_issued(handle) == (old self).has_issued(handle)
      or @slots().size <= @span().slot(handle.word) < (old self).used_slot_count()
  }

  // Each of those that it gives up has at least half of its generations left.
  claim every handle: Handle<T> {
    if @span().has(handle.word)
        and @slots().size <= @span().slot(handle.word) < (old self).slots().size {
      @span().is_in_first_half(handle.word) or not @has_issued(handle)
    }
  }

  claim @used_slot_count() == (old self).used_slot_count()
  claim @highest_given_up
    == if result == 0 {
      old @highest_given_up
    } else {
      (old self).highest_given_up_from(@slots().size)
    }

  kept = @slots_to_keep()
  proof only_vacant_slots_go(self, kept)
  count = @roster.handles.size - kept
  if count > 0 {
    @given_up_generation_sum = @given_up_generation_sum +% @generation_sum_from(kept)
    proof earlier_words_are_in_first_half(@span(), @highest_given_up_from(kept).word)
    @highest_given_up = @highest_given_up_from(kept)
  }

  @roster.truncate(kept)
  @usable -= count
  @objects.shrink_to_fit()
  count
}

// How many slots a trim would keep.
fn Store.slots_to_keep(self) -> Size {
  claim result <= @slots().size and every slot in result..@slots().size { @can_give_up(slot) }
  claim if @has_given_up_worn_slots() {
    result == @slots().size
  } else {
    result == 0 or not @can_give_up(result - 1)
  }

  // Any more that it gave up would come back as worn as those.
  var kept = @roster.handles.size
  if @has_given_up_worn_slots() { return kept }

  while kept > 0 and @can_give_up(kept - 1) {
    invariant every slot in kept..@roster.handles.size { @can_give_up(slot) }

    kept -= 1
  }

  kept
}

// Whether the slot is vacant and isn't worn.
internal fn Store.can_give_up(self, slot: Size) -> Bool {
  claim never panics
  claim every position, handle in @roster.handles {
    if @span().slot(handle.word) == slot {
      result == (@objects.size <= position < @usable and not @span().is_worn(handle.word))
    }
  }

  found = @roster.find_slot(Handle.from_word(u64(slot)))
  prove every position, handle in @roster.handles {
    @span().slot(handle.word) != slot or found == position
  }

  found is some(position)
    and @objects.size <= position < @usable
    and not @span().is_worn(@roster.handles[position].word)
}

// No trim does that, but saves from earlier versions can have such slots.
inline fn Store.has_given_up_worn_slots(self) -> Bool {
  @highest_given_up is some(highest) and @span().is_worn(highest.word)
}

// What `highest_given_up` has to become for the slots from `kept` up, which are vacant, to be given
// up.
fn Store.highest_given_up_from(self, kept: Size) -> Handle<T> {
  proved require kept < @roster.handles.size
  claim @span().has(result.word) and @span().slot(result.word) + 1 == @used_slot_count()
  claim if @highest_given_up is some(highest) { highest.word <= result.word }
  claim every position in @objects.size..@usable {
    spec word = @roster.handles[position].word
    @span().slot(word) < kept or word <= @span().in_slot(result.word, @span().slot(word))
  }

  // It's in no later a generation than one of them needs.
  claim result == @highest_given_up
    or @span().in_slot(result.word, 0) == @span().first
    or any position in @objects.size..@usable {
      spec word = @roster.handles[position].word
      @span().slot(word) >= kept and word == @span().in_slot(result.word, @span().slot(word))
    }

  // So it isn't worn, if none of them is.
  claim if not @has_given_up_worn_slots()
      and every slot in kept..@roster.handles.size { @can_give_up(slot) } {
    not @span().is_worn(result.word)
  }

  earlier =
    @highest_given_up?.word else @span().in_slot(@span().first, u64(@roster.handles.size - 1))
  var latest = earlier
  for position in @objects.size..@usable {
    invariant earlier <= latest and @span().has(latest)
    invariant latest == earlier or any at in @objects.size..position {
      @roster.handles[at].word == latest and @span().slot(latest) >= kept
    }

    invariant every at in @objects.size..position {
      @span().slot(@roster.handles[at].word) < kept or @roster.handles[at].word <= latest
    }

    word = @roster.handles[position].word
    if @span().slot(word) >= kept { latest = max(latest, word) }
  }

  proof higher_words_are_later(@span(), latest)
  prove if not @has_given_up_worn_slots() { not @span().is_worn(earlier) }
  prove if latest != earlier and @can_give_up(Int(@span().slot(latest))) {
    not @span().is_worn(latest)
  }

  Handle.from_word(@span().in_slot(latest, @span().slot(earlier)))
}

// For a handle whose slot isn't in the roster, whether that slot will come back past it.
fn Store.is_spent_by_trim(self, handle: Handle<T>) -> Bool {
  highest = @highest_given_up else return false
  slot = @span().slot(handle.word)
  slot <= @span().slot(highest.word) and handle.word < @span().in_slot(highest.word, slot)
}

// Whether the handle, if there is one, is the span's, and for none of the first `count` slots.
fn is_past_slots<T>(highest_given_up: Handle<T>?, span: Span, count: Size) -> Bool {
  highest = highest_given_up else return true
  span.has(highest.word) and span.slot(highest.word) >= count
}

// The slots that the store has, and those that it has given up.
pub spec fn Store.used_slot_count(self) -> Int {
  if @highest_given_up is some(highest) { @span().slot(highest.word) + 1 } else { @slots().size }
}
