// The store: finding, inserting and removing objects. Each of its other jobs has a part in store/.

part store/walks, store/moves, store/trims, store/saves, proofs/store

import ./layout { Handle, Layout, Span, earlier_words_are_in_first_half, higher_words_are_later }
import ./move_log { MoveLog }
import ./replacements { Replacements }
import ./roster { Roster, are_slots_of, slots_below }

// Keeps objects side by side, with no gaps, and finds them by handle. It's unique because a copy
// would share its identity, and would still find what the original had removed.
//
// The roster has one handle for each slot that the store has, in three runs:
//
//     0 .. objects.size        live: the handle of the object at the same position
//     objects.size .. usable   vacant: the handle that the slot will hand out next
//     usable .. roster.size    retired: the last handle that the slot handed out
//
// Slots that a trim has given up still have stale handles, so they can't come back at generation 0.
// One handle stands for them all: `highest_given_up` is what the highest of them will hand out
// next, and the others, from the roster's end up, will come back in the same generation.
pub unique type Store<T: Owned> {
  objects: List<T>,
  roster: Roster<T>,
  usable: Size,
  internal readonly highest_given_up: Handle<T>?,
  given_up_generation_sum: u64,  // What trims have taken out of `generation_sum_from(0)`.
  internal readonly moves: MoveLog,
  internal readonly layout: Layout,  // The span doesn't say how wide the owner is.
  internal readonly owner: u64,
}
  claim @objects.size <= @usable <= @roster.handles.size
  claim is_span_of(@roster.span, @layout, @owner)
  claim is_past_slots(@highest_given_up, @roster.span, @roster.handles.size)
  // A slot is only retired when its generation has run out.
  claim every position in @usable..@roster.handles.size {
    @roster.span.last - @roster.handles[position].word <= @roster.span.slot_mask
  }
  claim every method except [get] { @span() == (old self).span() }
  claim every method except [get] { @follows(old self) }

pub data Full {}

Full is Shown {
  fn text(self) -> Text { "the store is full: every slot is in use or retired" }
}

internal inline fn Store.new(layout: Layout, owner: u64) -> Store<T> {
  Store {
    objects: [],
    roster: Roster(layout.span(owner)),
    usable: 0,
    highest_given_up: none,
    given_up_generation_sum: 0,
    moves: MoveLog(0),
    layout,
    owner,
  }
}

internal inline fn Store.span(self) -> Span { @roster.span }

pub fn Store.size(self) -> Size { @objects.size }

pub fn Store.is_empty(self) -> Bool { @objects.is_empty() }

// The number of slots whose generations have run out.
pub fn Store.retired_count(self) -> Size { @roster.handles.size - @usable }

pub fn Store.is_full(self) -> Bool {
  claim result == (@size() + @retired_count() == @span().slot_mask + 1)

  not @has_room_for(1)
}

// Whether this many inserts in a row would succeed.
pub fn Store.has_room_for(self, count: Size) -> Bool {
  claim result == (@size() + @retired_count() + count <= @span().slot_mask + 1)

  count == 0 or @size() + @retired_count() + count - 1 <= @span().slot_mask
}

// Returns the object itself, so `if edit store.get(handle) is some(object)` changes it in place.
pub fn Store.get(self, handle: Handle<T>) -> edit T? { @objects[try @position(handle)] }

pub fn Store.has(self, handle: Handle<T>) -> Bool {
  claim never panics
  claim result == (@get(handle) is not none)
  claim if result {
    not @is_spent(handle) and @span().first <= handle.word <= @span().last
  }

  @position(handle) is not none
}

inline fn Store.position(self, handle: Handle<T>) -> Size? { @roster.find(handle, @objects.size) }

// Whether a handle of this store's span is in use, has been, or was skipped by a trim.
internal inline fn Store.has_handed_out(self, handle: Handle<T>) -> Bool {
  claim never panics
  claim if @span().has(handle.word) { result == @has_issued(handle) }

  position = @roster.find_slot(handle) else return @is_spent_by_trim(handle)
  current = @roster.handles[position]
  is_vacant = @objects.size <= position < @usable
  handle.word < current.word or (handle == current and not is_vacant)
}

// Returns a handle that has never been handed out before. A refused object is dropped, so ask
// `is_full` first if it's your only copy.
pub fn Store.insert(edit self, take object: T) -> Handle<T> fails Full {
  claim never panics
  claim fails == (old self).is_full()
  claim if fails { identical(self, old self) }
  claim if succeeds {
    identical(@get(result), some(old object)) and @size() == (old self).size() + 1
  }

  claim if succeeds {
    not (old self).has(result) and not (old self).is_spent(result)
  }

  claim if succeeds {
    every other: Handle<T> {
      other == result or identical(@get(other), (old self).get(other))
    }
  }

  claim @retired_count() == (old self).retired_count()

  // It uses up no handle but its own.
  claim if succeeds {
    every other: Handle<T> {
      if @span().has(other.word) and other != result {
        @has_issued(other) == (old self).has_issued(other)
      }
    }
  }

  if @objects.size == @usable { @add_slot() }
  handle = @roster.handles[@objects.size]
  @objects.push(object)
  handle
}

// Adds the next slot, which is new or was given up, to the end of the vacant run.
fn Store.add_slot(edit self) fails Full {
  claim every handle: Handle<T> {
    if @span().has(handle.word) { @has_issued(handle) == (old self).has_issued(handle) }
  }

  end = @roster.handles.size
  if u64(end) > @span().slot_mask { fail Full {} }

  var handle = @roster.add_slot()
  if @highest_given_up is some(highest) {
    handle = Handle.from_word(@roster.span.in_slot(highest.word, u64(end)))
    if handle == highest { @highest_given_up = none }
  }

  @roster.shift(handle, end, @usable)  // The first retired slot, if there is one, makes way.
  @usable += 1
}

// Returns the object, or none if the handle finds nothing. The last object takes its position.
pub fn Store.remove(edit self, handle: Handle<T>) -> T? {
  claim never panics
  claim identical(result, (old self).get(handle))
  claim if result is none {
    identical(self, old self)
  } else {
    @is_spent(handle) and @size() == (old self).size() - 1
  }

  claim every other: Handle<T> {
    other == handle or identical(@get(other), (old self).get(other))
  }

  // It uses up no handle, and retires the slot just if that was its last.
  claim every other: Handle<T> { @has_issued(other) == (old self).has_issued(other) }
  claim if result is not none {
    @retired_count() == (old self).retired_count() + Int(@span().successor(handle.word) is none)
  }

  @remove_at(try @position(handle), handle)
}

// Removes every object. The slots keep their generations, so the old handles stay stale.
pub fn Store.clear(edit self) {
  claim never panics
  claim @is_empty()
  claim every handle: Handle<T> {
    if (old self).has(handle) { @is_spent(handle) }
  }

  for position in reverse 0..@objects.size {
    invariant @objects.size == position and @follows(old self)

    _ = @remove_at(position, @roster.handles[position])
  }
}

// The handle is the roster's at that position. It's passed in because reading it would often miss
// the cache.
fn Store.remove_at(edit self, position: Size, handle: Handle<T>) -> T {
  proved require position < @objects.size and @roster.handles[position] == handle
  claim identical(some(result), (old self).get(handle)) and @is_spent(handle)
  claim @objects.size == old @objects.size - 1
  claim @retired_count() == (old self).retired_count() + Int(@span().successor(handle.word) is none)
  claim every other: Handle<T> { @has_issued(other) == (old self).has_issued(other) }
  claim every earlier in 0..position { @roster.handles[earlier] == old @roster.handles[earlier] }
  claim every other: Handle<T> {
    other == handle or identical(@get(other), (old self).get(other))
  }

  last = @objects.size - 1
  if @span().successor(handle.word) is some(next) {
    @roster.shift(Handle.from_word(next), position, last)
  } else {
    @usable -= 1
    @roster.shift(handle, position, last)
    @roster.shift(handle, last, @usable)
  }

  @objects.swap_remove(position)
}

// It's opaque so that its shifts stay out of the many proofs that don't need them.
internal spec fn is_span_of(span: Span, layout: Layout, owner: u64) -> Bool {
  opaque

  owner <= layout.last_owner() and span == layout.span(owner)
}

// Whether the handle's slot has moved on to a later generation, or has been retired. Such a handle
// finds nothing, isn't handed out, and stays spent.
pub spec fn Store.is_spent(self, handle: Handle<T>) -> Bool {
  position = @roster.position_of_slot(handle) else return @is_spent_by_trim(handle)
  current = @roster.handles[position]
  handle.word < current.word or (handle == current and position >= @usable)
}

// Whether the handle is in use, or can never be again.
pub spec fn Store.has_issued(self, handle: Handle<T>) -> Bool { @has(handle) or @is_spent(handle) }

// Whether this can be a later state of a store: a live handle may have become spent, a spent one
// has stayed so, and no move has been forgotten.
pub spec fn Store.follows(self, earlier: Store<T>) -> Bool {
  @moves.count >= earlier.moves.count and every handle: Handle<T> {
    if earlier.is_spent(handle) {
      @is_spent(handle)
    } else if earlier.has(handle) {
      @has(handle) or @is_spent(handle)
    }
  }
}
