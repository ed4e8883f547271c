// A list of handles, one for each slot, in which any handle's position is found in one read.

import ./layout { Handle, Span, is_mask }
import ./links { Links }

// A slot's link is its handle xor that handle's position. So a link xor the same handle gives the
// position back. Any other handle for that slot differs above the slot's bits, and gives a number
// too large to be a position. One bounds check therefore tests the generation and the owner too.
//
// A word whose slot isn't in the roster reads either a spare link, which has no slot bits set, or
// the link of a lower slot. Either way, the xor leaves at least the number of slots in use.
internal type Roster<T> {
  internal readonly span: Span,
  internal readonly handles: List<Handle<T>>,
  links: Links,
  positions: ProofOnly<List<Size>>,  // Each slot's position, which the code keeps only in its link.
}
  claim @links.size() >= @handles.size and @positions.size == @handles.size
  claim @handles.size <= @span.slot_mask + 1 and @links.mask() <= @span.slot_mask
  claim @span.slot(@links.spare()) == 0
  claim every slot in @handles.size..@links.size() { @span.slot(@links.at(slot)) == 0 }
  claim every position, handle in @handles {
    @span.first <= handle.word <= @span.last
      and @span.slot(handle.word) < @positions.size
      and @positions[@span.slot(handle.word)] == position
  }
  claim every slot, position in @positions {
    position < @handles.size
      and @span.slot(@handles[position].word) == slot
      and @links.at(slot) == @handles[position].word ^ u64(position)
  }

internal fn Roster.new(span: Span) -> Roster<T> {
  Roster { span, handles: [], links: Links(span.first), positions: proof_only([]) }
}

// Makes the roster that has these handles in this order. It returns none unless they're the span's,
// and there's one for each slot from 0 up.
internal fn Roster.restore(span: Span, handles: [Handle<T>]) -> Roster<T>? {
  claim never panics
  claim (result is not none) == are_slots_of(span, handles)
  claim if result is some(roster) { roster.span == span and roster.handles == handles }

  var roster = Roster<T>.new(span)
  for count in 0..handles.size {
    invariant roster.span == span and roster.handles.size == count
    invariant every held in roster.handles { span.is_first_of_slot(held.word) }

    if roster.handles.size > span.slot_mask { return none }
    _ = roster.add_slot()
  }

  for position, handle in handles {
    invariant roster.span == span and roster.handles.size == handles.size
    invariant every at, held in roster.handles {
      if at < position { held == handles[at] } else { span.is_first_of_slot(held.word) }
    }

    if not span.has(handle.word) { return none }
    origin = try roster.find_slot(handle)
    if origin < position { return none }  // An earlier handle had this slot.
    roster.shift(handle, origin, position)
  }

  roster
}

internal spec fn are_slots_of<T>(span: Span, handles: [Handle<T>]) -> Bool {
  handles.size <= span.slot_mask + 1 and every later, handle in handles {
    span.has(handle.word)
      and span.slot(handle.word) < handles.size
      and every earlier in 0..later { span.slot(handles[earlier].word) != span.slot(handle.word) }
  }
}

// Returns the handle's position, if it's among the first `count`.
internal inline fn Roster.find(self, handle: Handle<T>, count: Size) -> Size? {
  proved require count <= @handles.size
  claim if result is some(position) { position < count and @handles[position] == handle }
  claim every position in 0..count {
    if @handles[position] == handle { result == position }
  }

  spec index = Int(handle.word & @links.mask())
  proof small_slot_is_index(@span, @links.mask(), handle.word)
  prove if index >= @handles.size { @links.at(index) ^ handle.word >= index } by {
    spare_link_gives_no_position(@span, @links.mask(), @links.at(index), handle.word)
  }

  prove if index < @handles.size {
    if @handles[@positions[index]] == handle {
      @links.at(index) ^ handle.word == @positions[index]
    } else {
      @links.at(index) ^ handle.word > @links.mask()
    }
  } by {
    small_slot_is_index(@span, @links.mask(), @handles[@positions[index]].word)
    link_gives_position(
      @links.mask(),
      @handles[@positions[index]].word,
      u64(@positions[index]),
      handle.word,
    )
  }

  position = @links.get(handle.word) ^ handle.word
  if position < u64(count) { Int(position) } else { none }
}

// Returns the position of the handle's slot, whichever handle the slot has now.
internal inline fn Roster.find_slot(self, handle: Handle<T>) -> Size? {
  claim never panics
  claim result == @position_of_slot(handle)

  slot = @span.slot(handle.word)
  if slot >= @handles.size { return none }
  proof link_and_slot_give_position(
    @span,
    @links.mask(),
    @handles[@positions[slot]].word,
    u64(@positions[slot]),
  )
  Int(@span.slot(@links.get(slot)) ^ slot)
}

internal inline fn Roster.prefetch(self, handle: Handle<T>) { @links.prefetch(handle.word) }

// Adds the next slot, at the end, and returns its first handle.
internal fn Roster.add_slot(edit self) -> Handle<T> {
  proved require @handles.size <= @span.slot_mask
  claim @handles == old @handles + [result] and @span == old @span
  claim @span.slot(result.word) == old @handles.size
  claim @span.is_first_of_slot(result.word)

  slot = u64(@handles.size)
  if @handles.size == @links.size() {
    proof doubled_mask_fits(@span, @links.mask())
    @links.double()
  }

  handle = Handle<T>.from_word(@span.first | slot)
  proof first_word_of_slot(@span, slot)
  @handles.push(handle)
  @links.set(slot, handle.word ^ slot)
  @positions = proof_only(@positions + [Int(slot)])
  handle
}

// Drops the slots from `count` up, and frees all spare room. The other handles keep their order.
internal fn Roster.truncate(edit self, count: Size) {
  proved require count <= @handles.size
  claim never panics
  claim @span == old @span and @handles.size == count
  claim @handles == slots_below(@span, old @handles, count)

  proof lower_slots_are_all_there(self, count)
  span = @span
  if count < @handles.size {
    @handles.retain(handle => span.slot(handle.word) < count)
    prove @handles == slots_below(span, old @handles, count)

    // The links start afresh, so they're only wide if the slots that are left need it.
    @links = Links(@span.first)
    while @links.size() < count {
      invariant @links.mask() <= span.slot_mask and span.slot(@links.spare()) == 0
      invariant every slot in 0..@links.size() { span.slot(@links.at(slot)) == 0 }

      proof doubled_mask_fits(span, @links.mask())
      @links.double()
    }

    @positions = proof_only(@positions[..count])
    for position, handle in @handles {
      invariant count <= @links.size() and @links.mask() <= span.slot_mask
      invariant span.slot(@links.spare()) == 0 and @positions.size == count
      invariant every slot in count..@links.size() { span.slot(@links.at(slot)) == 0 }
      invariant every at, held in @handles {
        if at < position {
          @positions[span.slot(held.word)] == at
            and @links.at(span.slot(held.word)) == held.word ^ u64(at)
        }
      }

      @links.set(span.slot(handle.word), handle.word ^ u64(position))
      @positions = proof_only(@positions.with_item_at(Int(span.slot(handle.word)), position))
    }
  }

  @handles.shrink_to_fit()
}

// Swaps the slots at two positions. The one that leaves `origin` gets `handle`, which has to be one
// of its own: the same one, or a later one.
internal inline fn Roster.shift(edit self, handle: Handle<T>, origin: Size, destination: Size) {
  proved require origin < @handles.size and destination < @handles.size
  proved require @span.slot(handle.word) == @span.slot(@handles[origin].word)
  proved require @handles[origin].word <= handle.word <= @span.last

  displaced = @handles[destination]
  @handles[origin] = displaced
  @links.set(@span.slot(displaced.word), displaced.word ^ u64(origin))
  @handles[destination] = handle
  @links.set(@span.slot(handle.word), handle.word ^ u64(destination))
  @positions = proof_only(
    @positions
      .with_item_at(Int(@span.slot(displaced.word)), origin)
      .with_item_at(Int(@span.slot(handle.word)), destination)
  )
}

// Where a handle's slot is in the roster, whichever handle the slot has now.
internal spec fn Roster.position_of_slot(self, handle: Handle<T>) -> Size? {
  slot = @span.slot(handle.word)
  if slot < @positions.size { @positions[slot] } else { none }
}

internal spec fn slots_below<T>(span: Span, handles: [Handle<T>], count: Int) -> [Handle<T>] {
  handles.filter(handle => span.slot(handle.word) < count)
}

proof fn lower_slots_are_all_there<T>(roster: Roster<T>, count: Size) {
  require count <= roster.handles.size

  spec lower = slots_below(roster.span, roster.handles, count)

  claim lower.size == count and are_slots_of(roster.span, lower)
  claim every slot in 0..count { lower.has(roster.handles[roster.positions[slot]]) }

  lower_slots_are_counted(roster, count)
}

proof fn lower_slots_are_counted<T>(roster: Roster<T>, count: Int) {
  require 0 <= count <= roster.handles.size
  decreases count

  claim roster.handles.count(handle => roster.span.slot(handle.word) < count) == count

  if count > 0 {
    lower_slots_are_counted(roster, count - 1)
    count_differs_at(
      roster.handles,
      roster.positions[count - 1],
      handle => roster.span.slot(handle.word) < count,
      handle => roster.span.slot(handle.word) < count - 1,
    )
  }
}

proof fn link_gives_position(mask: u64, held: u64, position: u64, asked: u64) {
  require is_mask(mask), held & mask == asked & mask, position <= mask

  claim if held == asked {
    (held ^ position) ^ asked == position
  } else {
    (held ^ position) ^ asked > mask
  } by bits
}

proof fn link_and_slot_give_position(span: Span, mask: u64, held: u64, position: u64) {
  require is_mask(span.slot_mask), is_mask(mask), position <= span.slot_mask

  claim span.slot(held ^ position) ^ span.slot(held) == position by bits
  claim if span.slot(held) <= mask { span.slot(held) & mask == span.slot(held) } by bits
}

proof fn spare_link_gives_no_position(span: Span, mask: u64, link: u64, asked: u64) {
  require is_mask(span.slot_mask), is_mask(mask), mask <= span.slot_mask, span.slot(link) == 0

  claim link ^ asked >= asked & mask by bits
}

proof fn small_slot_is_index(span: Span, mask: u64, word: u64) {
  require is_mask(span.slot_mask), is_mask(mask), mask <= span.slot_mask

  claim if span.slot(word) <= mask { word & mask == span.slot(word) } by bits
}

proof fn doubled_mask_fits(span: Span, mask: u64) {
  require is_mask(span.slot_mask), is_mask(mask), mask < span.slot_mask

  claim mask <= span.slot_mask >> 1 and span.slot_mask & 1 == 1 by bits
}

proof fn first_word_of_slot(span: Span, slot: u64) {
  require slot <= span.slot_mask

  claim span.has(span.first | slot) and span.slot(span.first | slot) == slot
  claim span.is_first_of_slot(span.first | slot)
}
