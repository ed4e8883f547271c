// A list of handles, one for each slot, in which any handle's position is found in one read.

import ./layout { Handle, Span }

// A slot's link is its handle xor that handle's position. So a link xor the same handle gives the
// position back. Any other handle for that slot differs above the slot's bits, and gives a number
// too large to be a position. One bounds check therefore tests the generation and the owner too.
internal type Roster<T> {
  internal readonly span: Span,
  internal readonly handles: List<Handle<T>>,
  links: List<u64>,
}

internal fn Roster.new(span: Span) -> Roster<T> { Roster { span, handles: [], links: [] } }

// Returns the handle's position, if it's among the first `count`.
internal inline fn Roster.find(self, handle: Handle<T>, count: Size) -> Size? {
  slot = @span.slot(handle.word)
  if slot >= u64(@links.size) { return none }
  position = @links[slot] ^ handle.word
  if position < u64(count) { Int(position) } else { none }
}

// Adds a slot that has never been used, at the end, and returns its first handle.
internal fn Roster.add_slot(edit self) -> Handle<T> {
  slot = u64(@links.size)
  handle = Handle<T>.from_word(@span.first | slot)
  @handles.push(handle)
  @links.push(handle.word ^ slot)
  handle
}

// Swaps the slots at two positions. The one that leaves `origin` gets `handle`, which has to be one
// of its own: the same one, or a later one.
internal inline fn Roster.shift(edit self, handle: Handle<T>, origin: Size, destination: Size) {
  displaced = @handles[destination]
  @handles[origin] = displaced
  @links[@span.slot(displaced.word)] = displaced.word ^ u64(origin)
  @handles[destination] = handle
  @links[@span.slot(handle.word)] = handle.word ^ u64(destination)
}
