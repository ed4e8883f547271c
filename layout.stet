// Handles, and how their three fields share one word.

part proofs/layout

// Refers to an object of type T. Copy it and keep it anywhere: once the object is gone, the handle
// finds nothing. `word` is there for passing it to a script, a GPU or other code that only takes
// numbers.
pub type Handle<T> { pub readonly word: u64 }

Handle is Equal

// Any word is safe to look up. It only finds an object if it's exactly that object's handle.
pub fn Handle.from_word(word: u64) -> Handle<T> { Handle { word } }

pub type Width = Int where 0 <= it <= 64

// The widths of a handle's fields. The slot has the lowest bits, the generation is above it and the
// owner above that, so widths that add up to 32 give words that fit in a u32.
//
// A store has 2^slot_bits slots, each slot holds 2^generation_bits objects in turn, and a registry
// makes 2^owner_bits stores.
pub data Layout { slot_bits: Width = 24, generation_bits: Width = 24, owner_bits: Width = 16 }
  where slot_bits + generation_bits + owner_bits <= 64, "the fields must fit in 64 bits"

pub data Fields { slot: u64, generation: u64, owner: u64 }

// Takes a handle apart, as for a log or a debugger.
pub fn Layout.fields<T>(self, handle: Handle<T>) -> Fields {
  claim result.slot < 1 << @slot_bits and result.generation < 1 << @generation_bits
  claim handle.word
    == result.slot
      + (result.generation << @slot_bits)
      + (result.owner << (@slot_bits + @generation_bits))

  Fields {
    slot: handle.word & low_mask(@slot_bits),
    generation: shift_down(handle.word, @slot_bits) & low_mask(@generation_bits),
    owner: shift_down(handle.word, @slot_bits + @generation_bits),
  }
}

// The words that one store may hand out. The owner is the top field, so they are a plain range, and
// no other owner's range overlaps it.
internal type Span {
  internal readonly first: u64,
  internal readonly last: u64,
  internal readonly slot_mask: u64,
  generation_shift: Shift,
  generation_mask: u64,
}
  claim is_mask(@slot_mask)
  claim @first <= @last and @first & @slot_mask == 0 and @last & @slot_mask == @slot_mask
  // The generation has just the bits between the slot's and those that all the words share.
  claim is_mask(@first ^ @last) and @first & (@first ^ @last) == 0
  claim if @first ^ @last == @slot_mask {
    @generation_shift == 0 and @generation_mask == 0
  } else {
    @slot_mask == low_mask(@generation_shift)
      and @generation_mask == (@first ^ @last) >> @generation_shift
  }

Span is Equal

type Shift = Int where 0 <= it < 64

internal fn Layout.last_owner(self) -> u64 {
  claim result + 1 == 1 << @owner_bits

  low_mask(@owner_bits)
}

internal fn Layout.span(self, owner: u64) -> Span {
  require owner <= @last_owner()
  claim result.slot_mask + 1 == 1 << @slot_bits
    and result.generation_mask + 1 == 1 << @generation_bits

  owner_shift = @slot_bits + @generation_bits
  first = if owner_shift == 64 { 0 } else { owner << owner_shift }
  Span {
    first,
    last: first | low_mask(owner_shift),
    slot_mask: low_mask(@slot_bits),
    generation_shift: if @generation_bits == 0 { 0 } else { @slot_bits },
    generation_mask: low_mask(@generation_bits),
  }
}

// This is `==` as one test, which a loop can work out once. The other fields follow from these.
internal inline fn Span.is_same(self, other: Span) -> Bool {
  claim result == (self == other)

  (@first ^ other.first) | (@last ^ other.last) | (@slot_mask ^ other.slot_mask) == 0
}

internal inline fn Span.has(self, word: u64) -> Bool { @first <= word <= @last }

internal fn Span.overlaps(self, other: Span) -> Bool {
  claim result == any word: u64 { @has(word) and other.has(word) }

  @first <= other.last and other.first <= @last
}

internal inline fn Span.slot(self, word: u64) -> u64 { word & @slot_mask }

// The word for another slot, in the same generation.
internal inline fn Span.in_slot(self, word: u64, slot: u64) -> u64 {
  proved require slot <= @slot_mask
  claim never panics
  claim @slot(result) == slot and @has(result) == @has(word)

  proof slot_is_replaced(self, word, slot)
  word - @slot(word) + slot
}

internal inline fn Span.generation(self, word: u64) -> u64 {
  (word >> @generation_shift) & @generation_mask
}

internal inline fn Span.word(self, slot: u64, generation: u64) -> u64 {
  claim result == @word_with(slot, generation)

  @first | (generation << @generation_shift) | slot
}

// The word that has these fields, for claims. `fields_are_read_back` says what it is.
internal spec fn Span.word_with(self, slot: Int, generation: u64) -> u64 {
  opaque

  if 0 <= slot <= u64.max_value() {
    @first | (generation <<% @generation_shift) | u64(slot)
  } else {
    0
  }
}

// Returns the word for the same slot in its next generation, or none if that has run out.
internal inline fn Span.successor(self, word: u64) -> u64? {
  require word <= @last
  claim if result is some(next) { word < next <= @last and @slot(next) == @slot(word) }

  // No generation is wasted.
  claim every later: u64 {
    if word < later <= @last and @slot(later) == @slot(word) {
      result is some(next) and next <= later
    }
  }

  if @last - word > @slot_mask { word + @slot_mask + 1 } else { none }
}

// Whether a slot that will hand out this word next has used more than half of its generations. The
// generation is the highest field that varies, so the later half of them has the span's upper half.
internal inline fn Span.is_worn(self, word: u64) -> Bool {
  word - @slot(word) > @last - (@last - @first) / 2
}

// Whether the span has no earlier word for the same slot.
internal spec fn Span.is_first_of_slot(self, word: u64) -> Bool {
  every other: u64 {
    if @has(other) and @slot(other) == @slot(word) { word <= other }
  }
}

// Whether fewer than half of a slot's generations come before this word's.
internal spec fn Span.is_in_first_half(self, word: u64) -> Bool {
  opaque

  2 * @generation(word) < @generation_mask + 1
}

// Whether a word of the span has this slot and this generation.
internal spec fn Span.has_fields(self, slot: Int, generation: u64) -> Bool {
  0 <= slot <= @slot_mask and generation <= @generation_mask
}

// Whether a number is one less than a power of two.
internal inline fn is_mask(bits: u64) -> Bool { bits & (bits +% 1) == 0 }

fn low_mask(bits: Width) -> u64 {
  if bits == 64 { u64.max_value() } else { (u64(1) << bits) - 1 }
}

fn shift_down(word: u64, bits: Width) -> u64 {
  if bits == 64 { 0 } else { word >> bits }
}
