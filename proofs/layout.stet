// Lemmas about a handle's fields.

part of layout

// A slot and a generation are all that a side table needs to keep of a word.
internal proof fn word_is_rebuilt(span: Span, word: u64) {
  require span.has(word)

  claim span.has_fields(span.slot(word), span.generation(word))
  claim span.word_with(span.slot(word), span.generation(word)) == word
}

internal proof fn fields_are_read_back(span: Span, slot: u64, generation: u64) {
  require span.has_fields(slot, generation)

  spec word = span.word_with(slot, generation)

  claim span.has(word) and span.slot(word) == slot and span.generation(word) == generation
}

proof fn slot_is_replaced(span: Span, word: u64, slot: u64) {
  require slot <= span.slot_mask

  spec other = (word & ~span.slot_mask) | slot

  claim other == word - span.slot(word) + slot
  claim span.slot(other) == slot and span.has(other) == span.has(word)
}

// The slot is the lowest field, so a higher word is never in an earlier generation.
internal proof fn higher_words_are_later(span: Span, word: u64) {
  claim every lower: u64 {
    if lower <= word { lower - span.slot(lower) <= word - span.slot(word) }
  }
}

// `is_worn` only compares words, and this says what that means for their generations.
internal proof fn worn_means_over_half_used(span: Span, word: u64) {
  require span.has(word)

  claim span.is_worn(word) == (2 * span.generation(word) > span.generation_mask + 1)
}

// A slot that isn't worn has only had words of the first half.
internal proof fn earlier_words_are_in_first_half(span: Span, next: u64) {
  require span.has(next), not span.is_worn(next)

  claim every word: u64 {
    if span.has(word) and word < span.in_slot(next, span.slot(word)) { span.is_in_first_half(word) }
  } by {
    prove word - span.slot(word) < next - span.slot(next)
  }
}

// An owner's span has just the words with that owner, and reads them as `fields` does.
internal proof fn span_follows_layout<T>(layout: Layout, owner: u64, handle: Handle<T>) {
  require owner <= layout.last_owner()

  spec span = layout.span(owner)
  spec fields = layout.fields(handle)

  claim span.has(handle.word) == (fields.owner == owner) by {
    cases layout.slot_bits + layout.generation_bits
  }

  claim span.slot(handle.word) == fields.slot
    and span.generation(handle.word) == fields.generation by bits
}

// A slot's generation rises by one at a time, until all of its bits are set.
internal proof fn successor_is_next_generation(span: Span, word: u64) {
  require span.has(word)

  claim if span.successor(word) is some(next) {
    span.generation(next) == span.generation(word) + 1
  } else {
    span.generation(word) == span.generation_mask
  } by {
    last_generation_ends_span(span, word)
    if span.last - word > span.slot_mask {
      carry_reaches_generation(word, span.generation_shift, span.generation_mask)
    }
  }
}

proof fn last_generation_ends_span(span: Span, word: u64) {
  require span.has(word)

  claim (span.last - word <= span.slot_mask) == (span.generation(word) == span.generation_mask)
  prove (span.last - word <= span.slot_mask) == (word | span.slot_mask == span.last)
  prove word & ~(span.first ^ span.last) == span.first
  prove (word | span.slot_mask == span.last)
    == (span.generation(word) == span.generation_mask) by bits
}

proof fn carry_reaches_generation(word: u64, shift: Shift, mask: u64) {
  require is_mask(mask), (word >> shift) & mask != mask, mask <= u64.max_value() >> shift

  claim ((word +% (u64(1) << shift)) >> shift) & mask == ((word >> shift) & mask) + 1 by bits
}

// Two owners have no word in common.
internal proof fn spans_are_apart(layout: Layout, lower: u64, higher: u64) {
  require lower < higher <= layout.last_owner()

  claim layout.span(lower).last < layout.span(higher).first
}
