fn fields_of(layout: Layout, word: u64) -> Fields { layout.fields(Handle<Int>.from_word(word)) }

test "the slot is the lowest field, then the generation, then the owner" {
  layout = Layout { slot_bits: 12, generation_bits: 8, owner_bits: 4 }
  expect fields_of(layout, 0xa_bc_def) == Fields { slot: 0xdef, generation: 0xbc, owner: 0xa }
}

test "in every layout, an owner's span runs from its first handle to its last" {
  for slot_bits in 0..=64 {
    for generation_bits in 0..=64 - slot_bits {
      layout = Layout { slot_bits, generation_bits, owner_bits: 64 - slot_bits - generation_bits }
      for owner in [0, layout.last_owner() / 2, layout.last_owner()] {
        span = layout.span(owner)
        expect fields_of(layout, span.first) == Fields { slot: 0, generation: 0, owner }
        expect fields_of(layout, span.last)
          == Fields { slot: largest(slot_bits), generation: largest(generation_bits), owner }
      }
    }
  }
}

test "is_same agrees with ==" {
  var spans = List<Span>()
  for slot_bits in [0, 1, 2, 32] {
    for generation_bits in [0, 1, 2, 31] {
      for owner in [u64(0), 1] {
        spans.push(Layout { slot_bits, generation_bits, owner_bits: 1 }.span(owner))
      }
    }
  }

  expect spans.all(a => spans.all(b => a.is_same(b) == (a == b)))
}

test "a successor differs only by one more generation" (layout: Layout, bits: u64) {
  span = layout.span(layout.last_owner())
  word = span.first | (bits & (span.last - span.first))
  fields = fields_of(layout, word)
  if fields.generation == largest(layout.generation_bits) {
    expect span.successor(word) is none
  } else {
    next = try span.successor(word)
    expect fields_of(layout, next) == Fields { ..fields, generation: fields.generation + 1 }
  }
}

// The largest number that has this many bits, worked out without a shift.
fn largest(bits: Int) -> u64 {
  var number: u64 = 0
  for _ in 0..bits { number = number * 2 + 1 }
  number
}
