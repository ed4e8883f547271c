// Lemmas about a sparse list, and about the bits of its pages.

part of sparse_list

internal proof fn get_finds_item<Item: Owned>(list: SparseList<Item>, index: u64) {
  claim identical(list.get(index), list.at(index))
}

// A page's items come next in the list, after those of the pages before it.
proof fn page_is_listed<Item: Owned>(list: SparseList<Item>, position: Int) {
  require 0 <= position < list.pages.size

  spec page = list.pages[position]
  spec earlier = list.items_before(position)
  spec so_far = list.items_before(position + 1)

  claim so_far.size == earlier.size + page.items.size and so_far.size <= list.items().size
  claim every rank, item in page.items { identical(list.items()[earlier.size + rank], item) }
  gap_has_no_items(list, position, list.numbers.at(position) * page_size)
  places_are_listed(list, position, page_size)
  lower_items_come_first(list, list.end_before(position + 1), list.extent())
}

proof fn gap_has_no_items<Item: Owned>(list: SparseList<Item>, position: Int, end: Int) {
  require 0 <= position < list.pages.size
  require list.end_before(position) <= end <= list.numbers.at(position) * page_size
  decreases end

  claim identical(list.items_below(end), list.items_before(position))

  if end > list.end_before(position) { gap_has_no_items(list, position, end - 1) }
}

proof fn places_are_listed<Item: Owned>(list: SparseList<Item>, position: Int, end: Int) {
  require 0 <= position < list.pages.size, 0 <= end <= page_size
  decreases end

  spec page = list.pages[position]
  spec start = list.numbers.at(position) * page_size

  claim ones_below(page.filled, end) <= page.items.size
  claim identical(
    list.items_below(start + end),
    list.items_below(start) + page.items[..ones_below(page.filled, end)],
  )
  if end > 0 {
    places_are_listed(list, position, end - 1)
    ones_step(page.filled, end - 1)
    ones_rise(page.filled, end - 1, page_size)
  }
}

proof fn lower_items_come_first<Item: Owned>(list: SparseList<Item>, lower: Int, higher: Int) {
  require lower <= higher
  decreases higher - lower

  claim list.items_below(lower).size <= list.items_below(higher).size
  claim identical(list.items_below(higher)[..list.items_below(lower).size], list.items_below(lower))

  if lower < higher { lower_items_come_first(list, lower, higher - 1) }
}

// The number of bits that are set below a place.
spec fn ones_below(bits: u64, place: Int) -> Int {
  opaque

  claim 0 <= result

  if place <= 0 { return 0 }
  if place >= page_size { bits.count_ones() } else { (bits & (bit_of(place) - 1)).count_ones() }
}

proof fn ones_step(bits: u64, place: Place) {
  claim ones_below(bits, place + 1) == ones_below(bits, place) + Int(has_bit(bits, place)) by {
    unfold ones_below(bits, place + 1)
  }
}

proof fn ones_rise(bits: u64, lower: Place, higher: Int) {
  require lower < higher <= page_size
  decreases higher

  claim ones_below(bits, lower) + Int(has_bit(bits, lower)) <= ones_below(bits, higher)

  ones_step(bits, higher - 1)
  if lower < higher - 1 { ones_rise(bits, lower, higher - 1) }
}

// The items of the places below this one come before its rank, and the others don't.
proof fn ranks_are_in_order(bits: u64, place: Place) {
  claim every lower in 0..place {
    ones_below(bits, lower) + Int(has_bit(bits, lower)) <= ones_below(bits, place)
  } by {
    ones_rise(bits, lower, place)
  }

  claim every higher in place + 1..page_size {
    ones_below(bits, place) + Int(has_bit(bits, place)) <= ones_below(bits, higher)
  }
}

// Setting a bit adds one to the rank of each place above it.
proof fn one_more_bit(fewer: u64, more: u64, place: Place) {
  require not has_bit(fewer, place), more == fewer | bit_of(place)

  claim more.count_ones() == fewer.count_ones() + 1
  claim every other in 0..page_size {
    has_bit(more, other) == (has_bit(fewer, other) or other == place)
  }

  claim every other in 0..page_size {
    ones_below(more, other) == ones_below(fewer, other) + Int(place < other)
  } by {
    one_more_below(fewer, more, place, other)
  }
}

proof fn one_more_below(fewer: u64, more: u64, place: Place, other: Place) {
  require not has_bit(fewer, place), more == fewer | bit_of(place)
  decreases other

  claim ones_below(more, other) == ones_below(fewer, other) + Int(place < other)

  if other > 0 {
    one_more_below(fewer, more, place, other - 1)
    ones_step(fewer, other - 1)
    ones_step(more, other - 1)
    prove has_bit(more, other - 1) == (has_bit(fewer, other - 1) or other - 1 == place)
  }
}

proof fn lowest_bit_is_cleared(bits: u64) {
  require bits != 0

  claim has_bit(bits, bits.trailing_zeros())
  claim every place in 0..page_size {
    has_bit(bits & (bits - 1), place) == (has_bit(bits, place) and place != bits.trailing_zeros())
  }
}
