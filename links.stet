// A table of one 64-bit link for each slot, which takes four bytes a slot for as long as it can.

import ./layout { is_mask }

// A link is the xor of an item of each list, and one of the lists has a single item, which every
// slot shares. At first that's `wide`, with the bits that all of a store's words have in common.
// Once a link differs from those above its low 32 bits, `wide` takes over and `narrow` is [0].
//
// Both sizes are powers of two, so `get` has no branch and no bounds check. That lets the compiler
// share one read between a store's lookup and a side table's.
internal type Links { narrow: NonEmpty<u32>, wide: NonEmpty<u64>, internal readonly is_wide: Bool }
  claim is_mask(@mask())
  claim if @is_wide { @narrow.size == 1 and @narrow[0] == 0 } else { @wide.size == 1 }

type NonEmpty<Item> = List<Item> where it.size > 0

internal fn Links.new(common_bits: u64) -> Links {
  Links { narrow: [0], wide: [common_bits], is_wide: false }
}

internal inline fn Links.size(self) -> Size {
  if @is_wide { @wide.size } else { @narrow.size }
}

internal inline fn Links.mask(self) -> u64 { u64(@size() - 1) }

// A slot's link, for claims.
internal spec fn Links.at(self, slot: Int) -> u64 {
  if slot < 0 or slot >= @size() { return 0 }
  if @is_wide { @wide[slot] } else { @wide[0] ^ u64(@narrow[slot]) }
}

// The link that `double` gives each new slot.
internal spec fn Links.spare(self) -> u64 {
  if @is_wide { 0 } else { @wide[0] }
}

// Returns the link at `word` modulo the size.
internal inline fn Links.get(self, word: u64) -> u64 {
  claim result == @at(Int(word & @mask()))

  @wide[word & u64(@wide.size - 1)] ^ u64(@narrow[word & u64(@narrow.size - 1)])
}

internal inline fn Links.prefetch(self, word: u64) {
  index = Int(word & @mask())
  if @is_wide { @wide.prefetch(index) } else { @narrow.prefetch(index) }
}

internal inline fn Links.set(edit self, slot: u64, link: u64) {
  claim @size() == (old self).size() and (@spare() == (old self).spare() or @spare() == 0)
  claim slot < @size() and @at(Int(slot)) == link
  claim every other in 0..@size() { other == slot or @at(other) == (old self).at(other) }

  if not @is_wide {
    if u32.of(link ^ @wide[0]) is some(short) {
      @narrow[slot] = short
      return
    }

    @widen()
  }

  @wide[slot] = link
}

internal fn Links.double(edit self) {
  claim @size() == 2 * (old self).size() and @spare() == (old self).spare()
  claim every slot in 0..@size() {
    @at(slot) == if slot < (old self).size() { (old self).at(slot) } else { @spare() }
  }

  if @is_wide { @wide = doubled(@wide, 0) } else { @narrow = doubled(@narrow, 0) }
}

fn Links.widen(edit self) {
  proved require not @is_wide

  @wide = @narrow.map(short => @wide[0] ^ u64(short))
  @narrow = [0]
  @is_wide = true
}

// A new list of zeros takes no memory until it's written, which growing the old one would do.
inline fn doubled<Item: Plain>(items: [Item], zero: Item) -> List<Item> {
  var longer = List.filled(2 * items.size, zero)
  longer[..items.size].copy_from(items)
  longer
}
