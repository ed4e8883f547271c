// A table of one 64-bit link for each slot, which takes four bytes a slot for as long as it can.

// A link is the xor of an item of each list, and one of the lists has a single item, which every
// slot shares. At first that's `wide`, with the bits that all of a store's words have in common.
// Once a link differs from those above its low 32 bits, `wide` takes over and `narrow` is [0].
//
// Both sizes are powers of two, so `get` has no branch and no bounds check. That lets the compiler
// share one read between a store's lookup and a side table's.
internal type Links { narrow: NonEmpty<u32>, wide: NonEmpty<u64>, is_wide: Bool }

type NonEmpty<Item> = List<Item> where it.size > 0

internal fn Links.new(common_bits: u64) -> Links {
  Links { narrow: [0], wide: [common_bits], is_wide: false }
}

internal inline fn Links.size(self) -> Size {
  if @is_wide { @wide.size } else { @narrow.size }
}

// Returns the link at `word` modulo the size.
internal inline fn Links.get(self, word: u64) -> u64 {
  @wide[word & u64(@wide.size - 1)] ^ u64(@narrow[word & u64(@narrow.size - 1)])
}

internal inline fn Links.prefetch(self, word: u64) {
  index = Int(word & u64(@size() - 1))
  if @is_wide { @wide.prefetch(index) } else { @narrow.prefetch(index) }
}

internal inline fn Links.set(edit self, slot: u64, link: u64) {
  if not @is_wide {
    if u32.of(link ^ @wide[0]) is some(short) {
      @narrow[slot] = short
      return
    }

    @widen()
  }

  @wide[slot] = link
}

// The new slots' links have the common bits, or none.
internal fn Links.double(edit self) {
  if @is_wide { @wide = doubled(@wide, 0) } else { @narrow = doubled(@narrow, 0) }
}

fn Links.widen(edit self) {
  @wide = @narrow.map(short => @wide[0] ^ u64(short))
  @narrow = [0]
  @is_wide = true
}

// A new list of zeros takes no memory until it's written, which growing the old one would do.
inline fn doubled<Item: Plain>(items: [Item], zero: Item) -> List<Item> {
  var longer = List.filled(2 * items.size, zero)
  longer[..items.size].copy_from(items)
  longer
}
