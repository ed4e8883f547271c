// A list in which most indexes have no item, and cost half a byte each.

part proofs/sparse_list

const page_size = 64

// Where an index is in its page.
type Place = Int where 0 <= it < page_size

internal type SparseList<Item: Owned> { pages: List<Page<Item>>, internal readonly count: Size }
  claim @count == @pages.sum(page => page.items.size)

// `filled` has a bit for each of the page's indexes, and `items` has an item for each bit that's
// set, in the same order.
type Page<Item: Owned> { filled: u64, items: List<Item> }
  claim @items.size == @filled.count_ones()

internal fn SparseList.new() -> SparseList<Item> {
  claim result.extent() == 0

  SparseList { pages: [], count: 0 }
}

// The item that an index has, for claims. `get_finds_item` says that `get` agrees.
internal spec fn SparseList.at(self, index: Int) -> Item? {
  if 0 <= index < @pages.size * page_size {
    @pages[index / page_size].at(index % page_size)
  } else {
    none
  }
}

// The items, in the order of their indexes.
internal spec fn SparseList.items(self) -> [Item] { @items_below(@pages.size * page_size) }

internal spec fn SparseList.items_below(self, end: Int) -> [Item] {
  opaque

  if end <= 0 { return [] }
  if @at(end - 1) is some(item) { @items_below(end - 1) + [item] } else { @items_below(end - 1) }
}

// Every item's index is below this.
internal fn SparseList.extent(self) -> u64 { u64(@pages.size) * page_size }

internal inline fn SparseList.get(self, index: u64) -> edit Item? {
  edit page = try @pages.get(page_of(index))
  if not page.has(place_of(index)) { return none }
  page.items[page.rank(place_of(index))]
}

// Stores an item, in place of any that the index had.
internal fn SparseList.put(edit self, index: u64, take item: Item) {
  claim identical(@at(index), some(old item))
  claim every other: u64 {
    other == index or identical(@at(other), (old self).at(other))
  }

  while @pages.size <= page_of(index) {
    invariant @count == @pages.sum(page => page.items.size)
    invariant every other: u64 { identical(@at(other), (old self).at(other)) }

    @pages.push(Page { filled: 0, items: [] })
  }

  if @pages[page_of(index)].put(place_of(index), item) { @count += 1 }
}

internal fn SparseList.remove(edit self, index: u64) -> Item? {
  claim identical(result, (old self).at(index)) and @at(index) is none
  claim every other: u64 {
    other == index or identical(@at(other), (old self).at(other))
  }

  claim @extent() == (old self).extent()

  edit page = try @pages.get(page_of(index))
  if not page.has(place_of(index)) { return none }
  item = page.remove(place_of(index))
  @count -= 1
  item
}

// Visits the items in the order of their indexes.
internal inline fn SparseList.each<Item: Owned, E>(self, visit: fn(Item) fails E) fails E {
  spec var done = 0
  for number, page in @pages {
    invariant done == @items_below(number * page_size).size

    proof page_is_listed(self, number)

    // Each page's items are a block of their own, so the processor can't guess which is next.
    if @pages.get(number + 16) is some(later) { later.items.prefetch(0) }
    for rank, item in page.items {
      invariant done == @items_below(number * page_size).size + rank

      prove done < @items().size and identical(@items()[done], item)
      visit(item)
      spec done += 1
    }
  }
}

internal fn SparseList.retain(edit self, keep: fn(Item) -> Bool) {
  claim @extent() == (old self).extent()
  claim every index: u64 { identical(@at(index), kept((old self).at(index), keep)) }

  for number in 0..@pages.size {
    invariant @pages.size == old @pages.size
    invariant every index: u64 {
      identical(
        @at(index),
        if index < number * page_size {
          kept((old self).at(index), keep)
        } else {
          (old self).at(index)
        },
      )
    }

    var unvisited = @pages[number].filled
    while unvisited != 0 {
      invariant @pages.size == old @pages.size
      invariant every index: u64 {
        spec is_done = page_of(index) < number
          or (page_of(index) == number and not has_bit(unvisited, place_of(index)))
        identical(
          @at(index),
          if is_done { kept((old self).at(index), keep) } else { (old self).at(index) },
        )
      }

      proof lowest_bit_is_cleared(unvisited)
      index = u64(number * page_size + unvisited.trailing_zeros())
      unvisited &= unvisited - 1
      if @get(index) is some(item) and not keep(item) { _ = @remove(index) }
    }
  }
}

spec fn kept<Item: Owned>(item: Item?, keep: fn(Item) -> Bool) -> Item? {
  if item is some(held) and keep(held) { item } else { none }
}

// Hands over the items in the order of their indexes.
internal fn SparseList.drain(take self, receive: fn(take Item)) {
  spec list = self
  spec var done = 0
  for number, page in take @pages {
    invariant done == list.items_below(number * page_size).size

    proof page_is_listed(list, number)
    for item in take page.items {
      prove done < list.items().size and identical(list.items()[done], item)
      receive(item)
      spec done += 1
    }
  }
}

inline fn Page.has(self, place: Place) -> Bool {
  claim result == has_bit(@filled, place)

  @filled & bit_of(place) != 0
}

// The number of the page's items that come before this place.
inline fn Page.rank(self, place: Place) -> Size {
  claim result == ones_below(@filled, place)
  claim result + Int(has_bit(@filled, place)) <= @items.size by {
    ones_rise(@filled, place, page_size)
  }

  (@filled & (bit_of(place) - 1)).count_ones()
}

spec fn Page.at(self, place: Int) -> Item? {
  if has_bit(@filled, place) { @items.get(ones_below(@filled, place)) } else { none }
}

// Returns true if the place had no item.
inline fn Page.put(edit self, place: Place, take item: Item) -> Bool {
  claim @items.size == old @items.size + Int(result) and identical(@at(place), some(old item))
  claim every other in 0..page_size {
    other == place or identical(@at(other), (old self).at(other))
  }

  proof ranks_are_in_order(@filled, place)
  rank = @rank(place)
  if @has(place) {
    @items[rank] = item
    return false
  }

  proof one_more_bit(@filled, @filled | bit_of(place), place)
  @items.insert(rank, item)
  @filled |= bit_of(place)
  true
}

fn Page.remove(edit self, place: Place) -> Item {
  proved require has_bit(@filled, place)
  claim identical(some(result), (old self).at(place)) and @at(place) is none
  claim @items.size == old @items.size - 1
  claim every other in 0..page_size {
    other == place or identical(@at(other), (old self).at(other))
  }

  proof ranks_are_in_order(@filled, place)
  proof one_more_bit(@filled & ~bit_of(place), @filled, place)
  rank = @rank(place)
  @filled &= ~bit_of(place)
  @items.remove(rank)
}

inline fn page_of(index: u64) -> Int { Int(index / page_size) }

inline fn place_of(index: u64) -> Place { Int(index % page_size) }

inline fn bit_of(place: Place) -> u64 { u64(1) << place }
