// A list in which most indexes have no item, and cost half a byte each at most.

part proofs/sparse_list

import ./page_numbers { PageNumber, PageNumbers }

const page_size = 64

// Where an index is in its page.
type Place = Int where 0 <= it < page_size

// A page is found in one step if all those below it are there too, even the empty ones. The list
// only adds those once that makes no more than this many pages for each item.
const most_pages_per_item = 16

internal type SparseList<Item: Owned> {
  pages: List<Page<Item>>,
  numbers: PageNumbers,  // The number of each of `pages`.
  internal readonly count: Size,
}
  claim @count == @pages.sum(page => page.items.size) and @pages.size == @numbers.size()

// `filled` has a bit for each of the page's indexes, and `items` has an item for each bit that's
// set, in the same order.
type Page<Item: Owned> { filled: u64, items: List<Item> }
  claim @items.size == @filled.count_ones()

internal fn SparseList.new() -> SparseList<Item> {
  claim result.extent() == 0 and result.is_lean()

  SparseList { pages: [], numbers: PageNumbers(0), count: 0 }
}

// The item that an index has, for claims. `get_finds_item` says that `get` agrees.
internal spec fn SparseList.at(self, index: Int) -> Item? {
  if index < 0 or index >= @extent() { return none }
  @pages[try @numbers.find(index / page_size)].at(index % page_size)
}

// The items, in the order of their indexes.
internal spec fn SparseList.items(self) -> [Item] { @items_below(@extent()) }

internal spec fn SparseList.items_below(self, end: Int) -> [Item] {
  opaque

  if end <= 0 { return [] }
  if @at(end - 1) is some(item) { @items_below(end - 1) + [item] } else { @items_below(end - 1) }
}

// The items of the pages before this position.
spec fn SparseList.items_before(self, position: Int) -> [Item] {
  @items_below(@end_before(position))
}

// Where the page before this position ends.
spec fn SparseList.end_before(self, position: Int) -> Int {
  if 0 < position <= @pages.size { (@numbers.at(position - 1) + 1) * page_size } else { 0 }
}

// Whether its memory is in proportion to its items, wherever they are. A list is, until one is
// removed.
spec fn SparseList.is_lean(self) -> Bool {
  @numbers.far.size <= @count and @numbers.near <= most_pages_per_item * @count
}

// Every item's index is below this.
internal fn SparseList.extent(self) -> i128 { i128(@numbers.end()) * page_size }

internal inline fn SparseList.get(self, index: u64) -> edit Item? {
  edit page = @pages[try @numbers.find(page_of(index))]
  if not page.has(place_of(index)) { return none }
  page.items[page.rank(place_of(index))]
}

// Stores an item, in place of any that the index had.
internal fn SparseList.put(edit self, index: u64, take item: Item) {
  claim identical(@at(index), some(old item))
  claim every other: u64 {
    other == index or identical(@at(other), (old self).at(other))
  }

  claim if (old self).is_lean() { @is_lean() }

  position = @numbers.find(page_of(index)) else @add_page(page_of(index))
  if @pages[position].put(place_of(index), item) { @count += 1 }

  // A far page stays when its items are removed, so it counts for one.
  far_count = @numbers.far.size
  if far_count > 0 and @numbers.end() <= most_pages_per_item * max(@count, far_count) {
    @fill_gaps()
  }
}

// Adds an empty page, and returns its position.
fn SparseList.add_page(edit self, number: PageNumber) -> Int {
  proved require @numbers.find(number) is none
  claim @numbers.find(number) == result and @count == old @count
  claim every index: u64 { identical(@at(index), (old self).at(index)) }
  claim @numbers.near == old @numbers.near and @numbers.far.size == old @numbers.far.size + 1

  position = @numbers.add(number)
  @pages.insert(position, Page { filled: 0, items: [] })
  position
}

// Adds an empty page for each number that's missing below the highest.
fn SparseList.fill_gaps(edit self) {
  claim @numbers.near == old @numbers.end() and @numbers.far.is_empty() and @count == old @count
  claim every index: u64 { identical(@at(index), (old self).at(index)) }

  spec before = self
  far_pages = @pages.split_off(@numbers.near)
  @pages.reserve(@numbers.end() - @pages.size)
  for rank, page in take far_pages {
    invariant @pages.size * page_size == before.end_before(@numbers.near + rank)
    invariant before.is_spread_in(@pages, @numbers.near + rank)

    while @pages.size < @numbers.far[rank] { @pages.push(Page { filled: 0, items: [] }) }

    @pages.push(page)
  }

  @numbers = PageNumbers(@pages.size)
}

// Whether `pages` has the list's first `count`, each at its number, and only empty ones besides.
spec fn SparseList.is_spread_in(self, pages: [Page<Item>], count: Int) -> Bool {
  0 <= count <= @pages.size
    and pages.sum(page => page.items.size) == @pages[..count].sum(page => page.items.size)
    and every number, page in pages {
      if @numbers.find(number) is some(position) {
        identical(page, @pages[position])
      } else {
        page.filled == 0
      }
    }
}

internal fn SparseList.remove(edit self, index: u64) -> Item? {
  claim identical(result, (old self).at(index)) and @at(index) is none
  claim every other: u64 {
    other == index or identical(@at(other), (old self).at(other))
  }

  claim identical(@numbers, old @numbers)
  claim @extent() == (old self).extent()

  edit page = @pages[try @numbers.find(page_of(index))]
  if not page.has(place_of(index)) { return none }
  item = page.remove(place_of(index))
  @count -= 1
  item
}

// Visits the items in the order of their indexes.
internal inline fn SparseList.each<Item: Owned, E>(self, visit: fn(Item) fails E) fails E {
  spec var done = 0
  for position, page in @pages {
    invariant done == @items_before(position).size

    proof page_is_listed(self, position)

    // Each page's items are a block of their own, so the processor can't guess which is next.
    if @pages.get(position + 16) is some(later) { later.items.prefetch(0) }
    for rank, item in page.items {
      invariant done == @items_before(position).size + rank

      prove done < @items().size and identical(@items()[done], item)
      visit(item)
      spec done += 1
    }
  }
}

internal fn SparseList.retain(edit self, keep: fn(Item) -> Bool) {
  claim @extent() == (old self).extent()
  claim every index: u64 { identical(@at(index), kept((old self).at(index), keep)) }

  for position in 0..@pages.size {
    invariant identical(@numbers, old @numbers)
    invariant every index: u64 {
      identical(
        @at(index),
        if index < @end_before(position) {
          kept((old self).at(index), keep)
        } else {
          (old self).at(index)
        },
      )
    }

    number = @numbers.at(position)
    var unvisited = @pages[position].filled
    while unvisited != 0 {
      invariant identical(@numbers, old @numbers)
      invariant every index: u64 {
        spec is_done = page_of(index) < number
          or (page_of(index) == number and not has_bit(unvisited, place_of(index)))
        identical(
          @at(index),
          if is_done { kept((old self).at(index), keep) } else { (old self).at(index) },
        )
      }

      proof lowest_bit_is_cleared(unvisited)
      index = u64(number) * page_size + u64(unvisited.trailing_zeros())
      unvisited &= unvisited - 1
      if @get(index) is some(item) and not keep(item) { _ = @remove(index) }
    }
  }
}

spec fn kept<Item: Owned>(item: Item?, keep: fn(Item) -> Bool) -> Item? {
  if item is some(held) and keep(held) { item } else { none }
}

// Hands over the items in the order of their indexes.
internal fn SparseList.drain(take self, receive: fn(take Item)) {
  spec list = self
  spec var done = 0
  for position, page in take @pages {
    invariant done == list.items_before(position).size

    proof page_is_listed(list, position)
    for item in take page.items {
      prove done < list.items().size and identical(list.items()[done], item)
      receive(item)
      spec done += 1
    }
  }
}

inline fn Page.has(self, place: Place) -> Bool {
  claim result == has_bit(@filled, place)

  @filled & bit_of(place) != 0
}

// The number of the page's items that come before this place.
inline fn Page.rank(self, place: Place) -> Size {
  claim result == ones_below(@filled, place)
  claim result + Int(has_bit(@filled, place)) <= @items.size by {
    ones_rise(@filled, place, page_size)
  }

  (@filled & (bit_of(place) - 1)).count_ones()
}

spec fn Page.at(self, place: Int) -> Item? {
  if has_bit(@filled, place) { @items.get(ones_below(@filled, place)) } else { none }
}

// Returns true if the place had no item.
inline fn Page.put(edit self, place: Place, take item: Item) -> Bool {
  claim @items.size == old @items.size + Int(result) and identical(@at(place), some(old item))
  claim every other in 0..page_size {
    other == place or identical(@at(other), (old self).at(other))
  }

  proof ranks_are_in_order(@filled, place)
  rank = @rank(place)
  if @has(place) {
    @items[rank] = item
    return false
  }

  proof one_more_bit(@filled, @filled | bit_of(place), place)
  @items.insert(rank, item)
  @filled |= bit_of(place)
  true
}

fn Page.remove(edit self, place: Place) -> Item {
  proved require has_bit(@filled, place)
  claim identical(some(result), (old self).at(place)) and @at(place) is none
  claim @items.size == old @items.size - 1
  claim every other in 0..page_size {
    other == place or identical(@at(other), (old self).at(other))
  }

  proof ranks_are_in_order(@filled, place)
  proof one_more_bit(@filled & ~bit_of(place), @filled, place)
  rank = @rank(place)
  @filled &= ~bit_of(place)
  @items.remove(rank)
}

inline fn page_of(index: u64) -> PageNumber { Int(index / page_size) }

inline fn place_of(index: u64) -> Place { Int(index % page_size) }

inline fn bit_of(place: Place) -> u64 { u64(1) << place }
