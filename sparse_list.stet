// A list in which most indexes have no item, and cost half a byte each.

const page_size = 64

internal type SparseList<Item: Owned> { pages: List<Page<Item>>, internal readonly count: Size }

// `filled` has a bit for each of the page's indexes, and `items` has an item for each bit that's
// set, in the same order.
type Page<Item: Owned> { filled: u64, items: List<Item> }

internal fn SparseList.new() -> SparseList<Item> { SparseList { pages: [], count: 0 } }

// Every item's index is below this.
internal fn SparseList.extent(self) -> u64 { u64(@pages.size) * page_size }

internal inline fn SparseList.get(self, index: u64) -> edit Item? {
  edit page = try @pages.get(page_of(index))
  if not page.has(index) { return none }
  page.items[page.rank(index)]
}

// Stores an item, in place of any that the index had.
internal fn SparseList.put(edit self, index: u64, take item: Item) {
  while @pages.size <= page_of(index) { @pages.push(Page { filled: 0, items: [] }) }
  edit page = @pages[page_of(index)]
  rank = page.rank(index)
  if page.has(index) {
    page.items[rank] = item
  } else {
    page.items.insert(rank, item)
    page.filled |= bit_of(index)
    @count += 1
  }
}

internal fn SparseList.remove(edit self, index: u64) -> Item? {
  edit page = try @pages.get(page_of(index))
  if not page.has(index) { return none }
  item = page.remove(index)
  @count -= 1
  item
}

// Visits the items in the order of their indexes.
internal fn SparseList.each<Item: Owned, E>(self, visit: fn(Item) fails E) fails E {
  for number, page in @pages {
    // Each page's items are a block of their own, so the processor can't guess which is next.
    if @pages.get(number + 16) is some(later) { later.items.prefetch(0) }
    for item in page.items { visit(item) }
  }
}

internal fn SparseList.retain(edit self, keep: fn(Item) -> Bool) {
  for number in 0..@pages.size {
    var unvisited = @pages[number].filled
    while unvisited != 0 {
      index = u64(number * page_size + unvisited.trailing_zeros())
      unvisited &= unvisited - 1
      if @get(index) is some(item) and not keep(item) { _ = @remove(index) }
    }
  }
}

// Hands over the items in the order of their indexes.
internal fn SparseList.drain(take self, receive: fn(take Item)) {
  for page in take @pages {
    for item in take page.items { receive(item) }
  }
}

inline fn Page.has(self, index: u64) -> Bool { @filled & bit_of(index) != 0 }

// The number of the page's items that come before this index.
inline fn Page.rank(self, index: u64) -> Size { (@filled & (bit_of(index) - 1)).count_ones() }

fn Page.remove(edit self, index: u64) -> Item {
  @filled &= ~bit_of(index)
  @items.remove(@rank(index))
}

inline fn page_of(index: u64) -> Int { Int(index / page_size) }

inline fn bit_of(index: u64) -> u64 { u64(1) << (index % page_size) }
