fn list_at(indexes: [Int]) -> SparseList<Int> {
  var list = SparseList<Int>.new()
  for index in indexes { list.put(u64(index), index) }
  list
}

test "a list with an item in every thousand needs no search, in whichever order it's filled" {
  step = each(1, 37, 499)
  list = list_at(List.filled_by(500, n => n * step % 500 * 1000))
  expect list.numbers.far.is_empty() and list.count == 500
}

test "one distant item takes one page, and the others still need no search" {
  list = list_at([0, 100, 200, 1 << 62])
  expect list.numbers.near == 4 and list.pages.size == 5
}

// An index is `scale` times the first number, plus the second.
type Step = put(u8, u8) | remove(u8) | keep_even

test "a list agrees with a Map, however far apart its items are" (steps: List<Step>) {
  scale = each(u64(8), 200, 5000, (1 << 56) - 1)
  var list = SparseList<u64>.new(), model = Map<u64, u64>(), seen = List<u64>()
  for step in steps {
    match step {
      :put(high, low) => {
        index = scale * u64(high) + u64(low)
        list.put(index, index)
        model[index] = index
        seen.extend([index, index ^ 1, index ^ 64])
      }
      :remove(pick) => if seen.get(Int(pick) % max(seen.size, 1)) is some(index) {
        expect list.remove(index) == model.swap_remove(index)
      }
      :keep_even => {
        list.retain(item => item % 2 == 0)
        model.retain((_, item) => item % 2 == 0)
      }
    }

    var visited = List<u64>()
    list.each(item => visited.push(item))
    expect visited == model.values().sorted() and list.count == model.size
    expect seen.all(index => list.get(index) == model.get(index))
  }

  var drained = List<u64>()
  list.drain((take item) => drained.push(item))
  expect drained == model.values().sorted()
}
