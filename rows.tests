import ./layout { Layout }

// Rows only take handles of their own span, and these are the slots that the default layout has.
type Slot = Int where 0 <= it < 1 << 24

fn rows_at(slots: [Slot]) -> Rows<Int, Int> {
  var rows = Rows<Int, Int>.new(Layout {}.span(0))
  for slot in slots { rows.put(Handle.from_word(u64(slot)), slot) }
  rows
}

test "a table with few values takes no row for the slots between them" {
  rows = rows_at(List.filled_by(100, n => n * 100))
  expect rows.dense.size == 1 and rows.sparse.count == 99
}

test "a table that fills up ends dense, in whichever order it's filled" {
  step = each(1, 37, 999)
  rows = rows_at(List.filled_by(1000, n => n * step % 1000))
  expect rows.dense.size == 1000 and rows.sparse.count == 0

  var values = List<Int>()
  rows.each((_, value) => values.push(value))
  expect values == List.filled_by(1000, n => n)
}
