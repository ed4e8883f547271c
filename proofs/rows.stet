// Lemmas about a side table's rows.

part of rows

internal proof fn get_finds_value<T, V: Owned>(rows: Rows<T, V>, handle: Handle<T>) {
  require rows.span.has(handle.word)

  spec slot = rows.span.slot(handle.word)

  claim identical(rows.get(handle), rows.value_of(handle))
  word_is_rebuilt(rows.span, handle.word)

  // A sparse row has its handle whole, and a dense one's is rebuilt from its generation.
  if slot >= rows.dense.size {
    get_finds_item(rows.sparse, slot - u64(rows.dense.size))
  } else if rows.dense[slot] is :young(held, _) {
    fields_are_read_back(rows.span, slot, held)
  } else if rows.dense[slot] is :aged(_) {
    fields_are_read_back(rows.span, slot, rows.aged_generations[slot])
  }
}

internal proof fn row_is_in_its_slot<T, V: Owned>(rows: Rows<T, V>, slot: Int) {
  claim if rows.at(slot) is some(row) {
    rows.span.has(row.handle.word) and rows.span.slot(row.handle.word) == slot
  }

  // The type's claim covers a sparse row. A dense one's handle is rebuilt from its slot.
  if 0 <= slot < rows.dense.size {
    if rows.dense[slot] is :young(held, _) {
      fields_are_read_back(rows.span, u64(slot), held)
    } else if rows.dense[slot] is :aged(_) {
      fields_are_read_back(rows.span, u64(slot), rows.aged_generations[slot])
    }
  }
}

// `listed` has each slot's row once, and nothing else.
internal proof fn rows_are_listed<T, V: Owned>(rows: Rows<T, V>) {
  spec list = rows.listed()

  claim every position, row in list {
    spec slot = rows.span.slot(row.handle.word)
    rows.span.has(row.handle.word)
      and identical(rows.at(slot), some(row))
      and rows.position_of(slot) == position
  }

  claim every slot: u64 {
    if rows.at(slot) is some(row) { identical(list.get(rows.position_of(slot)), some(row)) }
  }

  lower_rows_are_listed(rows, rows.dense.size + rows.sparse.extent())
}

spec fn Rows.lists_rows_below(self, list: [Row<T, V>], end: Int) -> Bool {
  every position, row in list {
    spec slot = @span.slot(row.handle.word)
    slot < end
      and @span.has(row.handle.word)
      and identical(@at(slot), some(row))
      and @position_of(slot) == position
  }
    and every slot in 0..end {
      if @at(slot) is some(row) {
        @position_of(slot) < list.size and identical(list[@position_of(slot)], row)
      }
    }
}

proof fn lower_rows_are_listed<T, V: Owned>(rows: Rows<T, V>, end: Int) {
  decreases end

  claim rows.lists_rows_below(rows.rows_below(end), end)

  if end > 0 {
    lower_rows_are_listed(rows, end - 1)
    row_is_in_its_slot(rows, end - 1)
  }
}

proof fn sparse_rows_are_listed<T, V: Owned>(rows: Rows<T, V>) {
  claim identical(rows.listed(), rows.rows_below(rows.dense.size) + rows.sparse.items())
  claim rows.lists_rows_below(rows.listed(), rows.dense.size + rows.sparse.extent())

  sparse_rows_come_last(rows, rows.sparse.extent())
  rows_are_listed(rows)
}

proof fn sparse_rows_come_last<T, V: Owned>(rows: Rows<T, V>, end: Int) {
  require end >= 0
  decreases end

  claim identical(
    rows.rows_below(rows.dense.size + end),
    rows.rows_below(rows.dense.size) + rows.sparse.items_below(end),
  )

  if end > 0 { sparse_rows_come_last(rows, end - 1) }
}
