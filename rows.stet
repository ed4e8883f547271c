// How a side table keeps its values: at most one for each slot, with the handle it was set for.

part proofs/rows

import ./layout { Handle, Span, fields_are_read_back, word_is_rebuilt }
import ./sparse_list { SparseList, get_finds_item }

// The slots from 0 up each have a row in `dense`, for as far as enough of them have had values. The
// rest are in `sparse`, which counts from where `dense` ends. So a full table is read in one step,
// and one with few values is small and quick to walk.
//
// Every handle that's passed in has to be one that the span's store has handed out.
internal type Rows<T, V: Owned> {
  internal readonly span: Span,
  dense: List<DenseRow<V>>,
  aged_generations: List<u64>,  // By slot. It's only as long as the aged rows need.
  sparse: SparseList<Row<T, V>>,
}
  claim every slot, row in @dense {
    match row {
      :empty => true
      :young(held, _) => @span.has_fields(slot, held)
      :aged(_) => slot < @aged_generations.size and @span.has_fields(slot, @aged_generations[slot])
    }
  }
  claim every index: u64 {
    if @sparse.at(index) is some(row) {
      @span.has(row.handle.word) and @span.slot(row.handle.word) == @dense.size + index
    }
  }

// A row holds its handle's generation, unless that needs more than 16 bits.
type DenseRow<V: Owned> = empty | young(u16, V) | aged(V)
internal data Row<T, V: Owned> { handle: Handle<T>, value: V }

// `dense` grows over the sparse rows once they fill one slot in this many.
const slots_per_dense_row = 8

internal fn Rows.new(span: Span) -> Rows<T, V> {
  claim result.span == span and every slot: u64 { result.at(slot) is none }

  Rows { span, dense: [], aged_generations: [], sparse: SparseList() }
}

// A slot's row, however it's kept, for claims.
internal spec fn Rows.at(self, slot: Int) -> Row<T, V>? {
  opaque

  if slot < 0 { return none }
  if slot >= @dense.size { return @sparse.at(slot - @dense.size) }
  match @dense[slot] {
    :empty => none
    :young(held, value) => Row { handle: Handle.from_word(@span.word_with(slot, held)), value }
    :aged(value) => Row {
      handle: Handle.from_word(@span.word_with(slot, try @aged_generations.get(slot))),
      value,
    }
  }
}

// The value that was set with this very handle. `get_finds_value` says that `get` agrees.
internal spec fn Rows.value_of(self, handle: Handle<T>) -> V? {
  if @at(@span.slot(handle.word)) is some(row) and row.handle == handle { row.value } else { none }
}

// Finds the value that was set with this very handle, whether or not its object is still there.
internal inline fn Rows.get(self, handle: Handle<T>) -> edit V? {
  slot = @span.slot(handle.word)
  generation = @span.generation(handle.word)
  if slot >= u64(@dense.size) {
    edit row = try @sparse.get(slot - u64(@dense.size))
    if row.handle != handle { return none }
    return row.value
  }

  if edit @dense[slot] is :young(held, value) {
    if held != generation { return none }
    return value
  }

  if edit @dense[slot] is :aged(value) and @aged_generations[slot] == generation { return value }
  none
}

// The handle whose value `put` would drop.
internal inline fn Rows.holder_of_slot(self, handle: Handle<T>) -> Handle<T>? {
  claim result == @at(@span.slot(handle.word))?.handle
  claim if result is some(holder) {
    @span.has(holder.word) and @span.slot(holder.word) == @span.slot(handle.word)
  }

  slot = @span.slot(handle.word)
  proof row_is_in_its_slot(self, slot)
  if slot >= u64(@dense.size) {
    proof get_finds_item(@sparse, slot - u64(@dense.size))
    return @sparse.get(slot - u64(@dense.size))?.handle
  }

  if @dense[slot] is :empty { none } else { @dense_handle(Int(slot)) }
}

internal inline fn Rows.prefetch(self, handle: Handle<T>) {
  slot = @span.slot(handle.word)
  if slot < u64(@dense.size) { @dense.prefetch(Int(slot)) }
}

// Stores a value, and drops any that the handle's slot had.
internal inline fn Rows.put(edit self, handle: Handle<T>, take value: V) {
  proved require @span.has(handle.word)
  claim @is_after_put(old self, Row { handle, value: old value })

  slot = @span.slot(handle.word)
  if slot >= u64(@dense.size) {
    index = slot - u64(@dense.size)
    if max(i128(index), @sparse.extent()) >= (@sparse.count + 1) * slots_per_dense_row {
      @sparse.put(index, Row { handle, value })
      return
    }

    if @sparse.extent() > 0 { @make_dense() }
  }

  @put_dense(handle, value)
}

// Takes out the value that `get` would find.
internal inline fn Rows.remove(edit self, handle: Handle<T>) -> V? {
  proved require @span.has(handle.word)
  claim identical(result, (old self).value_of(handle)) and @span == old @span
  claim every slot: u64 {
    identical(
      @at(slot),
      if result is not none and slot == @span.slot(handle.word) {
        none
      } else {
        (old self).at(slot)
      },
    )
  }

  proof get_finds_value(self, handle)
  slot = @span.slot(handle.word)
  if @get(handle) is none { return none }
  if slot >= u64(@dense.size) { return (try @sparse.remove(slot - u64(@dense.size))).value }
  match replace(edit @dense[slot], :empty) {
    :young(_, value) | :aged(value) => value
    :empty => none
  }
}

// Visits the rows in the order of their slots.
internal inline fn Rows.each<T, V: Owned, E>(self, visit: fn(Handle<T>, V) fails E) fails E {
  spec var done = 0
  for slot, row in @dense {
    invariant done == @position_of(slot)

    if row is :young(_, value) | :aged(value) {
      handle = @dense_handle(slot)
      prove @is_listed_at(done, handle, value) by { rows_are_listed(self) }
      visit(handle, value)
      spec done += 1
    }
  }

  spec var sparse_done = 0
  @sparse.each(row => {
    invariant done == @position_of(@dense.size) + sparse_done

    prove sparse_done < @sparse.items().size and identical(@sparse.items()[sparse_done], row)
    prove @is_listed_at(done, row.handle, row.value) by { sparse_rows_are_listed(self) }
    visit(row.handle, row.value)
    spec sparse_done += 1
    spec done += 1
  })

  prove sparse_done == @sparse.items().size
  prove done == @listed().size by { sparse_rows_are_listed(self) }
}

internal fn Rows.retain(edit self, keep: fn(Handle<T>) -> Bool) {
  claim @span == old @span
  claim every slot: u64 { identical(@at(slot), kept((old self).at(slot), keep)) }

  for slot in 0..@dense.size {
    invariant @dense.size == old @dense.size
    invariant every at, row in @dense {
      identical(
        row,
        if at < slot and kept((old self).at(at), keep) is none { :empty } else { old @dense[at] },
      )
    }

    if @dense[slot] is not :empty and not keep(@dense_handle(slot)) { @dense[slot] = :empty }
  }

  @sparse.retain(row => keep(row.handle))
}

inline fn Rows.dense_handle(self, slot: Size) -> Handle<T> {
  proved require slot < @dense.size and @dense[slot] is not :empty
  claim @at(slot) is some(row) and row.handle == result

  generation = if @dense[slot] is :young(held, _) { u64(held) } else { @aged_generations[slot] }
  Handle.from_word(@span.word(u64(slot), generation))
}

inline fn Rows.put_dense(edit self, handle: Handle<T>, take value: V) {
  proved require @span.has(handle.word)
  proved require @span.slot(handle.word) < @dense.size or @sparse.extent() == 0
  claim @is_after_put(old self, Row { handle, value: old value })
  claim @sparse.extent() == old @sparse.extent()

  proof word_is_rebuilt(@span, handle.word)
  slot = Int(@span.slot(handle.word))
  generation = @span.generation(handle.word)
  while @dense.size <= slot {
    invariant @dense.size >= old @dense.size
      and (@dense.size == old @dense.size or @sparse.extent() == 0)
    invariant every at, row in @dense {
      if at < old @dense.size { identical(row, old @dense[at]) } else { row is :empty }
    }

    @dense.push(:empty)
  }

  if u16.of(generation) is some(short) {
    @dense[slot] = :young(short, value)
  } else {
    @aged_generations.grow_to(slot + 1, 0)
    @aged_generations[slot] = generation
    @dense[slot] = :aged(value)
  }
}

fn Rows.make_dense(edit self) {
  claim @sparse.extent() == 0 and @span == old @span
  claim every slot: u64 { identical(@at(slot), (old self).at(slot)) }

  spec before = self
  spec start = @position_of(@dense.size)
  spec var done = 0
  proof sparse_rows_are_listed(self)
  proof rows_are_listed(self)
  replace(edit @sparse, SparseList()).drain((take row) => {
    invariant every slot: u64 {
      identical(
        @at(slot),
        if before.position_of(slot) < start + done { before.at(slot) } else { none },
      )
    }

    prove done < before.sparse.items().size and identical(before.sparse.items()[done], row)
    @put_drained(row)
    spec done += 1
  })
}

// This tests what `put_dense` needs, since `drain` is proved without knowing what its rows hold.
inline fn Rows.put_drained(edit self, take row: Row<T, V>) {
  require @span.has(row.handle.word), @sparse.extent() == 0

  @put_dense(row.handle, row.value)
}

// Whether this is an earlier state with one row put in its slot.
internal spec fn Rows.is_after_put(self, earlier: Rows<T, V>, row: Row<T, V>) -> Bool {
  @span == earlier.span and every slot: u64 {
    identical(
      @at(slot),
      if slot == @span.slot(row.handle.word) { some(row) } else { earlier.at(slot) },
    )
  }
}

// The rows, in the order of their slots.
internal spec fn Rows.listed(self) -> [Row<T, V>] {
  opaque

  @rows_below(@dense.size + @sparse.extent())
}

spec fn Rows.rows_below(self, end: Int) -> [Row<T, V>] {
  opaque

  if end <= 0 { return [] }
  if @at(end - 1) is some(row) { @rows_below(end - 1) + [row] } else { @rows_below(end - 1) }
}

// Where a slot's row is in `listed`, if it has one.
internal spec fn Rows.position_of(self, slot: Int) -> Int { @rows_below(slot).size }

internal spec fn Rows.is_listed_at(self, position: Int, handle: Handle<T>, value: V) -> Bool {
  opaque

  @listed().get(position) is some(row) and row.handle == handle and identical(row.value, value)
}

spec fn kept<T, V: Owned>(row: Row<T, V>?, keep: fn(Handle<T>) -> Bool) -> Row<T, V>? {
  if row is some(held) and keep(held.handle) { row } else { none }
}
