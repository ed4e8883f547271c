// How a side table keeps its values: at most one for each slot, with the handle it was set for.

import ./layout { Handle, Span }
import ./sparse_list { SparseList }

// The slots from 0 up each have a row in `dense`, for as far as enough of them have had values. The
// rest are in `sparse`, which counts from where `dense` ends. So a full table is read in one step,
// and one with few values is small and quick to walk.
//
// Every handle that's passed in has to be one that the span's store has handed out.
internal type Rows<T, V: Owned> {
  internal readonly span: Span,
  dense: List<DenseRow<V>>,
  aged_generations: List<u64>,  // By slot. It's only as long as the aged rows need.
  sparse: SparseList<SparseRow<T, V>>,
}

// A row holds its handle's generation, unless that needs more than 16 bits.
type DenseRow<V: Owned> = empty | young(u16, V) | aged(V)
type SparseRow<T, V: Owned> { handle: Handle<T>, value: V }

// `dense` grows over the sparse rows once they fill one slot in this many.
const slots_per_dense_row = 8

internal fn Rows.new(span: Span) -> Rows<T, V> {
  Rows { span, dense: [], aged_generations: [], sparse: SparseList() }
}

// Finds the value that was set with this very handle, whether or not its object is still there.
internal inline fn Rows.get(self, handle: Handle<T>) -> edit V? {
  slot = @span.slot(handle.word)
  generation = @span.generation(handle.word)
  if slot >= u64(@dense.size) {
    edit row = try @sparse.get(slot - u64(@dense.size))
    if row.handle != handle { return none }
    return row.value
  }

  if edit @dense[slot] is :young(held, value) {
    if held != generation { return none }
    return value
  }

  if edit @dense[slot] is :aged(value) and @aged_generations[slot] == generation { return value }
  none
}

internal inline fn Rows.prefetch(self, handle: Handle<T>) {
  slot = @span.slot(handle.word)
  if slot < u64(@dense.size) { @dense.prefetch(Int(slot)) }
}

// Stores a value, and drops any that the handle's slot had.
internal inline fn Rows.put(edit self, handle: Handle<T>, take value: V) {
  slot = @span.slot(handle.word)
  if slot >= u64(@dense.size) {
    index = slot - u64(@dense.size)
    if max(index, @sparse.extent()) >= u64(@sparse.count + 1) * slots_per_dense_row {
      @sparse.put(index, SparseRow { handle, value })
      return
    }

    if @sparse.extent() > 0 { @make_dense() }
  }

  @put_dense(handle, value)
}

// Takes out the value that `get` would find.
internal inline fn Rows.remove(edit self, handle: Handle<T>) -> V? {
  slot = @span.slot(handle.word)
  if @get(handle) is none { return none }
  if slot >= u64(@dense.size) { return (try @sparse.remove(slot - u64(@dense.size))).value }
  match replace(edit @dense[slot], :empty) {
    :young(_, value) | :aged(value) => value
    :empty => none
  }
}

// Visits the rows in the order of their slots.
internal fn Rows.each<T, V: Owned, E>(self, visit: fn(Handle<T>, V) fails E) fails E {
  for slot, row in @dense {
    if row is :young(_, value) | :aged(value) { visit(@dense_handle(slot), value) }
  }

  @sparse.each(row => visit(row.handle, row.value))
}

internal fn Rows.retain(edit self, keep: fn(Handle<T>) -> Bool) {
  for slot in 0..@dense.size {
    if @dense[slot] is not :empty and not keep(@dense_handle(slot)) { @dense[slot] = :empty }
  }

  @sparse.retain(row => keep(row.handle))
}

// The row mustn't be empty.
inline fn Rows.dense_handle(self, slot: Size) -> Handle<T> {
  generation = if @dense[slot] is :young(held, _) { u64(held) } else { @aged_generations[slot] }
  Handle.from_word(@span.word(u64(slot), generation))
}

inline fn Rows.put_dense(edit self, handle: Handle<T>, take value: V) {
  slot = Int(@span.slot(handle.word))
  generation = @span.generation(handle.word)
  while @dense.size <= slot { @dense.push(:empty) }
  if u16.of(generation) is some(short) {
    @dense[slot] = :young(short, value)
  } else {
    @aged_generations.grow_to(slot + 1, 0)
    @aged_generations[slot] = generation
    @dense[slot] = :aged(value)
  }
}

fn Rows.make_dense(edit self) {
  replace(edit @sparse, SparseList()).drain((take row) => @put_dense(row.handle, row.value))
}
