// The package as it was before it was tuned, for Ints: every handle is kept whole, a side table has
// a row for every slot, and replacements are a Map. tests/same_answers.tests compares the two.
// Trimming came later, and here it keeps a handle for each slot that it gives up.
import handles { Handle, Layout, MoveError }

pub type Key = Handle<Int>

// `handles` has the live ones, then the vacant ones up to `usable`, and then the retired ones.
pub type PlainStore {
  first: i128,
  slots: i128,
  words: i128,
  pub readonly objects: List<Int> = [],
  handles: List<Key> = [],
  positions: List<Size> = [],
  usable: Size = 0,
  // The next handle of each slot that was trimmed, from the highest down.
  given_up: List<Key> = [],
}

pub fn PlainStore.new(layout: Layout, owner: Int) -> PlainStore {
  words = i128(1) << (layout.slot_bits + layout.generation_bits)
  PlainStore { first: words * owner, slots: i128(1) << layout.slot_bits, words }
}

fn PlainStore.slot(self, handle: Key) -> i128 { i128(handle.word) % @slots }

fn PlainStore.position(self, handle: Key) -> Size? {
  if @slot(handle) >= @positions.size { return none }
  position = @positions[Int(@slot(handle))]
  if position < @objects.size and @handles[position] == handle { position } else { none }
}

fn PlainStore.exchange(edit self, a: Size, b: Size) {
  @handles.swap(a, b)
  for position in [a, b] { @positions[Int(@slot(@handles[position]))] = position }
}

pub fn PlainStore.live(self) -> [Key] { @handles[..@objects.size] }

pub fn PlainStore.retired_count(self) -> Size { @handles.size - @usable }

fn PlainStore.room(self) -> i128 { @slots - @objects.size - @retired_count() }

pub fn PlainStore.get(self, handle: Key) -> Int? { @objects[try @position(handle)] }

pub fn PlainStore.insert(edit self, object: Int) -> Key? {
  if @room() == 0 { return none }
  if @objects.size == @usable {
    end = @handles.size
    @handles.push(@given_up.pop() else Key.from_word(u64(@first + end)))
    @positions.push(end)
    @exchange(end, @usable)
    @usable += 1
  }

  @objects.push(object)
  @handles[@objects.size - 1]
}

pub fn PlainStore.remove(edit self, handle: Key) -> Int? {
  position = try @position(handle)
  last = @objects.size - 1
  @exchange(position, last)
  next = i128(handle.word) + @slots
  if next < @first + @words {
    @handles[last] = Key.from_word(u64(next))
  } else {
    @usable -= 1
    @exchange(last, @usable)
  }

  @objects.swap_remove(position)
}

pub fn PlainStore.trim(edit self) -> Int {
  had = @handles.size
  while @positions.last() is some(position) and @objects.size <= position < @usable {
    if 2 * (i128(@handles[position].word) - @first - @slot(@handles[position])) > @words { break }
    for later in position + 1..@handles.size { @exchange(later - 1, later) }
    @given_up.push(@handles.remove(@handles.size - 1))
    @positions.pop()
    @usable -= 1
  }

  if @given_up.map(handle => i128(handle.word) - @slot(handle)).max() is some(latest) {
    @given_up = @given_up.map(handle => Key.from_word(u64(latest + @slot(handle))))
  }

  had - @handles.size
}

pub fn PlainStore.move_to(edit self, edit target: PlainStore, handles: [Key]) -> Map<Key, Key>
    fails MoveError {
  var moved = Map<Key, Key>()
  for index, handle in handles {
    if @get(handle) is none { fail :no_such_object(index) }
    moved[handle] = handle
  }

  if target.room() < moved.size { fail :target_full }
  for old_handle, edit new_handle in moved {
    object = @remove(old_handle) else panic("it was found")
    new_handle = target.insert(object) else panic("there was room")
  }

  moved
}

pub type PlainTable { rows: List<(Key, Int)?> = [] }

pub fn PlainTable.new() -> PlainTable { PlainTable {} }

// This finds a value even if its object is gone.
fn PlainTable.row_value(self, store: PlainStore, handle: Key) -> Int? {
  if store.slot(handle) >= @rows.size { return none }
  (held, value) = try @rows[Int(store.slot(handle))]
  if held == handle { value } else { none }
}

pub fn PlainTable.get(self, store: PlainStore, handle: Key) -> Int? {
  if store.get(handle) is none { none } else { @row_value(store, handle) }
}

pub fn PlainTable.set(edit self, store: PlainStore, handle: Key, value: Int) -> Bool {
  if store.get(handle) is none { return false }
  slot = Int(store.slot(handle))
  @rows.grow_to(slot + 1, none)
  @rows[slot] = (handle, value)
  true
}

pub fn PlainTable.remove(edit self, store: PlainStore, handle: Key) -> Int? {
  value = try @get(store, handle)
  @rows[Int(store.slot(handle))] = none
  value
}

pub fn PlainTable.live(self, store: PlainStore) -> List<(Key, Int)> {
  @rows.filter_map(row => row).filter(((handle, _)) => store.get(handle) is not none)
}

pub fn PlainTable.sweep(edit self, store: PlainStore) {
  for edit row in @rows {
    if row is some((handle, _)) and store.get(handle) is none { row = none }
  }
}

pub fn PlainTable.move_to(
  edit self,
  store: PlainStore,
  edit target: PlainTable,
  target_store: PlainStore,
  moved: Map<Key, Key>,
) {
  for old_handle, new_handle in moved {
    value = @row_value(store, old_handle) else continue
    @rows[Int(store.slot(old_handle))] = none
    if target.get(target_store, new_handle) is none {
      _ = target.set(target_store, new_handle, value)
    }
  }
}
