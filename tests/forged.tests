// Saves that are written by hand from README.md, with a sound size and checksum.
import crc
import handles { Handle, LoadError, Registry, Save, SaveError, SideTable, Store, load }
import sim
import ./support/world { small }

type Blob = List<u8>

fn numbers(values: [u64]) -> List<u8> { values.flat_map(value => value.le_bytes()) }

fn sealed(body: [u8]) -> List<u8> {
  var bytes = concat(["HNDL", [1, 0, 0, 0], numbers([u64(body.size + 20)]), body])
  bytes.put_le32(crc.crc32(0, bytes))
  bytes
}

// The small layout, with two stores made.
fn registry_part() -> List<u8> { concat([[8, 8, 2, 1], numbers([2])]) }

// A store whose objects are empty.
fn store_part(owner: u64, moves: u64, live: u64, retired: u64, words: [u64]) -> List<u8> {
  sizes = List.filled(Int(live), u64(0))
  counts = numbers([owner, moves, u64(words.size), live, retired])
  concat([[1], counts, numbers(words), numbers(sizes)])
}

// The same store, with slots given up.
fn trimmed(highest: u64, store: [u8]) -> List<u8> { concat([[3], numbers([highest]), store[1..]]) }

// A table whose values are empty.
fn table_part(owner: u64, positions: [u64]) -> List<u8> {
  values = positions.flat_map(position => numbers([position, 0]))
  concat([[2], numbers([owner, u64(positions.size)]), values])
}

test "a save has the bytes that README.md describes" {
  var registry = Registry(small)
  _ = registry.new_store<Blob>()
  var store = registry.new_store<Blob>(), table = SideTable<Blob, Blob>.new(store)
  objects = [u8(7), 8, 9].map(byte => store.insert([byte]))
  _ = store.remove(objects[0])
  table.set(store, objects[1], [5, 6])

  var save = Save(registry)
  save.add_store(store, blob => blob)
  save.add_table(table, store, blob => blob)
  expect save.finish() == sealed(concat([
    registry_part(),
    [1],
    numbers([1, 0, 3, 2, 0, 65538, 65537, 65792]),
    numbers([1]),
    [9],
    numbers([1]),
    [8],
    [2],
    numbers([1, 1, 1, 2]),
    [5, 6],
  ]))
}

test "a trimmed store takes one more word, until all of its slots have come back" {
  var registry = Registry(small)
  _ = registry.new_store<Blob>()
  var store = registry.new_store<Blob>()
  objects = List.filled_by(4, _ => store.insert([]))
  for index in [3, 2, 0] { _ = store.remove(objects[index]) }
  expect store.trim() == 2

  var expected = trimmed(65795, store_part(1, 0, 1, 0, [65537, 65792]))
  if each(false, true) {
    for _ in 0..3 { _ = store.insert([]) }
    expected = store_part(1, 0, 4, 0, [65537, 65792, 65794, 65795])
  }

  var save = Save(registry)
  save.add_store(store, blob => blob)
  expect save.finish() == sealed(registry_part() + expected)
}

// Loads two stores and then a table for each, for as far as the save goes.
type Loaded { registry: Registry, stores: List<Store<Blob>>, tables: List<SideTable<Blob, Blob>> }

fn Loaded.from(body: [u8], edit refusal: LoadError?) -> Loaded? {
  bytes = sealed(body)
  var (registry, loading) = load(bytes) catch error {
    refusal = error
    return none
  }

  var loaded = Loaded { registry, stores: [], tables: [] }
  {
    for _ in 0..2 { loaded.stores.push(loading.next_store(blob => copy blob)) }
    for store in loaded.stores {
      loaded.tables.push(loading.next_table(store, blob => copy blob))
    }
  } catch error {
    refusal = error
  }

  loaded
}

fn refusal_of(parts: [List<u8>]) -> LoadError? {
  var refusal: LoadError? = none
  _ = Loaded.from(parts.flatten(), edit refusal)
  refusal
}

test "a registry that can't have been saved is refused" {
  expect refusal_of([registry_part()]) == :no_more_parts
  expect refusal_of([
    each(
      concat([[32, 32, 1, 0]]),
      concat([[8, 8, 2, 1], numbers([4])]),
      concat([[8, 8, 2, 2]]),
      concat([[8, 8, 2, 1]]),
    ),
  ]) == :malformed
}

test "a store that can't have been saved is refused" {
  sound = store_part(0, 0, 1, 1, [257, 65280])
  huge = u64(1) << 40
  expect refusal_of([registry_part(), sound]) == :no_more_parts
  expect refusal_of([
    registry_part(),
    each(
      sound + sound,
      store_part(2, 0, 0, 0, []),  // The registry would give this identity out again.
      store_part(0, 0, 2, 0, [0, 0]),
      store_part(0, 0, 2, 0, [256, 0]),  // A slot is there twice.
      store_part(0, 0, 1, 0, [1]),       // A slot is missing.
      store_part(0, 0, 1, 0, [65536]),   // The handle is another store's.
      store_part(0, 0, 0, 1, [256]),     // The slot is retired with generations left.
      store_part(0, 0, 1, 1, [65280]),   // It's both live and retired.
      store_part(0, 0, 0, 0, List.filled_by(257, slot => u64(slot))),
      store_part(0, 1 << 56, 0, 0, []),
      concat([[1], numbers([0, 0, huge, huge, 0])]),
      concat([[1], numbers([0, 0, 1, 1, 0, 0, huge])]),
      trimmed(257, sound),    // A slot is both kept and given up.
      trimmed(65538, sound),  // The slots would come back with another store's handles.
      concat([[3]]),
      concat([[4]]),
    ),
  ]) == :malformed
}

test "a trimmed store isn't taken for a table" {
  stores = registry_part() + store_part(0, 0, 0, 0, []) + store_part(1, 0, 0, 0, [])
  expect refusal_of([stores, trimmed(256, store_part(0, 0, 0, 0, []))]) == :wrong_kind
}

test "a store that says it has given up 2^62 slots takes no memory for them" {
  var refusal: LoadError? = none
  body = concat([[62, 2, 0, 0], trimmed(u64.max_value(), store_part(0, 0, 0, 0, []))])
  var loaded = try Loaded.from(body, edit refusal)
  expect loaded.stores[0].insert([]).word == 3 << 62
}

// Before a trim kept worn slots, it could give them up at any generation.
test "slots that an older save gave up when worn don't pass their age on in a later trim" {
  var refusal: LoadError? = none
  body = registry_part() + trimmed(200 * 256 + 2, store_part(0, 0, 0, 0, [256, 257]))
  var loaded = try Loaded.from(body, edit refusal)
  expect loaded.stores[0].trim() == 0
  expect List.filled_by(4, _ => loaded.stores[0].insert([]).word) == [256, 257, 200 * 256 + 2, 3]
}

test "a table that can't have been saved is refused" {
  stores = registry_part() + store_part(0, 0, 2, 0, [0, 1, 258]) + store_part(1, 0, 0, 0, [])
  expect refusal_of([stores, table_part(0, [0, 1]), table_part(1, [])]) is none
  expect refusal_of([
    stores,
    each(
      table_part(2, []),
      table_part(0, [2]),  // The slot's next object would have a value.
      table_part(0, [1, 1]),
      table_part(0, []) + table_part(1, [0]),
      concat([[2], numbers([0, 1 << 40])]),
    ),
  ]) == :malformed
}

// The default layout, with one store made.
fn default_registry_part() -> List<u8> { concat([[24, 24, 16, 1], numbers([1])]) }

test "20,000 tables with a value each in a store's highest slot load in under 100 MB" {
  slots = 262_144
  words = List.filled_by(slots, at => u64(slots - 1 - at))
  store = concat([[1], numbers([0, 0, u64(slots), 1, 0]), numbers(words), numbers([1]), [7]])
  table = concat([[2], numbers([0, 1, 0, 1]), [12]])
  bytes = sealed(default_registry_part() + store + List.filled(20_000, table).flatten())
  expect bytes.size == 2_777_234

  expect sim.bytes_allocated(() => {
    var (_, loading) = load(bytes)
    loaded = loading.next_store(blob => blob[0])
    tables = List.filled_by(20_000, _ => loading.next_table(loaded, blob => blob[0]))
    expect tables.all(each => each.get(loaded, Handle.from_word(words[0])) == 12)
  }) < 100_000_000
}

// Evenly spaced slots, from a place in the store that's given in 256ths. They wrap around its end.
data Run { start: u8, stride: u16, count: u8 }

test "wherever a table's values are, each part loads in memory in proportion to its own bytes" (
  first: Run,
  second: Run?,
  is_aged: Bool,
) {
  slot_count = each(1 << 9, 1 << 16)
  var slots = Set<Int>()
  for run in [first, second else first] {
    start = slot_count / 256 * run.start
    for step in 0..Int(run.count) { slots.add((start + step * run.stride) % slot_count) }
  }

  // The objects with values come first, in the order that they were drawn.
  positions = List.filled_by(slots.size, position => u64(position))
  for slot in 0..slot_count { slots.add(slot) }
  words = slots.map(slot => u64(slot + if is_aged { 1 << 44 } else { 0 }))
  store_bytes = store_part(0, 0, u64(positions.size), 0, words)
  table_bytes = table_part(0, positions)
  bytes = sealed(default_registry_part() + store_bytes + table_bytes)

  var (_, loading) = load(bytes)
  var stores = List<Store<Int>>(), count = 0
  expect sim.bytes_allocated(() => stores.push(loading.next_store(blob => blob.size)))
    <= 32 * store_bytes.size
  expect sim.bytes_allocated(() => {
    loading.next_table(stores[0], blob => blob.size).each(stores[0], (_, _) => { count += 1 })
  }) <= 160 * table_bytes.size

  expect count == positions.size
}

test "a store with the most moves that load can still move, and then says that it can't be saved" {
  var refusal: LoadError? = none
  body = registry_part() + store_part(0, 1 << 55, 1, 0, [0]) + store_part(1, 0, 0, 0, [])
  var loaded = try Loaded.from(body, edit refusal)
  expect Save(loaded.registry).add_store(loaded.stores[0], blob => blob) succeeds
  loaded.stores.edit_two(0, 1, (edit a, edit b) => { _ = a.move_all_to(edit b) })
  var save = Save(loaded.registry)
  expect save.add_store(loaded.stores[0], blob => blob) fails SaveError.too_many_moves
}

// Uses what was loaded, and expects it to keep the rules in NOTES.md.
fn Loaded.expect_rules(edit self, is_trimmed: Bool) {
  var seen = Set<Handle<Blob>>()
  for side, edit store in @stores {
    live = copy store.handles()
    for position, handle in live {
      expect not seen.has(handle) and store.get(handle) == store.objects()[position]
      seen.add(handle)
    }

    if live.first() is some(first) { _ = store.remove(first) }
    if is_trimmed { _ = store.trim() }
    for _ in 0..4 {
      if store.is_full() { break }
      handle = store.insert([])
      expect not seen.has(handle)
      expect @tables.get(side)?.get(store, handle) is none
      seen.add(handle)
    }

    expect live.first_items(1).all(first => not store.has(first))
  }

  if @tables.size == 2 and @stores[1].has_room_for(@stores[0].size()) {
    values = @stores[0].handles().map(handle => (handle, copy @tables[0].get(@stores[0], handle)))
    moved = @stores.edit_two(0, 1, (edit a, edit b) => a.move_all_to(edit b))
    @tables.edit_two(0, 1, (edit a, edit b) => a.move_to(edit b, @stores[1], moved))
    for (handle, value) in values {
      expect @tables[1].get(@stores[1], moved.updated(handle)) == value
    }
  }

  var next = @registry.new_store<Blob>() catch _ { return }
  expect not seen.has(next.insert([]))
}

// Live, vacant and retired slots, and values for some of the objects.
fn sample(is_trimmed: Bool) -> List<u8> {
  second = store_part(1, 0, 1, 0, [65793, 65792])
  concat([
    registry_part(),
    store_part(0, 3, 3, 1, [2, 256, 516, 259, 65281]),
    if is_trimmed { trimmed(66051, second) } else { second },
    table_part(0, [0, 2]),
    table_part(1, [0]),
  ])
}

fn expect_refusal_or_rules(body: [u8], is_trimmed: Bool) {
  var refusal: LoadError? = none
  var loaded = Loaded.from(body, edit refusal) else return
  loaded.expect_rules(is_trimmed)
}

test "whichever byte is forged, or wherever the parts are cut, what loads keeps the rules" {
  is_trimmed = each(false, true)
  whole = sample(is_trimmed)
  expect refusal_of([whole]) is none
  for at, sound in whole {
    expect_refusal_or_rules(whole[..at], is_trimmed)
    for byte in [0, 1, 2, 64, 128, 255, sound +% 1, sound -% 1] {
      var body = copy whole
      body[at] = byte
      expect_refusal_or_rules(body, is_trimmed)
    }
  }
}

type Forgery = byte(u16, u8) | number(u16, u64) | copied(u16, u16)

test "whatever is forged, what loads keeps the rules" (first: Forgery, second: Forgery?) {
  is_trimmed = each(false, true)
  var body = sample(is_trimmed)
  for forgery in [first, second else first] {
    match forgery {
      :byte(at, byte) => body[Int(at) % body.size] = byte
      :number(at, number) => body.store_le64(Int(at) % (body.size - 7), number)
      :copied(from, to) => {
        body.store_le64(Int(to) % (body.size - 7), body.load_le64(Int(from) % (body.size - 7)))
      }
    }
  }

  expect_refusal_or_rules(body, is_trimmed)
}
