// Loading takes memory in proportion to the save's bytes.
import handles { Handle, LoadError, Store, load }
import sim
import ./support/handwritten { Loaded, numbers, sealed, store_part, table_part, trimmed }

// The default layout, with one store made.
fn default_registry_part() -> List<u8> { concat([[24, 24, 16, 1], numbers([1])]) }

test "20,000 tables with a value each in a store's highest slot load in under 100 MB" {
  slots = 262_144
  words = List.filled_by(slots, at => u64(slots - 1 - at))
  store = concat([[1], numbers([0, 0, u64(slots), 1, 0]), numbers(words), numbers([1]), [7]])
  table = concat([[2], numbers([0, 1, 0, 1]), [12]])
  bytes = sealed(default_registry_part() + store + List.filled(20_000, table).flatten())
  expect bytes.size == 2_777_234

  expect sim.bytes_allocated(() => {
    var (_, loading) = load(bytes)
    loaded = loading.next_store(blob => blob[0])
    tables = List.filled_by(20_000, _ => loading.next_table(loaded, blob => blob[0]))
    expect tables.all(each => each.get(loaded, Handle.from_word(words[0])) == 12)
  }) < 100_000_000
}

// Evenly spaced slots, from a place in the store that's given in 256ths. They wrap around its end.
data SlotRun { start: u8, stride: u16, count: u8 }

test "wherever a table's values are, each part loads in memory in proportion to its own bytes" (
  first: SlotRun,
  second: SlotRun?,
  is_aged: Bool,
) {
  slot_count = each(1 << 9, 1 << 16)
  var slots = Set<Int>()
  for run in [first, second else first] {
    start = slot_count / 256 * run.start
    for step in 0..Int(run.count) { slots.add((start + step * run.stride) % slot_count) }
  }

  // The objects with values come first, in the order that they were drawn.
  positions = List.filled_by(slots.size, position => u64(position))
  for slot in 0..slot_count { slots.add(slot) }
  words = slots.map(slot => u64(slot + if is_aged { 1 << 44 } else { 0 }))
  store_bytes = store_part(0, 0, u64(positions.size), 0, words)
  table_bytes = table_part(0, positions)
  bytes = sealed(default_registry_part() + store_bytes + table_bytes)

  var (_, loading) = load(bytes)
  var stores = List<Store<Int>>(), count = 0
  expect sim.bytes_allocated(() => stores.push(loading.next_store(blob => blob.size)))
    <= 32 * store_bytes.size
  expect sim.bytes_allocated(() => {
    loading.next_table(stores[0], blob => blob.size).each(stores[0], (_, _) => { count += 1 })
  }) <= 160 * table_bytes.size

  expect count == positions.size
}

test "a store that says it has given up 2^62 slots takes no memory for them" {
  var refusal: LoadError? = none
  body = concat([[62, 2, 0, 0], trimmed(u64.max_value(), store_part(0, 0, 0, 0, []))])
  var loaded = try Loaded.from(body, edit refusal)
  expect loaded.stores[0].insert([]).word == 3 << 62
}
