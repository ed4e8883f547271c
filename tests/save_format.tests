// A save's exact bytes, and saves that earlier versions wrote.
import handles { LoadError, Registry, Save, SideTable }
import ./support/handwritten { Blob, Loaded, numbers, registry_part, sealed, store_part, trimmed }
import ./support/world { small }

test "a save has the bytes that README.md describes" {
  var registry = Registry(small)
  _ = registry.new_store<Blob>()
  var store = registry.new_store<Blob>(), table = SideTable<Blob, Blob>.new(store)
  objects = [u8(7), 8, 9].map(byte => store.insert([byte]))
  _ = store.remove(objects[0])
  table.set(store, objects[1], [5, 6])

  var save = Save(registry)
  save.add_store(store, blob => blob)
  save.add_table(table, store, blob => blob)
  expect save.finish() == sealed(concat([
    registry_part(),
    [1],
    numbers([1, 0, 3, 2, 0, 65538, 65537, 65792]),
    numbers([1]),
    [9],
    numbers([1]),
    [8],
    [2],
    numbers([1, 1, 1, 2]),
    [5, 6],
  ]))
}

test "a trimmed store takes one more word, until all of its slots have come back" {
  var registry = Registry(small)
  _ = registry.new_store<Blob>()
  var store = registry.new_store<Blob>()
  objects = List.filled_by(4, _ => store.insert([]))
  for index in [3, 2, 0] { _ = store.remove(objects[index]) }
  expect store.trim() == 2

  var expected = trimmed(65795, store_part(1, 0, 1, 0, [65537, 65792]))
  if each(false, true) {
    for _ in 0..3 { _ = store.insert([]) }
    expected = store_part(1, 0, 4, 0, [65537, 65792, 65794, 65795])
  }

  var save = Save(registry)
  save.add_store(store, blob => blob)
  expect save.finish() == sealed(registry_part() + expected)
}

// Before a trim kept worn slots, it could give them up at any generation.
test "slots that an older save gave up when worn don't pass their age on in a later trim" {
  var refusal: LoadError? = none
  body = registry_part() + trimmed(200 * 256 + 2, store_part(0, 0, 0, 0, [256, 257]))
  var loaded = try Loaded.from(body, edit refusal)
  expect loaded.stores[0].trim() == 0
  expect List.filled_by(4, _ => loaded.stores[0].insert([]).word) == [256, 257, 200 * 256 + 2, 3]
}

test "a trim gives up slots again once an older save's worn slots have all come back" {
  var refusal: LoadError? = none
  body = registry_part() + trimmed(51459, store_part(0, 0, 0, 0, []))
  var loaded = try Loaded.from(body, edit refusal)
  edit a = loaded.stores[0]
  for _ in 0..2 { _ = a.insert([]) }
  a.clear()
  expect a.trim() == 0
  expect List.filled_by(6, _ => a.insert([]).word) == [51712, 51713, 51458, 51459, 4, 5]
  a.clear()
  expect a.trim() == 2
}
