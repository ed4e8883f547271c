// Bytes that no save wrote, but whose checksum is sound, are refused or keep every rule.
import handles { Handle, LoadError, Save, SaveError }
import ./support/handwritten {
  Blob, Loaded, numbers, registry_part, store_part, table_part, trimmed,
}

fn refusal_of(parts: [List<u8>]) -> LoadError? {
  var refusal: LoadError? = none
  _ = Loaded.from(parts.flatten(), edit refusal)
  refusal
}

test "a registry that can't have been saved is refused" {
  expect refusal_of([registry_part()]) == :no_more_parts
  expect refusal_of([
    each(
      concat([[32, 32, 1, 0]]),
      concat([[8, 8, 2, 1], numbers([4])]),
      concat([[8, 8, 2, 2]]),
      concat([[8, 8, 2, 1]]),
    ),
  ]) == :malformed
}

test "a store that can't have been saved is refused" {
  sound = store_part(0, 0, 1, 1, [257, 65280])
  huge = u64(1) << 40
  expect refusal_of([registry_part(), sound]) == :no_more_parts
  expect refusal_of([
    registry_part(),
    each(
      sound + sound,
      store_part(2, 0, 0, 0, []),  // The registry would give this identity out again.
      store_part(0, 0, 2, 0, [0, 0]),
      store_part(0, 0, 2, 0, [256, 0]),  // A slot is there twice.
      store_part(0, 0, 1, 0, [1]),       // A slot is missing.
      store_part(0, 0, 1, 0, [65536]),   // The handle is another store's.
      store_part(0, 0, 0, 1, [256]),     // The slot is retired with generations left.
      store_part(0, 0, 1, 1, [65280]),   // It's both live and retired.
      store_part(0, 0, 0, 0, List.filled_by(257, slot => u64(slot))),
      store_part(0, 1 << 56, 0, 0, []),
      concat([[1], numbers([0, 0, huge, huge, 0])]),
      concat([[1], numbers([0, 0, 1, 1, 0, 0, huge])]),
      trimmed(257, sound),    // A slot is both kept and given up.
      trimmed(65538, sound),  // The slots would come back with another store's handles.
      concat([[3]]),
      concat([[4]]),
    ),
  ]) == :malformed
}

test "a trimmed store isn't taken for a table" {
  stores = registry_part() + store_part(0, 0, 0, 0, []) + store_part(1, 0, 0, 0, [])
  expect refusal_of([stores, trimmed(256, store_part(0, 0, 0, 0, []))]) == :wrong_kind
}

test "a table that can't have been saved is refused" {
  stores = registry_part() + store_part(0, 0, 2, 0, [0, 1, 258]) + store_part(1, 0, 0, 0, [])
  expect refusal_of([stores, table_part(0, [0, 1]), table_part(1, [])]) is none
  expect refusal_of([
    stores,
    each(
      table_part(2, []),
      table_part(0, [2]),  // The slot's next object would have a value.
      table_part(0, [1, 1]),
      table_part(0, []) + table_part(1, [0]),
      concat([[2], numbers([0, 1 << 40])]),
    ),
  ]) == :malformed
}

test "a store with the most moves that load can still move, and then says that it can't be saved" {
  var refusal: LoadError? = none
  body = registry_part() + store_part(0, 1 << 55, 1, 0, [0]) + store_part(1, 0, 0, 0, [])
  var loaded = try Loaded.from(body, edit refusal)
  expect Save(loaded.registry).add_store(loaded.stores[0], blob => blob) succeeds
  loaded.stores.edit_two(0, 1, (edit a, edit b) => { _ = a.move_all_to(edit b) })
  var save = Save(loaded.registry)
  expect save.add_store(loaded.stores[0], blob => blob) fails SaveError.too_many_moves
}

// Uses what was loaded, and expects it to keep the rules in NOTES.md.
fn Loaded.expect_rules(edit self, is_trimmed: Bool) {
  var seen = Set<Handle<Blob>>()
  for side, edit store in @stores {
    live = copy store.handles()
    for position, handle in live {
      expect not seen.has(handle) and store.get(handle) == store.objects()[position]
      seen.add(handle)
    }

    if live.first() is some(first) { _ = store.remove(first) }
    if is_trimmed { _ = store.trim() }
    for _ in 0..4 {
      if store.is_full() { break }
      handle = store.insert([])
      expect not seen.has(handle)
      expect @tables.get(side)?.get(store, handle) is none
      seen.add(handle)
    }

    expect live.first_items(1).all(first => not store.has(first))
  }

  if @tables.size == 2 and @stores[1].has_room_for(@stores[0].size()) {
    values = @stores[0].handles().map(handle => (handle, copy @tables[0].get(@stores[0], handle)))
    moved = @stores.edit_two(0, 1, (edit a, edit b) => a.move_all_to(edit b))
    @tables.edit_two(0, 1, (edit a, edit b) => a.move_to(edit b, @stores[1], moved))
    for (handle, value) in values {
      expect @tables[1].get(@stores[1], moved.updated(handle)) == value
    }
  }

  var next = @registry.new_store<Blob>() catch _ { return }
  expect not seen.has(next.insert([]))
}

// Live, vacant and retired slots, and values for some of the objects.
fn sample(is_trimmed: Bool) -> List<u8> {
  second = store_part(1, 0, 1, 0, [65793, 65792])
  concat([
    registry_part(),
    store_part(0, 3, 3, 1, [2, 256, 516, 259, 65281]),
    if is_trimmed { trimmed(66051, second) } else { second },
    table_part(0, [0, 2]),
    table_part(1, [0]),
  ])
}

fn expect_refusal_or_rules(body: [u8], is_trimmed: Bool) {
  var refusal: LoadError? = none
  var loaded = Loaded.from(body, edit refusal) else return
  loaded.expect_rules(is_trimmed)
}

test "whichever byte is forged, or wherever the parts are cut, what loads keeps the rules" {
  is_trimmed = each(false, true)
  whole = sample(is_trimmed)
  expect refusal_of([whole]) is none
  for at, sound in whole {
    expect_refusal_or_rules(whole[..at], is_trimmed)
    for byte in [0, 1, 2, 64, 128, 255, sound +% 1, sound -% 1] {
      var body = copy whole
      body[at] = byte
      expect_refusal_or_rules(body, is_trimmed)
    }
  }
}

type Forgery = byte(u16, u8) | number(u16, u64) | copied(u16, u16)

test "whatever is forged, what loads keeps the rules" (first: Forgery, second: Forgery?) {
  is_trimmed = each(false, true)
  var body = sample(is_trimmed)
  for forgery in [first, second else first] {
    match forgery {
      :byte(at, byte) => body[Int(at) % body.size] = byte
      :number(at, number) => body.store_le64(Int(at) % (body.size - 7), number)
      :copied(from, to) => {
        body.store_le64(Int(to) % (body.size - 7), body.load_le64(Int(from) % (body.size - 7)))
      }
    }
  }

  expect_refusal_or_rules(body, is_trimmed)
}
