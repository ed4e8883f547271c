// What a save refuses. save_and_moves.tests has the tables that are refused for a move.
import handles { Layout, LoadError, Registry, Save, SaveError, SideTable, load }
import ./support/codecs { Unreadable, bytes_number, bytes_text, number_bytes, text_bytes }
import ./support/session { Bits, Session, StoreStep }
import ./support/world { World, ash, small }

test "a store is refused a second time, and that save goes no further" {
  var registry = Registry(small)
  a = registry.new_store<Text>()
  b = registry.new_store<Text>()
  var save = Save(registry)
  save.add_store(a, text_bytes)
  expect save.add_store(a, text_bytes) fails SaveError.store_added_twice
  expect save.add_store(b, text_bytes) fails SaveError.earlier_failure
  expect save.finish() fails :earlier_failure
}

test "a store with other widths is refused, even if only the owner's differs" {
  var registry = Registry(small)
  for _ in 0..2 { _ = registry.new_store<Text>() }
  var other = Registry(
    each(
      Layout { ..small, slot_bits: 9 },
      Layout { ..small, generation_bits: 7 },
      Layout { ..small, owner_bits: 3 },
    )
  )
  var save = Save(registry)
  expect save.add_store(other.new_store<Text>(), text_bytes) fails SaveError.other_widths
}

test "a store is refused unless the registry had given out its identity when the save began" {
  var registry = Registry(small), other = Registry(small)
  for _ in 0..2 {
    _ = registry.new_store<Text>()
    _ = other.new_store<Text>()
  }

  var save = Save(registry)
  third = if each(true, false) { other.new_store<Text>() } else { registry.new_store<Text>() }
  expect save.add_store(third, text_bytes) fails SaveError.unknown_identity
}

test "a table is refused before its store, and with another store" {
  world = World.with_ash()
  var early = Save(world.registry), mixed = world.save_stores()
  early.add_store(world.stores[1], text_bytes)
  expect world.add_table(edit early, 0) fails SaveError.store_not_added
  expect world.add_table(edit early, 1) fails SaveError.earlier_failure
  expect mixed.add_table(world.tables[0], world.stores[1], number_bytes) fails SaveError.wrong_store
}

test "a table's store with other widths hasn't been added, even if its identity has" {
  var save = World().save_stores()
  wider = World(2, Layout { ..small, owner_bits: 3 })
  expect wider.add_table(edit save, 0) fails SaveError.store_not_added
}

test "a table is refused if its store only has the identity and the counts of one that was added" {
  var world = World(), other = World()
  trees = List.filled_by(2, _ => (world.spawn(0, 12), other.spawn(0, 12)))
  _ = world.stores[0].remove(trees[0].0)
  _ = other.stores[0].remove(trees[1].1)
  var save = world.save_stores()
  expect other.add_table(edit save, 0) fails SaveError.store_changed
}

test "a table is refused if its store has gained or lost an object since it was added" {
  var world = World.with_ash()

  // The new object takes a new slot, a vacant one, or one whose last generation it is.
  for _ in 0..each(0, 1, 255) {
    fir = world.stores[0].insert("fir")
    _ = world.stores[0].remove(fir)
  }

  var save = world.save_stores()
  (gains, loses) = each((true, true), (true, false), (false, true))
  handle = if gains { world.stores[0].insert("elm") } else { ash }
  if loses { _ = world.stores[0].remove(handle) }
  expect world.add_table(edit save, 0) fails SaveError.store_changed
}

test "a trim between adding a store and its table isn't a change, and doesn't hide one" {
  var world = World.with_ash()

  // Slot 1 is the next to be used, and slot 2 is at a generation that it won't reach.
  elm = world.stores[0].insert("elm")
  for _ in 0..5 {
    fir = world.stores[0].insert("fir")
    _ = world.stores[0].remove(fir)
  }

  _ = world.stores[0].remove(elm)
  if each(false, true) { expect world.stores[0].trim() == 2 }

  var save = world.save_stores()
  has_changed = each(false, true)
  if has_changed {
    oak = world.stores[0].insert("oak")
    _ = world.stores[0].remove(oak)
  }

  _ = world.stores[0].trim()
  if has_changed {
    expect world.add_table(edit save, 0) fails SaveError.store_changed
  } else {
    world.add_table(edit save, 0)
    world.add_table(edit save, 1)
    loaded = World.load(save.finish())
    expect loaded.value(0, ash) == 12
  }
}

test "an edit, a removal of nothing and a refused move don't get a table refused" {
  var registry = Registry(small), a = registry.new_store<Int>(), b = registry.new_store<Int>()
  var table = SideTable<Int, Int>.new(a)
  one = a.insert(1)
  table.set(a, one, 12)
  stale = a.insert(0)
  _ = a.remove(stale)

  var save = Save(registry)
  save.add_store(a, number_bytes)
  a.retain((_, edit number) => {
    number = 2
    true
  })

  expect a.remove(stale) is none
  expect a.move_to(edit b, [one, stale]) fails :no_such_object(1)
  save.add_table(table, a, number_bytes)

  bytes = save.finish()
  var (_, loading) = load(bytes)
  loaded = loading.next_store(bytes_number)
  expect loaded.get(one) == 1 and loading.next_table(loaded, bytes_number).get(loaded, one) == 12
}

test "a table is refused just if its store has gained or lost an object since it was added" (
  slot_bits: Bits,
  generation_bits: Bits,
  before: List<StoreStep>,
  between: (StoreStep, StoreStep, StoreStep),
) {
  var session = Session(slot_bits, generation_bits)
  for step in before { _ = session.answer(:store(step)) }

  var save = Save(session.world.registry), has_changed = false
  save.add_store(session.world.stores[0], text_bytes)
  for step in [between.0, between.1, between.2, :trim(0)] {
    size = session.world.stores[0].size()
    has_changed = has_changed or (step is :churn(0) and not session.world.stores[0].is_full())
    _ = session.answer(:store(step))
    has_changed = has_changed or session.world.stores[0].size() != size
  }

  var refusal: SaveError? = none
  session.world.sweep(0)
  session.world.add_table(edit save, 0) catch error { refusal = error }
  expect refusal == if has_changed { some(SaveError.store_changed) } else { none }
}

test "a failure of the caller's code for objects is passed on, and ends the save or the loading" {
  var registry = Registry(small), a = registry.new_store<Text>()
  _ = a.insert("ash")
  var failed = Save(registry)
  expect failed.add_store(a, _ => fail Unreadable {}) fails Unreadable {}
  expect failed.finish() fails :earlier_failure

  var save = Save(registry)
  save.add_store(a, _ => [0xff])
  bytes = save.finish()
  var (_, loading) = load(bytes)
  expect loading.next_store(bytes_text) fails Unreadable {}
  expect loading.next_store(bytes_text) fails LoadError.earlier_failure
}

test "a failure of the caller's code for values is passed on, and what was loaded stays usable" {
  world = World.with_ash()
  var save = world.save_stores()
  expect save.add_table(
    world.tables[0],
    world.stores[0],
    _ => fail Unreadable {},
  ) fails Unreadable {}
  expect save.finish() fails :earlier_failure

  bytes = world.saved()
  var (_, loading) = load(bytes)
  a = loading.next_store(bytes_text)
  b = loading.next_store(bytes_text)
  expect loading.next_table(a, _ => bytes_number([])) fails Unreadable {}
  expect loading.next_table(b, bytes_number) fails LoadError.earlier_failure
  expect a.get(ash) == "ash"
}

test "refusals can be printed" {
  expect "{SaveError.store_added_twice}" == "the store is already in the save"
  expect "{LoadError.unknown_version(2)}"
    == "the save has version 2 of the format, which isn't known"
}
