import handles {
  FollowedTooLate, Handle, Layout, LoadError, Registry, Replacements, Save, SaveError, SideTable,
  Store, UnknownMove, load,
}
import ./support/codecs { Unreadable, bytes_number, bytes_text, number_bytes, text_bytes }
import ./support/world { small }

type Table = SideTable<Text, Int>

// Two stores, with a table each.
type World { registry: Registry, a: Store<Text>, b: Store<Text>, a_table: Table, b_table: Table }

const ash = Handle<Text>.from_word(0)

// A has an ash, whose value is 12.
fn World.new() -> World {
  var registry = Registry(small), a = registry.new_store<Text>(), b = registry.new_store<Text>()
  var a_table = Table.new(a), b_table = Table.new(b)
  expect a.insert("ash") == ash
  a_table.set(a, ash, 12)
  World { registry, a, b, a_table, b_table }
}

fn World.save_stores(self) -> Save {
  var save = Save(@registry)
  save.add_store(@a, text_bytes)
  save.add_store(@b, text_bytes)
  save
}

fn World.saved(self) -> List<u8> {
  var save = @save_stores()
  save.add_table(@a_table, @a, number_bytes)
  save.add_table(@b_table, @b, number_bytes)
  save.finish()
}

fn World.load(bytes: [u8]) -> World {
  var (registry, loading) = load(bytes)
  a = loading.next_store(bytes_text)
  b = loading.next_store(bytes_text)
  a_table = loading.next_table(a, bytes_number)
  b_table = loading.next_table(b, bytes_number)
  World { registry, a, b, a_table, b_table }
}

fn World.follow(edit self, moved: Replacements<Text>) { @a_table.move_to(edit @b_table, @b, moved) }

data Reference { to: Handle<Text> }

test "references, objects and values of any types come back, but no value of a removed object" {
  var registry = Registry(small)
  var a = registry.new_store<Text>(), b = registry.new_store<Reference>()
  var numbers = Table.new(a), texts = SideTable<Text, Text>.new(a)
  _ = a.insert("ash")
  oak = a.insert("oak")
  numbers.set(a, ash, 12)
  numbers.set(a, oak, 5)
  texts.set(a, oak, "old")
  references = [ash, oak].map(to => b.insert(Reference { to }))
  _ = a.remove(ash)
  elm = a.insert("elm")

  var save = Save(registry), encoded = List<Int>()
  save.add_store(a, text_bytes)
  save.add_table(numbers, a, number => {
    encoded.push(number)
    number_bytes(number)
  })

  save.add_table(texts, a, text_bytes)
  save.add_store(b, reference => number_bytes(Int(reference.to.word)))
  expect encoded == [5]

  saved = save.finish()
  var (_, loading) = load(saved)
  trees = loading.next_store(bytes_text)
  heights = loading.next_table(trees, bytes_number)
  notes = loading.next_table(trees, bytes_text)
  labels = loading.next_store(bytes => Reference { to: Handle.from_word(u64(bytes_number(bytes))) })

  to_ash = (try labels.get(references[0])).to
  to_oak = (try labels.get(references[1])).to
  expect trees.get(to_ash) is none and trees.get(to_oak) == "oak" and trees.get(elm) == "elm"
  expect heights.get(trees, to_oak) == 5 and notes.get(trees, to_oak) == "old"
  for handle in [to_ash, elm] {
    expect heights.get(trees, handle) is none and notes.get(trees, handle) is none
  }
}

test "a table is saved once it has followed its moves, and when loaded refuses just those" {
  var world = World()
  moved = world.a.move_to(edit world.b, [ash])
  var save = world.save_stores()
  save.add_table(world.b_table, world.b, number_bytes)
  expect save.add_table(world.a_table, world.a, number_bytes) fails SaveError.move_not_followed
  expect save.finish() fails :earlier_failure

  world.follow(moved)
  var loaded = World.load(world.saved())
  expect loaded.b_table.get(loaded.b, moved.updated(ash)) == 12
  expect loaded.follow(moved) fails FollowedTooLate {}
  expect world.follow(moved) succeeds

  back = loaded.b.move_to(edit loaded.a, [moved.updated(ash)])
  loaded.b_table.move_to(edit loaded.a_table, loaded.a, back)
  expect loaded.a_table.get(loaded.a, back.updated(moved.updated(ash))) == 12
}

test "a loaded table's refusal speaks of loading, as well as of a set or a sweep" {
  var world = World()
  moved = world.a.move_to(edit world.b, [ash])
  world.follow(moved)
  var loaded = World.load(world.saved()), message = ""
  loaded.follow(moved) catch error { message = "{error}" }
  expect message.contains("loaded") and message.contains("a set or a sweep")
}

test "after going back to a save, a newer move is refused and the values stay" {
  var world = World()
  bytes = world.saved()
  newer = world.a.move_to(edit world.b, [ash])
  var loaded = World.load(bytes), message = ""
  expect loaded.follow(newer) fails UnknownMove {}
  loaded.follow(newer) catch error { message = "{error}" }
  expect loaded.a_table.get(loaded.a, ash) == 12 and loaded.saved() == bytes
  expect message.contains("never handed out")

  // The loaded store's own move has the same number, and mustn't count as followed.
  moved = loaded.a.move_to(edit loaded.b, [ash])
  expect loaded.saved() fails SaveError.move_not_followed
  loaded.follow(moved)
  expect loaded.b_table.get(loaded.b, moved.updated(ash)) == 12
}

test "a newer move that took nothing doesn't stand in for the loaded store's own" {
  var world = World()
  bytes = world.saved()
  newer = world.a.move_to(edit world.b, [])
  var loaded = World.load(bytes)
  loaded.follow(newer)
  moved = loaded.a.move_to(edit loaded.b, [ash])
  expect loaded.saved() fails SaveError.move_not_followed

  loaded.follow(moved)
  again = World.load(loaded.saved())
  expect again.b_table.get(again.b, moved.updated(ash)) == 12
}

test "a move can be followed after its object has been removed, and its slot given up" {
  var world = World()
  moved = world.a.move_to(edit world.b, [ash])
  _ = world.b.remove(moved.updated(ash))
  expect world.b.trim() == 1
  world.follow(moved)
  elm = world.b.insert("elm")
  expect elm.word == 65792 and world.b_table.get(world.b, elm) is none
}

test "a move that took nothing keeps a table out, until it's followed or can't be" {
  var world = World()
  if each(true, false) { world.a_table = Table.new(world.a) }
  moves = List.filled_by(2, _ => world.a.move_to(edit world.b, []))
  world.follow(moves[1])
  expect world.saved() fails SaveError.move_not_followed

  match each(0..3) {
    0 => world.follow(moves[0])
    1 => world.a_table.sweep(world.a)
    else => world.a_table.set(world.a, ash, 12)
  }

  var loaded = World.load(world.saved())
  for moved in moves { expect loaded.follow(moved) fails FollowedTooLate {} }
}

test "a table that's made after loading is saved, though its store once made a move" {
  var world = World()
  moved = world.a.move_to(edit world.b, [ash])
  world.follow(moved)
  var loaded = World.load(world.saved())
  loaded.a_table = Table.new(loaded.a)

  again = World.load(loaded.saved())
  again.a_table.each(again.a, (_, _) => panic("the table is empty"))
}

test "a new table is saved after a value has come for an object that's in its store" {
  var registry = Registry(small), a = registry.new_store<Text>(), b = registry.new_store<Text>()
  expect a.insert("ash") == ash
  _ = b.move_to(edit a, [b.insert("elm")])
  var a_table = Table.new(a), b_table = Table.new(b)
  var world = World { registry, a, b, a_table, b_table }

  world.a_table.set(world.a, ash, 12)
  moved = world.a.move_to(edit world.b, [ash])
  world.follow(moved)
  loaded = World.load(world.saved())
  expect loaded.b_table.get(loaded.b, moved.updated(ash)) == 12
}

test "a new table needn't follow older moves once the value that was waiting has moved on" {
  var world = World()
  _ = world.b.move_to(edit world.a, [])
  there = world.a.move_to(edit world.b, [ash])
  back = world.b.move_to(edit world.a, [there.updated(ash)])
  world.b_table = Table.new(world.b)
  world.follow(there)
  expect world.saved() fails SaveError.move_not_followed
  if each(true, false) {
    world.b_table.move_to(edit world.a_table, world.a, back)
  } else {
    world.b_table.sweep(world.b)
  }

  expect world.saved() succeeds
}

test "a new table is saved after a removed object's value has given its row to another's" {
  var world = World()
  _ = world.b.move_to(edit world.a, [])
  world.b_table = Table.new(world.b)
  for height in 0..2 {
    world.b.clear()
    elm = world.a.insert("elm")
    world.a_table.set(world.a, elm, height)
    moved = world.a.move_to(edit world.b, [elm])
    world.follow(moved)
  }

  loaded = World.load(world.saved())
  expect loaded.b_table.get(loaded.b, loaded.b.handles()[0]) == 1
}

test "a new table isn't saved while it has a value that's waiting to follow an older move" {
  var world = World(), c = world.registry.new_store<Text>(), c_table = Table.new(c), message = ""
  first = world.a.move_to(edit world.b, [ash])
  second = world.b.move_to(edit c, [first.updated(ash)])
  world.b_table = Table.new(world.b)
  world.follow(first)
  expect world.saved() fails SaveError.move_not_followed
  _ = world.saved() catch error { message = "{error}" }
  expect message.contains("sweep")

  world.b_table.move_to(edit c_table, c, second)
  var save = world.save_stores()
  save.add_store(c, text_bytes)
  save.add_table(world.a_table, world.a, number_bytes)
  save.add_table(world.b_table, world.b, number_bytes)
  save.add_table(c_table, c, number_bytes)
  bytes = save.finish()
  var (_, loading) = load(bytes)
  stores = List.filled_by(3, _ => loading.next_store(bytes_text))
  tables = stores.map(store => loading.next_table(store, bytes_number))
  expect tables[2].get(stores[2], second.updated(first.updated(ash))) == 12
}

test "a loaded table refuses an empty move that came between adding its store and adding it" {
  var world = World(), save = world.save_stores()
  moved = world.a.move_to(edit world.b, [])
  world.follow(moved)
  save.add_table(world.a_table, world.a, number_bytes)
  save.add_table(world.b_table, world.b, number_bytes)
  var loaded = World.load(save.finish())
  expect loaded.follow(moved) fails FollowedTooLate {}
}

test "a table that's loaded after its store has changed acts as if it had been there" {
  bytes = World().saved()
  var (_, loading) = load(bytes)
  var a = loading.next_store(bytes_text), b = loading.next_store(bytes_text)
  moved = a.move_to(edit b, [ash])
  elm = a.insert("elm")
  expect small.fields(elm).slot == small.fields(ash).slot

  var a_table = loading.next_table(a, bytes_number), b_table = loading.next_table(b, bytes_number)
  a_table.move_to(edit b_table, b, moved)
  expect b_table.get(b, moved.updated(ash)) == 12 and a_table.get(a, elm) is none
}

test "a table can be loaded after its store has given up the slots of its values" {
  bytes = World().saved()
  var (_, loading) = load(bytes)
  var a = loading.next_store(bytes_text), b = loading.next_store(bytes_text)
  moved = a.move_to(edit b, [ash])
  expect a.trim() == 1

  var a_table = loading.next_table(a, bytes_number), b_table = loading.next_table(b, bytes_number)
  elm = a.insert("elm")
  expect a_table.get(a, elm) is none
  a_table.move_to(edit b_table, b, moved)
  expect b_table.get(b, moved.updated(ash)) == 12
}

test "a table is refused before its store, and with another store" {
  world = World()
  var early = Save(world.registry), mixed = world.save_stores()
  early.add_store(world.b, text_bytes)
  expect early.add_table(world.a_table, world.a, number_bytes) fails SaveError.store_not_added
  expect early.add_table(world.b_table, world.b, number_bytes) fails SaveError.earlier_failure
  expect mixed.add_table(world.a_table, world.b, number_bytes) fails SaveError.wrong_store
}

test "a table is refused if its store has gained or lost an object since it was added" {
  var world = World()

  // The new object takes a new slot, a vacant one, or one whose last generation it is.
  for _ in 0..each(0, 1, 255) {
    fir = world.a.insert("fir")
    _ = world.a.remove(fir)
  }

  var save = world.save_stores()
  (gains, loses) = each((true, true), (true, false), (false, true))
  handle = if gains { world.a.insert("elm") } else { ash }
  if loses { _ = world.a.remove(handle) }
  expect save.add_table(world.a_table, world.a, number_bytes) fails SaveError.store_changed
}

test "a trim between adding a store and its table isn't a change, and doesn't hide one" {
  var world = World()

  // Slot 1 is the next to be used, and slot 2 is at a generation that it won't reach.
  elm = world.a.insert("elm")
  for _ in 0..5 {
    fir = world.a.insert("fir")
    _ = world.a.remove(fir)
  }

  _ = world.a.remove(elm)
  if each(false, true) { expect world.a.trim() == 2 }

  var save = world.save_stores()
  has_changed = each(false, true)
  if has_changed {
    oak = world.a.insert("oak")
    _ = world.a.remove(oak)
  }

  _ = world.a.trim()
  if has_changed {
    expect save.add_table(world.a_table, world.a, number_bytes) fails SaveError.store_changed
  } else {
    save.add_table(world.a_table, world.a, number_bytes)
    save.add_table(world.b_table, world.b, number_bytes)
    loaded = World.load(save.finish())
    expect loaded.a_table.get(loaded.a, ash) == 12
  }
}

test "bytes that are cut short, lengthened or changed in one place are refused at the start" {
  var bytes = World().saved()
  for size in 0..bytes.size { expect load(bytes[..size]) fails :damaged }

  for more in 0..256 { expect load(bytes + [u8(more)]) fails :damaged }

  for at in 0..bytes.size {
    for flip in 1..256 {
      bytes[at] ^= u8(flip)
      if 4 <= at < 8 {
        expect load(bytes) fails :unknown_version(_)
      } else {
        expect load(bytes) fails :damaged
      }

      bytes[at] ^= u8(flip)
    }
  }
}

test "asking for the wrong kind of part fails, and so does every later step" {
  world = World()
  bytes = world.saved()
  var (_, loading) = load(bytes)
  if each(true, false) {
    expect loading.next_table(world.a, bytes_number) fails LoadError.wrong_kind
  } else {
    for _ in 0..2 { _ = loading.next_store(bytes_text) }
    expect loading.next_store(bytes_text) fails LoadError.wrong_kind
  }

  expect loading.next_store(bytes_text) fails LoadError.earlier_failure
}

test "asking for a table with a store that isn't its own fails" {
  bytes = World().saved()
  var (_, loading) = load(bytes)
  _ = loading.next_store(bytes_text)
  b = loading.next_store(bytes_text)

  // The last two have A's identity. One has never had an ash, and the other has a wider owner.
  var same = Registry(small), wider = Registry(Layout { ..small, owner_bits: 3 })
  var stores: List<Store<Text>> = [b, same.new_store<Text>(), wider.new_store<Text>()]
  _ = stores[2].insert("ash")
  expect loading.next_table(stores[each(0..3)], bytes_number) fails LoadError.wrong_store
}

test "asking for a part past the last fails" {
  bytes = World().saved()
  var (_, loading) = load(bytes)
  stores = List.filled_by(2, _ => loading.next_store(bytes_text))
  for store in stores { _ = loading.next_table(store, bytes_number) }
  if each(true, false) {
    expect loading.next_store(bytes_text) fails LoadError.no_more_parts
  } else {
    expect loading.next_table(stores[0], bytes_number) fails LoadError.no_more_parts
  }
}

test "a failure of the caller's code for values is passed on, and what was loaded stays usable" {
  world = World()
  var save = world.save_stores()
  expect save.add_table(world.a_table, world.a, _ => fail Unreadable {}) fails Unreadable {}
  expect save.finish() fails :earlier_failure

  bytes = world.saved()
  var (_, loading) = load(bytes)
  a = loading.next_store(bytes_text)
  b = loading.next_store(bytes_text)
  expect loading.next_table(a, _ => bytes_number([])) fails Unreadable {}
  expect loading.next_table(b, bytes_number) fails LoadError.earlier_failure
  expect a.get(ash) == "ash"
}

test "refusals can be printed" {
  expect "{SaveError.store_added_twice}" == "the store is already in the save"
  expect "{LoadError.unknown_version(2)}"
    == "the save has version 2 of the format, which isn't known"
}
