import handles {
  FollowedTooLate, Handle, Layout, LoadError, Registry, Save, SaveError, SideTable, Store,
  UnknownMove, load,
}
import ./support/codecs { Unreadable, bytes_number, bytes_text, number_bytes, text_bytes }
import ./support/world { Table, World, ash, small }

data Reference { to: Handle<Text> }

test "references, objects and values of any types come back, but no value of a removed object" {
  var registry = Registry(small)
  var a = registry.new_store<Text>(), b = registry.new_store<Reference>()
  var numbers = Table.new(a), texts = SideTable<Text, Text>.new(a)
  _ = a.insert("ash")
  oak = a.insert("oak")
  numbers.set(a, ash, 12)
  numbers.set(a, oak, 5)
  texts.set(a, oak, "old")
  references = [ash, oak].map(to => b.insert(Reference { to }))
  _ = a.remove(ash)
  elm = a.insert("elm")

  var save = Save(registry), encoded = List<Int>()
  save.add_store(a, text_bytes)
  save.add_table(numbers, a, number => {
    encoded.push(number)
    number_bytes(number)
  })

  save.add_table(texts, a, text_bytes)
  save.add_store(b, reference => number_bytes(Int(reference.to.word)))
  expect encoded == [5]

  saved = save.finish()
  var (_, loading) = load(saved)
  trees = loading.next_store(bytes_text)
  heights = loading.next_table(trees, bytes_number)
  notes = loading.next_table(trees, bytes_text)
  labels = loading.next_store(bytes => Reference { to: Handle.from_word(u64(bytes_number(bytes))) })

  to_ash = (try labels.get(references[0])).to
  to_oak = (try labels.get(references[1])).to
  expect trees.get(to_ash) is none and trees.get(to_oak) == "oak" and trees.get(elm) == "elm"
  expect heights.get(trees, to_oak) == 5 and notes.get(trees, to_oak) == "old"
  for handle in [to_ash, elm] {
    expect heights.get(trees, handle) is none and notes.get(trees, handle) is none
  }
}

test "a table is saved once it has followed its moves, and when loaded refuses just those" {
  var world = World.with_ash()
  move = world.move(0, 1, [ash])
  var save = world.save_stores()
  world.add_table(edit save, 1)
  expect world.add_table(edit save, 0) fails SaveError.move_not_followed
  expect save.finish() fails :earlier_failure

  world.follow(move)
  var loaded = world.reloaded()
  expect loaded.value(1, move.moved.updated(ash)) == 12
  expect loaded.follow(move) fails FollowedTooLate {}
  expect world.follow(move) succeeds

  back = loaded.move(1, 0, [move.moved.updated(ash)])
  loaded.follow(back)
  expect loaded.value(0, back.moved.updated(move.moved.updated(ash))) == 12
}

test "a loaded table's refusal speaks of loading, as well as of a set or a sweep" {
  var world = World.with_ash()
  move = world.move(0, 1, [ash])
  world.follow(move)
  var loaded = world.reloaded(), message = ""
  loaded.follow(move) catch error { message = "{error}" }
  expect message.contains("loaded") and message.contains("a set or a sweep")
}

test "after going back to a save, a newer move is refused and the values stay" {
  var world = World.with_ash()
  bytes = world.saved()
  newer = world.move(0, 1, [ash])
  var loaded = World.load(bytes), message = ""
  expect loaded.follow(newer) fails UnknownMove {}
  loaded.follow(newer) catch error { message = "{error}" }
  expect loaded.value(0, ash) == 12 and loaded.saved() == bytes
  expect message.contains("never handed out")

  // The loaded store's own move has the same number, and mustn't count as followed.
  move = loaded.move(0, 1, [ash])
  expect loaded.saved() fails SaveError.move_not_followed
  loaded.follow(move)
  expect loaded.value(1, move.moved.updated(ash)) == 12
}

test "a newer move that took nothing doesn't stand in for the loaded store's own" {
  var world = World.with_ash()
  bytes = world.saved()
  newer = world.move(0, 1, [])
  var loaded = World.load(bytes)
  loaded.follow(newer)
  move = loaded.move(0, 1, [ash])
  expect loaded.saved() fails SaveError.move_not_followed

  loaded.follow(move)
  again = loaded.reloaded()
  expect again.value(1, move.moved.updated(ash)) == 12
}

test "a move can be followed after its object has been removed, and its slot given up" {
  var world = World.with_ash()
  move = world.move(0, 1, [ash])
  _ = world.stores[1].remove(move.moved.updated(ash))
  expect world.stores[1].trim() == 1
  world.follow(move)
  elm = world.stores[1].insert("elm")
  expect elm.word == 65792 and world.value(1, elm) is none
}

test "a move that took nothing keeps a table out, until it's followed or can't be" {
  var world = World.with_ash()
  if each(true, false) { world.replace_table(0) }
  moves = List.filled_by(2, _ => world.move(0, 1, []))
  world.follow(moves[1])
  expect world.saved() fails SaveError.move_not_followed

  match each(0..3) {
    0 => world.follow(moves[0])
    1 => world.sweep(0)
    else => world.set(0, ash, 12)
  }

  var loaded = world.reloaded()
  for move in moves { expect loaded.follow(move) fails FollowedTooLate {} }
}

test "a table that's made after loading is saved, though its store once made a move" {
  var world = World.with_ash()
  move = world.move(0, 1, [ash])
  world.follow(move)
  var loaded = world.reloaded()
  loaded.replace_table(0)

  again = loaded.reloaded()
  again.tables[0].each(again.stores[0], (_, _) => panic("the table is empty"))
}

test "a new table is saved after a value has come for an object that's in its store" {
  var world = World()
  expect world.spawn(0, none) == ash
  _ = world.move(1, 0, [world.spawn(1, none)])
  for zone in 0..2 { world.replace_table(zone) }

  world.set(0, ash, 12)
  move = world.move(0, 1, [ash])
  world.follow(move)
  expect world.reloaded().value(1, move.moved.updated(ash)) == 12
}

test "a new table needn't follow older moves once the value that was waiting has moved on" {
  var world = World.with_ash()
  _ = world.move(1, 0, [])
  there = world.move(0, 1, [ash])
  back = world.move(1, 0, [there.moved.updated(ash)])
  world.replace_table(1)
  world.follow(there)
  expect world.saved() fails SaveError.move_not_followed
  if each(true, false) { world.follow(back) } else { world.sweep(1) }

  expect world.saved() succeeds
}

test "a new table is saved after a removed object's value has given its row to another's" {
  var world = World.with_ash()
  _ = world.move(1, 0, [])
  world.replace_table(1)
  for height in 0..2 {
    world.stores[1].clear()
    elm = world.stores[0].insert("elm")
    world.set(0, elm, height)
    move = world.move(0, 1, [elm])
    world.follow(move)
  }

  loaded = world.reloaded()
  expect loaded.value(1, loaded.stores[1].handles()[0]) == 1
}

test "a new table isn't saved while it has a value that's waiting to follow an older move" {
  var world = World.with_ash(3), message = ""
  first = world.move(0, 1, [ash])
  second = world.move(1, 2, [first.moved.updated(ash)])
  world.replace_table(1)
  world.follow(first)
  expect world.saved() fails SaveError.move_not_followed
  _ = world.saved() catch error { message = "{error}" }
  expect message.contains("sweep")

  world.follow(second)
  expect world.reloaded().value(2, second.moved.updated(first.moved.updated(ash))) == 12
}

test "a loaded table refuses an empty move that came between adding its store and adding it" {
  var world = World.with_ash(), save = world.save_stores()
  move = world.move(0, 1, [])
  world.follow(move)
  world.add_table(edit save, 0)
  world.add_table(edit save, 1)
  var loaded = World.load(save.finish())
  expect loaded.follow(move) fails FollowedTooLate {}
}

test "a table that's loaded after its store has changed acts as if it had been there" {
  bytes = World.with_ash().saved()
  var (_, loading) = load(bytes)
  var a = loading.next_store(bytes_text), b = loading.next_store(bytes_text)
  moved = a.move_to(edit b, [ash])
  elm = a.insert("elm")
  expect small.fields(elm).slot == small.fields(ash).slot

  var a_table = loading.next_table(a, bytes_number), b_table = loading.next_table(b, bytes_number)
  a_table.move_to(edit b_table, b, moved)
  expect b_table.get(b, moved.updated(ash)) == 12 and a_table.get(a, elm) is none
}

test "a table can be loaded after its store has given up the slots of its values" {
  bytes = World.with_ash().saved()
  var (_, loading) = load(bytes)
  var a = loading.next_store(bytes_text), b = loading.next_store(bytes_text)
  moved = a.move_to(edit b, [ash])
  expect a.trim() == 1

  var a_table = loading.next_table(a, bytes_number), b_table = loading.next_table(b, bytes_number)
  elm = a.insert("elm")
  expect a_table.get(a, elm) is none
  a_table.move_to(edit b_table, b, moved)
  expect b_table.get(b, moved.updated(ash)) == 12
}

test "a table is refused before its store, and with another store" {
  world = World.with_ash()
  var early = Save(world.registry), mixed = world.save_stores()
  early.add_store(world.stores[1], text_bytes)
  expect world.add_table(edit early, 0) fails SaveError.store_not_added
  expect world.add_table(edit early, 1) fails SaveError.earlier_failure
  expect mixed.add_table(world.tables[0], world.stores[1], number_bytes) fails SaveError.wrong_store
}

test "a table is refused if its store has gained or lost an object since it was added" {
  var world = World.with_ash()

  // The new object takes a new slot, a vacant one, or one whose last generation it is.
  for _ in 0..each(0, 1, 255) {
    fir = world.stores[0].insert("fir")
    _ = world.stores[0].remove(fir)
  }

  var save = world.save_stores()
  (gains, loses) = each((true, true), (true, false), (false, true))
  handle = if gains { world.stores[0].insert("elm") } else { ash }
  if loses { _ = world.stores[0].remove(handle) }
  expect world.add_table(edit save, 0) fails SaveError.store_changed
}

test "a trim between adding a store and its table isn't a change, and doesn't hide one" {
  var world = World.with_ash()

  // Slot 1 is the next to be used, and slot 2 is at a generation that it won't reach.
  elm = world.stores[0].insert("elm")
  for _ in 0..5 {
    fir = world.stores[0].insert("fir")
    _ = world.stores[0].remove(fir)
  }

  _ = world.stores[0].remove(elm)
  if each(false, true) { expect world.stores[0].trim() == 2 }

  var save = world.save_stores()
  has_changed = each(false, true)
  if has_changed {
    oak = world.stores[0].insert("oak")
    _ = world.stores[0].remove(oak)
  }

  _ = world.stores[0].trim()
  if has_changed {
    expect world.add_table(edit save, 0) fails SaveError.store_changed
  } else {
    world.add_table(edit save, 0)
    world.add_table(edit save, 1)
    loaded = World.load(save.finish())
    expect loaded.value(0, ash) == 12
  }
}

test "bytes that are cut short, lengthened or changed in one place are refused at the start" {
  var bytes = World.with_ash().saved()
  for size in 0..bytes.size { expect load(bytes[..size]) fails :damaged }

  for more in 0..256 { expect load(bytes + [u8(more)]) fails :damaged }

  for at in 0..bytes.size {
    for flip in 1..256 {
      bytes[at] ^= u8(flip)
      if 4 <= at < 8 {
        expect load(bytes) fails :unknown_version(_)
      } else {
        expect load(bytes) fails :damaged
      }

      bytes[at] ^= u8(flip)
    }
  }
}

test "asking for the wrong kind of part fails, and so does every later step" {
  world = World.with_ash()
  bytes = world.saved()
  var (_, loading) = load(bytes)
  if each(true, false) {
    expect loading.next_table(world.stores[0], bytes_number) fails LoadError.wrong_kind
  } else {
    for _ in 0..2 { _ = loading.next_store(bytes_text) }
    expect loading.next_store(bytes_text) fails LoadError.wrong_kind
  }

  expect loading.next_store(bytes_text) fails LoadError.earlier_failure
}

test "asking for a table with a store that isn't its own fails" {
  bytes = World.with_ash().saved()
  var (_, loading) = load(bytes)
  _ = loading.next_store(bytes_text)
  b = loading.next_store(bytes_text)

  // The last two have A's identity. One has never had an ash, and the other has a wider owner.
  var same = Registry(small), wider = Registry(Layout { ..small, owner_bits: 3 })
  var stores: List<Store<Text>> = [b, same.new_store<Text>(), wider.new_store<Text>()]
  _ = stores[2].insert("ash")
  expect loading.next_table(stores[each(0..3)], bytes_number) fails LoadError.wrong_store
}

test "asking for a part past the last fails" {
  bytes = World.with_ash().saved()
  var (_, loading) = load(bytes)
  stores = List.filled_by(2, _ => loading.next_store(bytes_text))
  for store in stores { _ = loading.next_table(store, bytes_number) }
  if each(true, false) {
    expect loading.next_store(bytes_text) fails LoadError.no_more_parts
  } else {
    expect loading.next_table(stores[0], bytes_number) fails LoadError.no_more_parts
  }
}

test "a failure of the caller's code for values is passed on, and what was loaded stays usable" {
  world = World.with_ash()
  var save = world.save_stores()
  expect save.add_table(
    world.tables[0],
    world.stores[0],
    _ => fail Unreadable {},
  ) fails Unreadable {}
  expect save.finish() fails :earlier_failure

  bytes = world.saved()
  var (_, loading) = load(bytes)
  a = loading.next_store(bytes_text)
  b = loading.next_store(bytes_text)
  expect loading.next_table(a, _ => bytes_number([])) fails Unreadable {}
  expect loading.next_table(b, bytes_number) fails LoadError.earlier_failure
  expect a.get(ash) == "ash"
}

test "refusals can be printed" {
  expect "{SaveError.store_added_twice}" == "the store is already in the save"
  expect "{LoadError.unknown_version(2)}"
    == "the save has version 2 of the format, which isn't known"
}
