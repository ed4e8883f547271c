// What's saved comes back, and goes on as the original would have.
import handles {
  FollowedTooLate, Handle, Layout, OutOfIdentities, Registry, Save, SaveError, SideTable, Store,
  load,
}
import ./support/codecs { bytes_number, bytes_text, number_bytes, text_bytes }
import ./support/session { Bits, Session, Step, StoreStep }
import ./support/world { Table, World, ash, small }

fn reloaded(registry: Registry, store: Store<Text>) -> (Registry, Store<Text>) {
  var save = Save(registry)
  save.add_store(store, text_bytes)
  bytes = save.finish()
  var (loaded, loading) = load(bytes)
  (loaded, loading.next_store(bytes_text))
}

test "a loaded registry goes on from where the saved one was when the save began" {
  made = each(0..=4)
  var registry = Registry(small)
  for _ in 0..made { _ = registry.new_store<Text>() }
  save = Save(registry)
  if made < 4 { _ = registry.new_store<Text>() }

  bytes = save.finish()
  var (loaded, _) = load(bytes)
  expect loaded.layout == small
  for owner in made..4 {
    var store = loaded.new_store<Text>()
    expect store.insert("ash").word == owner * 65536
  }

  expect loaded.new_store<Text>() fails OutOfIdentities { owner_bits: 2 }
}

test "a loaded store has the same order, and goes on to give out the same handles" {
  var registry = Registry(small), a = registry.new_store<Text>()
  trees = ["ash", "elm", "fir", "oak"].map(name => a.insert(name))
  expect trees.map(tree => tree.word) == [0, 1, 2, 3]
  for index in [0, 2] { _ = a.remove(trees[index]) }

  var (_, loaded) = reloaded(registry, a)
  expect loaded.objects() == ["oak", "elm"] and loaded.handles() == [trees[3], trees[1]]
  expect loaded.get(trees[0]) is none and loaded.get(trees[2]) is none
  for word in [258, 256, 4] {
    expect loaded.insert("yew").word == word and a.insert("yew").word == word
  }
}

test "retired slots stay retired" {
  var registry = Registry(Layout { slot_bits: 1, generation_bits: 1, owner_bits: 2 })
  var a = registry.new_store<Text>()
  for _ in 0..2 {
    fir = a.insert("fir")
    _ = a.remove(fir)
  }

  elm = a.insert("elm")
  expect elm.word == 1
  var (loaded_registry, loaded) = reloaded(registry, a)
  expect loaded.retired_count() == 1 and loaded.is_full()

  expect loaded.remove(elm) == "elm"
  fir = loaded.insert("fir")
  expect fir.word == 3 and loaded.remove(fir) == "fir"
  (_, again) = reloaded(loaded_registry, loaded)
  expect again.is_empty() and again.is_full() and again.retired_count() == 2
}

test "a trimmed store's old handles stay stale once it's loaded and has grown again" {
  var registry = Registry(small), a = registry.new_store<Text>()
  stale = ["ash", "elm", "fir"].map(name => a.insert(name))
  a.clear()
  expect a.trim() == 3

  var (_, loaded) = reloaded(registry, a)
  for word in [256, 257, 258, 3] {
    expect loaded.insert("yew").word == word and a.insert("yew").word == word
  }

  expect not stale.any(handle => loaded.has(handle))
}

test "the identities of stores that were dropped or left out aren't reused" {
  var registry = Registry(small)
  var a = registry.new_store<Text>(), b = registry.new_store<Text>()
  expect a.insert("ash") == ash
  elm = b.insert("elm")
  fir = {
    var c = registry.new_store<Text>()
    c.insert("fir")
  }

  var (loaded_registry, loaded) = reloaded(registry, b)
  expect loaded.get(elm) == "elm"
  var d = loaded_registry.new_store<Text>()
  expect d.insert("oak").word == 196608
  expect loaded_registry.new_store<Text>() fails OutOfIdentities { owner_bits: 2 }
  for handle in [ash, fir] { expect loaded.get(handle) is none and d.get(handle) is none }
}

test "any field can have all of the word, or none of it" {
  (slot_bits, generation_bits, owner_bits) = each((64, 0, 0), (0, 64, 0), (0, 0, 64), (0, 0, 0))
  var registry = Registry(Layout { slot_bits, generation_bits, owner_bits })
  var store = registry.new_store<Text>()
  expect store.insert("") == ash
  var (loaded_registry, loaded) = reloaded(registry, store)
  expect loaded_registry.layout == registry.layout and loaded.remove(ash) == ""
  _ = store.remove(ash)
  expect loaded.is_full() == store.is_full()
  expect store.is_full() or loaded.insert("elm") == store.insert("elm")
}

data Reference { to: Handle<Text> }

test "references, objects and values of any types come back, but no value of a removed object" {
  var registry = Registry(small)
  var a = registry.new_store<Text>(), b = registry.new_store<Reference>()
  var numbers = Table.new(a), texts = SideTable<Text, Text>.new(a)
  _ = a.insert("ash")
  oak = a.insert("oak")
  numbers.set(a, ash, 12)
  numbers.set(a, oak, 5)
  texts.set(a, oak, "old")
  references = [ash, oak].map(to => b.insert(Reference { to }))
  _ = a.remove(ash)
  elm = a.insert("elm")

  var save = Save(registry), encoded = List<Int>()
  save.add_store(a, text_bytes)
  save.add_table(numbers, a, number => {
    encoded.push(number)
    number_bytes(number)
  })

  save.add_table(texts, a, text_bytes)
  save.add_store(b, reference => number_bytes(Int(reference.to.word)))
  expect encoded == [5]

  saved = save.finish()
  var (_, loading) = load(saved)
  trees = loading.next_store(bytes_text)
  heights = loading.next_table(trees, bytes_number)
  notes = loading.next_table(trees, bytes_text)
  labels = loading.next_store(bytes => Reference { to: Handle.from_word(u64(bytes_number(bytes))) })

  to_ash = (try labels.get(references[0])).to
  to_oak = (try labels.get(references[1])).to
  expect trees.get(to_ash) is none and trees.get(to_oak) == "oak" and trees.get(elm) == "elm"
  expect heights.get(trees, to_oak) == 5 and notes.get(trees, to_oak) == "old"
  for handle in [to_ash, elm] {
    expect heights.get(trees, handle) is none and notes.get(trees, handle) is none
  }
}

test "a table that's loaded after its store has changed acts as if it had been there" {
  bytes = World.with_ash().saved()
  var (_, loading) = load(bytes)
  var a = loading.next_store(bytes_text), b = loading.next_store(bytes_text)
  moved = a.move_to(edit b, [ash])
  elm = a.insert("elm")
  expect small.fields(elm).slot == small.fields(ash).slot

  var a_table = loading.next_table(a, bytes_number), b_table = loading.next_table(b, bytes_number)
  a_table.move_to(edit b_table, b, moved)
  expect b_table.get(b, moved.updated(ash)) == 12 and a_table.get(a, elm) is none
}

test "a table can be loaded after its store has given up the slots of its values" {
  bytes = World.with_ash().saved()
  var (_, loading) = load(bytes)
  var a = loading.next_store(bytes_text), b = loading.next_store(bytes_text)
  moved = a.move_to(edit b, [ash])
  expect a.trim() == 1

  var a_table = loading.next_table(a, bytes_number), b_table = loading.next_table(b, bytes_number)
  elm = a.insert("elm")
  expect a_table.get(a, elm) is none
  a_table.move_to(edit b_table, b, moved)
  expect b_table.get(b, moved.updated(ash)) == 12
}

test "what's loaded answers every later call as what was saved does" (
  slot_bits: Bits,
  generation_bits: Bits,
  before: List<Step>,
  between: List<StoreStep>,
  after: List<Step>,
) {
  var original = Session(slot_bits, generation_bits)
  for side in 0..2 {
    _ = original.answer(:store(:insert(side, 1)))
    _ = original.answer(:set(side, 0, 2))
  }

  for step in before { _ = original.answer(step) }
  if original.moves.any(made => made.is_due) {
    expect original.world.saved() fails SaveError.move_not_followed
  }

  earlier_moves = replace(edit original.moves, [])
  for made in earlier_moves {
    if made.is_due { original.world.follow(made.move) }
  }

  bytes = original.world.saved()
  var (registry, loading) = load(bytes)
  stores = List.filled_by(2, _ => loading.next_store(bytes_text))
  var loaded = Session { world: World { registry, stores, tables: [] } }
  for step in between {
    expect loaded.answer(:store(step)) == original.answer(:store(step))
  }

  loaded.world.tables = loaded.world.stores.map(store => loading.next_table(store, bytes_number))
  expect not between.is_empty() or loaded.world.saved() == bytes
  for made in earlier_moves {
    expect loaded.world.follow(made.move) fails FollowedTooLate {}
  }

  expect loaded.state() == original.state()
  for step in after + List.filled_by(8, pick => Step.follow(u8(pick))) {
    expect loaded.answer(step) == original.answer(step)
    expect loaded.state() == original.state()
  }
}

test "generations and slots that are kept in other ways when they're large come back too" {
  var original = Session { world: World(2, Layout {}) }

  // Past 256 generations a store's links are wide, and past 65,536 a table's row is aged.
  for _ in 0..70_000 { _ = original.apply(:store(:churn(0))) }
  for number in 0..2000 {
    _ = original.world.spawn(0, if number % 100 == 0 { -number } else { none }, "{number}")
  }

  original.world.stores[0].retain((_, edit name) => name.to_int().map(number => number % 3) != 1)
  var loaded = Session { world: original.world.reloaded() }
  expect loaded.state() == original.state()
  for (handle, name) in original.world.stores[0].entries() {
    expect loaded.world.stores[0].get(handle) == name
  }

  for _ in 0..700 {
    expect loaded.world.spawn(0, none) == original.world.spawn(0, none)
  }
}
