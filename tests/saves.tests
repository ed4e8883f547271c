import handles {
  Handle, Layout, LoadError, OutOfIdentities, Registry, Save, SaveError, Store, load,
}
import ./support/codecs { Unreadable, bytes_text, text_bytes }
import ./support/world { small }

fn reloaded(registry: Registry, store: Store<Text>) -> (Registry, Store<Text>) {
  var save = Save(registry)
  save.add_store(store, text_bytes)
  bytes = save.finish()
  var (loaded, loading) = load(bytes)
  (loaded, loading.next_store(bytes_text))
}

test "a loaded registry goes on from where the saved one was when the save began" {
  made = each(0..=4)
  var registry = Registry(small)
  for _ in 0..made { _ = registry.new_store<Text>() }
  save = Save(registry)
  if made < 4 { _ = registry.new_store<Text>() }

  bytes = save.finish()
  var (loaded, _) = load(bytes)
  expect loaded.layout == small
  for owner in made..4 {
    var store = loaded.new_store<Text>()
    expect store.insert("ash").word == owner * 65536
  }

  expect loaded.new_store<Text>() fails OutOfIdentities { owner_bits: 2 }
}

test "an unknown version has a reason of its own" {
  var bytes = Save(Registry(small)).finish()
  bytes[4] = 2
  expect load(bytes) fails :unknown_version(2)
  expect load("some other file".bytes) fails :damaged
}

test "a loaded store has the same order, and goes on to give out the same handles" {
  var registry = Registry(small), a = registry.new_store<Text>()
  trees = ["ash", "elm", "fir", "oak"].map(name => a.insert(name))
  expect trees.map(tree => tree.word) == [0, 1, 2, 3]
  for index in [0, 2] { _ = a.remove(trees[index]) }

  var (_, loaded) = reloaded(registry, a)
  expect loaded.objects() == ["oak", "elm"] and loaded.handles() == [trees[3], trees[1]]
  expect loaded.get(trees[0]) is none and loaded.get(trees[2]) is none
  for word in [258, 256, 4] {
    expect loaded.insert("yew").word == word and a.insert("yew").word == word
  }
}

test "retired slots stay retired" {
  var registry = Registry(Layout { slot_bits: 1, generation_bits: 1, owner_bits: 2 })
  var a = registry.new_store<Text>()
  for _ in 0..2 {
    ash = a.insert("ash")
    _ = a.remove(ash)
  }

  elm = a.insert("elm")
  expect elm.word == 1
  var (loaded_registry, loaded) = reloaded(registry, a)
  expect loaded.retired_count() == 1 and loaded.is_full()

  expect loaded.remove(elm) == "elm"
  fir = loaded.insert("fir")
  expect fir.word == 3 and loaded.remove(fir) == "fir"
  (_, again) = reloaded(loaded_registry, loaded)
  expect again.is_empty() and again.is_full() and again.retired_count() == 2
}

test "a trimmed store's old handles stay stale once it's loaded and has grown again" {
  var registry = Registry(small), a = registry.new_store<Text>()
  stale = ["ash", "elm", "fir"].map(name => a.insert(name))
  a.clear()
  expect a.trim() == 3

  var (_, loaded) = reloaded(registry, a)
  for word in [256, 257, 258, 3] {
    expect loaded.insert("yew").word == word and a.insert("yew").word == word
  }

  expect not stale.any(handle => loaded.has(handle))
}

test "the identities of stores that were dropped or left out aren't reused" {
  var registry = Registry(small)
  var a = registry.new_store<Text>(), b = registry.new_store<Text>()
  ash = a.insert("ash")
  elm = b.insert("elm")
  fir = {
    var c = registry.new_store<Text>()
    c.insert("fir")
  }

  var (loaded_registry, loaded) = reloaded(registry, b)
  expect loaded.get(elm) == "elm"
  var d = loaded_registry.new_store<Text>()
  expect d.insert("oak").word == 196608
  expect loaded_registry.new_store<Text>() fails OutOfIdentities { owner_bits: 2 }
  for handle in [ash, fir] { expect loaded.get(handle) is none and d.get(handle) is none }
}

test "any field can have all of the word, or none of it" {
  (slot_bits, generation_bits, owner_bits) = each((64, 0, 0), (0, 64, 0), (0, 0, 64), (0, 0, 0))
  var registry = Registry(Layout { slot_bits, generation_bits, owner_bits })
  var store = registry.new_store<Text>()
  ash = store.insert("")
  var (loaded_registry, loaded) = reloaded(registry, store)
  expect loaded_registry.layout == registry.layout and loaded.remove(ash) == ""
  _ = store.remove(ash)
  expect loaded.is_full() == store.is_full()
  expect store.is_full() or loaded.insert("elm") == store.insert("elm")
}

test "a store is refused a second time, and that save goes no further" {
  var registry = Registry(small)
  a = registry.new_store<Text>()
  b = registry.new_store<Text>()
  var save = Save(registry)
  save.add_store(a, text_bytes)
  expect save.add_store(a, text_bytes) fails SaveError.store_added_twice
  expect save.add_store(b, text_bytes) fails SaveError.earlier_failure
  expect save.finish() fails :earlier_failure
}

test "a store with other widths is refused, even if only the owner's differs" {
  var registry = Registry(small)
  for _ in 0..2 { _ = registry.new_store<Text>() }
  var other = Registry(
    each(
      Layout { ..small, slot_bits: 9 },
      Layout { ..small, generation_bits: 7 },
      Layout { ..small, owner_bits: 3 },
    )
  )
  var save = Save(registry)
  expect save.add_store(other.new_store<Text>(), text_bytes) fails SaveError.other_widths
}

test "a store is refused unless the registry had given out its identity when the save began" {
  var registry = Registry(small), other = Registry(small)
  for _ in 0..2 {
    _ = registry.new_store<Text>()
    _ = other.new_store<Text>()
  }

  var save = Save(registry)
  third = if each(true, false) { other.new_store<Text>() } else { registry.new_store<Text>() }
  expect save.add_store(third, text_bytes) fails SaveError.unknown_identity
}

test "a failure of the caller's code for objects is passed on, and ends the save or the loading" {
  var registry = Registry(small), a = registry.new_store<Text>()
  _ = a.insert("ash")
  var failed = Save(registry)
  expect failed.add_store(a, _ => fail Unreadable {}) fails Unreadable {}
  expect failed.finish() fails :earlier_failure

  var save = Save(registry)
  save.add_store(a, _ => [0xff])
  bytes = save.finish()
  var (_, loading) = load(bytes)
  expect loading.next_store(bytes_text) fails Unreadable {}
  expect loading.next_store(bytes_text) fails LoadError.earlier_failure
}
