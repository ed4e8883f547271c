import handles { Layout, OutOfIdentities, Registry, Save, load }

const small = Layout { slot_bits: 8, generation_bits: 8, owner_bits: 2 }

test "a loaded registry goes on from where the saved one was when the save began" {
  made = each(0..=4)
  var registry = Registry(small)
  for _ in 0..made { _ = registry.new_store<Text>() }
  save = Save(registry)
  if made < 4 { _ = registry.new_store<Text>() }

  bytes = save.finish()
  var (loaded, _) = load(bytes)
  expect loaded.layout == small
  for owner in made..4 {
    var store = loaded.new_store<Text>()
    expect store.insert("ash").word == owner * 65536
  }

  expect loaded.new_store<Text>() fails OutOfIdentities { owner_bits: 2 }
}

test "an unknown version has a reason of its own" {
  var bytes = Save(Registry(small)).finish()
  bytes[4] = 2
  expect load(bytes) fails :unknown_version(2)
  expect load("some other file".bytes) fails :damaged
}
