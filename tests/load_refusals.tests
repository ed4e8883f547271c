// Loading refuses damaged bytes, and a caller that asks for the wrong part.
import handles { Layout, LoadError, Registry, Save, Store, load }
import ./support/codecs { bytes_number, bytes_text }
import ./support/world { World, small }

test "bytes that are cut short, lengthened or changed in one place are refused at the start" {
  var bytes = World.with_ash().saved()
  for size in 0..bytes.size { expect load(bytes[..size]) fails :damaged }

  for more in 0..256 { expect load(bytes + [u8(more)]) fails :damaged }

  for at in 0..bytes.size {
    for flip in 1..256 {
      bytes[at] ^= u8(flip)
      if 4 <= at < 8 {
        expect load(bytes) fails :unknown_version(_)
      } else {
        expect load(bytes) fails :damaged
      }

      bytes[at] ^= u8(flip)
    }
  }
}

test "an unknown version has a reason of its own" {
  var bytes = Save(Registry(small)).finish()
  bytes[4] = 2
  expect load(bytes) fails :unknown_version(2)
  expect load("some other file".bytes) fails :damaged
}

test "asking for the wrong kind of part fails, and so does every later step" {
  world = World.with_ash()
  bytes = world.saved()
  var (_, loading) = load(bytes)
  if each(true, false) {
    expect loading.next_table(world.stores[0], bytes_number) fails LoadError.wrong_kind
  } else {
    for _ in 0..2 { _ = loading.next_store(bytes_text) }
    expect loading.next_store(bytes_text) fails LoadError.wrong_kind
  }

  expect loading.next_store(bytes_text) fails LoadError.earlier_failure
}

test "asking for a table with a store that isn't its own fails" {
  bytes = World.with_ash().saved()
  var (_, loading) = load(bytes)
  _ = loading.next_store(bytes_text)
  b = loading.next_store(bytes_text)

  // The last two have A's identity. One has never had an ash, and the other has a wider owner.
  var same = Registry(small), wider = Registry(Layout { ..small, owner_bits: 3 })
  var stores: List<Store<Text>> = [b, same.new_store<Text>(), wider.new_store<Text>()]
  _ = stores[2].insert("ash")
  expect loading.next_table(stores[each(0..3)], bytes_number) fails LoadError.wrong_store
}

test "asking for a part past the last fails" {
  bytes = World.with_ash().saved()
  var (_, loading) = load(bytes)
  stores = List.filled_by(2, _ => loading.next_store(bytes_text))
  for store in stores { _ = loading.next_table(store, bytes_number) }
  if each(true, false) {
    expect loading.next_store(bytes_text) fails LoadError.no_more_parts
  } else {
    expect loading.next_table(stores[0], bytes_number) fails LoadError.no_more_parts
  }
}
