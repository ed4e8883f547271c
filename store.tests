import ./registry { OutOfIdentities, Registry }

fn store_with<T: Owned>(layout: Layout = Layout {}) -> Store<T> {
  var registry = Registry(layout)
  registry.new_store<T>()
}

test "a removed object isn't mistaken for the one that takes its slot" {
  var names = store_with<Text>()
  ash = names.insert("ash")
  expect names.remove(ash) == "ash"
  elm = names.insert("elm")
  expect Layout {}.fields(elm).slot == Layout {}.fields(ash).slot
  expect Layout {}.fields(elm).generation == 1
  expect names.get(ash) is none and not names.has(ash) and names.remove(ash) is none
  expect names.get(elm) == "elm" and names.size() == 1
}

test "an object keeps its handle when a removal shifts it, and can be edited in place" {
  var names = store_with<Text>()
  ash = names.insert("ash")
  elm = names.insert("elm")
  _ = names.remove(ash)
  if edit names.get(elm) is some(name) { name.add(" tree") }
  expect names.get(elm) == "elm tree"
}

test "stores don't answer to each other's handles" {
  var registry = Registry()
  var left = registry.new_store<Int>(), right = registry.new_store<Int>()
  one = left.insert(1)
  two = right.insert(2)
  expect left.get(two) is none and right.get(one) is none and right.remove(one) is none
  expect left.get(one) == 1 and right.get(two) == 2
}

test "a registry runs out of identities, and stays out" {
  var registry = Registry(Layout { owner_bits: 2 })
  for owner in 0..4 {
    var store = registry.new_store<Int>()
    expect registry.layout.fields(store.insert(0)).owner == owner
  }

  for _ in 0..2 {
    expect registry.new_store<Int>() fails OutOfIdentities { owner_bits: 2 }
  }
}

test "a store is full when every slot is in use, until one is freed" {
  var store = store_with<Int>(Layout { slot_bits: 1 })
  expect store.is_empty() and store.has_room_for(2) and not store.has_room_for(3)
  first = store.insert(1)
  _ = store.insert(2)
  expect store.is_full() and store.has_room_for(0)
  expect store.insert(3) fails Full {}
  _ = store.remove(first)
  expect not store.is_full() and store.get(store.insert(3)) == 3
}

test "each slot serves all its generations and is then retired for good" {
  var store = store_with<Int>(Layout { slot_bits: 2, generation_bits: 3 })
  var spent = Set<Handle<Int>>()
  for n in 0..32 {
    expect store.retired_count() == n / 8
    handle = store.insert(n)
    expect not spent.has(handle) and not spent.any(stale => store.has(stale))
    expect store.remove(handle) == n
    spent.add(handle)
  }

  expect store.is_empty() and store.is_full() and store.retired_count() == 4
  expect store.insert(0) fails Full {}
}

test "retiring a slot leaves the other objects where their handles find them" {
  var store = store_with<Int>(Layout { generation_bits: 0 })
  first = store.insert(1)
  second = store.insert(2)
  _ = store.remove(first)
  third = store.insert(3)
  expect store.get(first) is none and store.get(second) == 2 and store.get(third) == 3
}

test "a word that hasn't been handed out yet finds nothing" {
  var store = store_with<Int>(Layout { slot_bits: 2, generation_bits: 2, owner_bits: 2 })
  kept = store.insert(1)
  _ = store.remove(store.insert(2))
  for word in 0..256 {
    for high in [u64(0), u64(1) << 63] {
      handle = Handle<Int>.from_word(u64(word) | high)
      expect store.has(handle) == (handle == kept)
    }
  }
}

test "one field may take the whole word, or none of it" {
  (slot_bits, generation_bits, owner_bits) = each((64, 0, 0), (0, 64, 0), (0, 0, 64), (0, 0, 0))
  var store = store_with<Int>(Layout { slot_bits, generation_bits, owner_bits })
  handle = store.insert(7)
  expect store.is_full() == (slot_bits == 0)
  expect store.remove(handle) == 7 and not store.has(handle)
  expect store.is_full() == (slot_bits == 0 and generation_bits == 0)
}

// No test could count this far, so it starts the slot at the last word there is.
test "a slot is retired before a 64-bit generation can wrap around" {
  var store = store_with<Int>(Layout { slot_bits: 0, generation_bits: 64, owner_bits: 0 })
  first = store.insert(1)
  _ = store.remove(first)
  store.roster.shift(Handle.from_word(u64.max_value()), 0, 0)
  last = store.insert(2)
  expect last.word == u64.max_value() and store.remove(last) == 2
  expect store.is_full() and not store.has(first) and not store.has(last)
}

unique type Ticket { number: Int }

test "a store can hold objects that can't be copied" {
  var tickets = store_with<Ticket>()
  handle = tickets.insert(Ticket { number: 4 })
  expect tickets.remove(handle) is some(ticket) and ticket.number == 4
}

test "iteration lists the live objects, each beside its handle" {
  var names = store_with<Text>()
  ash = names.insert("ash")
  elm = names.insert("elm")
  oak = names.insert("oak")
  _ = names.remove(ash)
  expect names.handles() == [oak, elm] and names.objects() == ["oak", "elm"]

  var visited = List<(Handle<Text>, Text)>()
  for (handle, name) in names.entries() { visited.push((handle, name)) }
  expect visited == [(oak, "oak"), (elm, "elm")]
}

test "edit_each visits each object once, in order, however many there are" {
  var store = store_with<Int>(), visited = List<Handle<Int>>()
  handles = List.filled_by(each(0..20), n => store.insert(n))
  store.edit_each((handle, edit n) => {
    visited.push(handle)
    n += 100
  })

  expect visited == handles and store.objects() == List.filled_by(handles.size, n => n + 100)
}

test "retain visits each object once, whichever of them it removes" {
  kept_bits = each(0..32)
  var store = store_with<Int>(Layout { generation_bits: each(0, 1) }), visits = List<Int>()
  handles = List.filled_by(5, n => store.insert(n))
  store.retain((handle, edit n) => {
    expect handle == handles[n]
    visits.push(n)
    (kept_bits >> n) & 1 == 1
  })

  expect visits.sorted() == [0, 1, 2, 3, 4]
  for n, handle in handles {
    expect store.get(handle) == if (kept_bits >> n) & 1 == 1 { some(n) } else { none }
  }
}

data TooLarge { number: Int }

test "a visitor's failure stops the walk and leaves a sound store" {
  var store = store_with<Int>()
  handles = [1, 20, 3].map(n => store.insert(n))
  expect store.edit_each((_, edit number) => {
    if number > 9 { fail TooLarge { number } }
    number += 1
  }) fails TooLarge { number: 20 }

  expect store.retain((_, edit number) => {
    if number > 9 { fail TooLarge { number } }
    false
  }) fails TooLarge { number: 20 }

  expect store.get(handles[0]) == 2 and store.get(handles[1]) == 20 and not store.has(handles[2])
}

test "clearing a store doesn't bring its old handles back" {
  var store = store_with<Int>()
  stale = [1, 2, 3].map(n => store.insert(n))
  store.clear()
  expect store.is_empty()
  for n in 0..4 { _ = store.insert(n) }
  expect not stale.any(handle => store.has(handle))
}
