import handles { Full, Handle, Layout, Registry, SideTable, Store }
import ./support/world { World, ash, small }

// The numbers from 0 up, each of which gets its own word.
fn numbers(count: Size, layout: Layout = small) -> Store<Int> {
  var registry = Registry(layout), store = registry.new_store<Int>()
  for number in 0..count { expect store.insert(number).word == number }
  store
}

fn remove_words(edit store: Store<Int>, words: [u64]) {
  for word in words { expect store.remove(Handle.from_word(word)) is not none }
}

fn next_words(edit store: Store<Int>, count: Size) -> List<u64> {
  List.filled_by(count, _ => store.insert(0).word)
}

test "a trim gives up the vacant slots at the top, and keeps the order and the room" {
  var a = numbers(10)
  remove_words(edit a, [9, 8, 7, 3])
  expect a.trim() == 3
  expect a.trim() == 0
  expect a.objects() == [0, 1, 2, 6, 4, 5]
  expect a.handles().map(handle => handle.word) == [0, 1, 2, 6, 4, 5]
  expect a.has_room_for(250) and not a.has_room_for(251)
  expect a.insert(0).word == 259
}

test "one object in a high slot keeps all the slots below it" {
  var new = numbers(0), a = numbers(10)
  expect new.trim() == 0
  remove_words(edit a, [0, 1, 2, 3, 4, 5, 6, 7, 8])
  expect a.trim() == 0 and a.get(Handle.from_word(9)) == 9
}

test "an empty store gives up every slot" {
  var a = numbers(5)
  a.clear()
  expect a.trim() == 5
  expect a.is_empty() and a.has_room_for(256)
}

test "a retired slot is kept, and stays retired" {
  var registry = Registry(Layout { slot_bits: 2, generation_bits: 1, owner_bits: 2 })
  var a = registry.new_store<Text>()
  trees = ["ash", "elm", "fir", "oak"].map(name => a.insert(name))
  expect a.is_full()
  _ = a.remove(trees[1])
  yew = a.insert("yew")
  expect yew.word == 5
  for tree in [yew, trees[2], trees[3]] { _ = a.remove(tree) }

  expect a.trim() == 2
  expect a.get(trees[0]) == "ash" and a.retired_count() == 1
  expect a.has_room_for(2) and not a.has_room_for(3)
  for word in [6, 7] { expect a.insert("box").word == word }
  expect a.insert("box") fails Full {}
}

test "a move that was made before a trim can be followed after it" {
  var registry = Registry(small), a = registry.new_store<Text>(), b = registry.new_store<Text>()
  var a_table = SideTable<Text, Int>.new(a), b_table = SideTable<Text, Int>.new(b)
  expect a.insert("ash") == ash
  a_table.set(a, ash, 7)
  elm = a.insert("elm")
  a_table.set(a, elm, 12)
  moved = a.move_to(edit b, [elm])
  expect a.trim() == 1

  // The elm's slot may have come back by then.
  if each(false, true) {
    fir = a.insert("fir")
    expect a_table.get(a, fir) is none
  }

  a_table.move_to(edit b_table, b, moved)
  expect b_table.get(b, moved.updated(elm)) == 12 and a_table.get(a, ash) == 7
}

test "a move can be followed after its object has been removed, and its slot given up" {
  var world = World.with_ash()
  move = world.move(0, 1, [ash])
  _ = world.stores[1].remove(move.moved.updated(ash))
  expect world.stores[1].trim() == 1
  world.follow(move)
  elm = world.stores[1].insert("elm")
  expect elm.word == 65792 and world.value(1, elm) is none
}

test "the vacant slots that are kept are reused in the same order, and then the store grows" {
  var a = numbers(8)
  remove_words(edit a, [1, 7, 3, 6, 0, 5, 2])
  expect a.trim() == 3
  expect next_words(edit a, 8) == [258, 256, 259, 257, 261, 262, 263, 8]
}

test "a retirement can change the order of reuse, whether or not there has been a trim" {
  is_trimmed = each(false, true)
  is_retired = each(false, true)
  var a = numbers(4, Layout { slot_bits: 3, generation_bits: 1, owner_bits: 2 })
  remove_words(edit a, [2])
  expect a.insert(0).word == 10
  remove_words(edit a, [3, 1, 0])
  if is_trimmed { expect a.trim() == 1 }
  if is_retired { remove_words(edit a, [10]) }

  expect next_words(edit a, 3) == match (is_trimmed, is_retired) {
    (_, false) => [8, 9, 11]
    (true, true) => [9, 8, 11]
    (false, true) => [11, 8, 9]
  }
}

test "slots come back at the highest generation among them, but kept and new ones don't" {
  var a = numbers(4)
  remove_words(edit a, [2])
  for _ in 0..4 { _ = a.remove(a.insert(0)) }
  remove_words(edit a, [3, 0])
  for _ in 0..8 { _ = a.remove(a.insert(0)) }

  expect a.trim() == 2
  expect next_words(edit a, 4) == [9 * 256, 5 * 256 + 2, 5 * 256 + 3, 4]
}

test "a second trim remembers the slots of the first, until they've all come back" {
  var a = numbers(3)
  remove_words(edit a, [2])
  for _ in 0..4 { _ = a.remove(a.insert(0)) }
  expect a.trim() == 1
  remove_words(edit a, [1])
  expect a.trim() == 1
  expect next_words(edit a, 3) == [5 * 256 + 1, 5 * 256 + 2, 3]

  remove_words(edit a, [3])
  expect a.trim() == 1
  expect next_words(edit a, 2) == [256 + 3, 4]
}

test "a store can be trimmed when one field takes the whole word, or none of it" {
  (slot_bits, generation_bits, owner_bits) = each((64, 0, 0), (0, 64, 0), (63, 1, 0), (0, 0, 0))
  var a = numbers(1, Layout { slot_bits, generation_bits, owner_bits })
  a.clear()
  expect a.trim() == min(generation_bits, 1)
  expect a.is_full() or a.insert(0).word != 0
  expect not a.has(Handle.from_word(0))
}

// Inserts and removes one object, this many times.
fn churn(edit store: Store<Int>, count: Size) {
  for _ in 0..count { _ = store.remove(store.insert(0)) }
}

test "a trim doesn't pass one worn slot's age on to the others" {
  var a = numbers(256)
  a.clear()
  churn(edit a, 254)
  expect a.trim() == 255
  _ = next_words(edit a, 256)
  a.clear()
  expect a.retired_count() == 1 and a.has_room_for(255) and not a.has_room_for(256)
}

test "a slot is kept once it has used more than half of its generations, and is still reused" {
  (uses, given_up, next_word) = each((128, 1, 32768), (129, 0, 33024))
  var a = numbers(0)
  churn(edit a, uses)
  expect a.trim() == given_up
  expect a.insert(0).word == next_word
}

test "a game that trims after each level isn't refused an insert in 250 levels" {
  var a = numbers(0, Layout { ..small, slot_bits: 10 })
  for _ in 0..250 {
    _ = next_words(edit a, 400)
    for _ in 0..10 {
      bullets = next_words(edit a, 10)
      remove_words(edit a, bullets)
    }

    a.clear()
    _ = a.trim()
  }

  expect a.is_empty() and not a.is_full()
}
