import handles { Handle, Layout, Registry, SideTable }

test "moved objects are found under their replacements, and no longer under their old handles" {
  var registry = Registry()
  var nursery = registry.new_store<Text>(), park = registry.new_store<Text>()
  ash = nursery.insert("ash")
  elm = nursery.insert("elm")
  moved = nursery.move_to(edit park, [ash, ash])

  expect moved.size() == 1 and park.size() == 1 and nursery.size() == 1
  expect park.get(moved.updated(ash)) == "ash"
  expect not nursery.has(ash) and not park.has(ash)
  expect moved.get(elm) is none and moved.updated(elm) == elm and nursery.get(elm) == "elm"
}

test "a refused move changes nothing" {
  var registry = Registry(Layout { slot_bits: 1 })
  var nursery = registry.new_store<Text>(), park = registry.new_store<Text>()
  ash = nursery.insert("ash")
  elm = nursery.insert("elm")
  oak = park.insert("oak")
  expect nursery.move_to(edit park, [ash, oak]) fails :no_such_object(1)
  expect nursery.move_all_to(edit park) fails :target_full
  expect nursery.handles() == [ash, elm] and nursery.objects() == ["ash", "elm"]
  expect park.handles() == [oak] and park.objects() == ["oak"]
}

test "a move between stores whose handles could clash is refused" {
  var one = Registry(), another = Registry(each(Layout {}, Layout { slot_bits: 4 }))
  var nursery = one.new_store<Text>(), park = another.new_store<Text>()
  ash = nursery.insert("ash")
  expect nursery.move_to(edit park, [ash]) fails :same_identity
  expect nursery.get(ash) == "ash" and park.is_empty()
}

unique type Node { name: Text, next: Handle<Node>? = none }

test "links among moved objects can be mended, even in a cycle" {
  var registry = Registry()
  var draft = registry.new_store<Node>(), document = registry.new_store<Node>()
  a = draft.insert(Node { name: "a" })
  b = draft.insert(Node { name: "b", next: a })
  if edit draft.get(a) is some(node) { node.next = b }

  moved = draft.move_all_to(edit document)
  document.edit_each((_, edit node) => { node.next = node.next.map(next => moved.updated(next)) })

  expect draft.is_empty() and document.objects().map(node => node.name) == ["a", "b"]
  expect document.get(moved.updated(a))?.next == moved.get(b)
  expect document.get(moved.updated(b))?.next == moved.get(a)
}

test "a value whose object died after the move doesn't overwrite its successor's" {
  var registry = Registry()
  var nursery = registry.new_store<Text>(), park = registry.new_store<Text>()
  var nursery_ages = SideTable<Text, Int>.new(nursery), park_ages = SideTable<Text, Int>.new(park)
  ash = nursery.insert("ash")
  elm = nursery.insert("elm")
  nursery_ages.set(nursery, ash, 1)
  nursery_ages.set(nursery, elm, 2)

  moved = nursery.move_all_to(edit park)
  _ = park.remove(moved.updated(ash))
  oak = park.insert("oak")
  park_ages.set(park, oak, 90)
  nursery_ages.move_to(edit park_ages, park, moved)
  expect park_ages.get(park, oak) == 90 and park_ages.get(park, moved.updated(elm)) == 2
}

data Enough {}

test "a visitor's failure stops a walk of the replacements" {
  var registry = Registry(), visited = List<Handle<Text>>()
  var nursery = registry.new_store<Text>(), park = registry.new_store<Text>()
  trees = ["ash", "elm", "oak"].map(name => nursery.insert(name))
  expect nursery.move_all_to(edit park).each((old_handle, _) => {
    visited.push(old_handle)
    if old_handle == trees[1] { fail Enough {} }
  }) fails Enough {}

  expect visited == trees[..2]
}

test "a move between registries goes ahead if no handle could belong to both stores" {
  var one = Registry(), another = Registry()
  _ = another.new_store<Text>()
  var nursery = one.new_store<Text>(), park = another.new_store<Text>()
  ash = nursery.insert("ash")
  moved = nursery.move_to(edit park, [ash])
  expect park.get(moved.updated(ash)) == "ash" and nursery.is_empty()
}

fn refusal<E: Shown>(call: fn() fails E) -> Text {
  call() catch error { return "{error}" }
  "no refusal"
}

test "the refusals of a store, an insert and a move can be printed" {
  var registry = Registry(Layout { slot_bits: 0, generation_bits: 8, owner_bits: 1 })
  var a = registry.new_store<Text>(), b = registry.new_store<Text>()
  ash = a.insert("ash")
  elm = b.insert("elm")
  expect refusal(() => { _ = registry.new_store<Text>() })
    == "the registry has made every store that 1 owner bits allow"
  expect refusal(() => { _ = a.insert("oak") })
    == "the store is full: every slot is in use or retired"
  expect refusal(() => { _ = a.move_to(edit b, [ash]) })
    == "the target store doesn't have room for every object of the move"
  expect refusal(() => { _ = a.move_to(edit b, [ash, elm]) })
    == "handle 1 of the move doesn't refer to an object in the store"
}
