import sim
import tasks
import ./layout { Layout }
import ./registry { Registry }

fn new_store() -> Store<Text> {
  var registry = Registry()
  registry.new_store<Text>()
}

test "a value can be attached, edited, replaced and detached" {
  var trees = new_store(), heights = SideTable<Text, Int>.new(trees)
  ash = trees.insert("ash")
  elm = trees.insert("elm")
  heights.set(trees, elm, 10)
  if edit heights.get(trees, elm) is some(height) { height += 1 }
  expect heights.get(trees, elm) == 11 and heights.get(trees, ash) is none
  heights.set(trees, elm, 20)
  expect heights.remove(trees, elm) == 20 and heights.get(trees, elm) is none
}

test "a removed object's value is found by neither its handle nor its slot's next one" {
  var trees = new_store(), heights = SideTable<Text, Int>.new(trees)
  ash = trees.insert("ash")
  heights.set(trees, ash, 10)
  _ = trees.remove(ash)
  expect heights.get(trees, ash) is none and heights.remove(trees, ash) is none
  elm = trees.insert("elm")
  expect heights.get(trees, elm) is none and heights.remove(trees, elm) is none
}

test "a stale handle can't overwrite its successor's value" {
  var trees = new_store(), heights = SideTable<Text, Int>.new(trees)
  ash = trees.insert("ash")
  _ = trees.remove(ash)
  elm = trees.insert("elm")
  heights.set(trees, elm, 20)
  expect heights.set(trees, ash, 10) fails NoSuchObject {}
  expect heights.get(trees, elm) == 20
}

test "each skips the values of removed objects, and sweep drops them" {
  var trees = new_store(), heights = SideTable<Text, Int>.new(trees)
  handles = ["ash", "elm", "oak"].map(name => trees.insert(name))
  for height, handle in handles { heights.set(trees, handle, height) }
  _ = trees.remove(handles[1])

  var visited = List<(Handle<Text>, Int)>()
  heights.each(trees, (handle, height) => visited.push((handle, height)))
  expect visited == [(handles[0], 0), (handles[2], 2)]

  heights.sweep(trees)
  expect handles.map(handle => heights.rows.get(handle) is not none) == [true, false, true]
}

data Enough { height: Int }

test "a visitor's failure stops each, in a dense row or a sparse one" {
  var trees = new_store(), heights = SideTable<Text, Int>.new(trees), visited = List<Int>()
  handles = List.filled_by(300, _ => trees.insert("ash"))
  slots = [0, 1, 200, 201, 299]  // Only the first two are close enough to be dense.
  for slot in slots { heights.set(trees, handles[slot], slot) }

  last = each(0..slots.size)
  expect heights.each(trees, (_, height) => {
    visited.push(height)
    if height == slots[last] { fail Enough { height } }
  }) fails Enough { .. }

  expect visited == slots[..=last]
}

test "another store's handle is refused" {
  var registry = Registry()
  var trees = registry.new_store<Text>(), shrubs = registry.new_store<Text>()
  var heights = SideTable<Text, Int>.new(trees)
  _ = trees.insert("ash")
  expect heights.set(trees, shrubs.insert("box"), 1) fails NoSuchObject {}
}

test "using a table with another store panics" {
  sim.allow_panics(1)
  call = each("set", "remove", "each", "sweep")
  expect tasks.isolated(() => {
    var registry = Registry()
    var trees = registry.new_store<Text>(), shrubs = registry.new_store<Text>()
    var heights = SideTable<Text, Int>.new(trees)
    box = shrubs.insert("box")
    match call {
      "set" => heights.set(shrubs, box, 1)
      "remove" => _ = heights.remove(shrubs, box)
      "each" => heights.each(shrubs, (_, _) => {})
      else => heights.sweep(shrubs)
    }
  }) fails tasks.StopReport { reason: :panic, .. }
}

test "values can only follow a move between their own tables' stores" {
  sim.allow_panics(1)

  // The move is from store 0 to store 1, so each of these has something wrong.
  (source_of, target_of, given) = each((2, 1, 1), (0, 2, 2), (0, 1, 2))
  is_too_late = each(false, true)
  expect tasks.isolated(() => {
    var registry = Registry()
    var nursery = registry.new_store<Text>(), park = registry.new_store<Text>()
    moved = nursery.move_all_to(edit park)
    stores = [nursery, park, registry.new_store<Text>()]
    var source = SideTable<Text, Int>.new(stores[source_of])
    var target = SideTable<Text, Int>.new(stores[target_of])
    if is_too_late { source.sweep(stores[source_of]) }
    source.move_to(edit target, stores[given], moved) catch FollowedTooLate {} {}
  }) fails tasks.StopReport { reason: :panic, .. }
}

test "a lookup with another store panics, whether or not that store has the handle" {
  sim.allow_panics(1)
  is_live = each(false, true)
  expect tasks.isolated(() => {
    var registry = Registry()
    var trees = registry.new_store<Text>(), shrubs = registry.new_store<Text>()
    box = shrubs.insert("box")
    if not is_live { _ = shrubs.remove(box) }
    SideTable<Text, Int>.new(trees).get(shrubs, box) is none
  }) fails tasks.StopReport { reason: :panic, .. }
}

unique type Texture { id: Int }

test "a table can hold values that can't be copied" {
  var trees = new_store(), textures = SideTable<Text, Texture>.new(trees)
  ash = trees.insert("ash")
  textures.set(trees, ash, Texture { id: 3 })
  expect textures.remove(trees, ash) is some(texture) and texture.id == 3
}

test "a table keeps removed objects' values only while it has a move to follow" {
  var registry = Registry()
  var nursery = registry.new_store<Text>(), park = registry.new_store<Text>()
  var young = SideTable<Text, Texture>.new(nursery), grown = SideTable<Text, Texture>.new(park)
  oak = park.insert("oak")
  late = [0, 1].map(_ => park.move_to(edit nursery, []))
  catch_up = each("follow", "set", "sweep")
  for id in 0..6 {
    if id == 3 {
      match catch_up {
        "follow" => for moved in reverse late { grown.move_to(edit young, nursery, moved) }
        "set" => grown.set(park, oak, Texture { id })
        else => grown.sweep(park)
      }
    }

    // Each of these takes the slot of the one before it.
    ash = nursery.insert("ash")
    young.set(nursery, ash, Texture { id })
    moved = nursery.move_to(edit park, [ash])
    young.move_to(edit grown, park, moved)
    _ = park.remove(moved.updated(ash))
    expect grown.backlog.values.size == if id < 3 { id } else { 0 }
  }
}
