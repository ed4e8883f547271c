// Which moves a table has to follow before it's saved, and which it refuses once it's loaded.
import handles { FollowedTooLate, SaveError }
import ./support/world { World, ash }

test "a table is saved once it has followed its moves, and when loaded refuses just those" {
  var world = World.with_ash()
  move = world.move(0, 1, [ash])
  var save = world.save_stores()
  world.add_table(edit save, 1)
  expect world.add_table(edit save, 0) fails SaveError.move_not_followed
  expect save.finish() fails :earlier_failure

  world.follow(move)
  var loaded = world.reloaded()
  expect loaded.value(1, move.moved.updated(ash)) == 12
  expect loaded.follow(move) fails FollowedTooLate {}
  expect world.follow(move) succeeds

  back = loaded.move(1, 0, [move.moved.updated(ash)])
  loaded.follow(back)
  expect loaded.value(0, back.moved.updated(move.moved.updated(ash))) == 12
}

test "a loaded table's refusal speaks of loading, as well as of a set or a sweep" {
  var world = World.with_ash()
  move = world.move(0, 1, [ash])
  world.follow(move)
  var loaded = world.reloaded(), message = ""
  loaded.follow(move) catch error { message = "{error}" }
  expect message.contains("loaded") and message.contains("a set or a sweep")
}

test "a loaded table refuses an empty move that came between adding its store and adding it" {
  var world = World.with_ash(), save = world.save_stores()
  move = world.move(0, 1, [])
  world.follow(move)
  world.add_table(edit save, 0)
  world.add_table(edit save, 1)
  var loaded = World.load(save.finish())
  expect loaded.follow(move) fails FollowedTooLate {}
}

test "a move that took nothing keeps a table out, until it's followed or can't be" {
  var world = World.with_ash()
  if each(true, false) { world.replace_table(0) }
  moves = List.filled_by(2, _ => world.move(0, 1, []))
  world.follow(moves[1])
  expect world.saved() fails SaveError.move_not_followed

  match each(0..3) {
    0 => world.follow(moves[0])
    1 => world.sweep(0)
    else => world.set(0, ash, 12)
  }

  var loaded = world.reloaded()
  for move in moves { expect loaded.follow(move) fails FollowedTooLate {} }
}

test "a table that follows its moves out of order is saved once it has followed them all" {
  var world = World.with_ash(3)
  elm = world.spawn(0, 5, "elm")
  moves = [world.move(0, 1, [ash]), world.move(0, 1, []), world.move(0, 2, [elm])]
  for index in [2, 0] {
    world.follow(moves[index])
    var save = world.save_stores()
    expect world.add_table(edit save, 0) fails SaveError.move_not_followed
  }

  world.follow(moves[1])
  loaded = world.reloaded()
  expect loaded.value(1, moves[0].moved.updated(ash)) == 12
  expect loaded.value(2, moves[2].moved.updated(elm)) == 5
}

test "a table that's made after loading is saved, though its store once made a move" {
  var world = World.with_ash()
  move = world.move(0, 1, [ash])
  world.follow(move)
  var loaded = world.reloaded()
  loaded.replace_table(0)

  again = loaded.reloaded()
  again.tables[0].each(again.stores[0], (_, _) => panic("the table is empty"))
}

test "a new table is saved after a value has come for an object that's in its store" {
  var world = World()
  expect world.spawn(0, none) == ash
  _ = world.move(1, 0, [world.spawn(1, none)])
  for zone in 0..2 { world.replace_table(zone) }

  world.set(0, ash, 12)
  move = world.move(0, 1, [ash])
  world.follow(move)
  expect world.reloaded().value(1, move.moved.updated(ash)) == 12
}

test "a new table needn't follow older moves once the value that was waiting has moved on" {
  var world = World.with_ash()
  _ = world.move(1, 0, [])
  there = world.move(0, 1, [ash])
  back = world.move(1, 0, [there.moved.updated(ash)])
  world.replace_table(1)
  world.follow(there)
  expect world.saved() fails SaveError.move_not_followed
  if each(true, false) { world.follow(back) } else { world.sweep(1) }

  expect world.saved() succeeds
}

test "a new table is saved after a removed object's value has given its row to another's" {
  var world = World.with_ash()
  _ = world.move(1, 0, [])
  world.replace_table(1)
  for height in 0..2 {
    world.stores[1].clear()
    elm = world.stores[0].insert("elm")
    world.set(0, elm, height)
    move = world.move(0, 1, [elm])
    world.follow(move)
  }

  loaded = world.reloaded()
  expect loaded.value(1, loaded.stores[1].handles()[0]) == 1
}

test "a new table isn't saved while it has a value that's waiting to follow an older move" {
  var world = World.with_ash(3), message = ""
  first = world.move(0, 1, [ash])
  second = world.move(1, 2, [first.moved.updated(ash)])
  world.replace_table(1)
  world.follow(first)
  expect world.saved() fails SaveError.move_not_followed
  _ = world.saved() catch error { message = "{error}" }
  expect message.contains("sweep")

  world.follow(second)
  expect world.reloaded().value(2, second.moved.updated(first.moved.updated(ash))) == 12
}

test "a removed object's value only stops a new table's save if there's an older move" {
  has_older_move = each(true, false)
  var world = World(3)
  if has_older_move { _ = world.move(1, 2, []) }
  world.replace_table(1)
  move = world.move(0, 1, [world.spawn(0, 12, "ash")])
  expect world.stores[1].remove(move.moved.updated(ash)) == "ash"
  world.follow(move)
  if has_older_move {
    var save = world.save_stores()
    expect world.add_table(edit save, 1) fails SaveError.move_not_followed
    world.sweep(1)
  }

  expect world.saved() succeeds
}
