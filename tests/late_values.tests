// Several moves are made before their side values follow, as when a frame moves all of its objects
// and then lets each system bring its own table along.
import handles { Handle, Registry, Replacements, SideTable, Store }

type Key = Handle<Int>
type Zone = Int where 0 <= it < 3

type World { stores: List<Store<Int>>, tables: List<SideTable<Int, Int>> }
type Move { from: Zone, to: Zone, moved: Replacements<Int> }

fn World.new() -> World {
  var registry = Registry()
  stores = List.filled_by(3, _ => registry.new_store<Int>())
  tables = stores.map(store => SideTable<Int, Int>.new(store))
  World { stores, tables }
}

fn World.spawn(edit self, zone: Zone, value: Int?) -> Key {
  handle = @stores[zone].insert(0)
  if value is some(given) { @tables[zone].set(@stores[zone], handle, given) }
  handle
}

fn World.move(edit self, from: Zone, to: Zone, handles: [Key]) -> Move {
  moved = @stores.edit_two(from, to, (edit source, edit target) => {
    source.move_to(edit target, handles)
  })

  Move { from, to, moved }
}

fn World.follow(edit self, move: Move) {
  @tables.edit_two(move.from, move.to, (edit source, edit target) => {
    source.move_to(edit target, @stores[move.to], move.moved)
  })
}

fn World.value(self, zone: Zone, handle: Key) -> Int? { @tables[zone].get(@stores[zone], handle) }

test "a value catches up with an object that has moved on, or moved back" {
  end = each(2, 0)
  var world = World()
  ash = world.spawn(0, 12)
  first = world.move(0, 1, [ash])
  second = world.move(1, end, [first.moved.updated(ash)])
  world.follow(first)
  world.follow(second)
  expect world.value(end, second.moved.updated(first.moved.updated(ash))) == 12
}

test "objects that change places keep their values, whichever table goes first" {
  var world = World()
  ash = world.spawn(0, 12)
  elm = world.spawn(1, 30)
  moves = [world.move(0, 1, [ash]), world.move(1, 0, [elm])]  // The elm gets the ash's slot.
  for index in each([0, 1], [1, 0]) { world.follow(moves[index]) }
  expect world.value(1, moves[0].moved.updated(ash)) == 12
  expect world.value(0, moves[1].moved.updated(elm)) == 30
}
