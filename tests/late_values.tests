// Several moves are made before their side values follow, as when a frame moves all of its objects
// and then lets each system bring its own table along.
import handles { FollowedTooLate, Layout, NoSuchObject, Save, SaveError }
import ./support/codecs { text_bytes }
import ./support/world { Key, Move, Table, World }

type Zone = Int where 0 <= it < 3

fn three_zones() -> World { World(3, Layout {}) }

test "a value catches up with an object that has moved on, or moved back" {
  end = each(2, 0)
  var world = three_zones()
  ash = world.spawn(0, 12)
  first = world.move(0, 1, [ash])
  second = world.move(1, end, [first.moved.updated(ash)])

  // The table in the middle needn't be older than the moves.
  if each(false, true) { world.replace_table(1) }
  world.follow(first)
  world.follow(second)
  expect world.value(end, second.moved.updated(first.moved.updated(ash))) == 12
}

test "objects that change places keep their values, whichever table goes first" {
  var world = three_zones()
  ash = world.spawn(0, 12)
  elm = world.spawn(1, 30)
  moves = [world.move(0, 1, [ash]), world.move(1, 0, [elm])]  // The elm gets the ash's slot.
  for index in each([0, 1], [1, 0]) { world.follow(moves[index]) }
  expect world.value(1, moves[0].moved.updated(ash)) == 12
  expect world.value(0, moves[1].moved.updated(elm)) == 30
}

test "a value that was set after a move stays, and the source gives up its own" {
  var world = three_zones()
  ash = world.spawn(0, 12)
  elm = world.spawn(0, 5)
  move = world.move(0, 1, [ash, elm])
  new_ash = move.moved.updated(ash)
  world.set(1, new_ash, 99)
  world.follow(move)
  expect world.value(1, new_ash) == 99 and world.value(1, move.moved.updated(elm)) == 5

  _ = world.unset(1, new_ash)
  world.follow(move)
  expect world.value(1, new_ash) is none
}

test "a value that was set after a move stays, even if its object has moved on" {
  var world = three_zones()
  ash = world.spawn(0, 12)
  first = world.move(0, 1, [ash])
  world.set(1, first.moved.updated(ash), 99)
  second = world.move(1, 2, [first.moved.updated(ash)])

  // The 99 may have had to give its row to another object's value.
  if each(false, true) { world.follow(world.move(2, 1, [world.spawn(2, 30)])) }
  world.follow(first)
  world.follow(second)
  expect world.value(2, second.moved.updated(first.moved.updated(ash))) == 99
}

test "a value arrives in place of one that was set and then removed" {
  var world = three_zones()
  ash = world.spawn(0, 12)
  move = world.move(0, 1, [ash])
  world.set(1, move.moved.updated(ash), 99)
  _ = world.unset(1, move.moved.updated(ash))
  world.follow(move)
  expect world.value(1, move.moved.updated(ash)) == 12
}

test "a table refuses to follow a move after a set has dropped its value" {
  var world = three_zones()
  ash = world.spawn(0, 12)
  move = world.move(0, 1, [ash])
  elm = world.spawn(0, 5)  // The elm gets the ash's slot.
  expect world.follow(move) fails FollowedTooLate {}
  expect world.value(1, move.moved.updated(ash)) is none and world.value(0, elm) == 5
}

test "a sweep is too late after a move, and harmless before it" {
  var world = three_zones()
  ash = world.spawn(0, 12)
  if each(true, false) {
    move = world.move(0, 1, [ash])
    world.sweep(0)
    expect world.follow(move) fails FollowedTooLate {}
  } else {
    world.sweep(0)
    move = world.move(0, 1, [ash])
    world.follow(move)
    expect world.value(1, move.moved.updated(ash)) == 12
  }
}

test "a set in any slot is too late for a move, and a later move can still be followed" {
  var world = three_zones()
  ash = world.spawn(0, 12)
  elm = world.spawn(0, none)
  first = world.move(0, 1, [ash])
  world.set(0, elm, 5)
  expect world.follow(first) fails FollowedTooLate {}

  second = world.move(0, 1, [elm])
  world.follow(second)
  expect world.value(1, second.moved.updated(elm)) == 5
  expect world.value(1, first.moved.updated(ash)) is none
}

test "a refused set, a removal and a sweep of the target don't make a table late" {
  var world = three_zones()
  ash = world.spawn(0, 12)
  elm = world.spawn(0, 5)
  move = world.move(0, 1, [ash])
  expect world.set(0, ash, 7) fails NoSuchObject {}
  expect world.unset(0, elm) == 5
  world.sweep(1)
  world.follow(move)
  expect world.value(1, move.moved.updated(ash)) == 12
}

test "a sweep of one table doesn't make another table of the same store late" {
  var world = World(3)
  var a_ages = Table.new(world.stores[0]), b_ages = Table.new(world.stores[1])
  ash = world.spawn(0, 12)
  a_ages.set(world.stores[0], ash, 7)
  move = world.move(0, 1, [ash])
  world.sweep(0)
  expect world.follow(move) fails FollowedTooLate {}
  a_ages.move_to(edit b_ages, world.stores[1], move.moved)
  expect b_ages.get(world.stores[1], move.moved.updated(ash)) == 7
  expect world.value(1, move.moved.updated(ash)) is none
}

test "a move can be followed again, until a set or a sweep" {
  var world = three_zones()
  ash = world.spawn(0, 12)
  move = world.move(0, 1, [ash])
  for _ in 0..2 {
    world.follow(move)
    expect world.value(1, move.moved.updated(ash)) == 12
  }

  if each(true, false) { world.sweep(0) } else { _ = world.spawn(0, 5) }
  expect world.follow(move) fails FollowedTooLate {}
  expect world.value(1, move.moved.updated(ash)) == 12
}

test "a table in the middle refuses if it was swept, before or after the value came to it" {
  var world = three_zones()
  ash = world.spawn(0, 12)
  first = world.move(0, 1, [ash])
  second = world.move(1, 2, [first.moved.updated(ash)])
  for is_sweep in each([false, true], [true, false]) {
    if is_sweep { world.sweep(1) } else { world.follow(first) }
  }

  expect world.follow(second) fails FollowedTooLate {}
  expect world.value(2, second.moved.updated(first.moved.updated(ash))) is none
}

test "a table that was made after a move may follow it, until its own first set or sweep" {
  var world = three_zones()
  move = world.move(0, 1, [])
  world.sweep(0)
  world.replace_table(0)
  world.follow(move)
  if each(true, false) { world.sweep(0) } else { _ = world.spawn(0, 5) }
  expect world.follow(move) fails FollowedTooLate {}
}

test "a refusal can be printed" {
  expect "{FollowedTooLate {}}"
    == "the side table has had a set or a sweep since the move, "
      + "or was loaded from a save made since, so its values may be lost"
}

type Step =
  | spawn(Zone, u8?)
  | remove(Zone, u8)
  | move(Zone, Bool, List<u8>)
  | trim(Zone)
  | follow(u8)
  | follow_again(u8)
  | sweep(Zone)
  | new_table(Zone)
  | set(Zone, u8, u8)
  | refused_set(Zone)
  | edit_value(Zone, u8, u8)
  | remove_value(Zone, u8)

// Where an object is now, the handles that it has had, and the last value that it was given. It's
// excused from ending with that value if the caller removed one, or was told of a loss.
data Tracked { zone: Size, trail: List<Key>, value: Int?, is_excused: Bool = false }

fn Tracked.handle(self) -> Key { @trail[@trail.size - 1] }

// A move, whether its table has had a sweep or a successful set since, and whether it's older than
// that table.
type Made { move: Move, is_too_late: Bool = false, is_older: Bool = false }

// `values` is a model of all three tables, in which no handle's value gives way to another's.
type Run {
  world: World,
  objects: List<Tracked> = [],
  values: Map<Key, Int> = Map(),
  brought_late: Set<Key> = Set(),  // Those of `values` that came after their objects had left.
  late: List<Made> = [],
  done: List<Made> = [],
}

fn zone_of(handle: Key) -> Int { Int(Layout {}.fields(handle).owner) }

fn Run.can_save(self, zone: Zone) -> Bool {
  var save = Save(@world.registry)
  save.add_store(@world.stores[zone], text_bytes)
  @world.add_table(edit save, zone) catch SaveError.move_not_followed { return false }
  true
}

fn brings(move: Move, handle: Key) -> Bool {
  var is_brought = false
  move.moved.each((_, new_handle) => { is_brought = is_brought or new_handle == handle })
  is_brought
}

// Whether a late move took an object whose value has an earlier move to follow first.
fn Run.is_blocked(self, index: Size) -> Bool {
  var is_blocked = false
  @late[index].move.moved.each((old_handle, _) => {
    is_blocked = is_blocked or @late[..index].any(earlier => brings(earlier.move, old_handle))
  })

  is_blocked
}

// Returns false if the table refused.
fn Run.try_to_follow(edit self, made: Made) -> Bool {
  var is_refused = false
  @world.follow(made.move) catch FollowedTooLate {} { is_refused = true }
  expect is_refused == made.is_too_late
  not is_refused
}

fn Run.follow(edit self, index: Size) {
  made = @late.remove(index)
  moved = made.move.moved
  if @try_to_follow(made) {
    moved.each((old_handle, new_handle) => {
      @brought_late.swap_remove(old_handle)
      if @values.swap_remove(old_handle) is some(value) and not @values.has(new_handle) {
        @values[new_handle] = value
        if not @world.stores[made.move.to].has(new_handle) { @brought_late.add(new_handle) }
      }
    })
  } else {
    for edit object in @objects {
      if object.trail.any(handle => moved.get(handle) is not none) { object.is_excused = true }
    }
  }

  @done.push(made)
}

fn Run.replace_table(edit self, zone: Zone) {
  @world.replace_table(zone)
  for handle in @values.keys().filter(handle => zone_of(handle) == zone) {
    @values.swap_remove(handle)
    @brought_late.swap_remove(handle)
    for edit object in @objects {
      if object.trail.has(handle) { object.is_excused = true }
    }
  }

  for edit made in @late { made.note_new_table(zone) }
  for edit made in @done { made.note_new_table(zone) }
}

fn Made.note_new_table(edit self, zone: Zone) {
  if @move.from == zone {
    @is_too_late = false
    @is_older = true
  }
}

fn Run.note_set_or_sweep(edit self, zone: Zone) {
  @brought_late.retain(handle => zone_of(handle) != zone)
  for edit made in @late {
    made.is_too_late = made.is_too_late or made.move.from == zone
  }

  for edit made in @done {
    made.is_too_late = made.is_too_late or made.move.from == zone
  }
}

fn Run.note_value(edit self, handle: Key, value: Int) {
  @values[handle] = value
  for edit object in @objects {
    if object.handle() == handle { object.value = value }
  }
}

fn Run.apply(edit self, step: Step) {
  match step {
    :spawn(zone, value) => {
      handle = @world.spawn(zone, value.map(n => Int(n)))
      @objects.push(Tracked { zone, trail: [handle], value: none })
      if value is some(given) {
        @note_value(handle, given)
        @note_set_or_sweep(zone)
      }
    }
    :remove(zone, pick) => for handle in @world.picked(zone, [pick]) {
      _ = @world.stores[zone].remove(handle)
      @objects.retain(object => object.handle() != handle)
    }
    :move(from, is_forward, picks) => {
      move =
        @world.move(from, (from + if is_forward { 1 } else { 2 }) % 3, @world.picked(from, picks))
      for edit object in @objects {
        if move.moved.get(object.handle()) is some(handle) {
          object.zone = move.to
          object.trail.push(handle)
        }
      }

      @late.push(Made { move })
    }
    :trim(zone) => _ = @world.stores[zone].trim()
    :follow(pick) => if not @late.is_empty() and not @is_blocked(Int(pick) % @late.size) {
      @follow(Int(pick) % @late.size)
    }
    :follow_again(pick) => if not @done.is_empty() {
      _ = @try_to_follow(@done[Int(pick) % @done.size])
    }
    :sweep(zone) => {
      @world.sweep(zone)
      @note_set_or_sweep(zone)
    }
    :new_table(zone) => @replace_table(zone)
    :set(zone, pick, value) => for handle in @world.picked(zone, [pick]) {
      @world.set(zone, handle, value)
      @note_value(handle, value)
      @note_set_or_sweep(zone)
    }
    :refused_set(zone) => {
      expect @world.set(zone, Key.from_word(u64.max_value()), 0) fails NoSuchObject {}
    }
    :edit_value(zone, pick, new_value) => for handle in @world.picked(zone, [pick]) {
      if edit @world.tables[zone].get(@world.stores[zone], handle) is some(value) {
        value = new_value
      }

      if @values.has(handle) { @note_value(handle, new_value) }
    }
    :remove_value(zone, pick) => for handle in @world.picked(zone, [pick]) {
      removed = @world.unset(zone, handle)
      expect removed == @values.swap_remove(handle)
      for edit object in @objects {
        if removed is not none and object.handle() == handle { object.is_excused = true }
      }
    }
  }
}

fn Run.expect_values(self) {
  for object in @objects {
    expect @world.value(object.zone, object.handle()) == @values.get(object.handle())
  }
}

// A table has to be refused for a later move, or a value that's waiting. Otherwise it has to be
// saved, unless it has a value that came after its object had left, which may or may not be
// waiting.
fn Run.expect_saves(self) {
  for zone in 0..3 {
    due = @late.filter(made => made.move.from == zone and not made.is_too_late)
    is_waiting =
      due.any(made => @values.any((handle, _) => made.move.moved.get(handle) is not none))
    if is_waiting or due.any(made => not made.is_older) {
      expect not @can_save(zone)
    } else if not @brought_late.any(handle => zone_of(handle) == zone) {
      expect @can_save(zone)
    }
  }
}

// A careful caller makes no `set` or `sweep` on a table that has a move to follow. Without that,
// few long chains of moves would be followed to their end.
fn Run.is_careful(self, step: Step) -> Bool {
  match step {
    :spawn(zone, some(_)) | :set(zone, _, _) | :sweep(zone) =>
      not @late.any(made => made.move.from == zone)
    else => true
  }
}

test "each object ends with its latest value, unless a table refuses" (steps: List<Step>) {
  is_careful = each(true, false)
  var run = Run { world: three_zones() }
  for n in 0..6 { run.apply(:spawn(n % 3, u8(n))) }
  for step in steps {
    if not is_careful or run.is_careful(step) { run.apply(step) }
    run.expect_values()
  }

  while not run.late.is_empty() { run.follow(0) }
  run.expect_values()
  for object in run.objects {
    expect object.is_excused or run.world.value(object.zone, object.handle()) == object.value
  }
}

test "a table is saved unless it has a later move to follow, or a value that may be waiting" (
  before: List<Step>,
  after: List<Step>,
) {
  var run = Run { world: three_zones() }
  for n in 0..9 { run.apply(:spawn(n % 3, u8(n))) }

  // An object passes through the middle zone, whose table is then replaced. So it has older moves.
  opening: List<Step> = [:move(0, true, [0]), :move(1, true, [3])]
  for step in opening + before.first_items(3) + [:new_table(1)] + after {
    if run.is_careful(step) or step is :sweep(_) { run.apply(step) }
    run.expect_saves()
  }

  while not run.late.is_empty() {
    run.follow(0)
    run.expect_saves()
  }

  run.expect_values()
}
