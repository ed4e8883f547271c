// Saves a world after random steps, and takes the same later steps in the original and in the one
// that's loaded. The layouts are tiny, so that slots are soon reused, retired and exhausted.
import handles {
  FollowedTooLate, Handle, Layout, Registry, Replacements, Save, SaveError, SideTable, Store,
  UnknownMove, load,
}
import ./saving { bytes_number, number_bytes }

type Bits = Int where 0 <= it <= 2
type Side = Int where 0 <= it <= 1

// A pick chooses among a store's live objects.
type StoreStep =
  | insert(Side, u8)
  | churn(Side)
  | remove(Side, u8)
  | move(Side, List<u8>)
  | trim(Side)
  | new_store

type Step = store(StoreStep) | set(Side, u8, u8) | unset(Side, u8) | sweep(Side) | follow(u8)

// A move is due until its table has followed it, or has had a set or a sweep.
type Move { from: Side, moved: Replacements<Int>, is_due: Bool = true }

type World {
  registry: Registry,
  stores: List<Store<Int>>,
  tables: List<SideTable<Int, Int>>,
  moves: List<Move> = [],
}

fn World.new(slot_bits: Bits, generation_bits: Bits) -> World {
  var registry = Registry(Layout { slot_bits, generation_bits, owner_bits: 2 })
  stores = List.filled_by(2, _ => registry.new_store<Int>())
  tables = stores.map(store => SideTable<Int, Int>.new(store))
  World { registry, stores, tables }
}

fn World.picked(self, side: Side, picks: [u8]) -> List<Handle<Int>> {
  live = @stores[side].handles()
  if live.is_empty() { [] } else { picks.map(pick => live[Int(pick) % live.size]) }
}

fn World.give_up_moves(edit self, side: Side) {
  for edit move in @moves { move.is_due = move.is_due and move.from != side }
}

fn World.follow(edit self, move: Move) {
  @tables.edit_two(move.from, 1 - move.from, (edit source, edit target) => {
    source.move_to(edit target, @stores[1 - move.from], move.moved)
  })
}

// Returns the words or the count that the step gave, which the state may not show.
fn World.apply(edit self, step: Step) -> List<u64> {
  var words = List<u64>()
  match step {
    :store(:insert(side, object)) => _ = @stores[side].insert(object)
    :store(:churn(side)) => {
      handle = @stores[side].insert(0)
      _ = @stores[side].remove(handle)
      words.push(handle.word)
    }
    :store(:remove(side, pick)) => for handle in @picked(side, [pick]) {
      _ = @stores[side].remove(handle)
    }
    :store(:move(from, picks)) => {
      handles = @picked(from, picks)
      moved = @stores.edit_two(from, 1 - from, (edit source, edit target) => {
        source.move_to(edit target, handles)
      })

      @moves.push(Move { from, moved })
    }
    :store(:trim(side)) => words.push(u64(@stores[side].trim()))
    :store(:new_store) => {
      var store = @registry.new_store<Int>()
      words.push(store.insert(0).word)
    }
    :set(side, pick, value) => for handle in @picked(side, [pick]) {
      @tables[side].set(@stores[side], handle, value)
      @give_up_moves(side)
    }
    :unset(side, pick) => for handle in @picked(side, [pick]) {
      _ = @tables[side].remove(@stores[side], handle)
    }
    :sweep(side) => {
      @tables[side].sweep(@stores[side])
      @give_up_moves(side)
    }
    :follow(pick) => if not @moves.is_empty() {
      index = Int(pick) % @moves.size
      @follow(copy @moves[index])
      @moves[index].is_due = false
    }
  }

  words
}

fn World.answer(edit self, step: Step) -> Text {
  words = @apply(step) catch error { return "{error}" }
  "{words}"
}

// All that a caller can see, for every word that the layout has.
fn World.state(self) -> Text {
  var state = ""
  for side, store in @stores {
    state.add("{store.handles().map(handle => handle.word)} {store.objects()}")
    state.add(" {store.retired_count()} {store.is_full()}")
    @tables[side].each(store, (handle, value) => state.add(" {handle.word}={value}"))
    for word in 0..64 {
      handle = Handle<Int>.from_word(u64(word))
      if store.get(handle) is some(object) { state.add(" {word}:{object}") }
      if @tables[side].get(store, handle) is some(value) { state.add(" {word}:={value}") }
    }
  }

  state
}

fn World.saved(self) -> List<u8> {
  var save = Save(@registry)
  for store in @stores { save.add_store(store, number_bytes) }
  for side, table in @tables { save.add_table(table, @stores[side], number_bytes) }
  save.finish()
}

fn World.load(bytes: [u8]) -> World {
  var (registry, loading) = load(bytes)
  stores = List.filled_by(2, _ => loading.next_store(bytes_number))
  tables = stores.map(store => loading.next_table(store, bytes_number))
  World { registry, stores, tables }
}

test "what's loaded answers every later call as what was saved does" (
  slot_bits: Bits,
  generation_bits: Bits,
  before: List<Step>,
  between: List<StoreStep>,
  after: List<Step>,
) {
  var world = World(slot_bits, generation_bits)
  for side in 0..2 {
    _ = world.answer(:store(:insert(side, 1)))
    _ = world.answer(:set(side, 0, 2))
  }

  for step in before { _ = world.answer(step) }
  if world.moves.any(move => move.is_due) { expect world.saved() fails SaveError.move_not_followed }

  earlier_moves = replace(edit world.moves, [])
  for move in earlier_moves {
    if move.is_due { world.follow(move) }
  }

  bytes = world.saved()
  var (registry, loading) = load(bytes)
  stores = List.filled_by(2, _ => loading.next_store(bytes_number))
  var loaded = World { registry, stores, tables: [] }
  for step in between {
    expect loaded.answer(:store(step)) == world.answer(:store(step))
  }

  loaded.tables = loaded.stores.map(store => loading.next_table(store, bytes_number))
  expect not between.is_empty() or loaded.saved() == bytes
  for move in earlier_moves { expect loaded.follow(move) fails FollowedTooLate {} }

  expect loaded.state() == world.state()
  for step in after + List.filled_by(8, pick => Step.follow(u8(pick))) {
    expect loaded.answer(step) == world.answer(step)
    expect loaded.state() == world.state()
  }
}

// Whether the move's target has yet to hand out one of its new handles. That's found by wearing out
// a copy of the store.
fn World.is_before(self, move: Move) -> Bool {
  var save = Save(@registry)
  save.add_store(@stores[1 - move.from], number_bytes)
  bytes = save.finish()
  var (_, loading) = load(bytes)
  var store = loading.next_store(bytes_number), is_before = false
  store.clear()
  while not store.is_full() {
    handle = store.insert(0)
    move.moved.each((_, new_handle) => { is_before = is_before or new_handle == handle })
    _ = store.remove(handle)
  }

  is_before
}

fn World.save_answer(self) -> Text {
  bytes = @saved() catch error { return "{error}" }
  "{bytes.map(byte => Int(byte))}"
}

test "a newer move is refused just if it has a handle that's to come, and then changes nothing" (
  slot_bits: Bits,
  generation_bits: Bits,
  undone: List<StoreStep>,
  redone: List<StoreStep>,
  after: List<Step>,
) {
  var world = World(slot_bits, generation_bits)
  _ = world.answer(:store(:insert(0, 1)))
  _ = world.answer(:set(0, 0, 2))
  bytes = world.saved()
  for step in undone + [:move(0, [0, 1])] { _ = world.answer(:store(step)) }

  // The twin is spared the moves that should be refused.
  var loaded = World.load(bytes), twin = World.load(bytes)
  for step in redone {
    expect loaded.answer(:store(step)) == twin.answer(:store(step))
  }

  for move in world.moves {
    var is_refused = false
    loaded.follow(move) catch UnknownMove {} { is_refused = true }
    expect is_refused == loaded.is_before(move)
    if not is_refused { twin.follow(move) }
  }

  for step in [Step.store(:move(0, [0]))] + after {
    expect loaded.answer(step) == twin.answer(step)
    expect loaded.state() == twin.state() and loaded.save_answer() == twin.save_answer()
  }
}

test "whichever newer moves took nothing, a table is only saved once it has followed its own" (
  undone: List<Side>,
  steps: List<Step>,
) {
  var world = World(2, 2)
  for step in List.filled_by(6, n => Step.store(:insert(n % 2, 1))) { _ = world.apply(step) }
  var loaded = World.load(world.saved())
  for side in undone { _ = world.apply(:store(:move(side, []))) }
  for move in world.moves { loaded.follow(move) }

  for step in steps {
    _ = loaded.answer(step)
    due = loaded.moves.filter(move => move.is_due)
    if due.any(move => move.moved.size() > 0) {
      expect loaded.saved() fails SaveError.move_not_followed
    } else if due.is_empty() {
      expect loaded.saved() succeeds
    }
  }
}

test "a table is refused just if its store has gained or lost an object since it was added" (
  slot_bits: Bits,
  generation_bits: Bits,
  before: List<StoreStep>,
  between: (StoreStep, StoreStep, StoreStep),
) {
  var world = World(slot_bits, generation_bits)
  for step in before { _ = world.answer(:store(step)) }

  var save = Save(world.registry), has_changed = false
  save.add_store(world.stores[0], number_bytes)
  for step in [between.0, between.1, between.2, :trim(0)] {
    size = world.stores[0].size()
    has_changed = has_changed or (step is :churn(0) and not world.stores[0].is_full())
    _ = world.answer(:store(step))
    has_changed = has_changed or world.stores[0].size() != size
  }

  var refusal: SaveError? = none
  world.tables[0].sweep(world.stores[0])
  save.add_table(world.tables[0], world.stores[0], number_bytes) catch error { refusal = error }
  expect refusal == if has_changed { some(SaveError.store_changed) } else { none }
}

test "generations and slots that are kept in other ways when they're large come back too" {
  var world = World(0, 0)
  world.registry = Registry()
  world.stores = List.filled_by(2, _ => world.registry.new_store<Int>())
  world.tables = world.stores.map(store => SideTable<Int, Int>.new(store))

  // Past 256 generations a store's links are wide, and past 65,536 a table's row is aged.
  for _ in 0..70_000 { _ = world.apply(:store(:churn(0))) }
  for number in 0..2000 {
    handle = world.stores[0].insert(number)
    if number % 100 == 0 { world.tables[0].set(world.stores[0], handle, -number) }
  }

  world.stores[0].retain((_, edit number) => number % 3 != 1)
  var loaded = World.load(world.saved())
  expect loaded.state() == world.state()
  for (handle, number) in world.stores[0].entries() {
    expect loaded.stores[0].get(handle) == number
  }

  for _ in 0..700 {
    expect loaded.stores[0].insert(0) == world.stores[0].insert(0)
  }
}
