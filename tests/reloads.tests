// Saves a world after random steps, and takes the same later steps in the original and in the one
// that's loaded. The layouts are tiny, so that slots are soon reused, retired and exhausted.
import handles { FollowedTooLate, Layout, Save, SaveError, UnknownMove, load }
import ./support/codecs { bytes_number, bytes_text, text_bytes }
import ./support/world { Key, Move, World }

type Bits = Int where 0 <= it <= 2
type Side = Int where 0 <= it <= 1

// A pick chooses among a store's live objects.
type StoreStep =
  | insert(Side, u8)
  | churn(Side)
  | remove(Side, u8)
  | move(Side, List<u8>)
  | trim(Side)
  | new_store

type Step = store(StoreStep) | set(Side, u8, u8) | unset(Side, u8) | sweep(Side) | follow(u8)

// A move is due until its table has followed it, or has had a set or a sweep.
type Made { move: Move, is_due: Bool = true }

// A world, and the moves that have been made in it.
type Session { world: World, moves: List<Made> = [] }

fn Session.new(slot_bits: Bits, generation_bits: Bits) -> Session {
  Session { world: World(2, Layout { slot_bits, generation_bits, owner_bits: 2 }) }
}

fn Session.load(bytes: [u8]) -> Session { Session { world: World.load(bytes) } }

fn Session.note_set_or_sweep(edit self, side: Side) {
  for edit made in @moves { made.is_due = made.is_due and made.move.from != side }
}

// Returns the words or the count that the step gave, which the state may not show.
fn Session.apply(edit self, step: Step) -> List<u64> {
  var words = List<u64>()
  match step {
    :store(:insert(side, object)) => _ = @world.stores[side].insert("{object}")
    :store(:churn(side)) => {
      handle = @world.stores[side].insert("")
      _ = @world.stores[side].remove(handle)
      words.push(handle.word)
    }
    :store(:remove(side, pick)) => for handle in @world.picked(side, [pick]) {
      _ = @world.stores[side].remove(handle)
    }
    :store(:move(from, picks)) => {
      @moves.push(Made { move: @world.move(from, 1 - from, @world.picked(from, picks)) })
    }
    :store(:trim(side)) => words.push(u64(@world.stores[side].trim()))
    :store(:new_store) => {
      var store = @world.registry.new_store<Text>()
      words.push(store.insert("").word)
    }
    :set(side, pick, value) => for handle in @world.picked(side, [pick]) {
      @world.set(side, handle, value)
      @note_set_or_sweep(side)
    }
    :unset(side, pick) => for handle in @world.picked(side, [pick]) {
      _ = @world.unset(side, handle)
    }
    :sweep(side) => {
      @world.sweep(side)
      @note_set_or_sweep(side)
    }
    :follow(pick) => if not @moves.is_empty() {
      index = Int(pick) % @moves.size
      @world.follow(@moves[index].move)
      @moves[index].is_due = false
    }
  }

  words
}

fn Session.answer(edit self, step: Step) -> Text {
  words = @apply(step) catch error { return "{error}" }
  "{words}"
}

// All that a caller can see, for every word that the layout has.
fn Session.state(self) -> Text {
  var state = ""
  for side, store in @world.stores {
    state.add("{store.handles().map(handle => handle.word)} {store.objects()}")
    state.add(" {store.retired_count()} {store.is_full()}")
    @world.tables[side].each(store, (handle, value) => state.add(" {handle.word}={value}"))
    for word in 0..64 {
      handle = Key.from_word(u64(word))
      if store.get(handle) is some(object) { state.add(" {word}:{object}") }
      if @world.tables[side].get(store, handle) is some(value) { state.add(" {word}:={value}") }
    }
  }

  state
}

test "what's loaded answers every later call as what was saved does" (
  slot_bits: Bits,
  generation_bits: Bits,
  before: List<Step>,
  between: List<StoreStep>,
  after: List<Step>,
) {
  var original = Session(slot_bits, generation_bits)
  for side in 0..2 {
    _ = original.answer(:store(:insert(side, 1)))
    _ = original.answer(:set(side, 0, 2))
  }

  for step in before { _ = original.answer(step) }
  if original.moves.any(made => made.is_due) {
    expect original.world.saved() fails SaveError.move_not_followed
  }

  earlier_moves = replace(edit original.moves, [])
  for made in earlier_moves {
    if made.is_due { original.world.follow(made.move) }
  }

  bytes = original.world.saved()
  var (registry, loading) = load(bytes)
  stores = List.filled_by(2, _ => loading.next_store(bytes_text))
  var loaded = Session { world: World { registry, stores, tables: [] } }
  for step in between {
    expect loaded.answer(:store(step)) == original.answer(:store(step))
  }

  loaded.world.tables = loaded.world.stores.map(store => loading.next_table(store, bytes_number))
  expect not between.is_empty() or loaded.world.saved() == bytes
  for made in earlier_moves {
    expect loaded.world.follow(made.move) fails FollowedTooLate {}
  }

  expect loaded.state() == original.state()
  for step in after + List.filled_by(8, pick => Step.follow(u8(pick))) {
    expect loaded.answer(step) == original.answer(step)
    expect loaded.state() == original.state()
  }
}

// Whether the move's target has yet to hand out one of its new handles. That's found by wearing out
// a copy of the store.
fn Session.is_before(self, move: Move) -> Bool {
  var save = Save(@world.registry)
  save.add_store(@world.stores[move.to], text_bytes)
  bytes = save.finish()
  var (_, loading) = load(bytes)
  var store = loading.next_store(bytes_text), is_before = false
  store.clear()
  while not store.is_full() {
    handle = store.insert("")
    move.moved.each((_, new_handle) => { is_before = is_before or new_handle == handle })
    _ = store.remove(handle)
  }

  is_before
}

fn Session.save_answer(self) -> Text {
  bytes = @world.saved() catch error { return "{error}" }
  "{bytes.map(byte => Int(byte))}"
}

test "a newer move is refused just if it has a handle that's to come, and then changes nothing" (
  slot_bits: Bits,
  generation_bits: Bits,
  undone: List<StoreStep>,
  redone: List<StoreStep>,
  after: List<Step>,
) {
  var original = Session(slot_bits, generation_bits)
  _ = original.answer(:store(:insert(0, 1)))
  _ = original.answer(:set(0, 0, 2))
  bytes = original.world.saved()
  for step in undone + [:move(0, [0, 1])] { _ = original.answer(:store(step)) }

  // The twin is spared the moves that should be refused.
  var loaded = Session.load(bytes), twin = Session.load(bytes)
  for step in redone {
    expect loaded.answer(:store(step)) == twin.answer(:store(step))
  }

  for made in original.moves {
    var is_refused = false
    loaded.world.follow(made.move) catch UnknownMove {} { is_refused = true }
    expect is_refused == loaded.is_before(made.move)
    if not is_refused { twin.world.follow(made.move) }
  }

  for step in [Step.store(:move(0, [0]))] + after {
    expect loaded.answer(step) == twin.answer(step)
    expect loaded.state() == twin.state() and loaded.save_answer() == twin.save_answer()
  }
}

test "whichever newer moves took nothing, a table is only saved once it has followed its own" (
  undone: List<Side>,
  steps: List<Step>,
) {
  var original = Session(2, 2)
  for step in List.filled_by(6, n => Step.store(:insert(n % 2, 1))) { _ = original.apply(step) }
  var loaded = Session { world: original.world.reloaded() }
  for side in undone { _ = original.apply(:store(:move(side, []))) }
  for made in original.moves { loaded.world.follow(made.move) }

  for step in steps {
    _ = loaded.answer(step)
    due = loaded.moves.filter(made => made.is_due)
    if due.any(made => made.move.moved.size() > 0) {
      expect loaded.world.saved() fails SaveError.move_not_followed
    } else if due.is_empty() {
      expect loaded.world.saved() succeeds
    }
  }
}

test "a table is refused just if its store has gained or lost an object since it was added" (
  slot_bits: Bits,
  generation_bits: Bits,
  before: List<StoreStep>,
  between: (StoreStep, StoreStep, StoreStep),
) {
  var session = Session(slot_bits, generation_bits)
  for step in before { _ = session.answer(:store(step)) }

  var save = Save(session.world.registry), has_changed = false
  save.add_store(session.world.stores[0], text_bytes)
  for step in [between.0, between.1, between.2, :trim(0)] {
    size = session.world.stores[0].size()
    has_changed = has_changed or (step is :churn(0) and not session.world.stores[0].is_full())
    _ = session.answer(:store(step))
    has_changed = has_changed or session.world.stores[0].size() != size
  }

  var refusal: SaveError? = none
  session.world.sweep(0)
  session.world.add_table(edit save, 0) catch error { refusal = error }
  expect refusal == if has_changed { some(SaveError.store_changed) } else { none }
}

test "generations and slots that are kept in other ways when they're large come back too" {
  var original = Session { world: World(2, Layout {}) }

  // Past 256 generations a store's links are wide, and past 65,536 a table's row is aged.
  for _ in 0..70_000 { _ = original.apply(:store(:churn(0))) }
  for number in 0..2000 {
    _ = original.world.spawn(0, if number % 100 == 0 { -number } else { none }, "{number}")
  }

  original.world.stores[0].retain((_, edit name) => name.to_int().map(number => number % 3) != 1)
  var loaded = Session { world: original.world.reloaded() }
  expect loaded.state() == original.state()
  for (handle, name) in original.world.stores[0].entries() {
    expect loaded.world.stores[0].get(handle) == name
  }

  for _ in 0..700 {
    expect loaded.world.spawn(0, none) == original.world.spawn(0, none)
  }
}
