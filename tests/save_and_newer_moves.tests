// After going back to a save, a caller follows a move that was made since, which it mustn't.
import handles { FollowedTooLate, Save, SaveError, UnknownMove, load }
import ./support/codecs { bytes_text, text_bytes }
import ./support/session { Bits, Session, Side, Step, StoreStep }
import ./support/world { Move, World, ash }

test "after going back to a save, a newer move is refused and the values stay" {
  var world = World.with_ash()
  bytes = world.saved()
  newer = world.move(0, 1, [ash])
  var loaded = World.load(bytes), message = ""
  expect loaded.follow(newer) fails UnknownMove {}
  loaded.follow(newer) catch error { message = "{error}" }
  expect loaded.value(0, ash) == 12 and loaded.saved() == bytes
  expect message.contains("never handed out")

  // The loaded store's own move has the same number, and mustn't count as followed.
  move = loaded.move(0, 1, [ash])
  expect loaded.saved() fails SaveError.move_not_followed
  loaded.follow(move)
  expect loaded.value(1, move.moved.updated(ash)) == 12
}

test "a newer move is unknown whatever its number, and too late after a sweep" {
  var world = World.with_ash(3)
  bytes = world.saved()
  newer = world.move(0, 1, [ash])
  var loaded = World.load(bytes, 3)
  _ = loaded.move(0, 1, [])
  expect loaded.follow(newer) fails UnknownMove {}
  loaded.sweep(0)
  expect loaded.follow(newer) fails FollowedTooLate {}
  expect loaded.value(0, ash) == 12
}

test "a newer move that took nothing doesn't stand in for the loaded store's own" {
  var world = World.with_ash()
  bytes = world.saved()
  newer = world.move(0, 1, [])
  var loaded = World.load(bytes)
  loaded.follow(newer)
  move = loaded.move(0, 1, [ash])
  expect loaded.saved() fails SaveError.move_not_followed

  loaded.follow(move)
  again = loaded.reloaded()
  expect again.value(1, move.moved.updated(ash)) == 12
}

// Whether the move's target has yet to hand out one of its new handles. That's found by wearing out
// a copy of the store.
fn is_before(session: Session, move: Move) -> Bool {
  var save = Save(session.world.registry)
  save.add_store(session.world.stores[move.to], text_bytes)
  bytes = save.finish()
  var (_, loading) = load(bytes)
  var store = loading.next_store(bytes_text), is_to_come = false
  store.clear()
  while not store.is_full() {
    handle = store.insert("")
    move.moved.each((_, new_handle) => { is_to_come = is_to_come or new_handle == handle })
    _ = store.remove(handle)
  }

  is_to_come
}

fn save_answer(session: Session) -> Text {
  bytes = session.world.saved() catch error { return "{error}" }
  "{bytes.map(byte => Int(byte))}"
}

test "a newer move is refused just if it has a handle that's to come, and then changes nothing" (
  slot_bits: Bits,
  generation_bits: Bits,
  undone: List<StoreStep>,
  redone: List<StoreStep>,
  after: List<Step>,
) {
  var original = Session(slot_bits, generation_bits)
  _ = original.answer(:store(:insert(0, 1)))
  _ = original.answer(:set(0, 0, 2))
  bytes = original.world.saved()
  for step in undone + [:move(0, [0, 1])] { _ = original.answer(:store(step)) }

  // The twin is spared the moves that should be refused.
  var loaded = Session.load(bytes), twin = Session.load(bytes)
  for step in redone {
    expect loaded.answer(:store(step)) == twin.answer(:store(step))
  }

  for made in original.moves {
    var is_refused = false
    loaded.world.follow(made.move) catch UnknownMove {} { is_refused = true }
    expect is_refused == is_before(loaded, made.move)
    if not is_refused { twin.world.follow(made.move) }
  }

  for step in [Step.store(:move(0, [0]))] + after {
    expect loaded.answer(step) == twin.answer(step)
    expect loaded.state() == twin.state() and save_answer(loaded) == save_answer(twin)
  }
}

test "whichever newer moves took nothing, a table is only saved once it has followed its own" (
  undone: List<Side>,
  steps: List<Step>,
) {
  var original = Session(2, 2)
  for step in List.filled_by(6, n => Step.store(:insert(n % 2, 1))) { _ = original.apply(step) }
  var loaded = Session { world: original.world.reloaded() }
  for side in undone { _ = original.apply(:store(:move(side, []))) }
  for made in original.moves { loaded.world.follow(made.move) }

  for step in steps {
    _ = loaded.answer(step)
    due = loaded.moves.filter(made => made.is_due)
    if due.any(made => made.move.moved.size() > 0) {
      expect loaded.world.saved() fails SaveError.move_not_followed
    } else if due.is_empty() {
      expect loaded.world.saved() succeeds
    }
  }
}
