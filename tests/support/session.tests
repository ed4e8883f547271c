// Random steps on a world of two zones, for the generated tests of saving and loading. The layouts
// are tiny, so that slots are soon reused, retired and exhausted.
import handles { Layout }
import ./world { Key, Move, World }

pub type Bits = Int where 0 <= it <= 2
pub type Side = Int where 0 <= it <= 1

// A pick chooses among a store's live objects.
pub type StoreStep =
  | insert(Side, u8)
  | churn(Side)
  | remove(Side, u8)
  | move(Side, List<u8>)
  | trim(Side)
  | new_store

pub type Step = store(StoreStep) | set(Side, u8, u8) | unset(Side, u8) | sweep(Side) | follow(u8)

// A move is due until its table has followed it, or has had a set or a sweep.
pub data Made { move: Move, is_due: Bool = true }

// A world, and the moves that have been made in it.
pub data Session { world: World, moves: List<Made> = [] }

pub fn Session.new(slot_bits: Bits, generation_bits: Bits) -> Session {
  Session { world: World(2, Layout { slot_bits, generation_bits, owner_bits: 2 }) }
}

pub fn Session.load(bytes: [u8]) -> Session { Session { world: World.load(bytes) } }

fn Session.note_set_or_sweep(edit self, side: Side) {
  for edit made in @moves { made.is_due = made.is_due and made.move.from != side }
}

// Returns the words or the count that the step gave, which the state may not show.
pub fn Session.apply(edit self, step: Step) -> List<u64> {
  var words = List<u64>()
  match step {
    :store(:insert(side, object)) => _ = @world.stores[side].insert("{object}")
    :store(:churn(side)) => {
      handle = @world.stores[side].insert("")
      _ = @world.stores[side].remove(handle)
      words.push(handle.word)
    }
    :store(:remove(side, pick)) => for handle in @world.picked(side, [pick]) {
      _ = @world.stores[side].remove(handle)
    }
    :store(:move(from, picks)) => {
      @moves.push(Made { move: @world.move(from, 1 - from, @world.picked(from, picks)) })
    }
    :store(:trim(side)) => words.push(u64(@world.stores[side].trim()))
    :store(:new_store) => {
      var store = @world.registry.new_store<Text>()
      words.push(store.insert("").word)
    }
    :set(side, pick, value) => for handle in @world.picked(side, [pick]) {
      @world.set(side, handle, value)
      @note_set_or_sweep(side)
    }
    :unset(side, pick) => for handle in @world.picked(side, [pick]) {
      _ = @world.unset(side, handle)
    }
    :sweep(side) => {
      @world.sweep(side)
      @note_set_or_sweep(side)
    }
    :follow(pick) => if not @moves.is_empty() {
      index = Int(pick) % @moves.size
      @world.follow(@moves[index].move)
      @moves[index].is_due = false
    }
  }

  words
}

pub fn Session.answer(edit self, step: Step) -> Text {
  words = @apply(step) catch error { return "{error}" }
  "{words}"
}

// All that a caller can see, for every word that the layout has.
pub fn Session.state(self) -> Text {
  var state = ""
  for side, store in @world.stores {
    state.add("{store.handles().map(handle => handle.word)} {store.objects()}")
    state.add(" {store.retired_count()} {store.is_full()}")
    @world.tables[side].each(store, (handle, value) => state.add(" {handle.word}={value}"))
    for word in 0..64 {
      handle = Key.from_word(u64(word))
      if store.get(handle) is some(object) { state.add(" {word}:{object}") }
      if @world.tables[side].get(store, handle) is some(value) { state.add(" {word}:={value}") }
    }
  }

  state
}
