// Runs random steps on two stores and on a plain model, and compares them after each step. The
// model is written from the spec, and just remembers every handle that was ever handed out. The
// layouts are tiny, so that slots are soon reused, retired and exhausted.
import handles {
  Full, Handle, Layout, MoveError, NoSuchObject, Registry, Replacements, SideTable, Store,
}

type Bits = Int where 0 <= it <= 2
type Side = Int where 0 <= it <= 1

// A pick chooses among all the handles so far: live, stale or the other store's.
type Step =
  | insert(Side, u8)
  | churn(Side)
  | remove(Side, u8)
  | overwrite(Side, u8, u8)
  | invert_all(Side)
  | keep_even(Side)
  | clear(Side)
  | trim(Side)
  | tag(Side, u8, u8)
  | untag(Side, u8)
  | sweep(Side)
  | move_any(Side, List<u8>)
  | move_live(Side, List<u8>)

data Issued { handle: Handle<u8>, side: Side, object: u8? }

type Model {
  slots: Int,
  generations: Int,
  issued: List<Issued> = [],
  tags: Map<Handle<u8>, u8> = Map(),
  slots_held: [Int; 2] = [0, 0],
  comes_back_at: Map<(Side, Int), Int> = Map(),  // A generation for each slot that was given up.
}

fn Model.object(self, side: Side, handle: Handle<u8>) -> u8? {
  (try @issued.first_where(each => each.side == side and each.handle == handle)).object
}

fn Model.set(edit self, side: Side, handle: Handle<u8>, object: u8?) {
  for edit each in @issued {
    if each.side == side and each.handle == handle and each.object is not none {
      each.object = object
    }
  }
}

fn Model.tag(self, side: Side, handle: Handle<u8>) -> u8? {
  if @object(side, handle) is none { none } else { @tags.get(handle) }
}

fn Model.live(self, side: Side) -> List<(u64, u8)> {
  @issued.filter(each => each.side == side).filter_map(each => (each.handle.word, try each.object))
}

fn Model.uses(self, side: Side, slot: Int) -> List<Issued> {
  @issued.filter(each => each.side == side and Int(each.handle.word) % @slots == slot)
}

fn Model.next_generation(self, side: Side, slot: Int) -> Int {
  if @comes_back_at.get((side, slot)) is some(generation) { return generation }
  uses = @uses(side, slot)
  latest = uses.last() else return 0
  Int(latest.handle.word) / @slots % @generations + 1
}

// A slot is free unless it holds an object or has had its last generation.
fn Model.is_free(self, side: Side, slot: Int) -> Bool {
  @next_generation(side, slot) < @generations and @uses(side, slot).all(each => each.object is none)
}

fn Model.free_slots(self, side: Side) -> Size {
  List.filled_by(@slots, slot => slot).count(slot => @is_free(side, slot))
}

fn Model.must_keep(self, side: Side, slot: Int) -> Bool {
  not @is_free(side, slot) or 2 * @next_generation(side, slot) > @generations
}

// Returns how many slots were given up.
fn Model.trim(edit self, side: Side) -> Int {
  slots = List.filled_by(@slots, slot => slot)
  kept = (slots.last_where(slot => @must_keep(side, slot)) else -1) + 1
  gone = slots[kept..].filter(slot => not @uses(side, slot).is_empty())
  highest = gone.map(slot => @next_generation(side, slot)).max() else return 0
  for slot in gone { @comes_back_at[(side, slot)] = highest }
  replace(edit @slots_held[side], kept) - kept
}

fn Model.refusal(self, side: Side, moving: [Handle<u8>]) -> MoveError? {
  if moving.find_where(handle => @object(side, handle) is none) is some(index) {
    return :no_such_object(index)
  }

  if Set.of(moving).size > @free_slots(1 - side) { :target_full } else { none }
}

// Notes a new handle, which has to hold its store's identity and its slot's next generation.
fn Model.issue(edit self, side: Side, handle: Handle<u8>, object: u8) {
  expect not @issued.any(each => each.handle == handle)
  word = Int(handle.word)
  slot = word % @slots
  expect word / @slots % @generations == @next_generation(side, slot)
  expect word / @slots / @generations == side
  _ = @comes_back_at.swap_remove((side, slot))
  @slots_held[side] = max(@slots_held[side], slot + 1)
  @issued.push(Issued { handle, side, object })
}

fn Model.picked(self, pick: u8) -> Handle<u8> {
  if @issued.is_empty() { Handle.from_word(pick) } else { @issued[Int(pick) % @issued.size].handle }
}

// The real stores and tables, beside the model.
type Comparison { stores: List<Store<u8>>, tags: List<SideTable<u8, u8>>, model: Model }

fn Comparison.new(slot_bits: Bits, generation_bits: Bits) -> Comparison {
  var registry = Registry(Layout { slot_bits, generation_bits, owner_bits: 1 })
  stores = List.filled_by(2, _ => registry.new_store<u8>())
  tags = stores.map(store => SideTable<u8, u8>.new(store))
  Comparison {
    stores,
    tags,
    model: Model { slots: 2.pow(slot_bits), generations: 2.pow(generation_bits) },
  }
}

fn Comparison.insert(edit self, side: Side, object: u8) -> Handle<u8>? {
  if @model.free_slots(side) == 0 {
    expect @stores[side].insert(object) fails Full {}
    return none
  }

  handle = @stores[side].insert(object)
  @model.issue(side, handle, object)
  handle
}

fn Comparison.remove(edit self, side: Side, handle: Handle<u8>) {
  expect @stores[side].remove(handle) == @model.object(side, handle)
  @model.set(side, handle, none)
}

fn Comparison.move(edit self, side: Side, handles: [Handle<u8>]) {
  other = 1 - side
  var moved: Replacements<u8>? = none, refusal: MoveError? = none
  @stores.edit_two(side, other, (edit source, edit target) => {
    moved = source.move_to(edit target, handles) catch error {
      refusal = error
      return
    }
  })

  expect refusal == @model.refusal(side, handles)
  replacements = moved else return
  @tags.edit_two(side, other, (edit source, edit target) => {
    source.move_to(edit target, @stores[other], replacements)
  })

  moving = Set.of(handles)
  expect replacements.size() == moving.size
  for handle in moving {
    new_handle = replacements.get(handle) else panic("a moved object has no replacement")
    @model.issue(other, new_handle, @model.object(side, handle) else panic("a dead object moved"))
    if @model.tag(side, handle) is some(tag) { @model.tags[new_handle] = tag }
    @model.set(side, handle, none)
  }
}

fn Comparison.apply(edit self, step: Step) {
  match step {
    :insert(side, object) => _ = @insert(side, object)
    :churn(side) => if @insert(side, 0) is some(handle) { @remove(side, handle) }
    :remove(side, pick) => @remove(side, @model.picked(pick))
    :overwrite(side, pick, new_object) => {
      handle = @model.picked(pick)
      if edit @stores[side].get(handle) is some(object) { object = new_object }
      @model.set(side, handle, new_object)
    }
    :invert_all(side) => {
      var visited = List<(u64, u8)>()
      @stores[side].edit_each((handle, edit object) => {
        visited.push((handle.word, object))
        object = ~object
      })

      expect visited.sorted() == @model.live(side).sorted()
      for (word, object) in visited { @model.set(side, Handle.from_word(word), ~object) }
    }
    :keep_even(side) => {
      var visited = List<(u64, u8)>()
      @stores[side].retain((handle, edit object) => {
        visited.push((handle.word, object))
        object % 2 == 0
      })

      expect visited.sorted() == @model.live(side).sorted()
      for (word, object) in visited {
        if object % 2 == 1 { @model.set(side, Handle.from_word(word), none) }
      }
    }
    :clear(side) => {
      @stores[side].clear()
      for (word, _) in @model.live(side) { @model.set(side, Handle.from_word(word), none) }
    }
    :trim(side) => {
      order = copy @stores[side].handles()
      expect @stores[side].trim() == @model.trim(side)
      expect @stores[side].handles() == order
    }
    :tag(side, pick, tag) => {
      handle = @model.picked(pick)
      if @model.object(side, handle) is none {
        expect @tags[side].set(@stores[side], handle, tag) fails NoSuchObject {}
      } else {
        @tags[side].set(@stores[side], handle, tag)
        @model.tags[handle] = tag
      }
    }
    :untag(side, pick) => {
      handle = @model.picked(pick)
      expect @tags[side].remove(@stores[side], handle) == @model.tag(side, handle)
      if @model.object(side, handle) is not none { _ = @model.tags.swap_remove(handle) }
    }
    :sweep(side) => @tags[side].sweep(@stores[side])
    :move_any(side, picks) => @move(side, picks.map(pick => @model.picked(pick)))
    :move_live(side, picks) => {
      live = @model.live(side).map(((word, _)) => Handle<u8>.from_word(word))
      if not live.is_empty() { @move(side, picks.map(pick => live[Int(pick) % live.size])) }
    }
  }
}

fn Comparison.expect_agreement(self, side: Side) {
  store = @stores[side]

  // This tries every word that the layout has, and as many that it doesn't.
  for word in 0..4 * @model.slots * @model.generations {
    handle = Handle<u8>.from_word(u64(word))
    expect store.get(handle) == @model.object(side, handle)
    expect @tags[side].get(store, handle) == @model.tag(side, handle)
  }

  var tagged = List<(u64, u8)>()
  @tags[side].each(store, (handle, tag) => tagged.push((handle.word, tag)))
  expect tagged.sorted() == @model.live(side)
    .sorted()
    .filter_map(((word, _)) => (word, try @model.tag(side, Handle.from_word(word))))

  var visited = List<(u64, u8)>()
  for (handle, object) in store.entries() { visited.push((handle.word, object)) }
  expect visited.sorted() == @model.live(side).sorted() and store.size() == visited.size

  free = @model.free_slots(side)
  expect store.is_full() == (free == 0)
  expect store.has_room_for(free) and not store.has_room_for(free + 1)
  expect store.retired_count() == @model.slots - free - visited.size
}

test "stores agree with the model" (slot_bits: Bits, generation_bits: Bits, steps: List<Step>) {
  var comparison = Comparison(slot_bits, generation_bits)
  for step in steps {
    comparison.apply(step)
    for side in 0..2 { comparison.expect_agreement(side) }
  }
}
