// Writes a registry, its stores and their side tables as one run of bytes.

import ./format { header, most_moves, put_item, seal, store_tag, table_tag, trimmed_store_tag }
import ./layout { Layout }
import ./registry { Registry, is_given_out }
import ./side_table { SideTable }
import ./store { Store }

// A save that's being put together. Change nothing that goes in it until it's finished. Once a
// step has failed, so does every later one.
pub unique type Save {
  bytes: List<u8>,
  layout: Layout,
  next_owner: u64?,
  stores: Map<u64, AddedStore> = Map(),  // By identity.
  // Each step sets this until it ends, so that the caller's failures count too.
  has_failed: Bool = false,
}
  claim every method except [finish] { @layout == old @layout and @next_owner == old @next_owner }

// Where a store's count of moves and its live handles are in the bytes, and how it was then.
type AddedStore { moves_at: Size, handles_at: Size, size: Size, removal_tally: u64 }

pub type SaveError =
  | other_widths
  | unknown_identity
  | store_added_twice
  | too_many_moves
  | wrong_store
  | store_not_added
  | store_changed
  | move_not_followed
  | earlier_failure

SaveError is Shown {
  fn text(self) -> Text {
    match self {
      :other_widths => "the store's widths aren't those of the save's registry"
      :unknown_identity => "the registry hadn't given out the store's identity when the save began"
      :store_added_twice => "the store is already in the save"
      :too_many_moves => "the store has made more moves than a save can record"
      :wrong_store => "the side table was given with a store that isn't its own"
      :store_not_added => "the side table's store isn't in the save yet"
      :store_changed => "the side table's store has gained or lost an object since it was added"
      :move_not_followed =>
        "the side table has yet to follow a move out of its store; a sweep skips the move"
      :earlier_failure => "an earlier step of this save has failed"
    }
  }
}

// Begins a save, with the registry as it is now.
pub fn Save.new(registry: Registry) -> Save {
  claim result.layout == registry.layout and result.next_owner == registry.next_owner

  layout = registry.layout
  var bytes = header()
  bytes.extend([u8(layout.slot_bits), u8(layout.generation_bits), u8(layout.owner_bits)])
  bytes.push(if registry.next_owner is none { 0 } else { 1 })
  if registry.next_owner is some(owner) { bytes.put_le64(owner) }
  Save { bytes, layout, next_owner: registry.next_owner }
}

// Adds a store. `encode` is called once for each object, in the order that they iterate.
pub fn Save.add_store<T: Owned, E>(edit self, store: Store<T>, encode: fn(T) -> List<u8> fails E)
    fails SaveError | E {
  claim @has_failed == fails and (fails or not old @has_failed)
  claim if succeeds {
    store.layout == @layout
      and is_given_out(store.owner, @next_owner)
      and not (old @stores).has(store.owner)
  }

  @begin_step()
  if store.layout != @layout { fail SaveError.other_widths }
  if not is_given_out(store.owner, @next_owner) { fail SaveError.unknown_identity }
  if @stores.has(store.owner) { fail SaveError.store_added_twice }

  @bytes.push(if store.highest_given_up is none { store_tag } else { trimmed_store_tag })
  if store.highest_given_up is some(highest) { @bytes.put_le64(highest.word) }
  @bytes.put_le64(store.owner)
  moves_at = @bytes.size
  @bytes.put_le64(moves_of(store))
  @bytes.put_le64(u64(store.slots().size))
  @bytes.put_le64(u64(store.size()))
  @bytes.put_le64(u64(store.retired_count()))
  @stores[store.owner] = AddedStore {
    moves_at,
    handles_at: @bytes.size,
    size: store.size(),
    removal_tally: removal_tally(store),
  }

  for handle in store.slots() { @bytes.put_le64(handle.word) }
  for object in store.objects() { put_item(edit @bytes, encode(object)) }
  @has_failed = false
}

// Adds a table of a store that's already in the save. `encode` is called once for each live
// object's value, in the order that the objects iterate.
pub fn Save.add_table<T: Owned, V: Owned, E>(
  edit self,
  table: SideTable<T, V>,
  store: Store<T>,
  encode: fn(V) -> List<u8> fails E,
) fails SaveError | E {
  claim @has_failed == fails and (fails or not old @has_failed)

  // No value that's waiting to follow a move is left behind.
  claim if succeeds {
    every move in 0..store.moves.count {
      not table.backlog.awaits(move)
        or (move < table.backlog.older_moves and table.backlog.latecomers.is_empty())
    }
  }

  @begin_step()
  if not table.is_for(store) { fail SaveError.wrong_store }
  added = @find_added(store) else fail SaveError.store_not_added
  if @has_changed(added, store) { fail SaveError.store_changed }
  if table.backlog.has_move_to_follow(store.moves) { fail SaveError.move_not_followed }

  @update_move_count(added, store)
  @bytes.push(table_tag)
  @bytes.put_le64(store.owner)
  count_at = @bytes.size
  @bytes.put_le64(0)
  var count = 0
  for position, handle in store.handles() {
    value = table.get(store, handle) else continue
    @bytes.put_le64(u64(position))
    put_item(edit @bytes, encode(value))
    count += 1
  }

  @bytes.store_le64(count_at, u64(count))
  @has_failed = false
}

// Returns the save's bytes, unless a step has failed.
pub fn Save.finish(take self) -> List<u8> fails SaveError {
  claim fails == old @has_failed

  if @has_failed { fail :earlier_failure }
  seal(@bytes)
}

fn Save.begin_step(edit self) fails SaveError {
  if @has_failed { fail :earlier_failure }
  @has_failed = true
}

// Only stores with the save's widths get in. So one with other widths hasn't been added, even if a
// store with its identity has.
inline fn Save.find_added<T: Owned>(self, store: Store<T>) -> AddedStore? {
  if store.layout == @layout { @stores.get(store.owner) } else { none }
}

// A loaded table refuses as many moves as its store's part counts, and the store may have made more
// since it was added, if they took nothing. If the count stayed as it was written, the loaded table
// would accept those, and take each for the loaded store's own move of that number.
fn Save.update_move_count<T: Owned>(edit self, added: AddedStore, store: Store<T>) fails SaveError {
  // Another loading's copy of the store can have made fewer, and mustn't lower the count.
  @bytes.store_le64(added.moves_at, max(@bytes.load_le64(added.moves_at), moves_of(store)))
}

// Whether the store has gained or lost an object since it was added. That matters since a table's
// values are saved by their objects' positions, and would be loaded for other objects.
//
// The tally shows any removal, and without one the size shows any insert. Comparing the vacant
// slots wouldn't do, since a trim changes those, and can hide that one was used. The live handles
// tell apart another store that has the same identity, size and tally.
fn Save.has_changed<T: Owned>(self, added: AddedStore, store: Store<T>) -> Bool {
  if store.size() != added.size or removal_tally(store) != added.removal_tally { return true }
  for position, handle in store.handles() {
    if handle.word != @bytes.load_le64(added.handles_at + 8 * position) { return true }
  }

  false
}

// A number that rises with every removal, which spares a store counting them: a removal either
// raises its slot's generation or retires the slot. It's only compared, so it may wrap.
fn removal_tally<T: Owned>(store: Store<T>) -> u64 {
  store.generation_sum() +% u64(store.retired_count())
}

fn moves_of<T: Owned>(store: Store<T>) -> u64 fails SaveError {
  if store.moves.count > most_moves { fail :too_many_moves }
  u64(store.moves.count)
}
