// Reads a save back. Nothing in its bytes is trusted, since anyone can forge a checksum.

import ./backlog { Backlog }
import ./format {
  LoadError, Reader, is_sealed, most_moves, store_tag, table_tag, trimmed_store_tag, unseal,
}
import ./layout { Handle, Layout }
import ./registry { Registry, is_given_out }
import ./side_table { SideTable }
import ./store { Store }

// The parts of a save that have yet to be loaded. Once a step has failed, so does every later one.
// It's unique because a copy would give a second store with the same identity.
pub unique type Loading {
  reader: Reader,
  layout: Layout,
  next_owner: u64?,
  stores: Map<u64, SavedStore> = Map(),  // By identity.
  // Each step sets this until it ends, so that the caller's failures count too.
  has_failed: Bool = false,
}

// What a table needs to know of its store as it was saved, since it may have changed by then.
type SavedStore { move_count: Size, live_words: [u8] }

fn SavedStore.size(self) -> Size { @live_words.size / 8 }

inline fn SavedStore.handle<T>(self, position: Size) -> Handle<T> {
  Handle.from_word(@live_words.load_le64(8 * position))
}

// Whether the store can be this one, after whatever has been done to it. Another registry's store
// can have the same identity, and one that's behind would give old values to new objects.
fn SavedStore.can_become<T: Owned>(self, store: Store<T>) -> Bool {
  claim never panics
  claim result
    == (@move_count <= store.moves.count and every position in 0..@size() {
      store.span().has(@handle<T>(position).word) and store.has_issued(@handle<T>(position))
    })

  for position in 0..@size() {
    handle = @handle<T>(position)
    if not store.span().has(handle.word) or not store.has_handed_out(handle) { return false }
  }

  @move_count <= store.moves.count
}

internal fn begin(bytes: [u8]) -> (Registry, Loading) fails LoadError {
  claim never panics
  claim if succeeds { is_sealed(bytes) }
  claim if succeeds { result.1.belongs_to(result.0) }

  var reader = Reader(unseal(bytes))
  layout = read_layout(edit reader)
  next_owner: u64? = match reader.byte() {
    0 => none
    1 => reader.number()
    else => fail :malformed
  }

  registry = Registry.restore(layout, next_owner) else fail :malformed
  (registry, Loading { reader, layout, next_owner })
}

// Loads the next part, which has to be a store. `decode` is called once for each object, with the
// bytes that `encode` made of it. If those were forged, they can be anything.
pub fn Loading.next_store<T: Owned, E>(edit self, decode: fn([u8]) -> T fails E) -> Store<T>
    fails LoadError | E {
  claim @has_failed == fails and (fails or not old @has_failed)
  claim @layout == old @layout and @next_owner == old @next_owner
  claim if succeeds {
    result.layout == @layout and is_given_out(result.owner, @next_owner)
  }

  claim if succeeds {
    @has_loaded(result.owner) and not (old self).has_loaded(result.owner)
  }

  claim every owner: u64 {
    if (old self).has_loaded(owner) { @has_loaded(owner) }
  }

  claim if succeeds { result.moves.count <= most_moves }

  tag = @begin_part()
  if tag == table_tag { fail LoadError.wrong_kind }
  highest_given_up: Handle<T>? = if tag == store_tag {
    none
  } else {
    Handle.from_word(@reader.number())
  }

  owner = @reader.number()
  if not is_given_out(owner, @next_owner) or @stores.has(owner) { fail LoadError.malformed }

  move_count = @reader.count(most_moves)
  slot_count = @reader.count(@reader.rest.size / 8)
  live_count = @reader.count(slot_count)
  retired_count = @reader.count(slot_count - live_count)
  words = @reader.bytes(u64(8 * slot_count))
  slots = List.filled_by(slot_count, at => Handle<T>.from_word(words.load_le64(8 * at)))

  // No room is reserved, since an object can be much larger than the bytes that promise it.
  var objects = List<T>()
  for _ in 0..live_count { objects.push(decode(@reader.item())) }

  store = Store.restore(@layout, owner, slots, retired_count, highest_given_up, move_count, objects)
    else fail LoadError.malformed
  @stores[owner] = SavedStore { move_count, live_words: words[..8 * live_count] }
  @has_failed = false
  store
}

// Loads the next part, which has to be a table of this store. If the store has changed since it was
// loaded, the table acts as if it had been there all along.
pub fn Loading.next_table<T: Owned, V: Owned, E>(
  edit self,
  store: Store<T>,
  decode: fn([u8]) -> V fails E,
) -> SideTable<T, V> fails LoadError | E {
  claim @has_failed == fails and (fails or not old @has_failed)
  claim @layout == old @layout and @next_owner == old @next_owner
  claim identical(@stores, old @stores)
  claim if succeeds {
    result.is_in_step_with(store) and result.backlog.values.is_empty()
  }

  claim if succeeds {
    result.backlog.refused_moves == @stores.get(store.owner)?.move_count
  }

  if @begin_part() != table_tag { fail LoadError.wrong_kind }
  owner = @reader.number()
  saved = @stores.get(owner) else fail LoadError.malformed
  if store.layout != @layout or store.owner != owner or not saved.can_become(store) {
    fail LoadError.wrong_store
  }

  // A value names its object by position, so none can be for a stale handle or one that's to come.
  var table = SideTable<T, V>.empty(store, Backlog.of_loaded_table(saved.move_count)), lowest = 0
  for _ in 0..@reader.count(saved.size()) {
    invariant table.is_in_step_with(store) and table.backlog.values.is_empty()
    invariant table.backlog.refused_moves == saved.move_count

    position = @reader.count(saved.size() - 1)
    if position < lowest { fail LoadError.malformed }
    lowest = position + 1
    table.restore(saved.handle<T>(position), decode(@reader.item()))
  }

  @has_failed = false
  table
}

// Returns the part's tag.
fn Loading.begin_part(edit self) -> u8 fails LoadError {
  if @has_failed { fail :earlier_failure }
  @has_failed = true
  if @reader.rest.is_empty() { fail :no_more_parts }
  tag = @reader.byte()
  if tag != store_tag and tag != table_tag and tag != trimmed_store_tag { fail :malformed }
  tag
}

fn read_layout(edit reader: Reader) -> Layout fails LoadError {
  slot_bits = Int(reader.byte())
  generation_bits = Int(reader.byte())
  owner_bits = Int(reader.byte())
  if slot_bits + generation_bits + owner_bits > 64 { fail :malformed }
  Layout { slot_bits, generation_bits, owner_bits }
}

internal spec fn Loading.has_loaded(self, owner: u64) -> Bool { @stores.has(owner) }

// Whether the registry is the one that came with this loading, and has made no store since.
internal spec fn Loading.belongs_to(self, registry: Registry) -> Bool {
  @layout == registry.layout and @next_owner == registry.next_owner
}
