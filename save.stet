// Writes a registry, its stores and their side tables as one run of bytes.

import ./format { header, most_moves, put_item, seal, store_tag }
import ./layout { Layout }
import ./store { Registry, Store, is_given_out }

// A save that's being put together. Change nothing that goes in it until it's finished. Once a
// step has failed, so does every later one.
pub unique type Save {
  bytes: List<u8>,
  layout: Layout,
  next_owner: u64?,
  stores: Set<u64> = Set(),
  // Each step sets this until it ends, so that the caller's failures count too.
  has_failed: Bool = false,
}

pub type SaveError =
  | other_widths
  | unknown_identity
  | store_added_twice
  | too_many_moves
  | earlier_failure

SaveError is Shown {
  fn text(self) -> Text {
    match self {
      :other_widths => "the store's widths aren't those of the save's registry"
      :unknown_identity => "the registry hadn't given out the store's identity when the save began"
      :store_added_twice => "the store is already in the save"
      :too_many_moves => "the store has made more moves than a save can record"
      :earlier_failure => "an earlier step of this save has failed"
    }
  }
}

// Begins a save, with the registry as it is now.
pub fn Save.new(registry: Registry) -> Save {
  layout = registry.layout
  var bytes = header()
  bytes.extend([u8(layout.slot_bits), u8(layout.generation_bits), u8(layout.owner_bits)])
  bytes.push(if registry.next_owner is none { 0 } else { 1 })
  if registry.next_owner is some(owner) { bytes.put_le64(owner) }
  Save { bytes, layout, next_owner: registry.next_owner }
}

// Adds a store. `encode` is called once for each object, in the order that they iterate.
pub fn Save.add_store<T: Owned, E>(edit self, store: Store<T>, encode: fn(T) -> List<u8> fails E)
    fails SaveError | E {
  @begin_step()
  if store.layout != @layout { fail SaveError.other_widths }
  if not is_given_out(store.owner, @next_owner) { fail SaveError.unknown_identity }
  if @stores.has(store.owner) { fail SaveError.store_added_twice }
  if store.move_count > most_moves { fail SaveError.too_many_moves }

  @stores.add(store.owner)
  @bytes.push(store_tag)
  @bytes.put_le64(store.owner)
  @bytes.put_le64(u64(store.move_count))
  put_slots(edit @bytes, store)
  for object in store.objects() { put_item(edit @bytes, encode(object)) }
  @has_failed = false
}

// Returns the save's bytes, unless a step has failed.
pub fn Save.finish(take self) -> List<u8> fails SaveError {
  if @has_failed { fail :earlier_failure }
  seal(@bytes)
}

fn Save.begin_step(edit self) fails SaveError {
  if @has_failed { fail :earlier_failure }
  @has_failed = true
}

fn put_slots<T: Owned>(edit bytes: List<u8>, store: Store<T>) {
  bytes.put_le64(u64(store.slots().size))
  bytes.put_le64(u64(store.size()))
  bytes.put_le64(u64(store.retired_count()))
  for handle in store.slots() { bytes.put_le64(handle.word) }
}
