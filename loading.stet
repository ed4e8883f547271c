// Reads a save back. Nothing in its bytes is trusted, since anyone can forge a checksum.

import ./format { LoadError, Reader, most_moves, store_tag, unseal }
import ./layout { Handle, Layout }
import ./store { Registry, Store, is_given_out }

// The parts of a save that have yet to be loaded. Once a step has failed, so does every later one.
// It's unique because a copy would give a second store with the same identity.
pub unique type Loading {
  reader: Reader,
  layout: Layout,
  next_owner: u64?,
  stores: Set<u64> = Set(),
  // Each step sets this until it ends, so that the caller's failures count too.
  has_failed: Bool = false,
}

internal fn begin(bytes: [u8]) -> (Registry, Loading) fails LoadError {
  var reader = Reader(unseal(bytes))
  layout = read_layout(edit reader)
  next_owner: u64? = match reader.byte() {
    0 => none
    1 => reader.number()
    else => fail :malformed
  }

  registry = Registry.restore(layout, next_owner) else fail :malformed
  (registry, Loading { reader, layout, next_owner })
}

// Loads the next part, which has to be a store. `decode` is called once for each object, with the
// bytes that `encode` made of it. If those were forged, they can be anything.
pub fn Loading.next_store<T: Owned, E>(edit self, decode: fn([u8]) -> T fails E) -> Store<T>
    fails LoadError | E {
  @begin_part()
  owner = @reader.number()
  if not is_given_out(owner, @next_owner) or @stores.has(owner) { fail LoadError.malformed }

  move_count = @reader.count(most_moves)
  slot_count = @reader.count(@reader.rest.size / 8)
  live_count = @reader.count(slot_count)
  retired_count = @reader.count(slot_count - live_count)
  words = @reader.bytes(u64(8 * slot_count))
  slots = List.filled_by(slot_count, at => Handle<T>.from_word(words.load_le64(8 * at)))

  // No room is reserved, since an object can be much larger than the bytes that promise it.
  var objects = List<T>()
  for _ in 0..live_count { objects.push(decode(@reader.item())) }

  store = Store.restore(@layout, owner, slots, retired_count, move_count, objects)
    else fail LoadError.malformed
  @stores.add(owner)
  @has_failed = false
  store
}

fn Loading.begin_part(edit self) fails LoadError {
  if @has_failed { fail :earlier_failure }
  @has_failed = true
  if @reader.rest.is_empty() { fail :no_more_parts }
  if @reader.byte() != store_tag { fail :malformed }
}

fn read_layout(edit reader: Reader) -> Layout fails LoadError {
  slot_bits = Int(reader.byte())
  generation_bits = Int(reader.byte())
  owner_bits = Int(reader.byte())
  if slot_bits + generation_bits + owner_bits > 64 { fail :malformed }
  Layout { slot_bits, generation_bits, owner_bits }
}
