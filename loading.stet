// Reads a save back. Nothing in its bytes is trusted, since anyone can forge a checksum.

import ./format { LoadError, Reader, unseal }
import ./layout { Layout }
import ./store { Registry }

// The parts of a save that have yet to be loaded.
pub unique type Loading { reader: Reader }

internal fn begin(bytes: [u8]) -> (Registry, Loading) fails LoadError {
  var reader = Reader(unseal(bytes))
  layout = read_layout(edit reader)
  next_owner: u64? = match reader.byte() {
    0 => none
    1 => reader.number()
    else => fail :malformed
  }

  registry = Registry.restore(layout, next_owner) else fail :malformed
  (registry, Loading { reader })
}

fn read_layout(edit reader: Reader) -> Layout fails LoadError {
  slot_bits = Int(reader.byte())
  generation_bits = Int(reader.byte())
  owner_bits = Int(reader.byte())
  if slot_bits + generation_bits + owner_bits > 64 { fail :malformed }
  Layout { slot_bits, generation_bits, owner_bits }
}
