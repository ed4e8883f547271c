// Writes a registry, its stores and their side tables as one run of bytes.

import ./format { header, seal }
import ./store { Registry }

// A save that's being put together. Change nothing that goes in it until it's finished.
pub unique type Save { bytes: List<u8> }

// Begins a save, with the registry as it is now.
pub fn Save.new(registry: Registry) -> Save {
  layout = registry.layout
  var bytes = header()
  bytes.extend([u8(layout.slot_bits), u8(layout.generation_bits), u8(layout.owner_bits)])
  bytes.push(if registry.next_owner is none { 0 } else { 1 })
  if registry.next_owner is some(owner) { bytes.put_le64(owner) }
  Save { bytes }
}

pub fn Save.finish(take self) -> List<u8> { seal(@bytes) }
