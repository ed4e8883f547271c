// The table of replacements that a move returns.

import ./layout { Handle, Span }

// Gives the new handle of each object that a move took to another store. It's a record of that
// move, so a new handle in it goes stale like any other.
pub type Replacements<T> {
  internal source: Span,
  internal target: Span,
  internal new_handles: Map<Handle<T>, Handle<T>>,
}

pub fn Replacements.size(self) -> Size { @new_handles.size }

// Returns the new handle, or none if this move didn't take the handle's object.
pub fn Replacements.get(self, handle: Handle<T>) -> Handle<T>? { @new_handles.get(handle) }

// Returns the new handle if its object moved, and otherwise the same handle. Pass every stored
// reference through this after a move.
pub fn Replacements.updated(self, handle: Handle<T>) -> Handle<T> { @get(handle) else handle }

// Calls `visit` with each old handle and its new one, in the order that the objects moved. It stops
// at the first call that fails.
pub fn Replacements.each<T, E>(self, visit: fn(Handle<T>, Handle<T>) fails E) fails E {
  for old_handle, new_handle in @new_handles { visit(old_handle, new_handle) }
}
