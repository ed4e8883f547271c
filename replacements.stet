// The table of replacements that a move returns.

import ./layout { Handle, Span }
import ./move_log { MoveLog }
import ./sieve { Sieve }

// Gives the new handle of each object that a move took to another store. It's a record of that
// move, so a new handle in it goes stale like any other.
pub type Replacements<T> {
  internal readonly source: Span,
  internal readonly target: Span,
  internal readonly earlier_moves: MoveLog,  // The source's, before this move.
  internal readonly new_handles: Map<Handle<T>, Handle<T>>,
  old_words: Sieve,  // Most handles that are asked about didn't move, and this spares them the Map.
}
  claim every old_handle, _ in @new_handles { @old_words.may_have(old_handle.word) }
  claim are_replacements(@source, @target, @new_handles)

// Whether each pair leads from one store's handle to the other's, and no two lead to the same one.
spec fn are_replacements<T>(source: Span, target: Span, pairs: Map<Handle<T>, Handle<T>>) -> Bool {
  every a, new_a in pairs {
    source.has(a.word)
      and target.has(new_a.word)
      and every b, new_b in pairs { a == b or new_a != new_b }
  }
}

internal fn Replacements.new(
  source: Span,
  target: Span,
  earlier_moves: MoveLog,
  take new_handles: Map<Handle<T>, Handle<T>>,
) -> Replacements<T> {
  proved require are_replacements(source, target, new_handles)
  claim identical(result.new_handles, old new_handles)
  claim result.source == source
    and result.target == target
    and result.earlier_moves == earlier_moves

  var old_words = Sieve(new_handles.size)
  for old_handle, _ in new_handles {
    invariant every key, _ in new_handles { _rest.has(key) or old_words.may_have(key.word) }

    old_words.add(old_handle.word)
  }

  Replacements { source, target, earlier_moves, new_handles, old_words }
}

// The move's number among those out of its source.
internal inline fn Replacements.number(self) -> Size { @earlier_moves.count }

pub fn Replacements.size(self) -> Size { @new_handles.size }

// Returns the new handle, or none if this move didn't take the handle's object.
pub fn Replacements.get(self, handle: Handle<T>) -> Handle<T>? {
  claim result == @new_handles.get(handle)

  if @old_words.may_have(handle.word) { @new_handles.get(handle) } else { none }
}

// Returns the new handle if its object moved, and otherwise the same handle. Pass every stored
// reference through this after a move.
pub fn Replacements.updated(self, handle: Handle<T>) -> Handle<T> {
  claim result == (@new_handles.get(handle) else handle)

  @get(handle) else handle
}

// Calls `visit` with each old handle and its new one, in the order that the objects moved. It stops
// at the first call that fails.
pub fn Replacements.each<T, E>(self, visit: fn(Handle<T>, Handle<T>) fails E) fails E {
  for old_handle, new_handle in @new_handles { visit(old_handle, new_handle) }
}

// Whether this is one of the new handles.
pub spec fn Replacements.leads_to(self, handle: Handle<T>) -> Bool {
  any _, new_handle in @new_handles { new_handle == handle }
}
