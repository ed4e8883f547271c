// Visiting a store's objects.

part of store

// The live objects, side by side. They're in the order they were inserted, until one is removed.
pub fn Store.objects(self) -> [T] { @objects }

// The live handles, in the same order as `objects`.
pub fn Store.handles(self) -> [Handle<T>] {
  claim result.size == @objects().size and result.size == @size()
  claim every handle: Handle<T> { result.has(handle) == @has(handle) }
  claim every position, handle in result { identical(@get(handle), some(@objects()[position])) }
  claim every later in 0..result.size {
    every earlier in 0..later { result[earlier] != result[later] }
  }

  @roster.handles[..@objects.size]
}

// For `for (handle, object) in store.entries()`.
pub fn Store.entries(self) -> Entries<T> { Entries { handles: @handles(), objects: @objects } }

pub type Entries<T: Owned> { handles: [Handle<T>], objects: [T], position: Size = 0 }
  where handles.size == objects.size

pub Entries<T> is Iterator {
  fn next(edit self) -> (Handle<T>, read T)? {
    position = @position
    if position >= @objects.size { return none }
    @position += 1
    (@handles[position], @objects[position])
  }
}

// Lets `visit` change each object in place. It stops at the first call that fails.
pub fn Store.edit_each<T: Owned, E>(edit self, visit: fn(Handle<T>, edit T) fails E) fails E {
  claim @handles() == (old self).handles()

  handles = @roster.handles[..@objects.size]
  spec var done = 0
  for start in 0..handles.size by objects_per_prefetch {
    invariant done == min(start, handles.size)

    @objects.prefetch(start + 16 * objects_per_prefetch)
    for position in start..min(start + objects_per_prefetch, handles.size) {
      invariant done == position

      visit(handles[position], edit @objects[position])
      spec done += 1
    }
  }
}

// A prefetch for every object would slow a walk over very small or very large ones.
const objects_per_prefetch = 8

// Lets `keep` change each object, and removes those for which it returns false. It stops at the
// first call that fails, and what it had removed stays removed.
pub fn Store.retain<T: Owned, E>(edit self, keep: fn(Handle<T>, edit T) -> Bool fails E) fails E {
  claim every handle: Handle<T> { (old self).has(handle) or not @has(handle) }

  // Going backward, a removal only ever shifts an object that has already been visited.
  spec var done = 0
  for position in reverse 0..@objects.size {
    invariant done == old @objects.size - position and position <= @objects.size
    invariant every earlier in 0..position {
      @roster.handles[earlier] == old @roster.handles[earlier]
    }

    if not keep(@roster.handles[position], edit @objects[position]) {
      _ = @remove_at(position, @roster.handles[position])
    }

    spec done += 1
  }
}
