// Moving objects to another store.

part of store

// `no_such_object` has the position in the list of the first handle that finds nothing.
pub type MoveError = no_such_object(Size) | target_full | same_identity

MoveError is Shown {
  fn text(self) -> Text {
    match self {
      :no_such_object(index) => "handle {index} of the move doesn't refer to an object in the store"
      :target_full => "the target store doesn't have room for every object of the move"
      :same_identity => "the stores come from different registries, and their handles could clash"
    }
  }
}

// Moves these objects to `target`, in this order, and their old handles go stale. A handle that's
// listed twice moves once. Either all of the objects move, or it fails and changes nothing.
pub fn Store.move_to(edit self, edit target: Store<T>, handles: [Handle<T>]) -> Replacements<T>
    fails MoveError {
  claim fails
    == (@span().overlaps(target.span())
      or handles.any(handle => not (old self).has(handle))
      or not (old target).has_room_for(distinct_count(handles)))
  claim if fails { identical(self, old self) and identical(target, old target) }
  claim target.span() == (old target).span()
    and target.follows(old target)
    and target.keeps_objects_of(old target)
  claim @size() + target.size() == (old self).size() + (old target).size()
  claim if succeeds { result.source == @span() and result.target == target.span() }
  claim if succeeds {
    result.number() == old @moves.count and @moves.count == result.number() + 1
  }

  claim if succeeds { result.size() == (old self).size() - @size() }
  claim if succeeds {
    every handle: Handle<T> { (result.get(handle) is not none) == handles.has(handle) }
  }

  claim if succeeds { has_moved(old self, self, old target, target, result) }

  // Otherwise an old handle that was left somewhere could find the wrong object in the target.
  if @span().overlaps(target.span()) { fail :same_identity }

  var new_handles = Map<Handle<T>, Handle<T>>()
  new_handles.reserve(min(handles.size, @size()))
  for index, handle in handles {
    invariant every key: Handle<T> { new_handles.has(key) == handles[..index].has(key) }
    invariant new_handles.size == distinct_count(handles[..index])

    if handles.get(index + lookahead) is some(later) { @roster.prefetch(later) }
    if not @has(handle) { fail :no_such_object(index) }
    new_handles[handle] = handle
  }

  if not target.has_room_for(new_handles.size) { fail :target_full }
  @hand_over(edit target, handles, edit new_handles)
  earlier_moves = @moves
  @moves.record(not new_handles.is_empty())
  Replacements(@span(), target.span(), earlier_moves, new_handles)
}

// Moves every object to `target`, in the order that they iterate.
pub fn Store.move_all_to(edit self, edit target: Store<T>) -> Replacements<T> fails MoveError {
  claim fails
    == (@span().overlaps(target.span()) or not (old target).has_room_for((old self).size()))
  claim if fails { identical(self, old self) and identical(target, old target) }
  claim target.span() == (old target).span()
    and target.follows(old target)
    and target.keeps_objects_of(old target)
  claim if succeeds {
    @is_empty() and target.size() == (old target).size() + (old self).size()
  }

  claim if succeeds { result.source == @span() and result.target == target.span() }
  claim if succeeds {
    result.number() == old @moves.count and @moves.count == result.number() + 1
  }

  claim if succeeds {
    every handle: Handle<T> { (result.get(handle) is not none) == (old self).has(handle) }
  }

  claim if succeeds { has_moved(old self, self, old target, target, result) }

  proof all_are_distinct(@handles())
  @move_to(edit target, copy @handles())
}

// Moves the object of each key, and makes its new handle that key's value. `handles` only says what
// to prefetch.
inline fn Store.hand_over(
  edit self,
  edit target: Store<T>,
  handles: [Handle<T>],
  edit new_handles: Map<Handle<T>, Handle<T>>,
) {
  proved require every key, _ in new_handles { @has(key) }
  proved require target.has_room_for(new_handles.size)
  claim target.span() == (old target).span()
    and target.follows(old target)
    and target.keeps_objects_of(old target)
  claim new_handles.keys() == (old new_handles).keys()
  claim @size() == (old self).size() - new_handles.size
    and target.size() == (old target).size() + new_handles.size
  claim every handle: Handle<T> {
    new_handles.has(handle) or identical(@get(handle), (old self).get(handle))
  }

  claim every old_handle, new_handle in new_handles {
    @is_spent(old_handle)
      and target.has(new_handle)
      and not (old target).has_issued(new_handle)
      and identical(target.get(new_handle), (old self).get(old_handle))
  }

  claim every a, new_a in new_handles {
    every b, new_b in new_handles { a == b or new_a != new_b }
  }

  var done = 0
  for old_handle, edit new_handle in new_handles {
    invariant @follows(old self) and @span() == (old self).span()
    invariant target.follows(old target) and target.span() == (old target).span()
    invariant done == new_handles.size - _rest.size()
    invariant @size() == (old self).size() - done and target.size() == (old target).size() + done
    invariant every handle: Handle<T> {
      if new_handles.get(handle) is some(replacement) and not _rest.has(handle) {
        @is_spent(handle)
          and target.has(replacement)
          and not (old target).has_issued(replacement)
          and identical(target.get(replacement), (old self).get(handle))
      } else {
        identical(@get(handle), (old self).get(handle))
      }
    }

    invariant target.keeps_objects_of(old target)
      and target.retired_count() == (old target).retired_count()
    invariant every a, new_a in new_handles {
      every b, new_b in new_handles { _rest.has(a) or _rest.has(b) or a == b or new_a != new_b }
    }

    @prefetch_removals(handles, done)
    done += 1

    // Neither panic can happen.
    prove @has(old_handle) and not target.is_full()
    object = @remove(old_handle) else panic("each handle was found, and is removed once")
    new_handle = target.insert(object) catch _ { panic("the target had room for every object") }
  }
}

// How many handles ahead a move asks for the memory that it will need.
internal const lookahead = 16

// Asks for one later handle's link, and for what a nearer one's link leads to.
inline fn Store.prefetch_removals(self, handles: [Handle<T>], index: Size) {
  if handles.get(index + lookahead) is some(later) { @roster.prefetch(later) }
  if handles.get(index + lookahead / 2) is some(sooner) and @position(sooner) is some(position) {
    @objects.prefetch(position)
    @roster.handles.prefetch(position)
  }
}

// The same, for all the new handles of a move. Most are still in use, which is quicker to find out.
internal fn Store.has_handed_out_all(self, moved: Replacements<T>) -> Bool {
  proved require moved.target == @span()
  claim result == @has_received(moved)

  moved.new_handles.all((_, handle) => @has(handle) or @has_handed_out(handle))
}

// Whether the store has issued every new handle of a move, as it has if it was that move's target.
pub spec fn Store.has_received(self, moved: Replacements<T>) -> Bool {
  every _, new_handle in moved.new_handles { @has_issued(new_handle) }
}

// Whether every object of an earlier state is still there, unchanged, under the same handle.
pub spec fn Store.keeps_objects_of(self, earlier: Store<T>) -> Bool {
  every handle: Handle<T> {
    if earlier.has(handle) { identical(@get(handle), earlier.get(handle)) }
  }
}

// Whether each object that has a replacement has left the source and is in the target under that
// handle, which is a new one, while the source's other objects are as they were.
pub spec fn has_moved<T: Owned>(
  old_source: Store<T>,
  source: Store<T>,
  old_target: Store<T>,
  target: Store<T>,
  moved: Replacements<T>,
) -> Bool {
  every handle: Handle<T> {
    if moved.get(handle) is some(new_handle) {
      source.is_spent(handle)
        and target.has(new_handle)
        and not old_target.has_issued(new_handle)
        and identical(target.get(new_handle), old_source.get(handle))
    } else {
      identical(source.get(handle), old_source.get(handle))
    }
  }
}

pub spec fn distinct_count<T: Exact>(items: [T]) -> Int {
  claim 0 <= result <= items.size

  last = items.last() else return 0
  earlier = items[..items.size - 1]
  distinct_count(earlier) + if earlier.has(last) { 0 } else { 1 }
}
