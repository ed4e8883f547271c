// The store, and the registry that gives each store its identity.

import ./layout { Handle, Layout, Span, earlier_words_are_in_first_half, higher_words_are_later }
import ./move_log { MoveLog }
import ./replacements { Replacements }
import ./roster { Roster, are_slots_of, slots_below }

// Makes stores that can't mistake each other's handles. Two registries know nothing of each other,
// so make all the stores for one type of object from the same one. It's unique because a copy would
// give out the same identities again.
pub unique type Registry { pub readonly layout: Layout, internal readonly next_owner: u64? }
  claim if @next_owner is some(owner) { owner <= @layout.last_owner() }

pub data OutOfIdentities { owner_bits: Int }

OutOfIdentities is Shown {
  fn text(self) -> Text {
    "the registry has made every store that {@owner_bits} owner bits allow"
  }
}

pub fn Registry.new(layout: Layout = Layout {}) -> Registry {
  claim result.layout == layout and result.made_count() == 0

  Registry { layout, next_owner: 0 }
}

// Makes a registry that goes on from where a saved one was, or none if no registry can be there.
internal fn Registry.restore(layout: Layout, next_owner: u64?) -> Registry? {
  claim never panics

  if next_owner is some(owner) and owner > layout.last_owner() { return none }
  Registry { layout, next_owner }
}

// Whether a registry whose next identity is `next_owner` has given out this one.
internal fn is_given_out(owner: u64, next_owner: u64?) -> Bool {
  if next_owner is some(next) { owner < next } else { true }
}

// An identity is never reused, even after its store is dropped, since handles can outlive a store.
pub fn Registry.new_store<T: Owned>(edit self) -> Store<T> fails OutOfIdentities {
  claim fails == ((old self).made_count() == 1 << @layout.owner_bits) and @layout == old @layout
  claim if succeeds { result.is_empty() and result.retired_count() == 0 }
  claim if succeeds { result.span().slot_mask + 1 == 1 << @layout.slot_bits }
  claim if succeeds { result.span() == @layout.span(u64((old self).made_count())) }
  claim @made_count() == (old self).made_count() + Int(succeeds)
  claim if succeeds {
    every handle: Handle<T> { not result.has_issued(handle) }
  }

  claim if succeeds { @has_made(result.span()) }
  claim if succeeds {
    every span: Span {
      if (old self).has_made(span) { @has_made(span) and span.last < result.span().first }
    }
  }

  owner = @next_owner else fail OutOfIdentities { owner_bits: @layout.owner_bits }
  @next_owner = if owner < @layout.last_owner() { owner + 1 } else { none }
  Store {
    objects: [],
    roster: Roster(@layout.span(owner)),
    usable: 0,
    trimmed: none,
    trimmed_wear: 0,
    moves: MoveLog(0),
    layout: @layout,
    owner,
  }
}

// Keeps objects side by side, with no gaps, and finds them by handle. It's unique because a copy
// would share its identity, and would still find what the original had removed.
//
// The roster has one handle for each slot that the store has, in three runs:
//
//     0 .. objects.size        live: the handle of the object at the same position
//     objects.size .. usable   vacant: the handle that the slot will hand out next
//     usable .. roster.size    retired: the last handle that the slot handed out
//
// Slots that a trim has given up still have stale handles, so they can't come back at generation 0.
// One handle stands for them all: `trimmed` is what the highest of them will hand out next, and the
// others, from the roster's end up, will come back in the same generation.
pub unique type Store<T: Owned> {
  objects: List<T>,
  roster: Roster<T>,
  usable: Size,
  internal readonly trimmed: Handle<T>?,
  trimmed_wear: u64,  // What the slots that were given up had added to `wear`.
  internal readonly moves: MoveLog,
  internal readonly layout: Layout,  // The span doesn't say how wide the owner is.
  internal readonly owner: u64,
}
  claim @objects.size <= @usable <= @roster.handles.size
  claim is_span_of(@roster.span, @layout, @owner)
  claim is_past_slots(@trimmed, @roster.span, @roster.handles.size)
  // A slot is only retired when its generation has run out.
  claim every position in @usable..@roster.handles.size {
    @roster.span.last - @roster.handles[position].word <= @roster.span.slot_mask
  }
  claim every method except [get] { @span() == (old self).span() }
  claim every method except [get] { @follows(old self) }

pub data Full {}

Full is Shown {
  fn text(self) -> Text { "the store is full: every slot is in use or retired" }
}

// Makes a store of its roster's handles, with the last `retired_count` retired, and the objects of
// the first. It returns none if no store can be like that.
internal fn Store.restore(
  layout: Layout,
  owner: u64,
  slots: [Handle<T>],
  retired_count: Size,
  trimmed: Handle<T>?,
  move_count: Size,
  take objects: List<T>,
) -> Store<T>? {
  claim never panics
  claim (result is not none)
    == (owner <= layout.last_owner()
      and old objects.size + retired_count <= slots.size
      and are_slots_of(layout.span(owner), slots)
      and is_past_slots(trimmed, layout.span(owner), slots.size)
      and every position in slots.size - retired_count..slots.size {
        layout.span(owner).successor(slots[position].word) is none
      })

  claim if result is some(store) {
    store.layout == layout
      and store.owner == owner
      and store.slots() == slots
      and store.retired_count() == retired_count
      and store.trimmed == trimmed
      and store.moves.count == move_count
      and identical(store.objects, old objects)
  }

  if owner > layout.last_owner() or objects.size + retired_count > slots.size { return none }
  roster = try Roster<T>.restore(layout.span(owner), slots)
  if not is_past_slots(trimmed, roster.span, slots.size) { return none }
  usable = slots.size - retired_count
  for handle in roster.handles[usable..] {
    if roster.span.successor(handle.word) is not none { return none }
  }

  Store {
    objects,
    roster,
    usable,
    trimmed,
    trimmed_wear: 0,
    moves: MoveLog(move_count),
    layout,
    owner,
  }
}

// Whether the handle, if there is one, is the span's, and for none of the first `count` slots.
fn is_past_slots<T>(trimmed: Handle<T>?, span: Span, count: Size) -> Bool {
  highest = trimmed else return true
  span.has(highest.word) and span.slot(highest.word) >= count
}

// A handle for each slot that the store has: the live, the vacant and then the retired.
internal fn Store.slots(self) -> [Handle<T>] { @roster.handles }

// A number that rises with every removal and that a trim leaves alone, so that a store needn't
// count its removals. It's only compared with an earlier one, so it may wrap.
internal fn Store.wear(self) -> u64 { @trimmed_wear +% @wear_from(0) +% u64(@retired_count()) }

pub fn Store.size(self) -> Size { @objects.size }

pub fn Store.is_empty(self) -> Bool { @objects.is_empty() }

// The number of slots whose generations have run out.
pub fn Store.retired_count(self) -> Size { @roster.handles.size - @usable }

pub fn Store.is_full(self) -> Bool {
  claim result == (@size() + @retired_count() == @span().slot_mask + 1)

  not @has_room_for(1)
}

// Whether this many inserts in a row would succeed.
pub fn Store.has_room_for(self, count: Size) -> Bool {
  claim result == (@size() + @retired_count() + count <= @span().slot_mask + 1)

  count == 0 or @size() + @retired_count() + count - 1 <= @span().slot_mask
}

// Returns the object itself, so `if edit store.get(handle) is some(object)` changes it in place.
pub fn Store.get(self, handle: Handle<T>) -> edit T? { @objects[try @position(handle)] }

pub fn Store.has(self, handle: Handle<T>) -> Bool {
  claim never panics
  claim result == (@get(handle) is not none)
  claim if result {
    not @is_spent(handle) and @span().first <= handle.word <= @span().last
  }

  @position(handle) is not none
}

// Returns a handle that has never been handed out before. A refused object is dropped, so ask
// `is_full` first if it's your only copy.
pub fn Store.insert(edit self, take object: T) -> Handle<T> fails Full {
  claim never panics
  claim fails == (old self).is_full()
  claim if fails { identical(self, old self) }
  claim if succeeds {
    identical(@get(result), some(old object)) and @size() == (old self).size() + 1
  }

  claim if succeeds {
    not (old self).has(result) and not (old self).is_spent(result)
  }

  claim if succeeds {
    every other: Handle<T> {
      other == result or identical(@get(other), (old self).get(other))
    }
  }

  claim @retired_count() == (old self).retired_count()

  // It uses up no handle but its own.
  claim if succeeds {
    every other: Handle<T> {
      if @span().has(other.word) and other != result {
        @has_issued(other) == (old self).has_issued(other)
      }
    }
  }

  if @objects.size == @usable { @add_slot() }
  handle = @roster.handles[@objects.size]
  @objects.push(object)
  handle
}

// Returns the object, or none if the handle finds nothing. The last object takes its position.
pub fn Store.remove(edit self, handle: Handle<T>) -> T? {
  claim never panics
  claim identical(result, (old self).get(handle))
  claim if result is none {
    identical(self, old self)
  } else {
    @is_spent(handle) and @size() == (old self).size() - 1
  }

  claim every other: Handle<T> {
    other == handle or identical(@get(other), (old self).get(other))
  }

  // It uses up no handle, and retires the slot just if that was its last.
  claim every other: Handle<T> { @has_issued(other) == (old self).has_issued(other) }
  claim if result is not none {
    @retired_count() == (old self).retired_count() + Int(@span().successor(handle.word) is none)
  }

  @remove_at(try @position(handle), handle)
}

// Removes every object. The slots keep their generations, so the old handles stay stale.
pub fn Store.clear(edit self) {
  claim never panics
  claim @is_empty()
  claim every handle: Handle<T> {
    if (old self).has(handle) { @is_spent(handle) }
  }

  for position in reverse 0..@objects.size {
    invariant @objects.size == position and @follows(old self)

    _ = @remove_at(position, @roster.handles[position])
  }
}

// Gives up the vacant slots above the highest that's live, retired or worn, and returns how many.
// It frees their memory, and any spare room for objects. If the store grows again, those slots all
// come back at the highest generation that any of them had reached, so their old handles stay
// stale. That's why it keeps a worn slot, which has used more than half of its generations.
pub fn Store.trim(edit self) -> Size {
  claim never panics

  // Nothing is lost, and the room is the same.
  claim identical(@objects, old @objects) and @handles() == (old self).handles()
  claim every handle: Handle<T> { identical(@get(handle), (old self).get(handle)) }
  claim @retired_count() == (old self).retired_count() and @moves.count == old @moves.count
  claim every count: Size { @has_room_for(count) == (old self).has_room_for(count) }

  // It gives up all the slots at the top that it can, and the others stay in their order.
  claim result == (old self).slots().size - @slots().size
  claim every slot in @slots().size..(old self).slots().size { (old self).can_give_up(slot) }
  claim @slots().is_empty() or not (old self).can_give_up(@slots().size - 1)
  claim @slots() == slots_below(@span(), (old self).slots(), @slots().size)

  // It only skips generations of slots that have been used, and are now given up.
  claim every handle: Handle<T> {
    @has_issued(handle) == (old self).has_issued(handle)
      or @slots().size <= @span().slot(handle.word) < (old self).used_slot_count()
  }

  // Each of those that it gives up has at least half of its generations left.
  claim every handle: Handle<T> {
    if @span().has(handle.word)
        and @slots().size <= @span().slot(handle.word) < (old self).slots().size {
      @span().is_in_first_half(handle.word) or not @has_issued(handle)
    }
  }

  claim @used_slot_count() == (old self).used_slot_count()
  claim @trimmed == if result == 0 { old @trimmed } else { (old self).trimmed_from(@slots().size) }

  var kept = @roster.handles.size
  while kept > 0 and @can_give_up(kept - 1) {
    invariant every slot in kept..@roster.handles.size { @can_give_up(slot) }

    kept -= 1
  }

  proof only_vacant_slots_go(self, kept)
  count = @roster.handles.size - kept
  if count > 0 {
    @trimmed_wear = @trimmed_wear +% @wear_from(kept)
    proof earlier_words_are_in_first_half(@span(), @trimmed_from(kept).word)
    @trimmed = @trimmed_from(kept)
  }

  @roster.truncate(kept)
  @usable -= count
  @objects.shrink_to_fit()
  count
}

// The live objects, side by side. They're in the order they were inserted, until one is removed.
pub fn Store.objects(self) -> [T] { @objects }

// The live handles, in the same order as `objects`.
pub fn Store.handles(self) -> [Handle<T>] {
  claim result.size == @objects().size and result.size == @size()
  claim every handle: Handle<T> { result.has(handle) == @has(handle) }
  claim every position, handle in result { identical(@get(handle), some(@objects()[position])) }
  claim every later in 0..result.size {
    every earlier in 0..later { result[earlier] != result[later] }
  }

  @roster.handles[..@objects.size]
}

// For `for (handle, object) in store.entries()`.
pub fn Store.entries(self) -> Entries<T> { Entries { handles: @handles(), objects: @objects } }

pub type Entries<T: Owned> { handles: [Handle<T>], objects: [T], position: Size = 0 }
  where handles.size == objects.size

pub Entries<T> is Iterator {
  fn next(edit self) -> (Handle<T>, read T)? {
    position = @position
    if position >= @objects.size { return none }
    @position += 1
    (@handles[position], @objects[position])
  }
}

// Lets `visit` change each object in place. It stops at the first call that fails.
pub fn Store.edit_each<T: Owned, E>(edit self, visit: fn(Handle<T>, edit T) fails E) fails E {
  claim @handles() == (old self).handles()

  handles = @roster.handles[..@objects.size]
  spec var done = 0
  for start in 0..handles.size by objects_per_prefetch {
    invariant done == min(start, handles.size)

    @objects.prefetch(start + 16 * objects_per_prefetch)
    for position in start..min(start + objects_per_prefetch, handles.size) {
      invariant done == position

      visit(handles[position], edit @objects[position])
      spec done += 1
    }
  }
}

// A prefetch for every object would slow a walk over very small or very large ones.
const objects_per_prefetch = 8

// Lets `keep` change each object, and removes those for which it returns false. It stops at the
// first call that fails, and what it had removed stays removed.
pub fn Store.retain<T: Owned, E>(edit self, keep: fn(Handle<T>, edit T) -> Bool fails E) fails E {
  claim every handle: Handle<T> { (old self).has(handle) or not @has(handle) }

  // Going backward, a removal only ever shifts an object that has already been visited.
  spec var done = 0
  for position in reverse 0..@objects.size {
    invariant done == old @objects.size - position and position <= @objects.size
    invariant every earlier in 0..position {
      @roster.handles[earlier] == old @roster.handles[earlier]
    }

    if not keep(@roster.handles[position], edit @objects[position]) {
      _ = @remove_at(position, @roster.handles[position])
    }

    spec done += 1
  }
}

// `no_such_object` has the position in the list of the first handle that finds nothing.
pub type MoveError = no_such_object(Size) | target_full | same_identity

MoveError is Shown {
  fn text(self) -> Text {
    match self {
      :no_such_object(index) => "handle {index} of the move doesn't refer to an object in the store"
      :target_full => "the target store doesn't have room for every object of the move"
      :same_identity => "the stores come from different registries, and their handles could clash"
    }
  }
}

// Moves these objects to `target`, in this order, and their old handles go stale. A handle that's
// listed twice moves once. Either all of the objects move, or it fails and changes nothing.
pub fn Store.move_to(edit self, edit target: Store<T>, handles: [Handle<T>]) -> Replacements<T>
    fails MoveError {
  claim fails
    == (@span().overlaps(target.span())
      or handles.any(handle => not (old self).has(handle))
      or not (old target).has_room_for(distinct_count(handles)))
  claim if fails { identical(self, old self) and identical(target, old target) }
  claim target.span() == (old target).span()
    and target.follows(old target)
    and target.keeps_objects_of(old target)
  claim @size() + target.size() == (old self).size() + (old target).size()
  claim if succeeds { result.source == @span() and result.target == target.span() }
  claim if succeeds {
    result.number() == old @moves.count and @moves.count == result.number() + 1
  }

  claim if succeeds { result.size() == (old self).size() - @size() }
  claim if succeeds {
    every handle: Handle<T> { (result.get(handle) is not none) == handles.has(handle) }
  }

  claim if succeeds { has_moved(old self, self, old target, target, result) }

  // Otherwise an old handle that was left somewhere could find the wrong object in the target.
  if @span().overlaps(target.span()) { fail :same_identity }

  var new_handles = Map<Handle<T>, Handle<T>>()
  new_handles.reserve(min(handles.size, @size()))
  for index, handle in handles {
    invariant every key: Handle<T> { new_handles.has(key) == handles[..index].has(key) }
    invariant new_handles.size == distinct_count(handles[..index])

    if handles.get(index + lookahead) is some(later) { @roster.prefetch(later) }
    if not @has(handle) { fail :no_such_object(index) }
    new_handles[handle] = handle
  }

  if not target.has_room_for(new_handles.size) { fail :target_full }
  @hand_over(edit target, handles, edit new_handles)
  earlier_moves = @moves
  @moves.record(not new_handles.is_empty())
  Replacements(@span(), target.span(), earlier_moves, new_handles)
}

// Moves the object of each key, and makes its new handle that key's value. `handles` only says what
// to prefetch.
inline fn Store.hand_over(
  edit self,
  edit target: Store<T>,
  handles: [Handle<T>],
  edit new_handles: Map<Handle<T>, Handle<T>>,
) {
  proved require every key, _ in new_handles { @has(key) }
  proved require target.has_room_for(new_handles.size)
  claim target.span() == (old target).span()
    and target.follows(old target)
    and target.keeps_objects_of(old target)
  claim new_handles.keys() == (old new_handles).keys()
  claim @size() == (old self).size() - new_handles.size
    and target.size() == (old target).size() + new_handles.size
  claim every handle: Handle<T> {
    new_handles.has(handle) or identical(@get(handle), (old self).get(handle))
  }

  claim every old_handle, new_handle in new_handles {
    @is_spent(old_handle)
      and target.has(new_handle)
      and not (old target).has_issued(new_handle)
      and identical(target.get(new_handle), (old self).get(old_handle))
  }

  claim every a, new_a in new_handles {
    every b, new_b in new_handles { a == b or new_a != new_b }
  }

  var done = 0
  for old_handle, edit new_handle in new_handles {
    invariant @follows(old self) and @span() == (old self).span()
    invariant target.follows(old target) and target.span() == (old target).span()
    invariant done == new_handles.size - _rest.size()
    invariant @size() == (old self).size() - done and target.size() == (old target).size() + done
    invariant every handle: Handle<T> {
      if new_handles.get(handle) is some(replacement) and not _rest.has(handle) {
        @is_spent(handle)
          and target.has(replacement)
          and not (old target).has_issued(replacement)
          and identical(target.get(replacement), (old self).get(handle))
      } else {
        identical(@get(handle), (old self).get(handle))
      }
    }

    invariant target.keeps_objects_of(old target)
      and target.retired_count() == (old target).retired_count()
    invariant every a, new_a in new_handles {
      every b, new_b in new_handles { _rest.has(a) or _rest.has(b) or a == b or new_a != new_b }
    }

    @prefetch_removals(handles, done)
    done += 1

    // Neither panic can happen.
    prove @has(old_handle) and not target.is_full()
    object = @remove(old_handle) else panic("each handle was found, and is removed once")
    new_handle = target.insert(object) catch _ { panic("the target had room for every object") }
  }
}

// Moves every object to `target`, in the order that they iterate.
pub fn Store.move_all_to(edit self, edit target: Store<T>) -> Replacements<T> fails MoveError {
  claim fails
    == (@span().overlaps(target.span()) or not (old target).has_room_for((old self).size()))
  claim if fails { identical(self, old self) and identical(target, old target) }
  claim target.span() == (old target).span()
    and target.follows(old target)
    and target.keeps_objects_of(old target)
  claim if succeeds {
    @is_empty() and target.size() == (old target).size() + (old self).size()
  }

  claim if succeeds { result.source == @span() and result.target == target.span() }
  claim if succeeds {
    result.number() == old @moves.count and @moves.count == result.number() + 1
  }

  claim if succeeds {
    every handle: Handle<T> { (result.get(handle) is not none) == (old self).has(handle) }
  }

  claim if succeeds { has_moved(old self, self, old target, target, result) }

  proof all_are_distinct(@handles())
  @move_to(edit target, copy @handles())
}

// Whether a handle of this store's span is in use, has been, or was skipped by a trim.
internal inline fn Store.has_handed_out(self, handle: Handle<T>) -> Bool {
  claim never panics
  claim if @span().has(handle.word) { result == @has_issued(handle) }

  position = @roster.find_slot(handle) else return @is_spent_by_trim(handle)
  current = @roster.handles[position]
  is_vacant = @objects.size <= position < @usable
  handle.word < current.word or (handle == current and not is_vacant)
}

// The same, for all the new handles of a move. Most are still in use, which is quicker to find out.
internal fn Store.has_handed_out_all(self, moved: Replacements<T>) -> Bool {
  proved require moved.target == @span()
  claim result == @has_received(moved)

  moved.new_handles.all((_, handle) => @has(handle) or @has_handed_out(handle))
}

internal inline fn Store.span(self) -> Span { @roster.span }

inline fn Store.position(self, handle: Handle<T>) -> Size? { @roster.find(handle, @objects.size) }

// How many handles ahead a move asks for the memory that it will need.
internal const lookahead = 16

// Asks for one later handle's link, and for what a nearer one's link leads to.
inline fn Store.prefetch_removals(self, handles: [Handle<T>], index: Size) {
  if handles.get(index + lookahead) is some(later) { @roster.prefetch(later) }
  if handles.get(index + lookahead / 2) is some(sooner) and @position(sooner) is some(position) {
    @objects.prefetch(position)
    @roster.handles.prefetch(position)
  }
}

// Whether the slot is vacant, and neither it nor those that were given up before are worn.
internal fn Store.can_give_up(self, slot: Size) -> Bool {
  claim never panics
  claim every position, handle in @roster.handles {
    if @span().slot(handle.word) == slot {
      result
        == (@objects.size <= position < @usable
          and not @span().is_worn(handle.word)
          and not @has_given_up_worn_slots())
    }
  }

  found = @roster.find_slot(Handle.from_word(u64(slot)))
  prove every position, handle in @roster.handles {
    @span().slot(handle.word) != slot or found == position
  }

  found is some(position)
    and @objects.size <= position < @usable
    and not @span().is_worn(@roster.handles[position].word)
    and not @has_given_up_worn_slots()
}

// No trim does that, but saves from earlier versions can have such slots.
inline fn Store.has_given_up_worn_slots(self) -> Bool {
  @trimmed is some(highest) and @span().is_worn(highest.word)
}

// What `trimmed` has to become for the slots from `kept` up, which are vacant, to be given up.
fn Store.trimmed_from(self, kept: Size) -> Handle<T> {
  proved require kept < @roster.handles.size
  claim @span().has(result.word) and @span().slot(result.word) + 1 == @used_slot_count()
  claim if @trimmed is some(highest) { highest.word <= result.word }
  claim every position in @objects.size..@usable {
    spec word = @roster.handles[position].word
    @span().slot(word) < kept or word <= @span().in_slot(result.word, @span().slot(word))
  }

  // It's in no later a generation than one of them needs.
  claim result == @trimmed
    or @span().in_slot(result.word, 0) == @span().first
    or any position in @objects.size..@usable {
      spec word = @roster.handles[position].word
      @span().slot(word) >= kept and word == @span().in_slot(result.word, @span().slot(word))
    }

  // So it isn't worn, if they can all be given up.
  claim if every slot in kept..@roster.handles.size { @can_give_up(slot) } {
    not @span().is_worn(result.word)
  }

  earlier = @trimmed?.word else @span().in_slot(@span().first, u64(@roster.handles.size - 1))
  var latest = earlier
  for position in @objects.size..@usable {
    invariant earlier <= latest and @span().has(latest)
    invariant latest == earlier or any at in @objects.size..position {
      @roster.handles[at].word == latest and @span().slot(latest) >= kept
    }

    invariant every at in @objects.size..position {
      @span().slot(@roster.handles[at].word) < kept or @roster.handles[at].word <= latest
    }

    word = @roster.handles[position].word
    if @span().slot(word) >= kept { latest = max(latest, word) }
  }

  proof higher_words_are_later(@span(), latest)
  prove if @can_give_up(kept) { not @span().is_worn(earlier) }
  prove if latest != earlier and @can_give_up(Int(@span().slot(latest))) {
    not @span().is_worn(latest)
  }

  Handle.from_word(@span().in_slot(latest, @span().slot(earlier)))
}

// The sum of the generations of the slots from `first` up.
fn Store.wear_from(self, first: Size) -> u64 {
  var sum: u64 = 0
  for handle in @roster.handles {
    if @span().slot(handle.word) >= first { sum = sum +% @span().generation(handle.word) }
  }

  sum
}

// For a handle whose slot isn't in the roster, whether that slot will come back past it.
fn Store.is_spent_by_trim(self, handle: Handle<T>) -> Bool {
  highest = @trimmed else return false
  slot = @span().slot(handle.word)
  slot <= @span().slot(highest.word) and handle.word < @span().in_slot(highest.word, slot)
}

// Adds the next slot, which is new or was given up, to the end of the vacant run.
fn Store.add_slot(edit self) fails Full {
  claim every handle: Handle<T> {
    if @span().has(handle.word) { @has_issued(handle) == (old self).has_issued(handle) }
  }

  end = @roster.handles.size
  if u64(end) > @span().slot_mask { fail Full {} }

  var handle = @roster.add_slot()
  if @trimmed is some(highest) {
    handle = Handle.from_word(@roster.span.in_slot(highest.word, u64(end)))
    if handle == highest { @trimmed = none }
  }

  @roster.shift(handle, end, @usable)  // The first retired slot, if there is one, makes way.
  @usable += 1
}

// The handle is the roster's at that position. It's passed in because reading it would often miss
// the cache.
fn Store.remove_at(edit self, position: Size, handle: Handle<T>) -> T {
  proved require position < @objects.size and @roster.handles[position] == handle
  claim identical(some(result), (old self).get(handle)) and @is_spent(handle)
  claim @objects.size == old @objects.size - 1
  claim @retired_count() == (old self).retired_count() + Int(@span().successor(handle.word) is none)
  claim every other: Handle<T> { @has_issued(other) == (old self).has_issued(other) }
  claim every earlier in 0..position { @roster.handles[earlier] == old @roster.handles[earlier] }
  claim every other: Handle<T> {
    other == handle or identical(@get(other), (old self).get(other))
  }

  last = @objects.size - 1
  if @span().successor(handle.word) is some(next) {
    @roster.shift(Handle.from_word(next), position, last)
  } else {
    @usable -= 1
    @roster.shift(handle, position, last)
    @roster.shift(handle, last, @usable)
  }

  @objects.swap_remove(position)
}

// It's opaque so that its shifts stay out of the many proofs that don't need them.
internal spec fn is_span_of(span: Span, layout: Layout, owner: u64) -> Bool {
  opaque

  owner <= layout.last_owner() and span == layout.span(owner)
}

// Whether the handle's slot has moved on to a later generation, or has been retired. Such a handle
// finds nothing, isn't handed out, and stays spent.
pub spec fn Store.is_spent(self, handle: Handle<T>) -> Bool {
  position = @roster.position_of_slot(handle) else return @is_spent_by_trim(handle)
  current = @roster.handles[position]
  handle.word < current.word or (handle == current and position >= @usable)
}

// The slots that the store has, and those that it has given up.
pub spec fn Store.used_slot_count(self) -> Int {
  if @trimmed is some(highest) { @span().slot(highest.word) + 1 } else { @slots().size }
}

// Whether the handle is in use, or can never be again.
pub spec fn Store.has_issued(self, handle: Handle<T>) -> Bool { @has(handle) or @is_spent(handle) }

// Whether the store has issued every new handle of a move, as it has if it was that move's target.
pub spec fn Store.has_received(self, moved: Replacements<T>) -> Bool {
  every _, new_handle in moved.new_handles { @has_issued(new_handle) }
}

// Whether this can be a later state of a store: a live handle may have become spent, a spent one
// has stayed so, and no move has been forgotten.
pub spec fn Store.follows(self, earlier: Store<T>) -> Bool {
  @moves.count >= earlier.moves.count and every handle: Handle<T> {
    if earlier.is_spent(handle) {
      @is_spent(handle)
    } else if earlier.has(handle) {
      @has(handle) or @is_spent(handle)
    }
  }
}

// Whether every object of an earlier state is still there, unchanged, under the same handle.
pub spec fn Store.keeps_objects_of(self, earlier: Store<T>) -> Bool {
  every handle: Handle<T> {
    if earlier.has(handle) { identical(@get(handle), earlier.get(handle)) }
  }
}

// Whether each object that has a replacement has left the source and is in the target under that
// handle, which is a new one, while the source's other objects are as they were.
pub spec fn has_moved<T: Owned>(
  old_source: Store<T>,
  source: Store<T>,
  old_target: Store<T>,
  target: Store<T>,
  moved: Replacements<T>,
) -> Bool {
  every handle: Handle<T> {
    if moved.get(handle) is some(new_handle) {
      source.is_spent(handle)
        and target.has(new_handle)
        and not old_target.has_issued(new_handle)
        and identical(target.get(new_handle), old_source.get(handle))
    } else {
      identical(source.get(handle), old_source.get(handle))
    }
  }
}

// The number of stores that the registry has made, which is also the next one's identity.
pub spec fn Registry.made_count(self) -> Int {
  if @next_owner is some(owner) { owner } else { @layout.last_owner() + 1 }
}

// Whether a span's words are all below those of the stores that the registry has yet to make.
internal spec fn Registry.has_made(self, span: Span) -> Bool {
  owner = @next_owner else return true
  span.last < @layout.span(owner).first
}

pub spec fn distinct_count<T: Exact>(items: [T]) -> Int {
  claim 0 <= result <= items.size

  last = items.last() else return 0
  earlier = items[..items.size - 1]
  distinct_count(earlier) + if earlier.has(last) { 0 } else { 1 }
}

internal proof fn live_handles_differ_in_slot<T: Owned>(store: Store<T>, handle: Handle<T>) {
  require store.has(handle)

  claim every other: Handle<T> {
    if store.has(other) and store.span().slot(other.word) == store.span().slot(handle.word) {
      other == handle
    }
  }
}

// The live and the retired runs are all kept, so only the vacant run gets shorter.
proof fn only_vacant_slots_go<T: Owned>(store: Store<T>, kept: Size) {
  require kept <= store.slots().size
  require every slot in kept..store.slots().size { store.can_give_up(slot) }

  spec span = store.span()
  spec live = store.slots()[..store.size()]
  spec vacant = store.slots()[store.size()..store.usable]
  spec retired = store.slots()[store.usable..]

  claim slots_below(span, store.slots(), kept) == live + slots_below(span, vacant, kept) + retired

  prove every position, handle in store.slots() {
    span.slot(handle.word) < kept or store.size() <= position < store.usable
  } by {
    if span.slot(handle.word) >= kept { prove store.can_give_up(Int(span.slot(handle.word))) }
  }

  prove store.slots() == live + vacant + retired
  filter_all(live, handle => span.slot(handle.word) < kept)
  filter_all(retired, handle => span.slot(handle.word) < kept)
  filter_join(live, vacant, handle => span.slot(handle.word) < kept)
}

proof fn all_are_distinct<T: Exact>(items: [T]) {
  require every later in 0..items.size {
    every earlier in 0..later { items[earlier] != items[later] }
  }

  claim distinct_count(items) == items.size

  if items.size > 0 { all_are_distinct(items[..items.size - 1]) }
}
