// What a store remembers of the moves out of it. backlog.stet says what side tables need it for.

// Moves are numbered from 0, so `count` is also the next one's number.
internal type MoveLog {
  internal readonly count: Size,
  // The count after the last move that took objects, or 0 if none has since the store was loaded.
  internal readonly takings_end: Size,
}
  claim @takings_end <= @count

internal fn MoveLog.new(count: Size) -> MoveLog { MoveLog { count, takings_end: 0 } }

internal inline fn MoveLog.record(edit self, took_objects: Bool) {
  @count += 1
  if took_objects { @takings_end = @count }
}
