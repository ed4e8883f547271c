// The pieces of a save's format that writing and reading share. README.md describes all of it.

import crc

pub type LoadError =
  | damaged
  | unknown_version(u32)
  | malformed
  | wrong_kind
  | wrong_store
  | no_more_parts
  | earlier_failure

LoadError is Shown {
  fn text(self) -> Text {
    match self {
      :damaged => "the bytes aren't a whole save, as it was written"
      :unknown_version(found) => "the save has version {found} of the format, which isn't known"
      :malformed => "the save has a sound checksum, but holds something that can't have been saved"
      :wrong_kind => "the save's next part isn't of the kind that was asked for"
      :wrong_store => "the save's next part is a side table of another store"
      :no_more_parts => "every part of the save has been loaded"
      :earlier_failure => "an earlier step of this loading has failed"
    }
  }
}

const magic: u32 = 0x4c44_4e48  // "HNDL"
const version: u32 = 1
const version_at = 4
const size_at = 8
const header_size = 16
const checksum_size = 4

// The first byte of a part.
internal const store_tag: u8 = 1
internal const table_tag: u8 = 2
internal const trimmed_store_tag: u8 = 3

// A forged count could otherwise be so high that the next move would overflow it. No store gets
// here by itself, since it's a thousand years of a million moves a second.
internal const most_moves = 1 << 55

// The start of a save, with room for the size that `seal` fills in.
internal fn header() -> List<u8> {
  var bytes = List<u8>()
  bytes.put_le32(magic)
  bytes.put_le32(version)
  bytes.put_le64(0)
  bytes
}

internal fn seal(take bytes: List<u8>) -> List<u8> {
  bytes.store_le64(size_at, u64(bytes.size + checksum_size))
  bytes.put_le32(crc.crc32(0, bytes))
  bytes
}

// Returns what's between the header and the checksum. The size catches every cut or addition, which
// a checksum alone could miss.
internal fn unseal(bytes: [u8]) -> [u8] fails LoadError {
  claim never panics
  claim succeeds == is_sealed(bytes)

  if bytes.le32(0) != magic { fail :damaged }

  // The version comes first, since another may have its size and checksum elsewhere.
  found = bytes.le32(version_at) else fail :damaged
  if found != version { fail :unknown_version(found) }

  end = bytes.size - checksum_size
  if end < header_size or bytes.load_le64(size_at) != bytes.size { fail :damaged }
  if bytes.load_le32(end) != crc.crc32(0, bytes[..end]) { fail :damaged }
  bytes[header_size..end]
}

internal spec fn is_sealed(bytes: [u8]) -> Bool {
  spec end = bytes.size - checksum_size

  end >= header_size
    and bytes.load_le32(0) == magic
    and bytes.load_le32(version_at) == version
    and bytes.load_le64(size_at) == bytes.size
    and bytes.load_le32(end) == crc.crc32_of(0, bytes[..end])
}

// Appends the bytes that the caller made of an object or a value.
internal inline fn put_item(edit bytes: List<u8>, item: [u8]) {
  bytes.put_le64(u64(item.size))
  bytes.extend(item)
}

// Reads fields in order. A library's cursor would fail with its own error, which couldn't be told
// from that of a caller's decoder that uses the same library.
internal type Reader { internal readonly rest: [u8] }

internal fn Reader.new(bytes: [u8]) -> Reader { Reader { rest: bytes } }

internal inline fn Reader.bytes(edit self, count: u64) -> [u8] fails LoadError {
  if count > @rest.size { fail :malformed }
  bytes = @rest[..count]
  @rest = @rest[count..]
  bytes
}

internal inline fn Reader.byte(edit self) -> u8 fails LoadError { @bytes(1)[0] }

internal inline fn Reader.number(edit self) -> u64 fails LoadError { @bytes(8).load_le64(0) }

internal inline fn Reader.count(edit self, most: Size) -> Size fails LoadError {
  count = @number()
  if count > most { fail :malformed }
  Int(count)
}

internal inline fn Reader.item(edit self) -> [u8] fails LoadError { @bytes(@number()) }
