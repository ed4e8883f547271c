// How the tests' objects and values become bytes, and back.

pub data Unreadable {}

pub fn text_bytes(text: Text) -> List<u8> { copy text.bytes }

pub fn bytes_text(bytes: [u8]) -> Text { bytes.utf8() else fail Unreadable {} }

pub fn number_bytes(number: Int) -> List<u8> { copy u64.wrap(number).le_bytes()[..] }

pub fn bytes_number(bytes: [u8]) -> Int {
  if bytes.size != 8 { fail Unreadable {} }
  Int.wrap(bytes.load_le64(0))
}
