// What the benchmarks of saving and trimming share.

pub data WrongAnswer { about: Text }
pub data NotANumber {}

pub fn number_bytes(number: u64) -> List<u8> { copy number.le_bytes()[..] }

pub fn bytes_number(bytes: [u8]) -> u64 { bytes.le64(0) else fail NotANumber {} }

// The number of objects that the first argument gives, or a million if there's none.
pub fn count_asked_for(fewest: Size) -> Size {
  arguments = Env.args()
  argument = arguments.first() else return 1_000_000
  if argument.to_int() is some(count) and fewest <= count <= 1 << 24 {
    count
  } else {
    fail NotANumber {}
  }
}
