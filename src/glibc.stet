// Parses commands with the GNU C library's getopt_long. glibc.c answers the port.

pub type Word = Text where not it.has(0)  // C would stop reading at a zero byte.

// A command's arguments, without the program's name.
pub type Command = List<Word>

// A `struct option` whose `flag` is null. Its `val` is above every byte, so that the wrapper can
// tell a long option from a letter.
pub data LongOption { name: Word, has_arg: i32, val: Val }
pub type Val = i32 where it >= first_val
pub const first_val = 256

// One thing that getopt_long found. Nothing has checked the index or the letter yet.
pub type Found = long(index: Int, value: Text?) | short(letter: Int, value: Text?) | operand(Text)

// A rejection has glibc's own message, which may cut a character in two.
pub type Answer = accepted(List<Found>) | rejected(message: List<u8>)

pub port Glibc {
  // Parses each command from a fresh start, as far as its first error. `optstring` has to begin
  // with + or -, so that POSIXLY_CORRECT has no say.
  parse(optstring: Word, long_options: [LongOption], commands: [Command]) readonly -> List<Answer>
}
