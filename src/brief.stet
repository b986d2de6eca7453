// Shortens a report's collected commands for --brief, by leaving their operands out.
import ./glibc { Command }
import ./meanings { Use }

// Returns just the words that hold the command's options and their values. `uses` is what glibc
// read in it, in order, and tells a value from an operand that's spelled the same.
fn without_operands(command: Command, uses: [Use]) -> Command {
  var kept: Command = [], left = uses, is_value = false
  for word in command {
    if is_value {
      kept.push(word)
      is_value = false
    } else if not left.is_empty() and word.starts_with("-") and word != "-" {
      kept.push(word)
      (count, takes_next_word) = options_in(word, left)
      left = left[count..]
      is_value = takes_next_word
    }
  }

  kept
}

// Returns how many of `uses` are in the word, and whether the last one's value is the next word.
fn options_in(word: Str, uses: [Use]) -> (Size, Bool) {
  require word.size > 1 and not uses.is_empty()

  if word.starts_with("--") { return (1, uses[0].value is not none and not word.has('=')) }

  // A run of letters ends at the first that has a value.
  letters = uses.first_items(word.size - 1)
  at = letters.find_where(use => use.value is not none) else return (letters.size, false)
  (at + 1, at + 1 == word.size - 1)
}
