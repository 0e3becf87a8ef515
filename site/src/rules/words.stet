// The built-in words: common English of two to seven letters, in capitals.

pub const longest_word = 7

// The file is in alphabetical order, with several words to a line.
const word_list: Str = embed "words.txt"
const lines = word_list.lines()

// Finds the one line that could have the word, as the guide words of a dictionary do.
pub fn is_word(reading: Str) -> Bool {
  lines_before = lines.partition_point(line => line.cut(' ').0 <= reading)
  line = lines.get(lines_before - 1) else return false
  line.words().list().has(reading)
}
