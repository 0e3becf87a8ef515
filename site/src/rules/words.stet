// The built-in words: common English of two to seven letters, in capitals.
import ./unwelcome { is_unwelcome }

pub const longest_word = 7

// The file is in alphabetical order, with several words to a line.
const word_list: Str = embed "words.txt"

// This is worked out as the page is built, so a list that has a fault stops the build.
const built_in =
  Dictionary.of(word_list) else panic("words.txt must be capitals in order, and none unwelcome")

pub fn is_word(reading: Str) -> Bool {
  claim result == built_in.lists(reading)
  claim if result { has_word_shape(reading) }
  claim if is_unwelcome(reading) { not result }

  built_in.has(reading)
}

// So the "_" of an empty cell is in no word.
pub fn has_word_shape(text: Str) -> Bool {
  2 <= text.size <= longest_word and text.bytes.all(letter => letter is 'A'..='Z')
}

fn may_be_listed(word: Str) -> Bool { has_word_shape(word) and not is_unwelcome(word) }

type Dictionary { lines: List<Str> }
  claim every index in 0..@lines.size { is_in_order(@lines[index], @lines.get(index + 1)) }

fn Dictionary.of(text: Str) -> Dictionary? {
  claim if result is some(dictionary) { dictionary.lines == text.lines() }

  lines = text.lines()
  for index, line in lines {
    if not is_in_order(line, lines.get(index + 1)) { return none }
  }

  Dictionary { lines }
}

// What reading every line would find.
spec fn Dictionary.lists(self, word: Str) -> Bool {
  opaque

  any line in @lines { line.words().list().has(word) }
}

// Finds the one line that could have the word, as the guide words of a dictionary do.
fn Dictionary.has(self, word: Str) -> Bool {
  claim result == @lists(word)
  claim if result { may_be_listed(word) }
  claim never panics

  lines_before = @lines.partition_point(line => guide_word(line) <= word)
  prove every index, line in @lines {
    if line.words().list().has(word) { index == lines_before - 1 }
  } by {
    if lines_before <= index { guide_words_ascend(self, lines_before, index) }
    if index + 1 < lines_before { guide_words_ascend(self, index + 1, lines_before - 1) }
  }

  line = @lines.get(lines_before - 1) else return false
  line.words().list().has(word)
}

fn guide_word(line: Str) -> Str { line.cut(' ').0 }

// Every word on a line may be listed, and comes between its guide word and the next line's.
fn is_in_order(line: Str, next: Str?) -> Bool {
  is_before(guide_word(line), next)
    and line.words()
      .list()
      .all(word => may_be_listed(word) and guide_word(line) <= word and is_before(word, next))
}

fn is_before(word: Str, line: Str?) -> Bool { word < guide_word(line else return true) }

proof fn guide_words_ascend(dictionary: Dictionary, first: Int, last: Int) {
  require 0 <= first <= last < dictionary.lines.size
  claim guide_word(dictionary.lines[first]) <= guide_word(dictionary.lines[last])

  if first < last { guide_words_ascend(dictionary, first, last - 1) }
}
