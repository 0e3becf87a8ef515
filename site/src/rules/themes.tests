import ./words { is_word }

test "a theme's words are all built in, and none is listed twice" {
  theme = each(Theme.all)
  for word in theme.words() { expect is_word(word) and word.size >= 4 }
  expect Set.of(theme.words()).size == theme.words().size
}
