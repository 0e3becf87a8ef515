test "ordinary words are known, at every length and at both ends of the list" {
  for word in ["AAH", "GO", "SKY", "LAND", "SPIRE", "CASTLE", "KINGDOM", "ZYMURGY"] {
    expect is_word(word)
  }
}

test "scraps, abbreviations and names are not words" {
  for scrap in ["", "A", "ASTLE", "KINGDO", "GO GO", "BLVD", "XVII", "LONDON"] {
    expect not is_word(scrap)
  }
}

test "the list holds only capitals, and nothing too long for a leg" {
  for word in word_list.words() {
    expect 2 <= word.size <= longest_word and word.bytes.all(letter => letter is 'A'..='Z')
  }
}

test "every word in the list is found, and the same word with a digit after it is not" {
  for word in word_list.words() { expect is_word(word) and not is_word("{word}1") }
}

test "a list that a lookup could miss a word in is refused" {
  expect Dictionary.of("ANT BEE\nCAT DOG\n") is not none
  for list in [
    "CAT DOG\nANT BEE", "ANT DOG\nCAT EEL", "BEE ANT\nCAT", "ANT\n\nCAT", "ANT Bee", "A",
  ] {
    expect Dictionary.of(list) is none
  }
}

test "slurs and scraps bear no weight, but a word that merely contains one does" {
  refused =
    "ASS PISSED GYPSY GYPSIES SPASTIC WHITEY WHITEYS MONGOL MONGOLS ABBREV ABBREVS OBS TEL SOC MUN"
  for word in refused.words() { expect not is_word(word) }
  for word in "BRASS GRAPE RACCOON TITLE PEACOCK SCRAP KNIGHT HOTEL JOBS".words() {
    expect is_word(word)
  }
}

test "British spellings, and the words of a fairy tale, are known" {
  known = """
    LEAPT DREAMT LEARNT LEANT SPELT SPILT SPOILT STOREY STOREYS AMONGST DRAUGHT PYJAMAS SULPHUR
    WHISKY CHILLI GAOL KOI ORCA MAGE ELVEN
    """
  for word in known.words() { expect is_word(word) }
}

test "a list that has an unwelcome word is refused" {
  expect Dictionary.of("BEE BRASS\nCAT") is not none and Dictionary.of("ASS BEE\nCAT") is none
}
