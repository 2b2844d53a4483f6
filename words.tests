import ./tests/helpers { assemble, assigned_chars }

fn keys(name: Str) -> List<Text> { split(name).words.map(word => word.key) }
fn word(text: Str) -> Word { split(text).words[0] }

fn joined(spelling: Spelling) -> Text {
  spelling.words.map(each_word => each_word.before + each_word.text).join("") + spelling.after
}

test "a name splits at spaces and punctuation" {
  expect keys(" Римский-Корсаков,\u{a0}Н.А. ") == ["римский", "корсаков", "н", "а"]
  expect keys("Ива0нов") == ["ива0нов"]
  expect keys(each("", " - ", "'")).is_empty()
}

test "an apostrophe or an invisible character between letters doesn't end a word" {
  expect keys(each("Дем'ян", "Дем’ян", "Демʼян")) == ["дем'ян"]
  expect keys("Ива\u{ad}нов") == ["иванов"]
  expect keys("'Иван'") == ["иван"]
}

test "a key keeps a letter's own accent, however it's encoded, and drops a stress mark" {
  expect keys("Андреи\u{306} Ивано\u{301}в") == ["андрей", "иванов"]
  expect keys("Kro\u{301}l") == ["król"]
}

test "a hyphen joins two words, and a space or a comma doesn't" {
  expect split(each("А-Б", "А‑Б", "А – Б", "А.-Б.", "А-\u{200b}Б")).words[1].follows_hyphen()
  expect not split(each("А Б", "А, Б", "А.Б.", "А, - Б")).words[1].follows_hyphen()
}

test "a new ending leaves the stem as it was written" {
  expect word("Ивано\u{301}в").with_ending(0, "у") == "Ивано\u{301}ву"
  expect word("Андреи\u{306}").with_ending(1, "ю") == "Андрею"
  expect word("McDonald").with_ending(0, "a") == "McDonalda"
  expect word("ИВАНОВА").with_ending(1, "ой") == "ИВАНОВОЙ"
}

test "a word with no capitals at all gets a lower-case ending" {
  expect word("李").with_ending(0, "a") == "李a"
}

test "a replacement follows the word's capitals" {
  expect word("Лев").replaced_by("Льва") == "Льва"
  expect word("ЛЕВ").replaced_by("Льва") == "ЛЬВА"
  expect word("лев").replaced_by("Льва") == "льва"
}

test "splitting loses nothing" (name: Text) { expect joined(split(name)) == name }

const awkward: List<Text> = ["и", "Z", " ", "-", ".", "’", "\u{ad}", "\u{301}", "\u{306}", "7", "İ"]

test "splitting loses nothing among marks and punctuation" (picks: List<u8>) {
  name = assemble(awkward, picks)
  spelling = split(name)
  expect joined(spelling) == name
  expect spelling.words.all(found => found.key.char_count() == found.key_length())
}

// Only a word's text is ever rewritten, so a space or a hyphen is safe if it's never in one.
test "every space and dash in Unicode ends a word" {
  marks = assigned_chars().filter(c => c.is_space() or unicode.category(c) is :dash_punctuation)
  expect marks.size > 40
  for mark in marks {
    expect split("Ан{mark}на").words.map(found => found.text) == ["Ан", "на"]
  }
}

test "no character takes the space, hyphen or dot beside it into a word" {
  greedy = assigned_chars().filter(c => {
    split("а{c} {c}б{c}-{c}в{c}.{c}").words
      .any(found => " -.".bytes.any(mark => found.text.has(mark)))
  })

  expect greedy.map(c => Int(c).hex(4)) == []
}

test "no stress mark changes the key of a Cyrillic vowel, however it's encoded" {
  mark = each("\u{301}", "\u{300}")
  for vowel in "аеёиоуыэюяєіїъ".chars {
    for written in ["{vowel}{mark}", unicode.upper("{vowel}{mark}")] {
      expect keys(unicode.nfc(written)) == ["{vowel}"]
      expect keys(unicode.nfd(written)) == ["{vowel}"]
    }
  }
}

test "every capital in Unicode has the key of its small letter" {
  for capital in assigned_chars().filter(c => unicode.lower_char(c) != c) {
    expect (capital, keys("{capital}")) == (capital, keys("{unicode.lower_char(capital)}"))
  }
}

test "a mark that's typed for an apostrophe joins any two letters in Unicode, and isn't in the key" {
  mark = each("\u{60}", "\u{b4}", "\u{2018}", "\u{2032}")
  for letter in assigned_chars().filter(c => keys("{c}").size == 1) {
    text = "{letter}{mark}{letter}"
    key = keys("{letter}")[0]
    expect split(text).words.map(found => (found.text, found.key)) == [(text, key + key)]
  }
}

test "whatever is blank shows nothing" {
  expect assigned_chars().filter(c => "{c}".is_blank() and not shows_nothing("{c}")).is_empty()
}
