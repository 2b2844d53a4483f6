// Splits a name into words, and changes a word's letters without disturbing how it was written.

import unicode

// A run of letters. Each half of a hyphenated name is a word.
pub data Word {
  // The spaces and punctuation between the previous word and this one.
  before: Text,
  text: Text,
  // What rules are matched against: one case-folded Char for each letter, without stress marks.
  key: Text,
  // Where each letter of the key starts in the text.
  starts: List<Int>,
  // Whether any of its letters is in these alphabets.
  has_latin: Bool = false,
  has_cyrillic: Bool = false,
}

// `after` is whatever follows the last word.
pub data Spelling { words: List<Word>, after: Text }

pub spec fn Word.spelled(self) -> [u8] { @before.bytes + @text.bytes }

pub fn split(name: Str) -> Spelling {
  // No text is lost, added or moved.
  claim result.words.flat_map(word => word.spelled()) + result.after.bytes == name.bytes

  var words = List<Word>(), gap = "", graphemes = unicode.graphemes(name)
  while graphemes.next() is some(grapheme) {
    invariant words.flat_map(word => word.spelled()) + gap.bytes + graphemes.rest.bytes
      == name.bytes

    letter = letter_of(grapheme) else {
      gap.add(grapheme)
      continue
    }

    if words.is_empty() or not gap.chars.all(joins_letters) {
      words.push(Word { before: gap, text: "", key: "", starts: [] })
      gap = ""
    }

    edit word = words[words.size - 1]
    if gap.chars.any(is_apostrophe) { word.add('\'', gap) } else { word.text.add(gap) }
    word.add(letter, grapheme)
    gap = ""
  }

  // Nothing should be left, but `graphemes` doesn't promise that.
  Spelling { words, after: gap + graphemes.rest }
}

// Returns none unless the text is one word, with nothing around it.
pub fn key_of_word(text: Str) -> Text? {
  word = try split(text).words.first()
  if word.text == text { word.key } else { none }
}

// Returns none unless the text is words with one dash between each two, and nothing else.
pub fn hyphenated_words(text: Str) -> List<Word>? {
  Spelling { words, after } = split(text)
  first = try words.first()
  is_bare = first.before.is_empty() and after.is_empty()
  if is_bare and words[1..].all(word => word.follows_bare_dash()) { words } else { none }
}

// A few letters, such as the Hangul filler U+3164, show nothing, so they aren't enough for a word.
pub fn has_word(text: Str) -> Bool {
  split(text).words.any(word => word.key.chars.any(c => not (is_invisible(c) or is_apostrophe(c))))
}

pub fn shows_nothing(gap: Str) -> Bool { gap.chars.all(c => c.is_space() or is_invisible(c)) }

pub fn has_lower_case(text: Str) -> Bool {
  text.chars.any(c => unicode.category(c) is :lowercase_letter)
}

// `gap` is the text after a word.
pub fn starts_with_dot(gap: Str) -> Bool { gap.chars.first_where(c => not is_invisible(c)) == '.' }

// A digit counts as a letter, so that "Ива0нов" isn't taken for two names.
fn letter_of(grapheme: Str) -> Char? {
  // A few Indic letters take whatever follows them into their grapheme. If that were part of a
  // word, a new ending could replace someone's space or hyphen.
  var joined = grapheme
  _ = joined.next_char()
  if joined.chars.any(is_separator) { return none }

  // A few letters, such as the Thai U+0E33, are in the grapheme of the mark before them.
  base = try unicode.nfc(grapheme).chars.first_where(c => not is_typed_mark(c))
  if is_apostrophe(base) or not (unicode.is_letter(base) or base.is_digit()) { return none }

  // Lowering alone would keep σ apart from ς, and folding alone would keep İ apart from i.
  without_stress(unicode.fold_char(unicode.lower_char(base)))
}

// These are the only Cyrillic vowels that NFC joins with a stress mark.
table without_stress(letter: Char) -> Char {
  'ѐ'  => 'е'
  'ѝ'  => 'и'
  else => letter
}

fn is_separator(c: Char) -> Bool {
  if is_typed_mark(c) { return false }
  c.is_space() or unicode.category(c) is :dash_punctuation | :other_punctuation
}

fn joins_letters(c: Char) -> Bool { is_apostrophe(c) or is_typed_mark(c) or is_invisible(c) }

fn is_apostrophe(c: Char) -> Bool { c is '\'' | '’' | 'ʼ' }

// People type these for an apostrophe or a stress mark. Nobody can tell which, so keys omit them.
fn is_typed_mark(c: Char) -> Bool { c is '\u{60}' | '\u{b4}' | '\u{2018}' | '\u{2032}' }

// A soft hyphen or a zero-width space doesn't end a word.
fn is_invisible(c: Char) -> Bool { unicode.is_default_ignorable(c) }

fn Word.add(edit self, letter: Char, written: Str) {
  @starts.push(@text.size)
  @key.push_char(letter)
  @text.add(written)
  @has_latin = @has_latin or has_letter_in(written, :latin)
  @has_cyrillic = @has_cyrillic or has_letter_in(written, :cyrillic)
}

fn has_letter_in(text: Str, script: unicode.Script) -> Bool {
  text.chars.any(c => unicode.script(c) == script and unicode.is_letter(c))
}

// Counts the letters and the apostrophes, since an ending can match or replace either.
pub fn Word.key_length(self) -> Int { @starts.size }

pub fn Word.count_without_apostrophes(self) -> Int { @key_length() - @key.count("'") }

// Returns the first letter that shows, with its marks. If none shows, the word is kept whole.
pub fn Word.first_letter(self) -> Str { unicode.graphemes(@text).first_where(has_word) else @text }

pub fn Word.is_two_capitals(self) -> Bool {
  @key_length() == 2 and @text.char_list().count(c => unicode.category(c) is :uppercase_letter) == 2
}

// The key rules out most words quickly. NFC joins a letter to its accent, so İ isn't counted as I.
pub fn Word.is_numeral(self) -> Bool {
  @key.chars.all(c => c is 'i' | 'v' | 'x')
    and unicode.nfc(@text).char_list().count(c => c is 'I' | 'V' | 'X') == @key_length()
}

pub fn Word.mixes_alphabets(self) -> Bool { @has_latin and @has_cyrillic }

// Returns the end of the key.
pub fn Word.last_letters(self, count: Int) -> Str {
  var stem = @key[..]
  for _ in 0..count { _ = stem.next_back() }
  @key[stem.size..]
}

// This is also true after an initial's dot, as in "Ж.-П.", and with spaces around the hyphen.
pub fn Word.follows_hyphen(self) -> Bool {
  marks = @before.chars.filter(c => not (c.is_space() or c == '.' or is_invisible(c)))
  marks is [mark] and unicode.category(mark) is :dash_punctuation
}

pub fn Word.follows_bare_dash(self) -> Bool {
  @before.char_list() is [mark] and unicode.category(mark) is :dash_punctuation
}

// Replaces the last `dropped` letters with a lower-case ending.
pub fn Word.with_ending(self, dropped: Int, ending: Str) -> Text {
  require 0 <= dropped <= @starts.size

  stem = if dropped == 0 { @text[..] } else { @text[..@starts[@starts.size - dropped]] }
  if @is_in_capitals() { stem + unicode.upper(ending) } else { stem + ending }
}

// Replaces the whole word. If it was all in capitals or all in lower case, so is the result.
pub fn Word.replaced_by(self, form: Str) -> Text {
  if @is_in_capitals() { return unicode.upper(form) }
  if @text.chars.any(unicode.is_upper) { form } else { unicode.lower(form) }
}

// Gives a lower-case form a capital wherever this word has one, or throughout if it's all capitals.
pub fn Word.lend_capitals(self, form: Str) -> Text {
  if @is_in_capitals() { return unicode.upper(form) }

  var text = ""
  for at, letter in unicode.graphemes(form).list() {
    text.add(if @has_capital_at(at) { unicode.upper(letter) } else { letter })
  }

  text
}

fn Word.has_capital_at(self, at: Int) -> Bool {
  @starts.get(at) is some(start) and @text[start..].chars.first() is some(c) and unicode.is_upper(c)
}

fn Word.is_in_capitals(self) -> Bool {
  @text.chars.any(unicode.is_upper) and not @text.chars.any(unicode.is_lower)
}
