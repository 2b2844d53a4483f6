// Groups a name's words into parts, such as a given name or a hyphenated family name.

import ./grammar { Case, Gender, Genders, Role }
import ./rules { Rules, TitleWord }
import ./words { Word }

// An initial and a particle, such as "фон", never change. Nor does an abbreviated title, such as
// "dr.".
pub type Kind = name | initial | particle | title(TitleWord) | abbreviated_title(TitleWord)

pub data Piece {
  word: Word,
  kind: Kind,
  // This counts from 0. A particle or a title isn't in any part.
  part: Int?,
  // True if it's in a listed title that isn't at the start, and so is read as a part of the name.
  is_later_title: Bool = false,
  own: Own? = none,
}

// How the person has said to write a word, in the case that's wanted.
pub type Own =
  | fixed
  // It's the first word of a supplied part, and the whole form takes its place.
  | supplied(Frozen<Supplied>)
  // It's a later word of that part, so nothing more is written for it.
  | continued(Frozen<Supplied>)

// The form that was supplied for a part, and the keys of that form's words.
pub data Supplied { text: Text, keys: Set<Text> }

// A name as it was written. `after` follows its last word, and titles aren't counted as parts.
pub data Written { pieces: List<Piece>, after: Text, part_count: Int }

// A written name with all that the person has supplied for one case, ready to be declined.
pub data Name {
  pieces: List<Piece>,
  after: Text,
  part_count: Int,
  // The keys of every piece's supplied form together, so that a long name isn't searched for each.
  supplied_keys: Set<Text>,
  title_genders: Genders,
}

pub spec fn Written.spelled(self) -> [u8] {
  @pieces.flat_map(piece => piece.word.spelled()) + @after.bytes
}

// The name with the forms that the person supplied, and every other word as it was.
pub spec fn Name.as_supplied(self) -> [u8] {
  @pieces.flat_map(piece => piece.as_supplied()) + @after.bytes
}

pub spec fn Piece.as_supplied(self) -> [u8] {
  @word.before.bytes + (@own_form() else @word.text).bytes
}

// A listed word before another is a particle. Any other is a name, unless it's an initial. `gap`
// comes before the next word, if there is one, and `after` ends the name.
spec fn due_kind(word: Word, gap: Str?, after: Str, name: Str, rules: Rules) -> Kind {
  if rules.is_particle(word) and gap is not none { return :particle }

  // One letter is an initial, and so is a word with a dot after it, unless that may be a full stop,
  // or the word has four letters or more and scores 2 or 3 as a family name.
  if word.starts.size == 1 { return :initial }
  if words.starts_with_dot(gap else after)
      and (gap is not none or word.starts.size <= 2)
      and (gap is none
        or word.count_without_apostrophes() < 4
        or rules.sign(word, :family)?.weight is none | some(:usual)) {
    return :initial
  }

  // So is a numeral, or two capitals in a name that has a lower-case letter, unless it's listed.
  if rules.lists(word) { return :name }
  if word.is_numeral() or (word.is_two_capitals() and words.has_lower_case(name)) {
    :initial
  } else {
    :name
  }
}

pub fn read(text: Str, rules: Rules) -> Written {
  // No text is lost, added or moved.
  claim result.spelled() == text.bytes
  claim every piece in result.pieces { piece.own is none }

  claim every at, piece in result.pieces {
    gap = result.pieces.get(at + 1)?.word.before
    piece.kind == due_kind(piece.word, gap, result.after, text, rules)
  }

  // Every word but a particle is in one of the parts.
  claim every piece in result.pieces {
    if piece.part is some(part) { 0 <= part < result.part_count } else { piece.kind is :particle }
  }

  spelling = words.split(text)
  has_lower_case = words.has_lower_case(text)
  var pieces = List<Piece>(), part_count = 0, is_in_part = false
  for at, word in spelling.words {
    invariant pieces.size == at and part_count >= (if is_in_part { 1 } else { 0 })
    invariant every done, piece in pieces {
      gap = spelling.words.get(done + 1)?.before
      piece.word == spelling.words[done]
        and piece.kind == due_kind(piece.word, gap, spelling.after, text, rules)
    }

    if not word.follows_hyphen() { is_in_part = false }
    kind = kind_of(word, spelling.words.get(at + 1)?.before, spelling.after, has_lower_case, rules)
    if kind is not :particle and not is_in_part {
      part_count += 1
      is_in_part = true
    }

    pieces.push(Piece { word, kind, part: if kind is :particle { none } else { part_count - 1 } })
  }

  Written { pieces, after: spelling.after, part_count }
}

// `gap` comes before the next word, if there is one, and `after` ends the name.
// `has_lower_case` is about the whole name.
fn kind_of(word: Word, gap: Str?, after: Str, has_lower_case: Bool, rules: Rules) -> Kind {
  if gap is not none and rules.is_particle(word) { return :particle }

  // A last dot may be a full stop, so it only marks a word as short as "Вл.".
  is_abbreviated = match gap {
    some(text) => words.starts_with_dot(text) and not is_whole_surname(word, rules)
    none => words.starts_with_dot(after) and word.key_length() <= 2
  }

  if is_abbreviated or word.key_length() == 1 { return :initial }

  looks_like_initials = word.is_numeral() or (has_lower_case and word.is_two_capitals())
  if looks_like_initials and not rules.lists(word) { :initial } else { :name }
}

// A dot after such a word is a stray one. A shorter word may match by chance, as "Jak." does.
fn is_whole_surname(word: Word, rules: Rules) -> Bool {
  word.count_without_apostrophes() >= 4
    and rules.sign(word, :family)?.weight is some(:sure | :listed)
}

// `roles` has a role for each part.
pub fn Piece.role(self, roles: [Role]) -> Role? { roles[try @part] }

pub fn Own.form_of(self, word: Word) -> Str {
  match self {
    :fixed => word.text
    :supplied(form) => form.text
    :continued(_) => ""
  }
}

// Returns none unless the person has supplied or fixed the word.
pub fn Piece.own_form(self) -> Str? {
  if @own is some(own) { own.form_of(@word) } else { none }
}

// Returns the form that was supplied for the word's part. A word that's only fixed has none.
pub fn Piece.supplied(self) -> read Supplied? {
  match @own {
    some(:supplied(form) | :continued(form)) => form
    else => none
  }
}

// True if it's spelled out, and the person hasn't said how to write it.
pub fn Piece.is_plain_name(self) -> Bool { @kind is :name and @own is none }

// Returns none unless the word is in one of the titles at the start.
pub fn Piece.title(self) -> read TitleWord? {
  if @kind is :title(place) | :abbreviated_title(place) { place } else { none }
}

// Returns the form that the rules give the word, as a title or else in its role, whether or not
// it's written that way.
pub fn Piece.regular_form(self, role: Role?, gender: Gender, case: Case, rules: Rules) -> Text? {
  if @title() is some(place) { return rules.inflect_title(@word, place, gender, case) }
  rules.inflect(@word, try role, gender, case)
}

// Returns the word's form if it takes no rule to know it. Calling `own_form` here would cost an
// allocation for each word.
pub fn Piece.known_form(self, case: Case) -> Text? {
  match @own {
    some(:fixed) => @word.text
    some(:supplied(form)) => form.text
    some(:continued(_)) => ""
    none if @kind is :initial | :particle | :abbreviated_title(_) or case is :nominative =>
      @word.text
    none => none
  }
}

// Returns the whole name's form if it takes no rule to know it.
pub fn Name.known_form(self, case: Case) -> Text? {
  claim (result is not none) == @needs_no_rule(case)
  claim if result is some(text) { text.bytes == @as_supplied() }
  claim if result is some(text) { @has_own_forms_in(text.bytes) }

  if @pieces.is_empty() { none } else { @write((_, piece) => piece.known_form(case)) }
}

pub spec fn Name.needs_no_rule(self, case: Case) -> Bool {
  @pieces.size > 0 and every piece in @pieces {
    piece.own is not none
      or piece.kind is :initial | :particle | :abbreviated_title(_)
      or case is :nominative
  }
}

// Puts the name back together, from a form for each position and piece. Returns none if any word
// has no form, since half a declension is wrong in every sentence.
pub fn Name.write(self, form_of: fn(Int, Piece) -> Text?) -> Text? {
  claim if result is some(text) {
    every at, piece in @pieces {
      if form_of(at, piece) is some(form) { text.bytes.contains(form.bytes) }
    }
  }

  var text = ""
  for at, piece in @pieces {
    invariant every done, earlier in @pieces[..at] {
      if form_of(done, earlier) is some(form) { text.bytes.contains(form.bytes) }
    }

    text.add(piece.word.before)
    text.add(try form_of(at, piece))
  }

  text + @after
}

pub spec fn Name.has_own_forms_in(self, text: [u8]) -> Bool {
  every piece in @pieces {
    if piece.own_form() is some(form) { text.contains(form.bytes) }
  }
}
