// Finds the titles at the start of a name, such as "pani" or "г-н", and sets them apart from it.

import ./evidence
import ./grammar { Case, Gender, Genders }
import ./parts { Kind, Piece, Written }
import ./rules { Rules, TitleWord }

// A part that the rules list as a title, wherever it stands. Its pieces are `from..to`.
data Listed { key: Text, from: Int, to: Int } where from < to

// `role_count` is the number of roles that the person has stated, if any.
pub fn read(text: Str, role_count: Int?, rules: Rules) -> Written {
  // No text is lost, added or moved.
  claim result.spelled() == text.bytes
  claim every piece in result.pieces { piece.own is none }

  // A name with no listed title in it is read as if the rules had no titles.
  claim if listed_parts(parts.read(text, rules), rules).is_empty() {
    result == parts.read(text, rules)
  }

  whole = parts.read(text, rules)
  listed = listed_parts(whole, rules)

  // Stated roles belong to the last parts, which are then never titles.
  count = leading_count(listed, whole.part_count - (role_count else 0))
  var name = if count == 0 { whole } else { set_apart(listed[..count], whole, text, rules) }
  mark_later(edit name, listed[count..])
  name
}

// Returns the genders that the titles are listed with, and those that they show by a supplied form,
// as dr does if it's supplied as drowi.
pub fn genders(pieces: [Piece], case: Case, rules: Rules) -> Genders {
  claim every gender: Gender {
    result.has(gender) == pieces.any(piece => shows(gender, piece, case, rules))
  }

  var shown = Genders {}
  for piece in pieces {
    place = piece.title() else continue
    if rules.title_gender(place.title) is some(gender) { shown.add(gender) }
    if evidence.gender_of_form(piece, none, case, rules) is some(gender) { shown.add(gender) }
  }

  shown
}

pub spec fn shows(gender: Gender, piece: Piece, case: Case, rules: Rules) -> Bool {
  is_listed_as(gender, piece, rules)
    or (piece.title() is not none and evidence.gender_of_form(piece, none, case, rules) == gender)
}

spec fn is_listed_as(gender: Gender, piece: Piece, rules: Rules) -> Bool {
  piece.title() is some(place) and rules.title_gender(place.title) == gender
}

// True if the first of these starts the name, and each other follows the one before it.
spec fn are_leading(listed: [Listed]) -> Bool {
  every at, title in listed { title.from == (listed.get(at - 1)?.to else 0) }
}

fn set_apart(leading: [Listed], whole: Written, text: Str, rules: Rules) -> Written {
  proved require leading.size > 0 and are_leading(leading) and whole.spelled() == text.bytes
  proved require every piece in whole.pieces { piece.own is none }

  claim result.spelled() == text.bytes
  claim every piece in result.pieces { piece.own is none }

  // The titles are in no part, and the rest is just what it would be without them.
  spec end = leading[leading.size - 1].to
  spec alone = parts.read(text[written_size(whole.pieces[..end])..], rules)
  claim every piece in result.pieces[..end] { piece.part is none }
  claim result.pieces[end..] == alone.pieces and result.part_count == alone.part_count

  // Each gender that a title shows is kept, and none is made up.
  claim every gender: Gender {
    result.pieces.any(piece => is_listed_as(gender, piece, rules))
      == any title in leading { rules.title_gender(title.key) == gender }
  }

  var pieces = List<Piece>()
  for done, title in leading {
    invariant pieces.size == (leading.get(done - 1)?.to else 0) and pieces.size <= whole.pieces.size
    invariant every at, piece in pieces {
      piece.word == whole.pieces[at].word and piece.part is none and piece.own is none
    }

    // A title of one word that would be an initial, such as "dr.", stays as it's written.
    is_abbreviated = whole.pieces[title.from..title.to] is [only] and only.kind is :initial
    for at in title.from..title.to {
      invariant pieces.size == at
      invariant every gender: Gender {
        pieces.any(piece => is_listed_as(gender, piece, rules))
          == (leading[..done].any(earlier => rules.title_gender(earlier.key) == gender)
            or (at > title.from and rules.title_gender(title.key) == gender))
      }

      place = TitleWord { title: title.key, at: at - title.from }
      kind: Kind = if is_abbreviated { :abbreviated_title(place) } else { :title(place) }
      pieces.push(Piece { word: whole.pieces[at].word, kind, part: none })
    }
  }

  // The rest is read again by itself, since a title's lower-case letters would otherwise turn a
  // name of two capitals into an initial.
  written = whole.pieces[..pieces.size]
  rest = parts.read(text[written_size(written)..], rules)

  proof flat_map_same(pieces, piece => piece.word.spelled(), written, piece => piece.word.spelled())
  Written { ..rest, pieces: pieces + rest.pieces }
}

fn written_size(pieces: [Piece]) -> Int {
  claim result == pieces.flat_map(piece => piece.word.spelled()).size

  var size = 0
  for piece in pieces { size += piece.word.before.size + piece.word.text.size }
  size
}

fn mark_later(edit name: Written, later: [Listed]) {
  claim if later.is_empty() { name == old name }
  claim name.spelled() == (old name).spelled()

  // Nothing changes but the marks.
  claim name == Written { ..old name, pieces: name.pieces }
  claim name.pieces.size == (old name).pieces.size and every at, piece in name.pieces {
    piece == Piece { ..(old name).pieces[at], is_later_title: piece.is_later_title }
  }

  for title in later {
    for at in title.from..title.to { name.pieces[at].is_later_title = true }
  }
}

fn listed_parts(name: Written, rules: Rules) -> List<Listed> {
  var listed = List<Listed>(), from = 0
  for to in 1..=name.pieces.size {
    if name.pieces.get(to) is some(next) and next.word.follows_hyphen() { continue }

    if key_of(name.pieces[from..to]) is some(key) and rules.has_title(key) {
      listed.push(Listed { key, from, to })
    }

    from = to
  }

  listed
}

// Returns none if these hyphenated words couldn't be a title.
fn key_of(pieces: [Piece]) -> Text? {
  if pieces.all(piece => piece.kind is :particle) { return none }
  if pieces is [only] { return only.word.key }
  if not pieces[1..].all(piece => piece.word.follows_bare_dash()) { return none }
  pieces.map(piece => piece.word.key[..]).join("-")
}

// Counts the listed parts that have only others before them, up to `most`.
fn leading_count(listed: [Listed], most: Int) -> Int {
  claim 0 <= result <= listed.size and result <= max(most, 0)
  claim are_leading(listed[..result])

  var end = 0
  for count, title in listed {
    if count >= most or title.from != end { return count }
    end = title.to
  }

  listed.size
}
