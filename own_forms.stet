// Applies the forms that a person has supplied for parts of their name.

import ./grammar { Case }
import ./parts { Own, Piece, Supplied }
import ./words { Word }

// `part` is a word of the name in the nominative, or several in a row, such as "де Голль". It's
// matched without regard to capitals or stress marks. `form` is used exactly as it's written.
pub data PartForm { part: Text, case: Case, form: Text }

// Each holds the part. Carrying on would silently discard what the person asked for, or the part.
pub type InvalidPart = not_in_name(Text) | overlapping(Text) | blank_form(Text)

InvalidPart is Shown {
  fn text(self) -> Text {
    match self {
      :not_in_name(part) => "\"{part}\" isn't one or more whole words of the name"
      :overlapping(part) => "\"{part}\" has been given more than one form in this case"
      :blank_form(part) => "the form that was supplied for \"{part}\" in this case is blank"
    }
  }
}

spec fn word_count(part: Str) -> Int { words.split(part).words.size }

// True if the name's words from this one on are the part's words.
pub spec fn stands_at(part: Str, pieces: [Piece], from: Int) -> Bool {
  wanted = words.split(part).words
  wanted.size > 0
    and 0 <= from <= pieces.size - wanted.size
    and every at, word in wanted { pieces[from + at].word.key == word.key }
}

spec fn is_in(part: Str, pieces: [Piece]) -> Bool {
  any from in 0..pieces.size { stands_at(part, pieces, from) }
}

// True if the word at `at` is the part's first word, or a later one, somewhere that it stands.
spec fn covers(part: Str, pieces: [Piece], at: Int) -> Bool {
  stands_at(part, pieces, at) or continues(part, pieces, at)
}

spec fn continues(part: Str, pieces: [Piece], at: Int) -> Bool {
  any from in 0..at {
    stands_at(part, pieces, from) and at < from + word_count(part)
  }
}

// True if the form takes the place of the part, wherever that stands in the original name.
spec fn has_form(pieces: [Piece], original: [Piece], supplied: PartForm) -> Bool {
  every at, piece in pieces {
    (if stands_at(supplied.part, original, at) {
      piece.own_form() == supplied.form and (supplied.form == "" or has_keys(piece, supplied.form))
    })
      and (if continues(supplied.part, original, at) {
        piece.own_form() == "" and piece.word.before == ""
      })
  }
}

spec fn has_keys(piece: Piece, form: Str) -> Bool {
  piece.supplied() is some(supplied)
    and every word in words.split(form).words { supplied.keys.has(word.key) }
}

spec fn has_fixed(pieces: [Piece], original: [Piece], part: Str) -> Bool {
  every at, piece in pieces {
    if covers(part, original, at) { piece.own_form() == piece.word.text }
  }
}

// True if they differ only in their supplied forms, and in the text between words.
spec fn has_same_words(pieces: [Piece], original: [Piece]) -> Bool {
  pieces.size == original.size and every at, piece in pieces {
    was = original[at]
    piece.kind == was.kind
      and piece.part == was.part
      and piece.is_later_title == was.is_later_title
      and piece.word.text == was.word.text
      and piece.word.key == was.word.key
      and piece.word.starts == was.word.starts
      and piece.word.mixes_alphabets() == was.word.mixes_alphabets()
  }
}

// True if `pieces` is `original` with all that the person asked for in this case, and nothing else.
pub spec fn is_applied(
  pieces: [Piece],
  original: [Piece],
  case: Case,
  forms: [PartForm],
  fixed: [Text],
) -> Bool {
  has_same_words(pieces, original)
    and every supplied in forms {
      if supplied.case == case { has_form(pieces, original, supplied) }
    }
    and every part in fixed { has_fixed(pieces, original, part) }
    and every at, piece in pieces {
      piece.own_form() == original[at].own_form()
        or any supplied in forms {
          supplied.case == case and covers(supplied.part, original, at)
        }
        or any part in fixed { covers(part, original, at) }
    }
    and every at, piece in pieces {
      piece.word.before == original[at].word.before or any supplied in forms {
        supplied.case == case and continues(supplied.part, original, at)
      }
    }
}

// True if the pieces know the words of each form that was supplied for them in this case.
pub spec fn keeps_keys(pieces: [Piece], case: Case, forms: [PartForm]) -> Bool {
  every supplied in forms {
    every at, piece in pieces {
      if supplied.case == case and supplied.form != "" and stands_at(supplied.part, pieces, at) {
        has_keys(piece, supplied.form)
      }
    }
  }
}

pub spec fn uses_each(pieces: [Piece], case: Case, forms: [PartForm]) -> Bool {
  every supplied in forms {
    if supplied.case == case {
      any piece in pieces { piece.own_form() == supplied.form }
    }
  }
}

pub spec fn has_no_blank(case: Case, forms: [PartForm]) -> Bool {
  every supplied in forms {
    if supplied.case == case { words.has_word(supplied.form) }
  }
}

pub fn apply(edit pieces: List<Piece>, case: Case, forms: [PartForm], fixed: [Text])
    fails InvalidPart {
  claim if succeeds { is_applied(pieces, old pieces, case, forms, fixed) }
  claim if succeeds { uses_each(pieces, case, forms) }
  claim if succeeds { keeps_keys(pieces, case, forms) }
  claim if succeeds { has_no_blank(case, forms) }

  claim if forms.is_empty() and fixed.is_empty() { succeeds }

  // A part that isn't in the name is never ignored.
  claim if succeeds {
    every supplied in forms { is_in(supplied.part, old pieces) }
      and every part in fixed { is_in(part, old pieces) }
  }

  for done, supplied in forms {
    invariant is_applied(pieces, old pieces, case, forms[..done], [])
    invariant every earlier in forms[..done] { is_in(earlier.part, old pieces) }

    places = find(pieces, supplied.part)
    prove every (from, to) in places {
      stands_at(supplied.part, old pieces, from) and to == from + word_count(supplied.part)
    }

    prove every at in 0..pieces.size {
      if places.any(place => place.0 < at < place.1) { continues(supplied.part, old pieces, at) }
    }

    prove stands_at(supplied.part, old pieces, places[0].0)
    if supplied.case == case {
      if not words.has_word(supplied.form) { fail InvalidPart.blank_form(supplied.part) }
      replace_part(edit pieces, places, supplied)
    }
  }

  for done, part in fixed {
    invariant is_applied(pieces, old pieces, case, forms, fixed[..done])
    invariant every earlier in fixed[..done] { is_in(earlier, old pieces) }

    places = find(pieces, part)
    prove every (from, to) in places {
      stands_at(part, old pieces, from) and to == from + word_count(part)
    }

    prove every at in 0..pieces.size {
      if places.any(place => place.0 <= at < place.1) { covers(part, old pieces, at) }
    }

    prove stands_at(part, old pieces, places[0].0)
    fix_part(edit pieces, places, part)
  }
}

// Returns the keys of the words in all the forms that are supplied for this case.
pub fn all_keys(forms: [PartForm], case: Case) -> Set<Text> {
  var keys = Set<Text>()
  for supplied in forms {
    if supplied.case == case { keys.add_all(keys_of(supplied.form)) }
  }

  keys
}

fn keys_of(form: Str) -> Set<Text> { Set.of(words.split(form).words.map(word => word.key)) }

// The form stands for all of the part's words, and for the spaces or hyphens between them.
fn replace_part(edit pieces: List<Piece>, places: [(Int, Int)], supplied: PartForm) {
  claim has_same_words(pieces, old pieces)
  claim if succeeds {
    every at, piece in pieces {
      was = (old pieces)[at]
      is_first = places.any(place => place.0 == at and at < place.1)
      is_later = places.any(place => place.0 < at < place.1)
      (if is_first {
        piece.own_form() == supplied.form and has_keys(piece, supplied.form)
      })
        and (if not (is_first or is_later) { identical(piece.own, was.own) })
        and (if is_later {
          piece.own_form() == "" and piece.word.before == ""
        } else {
          piece.word.before == was.word.before
        })
        and (if was.own is not none or not (is_first or is_later) {
          piece.own_form() == was.own_form()
        })
    }
  }

  form = Frozen.of(Supplied { text: supplied.form, keys: keys_of(supplied.form) })
  for (from, to) in places {
    for at in from..to {
      own: Own = if at == from { :supplied(form) } else { :continued(form) }
      check_agrees(pieces[at], own, supplied.part)
      pieces[at].own = own
      if at > from { pieces[at].word.before = "" }
    }
  }
}

fn fix_part(edit pieces: List<Piece>, places: [(Int, Int)], part: Str) {
  claim has_same_words(pieces, old pieces)
  claim if succeeds {
    every at, piece in pieces {
      was = (old pieces)[at]
      is_fixed = places.any(place => place.0 <= at < place.1)
      piece.word.before == was.word.before
        and (if is_fixed { piece.own_form() == piece.word.text })
        and (if was.own is not none or not is_fixed { identical(piece.own, was.own) })
    }
  }

  for (from, to) in places {
    for edit piece in pieces[from..to] {
      check_agrees(piece, :fixed, part)

      // A word that's supplied too stays supplied.
      if piece.own is none { piece.own = :fixed }
    }
  }
}

fn check_agrees(piece: Piece, own: Own, part: Str) {
  if piece.own_form() is some(earlier) and earlier != own.form_of(piece.word) {
    fail InvalidPart.overlapping(part)
  }
}

// Lists each range of pieces that spells the part.
fn find(pieces: [Piece], part: Str) -> List<(Int, Int)> {
  claim if succeeds { result.size > 0 }
  claim if succeeds {
    every (from, to) in result {
      stands_at(part, pieces, from) and to == from + words.split(part).words.size
    }
  }

  claim if succeeds {
    every from in 0..pieces.size {
      if stands_at(part, pieces, from) {
        any range in result { range.0 == from }
      }
    }
  }

  wanted = words.split(part)
  size = wanted.words.size
  var ranges = List<(Int, Int)>()

  // Punctuation around the part would end up in the name twice.
  if size > 0
      and words.shows_nothing(wanted.words[0].before)
      and words.shows_nothing(wanted.after) {
    for from in 0..=pieces.size - size {
      if spells(pieces[from..from + size], wanted.words) { ranges.push((from, from + size)) }
    }
  }

  if ranges.is_empty() { fail InvalidPart.not_in_name(part) }
  ranges
}

fn spells(pieces: [Piece], wanted: [Word]) -> Bool {
  require pieces.size == wanted.size
  claim result == every at, word in wanted { pieces[at].word.key == word.key }

  for at, word in wanted {
    if pieces[at].word.key != word.key { return false }
  }

  true
}
