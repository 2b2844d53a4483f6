// Applies the forms that a person has supplied for parts of their name.

import ./grammar { Case }
import ./parts { Name, Piece }
import ./words { Word }

// `part` is a word of the name in the nominative, or several in a row, such as "де Голль". It's
// matched without regard to capitals or stress marks. `form` is used exactly as it's written.
pub data PartForm { part: Text, case: Case, form: Text }

// Ignoring either of these would silently discard what the person asked for.
pub type InvalidPart = not_in_name(Text) | overlapping(Text)

InvalidPart is Shown {
  fn text(self) -> Text {
    match self {
      :not_in_name(part) => "\"{part}\" isn't one or more whole words of the name"
      :overlapping(part) => "\"{part}\" has been given more than one form in this case"
    }
  }
}

pub fn apply(edit name: Name, case: Case, forms: [PartForm], fixed: [Text]) fails InvalidPart {
  for supplied in forms {
    for (from, to) in find(name, supplied.part) {
      if supplied.case != case { continue }

      // The form stands for all of these words, and for the spaces or hyphens between them.
      for at in from..to {
        supply(edit name.pieces[at], if at == from { supplied.form[..] } else { "" }, supplied.part)
        if at > from { name.pieces[at].word.before = "" }
      }
    }
  }

  for part in fixed {
    for (from, to) in find(name, part) {
      for edit piece in name.pieces[from..to] { supply(edit piece, piece.word.text, part) }
    }
  }
}

fn supply(edit piece: Piece, form: Str, part: Str) {
  if piece.own_form is some(earlier) and earlier != form { fail InvalidPart.overlapping(part) }
  piece.own_form = form
}

// Lists each range of pieces that spells the part.
fn find(name: Name, part: Str) -> List<(Int, Int)> {
  wanted = words.split(part)
  size = wanted.words.size
  var ranges = List<(Int, Int)>()

  // Punctuation around the part would end up in the name twice.
  if size > 0 and wanted.words[0].before.is_blank() and wanted.after.is_blank() {
    for from in 0..=name.pieces.size - size {
      if spells(name.pieces[from..from + size], wanted.words) { ranges.push((from, from + size)) }
    }
  }

  if ranges.is_empty() { fail InvalidPart.not_in_name(part) }
  ranges
}

fn spells(pieces: [Piece], wanted: [Word]) -> Bool {
  for at, word in wanted {
    if pieces[at].word.key != word.key { return false }
  }

  true
}
