// Groups a name's words into parts, such as a given name or a hyphenated family name.

import ./grammar { Role }
import ./rules { Rules }
import ./words { Word }

// An initial and a particle, such as "фон", never change.
pub type Kind = name | initial | particle

// `part` counts from 0. A particle isn't in any part.
pub data Piece { word: Word, kind: Kind, part: Int? }

pub data Name { pieces: List<Piece>, after: Text, part_count: Int }

pub fn read(text: Str, rules: Rules) -> Name {
  spelling = words.split(text)
  var pieces = List<Piece>(), part_count = 0, is_in_part = false
  for at, word in spelling.words {
    if not word.follows_hyphen() { is_in_part = false }
    kind = kind_of(word, spelling.words.get(at + 1)?.before, spelling.after, rules)
    if kind is not :particle and not is_in_part {
      part_count += 1
      is_in_part = true
    }

    pieces.push(Piece { word, kind, part: if kind is :particle { none } else { part_count - 1 } })
  }

  Name { pieces, after: spelling.after, part_count }
}

// `gap` comes before the next word, if there is one, and `after` ends the name.
fn kind_of(word: Word, gap: Str?, after: Str, rules: Rules) -> Kind {
  if gap is not none and rules.is_particle(word) { return :particle }

  // A last dot may be a full stop, so it only marks a word as short as "Вл.".
  is_abbreviated = match gap {
    some(text) => text.starts_with(".")
    none => after.starts_with(".") and word.letter_count() <= 2
  }

  if is_abbreviated or word.letter_count() == 1 { :initial } else { :name }
}

// `roles` has a role for each part.
pub fn Piece.role(self, roles: [Role]) -> Role? { roles[try @part] }
