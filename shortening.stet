// Turns a name's given names and patronymics into initials.

import ./grammar { Role }
import ./parts { Name, Piece }
import ./words

// Says which words the short form shortens, apart from the code that works it out.
pub spec fn is_shortened(piece: Piece, name: Name, roles: [Role]) -> Bool {
  (has_role(piece, :given, roles) or has_role(piece, :patronymic, roles))
    and piece.kind is :name
    and piece.own is none
    and any other in name.pieces { has_role(other, :family, roles) and other.kind is :name }
}

pub spec fn has_role(piece: Piece, role: Role, roles: [Role]) -> Bool {
  piece.part is some(part) and roles.get(part) == role
}

// A word's first letter, and a dot unless the name has one after that word already.
pub spec fn due_initial(name: Name, at: Int) -> [u8] {
  piece = name.pieces.get(at) else return []
  has_dot = words.starts_with_dot(name.pieces.get(at + 1)?.word.before else name.after)
  piece.word.first_letter().bytes + (if has_dot { "" } else { "." }).bytes
}

// Says of each word whether it becomes an initial, when the parts have these roles. An initial or a
// numeral stays as it was written, and so does a word that the person has supplied or fixed.
pub fn chosen(name: Name, roles: [Role]) -> List<Bool> {
  claim result.size == name.pieces.size
  claim every at, piece in name.pieces { result[at] == is_shortened(piece, name, roles) }

  has_surname = name.pieces.any(piece => piece.kind is :name and piece.role(roles) == :family)
  name.pieces.map(piece => {
    has_surname and piece.is_plain_name() and piece.role(roles) is some(:given | :patronymic)
  })
}

// False if no word would be chosen under any roles, as in "J. R. R. Tolkien". It takes one part to
// shorten and another to be the surname.
pub fn depend_on_roles(name: Name) -> Bool {
  claim result or every roles: List<Role> {
    every piece in name.pieces { not is_shortened(piece, name, roles) }
  }

  name.pieces.first_where(piece => piece.is_plain_name()) is some(word)
    and name.pieces.any(piece => piece.kind is :name and piece.part != word.part)
}

pub fn initial(name: Name, at: Int) -> Text {
  claim result.bytes == due_initial(name, at)

  letter = name.pieces[at].word.first_letter()
  gap = name.pieces.get(at + 1)?.word.before else name.after
  if words.starts_with_dot(gap) { letter } else { letter + "." }
}
