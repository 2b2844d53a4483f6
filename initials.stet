// Turns a name's given names and patronymics into initials.

import ./grammar { Role }
import ./parts { Name }
import ./words

// Says of each word whether it becomes an initial, when the parts have these roles. An initial or a
// numeral stays as it was written, and so does a word that the person has supplied or fixed.
pub fn chosen(name: Name, roles: [Role]) -> List<Bool> {
  has_surname = name.pieces.any(piece => piece.kind is :name and piece.role(roles) == :family)
  name.pieces.map(piece => {
    has_surname and piece.is_plain_name() and piece.role(roles) is some(:given | :patronymic)
  })
}

// False if no word would be chosen under any roles, as in "J. R. R. Tolkien". It takes one part to
// shorten and another to be the surname.
pub fn depend_on_roles(name: Name) -> Bool {
  name.pieces.first_where(piece => piece.is_plain_name()) is some(word)
    and name.pieces.any(piece => piece.kind is :name and piece.part != word.part)
}

// Gives each chosen word its initial as its own form, so that no rule is applied to it.
pub fn shorten(name: Name, roles: [Role]) -> Name {
  var short = copy name
  for at, is_chosen in chosen(name, roles) {
    if is_chosen { short.pieces[at].own_form = initial(name, at) }
  }

  short
}

fn initial(name: Name, at: Int) -> Text {
  letter = name.pieces[at].word.first_letter()
  gap = name.pieces.get(at + 1)?.word.before else name.after
  if words.starts_with_dot(gap) { letter } else { letter + "." }
}
