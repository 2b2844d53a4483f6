// Proves that supplying one word can't leave the rest of a name under the other gender.

part of declension

// Whoever supplies a form that only one gender has, and states none, is declined under that gender
// in every order that's tried, or else is flagged.
pub proof fn supplied_form_keeps_gender(
  rules: Rules,
  person: Person,
  case: Case,
  gender: Gender,
  roles: List<Role>,
) {
  require person.gender is none

  claim if decline(rules, person, case) returns :declined(form)
      and form.confidence is not :certain
      and read_name(person, case, rules) returns name
      and orders_of(name, person, case, rules).has(roles)
      and supplies_form_of(gender, roles, name, person, case, rules) {
    Reading { roles, gender }.form(name, case, rules) == form.text
  }

  if read_name(person, case, rules) returns name
      and supplies_form_of(gender, roles, name, person, case, rules) {
    supplied_form_counts(gender, roles, name, person, case, rules)
    prove name.title_genders.has(gender) or evidence.surely_says(name, roles, gender, case, rules)
  }
}

// True if the person has supplied a word in the very form that the rules give it under this gender,
// as a title or in its role, where they leave it unchanged under the other.
spec fn supplies_form_of(
  gender: Gender,
  roles: [Role],
  name: Name,
  person: Person,
  case: Case,
  rules: Rules,
) -> Bool {
  any supplied in person.part_forms {
    supplied.case == case and supplied.form != "" and any at, piece in name.pieces {
      own_forms.stands_at(supplied.part, name.pieces, at)
        and key_by_rule(piece, roles, gender.other(), case, rules) == piece.word.key
        and any word in words.split(supplied.form).words {
          word.key != piece.word.key and key_by_rule(piece, roles, gender, case, rules) == word.key
        }
    }
  }
}

spec fn key_by_rule(
  piece: parts.Piece,
  roles: [Role],
  gender: Gender,
  case: Case,
  rules: Rules,
) -> Text? {
  if piece.kind is :title(place) | :abbreviated_title(place) {
    return words.key_of_word(try rules.inflect_title(piece.word, place, gender, case))
  }

  words.key_of_word(try rules.inflect(piece.word, try roles.get(try piece.part), gender, case))
}

proof fn supplied_form_counts(
  gender: Gender,
  roles: [Role],
  name: Name,
  person: Person,
  case: Case,
  rules: Rules,
) {
  require own_forms.keeps_keys(name.pieces, case, person.part_forms)
  require supplies_form_of(gender, roles, name, person, case, rules)

  claim any piece in name.pieces {
    titles.shows(gender, piece, case, rules)
      or evidence.form_says(piece, roles, gender, case, rules)
  }
}
