// Combines what each word says about the person's gender.

import ./grammar { Case, Gender, Genders, Role }
import ./parts { Name, Piece }
import ./rules { Rules, Sign, Weight }
import ./words { Word }

// The genders that the words point to, by sure rules and by rules marked `usually`. Titles are kept
// apart, since they mustn't count against a stated gender when an order is chosen.
pub data Evidence { sure: Genders, usual: Genders, titles: Genders }

// An initial or a particle says nothing, and a title's gender is in `name.title_genders`.
fn sign_of(piece: Piece, name: Name, roles: [Role], case: Case, rules: Rules) -> Sign? {
  claim every gender: Gender {
    weight_for(piece, name, roles, gender, case, rules)
      == if result is some(found) and found.gender == gender { some(found.weight) } else { none }
  }

  if piece.kind is not :name { return none }
  role = try piece.role(roles)
  sign = try rules.sign(piece.word, role)
  if piece.own is none or sign.weight is :listed { return sign }
  if role is :patronymic and piece.supplied() is not none { return sign }

  // Someone who fixes a word, or supplies an irregular form, is telling us not to go by its ending.
  gender = try sign.gender
  if not supplies_regular_form(name, piece.word, role, gender, case, rules) { return none }

  // A man called Голова supplies Голову, just as a woman would, so that can't be sure evidence.
  is_shared = supplies_regular_form(name, piece.word, role, gender.other(), case, rules)
  if is_shared { Sign { gender, weight: :usual } } else { sign }
}

// True if the person has supplied the very form that the rules give this word under this gender.
//
// It may have been supplied for any part of the name, as when the forms of Петрова and Котова are
// swapped. Unlike `gender_of_form`, this only lets the word keep what its own spelling says.
fn supplies_regular_form(
  name: Name,
  word: Word,
  role: Role,
  gender: Gender,
  case: Case,
  rules: Rules,
) -> Bool {
  rules.inflect(word, role, gender, case) is some(form)
    and words.key_of_word(form) is some(key)
    and name.supplied_keys.has(key)
}

// Returns the gender whose form the word is supplied in, if the rules leave it unchanged for the
// other, as with Шамилю or drowi. That's sure evidence, beside any that its spelling gives. A title
// has no role.
//
// As this makes new evidence, only the form of the word's own part counts. Another part's may match
// by chance, as a woman's Stanisława does the genitive of Stanisław.
pub fn gender_of_form(piece: Piece, role: Role?, case: Case, rules: Rules) -> Gender? {
  supplied = try piece.supplied()
  his = try words.key_of_word(try piece.regular_form(role, :male, case, rules))
  hers = try words.key_of_word(try piece.regular_form(role, :female, case, rules))
  if his == hers { return none }
  if hers == piece.word.key and supplied.keys.has(his) { return :male }
  if his == piece.word.key and supplied.keys.has(hers) { :female } else { none }
}

// Says how strongly a word points to this gender, apart from the code that works it out.
spec fn weight_for(
  piece: Piece,
  name: Name,
  roles: [Role],
  gender: Gender,
  case: Case,
  rules: Rules,
) -> Weight? {
  if piece.kind is :initial | :particle | :title(_) | :abbreviated_title(_) { return none }
  role = try roles.get(try piece.part)
  sign = try rules.sign(piece.word, role)
  if sign.gender != gender { return none }
  if piece.own is none or sign.weight is :listed { return sign.weight }
  if role is :patronymic and piece.supplied() is not none { return sign.weight }

  fits_this = supplies_regular_form(name, piece.word, role, gender, case, rules)
  fits_other = supplies_regular_form(name, piece.word, role, gender.other(), case, rules)
  if not fits_this { none } else if fits_other { Weight.usual } else { sign.weight }
}

pub spec fn form_says(
  piece: Piece,
  roles: [Role],
  gender: Gender,
  case: Case,
  rules: Rules,
) -> Bool {
  piece.part is some(part)
    and roles.get(part) is some(role)
    and gender_of_form(piece, role, case, rules) == gender
}

pub spec fn surely_says(
  name: Name,
  roles: [Role],
  gender: Gender,
  case: Case,
  rules: Rules,
) -> Bool {
  name.pieces.any(piece => {
    weight_for(piece, name, roles, gender, case, rules) is some(:sure | :listed)
      or form_says(piece, roles, gender, case, rules)
  })
}

pub spec fn tends_to(name: Name, roles: [Role], gender: Gender, case: Case, rules: Rules) -> Bool {
  name.pieces.any(piece => weight_for(piece, name, roles, gender, case, rules) is some(:usual))
}

// A tendency only counts if no title shows the other gender, and no word is sure of it.
pub spec fn suggests(name: Name, roles: [Role], gender: Gender, case: Case, rules: Rules) -> Bool {
  name.title_genders.has(gender)
    or surely_says(name, roles, gender, case, rules)
    or (tends_to(name, roles, gender, case, rules)
      and not name.title_genders.has(gender.other())
      and not surely_says(name, roles, gender.other(), case, rules))
}

pub fn weigh(name: Name, roles: [Role], case: Case, rules: Rules) -> Evidence {
  // No word's evidence is lost, and none is made up.
  claim every gender: Gender {
    result.sure.has(gender) == surely_says(name, roles, gender, case, rules)
  }

  claim every gender: Gender {
    result.usual.has(gender) == tends_to(name, roles, gender, case, rules)
  }

  claim result.titles == name.title_genders

  var sure = Genders {}, usual = Genders {}
  for piece in name.pieces {
    role = piece.role(roles) else continue
    if gender_of_form(piece, role, case, rules) is some(shown) { sure.add(shown) }

    sign = sign_of(piece, name, roles, case, rules) else continue
    gender = sign.gender else continue
    if sign.weight is :usual { usual.add(gender) } else { sure.add(gender) }
  }

  Evidence { sure, usual, titles: name.title_genders }
}

// What's usual only counts when nothing is sure. Votes aren't counted, since one part that
// disagrees with two others is still a reason to ask.
fn Evidence.deciding(self) -> Genders {
  firm = Genders { male: @sure.male or @titles.male, female: @sure.female or @titles.female }
  if firm.is_empty() { @usual } else { firm }
}

pub fn Evidence.points_to(self, gender: Gender) -> Bool { @deciding().has(gender) }

pub fn Evidence.conflicts(self) -> Bool { @deciding().has_both() }

// Both genders are possible when the evidence conflicts, and when there's none.
pub fn Evidence.allows(self, gender: Gender) -> Bool {
  @deciding().has(gender) or not @deciding().has(gender.other())
}

// True if a sure rule points to this gender, and no word even tends toward the other.
pub fn Evidence.confirms(self, gender: Gender) -> Bool {
  @sure.has(gender) and not @sure.has(gender.other()) and not @usual.has(gender.other())
}

// True unless a sure rule goes against another, or against the stated gender.
pub fn Evidence.is_consistent(self, stated: Gender?) -> Bool {
  if stated is some(gender) { not @sure.has(gender.other()) } else { not @sure.has_both() }
}
