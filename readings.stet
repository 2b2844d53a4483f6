// The ways in which a name could be read, and the form that each of them gives.

import ./evidence
import ./grammar { Case, Gender, Genders, Role }
import ./parts { Name, Piece }
import ./rules { Rules }
import ./shortening

// There's one gender for the whole name, so its parts can't be declined under different ones.
pub data Reading { roles: List<Role>, gender: Gender }

// Only a stated gender rules a gender out, or evidence for the other one with none for it.
pub spec fn leaves_open(
  name: Name,
  roles: [Role],
  gender: Gender,
  stated: Gender?,
  case: Case,
  rules: Rules,
) -> Bool {
  if stated is not none { return stated == gender }
  evidence.suggests(name, roles, gender, case, rules)
    or not evidence.suggests(name, roles, gender.other(), case, rules)
}

// Lists the readings that the stated gender, or else the evidence, leaves open.
pub fn possible(
  name: Name,
  orders: [List<Role>],
  stated: Gender?,
  case: Case,
  rules: Rules,
) -> List<Reading> {
  claim every roles in orders {
    every gender: Gender {
      if leaves_open(name, roles, gender, stated, case, rules) {
        result.has(Reading { roles, gender })
      }
    }
  }

  claim every reading in result {
    orders.has(reading.roles)
      and leaves_open(name, reading.roles, reading.gender, stated, case, rules)
  }

  // Every order is open under some gender, and under each that's stated or surely pointed to.
  claim every roles in orders {
    spec is_his = result.has(Reading { roles, gender: :male })
    spec is_hers = result.has(Reading { roles, gender: :female })
    spec says_male = evidence.surely_says(name, roles, :male, case, rules)
    spec says_female = evidence.surely_says(name, roles, :female, case, rules)
    match stated {
      some(:male) => is_his
      some(:female) => is_hers
      none => (is_his or is_hers) and (is_his or not says_male) and (is_hers or not says_female)
    }
  }

  var open = List<Reading>()
  for roles in orders {
    genders = open_genders(name, roles, stated, case, rules)
    for gender in Gender.all {
      if genders.has(gender) { open.push(Reading { roles, gender }) }
    }
  }

  open
}

fn open_genders(name: Name, roles: [Role], stated: Gender?, case: Case, rules: Rules) -> Genders {
  claim every gender: Gender {
    result.has(gender) == leaves_open(name, roles, gender, stated, case, rules)
  }

  if stated is not none {
    return Genders { male: stated == :male, female: stated == :female }
  }

  found = evidence.weigh(name, roles, case, rules)
  Genders { male: found.allows(:male), female: found.allows(:female) }
}

pub fn Reading.with_other_gender(self) -> Reading {
  Reading { roles: @roles, gender: @gender.other() }
}

pub spec fn gender_matters(roles: List<Role>, name: Name, case: Case, rules: Rules) -> Bool {
  Reading { roles, gender: :male }.form(name, case, rules)
    != Reading { roles, gender: :female }.form(name, case, rules)
}

pub fn depends_on_gender(roles: List<Role>, name: Name, case: Case, rules: Rules) -> Bool {
  claim result == gender_matters(roles, name, case, rules)

  reading = Reading { roles, gender: :male }
  reading.with_other_gender().form(name, case, rules) != reading.form(name, case, rules)
}

// Returns none if any word has no rule.
pub fn Reading.form(self, name: Name, case: Case, rules: Rules) -> Text? {
  // The form is the name's own punctuation around each word's form, under this one gender.
  claim (result is not none) == name.pieces.all(piece => @word_form(piece, case, rules) is not none)
  claim if result is some(text) {
    text.bytes == name.pieces.flat_map(piece => @written(piece, case, rules)) + name.after.bytes
  }

  claim if result is some(text) { name.has_own_forms_in(text.bytes) }

  name.write((_, piece) => @piece_form(piece, case, rules))
}

// Returns none if there's no full form, even if the word that has no rule would be shortened.
pub fn Reading.short_form(self, name: Name, case: Case, rules: Rules) -> Text? {
  claim (result is none) == (@form(name, case, rules) is none)

  // It's the full form, word for word, but for the words that are shortened.
  claim if result is some(text) {
    text.bytes
      == range_list(0, name.pieces.size).flat_map(at => @written_short(at, name, case, rules))
        + name.after.bytes
  }

  claim if result is some(text) { name.has_own_forms_in(text.bytes) }

  if @form(name, case, rules) is none { return none }

  chosen = shortening.chosen(name, @roles)
  name.write((at, piece) => if chosen[at] {
    shortening.initial(name, at)
  } else {
    @piece_form(piece, case, rules)
  })
}

fn Reading.piece_form(self, piece: Piece, case: Case, rules: Rules) -> Text? {
  if piece.known_form(case) is some(form) { return form }
  piece.regular_form(piece.role(@roles), @gender, case, rules)
}

// Says what a word should become, apart from the code that works it out.
spec fn Reading.word_form(self, piece: Piece, case: Case, rules: Rules) -> Text? {
  if piece.own is not none { return piece.own_form() }
  if piece.kind is :initial | :particle | :abbreviated_title(_) or case is :nominative {
    return piece.word.text
  }

  if piece.kind is :title(place) { return rules.inflect_title(piece.word, place, @gender, case) }
  rules.inflect(piece.word, try @roles.get(try piece.part), @gender, case)
}

spec fn Reading.written(self, piece: Piece, case: Case, rules: Rules) -> [u8] {
  piece.word.before.bytes + (@word_form(piece, case, rules) else "").bytes
}

spec fn Reading.written_short(self, at: Int, name: Name, case: Case, rules: Rules) -> [u8] {
  // A surname, a title, a particle, an initial and a supplied word are as in the full form.
  claim if name.pieces.get(at) is some(piece)
      and (shortening.has_role(piece, :family, @roles)
        or piece.part is none
        or piece.kind is :title(_) | :abbreviated_title(_) | :particle | :initial
        or piece.own is not none) {
    result == @written(piece, case, rules)
  }

  piece = name.pieces.get(at) else return []
  if shortening.is_shortened(piece, name, @roles) {
    piece.word.before.bytes + shortening.due_initial(name, at)
  } else {
    @written(piece, case, rules)
  }
}
