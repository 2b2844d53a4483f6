// The ways in which a name could be read, and the form that each of them gives.

import ./evidence
import ./grammar { Case, Gender, Role }
import ./parts { Name, Piece }
import ./rules { Rules }

// There's one gender for the whole name, so its parts can't be declined under different ones.
pub data Reading { roles: List<Role>, gender: Gender }

// Lists the readings that the stated gender, or else the evidence, leaves open.
pub fn possible(name: Name, orders: [List<Role>], stated: Gender?, rules: Rules) -> List<Reading> {
  var open = List<Reading>()
  for roles in orders {
    found = evidence.weigh(name, roles, rules)
    for gender in Gender.all {
      is_open = if stated is some(only) { gender == only } else { found.allows(gender) }
      if is_open { open.push(Reading { roles, gender }) }
    }
  }

  open
}

pub fn Reading.with_other_gender(self) -> Reading {
  Reading { roles: @roles, gender: @gender.other() }
}

// Returns none if any word has no rule.
pub fn Reading.form(self, name: Name, case: Case, rules: Rules) -> Text? {
  name.write(piece => @piece_form(piece, case, rules))
}

fn Reading.piece_form(self, piece: Piece, case: Case, rules: Rules) -> Text? {
  piece.known_form(case) else rules.inflect(piece.word, try piece.role(@roles), @gender, case)
}
