// What rules without `cautious` doubt: a surname that's a listed given name, as in "Георгий Роман".

import ./grammar { Case, Gender, Role }
import ./initials
import ./parts { Name }
import ./readings { Reading }
import ./rivals { Trial, with_rivals, with_role }
import ./rules { Rules }

// Lists the best orders, and then those that put them in doubt.
pub fn open_orders(
  best: List<List<Role>>,
  name: Name,
  stated: Gender?,
  case: Case,
  rules: Rules,
) -> List<List<Role>> {
  claim every order: List<Role> {
    result.has(order)
      == (best.has(order) or is_listed_rival(order, best, name, stated, case, rules))
  }

  with_rivals(best, trials(best, name, rules), trial => {
    trial.changes_form(readings.possible(name, [trial.order], stated, rules), name, case, rules)
  })
}

// Tries a listed given name in that role, if all of these orders have it as the surname.
pub fn trials(orders: [List<Role>], name: Name, rules: Rules) -> List<Trial> {
  var found = List<Trial>()
  for part in 0..name.part_count {
    if orders.any(order => order[part] is not :family) { continue }
    if not is_listed_given(name, part, rules) { continue }

    for order in orders {
      // A spelled-out patronymic shows which part is the given name.
      if not has_patronymic(name, order) { found.push(Trial { order, part, role: :given }) }
    }
  }

  found
}

pub fn is_listed_given(name: Name, part: Int, rules: Rules) -> Bool {
  name.pieces.all(piece => piece.part != part or rules.sign(piece.word, :given)?.weight == :listed)
}

fn has_patronymic(name: Name, order: [Role]) -> Bool {
  claim result == spells_patronymic(order, name)

  name.pieces.any(piece => piece.kind is :name and piece.role(order) == :patronymic)
}

// True if every one of these orders has the part as the surname, though all of its words are listed
// as given names.
pub spec fn may_be_given(part: Int, orders: [List<Role>], name: Name, rules: Rules) -> Bool {
  every order in orders { order.get(part) == :family } and every piece in name.pieces {
    if piece.part == part { rules.sign(piece.word, :given)?.weight == :listed }
  }
}

spec fn spells_patronymic(order: [Role], name: Name) -> Bool {
  any piece in name.pieces {
    piece.kind is :name and initials.has_role(piece, :patronymic, order)
  }
}

// True if a reading of the best orders has no patronymic to vouch for its surname, and reading that
// as a listed given name changes its form.
spec fn doubts_surname(
  part: Int,
  reading: Reading,
  best: [List<Role>],
  name: Name,
  case: Case,
  rules: Rules,
) -> Bool {
  may_be_given(part, best, name, rules)
    and not spells_patronymic(reading.roles, name)
    and Reading { ..reading, roles: with_role(reading.roles, part, :given) }.form(name, case, rules)
      != reading.form(name, case, rules)
}

// True if the order is such a reading's, with that surname as a given name. Any rules try these.
pub spec fn is_listed_rival(
  order: List<Role>,
  best: [List<Role>],
  name: Name,
  stated: Gender?,
  case: Case,
  rules: Rules,
) -> Bool {
  any part in 0..name.part_count {
    any reading in readings.possible(name, best, stated, rules) {
      doubts_surname(part, reading, best, name, case, rules)
        and order == with_role(reading.roles, part, :given)
    }
  }
}

// Like `doubts_surname`, but it's the words that are shortened that change.
pub spec fn doubts_initials(
  part: Int,
  order: List<Role>,
  orders: [List<Role>],
  name: Name,
  rules: Rules,
) -> Bool {
  may_be_given(part, orders, name, rules)
    and not spells_patronymic(order, name)
    and any piece in name.pieces {
      initials.is_shortened(piece, name, with_role(order, part, :given))
        != initials.is_shortened(piece, name, order)
    }
}
