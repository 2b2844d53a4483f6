// What rules without `cautious` doubt: a surname that's a listed given name, as in "Георгий Роман".

import ./grammar { Case, Gender, Role }
import ./parts { Name }
import ./readings { Reading }
import ./rivals { Trial, with_rivals, with_role }
import ./rules { Rules }
import ./shortening

// Lists the best orders, and then those that put them in doubt.
pub fn open_orders(
  best: List<List<Role>>,
  name: Name,
  stated: Gender?,
  case: Case,
  rules: Rules,
) -> List<List<Role>> {
  proved require every order in best { order.size == name.part_count }

  claim every order in best { result.has(order) }
  claim every order: List<Role> {
    if is_listed_rival(order, best, name, stated, case, rules) { result.has(order) }
  }

  claim every order in result {
    best.has(order) or is_listed_rival(order, best, name, stated, case, rules)
  }

  all = trials(best, name, rules)
  if all.is_empty() { return best }

  possible = readings.possible(name, best, stated, case, rules)
  doubtful = all.filter(trial => trial.changes_form(possible, name, case, rules))
  prove tries_each_doubt(all, possible, best, name, case, rules)
  prove tries_each_doubt(doubtful, possible, best, name, case, rules)

  with_rivals(best, doubtful)
}

// Tries a listed given name in that role, if all of these orders have it as the surname.
pub fn trials(orders: [List<Role>], name: Name, rules: Rules) -> List<Trial> {
  claim every part in 0..name.part_count {
    every order in orders {
      if may_be_given(part, orders, name, rules) and not spells_patronymic(order, name) {
        result.has(Trial { order, part, role: :given })
      }
    }
  }

  claim every trial in result {
    orders.has(trial.order)
      and 0 <= trial.part < name.part_count
      and trial.role is :given
      and may_be_given(trial.part, orders, name, rules)
      and not spells_patronymic(trial.order, name)
  }

  var found = List<Trial>()
  for part in 0..name.part_count {
    if orders.any(order => order[part] is not :family) { continue }
    if not is_listed_given(name, part, rules) { continue }

    for order in orders {
      // A spelled-out patronymic shows which part is the given name.
      if not has_patronymic(name, order) { found.push(Trial { order, part, role: :given }) }
    }
  }

  found
}

pub fn is_listed_given(name: Name, part: Int, rules: Rules) -> Bool {
  name.pieces.all(piece => piece.part != part or rules.sign(piece.word, :given)?.weight == :listed)
}

fn has_patronymic(name: Name, order: [Role]) -> Bool {
  claim result == spells_patronymic(order, name)

  name.pieces.any(piece => piece.kind is :name and piece.role(order) == :patronymic)
}

// True if every one of these orders has the part as the surname, though all of its words are listed
// as given names.
pub spec fn may_be_given(part: Int, orders: [List<Role>], name: Name, rules: Rules) -> Bool {
  every order in orders { order.get(part) == :family } and every piece in name.pieces {
    if piece.part == part { rules.sign(piece.word, :given)?.weight == :listed }
  }
}

spec fn spells_patronymic(order: [Role], name: Name) -> Bool {
  any piece in name.pieces {
    piece.kind is :name and shortening.has_role(piece, :patronymic, order)
  }
}

// True if a reading of the best orders has no patronymic to vouch for its surname, and reading that
// as a listed given name changes its form.
spec fn doubts_surname(
  part: Int,
  reading: Reading,
  best: [List<Role>],
  name: Name,
  case: Case,
  rules: Rules,
) -> Bool {
  may_be_given(part, best, name, rules)
    and not spells_patronymic(reading.roles, name)
    and Reading { ..reading, roles: with_role(reading.roles, part, :given) }.form(name, case, rules)
      != reading.form(name, case, rules)
}

// True if there's a trial for each surname that one of these readings leaves in doubt.
pub spec fn tries_each_doubt(
  tried: [Trial],
  possible: [Reading],
  best: [List<Role>],
  name: Name,
  case: Case,
  rules: Rules,
) -> Bool {
  every part in 0..name.part_count {
    every reading in possible {
      if doubts_surname(part, reading, best, name, case, rules) {
        tried.has(Trial { order: reading.roles, part, role: :given })
      }
    }
  }
}

// True if the order is such a reading's, with that surname as a given name. Any rules try these.
pub spec fn is_listed_rival(
  order: List<Role>,
  best: [List<Role>],
  name: Name,
  stated: Gender?,
  case: Case,
  rules: Rules,
) -> Bool {
  any part in 0..name.part_count {
    any reading in readings.possible(name, best, stated, case, rules) {
      doubts_surname(part, reading, best, name, case, rules)
        and order == with_role(reading.roles, part, :given)
    }
  }
}

// Like `doubts_surname`, but it's the words that are shortened that change.
pub spec fn doubts_initials(
  part: Int,
  order: List<Role>,
  orders: [List<Role>],
  name: Name,
  rules: Rules,
) -> Bool {
  may_be_given(part, orders, name, rules)
    and not spells_patronymic(order, name)
    and any piece in name.pieces {
      shortening.is_shortened(piece, name, with_role(order, part, :given))
        != shortening.is_shortened(piece, name, order)
    }
}

// True if the order is one of these, with such a surname as a given name.
pub spec fn is_short_rival(
  order: List<Role>,
  orders: [List<Role>],
  name: Name,
  rules: Rules,
) -> Bool {
  any part in 0..name.part_count {
    any doubted in orders {
      doubts_initials(part, doubted, orders, name, rules)
        and order == with_role(doubted, part, :given)
    }
  }
}
