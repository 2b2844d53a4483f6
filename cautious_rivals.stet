// What `cautious` rules doubt: any part that looks as if it had another role, so that its place in
// the name can't decide its form, and any listed order in which the words disagree about gender.

import ./evidence
import ./grammar { Case, Gender, Role }
import ./listed_rivals { is_listed_given, is_listed_rival, may_be_given, tries_each_doubt }
import ./parts { Name }
import ./readings { Reading }
import ./rivals { Trial, with_rivals }
import ./roles { part_fit }
import ./rules { Rules }

// True if, in one of these orders, the name surely has both genders, and their forms differ.
pub spec fn has_dispute(orders: [List<Role>], name: Name, case: Case, rules: Rules) -> Bool {
  any order in orders {
    order.size == name.part_count
      and evidence.surely_says(name, order, :male, case, rules)
      and evidence.surely_says(name, order, :female, case, rules)
      and readings.gender_matters(order, name, case, rules)
  }
}

// Lists the best orders, and then those that put them in doubt.
pub fn open_orders(
  best: List<List<Role>>,
  name: Name,
  stated: Gender?,
  case: Case,
  rules: Rules,
) -> List<List<Role>> {
  proved require every order in best { order.size == name.part_count }

  claim every order in best { result.has(order) }
  claim every order in result { order.size == name.part_count }

  claim every order: List<Role> {
    if is_listed_rival(order, best, name, stated, case, rules) { result.has(order) }
  }

  claim if stated is none and has_dispute(rules.orders, name, case, rules) {
    has_dispute(result, name, case, rules)
  }

  open = with_likely_roles(best, name, stated, case, rules)

  // One conflict is enough for a flag, and more would only add unlikely candidates.
  if stated is not none or open.any(order => shows_conflict(order, name, case, rules)) {
    return open
  }

  listed = rules.orders_of_size(name.part_count)
  open + listed.filter(order => shows_conflict(order, name, case, rules))
}

// Adds each rival that changes the form, or shows another gender.
fn with_likely_roles(
  best: List<List<Role>>,
  name: Name,
  stated: Gender?,
  case: Case,
  rules: Rules,
) -> List<List<Role>> {
  proved require every order in best { order.size == name.part_count }

  claim every order in best { result.has(order) }
  claim every order in result { order.size == name.part_count }
  claim every order: List<Role> {
    if is_listed_rival(order, best, name, stated, case, rules) { result.has(order) }
  }

  all = trials(best, name, rules)
  if all.is_empty() { return best }

  possible = readings.possible(name, best, stated, case, rules)
  doubtful = all.filter(trial => {
    trial.changes_form(possible, name, case, rules)
      or (stated is none and changes_gender(trial, possible, name, case, rules))
  })

  prove tries_each_doubt(all, possible, best, name, case, rules)
  prove tries_each_doubt(doubtful, possible, best, name, case, rules)

  with_rivals(best, doubtful)
}

// Tries each part in its likely role, unless one of these orders has it there or as a patronymic.
pub fn trials(orders: [List<Role>], name: Name, rules: Rules) -> List<Trial> {
  // A listed given name is tried as one, even beside a spelled-out patronymic.
  claim every part in 0..name.part_count {
    every order in orders {
      if may_be_given(part, orders, name, rules) { result.has(Trial { order, part, role: :given }) }
    }
  }

  claim every trial in result { orders.has(trial.order) }

  var found = List<Trial>()
  for part in 0..name.part_count {
    role = likely_role(name, part, rules)
    if orders.any(order => order[part] == role or order[part] is :patronymic) { continue }

    for order in orders { found.push(Trial { order, part, role }) }
  }

  found
}

// Says whether a part looks like a given name or a family name, wherever it stands.
fn likely_role(name: Name, part: Int, rules: Rules) -> Role {
  if is_listed_given(name, part, rules) { return :given }
  if shows_gender_as_family(name, part, rules) { return :family }

  lead = lead_as_given(name, part, rules)
  if lead < 0 { return :family }
  for other in 0..name.part_count {
    if lead_as_given(name, other, rules) > lead { return :family }
  }

  :given
}

fn shows_gender_as_family(name: Name, part: Int, rules: Rules) -> Bool {
  name.pieces.any(
    piece => piece.part == part and rules.sign(piece.word, :family)?.gender is not none
  )
}

fn lead_as_given(name: Name, part: Int, rules: Rules) -> Int {
  part_fit(name, part, :given, rules) - part_fit(name, part, :family, rules)
}

// True if the rival points to a gender that the trial's own order rules out. This leaves out a
// surname that's tried as a given name, or Anna Maria Marek would conflict.
fn changes_gender(trial: Trial, possible: [Reading], name: Name, case: Case, rules: Rules) -> Bool {
  trial.role is :family and possible.any(reading => {
    reading.roles == trial.order
      and not possible.has(reading.with_other_gender())
      and evidence.weigh(name, trial.rival(), case, rules).points_to(reading.gender.other())
  })
}

fn shows_conflict(order: List<Role>, name: Name, case: Case, rules: Rules) -> Bool {
  not evidence.weigh(name, order, case, rules).is_consistent(none)
    and readings.depends_on_gender(order, name, case, rules)
}
