// Works out which part of a name is the given name, the patronymic and the family name.

import ./evidence
import ./grammar { Case, Gender, Role }
import ./initials
import ./parts { Name, Piece }
import ./readings { Reading }
import ./rules { Rules }
import ./words { Word }

// True if the rules list this order, and none fits the name better. Of those that tie, one whose
// sure evidence conflicts only counts if they all do.
pub spec fn is_best(order: List<Role>, name: Name, stated: Gender?, rules: Rules) -> Bool {
  has_top_score(order, name, rules)
    and (not has_conflict(order, name, stated, rules) or every other in rules.orders {
      if has_top_score(other, name, rules) { has_conflict(other, name, stated, rules) }
    })
}

spec fn has_top_score(order: List<Role>, name: Name, rules: Rules) -> Bool {
  rules.orders.has(order) and order.size == name.part_count and every other in rules.orders {
    if other.size == name.part_count { score(other, name, rules) <= score(order, name, rules) }
  }
}

spec fn has_conflict(order: [Role], name: Name, stated: Gender?, rules: Rules) -> Bool {
  (stated == :male or evidence.surely_says(name, order, :male, rules))
    and (stated == :female or evidence.surely_says(name, order, :female, rules))
}

// True if, in one of these orders, the name surely has both genders, and their forms differ.
pub spec fn has_dispute(orders: [List<Role>], name: Name, case: Case, rules: Rules) -> Bool {
  any order in orders {
    order.size == name.part_count
      and evidence.surely_says(name, order, :male, rules)
      and evidence.surely_says(name, order, :female, rules)
      and readings.gender_matters(order, name, case, rules)
  }
}

spec fn score(order: [Role], name: Name, rules: Rules) -> Int {
  range_list(0, order.size).sum(part => part_score(part, order.get(part), name, rules))
}

// Scores a part as README.md does, apart from the code that works it out.
spec fn part_score(part: Int, role: Role?, name: Name, rules: Rules) -> Int {
  for_role = role else return 0
  if name.pieces.any(piece => piece.part == part and scores(3, piece, for_role, rules)) { return 3 }
  if name.pieces.any(piece => piece.part == part and scores(2, piece, for_role, rules)) { return 2 }
  if name.pieces.any(piece => piece.part == part and scores(1, piece, for_role, rules)) {
    1
  } else {
    0
  }
}

spec fn scores(points: Int, piece: Piece, role: Role, rules: Rules) -> Bool {
  if piece.kind is :initial { return points == 1 and role is :given | :patronymic }
  weight = rules.sign(piece.word, role)?.weight
  (points == 3 and weight == :listed)
    or (points == 2 and weight == :sure)
    or (points == 1 and (weight == :usual or rules.covers(piece.word, role)))
}

// True if every one of these orders has the part as the surname, though all of its words are listed
// as given names.
spec fn may_be_given(part: Int, orders: [List<Role>], name: Name, rules: Rules) -> Bool {
  every order in orders { order.get(part) == :family } and every piece in name.pieces {
    if piece.part == part { rules.sign(piece.word, :given)?.weight == :listed }
  }
}

spec fn spells_patronymic(order: [Role], name: Name) -> Bool {
  any piece in name.pieces {
    piece.kind is :name and initials.has_role(piece, :patronymic, order)
  }
}

// True if a reading of the best orders has no patronymic to vouch for its surname, and reading that
// as a listed given name changes its form.
spec fn doubts_surname(
  part: Int,
  reading: Reading,
  best: [List<Role>],
  name: Name,
  case: Case,
  rules: Rules,
) -> Bool {
  may_be_given(part, best, name, rules)
    and not spells_patronymic(reading.roles, name)
    and Reading { ..reading, roles: with_role(reading.roles, part, :given) }.form(name, case, rules)
      != reading.form(name, case, rules)
}

// True if the order is such a reading's, with that surname as a given name. Any rules try these.
pub spec fn is_listed_rival(
  order: List<Role>,
  best: [List<Role>],
  name: Name,
  stated: Gender?,
  case: Case,
  rules: Rules,
) -> Bool {
  any part in 0..name.part_count {
    any reading in readings.possible(name, best, stated, rules) {
      doubts_surname(part, reading, best, name, case, rules)
        and order == with_role(reading.roles, part, :given)
    }
  }
}

// Like `doubts_surname`, but it's the words that are shortened that change.
pub spec fn doubts_initials(
  part: Int,
  order: List<Role>,
  orders: [List<Role>],
  name: Name,
  rules: Rules,
) -> Bool {
  may_be_given(part, orders, name, rules)
    and not spells_patronymic(order, name)
    and any piece in name.pieces {
      initials.is_shortened(piece, name, with_role(order, part, :given))
        != initials.is_shortened(piece, name, order)
    }
}

// Lists the orders that fit best, and those that put them in doubt.
pub fn open_orders(name: Name, stated: Gender?, case: Case, rules: Rules) -> List<List<Role>> {
  // Every order that fits best stays open, and so does each that tries a listed given name as one.
  // Only cautious rules add others.
  claim every order in rules.orders {
    if is_best(order, name, stated, rules) { result.has(order) }
  }

  claim every order: List<Role> {
    if is_listed_rival(order, best_orders(name, stated, rules), name, stated, case, rules) {
      result.has(order)
    }
  }

  claim rules.is_cautious or every order in result {
    best_orders(name, stated, rules).has(order)
      or is_listed_rival(order, best_orders(name, stated, rules), name, stated, case, rules)
  }

  claim result.is_empty() == every order in rules.orders { order.size != name.part_count }
  claim result.is_empty() or any order in rules.orders { is_best(order, name, stated, rules) }
  claim every order in best_orders(name, stated, rules) { result.has(order) }

  // Cautious rules never overlook a conflict in one of the listed orders.
  claim if rules.is_cautious and stated is none and has_dispute(rules.orders, name, case, rules) {
    has_dispute(result, name, case, rules)
  }

  best = best_orders(name, stated, rules)
  if best.is_empty() { return best }

  open = with_natural_roles(best, name, stated, case, rules)
  if not rules.is_cautious { return open }

  // One conflict is enough for a flag, and more would only add unlikely candidates.
  if stated is not none or open.any(order => shows_conflict(order, name, case, rules)) {
    return open
  }

  listed = rules.orders_of_size(name.part_count)
  open + listed.filter(order => shows_conflict(order, name, case, rules))
}

fn shows_conflict(order: List<Role>, name: Name, case: Case, rules: Rules) -> Bool {
  not evidence.weigh(name, order, rules).is_consistent(none)
    and readings.depends_on_gender(order, name, case, rules)
}

// Adds each of the best orders again, with one part in its natural role, wherever that matters.
// With cautious rules, a part's place in the name then can't decide its form.
fn with_natural_roles(
  best: List<List<Role>>,
  name: Name,
  stated: Gender?,
  case: Case,
  rules: Rules,
) -> List<List<Role>> {
  claim every order in best { result.has(order) }
  claim if best.all(order => order.size == name.part_count) {
    result.all(order => order.size == name.part_count)
  }

  claim every order: List<Role> {
    if is_listed_rival(order, best, name, stated, case, rules) { result.has(order) }
  }

  claim rules.is_cautious or every order in result {
    best.has(order) or is_listed_rival(order, best, name, stated, case, rules)
  }

  var open = copy best
  for part in 0..name.part_count {
    invariant every done in 0..part {
      every reading in readings.possible(name, best, stated, rules) {
        if doubts_surname(done, reading, best, name, case, rules) {
          open.has(with_role(reading.roles, done, :given))
        }
      }
    }

    role = role_to_try(name, part, best, rules) else continue

    possible = readings.possible(name, best, stated, rules)
    for at, reading in possible {
      invariant every done in possible[..at] {
        if doubts_surname(part, done, best, name, case, rules) {
          open.has(with_role(done.roles, part, :given))
        }
      }

      if is_trusted(reading.roles, name, rules) { continue }

      rival = Reading { ..reading, roles: with_role(reading.roles, part, role) }
      changes_form = rival.form(name, case, rules) != reading.form(name, case, rules)

      // This leaves out a surname that's tried as a given name, or Anna Maria Marek would conflict.
      changes_gender = stated is none
        and role is :family
        and not possible.has(reading.with_other_gender())
        and evidence.weigh(name, rival.roles, rules).points_to(reading.gender.other())

      if changes_form or changes_gender { open.push_unique(rival.roles) }
    }
  }

  open
}

// Does the same for the short form, wherever a part's natural role changes which words are
// shortened. With cautious rules, a part's place then can't cut a surname to an initial.
pub fn with_natural_initials(
  orders: List<List<Role>>,
  name: Name,
  rules: Rules,
) -> List<List<Role>> {
  claim every order in orders { result.has(order) }
  claim every part in 0..name.part_count {
    every order in orders {
      if doubts_initials(part, order, orders, name, rules) {
        result.has(with_role(order, part, :given))
      }
    }
  }

  var open = copy orders
  for part in 0..name.part_count {
    role = role_to_try(name, part, orders, rules) else continue

    for at, order in orders {
      invariant every done in orders[..at] {
        if doubts_initials(part, done, orders, name, rules) {
          open.has(with_role(done, part, :given))
        }
      }

      if is_trusted(order, name, rules) { continue }

      rival = with_role(order, part, role)
      if initials.chosen(name, rival) != initials.chosen(name, order) { open.push_unique(rival) }
    }
  }

  open
}

// Returns the part's natural role, if these orders leave it untried. Unless the rules are cautious,
// only a listed given name is tried.
fn role_to_try(name: Name, part: Int, orders: [List<Role>], rules: Rules) -> Role? {
  claim if may_be_given(part, orders, name, rules) { result == :given }
  claim rules.is_cautious
    or result is none
    or (result == :given and may_be_given(part, orders, name, rules))

  role: Role = if rules.is_cautious { natural_role(name, part, rules) } else { :given }
  if orders.any(order => order[part] == role or order[part] is :patronymic) { return none }
  if rules.is_cautious or is_listed_given(name, part, rules) { role } else { none }
}

// A spelled-out patronymic shows which part is the given name. Only cautious rules still doubt it.
fn is_trusted(order: [Role], name: Name, rules: Rules) -> Bool {
  claim result == (not rules.is_cautious and spells_patronymic(order, name))

  not rules.is_cautious
    and name.pieces.any(piece => piece.kind is :name and piece.role(order) == :patronymic)
}

pub fn with_role(order: [Role], part: Int, role: Role) -> List<Role> {
  var changed = copy order
  changed[part] = role
  changed
}

// Lists the orders that fit the name best, which is none if no order has that many parts.
//
// Gender only breaks ties. If it counted for more, "Иван Петрова" would be read as a woman called
// Петрова, and its conflict would go unnoticed.
pub fn best_orders(name: Name, stated: Gender?, rules: Rules) -> List<List<Role>> {
  claim every order in rules.orders {
    if is_best(order, name, stated, rules) { result.has(order) }
  }

  claim every order in result { is_best(order, name, stated, rules) }
  claim result.is_empty() == every order in rules.orders { order.size != name.part_count }

  best = top_orders(name, rules)
  consistent = best.filter(order => evidence.weigh(name, order, rules).is_consistent(stated))
  prove every order in best {
    consistent.has(order) == not has_conflict(order, name, stated, rules)
  }

  if consistent.is_empty() { best } else { consistent }
}

fn top_orders(name: Name, rules: Rules) -> List<List<Role>> {
  claim every order in rules.orders {
    if has_top_score(order, name, rules) { result.has(order) }
  }

  claim every order in result { has_top_score(order, name, rules) }
  claim result.is_empty() == every order in rules.orders { order.size != name.part_count }

  orders = rules.orders_of_size(name.part_count)
  fits = orders.map(order => fit(name, order, rules))
  top = fits.max() else return []
  prove every order in orders {
    has_top_score(order, name, rules) == (score(order, name, rules) == top)
  }

  var best = List<List<Role>>()
  for at, order in orders {
    invariant every done in 0..at {
      if fits[done] == top { best.has(orders[done]) }
    }

    if fits[at] == top { best.push(order) }
  }

  best
}

// Says whether a part looks like a given name or a family name, wherever it stands.
fn natural_role(name: Name, part: Int, rules: Rules) -> Role {
  if is_listed_given(name, part, rules) { return :given }
  if has_word(name, part, word => rules.sign(word, :family)?.gender is not none) { return :family }

  lead = lead_as_given(name, part, rules)
  if lead < 0 { return :family }
  for other in 0..name.part_count {
    if lead_as_given(name, other, rules) > lead { return :family }
  }

  :given
}

fn is_listed_given(name: Name, part: Int, rules: Rules) -> Bool {
  not has_word(name, part, word => rules.sign(word, :given)?.weight != :listed)
}

fn has_word(name: Name, part: Int, matches: fn(Word) -> Bool) -> Bool {
  name.pieces.any(piece => piece.part == part and matches(piece.word))
}

fn lead_as_given(name: Name, part: Int, rules: Rules) -> Int {
  part_fit(name, part, :given, rules) - part_fit(name, part, :family, rules)
}

fn fit(name: Name, order: [Role], rules: Rules) -> Int {
  claim result == score(order, name, rules)

  var total = 0
  for part, role in order { total += part_fit(name, part, role, rules) }
  total
}

// A hyphenated part fits as well as its best word, so that it doesn't outweigh the other parts.
fn part_fit(name: Name, part: Int, role: Role, rules: Rules) -> Int {
  claim result == part_score(part, role, name, rules)

  var best = 0
  for piece in name.pieces {
    if piece.part == part { best = max(best, piece_fit(piece, role, rules)) }
  }

  best
}

fn piece_fit(piece: Piece, role: Role, rules: Rules) -> Int {
  if piece.kind is :initial {
    return if role is :family { 0 } else { 1 }
  }

  match rules.sign(piece.word, role)?.weight {
    some(:listed) => 3
    some(:sure) => 2
    some(:usual) => 1
    none => if rules.covers(piece.word, role) { 1 } else { 0 }
  }
}

pub proof fn caution_only_adds_orders(
  cautious: Rules,
  plain: Rules,
  name: Name,
  stated: Gender?,
  case: Case,
) {
  require cautious.is_cautious_version_of(plain)

  claim if open_orders(name, stated, case, cautious) returns more
      and open_orders(name, stated, case, plain) returns fewer {
    every order in fewer { more.has(order) } and fewer.is_empty() == more.is_empty()
  }

  if best_orders(name, stated, cautious) returns best
      and best_orders(name, stated, plain) returns same {
    prove best == same
    prove every order: List<Role> {
      if is_listed_rival(order, best, name, stated, case, plain) {
        is_listed_rival(order, best, name, stated, case, cautious)
      }
    }
  }
}
