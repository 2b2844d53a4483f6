// Works out which part of a name is the given name, the patronymic and the family name.

import ./evidence
import ./grammar { Case, Gender, Role }
import ./parts { Name, Piece }
import ./readings
import ./rules { Rules }
import ./words { Word }

// Lists the orders that fit best. Cautious rules add each of them again, with one part in its
// natural role, wherever that matters. A part's place in the name then can't decide its form.
pub fn open_orders(name: Name, stated: Gender?, case: Case, rules: Rules) -> List<List<Role>> {
  best = best_orders(name, stated, rules)
  if best.is_empty() or not rules.is_cautious { return best }

  var open = copy best
  for part in 0..name.part_count {
    role = natural_role(name, part, rules)
    if best.any(order => order[part] == role or order[part] is :patronymic) { continue }

    possible = readings.possible(name, best, stated, rules)
    for reading in possible {
      var rival = copy reading
      rival.roles[part] = role

      changes_form = rival.form(name, case, rules) != reading.form(name, case, rules)

      // This leaves out a surname that's tried as a given name, or Anna Maria Marek would conflict.
      changes_gender = stated is none
        and role is :family
        and not possible.has(reading.with_other_gender())
        and evidence.weigh(name, rival.roles, rules).points_to(reading.gender.other())

      if changes_form or changes_gender { open.push_unique(rival.roles) }
    }
  }

  open
}

// Lists the orders that fit the name best, which is none if no order has that many parts.
//
// Gender only breaks ties. If it counted for more, "Иван Петрова" would be read as a woman called
// Петрова, and its conflict would go unnoticed.
fn best_orders(name: Name, stated: Gender?, rules: Rules) -> List<List<Role>> {
  orders = rules.orders_of_size(name.part_count)
  fits = orders.map(order => fit(name, order, rules))
  top = fits.max() else return []

  var best = List<List<Role>>()
  for at, order in orders {
    if fits[at] == top { best.push(order) }
  }

  consistent = best.filter(order => evidence.weigh(name, order, rules).is_consistent(stated))
  if consistent.is_empty() { best } else { consistent }
}

// Says whether a part looks like a given name or a family name, wherever it stands.
fn natural_role(name: Name, part: Int, rules: Rules) -> Role {
  if not has_word(name, part, word => rules.sign(word, :given)?.weight != :listed) { return :given }
  if has_word(name, part, word => rules.sign(word, :family)?.gender is not none) { return :family }

  lead = lead_as_given(name, part, rules)
  if lead < 0 { return :family }
  for other in 0..name.part_count {
    if lead_as_given(name, other, rules) > lead { return :family }
  }

  :given
}

fn has_word(name: Name, part: Int, matches: fn(Word) -> Bool) -> Bool {
  name.pieces.any(piece => piece.part == part and matches(piece.word))
}

fn lead_as_given(name: Name, part: Int, rules: Rules) -> Int {
  part_fit(name, part, :given, rules) - part_fit(name, part, :family, rules)
}

fn fit(name: Name, order: [Role], rules: Rules) -> Int {
  var total = 0
  for part, role in order { total += part_fit(name, part, role, rules) }
  total
}

// A hyphenated part fits as well as its best word, so that it doesn't outweigh the other parts.
fn part_fit(name: Name, part: Int, role: Role, rules: Rules) -> Int {
  var best = 0
  for piece in name.pieces {
    if piece.part == part { best = max(best, piece_fit(piece, role, rules)) }
  }

  best
}

fn piece_fit(piece: Piece, role: Role, rules: Rules) -> Int {
  if piece.kind is :initial {
    return if role is :family { 0 } else { 1 }
  }

  match rules.sign(piece.word, role)?.weight {
    some(:listed) => 3
    some(:sure) => 2
    some(:usual) => 1
    none => if rules.covers(piece.word, role) { 1 } else { 0 }
  }
}
