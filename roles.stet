// Scores the listed orders, to work out which part of a name is the given name, the patronymic and
// the family name.

import ./evidence
import ./grammar { Case, Gender, Role }
import ./parts { Name, Piece }
import ./rules { Rules }

// True if the rules list this order, and none fits the name better. Of those that tie, one whose
// sure evidence conflicts only counts if they all do.
pub spec fn is_best(
  order: List<Role>,
  name: Name,
  stated: Gender?,
  case: Case,
  rules: Rules,
) -> Bool {
  has_top_score(order, name, rules)
    and (not has_conflict(order, name, stated, case, rules) or every other in rules.orders {
      if has_top_score(other, name, rules) { has_conflict(other, name, stated, case, rules) }
    })
}

spec fn has_top_score(order: List<Role>, name: Name, rules: Rules) -> Bool {
  rules.orders.has(order) and order.size == name.part_count and every other in rules.orders {
    if other.size == name.part_count { score(other, name, rules) <= score(order, name, rules) }
  }
}

spec fn has_conflict(order: [Role], name: Name, stated: Gender?, case: Case, rules: Rules) -> Bool {
  (stated == :male or evidence.surely_says(name, order, :male, case, rules))
    and (stated == :female or evidence.surely_says(name, order, :female, case, rules))
}

spec fn score(order: [Role], name: Name, rules: Rules) -> Int {
  range_list(0, order.size).sum(part => part_score(part, order.get(part), name, rules))
}

// Scores a part as README.md does, apart from the code that works it out.
spec fn part_score(part: Int, role: Role?, name: Name, rules: Rules) -> Int {
  for_role = role else return 0
  if name.pieces.any(piece => piece.part == part and scores(3, piece, for_role, rules)) { return 3 }
  if name.pieces.any(piece => piece.part == part and scores(2, piece, for_role, rules)) { return 2 }
  if name.pieces.any(piece => piece.part == part and scores(1, piece, for_role, rules)) {
    1
  } else {
    0
  }
}

spec fn scores(points: Int, piece: Piece, role: Role, rules: Rules) -> Bool {
  if piece.kind is :initial { return points == 1 and role is :given | :patronymic }
  weight = rules.sign(piece.word, role)?.weight
  (points == 3 and weight == :listed)
    or (points == 2 and weight == :sure)
    or (points == 1 and (weight == :usual or rules.covers(piece.word, role)))
}

// Lists the orders that fit the name best, which is none if no order has that many parts.
//
// Gender only breaks ties. If it counted for more, "Иван Петрова" would be read as a woman called
// Петрова, and its conflict would go unnoticed.
pub fn best_orders(name: Name, stated: Gender?, case: Case, rules: Rules) -> List<List<Role>> {
  claim every order in rules.orders {
    if is_best(order, name, stated, case, rules) { result.has(order) }
  }

  claim every order in result { is_best(order, name, stated, case, rules) }
  claim result.is_empty() == every order in rules.orders { order.size != name.part_count }

  best = top_orders(name, rules)
  consistent = best.filter(order => evidence.weigh(name, order, case, rules).is_consistent(stated))
  prove every order in best {
    consistent.has(order) == not has_conflict(order, name, stated, case, rules)
  }

  if consistent.is_empty() { best } else { consistent }
}

fn top_orders(name: Name, rules: Rules) -> List<List<Role>> {
  claim every order in rules.orders {
    if has_top_score(order, name, rules) { result.has(order) }
  }

  claim every order in result { has_top_score(order, name, rules) }
  claim result.is_empty() == every order in rules.orders { order.size != name.part_count }

  orders = rules.orders_of_size(name.part_count)
  fits = orders.map(order => fit(name, order, rules))
  top = fits.max() else return []
  prove every order in orders {
    has_top_score(order, name, rules) == (score(order, name, rules) == top)
  }

  var best = List<List<Role>>()
  for at, order in orders {
    invariant every done in 0..at {
      if fits[done] == top { best.has(orders[done]) }
    }

    if fits[at] == top { best.push(order) }
  }

  best
}

fn fit(name: Name, order: [Role], rules: Rules) -> Int {
  claim result == score(order, name, rules)

  var total = 0
  for part, role in order { total += part_fit(name, part, role, rules) }
  total
}

// A hyphenated part fits as well as its best word, so that it doesn't outweigh the other parts.
pub fn part_fit(name: Name, part: Int, role: Role, rules: Rules) -> Int {
  claim result == part_score(part, role, name, rules)

  var best = 0
  for piece in name.pieces {
    if piece.part == part { best = max(best, piece_fit(piece, role, rules)) }
  }

  best
}

fn piece_fit(piece: Piece, role: Role, rules: Rules) -> Int {
  if piece.kind is :initial {
    return if role is :family { 0 } else { 1 }
  }

  match rules.sign(piece.word, role)?.weight {
    some(:listed) => 3
    some(:sure) => 2
    some(:usual) => 1
    none => if rules.covers(piece.word, role) { 1 } else { 0 }
  }
}
