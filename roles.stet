// Works out which part of a name is the given name, the patronymic and the family name.

import ./evidence
import ./grammar { Gender, Role }
import ./parts { Name, Piece }
import ./rules { Rules }

// Lists the orders that fit the name best, which is none if no order has that many parts.
//
// Gender only breaks ties. If it counted for more, "Иван Петрова" would be read as a woman called
// Петрова, and its conflict would go unnoticed.
pub fn best_orders(name: Name, stated: Gender?, rules: Rules) -> List<List<Role>> {
  orders = rules.orders_of_size(name.part_count)
  fits = orders.map(order => fit(name, order, rules))
  top = fits.max() else return []

  var best = List<List<Role>>()
  for at, order in orders {
    if fits[at] == top { best.push(order) }
  }

  consistent = best.filter(order => evidence.weigh(name, order, rules).is_consistent(stated))
  if consistent.is_empty() { best } else { consistent }
}

// A hyphenated part fits as well as its best word, so that it doesn't outweigh the other parts.
fn fit(name: Name, order: [Role], rules: Rules) -> Int {
  var part_fits = List.filled(order.size, 0)
  for piece in name.pieces {
    part = piece.part else continue
    part_fits[part] = max(part_fits[part], piece_fit(piece, order[part], rules))
  }

  part_fits.sum()
}

fn piece_fit(piece: Piece, role: Role, rules: Rules) -> Int {
  if piece.kind is :initial {
    return if role is :family { 0 } else { 1 }
  }

  match rules.sign(piece.word, role)?.weight {
    some(:listed) => 3
    some(:sure) => 2
    some(:usual) => 1
    none => if rules.covers(piece.word, role) { 1 } else { 0 }
  }
}
