// Puts the orders that fit best in doubt, by trying a part in another role. If that makes a
// difference to the form that was asked for, the rival order stays open beside them.
//
// Two policies say what to try. `cautious` rules follow cautious_rivals.stet, and all others follow
// listed_rivals.stet. The first tries everything that the second does.

import ./cautious_rivals { has_dispute }
import ./grammar { Case, Gender, Role }
import ./listed_rivals { doubts_initials, is_listed_rival, is_short_rival }
import ./parts { Name }
import ./readings { Reading }
import ./roles { best_orders, is_best }
import ./rules { Rules }
import ./shortening

// One part of an order, to be tried in another role.
pub data Trial { order: List<Role>, part: Int, role: Role }

pub fn Trial.rival(self) -> List<Role> { with_role(@order, @part, @role) }

pub fn with_role(order: [Role], part: Int, role: Role) -> List<Role> {
  var changed = copy order
  changed[part] = role
  changed
}

// The rival is compared under each gender that's possible in the trial's own order.
pub fn Trial.changes_form(self, possible: [Reading], name: Name, case: Case, rules: Rules) -> Bool {
  possible.any(reading => {
    reading.roles == @order
      and Reading { ..reading, roles: @rival() }.form(name, case, rules)
        != reading.form(name, case, rules)
  })
}

fn Trial.changes_initials(self, name: Name) -> Bool {
  claim result == any piece in name.pieces {
    shortening.is_shortened(piece, name, @rival()) != shortening.is_shortened(piece, name, @order)
  }

  shortening.chosen(name, @rival()) != shortening.chosen(name, @order)
}

pub fn with_rivals(orders: List<List<Role>>, trials: [Trial]) -> List<List<Role>> {
  claim every order in orders { result.has(order) }
  claim every trial in trials { result.has(trial.rival()) }
  claim every order in result {
    orders.has(order) or any trial in trials { order == trial.rival() }
  }

  var open = copy orders
  for trial in trials { open.push_unique(trial.rival()) }
  open
}

// Lists the orders that fit best, and those that put them in doubt.
pub fn open_orders(name: Name, stated: Gender?, case: Case, rules: Rules) -> List<List<Role>> {
  // Every order that fits best stays open, and so does each that tries a listed given name as one.
  // Only cautious rules add others.
  claim every order in rules.orders {
    if is_best(order, name, stated, case, rules) { result.has(order) }
  }

  claim every order: List<Role> {
    if is_listed_rival(order, best_orders(name, stated, case, rules), name, stated, case, rules) {
      result.has(order)
    }
  }

  claim rules.is_cautious or every order in result {
    best_orders(name, stated, case, rules).has(order)
      or is_listed_rival(order, best_orders(name, stated, case, rules), name, stated, case, rules)
  }

  claim result.is_empty() == every order in rules.orders { order.size != name.part_count }
  claim result.is_empty() or any order in rules.orders { is_best(order, name, stated, case, rules) }
  claim every order in best_orders(name, stated, case, rules) { result.has(order) }

  // Cautious rules never overlook a conflict in one of the listed orders.
  claim if rules.is_cautious and stated is none and has_dispute(rules.orders, name, case, rules) {
    has_dispute(result, name, case, rules)
  }

  best = best_orders(name, stated, case, rules)
  if best.is_empty() { return best }

  if rules.is_cautious {
    cautious_rivals.open_orders(best, name, stated, case, rules)
  } else {
    listed_rivals.open_orders(best, name, stated, case, rules)
  }
}

// Adds to the full form's orders each rival that would shorten other words.
pub fn with_short_rivals(orders: List<List<Role>>, name: Name, rules: Rules) -> List<List<Role>> {
  claim every order in orders { result.has(order) }
  claim every part in 0..name.part_count {
    every order in orders {
      if doubts_initials(part, order, orders, name, rules) {
        result.has(with_role(order, part, :given))
      }
    }
  }

  claim rules.is_cautious or every order in result {
    orders.has(order) or is_short_rival(order, orders, name, rules)
  }

  trials = if rules.is_cautious {
    cautious_rivals.trials(orders, name, rules)
  } else {
    listed_rivals.trials(orders, name, rules)
  }

  doubtful = trials.filter(trial => trial.changes_initials(name))
  with_rivals(orders, doubtful)
}

pub proof fn caution_only_adds_orders(
  cautious: Rules,
  plain: Rules,
  name: Name,
  stated: Gender?,
  case: Case,
) {
  require cautious.is_cautious_version_of(plain)

  claim if open_orders(name, stated, case, cautious) returns more
      and open_orders(name, stated, case, plain) returns fewer {
    every order in fewer { more.has(order) } and fewer.is_empty() == more.is_empty()
  }

  if best_orders(name, stated, case, cautious) returns best
      and best_orders(name, stated, case, plain) returns same {
    prove best == same
    prove every order: List<Role> {
      if is_listed_rival(order, best, name, stated, case, plain) {
        is_listed_rival(order, best, name, stated, case, cautious)
      }
    }
  }
}
