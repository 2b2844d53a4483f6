// The terms in which short_form.stet's claims describe an answer, besides those in promises.stet.

part of declension

spec fn shortens_any(name: Name, roles: [Role]) -> Bool {
  any piece in name.pieces { shortening.is_shortened(piece, name, roles) }
}

spec fn shortens_false_patronymic(name: Name, roles: [Role], rules: Rules) -> Bool {
  any piece in name.pieces {
    shortening.is_shortened(piece, name, roles)
      and shortening.has_role(piece, :patronymic, roles)
      and not rules.covers(piece.word, :patronymic)
  }
}

// Says why a short form is flagged though the full one isn't.
spec fn short_reason(name: Name, person: Person, case: Case, rules: Rules) -> Reason? {
  if not shortening.depend_on_roles(name) { return none }
  if has_later_title(name, person) { return Reason.unclear_roles }

  orders = short_orders(orders_of(name, person, case, rules), name, person, rules)
  if orders.size == 0 { return Reason.no_order }
  is_agreed = every roles in orders {
    every piece in name.pieces {
      shortening.is_shortened(piece, name, roles) == shortening.is_shortened(piece, name, orders[0])
    }
  }

  if not is_agreed { return Reason.unclear_roles }
  if person.roles is none and any roles in orders_of(name, person, case, rules) {
    shortens_false_patronymic(name, roles, rules)
  } {
    Reason.unclear_roles
  } else {
    none
  }
}

spec fn offers_short_forms(
  flag: Flagged,
  open: [Reading],
  name: Name,
  case: Case,
  rules: Rules,
) -> Bool {
  offers(flag, open, reading => reading.short_form(name, case, rules))
}
