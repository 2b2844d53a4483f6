// The short form of a name, such as "Шмидту О. Ю.". It's made from the full form's answer, so the
// words that are shortened still show the gender and the roles.

part of declension

// Declines a name as `decline` does, and turns its given names and patronymics into initials.
pub fn decline_short(rules: Rules, person: Person, case: Case) -> Answer fails Error | InvalidPart {
  full = decline(rules, person, case)
  if person.forms.has(case) { return full }

  name = read_name(person, case, rules)
  match full {
    :flagged(flag) =>
      flag_short(flag.reason, orders_of(name, person, case, rules), name, person, case, rules)
    :declined(declined) => shorten(declined, name, person, case, rules)
  }
}

fn shorten(full: Declined, name: Name, person: Person, case: Case, rules: Rules) -> Answer {
  if not initials.depend_on_roles(name) { return :declined(full) }

  orders = short_orders(name, person, case, rules)

  // The full nominative is the same whether or not a later title is a name, but the short one
  // isn't.
  if person.roles is none
      and name.pieces.any(piece => piece.is_later_title and piece.is_plain_name()) {
    return flag_short(:unclear_roles, orders, name, person, case, rules)
  }

  if orders.is_empty() {
    return flag_short(:no_order, orders, name, person, case, rules)
  }

  chosen = initials.chosen(name, orders[0])
  if orders[1..].any(roles => initials.chosen(name, roles) != chosen) {
    return flag_short(:unclear_roles, orders, name, person, case, rules)
  }

  if not chosen.has(true) { return :declined(full) }

  open = readings.possible(name, orders, person.gender, rules)
  :declined(Declined {
    text: open[0].short_form(name, case, rules) else panic("the full form was declined"),
    confidence: if full.confidence is :certain { :likely } else { full.confidence },
    gender: agreed_gender(open),
    roles: if orders is [only] { only } else { none },
  })
}

// The full form's orders, and any that cautious rules add because they'd shorten other words.
fn short_orders(name: Name, person: Person, case: Case, rules: Rules) -> List<List<Role>> {
  orders = orders_of(name, person, case, rules)
  if orders.is_empty() or person.roles is not none or not rules.is_cautious { return orders }
  with_natural_initials(orders, name, rules)
}

fn flag_short(
  why: Reason,
  orders: [List<Role>],
  name: Name,
  person: Person,
  case: Case,
  rules: Rules,
) -> Answer {
  open = readings.possible(name, orders, person.gender, rules)
  candidates = open.filter_map(reading => Candidate {
    text: try reading.short_form(name, case, rules),
    gender: reading.gender,
    roles: reading.roles,
  })

  :flagged(Flagged { text: person.name, reason: why, candidates })
}
