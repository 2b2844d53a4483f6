// The short form of a name, such as "Шмидту О. Ю.". It's made from the full form's answer, so the
// words that are shortened still show the gender and the roles.

part of declension

// Declines a name as `decline` does, and turns its given names and patronymics into initials.
pub fn decline_short(rules: Rules, person: Person, case: Case) -> Answer fails Error | InvalidPart {
  claim fails == (decline(rules, person, case) fails)

  // A person's own form of their name always wins.
  claim if succeeds and person.forms.has(case) { result == decline(rules, person, case) }

  // A flagged name comes back exactly as it was written.
  claim if succeeds and result is :flagged(flag) { flag.text == person.name }

  // A flag of the full form keeps its reason, and offers the short forms of the same readings.
  claim if succeeds and decline(rules, person, case) returns :flagged(full) {
    spec name = read_name(person, case, rules)
    result is :flagged(flag)
      and flag.reason == full.reason
      and offers_short_forms(flag, open_readings(name, person, case, rules), name, case, rules)
  }

  // Any other answer is the one that `short_answer` gave, so its claims hold here too.
  claim if succeeds
      and not person.forms.has(case)
      and decline(rules, person, case) returns :declined(full) {
    spec name = read_name(person, case, rules)
    result == short_answer(full, name, person, case, rules)
  }

  // A name is never declined without a form that the person supplied for part of it.
  claim if succeeds and result is :declined(short) and not person.forms.has(case) {
    every supplied in person.part_forms {
      if supplied.case == case { short.text.contains(supplied.form) }
    }
  }

  full = decline(rules, person, case)
  if person.forms.has(case) { return full }

  name = read_name(person, case, rules)
  match full {
    :flagged(flag) =>
      flag_short(flag.reason, orders_of(name, person, case, rules), name, person, case, rules)
    :declined(declined) => short_answer(declined, name, person, case, rules)
  }
}

fn short_answer(full: Declined, name: Name, person: Person, case: Case, rules: Rules) -> Answer {
  // It's flagged just when it's in doubt which words to shorten, or no order can say.
  claim (if result is :flagged(flag) { some(flag.reason) } else { none })
    == short_reason(name, person, case, rules)

  claim if result is :flagged(flag) {
    spec orders = short_orders(orders_of(name, person, case, rules), name, person, rules)
    flag.text == person.name
      and offers_short_forms(
        flag,
        readings.possible(name, orders, person.gender, case, rules),
        name,
        case,
        rules,
      )
  }

  // Unless the roles are stated, only a word that a patronymic rule matches is shortened as one.
  claim if result is :declined(_) and person.roles is none {
    every roles in orders_of(name, person, case, rules) {
      not shortens_false_patronymic(name, roles, rules)
    }
  }

  // Nobody is asked about roles that they've stated.
  claim if person.roles is not none { result is :declined(_) }

  // With no word to shorten, it's the full form's answer. Otherwise it's the short form of a
  // reading that the full form left open, and is as sure as that was, but never certain.
  claim if result is :declined(short) {
    if any roles in orders_of(name, person, case, rules) { shortens_any(name, roles) } {
      short.confidence
          == (if full.confidence is :guessed { Confidence.guessed } else { Confidence.likely })
        and any reading in open_readings(name, person, case, rules) {
          reading.short_form(name, case, rules) == short.text
        }
        and short.gender == agreed_gender(open_readings(name, person, case, rules))
        and if short.roles is some(roles) {
          orders_of(name, person, case, rules) == [roles]
        } else {
          orders_of(name, person, case, rules).size > 1
        }
    } else {
      short == full
    }
  }

  claim if result is :declined(short) { short == full or name.has_own_forms_in(short.text.bytes) }

  if not shortening.depend_on_roles(name) { return :declined(full) }

  tried = orders_of(name, person, case, rules)
  orders = short_orders(tried, name, person, rules)

  // The full nominative doesn't depend on whether a later title is a name, but the short one does.
  if doubts_later_title(name, person) {
    return flag_short(:unclear_roles, orders, name, person, case, rules)
  }

  if orders.is_empty() {
    return flag_short(:no_order, orders, name, person, case, rules)
  }

  chosen = shortening.chosen(name, orders[0])
  if orders[1..].any(roles => shortening.chosen(name, roles) != chosen) {
    return flag_short(:unclear_roles, orders, name, person, case, rules)
  }

  if not chosen.has(true) { return :declined(full) }

  // The nominative needs no rules, so even a surname can end up in the patronymic's place.
  if person.roles is none and tried.any(roles => has_unmatched_patronymic(name, roles, rules)) {
    return flag_short(:unclear_roles, orders, name, person, case, rules)
  }

  open = readings.possible(name, tried, person.gender, case, rules)
  text = open[0].short_form(name, case, rules) else panic("the full form was declined")
  declined_as(
    text,
    if full.confidence is :certain { :likely } else { full.confidence },
    open,
    tried,
  )
}

fn has_unmatched_patronymic(name: Name, roles: [Role], rules: Rules) -> Bool {
  name.pieces.any(piece => {
    piece.is_plain_name()
      and piece.role(roles) == :patronymic
      and not rules.covers(piece.word, :patronymic)
  })
}

// Adds to the full form's orders any that the rules would try, and that shorten other words.
fn short_orders(
  tried: List<List<Role>>,
  name: Name,
  person: Person,
  rules: Rules,
) -> List<List<Role>> {
  claim every roles in tried { result.has(roles) }
  claim if tried.is_empty() or person.roles is not none { result == tried }

  // Rules without `cautious` add no order but those that try a surname as a listed given name.
  claim rules.is_cautious or every roles in result {
    tried.has(roles) or is_short_rival(roles, tried, name, rules)
  }

  if tried.is_empty() or person.roles is not none { return tried }
  with_short_rivals(tried, name, rules)
}

fn flag_short(
  why: Reason,
  orders: [List<Role>],
  name: Name,
  person: Person,
  case: Case,
  rules: Rules,
) -> Answer {
  claim result is :flagged(flag)
    and flag.text == person.name
    and flag.reason == why
    and offers_short_forms(
      flag,
      readings.possible(name, orders, person.gender, case, rules),
      name,
      case,
      rules,
    )

  open = readings.possible(name, orders, person.gender, case, rules)
  flagged_for(why, open, person, reading => reading.short_form(name, case, rules))
}

// Whichever open reading is shortened, its full form is the one that `decline` gives. That holds
// even in the nominative, where `decline` looks at no readings.
internal proof fn readings_give_full_form(
  rules: Rules,
  person: Person,
  case: Case,
  reading: Reading,
) {
  require not person.forms.has(case)

  claim if decline(rules, person, case) returns :declined(full)
      and read_name(person, case, rules) returns name
      and orders_of(name, person, case, rules) returns orders
      and readings.possible(name, orders, person.gender, case, rules) returns open
      and open.has(reading)
      and reading.form(name, case, rules) returns form {
    form == full.text
  }
}

// A listed given name isn't taken for the surname if that decides which words are shortened.
internal proof fn listed_surname_flags_short(
  rules: Rules,
  person: Person,
  case: Case,
  name: Name,
  roles: List<Role>,
  part: Int,
) {
  require person.roles is none and 0 <= part < name.part_count

  claim if orders_of(name, person, case, rules) returns tried
      and tried.has(roles)
      and doubts_initials(part, roles, tried, name, rules) {
    short_reason(name, person, case, rules) is not none
  }

  if orders_of(name, person, case, rules) returns tried
      and tried.has(roles)
      and doubts_initials(part, roles, tried, name, rules)
      and short_orders(tried, name, person, rules) returns orders {
    prove orders.has(roles) and orders.has(with_role(roles, part, :given))
  }
}
