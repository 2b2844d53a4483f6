// The terms in which declension.stet's claims describe an answer.

part of declension

spec fn respects_gender(text: Str, name: Name, person: Person, case: Case, rules: Rules) -> Bool {
  orders = orders_of(name, person, case, rules)
  orders.size > 0
    and every roles in orders { fits_order(text, roles, name, person.gender, case, rules) }
}

spec fn fits_order(
  text: Str,
  roles: List<Role>,
  name: Name,
  stated: Gender?,
  case: Case,
  rules: Rules,
) -> Bool {
  is_his = Reading { roles, gender: :male }.form(name, case, rules) == text
  is_hers = Reading { roles, gender: :female }.form(name, case, rules) == text
  is_mans = evidence.suggests(name, roles, :male, rules)
  is_womans = evidence.suggests(name, roles, :female, rules)

  match stated {
    some(:male) => is_his
    some(:female) => is_hers
    // Each gender that the words point to gives the whole form, and both do if they point to
    // neither. So if two words disagree and it makes a difference, no text fits.
    none => (is_his or (is_womans and not is_mans)) and (is_hers or (is_mans and not is_womans))
  }
}

// The readings that are left open. The claims on `orders_of` and `possible` say which those are.
spec fn open_readings(name: Name, person: Person, case: Case, rules: Rules) -> List<Reading> {
  readings.possible(name, orders_of(name, person, case, rules), person.gender, rules)
}

// True if the other gender would give another form, and the reading's own gender isn't sure, or
// goes against a tendency.
spec fn rests_on_guess(reading: Reading, name: Name, case: Case, rules: Rules) -> Bool {
  gender_matters(reading.roles, name, case, rules)
    and (not evidence.surely_says(name, reading.roles, reading.gender, rules)
      or evidence.surely_says(name, reading.roles, reading.gender.other(), rules)
      or evidence.tends_to(name, reading.roles, reading.gender.other(), rules))
}

// True if the rules are cautious, nothing is stated, and the words disagree in some listed order.
spec fn is_disputed(name: Name, person: Person, case: Case, rules: Rules) -> Bool {
  rules.is_cautious
    and person.gender is none
    and person.roles is none
    and has_dispute(rules.orders, name, case, rules)
}

// True if a word that needs a rule mixes alphabets, and has no forms of its own in the rules.
spec fn has_mixed_word(name: Name, case: Case, rules: Rules) -> Bool {
  case is not :nominative and any piece in name.pieces {
    piece.kind is :name and piece.own_form is none and rules.cannot_decline(piece.word)
  }
}

// True if both genders are open under the reading's roles, and they give different forms.
spec fn is_undecided(
  reading: Reading,
  open: [Reading],
  name: Name,
  case: Case,
  rules: Rules,
) -> Bool {
  open.has(Reading { roles: reading.roles, gender: reading.gender.other() })
    and gender_matters(reading.roles, name, case, rules)
}

spec fn words_disagree(roles: List<Role>, name: Name, rules: Rules) -> Bool {
  evidence.suggests(name, roles, :male, rules) and evidence.suggests(name, roles, :female, rules)
}

// Where several reasons apply, the first of these is given.
spec fn due_reason(open: [Reading], name: Name, case: Case, rules: Rules) -> Reason {
  if open.size == 0 { return :no_order }
  if any reading in open {
    is_undecided(reading, open, name, case, rules) and words_disagree(reading.roles, name, rules)
  } {
    return :conflicting_gender
  }

  if any reading in open { is_undecided(reading, open, name, case, rules) } {
    return :unknown_gender
  }

  if any reading in open { reading.form(name, case, rules) is not none } {
    :unclear_roles
  } else {
    :no_rule
  }
}
