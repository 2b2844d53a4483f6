// The terms in which declension.stet's claims describe an answer.

part of declension

spec fn respects_gender(text: Str, name: Name, person: Person, case: Case, rules: Rules) -> Bool {
  orders = orders_of(name, person, case, rules)
  orders.size > 0
    and every roles in orders { fits_order(text, roles, name, person.gender, case, rules) }
}

spec fn fits_order(
  text: Str,
  roles: List<Role>,
  name: Name,
  stated: Gender?,
  case: Case,
  rules: Rules,
) -> Bool {
  is_his = Reading { roles, gender: :male }.form(name, case, rules) == text
  is_hers = Reading { roles, gender: :female }.form(name, case, rules) == text
  is_mans = evidence.suggests(name, roles, :male, case, rules)
  is_womans = evidence.suggests(name, roles, :female, case, rules)

  match stated {
    some(:male) => is_his
    some(:female) => is_hers
    // Each gender that the words point to gives the whole form, and both do if they point to
    // neither. So if two words disagree and it makes a difference, no text fits.
    none => (is_his or (is_womans and not is_mans)) and (is_hers or (is_mans and not is_womans))
  }
}

// The readings that are left open. The claims on `orders_of` and `possible` say which those are.
spec fn open_readings(name: Name, person: Person, case: Case, rules: Rules) -> List<Reading> {
  readings.possible(name, orders_of(name, person, case, rules), person.gender, case, rules)
}

// True if the other gender would give another form, and the reading's own gender isn't sure, or
// goes against a tendency.
spec fn rests_on_guess(reading: Reading, name: Name, case: Case, rules: Rules) -> Bool {
  gender_matters(reading.roles, name, case, rules)
    and (not evidence.surely_says(name, reading.roles, reading.gender, case, rules)
      or evidence.surely_says(name, reading.roles, reading.gender.other(), case, rules)
      or evidence.tends_to(name, reading.roles, reading.gender.other(), case, rules))
}

// The stated gender, or else the one that the titles agree on.
spec fn counted_gender(name: Name, person: Person) -> Gender? {
  if person.gender is not none { return person.gender }
  if name.title_genders.male == name.title_genders.female { return none }
  if name.title_genders.male { Gender.male } else { Gender.female }
}

// True if the rules are cautious, nothing is stated or shown by a title, and the words disagree in
// some listed order.
spec fn is_disputed(name: Name, person: Person, case: Case, rules: Rules) -> Bool {
  rules.is_cautious
    and counted_gender(name, person) is none
    and person.roles is none
    and has_dispute(rules.orders, name, case, rules)
}

// True if a word that needs a rule mixes alphabets, and has no forms of its own in the rules.
spec fn has_mixed_word(name: Name, case: Case, rules: Rules) -> Bool {
  case is not :nominative and any piece in name.pieces {
    piece.kind is :name and piece.own is none and rules.cannot_decline(piece.word)
  }
}

// True if both genders are open under the reading's roles, and they give different forms.
spec fn is_undecided(
  reading: Reading,
  open: [Reading],
  name: Name,
  case: Case,
  rules: Rules,
) -> Bool {
  open.has(Reading { roles: reading.roles, gender: reading.gender.other() })
    and gender_matters(reading.roles, name, case, rules)
}

spec fn words_disagree(roles: List<Role>, name: Name, case: Case, rules: Rules) -> Bool {
  evidence.suggests(name, roles, :male, case, rules)
    and evidence.suggests(name, roles, :female, case, rules)
}

// True if no roles are stated, and a listed title that isn't at the start is spelled out, and
// neither supplied nor fixed.
spec fn has_later_title(name: Name, person: Person) -> Bool {
  person.roles is none and any piece in name.pieces {
    piece.is_later_title and piece.kind is :name and piece.own is none
  }
}

// True if a title shows one gender, and another title or a sure word shows the other.
spec fn contradicts_title(roles: List<Role>, name: Name, case: Case, rules: Rules) -> Bool {
  (name.title_genders.male and name.title_genders.female)
    or (name.title_genders.male and evidence.surely_says(name, roles, :female, case, rules))
    or (name.title_genders.female and evidence.surely_says(name, roles, :male, case, rules))
}

// True if both genders are open in spite of a title, and don't give the whole name one form.
spec fn goes_against_title(open: [Reading], name: Name, case: Case, rules: Rules) -> Bool {
  if open.size == 0 { return name.title_genders.male and name.title_genders.female }

  (name.title_genders.male or name.title_genders.female) and any reading in open {
    open.has(Reading { roles: reading.roles, gender: reading.gender.other() })
      and (gender_matters(reading.roles, name, case, rules)
        or reading.form(name, case, rules) is none)
  }
}

spec fn title_reason(
  open: [Reading],
  name: Name,
  person: Person,
  case: Case,
  rules: Rules,
) -> Reason? {
  if person.gender is none and goes_against_title(open, name, case, rules) {
    return Reason.conflicting_gender
  }

  if has_later_title(name, person) { Reason.unclear_roles } else { none }
}

// Where several reasons apply, the first of these is given.
spec fn due_reason(
  open: [Reading],
  name: Name,
  person: Person,
  case: Case,
  rules: Rules,
) -> Reason {
  if title_reason(open, name, person, case, rules) is some(why) { return why }
  if open.size == 0 { return :no_order }
  if any reading in open {
    is_undecided(reading, open, name, case, rules)
      and words_disagree(reading.roles, name, case, rules)
  } {
    return :conflicting_gender
  }

  if any reading in open { is_undecided(reading, open, name, case, rules) } {
    return :unknown_gender
  }

  if any reading in open { reading.form(name, case, rules) is not none } {
    :unclear_roles
  } else {
    :no_rule
  }
}

// True if the candidates are the form of each of these readings that has one, and no others.
spec fn offers(flag: Flagged, open: [Reading], form_of: fn(Reading) -> Text?) -> Bool {
  every candidate in flag.candidates {
    reading = Reading { roles: candidate.roles, gender: candidate.gender }
    open.has(reading) and form_of(reading) == candidate.text
  }
    and every reading in open {
      if form_of(reading) is some(text) {
        flag.candidates.has(Candidate { text, gender: reading.gender, roles: reading.roles })
      }
    }
}
