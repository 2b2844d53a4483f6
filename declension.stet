// Puts a full name into the grammatical case that a sentence needs, by ending rules that the caller
// supplies. README.md describes the rules' format.

pub module

part short_form, promises, short_promises, caution, as_if_stated, one_gender

import ./cautious_rivals { has_dispute }
import ./evidence
import ./grammar
import ./listed_rivals { doubts_initials, is_listed_rival, is_short_rival }
import ./own_forms
import ./parts { Name }
import ./readings { Reading, depends_on_gender, gender_matters }
import ./rivals { caution_only_adds_orders, open_orders, with_role, with_short_rivals }
import ./roles { best_orders, is_best }
import ./rules as rulebook
import ./shortening
import ./titles
import ./words

pub type Case = grammar.Case
pub type Gender = grammar.Gender
pub type Role = grammar.Role
pub type Rules = rulebook.Rules
pub type InvalidRules = rulebook.InvalidRules
pub type PartForm = own_forms.PartForm
pub type InvalidPart = own_forms.InvalidPart

pub data Person {
  // In the nominative.
  name: Text,
  gender: Gender? = none,
  // One for each part. A hyphenated name is one part, an initial is one, and a particle is none.
  // They belong to the last parts, and any parts before those have to be titles.
  roles: List<Role>? = none,
  // The person's own forms of the whole name, which are returned exactly as they're written.
  forms: Map<Case, Text> = Map(),
  // Their own forms of some of its words. The rules decline the rest.
  part_forms: List<PartForm> = [],
  // Words that they keep the same in every case.
  fixed_parts: List<Text> = [],
}

pub type Answer = declined(Declined) | flagged(Flagged)

pub data Declined {
  text: Text,
  confidence: Confidence,
  // This is none if the gender was left open, because the form is the same for both.
  gender: Gender?,
  // This is none if the roles were left open in the same way.
  roles: List<Role>?,
}

pub type Confidence =
  // No rule was needed, as when the person supplied the form.
  | certain
  // The gender was stated or shown by a title, or made no difference, or a sure rule gave it and
  // nothing disagreed.
  | likely
  // The form depends on a gender that came from a `usually` rule, or that went against one.
  | guessed

pub data Flagged {
  // The name as it was given.
  text: Text,
  reason: Reason,
  // The forms that it might have, for a person to choose from.
  candidates: List<Candidate>,
}

pub data Candidate { text: Text, gender: Gender, roles: List<Role> }

pub type Reason =
  // The parts or the titles point to different genders.
  | conflicting_gender
  // No part says which gender it is.
  | unknown_gender
  // The name fits several orders equally well, has a listed given name as its surname, or has a
  // title that isn't at its start. For a short form, it's also in doubt if its orders would shorten
  // different words, or would shorten a word as a patronymic that no patronymic rule matches.
  | unclear_roles
  // The rules have no order with this many parts.
  | no_order
  // No rule gives the form of one of the words.
  | no_rule

// A mistake by the caller. A name that can't be declined is flagged, and isn't an error.
pub type Error = unsupported_case(Case) | wrong_role_count(Int) | blank_form(Case)

Error is Shown {
  fn text(self) -> Text {
    match self {
      :unsupported_case(case) => "the rules don't cover the {case.name}"
      :wrong_role_count(count) => "give one role for each part of the name, which has {count}"
      :blank_form(case) => "the {case.name} that was supplied for the whole name is blank"
    }
  }
}

// Returns the declined name, or the name as it was given if it's flagged.
pub fn Answer.text(self) -> Str {
  match self {
    :declined(declined) => declined.text
    :flagged(flagged) => flagged.text
  }
}

pub fn decline(rules: Rules, person: Person, case: Case) -> Answer fails Error | InvalidPart {
  // A person's own form of their name always wins, if it has a word.
  claim if person.forms.get(case) is some(own) and words.has_word(own) {
    succeeds
      and result is :declined(declined)
      and declined.text == own
      and declined.confidence is :certain
  }

  // A blank form never takes the place of the name, or of a part of it.
  claim if succeeds {
    if person.forms.get(case) is some(own) {
      words.has_word(own)
    } else {
      own_forms.has_no_blank(case, person.part_forms)
    }
  }

  // A flagged name comes back exactly as it was written.
  claim if succeeds and result is :flagged(_) { result.text() == person.name }

  // Without a form of the whole name, an answer is certain exactly when no word needs a rule. It's
  // then the name with the supplied forms in it, and nothing else changed.
  claim if succeeds and not person.forms.has(case) {
    spec read = read_name(person, case, rules)
    if read.needs_no_rule(case) {
      result is :declined(declined)
        and declined.confidence is :certain
        and declined.text.bytes == read.as_supplied()
    } else {
      result is not :declined(Declined { confidence: :certain, .. })
    }
  }

  // A name is never declined without a form that the person supplied for part of it.
  claim if succeeds and result is :declined(declined) and not person.forms.has(case) {
    every supplied in person.part_forms {
      if supplied.case == case { declined.text.contains(supplied.form) }
    }
  }

  // A name in the nominative is never changed, except by the person.
  claim if succeeds
      and case is :nominative
      and not person.forms.has(case)
      and person.part_forms.is_empty() {
    result.text() == person.name
  }

  // A name is flagged if it needs a form for a word that mixes alphabets, and no rule lists one.
  claim if succeeds and not person.forms.has(case) {
    spec read = read_name(person, case, rules)
    if has_mixed_word(read, case, rules) {
      spec open = open_readings(read, person, case, rules)
      result is :flagged(flag)
        and (flag.reason is :no_rule | :no_order
          or title_reason(open, read, person, case, rules) == flag.reason)
    }
  }

  // A form that took rules keeps the rules about gender.
  claim if succeeds and result is :declined(declined) and declined.confidence is not :certain {
    respects_gender(declined.text, read_name(person, case, rules), person, case, rules)
  }

  // Cautious rules never pick a gender for someone whose words disagree about it, whichever of the
  // listed orders the name is in, and however badly that one fits.
  claim if succeeds and not person.forms.has(case) {
    spec read = read_name(person, case, rules)
    if not read.needs_no_rule(case) and is_disputed(read, person, case, rules) {
      result is :flagged(_)
    }
  }

  // An answer that isn't certain is the one that `infer` gave, so its claims hold here too.
  claim if succeeds and not person.forms.has(case) {
    spec read = read_name(person, case, rules)
    read.needs_no_rule(case) or result == infer(read, person, case, rules)
  }

  // A certain answer only repeats the gender and roles that were stated.
  claim if succeeds and result is :declined(declined) and declined.confidence is :certain {
    declined.gender == person.gender and declined.roles == person.roles
  }

  // Apart from a supplied form or part that can't be used, only these two mistakes are refused.
  claim if not person.forms.has(case) and read_name(person, case, rules) returns read {
    fails
      == ((person.roles is some(roles) and roles.size != read.part_count)
        or not (read.needs_no_rule(case) or rules.has_case(case)))
  }

  if person.forms.get(case) is some(own) {
    if not words.has_word(own) { fail Error.blank_form(case) }
    return certain(own, person)
  }

  name = read_name(person, case, rules)
  if person.roles is some(roles) and roles.size != name.part_count {
    fail Error.wrong_role_count(name.part_count)
  }

  if name.known_form(case) is some(text) { return certain(text, person) }
  if not rules.has_case(case) { fail Error.unsupported_case(case) }
  infer(name, person, case, rules)
}

fn read_name(person: Person, case: Case, rules: Rules) -> Name {
  // It's the name as it was written, with each form that the person supplied and no others.
  claim if succeeds {
    spec written = titles.read(person.name, person.roles?.size, rules)
    own_forms.is_applied(result.pieces, written.pieces, case, person.part_forms, person.fixed_parts)
      and result.after == written.after
      and result.part_count == written.part_count
  }

  // The titles show the genders that they're listed with or supplied in, and no others.
  claim if succeeds {
    every gender: Gender {
      result.title_genders.has(gender)
        == result.pieces.any(piece => titles.shows(gender, piece, case, rules))
    }
  }

  claim if succeeds { own_forms.keeps_keys(result.pieces, case, person.part_forms) }
  claim if succeeds { own_forms.uses_each(result.pieces, case, person.part_forms) }
  claim if succeeds { own_forms.has_no_blank(case, person.part_forms) }
  claim if person.part_forms.is_empty() and person.fixed_parts.is_empty() { succeeds }
  claim if succeeds and person.part_forms.is_empty() { result.as_supplied() == person.name.bytes }

  var written = titles.read(person.name, person.roles?.size, rules)
  spec original = written.pieces
  own_forms.apply(edit written.pieces, case, person.part_forms, person.fixed_parts)
  prove if person.part_forms.is_empty() {
    written.pieces.flat_map(piece => piece.as_supplied())
      == original.flat_map(piece => piece.word.spelled())
  } by {
    flat_map_same(
      written.pieces,
      piece => piece.as_supplied(),
      original,
      piece => piece.word.spelled(),
    )
  }

  Name {
    title_genders: titles.genders(written.pieces, case, rules),
    supplied_keys: own_forms.all_keys(person.part_forms, case),
    pieces: written.pieces,
    after: written.after,
    part_count: written.part_count,
  }
}

// A title's gender counts as if it had been stated, unless one was.
fn settled_gender(name: Name, person: Person) -> Gender? {
  claim result == counted_gender(name, person)

  person.gender else name.title_genders.only()
}

fn orders_of(name: Name, person: Person, case: Case, rules: Rules) -> List<List<Role>> {
  // Stated roles are the only ones tried. Otherwise, every order that fits best is, and so is a
  // surname that's a listed given name.
  claim if name.pieces.size > 0 and person.roles is some(stated) { result == [stated] }
  claim if name.pieces.size > 0 and name.part_count != 0 and person.roles is none {
    spec gender = counted_gender(name, person)
    spec best = best_orders(name, gender, case, rules)
    every order in rules.orders {
      if is_best(order, name, gender, case, rules) { result.has(order) }
    }
      and every order: List<Role> {
        if is_listed_rival(order, best, name, gender, case, rules) { result.has(order) }
      }
      and (rules.is_cautious or every order in result {
        is_best(order, name, gender, case, rules)
          or is_listed_rival(order, best, name, gender, case, rules)
      })
  }

  claim if name.pieces.size > 0 and name.part_count == 0 and person.roles is none {
    result is [only] and only.is_empty()
  }

  claim if is_disputed(name, person, case, rules) { has_dispute(result, name, case, rules) }

  // There's no order just when the name has no words, or the rules list none of its size.
  claim result.is_empty()
    == (name.pieces.is_empty()
      or (person.roles is none
        and name.part_count != 0
        and every order in rules.orders { order.size != name.part_count }))

  if name.pieces.is_empty() { return [] }
  if person.roles is some(roles) { return [roles] }

  // A name that's all titles has no roles to choose.
  if name.part_count == 0 { return [[]] }
  open_orders(name, settled_gender(name, person), case, rules)
}

fn infer(name: Name, person: Person, case: Case, rules: Rules) -> Answer {
  claim match result {
    :declined(declined) => declined.confidence is not :certain
      and respects_gender(declined.text, name, person, case, rules)
    :flagged(flagged) => flagged.text == person.name
  }

  claim if is_disputed(name, person, case, rules) { result is :flagged(_) }

  claim if has_later_title(name, person) { result is :flagged(_) }

  // Unless a gender is stated, nobody is declined or described against one that their title shows.
  claim if result is :declined(declined) and person.gender is none {
    every gender: Gender {
      if name.title_genders.has(gender) {
        declined.confidence is :likely
          and declined.gender != gender.other()
          and every roles in orders_of(name, person, case, rules) {
            Reading { roles, gender }.form(name, case, rules) == declined.text
          }
      }
    }
  }

  // Nor does a title overrule another, or a word that's sure, where the form depends on it.
  claim if person.gender is none and any roles in orders_of(name, person, case, rules) {
    contradicts_title(roles, name, case, rules) and gender_matters(roles, name, case, rules)
  } {
    result is :flagged(flag) and flag.reason is :conflicting_gender
  }

  // Any other name is declined whenever all of its open readings give one form.
  claim every text: Text {
    spec possible =
      readings.possible(name, orders_of(name, person, case, rules), person.gender, case, rules)
    if not has_later_title(name, person)
        and possible.size > 0
        and possible.all(reading => reading.form(name, case, rules) == text) {
      result is :declined(declined) and declined.text == text
    }
  }

  // Every open reading gives the text. A gender or roles are named just if all of them agree on it.
  claim if result is :declined(declined) {
    spec open = open_readings(name, person, case, rules)
    spec orders = orders_of(name, person, case, rules)
    open.size > 0
      and every reading in open { reading.form(name, case, rules) == declined.text }
      and every gender: Gender {
        (declined.gender == gender) == open.all(reading => reading.gender == gender)
      }
      and if declined.roles is some(roles) { orders == [roles] } else { orders.size > 1 }
  }

  claim if result is :declined(declined) { name.has_own_forms_in(declined.text.bytes) }

  // A stated gender is the one that's named, and so are stated roles.
  claim if result is :declined(declined) {
    (person.gender is none or declined.gender == person.gender)
      and (person.roles is none or declined.roles == person.roles)
  }

  // A form is a guess exactly when it depends on a gender that's neither stated nor beyond doubt.
  claim if result is :declined(declined) {
    (declined.confidence is :guessed)
      == (counted_gender(name, person) is none
        and any reading in open_readings(name, person, case, rules) {
          rests_on_guess(reading, name, case, rules)
        })
  }

  // A flag offers the form of each open reading that has one, and no others.
  claim if result is :flagged(flag) {
    offers(
      flag,
      open_readings(name, person, case, rules),
      reading => reading.form(name, case, rules),
    )
  }

  claim if result is :flagged(flag) {
    flag.reason == due_reason(open_readings(name, person, case, rules), name, person, case, rules)
  }

  // Nobody is asked about a gender or roles that they've stated, or offered a form under others.
  claim if result is :flagged(flag) and person.gender is some(stated) {
    flag.reason is not :conflicting_gender | :unknown_gender
      and every candidate in flag.candidates { candidate.gender == stated }
  }

  claim if result is :flagged(flag) and person.roles is some(stated) {
    flag.reason is not :unclear_roles
      and every candidate in flag.candidates { candidate.roles == stated }
  }

  orders = orders_of(name, person, case, rules)
  open = readings.possible(name, orders, person.gender, case, rules)
  if not doubts_later_title(name, person) and agreed_form(open, name, case, rules) is some(text) {
    prove every roles in orders {
      every gender: Gender {
        if readings.leaves_open(name, roles, gender, person.gender, case, rules) {
          Reading { roles, gender }.form(name, case, rules) == text
        }
      }
    }

    prove every roles in orders { fits_order(text, roles, name, person.gender, case, rules) }

    is_guess = settled_gender(name, person) is none
      and open.any(reading => is_guessed(reading, name, case, rules))

    return declined_as(text, if is_guess { :guessed } else { :likely }, open, orders)
  }

  why = reason(open, name, person, case, rules)
  flagged_for(why, open, person, reading => reading.form(name, case, rules))
}

// Names the gender and the roles, if the open readings and their orders agree on them.
fn declined_as(
  take text: Text,
  confidence: Confidence,
  open: [Reading],
  orders: [List<Role>],
) -> Answer {
  :declined(Declined {
    text,
    confidence,
    gender: agreed_gender(open),
    roles: if orders is [only] { only } else { none },
  })
}

// Offers the form of each open reading that has one.
fn flagged_for(
  why: Reason,
  open: [Reading],
  person: Person,
  form_of: fn(Reading) -> Text?,
) -> Answer {
  claim result is :flagged(flag)
    and flag.text == person.name
    and flag.reason == why
    and offers(flag, open, form_of)

  candidates = open.filter_map(reading => Candidate {
    text: try form_of(reading),
    gender: reading.gender,
    roles: reading.roles,
  })

  :flagged(Flagged { text: person.name, reason: why, candidates })
}

// A title that isn't at the start may be a surname, as in "Jan Ksiądz", and their forms differ.
fn doubts_later_title(name: Name, person: Person) -> Bool {
  claim result == has_later_title(name, person)

  person.roles is none and name.pieces.any(piece => piece.is_later_title and piece.is_plain_name())
}

fn certain(text: Str, person: Person) -> Answer {
  :declined(Declined { text, confidence: :certain, gender: person.gender, roles: person.roles })
}

// Returns none unless every reading gives the same form.
fn agreed_form(open: [Reading], name: Name, case: Case, rules: Rules) -> Text? {
  claim if result is some(text) {
    open.size > 0 and every reading in open { reading.form(name, case, rules) == text }
  }

  claim if result is none and open.size > 0 and open[0].form(name, case, rules) is some(text) {
    any reading in open { reading.form(name, case, rules) != text }
  }

  text = try (try open.first()).form(name, case, rules)
  if open[1..].all(reading => reading.form(name, case, rules) == text) { text } else { none }
}

fn agreed_gender(open: [Reading]) -> Gender? {
  Gender.all.first_where(gender => open.all(reading => reading.gender == gender))
}

fn is_guessed(reading: Reading, name: Name, case: Case, rules: Rules) -> Bool {
  claim result == rests_on_guess(reading, name, case, rules)

  not evidence.weigh(name, reading.roles, case, rules).confirms(reading.gender)
    and depends_on_gender(reading.roles, name, case, rules)
}

// Says why the readings have no form in common.
fn reason(open: [Reading], name: Name, person: Person, case: Case, rules: Rules) -> Reason {
  claim result == due_reason(open, name, person, case, rules)

  if person.gender is none and conflicts_with_title(open, name, case, rules) {
    return :conflicting_gender
  }

  if doubts_later_title(name, person) { return :unclear_roles }
  if open.is_empty() { return :no_order }

  undecided = open.filter(reading => {
    open.has(reading.with_other_gender()) and depends_on_gender(reading.roles, name, case, rules)
  })

  if undecided.any(reading => evidence.weigh(name, reading.roles, case, rules).conflicts()) {
    return :conflicting_gender
  }

  if not undecided.is_empty() { return :unknown_gender }
  if open.any(reading => reading.form(name, case, rules) is not none) {
    :unclear_roles
  } else {
    :no_rule
  }
}

// A title often has no form for the other gender, so "pan pani Nowak" has none for either. That's
// still a conflict, and not a missing rule.
fn conflicts_with_title(open: [Reading], name: Name, case: Case, rules: Rules) -> Bool {
  claim result == goes_against_title(open, name, case, rules)

  if open.is_empty() { return name.title_genders.has_both() }

  not name.title_genders.is_empty() and open.any(reading => {
    other = reading.with_other_gender()
    open.has(other) and agreed_form([reading, other], name, case, rules) is none
  })
}
