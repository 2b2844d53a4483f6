// Puts a full name into the grammatical case that a sentence needs, by ending rules that the caller
// supplies. README.md describes the rules' format.

pub module

import ./grammar
import ./parts
import ./readings { Reading }
import ./rules as rulebook


pub type Case = grammar.Case
pub type Gender = grammar.Gender
pub type Role = grammar.Role
pub type Rules = rulebook.Rules
pub type InvalidRules = rulebook.InvalidRules

pub data Person {
  // In the nominative.
  name: Text,
  gender: Gender,
  // One for each part. A hyphenated name is one part, an initial is one, and a particle is none.
  roles: List<Role>,
}

pub type Answer = declined(Declined) | flagged(Flagged)

pub data Declined { text: Text }

// `text` is the name as it was given.
pub data Flagged { text: Text, reason: Reason }

pub type Reason = no_rule

// A mistake by the caller. A name that can't be declined is flagged, and isn't an error.
pub type Error = unsupported_case(Case) | wrong_role_count(Int)

Error is Shown {
  fn text(self) -> Text {
    match self {
      :unsupported_case(case) => "the rules don't cover the {case.name}"
      :wrong_role_count(count) => "give one role for each part of the name, which has {count}"
    }
  }
}

// Returns the declined name, or the name as it was given if it's flagged.
pub fn Answer.text(self) -> Str {
  match self {
    :declined(declined) => declined.text
    :flagged(flagged) => flagged.text
  }
}

pub fn decline(rules: Rules, person: Person, case: Case) -> Answer fails Error {
  // A flagged name comes back exactly as it was written.
  claim if succeeds and result is :flagged(_) { result.text() == person.name }

  if not rules.has_case(case) { fail :unsupported_case(case) }
  name = parts.read(person.name, rules)
  if person.roles.size != name.part_count { fail :wrong_role_count(name.part_count) }

  reading = Reading { roles: person.roles, gender: person.gender }
  text = reading.form(name, case, rules)
    else return :flagged(Flagged { text: person.name, reason: :no_rule })

  :declined(Declined { text })
}
