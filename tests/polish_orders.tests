// Tries every Polish name of up to three parts that a few words can make, with the surnames after
// the given names and before them.

import declension { Case, Gender, Person, Role, Rules, decline }

import ../samples
import ./helpers { ask, polish }

const listed_names: List<Text> = ["Anna", "Ola", "Jan", "Paweł"]
const given_names: List<Text> = listed_names + ["Oliwia", "Leon", "Zosia", "A."]

const surnames: List<Text> = [
  "Kowalska", "Kowalski", "Nowak", "Sowa", "Król", "Wróbel", "Kościuszko", "Curie", "Sowa-Górska",
  "Konieczna", "Biała",
]

// These fit the other role as well as their own, or better.
const odd_given_names: List<Text> = ["Izaak", "Hugo", "Mariska", "Anna-Biała"]
const odd_surnames: List<Text> = ["Garcia", "Kowalska-Lech", "Nowak-Aleksander", "Anna-Nowak"]

// The words that are sure evidence of a gender, in their own roles.
const mens: List<Text> = ["Jan", "Paweł", "Kowalski"]

const womens: List<Text> = [
  "Anna", "Ola", "Kowalska", "Sowa-Górska", "Konieczna", "Biała", "Kowalska-Lech",
]

data FullName { given: List<Text>, family: List<Text> }
type Order = given_first | family_first

fn full_names(given: [Text], family: [Text]) -> List<FullName> {
  var names = List<FullName>()
  for first in given {
    for last in family {
      names.push(FullName { given: [first], family: [last] })
      for middle in given {
        names.push(FullName { given: [first, middle], family: [last] })
      }

      for middle in family {
        names.push(FullName { given: [first], family: [middle, last] })
      }
    }
  }

  names
}

fn FullName.written(self, order: Order) -> Text {
  parts = if order is :given_first { @given + @family } else { @family + @given }
  parts.join(" ")
}

fn FullName.roles(self, order: Order) -> List<Role> {
  given = List.filled(@given.size, Role.given)
  family = List.filled(@family.size, Role.family)
  if order is :given_first { given + family } else { family + given }
}

// How each name is asked for. `title` is one word.
data Request {
  case: Case,
  gender: Gender? = none,
  title: Text? = none,
  fixed_parts: List<Text> = [],
  is_short: Bool = false,
}

// Returns none if the name is flagged.
fn FullName.declined_surname(self, order: Order, request: Request) -> Text? {
  start = if request.title is some(title) { "{title} " } else { "" }
  person = Person {
    name: start + @written(order),
    gender: request.gender,
    fixed_parts: request.fixed_parts,
  }

  :declined(form) = ask(polish, person, request.case, request.is_short) else return none

  parts = form.text.split(' ').list()[start.count(" ")..]
  if order is :given_first {
    parts[@given.size..].join(" ")
  } else {
    parts[..@family.size].join(" ")
  }
}

test "with listed given names, a name is declined as if its roles were stated" {
  order = each(Order.all)
  gender: Gender? = each(none, some(Gender.male), some(Gender.female))
  for full in full_names(listed_names, surnames) {
    name = full.written(order)
    answer = decline(polish, Person { name, gender }, :genitive)
    expected = decline(polish, Person { name, gender, roles: full.roles(order) }, :genitive)

    // A surname in the middle may fit as well as a second given name.
    if full.family.size == 2 and answer is :flagged(flag) and flag.reason is :unclear_roles {
      expect flag.candidates.any(candidate => candidate.text == expected.text())
    } else {
      expect answer.text() == expected.text()
    }
  }
}

// Returns how many of the names were declined in both orders.
fn compare_orders(names: [FullName], request: Request) -> Int {
  var compared = 0
  for full in names {
    if Order.all.filter_map(order => full.declined_surname(order, request)) is [last, first] {
      expect (full, request, last) == (full, request, first)
      compared += 1
    }
  }

  compared
}

test "a surname has the same form before the given names as after them, unless it's flagged" {
  case = each(Case.genitive, Case.vocative)
  gender: Gender? = each(none, some(Gender.male), some(Gender.female))
  plain = full_names(given_names, surnames)
  expect compare_orders(plain, Request { case, gender }) > plain.size / 3

  all = full_names(given_names + odd_given_names, surnames + odd_surnames + listed_names)
  expect compare_orders(all, Request { case, gender }) > all.size / 4
}

test "a name whose parts disagree about gender is flagged in either order, if it matters" {
  case = each(Case.genitive, Case.vocative)
  order = each(Order.all)
  var conflicts = 0

  // The starter rules have no form for a man whose given name is Hugo.
  fuller = Rules.parse(samples.polish + "[given]\nif male Hugo : fixed")

  // These two are listed given names, which say nothing of gender as surnames.
  family = surnames + odd_surnames + ["Marek", "Wanda"]
  for full in full_names(given_names + odd_given_names, family) {
    parts = full.given + full.family
    if not (parts.any(part => mens.has(part)) and parts.any(part => womens.has(part))) { continue }

    name = full.written(order)
    his = decline(fuller, Person { name, gender: :male, roles: full.roles(order) }, case)
    hers = decline(fuller, Person { name, gender: :female, roles: full.roles(order) }, case)
    if his.text() == hers.text() { continue }

    answer = decline(polish, Person { name }, case)
    expect (answer is :flagged(_), answer.text()) == (true, name)
    conflicts += 1
  }

  expect conflicts > 100
}

test "each listed particle has one form wherever it stands, alone or beside a surname" {
  listed = samples.polish.lines().filter_map(line => line.strip_prefix("particles "))
  particles: List<Text> = listed.join(" ").words().map(word => "{word}")
  names = full_names(["Anna", "Jan", "A."], particles + ["Nowak", "Kowalska"])
  gender: Gender? = each(none, some(Gender.male), some(Gender.female))
  expect particles.size > 0
  case = each(Case.all[1..])
  expect compare_orders(names, Request { case, gender }) > names.size / 3
}

test "so does a surname beside two capitals or a numeral, and so does an irregular one" {
  names = full_names(
    ["Anna", "Jan", "Oliwia", "Leon", "Izaak", "JK", "III"],
    ["Nowak", "Kowalska", "Wróbel", "Marek", "Garcia", "Kania", "Kozioł", "LI", "Wróbel-LI", "II"],
  )

  gender: Gender? = each(none, some(Gender.male), some(Gender.female))
  case = each(Case.genitive, Case.vocative)
  expect compare_orders(names, Request { case, gender }) > names.size / 4
}

test "so does a surname that's spelled like a title" {
  names = full_names(["Anna", "Jan", "Leon", "A."], ["Nowak", "Wróbel", "Ksiądz", "Doktor", "DR"])
  gender: Gender? = each(none, some(Gender.male), some(Gender.female))
  case = each(Case.genitive, Case.vocative)
  expect compare_orders(names, Request { case, gender }) > names.size / 10
}

test "so does a surname after a title" {
  title = each("pan", "pani", "dr")
  names = full_names(given_names + odd_given_names, surnames + odd_surnames + ["Marek"])
  expect compare_orders(names, Request { case: :genitive, title }) > 500
}

test "so does a surname in the short form, so its place never decides whether it's shortened" {
  case = each(Case.nominative, Case.genitive)
  gender: Gender? = each(none, some(Gender.male), some(Gender.female))
  names = full_names(
    given_names + odd_given_names + ["III"],
    surnames + odd_surnames + listed_names + ["Kozioł", "Ksiądz", "K."],
  )

  expect compare_orders(names, Request { case, gender, is_short: true }) > names.size / 10
}

test "so does a surname in a short form that has a title or a fixed word" {
  case = each(Case.nominative, Case.genitive)
  title = each("dr", "pani")
  names = full_names(
    ["Anna", "Jan", "Oliwia", "Izaak", "A."],
    ["Nowak", "Sowa", "Marek", "Kowalska", "K."],
  )
  var compared = 0
  for full in names {
    for fixed in [full.given[0], full.family[0]].filter(word => not word.has('.')) {
      compared += compare_orders([full], Request {
        case,
        title,
        fixed_parts: [fixed],
        is_short: true,
      })
    }
  }

  expect compared > 100
}
