// The wrong answers that README.md warns of, and the remedies that it gives. Some others are tested
// beside the rules that they come from.

import declension { Case, Person, Role, Rules, decline, decline_short }

import ../samples
import ./helpers { paradigm, polish, russian, shown, supplying }

const given_first: List<Role> = [:given, :family]

fn full(rules: Rules, person: Person) -> Text { shown(decline(rules, person, :dative)) }

fn short(rules: Rules, person: Person, case: Case = :dative) -> Text {
  shown(decline_short(rules, person, case))
}

test "the starter rules misspell some names" {
  (rules, name, case, wrong) = each(
    (polish, "Jan Hołownia", Case.dative, "Janowi Hołownii"),
    (polish, "Jan Żmija", Case.dative, "Janowi Żmiji"),
    (polish, "Jan Bek", Case.dative, "Janowi Bkowi"),
    (polish, "Anna Kluska", Case.dative, "Annie Kluskiej"),
    (polish, "Anna Sosna", Case.dative, "Annie Sosnie"),
    (russian, "Иван Рябой", Case.dative, "Ивану Рябою"),
    (russian, "Анна Сова", Case.dative, "Анне Совой"),
    (russian, "Анна Ха", Case.genitive, "Анны Хы"),
    (russian, "Иван Кара-Мурза", Case.dative, "Ивану Каре-Мурзе"),
  )

  expect paradigm(rules, name, [case]) == wrong
}

test "a line of its own or a fixed word mends such a name" {
  listing = Rules.parse(samples.russian + "either Сова : Совы Сове Сову Совой Сове")
  expect full(listing, Person { name: "Анна Сова" }) == "Анне Сове"
  expect full(russian, Person { name: "Иван Кара-Мурза", fixed_parts: ["Кара"] })
    == "Ивану Кара-Мурзе"
}

test "a form that's supplied for one case does nothing for the others" {
  expect full(polish, supplying("Jan Gołąb", "Gołąb", "Gołębia", :genitive)) == "Janowi Gołąbowi"
}

test "Hugo costs a short form its surname, until it's listed as a given name" {
  person = Person { name: "Hugo Kołłątaj", gender: :male }
  expect short(polish, person) == "Hugo K."

  listing = Rules.parse(samples.polish + "[given]\nmale Hugo : fixed")
  expect short(listing, person) == "unclear_roles"
  expect short(listing, Person { ..person, roles: given_first }) == "H. Kołłątajowi"
}

test "a surname that's joined to a listed given name can be declined as one" {
  person = Person { name: "Эльвира Иванова-Роман", gender: :female }
  expect full(russian, person) == "Эльвире Иванове-Роман"
  expect full(russian, Person { ..person, roles: given_first }) == "Эльвире Ивановой-Роман"
  expect full(Rules.parse(samples.russian + "[given]\nfemale Эльвира"), person)
    == "Эльвире Ивановой-Роман"
}

test "an unlisted given name in -ь shows no gender" {
  person = Person { name: "Рахиль Левин" }
  expect full(russian, person) == "Рахилю Левину"
  expect full(russian, Person { ..person, gender: :female }) == "Рахиль Левин"
  expect full(Rules.parse(samples.russian + "[given]\nfemale Рахиль"), person)
    == "conflicting_gender"
}

test "an unlisted title is shortened, and a title with a role is a name" {
  expect short(polish, Person { name: "Pani Prezes Nowak" }) == "Pani P. Nowak"
  expect full(polish, Person { name: "Pani Nowak", roles: given_first })
    == "Paniemu Nowakowi (guessed)"
  expect full(polish, Person { name: "Pani Nowak", roles: [:family] }) == "Pani Nowak"
}

test "a name that's spelled like a particle isn't declined, unless its form is supplied" {
  name = "Ван Иван Петрович"
  expect full(russian, Person { name }) == "Ван Ивану Петровичу"
  expect full(russian, supplying(name, "Ван", "Вану")) == "Вану Ивану Петровичу"
}

test "a last particle can cost a short form its surname" {
  name = "Бисмарк О. фон"
  expect short(russian, Person { name }, :nominative) == "Б. О. фон"
  expect short(russian, Person { name: "О. фон Бисмарк" }, :nominative)
    == "О. фон Бисмарк (certain)"

  helped = Person { name, gender: :male, roles: [:family, :given, :family], fixed_parts: ["фон"] }
  expect short(russian, helped) == "Бисмарку О. фон"
}

test "an abbreviation gets endings, and can lose an initial, unless it's fixed" {
  expect full(russian, Person { name: "Иванов Ал-др" }) == "Иванову Алу-дру"
  expect full(polish, Person { name: "Jan Nowak MBA" }) == "Janowi Nowakowi MBIE"
  expect short(russian, Person { name: "ИВАНОВ АС" }) == "ИВАНОВУ А."
  expect short(russian, Person { name: "ИВАНОВ АС", fixed_parts: ["АС"] }) == "ИВАНОВУ АС"
}

test "a name of two letters before a last dot isn't declined, unless its form is supplied" {
  expect full(russian, Person { name: "Петров Ян." }) == "Петрову Ян."
  expect full(russian, supplying("Петров Ян.", "Ян", "Яну")) == "Петрову Яну."
}
