// Words that have both Latin and Cyrillic letters. Each letter of the wrong alphabet is escaped.

import declension { Case, PartForm, Person, Rules, decline }

import ../samples

const russian = Rules.parse(samples.russian)

fn shown(person: Person, case: Case, rules: Rules = russian) -> Text {
  match decline(rules, person, case) {
    :declined(form) => "{form.text} ({form.confidence})"
    :flagged(flag) => flag.reason.name
  }
}

const petrova = "Петр\u{f3}ва"

test "a Russian word with a Latin letter in it has no rule" {
  expect shown(Person { name: "Анна {petrova}" }, :dative) == "no_rule"
  expect shown(Person { name: "Иван Петр\u{6f}в" }, :instrumental) == "no_rule"
}

test "it needs no rule in the nominative, or if it's supplied or fixed" {
  name = "Анна {petrova}"
  supplied = PartForm { part: petrova, case: :dative, form: "Петровой" }
  expect shown(Person { name }, :nominative) == "{name} (certain)"
  expect shown(Person { name, part_forms: [supplied] }, :dative) == "Анне Петровой (likely)"
  expect shown(Person { name, fixed_parts: [petrova] }, :dative) == "Анне {petrova} (likely)"
}

test "it can be listed whole, with forms of its own" {
  person = Person { name: "Анна {petrova}" }
  listed = samples.russian + "female {petrova}"
  forms = " : Петровой Петровой Петрову Петровой Петровой"
  expect shown(person, :dative, Rules.parse(listed + forms)) == "Анне Петровой (likely)"
  expect shown(person, :dative, Rules.parse(listed)) == "no_rule"
}

test "a stress mark isn't a Latin letter" {
  expect shown(Person { name: "Анна Петро\u{301}ва" }, :dative) == "Анне Петро\u{301}вой (likely)"
}

test "each half of a hyphenated name is judged by itself" {
  expect shown(Person { name: "Анна Smith-Петрова", fixed_parts: ["Smith"] }, :dative)
    == "Анне Smith-Петровой (likely)"
  expect shown(Person { name: "Анна {petrova}-Котова", fixed_parts: [petrova] }, :dative)
    == "Анне {petrova}-Котовой (likely)"
  expect shown(Person { name: "Анна {petrova}-Котова" }, :dative) == "no_rule"
}
