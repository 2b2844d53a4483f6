// Initials that have no dots, and numerals.

import declension { Case, PartForm, Person, Rules, decline }

import ../samples

const russian = Rules.parse(samples.russian)
const polish = Rules.parse(samples.polish)

fn shown(rules: Rules, person: Person, case: Case) -> Text {
  match decline(rules, person, case) {
    :declined(form) => "{form.text} ({form.confidence})"
    :flagged(flag) => flag.reason.name
  }
}

fn genitive(name: Str) -> Text { shown(polish, Person { name }, :genitive) }
fn dative(name: Str) -> Text { shown(russian, Person { name }, :dative) }

test "two capitals are an initial" {
  expect dative("АС Пушкин") == "АС Пушкину (likely)"
  expect dative("Иванова АА") == "Ивановой АА (likely)"
  expect genitive("JK Kowalski") == "JK Kowalskiego (likely)"
  expect genitive("JK Nowak") == "unknown_gender"
}

test "a numeral is an initial, even in a name that's all capitals" {
  expect genitive("Jan III Sobieski") == "Jana III Sobieskiego (likely)"
  expect genitive("Jan Paweł II") == "Jana Pawła II (likely)"
  expect genitive("JAN III SOBIESKI") == "JANA III SOBIESKIEGO (likely)"
  expect dative("Николай II") == "Николаю II (likely)"
}

test "other words in capitals are still declined" {
  expect genitive("Jan KOT") == "Jana KOTA (likely)"
  expect genitive("JRR Kowalski") == "JRRA Kowalskiego (likely)"
  expect dative("ВИКТОР АН") == "ВИКТОРУ АНУ (likely)"
  expect dative("ИЯ Петрова") == "ИИ Петровой (likely)"
}

test "a surname of two capitals is taken for initials, unless it's supplied or listed" {
  name = "Виктор АН"
  expect dative(name) == "Виктору АН (likely)"

  supplied = Person { name, part_forms: [PartForm { part: "АН", case: :dative, form: "АНУ" }] }
  expect shown(russian, supplied, :dative) == "Виктору АНУ (likely)"

  listing = Rules.parse(samples.russian + "either Ан")
  expect shown(listing, Person { name }, :dative) == "Виктору АНУ (likely)"
}
