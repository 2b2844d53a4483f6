// A dot after a word, which may mark an abbreviation or be a stray one.

import declension { Declined, Person, Rules, decline, decline_short }

import ../samples
import ./paradigms { paradigm }

const russian = Rules.parse(samples.russian)
const polish = Rules.parse(samples.polish)

fn dative(rules: Rules, name: Str) -> Text { paradigm(rules, name, [:dative]) }

test "a sure surname is declined though a dot follows it" {
  expect decline(russian, Person { name: "Иванов.И.И." }, :dative)
    is :declined(Declined { text: "Иванову.И.И.", confidence: :likely, .. })
  expect dative(polish, "Kowalski. J.") == "Kowalskiemu. J."
  expect dative(polish, "Nowak. J.") == "unknown_gender"

  name = "Иванов. Иван Иванович"
  expect dative(russian, name) == "Иванову. Ивану Ивановичу"
  expect decline_short(russian, Person { name }, :dative).text() == "Иванову. И. И."
}

test "any other word before a dot is still an initial" {
  expect dative(russian, "Анна Петр. Иванова") == "Анне Петр. Ивановой"
  expect dative(polish, "Jak. Kowalski") == "Jak. Kowalskiemu"
  expect decline(russian, Person { name: "Шмидт.О.Ю." }, :dative)
    is :declined(Declined { text: "Шмидт.О.Ю.", confidence: :certain, .. })
}
