// A listed given name that fits best as the surname.

import declension { Answer, Case, Person, Rules, decline, decline_short }

import ../samples

const russian = Rules.parse(samples.russian)

// Gives the confidence too, unless it's `likely`.
fn shown(answer: Answer) -> Text {
  match answer {
    :declined(form) if form.confidence is :likely => form.text
    :declined(form) => "{form.text} ({form.confidence})"
    :flagged(flag) => flag.reason.name
  }
}

fn full(name: Str, case: Case = :dative) -> Text { shown(decline(russian, Person { name }, case)) }

fn short(name: Str, case: Case = :dative) -> Text {
  shown(decline_short(russian, Person { name }, case))
}

test "a name is flagged if its surname is a listed given name, with another form as one" {
  person = each(
    Person { name: "Георгий Роман" },
    Person { name: "Ирина Мишель" },
    Person { name: "Анна Марина" },
    Person { name: "Марина Иванова мл." },
    Person { name: "Ирина Роман", gender: :female },
  )

  expect shown(decline(russian, person, :dative)) == "unclear_roles"
  expect shown(decline_short(russian, person, :dative)) == "unclear_roles"
}

test "only the form that was asked for counts" {
  expect full("Константин Роман") == "Константину Роману"
  expect short("Константин Роман") == "unclear_roles"
  expect full("Константин Роман", :instrumental) == "unclear_roles"
  expect short("Константин Петров II", :nominative) == "unclear_roles"
}

test "stated roles or a spelled-out patronymic rule it out" {
  person = Person { name: "Георгий Роман", roles: [:given, :family] }
  expect shown(decline(russian, person, :dative)) == "Георгию Роману"
  expect full("Марина Анна Петровна") == "Мариной Анне Петровне"
  expect short("Роман Иван Петрович") == "Роману И. П."
}

test "a listed name that's read as the given name is in no doubt, and a conflict stays one" {
  expect full("Марина Иванова") == "Марине Ивановой"
  expect full("Анна Мартин") == "conflicting_gender"
}
