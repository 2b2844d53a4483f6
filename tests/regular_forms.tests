// Supplies a part in the very form that the rules give it, as a caller does who has saved an
// earlier answer. That mustn't turn the rest of the name to the other gender.

import declension { Case, Declined, PartForm, Person, Role, Rules, decline }
import unicode

import ./helpers { polish, russian }

data Language { rules: Rules, cases: List<Case>, given: List<Text>, family: List<Text> }

fn russian_sample() -> Language {
  Language {
    rules: russian,
    cases: Case.all[1..6],
    given: ["Иван", "Жаклин", "Мишель", "Саша", "Эстер", "Мустафа", "Эльвира-Эстер"],
    family: ["Петров", "Петрова", "Толстая", "Шмидт", "Шмидт-Петров", "Шмидт-Петрова"],
  }
}

fn polish_sample() -> Language {
  Language {
    rules: polish,
    cases: Case.all[1..],
    given: ["Jan", "Miriam", "Nikol", "Nikita", "Oliwia-Nikol"],
    family: ["Kowalski", "Kowalska", "Konieczna", "Nowak", "Nowak-Górski", "Nowak-Górska"],
  }
}

// Pairs each part of the name, and each half of a hyphenated one, with its form in `declined`.
fn forms_in(name: Str, declined: Str, case: Case) -> List<PartForm> {
  var found = List<PartForm>()
  for hyphen in ["-", " "] {
    (from, to) = (name.replace("-", hyphen), declined.replace("-", hyphen))
    forms = to.split_text(" ")
    for at, part in from.split_text(" ") {
      found.push_unique(PartForm { part, case, form: forms[at] })
    }
  }

  found
}

test "supplying the form that a part would get anyway never changes another part's" {
  language = each(russian_sample(), polish_sample())
  in_capitals = each(false, true)
  var compared = 0
  for name in language.given.flat_map(first => language.family.map(last => "{first} {last}")) {
    person = Person { name, roles: [Role.given, Role.family] }
    for case in language.cases {
      :declined(unaided) = decline(language.rules, person, case) else continue
      his = decline(language.rules, Person { ..person, gender: :male }, case)
      hers = decline(language.rules, Person { ..person, gender: :female }, case)
      for regular in forms_in(name, unaided.text, case) {
        form = if in_capitals { unicode.upper(regular.form) } else { regular.form }
        helped = Person { ..person, part_forms: [PartForm { ..regular, form }] }
        answer = decline(language.rules, helped, case)
        if answer is :flagged(_) {
          // Only a word that has this form for both genders can leave the name in doubt.
          expect forms_in(regular.part, regular.form, case).any(word => {
            [his, hers].all(stated => forms_in(name, stated.text(), case).has(word))
          })
        } else {
          expect (form, unicode.lower(answer.text())) == (form, unicode.lower(unaided.text))
          compared += 1
        }
      }
    }
  }

  expect compared > 300
}

test "a man whose surname looks like a woman's is declined as a man once he supplies its forms" {
  forms = ["Головы", "Голове", "Голову", "Головой", "Голове"]
  given = ["Ивана", "Ивану", "Ивана", "Иваном", "Иване"]
  for at, case in russian_sample().cases {
    supplied = PartForm { part: "Голова", case, form: forms[at] }
    person = Person { name: "Иван Голова", part_forms: [supplied] }
    expect decline(russian, person, case).text() == "{given[at]} {forms[at]}"
  }
}

test "a regular form of another case is no evidence" {
  part_forms: List<PartForm> = [
    PartForm { part: "Голова", case: :dative, form: "Голове" },
    PartForm { part: "Голова", case: :instrumental, form: "Головой" },
  ]

  person = Person { name: "Иван Голова", part_forms }
  expect decline(russian, person, :dative)
    is :declined(Declined { text: "Ивану Голове", confidence: :likely, .. })
}
