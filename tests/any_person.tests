// Gives the sample rules awkward names with any mix of stated facts. The proofs only cover calls
// that return, so these look for a panic too.

import declension { Case, Error, Gender, InvalidPart, PartForm, Person, Role, decline }

import ./helpers { assemble, polish, punctuation, russian }

const scraps: List<Text> = [
  "Лев",
  "ПЕТРОВА",
  "Андреи\u{306}",
  "фон",
  "Anna",
  "Paweł",
  "Kowalska",
  "Wróbel",
  "van",
  "İ",
  "a",
  "й",
  " ",
  " ",
  " ",
  "\u{a0}",
  "-",
  "–",
  ".",
  ",",
  "’",
  "\u{301}",
  "\u{ad}",
  "\u{d4e}",
]

type Picks = List<u8> where it.size <= 8

const marks = " \u{a0}-–.,"

test "every form and candidate keeps the name's spaces, dashes and dots" (
  picks: Picks,
  gender: Gender?,
  role: Role?,
  own: u8?,
) {
  name = assemble(scraps, picks)
  supplied = if own is some(pick) and picks.size > 0 {
    [assemble(scraps, [picks[Int(pick) % picks.size]])]
  } else {
    List<Text>()
  }

  for rules in [russian, polish] {
    for case in Case.all[..6] {
      for count in 1..=3 {
        person = Person {
          name,
          gender,
          roles: role.map(only => List.filled(count, only)),
          part_forms: supplied.map(part => PartForm { part, case, form: "X" }),
        }

        answer = decline(rules, person, case) catch mistake {
          expect mistake is InvalidPart(:not_in_name(_)) | Error(:wrong_role_count(_))
          continue
        }

        expect punctuation(answer.text(), marks) == punctuation(name, marks)
        if answer is :flagged(flag) {
          expect flag.candidates.all(
            candidate => punctuation(candidate.text, marks) == punctuation(name, marks)
          )
        }
      }
    }
  }
}

test "an initial stays as it is, even if it has a rule or is a listed name" {
  initial = each("Ия.", "Лев.", "Я", "Я\u{301}", "И\u{306}.", "Ан.-Ив.")
  for case in Case.all[1..6] {
    surname = decline(russian, Person { name: "Чехов" }, case).text()
    expect decline(russian, Person { name: "{initial} Чехов", gender: :male }, case).text()
      == "{initial} {surname}"
  }
}

test "a last dot makes an initial of two letters, but not of three" {
  expect decline(russian, Person { name: "Чехова Ия." }, :dative).text() == "Чеховой Ия."
  expect decline(russian, Person { name: "Чехова Зоя." }, :dative).text() == "Чеховой Зое."
}

fn message(person: Person, case: Case) -> Text {
  _ = decline(russian, person, case) catch mistake { return "{mistake}" }
  "accepted"
}

test "each of a caller's mistakes says what's wrong" {
  expect message(Person { name: "Лев" }, :vocative) == "the rules don't cover the vocative"
  expect message(Person { name: "Лев", roles: [] }, :dative)
    == "give one role for each part of the name, which has 1"
  expect message(Person { name: "Лев", fixed_parts: ["Ле"] }, :dative)
    == "\"Ле\" isn't one or more whole words of the name"

  part_forms: List<PartForm> = [PartForm { part: "Лев", case: :dative, form: "Льву" }]
  expect message(Person { name: "Лев", part_forms, fixed_parts: ["Лев"] }, :dative)
    == "\"Лев\" has been given more than one form in this case"
}
