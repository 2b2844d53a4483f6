// The gender that a title shows, beside one that's stated and one that the name shows.

import declension { Candidate, Flagged, PartForm, Person, decline }

import ./helpers { polish, russian, shown_with_gender }

fn dative(person: Person) -> Text { shown_with_gender(decline(polish, person, :dative)) }
fn in_polish(name: Str) -> Text { dative(Person { name }) }

fn in_russian(name: Str) -> Text {
  shown_with_gender(decline(russian, Person { name }, :dative))
}

test "a title shows the gender" {
  expect in_polish("Pan Nowak") == "Panu Nowakowi (likely, male)"
  expect decline(polish, Person { name: "Pan Nowak" }, :dative) is :declined(form)
    and form.roles == [:family]
  expect in_polish("pani Nowak") == "pani Nowak (likely, female)"
  expect shown_with_gender(decline(polish, Person { name: "pani Anna Kowalska" }, :accusative))
    == "panią Annę Kowalską (likely, female)"
  expect in_russian("г\u{2011}н Шмидт О.Ю.") == "г\u{2011}ну Шмидту О.Ю. (likely, male)"
  expect in_polish("Pan. Nowak") == "Pan. Nowakowi (likely, male)"
}

test "it shows it for the other titles too" {
  answer = decline(polish, Person { name: "Szanowny Pan Profesor" }, :vocative)
  expect shown_with_gender(answer) == "Szanowny Panie Profesorze (likely, male)"
  expect answer is :declined(form) and form.roles == []
  expect in_polish("dr pani Nowak") == "dr pani Nowak (likely, female)"
}

test "it counts as if it were stated, for orders, caution and confidence" {
  expect in_polish("pani Iga Świątek") == "pani Idze Świątek (likely, female)"
  expect in_polish("pani Anna Maria Marek") == "pani Annie Marii Marek (likely, female)"
  expect in_russian("госпожа Злата Мельник") == "госпоже Злате Мельник (likely, female)"
  expect in_polish("pan Oliwia Nowak") == "panu Oliwii Nowakowi (likely, male)"

  expect in_polish("Iga Świątek") == "unclear_roles"
  expect in_polish("Anna Maria Marek") == "conflicting_gender"
  expect in_russian("Злата Мельник") == "unclear_roles"
}

test "a title that disagrees with another, or with a sure word, is a conflict" {
  (rules, name) = each(
    (polish, "pan Anna Sikora"),
    (polish, "pan pani Nowak"),
    (polish, "pan pani"),
    (polish, "pani Kowalski"),
    (polish, "pani Marek"),
    (russian, "господин Петрова"),
    // Neither gender gives these a form at all.
    (russian, "господин Анна Smith"),
    (polish, "pan pani Jan Maria Adam Nowak"),
  )

  expect shown_with_gender(decline(rules, Person { name }, :dative)) == "conflicting_gender"
  expect shown_with_gender(decline(rules, Person { name }, :nominative))
    == "{name} (certain, either)"
}

test "a conflict offers the form for each gender that has one" {
  name = "pan Kowalska"
  expect decline(polish, Person { name, fixed_parts: ["pan"] }, :dative) == :flagged(Flagged {
    text: name,
    reason: :conflicting_gender,
    candidates: [
      Candidate { text: "pan Kowalsce", gender: :male, roles: [:family] },
      Candidate { text: "pan Kowalskiej", gender: :female, roles: [:family] },
    ],
  })
}

test "a conflict is harmless if both genders give the whole name one form" {
  expect dative(Person { name: "pan Anna Sikora", fixed_parts: ["pan"] })
    == "pan Annie Sikorze (likely, either)"
  expect in_polish("pan. pani. Sikora") == "pan. pani. Sikorze (likely, either)"
}

test "stated roles can take a conflict away" {
  expect dative(Person { name: "pani Marek", roles: [:family] }) == "pani Marek (likely, female)"
  expect dative(Person { name: "pani Marek", roles: [:given] }) == "conflicting_gender"
}

test "a stated gender wins over a title's" {
  expect dative(Person { name: "pani Kowalski", gender: :female })
    == "pani Kowalski (likely, female)"
  expect dative(Person { name: "pan Nowak", gender: :female }) == "no_rule"
  expect dative(Person { name: "pan pani Nowak", gender: :female }) == "no_rule"
  expect dative(Person { name: "pan. Anna Maria Marek", gender: :female })
    == "pan. Annie Marii Marek (likely, female)"
}

test "a title that shows no gender can still make it matter" {
  expect in_polish("dr Sikora") == "unknown_gender"
  expect in_polish("Sikora") == "Sikorze (likely, either)"
  expect in_polish("dr Oliwia Nowak") == "dr Oliwii Nowak (guessed, female)"
  expect in_polish("dr Anna-Kuba Sikora") == "conflicting_gender"
}

test "a title can be supplied like any part" {
  person = Person { name: "dr Jan Nowak" }
  expect shown_with_gender(decline(polish, person, :genitive)) == "dra Jana Nowaka (likely, male)"

  part_forms: List<PartForm> = [PartForm { part: "dr", case: :genitive, form: "dr." }]
  expect shown_with_gender(decline(polish, Person { ..person, part_forms }, :genitive))
    == "dr. Jana Nowaka (likely, male)"
}

test "a title that's supplied or fixed still shows its gender" {
  expect shown_with_gender(
    decline(polish, Person { name: "pani Nowak", fixed_parts: ["pani"] }, :accusative)
  ) == "pani Nowak (likely, female)"

  (part, form) = each(("г-н", "мистеру"), ("г-н Иоганн", "герру Иоганну"))
  person = Person { name: "{part} Шмидт", part_forms: [PartForm { part, case: :dative, form }] }
  expect shown_with_gender(decline(russian, person, :dative)) == "{form} Шмидту (likely, male)"
}
