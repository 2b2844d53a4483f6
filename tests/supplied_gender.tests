// The gender that a person shows by the form that they supply for one word.

import declension { Case, Gender, PartForm, Person, Role, Rules, decline, decline_short }

import ../samples
import ./helpers { ask, polish, russian, shown_with_gender, supplying, words_of }

fn dative(rules: Rules, person: Person) -> Text {
  shown_with_gender(decline(rules, person, :dative))
}

test "a form that only a man's word takes shows that he's a man" {
  expect dative(polish, supplying("Ilja Nowak-Lis", "Nowak", "Nowakowi"))
    == "Ilji Nowakowi-Lisowi (guessed, male)"
  expect dative(polish, supplying("profesor Nikita Nowak", "Nowak", "Nowakowi"))
    == "profesorowi Nikicie Nowakowi (guessed, male)"
}

test "so does a form that only a man's title takes" {
  expect dative(polish, supplying("dr Nikita Nowak", "dr", "drowi"))
    == "drowi Nikicie Nowakowi (likely, male)"
}

test "a supplied title shows it with a dot after it, and in the short form" {
  expect dative(polish, supplying("dr. Nikita Nowak", "dr", "drowi"))
    == "drowi. Nikicie Nowakowi (likely, male)"
  expect shown_with_gender(
    decline_short(polish, supplying("dr Nikita Nowak", "dr", "drowi"), :dative)
  ) == "drowi N. Nowakowi (likely, male)"
}

test "a title's form for another case says nothing" {
  part_forms: List<PartForm> = [PartForm { part: "dr", case: :genitive, form: "dra" }]
  expect dative(polish, Person { name: "dr Nikita Nowak", part_forms })
    == "dr Nikicie Nowak (guessed, female)"
}

test "a patronymic keeps its evidence in an irregular form" {
  expect dative(russian, supplying("Мустафа Иванович Шмидт", "Иванович", "Иванычу"))
    == "Мустафе Иванычу Шмидту (guessed, male)"
}

test "a supplied word can conflict with another, until the gender is stated" {
  person = supplying("Шамиль Щербина", "Шамиль", "Шамилю")
  expect dative(russian, person) == "conflicting_gender"
  expect dative(russian, Person { ..person, gender: :male }) == "Шамилю Щербине (likely, male)"
  expect shown_with_gender(
    decline_short(russian, supplying("Тарас Щербина", "Тарас", "Тарасу"), :dative)
  ) == "conflicting_gender"
}

test "an irregular, a shared or an unchanged form says nothing" {
  expect dative(russian, supplying("Рахиль Левина", "Рахиль", "Рахили"))
    == "Рахили Левиной (likely, female)"
  expect dative(russian, supplying("Любовь Калина", "Калина", "Калине"))
    == "Любови Калине (likely, female)"
  expect dative(polish, supplying("pan Jan Nowak", "Nowak", "Nowak"))
    == "panu Janowi Nowak (likely, male)"
}

test "a title or a name that would stay as an initial shows it too" {
  expect dative(polish, supplying("DR Nikita Nowak", "DR", "DROWI"))
    == "DROWI Nikicie Nowakowi (likely, male)"

  person = Person { ..supplying("Мустафа АН-Шмидт", "АН", "АНУ"), roles: [:given, :family] }
  expect dative(russian, person) == "Мустафе АНУ-Шмидту (guessed, male)"
}

test "a stated gender wins over a supplied title's, and another title conflicts with it" {
  expect dative(polish, Person { ..supplying("dr Nikita Nowak", "dr", "drowi"), gender: :female })
    == "drowi Nikicie Nowak (likely, female)"
  expect dative(polish, supplying("pani dr Nowak", "dr", "drowi")) == "conflicting_gender"
}

test "a listed name still shows its own gender, so the other's form is a conflict" {
  expect dative(russian, supplying("Кармен Шмидт", "Кармен", "Кармену")) == "conflicting_gender"
}

test "a fixed patronymic says nothing" {
  expect dative(russian, Person { name: "Саша Иванович Шмидт", fixed_parts: ["Иванович"] })
    == "unknown_gender"
}

test "a word that's both fixed and supplied counts as supplied" {
  person = supplying("Саша Иванович Шмидт", "Иванович", "Иванович")
  expect dative(russian, Person { ..person, fixed_parts: ["Иванович"] })
    == "Саше Иванович Шмидту (likely, male)"
}

test "a word's regular form counts wherever it's supplied" {
  person = Person {
    name: "Эстер Петрова-Котова",
    part_forms: [
      PartForm { part: "Петрова", case: :dative, form: "Котовой" },
      PartForm { part: "Котова", case: :dative, form: "Петровой" },
    ],
    roles: [:given, :family],
  }

  expect dative(russian, person) == "Эстер Котовой-Петровой (guessed, female)"
}

test "a form that's supplied for another word says nothing, though it's this one's for a man" {
  person = Person {
    name: "Stanisława Stanisław-Nowak",
    part_forms: [
      PartForm { part: "Stanisława", case: :genitive, form: "Stanisława" },
      PartForm { part: "Stanisław", case: :genitive, form: "Stanisław" },
    ],
    roles: [:given, :family],
  }

  expect shown_with_gender(decline(polish, person, :genitive)) == "unknown_gender"
}

data Sample { text: Text, titles: List<Text>, given: List<Text>, family: List<Text> }

const russian_sample = Sample {
  text: samples.russian,
  titles: ["", "доктор "],
  given: ["Шамиль", "Тарас", "Кармен", "Мишель", "Мустафа", "Анна", "Эльвира-Эстер"],
  family: ["Щербина", "Шмидт", "Петров", "Шмидт-Петрова", "Кара-Мельник"],
}

const polish_sample = Sample {
  text: samples.polish,
  titles: ["", "dr ", "Profesor Doktor "],
  given: ["Ilja", "Leon", "Miriam", "Anna", "Oliwia-Nikol"],
  family: ["Nowak", "Nowak-Lis", "Kowalska", "Kościuszko", "Lis-Górska"],
}

// The starter rules only ever leave a woman's word unchanged, so this makes ones that leave a
// man's.
fn with_genders_swapped(rules: Str) -> Rules {
  Rules.parse(rules.replace("female", "@").replace("male", "female").replace("@", "male"))
}

// Lists each word that's changed in `one` and not in `other`, alone and with the word after it.
fn telling_forms(name: Str, one: Str, other: Str, case: Case) -> List<PartForm> {
  (parts, forms) = (words_of(name), words_of(one))
  var found = List<PartForm>()
  for at, part in parts {
    if forms[at] == part or words_of(other)[at] != part { continue }

    for size in 1..=2 {
      found.push(PartForm {
        part: parts[at..].first_items(size).join(" "),
        case,
        form: forms[at..].first_items(size).join(" "),
      })
    }
  }

  found
}

test "whoever supplies a form that only one gender has is never declined under the other" {
  Sample { text, titles, given, family } = each(russian_sample, polish_sample)
  (rules, gender, other) = each(
    (Rules.parse(text), Gender.male, Gender.female),
    (with_genders_swapped(text), Gender.female, Gender.male),
  )

  start = each(titles)
  roles: List<Role> = [:given, :family]
  var declined = 0
  for name in given.flat_map(first => family.map(last => "{start}{first} {last}")) {
    for case in Case.all[1..6] {
      right = decline(rules, Person { name, gender, roles }, case).text()
      wrong = decline(rules, Person { name, gender: other, roles }, case).text()
      for supplied in telling_forms(name, right, wrong, case) {
        for person in [Person { name }, Person { name, roles }] {
          helped = Person { ..person, part_forms: [supplied] }
          for is_short in [false, true] {
            :declined(form) = ask(rules, helped, case, is_short) else continue
            if form.roles != roles { continue }

            stated = ask(rules, Person { ..helped, gender, roles }, case, is_short)
            expect (supplied, form.text[..]) == (supplied, stated.text())
            declined += 1
          }
        }
      }
    }
  }

  expect declined > 200
}

test "whatever is supplied for a patronymic, the rest of the name is declined as it was without it" {
  (part, gender) =
    each(("Иванович", Gender.male), ("Ильич", Gender.male), ("Ивановна", Gender.female))
  case = each(Case.all[1..6])
  for given in ["Мустафа", "Эстер", "Саша", "Шамиль"] {
    for family in ["Шмидт", "Кара-Мельник"] {
      person = Person { name: "{given} {part} {family}", roles: copy Role.all }
      unaided = words_of(decline(russian, Person { ..person, gender }, case).text())
      for form in [part, unaided[1], "Своё"] {
        helped = Person { ..person, part_forms: [PartForm { part, case, form }] }
        expect words_of(decline(russian, helped, case).text()) == [unaided[0], form] + unaided[2..]
      }
    }
  }
}
