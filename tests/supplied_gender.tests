// The gender that a person shows by the form that they supply for one word.

import declension { Answer, PartForm, Person, Rules, decline, decline_short }

import ../samples

const russian = Rules.parse(samples.russian)
const polish = Rules.parse(samples.polish)

fn shown(answer: Answer) -> Text {
  match answer {
    :declined(form) => "{form.text} ({form.confidence}, {form.gender?.name else "either"})"
    :flagged(flag) => flag.reason.name
  }
}

fn supplying(name: Str, part: Str, form: Str) -> Person {
  Person { name, part_forms: [PartForm { part, case: :dative, form }] }
}

fn dative(rules: Rules, person: Person) -> Text { shown(decline(rules, person, :dative)) }

test "a form that only a man's word takes shows that he's a man" {
  expect dative(polish, supplying("Ilja Nowak-Lis", "Nowak", "Nowakowi"))
    == "Ilji Nowakowi-Lisowi (guessed, male)"
  expect dative(polish, supplying("profesor Nikita Nowak", "Nowak", "Nowakowi"))
    == "profesorowi Nikicie Nowakowi (guessed, male)"
}

test "so does a form that only a man's title takes" {
  expect dative(polish, supplying("dr Nikita Nowak", "dr", "drowi"))
    == "drowi Nikicie Nowakowi (likely, male)"
}

test "a patronymic keeps its evidence in an irregular form" {
  expect dative(russian, supplying("Мустафа Иванович Шмидт", "Иванович", "Иванычу"))
    == "Мустафе Иванычу Шмидту (guessed, male)"
}

test "a supplied word can conflict with another, until the gender is stated" {
  person = supplying("Шамиль Щербина", "Шамиль", "Шамилю")
  expect dative(russian, person) == "conflicting_gender"
  expect dative(russian, Person { ..person, gender: :male }) == "Шамилю Щербине (likely, male)"
  expect shown(decline_short(russian, supplying("Тарас Щербина", "Тарас", "Тарасу"), :dative))
    == "conflicting_gender"
}

test "an irregular, a shared or an unchanged form says nothing" {
  expect dative(russian, supplying("Рахиль Левина", "Рахиль", "Рахили"))
    == "Рахили Левиной (likely, female)"
  expect dative(russian, supplying("Любовь Калина", "Калина", "Калине"))
    == "Любови Калине (likely, female)"
  expect dative(polish, supplying("pan Jan Nowak", "Nowak", "Nowak"))
    == "panu Janowi Nowak (likely, male)"
}
