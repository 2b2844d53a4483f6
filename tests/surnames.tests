// The irregular surnames that the starter rules list.

import declension { Case, Rules }

import ../samples
import ./paradigms { paradigm }

const russian = Rules.parse(samples.russian)
const polish = Rules.parse(samples.polish)

// `forms` are a man's, from the genitive on.
data Surname { word: Text, forms: Text }

const polish_surnames: List<Surname> = [
  Surname { word: "Kania", forms: "Kani, Kani, Kanię, Kanią, Kani, Kanio" },
  Surname { word: "Marzec", forms: "Marca, Marcowi, Marca, Marcem, Marcu, Marcu" },
  Surname { word: "Kozioł", forms: "Kozła, Kozłowi, Kozła, Kozłem, Koźle, Koźle" },
  Surname {
    word: "Kwiecień",
    forms: "Kwietnia, Kwietniowi, Kwietnia, Kwietniem, Kwietniu, Kwietniu",
  },
]

const russian_surnames: List<Surname> = [
  Surname { word: "Косой", forms: "Косого, Косому, Косого, Косым, Косом" },
  Surname { word: "Кравец", forms: "Кравца, Кравцу, Кравца, Кравцом, Кравце" },
  Surname { word: "Соловей", forms: "Соловья, Соловью, Соловья, Соловьём, Соловье" },
]

fn forms_after(given: Str, surname: Str, rules: Rules, cases: [Case]) -> Text {
  names = paradigm(rules, "{given} {surname}", cases)
  names.split_text(", ").map(name => name.cut(' ').1 else name).join(", ")
}

test "irregular Polish surnames" {
  for surname in polish_surnames {
    expect forms_after("Jan", surname.word, polish, Case.all[1..]) == surname.forms
  }

  expect paradigm(polish, "Anna Kania", [:genitive]) == "Anny Kani"
  expect paradigm(polish, "Anna Marzec", [:genitive]) == "Anny Marzec"
  expect paradigm(polish, "Kozioł Jan", [:genitive]) == "Kozła Jana"
}

test "irregular Russian surnames" {
  for surname in russian_surnames {
    expect forms_after("Иван", surname.word, russian, Case.all[1..6]) == surname.forms
  }

  expect paradigm(russian, "Анна Кравец", [:dative]) == "Анне Кравец"
  expect paradigm(russian, "Соловей Валерий Дмитриевич", [:dative]) == "Соловью Валерию Дмитриевичу"
}
