// The irregular surnames that the starter rules list.

import declension { Case, Declined, Gender, Person, Rules, decline }

import ../samples
import ./helpers { paradigm, polish, russian }

// `forms` are a man's, from the genitive on.
data Surname { word: Text, forms: Text }

const polish_surnames: List<Surname> = [
  Surname { word: "Kania", forms: "Kani, Kani, Kanię, Kanią, Kani, Kanio" },
  Surname { word: "Marzec", forms: "Marca, Marcowi, Marca, Marcem, Marcu, Marcu" },
  Surname { word: "Kozioł", forms: "Kozła, Kozłowi, Kozła, Kozłem, Koźle, Koźle" },
  Surname {
    word: "Kwiecień",
    forms: "Kwietnia, Kwietniowi, Kwietnia, Kwietniem, Kwietniu, Kwietniu",
  },
]

const russian_surnames: List<Surname> = [
  Surname { word: "Косой", forms: "Косого, Косому, Косого, Косым, Косом" },
  Surname { word: "Кравец", forms: "Кравца, Кравцу, Кравца, Кравцом, Кравце" },
  Surname { word: "Соловей", forms: "Соловья, Соловью, Соловья, Соловьём, Соловье" },
]

fn forms_after(given: Str, surname: Str, rules: Rules, cases: [Case]) -> Text {
  names = paradigm(rules, "{given} {surname}", cases)
  names.split_text(", ").map(name => name.cut(' ').1 else name).join(", ")
}

test "irregular Polish surnames" {
  for surname in polish_surnames {
    expect forms_after("Jan", surname.word, polish, Case.all[1..]) == surname.forms
  }

  expect paradigm(polish, "Anna Kania", [:genitive]) == "Anny Kani"
  expect paradigm(polish, "Anna Marzec", [:genitive]) == "Anny Marzec"
  expect paradigm(polish, "Kozioł Jan", [:genitive]) == "Kozła Jana"
}

test "irregular Russian surnames" {
  for surname in russian_surnames {
    expect forms_after("Иван", surname.word, russian, Case.all[1..6]) == surname.forms
  }

  expect paradigm(russian, "Анна Кравец", [:dative]) == "Анне Кравец"
  expect paradigm(russian, "Соловей Валерий Дмитриевич", [:dative]) == "Соловью Валерию Дмитриевичу"
}

// In each of `names`, S stands for the surname. Some of the given names aren't listed, so the
// surname may fit their role as well as they do, or better.
data Language { rules: Rules, surnames: List<Surname>, names: List<Text> }

fn languages() -> List<Language> {
  [
    Language {
      rules: polish,
      surnames: polish_surnames,
      names: [
        "S", "A. S", "Leon S", "S Leon", "S Izaak", "S Jan Piotr", "Jan S Nowak", "Jan Nowak-S",
      ],
    },
    Language {
      rules: russian,
      surnames: russian_surnames,
      names: ["S", "S А. С.", "Рустам S", "S Рустам", "S Эдвин", "Саша Ильич S", "Иван S-Шмидт"],
    },
  ]
}

test "each has its forms wherever it stands, and only Kania has them for a woman" {
  language = each(languages())
  gender = each(Gender.all)
  for surname in language.surnames {
    for at, his in surname.forms.split_text(", ") {
      expected = if gender is :male or surname.word == "Kania" { his } else { surname.word[..] }
      for name in language.names {
        answer =
          paradigm(language.rules, name.replace("S", surname.word), [Case.all[at + 1]], gender)
        expect (answer, answer.split_in(ascii_set(" -")).has(expected)) == (answer, true)
      }
    }
  }
}

test "none of them is evidence of gender" {
  expect decline(polish, Person { name: "A. Kania" }, :genitive)
    is :declined(Declined { text: "A. Kani", gender: none, .. })
  expect paradigm(polish, "A. Kania-Nowak", [:genitive]) == "unknown_gender"

  language = each(languages())
  for surname in language.surnames.filter(surname => surname.word != "Kania") {
    for name in [surname.word, "A. {surname.word}", "{surname.word} A."] {
      expect paradigm(language.rules, name, [:genitive]) == "unknown_gender"
    }
  }
}

test "a user adds another irregular surname with the line that README.md shows" {
  rules = Rules.parse(samples.polish + "if male Orzeł : Orła Orłowi Orła Orłem Orle Orle")
  expect forms_after("Jan", "Orzeł", rules, Case.all[1..])
    == "Orła, Orłowi, Orła, Orłem, Orle, Orle"
}
