// What a title must never do, tried with the sample rules by comparing one call with another.

import declension { Case, Error, Gender, PartForm, Person, Role, Rules, decline }

import ../samples
import ./helpers { assemble, names_from, polish, punctuation, russian }

data Title { text: Text, shows: Gender? = none }
data Language { rules: Rules, cases: List<Case>, titles: List<Title>, names: List<Text> }

const polish_words: List<Text> = [
  "Anna", "Marek", "Iga", "Wróbel", "Kowalska", "LI", "Kowalski", "Sikora", "Leon", "A.", "van",
]

const polish_sample = Language {
  rules: polish,
  cases: [:genitive, :vocative],
  titles: [
    Title { text: "pan", shows: :male },
    Title { text: "Szanowna Pani", shows: :female },
    Title { text: "PANI dr", shows: :female },
    Title { text: "ksiądz.", shows: :male },
    Title { text: "dr" },
    Title { text: "prof. inż" },
  ],
  names: names_from(polish_words, polish_words[..6]),
}

const russian_words: List<Text> = [
  "Анна", "ИВАН", "АН", "Петрова", "Петрович", "Шмидт", "Саша", "Злата", "О.", "фон", "Smith",
]

const russian_sample = Language {
  rules: russian,
  cases: [:dative, :instrumental],
  titles: [
    Title { text: "г-н", shows: :male },
    Title { text: "Госпожа профессор", shows: :female },
    Title { text: "доктор" },
    Title { text: "тов." },
  ],
  names: names_from(russian_words, russian_words[..6]),
}

// Returns none if the name is flagged.
fn form(rules: Rules, person: Person, case: Case) -> Text? {
  if decline(rules, person, case) is :declined(declined) { declined.text } else { none }
}

// Declines the title and the name separately, under one gender. The initial is there so that the
// title's dot isn't taken for a full stop.
fn separately(rules: Rules, title: Title, person: Person, gender: Gender, case: Case) -> Text? {
  first = try form(rules, Person { name: "{title.text} A.", gender }, case)
  first.trim_suffix("A.") + try form(rules, Person { ..person, gender }, case)
}

test "a title changes the rest of a name only by its gender, and both are declined under one" {
  language = each(polish_sample, russian_sample)
  gender: Gender? = each(none, some(Gender.male), some(Gender.female))
  case = each(language.cases)
  var compared = 0
  for title in language.titles {
    for name in language.names {
      person = Person { name, gender }
      text =
        form(language.rules, Person { ..person, name: "{title.text} {name}" }, case) else continue

      // Whatever gender the title is in, it's the name's, and it's the stated one if there is one.
      known = gender else title.shows
      rest = form(language.rules, Person { ..person, gender: known }, case) else "flagged"
      expect (text, text.ends_with(" {rest}")) == (text, true)
      expect Gender.all.any(under => {
        (known is none or known == under)
          and separately(language.rules, title, person, under, case) == text
      })

      compared += 1
    }
  }

  expect compared > 1000
}

test "with a stated gender, a title that has a form never gets a name flagged" {
  language = each(polish_sample, russian_sample)
  gender = each(Gender.all)
  case = language.cases[0]
  for title in language.titles {
    for name in language.names {
      titled = form(language.rules, Person { name: "{title.text} {name}", gender }, case)
      expect (name, titled)
        == (name, separately(language.rules, title, Person { name }, gender, case))
    }
  }
}

test "a title that's the same for everyone changes nothing in the answer but the text" {
  language = each(polish_sample, russian_sample)
  title = (language.titles.last() else panic("there are titles")).text
  for name in language.names {
    alone = decline(language.rules, Person { name }, :dative)
    titled = decline(language.rules, Person { name: "{title} {name}" }, :dative)
    expect titled.text() == "{title} {alone.text()}"
    expect match (alone, titled) {
      (:declined(a), :declined(b)) => a.confidence is :certain
        or (a.confidence, a.gender, a.roles) == (b.confidence, b.gender, b.roles)
      (:flagged(a), :flagged(b)) => a.reason == b.reason
      else => false
    }
  }
}

test "a supplied form wins over a title's, even under the other gender" {
  (name, part) = each(("pan Nowak", "pan"), ("dr Nowak", "DR"), ("Pan. Nowak", "pan"))
  person = Person { name, gender: :female }
  case = each(Case.all)
  part_forms: List<PartForm> = [PartForm { part, case, form: "Own" }]
  expect form(polish, Person { ..person, part_forms }, case) == "Own" + name[part.size..]
  expect form(polish, Person { ..person, forms: Map.of_pairs([(case, "Own")]) }, case) == "Own"
}

test "a name with no listed title gets the answer that it would without the section" {
  (language, text) = each((polish_sample, samples.polish), (russian_sample, samples.russian))
  (head, tail) = text.cut_text("[title]")
  without = Rules.parse(head + "[given family]" + (tail?.cut_text("[given family]").1 else ""))
  for name in language.names {
    expect decline(language.rules, Person { name }, :dative)
      == decline(without, Person { name }, :dative)
  }
}

const scraps: List<Text> = [
  "г-н",
  "Г\u{2011}ЖА",
  "г",
  "доктор",
  "pan",
  "DR",
  "İ",
  "АН",
  "Иванов",
  "фон",
  "van",
  " ",
  " ",
  " ",
  " ",
  "-",
  ".",
  ",",
  "’",
  "\u{301}",
  "\u{ad}",
  "\u{d4e}",
]

type Picks = List<u8> where it.size <= 10

const marks = " -\u{2011}.,"

test "titles among any spaces and marks leave those as they were" (
  picks: Picks,
  gender: Gender?,
  role_count: u8?,
) {
  rest = assemble(scraps, picks)
  roles = role_count.map(count => List.filled(Int(count) % 4, Role.family))
  for name in [rest, "г-н {rest}", "dr{rest}"] {
    for rules in [russian, polish] {
      answer = decline(rules, Person { name, gender, roles }, :dative) catch mistake {
        expect mistake is Error(:wrong_role_count(_))
        continue
      }

      expect punctuation(answer.text(), marks) == punctuation(name, marks)
    }
  }
}
