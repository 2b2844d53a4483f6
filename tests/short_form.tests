// The short form, with the sample rules.

import declension {
  Candidate, Case, Declined, Error, Flagged, PartForm, Person, Rules, decline, decline_short,
}

import ../samples
import ./helpers { offer, polish, russian, shown }

fn in_russian(name: Str, case: Case = :dative) -> Text {
  shown(decline_short(russian, Person { name }, case))
}

fn in_polish(name: Str, case: Case = :dative) -> Text {
  shown(decline_short(polish, Person { name }, case))
}

test "the words that are shortened still show the gender and the roles" {
  expect decline_short(russian, Person { name: "Шмидт Отто Юльевич" }, :dative)
    == :declined(Declined {
      text: "Шмидту О. Ю.",
      confidence: :likely,
      gender: :male,
      roles: [:family, :given, :patronymic],
    })

  expect decline_short(russian, Person { name: "Шмидт Анна Петровна" }, :dative)
    is :declined(Declined { text: "Шмидт А. П.", confidence: :likely, gender: some(:female), .. })
  expect in_russian("Иван Иванович Петров", :instrumental) == "И. И. Петровым"
}

test "Polish names are shortened, with the full form's confidence" {
  expect in_polish("Łukasz Nowak") == "Ł. Nowakowi"
  expect in_polish("Kowalski Jan Piotr") == "Kowalskiemu J. P."
  expect in_polish("Maria Skłodowska-Curie", :genitive) == "M. Skłodowskiej-Curie"
  expect in_polish("Oliwia Nowak") == "O. Nowak (guessed)"
}

test "titles and particles are as in the full form" {
  expect in_russian("г-н Иванов Иван Иванович") == "г-ну Иванову И. И."
  expect in_russian("Иван фон Шмидт") == "И. фон Шмидту"
  expect in_polish("pani dr Anna Kowalska", :accusative) == "panią dr A. Kowalską"
}

test "each word's initial is its first letter as it's written, with one dot" {
  expect in_russian("Анна-Мария Петрова") == "А.-М. Петровой"
  expect in_russian("ПЕТРОВ ИВАН") == "ПЕТРОВУ И."
  expect in_russian("петров иван") == "петрову и."
  expect in_russian("Петров, Иван.") == "Петрову, И."
  expect in_russian("Ёлкин И\u{306}осеф Петрович") == "Ёлкину И\u{306}. П."
  expect in_polish("Czesław Miłosz") == "C. Miłoszowi"
}

test "a name with no surname, or nothing else, isn't shortened" {
  expect in_russian("Анна Петровна") == "Анне Петровне"
  expect in_russian("Иван П.") == "Ивану П."
  expect in_polish("Pan Jan") == "Panu Janowi"
  expect in_polish("pan Wójcik") == "panu Wójcikowi"
}

test "the nominative is shortened too, so it needs the roles" {
  expect in_russian("Иванов Иван Иванович", :nominative) == "Иванов И. И."
  expect in_russian("Злата Мельник", :nominative) == "unclear_roles"
  expect in_russian("Иванов Иван Иванович Младший", :nominative) == "no_order"
  expect decline_short(russian, Person { name: "Саша Шмидт" }, :nominative) == :declined(Declined {
    text: "С. Шмидт",
    confidence: :likely,
    gender: none,
    roles: [:given, :family],
  })
}

test "a word that no patronymic rule matches isn't shortened as one, until the roles are stated" {
  name =
    each("Анна Иванова (Петрова)", "Иван Петров младший", "Шмидт Иван фон", "Иоганн Себастьян Бах")

  expect in_russian(name, :nominative) == "unclear_roles"
  expect in_russian(name, :dative) == "no_rule"
  expect shown(decline(russian, Person { name }, :nominative)) == "{name} (certain)"

  bach = Person { name: "Иоганн Себастьян Бах", roles: [:given, :given, :family] }
  expect shown(decline_short(russian, bach, :nominative)) == "И. С. Бах"
  expect in_russian("Иван Петрович Сидоров", :nominative) == "И. П. Сидоров"
}

test "each half of a patronymic needs a rule, unless it isn't shortened" {
  name = "Иван Петрович-Оглы Сидоров"
  expect in_russian(name, :nominative) == "unclear_roles"
  expect shown(decline_short(russian, Person { name, fixed_parts: ["Оглы"] }, :nominative))
    == "И. П.-Оглы Сидоров"
}

test "a certain answer stays as it is if no word is shortened" {
  name = each("Анна Петровна", "Иванов И. И.", "Мельник", "Дж. Р. Р. Толкин", "г-н")
  expect in_russian(name, :nominative) == "{name} (certain)"
  expect decline_short(russian, Person { name }, :nominative)
    == decline(russian, Person { name }, :nominative)
}

test "a name is flagged if it's in doubt which words to shorten, until its roles are stated" {
  person = Person { name: "Leon Kozioł" }
  expect decline(polish, person, :dative) is :declined(_)
  expect decline_short(polish, person, :dative) == :flagged(Flagged {
    text: "Leon Kozioł",
    reason: :unclear_roles,
    candidates: [
      Candidate { text: "L. Kozłowi", gender: :male, roles: [:given, :family] },
      Candidate { text: "Leonowi K.", gender: :male, roles: [:family, :given] },
    ],
  })

  expect shown(decline_short(polish, Person { ..person, roles: [:given, :family] }, :dative))
    == "L. Kozłowi (guessed)"
}

test "doubt whether there's a surname is doubt too, but doubt about an initial isn't" {
  expect in_russian("Иван Петрович") == "unclear_roles"
  expect in_polish("Jan Kowalski A.") == "J. Kowalskiemu A."
}

test "a flag of the full form keeps its reason, and its candidates are short" {
  expect decline_short(russian, Person { name: "Саша Шмидт" }, :dative) == :flagged(Flagged {
    text: "Саша Шмидт",
    reason: :unknown_gender,
    candidates: [
      Candidate { text: "С. Шмидту", gender: :male, roles: [:given, :family] },
      Candidate { text: "С. Шмидт", gender: :female, roles: [:given, :family] },
    ],
  })

  expect shown(decline_short(russian, Person { name: "Саша Шмидт", gender: :male }, :dative))
    == "С. Шмидту"
  expect in_russian("Иван Петрова") == "conflicting_gender"
  expect in_russian(each("", " - "), each(Case.dative, Case.nominative)) == "no_order"
}

test "a word with no rule gets a name flagged, though only its initial would be written" {
  expect decline_short(russian, Person { name: "Петров John" }, :dative)
    == :flagged(Flagged { text: "Петров John", reason: :no_rule, candidates: [] })
}

test "a person's own form of the whole name comes back whole" {
  forms: Map<Case, Text> = Map.of_pairs([(:dative, "Jankowi Nowakowi")])
  expect shown(decline_short(polish, Person { name: "Jan Nowak", forms }, :dative))
    == "Jankowi Nowakowi (certain)"
  expect shown(decline_short(polish, Person { name: "Jan Nowak", forms }, :genitive)) == "J. Nowaka"
}

fn with_own(name: Str, part: Str, form: Str, case: Case = :dative) -> Text {
  part_forms: List<PartForm> = [PartForm { part, case: :dative, form }]
  shown(decline_short(polish, Person { name, part_forms }, case))
}

test "a supplied or fixed word is written as the person said, in any role" {
  expect with_own("Jan Gołąb", "Gołąb", "Gołębiowi") == "J. Gołębiowi"
  expect with_own("Jan van Gogh", "van Gogh", "van Goghowi") == "J. van Goghowi"
  expect with_own("Jan Piotr Nowak", "Jan", "Jankowi") == "Jankowi P. Nowakowi"
  expect with_own("Jan Piotr Nowak", "Jan", "Jankowi", :genitive) == "J. P. Nowaka"
  expect shown(
    decline_short(polish, Person { name: "JRR Kowalski", fixed_parts: ["JRR"] }, :dative)
  ) == "JRR Kowalskiemu"
  expect with_own("Jan Piotr Leon Nowak", "Jan Piotr Leon Nowak", "Jankowi") == "Jankowi (certain)"
}

test "initials and numerals stay as they were written" {
  expect in_polish("Jan III Sobieski") == "J. III Sobieskiemu"
  expect in_polish("JK Kowalski") == "JK Kowalskiemu"
  expect in_russian("Иванов Вл. Петрович") == "Иванову Вл. П."
}

test "a caller's mistake fails as it does for the full form" {
  person = Person { name: "Иван Петров" }
  expect decline_short(russian, person, :vocative) fails Error.unsupported_case(:vocative)
  expect decline_short(
    russian,
    Person { ..person, roles: [:given] },
    :nominative,
  ) fails Error.wrong_role_count(2)
}

test "a later title may not be a name at all, so it's in doubt even in the nominative" {
  expect in_polish(each("Jan Ksiądz", "Kowalski pan"), each(Case.nominative, Case.dative))
    == "unclear_roles"
  expect in_russian(each("Иванова г-жа", "Иванов Иван Иванович доктор"), :nominative)
    == "unclear_roles"
}

test "a flag for a later title or an unmatched patronymic still offers the short form" {
  expect offer(decline_short(polish, Person { name: "Jan Ksiądz" }, :nominative))
    == "unclear_roles: J. Ksiądz"
  expect offer(decline_short(russian, Person { name: "Анна Иванова (Петрова)" }, :nominative))
    == "unclear_roles: А. И. (Петрова)"
}

test "a later title isn't in doubt if it's abbreviated or fixed, has a role, or is the only word" {
  expect in_polish("Jan dr. Nowak", :nominative) == "J. dr. Nowak"
  expect in_polish("A. Ksiądz", :nominative) == "A. Ksiądz (certain)"

  person = each(
    Person { name: "Jan Ksiądz", roles: [:given, :family] },
    Person { name: "Jan Ksiądz", fixed_parts: ["Ksiądz"] },
  )
  expect shown(decline_short(polish, person, :nominative)) == "J. Ksiądz"
}

test "cautious rules don't shorten a part that's only a given name because of where it stands" {
  person = Person { name: "Sowa Jan Izaak" }
  expect decline(polish, person, :dative).text() == "Sowie Janowi Izaakowi"
  :flagged(flag) = decline_short(polish, person, :dative) else panic("it was declined")
  expect flag.reason is :unclear_roles
  expect flag.candidates.map(candidate => candidate.text) == ["S. J. Izaakowi", "Sowie J. Izaakowi"]

  expect in_polish("Oliwia Anna Nowak") == "unclear_roles"
  fuller = Rules.parse(samples.polish + "[given]\nfemale Oliwia")
  expect shown(decline_short(fuller, Person { name: "Oliwia Anna Nowak" }, :dative))
    == "O. A. Nowak"
}

// These are the limits that README.md gives.
test "a misread surname is shortened, and an unlisted given name is in doubt" {
  expect in_polish("Oliwia Marek") == "Oliwii M."
  expect in_polish("Jan Leon Nowak") == "unclear_roles"

  fuller = Rules.parse(samples.polish + "[given]\nfemale Oliwia\nmale Leon")
  expect shown(decline_short(fuller, Person { name: "Jan Leon Nowak" }, :dative))
    == "J. L. Nowakowi"
  expect shown(decline_short(fuller, Person { name: "Oliwia Marek" }, :dative)) == "unclear_roles"

  person = Person { name: "Oliwia Marek", roles: [:given, :family] }
  expect decline_short(polish, person, :dative).text() == "O. Marek"
}
