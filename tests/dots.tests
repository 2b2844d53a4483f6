// A dot after a word, which may mark an abbreviation or be a stray one.

import declension { Answer, Case, Declined, Person, Rules, decline, decline_short }

import ../samples
import ./helpers { paradigm, polish, russian, shown_with_gender }

fn dative(rules: Rules, name: Str) -> Text { paradigm(rules, name, [:dative]) }

test "a sure surname is declined though a dot follows it" {
  expect decline(russian, Person { name: "Иванов.И.И." }, :dative)
    is :declined(Declined { text: "Иванову.И.И.", confidence: :likely, .. })
  expect dative(polish, "Kowalski. J.") == "Kowalskiemu. J."
  expect dative(polish, "Nowak. J.") == "unknown_gender"

  name = "Иванов. Иван Иванович"
  expect dative(russian, name) == "Иванову. Ивану Ивановичу"
  expect decline_short(russian, Person { name }, :dative).text() == "Иванову. И. И."
}

test "any other word before a dot is still an initial" {
  expect dative(russian, "Анна Петр. Иванова") == "Анне Петр. Ивановой"
  expect dative(polish, "Jak. Kowalski") == "Jak. Kowalskiemu"
  expect decline(russian, Person { name: "Шмидт.О.Ю." }, :dative)
    is :declined(Declined { text: "Шмидт.О.Ю.", confidence: :certain, .. })
}

test "it takes four letters, and a stress mark or an apostrophe isn't one" {
  word = each("Нов", "Но\u{301}в", "Д’юк")
  expect dative(russian, "{word}. Иванов") == "{word}. Иванову"
}

test "a title that ends like a surname is no abbreviation either, but a numeral stays one" {
  expect dative(russian, "господин. Иванов") == "господину. Иванову"
  expect dative(Rules.parse(samples.polish + "either -iii"), "Jan VIII. Nowak")
    == "Janowi VIII. Nowakowi"
}

fn without_dots(answer: Answer) -> Text {
  shown_with_gender(answer).replace(".", "").replace(",", "")
}

const russian_surnames: List<Text> = [
  "Ежов",
  "ПЕТРОВА",
  "Толстая",
  "Бойченко",
  "Бабич",
  "Грин",
  "Шмидт-Петров",
  "Ивано\u{301}в",
]

const polish_surnames: List<Text> = ["Kowalski", "Górska", "Żbak", "Biała", "Curie", "Lis-Nowak"]

test "a dot after a sure surname means no more than a comma, wherever the surname stands" {
  (rules, surnames, others) = each(
    (russian, russian_surnames, ["Иван", "Анна", "Саша", "Петрович", "И", "г-н"]),
    (polish, polish_surnames, ["Jan", "Anna", "Oliwia", "Nowak", "J", "pani"]),
  )

  dot = each(". ", ".", "\u{200b}. ")
  case = each(Case.nominative, Case.dative, Case.instrumental)
  for surname in surnames {
    for a in others {
      for b in others {
        for name in ["{surname}*{a}", "{surname}*{a} {b}", "{a} {surname}*{b}"] {
          dotted = Person { name: name.replace("*", dot) }
          plain = Person { name: name.replace("*", dot.replace(".", ",")) }
          expect without_dots(decline(rules, dotted, case))
            == without_dots(decline(rules, plain, case))
          expect without_dots(decline_short(rules, dotted, case))
            == without_dots(decline_short(rules, plain, case))
        }
      }
    }
  }
}
