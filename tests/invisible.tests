// Characters that are ignored inside a word, such as a soft hyphen or a zero-width space.

import declension { PartForm, Person, decline }
import unicode

import ./helpers { chars_where, paradigm, polish, russian }

test "an invisible character doesn't hide an abbreviation's dot" {
  expect paradigm(russian, "Вл\u{200b}. Иванов", [:dative]) == "Вл\u{200b}. Иванову"
  expect paradigm(russian, "Иванов Вл\u{2060}.", [:dative]) == "Иванову Вл\u{2060}."
  expect paradigm(polish, "Wł\u{ad}. Kowalski", [:genitive]) == "Wł\u{ad}. Kowalskiego"
}

fn dative(name: Str) -> Text { paradigm(russian, name, [:dative]) }

fn is_ignored(c: Char) -> Bool { unicode.is_default_ignorable(c) and not unicode.is_letter(c) }

test "every character that's ignored inside a word is ignored before a dot, and stays there" {
  var ignored = 0
  for c in chars_where(is_ignored) {
    expect dative("Пё{c}тр") == "Петру"
    for run in ["{c}", "{c}\u{200b}{c}"] {
      expect dative("Влад{run}. Иванов") == "Влад{run}. Иванову"
      expect dative("Иванов Вл{run}.") == "Иванову Вл{run}."
    }

    ignored += 1
  }

  expect ignored > 4000
}

test "an invisible character changes no form or flag, wherever it is in a name" {
  mark = each("\u{200b}", "\u{ad}", "\u{200d}", "\u{feff}\u{2060}")
  name = each(
    "Вл. Ив. Иванов",
    "Иванова Ия.",
    "Иванова Зоя.",
    "Ан.-Ив.Шмидт",
    "Вл . Иванов",
    "Людвиг ван Бетховен",
    "АС Римский - Корсаков",
    "Николай XIV",
  )

  for (at, _) in unicode.char_indices(name + " ") {
    marked = "{name[..at]}{mark}{name[at..]}"
    expect (marked, dative(marked).replace(mark, "")) == (marked, dative(name))
  }
}

test "a word can be fixed just as the name has it, with a direction mark after it" {
  person = Person { name: "Иван Петров\u{200e}", fixed_parts: ["Петров\u{200e}"] }
  expect decline(russian, person, :dative).text() == "Ивану Петров\u{200e}"
}

test "every invisible character may stand around a supplied or fixed part, but hides no punctuation" {
  for c in chars_where(is_ignored) {
    for part in ["{c}Петров", "Петров{c}", "{c} {c}Петров{c} {c}"] {
      fixing = Person { name: "Иван {part}", fixed_parts: [part] }
      expect decline(russian, fixing, :dative).text() == "Ивану {part}"

      part_forms: List<PartForm> = [PartForm { part, case: :dative, form: "Своё" }]
      expect decline(russian, Person { name: "Иван Петров", part_forms }, :dative).text()
        == "Ивану Своё"
    }

    dotted = Person { name: "Иван Петров{c}.", fixed_parts: ["Петров{c}."] }
    expect decline(russian, dotted, :dative) fails :not_in_name(_)
  }
}
