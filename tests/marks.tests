// The marks that people type for an apostrophe or a stress mark, such as a backtick.

import declension { Answer, Case, Person, decline, decline_short }
import unicode

import ./helpers { polish, russian, shown }

const marks: List<Text> = ["\u{60}", "\u{b4}", "\u{2018}", "\u{2032}"]

fn full(name: Str) -> Text { decline(russian, Person { name }, :dative).text() }
fn short(name: Str) -> Text { decline_short(russian, Person { name }, :dative).text() }

test "a mark between two letters doesn't split the word, and stays in it" {
  mark = each(marks)
  expect full("Лук{mark}янов") == "Лук{mark}янову"
  expect short("Лук{mark}янов") == "Лук{mark}янову"
  expect short("Иван Лук{mark}янов") == "И. Лук{mark}янову"
  expect full("Анна Петро{mark}ва") == "Анне Петро{mark}вой"

  expect decline(russian, Person { name: "Лук{mark}ян Петрович" }, :dative) is :declined(form)
    and form.text == "Лук{mark}яну Петровичу"
    and form.confidence is :guessed

  name = "Дем{mark}яненко"
  expect decline(russian, Person { name, gender: :male }, :dative) is :declined(fixed)
    and fixed.text == name
    and fixed.confidence is :likely
}

test "anywhere else it's punctuation" {
  expect full("‘Иван Петров’") == "‘Ивану Петрову’"

  mark = each(marks)
  expect full("{mark}Иван{mark} {mark}Петров{mark}") == "{mark}Ивану{mark} {mark}Петрову{mark}"
}

test "it's lost with the letters that an ending replaces, as a soft hyphen is" {
  expect full("Лев Толсто{each(marks + ["\u{ad}"])}й") == "Льву Толстому"
}

// This is the limit that README.md gives.
test "any other mark between letters still splits a word" {
  expect full("Лук\"янов") == "Луку\"янову"
}

fn without(mark: Str, answer: Answer) -> Text { shown(answer).replace(mark, "") }

test "a mark between any two letters of a name changes no form or flag" {
  mark = each(marks + ["\u{60}\u{b4}", "\u{ad}\u{2032}"])
  (rules, name) = each(
    (russian, "Пётр Ильич Толстой"),
    (russian, "госпожа Римская-Корсакова Любовь"),
    (russian, "Людвиг ван Бетховен"),
    (russian, "Иванов.Вл.Ив."),
    (russian, "АС Шмидт"),
    (polish, "pan Paweł III Kowalski"),
  )

  case = each(Case.nominative, Case.dative)
  for (at, next) in unicode.char_indices(name) {
    if not (unicode.is_letter(next)
        and name[..at].char_list().last().map(unicode.is_letter) == true) {
      continue
    }

    (marked, plain) = (Person { name: "{name[..at]}{mark}{name[at..]}" }, Person { name })
    expect without(mark, decline(rules, marked, case)) == without(mark, decline(rules, plain, case))
    expect without(mark, decline_short(rules, marked, case))
      == without(mark, decline_short(rules, plain, case))
  }
}
