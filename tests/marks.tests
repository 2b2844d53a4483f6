// The marks that people type for an apostrophe or a stress mark, such as a backtick.

import declension { Person, Rules, decline, decline_short }

import ../samples

const russian = Rules.parse(samples.russian)
const marks: List<Text> = ["\u{60}", "\u{b4}", "\u{2018}", "\u{2032}"]

fn full(name: Str) -> Text { decline(russian, Person { name }, :dative).text() }
fn short(name: Str) -> Text { decline_short(russian, Person { name }, :dative).text() }

test "a mark between two letters doesn't split the word, and stays in it" {
  mark = each(marks)
  expect full("Лук{mark}янов") == "Лук{mark}янову"
  expect short("Лук{mark}янов") == "Лук{mark}янову"
  expect short("Иван Лук{mark}янов") == "И. Лук{mark}янову"
  expect full("Анна Петро{mark}ва") == "Анне Петро{mark}вой"

  expect decline(russian, Person { name: "Лук{mark}ян Петрович" }, :dative) is :declined(form)
    and form.text == "Лук{mark}яну Петровичу"
    and form.confidence is :guessed

  name = "Дем{mark}яненко"
  expect decline(russian, Person { name, gender: :male }, :dative) is :declined(fixed)
    and fixed.text == name
    and fixed.confidence is :likely
}

test "anywhere else it's punctuation" {
  expect full("‘Иван Петров’") == "‘Ивану Петрову’"

  mark = each(marks)
  expect full("{mark}Иван{mark} {mark}Петров{mark}") == "{mark}Ивану{mark} {mark}Петрову{mark}"
}
