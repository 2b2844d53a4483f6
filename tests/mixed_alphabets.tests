// Words that have both Latin and Cyrillic letters. Each letter of the wrong alphabet is escaped.

import declension { PartForm, Person, Rules, decline }
import unicode

import ../samples
import ./helpers { chars_where, russian, shown }

const petrova = "Петр\u{f3}ва"

test "a Russian word with a Latin letter in it has no rule" {
  expect shown(decline(russian, Person { name: "Анна {petrova}" }, :dative)) == "no_rule"
  expect shown(decline(russian, Person { name: "Иван Петр\u{6f}в" }, :instrumental)) == "no_rule"
}

test "it needs no rule in the nominative, or if it's supplied or fixed" {
  name = "Анна {petrova}"
  supplied = PartForm { part: petrova, case: :dative, form: "Петровой" }
  expect shown(decline(russian, Person { name }, :nominative)) == "{name} (certain)"
  expect shown(decline(russian, Person { name, part_forms: [supplied] }, :dative))
    == "Анне Петровой"
  expect shown(decline(russian, Person { name, fixed_parts: [petrova] }, :dative))
    == "Анне {petrova}"
}

test "it can be listed whole, with forms of its own" {
  person = Person { name: "Анна {petrova}" }
  listed = samples.russian + "female {petrova}"
  forms = " : Петровой Петровой Петрову Петровой Петровой"
  expect shown(decline(Rules.parse(listed + forms), person, :dative)) == "Анне Петровой"
  expect shown(decline(Rules.parse(listed), person, :dative)) == "no_rule"
}

test "a stress mark isn't a Latin letter" {
  expect shown(decline(russian, Person { name: "Анна Петро\u{301}ва" }, :dative))
    == "Анне Петро\u{301}вой"
}

test "each half of a hyphenated name is judged by itself" {
  expect shown(
    decline(russian, Person { name: "Анна Smith-Петрова", fixed_parts: ["Smith"] }, :dative)
  ) == "Анне Smith-Петровой"
  expect shown(
    decline(russian, Person { name: "Анна {petrova}-Котова", fixed_parts: [petrova] }, :dative)
  ) == "Анне {petrova}-Котовой"
  expect shown(decline(russian, Person { name: "Анна {petrova}-Котова" }, :dative)) == "no_rule"
}

// These rules have an ending for every word.
const greedy = Rules.parse("cases dative\norder family\n[family]\neither - -а -a : -u")

fn has_no_rule(name: Str) -> Bool {
  shown(decline(greedy, Person { name }, :dative)) == "no_rule"
}

test "no ending matches a word with any Latin letter and any Cyrillic one, wherever they stand" {
  var mixed = 0
  for c in chars_where(c => unicode.is_letter(c) and unicode.script(c) is :latin | :cyrillic) {
    is_latin = unicode.script(c) is :latin
    (own, other) = if is_latin { ("ka", "ка") } else { ("ка", "ka") }
    for name in [
      "{c}{other}",
      "{other}{c}{other}",
      "{other}{c}",
      "{other}’{c}",
      "{other}\u{ad}{c}",
    ] {
      expect (name, has_no_rule(name), has_no_rule(unicode.nfd(name))) == (name, true, true)
    }

    expect not has_no_rule("{own}{c}{own}") and not has_no_rule("{own}{c}-{other}")
    mixed += 1
  }

  expect mixed > 1500
}

// U+0483 is a Cyrillic mark, and not a letter.
test "a digit, a mark or a letter of a third alphabet doesn't mix a word" {
  expect not has_no_rule("{each("ka", "ка")}{each("7", "\u{301}", "\u{483}", "’", "α", "李")}")
}

test "a mixed word's ending is no evidence of gender" {
  name = "Саша П\u{65}тров-Шмидт"
  expect shown(decline(russian, Person { name: "Саша Петров-Шмидт" }, :dative))
    == "Саше Петрову-Шмидту"
  part_forms: List<PartForm> = [
    PartForm { part: "П\u{65}тров", case: :dative, form: "П\u{65}трову" },
  ]
  expect shown(decline(russian, Person { name, part_forms }, :dative)) == "unknown_gender"
}
