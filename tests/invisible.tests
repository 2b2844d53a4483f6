// Characters that are ignored inside a word, such as a soft hyphen or a zero-width space.

import declension { Rules }

import ../samples
import ./paradigms { paradigm }

const russian = Rules.parse(samples.russian)
const polish = Rules.parse(samples.polish)

test "an invisible character doesn't hide an abbreviation's dot" {
  expect paradigm(russian, "Вл\u{200b}. Иванов", [:dative]) == "Вл\u{200b}. Иванову"
  expect paradigm(russian, "Иванов Вл\u{2060}.", [:dative]) == "Иванову Вл\u{2060}."
  expect paradigm(polish, "Wł\u{ad}. Kowalski", [:genitive]) == "Wł\u{ad}. Kowalskiego"
}
