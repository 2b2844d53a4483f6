// Initials that have no dots, and numerals.

import declension { Answer, Candidate, Declined, Flagged, Gender, PartForm, Person, Rules, decline }
import unicode

import ../samples
import ./helpers { polish, russian, shown, with_another, words_of }

fn genitive(name: Str) -> Text { shown(decline(polish, Person { name }, :genitive)) }
fn dative(name: Str) -> Text { shown(decline(russian, Person { name }, :dative)) }

test "two capitals are an initial" {
  expect dative("АС Пушкин") == "АС Пушкину"
  expect dative("Иванова АА") == "Ивановой АА"
  expect genitive("JK Kowalski") == "JK Kowalskiego"
  expect genitive("JK Nowak") == "unknown_gender"
}

test "a numeral is an initial, even in a name that's all capitals" {
  expect genitive("Jan III Sobieski") == "Jana III Sobieskiego"
  expect genitive("Jan Paweł II") == "Jana Pawła II"
  expect genitive("JAN III SOBIESKI") == "JANA III SOBIESKIEGO"
  expect dative("Николай II") == "Николаю II"
}

test "other words in capitals are still declined" {
  expect genitive("Jan KOT") == "Jana KOTA"
  expect genitive("JRR Kowalski") == "JRRA Kowalskiego"
  expect dative("ВИКТОР АН") == "ВИКТОРУ АНУ"
  expect dative("ИЯ Петрова") == "ИИ Петровой"
}

test "a surname of two capitals is taken for initials, unless it's supplied or listed" {
  name = "Виктор АН"
  expect dative(name) == "Виктору АН"

  supplied = Person { name, part_forms: [PartForm { part: "АН", case: :dative, form: "АНУ" }] }
  expect shown(decline(russian, supplied, :dative)) == "Виктору АНУ"

  listing = Rules.parse(samples.russian + "either Ан")
  expect shown(decline(listing, Person { name }, :dative)) == "Виктору АНУ"
}

// These rules give an ending to every word that isn't an initial.
const greedy_text = """
  cases dative
  order given family
  order given given family
  [given family]
  if either - : -u
  """

const greedy = Rules.parse(greedy_text)

fn is_kept(word: Str, surname: Str, rules: Rules = greedy) -> Bool {
  answer = decline(rules, Person { name: "{word} {surname}" }, :dative)
  if answer is :declined(form) { return form.text.starts_with("{word} ") }

  // A name that mixes alphabets has no ending to get.
  scripts = word.chars.map(unicode.script)
  expect scripts.has(:latin) and scripts.has(:cyrillic)
  expect answer is :flagged(Flagged { reason: :no_rule, .. })
  false
}

test "a word is kept just if it's a numeral, or two capitals beside a lower-case letter" {
  capitals: List<Text> = ["I", "V", "X", "J", "Ż", "İ", "Í", "А", "Х", "І", "Σ"]
  letters = capitals + ["i", "x", "а", "7", "李"]
  surname = each("Kot", "KOT", "McKOT", "van KOT", "李李")
  has_lower_case = surname is not "KOT" | "李李"

  pairs = with_another(letters, letters)
  for spelling in (pairs + with_another(pairs, letters)).map(words_of) {
    is_numeral = spelling.all(letter => letter is "I" | "V" | "X")
    is_pair = spelling.size == 2 and spelling.all(letter => capitals.has(letter))
    expected = is_numeral or (is_pair and has_lower_case)

    // Neither the encoding nor an invisible character makes a difference.
    for word in [spelling.join(""), unicode.nfd(spelling.join("")), spelling.join("\u{200b}")] {
      expect (word, is_kept(word, surname)) == (word, expected)
    }
  }
}

test "a numeral may be of any length, and a stress mark isn't a letter" {
  expect is_kept(each("XVIII", "XXXVIII", "VVVV", "А\u{301}С"), "Kot")
  expect not is_kept(each("XLII", "XVIIIe", "O'K", "I'I"), "Kot")
}

test "any rule that lists the word whole, in any role, makes it a name" {
  word = each("Li", "Xi", "Vii")
  role = each("given", "patronymic", "family")
  rule = each("male {word}", "usually female {word}", "if either {word} : {word}u")
  rules = Rules.parse("{greedy_text}\n[{role}]\n{rule}")
  expect not is_kept(unicode.upper(word), "Kot", rules)
  expect is_kept("{unicode.upper(word)}.", "Kot", rules)
}

test "a rule for an ending doesn't make it a name" {
  expect is_kept("LI", "Kot", Rules.parse("{greedy_text}\nmale -li -i"))
}

test "a particle in capitals takes no place in the order, but is an initial at the end" {
  expect shown(
    decline(russian, Person { name: "Иван ДЕ Бройль", roles: [:given, :family] }, :dative)
  ) == "Ивану ДЕ Бройлю"
  expect dative("Иван ДЕ") == "Ивану ДЕ"
}

fn respelled(answer: Answer, from: Str, to: Str) -> Answer {
  match answer {
    :declined(form) => :declined(Declined { ..form, text: form.text.replace(from, to) })
    :flagged(flag) => :flagged(Flagged {
      ..flag,
      text: flag.text.replace(from, to),
      candidates: flag.candidates.map(it => Candidate { ..it, text: it.text.replace(from, to) }),
    })
  }
}

test "such a word gets the same whole answer as one letter would, wherever it stands" {
  (rules, others, initials) = each(
    (russian, ["Иван", "Анна", "Саша", "Петрова", "Шмидт", "Ильич"], ["АС", "АА", "ИЧ", "XIV"]),
    (polish, ["Jan", "Anna", "Oliwia", "Kowalski", "Nowak", "Marek"], ["JK", "KA", "EK", "III"]),
  )

  gender: Gender? = each(none, some(Gender.male), some(Gender.female))
  for a in others {
    for b in others {
      for name in [
        "Q {a}",
        "{a} Q",
        "Q {a} {b}",
        "{a} Q {b}",
        "{a} {b} Q",
        "{a} Q-{b}",
        "{a}-Q {b}",
      ] {
        single = decline(rules, Person { name, gender }, :dative)
        for initial in initials {
          expect decline(rules, Person { name: name.replace("Q", initial), gender }, :dative)
            == respelled(single, "Q", initial)
        }
      }
    }
  }
}
