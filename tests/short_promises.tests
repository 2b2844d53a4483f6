// What the short form must never do, tried with the sample rules by comparing it with the full one.

import declension {
  Answer, Case, Error, Gender, InvalidPart, Person, Role, Rules, decline, decline_short,
}

import ../samples
import ./helpers { assemble, names_from, polish, punctuation, russian, with_another }

const russian_words: List<Text> = [
  "Анна", "ИВАН", "Петрова", "Петрович", "Шмидт", "Злата", "Лев", "Жан-Поль", "О.", "фон", "доктор",
  "John",
]

const polish_words: List<Text> = [
  "Anna", "Marek", "Iga", "Wróbel", "Kowalska", "Izaak", "Leon", "Sowa-Górska", "A.", "III", "van",
  "Ksiądz",
]

fn as_initials(part: Str) -> Text {
  part.split('-').map(word => "{word.char_list()[0]}.").join("-")
}

test "only given names and patronymics differ from the full form, and flags and confidence carry over" {
  (rules, words, title) = each((russian, russian_words, "г-н "), (polish, polish_words, "pani "))
  start = each("", title)
  case = each(Case.nominative, Case.instrumental)
  var shortened = 0
  for name in names_from(words, words) {
    person = Person { name: start + name }
    match (decline(rules, person, case), decline_short(rules, person, case)) {
      (:flagged(full), short) => {
        expect short is :flagged(flag) and (flag.text, flag.reason) == (person.name, full.reason)
      }
      (:declined(_), :flagged(flag)) => {
        expect flag.text == person.name and flag.reason is :unclear_roles | :no_order
      }
      (:declined(full), :declined(short)) if short.text == full.text => expect short == full
      (:declined(full), :declined(short)) => {
        expect short.confidence
          == if full.confidence is :certain { :likely } else { full.confidence }
        compare_parts(person.name, full.text, short.text, short.roles)
        shortened += 1
      }
    }
  }

  expect shortened > 100
}

fn compare_parts(name: Str, full: Str, short: Str, roles: List<Role>?) {
  (given, long, brief) = (name.split(' ').list(), full.split(' ').list(), short.split(' ').list())
  expect brief.size == given.size

  // Roles belong to the last parts, so they're counted from the end.
  var left: List<Role> = roles else []
  for at, part in reverse given {
    is_particle = part is "фон" | "van" and at < given.size - 1
    role = if is_particle { none } else { left.pop() }
    if part is "О." | "A." | "III" or role == :family or (roles is not none and role is none) {
      expect (name, brief[at]) == (name, long[at])
    } else if role is not none {
      expect (name, brief[at][..]) == (name, as_initials(part))
    } else {
      expect brief[at] == long[at] or brief[at] == as_initials(part)
    }
  }
}

test "with stated roles, a name is flagged just if its full form is" {
  roles: List<Role> = [each(Role.all), each(Role.all)]
  case = each(Case.nominative, Case.dative)
  words = russian_words.filter(word => word != "фон")
  for name in with_another(words, words) {
    person = Person { name: "г-жа {name}", roles }
    expect (name, decline_short(russian, person, case) is :flagged(_))
      == (name, decline(russian, person, case) is :flagged(_))
  }
}

test "cautious rules only ever turn a short form into a flag" {
  plain = Rules.parse(samples.polish.replace("\ncautious", ""))
  case = each(Case.nominative, Case.genitive)
  for name in names_from(polish_words, polish_words) {
    if decline_short(polish, Person { name }, case) is :declined(short) {
      expect decline_short(plain, Person { name }, case) is :declined(same)
        and same.text == short.text
    }
  }
}

const scraps: List<Text> = [
  "Лев",
  "ПЕТРОВА",
  "И\u{306}осеф",
  "фон",
  "г-н",
  "Anna",
  "Kowalska",
  "dr",
  "İ",
  "a",
  " ",
  " ",
  " ",
  " ",
  "-",
  ".",
  ",",
  "’",
  "\u{301}",
  "\u{ad}",
  "\u{d4e}",
  "\u{3164}",
]

type Picks = List<u8> where it.size <= 8

const marks = " -,"

fn texts(answer: Answer) -> List<Text> {
  match answer {
    :declined(short) => [short.text]
    :flagged(flag) => [flag.text] + flag.candidates.map(candidate => candidate.text)
  }
}

test "every short form and candidate keeps the name's spaces and marks, and doubles no dot" (
  picks: Picks,
  gender: Gender?,
  stated: List<Role>?,
  is_fixed: Bool,
) {
  rest = assemble(scraps, picks)
  roles = stated.map(all => copy all.first_items(3))
  fixed_parts: List<Text> = if is_fixed { ["Лев"] } else { [] }
  for name in [rest, "Петров {rest}", "{rest} Kowalska"] {
    for rules in [russian, polish] {
      for case in [Case.nominative, Case.dative] {
        answer = decline_short(
          rules,
          Person { name, gender, roles, fixed_parts },
          case,
        ) catch mistake {
          expect mistake is InvalidPart(:not_in_name(_)) | Error(:wrong_role_count(_))
          continue
        }

        for text in texts(answer) {
          expect punctuation(text, marks) == punctuation(name, marks)
          expect text.count(".") >= name.count(".") and text.count("..") == name.count("..")
        }
      }
    }
  }
}
