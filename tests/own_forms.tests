// Tries every pair of supplied parts, of one or two words, on every short name that they can
// overlap in. The case is the nominative, so the words that nobody supplied stay as they are.

import declension { InvalidPart, PartForm, Person, Rules, decline }

import ./helpers { with_another, words_of }

const vocabulary: List<Text> = ["Ян", "Ко", "А"]

// `form` is none for a part that's fixed.
data Wish { words: List<Text>, form: Text? }

// The words are joined by each of these in turn.
const gaps: List<Text> = ["", "-", ", ", " "]

fn written(words: [Text]) -> Text {
  var text = ""
  for at, word in words { text.add(gaps[at] + word) }
  text
}

fn model(words: [Text], wishes: [Wish]) -> Text {
  var asked = List.filled(words.size, List<Text>()), before = copy gaps
  for wish in wishes {
    var is_found = false
    for from in 0..words.size {
      if words[from..].first_items(wish.words.size) != wish.words { continue }
      is_found = true
      for at in from..from + wish.words.size {
        is_swallowed = wish.form is not none and at > from
        asked[at].push_unique(if is_swallowed { "" } else { wish.form else words[at] })
        if is_swallowed { before[at] = "" }
      }
    }

    if not is_found { return "not in the name" }
    if wish.form == "" { return "blank" }
    if asked.any(forms => forms.size > 1) { return "overlapping" }
  }

  var text = ""
  for at, word in words { text.add(before[at] + (asked[at].first() else word)) }
  text
}

fn outcome(words: [Text], wishes: [Wish]) -> Text {
  person = Person {
    name: written(words),
    part_forms: wishes.filter_map(wish => PartForm {
      part: wish.words.join(" "),
      case: :nominative,
      form: try wish.form,
    }),
    fixed_parts: wishes.filter(wish => wish.form is none).map(wish => wish.words.join(" ")),
  }

  answer = decline(Rules.parse(""), person, :nominative) catch InvalidPart(mistake) {
    return match mistake {
      :not_in_name(_) => "not in the name"
      :overlapping(_) => "overlapping"
      :blank_form(_) => "blank"
    }
  }

  answer.text()
}

test "supplied parts replace just their own words, and are only refused if missing, blank or at odds" {
  pairs = with_another(vocabulary, vocabulary)
  triples = with_another(pairs, vocabulary)
  parts = (vocabulary + pairs).map(words_of)
  names = parts + (triples + with_another(triples, vocabulary)).map(words_of)
  first_form: Text? = each(some("X"), none)
  second_form: Text? = each(some("X"), some("Y"), some("Ян"), some(""), none)

  var accepted = 0
  for words in names {
    for first in parts {
      for second in parts {
        // The package looks at forms before fixed parts, and reports the first mistake.
        wishes = [
          Wish { words: first, form: first_form },
          Wish { words: second, form: second_form },
        ].sorted_by(wish => wish.form is none)
        expected = model(words, wishes)
        expect (words, wishes, outcome(words, wishes)) == (words, wishes, expected)
        if expected is not "not in the name" | "overlapping" | "blank" { accepted += 1 }
      }
    }
  }

  expect if second_form == "" { accepted == 0 } else { accepted > 500 }
}

test "a part is matched whatever its capitals and stress marks, and its form is used as written" {
  part = each("петро\u{301}в", "ПЕТРОВ", " Петров ")
  person = Person {
    name: "ИВАН Пе\u{301}тров",
    part_forms: [PartForm { part, case: :nominative, form: "пЕтрoff" }],
  }

  expect decline(Rules.parse(""), person, :nominative).text() == "ИВАН пЕтрoff"
}

test "a part that isn't in the name is refused, even if its form is for another case" {
  person = Person { name: "Ян", part_forms: [PartForm { part: "Ко", case: :dative, form: "X" }] }
  expect decline(Rules.parse(""), person, :nominative) fails :not_in_name("Ко")
}
