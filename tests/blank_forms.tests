// Supplies forms that have no word in them, as an empty database column does.

import declension { Case, Declined, PartForm, Person, decline }
import unicode

import ./helpers { assemble, assigned_chars, polish }

// Returns the answer's text, or the error's.
fn outcome(person: Person, case: Case) -> Text {
  answer = decline(polish, person, case) catch mistake { return "refused: {mistake}" }
  answer.text()
}

fn with_whole(form: Str) -> Person {
  Person { name: "Jan Nowak", forms: Map.of_pairs([(:genitive, form)]) }
}

fn with_part(part: Str, form: Str) -> Person {
  Person { name: "Jan Nowak", part_forms: [PartForm { part, case: :genitive, form }] }
}

test "a blank form of the whole name is refused" {
  expect outcome(with_whole(each("", "  ")), :genitive)
    == "refused: the genitive that was supplied for the whole name is blank"
}

test "a blank form of a part is refused" {
  expect outcome(with_part("Nowak", each("", " - ", "\u{3164}’\u{3164}")), :genitive)
    == "refused: the form that was supplied for \"Nowak\" in this case is blank"
}

test "a blank form for another case is left alone" {
  expect outcome(each(with_whole(""), with_part("Nowak", "")), :dative) == "Janowi Nowakowi"
}

test "a form of the whole name wins over a blank form of a part" {
  person = Person { ..with_part("Nowak", ""), forms: with_whole("Janka").forms }
  expect decline(polish, person, :genitive)
    is :declined(Declined { text: "Janka", confidence: :certain, .. })
}

// An apostrophe can be a letter to Unicode, but is never a word.
fn is_readable(c: Char) -> Bool {
  (unicode.is_letter(c) or c.is_digit()) and c != 'ʼ' and not unicode.is_default_ignorable(c)
}

test "a form of any one character is used if it can be read, and otherwise refused" {
  for c in assigned_chars() {
    whole = outcome(with_whole("{c}"), :genitive)
    part = outcome(with_part("Jan Nowak", "{c}"), :genitive)
    if is_readable(c) {
      expect (whole, part) == ("{c}", "{c}")
    } else {
      expect (Int(c), whole.ends_with("is blank"), part.ends_with("is blank"))
        == (Int(c), true, true)
    }
  }
}

const fillers: List<Text> = [" ", "\t", "\u{a0}", "-", ".", "’", "\u{200b}", "\u{301}", "\u{3164}"]

test "no run of spaces and marks replaces any part, beside any other supplied form" (
  picks: List<u8>,
  others: List<Case>,
) {
  form = assemble(fillers, picks)
  usable = others.map(case => PartForm { part: "Jan", case, form: "Janka" })
  for part in ["van", "Nowak", "Nowak-Górski", "A"] {
    blank: List<PartForm> = [PartForm { part, case: :genitive, form }]
    for part_forms in [usable + blank, blank + usable] {
      expect outcome(Person { name: "Jan A. van Nowak-Górski", part_forms }, :genitive)
        == "refused: the form that was supplied for \"{part}\" in this case is blank"
    }
  }
}
