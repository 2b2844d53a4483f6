// Supplies forms that have no word in them, as an empty database column does.

import declension { Case, Declined, PartForm, Person, Rules, decline }

import ../samples

const polish = Rules.parse(samples.polish)

// Returns the answer's text, or the error's.
fn outcome(person: Person, case: Case) -> Text {
  answer = decline(polish, person, case) catch mistake { return "refused: {mistake}" }
  answer.text()
}

fn with_whole(form: Str) -> Person {
  Person { name: "Jan Nowak", forms: Map.of_pairs([(:genitive, form)]) }
}

fn with_part(part: Str, form: Str) -> Person {
  Person { name: "Jan Nowak", part_forms: [PartForm { part, case: :genitive, form }] }
}

test "a blank form of the whole name is refused" {
  expect outcome(with_whole(each("", "  ")), :genitive)
    == "refused: the genitive that was supplied for the whole name is blank"
}

test "a blank form of a part is refused" {
  expect outcome(with_part("Nowak", each("", " - ")), :genitive)
    == "refused: the form that was supplied for \"Nowak\" in this case is blank"
}

test "a blank form for another case is left alone" {
  expect outcome(each(with_whole(""), with_part("Nowak", "")), :dative) == "Janowi Nowakowi"
}

test "a form of the whole name wins over a blank form of a part" {
  person = Person { ..with_part("Nowak", ""), forms: with_whole("Janka").forms }
  expect decline(polish, person, :genitive)
    is :declined(Declined { text: "Janka", confidence: :certain, .. })
}
