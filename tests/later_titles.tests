// A listed title that isn't at the start of a name, where it may be a surname.

import declension { Candidate, Flagged, PartForm, Person, decline }

import ./helpers { paradigm, polish, russian }

fn in_polish(name: Str) -> Text { paradigm(polish, name, [:dative]) }
fn in_russian(name: Str) -> Text { paradigm(russian, name, [:dative]) }

test "a later title is flagged, with the form that it would have as a name" {
  expect decline(polish, Person { name: "Jan Ksiądz" }, :dative) == :flagged(Flagged {
    text: "Jan Ksiądz",
    reason: :unclear_roles,
    candidates: [Candidate { text: "Janowi Ksiądzowi", gender: :male, roles: [:given, :family] }],
  })

  expect in_polish(each("Pan i Pani Nowak", "van Pan", "Jan Nowak prof.", "pan JAN DR"))
    == "unclear_roles"
  expect in_russian("Иванова г-жа") == "unclear_roles"
  expect paradigm(polish, "Jan Ksiądz", [:dative], :male) == "unclear_roles"
}

test "stated roles make it a name, which shows no title's gender" {
  person = Person { name: "Jan Ksiądz", roles: [:given, :family] }
  expect decline(polish, person, :dative).text() == "Janowi Ksiądzowi"
  expect decline(polish, Person { ..person, name: "Anna Ksiądz" }, :dative).text() == "Annie Ksiądz"
}

test "it isn't flagged if it needs no rule" {
  supplied = PartForm { part: "Ksiądz", case: :dative, form: "Księdzu" }
  expect decline(polish, Person { name: "Jan Ksiądz", part_forms: [supplied] }, :dative).text()
    == "Janowi Księdzu"
  expect decline(polish, Person { name: "Anna Pan", fixed_parts: ["Pan"] }, :dative).text()
    == "Annie Pan"

  expect paradigm(polish, "Jan Ksiądz", [:nominative]) == "Jan Ksiądz"
  expect in_polish("Jan dr. Nowak") == "Janowi dr. Nowakowi"
  expect in_polish("Kowalski DR") == "Kowalskiemu DR"
  expect in_russian("Иванова Г-Н") == "Ивановой Г-Н"
}

test "a form for another case doesn't settle it" {
  supplied = PartForm { part: "Ksiądz", case: :genitive, form: "Księdza" }
  expect decline(polish, Person { name: "Jan Ksiądz", part_forms: [supplied] }, :dative)
    is :flagged(_)
}

test "half of a hyphenated surname isn't a later title" {
  expect in_polish("Jan Nowak-Ksiądz") == "Janowi Nowakowi-Ksiądzowi"
}

test "only a conflict with a leading title is reported before it" {
  expect in_polish("Pan i Pani Kowalska") == "conflicting_gender"
  expect in_polish("Pan i Pani Anna Nowak") == "unclear_roles"
  expect in_russian(each("Саша Доктор", "Анна Господин", "Smith доктор")) == "unclear_roles"
}

// This is the limit that README.md gives, and the one exception to rule 7 in NOTES.md.
test "a fixed surname that comes first is still taken for a title, until roles are stated" {
  first = Person { name: "Ksiądz Nowak Oliwia", fixed_parts: ["Ksiądz"] }
  expect decline(polish, first, :dative).text() == "Ksiądz Nowakowi Oliwii"
  expect decline(polish, Person { ..first, roles: [:family, :family, :given] }, :dative).text()
    == "Ksiądz Nowak Oliwii"
  expect decline(polish, Person { ..first, name: "Oliwia Ksiądz Nowak" }, :dative).text()
    == "Oliwii Ksiądz Nowak"
}
