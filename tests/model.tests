// Compares the package with a plain model, on every short name that a few words can make. The model
// has no patterns. It looks each word up in a table that was written by hand.

import declension { Gender, Person, Role, Rules, decline }

const rule_text = """
  cases dative
  order given
  order family
  order given family
  order family given
  order given patronymic
  order given patronymic family

  [given family]
  if male        -(н|т|ч|в) : -у
  if female      -(н|т|ч|в) : fixed
  if either      -а         : -е

  [given]
  male           Иван
  female         Анна
  either         Саша
  usually male   -(н|т|ч|в)
  usually female -а

  [patronymic]
  male           -(ович)    : -у

  [family]
  male           -ов
  female         -(ов)а     : -ой
  either         -ович
  either         -ко        : fixed
  """

// How well a word fits a role, what it says of gender there, and its forms. "" is no form.
data Facts { fit: Int, says: Gender?, is_sure: Bool, his: Text, hers: Text }

fn sure(fit: Int, says: Gender?, his: Str, hers: Str) -> Facts {
  Facts { fit, says, is_sure: true, his, hers }
}

fn weak(says: Gender?, his: Str, hers: Str) -> Facts {
  Facts { fit: 1, says, is_sure: false, his, hers }
}

const vocabulary: List<Text> = [
  "Иван", "Анна", "Саша", "Шмидт", "Лиса", "Котов", "Котова", "Львович", "Бойко",
]

fn facts(word: Str, role: Role) -> Facts {
  match (word, role) {
    ("Иван", :given) => sure(3, :male, "Ивану", "Иван")
    ("Иван", :family) => weak(none, "Ивану", "Иван")
    ("Анна", :given) => sure(3, :female, "Анне", "Анне")
    ("Анна", :family) => weak(none, "Анне", "Анне")
    ("Саша", :given) => sure(3, none, "Саше", "Саше")
    ("Саша", :family) => weak(none, "Саше", "Саше")
    ("Шмидт", :given) => weak(:male, "Шмидту", "Шмидт")
    ("Шмидт", :family) => weak(none, "Шмидту", "Шмидт")
    ("Лиса", :given) => weak(:female, "Лисе", "Лисе")
    ("Лиса", :family) => weak(none, "Лисе", "Лисе")
    ("Котов", :given) => weak(:male, "Котову", "Котов")
    ("Котов", :family) => sure(2, :male, "Котову", "Котов")
    ("Котова", :given) => weak(:female, "Котове", "Котове")
    ("Котова", :family) => sure(2, :female, "Котове", "Котовой")
    ("Львович", :given) => weak(:male, "Львовичу", "Львович")
    ("Львович", :patronymic) => sure(2, :male, "Львовичу", "")
    ("Львович", :family) => sure(2, none, "Львовичу", "Львович")
    ("Бойко", :family) => sure(2, none, "Бойко", "Бойко")
    else => Facts { fit: 0, says: none, is_sure: false, his: "", hers: "" }
  }
}

const orders: List<List<Role>> = [
  [:given],
  [:family],
  [:given, :family],
  [:family, :given],
  [:given, :patronymic],
  [:given, :patronymic, :family],
]

// The facts of each word of each part.
fn cast(name: Str, order: [Role]) -> List<List<Facts>> {
  var parts = List<List<Facts>>()
  for at, part in name.split_text(" ") {
    parts.push(part.split_text("-").map(word => facts(word, order[at])))
  }

  parts
}

fn fit(parts: [List<Facts>]) -> Int { parts.sum(part => part.map(word => word.fit).max() else 0) }

fn genders_said(parts: [List<Facts>], is_sure: Bool) -> List<Gender> {
  Gender.all.filter(
    gender => parts.any(part => part.any(word => word.says == gender and word.is_sure == is_sure))
  )
}

fn genders_open(parts: [List<Facts>], stated: Gender?) -> List<Gender> {
  if stated is some(gender) { return [gender] }
  for is_sure in [true, false] {
    if not genders_said(parts, is_sure).is_empty() { return genders_said(parts, is_sure) }
  }

  [:male, :female]
}

fn form(parts: [List<Facts>], gender: Gender) -> Text? {
  forms = parts.map(part => part.map(word => if gender == :male { word.his } else { word.hers }))
  if forms.any(part => part.has("")) { none } else { forms.map(part => part.join("-")).join(" ") }
}

// Returns none if the name should be flagged.
fn model(name: Str, stated: Gender?) -> Text? {
  casts = orders.filter(order => order.size == name.count(" ") + 1).map(order => cast(name, order))
  best = casts.filter(parts => casts.all(other => fit(other) <= fit(parts)))
  peaceful = best.filter(parts => {
    Gender.all.count(gender => stated == gender or genders_said(parts, true).has(gender)) < 2
  })

  kept = if peaceful.is_empty() { best } else { peaceful }
  forms = kept.flat_map(parts => genders_open(parts, stated).map(gender => form(parts, gender)))
  first = try forms.first()
  if forms.all(other => other == first) { first } else { none }
}

fn with_another_word(names: [Text]) -> List<Text> {
  names.flat_map(
    name => vocabulary.map(word => "{name} {word}") + vocabulary.map(word => "{name}-{word}")
  )
}

test "every short name is declined or flagged as the model says" {
  rules = Rules.parse(rule_text)
  gender: Gender? = each(none, some(Gender.male), some(Gender.female))
  pairs = with_another_word(vocabulary)
  var flagged = 0
  names = vocabulary + pairs + with_another_word(pairs)
  for name in names {
    answer = decline(rules, Person { name, gender }, :dative)
    expected = model(name, gender)
    expect (name, answer is :declined(_), answer.text())
      == (name, expected is not none, expected else name)
    if expected is none { flagged += 1 }
  }

  expect 100 < flagged < names.size - 100
}
