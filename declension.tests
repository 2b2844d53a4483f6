const small_russian = """
  cases genitive dative
  particles фон де бонч

  [given]
  male   -(н|р|д|л|г) : -а -у
  either -а           : -ы -е
  either -(ш)а        : -и -е

  [patronymic]
  male   -(ич)        : -а -у
  female -(вн)а       : -ы -е

  [family]
  male   -(ов|ин)     : -а -у
  female -(ов|ин)а    : -ой -ой
  male   -(к|т|ч)     : -а -у
  female -(к|т|ч)     : fixed
  either -ко          : fixed
  """

fn dative(person: Person) -> Answer { decline(Rules.parse(small_russian), person, :dative) }

fn stated(name: Str, gender: Gender, roles: List<Role> = [:given, :family]) -> Text {
  dative(Person { name, gender, roles }).text()
}

test "every part is declined under the stated gender" {
  expect stated("Саша Шмидт", :male) == "Саше Шмидту"
  expect stated("Саша Шмидт", :female) == "Саше Шмидт"
  expect stated("Анна Ивановна", :female, [:given, :patronymic]) == "Анне Ивановне"
}

test "each half of a hyphenated name follows its own rule" {
  expect stated("Иван Петров-Водкин", :male) == "Ивану Петрову-Водкину"
  expect stated("Анна Шмидт - Петрова", :female) == "Анне Шмидт - Петровой"
  expect stated("Иван Петров-Бойко", :male) == "Ивану Петрову-Бойко"
}

test "a particle never changes, and isn't a part" {
  expect stated("Людвиг фон Бисмарк", :male) == "Людвигу фон Бисмарку"
  expect stated("Иван Бонч-Бруевич", :male) == "Ивану Бонч-Бруевичу"
  expect stated("Иван Бонч", :male) == "Ивану Бончу"
}

test "initials, spaces and punctuation stay as they were" {
  expect stated("А.С.Пушкин", :male, [:given, :patronymic, :family]) == "А.С.Пушкину"
  expect stated(" ПУШКИН,\tАл. ", :male, [:family, :given]) == " ПУШКИНУ,\tАл. "
  expect stated("Ж.-П. Шмидт", :male) == "Ж.-П. Шмидту"
  expect stated("Иван Петров.", :male) == "Ивану Петрову."
}

test "a name isn't half declined when one word has no rule" {
  answer = dative(Person { name: "Иван  Smith", gender: :male, roles: [:given, :family] })
  expect answer is :flagged(Flagged { text: "Иван  Smith", reason: :no_rule, .. })
}

test "the nominative is the name as it was given" {
  person = Person { name: "John Smith", gender: :male, roles: [:given, :family] }
  answer = decline(Rules.parse(small_russian), person, :nominative)
  expect answer is :declined(Declined { text: "John Smith", .. })
}

test "a case that the rules lack, or the wrong number of roles, is the caller's mistake" {
  person = Person { name: "Иван Петров", gender: :male, roles: [:given, :family] }
  expect decline(Rules.parse(small_russian), person, :vocative) fails :unsupported_case(:vocative)
  expect stated("Иван Петров-Водкин", :male, [:given, :family, :family]) fails :wrong_role_count(2)
}
