const small_russian = """
  cases genitive dative
  particles фон де бонч

  [given]
  male           Иван Никита
  female         Анна
  either         Саша
  usually male   -(н|р|д|л|г) : -а -у
  if female      -(н|р|д|л|г) : fixed
  usually female -а
  if either      -а           : -ы -е
  if either      -(ш)а        : -и -е

  [patronymic]
  male           -(ич)        : -а -у
  female         -(вн)а       : -ы -е

  [family]
  male           -(ов|ин)     : -а -у
  female         -(ов|ин)а    : -ой -ой
  if male        -(к|т|ч)     : -а -у
  if female      -(к|т|ч|в|н) : fixed
  if either      -а           : -ы -е
  either         -ко          : fixed
  """

fn dative(person: Person) -> Answer { decline(Rules.parse(small_russian), person, :dative) }

fn stated(name: Str, gender: Gender, roles: List<Role> = [:given, :family]) -> Text {
  dative(Person { name, gender, roles }).text()
}

test "every part is declined under the stated gender" {
  expect stated("Саша Шмидт", :male) == "Саше Шмидту"
  expect stated("Саша Шмидт", :female) == "Саше Шмидт"
  expect stated("Анна Ивановна", :female, [:given, :patronymic]) == "Анне Ивановне"
}

test "each half of a hyphenated name follows its own rule" {
  expect stated("Иван Петров-Водкин", :male) == "Ивану Петрову-Водкину"
  expect stated("Анна Шмидт - Петрова", :female) == "Анне Шмидт - Петровой"
  expect stated("Иван Петров-Бойко", :male) == "Ивану Петрову-Бойко"
}

test "a particle never changes, and isn't a part" {
  expect stated("Людвиг фон Бисмарк", :male) == "Людвигу фон Бисмарку"
  expect stated("Иван Бонч-Бруевич", :male) == "Ивану Бонч-Бруевичу"
  expect stated("Иван Бонч", :male) == "Ивану Бончу"
}

test "initials, spaces and punctuation stay as they were" {
  expect stated("А.С.Пушкин", :male, [:given, :patronymic, :family]) == "А.С.Пушкину"
  expect stated(" ПУШКИН,\tАл. ", :male, [:family, :given]) == " ПУШКИНУ,\tАл. "
  expect stated("Ж.-П. Шмидт", :male) == "Ж.-П. Шмидту"
  expect stated("Иван Петров.", :male) == "Ивану Петрову."
}

test "a name isn't half declined when one word has no rule" {
  answer = dative(Person { name: "Иван  Smith", gender: :male, roles: [:given, :family] })
  expect answer is :flagged(Flagged { text: "Иван  Smith", reason: :no_rule, .. })
}

test "the nominative is the name as it was given" {
  person = Person { name: "John Smith", gender: :male, roles: [:given, :family] }
  answer = decline(Rules.parse(small_russian), person, :nominative)
  expect answer is :declined(Declined { text: "John Smith", .. })
}

test "a case that the rules lack, or the wrong number of roles, is the caller's mistake" {
  person = Person { name: "Иван Петров", gender: :male, roles: [:given, :family] }
  expect decline(Rules.parse(small_russian), person, :vocative) fails :unsupported_case(:vocative)
  expect stated("Иван Петров-Водкин", :male, [:given, :family, :family]) fails :wrong_role_count(2)
}

fn inferred(name: Str, roles: List<Role> = [:given, :family]) -> Answer {
  dative(Person { name, roles })
}

fn declined(text: Str, confidence: Confidence, gender: Gender?) -> Answer {
  :declined(Declined { text, confidence, gender })
}

fn reason_of(answer: Answer) -> Reason? {
  if answer is :flagged(flag) { flag.reason } else { none }
}

test "any part can settle the gender of the others" {
  expect inferred("Анна Шмидт") == declined("Анне Шмидт", :likely, :female)
  expect inferred("Никита Шмидт") == declined("Никите Шмидту", :likely, :male)
  expect inferred("Саша Шмидт-Петров") == declined("Саше Шмидту-Петрову", :likely, :male)
  expect inferred("Саша Ивановна Шмидт", Role.all)
    == declined("Саше Ивановне Шмидт", :likely, :female)
}

test "a form that rests on a tendency, or goes against one, is only a guess" {
  expect inferred("Эльвира Шмидт") == declined("Эльвире Шмидт", :guessed, :female)
  expect inferred("Мустафа Петров") == declined("Мустафе Петрову", :guessed, :male)
  expect inferred("Эльвира Бойко") == declined("Эльвире Бойко", :likely, :female)
}

test "a conflict is flagged, with the form for each gender" {
  roles: List<Role> = [:given, :family]
  expect inferred("Иван Петрова") == :flagged(Flagged {
    text: "Иван Петрова",
    reason: :conflicting_gender,
    candidates: [
      Candidate { text: "Ивану Петрове", gender: :male, roles },
      Candidate { text: "Иван Петровой", gender: :female, roles },
    ],
  })
}

test "one dissenting word is a conflict, and so are two tendencies" {
  expect reason_of(inferred("Иван Иванович Петрова", Role.all)) == :conflicting_gender
  expect reason_of(inferred("Анна Петрова-Водкин")) == :conflicting_gender
  expect reason_of(inferred("Эльвира-Ингрид Шмидт")) == :conflicting_gender
}

test "a conflict or a lack of evidence is harmless when the forms are the same" {
  expect inferred("Анна-Никита Бойко") == declined("Анне-Никите Бойко", :likely, none)
  expect inferred("Саша Бойко") == declined("Саше Бойко", :likely, none)
}

test "no gender is assumed when nothing points to one" {
  expect reason_of(inferred(each("Саша Шмидт", "А. Шмидт"))) == :unknown_gender
  expect reason_of(inferred("John Smith")) == :no_rule
}

test "a stated gender overrides all of the evidence" {
  expect stated("Анна Дарвин", :female) == "Анне Дарвин"
  expect stated("Иван Петров", :female) == "Иван Петров"
  person = Person { name: "Анна Петрова", gender: :male, roles: [:given, :family] }
  expect dative(person) == declined("Анне Петрове", :likely, :male)
}
