import ./tests/helpers { assemble, punctuation }

const small_russian = """
  cases genitive dative
  order given
  order family
  order given family
  order family given
  order given patronymic
  order given patronymic family
  order family given patronymic
  particles фон де бонч

  [given]
  male           Иван Никита
  female         Анна
  either         Саша
  usually male   -(н|р|д|л|г) : -а -у
  if female      -(н|р|д|л|г) : fixed
  usually female -а
  if either      -а           : -ы -е
  if either      -(ш)а        : -и -е

  [patronymic]
  male           -(ич)        : -а -у
  female         -(вн)а       : -ы -е

  [family]
  male           -(ов|ин)     : -а -у
  female         -(ов|ин)а    : -ой -ой
  if male        -(к|т|ч)     : -а -у
  if female      -(к|т|ч|в|н) : fixed
  if either      -а           : -ы -е
  either         -ович
  either         -ко          : fixed
  """

fn dative(person: Person) -> Answer { decline(Rules.parse(small_russian), person, :dative) }

fn stated(name: Str, gender: Gender, roles: List<Role> = [:given, :family]) -> Text {
  dative(Person { name, gender, roles }).text()
}

test "every part is declined under the stated gender" {
  expect stated("Саша Шмидт", :male) == "Саше Шмидту"
  expect stated("Саша Шмидт", :female) == "Саше Шмидт"
  expect stated("Анна Ивановна", :female, [:given, :patronymic]) == "Анне Ивановне"
}

test "each half of a hyphenated name follows its own rule" {
  expect stated("Иван Петров-Водкин", :male) == "Ивану Петрову-Водкину"
  expect stated("Анна Шмидт - Петрова", :female) == "Анне Шмидт - Петровой"
  expect stated("Иван Петров-Бойко", :male) == "Ивану Петрову-Бойко"
}

test "a particle never changes, and isn't a part" {
  expect stated("Людвиг фон Бисмарк", :male) == "Людвигу фон Бисмарку"
  expect stated("Иван Бонч-Бруевич", :male) == "Ивану Бонч-Бруевичу"
  expect stated("Иван Бонч", :male) == "Ивану Бончу"
}

test "initials, spaces and punctuation stay as they were" {
  expect stated("А.С.Пушкин", :male, [:given, :patronymic, :family]) == "А.С.Пушкину"
  expect stated(" ПУШКИН,\tАл. ", :male, [:family, :given]) == " ПУШКИНУ,\tАл. "
  expect stated("Ж.-П. Шмидт", :male) == "Ж.-П. Шмидту"
  expect stated("Иван Петров.", :male) == "Ивану Петрову."
}

test "a name isn't half declined when one word has no rule" {
  answer = dative(Person { name: "Иван  Smith", gender: :male, roles: [:given, :family] })
  expect answer is :flagged(Flagged { text: "Иван  Smith", reason: :no_rule, .. })
}

test "the nominative is the name as it was given" {
  person = Person { name: "John Smith", gender: :male, roles: [:given, :family] }
  answer = decline(Rules.parse(small_russian), person, :nominative)
  expect answer is :declined(Declined { text: "John Smith", .. })
}

test "a case that the rules lack, or the wrong number of roles, is the caller's mistake" {
  person = Person { name: "Иван Петров", gender: :male, roles: [:given, :family] }
  expect decline(Rules.parse(small_russian), person, :vocative) fails :unsupported_case(:vocative)
  expect stated("Иван Петров-Водкин", :male, [:given, :family, :family]) fails :wrong_role_count(2)
}

fn inferred(name: Str, roles: List<Role> = [:given, :family]) -> Answer {
  dative(Person { name, roles })
}

fn declined(
  text: Str,
  confidence: Confidence,
  gender: Gender?,
  roles: List<Role>? = [:given, :family],
) -> Answer {
  :declined(Declined { text, confidence, gender, roles })
}

fn reason_of(answer: Answer) -> Reason? {
  if answer is :flagged(flag) { flag.reason } else { none }
}

test "any part can settle the gender of the others" {
  expect inferred("Анна Шмидт") == declined("Анне Шмидт", :likely, :female)
  expect inferred("Никита Шмидт") == declined("Никите Шмидту", :likely, :male)
  expect inferred("Саша Шмидт-Петров") == declined("Саше Шмидту-Петрову", :likely, :male)
  expect inferred("Саша Ивановна Шмидт", Role.all)
    == declined("Саше Ивановне Шмидт", :likely, :female, copy Role.all)
}

test "a form that rests on a tendency, or goes against one, is only a guess" {
  expect inferred("Эльвира Шмидт") == declined("Эльвире Шмидт", :guessed, :female)
  expect inferred("Мустафа Петров") == declined("Мустафе Петрову", :guessed, :male)
  expect inferred("Эльвира Бойко") == declined("Эльвире Бойко", :likely, :female)
}

test "a conflict is flagged, with the form for each gender" {
  roles: List<Role> = [:given, :family]
  expect inferred("Иван Петрова") == :flagged(Flagged {
    text: "Иван Петрова",
    reason: :conflicting_gender,
    candidates: [
      Candidate { text: "Ивану Петрове", gender: :male, roles },
      Candidate { text: "Иван Петровой", gender: :female, roles },
    ],
  })
}

test "one dissenting word is a conflict, and so are two tendencies" {
  expect reason_of(inferred("Иван Иванович Петрова", Role.all)) == :conflicting_gender
  expect reason_of(inferred("Анна Петрова-Водкин")) == :conflicting_gender
  expect reason_of(inferred("Эльвира-Ингрид Шмидт")) == :conflicting_gender
}

test "a conflict or a lack of evidence is harmless when the forms are the same" {
  expect inferred("Анна-Никита Бойко") == declined("Анне-Никите Бойко", :likely, none)
  expect inferred("Саша Бойко") == declined("Саше Бойко", :likely, none)
}

test "no gender is assumed when nothing points to one" {
  expect reason_of(inferred(each("Саша Шмидт", "А. Шмидт"))) == :unknown_gender
  expect reason_of(inferred("John Smith")) == :no_rule
}

test "a stated gender overrides all of the evidence" {
  expect stated("Анна Дарвин", :female) == "Анне Дарвин"
  expect stated("Иван Петров", :female) == "Иван Петров"
  person = Person { name: "Анна Петрова", gender: :male, roles: [:given, :family] }
  expect dative(person) == declined("Анне Петрове", :likely, :male)
}

fn unaided(name: Str) -> Answer { dative(Person { name }) }

fn roles_of(name: Str) -> List<Role>? {
  if unaided(name) is :declined(it) { it.roles } else { none }
}

test "roles come from listed names and telling endings, in any of the rules' orders" {
  expect roles_of("Анна Шмидт") == [:given, :family]
  expect roles_of("Шмидт Анна") == [:family, :given]
  expect roles_of("Петрова Эльвира") == [:family, :given]
  expect roles_of("Эльвира Ивановна") == [:given, :patronymic]
  expect roles_of("Шмидт Эльвира Ивановна") == [:family, :given, :patronymic]
  expect roles_of("Петрова") == [:family]
}

test "an initial stands for a given name or a patronymic" {
  expect unaided("А. С. Пушкин").text() == "А. С. Пушкину"
  expect unaided("Петрова А.С.").text() == "Петровой А.С."
}

test "a conflict isn't explained away by swapping the roles" {
  expect reason_of(unaided(each("Иван Петрова", "Петрова Иван"))) == :conflicting_gender
}

test "of two orders that fit equally, one without a conflict is preferred" {
  expect unaided("Анна Петрович") == declined("Анне Петрович", :likely, :female)
  expect dative(Person { name: "Саша Петрович", gender: :female }).text() == "Саше Петрович"
}

test "unclear roles are flagged only if they change the form" {
  expect unaided("Иван Петрович") == declined("Ивану Петровичу", :likely, :male, none)
  expect reason_of(unaided("Петрова Иванова")) == :unclear_roles
}

test "stated roles override the evidence, and needn't be one of the orders" {
  expect inferred("Петрова Анна").text() == "Петрове Анне"
  expect inferred("Анна Петрова Иванова", [:given, :family, :family]).text()
    == "Анне Петровой Ивановой"
}

test "a name with too many parts, or none, is flagged" {
  expect reason_of(unaided(each("Иван Иван Иван Петров", "", " - "))) == :no_order
  expect reason_of(inferred("", [])) == :no_order
}

test "a person's form of their whole name beats a conflict, a lack of rules and a missing case" {
  case = each(Case.all)
  person = Person {
    name: each("Иван Петрова", "John Smith", ""),
    forms: Map.of_pairs([(case, "Ванюше")]),
  }

  expect decline(Rules.parse(small_russian), person, case)
    == declined("Ванюше", :certain, none, none)
}

test "a form for another case is left alone" {
  person = Person {
    name: "Иван Петров",
    forms: Map.of_pairs([(:genitive, "Вани")]),
    part_forms: [PartForm { part: "Иван", case: :genitive, form: "Вани" }],
  }

  expect dative(person).text() == "Ивану Петрову"
}

fn with_own(name: Str, forms: [(Str, Str)], fixed_parts: List<Text> = []) -> Answer {
  part_forms = forms.map(((part, form)) => PartForm { part, case: :dative, form })
  dative(Person { name, part_forms, fixed_parts })
}

test "a person's form of one word is used, and the rules decline the rest" {
  expect with_own("Иван Петров-Волк", [("волк", "Вовку")]).text() == "Ивану Петрову-Вовку"
  expect with_own("Иван Smith", [("Smith", "Smith'у")]).text() == "Ивану Smith'у"
  expect with_own("Петров, Иван", [], ["Петров"]).text() == "Петров, Ивану"
}

test "a form can stand for several words" {
  expect with_own("Иван де Голль.", [("де Голль", "Деголлю")]).text() == "Ивану Деголлю."
  expect with_own("Иван Волк-Петров", [], ["Волк-Петров"]).text() == "Ивану Волк-Петров"
}

test "a name whose every word is supplied needs no inference" {
  answer = with_own("Иван Петрова", [("Иван", "Ване")], ["Петрова"])
  expect answer == declined("Ване Петрова", :certain, none, none)
}

test "a fixed word's ending is no longer evidence, but a listed name still is" {
  expect with_own("Эльвира-Анна Дарвин", [], ["Дарвин"]).text() == "Эльвире-Анне Дарвин"
  expect with_own("Ингрид-Анна Дарвин", [], ["Дарвин"]).text() == "Ингрид-Анне Дарвин"
  expect with_own("Иван Шмидт", [("Иван", "Ване")]).text() == "Ване Шмидту"
}

test "a supplied word doesn't settle the doubt about another" {
  answer = with_own("Саша Шмидт", [("Саша", "Сане")])
  expect answer.text() == "Саша Шмидт" and reason_of(answer) == :unknown_gender
}

test "a supplied form that can't be used is refused, and never ignored" {
  expect with_own("Иван Петров", [
    (each("Петр", "", "Петров.", "-Петров"), "Петру"),
  ]) fails :not_in_name(_)
  expect with_own("Иван Петров", [], ["Петров Иван"]) fails :not_in_name(_)
  expect with_own("Иван Петров", [("Иван", "Ване"), ("ИВАН", "Ивану")]) fails :overlapping(_)
  expect with_own("Иван Петров", [("Иван Петров", "Ване")], ["Петров"]) fails :overlapping(_)
}

test "a name of any text is answered, and a flagged one is untouched" (
  name: Text,
  gender: Gender?,
) {
  answer = dative(Person { name, gender })
  if answer is :flagged(_) { expect answer.text() == name }
}

const scraps: List<Text> = [
  "Иван",
  "Петров",
  "а",
  "А",
  "ко",
  "де",
  " ",
  " ",
  "-",
  ".",
  ",",
  "\u{301}",
  "’",
]

const marks = " -.,"

test "declining never moves a space, a hyphen or a dot" (picks: List<u8>, gender: Gender?) {
  name = assemble(scraps, picks)
  expect punctuation(dative(Person { name, gender }).text(), marks) == punctuation(name, marks)
}

test "a supplied form is used, flagged or refused" (
  before: [u8; 2],
  part: [u8; 2],
  after: [u8; 2],
) {
  name = assemble(scraps, before) + assemble(scraps, part) + assemble(scraps, after)
  answer = with_own(name, [(assemble(scraps, part), "OWN")]) catch InvalidPart(_) { return }
  expect answer is :flagged(_) or answer.text().contains("OWN")
}

test "an ending doesn't replace a space or a hyphen that's in its last letter's grapheme" {
  rules = Rules.parse("cases dative\norder given\n[given]\neither -\u{d4e} : -у\neither - : fixed")
  name = each("Иван\u{d4e} ", "Иван\u{d4e}-")
  expect decline(rules, Person { name }, :dative).text() == name
}

test "a surname still shows its gender if the person supplies its regular form" {
  expect with_own("Ингрид Петрова", [("Петрова", "Петровой")]).text() == "Ингрид Петровой"
  expect reason_of(with_own("Иван Петрова", [("Петрова", "Петровой")])) == :conflicting_gender
}

test "an order that's listed twice still settles the roles" {
  twice = Rules.parse("order given family\n" + small_russian)
  expect decline(twice, Person { name: "Анна Шмидт" }, :dative)
    == declined("Анне Шмидт", :likely, :female)
}
