// Compares the package with a plain model, on every short name that a few words can make. The model
// has no patterns. It looks each word up in a table that was written by hand. Each name is
// compared in its full form and in its short one.

import declension {
  Answer, Candidate, Declined, Flagged, Gender, PartForm, Person, Reason, Role, Rules, decline,
  decline_short,
}

import ./helpers { names_from, with_another }

const rule_text = """
  cases dative
  particles фон

  [title]
  male           пан        : пану
  female         пани       : fixed
  if male        др         : дру
  if female      др         : fixed

  [given family]
  if male        -(н|т|ч|в) : -у
  if female      -(н|т|ч|в) : fixed
  if either      -а         : -е

  [given]
  male           Иван
  female         Анна Нова
  either         Саша
  usually male   -(н|т|ч|в)
  usually female -а

  [patronymic]
  male           -(ович)    : -у

  [family]
  male           -ов
  female         -(ов)а     : -ой
  either         -ович
  either         -ко        : fixed
  """

// How well a word fits a role, what it says of gender there, and its forms. "" is no form.
data Facts { fit: Int, says: Gender?, is_sure: Bool, his: Text, hers: Text }

fn sure(fit: Int, says: Gender?, his: Str, hers: Str) -> Facts {
  Facts { fit, says, is_sure: true, his, hers }
}

fn weak(says: Gender?, his: Str, hers: Str) -> Facts {
  Facts { fit: 1, says, is_sure: false, his, hers }
}

// The last word has a Latin o, so no rule matches it.
const vocabulary: List<Text> = [
  "Иван",
  "Анна",
  "Саша",
  "Шмидт",
  "Лиса",
  "Котов",
  "Котова",
  "Львович",
  "Бойко",
  "А.",
  "фон",
  "XV",
  "К\u{6f}това",
]

fn facts(word: Str, role: Role) -> Facts {
  match (word, role) {
    ("Иван", :given) => sure(3, :male, "Ивану", "Иван")
    ("Иван", :family) => weak(none, "Ивану", "Иван")
    ("Анна", :given) => sure(3, :female, "Анне", "Анне")
    ("Анна", :family) => weak(none, "Анне", "Анне")
    ("Нова", :given) => sure(3, :female, "Нове", "Нове")
    ("Нова", :family) => sure(2, :female, "Нове", "Новой")
    ("Саша", :given) => sure(3, none, "Саше", "Саше")
    ("Саша", :family) => weak(none, "Саше", "Саше")
    ("Шмидт", :given) => weak(:male, "Шмидту", "Шмидт")
    ("Шмидт", :family) => weak(none, "Шмидту", "Шмидт")
    ("Лиса", :given) => weak(:female, "Лисе", "Лисе")
    ("Лиса", :family) => weak(none, "Лисе", "Лисе")
    ("Котов", :given) => weak(:male, "Котову", "Котов")
    ("Котов", :family) => sure(2, :male, "Котову", "Котов")
    ("Котова", :given) => weak(:female, "Котове", "Котове")
    ("Котова", :family) => sure(2, :female, "Котове", "Котовой")
    ("Львович", :given) => weak(:male, "Львовичу", "Львович")
    ("Львович", :patronymic) => sure(2, :male, "Львовичу", "")
    ("Львович", :family) => sure(2, none, "Львовичу", "Львович")
    ("Бойко", :family) => sure(2, none, "Бойко", "Бойко")
    ("А." | "XV", :given | :patronymic) => weak(none, word, word)
    ("А." | "XV", :family) => Facts { ..weak(none, word, word), fit: 0 }
    ("фон", :given) => weak(:male, "фону", "фон")
    ("фон", :family) => weak(none, "фону", "фон")
    ("пан", :given) => weak(:male, "пану", "пан")
    ("пан", :family) => weak(none, "пану", "пан")
    else => Facts { fit: 0, says: none, is_sure: false, his: "", hers: "" }
  }
}

// What a title shows, and its forms. Returns none for any other word.
fn title_facts(word: Str) -> Facts? {
  match word {
    "пан" => sure(0, :male, "пану", "")
    "пани" => sure(0, :female, "", "пани")
    "др" => sure(0, none, "дру", "др")
    "пан." => sure(0, :male, "пану.", "")
    "пани." => sure(0, :female, "", "пани.")
    else => none
  }
}

const short_orders: List<List<Role>> = [[:given], [:family], [:given, :family], [:family, :given]]

const russian_orders: List<List<Role>> =
  short_orders + [[:given, :patronymic], [:given, :patronymic, :family]]

const polish_orders: List<List<Role>> = short_orders + [
  [:given, :given, :family],
  [:family, :given, :given],
  [:given, :family, :family],
  [:family, :family, :given],
]

data Language { orders: List<List<Role>>, is_cautious: Bool }

fn Language.rules(self) -> Rules {
  lines = @orders.map(order => "order {order.map(role => role.name).join(" ")}\n")
  Rules.parse(lines.join("") + (if @is_cautious { "cautious\n" } else { "" }) + rule_text)
}

// `part` is none for a particle or a title, and `own` is what the person supplied or fixed.
data Token {
  before: Text,
  word: Text,
  part: Int?,
  own: Text?,
  is_supplied: Bool,
  is_initial: Bool,
  title: Facts?,
  is_later_title: Bool,
}

fn Token.needs_rule(self) -> Bool {
  is_particle = @part is none and @title is none
  @own is none and not is_particle and not @is_initial
}

// In this vocabulary, it's only ever a woman's word that stays unchanged.
fn is_his_alone(plain: Facts, word: Str, supplied: Text?) -> Bool {
  supplied == plain.his and plain.his != word and plain.hers == word
}

fn as_supplied(title: Facts, word: Str, supplied: Text?) -> Facts {
  if is_his_alone(title, word, supplied) { Facts { ..title, says: :male } } else { title }
}

fn tokens_of(person: Person) -> List<Token> {
  var tokens = List<Token>(), part = 0
  chunks = person.name.split_text(" ")
  for at, chunk in chunks {
    words = chunk.split_text("-")
    is_title = chunks[..=at].all(earlier => title_facts(earlier) is not none)
    for place, word in words {
      is_last = at == chunks.size - 1 and place == words.size - 1
      supplied = person.part_forms.first_where(form => form.part == word)?.form
      tokens.push(Token {
        before: if place > 0 { "-" } else if at > 0 { " " } else { "" },
        word,
        part: if is_title or (word == "фон" and not is_last) { none } else { part },
        own: if person.fixed_parts.has(word) { word } else { supplied },
        is_supplied: supplied is not none,
        is_initial: word is "А." | "XV" or (word.ends_with(".") and not is_last),
        title: if is_title {
          title_facts(word).map(title => as_supplied(title, word, supplied))
        } else {
          none
        },
        is_later_title: not is_title and title_facts(chunk) is not none,
      })
    }

    if tokens.any(token => token.part == part) { part += 1 }
  }

  tokens
}

// The facts of each word, when the parts have these roles.
fn cast(tokens: [Token], order: [Role]) -> List<Facts> {
  tokens.map(token => {
    if token.title is some(title) {
      kept = if token.is_initial { some(token.own else token.word) } else { token.own }
      return weak(none, kept else title.his, kept else title.hers)
    }

    part = token.part else return weak(none, token.own else token.word, token.own else token.word)
    plain = facts(token.word, order[part])
    own = token.own else return plain
    if is_his_alone(plain, token.word, own) { return sure(plain.fit, :male, own, own) }

    still_says = plain.fit == 3 or (token.is_supplied and order[part] is :patronymic)
    Facts { ..plain, says: if still_says { plain.says } else { none }, his: own, hers: own }
  })
}

fn part_facts(tokens: [Token], part: Int, role: Role) -> List<Facts> {
  tokens.filter(token => token.part == part).map(token => facts(token.word, role))
}

fn part_fit(tokens: [Token], part: Int, role: Role) -> Int {
  part_facts(tokens, part, role).map(word => word.fit).max() else 0
}

fn fit(tokens: [Token], order: [Role]) -> Int {
  var total = 0
  for part, role in order { total += part_fit(tokens, part, role) }
  total
}

fn genders_said(words: [Facts], is_sure: Bool) -> List<Gender> {
  Gender.all.filter(gender => words.any(word => word.says == gender and word.is_sure == is_sure))
}

fn genders_shown(words: [Facts]) -> List<Gender> {
  surely = genders_said(words, true)
  if surely.is_empty() { genders_said(words, false) } else { surely }
}

fn title_genders(tokens: [Token]) -> List<Gender> {
  genders_said(tokens.filter_map(token => token.title), true)
}

fn genders_open(tokens: [Token], order: [Role], stated: Gender?) -> List<Gender> {
  if stated is some(gender) { return [gender] }

  words = cast(tokens, order)
  titled = title_genders(tokens)
  if titled.size > 0 {
    return Gender.all.filter(gender => titled.has(gender) or genders_said(words, true).has(gender))
  }

  if genders_shown(words).is_empty() { [:male, :female] } else { genders_shown(words) }
}

fn form(tokens: [Token], order: [Role], gender: Gender) -> Text? {
  var text = ""
  for at, word in cast(tokens, order) {
    written = if gender == :male { word.his } else { word.hers }
    if written == "" { return none }
    text.add(tokens[at].before + written)
  }

  text
}

fn part_count(tokens: [Token]) -> Int { (tokens.filter_map(token => token.part).max() else -1) + 1 }

fn best_orders(tokens: [Token], language: Language, stated: Gender?) -> List<List<Role>> {
  sized = language.orders.filter(order => order.size == part_count(tokens))
  best = sized.filter(order => sized.all(other => fit(tokens, other) <= fit(tokens, order)))
  peaceful = best.filter(order => {
    said = genders_said(cast(tokens, order), true)
    Gender.all.count(gender => stated == gender or said.has(gender)) < 2
  })

  if peaceful.is_empty() { best } else { peaceful }
}

fn lean(tokens: [Token], part: Int) -> Int {
  part_fit(tokens, part, :given) - part_fit(tokens, part, :family)
}

fn looks_like(tokens: [Token], part: Int) -> Role {
  if part_facts(tokens, part, :given).all(word => word.fit == 3) { return :given }
  shows_gender = part_facts(tokens, part, :family).any(word => word.says is not none)
  is_outdone =
    tokens.any(token => token.part is some(other) and lean(tokens, other) > lean(tokens, part))
  if shows_gender or lean(tokens, part) < 0 or is_outdone { :family } else { :given }
}

// The best orders, and then those that cautious rules add.
fn with_rivals(tokens: [Token], best: List<List<Role>>, stated: Gender?) -> List<List<Role>> {
  var orders = copy best
  for part in 0..part_count(tokens) {
    role = looks_like(tokens, part)
    if best.any(order => [role, Role.patronymic].has(order[part])) { continue }

    for order in best {
      var rival = copy order
      rival[part] = role
      genders = genders_open(tokens, order, stated)
      changes_form =
        genders.any(gender => form(tokens, rival, gender) != form(tokens, order, gender))
      shows_another = genders_shown(cast(tokens, rival)).any(gender => not genders.has(gender))
      if changes_form or (stated is none and role is :family and shows_another) {
        orders.push_unique(rival)
      }
    }
  }

  orders
}

// Without `cautious`, these are the orders that are tried if they change the form.
fn listed_rivals(tokens: [Token], best: [List<Role>]) -> List<(List<Role>, List<Role>)> {
  var pairs = List<(List<Role>, List<Role>)>()
  for part in 0..part_count(tokens) {
    if best.any(order => order[part] != :family) { continue }
    if part_facts(tokens, part, :given).any(word => word.fit != 3) { continue }

    for order in best {
      patronymics = tokens.filter(token => token.part is some(at) and order[at] is :patronymic)
      var rival = copy order
      rival[part] = :given
      if patronymics.all(token => token.is_initial) { pairs.push((order, rival)) }
    }
  }

  pairs
}

fn plain_orders(tokens: [Token], language: Language, stated: Gender?) -> List<List<Role>> {
  best = best_orders(tokens, language, stated)
  best + listed_rivals(tokens, best).filter_map(((order, rival)) => {
    genders = genders_open(tokens, order, stated)
    is_same = genders.all(gender => form(tokens, rival, gender) == form(tokens, order, gender))
    if is_same { none } else { some(rival) }
  })
}

fn cautious_orders(tokens: [Token], language: Language, stated: Gender?) -> List<List<Role>> {
  orders = with_rivals(tokens, best_orders(tokens, language, stated), stated)
  if stated is not none or orders.any(order => is_torn(tokens, order)) { return orders }
  orders + language.orders.filter(order => is_torn(tokens, order))
}

fn is_torn(tokens: [Token], order: [Role]) -> Bool {
  order.size == part_count(tokens)
    and genders_said(cast(tokens, order), true).size == 2
    and form(tokens, order, :male) != form(tokens, order, :female)
}

// One way to read the name.
data Way {
  order: List<Role>,
  gender: Gender,
  text: Text?,
  words: List<Facts>,
  gender_matters: Bool,
}

fn Way.is_guess(self) -> Bool {
  is_beyond_doubt = genders_said(@words, true) == [@gender]
    and @words.all(word => word.says is none or word.says == @gender)
  @gender_matters and not is_beyond_doubt
}

fn counted_gender(tokens: [Token], person: Person) -> Gender? {
  person.gender else if title_genders(tokens) is [only] { some(only) } else { none }
}

fn tried_orders(tokens: [Token], language: Language, stated: Gender?) -> List<List<Role>> {
  if part_count(tokens) == 0 { return [[]] }
  if language.is_cautious {
    cautious_orders(tokens, language, stated)
  } else {
    plain_orders(tokens, language, stated)
  }
}

fn ways_of(tokens: [Token], orders: [List<Role>], stated: Gender?) -> List<Way> {
  orders.flat_map(order => genders_open(tokens, order, stated).map(gender => Way {
    order,
    gender,
    text: form(tokens, order, gender),
    words: cast(tokens, order),
    gender_matters: form(tokens, order, :male) != form(tokens, order, :female),
  }))
}

fn model(language: Language, person: Person) -> Answer {
  tokens = tokens_of(person)
  if not tokens.any(token => token.needs_rule()) {
    text = tokens.map(token => token.before + (token.own else token.word)).join("")
    return :declined(Declined { text, confidence: :certain, gender: person.gender, roles: none })
  }

  as_if_stated = counted_gender(tokens, person)
  orders = tried_orders(tokens, language, as_if_stated)
  ways = ways_of(tokens, orders, person.gender)
  has_later_title = tokens.any(token => token.is_later_title and token.needs_rule())
  if not has_later_title
      and ways.first() is some(first)
      and first.text is some(text)
      and ways.all(way => way.text == text) {
    return :declined(Declined {
      text,
      confidence: if as_if_stated is none and ways.any(way => way.is_guess()) {
        :guessed
      } else {
        :likely
      },
      gender: if ways.all(way => way.gender == first.gender) { first.gender } else { none },
      roles: if orders.size == 1 { first.order } else { none },
    })
  }

  candidates =
    ways.filter_map(way => Candidate { text: try way.text, gender: way.gender, roles: way.order })
  why: Reason = if person.gender is none and goes_against_title(tokens, orders) {
    :conflicting_gender
  } else if has_later_title {
    :unclear_roles
  } else {
    reason(ways, as_if_stated)
  }

  :flagged(Flagged { text: person.name, reason: why, candidates })
}

fn goes_against_title(tokens: [Token], orders: [List<Role>]) -> Bool {
  titled = title_genders(tokens)
  doubtful = orders.filter(order => {
    his = form(tokens, order, :male)
    his is none or his != form(tokens, order, :female)
  })

  match titled {
    [] => false
    [only] =>
      doubtful.any(order => genders_said(cast(tokens, order), true).any(said => said != only))
    else => orders.is_empty() or doubtful.size > 0
  }
}

fn reason(ways: [Way], stated: Gender?) -> Reason {
  doubtful = ways.filter(way => stated is none and way.gender_matters)
  if ways.is_empty() { return :no_order }
  if doubtful.any(way => genders_shown(way.words).size == 2) { return :conflicting_gender }
  if doubtful.any(way => genders_shown(way.words).is_empty()) { return :unknown_gender }
  if ways.all(way => way.text is none) { :no_rule } else { :unclear_roles }
}

// The tokens, with an initial in place of each word that's shortened under these roles.
fn shortened(tokens: [Token], order: [Role]) -> List<Token> {
  surnames = tokens.filter(token => token.part is some(part) and order[part] is :family)
  if surnames.all(token => token.is_initial) { return copy tokens }

  tokens.map(token => {
    is_first_name = token.part is some(part) and order[part] is not :family
    own = if is_first_name and token.needs_rule() {
      some("{token.word.char_list()[0]}.")
    } else {
      token.own
    }

    Token { ..token, own }
  })
}

fn short_candidate(tokens: [Token], order: List<Role>, gender: Gender) -> Candidate? {
  _ = try form(tokens, order, gender)
  Candidate { text: try form(shortened(tokens, order), order, gender), gender, roles: order }
}

fn with_short_rivals(tokens: [Token], tried: List<List<Role>>) -> List<List<Role>> {
  var orders = copy tried
  for part in 0..part_count(tokens) {
    role = looks_like(tokens, part)
    if tried.any(order => [role, Role.patronymic].has(order[part])) { continue }

    for order in tried {
      var rival = copy order
      rival[part] = role
      if shortened(tokens, rival) != shortened(tokens, order) { orders.push_unique(rival) }
    }
  }

  orders
}

// The model only has the dative, where a certain answer has no word left to shorten.
fn short_model(language: Language, person: Person, full: Answer) -> Answer {
  tokens = tokens_of(person)
  match full {
    :flagged(flag) => :flagged(Flagged {
      ..flag,
      candidates: flag.candidates.filter_map(
        long => short_candidate(tokens, long.roles, long.gender)
      ),
    })
    :declined(long) if long.confidence is :certain => full
    :declined(long) => {
      tried = tried_orders(tokens, language, counted_gender(tokens, person))
      orders = if language.is_cautious {
        with_short_rivals(tokens, tried)
      } else {
        tried
          + listed_rivals(tokens, tried)
            .filter(((order, rival)) => shortened(tokens, rival) != shortened(tokens, order))
            .map(pair => pair.1)
      }

      candidates = ways_of(tokens, orders, person.gender)
        .filter_map(way => short_candidate(tokens, way.order, way.gender))

      if orders.all(order => shortened(tokens, order) == shortened(tokens, orders[0])) {
        :declined(Declined { ..long, text: candidates[0].text })
      } else {
        :flagged(Flagged { text: person.name, reason: :unclear_roles, candidates })
      }
    }
  }
}

const gaps: List<Text> = [" ", "-"]

fn short_names() -> List<Text> { names_from(vocabulary, vocabulary, gaps) }

fn compare(language: Language, people: [Person]) {
  rules = language.rules()
  var flagged = 0
  for person in people {
    expected = model(language, person)
    expect (person.name, decline(rules, person, :dative)) == (person.name, expected)
    expect (person.name, decline_short(rules, person, :dative))
      == (person.name, short_model(language, person, expected))
    if expected is :flagged(_) { flagged += 1 }
  }

  expect 100 < flagged < people.size - 100
}

test "every short name is declined or flagged as the model says" {
  language = Language {
    orders: each(russian_orders, polish_orders),
    is_cautious: each(false, true),
  }

  gender: Gender? = each(none, some(Gender.male), some(Gender.female))
  compare(language, short_names().map(name => Person { name, gender }))
}

test "so is every short name with a listed given name that ends like a surname" {
  language = Language {
    orders: each(russian_orders, polish_orders),
    is_cautious: each(false, true),
  }

  names =
    short_names().filter(name => name.contains("Лиса")).map(name => name.replace("Лиса", "Нова"))
  gender: Gender? = each(none, some(Gender.male), some(Gender.female))
  compare(language, names.map(name => Person { name, gender }))
}

test "so is every short name with one word supplied or fixed" {
  language = each(
    Language { orders: russian_orders, is_cautious: false },
    Language { orders: polish_orders, is_cautious: true },
  )
  part = each(vocabulary.filter(word => word != "А."))
  names = short_names().filter(name => tokens_of(Person { name }).any(token => token.word == part))
  compare(language, names.flat_map(name => [
    Person { name, part_forms: [PartForm { part, case: :dative, form: "Своё" }] },
    Person { name, fixed_parts: [part] },
  ]))
}

// Names of up to three words after these titles, some of which have another title later on.
fn titled_names(titles: Str) -> List<Text> {
  words = vocabulary + ["пан", "др"]
  pairs = with_another(words, vocabulary, gaps) + with_another(words, ["пан"], gaps)
  triples = with_another(pairs.filter(pair => not pair.has('-')), vocabulary[..8])
  [titles] + with_another([titles], words + pairs + triples)
}

test "so is every short name with titles" {
  language = Language {
    orders: each(russian_orders, polish_orders),
    is_cautious: each(false, true),
  }

  names = ["пан", "пани", "др", "пан.", "др пани", "пан пани", "пан. пани."].flat_map(titled_names)
  gender: Gender? = each(none, some(Gender.male), some(Gender.female))
  compare(language, names.map(name => Person { name, gender }))
}

test "so is every short name with a title or another word supplied or fixed" {
  language = each(
    Language { orders: russian_orders, is_cautious: false },
    Language { orders: polish_orders, is_cautious: true },
  )
  part = each("пан", "др", "Анна", "Котова")
  names = ["пан", "др"].flat_map(titled_names)
    .filter(name => tokens_of(Person { name }).any(token => token.word == part))

  compare(language, names.flat_map(name => [
    Person { name, part_forms: [PartForm { part, case: :dative, form: "Своё" }] },
    Person { name, fixed_parts: [part] },
  ]))
}

test "so is every short name with a word or a title supplied in a form that only a man has" {
  language = each(
    Language { orders: russian_orders, is_cautious: false },
    Language { orders: polish_orders, is_cautious: true },
  )
  part = each("Иван", "Шмидт", "Львович", "др")
  names = (short_names() + ["др", "др пани"].flat_map(titled_names)).filter(
    name => tokens_of(Person { name }).any(token => token.word == part)
  )

  part_forms: List<PartForm> = [PartForm { part, case: :dative, form: "{part}у" }]
  gender: Gender? = each(none, some(Gender.female))
  compare(language, names.map(name => Person { name, gender, part_forms }))
}
