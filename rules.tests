const text = """
  cases genitive dative  # Only two.

  [given]
  male   -(н|л)    : -а -у
  male   Павел     : Павла Павлу
  either -а        : -ы -е
  either -(г|к)а   : -и -е
  female -         : fixed
  male   -'я       : -'ї -'ю
  """

fn genitive(name: Str, gender: Gender) -> Text? {
  Rules.parse(text).inflect(words.split(name).words[0], :given, gender, :genitive)
}

test "a form replaces the ending, and keeps the letters in brackets" {
  expect genitive("Иван", :male) == "Ивана"
  expect genitive("Анна", :female) == "Анны"
  expect genitive("Дем’я", :male) == "Дем'ї"
}

test "a whole name beats an ending, and a longer ending beats a shorter one" {
  expect genitive("павел", :male) == "павла"
  expect genitive("Ольга", :female) == "Ольги"
}

test "a rule applies to its own gender and role alone" {
  expect genitive("Павел", :female) == "Павел"
  expect genitive("Пётр", :male) is none
  expect Rules.parse(text).inflect(words.split("Иван").words[0], :family, :male, :dative) is none
}

test "an ending is never the whole word" { expect genitive("Га", :male) == "Гы" }

test "an ending may be of any length, whichever rule comes last" {
  ending = "и".repeat(each(1, 5, 40))
  long = Rules.parse("cases dative\n[given]\nmale -{ending} : -у\nmale - : fixed")
  expect long.inflect(words.split("Я{ending}").words[0], :given, :male, :dative) == "Яу"
}

test "a section can be for several roles" {
  shared_rules = Rules.parse("cases dative\n[given family]\neither -а : -е")
  forms =
    Role.all.map(role => shared_rules.inflect(words.split("Лука").words[0], role, :male, :dative))
  expect forms == ["Луке", none, "Луке"]
}

test "saying the same thing twice is harmless" {
  _ = Rules.parse("[family]\neither Дюма : fixed\nmale ДЮМА : fixed")
}

fn problem(rules: Str) -> Text {
  _ = Rules.parse(rules) catch e { return "{e.line}: {e.problem}" }
  "accepted"
}

test "a mistake in the heading is reported with its line" {
  expect problem("\ncases ablative").starts_with("2: \"ablative\" isn't one of the cases genitive,")
  expect problem("cases nominative") == "1: the nominative is the name as it's given"
  expect problem("cases dative dative") == "1: dative is listed twice"
  expect problem("cases dative\ncases genitive") == "2: the cases are already listed"
  expect problem("[surname]") == "1: \"surname\" isn't given, patronymic or family"
  expect problem("[given] male") == "1: a section's line has to end with its closing bracket"
  expect problem("order given surname") == "1: \"surname\" isn't given, patronymic or family"
  expect problem(each("order", "[]")) == "1: expected at least one role"
  expect problem("male -а : fixed") == "1: a rule has to be in a section, such as [family]"
  expect problem("[given]\nmale -а : -ы") == "2: list the cases before giving forms"
}

test "a mistake is shown with its line" {
  expect "{InvalidRules { line: 2, problem: "it's wrong" }}" == "line 2 of the rules: it's wrong"
}

fn problem_in(rule: Str) -> Text { problem("cases dative\n[given]\n{rule}") }

test "a mistake in a rule is reported with its line" {
  expect problem_in("male : fixed") == "3: a rule needs a gender, and a name or an ending"
  expect problem_in("man -а : -е") == "3: \"man\" isn't male, female or either"
  expect problem_in("male -а : -е -у") == "3: expected 1 forms, and found 2"
  expect problem_in("male -а : е").starts_with("3: \"е\" is an ending's form")
  expect problem_in("male -а : -е,") == "3: \"е,\" isn't the end of a word"
  expect problem_in("male -(г|ка : -е") == "3: \"-(г|ка\" has no closing bracket"
  expect problem_in("male Жан-Поль : fixed") == "3: \"Жан-Поль\" isn't a single word"
  expect problem_in("male Лев : -у") == "3: \"-у\" isn't a single word"
  expect problem_in("male Лев Пётр : Льву").starts_with("3: a name with forms of its own")
  expect problem_in("male -ка : -ке\neither -(к)а : -и").starts_with("4: an earlier rule says")
}

test "rules about one pattern combine unless they disagree" {
  expect problem_in("if either -а : -е\nusually female -а") == "accepted"
  expect problem_in("female -а : -е\nusually female -а").starts_with("4: an earlier rule says")
  expect problem_in("if male -а") == "3: an \"if\" rule needs forms"
}

fn sign(name: Str) -> Sign? {
  signs = "[given]\nusually female -а\nif either -ка : fixed\nmale -ила Лука\neither Саша"
  Rules.parse(signs).sign(words.split(name).words[0], :given)
}

test "the most specific rule gives a word's sign, and an if rule gives none" {
  expect sign(each("Анна", "Вика")) == Sign { gender: :female, weight: :usual }
  expect sign("Данила") == Sign { gender: :male, weight: :sure }
  expect sign("Лука") == Sign { gender: :male, weight: :listed }
  expect sign("Саша") is some(Sign { gender: none, .. })
  expect sign("Иван") is none
}

test "any text is read or refused" (junk: Text) {
  _ = problem(junk)
  _ = problem_in(junk)
  _ = problem_in("male -{junk} : -{junk}")
}

// With two letters and short patterns, generated rules often match the same word.
type Letter = a | b
type Letters = List<Letter> where it.size <= 3
type Strength = sure | usually | no_evidence
type Genders = male | female | either

data Line {
  strength: Strength,
  genders: Genders,
  role: Role,
  is_whole: Bool,
  kept: Letters,
  replaced: Letters,
  has_form: Bool,
}

type Lines = List<Line> where it.size <= 8

fn spell(letters: [Letter]) -> Text { letters.map(letter => letter.name).join("") }

// A whole name can't be empty.
fn Line.key(self) -> Text {
  (if @is_whole { "a" } else { "" }) + spell(@kept) + spell(@replaced)
}

fn Line.gives_form(self) -> Bool { @has_form or @strength is :no_evidence }
fn Line.is_for(self, gender: Gender) -> Bool { @genders is :either or @genders.name == gender.name }

// This differs between any two patterns, so a form shows which of them gave it.
fn Line.mark(self) -> Text { "{@genders.name}{@key()}" }

fn Line.text(self) -> Text {
  start = match @strength {
    :sure => ""
    :usually => "usually "
    :no_evidence => "if "
  }

  pattern = if @is_whole { @key() } else { "-({spell(@kept)}){spell(@replaced)}" }
  form = if not @gives_form() { "" } else if @is_whole { " : {@mark()}" } else { " : -{@mark()}" }
  "[{@role.name}]\n{start}{@genders.name} {pattern}{form}\n"
}

fn parse_lines(lines: [Line]) -> Rules? {
  Rules.parse("cases dative\n" + lines.map(line => line.text()).join("")) catch _ { none }
}

fn Line.matches(self, word: Str, role: Role) -> Bool {
  @role == role
    and if @is_whole { word == @key() } else { word.ends_with(@key()) and word != @key() }
}

fn model_form(lines: [Line], word: Str, role: Role, gender: Gender) -> Text? {
  fitting =
    lines.filter(line => line.matches(word, role) and line.gives_form() and line.is_for(gender))
  line = try fitting.max_by(found => found.key().size)
  (if line.is_whole { "" } else { word[..word.size - line.replaced.size] }) + line.mark()
}

fn model_sign(lines: [Line], word: Str, role: Role) -> Sign? {
  fitting = lines.filter(line => line.matches(word, role) and line.strength is not :no_evidence)
  longest = try fitting.map(line => line.key().size).max()
  closest = fitting.filter(line => line.key().size == longest)
  genders = Gender.all.filter(gender => closest.any(line => line.is_for(gender)))
  weight: Weight = if closest.all(line => line.strength is :usually) {
    :usual
  } else if closest[0].is_whole {
    :listed
  } else {
    :sure
  }

  Sign { gender: if genders is [only] { only } else { none }, weight }
}

fn short_words() -> List<Text> {
  var found: List<Text> = ["a", "b"]
  for at in 0..30 { found.extend([found[at] + "a", found[at] + "b"]) }
  found
}

test "a word takes its form and its sign from the most specific rule, in any order of rules" (
  lines: Lines,
) {
  // A line is only left out if it contradicts an earlier one, and then it does in either order.
  var kept = List<Line>()
  for line in lines {
    is_accepted = parse_lines(kept + [line]) is not none
    expect is_accepted == (parse_lines([line] + kept) is not none)
    expect is_accepted
      or kept.any(earlier => earlier.key() == line.key() and earlier.role == line.role)
    if is_accepted { kept.push(line) }
  }

  for ordered in [kept, kept.reversed()] {
    parsed = parse_lines(ordered) else panic("these lines were accepted")
    for spelled in short_words() {
      word = words.split(spelled).words[0]
      for role in Role.all {
        expect (spelled, parsed.sign(word, role)) == (spelled, model_sign(kept, spelled, role))
        expect parsed.covers(word, role) == kept.any(line => line.matches(spelled, role))
        for gender in Gender.all {
          expect (spelled, parsed.inflect(word, role, gender, :dative))
            == (spelled, model_form(kept, spelled, role, gender))
        }
      }
    }
  }
}

test "an ending that's sure for one gender and usual for the other says nothing of gender" {
  signs =
    Rules.parse(each("[given]\nusually male -а\nfemale -а", "[given]\nmale -а\nusually female -а"))
  expect signs.sign(words.split("Анна").words[0], :given) == Sign { gender: none, weight: :sure }
}

test "a rule that ends in a final sigma matches a name in capitals" {
  greek = Rules.parse("cases genitive\n[given]\nmale -ος : -ου\nif either - : fixed")
  expect greek.inflect(words.split("ΝΙΚΟΣ").words[0], :given, :male, :genitive) == "ΝΙΚΟΥ"
}

fn title_problem(lines: Str) -> Text { problem("cases genitive\n[title]\n{lines}") }

test "a mistake in a title's line is reported with its line" {
  expect title_problem("male pan") == "3: a title needs forms, or \"fixed\""
  expect title_problem("if male pan") == "3: an \"if\" rule needs forms"
  expect title_problem(each("male -an : -a", "male - : fixed")) == "3: a title can't be an ending"
  expect title_problem("usually male pan : pana") == "3: a title's rule can't say \"usually\""
  expect title_problem("male pan : pana panu") == "3: expected 1 forms, and found 2"
  expect title_problem("male pan dr : pana").starts_with("3: a title with forms of its own")
}

test "a title's form has as many hyphens as the title, and neither has other marks" {
  expect title_problem("male г-н : господина")
    == "3: \"господина\" doesn't have as many hyphens as its title"
  expect title_problem("male господин : г-на")
    == "3: \"г-на\" doesn't have as many hyphens as its title"

  bad = each("dr.", "г--н", "г.-н", "г-", "(pan", "г/н", "…")
  expect title_problem(each("male {bad} : fixed", "male pan : {bad}"))
    == "3: \"{bad}\" isn't a word, or words joined by hyphens"
}

test "lines about one title combine unless they disagree" {
  expect title_problem("male pan : pana\n" + each("male pan : panu", "if either PAN : fixed"))
    == "4: an earlier rule says something else about \"pan\""
  expect title_problem("male pan : pana\nif male Pan : Pana\nif female pan : fixed") == "accepted"
  expect title_problem("male г-н : г-на\nmale г\u{2011}н : г\u{2011}на") == "accepted"
  expect title_problem("male pan : pana\n[family]\nmale Pan : fixed") == "accepted"
}

test "a title isn't a role" {
  expect title_problem(each("[title given]", "[family title]"))
    == "3: titles need a section of their own"
  expect problem("order title family") == "1: \"title\" isn't given, patronymic or family"
}

test "only a plain line for one gender makes a title show it" {
  listed = Rules.parse("""
    [title]
    male      Pan Г-н sir : fixed
    female    pani sir    : fixed
    if female pan dr      : fixed
    either    prof        : fixed
    """)

  keys = ["pan", "г-н", "pani", "sir", "dr", "prof"]
  expect keys.all(key => listed.has_title(key)) and not listed.has_title("г")
  expect keys.map(key => listed.title_gender(key)?.name else "-").join(" ")
    == "male male female - - -"
}

test "any text is read or refused as a title's line" (junk: Text) {
  _ = title_problem(junk)
  _ = title_problem("male {junk} : {junk}")
}
