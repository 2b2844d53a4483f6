const text = """
  cases genitive dative  # Only two.

  [given]
  male   -(н|л)    : -а -у
  male   Павел     : Павла Павлу
  either -а        : -ы -е
  either -(г|к)а   : -и -е
  female -         : fixed
  male   -'я       : -'ї -'ю
  """

fn genitive(name: Str, gender: Gender) -> Text? {
  Rules.parse(text).inflect(words.split(name).words[0], :given, gender, :genitive)
}

test "a form replaces the ending, and keeps the letters in brackets" {
  expect genitive("Иван", :male) == "Ивана"
  expect genitive("Анна", :female) == "Анны"
  expect genitive("Дем’я", :male) == "Дем'ї"
}

test "a whole name beats an ending, and a longer ending beats a shorter one" {
  expect genitive("павел", :male) == "павла"
  expect genitive("Ольга", :female) == "Ольги"
}

test "a rule applies to its own gender and role alone" {
  expect genitive("Павел", :female) == "Павел"
  expect genitive("Пётр", :male) is none
  expect Rules.parse(text).inflect(words.split("Иван").words[0], :family, :male, :dative) is none
}

test "an ending is never the whole word" { expect genitive("Га", :male) == "Гы" }

test "a section can be for several roles" {
  shared_rules = Rules.parse("cases dative\n[given family]\neither -а : -е")
  forms =
    Role.all.map(role => shared_rules.inflect(words.split("Лука").words[0], role, :male, :dative))
  expect forms == ["Луке", none, "Луке"]
}

test "saying the same thing twice is harmless" {
  _ = Rules.parse("[family]\neither Дюма : fixed\nmale ДЮМА : fixed")
}

fn problem(rules: Str) -> Text {
  _ = Rules.parse(rules) catch e { return "{e.line}: {e.problem}" }
  "accepted"
}

test "a mistake in the heading is reported with its line" {
  expect problem("\ncases ablative").starts_with("2: \"ablative\" isn't one of the cases genitive,")
  expect problem("cases nominative") == "1: the nominative is the name as it's given"
  expect problem("cases dative dative") == "1: dative is listed twice"
  expect problem("cases dative\ncases genitive") == "2: the cases are already listed"
  expect problem("[surname]") == "1: \"surname\" isn't given, patronymic or family"
  expect problem("[given] male") == "1: a section's line has to end with its closing bracket"
  expect problem("order given surname") == "1: \"surname\" isn't given, patronymic or family"
  expect problem(each("order", "[]")) == "1: expected at least one role"
  expect problem("male -а : fixed") == "1: a rule has to be in a section, such as [family]"
  expect problem("[given]\nmale -а : -ы") == "2: list the cases before giving forms"
}

fn problem_in(rule: Str) -> Text { problem("cases dative\n[given]\n{rule}") }

test "a mistake in a rule is reported with its line" {
  expect problem_in("male : fixed") == "3: a rule needs a gender, and a name or an ending"
  expect problem_in("man -а : -е") == "3: \"man\" isn't male, female or either"
  expect problem_in("male -а : -е -у") == "3: expected 1 forms, and found 2"
  expect problem_in("male -а : е").starts_with("3: \"е\" is an ending's form")
  expect problem_in("male -а : -е,") == "3: \"е,\" isn't the end of a word"
  expect problem_in("male -(г|ка : -е") == "3: \"-(г|ка\" has no closing bracket"
  expect problem_in("male Жан-Поль : fixed") == "3: \"Жан-Поль\" isn't a single word"
  expect problem_in("male Лев : -у") == "3: \"-у\" isn't a single word"
  expect problem_in("male Лев Пётр : Льву").starts_with("3: a name with forms of its own")
  expect problem_in("male -ка : -ке\neither -(к)а : -и").starts_with("4: an earlier rule says")
}

test "rules about one pattern combine unless they disagree" {
  expect problem_in("if either -а : -е\nusually female -а") == "accepted"
  expect problem_in("female -а : -е\nusually female -а").starts_with("4: an earlier rule says")
  expect problem_in("if male -а") == "3: an \"if\" rule needs forms"
}

fn sign(name: Str) -> Sign? {
  signs = "[given]\nusually female -а\nif either -ка : fixed\nmale -ила Лука\neither Саша"
  Rules.parse(signs).sign(words.split(name).words[0], :given)
}

test "the most specific rule gives a word's sign, and an if rule gives none" {
  expect sign(each("Анна", "Вика")) == Sign { gender: :female, weight: :usual }
  expect sign("Данила") == Sign { gender: :male, weight: :sure }
  expect sign("Лука") == Sign { gender: :male, weight: :listed }
  expect sign("Саша") is some(Sign { gender: none, .. })
  expect sign("Иван") is none
}

test "any text is read or refused" (junk: Text) {
  _ = problem(junk)
  _ = problem_in(junk)
  _ = problem_in("male -{junk} : -{junk}")
}
