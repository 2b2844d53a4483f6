// Reads rules from text. README.md describes the format.

part of rules

// `line` counts from 1.
pub data InvalidRules { line: Int, problem: Text }

InvalidRules is Shown {
  fn text(self) -> Text { "line {@line} of the rules: {@problem}" }
}

type Mistake { problem: Text }

// A pattern as it's written, where `dropped` counts the letters that a form replaces.
type Match { is_whole: Bool, key: Text, dropped: Int }

pub fn Rules.parse(text: Str) -> Rules fails InvalidRules {
  var rules = Rules {}, section = List<Role>()
  for index, line in text.lines() {
    rules.read_line(line.cut('#').0, edit section) catch mistake {
      fail InvalidRules { line: index + 1, problem: mistake.problem }
    }
  }

  rules
}

fn Rules.read_line(edit self, line: Str, edit section: List<Role>) {
  fields = unicode.words(line)
  first = fields.first() else return
  if first == "cases" { return @read_cases(fields[1..]) }
  if first == "order" { return @add_order(read_roles(fields[1..])) }
  if first == "particles" { return @particles.extend(fields[1..].map(name_key)) }

  if fields == ["cautious"] {
    @is_cautious = true
    return
  }

  if first.starts_with("[") {
    section = read_section(unicode.trim(line))
    return
  }

  if section.is_empty() {
    fail Mistake { problem: "a rule has to be in a section, such as [family]" }
  }

  for role in section { @read_rule(line, role) }
}

// Reads "[family]", or "[given family]" for rules that both roles share.
fn read_section(line: Str) -> List<Role> {
  inside = line.strip_prefix("[")?.strip_suffix("]")
    else fail Mistake { problem: "a section's line has to end with its closing bracket" }

  read_roles(unicode.words(inside))
}

fn read_roles(names: [Str]) -> List<Role> {
  if names.is_empty() { fail Mistake { problem: "expected at least one role" } }

  names.map(name => Role.from_name(name)
    else fail Mistake { problem: "\"{name}\" isn't given, patronymic or family" })
}

fn Rules.read_cases(edit self, names: [Str]) {
  if not @cases.is_empty() { fail Mistake { problem: "the cases are already listed" } }

  for name in names {
    case = Case.from_name(name) else fail Mistake {
      problem: "\"{name}\" isn't one of the cases {Case.all[1..].map(it => it.name).join(", ")}",
    }

    if case == :nominative {
      fail Mistake { problem: "the nominative is the name as it's given" }
    }

    if @cases.has(case) { fail Mistake { problem: "{name} is listed twice" } }
    @cases.push(case)
  }
}

fn Rules.add_order(edit self, order: List<Role>) {
  if not @orders.has(order) { @orders.push(order) }
}

// Reads `[usually | if] GENDER PATTERN… [: FORM…]`.
fn Rules.read_rule(edit self, line: Str, role: Role) {
  (head, forms) = line.cut(':')
  fields = unicode.words(head)
  (weight, rest) = read_weight(fields)
  if rest.size < 2 {
    fail Mistake { problem: "a rule needs a gender, and a name or an ending" }
  }

  if weight is none and forms is none { fail Mistake { problem: "an \"if\" rule needs forms" } }

  genders = read_genders(rest[0])
  patterns = rest[1..]
  for field in patterns {
    for found in read_pattern(field) {
      change: Change? = if forms is some(text) {
        @read_change(unicode.words(text), found)
      } else {
        none
      }

      if change is some(:whole(_)) and patterns.size > 1 {
        fail Mistake { problem: "a name with forms of its own needs a line of its own" }
      }

      is_listed = found.is_whole and weight == :sure
      slot = Slot { change, weight: if is_listed { :listed } else { weight } }
      @add(Pattern { role, is_whole: found.is_whole, key: found.key }, genders, slot)
    }
  }
}

fn Rules.add(edit self, pattern: Pattern, genders: [Gender], slot: Slot) {
  if not pattern.is_whole {
    @longest_ending = max(@longest_ending, pattern.key.char_count())
  }

  edit entry = @entries.get_or_insert(pattern, Entry {})
  for gender in genders {
    // If one of them won, the order of the lines would silently decide someone's name.
    if not entry.slot(gender).merge(slot) {
      fail Mistake { problem: "an earlier rule says something else about \"{pattern.key}\"" }
    }
  }
}

// Returns false if the two disagree.
fn Slot.merge(edit self, other: Slot) -> Bool {
  if disagree(@change, other.change) or disagree(@weight, other.weight) { return false }
  @change = other.change else @change
  @weight = other.weight else @weight
  true
}

fn disagree<T: Equal>(a: T?, b: T?) -> Bool { a is not none and b is not none and a != b }

// Also returns the fields that are left.
fn read_weight(fields: [Str]) -> (Weight?, [Str]) {
  match fields {
    ["if", ..] => (none, fields[1..])
    ["usually", ..] => (:usual, fields[1..])
    else => (:sure, fields)
  }
}

fn read_genders(field: Str) -> List<Gender> {
  if field == "either" { return [:male, :female] }

  gender = Gender.from_name(field)
    else fail Mistake { problem: "\"{field}\" isn't male, female or either" }

  [gender]
}

// Reads "Лев", "-а" or "-(г|к|х)а". The last has a match for each choice.
fn read_pattern(field: Str) -> List<Match> {
  ending =
    field.strip_prefix("-") else return [Match { is_whole: true, key: name_key(field), dropped: 0 }]

  (choices, rest) = if ending.strip_prefix("(") is some(inside) {
    inside.cut(')')
  } else {
    ("", some(ending))
  }

  replaced = ending_key(rest else fail Mistake { problem: "\"{field}\" has no closing bracket" })
  choices.split('|').list().map(kept => Match {
    is_whole: false,
    key: ending_key(kept) + replaced,
    dropped: replaced.char_count(),
  })
}

fn Rules.read_change(self, fields: [Str], found: Match) -> Change {
  if fields == ["fixed"] { return :fixed }
  if @cases.is_empty() {
    fail Mistake { problem: "list the cases before giving forms" }
  }

  if fields.size != @cases.size {
    fail Mistake { problem: "expected {@cases.size} forms, and found {fields.size}" }
  }

  var forms = Map<Case, Text>()
  for at, field in fields {
    forms[@cases[at]] = if found.is_whole { read_name_form(field) } else { read_ending_form(field) }
  }

  if found.is_whole { :whole(forms) } else { :ending(Ending { dropped: found.dropped, forms }) }
}

fn read_name_form(field: Str) -> Text {
  _ = name_key(field)
  field
}

fn read_ending_form(field: Str) -> Text {
  ending = field.strip_prefix("-") else fail Mistake {
    problem: "\"{field}\" is an ending's form, so it has to begin with a hyphen",
  }

  _ = ending_key(ending)
  unicode.lower(ending)
}

// A name is matched a word at a time, so anything else could never match.
fn name_key(name: Str) -> Text {
  words.key_of_word(name) else fail Mistake { problem: "\"{name}\" isn't a single word" }
}

// An ending may be empty or begin with an apostrophe, so it's read with a letter before it.
fn ending_key(ending: Str) -> Text {
  key = words.key_of_word("0{ending}")
    else fail Mistake { problem: "\"{ending}\" isn't the end of a word" }

  key[1..]
}
