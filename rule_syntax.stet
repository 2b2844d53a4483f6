// Reads rules from text. README.md describes the format.

part of rules

// `line` counts from 1.
pub data InvalidRules { line: Int, problem: Text }

InvalidRules is Shown {
  fn text(self) -> Text { "line {@line} of the rules: {@problem}" }
}

type Mistake { problem: Text }

type Section = titles | roles(List<Role>)

// A rule's line, which is `[usually | if] GENDER PATTERN… [: FORM…]`.
type Rule { weight: Weight?, genders: List<Gender>, patterns: List<Str>, forms: Str? }

// A pattern as it's written, where `dropped` counts the letters that a form replaces.
type Match { is_whole: Bool, key: Text, dropped: Int }

pub fn Rules.parse(text: Str) -> Rules fails InvalidRules {
  var rules = Rules {}, section: Section? = none
  for index, line in text.lines() {
    rules.read_line(line.cut('#').0, edit section) catch mistake {
      fail InvalidRules { line: index + 1, problem: mistake.problem }
    }
  }

  rules
}

fn Rules.read_line(edit self, line: Str, edit section: Section?) {
  fields = unicode.words(line)
  first = fields.first() else return
  if first == "cases" { return @read_cases(fields[1..]) }
  if first == "order" { return @add_order(read_roles(fields[1..])) }
  if first == "particles" { return @particles.extend(fields[1..].map(name_key)) }

  if fields == ["cautious"] {
    @is_cautious = true
    return
  }

  if first.starts_with("[") {
    section = read_section(unicode.trim(line))
    return
  }

  current = section else fail Mistake { problem: "a rule has to be in a section, such as [family]" }
  rule = read_rule(line)
  match current {
    :titles => @add_titles(rule)
    :roles(roles) => for role in roles { @add_rule(rule, role) }
  }
}

// Reads "[title]", "[family]", or "[given family]" for rules that both roles share.
fn read_section(line: Str) -> Section {
  inside = line.strip_prefix("[")?.strip_suffix("]")
    else fail Mistake { problem: "a section's line has to end with its closing bracket" }

  names = unicode.words(inside)
  if names == ["title"] { return :titles }
  if names.has("title") {
    fail Mistake { problem: "titles need a section of their own" }
  }

  :roles(read_roles(names))
}

fn read_roles(names: [Str]) -> List<Role> {
  if names.is_empty() { fail Mistake { problem: "expected at least one role" } }

  names.map(name => Role.from_name(name)
    else fail Mistake { problem: "\"{name}\" isn't given, patronymic or family" })
}

fn Rules.read_cases(edit self, names: [Str]) {
  if not @cases.is_empty() { fail Mistake { problem: "the cases are already listed" } }

  for name in names {
    case = Case.from_name(name) else fail Mistake {
      problem: "\"{name}\" isn't one of the cases {Case.all[1..].map(it => it.name).join(", ")}",
    }

    if case == :nominative {
      fail Mistake { problem: "the nominative is the name as it's given" }
    }

    if @cases.has(case) { fail Mistake { problem: "{name} is listed twice" } }
    @cases.push(case)
  }
}

fn Rules.add_order(edit self, order: List<Role>) {
  if not @orders.has(order) { @orders.push(order) }
}

fn read_rule(line: Str) -> Rule {
  (head, forms) = line.cut(':')
  fields = unicode.words(head)
  (weight, rest) = read_weight(fields)
  if rest.size < 2 {
    fail Mistake { problem: "a rule needs a gender, and a name or an ending" }
  }

  if weight is none and forms is none { fail Mistake { problem: "an \"if\" rule needs forms" } }

  Rule { weight, genders: read_genders(rest[0]), patterns: copy rest[1..], forms }
}

fn Rules.add_rule(edit self, rule: Rule, role: Role) {
  for field in rule.patterns {
    for found in read_pattern(field) {
      change: Change? = if rule.forms is some(text) {
        @read_change(unicode.words(text), found)
      } else {
        none
      }

      if change is some(:whole(_)) and rule.patterns.size > 1 {
        fail Mistake { problem: "a name with forms of its own needs a line of its own" }
      }

      is_listed = found.is_whole and rule.weight == :sure
      slot = Slot { change, weight: if is_listed { :listed } else { rule.weight } }
      @add(Pattern { role, is_whole: found.is_whole, key: found.key }, rule.genders, slot)
    }
  }
}

fn Rules.add_titles(edit self, rule: Rule) {
  if rule.weight == :usual {
    fail Mistake { problem: "a title's rule can't say \"usually\"" }
  }

  forms = rule.forms else fail Mistake { problem: "a title needs forms, or \"fixed\"" }
  for title in rule.patterns {
    if title.starts_with("-") { fail Mistake { problem: "a title can't be an ending" } }

    spelled = title_words(title)
    change = @read_title_change(unicode.words(forms), spelled.size)
    if change is :whole(_) and rule.patterns.size > 1 {
      fail Mistake { problem: "a title with forms of its own needs a line of its own" }
    }

    key = spelled.map(word => word.key).join("-")
    edit entry = @titles.get_or_insert(key, Entry {})
    entry.add(key, rule.genders, Slot { change, weight: rule.weight })
  }
}

fn Rules.add(edit self, pattern: Pattern, genders: [Gender], slot: Slot) {
  if not pattern.is_whole {
    @longest_ending = max(@longest_ending, pattern.key.char_count())
  }

  edit entry = @entries.get_or_insert(pattern, Entry {})
  entry.add(pattern.key, genders, slot)
}

fn Entry.add(edit self, key: Str, genders: [Gender], slot: Slot) {
  for gender in genders {
    // If one of them won, the order of the lines would silently decide someone's name.
    if not @slot(gender).merge(slot) {
      fail Mistake { problem: "an earlier rule says something else about \"{key}\"" }
    }
  }
}

// Returns false if the two disagree.
fn Slot.merge(edit self, other: Slot) -> Bool {
  if disagree(@change, other.change) or disagree(@weight, other.weight) { return false }
  @change = other.change else @change
  @weight = other.weight else @weight
  true
}

fn disagree<T: Equal>(a: T?, b: T?) -> Bool { a is not none and b is not none and a != b }

// Also returns the fields that are left.
fn read_weight(fields: [Str]) -> (Weight?, [Str]) {
  match fields {
    ["if", ..] => (none, fields[1..])
    ["usually", ..] => (:usual, fields[1..])
    else => (:sure, fields)
  }
}

fn read_genders(field: Str) -> List<Gender> {
  if field == "either" { return [:male, :female] }

  gender = Gender.from_name(field)
    else fail Mistake { problem: "\"{field}\" isn't male, female or either" }

  [gender]
}

// Reads "Лев", "-а" or "-(г|к|х)а". The last has a match for each choice.
fn read_pattern(field: Str) -> List<Match> {
  ending =
    field.strip_prefix("-") else return [Match { is_whole: true, key: name_key(field), dropped: 0 }]

  (choices, rest) = if ending.strip_prefix("(") is some(inside) {
    inside.cut(')')
  } else {
    ("", some(ending))
  }

  replaced = ending_key(rest else fail Mistake { problem: "\"{field}\" has no closing bracket" })
  choices.split('|').list().map(kept => Match {
    is_whole: false,
    key: ending_key(kept) + replaced,
    dropped: replaced.char_count(),
  })
}

fn Rules.read_change(self, fields: [Str], found: Match) -> Change {
  if fields == ["fixed"] { return :fixed }
  if found.is_whole { return :whole(@read_forms(fields, read_name_form)) }
  :ending(Ending { dropped: found.dropped, forms: @read_forms(fields, read_ending_form) })
}

fn Rules.read_title_change(self, fields: [Str], word_count: Int) -> Change {
  if fields == ["fixed"] { return :fixed }
  :whole(@read_forms(fields, field => read_title_form(field, word_count)))
}

fn Rules.read_forms(
  self,
  fields: [Str],
  read_form: fn(Str) -> Text fails Mistake,
) -> Map<Case, Text> {
  if @cases.is_empty() {
    fail Mistake { problem: "list the cases before giving forms" }
  }

  if fields.size != @cases.size {
    fail Mistake { problem: "expected {@cases.size} forms, and found {fields.size}" }
  }

  var forms = Map<Case, Text>()
  for at, field in fields { forms[@cases[at]] = read_form(field) }
  forms
}

// Each word of a title is replaced by itself, so that the dashes stay as they were written.
fn read_title_form(field: Str, word_count: Int) -> Text {
  spelled = title_words(field)
  if spelled.size != word_count {
    fail Mistake { problem: "\"{field}\" doesn't have as many hyphens as its title" }
  }

  spelled.map(word => unicode.lower(word.text)).join("-")
}

fn title_words(title: Str) -> List<Word> {
  words.hyphenated_words(title)
    else fail Mistake { problem: "\"{title}\" isn't a word, or words joined by hyphens" }
}

fn read_name_form(field: Str) -> Text {
  _ = name_key(field)
  field
}

fn read_ending_form(field: Str) -> Text {
  ending = field.strip_prefix("-") else fail Mistake {
    problem: "\"{field}\" is an ending's form, so it has to begin with a hyphen",
  }

  _ = ending_key(ending)
  unicode.lower(ending)
}

// A name is matched a word at a time, so anything else could never match.
fn name_key(name: Str) -> Text {
  words.key_of_word(name) else fail Mistake { problem: "\"{name}\" isn't a single word" }
}

// An ending may be empty or begin with an apostrophe, so it's read with a letter before it.
fn ending_key(ending: Str) -> Text {
  key = words.key_of_word("0{ending}")
    else fail Mistake { problem: "\"{ending}\" isn't the end of a word" }

  key[1..]
}
