// A language's rules, indexed by the names and endings that they match.

part rule_syntax

import unicode

import ./grammar { Case, Gender, Role }
import ./words { Word }

pub type Rules {
  cases: List<Case> = [],
  internal readonly orders: List<List<Role>> = [],
  // True if they have the line `cautious`, which doubts the best order more. See rivals.stet.
  internal readonly is_cautious: Bool = false,
  particles: Set<Text> = Set(),
  entries: Map<Pattern, Entry> = Map(),
  // By the keys of a title's words, joined by hyphens. Its forms are joined in the same way.
  titles: Map<Text, Entry> = Map(),
  // In letters. No longer ending is looked up.
  longest_ending: Int = 0,
}

// A whole name, or an ending together with the letters that have to come before it.
type Pattern { role: Role, is_whole: Bool, key: Text }

// What the rules say about one pattern or title.
type Entry { male: Slot = Slot {}, female: Slot = Slot {} }
type Slot { change: Change? = none, weight: Weight? = none }

// How much a match says about a word. `listed` is a sure rule for the whole name.
pub type Weight = usual | sure | listed

// What a word's spelling says in one role. `gender` is none if both men and women have such a name.
pub data Sign { gender: Gender?, weight: Weight }

// One word of a listed title. `at` counts from 0, so it's only more than that after a hyphen.
pub data TitleWord { title: Text, at: Int }

type Change = fixed | whole(Map<Case, Text>) | ending(Ending)
type Ending { dropped: Int, forms: Map<Case, Text> }

fn Entry.slot(self, gender: Gender) -> edit Slot {
  match gender {
    :male => @male
    :female => @female
  }
}

internal fn Rules.has_case(self, case: Case) -> Bool { case == :nominative or @cases.has(case) }

internal fn Rules.orders_of_size(self, size: Int) -> List<List<Role>> {
  @orders.filter(order => order.size == size)
}

internal fn Rules.is_particle(self, word: Word) -> Bool { @particles.has(word.key) }

// True if any rule, in any role, has the word as a whole name.
internal fn Rules.lists(self, word: Word) -> Bool {
  Role.all.any(role => @entries.has(Pattern { role, is_whole: true, key: word.key }))
}

// True if the word has both Latin and Cyrillic letters, and no rule gives it forms of its own.
internal spec fn Rules.cannot_decline(self, word: Word) -> Bool {
  word.mixes_alphabets() and every role: Role {
    if @entries.get(Pattern { role, is_whole: true, key: word.key }) is some(entry) {
      entry.male.change is none and entry.female.change is none
    }
  }
}

// Returns none if no rule gives this form.
internal fn Rules.inflect(self, word: Word, role: Role, gender: Gender, case: Case) -> Text? {
  claim if @cannot_decline(word) { result is none }

  for pattern in @patterns_of(word, role) {
    entry = @entries.get(pattern) else continue
    change = entry.slot(gender).change else continue

    return match change {
      :fixed => word.text
      :whole(forms) => word.replaced_by(try forms.get(case))
      :ending(ending) => word.with_ending(ending.dropped, try ending.forms.get(case))
    }
  }

  none
}

internal fn Rules.has_title(self, key: Str) -> Bool { @titles.has(key) }

// Returns none if the title shows no gender.
internal fn Rules.title_gender(self, key: Str) -> Gender? { @titles.get(key)?.sign()?.gender }

// Returns none if the title has no form for this gender.
internal fn Rules.inflect_title(
  self,
  word: Word,
  place: TitleWord,
  gender: Gender,
  case: Case,
) -> Text? {
  entry = try @titles.get(place.title)
  match try entry.slot(gender).change {
    :fixed => word.text
    :whole(forms) => word.lend_capitals((try forms.get(case)).split_text("-")[place.at])
    :ending(_) => panic("a title is never an ending")
  }
}

// True if any rule for this role matches the word.
internal fn Rules.covers(self, word: Word, role: Role) -> Bool {
  @patterns_of(word, role).any(pattern => @entries.has(pattern))
}

// Returns none if no rule says anything about the word.
internal fn Rules.sign(self, word: Word, role: Role) -> Sign? {
  for pattern in @patterns_of(word, role) {
    if @entries.get(pattern)?.sign() is some(sign) { return sign }
  }

  none
}

fn Entry.sign(self) -> Sign? {
  match (@male.weight, @female.weight) {
    (none, none) => none
    (some(weight), none) => Sign { gender: :male, weight }
    (none, some(weight)) => Sign { gender: :female, weight }
    (some(male), some(female)) => Sign {
      gender: none,
      weight: if male is :usual { female } else { male },
    }
  }
}

// Lists what a word could match, most specific first. An ending is never the whole word.
fn Rules.patterns_of(self, word: Word, role: Role) -> List<Pattern> {
  claim if word.mixes_alphabets() { result == [Pattern { role, is_whole: true, key: word.key }] }

  var patterns: List<Pattern> = [Pattern { role, is_whole: true, key: word.key }]

  // A look-alike from the other alphabet may hide the right ending, and let a wrong one match.
  if word.mixes_alphabets() { return patterns }

  for size in reverse 0..=min(@longest_ending, word.key_length() - 1) {
    patterns.push(Pattern { role, is_whole: false, key: word.last_letters(size) })
  }

  patterns
}

// True if `plain` is these rules without the line `cautious`.
internal spec fn Rules.is_cautious_version_of(self, plain: Rules) -> Bool {
  @is_cautious and identical(plain, Rules { ..self, is_cautious: false })
}
