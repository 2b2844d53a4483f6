// What the tests share. Each test file keeps its own inputs.

import declension { Answer, Case, Gender, PartForm, Person, Rules, decline, decline_short }
import unicode

import ../samples

pub const russian = Rules.parse(samples.russian)
pub const polish = Rules.parse(samples.polish)

pub fn supplying(name: Str, part: Str, form: Str, case: Case = :dative) -> Person {
  Person { name, part_forms: [PartForm { part, case, form }] }
}

// Asks for the full form or the short one.
pub fn ask(rules: Rules, person: Person, case: Case, is_short: Bool) -> Answer {
  if is_short { decline_short(rules, person, case) } else { decline(rules, person, case) }
}

fn text_or_reason(answer: Answer) -> Text {
  if answer is :flagged(flag) { flag.reason.name } else { answer.text() }
}

// Gives a flag's reason, or else the text, with its confidence unless that's `likely`.
pub fn shown(answer: Answer) -> Text {
  :declined(form) = answer else return text_or_reason(answer)
  if form.confidence is :likely { form.text } else { "{form.text} ({form.confidence})" }
}

// Gives a flag's reason, or else the text with its confidence and gender.
pub fn shown_with_gender(answer: Answer) -> Text {
  :declined(form) = answer else return text_or_reason(answer)
  "{form.text} ({form.confidence}, {form.gender?.name else "either"})"
}

// Gives a flag's reason and its candidates, in order.
pub fn offer(answer: Answer) -> Text {
  :flagged(flag) = answer else return "not flagged: {answer.text()}"
  "{flag.reason}: {flag.candidates.map(candidate => candidate.text).join(" | ")}"
}

// Declines a name in each of the cases, and joins the forms, or the flags' reasons, with commas.
pub fn paradigm(rules: Rules, name: Str, cases: [Case], gender: Gender? = none) -> Text {
  cases.map(case => text_or_reason(decline(rules, Person { name, gender }, case))).join(", ")
}

// Joins the scraps that generated numbers pick.
pub fn assemble(scraps: [Text], picks: [u8]) -> Text {
  picks.map(pick => scraps[Int(pick) % scraps.size]).join("")
}

// Keeps just these marks of a text, in their order.
pub fn punctuation(text: Str, marks: Str) -> List<Char> {
  text.chars.filter(c => marks.chars.has(c))
}

// Puts each word after each name, with each of the gaps.
pub fn with_another(names: [Text], words: [Text], gaps: List<Text> = [" "]) -> List<Text> {
  names.flat_map(name => gaps.flat_map(gap => words.map(word => "{name}{gap}{word}")))
}

// Lists every name of one, two or three words. The third is one of `thirds`.
pub fn names_from(words: [Text], thirds: [Text], gaps: List<Text> = [" "]) -> List<Text> {
  pairs = with_another(words, words, gaps)
  words + pairs + with_another(pairs, thirds, gaps)
}

pub fn words_of(name: Str) -> List<Text> { name.replace("-", " ").words().map(word => "{word}") }

// Looks through all of Unicode, including what's unassigned.
pub fn chars_where(matches: fn(Char) -> Bool) -> List<Char> {
  var chars = List<Char>()
  for code in 0..=0x10ffff {
    if Char.of(u32(code)) is some(c) and matches(c) { chars.push(c) }
  }

  chars
}

pub fn assigned_chars() -> List<Char> {
  chars_where(c => unicode.category(c) is not :unassigned | :private_use)
}
