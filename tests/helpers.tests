// What the tests share. Each test file keeps its own inputs.

import declension { Answer, Case, Gender, Person, Rules, decline }

import ../samples

pub const russian = Rules.parse(samples.russian)
pub const polish = Rules.parse(samples.polish)

fn text_or_reason(answer: Answer) -> Text {
  if answer is :flagged(flag) { flag.reason.name } else { answer.text() }
}

// Gives a flag's reason, or else the text, with its confidence unless that's `likely`.
pub fn shown(answer: Answer) -> Text {
  :declined(form) = answer else return text_or_reason(answer)
  if form.confidence is :likely { form.text } else { "{form.text} ({form.confidence})" }
}

// Gives a flag's reason, or else the text with its confidence and gender.
pub fn shown_with_gender(answer: Answer) -> Text {
  :declined(form) = answer else return text_or_reason(answer)
  "{form.text} ({form.confidence}, {form.gender?.name else "either"})"
}

// Gives a flag's reason and its candidates, in order.
pub fn offer(answer: Answer) -> Text {
  :flagged(flag) = answer else return "not flagged: {answer.text()}"
  "{flag.reason}: {flag.candidates.map(candidate => candidate.text).join(" | ")}"
}

// Declines a name in each of the cases, and joins the forms, or the flags' reasons, with commas.
pub fn paradigm(rules: Rules, name: Str, cases: [Case], gender: Gender? = none) -> Text {
  cases.map(case => text_or_reason(decline(rules, Person { name, gender }, case))).join(", ")
}
