import declension { Answer, Case, Gender, Person, Reason, Rules, decline }

// Declines a name in each of the cases, and joins the forms with commas.
pub fn paradigm(rules: Rules, name: Str, cases: [Case], gender: Gender? = none) -> Text {
  cases.map(case => show(decline(rules, Person { name, gender }, case))).join(", ")
}

fn show(answer: Answer) -> Text {
  match answer {
    :declined(declined) => declined.text
    :flagged(flagged) => flagged.reason.name
  }
}

// Gives a flag's reason and its candidates, in order.
pub fn offer(answer: Answer) -> Text {
  :flagged(flag) = answer else return "not flagged: {answer.text()}"
  "{flag.reason}: {flag.candidates.map(candidate => candidate.text).join(" | ")}"
}
