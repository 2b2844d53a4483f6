// Addresses a gift to each guest, and asks about the names that are in doubt.

import ../declension { PartForm, Person, Rules, decline }
import ../samples

fn address(rules: Rules, preposition: Str, guest: Person) {
  match decline(rules, guest, :genitive) {
    :declined(form) => Console.print("{preposition} {form.text} ({form.confidence})")
    :flagged(flag) => {
      choices = flag.candidates.map(candidate => candidate.text).join(" or ")
      Console.print("Please check {flag.text} ({flag.reason}): {choices}")
    }
  }
}

fn main() {
  russian = Rules.parse(samples.russian)
  address(russian, "для", Person { name: "Салтыков-Щедрин Михаил Евграфович" })
  address(russian, "для", Person { name: "Эльвира Шмидт" })
  address(russian, "для", Person { name: "Эльвира Шмидт", roles: [:given, :family] })
  address(russian, "для", Person { name: "Саша Шевченко" })
  address(russian, "для", Person { name: "Саша Шмидт" })
  address(russian, "для", Person { name: "Саша Шмидт", gender: :male })

  polish = Rules.parse(samples.polish)
  address(polish, "dla", Person { name: "Maria Skłodowska-Curie" })
  address(polish, "dla", Person { name: "Anna Kowalski" })

  // The rules would say "Gołąba", but this family says "Gołębia".
  address(polish, "dla", Person {
    name: "Jan Gołąb",
    part_forms: [PartForm { part: "Gołąb", case: :genitive, form: "Gołębia" }],
  })
}
