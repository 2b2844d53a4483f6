// Proves that a title's gender does nothing to a form that stating it wouldn't have done.

part of declension

// If a name is declined under its title's gender, it gets the same form with that gender stated.
pub proof fn title_acts_as_stated(rules: Rules, person: Person, stating: Person, case: Case) {
  require person.gender is none and identical(person, Person { ..stating, gender: none })

  claim if read_name(person, case, rules) returns name
      and counted_gender(name, person) == stating.gender
      and decline(rules, person, case) returns :declined(form)
      and decline(rules, stating, case) returns answer {
    answer is :declined(same) and same.text == form.text and same.confidence == form.confidence
  }

  if read_name(person, case, rules) returns name
      and read_name(stating, case, rules) returns same_name
      and counted_gender(name, person) == stating.gender {
    prove name == same_name
    stating_keeps_inference(rules, name, person, stating, case)
  }
}

proof fn stating_keeps_inference(
  rules: Rules,
  name: Name,
  person: Person,
  stating: Person,
  case: Case,
) {
  require person.gender is none and identical(person, Person { ..stating, gender: none })
  require counted_gender(name, person) == stating.gender

  claim if infer(name, person, case, rules) returns :declined(form)
      and infer(name, stating, case, rules) returns answer {
    answer is :declined(same) and same.text == form.text and same.confidence == form.confidence
  }

  if infer(name, person, case, rules) returns :declined(form)
      and infer(name, stating, case, rules) returns _ {
    if orders_of(name, person, case, rules) returns orders
        and orders_of(name, stating, case, rules) returns same_orders {
      prove orders == same_orders
      if readings.possible(name, orders, person.gender, case, rules) returns wide
          and readings.possible(name, same_orders, stating.gender, case, rules) returns narrow {
        prove narrow.size > 0
        prove every reading in narrow { wide.has(reading) }
        prove every reading in narrow { reading.form(name, case, rules) == form.text }
      }
    }
  }
}
