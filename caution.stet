// Proves that the line `cautious` only ever turns a form into a flag.

part of declension

// If cautious rules decline a name, the same rules without that line give it the same form.
pub proof fn caution_only_flags(cautious: Rules, plain: Rules, person: Person, case: Case) {
  require cautious.is_cautious_version_of(plain)

  claim if decline(cautious, person, case) returns :declined(form)
      and decline(plain, person, case) returns answer {
    answer is :declined(same) and same.text == form.text
  }

  if read_name(person, case, cautious) returns name
      and read_name(person, case, plain) returns same_name {
    prove name == same_name
    caution_keeps_inference(cautious, plain, name, person, case)
  }
}

proof fn caution_keeps_inference(
  cautious: Rules,
  plain: Rules,
  name: Name,
  person: Person,
  case: Case,
) {
  require cautious.is_cautious_version_of(plain)

  claim if infer(name, person, case, cautious) returns :declined(form)
      and infer(name, person, case, plain) returns answer {
    answer is :declined(same) and same.text == form.text
  }

  caution_only_adds_orders(cautious, plain, name, person.gender, case)
  if infer(name, person, case, cautious) returns :declined(form)
      and infer(name, person, case, plain) returns _ {
    if orders_of(name, person, case, cautious) returns more
        and orders_of(name, person, case, plain) returns fewer {
      prove every order in fewer { more.has(order) }
      prove fewer.size > 0
      if readings.possible(name, more, person.gender, case, cautious) returns wide
          and readings.possible(name, fewer, person.gender, case, plain) returns narrow {
        prove narrow == readings.possible(name, fewer, person.gender, case, cautious)
        prove narrow.size > 0

        // This step keeps the next one's search short.
        prove every reading in narrow {
          more.has(reading.roles)
            and readings.leaves_open(
              name, reading.roles, reading.gender, person.gender, case, cautious,
            )
        }

        prove every reading in narrow { wide.has(reading) }
        prove every reading in narrow { reading.form(name, case, cautious) == form.text }
      }
    }
  }
}
