// A listed given name that fits best as the surname.

import declension { Case, Gender, Person, Role, Rules, decline, decline_short }

import ../samples
import ./helpers { offer, polish, russian, shown }

fn full(name: Str, case: Case = :dative) -> Text { shown(decline(russian, Person { name }, case)) }

fn short(name: Str, case: Case = :dative) -> Text {
  shown(decline_short(russian, Person { name }, case))
}

test "a name is flagged if its surname is a listed given name, with another form as one" {
  person = each(
    Person { name: "Георгий Роман" },
    Person { name: "Ирина Мишель" },
    Person { name: "Анна Марина" },
    Person { name: "Марина Иванова мл." },
    Person { name: "Ирина Роман", gender: :female },
  )

  expect shown(decline(russian, person, :dative)) == "unclear_roles"
  expect shown(decline_short(russian, person, :dative)) == "unclear_roles"
}

test "only the form that was asked for counts" {
  expect full("Константин Роман") == "Константину Роману"
  expect short("Константин Роман") == "unclear_roles"
  expect full("Константин Роман", :instrumental) == "unclear_roles"
  expect short("Константин Петров II", :nominative) == "unclear_roles"
}

test "stated roles or a spelled-out patronymic rule it out" {
  person = Person { name: "Георгий Роман", roles: [:given, :family] }
  expect shown(decline(russian, person, :dative)) == "Георгию Роману"
  expect full("Марина Анна Петровна") == "Мариной Анне Петровне"
  expect short("Роман Иван Петрович") == "Роману И. П."
}

test "a listed name that's read as the given name is in no doubt, and a conflict stays one" {
  expect full("Марина Иванова") == "Марине Ивановой"
  expect full("Анна Мартин") == "conflicting_gender"
}

test "the form as a given name is a candidate" {
  expect decline(russian, Person { name: "Георгий Роман" }, :dative) is :flagged(flag)
    and flag.candidates.map(candidate => candidate.text) == ["Георгому Роману", "Георгию Роману"]
}

test "a listed surname with the same form as a given name only puts the short form in doubt" {
  expect full("Иван Яков") == "Ивану Якову"
  expect offer(decline_short(russian, Person { name: "Иван Яков" }, :dative))
    == "unclear_roles: И. Якову | Ивану Якову"
}

test "a surname is only tried as a given name if all of its words are listed" {
  expect offer(decline(russian, Person { name: "Анна Марина-Ирина" }, :dative))
    == "unclear_roles: Анне Мариной-Ириной | Анне Марине-Ирине"
  expect full("Анна Марина-Петрова") == "Анне Мариной-Петровой"
  expect short("Анна Марина-Петрова") == "А. Мариной-Петровой"
}

test "with cautious rules, a spelled-out patronymic doesn't settle the surname" {
  cautious = Rules.parse(samples.russian + "cautious")
  expect offer(decline(cautious, Person { name: "Марина Анна Петровна" }, :dative))
    == "unclear_roles: Мариной Анне Петровне | Марине Анне Петровне"

  person = Person { name: "Роман Иван Петрович" }
  expect shown(decline(cautious, person, :dative)) == "Роману Ивану Петровичу"
  expect shown(decline_short(cautious, person, :dative)) == "unclear_roles"
}

test "the gender that it would show as a given name isn't held against it" {
  expect full("Анна А. Роман") == "Анне А. Роман"
}

// This is the limit that README.md gives.
test "an unlisted given name can still be taken for a surname" {
  expect full("Василина Коваль") == "Василиной Коваль"
  expect decline_short(polish, Person { name: "Jan Izaak Nowak" }, :dative).text()
    == "J. Izaakowi Nowakowi"
}

// The names that the starter rules list in their [given] section, with the gender of each.
fn listed_names() -> List<(Text, Gender)> {
  after = samples.russian.cut_text("\n[given]\n").1 else panic("the section is there")
  after.cut_text("\n[").0.lines().flat_map(line => {
    fields = line.cut(':').0.words().list()
    gender = Gender.from_name(fields.first() else "") else return List<(Text, Gender)>()
    fields[1..].map(name => ("{name}", gender))
  })
}

test "a person with a listed given name is flagged, or gets the form that their true roles give" {
  surname = each("Роман", "Борис", "Лука", "Мишель", "Марина", "Шмидт", "Петров", "Петрова")
  case = each(Case.nominative, Case.dative, Case.instrumental)
  var declined = 0
  for (given, gender) in listed_names() {
    ways: List<(Text, List<Role>)> = [
      ("{given} {surname}", [:given, :family]),
      ("{surname} {given}", [:family, :given]),
      ("{given} А. {surname}", [:given, :patronymic, :family]),
      ("{surname} {given} А.", [:family, :given, :patronymic]),
    ]

    for (name, roles) in ways {
      (person, stating) = (Person { name, gender }, Person { name, gender, roles })
      if decline_short(russian, person, case) is :declined(form) {
        expect form.text == decline_short(russian, stating, case).text()
      }

      // The surname's own form is left out, since it may have been read as the given name.
      if decline(russian, person, case) is :declined(form) {
        at = roles.find(:given) else panic("each way has one")
        expect form.text.words().get(at) == decline(russian, stating, case).text().words().get(at)
        declined += 1
      }
    }
  }

  expect declined > 300
}
