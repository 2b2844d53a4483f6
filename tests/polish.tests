import declension { Answer, Case, Declined, Gender, Person, Rules, decline }

import ../samples
import ./helpers { paradigm, polish }

fn forms(name: Str) -> Text { paradigm(polish, name, Case.all[1..]) }

fn form(name: Str, case: Case, gender: Gender? = none) -> Text {
  paradigm(polish, name, [case], gender)
}

fn to(name: Str, gender: Gender? = none) -> Text { form(name, :dative, gender) }

fn genitive(person: Person) -> Answer { decline(polish, person, :genitive) }

test "Polish given names" {
  expect forms("Piotr") == "Piotra, Piotrowi, Piotra, Piotrem, Piotrze, Piotrze"
  expect forms("Marek") == "Marka, Markowi, Marka, Markiem, Marku, Marku"
  expect forms("Michał") == "Michała, Michałowi, Michała, Michałem, Michale, Michale"
  expect forms("Jerzy") == "Jerzego, Jerzemu, Jerzego, Jerzym, Jerzym, Jerzy"
  expect forms("Agnieszka") == "Agnieszki, Agnieszce, Agnieszkę, Agnieszką, Agnieszce, Agnieszko"
  expect forms("Maria") == "Marii, Marii, Marię, Marią, Marii, Mario"
  expect forms("Maja") == "Mai, Mai, Maję, Mają, Mai, Majo"
  expect forms("Kasia") == "Kasi, Kasi, Kasię, Kasią, Kasi, Kasiu"
}

test "Polish family names" {
  expect forms("Górski") == "Górskiego, Górskiemu, Górskiego, Górskim, Górskim, Górski"
  expect forms("Górska") == "Górskiej, Górskiej, Górską, Górską, Górskiej, Górska"
}

test "full Polish names, with nothing stated" {
  expect to("Jan Nowak") == "Janowi Nowakowi"
  expect to("NOWAK ANNA") == "NOWAK ANNIE"
  expect to("Lech Wałęsa") == "Lechowi Wałęsie"
  expect to("Tadeusz Kościuszko") == "Tadeuszowi Kościuszce"
  expect to("Jan Nowak-Jeziorański") == "Janowi Nowakowi-Jeziorańskiemu"
  expect to("Maria Skłodowska-Curie") == "Marii Skłodowskiej-Curie"
  expect to("Krzysztof Kamil Baczyński") == "Krzysztofowi Kamilowi Baczyńskiemu"
  expect to("Olga Tokarczuk") == "Oldze Tokarczuk"
  expect to("Paweł Wróbel") == "Pawłowi Wróblowi"
  expect to("Kuba Stępień") == "Kubie Stępniowi"
}

test "Polish names in doubt, and the same with a stated gender" {
  expect to("Anna Kowalski") == "conflicting_gender"
  expect to("Anna Kowalski", :female) == "Annie Kowalski"
  expect to("Jan Maria Rokita") == "conflicting_gender"
  expect to("Jan Maria Rokita", :male) == "Janowi Marii Rokicie"
  expect to("J. Nowak") == "unknown_gender"
}

test "a surname may come before two given names" {
  name = "Kowalska Anna Maria"
  expect genitive(Person { name }) == :declined(Declined {
    text: "Kowalskiej Anny Marii",
    confidence: :likely,
    gender: :female,
    roles: [:family, :given, :given],
  })

  expect form(name, :genitive, :female) == "Kowalskiej Anny Marii"
  expect form(name, :dative) == "Kowalskiej Annie Marii"
  expect form(name, :accusative) == "Kowalską Annę Marię"
  expect form(name, :vocative) == "Kowalska Anno Mario"
  expect form("Kowalska A. M.", :genitive) == "Kowalskiej A. M."
  expect form("Kościuszko Tadeusz Andrzej", :genitive) == "Kościuszki Tadeusza Andrzeja"
}

test "two surnames may come before or after a given name" {
  expect form("Maria Skłodowska Curie", :genitive) == "Marii Skłodowskiej Curie"
  expect form("Nowak Kowalska Anna", :accusative) == "Nowak Kowalską Annę"
}

test "a surname may come after two given names, even if it's a given name too" {
  expect form("Anna Maria Kowalska", :genitive) == "Anny Marii Kowalskiej"
  expect form("Jan Piotr Nowak", :dative) == "Janowi Piotrowi Nowakowi"
  expect form("Anna Maria Marek", :genitive, :female) == "Anny Marii Marek"
  person = Person { name: "Anna Maria Marek", roles: [:given, :given, :family] }
  expect genitive(person).text() == "Anny Marii Marek"

  // With nothing stated, Anna could be the surname, and then the given names disagree.
  expect form("Anna Maria Marek", :genitive) == "conflicting_gender"
}

test "a surname that conflicts with the two given names after it is flagged" {
  name = "Kowalski Anna Maria"
  expect genitive(Person { name }).text() == name
  expect form(name, :genitive) == "conflicting_gender"
  expect form(name, :genitive, :female) == "Kowalski Anny Marii"
}

test "three parts are flagged if equally good readings differ, unless the roles are stated" {
  name = "Leon Jan Wróbel"
  expect form(name, :genitive) == "unclear_roles"
  expect genitive(Person { name, roles: [:given, :given, :family] }).text() == "Leona Jana Wróbla"
}

test "stated roles beat the order that fits best" {
  person = Person { name: "Mariska Anna Marek", roles: [:given, :given, :family] }
  expect genitive(person).text() == "Mariski Anny Marek"
}

test "a Polish name of four parts is flagged" {
  expect form("Anna Maria Kowalska Nowak", :genitive) == "no_order"
}

test "a woman's surname may be an adjective" {
  expect form("Ewa Konieczna", :genitive) == "Ewy Koniecznej"
  expect form("Ewa Konieczna", :accusative) == "Ewę Konieczną"
  expect form("Ewa Konieczna", :vocative) == "Ewo Konieczna"
  expect form("Anna Biała", :genitive) == "Anny Białej"
  expect form("Biała Anna", :dative) == "Białej Annie"
  expect form("Anna Cicha-Nowak", :locative) == "Annie Cichej-Nowak"
}

test "a feminine adjective is sure evidence of a woman" {
  expect genitive(Person { name: "A. Wesoła" })
    is :declined(Declined { text: "A. Wesołej", gender: some(:female), .. })
  expect genitive(Person { name: "Jan Konieczna" }).text() == "Jan Konieczna"
  expect form("Jan Konieczna", :genitive) == "conflicting_gender"
}

test "nouns that look like adjectives, and men's adjectives, keep their own forms" {
  expect form("Anna Sarna", :genitive) == "Anny Sarny"
  expect form("Anna Sowa", :accusative) == "Annę Sowę"
  expect form("Jan Konieczny", :genitive) == "Jana Koniecznego"
}

// Every surname in -czna is an adjective, whatever letter comes before that.
fn adjectives() -> List<Text> {
  ["Biała", "Cicha", "Czarna", "Wesoła"]
    + "aąbcćdeęfghijklłmnńoóprsśtuwyzźż".chars.map(letter => "Kon{letter}czna")
}

test "each adjective has a woman's forms wherever it stands, and settles her gender" {
  (before, after) = each(("", ""), ("A. ", ""), ("", " A. M."), ("A. Nowak ", ""), ("", "-Król A."))
  for surname in adjectives() {
    stem = surname.trim_suffix("a")
    expected = ["ej", "ej", "ą", "ą", "ej", "a"].map(ending => "{before}{stem}{ending}{after}")
    expect paradigm(polish, "{before}{surname}{after}", Case.all[1..]) == expected.join(", ")
    expect paradigm(polish, "Jan {surname}", [:genitive]) == "conflicting_gender"
  }
}

test "any other surname in -a is a noun, which men have too" {
  surname = each("Sarna", "Mała", "Musiała", "Mucha", "Kocicha", "Smoła", "Niewesoła", "Szczęsna")
  stem = surname.trim_suffix("a")
  expect form("Anna {surname}", :genitive) == "Anny {stem}y"
  expect form("Jan {surname}", :accusative) == "Jana {stem}ę"
}

test "a user adds an adjective with the line that README.md shows" {
  rules = Rules.parse(samples.polish + "female Mała : Małej Małej Małą Małą Małej Mała")
  expect paradigm(rules, "Anna Mała", Case.all[1..])
    == "Anny Małej, Annie Małej, Annę Małą, Anną Małą, Annie Małej, Anno Mała"
}

test "a surname that fits better as a given name isn't silently declined as one" {
  expect form("Anna Oliwia Kowalska-Lech", :genitive, :female) == "Anny Oliwii Kowalskiej-Lech"
  expect form("Kowalska-Lech Anna Oliwia", :genitive, :female) == "unclear_roles"
  expect form("Oliwia Nikola Kowalska-Lech", :genitive, :female) == "unclear_roles"
  expect form(each("Oliwia Kowalska-Lech", "Skłodowska Curie"), :genitive, :female)
    == "unclear_roles"
}

test "a given name that looks like a surname doesn't hide the real one" {
  expect form("Jan Izaak Wróbel", :genitive) == "Jana Izaaka Wróbla"
  expect form(each("Wróbel Jan Izaak", "Izaak Jan Wróbel"), :genitive) == "unclear_roles"
  expect form("Hugo Jan Kowalska", :genitive) == "conflicting_gender"
}

test "a surname that's made of given names doesn't take its form from its place" {
  expect form("Nowak Wanda-Aleksander Jan", :genitive, :male) == "Nowaka Wandy-Aleksandra Jana"
  expect form("Jan Nowak Wanda-Aleksander", :genitive, :male) == "unclear_roles"
}

test "a pet name beside a surer given name may be a surname, until it's listed" {
  expect form(each("Zosia Anna Kowalska", "Garcia Anna Mariska"), :genitive) == "unclear_roles"
  rules = Rules.parse(samples.polish + "[given]\nfemale Zosia")
  expect paradigm(rules, "Zosia Anna Kowalska", [:genitive]) == "Zosi Anny Kowalskiej"
}

test "a conflict that's already found gets no further candidates" {
  answer = genitive(Person { name: "Kowalski A. Maria" })
  expect answer is :flagged(flag)
    and flag.candidates.map(it => it.text) == ["Kowalskiego A. Marii", "Kowalski A. Marii"]
}

test "rules that aren't cautious go by the best order alone" {
  rules = Rules.parse(samples.polish.replace("\ncautious", "\n"))
  expect paradigm(rules, "Wróbel Jan Izaak", [:genitive]) == "Wróbela Jana Izaaka"
}

test "an unlisted given name is no reason to doubt a name" {
  expect form("Leon A. Nowak", :genitive) == "Leona A. Nowaka"
  expect form("Zosia Nowak Kowalska", :genitive) == "Zosi Nowak Kowalskiej"
  expect genitive(Person { name: "Oliwia Anna Nowak" })
    is :declined(Declined { text: "Oliwii Anny Nowak", roles: some([:given, :given, :family]), .. })
}

test "a conflict isn't explained away by taking a surname for the given name" {
  name = each("Anna Kowalski Lech", "Kowalski Lech Anna", "Jan Anna Maria", "Anna Jan Marek")
  expect form(name, :genitive) == "conflicting_gender"
}

test "the place of an initial doesn't decide between a man and a woman" {
  name = each("A. Anna-Nowak Jan-Nowak", "Anna-Nowak Jan-Nowak A.")
  expect form(name, :genitive) == "conflicting_gender"
}

test "a particle stays as it is at the end of a name" {
  expect form("Beethoven, Ludwig van", :genitive) == "Beethovena, Ludwiga van"
}

test "a surname that's also a man's name gets a woman flagged until something is stated" {
  name = "Anna Kowalska Lech"
  expect form(name, :genitive) == "conflicting_gender"
  expect genitive(Person { name, roles: [:given, :family, :family] }).text()
    == "Anny Kowalskiej Lech"
}

test "an initial may be read as the surname" {
  expect genitive(Person { name: "A. Marek" }) == :declined(Declined {
    text: "A. Marka",
    confidence: :likely,
    gender: :male,
    roles: [:family, :given],
  })

  expect form("A. Marek", :genitive, :female) == "A. Marek"
}
