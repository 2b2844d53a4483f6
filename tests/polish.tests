import declension { Case, Gender, Rules }

import ../samples
import ./paradigms { paradigm }

fn forms(name: Str) -> Text { paradigm(Rules.parse(samples.polish), name, Case.all[1..]) }

fn to(name: Str, gender: Gender? = none) -> Text {
  paradigm(Rules.parse(samples.polish), name, [:dative], gender)
}

test "Polish given names" {
  expect forms("Piotr") == "Piotra, Piotrowi, Piotra, Piotrem, Piotrze, Piotrze"
  expect forms("Marek") == "Marka, Markowi, Marka, Markiem, Marku, Marku"
  expect forms("Michał") == "Michała, Michałowi, Michała, Michałem, Michale, Michale"
  expect forms("Jerzy") == "Jerzego, Jerzemu, Jerzego, Jerzym, Jerzym, Jerzy"
  expect forms("Agnieszka") == "Agnieszki, Agnieszce, Agnieszkę, Agnieszką, Agnieszce, Agnieszko"
  expect forms("Maria") == "Marii, Marii, Marię, Marią, Marii, Mario"
  expect forms("Maja") == "Mai, Mai, Maję, Mają, Mai, Majo"
  expect forms("Kasia") == "Kasi, Kasi, Kasię, Kasią, Kasi, Kasiu"
}

test "Polish family names" {
  expect forms("Górski") == "Górskiego, Górskiemu, Górskiego, Górskim, Górskim, Górski"
  expect forms("Górska") == "Górskiej, Górskiej, Górską, Górską, Górskiej, Górska"
}

test "full Polish names, with nothing stated" {
  expect to("Jan Nowak") == "Janowi Nowakowi"
  expect to("NOWAK ANNA") == "NOWAK ANNIE"
  expect to("Lech Wałęsa") == "Lechowi Wałęsie"
  expect to("Tadeusz Kościuszko") == "Tadeuszowi Kościuszce"
  expect to("Jan Nowak-Jeziorański") == "Janowi Nowakowi-Jeziorańskiemu"
  expect to("Maria Skłodowska-Curie") == "Marii Skłodowskiej-Curie"
  expect to("Krzysztof Kamil Baczyński") == "Krzysztofowi Kamilowi Baczyńskiemu"
  expect to("Olga Tokarczuk") == "Oldze Tokarczuk"
  expect to("Paweł Wróbel") == "Pawłowi Wróblowi"
  expect to("Kuba Stępień") == "Kubie Stępniowi"
}

test "Polish names in doubt, and the same with a stated gender" {
  expect to("Anna Kowalski") == "conflicting_gender"
  expect to("Anna Kowalski", :female) == "Annie Kowalski"
  expect to("Jan Maria Rokita") == "conflicting_gender"
  expect to("Jan Maria Rokita", :male) == "Janowi Marii Rokicie"
  expect to("J. Nowak") == "unknown_gender"
}
