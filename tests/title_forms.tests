// Which parts of a name are titles, and the forms that they take.

import declension { Answer, Case, Declined, Gender, Person, Role, Rules, decline }
import unicode

import ../samples
import ./helpers { chars_where, paradigm, polish, russian }

fn dative(rules: Rules, name: Str, gender: Gender? = none) -> Text {
  paradigm(rules, name, [:dative], gender)
}

fn likely(text: Str, gender: Gender?, roles: List<Role>?) -> Answer {
  :declined(Declined { text, confidence: :likely, gender, roles })
}

fn polish_forms(title: Str, gender: Gender) -> Text {
  paradigm(polish, title, Case.all[1..], gender)
}

fn russian_forms(title: Str, gender: Gender) -> Text {
  paradigm(russian, title, Case.all[1..6], gender)
}

test "the Polish titles have their forms in every case" {
  expect polish_forms("pan", :male) == "pana, panu, pana, panem, panu, panie"
  expect polish_forms("ksiądz", :male) == "księdza, księdzu, księdza, księdzem, księdzu, księże"
  expect polish_forms("szanowny", :male)
    == "szanownego, szanownemu, szanownego, szanownym, szanownym, szanowny"
  expect polish_forms("pani", :female) == "pani, pani, panią, panią, pani, pani"
  expect polish_forms("szanowna", :female)
    == "szanownej, szanownej, szanowną, szanowną, szanownej, szanowna"
  expect polish_forms("profesor", :male)
    == "profesora, profesorowi, profesora, profesorem, profesorze, profesorze"
  expect polish_forms("doktor", :male)
    == "doktora, doktorowi, doktora, doktorem, doktorze, doktorze"
  expect polish_forms("dr", :male) == "dra, drowi, dra, drem, drze, drze"
  expect polish_forms("mgr", :male) == "mgra, mgrowi, mgra, mgrem, mgrze, mgrze"

  for case in Case.all {
    hers = "profesor doktor dr mgr prof hab inż ks"
    expect paradigm(polish, hers, [case], :female) == hers
    expect paradigm(polish, "prof hab inż ks", [case], :male) == "prof hab inż ks"
  }
}

test "the Russian titles have their forms in every case" {
  expect russian_forms("господин", :male)
    == "господина, господину, господина, господином, господине"
  expect russian_forms("г-н", :male) == "г-на, г-ну, г-на, г-ном, г-не"
  expect russian_forms("гражданин", :male)
    == "гражданина, гражданину, гражданина, гражданином, гражданине"
  expect russian_forms("госпожа", :female) == "госпожи, госпоже, госпожу, госпожой, госпоже"
  expect russian_forms("г-жа", :female) == "г-жи, г-же, г-жу, г-жой, г-же"
  expect russian_forms("гражданка", :female)
    == "гражданки, гражданке, гражданку, гражданкой, гражданке"

  gender = each(Gender.all)
  expect russian_forms("доктор", gender) == "доктора, доктору, доктора, доктором, докторе"
  expect russian_forms("профессор", gender)
    == "профессора, профессору, профессора, профессором, профессоре"
  expect russian_forms("гр тов проф", gender) == List.filled(5, "гр тов проф").join(", ")
}

test "titles have no role, however many there are" {
  expect decline(polish, Person { name: "mgr inż. Jan Nowak" }, :dative)
    == likely("mgrowi inż. Janowi Nowakowi", :male, [:given, :family])
  expect decline(polish, Person { name: "prof. dr hab. Anna Maria Nowak" }, :dative)
    == likely("prof. dr hab. Annie Marii Nowak", :female, [:given, :given, :family])
  expect decline(russian, Person { name: "гражданка Иванова Анна Петровна" }, :dative)
    == likely("гражданке Ивановой Анне Петровне", :female, [:family, :given, :patronymic])
  expect decline(russian, Person { name: "доктор Иванова" }, :dative)
    == likely("доктору Ивановой", :female, [:family])
  expect dative(polish, " pan, van Beethoven", :male) == " panu, van Beethovenowi"
}

test "a name may be all titles" {
  expect decline(russian, Person { name: "доктор" }, :dative) == likely("доктору", none, [])
  expect decline(polish, Person { name: "dr." }, :dative)
    == :declined(Declined { text: "dr.", confidence: :certain, gender: none, roles: none })
}

test "a title keeps its capitals, whichever ones the rules have" {
  expect dative(polish, "PAN JAN NOWAK") == "PANU JANOWI NOWAKOWI"
  expect dative(polish, "Ksiądz Jan") == "Księdzu Janowi"
  expect dative(russian, "Г-н Иванов") == "Г-ну Иванову"
  expect dative(russian, "Г-Н ИВАНОВ") == "Г-НУ ИВАНОВУ"
  expect dative(russian, "Г-Жа Иванова") == "Г-Же Ивановой"
  expect dative(russian, "Госпо\u{301}Жа Иванова") == "ГоспоЖе Ивановой"

  shouting = Rules.parse("cases dative\n[title]\neither PHD : PHDOWI")
  expect dative(shouting, "phd Phd PhD PHD") == "phdowi Phdowi PhDowi PHDOWI"
}

test "a title's hyphen matches any one dash, and keeps it" {
  dashes = chars_where(c => unicode.category(c) is :dash_punctuation)
  expect dashes.has('\u{2011}')
  for dash in dashes {
    expect dative(russian, "г{dash}н Шмидт О.Ю.", :male) == "г{dash}ну Шмидту О.Ю."
  }
}

test "with anything else around the dash, the letters are initials" {
  expect dative(russian, "Г.-Н. Иванова") == "Г.-Н. Ивановой"

  initials = each("г - н", "г- н", "г--н", "г н", "г.н", "г\u{ad}-н", "г-н-а", "а-г-н")
  expect dative(russian, "{initials} Иванова") == "{initials} Ивановой"
}

test "a title of one word that would be an initial stays as written" {
  expect dative(polish, "dr. Jan Nowak") == "dr. Janowi Nowakowi"
  expect dative(polish, "DR Kowalski") == "DR Kowalskiemu"
  expect dative(polish, "DR KOWALSKI") == "DROWI KOWALSKIEMU"
  expect dative(polish, "pan DR KOWALSKI") == "panu DR KOWALSKIEMU"
  expect dative(polish, "pan dr.", :male) == "panu dr."
  expect dative(polish, "pan mgr.", :male) == "panu mgrowi."
}

test "a title's lower-case letters don't make initials of the rest" {
  expect dative(russian, "господин ВИКТОР АН") == "господину ВИКТОРУ АНУ"
  expect dative(russian, "господин Виктор АН") == "господину Виктору АН"
}

test "half of a hyphenated name isn't a title, and nor is a particle" {
  expect dative(polish, "Ksiądz-Nowak Jan") == "Ksiądzowi-Nowakowi Janowi"
  expect dative(polish, "Ksiądz - Nowak Jan") == "Ksiądzowi - Nowakowi Janowi"

  both = Rules.parse(samples.polish + "[title]\nmale van : vana vanowi vana vanem vanie vanie")
  expect dative(both, "van Beethoven", :male) == "van Beethovenowi"
}

fn with_roles(name: Str, roles: List<Role>) -> Answer {
  decline(polish, Person { name, roles }, :dative)
}

test "stated roles belong to the last parts, which are then never titles" {
  expect with_roles("Ksiądz Jan", [:family, :given])
    == likely("Ksiądzowi Janowi", :male, [:family, :given])
  expect with_roles("Ksiądz Jan", [:given]) == likely("Księdzu Janowi", :male, [:given])
  expect with_roles("pan Ksiądz Jan", [:family, :given]).text() == "panu Ksiądzowi Janowi"
  expect with_roles("pan Jan Nowak", [:given, :family])
    == likely("panu Janowi Nowakowi", :male, [:given, :family])
  expect with_roles("prof. hab.", []) == likely("prof. hab.", none, [])
}

test "any parts before the stated roles have to be titles" {
  expect with_roles("pan Jan Nowak", [:family]) fails :wrong_role_count(2)
  expect with_roles("pan Jan Nowak", List.filled(4, Role.given)) fails :wrong_role_count(3)
  expect with_roles("Jan pan Nowak", [:family]) fails :wrong_role_count(3)
  expect with_roles("pan Nowak", []) fails :wrong_role_count(1)
}

test "a title needs the rules to cover the case" {
  expect decline(russian, Person { name: "г-н А." }, :vocative) fails :unsupported_case(:vocative)
}

test "an unlisted title is read as a name, until it's added as README.md shows" {
  expect dative(polish, "prezes Anna Nowak") == "prezes Annie Nowak"
  expect dative(polish, "kolega Nowak") == "koledze Nowak"

  added = Rules.parse(
    samples.polish + """
      [title]
      male      kolega : kolegi koledze kolegę kolegą koledze kolego
      if male   prezes : prezesa prezesowi prezesa prezesem prezesie prezesie
      if female prezes : fixed
      """
  )

  expect dative(added, "kolega Nowak") == "koledze Nowakowi"
  expect dative(added, "pan prezes Jan Maria Nowak", :male)
    == "panu prezesowi Janowi Marii Nowakowi"
}
