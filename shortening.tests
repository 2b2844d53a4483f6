import ./declension { Error, Person, decline_short }
import ./tests/helpers { russian }

// Returns none for the wrong number of roles.
fn short(name: Str, roles: List<Role>, fixed_parts: List<Text> = []) -> Text? {
  answer = decline_short(
    russian,
    Person { name, roles, fixed_parts },
    :nominative,
  ) catch Error(:wrong_role_count(_)) {
    return none
  }

  if answer is :declined(form) { form.text } else { none }
}

test "given names and patronymics become initials, and everything else stays" {
  expect short("г-н фон Шмидт,  Отто Юльевич!", [:family, :given, :patronymic])
    == "г-н фон Шмидт,  О. Ю.!"
  expect short("Анна – Мария Шмидт-Петрова", [:given, :family]) == "А. – М. Шмидт-Петрова"
}

test "nothing is shortened unless a surname is spelled out" {
  expect short("Анна Петровна", [:given, :patronymic]) == "Анна Петровна"
  expect short("Иван П.", [:given, :family]) == "Иван П."
  expect short("Иван фон П.", [:given, :family]) == "Иван фон П."
  expect short("Иван П.-Водкин", [:given, :family]) == "И. П.-Водкин"
}

test "an initial, a numeral and a fixed word stay as they were written" {
  word = each("А", "Вл.", "Серг.", "АС", "III")
  expect short("Иван {word} Петров", [:given, :given, :family]) == "И. {word} Петров"
  expect short("Иван Отто Петров", [:given, :given, :family], ["Отто"]) == "И. Отто Петров"
}

test "an initial is the first letter that shows, with its marks and nothing more" {
  (word, letter) = each(
    ("иван", "и"),
    ("И\u{306}осеф", "И\u{306}"),
    ("А\u{301}нна", "А\u{301}"),
    ("И\u{ad}ван", "И"),
    ("Д’Арси", "Д"),
    ("\u{3164}Иван", "И"),
    ("\u{10400}\u{10428}", "\u{10400}"),
  )
  expect short("{word} Шмидт", [:given, :family]) == "{letter}. Шмидт"
}

test "a dot that follows the word isn't doubled, even past an invisible character" {
  expect short("Петров Иван.", [:family, :given]) == "Петров И."
  expect short("Петров Иван\u{200b}.", [:family, :given]) == "Петров И\u{200b}."
  expect short("Петрова Анна-Мария.", [:family, :given]) == "Петрова А.-М."
  expect short("(Петров Иван).", [:family, :given]) == "(Петров И.)."
}
