import declension { Case, Gender }

import ../samples
import ./helpers { paradigm, russian }

const cases: List<Case> = [:genitive, :dative, :accusative, :instrumental, :locative]

fn forms(name: Str) -> Text { paradigm(russian, name, cases) }

fn by(name: Str, gender: Gender? = none) -> Text {
  paradigm(russian, name, [:instrumental], gender)
}

test "Russian given names" {
  expect forms("Андрей") == "Андрея, Андрею, Андрея, Андреем, Андрее"
  expect forms("Василий") == "Василия, Василию, Василия, Василием, Василии"
  expect forms("Игорь") == "Игоря, Игорю, Игоря, Игорем, Игоре"
  expect forms("Пётр") == "Петра, Петру, Петра, Петром, Петре"
  expect forms("Ольга") == "Ольги, Ольге, Ольгу, Ольгой, Ольге"
  expect forms("Мария") == "Марии, Марии, Марию, Марией, Марии"
  expect forms("Наталья") == "Натальи, Наталье, Наталью, Натальей, Наталье"
  expect forms("Саша") == "Саши, Саше, Сашу, Сашей, Саше"
  expect forms("Любовь") == "Любови, Любови, Любовь, Любовью, Любови"
}

test "Russian patronymics and family names" {
  expect forms("Ильич") == "Ильича, Ильичу, Ильича, Ильичом, Ильиче"
  expect forms("Петровна") == "Петровны, Петровне, Петровну, Петровной, Петровне"
  expect forms("Чехов") == "Чехова, Чехову, Чехова, Чеховым, Чехове"
  expect forms("Ахматова") == "Ахматовой, Ахматовой, Ахматову, Ахматовой, Ахматовой"
  expect forms("Горький") == "Горького, Горькому, Горького, Горьким, Горьком"
  expect forms("Толстой") == "Толстого, Толстому, Толстого, Толстым, Толстом"
  expect forms("Толстая") == "Толстой, Толстой, Толстую, Толстой, Толстой"
}

test "full Russian names, with nothing stated" {
  expect by("Лев Николаевич Толстой") == "Львом Николаевичем Толстым"
  expect by("ЦВЕТАЕВА МАРИНА ИВАНОВНА") == "ЦВЕТАЕВОЙ МАРИНОЙ ИВАНОВНОЙ"
  expect by("Н. А. Римский-Корсаков") == "Н. А. Римским-Корсаковым"
  expect by("Михаил Салтыков-Щедрин") == "Михаилом Салтыковым-Щедриным"
  expect by("Владимир Бонч-Бруевич") == "Владимиром Бонч-Бруевичем"
  expect by("Дмитрий Шостакович") == "Дмитрием Шостаковичем"
  expect by("Светлана Алексиевич") == "Светланой Алексиевич"
  expect by("Майя Плисецкая") == "Майей Плисецкой"
  expect by("Булат Шалвович Окуджава") == "Булатом Шалвовичем Окуджавой"
  expect by("Виктор Цой") == "Виктором Цоем"
  expect by("Николай Гоголь") == "Николаем Гоголем"
  expect by("Людвиг ван Бетховен") == "Людвигом ван Бетховеном"
  expect by("Чарльз Дарвин") == "Чарльзом Дарвином"
}

test "Russian names that never change" {
  expect by("Тарас Шевченко") == "Тарасом Шевченко"
  expect by("Иван Черных") == "Иваном Черных"
  expect by("Александр Дюма") == "Александром Дюма"
  expect by("Анна Герман") == "Анной Герман"
  expect by("Шота Руставели", :male) == "Шотой Руставели"
}

test "Russian names in doubt, and the same with a stated gender" {
  expect by("Иван Петрова") == "conflicting_gender"
  expect by("Жаклин Пэйлин") == "conflicting_gender"
  expect by("Жаклин Пэйлин", :female) == "Жаклин Пэйлин"
  expect by("Женя Коваль") == "unknown_gender"
  expect by("Женя Коваль", :male) == "Женей Ковалем"
  expect by("Анна Иванович Петрова", :female) == "Анной Иванович Петровой"
}

test "a grave stress mark doesn't hide a name's rule" {
  expect by("Ле\u{300}в Толстой") == "Львом Толстым"
  expect by("Анна Ильи\u{300}на-Шмидт") == "Анной Ильи\u{300}ной-Шмидт"
  expect by("Иван Ильи\u{300}н") == "Иваном Ильи\u{300}ным"
}

test "a listed name is known when it's typed with е for ё" {
  expect by("Сережа Шевчук") == "Сережей Шевчуком"
  expect by("Алена Петров") == "conflicting_gender"
}

test "every name and ending with ё in the rules has a rule with е too" {
  var checked = 0
  for line in samples.russian.lines() {
    for spelled in line.cut(':').0.split_in(ascii_set(" -(|)")) {
      if not spelled.contains("ё") { continue }

      // An ending needs a stem, and Шмидт shows which gender was chosen.
      for name in ["{spelled} Шмидт", "Саша Кот{spelled}", "Саша Кот{spelled}а"] {
        expect forms(name.replace("ё", "е")) == forms(name).replace("ё", "е")
      }

      checked += 1
    }
  }

  expect checked >= 10
}

test "a surname in -ич isn't taken for a man's patronymic" {
  expect by("А. Бабич") == "unknown_gender"
  expect by("Анна Бабич") == "Анной Бабич"
}

test "a surname in -ич says nothing of gender, whatever its stem and wherever it stands" {
  stems = "бвгджзклмнпрстфхцчшщ".chars.map(letter => "Ра{letter}") + ["Ратков", "Радев"]
  for surname in stems.map(stem => "{stem}ич") {
    expect by("Анна {surname}") == "Анной {surname}"
    expect by("{surname} Анна") == "{surname} Анной"
    for name in [surname, "А. {surname}", "{surname} А.", "Саша {surname}"] {
      expect by(name) == "unknown_gender"
    }
  }
}

test "the common patronymics in a bare -ич are still a man's" {
  (patronymic, ending) = each(
    ("Ильич", "ом"),
    ("Кузьмич", "ом"),
    ("Лукич", "ом"),
    ("Фомич", "ом"),
    ("Никитич", "ем"),
    ("Саввич", "ем"),
  )

  expect by("Саша {patronymic}") == "Сашей {patronymic}{ending}"
  expect by("А. {patronymic} Шмидт") == "А. {patronymic}{ending} Шмидтом"
}

test "a conflict only counts in the orders that fit best" {
  expect by("Анна Иванович") == "Анной Иванович"
}
