import system { FakeLog, FakeStdout }

test "the demo addresses each guest, or asks" {
  var stdout = FakeStdout.new()
  code = with Console = edit stdout, Log = FakeLog.new() { main() }
  expect code == 0
  expect stdout.out.utf8_lossy().lines() == [
    "для Салтыкова-Щедрина Михаила Евграфовича (likely)",
    "Please check Эльвира Шмидт (unclear_roles): Эльвиры Шмидт or Эльвиры Шмидта",
    "для Эльвиры Шмидт (guessed)",
    "для Саши Шевченко (likely)",
    "Please check Саша Шмидт (unknown_gender): Саши Шмидта or Саши Шмидт",
    "для Саши Шмидта (likely)",
    "dla Marii Skłodowskiej-Curie (likely)",
    "Please check Anna Kowalski (conflicting_gender): Anny Kowalskiego or Anny Kowalski",
    "dla Jana Gołębia (likely)",
  ]
}
