import ./fixtures { date, house, house_json }

expect house().runoff(12.5) == 1250

test "85% of the roof's rain reaches the tank, unless the owner says otherwise" {
  text = house_json.replace(`"runoff_percent": 80,`, "")
  expect json.decode_strict<Setup>(text).runoff(8.0) == 850
}

test "a setup that can't be right is refused" {
  (right, wrong) = each(
    ("3000,", "30000,"),
    ("10000", "0"),
    ("125", "-1"),
    ("80", "101"),
    ("tue", "tuesday"),
    ("runoff_percent", "runof_percent"),
  )
  expect json.decode_strict<Setup>(house_json.replace(right, wrong)) fails json.Error { .. }
}

test "the tanker comes on its weekdays, with notice, apart from the listed dates" {
  monday = date("2026-06-01")
  week = monday.through(date("2026-06-07"))
  var tanker = Tanker { load_liters: 1, loads_per_day: 2, weekdays: [:mon, :tue, :fri, :sun] }
  expect week.map(day => tanker.free_loads(day, monday, 0)) == [0, 2, 0, 0, 2, 0, 2]
  expect week.all(day => tanker.free_loads(day, monday, 3) == 0)

  tanker.also_on = [monday, date("2026-06-03")]
  tanker.not_on = [date("2026-06-05")]
  expect week.map(day => tanker.free_loads(day, monday, 1)) == [0, 1, 1, 0, 0, 0, 1]
}
