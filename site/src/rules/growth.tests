import ./calendar { date, frost_day }

test "a sweet leaf gives 5 in June, 2 until July 20, and then 1" {
  gifts =
    Map.of(List.filled_by(frost_day + 1, day => day), day => (date(day), sweet_taste(day).growth))
  expect gifts.get("June 1") == 5 and gifts.get("June 30") == 5
  expect gifts.get("July 1") == 2 and gifts.get("July 20") == 2
  expect gifts.get("July 21") == 1 and gifts.get("August 10") == 1
}
