fn numbers(places: [Place]) -> List<Int> { places.map(place => Int(place.number)) }

test "a rain's first day is day 1, whatever else is saved" {
  keys: List<Text> = ["almanac/downpour/", "almanac/downpour/x/1", "almanac/drizzle/4/9", "bests"]
  expect Ledger(:downpour, keys).next_key(1381063) == "almanac/downpour/1/1381063"
  expect Ledger(:drizzle, keys).next_key(1381063) == "almanac/drizzle/5/1381063"
}

test "the latest 30 days are kept, and the numbers run on" {
  var keys = List<Text>()
  for day in 1..=120 {
    keys.push(Ledger(:drizzle, keys).next_key(2_000_000 - day))
    keys.sort()  // The browser lists day 10 before day 9.
    ledger = Ledger(:drizzle, copy keys)
    keys.retain(key => not ledger.dropped().any(place => place.key == key))
    expect numbers(ledger.latest()) == List.filled_by(min(day, 30), i => max(day - 29, 1) + i)
    expect keys.size == min(day, 30)
  }
}

test "two tabs that haven't heard of each other's day both keep theirs" {
  seen = Ledger(:cloudburst, ["almanac/cloudburst/1/1305033"])
  after = Ledger(:cloudburst, [seen.places[0].key, seen.next_key(1990126), seen.next_key(1206139)])
  expect after.latest()[1].key != after.latest()[2].key
  expect numbers(after.latest()) == [1, 2, 2] and after.next_number() == 3
}
