fn keys_of(pattern: Pattern) -> Text {
  places.map(place => Text(pattern.call_at(place).letter)).join("")
}

test "a pattern's rules are read off its ring" {
  pattern = Pattern.of(:circle, :swing, :dosido, :star) else panic("the calls differ")
  expect keys_of(pattern) == "DFKJFJDK"
  expect pattern.rule_at(0) == Rule { first: :dosido, second: :circle, next: :swing }
  expect pattern.rule_at(7) == Rule { first: :circle, second: :dosido, next: :circle }
}

test "a pattern needs all four calls" { expect Pattern.of(:circle, :swing, :star, :circle) is none }

test "there are twenty patterns, and none runs straight across the keys" {
  rings = all().map(keys_of)
  expect Set.of(rings).size == 20 and rings.size == 20
  for ring in rings {
    expect not "{ring}{ring}".contains("DFJK") and not "{ring}{ring}".contains("KJFD")
  }
}

test "twins have the same call, and different calls follow them" (pattern: Pattern, place: Place) {
  expect pattern.rule_at(place).second == pattern.rule_at(twin(place)).second
  expect pattern.rule_at(place).next != pattern.rule_at(twin(place)).next
}
