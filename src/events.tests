import ../tests/helpers { blow }

test "an empty pattern matches every event" (event: Event<u8, Bool>) {
  expect Pattern<u8, Bool> {}.matches(event)
}

test "an event has to pass every field of a pattern" {
  pattern = Pattern<Text, Text> {
    kinds: :only(["damage", "poison"]),
    targets: :all_but(["troll"]),
    at_least: 2,
    at_most: 4,
  }

  expect pattern.matches(blow("knight", each(2..=4)))
  expect pattern.matches(Event { kind: "poison", target: "squire", amount: 3 })
  expect not pattern.matches(blow("knight", each(1, 5)))
  expect not pattern.matches(blow("troll", 3))
  expect not pattern.matches(Event { kind: "healing", target: "knight", amount: 3 })
}

test "an empty list or a backward range matches nothing" (event: Event<u8, Bool>) {
  expect not Pattern<u8, Bool> { kinds: :only([]) }.matches(event)
  expect not Pattern<u8, Bool> { at_least: 3, at_most: 2 }.matches(event)
}
