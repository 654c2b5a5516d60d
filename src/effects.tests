import ../tests/helpers { blow, half, most, on_all, pooled }

fn after(effect: Effect<Text, Text>, amount: Amount) -> List<Event<Text, Text>>? {
  on_all(effect).apply(Portion { event: blow("knight", amount), drawn: 0 })
}

test "an event can be prevented or redirected" {
  expect after(:prevent, 5) == []
  expect after(:redirect("squire"), 5) == [blow("squire", 5)]
}

test "each formula alters the amount" {
  cases: List<(Formula, Amount)> = [
    (:same, 5),
    (:plus(2), 7),
    (:minus(2), 3),
    (:times(3), 15),
    (:scale(half), 2),
    (:scale(Fraction { ..half, rounds_up: true }), 3),
    (:scale(Fraction { numerator: 2, denominator: 5, rounds_up: true }), 2),
    (:up_to(4), 4),
    (:up_to(6), 5),
    (:exactly(9), 9),
  ]

  for (formula, amount) in cases { expect after(:alter(formula), 5) == [blow("knight", amount)] }
}

test "an event whose amount falls to 0 is gone" {
  expect after(:alter(:minus(each(5, 6, most))), 5) == []
  expect after(:replace([Part { amount: :times(0) }]), 5) == []
}

test "an amount is refused only if the answer itself is too large" {
  expect after(:alter(:plus(1)), most) is none
  expect after(:replace([Part {}, Part { amount: :times(2) }]), most) is none
  expect after(:alter(:plus(1)), most - 1) == [blow("knight", most)]

  whole = Fraction { numerator: most, denominator: most, rounds_up: true }
  expect after(:alter(:scale(whole)), most) == [blow("knight", most)]
  expect after(:split([Part { target: "squire", amount: :times(most) }]), most)
    == [blow("squire", most)]
}

test "what no part of a split takes stays with the original event" {
  guard = Effect<Text, Text>.split([Part { target: "squire", amount: :up_to(3) }])
  expect after(guard, 5) == [blow("squire", 3), blow("knight", 2)]
  expect after(guard, 2) == [blow("squire", 2)]
  expect after(:split([]), 5) == [blow("knight", 5)]
}

test "a part's share is of the whole amount, but no more than is left" {
  parts: List<Part<Text, Text>> = [
    Part { target: "squire", amount: :scale(half) },
    Part { target: "page", amount: :scale(half) },
    Part { target: "horse" },
  ]

  expect after(:split(parts), 7) == [blow("squire", 3), blow("page", 3), blow("horse", 1)]
  expect after(:split(parts), 1) == [blow("horse", 1)]
}

test "a replacement can change the kind, and add to what happens" {
  drain = Effect<Text, Text>.replace([Part {}, Part { kind: "healing", target: "vampire" }])
  expect after(drain, 4)
    == [blow("knight", 4), Event { kind: "healing", target: "vampire", amount: 4 }]
}

fn after_drawing(
  effect: Effect<Text, Text>,
  drawn: Amount,
  amount: Amount,
) -> List<Event<Text, Text>>? {
  pooled(on_all(effect), drawn).apply(Portion { event: blow("knight", amount), drawn })
}

test "the rest follows what a prevent, a redirect or a replacement makes of the draw" {
  expect after_drawing(:prevent, 5, 8) == [blow("knight", 3)]
  expect after_drawing(:redirect("squire"), 5, 8) == [blow("squire", 5), blow("knight", 3)]
  expect after_drawing(:redirect("knight"), 5, 8) == [blow("knight", 5), blow("knight", 3)]
  expect after_drawing(:replace([Part { amount: :times(2) }]), 5, 8)
    == [blow("knight", 10), blow("knight", 3)]
}

test "the rest is added to what an alter makes of the draw" {
  expect after_drawing(:alter(:scale(half)), 10, 14) == [blow("knight", 9)]
  expect after_drawing(:alter(:minus(20)), 10, 14) == [blow("knight", 4)]
}

test "the rest is added to what a split leaves, and never to one of its parts" {
  expect after_drawing(:split([Part { target: "squire", amount: :scale(half) }]), 10, 14)
    == [blow("squire", 5), blow("knight", 9)]
  expect after_drawing(:split([Part { amount: :times(2) }]), 10, 14)
    == [blow("knight", 10), blow("knight", 4)]
}

test "a rest of 0 is no event" {
  effect: Effect<Text, Text> = each(
    :prevent,
    :alter(:minus(5)),
    :redirect("squire"),
    :split([Part { target: "squire" }]),
    :replace([Part { kind: "healing" }]),
  )

  expect after_drawing(effect, 5, 5) == after(effect, 5)
}

test "the rest counts toward an overflow only where it's added" {
  expect after_drawing(:alter(:times(2)), 1, most) is none
  expect after_drawing(:alter(:times(2)), 1, most - 1) == [blow("knight", most)]
  expect after_drawing(:replace([Part { amount: :times(2) }]), 1, most)
    == [blow("knight", 2), blow("knight", most - 1)]
}
