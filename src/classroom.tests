import ./samples { models, school }

test "seats and spares are rounded up" {
  expect needs_of(school("a", class_size: 1), Policy {}) == Needs { seats: 1, spares: 1 }
  expect needs_of(school("a", class_size: 20), Policy {}) == Needs { seats: 10, spares: 1 }
  expect needs_of(school("a", class_size: 21), Policy {}) == Needs { seats: 11, spares: 2 }

  generous = Policy { pupils_per_seat: 1, seats_per_spare: 5 }
  expect needs_of(school("a", class_size: 21), generous) == Needs { seats: 21, spares: 5 }
}

fn plugs(monitor: Str, computer: Str) -> Bool {
  plugs_into(
    models.get(monitor) else panic("a sample"),
    models.get(computer) else panic("a sample"),
  )
}

test "a monitor needs a connector in common with a desktop" {
  expect plugs("crt", "tower") and plugs("lcd", "tower") and plugs("led", "mini")
  expect not plugs("crt", "mini") and not plugs("tower", "tower") and not plugs("led", "led")
}

test "a school has to meet every condition, by any one of its choices" {
  hill = School { ..school("Hill"), tags: ["public", "primary"] }
  expect allows([], hill)
  expect allows(
    [:regions(["North", "South"]), :tags(["girls", "primary"]), :schools(["Hill"])],
    hill,
  )
  expect not allows([:regions(["South"]), :tags(["girls"])], hill)
  expect not allows([:schools(["Lake"])], hill)
  expect not allows([:regions(["south"])], hill)
  expect not allows([:regions([])], hill)
}
