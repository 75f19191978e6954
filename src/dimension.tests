fn product(factors: [(Base, i8)]) -> Dimension {
  var total = Dimension.plain_number()
  for (base, power) in factors {
    total = total.times(Dimension.of(base), power) else panic("the powers are small")
  }

  total
}

test "the order of the factors doesn't matter" (factors: List<(Base, i8)>) {
  expect product(factors) == product(factors.reversed())
}

test "anything over itself is a plain number" (factors: List<(Base, i8)>) {
  expect product(factors).times(product(factors), -1) == Dimension.plain_number()
}

test "a lab's own base is never a built-in one" {
  expect Dimension.of(:own("mass")) != Dimension.of(:mass)
}

test "a power that overflows is refused, and doesn't wrap" {
  length = Dimension.of(:length)
  expect length.times(length, i32.max_value() - 1)?.power_of(:length) == i32.max_value()
  expect length.times(length, i32.max_value()) is none
}

test "a formula has one division at most" {
  expect product([]).formula() == "1"
  expect product([(:time, -1)]).formula() == "1/time"
  expect product([(:own("cell"), 1), (:length, -3)]).formula() == "cell/length^3"
  expect product([(:time, -2), (:mass, 1), (:length, -1)]).formula() == "mass/(length*time^2)"
}

test "a formula names each base" {
  factors: List<(Base, i8)> = [(:current, 1), (:substance, 1), (:luminosity, 1), (:angle, 1)]
  expect product(factors).formula() == "angle*current*luminosity*substance"
}
