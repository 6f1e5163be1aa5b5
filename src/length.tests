fn limit_of(text: Str) -> Square? { Length.read(text).map(length => length.limit()) }

test "a length is compared as its exact square" {
  expect limit_of("0") == 0
  expect limit_of("5") == 25
  expect limit_of("4.999") == 24
  expect limit_of("1.414") == 1
  expect limit_of("1.415") == 2
  expect limit_of("1000000000000000000") == max_square / 8
  expect limit_of("9223372036854775807.999") == max_square
}

test "anything else is refused" {
  expect Length.read(each("", "-1", "1.", ".5", "1.0001", "1e3", "1.-5", "1.2.3", "1.é")) is none
}

test "a length reads back as it's printed" (length: Length) {
  expect Length.read("{length}") == length
}

test "roots are rounded up" {
  expect "{Length.root_of(0)}" == "0"
  expect "{Length.root_of(2)}" == "1.415"
  expect "{Length.root_of(100)}" == "10"
  expect "{Length.root_of(101)}" == "10.05"
  expect "{Length.root_of(max_square / 8 + 1)}" == "1000000000000000000.001"
  expect "{Length.root_of(max_square)}" == "2828427124746190097.604"
}

test "a root is the shortest length that's enough" (square: Square) {
  root = Length.root_of(square)
  expect root.limit() >= square
  if root.thousandths > 0 {
    expect Length { ..root, thousandths: root.thousandths - 1 }.limit() < square
  } else if root.whole > 0 {
    expect Length { whole: root.whole - 1, thousandths: 999 }.limit() < square
  }
}

fn steps_of(square: Square, text: Str) -> Int? {
  steps_in(square, try Step.of(try Length.read(text)))
}

test "a length takes the fewest steps that cover it, decided exactly" {
  expect steps_of(0, "1") == 0
  expect steps_of(900, "10") == 3
  expect steps_of(901, "10") == 4
  expect steps_of(9, "1.5") == 2
  expect steps_of(8, "1.414") == 3
  expect steps_of(8, "1.415") == 2
  expect steps_of(max_square / 2, "1000000000000000000") == 2
  expect steps_of(max_square / 2 + 1, "1000000000000000000") == 3
  expect steps_of(max_square / 2, "999999999999999999.999") == 3
  expect steps_of(max_square, "1") == 2828427124746190098
  expect steps_of(max_square, "9223372036854775807.999") == 1
}

test "a step is at least 1" {
  expect steps_of(1, each("0", "0.999")) is none
  expect steps_of(1, "1") == 1
}
