test "every weight is read exactly, and written so that it reads back" {
  for weight in 0..=1000 {
    expect parse("{weight / 1000}.{(weight % 1000).zero_pad(3)}") == weight
    expect parse(format(weight)) == weight
  }
}

test "a weight is written without trailing zeros" {
  expect [0, 1, 50, 500, 1000].map(n => format(n)) == ["0", "0.001", "0.05", "0.5", "1"]
}

test "other spellings of an exact weight are accepted" {
  expect parse(each(".2", "0.2", "00.20", "0.200000000000000000000000")) == 200
  expect parse(each("1", "1.", "1.0000")) == 1000
  expect parse(each("0", "0.", ".0")) == 0
}

test "a weight is never rounded or clamped" {
  expect parse(each("0.0001", "0.9995", "1.001", "1.0001", "2", "99999999999999999999")) is none
}

test "a weight has only digits and one point" {
  expect parse(each("", ".", "-0", "+1", "1e-1", "0.5.", "0,5", " 1", "0.5x", "0.000x")) is none
}
