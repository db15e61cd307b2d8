test "a size is read with a point or a comma" {
  expect parse("720") == 720 and parse("3.2") == 3.2 and parse("0,45") == 0.45
  expect parse("3.") == 3 and parse(".5") == 0.5
}

test "what isn't clearly a size is refused" {
  text = each("", ".", "1.200", "1,200", "1.2.3", "-5", "+5", "1e3", "7 20", "99999999999999999999")
  expect parse(text) is none
}

test "a size reads back as it's shown" (size: Length) { expect parse(show(size)) == size }

expect "{Shape { length: 2440, width: 598.5 }}" == "2440 × 598.5"
