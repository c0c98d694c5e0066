fn known(text: Str) -> Number { read(text) else panic("that's a number") }

test "a number has many spellings" {
  expect known(each("1500", "+1500", "1500.", "01500.00", "1.5e3", "15E+2", ".15e4"))
    == known("1500")
  expect known(each("-0.25", "−.25", "-25e-2")) == known("-0.250")
  expect known("-0") == known("0")
}

test "nothing is rounded" {
  expect known("0.30000000000000004") != known("0.3")
  expect known("1.2345678901234567e-05") == known("0.000012345678901234567")
  expect known("1e-40").units == big.Integer.from_int(1)
  expect known("-9e39").units == big.Integer.from_int(10).pow(79).mul_int(-9)
}

test "what isn't a plain number, or is out of range, isn't read" {
  expect read(each("", ".", "-", "e5", "1e", "--1", "-+1", "1.2.3", "1e2e3", "NaN", "Leeds"))
    is none
  expect read(each("1,234", "4.5%", "$3", "1 000", "1e-41", "1e40", "1e9223372036854775807"))
    is none
}

test "a count of thousandths reads back" (thousandths: Int) {
  expected = big.Integer.from_int(10).pow(places - 3).mul_int(thousandths)
  expect known("{thousandths}e-3").units == expected
}

test "no text makes it panic" (text: Text) { _ = read(text) }
