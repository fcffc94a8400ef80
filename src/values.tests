import ./shapes { normal }

test "a number is read exactly, however it's written" {
  (word, digits, exponent) = each(
    ("0.500000", 500_000, -6),
    ("-0.0000", 0, -4),
    (".5", 5, -1),
    ("+2.", 2, 0),
    ("1E-005", 1, -5),
    ("-1.25e+99", -125, 97),
    (".000000000000000000000000007e-99", 7, -126),
  )
  expect parse_number(word) == Number { digits, exponent }
}

test "a number has up to 32 characters, with its sign" {
  expect parse_number("9".repeat(32))?.digits == 99_999_999_999_999_999_999_999_999_999_999
  expect parse_number(each("0", "-") + "0".repeat(32)) is none
}

test "anything else isn't a number" {
  for word in ",.,-,+.,--1,-+1,1-,1.-2,1.2.3,e5,.e5,1e,1e+,1e1.0,1e1E1,1e100,1e-100".split(',') {
    expect parse_number(word) is none
  }

  expect parse_number(each("nan", "inf", "0x1", "1,5", "1_0", "1e1_0", "1f", "1e--1")) is none
}

test "a texture coordinate has one to three numbers, and a normal three" {
  count = each(0..=4)
  text = List.filled(count, copy "0.5".bytes).join(" ")
  expect (Texture.from_text(text) is not none) == (1 <= count <= 3)
  expect (Normal.from_text(text) is not none) == (count == 3)
}

test "a value's numbers are one space apart" {
  expect Texture.from_text(each("1  2", " 1", "1 ", "1\t2", "1\n2").bytes) is none
}

test "an opposite normal changes just the signs, and leaves a zero as it's written" {
  (given, wanted) = each(
    ("-0.0 +.6 -8e-1", "-0.0 -.6 8e-1"),
    ("0 +0 -0", "0 +0 -0"),
    ("0e5 .000 0.E-19", "0e5 .000 0.E-19"),
    ("1e-99 +2.E+0 -010", "-1e-99 -2.E+0 010"),
  )
  expect opposite(normal(given)) == normal(wanted)
}

test "a normal has no opposite if a sign would take a number past 32 characters" {
  (ones, zeros) = ("1".repeat(31), "0".repeat(32))
  expect opposite(normal("{ones} +{ones} -{ones}")) == normal("-{ones} -{ones} {ones}")
  expect opposite(normal("{zeros} 0 1")) == normal("{zeros} 0 -1")
  expect opposite(normal(each("1{ones} 0 0", "0 .{ones} 0", "0 0 0{ones}"))) is none
}
