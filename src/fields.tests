import ./shapes { normal, texture }

test "a value, worked by hand" {
  var out = List<u8>()
  put_value(edit out, normal("-0.123 0.5000 1E-005"))
  put_value(edit out, texture("0.99 -7.0"))
  put_value<1>(edit out, none)
  expect out == concat([
    [12, 220, 122, '3', 230, 160, 110],
    " 1E-",
    [110, '5'],
    [4, 210, 209, 247, '0'],
    [0],
  ])
}

test "any text of a number's characters is spelled back" (choices: List<u8>) {
  text = choices.map(choice => "0 -0.+eE00123456789".bytes[choice % 19])
  expect spell(shorten(text)) == text
}

test "a normal has to be three numbers on one line" {
  codes = each(concat(["1 2"]), concat(["1 2 3\nf"]), concat(["1 2 a"]), concat(["1 2 3", [250]]))
  bytes = concat([[u8(codes.size)], codes])
  var input = cursor.new(bytes)
  expect read_value<3>(edit input) fails Malformed {}
}
