import ./shapes { texture }

fn corners(a: Str, b: Str, c: Str) -> Trio<Texture> {
  Trio { a: texture(a), b: texture(b), c: texture(c) }
}

test "a triangle may change its shape in the texture, but not be mirrored or flattened" {
  (last, is_allowed) =
    each(("7 .001", true), ("7 -0.0", false), ("7", false), ("7 -1e-99 5", false))
  expect keeps_winding(corners("0", "1", "0 1"), corners("0", "1", last)) == is_allowed
  expect keeps_winding(corners("1", "0", "0 1"), corners("1", "0", last)) == is_allowed
}

test "a triangle that came with no area may change, but not gain any" {
  (last, is_allowed) = each(("0 1", false), ("0 -1", false), ("3", true))
  expect keeps_winding(corners("0", "1", "2"), corners("0", "1", last)) == is_allowed
}

test "nothing is rounded" {
  expect area_of(corners("0.1 0.3", "0.2 0.60", "3e-1 .9")).is_zero()
  far = "9".repeat(27) + "e99"
  (tip, sign) = each(("0 .000000000000000000000000001e-99", 1), ("0 0", 0), ("1e-99 0", -1))
  expect area_of(corners("-{far} -{far}", "{far} {far}", tip)).sign() == sign
}

test "the winding doesn't depend on how the numbers are written" (n: [i8; 6], zeros: [u8; 6]) {
  words = List.filled_by(6, at => "{n[at]}{"0".repeat(zeros[at] % 20)}E-{zeros[at] % 20}")
  trio = corners("{words[0]} {words[1]}", "{words[2]} {words[3]}", "{words[4]} {words[5]}")
  shoelace = [0, 2, 4].sum(at => Int(n[at]) * n[(at + 3) % 6] - Int(n[at + 1]) * n[(at + 2) % 6])
  expect area_of(trio).sign() == shoelace.sign()
}
