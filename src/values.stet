// Texture coordinates and normals. They are kept as text, to come back exactly as written.

// At least `fewest` numbers and at most three, one space apart. Its copies share the text.
pub data Value<fewest> { text: Frozen<List<u8>> } where is_value(text.value, fewest)

pub type Texture = Value<1>
pub type Normal = Value<3>

pub fn Value.from_text<fewest>(take text: List<u8>) -> Value<fewest>? {
  claim never panics
  claim terminates
  claim every value: Value<fewest> {
    if value.text.value == text { result == value }
  }

  if not is_value(text, fewest) { return none }
  Value { text: Frozen.of(text) }
}

// The first number is at 0. One that's missing counts as zero.
pub fn Value.number<fewest>(self, at: Size) -> Number {
  claim never panics
  claim terminates

  if @text.value.split(' ').get(at) is some(word) and parse_number(word) is some(found) {
    return found
  }

  Number { digits: 0, exponent: 0 }
}

// Whether each number of one is exactly minus that of the other.
pub spec fn are_opposite(one: Normal, other: Normal) -> Bool {
  opaque
  (words, others) = (one.text.value.parts(' '), other.text.value.parts(' '))
  words.size == others.size and every at, word in words { is_negation(others[at], word) }
}

spec fn is_negation(one: [u8], other: [u8]) -> Bool {
  opaque
  number_in(one) is some(left)
    and number_in(other) is some(right)
    and left.digits == -right.digits
    and left.exponent == right.exponent
}

spec fn number_in(word: [u8]) -> Number? {
  opaque
  if word.size <= max_characters { parse_number(word) } else { none }
}

// The normal that points the other way. It's none if a number would have too many characters.
pub fn opposite(normal: Normal) -> Normal? {
  claim never panics
  claim terminates
  claim if result is some(other) { are_opposite(normal, other) }

  given = normal.text.value.split(' ').list()
  var words = List<List<u8>>()
  for at, word in given {
    invariant words.size == at and every done, other in words {
      not other.has(' ') and (number_in(other) is none or is_negation(other, given[done]))
    }

    words.push(negated(word))
  }

  made = try Normal.from_text(words.join(" "))

  // Each word of a value is a number, so no word's negation has gone wrong.
  prove made.text.value.parts(' ') == words
  made
}

fn negated(word: [u8]) -> List<u8> {
  claim result.has(' ') == word.has(' ')
  claim number_in(word) is none or number_in(result) is none or is_negation(result, word)

  if parse_number(word)?.digits == 0 { return word }
  if word.strip_prefix("-") is some(unsigned) { return unsigned }
  concat(["-", word.strip_prefix("+") else word])
}

fn is_value(text: [u8], fewest: Int) -> Bool {
  claim never panics
  claim terminates
  claim if result {
    text.size > 0 and every byte in text { byte <= 'e' }
  }

  claim if result {
    every word in text.parts(' ') { number_in(word) is not none }
  }

  // No number has a byte above 'e', which leaves the higher ones free for the file's codes.
  if text.is_empty() or text.any(byte => byte > 'e') { return false }
  var count = 0
  for word in text.split(' ') {
    if count >= 3 or parse_number(word) is none { return false }
    count += 1
  }

  count >= fewest
}

const max_characters = 32
const max_exponent = 99

// The number `digits` × 10^`exponent`.
pub data Number { digits: i128, exponent: Exponent }

type Exponent = Int where -max_exponent - max_characters <= it <= max_exponent

pub fn parse_number(word: [u8]) -> Number? {
  claim never panics
  claim terminates

  if word.size > max_characters { return none }
  (mantissa, power) = word.cut(if word.has('E') { 'E' } else { 'e' })
  exponent = if power is some(written) { try written.to_int() } else { 0 }
  if exponent < -max_exponent or exponent > max_exponent { return none }

  unsigned = mantissa.strip_prefix("-") else mantissa.strip_prefix("+") else mantissa
  (whole, after_point) = unsigned.cut('.')
  fraction = after_point else "".bytes
  if whole.is_empty() and fraction.is_empty() { return none }
  digits = try append_digits(try append_digits(0, whole), fraction)
  Number {
    digits: if mantissa.starts_with("-") { -digits } else { digits },
    exponent: exponent - fraction.size,
  }
}

type Digits = i128 where 0 <= it < 100_000_000_000_000_000_000_000_000_000_000

fn append_digits(start: Digits, characters: [u8]) -> Digits? {
  var digits = start
  for character in characters {
    digits = try Digits.of(10 * digits + i128(try character.to_digit(10)))
  }

  digits
}
