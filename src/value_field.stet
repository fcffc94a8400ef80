// The bytes of a texture coordinate or a normal: its text, with common pieces shortened to a byte.
part of fields

// A code stands for two digits, for a lead such as " -0.", or else for itself.
const first_pair: u8 = 110
const first_lead: u8 = 210
const last_lead: u8 = 249

spec fn spelling(code: u8) -> List<u8> {
  digit = '0' + code % 10
  match code {
    110..=209 => ['0' + (code - 110) / 10, digit]
    210..=219 => [digit, '.']
    220..=229 => ['-', digit, '.']
    230..=239 => [' ', digit, '.']
    240..=249 => [' ', '-', digit, '.']
    else => [code]
  }
}

// The code for the start of a text, and how many characters it covers.
fn first_code(text: [u8]) -> (u8, Size) {
  require text.size > 0
  claim 0 < result.1 <= text.size
  claim if text[0] < first_pair { spelling(result.0) == text[..result.1] }

  match text {
    ['0'..='9', '0'..='9', ..] => (first_pair + 10 * (text[0] - '0') + (text[1] - '0'), 2)
    ['0'..='9', '.', ..] => (first_lead + (text[0] - '0'), 2)
    ['-', '0'..='9', '.', ..] => (first_lead + 10 + (text[1] - '0'), 3)
    [' ', '0'..='9', '.', ..] => (first_lead + 20 + (text[1] - '0'), 3)
    [' ', '-', '0'..='9', '.', ..] => (first_lead + 30 + (text[2] - '0'), 4)
    else => (text[0], 1)
  }
}

spec fn codes_of(text: [u8]) -> List<u8> {
  decreases text.size
  claim result.size <= text.size and result.is_empty() == text.is_empty()
  claim if (every byte in text { byte < first_pair }) { result.flat_map(spelling) == text }

  if text.is_empty() { return [] }
  (code, size) = first_code(text[..min(text.size, 4)])
  [code] + codes_of(text[size..])
}

fn shorten(text: [u8]) -> List<u8> {
  claim never panics
  claim result == codes_of(text)

  var codes = List<u8>(), rest = text
  while not rest.is_empty() {
    invariant codes + codes_of(rest) == codes_of(text)

    (code, size) = first_code(rest.first_items(4))
    codes.push(code)
    rest = rest[size..]
  }

  codes
}

fn spell(codes: [u8]) -> List<u8> {
  claim never panics
  claim result == codes.flat_map(spelling)

  var text = List<u8>()
  for code in codes { put_spelling(edit text, code) }
  text
}

fn put_spelling(edit text: List<u8>, code: u8) {
  claim text == old text + spelling(code)

  digit = '0' + code % 10
  if first_pair <= code < first_lead {
    text.extend(['0' + (code - first_pair) / 10, digit])
  } else if first_lead <= code <= last_lead {
    if code - first_lead >= 20 { text.push(' ') }
    if (code - first_lead) % 20 >= 10 { text.push('-') }
    text.extend([digit, '.'])
  } else {
    text.push(code)
  }
}

// Having no value is written as no codes.
pub spec fn value_bytes<fewest>(value: Value<fewest>?) -> List<u8> {
  opaque
  codes = if value is some(present) { codes_of(present.text.value) } else { List<u8>() }
  section_bytes(codes)
}

pub fn put_value<fewest>(edit out: List<u8>, value: Value<fewest>?) {
  claim never panics
  claim out == old out + value_bytes(value)

  codes = if value is some(present) { shorten(present.text.value) } else { List<u8>() }
  cursor.put_length_prefixed(edit out, codes)
}

pub fn read_value<fewest>(edit input: Cursor) -> Value<fewest>? {
  claim if succeeds { input.rest.size < old input.rest.size }
  claim every value: Value<fewest>? {
    if (old input.rest).starts_with(value_bytes(value)) {
      succeeds and result == value and old input.rest == value_bytes(value) + input.rest
    }
  }

  codes = read_section(edit input)
  if codes.is_empty() { return none }
  value = Value<fewest>.from_text(spell(codes)) else fail Malformed {}
  value
}

pub spec fn values_bytes<fewest>(values: [Value<fewest>]) -> List<u8> {
  leb128.encoding(values.size) + each_value_bytes(values)
}

spec fn each_value_bytes<fewest>(values: [Value<fewest>]) -> List<u8> {
  values.flat_map(value => value_bytes(some(value)))
}

pub fn put_values<fewest>(edit out: List<u8>, values: [Value<fewest>]) {
  claim out == old out + values_bytes(values)

  put_count(edit out, values.size)
  for at, value in values {
    invariant out == old out + leb128.encoding(values.size) + each_value_bytes(values[..at])

    put_value(edit out, some(value))
  }
}

pub fn read_values<fewest>(edit input: Cursor) -> List<Value<fewest>> {
  claim every values: List<Value<fewest>> {
    if (old input.rest).starts_with(values_bytes(values)) {
      succeeds and result == values and old input.rest == values_bytes(values) + input.rest
    }
  }

  count = read_count(edit input)
  var found = List<Value<fewest>>()
  for at in 0..count {
    invariant every values: List<Value<fewest>> {
      if (old input.rest).starts_with(values_bytes(values)) {
        count == values.size
          and found == values[..at]
          and old input.rest == leb128.encoding(count) + each_value_bytes(values[..at]) + input.rest
      }
    }

    found.push(read_value<fewest>(edit input) else fail Malformed {})
  }

  found
}
