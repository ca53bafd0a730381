test "every byte of a text counts, at any size" {
  size = each(0..220)
  text = List.filled(size, u8('a'))
  expect are_equal<latin_span>(text, text) and not are_equal<latin_span>(text, text + [0])
  expect hash<arabic_span>(text) != hash<arabic_span>(text + ['a'])
  for at in 0..size {
    var other = copy text
    other[at] = 'b'
    expect not are_equal<arabic_span>(text, other) and not are_equal<latin_span>(text, other)
    expect hash<arabic_span>(text) != hash<arabic_span>(other)
    expect hash<latin_span>(text) != hash<latin_span>(other)
  }
}
