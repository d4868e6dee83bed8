import ./kerning
import ./shapes { small_font, spell }

test "repeated letters share a shape, and only inner spaces count" {
  spelled = spell(small_font(), " AV  A I ")
  expect spelled.shapes.map(shape => shape.name) == ['A', 'V', 'I']
  expect spelled.slots.map(slot => (slot.shape, slot.spaces_so_far))
    == [(0, 0), (1, 0), (0, 2), (2, 3)]
  expect spelled.letter(2).name == 'A' and spelled.last_letter().name == 'I'
  expect spelled.spaces_between(2, 3) == 1
}

test "every missing letter is named once" {
  expect spell_lines(small_font(), "AxéxV\t") fails BadWording.missing(['x', 'é', '\t'])
  expect BadWording.missing(['é', '\t']).message() == `the font has no "é", "\t"`
}

test "wording needs a letter" {
  expect spell_lines(small_font(), each("", "  ")) fails BadWording.blank
}

test "lines with no letters are dropped, and each line's end spaces are ignored" {
  lines = spell_lines(small_font(), "\n AV \n  \n\nI A\n")
  expect lines == [spell(small_font(), "AV"), spell(small_font(), "I A")]
  expect spell_lines(small_font(), each("", "\n", " \n \n")) fails BadWording.blank
}

test "a missing letter is named once across all the lines" {
  expect spell_lines(small_font(), "Ax\nV\nyx\r\n\t") fails BadWording.missing([
    'x', 'y', '\r', '\t',
  ])
}

// Returns the kern in each gap of each line.
fn kerns_in(text: Str, values: [Text]) -> List<List<Int>> {
  spell_lines(small_font(), text, kerning.parse(values)).map(line => {
    List.filled_by(line.slots.size - 1, at => line.kerning_between(at, at + 1))
  })
}

test "a kern goes wherever its letters stand side by side, in that order" {
  expect kerns_in("AVAVI\n IAV", ["AV=-3"]) == [[-3, 0, -3, 0], [0, -3]]
  expect kerns_in("IIIAVA", ["II=2", "AV=-3", "VA=5"]) == [[2, 2, 0, -3, 5]]
}

test "a kern doesn't reach across a space, a letter or a line's end" {
  expect kerns_in("A V\nA.V\nIA\nVI", ["AV=-3", "A\n=1", "\nV=1"]) == [[0], [0, 0], [0], [0]]
}

test "a pair that isn't used is ignored, even if the font lacks its letters" {
  expect kerns_in("AV", ["av=1", "9?=3", "IT=4"]) == [[0]]
}
