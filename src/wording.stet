// Looks up the letters of the wording in the font, and the kerns between them.
import json
import ./font { Font }
import ./kerning { Kerns, Pair }
import ./letter { Letter }

// One line of the wording. A letter that's repeated has one entry in `shapes`, so that its outline
// is only studied once.
pub data SpelledLine { shapes: List<Letter>, slots: List<Slot> }
  where slots.size > 0, every slot in slots { slot.shape < shapes.size }

// One letter of the line, with running totals of the spaces and the kerns since the first letter.
pub data Slot { shape: Size, spaces_so_far: Size, kerning_so_far: Int }

// How far a line reaches up and down, measured upward from its baseline.
pub data Extent { bottom: Int, top: Int }

pub type BadWording = blank | missing(List<Char>)

pub fn BadWording.message(self) -> Text {
  match self {
    :blank => "the wording has no letters"
    :missing(names) => "the font has no {quoted(names)}"
  }
}

pub fn quoted(names: [Char]) -> Text { names.map(name => json.quote("{name}")).join(", ") }

// Says that the slots hold the font's letter for each name that isn't a space, in order. So the
// letter in slot i comes after i letters and the spaces so far.
spec fn spells(shapes: [Letter], slots: [Slot], font: Font, names: [Char]) -> Bool {
  slots.size == names.count(name => name != ' ')
    and every i in 1..slots.size { slots[i - 1].spaces_so_far <= slots[i].spaces_so_far }
    and every i, slot in slots {
      slot.shape < shapes.size
        and i + slot.spaces_so_far < names.size
        and names[i + slot.spaces_so_far] != ' '
        and font.letters.get(names[i + slot.spaces_so_far]) is some(letter)
        and identical(letter, shapes[slot.shape])
    }
}

// Says that `shapes` has nothing but the line's letters, and so none of the rest of the font.
spec fn all_are_used(shapes: [Letter], slots: [Slot]) -> Bool {
  every shape in 0..shapes.size {
    any slot in slots { slot.shape == shape }
  }
}

// Says that each gap has the kern for its own two letters, unless there's a space between them.
spec fn is_kerned(shapes: [Letter], slots: [Slot], kerns: Kerns) -> Bool {
  every i in 1..slots.size {
    (before, after) = (slots[i - 1], slots[i])
    before.shape < shapes.size and after.shape < shapes.size and {
      pair = Pair { first: shapes[before.shape].name, second: shapes[after.shape].name }
      after.kerning_so_far - before.kerning_so_far
        == if before.spaces_so_far == after.spaces_so_far { kerns.get(pair) else 0 } else { 0 }
    }
  }
}

spec fn can_spell(font: Font, names: [Char]) -> Bool {
  names.any(name => name != ' ') and names.all(name => name == ' ' or font.letters.has(name))
}

// Says for the claims what `typed_names` works out.
spec fn spec_typed_names(lines: [Str]) -> [List<Char>] {
  trimmed = lines.map(line => line.trim_chars(" ").char_list())
  trimmed.filter(names => names.any(name => name != ' '))
}

// A newline starts a new line.
pub fn spell_lines(font: Font, text: Str, kerns: Kerns = Map()) -> List<SpelledLine> {
  spec wanted = spec_typed_names(text.split('\n').list())
  claim if succeeds {
    0 < result.size == wanted.size and every i, line in result {
      spells(line.shapes, line.slots, font, wanted[i])
        and all_are_used(line.shapes, line.slots)
        and is_kerned(line.shapes, line.slots, kerns)
    }
  }

  claim succeeds == (wanted.size > 0 and every names in wanted { can_spell(font, names) })

  typed = typed_names(text.split('\n').list())
  if typed.is_empty() { fail BadWording.blank }

  missing = missing_letters(font, typed)
  if not missing.is_empty() { fail BadWording.missing(missing) }

  typed.map(names => spell_line(font, names, kerns))
}

// Returns each line's characters. Spaces at its ends are ignored, and a line with no letters is
// dropped.
fn typed_names(lines: [Str]) -> List<List<Char>> {
  claim result == spec_typed_names(lines)

  lines
    .map(line => line.trim_chars(" ").char_list())
    .filter(names => names.any(name => name != ' '))
}

// Returns each letter that the font lacks once, in the order that they were typed.
fn missing_letters(font: Font, lines: [List<Char>]) -> List<Char> {
  claim result.is_empty() == every names in lines {
    every name in names { name == ' ' or font.letters.has(name) }
  }

  missing =
    lines.flat_map(names => names.filter(name => name != ' ' and not font.letters.has(name)))
  Set.of(missing).keys()
}

fn spell_line(font: Font, names: [Char], kerns: Kerns) -> SpelledLine {
  proved require can_spell(font, names)
  claim spells(result.shapes, result.slots, font, names)
  claim all_are_used(result.shapes, result.slots)
  claim is_kerned(result.shapes, result.slots, kerns)

  var shapes = List<Letter>(), slots = List<Slot>()
  var spaces_so_far = 0, kerning_so_far = 0
  for at, name in names {
    invariant every shape in shapes {
      font.letters.get(shape.name) is some(letter) and identical(letter, shape)
    }

    invariant every slot in slots {
      slot.spaces_so_far <= spaces_so_far and slot.shape < shapes.size
    }

    invariant all_are_used(shapes, slots)
    invariant slots.size + spaces_so_far == at and spells(shapes, slots, font, names[..at])
    invariant is_kerned(shapes, slots, kerns)
    invariant if slots.last() is some(last) {
      last.kerning_so_far == kerning_so_far
        and (last.spaces_so_far == spaces_so_far) == (names[at - 1] != ' ')
    }

    if name == ' ' {
      spaces_so_far += 1
      continue
    }

    shape = shapes.find_where(known => known.name == name) else shapes.size
    if shape == shapes.size { shapes.push(font.letters[name]) }
    if at > 0 and names[at - 1] != ' ' {
      kerning_so_far += kerns.get(Pair { first: names[at - 1], second: name }) else 0
    }

    slots.push(Slot { shape, spaces_so_far, kerning_so_far })
  }

  SpelledLine { shapes, slots }
}

pub fn SpelledLine.letter(self, at: Int) -> read Letter {
  require 0 <= at < @slots.size

  // This ties the layout's claims, which name letters this way, to what `spell_lines` claims.
  claim identical(result, @shapes[@slots[at].shape])

  @shapes[@slots[at].shape]
}

pub fn SpelledLine.last_letter(self) -> read Letter { @letter(@slots.size - 1) }

pub fn SpelledLine.spaces_between(self, earlier: Int, later: Int) -> Size {
  @slots[later].spaces_so_far - @slots[earlier].spaces_so_far
}

pub fn SpelledLine.kerning_between(self, earlier: Int, later: Int) -> Int {
  @slots[later].kerning_so_far - @slots[earlier].kerning_so_far
}

// Returns the heights of the line's lowest and highest points.
pub fn SpelledLine.extent(self) -> Extent {
  claim every at in 0..@slots.size {
    result.bottom <= @letter(at).bottom <= @letter(at).top <= result.top
  }

  claim any at in 0..@slots.size { @letter(at).bottom == result.bottom }
  claim any at in 0..@slots.size { @letter(at).top == result.top }

  var bottom = @letter(0).bottom, top = @letter(0).top
  for at in 1..@slots.size {
    bottom = min(bottom, @letter(at).bottom)
    top = max(top, @letter(at).top)
  }

  Extent { bottom, top }
}
