// Looks up the letters of the wording in the font, and the kerns between them.
import json
import ./font { Font }
import ./kerning { Kerns, Pair }
import ./letter { Letter }

// One line of the wording. A letter that's repeated has one entry in `shapes`, so that its outline
// is only studied once.
pub data SpelledLine { shapes: List<Letter>, slots: List<Slot> }
  where slots.size > 0, every slot in slots { slot.shape < shapes.size }

// One letter of the line, with running totals of the spaces and the kerns since the first letter.
pub data Slot { shape: Size, spaces_so_far: Size, kerning_so_far: Int }

// How far a line reaches up and down, measured upward from its baseline.
pub data Extent { bottom: Int, top: Int }

pub type BadWording = blank | missing(List<Char>)

pub fn BadWording.message(self) -> Text {
  match self {
    :blank => "the wording has no letters"
    :missing(names) => "the font has no {quoted(names)}"
  }
}

pub fn quoted(names: [Char]) -> Text { names.map(name => json.quote("{name}")).join(", ") }

// Says that the slots hold the font's letter for each name that isn't a space, in order. So the
// letter in slot i comes after i letters and the spaces so far.
spec fn spells(shapes: [Letter], slots: [Slot], font: Font, names: [Char]) -> Bool {
  slots.size == names.count(name => name != ' ')
    and every i in 1..slots.size { slots[i - 1].spaces_so_far <= slots[i].spaces_so_far }
    and every i, slot in slots {
      slot.shape < shapes.size
        and i + slot.spaces_so_far < names.size
        and names[i + slot.spaces_so_far] != ' '
        and font.letters.get(names[i + slot.spaces_so_far]) is some(letter)
        and identical(letter, shapes[slot.shape])
    }
}

// Says that `shapes` has nothing but the line's letters, and so none of the rest of the font.
spec fn all_are_used(shapes: [Letter], slots: [Slot]) -> Bool {
  every shape in 0..shapes.size {
    any slot in slots { slot.shape == shape }
  }
}

// Says that each gap has the kern for its own two letters, unless there's a space between them.
spec fn is_kerned(shapes: [Letter], slots: [Slot], kerns: Kerns) -> Bool {
  every i in 1..slots.size {
    (before, after) = (slots[i - 1], slots[i])
    before.shape < shapes.size and after.shape < shapes.size and {
      pair = Pair { first: shapes[before.shape].name, second: shapes[after.shape].name }
      after.kerning_so_far - before.kerning_so_far
        == if before.spaces_so_far == after.spaces_so_far { kerns.get(pair) else 0 } else { 0 }
    }
  }
}

spec fn can_spell(font: Font, names: [Char]) -> Bool {
  names.any(name => name != ' ') and names.all(name => name == ' ' or font.letters.has(name))
}

// Spaces at either end are ignored.
pub fn spell(font: Font, text: Str, kerns: Kerns = Map()) -> SpelledLine {
  spec typed = text.trim_chars(" ").char_list()
  claim if succeeds { spells(result.shapes, result.slots, font, typed) }
  claim if succeeds { all_are_used(result.shapes, result.slots) }
  claim if succeeds { is_kerned(result.shapes, result.slots, kerns) }
  claim succeeds == can_spell(font, typed)

  names = text.trim_chars(" ").char_list()
  var shapes = List<Letter>(), slots = List<Slot>(), missing = Set<Char>()
  var spaces = 0, kerning = 0
  for at, name in names {
    invariant every shape in shapes {
      font.letters.get(shape.name) is some(letter) and identical(letter, shape)
    }

    invariant missing.is_empty()
      == every k in 0..at { names[k] == ' ' or font.letters.has(names[k]) }
    invariant every slot in slots { slot.spaces_so_far <= spaces and slot.shape < shapes.size }
    invariant all_are_used(shapes, slots)
    invariant if missing.is_empty() {
      slots.size + spaces == at and spells(shapes, slots, font, names[..at])
    }

    invariant if missing.is_empty() { is_kerned(shapes, slots, kerns) }
    invariant if slots.last() is some(last) {
      last.kerning_so_far == kerning
        and if missing.is_empty() { (last.spaces_so_far == spaces) == (names[at - 1] != ' ') }
    }

    if name == ' ' {
      spaces += 1
    } else if font.letters.get(name) is some(found) {
      shape = shapes.find_where(known => known.name == name) else shapes.size
      if shape == shapes.size { shapes.push(found) }
      if at > 0 and names[at - 1] != ' ' {
        kerning += kerns.get(Pair { first: names[at - 1], second: name }) else 0
      }

      slots.push(Slot { shape, spaces_so_far: spaces, kerning_so_far: kerning })
    } else {
      missing.add(name)
    }
  }

  if not missing.is_empty() { fail BadWording.missing(missing.keys()) }
  if slots.is_empty() { fail BadWording.blank }
  SpelledLine { shapes, slots }
}

// A newline starts a new line, and lines with no letters are dropped.
pub fn spell_lines(font: Font, text: Str, kerns: Kerns = Map()) -> List<SpelledLine> {
  spec wanted = lines_with_letters(text)
  claim if succeeds {
    0 < result.size == wanted.size and every i, line in result {
      spells(line.shapes, line.slots, font, wanted[i].trim_chars(" ").char_list())
        and all_are_used(line.shapes, line.slots)
        and is_kerned(line.shapes, line.slots, kerns)
    }
  }

  claim succeeds
    == (wanted.size > 0
      and every line in wanted { can_spell(font, line.trim_chars(" ").char_list()) })

  typed = lines_with_letters(text)
  if typed.is_empty() { fail BadWording.blank }

  var lines = List<SpelledLine>(), missing = Set<Char>()
  for line in typed {
    lines.push(spell(font, line, kerns)) catch :missing(names) { missing.extend(names) }
  }

  if lines.size < typed.size { fail BadWording.missing(missing.keys()) }
  lines
}

fn lines_with_letters(text: Str) -> List<Str> {
  text.split('\n').filter(line => not line.trim_chars(" ").is_empty())
}

pub fn SpelledLine.letter(self, at: Int) -> read Letter {
  require 0 <= at < @slots.size

  // This ties the layout's claims, which name letters this way, to what `spell` claims.
  claim identical(result, @shapes[@slots[at].shape])

  @shapes[@slots[at].shape]
}

pub fn SpelledLine.last_letter(self) -> read Letter { @letter(@slots.size - 1) }

pub fn SpelledLine.spaces_between(self, earlier: Int, later: Int) -> Size {
  @slots[later].spaces_so_far - @slots[earlier].spaces_so_far
}

pub fn SpelledLine.kerning_between(self, earlier: Int, later: Int) -> Int {
  @slots[later].kerning_so_far - @slots[earlier].kerning_so_far
}

// Returns the heights of the line's lowest and highest points.
pub fn SpelledLine.extent(self) -> Extent {
  claim every at in 0..@slots.size {
    result.bottom <= @letter(at).bottom <= @letter(at).top <= result.top
  }

  claim any at in 0..@slots.size { @letter(at).bottom == result.bottom }
  claim any at in 0..@slots.size { @letter(at).top == result.top }

  var bottom = @letter(0).bottom, top = @letter(0).top
  for at in 1..@slots.size {
    bottom = min(bottom, @letter(at).bottom)
    top = max(top, @letter(at).top)
  }

  Extent { bottom, top }
}
