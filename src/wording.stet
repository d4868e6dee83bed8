// Looks up the letters of the wording in the font.
import json
import ./font { Font }
import ./letter { Letter }

// A letter that's repeated has one entry in `shapes`, so that its outline is only studied once.
pub data Wording { shapes: List<Letter>, slots: List<Slot> }
  where slots.size > 0, every slot in slots { slot.shape < shapes.size }

// One letter of the line. `spaces` counts all the word spaces between it and the first letter.
pub data Slot { shape: Size, spaces: Size }

pub type BadWording = blank | missing(List<Char>)

pub fn BadWording.message(self) -> Text {
  match self {
    :blank => "the wording has no letters"
    :missing(names) => "the font has no {names.map(name => json.quote("{name}")).join(", ")}"
  }
}

// Spaces at either end are ignored.
pub fn spell(font: Font, text: Str) -> Wording {
  var shapes = List<Letter>(), slots = List<Slot>(), missing = Set<Char>(), spaces = 0
  for name in text.trim_chars(" ").chars {
    if name == ' ' {
      spaces += 1
    } else if font.letters.get(name) is some(found) {
      shape = shapes.find_where(known => known.name == name) else shapes.size
      if shape == shapes.size { shapes.push(found) }
      slots.push(Slot { shape, spaces })
    } else {
      missing.add(name)
    }
  }

  if not missing.is_empty() { fail BadWording.missing(missing.keys()) }
  if slots.is_empty() { fail BadWording.blank }
  Wording { shapes, slots }
}

pub fn Wording.letter(self, at: Int) -> read Letter {
  require 0 <= at < @slots.size

  @shapes[@slots[at].shape]
}

pub fn Wording.last_letter(self) -> read Letter { @letter(@slots.size - 1) }

pub fn Wording.spaces_between(self, earlier: Int, later: Int) -> Size {
  @slots[later].spaces - @slots[earlier].spaces
}
