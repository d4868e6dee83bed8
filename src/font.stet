// Reads the sign maker's letters from JSON.
import json { Json }
import ./letter { Letter, Point, is_flat, max_length }

pub type Millimeters = Decimal(6)
pub type UnitSize = Millimeters where 0 < it <= 1000

pub data Font { mm_per_unit: UnitSize, letters: Map<Char, Letter> }
  where every name, letter in letters { letter.name == name }

pub data BadFont { message: Text }

// Returns the height of the tallest letter.
pub fn Font.tallest(self) -> Int {
  var tallest = 0
  for _, shape in @letters { tallest = max(tallest, shape.top - shape.bottom) }
  tallest
}

type Coordinate = Int where -max_length <= it <= max_length
type Drawing = List<List<(Coordinate, Coordinate)>>

// Each drawing is decoded by itself, so that a complaint can name its letter.
data FontFile is Json { mm_per_unit: UnitSize = 1, letters: Map<Text, json.RawJson> }

pub fn parse(source: [u8]) -> Font {
  file = json.decode_strict<FontFile>(source) catch e { fail BadFont { message: "{e}" } }
  var letters = Map<Char, Letter>()
  for key, drawing in file.letters {
    parsed = parse_letter(key, drawing.decode<Drawing>()) catch e {
      reason: Text = match e {
        Problem(problem) => problem.message
        json.Error(error) => "{error}"
      }

      fail BadFont { message: "letter {json.quote(key)}: {reason}" }
    }

    letters[parsed.name] = parsed
  }

  Font { mm_per_unit: file.mm_per_unit, letters }
}

table Problem | message: Str {
  bad_name    | "its name must be one visible character"
  no_polygons | "it needs at least one polygon"
  flat        | "each polygon needs three corners that aren't in a straight line"
}

fn parse_letter(key: Str, drawing: Drawing) -> Letter {
  [name] = key.char_list() else fail Problem.bad_name
  if name.is_space() or name.is_unsafe_to_print() { fail Problem.bad_name }

  // The name goes into the SVG, and XML has no way to write these two.
  if Int(name) is 0xfffe | 0xffff { fail Problem.bad_name }

  polygons = drawing.map(corners => corners.map(((x, y)) => Point { x, y }))
  if polygons.is_empty() { fail Problem.no_polygons }
  if polygons.any(corners => is_flat(corners)) { fail Problem.flat }
  Letter(name, polygons)
}
