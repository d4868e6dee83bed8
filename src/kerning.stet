// Reads the kerns that the sign maker gives by hand, such as AV=-12.
import json
import ./letter { max_length }

pub data Pair { first: Char, second: Char }
pub type Amount = Int where -max_length <= it <= max_length
pub type Kerns = Map<Pair, Amount>

pub data BadKern { value: Text, problem: Problem }

pub table Problem | message: Str {
  bad_form        | "expected two letters, then =, then a number"
  bad_amount      | "the amount has to be a whole number from -100,000,000 to 100,000,000"
  has_space       | "a pair can't have a space in it"
  repeated        | "that pair was given twice"
}

pub fn BadKern.message(self) -> Text { "{json.quote(@value)}: {@problem.message}" }

pub fn parse(values: [Text]) -> Kerns {
  var kerns = Kerns()
  for value in values {
    (pair, amount) = parse_kern(value)
    if kerns.has(pair) { fail BadKern { value, problem: :repeated } }
    kerns[pair] = amount
  }

  kerns
}

// The pair is found by its place, since either of its letters may be an equals sign.
fn parse_kern(value: Str) -> (Pair, Amount) {
  [first, second, '=', ..] = value.char_list() else fail BadKern { value, problem: :bad_form }
  if first == ' ' or second == ' ' { fail BadKern { value, problem: :has_space } }

  number = value[first.utf8_size() + second.utf8_size() + 1..].to_int()
  if number is some(n) and Amount.of(n) is some(amount) { return (Pair { first, second }, amount) }
  fail BadKern { value, problem: :bad_amount }
}
