// Reads the kerns that the sign maker gives by hand, such as AV=-12.
import json
import ./letter { max_length }

pub data Pair { first: Char, second: Char }
pub type Amount = Int where -max_length <= it <= max_length
pub type Kerns = Map<Pair, Amount>

pub data BadKern { value: Text, problem: Problem }

pub table Problem | message: Str {
  bad_form        | "expected two letters, then =, then a number"
  bad_amount      | "the amount has to be a whole number from -100,000,000 to 100,000,000"
  has_space       | "a pair can't have a space in it"
  repeated        | "that pair was given twice"
}

pub fn BadKern.message(self) -> Text { "{json.quote(@value)}: {@problem.message}" }

// Says that the value is the pair's two letters, then an equals sign, then the amount.
spec fn gives(value: Str, pair: Pair, amount: Int) -> Bool {
  size = pair.first.utf8_size() + pair.second.utf8_size() + 1
  value.char_list() is [first, second, '=', ..]
    and pair == Pair { first, second }
    and value.slice(size, value.size) is some(number)
    and number.to_int() == amount
}

pub fn parse(values: [Text]) -> Kerns {
  // There's a kern for each value, and no other.
  claim if succeeds {
    every value in values {
      any pair, amount in result { gives(value, pair, amount) }
    }
  }

  claim if succeeds {
    result.size == values.size and every pair, amount in result {
      any value in values { gives(value, pair, amount) }
    }
  }

  var kerns = Kerns()
  for value in values {
    (pair, amount) = parse_kern(value)
    if kerns.has(pair) { fail BadKern { value, problem: :repeated } }
    kerns[pair] = amount
  }

  kerns
}

// The pair is found by its place, since either of its letters may be an equals sign.
fn parse_kern(value: Str) -> (Pair, Amount) {
  [first, second, '=', ..] = value.char_list() else fail BadKern { value, problem: :bad_form }
  if first == ' ' or second == ' ' { fail BadKern { value, problem: :has_space } }

  number = value[first.utf8_size() + second.utf8_size() + 1..].to_int()
  if number is some(n) and Amount.of(n) is some(amount) { return (Pair { first, second }, amount) }
  fail BadKern { value, problem: :bad_amount }
}
