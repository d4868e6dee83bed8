// Places a row of letters so that every two keep their distance. It knows nothing of their shapes.

// `behind[j][i]` is the least step from letter i to a later letter j. The first letter has an empty
// list.
pub data Clearances { behind: List<List<Int>> }
  where behind.size > 0, every j in 0..behind.size { behind[j].size == j }

pub fn Clearances.gap_count(self) -> Int { @behind.size - 1 }

pub spec fn Clearances.allow(self, positions: [Int]) -> Bool {
  positions.size == @behind.size and every j in 0..positions.size {
    every i in 0..j { positions[j] - positions[i] >= @behind[j][i] }
  }
}

pub spec fn has_steps(positions: [Int], steps: [Int]) -> Bool {
  positions.size == steps.size + 1
    and every j in 1..positions.size { positions[j] - positions[j - 1] >= steps[j - 1] }
}

// Returns the least step across each gap, looking only at the two letters beside it.
pub fn Clearances.neighbor_steps(self) -> List<Int> {
  claim result.size == @gap_count()
  claim every gap in 0..result.size { result[gap] == @behind[gap + 1][gap] }

  List.filled_by(@gap_count(), gap => @behind[gap + 1][gap])
}

// Puts the first letter at 0, and each other as far left as it can go with at least these steps.
pub fn Clearances.pack_left(self, steps: [Int]) -> List<Int> {
  require steps.size == @gap_count()
  claim @allow(result) and result[0] == 0
  claim every j in 1..result.size { result[j] - result[j - 1] >= steps[j - 1] }
  claim every j in 1..result.size { @is_held(steps, result, j, result[j]) }

  var positions: List<Int> = [0]
  for j in 1..@behind.size {
    invariant every k in 0..j {
      every i in 0..k { positions[k] - positions[i] >= @behind[k][i] }
    }

    var position = positions[j - 1] + steps[j - 1]
    for i, clearance in @behind[j] { position = max(position, positions[i] + clearance) }

    positions.push(position)
  }

  positions
}

// Says that letter j can't be left of `position`, because of its step or an earlier letter.
pub spec fn Clearances.is_held(
  self,
  steps: [Int],
  positions: [Int],
  j: Int,
  position: Int,
) -> Bool {
  position == positions[j - 1] + steps[j - 1]
    or any i in 0..j { position == positions[i] + @behind[j][i] }
}

// Puts the last letter at `span`, and each other as far right as it can go with at least these
// steps.
pub fn Clearances.pack_right(self, steps: [Int], span: Int) -> List<Int> {
  require steps.size == @gap_count()
  claim result.size == @behind.size and result[@gap_count()] == span

  // No letter could stand nearer to the last.
  claim every other: List<Int> {
    if @allow(other) and has_steps(other, steps) {
      every i in 0..other.size { other[@gap_count()] - other[i] >= span - result[i] }
    }
  }

  var positions = List.filled(@behind.size, span)
  for i in reverse 0..@gap_count() {
    invariant every other: List<Int> {
      if @allow(other) and has_steps(other, steps) {
        every j in i..other.size { other[@gap_count()] - other[j] >= span - positions[j] }
      }
    }

    var position = positions[i + 1] - steps[i]
    for j in i + 1..@behind.size { position = min(position, positions[j] - @behind[j][i]) }

    positions[i] = position
  }

  positions
}

// Returns the least distance from the first letter's position to the last's.
pub fn Clearances.least_span(self) -> Int {
  claim result == @span(@neighbor_steps())
  claim every other: List<Int> {
    if @allow(other) { other[@gap_count()] - other[0] >= result }
  }

  steps = @neighbor_steps()
  tightest = @pack_left(steps)
  prove every other: List<Int> {
    if @allow(other) { other[@gap_count()] - other[0] >= tightest[@gap_count()] }
  } by {
    none_is_tighter(self, steps, tightest, other, @gap_count())
  }

  tightest[@gap_count()]
}

// Returns the last letter's position when the row is packed with these steps.
pub fn Clearances.span(self, steps: [Int]) -> Int {
  require steps.size == @gap_count()

  @pack_left(steps)[@gap_count()]
}

pub proof fn none_is_tighter(
  row: Clearances,
  steps: [Int],
  packed: [Int],
  other: [Int],
  last: Int,
) {
  require row.allow(other), packed.size == other.size, packed[0] == 0, 0 <= last < packed.size
  require has_steps(other, steps)
  require every j in 1..packed.size { row.is_held(steps, packed, j, packed[j]) }
  claim every j in 0..=last { other[j] - other[0] >= packed[j] }

  if last > 0 { none_is_tighter(row, steps, packed, other, last - 1) }
}
