// Sets one line of the wording across the board.
//
// A function named spec_x says for the claims what x works out. The two are written separately on
// purpose, so that one slip can't change both.
part proofs/layout

import ./clearance { closest_step, is_clear_at }
import ./evening { even_out, is_as_even_as, is_rival, step_at }
import ./fraction { Fraction, floor_of, is_at_most }
import ./gap { Gap }
import ./letter { Length, Letter, PositiveLength }
import ./packing { Clearances, has_steps, none_is_tighter }
import ./profile { profile }
import ./wording { SpelledLine }

pub data Rules { margin: Length, minimum: PositiveLength, depth: Length, word_space: Length }
pub data TooWide { needed: Int }
pub type Align = left | center | right

pub type Layout {
  pub readonly spelled: SpelledLine,
  pub readonly rules: Rules,
  pub readonly board_width: Int,
  pub readonly positions: List<Int>,  // From the board's left edge to each letter's.
  pub readonly gaps: List<Gap>,       // Each one follows the letter that has the same index.
  row: Clearances,
}
  claim @positions.size == @spelled.slots.size == @gaps.size + 1
  claim are_safe(@row, @spelled, @rules) and are_tight(@row, @spelled, @rules)

  // No two letters are closer than the minimum, whether or not they're neighbors, and no part of
  // one is inside another or hooked into it.
  claim every j in 0..@positions.size {
    every i in 0..j {
      is_clear_at(
        @spelled.letter(i),
        @spelled.letter(j),
        @positions[j] - @positions[i],
        @rules.minimum,
      )
    }
  }

  // Each letter both starts and ends to the right of every earlier one.
  claim every j in 0..@positions.size {
    every i in 0..j {
      in_order(@spelled.letter(i), @spelled.letter(j), @positions[j] - @positions[i])
    }
  }

  // Every letter is inside the margins.
  claim keeps_margins(@spelled, @rules, @board_width, @positions)

  // No word space is squeezed, nor is any room that kerns add: with those taken out, the letters
  // would still be clear of each other and in order.
  claim keeps_clearances(@spelled, @rules, @positions)

  // The gaps are even: no other way to fit the letters in the same length improves on any of them
  // for free.
  claim every other: List<Int> {
    if would_fit(@spelled, @rules, length_of(@spelled, @positions) + 2 * @rules.margin, other) {
      is_no_evener(other, @positions, @spelled, @rules, @gaps)
    }
  }

// Says that if `other` widens a gap, then it cuts another down to the mean width that the first
// had, or less. Word spaces and kerns don't count toward those widths.
spec fn is_no_evener(
  other: [Int],
  positions: [Int],
  spelled: SpelledLine,
  rules: Rules,
  gaps: [Gap],
) -> Bool {
  other.size == positions.size == spelled.slots.size == gaps.size + 1
    and every wider in 0..gaps.size {
      if step_at(other, wider) > step_at(positions, wider) {
        any cut in 0..gaps.size {
          step_at(other, cut) < step_at(positions, cut)
            and is_at_most(
              gaps[cut].mean_at_zero,
              step_at(other, cut) - spec_space_or_kern(spelled, rules, cut),
              gaps[wider].mean_at_zero,
              step_at(positions, wider) - spec_space_or_kern(spelled, rules, wider),
            )
        }
      }
    }
}

spec fn right_end(spelled: SpelledLine, positions: [Int]) -> Int {
  (positions.last() else 0) + spelled.last_letter().width
}

spec fn length_of(spelled: SpelledLine, positions: [Int]) -> Int {
  right_end(spelled, positions) - (positions.first() else 0)
}

// Says that these positions would do for the line, evenly spaced or not.
spec fn would_fit(spelled: SpelledLine, rules: Rules, board_width: Int, positions: [Int]) -> Bool {
  keeps_margins(spelled, rules, board_width, positions)
    and keeps_clearances(spelled, rules, positions)
}

spec fn keeps_margins(
  spelled: SpelledLine,
  rules: Rules,
  board_width: Int,
  positions: [Int],
) -> Bool {
  positions.size == spelled.slots.size and every i in 0..positions.size {
    rules.margin <= positions[i] <= board_width - rules.margin - spelled.letter(i).width
  }
}

// Says that every two letters keep the minimum and their order, with room to spare for the word
// spaces between them, and for their kerns if those add up to more than zero.
spec fn keeps_clearances(spelled: SpelledLine, rules: Rules, positions: [Int]) -> Bool {
  positions.size == spelled.slots.size and every j in 0..positions.size {
    every i in 0..j {
      may_follow(
        spelled.letter(i),
        spelled.letter(j),
        positions[j] - positions[i] - spec_room_to_reserve(spelled, rules, i, j),
        rules.minimum,
      )
    }
  }
}

spec fn spec_room_for_spaces(spelled: SpelledLine, rules: Rules, earlier: Int, later: Int) -> Int {
  (spelled.slots[later].spaces_so_far - spelled.slots[earlier].spaces_so_far) * rules.word_space
}

spec fn spec_kerning_between(spelled: SpelledLine, earlier: Int, later: Int) -> Int {
  spelled.slots[later].kerning_so_far - spelled.slots[earlier].kerning_so_far
}

// What comes on top of an even gap, after the letter at this index.
spec fn spec_space_or_kern(spelled: SpelledLine, rules: Rules, at: Int) -> Int {
  spec_room_for_spaces(spelled, rules, at, at + 1) + spec_kerning_between(spelled, at, at + 1)
}

// What comes on top of the least step between two letters.
spec fn spec_room_to_reserve(spelled: SpelledLine, rules: Rules, earlier: Int, later: Int) -> Int {
  spec_room_for_spaces(spelled, rules, earlier, later)
    + max(spec_kerning_between(spelled, earlier, later), 0)
}

spec fn may_follow(first: Letter, second: Letter, step: Int, minimum: Int) -> Bool {
  in_order(first, second, step) and is_clear_at(first, second, step, minimum)
}

spec fn in_order(first: Letter, second: Letter, step: Int) -> Bool {
  step > 0 and step + second.width > first.width
}

// A gap's mean width, less any word space or kern. It's rounded down, which changes no comparison
// with a whole gap.
spec fn whole_mean(spelled: SpelledLine, rules: Rules, gaps: [Gap], i: Int, step: Int) -> Int {
  floor_of(gaps[i].mean_at_zero) + step - spec_space_or_kern(spelled, rules, i)
}

spec fn has_gaps_of(
  spelled: SpelledLine,
  rules: Rules,
  gaps: [Gap],
  positions: [Int],
  mean_gap: Int,
) -> Bool {
  positions.size == spelled.slots.size == gaps.size + 1 and every i in 0..gaps.size {
    whole_mean(spelled, rules, gaps, i, step_at(positions, i)) >= mean_gap
  }
}

// Says that no mean gap, less any word space or kern, is below `mean_gap`.
pub spec fn Layout.reaches(self, mean_gap: Int) -> Bool {
  has_gaps_of(@spelled, @rules, @gaps, @positions, mean_gap)
}

// Says that there's no way to set the line in this length with no mean gap below `mean_gap`.
pub spec fn Layout.cannot_take(self, mean_gap: Int, length: Int) -> Bool {
  every other: List<Int> {
    if would_fit(@spelled, @rules, length + 2 * @rules.margin, other) {
      not has_gaps_of(@spelled, @rules, @gaps, other, mean_gap)
    }
  }
}

pub spec fn Layout.length(self) -> Int { length_of(@spelled, @positions) }
pub spec fn Layout.room(self) -> Int { @board_width - 2 * @rules.margin }

pub spec fn Layout.is_full(self) -> Bool { @positions.size == 1 or @length() == @room() }

pub spec fn Layout.is_aligned(self, align: Align) -> Bool {
  (before, after) = (@positions[0], @board_width - right_end(@spelled, @positions))
  match align {
    :left => before == @rules.margin
    :center => 0 <= after - before <= 1
    :right => after == @rules.margin
  }
}

pub spec fn least_width(spelled: SpelledLine, rules: Rules) -> Int {
  needed_width(spelled, rules, clearances(spelled, rules))
}

// Spreads the line from margin to margin. A single letter can't be spread, so it stays at the left
// margin until `close_up` aligns it.
pub fn fit(spelled: SpelledLine, rules: Rules, board_width: Int) -> Layout {
  spec least = least_width(spelled, rules)
  claim if board_width < least { fails TooWide { needed } and needed == least } else { succeeds }

  // There's no way to fit the letters on a narrower board than a refusal asks for.
  claim if fails TooWide { needed } {
    every other_width: Int, other: List<Int> {
      if would_fit(spelled, rules, other_width, other) { other_width >= needed > board_width }
    }
  }

  claim if succeeds {
    identical(result.spelled, spelled)
      and result.rules == rules
      and result.board_width == board_width
  }

  // The line starts at one margin, and runs to the other unless it's a single letter.
  claim if succeeds { result.positions[0] == rules.margin }
  claim if succeeds and result.positions.size > 1 {
    right_end(spelled, result.positions) == board_width - rules.margin
  }

  row = clearances(spelled, rules)
  proof what_fits_is_allowed(spelled, rules, row)
  needed = needed_width(spelled, rules, row)
  if board_width < needed { fail TooWide { needed } }

  gaps = measure_gaps(spelled, rules.depth)
  span = board_width - 2 * rules.margin - spelled.last_letter().width
  positions = spread(spelled, rules, row, gaps, rules.margin, span)
  Layout { spelled, rules, board_width, positions, gaps, row }
}

// Returns the narrowest mean gap, less any word space or kern, and rounded down. A single letter
// has none. Since the gaps are even, the line would have to be longer for all of them to reach one
// more.
pub fn Layout.narrowest_gap(self) -> Int? {
  claim (result is none) == (@positions.size == 1)
  claim if result is some(mean_gap) { @reaches(mean_gap) and not @reaches(mean_gap + 1) }

  means = @whole_means_at_zero()
  List.filled_by(means.size, i => means[i] + @positions[i + 1] - @positions[i]).min()
}

// Shortens the line to the least length in which every mean gap, less any word space or kern, is
// at least `mean_gap`.
pub fn Layout.close_up(edit self, mean_gap: Int, align: Align) {
  proved require @reaches(mean_gap)
  claim @reaches(mean_gap) and @cannot_take(mean_gap, @length() - 1) and @is_aligned(align)
  claim identical(@spelled, old @spelled) and identical(@gaps, old @gaps)
  claim @rules == old @rules and @board_width == old @board_width

  steps = @whole_means_at_zero().map(mean => mean_gap - mean)
  packed = @row.pack_left(steps)
  span = packed[steps.size]
  proof what_fits_is_allowed(@spelled, @rules, @row)
  proof packed_is_shortest(@spelled, @rules, @gaps, @row, mean_gap, steps, packed)
  prove would_fit(@spelled, @rules, @board_width, @positions)

  spare = @board_width - 2 * @rules.margin - @spelled.last_letter().width - span
  prove spare >= 0 and (steps.size > 0 or span == 0)
  positions = spread(@spelled, @rules, @row, @gaps, @rules.margin + align.indent(spare), span)
  proof even_gaps_reach(@spelled, @rules, @gaps, positions, packed, mean_gap)
  @positions = positions
}

// Returns each gap's mean width at a step of zero, less any word space or kern, and rounded down.
fn Layout.whole_means_at_zero(self) -> List<Int> {
  claim result.size == @gaps.size
  claim every i in 0..result.size { result[i] == whole_mean(@spelled, @rules, @gaps, i, 0) }

  List.filled_by(
    @gaps.size,
    i => @gaps[i].mean_at_zero.floor() - space_or_kern(@spelled, @rules, i),
  )
}

// Returns how much of a line's spare room goes on its left.
fn Align.indent(self, spare: Int) -> Int {
  match self {
    :left => 0
    :center => spare / 2
    :right => spare
  }
}

// Puts the first letter at `left`, and any others at even gaps, with the last `span` further on.
fn spread(
  spelled: SpelledLine,
  rules: Rules,
  row: Clearances,
  gaps: [Gap],
  left: Int,
  span: Int,
) -> List<Int> {
  proved require are_safe(row, spelled, rules), gaps.size == spelled.slots.size - 1
  proved require left >= 0, row.least_span() <= span
  claim row.allow(result) and keeps_clearances(spelled, rules, result)
  claim every i in 0..result.size {
    left <= result[i] and result[i] + spelled.letter(i).width <= right_end(spelled, result)
  }

  claim result[0] == left and (gaps.size == 0 or result[gaps.size] == left + span)
  claim every other: List<Int> {
    if is_rival(row, span, other) { is_no_evener(other, result, spelled, rules, gaps) }
  }

  means = means_to_even(spelled, rules, gaps)
  offsets: List<Int> = if gaps.is_empty() { [0] } else { even_out(row, means, span) }

  positions = offsets.map(offset => left + offset)
  proof allowed_is_safe(spelled, rules, row, positions)
  proof even_row_is_even_line(spelled, rules, span, gaps, row, means, offsets, positions)
  positions
}

// A word space or a kern comes on top of an even gap, so it's left out of the width that's evened.
fn means_to_even(spelled: SpelledLine, rules: Rules, gaps: [Gap]) -> List<Fraction> {
  proved require gaps.size == spelled.slots.size - 1
  claim leave_out_spaces_and_kerns(result, spelled, rules, gaps)

  List.filled_by(gaps.size, i => gaps[i].mean_width(-space_or_kern(spelled, rules, i)))
}

fn needed_width(spelled: SpelledLine, rules: Rules, row: Clearances) -> Int {
  row.least_span() + spelled.last_letter().width + 2 * rules.margin
}

pub fn space_or_kern(spelled: SpelledLine, rules: Rules, at: Int) -> Int {
  claim result == spec_space_or_kern(spelled, rules, at)

  room_for_spaces(spelled, rules, at, at + 1) + spelled.kerning_between(at, at + 1)
}

// Kerns can add to the least step between two letters, but never take from it. If they did, letters
// could come closer than the minimum or change places.
fn room_to_reserve(spelled: SpelledLine, rules: Rules, earlier: Int, later: Int) -> Int {
  claim result >= 0 and result == spec_room_to_reserve(spelled, rules, earlier, later)

  room_for_spaces(spelled, rules, earlier, later) + max(spelled.kerning_between(earlier, later), 0)
}

fn room_for_spaces(spelled: SpelledLine, rules: Rules, earlier: Int, later: Int) -> Int {
  claim result >= 0 and result == spec_room_for_spaces(spelled, rules, earlier, later)

  spelled.spaces_between(earlier, later) * rules.word_space
}

fn clearances(spelled: SpelledLine, rules: Rules) -> Clearances {
  claim are_safe(result, spelled, rules) and are_tight(result, spelled, rules)

  SpelledLine { shapes, slots } = spelled
  by_shape = shapes.map(first => shapes.map(second => least_step(first, second, rules.minimum)))
  behind = List.filled_by(slots.size, j => List.filled_by(j, i => {
    by_shape[slots[i].shape][slots[j].shape] + room_to_reserve(spelled, rules, i, j)
  }))

  Clearances { behind }
}

// The minimum alone wouldn't keep the order, since a full stop can slide right under a quote.
fn least_step(first: Letter, second: Letter, minimum: PositiveLength) -> Int {
  claim is_safe_from(first, second, result, minimum)
    and is_barred_below(first, second, result, minimum)

  closest_step(first, second, minimum, stop: max(first.width - second.width, 0) + 1)
}

fn measure_gaps(spelled: SpelledLine, depth: Length) -> List<Gap> {
  claim result.size == spelled.slots.size - 1

  SpelledLine { shapes, slots } = spelled
  lefts = shapes.map(shape => profile(shape, :left, depth))
  rights = shapes.map(shape => profile(shape, :right, depth))

  var by_pair = Map<(Int, Int), Gap>(), gaps = List<Gap>()
  for i in 1..slots.size {
    (first, second) = (slots[i - 1].shape, slots[i].shape)
    gaps.push(by_pair.get_or_insert_by((first, second), () => {
      gap.measure(rights[first], lefts[second], depth) else gap.between_boxes(shapes[first].width)
    }))
  }

  gaps
}
