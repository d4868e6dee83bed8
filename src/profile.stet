// What one side of a letter looks like from its neighbor: how far it reaches out at each height.
import ./fraction { Fraction, ratio, whole }
import ./letter { Edge, Length, Letter }

// On the left side, reach is measured leftward, so on both sides the outermost edge is the one with
// the greatest reach.
pub table Side | outward: Int {
  left         | -1
  right        | 1
}

// A reach that changes steadily with height.
pub data Ramp { at_zero: Fraction, slope: Fraction }

pub fn Ramp.at(self, y: Fraction) -> Fraction { @at_zero.add(@slope.mul(y)) }

// A straight part of a profile. Where two edges cross, it can end between whole heights.
pub data Piece { bottom: Fraction, top: Fraction, ramp: Ramp }

// Returns the pieces from the bottom up. There are none at heights that the letter skips, as an i
// does below its dot. A mouth, such as a C's, is seen as no deeper than `depth`.
pub fn profile(letter: Letter, side: Side, depth: Length) -> List<Piece> {
  var heights = letter.edges.map(edge => edge.start.y).sorted()
  heights.dedup()

  var pieces = List<Piece>()
  for i in 1..heights.size {
    (bottom, top) = (heights[i - 1], heights[i])
    spanning = letter.edges.filter(edge => edge.bottom() <= bottom and top <= edge.top())
    if spanning.is_empty() { continue }

    var ramps = spanning.map(edge => ramp_of(edge, side))
    ramps.push(Ramp {
      at_zero: whole(lip_reach(letter, side, bottom, top) - depth),
      slope: whole(0),
    })

    add_outermost(edit pieces, ramps, whole(bottom), whole(top))
  }

  pieces
}

// Returns how far the letter reaches both below and above a band of heights. In a mouth, that's the
// reach of the shorter lip. Anywhere else, the outline in the band reaches at least as far.
fn lip_reach(letter: Letter, side: Side, bottom: Int, top: Int) -> Int {
  var below = Int.min_value(), above = Int.min_value()
  for Edge { start: corner, .. } in letter.edges {
    if corner.y <= bottom { below = max(below, side.outward * corner.x) }
    if corner.y >= top { above = max(above, side.outward * corner.x) }
  }

  min(below, above)
}

fn ramp_of(edge: Edge, side: Side) -> Ramp {
  require edge.start.y != edge.end.y

  slope = ratio(side.outward * (edge.end.x - edge.start.x), edge.end.y - edge.start.y)
  Ramp { at_zero: whole(side.outward * edge.start.x).sub(slope.mul(whole(edge.start.y))), slope }
}

// Follows the outermost ramp up from `bottom`, and changes to any that overtakes it before `top`.
fn add_outermost(edit pieces: List<Piece>, ramps: [Ramp], bottom: Fraction, top: Fraction) {
  var from = bottom
  while from.is_below(top) {
    leader = outermost_above(ramps, from)
    var to = top
    for ramp in ramps {
      if leader.slope.is_below(ramp.slope) {
        to = to.min(leader.at_zero.sub(ramp.at_zero).div(ramp.slope.sub(leader.slope)))
      }
    }

    add_piece(edit pieces, Piece { bottom: from, top: to, ramp: leader })
    from = to
  }
}

// Returns the ramp that reaches farthest just above the height y.
fn outermost_above(ramps: [Ramp], y: Fraction) -> Ramp {
  var leader = ramps[0]
  for ramp in ramps[1..] {
    (best, reach) = (leader.at(y), ramp.at(y))
    if best.is_below(reach) or (best == reach and leader.slope.is_below(ramp.slope)) {
      leader = ramp
    }
  }

  leader
}

// A piece that continues the last one is joined to it, so that hidden corners don't split it.
fn add_piece(edit pieces: List<Piece>, take piece: Piece) {
  if edit pieces.last() is some(last) and last.top == piece.bottom and last.ramp == piece.ramp {
    last.top = piece.top
  } else {
    pieces.push(piece)
  }
}
