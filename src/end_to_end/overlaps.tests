// Fonts whose letters overlap, or only just don't.
import server/scenarios
import ./command { check_accepted, check_refused, overlap_refusal, refusal }

// Returns the table that has these rows, for a line with no option but its width.
fn table_of(width: Int, rows: Str) -> Text {
  """
    Width {width}, margin 0, minimum 1, depth 16. One unit is 1 mm.

    Letter  Left  Right  Space  Height  Mean gap     Area  Exact area
    {rows}

    """
}

// The E, X, 4, I and k have strokes that overlap. The rest only touch, or have holes.
const stroke_font = """
  \{"letters": \{
    "E": [[[0,0],[16,0],[16,100],[0,100]], [[0,0],[58,0],[58,16],[0,16]],
      [[0,43],[52,43],[52,59],[0,59]], [[0,84],[58,84],[58,100],[0,100]]],
    "X": [[[0,0],[18,0],[76,100],[58,100]], [[58,0],[76,0],[18,100],[0,100]]],
    "4": [[[44,0],[60,0],[60,100],[44,100],[0,40],[0,24],[72,24],[72,40],[18,40],[44,76]]],
    "I": [[[0,0],[16,0],[16,100],[0,100]], [[0,0],[16,0],[16,100],[0,100]]],
    "k": [[[0,0],[10,0],[0,100]], [[9,5],[30,0],[30,10]]],
    "F": [[[0,0],[16,0],[16,100],[0,100]], [[16,43],[52,43],[52,59],[16,59]],
      [[16,84],[58,84],[58,100],[16,100]]],
    "H": [[[0,0],[16,0],[16,100],[0,100]], [[16,42],[52,42],[52,58],[16,58]],
      [[52,0],[68,0],[68,100],[52,100]]],
    "Θ": [[[0,0],[70,0],[70,100],[0,100]], [[16,16],[54,16],[54,84],[16,84]],
      [[16,42],[54,42],[54,58],[16,58]]],
    "O": [[[0,0],[70,0],[70,100],[0,100],[0,0],[16,16],[16,84],[54,84],[54,16],[16,16]]],
    "/": [[[0,0],[20,0],[20,50],[0,50]], [[20,50],[40,50],[40,100],[20,100]]]
  }}
  """

test "a letter whose strokes overlap is refused, and the earlier layout is left alone"
    with scenarios {
  (text, width, named) =
    each(("FEE", 300, `"E"`), ("I", 100, `"I"`), ("44", 300, `"4"`), ("k", 100, `"k"`))
  check_refused(stroke_font, "{text} --width {width}", overlap_refusal(named))
}

test "overlaps are reported after missing letters, and before a narrow board" with scenarios {
  (text, expected) = each(
    ("XFEZ", refusal(2, `the font has no "Z"`)),
    ("XFEX", overlap_refusal(`"X", "E"`)),
    ("XE\nFZ\nYZ", refusal(2, `the font has no "Z", "Y"`)),
    ("FH\nX\nEX", overlap_refusal(`"X", "E"`)),
  )
  check_refused(stroke_font, "'{text}' --width 10", expected)
}

test "strokes may touch, and letters that aren't used may overlap" with scenarios {
  (text, width, rows) = each(
    (
      "FH",
      160,
      """
        F          0     58
        H         92    160      0     100     45.84  4584.00  4584
        """,
    ),
    (
      "HΘ",
      170,
      """
        H          0     68
        Θ        100    170      0     100     32.00  3200.00  3200
        """,
    ),
    (
      "O/O",
      240,
      """
        O          0     70
        /        100    140      0     100     38.00  3800.00  3800
        O        170    240      0     100     38.00  3800.00  3800
        """,
    ),
  )

  check_accepted(stroke_font, "{text} --width {width}", table_of(width, rows))
}

// The L has its stem's bar left in, and the l has both of its bars. The C, U and A have a hole
// along an edge, as the @'s island does, and the X's bars cross. The rest are drawn soundly.
const notch_font = """
  \{"letters": \{
    "I": [[[0,0],[16,0],[16,100],[0,100]]],
    "L": [[[0,0],[56,0],[56,16],[16,16],[16,100],[0,100]], [[0,0],[16,0],[16,100],[0,100]]],
    "l": [[[0,0],[56,0],[56,16],[16,16],[16,100],[0,100]], [[0,0],[16,0],[16,100],[0,100]],
      [[16,0],[56,0],[56,16],[16,16]]],
    "C": [[[0,0],[66,0],[66,100],[0,100]], [[16,16],[66,16],[66,84],[16,84]]],
    "U": [[[16,16],[52,16],[52,100],[16,100]], [[0,0],[68,0],[68,100],[0,100]]],
    "A": [[[0,0],[100,0],[50,100]], [[11,22],[40,20],[12,24]]],
    "@": [[[0,0],[100,0],[100,100],[0,100]], [[10,10],[90,10],[90,90],[10,90]],
      [[30,30],[70,30],[70,70],[30,70]], [[40,40],[70,40],[70,60],[40,60]]],
    "X": [[[0,0],[18,0],[76,100],[58,100]], [[58,0],[76,0],[18,100],[0,100]]],
    "c": [[[0,0],[66,0],[66,16],[16,16],[16,84],[66,84],[66,100],[0,100]]],
    "D": [[[0,0],[70,0],[70,100],[0,100]], [[20,50],[45,20],[70,50],[45,80]]],
    "B": [[[0,0],[60,0],[60,100],[0,100]], [[16,16],[44,16],[44,50],[16,50]],
      [[16,50],[44,50],[44,84],[16,84]]],
    "O": [[[0,0],[70,0],[70,100],[0,100],[0,0],[16,16],[16,84],[54,84],[54,16],[16,16]],
      [[4,4],[12,4],[12,12]]],
    "-": [[[0,36],[34,36],[34,52],[0,52]]]
  }}
  """

test "a merged letter with a bar left in is refused" with scenarios {
  (arguments, named) = each(("ILL --width 200", `"L"`), ("l --width 100", `"l"`))
  check_refused(notch_font, arguments, overlap_refusal(named))
}

test "a letter whose mouth is drawn as a hole is refused" with scenarios {
  check_refused(notch_font, each("ICI --width 160", "C- --width 67"), overlap_refusal(`"C"`))
}

test "a hole along an island's edge is refused" with scenarios {
  check_refused(notch_font, "I@ --width 200", overlap_refusal(`"@"`))
}

test "notched letters are named with those whose strokes cross, once each, in order"
    with scenarios {
  check_refused(notch_font, "'UXI\nAU' --width 10", overlap_refusal(`"U", "X", "A"`))
}

test "a hole may touch an edge at a point, another hole or a seam, and unused letters may be notched"
    with scenarios {
  (text, width, rows) = each(
    (
      "IcI",
      160,
      """
        I          0     16
        c         52    118      0     100     36.00  3600.00  3600
        I        144    160      0     100     36.88  3688.00  3688
        """,
    ),
    (
      "DI",
      120,
      """
        D          0     70
        I        104    120      0     100     34.00  3400.00  3400
        """,
    ),
    (
      "BOI",
      206,
      """
        B          0     60
        O         90    160      0     100     30.00  3000.00  3000
        I        190    206      0     100     30.00  3000.00  3000
        """,
    ),
  )

  check_accepted(notch_font, "{text} --width {width}", table_of(width, rows))
}

test "a C with a line of no width across its mouth is accepted, and spaced as if closed"
    with scenarios {
  closed_font = """
    \{"letters": \{
      "I": [[[0,0],[16,0],[16,100],[0,100]]],
      "C": [[[0,0],[66,0],[66,16],[16,16],[16,84],[66,84],[66,16],[66,100],[0,100]]]
    }}
    """
  rows = """
    I          0     16
    C         47    113      0     100     31.00  3100.00  3100
    I        144    160      0     100     31.00  3100.00  3100
    """
  check_accepted(closed_font, "ICI --width 160", table_of(160, rows))
}
