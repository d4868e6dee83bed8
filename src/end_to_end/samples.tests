// Whole signs in the sample font.
import json { Json }
import server/scenarios { CommandResult, read_file, run_command }
import ../main { with_font }
import ./command { check_accepted, check_refused, refusal, too_low, too_narrow }

const sample_font: [u8] = embed "../../fonts/block.json"

data FontFile is Json { mm_per_unit: F64, letters: Map<Text, List<List<(Int, Int)>>> }

// Returns a font of just these sample letters. Without the comma and the Q, whose tails make them
// the tallest, the default depth is 16.
fn sample_letters(names: Str, mm_per_unit: F64 = 1) -> Text {
  var file = json.decode<FontFile>(sample_font) catch _ { panic("the sample font is valid") }
  file.letters.retain((name, _) => names.contains(name))
  json.encode(FontFile { ..file, mm_per_unit })
}

test "a short word keeps the gap that's wanted" with scenarios {
  tables = """
    Width 1200, margin 30, minimum 5, depth 19. One unit is 1 mm.

    Letter  Left  Right  Space  Height  Mean gap     Area  Exact area
    O        428    498
    P        530    594      0     100     35.99  3599.00  3599
    E        619    677      0     100     35.16  3516.00  3516
    N        702    772      0     100     35.84  3584.00  3584

    """
  check_accepted(sample_font, "'OPEN' --width 1200 --margin 30 --minimum 5 --gap 35", tables)
}

test "two lines share the gap that's wanted" with scenarios {
  tables = """
    Width 700, height 312, margin 30, minimum 5, depth 19. One unit is 1 mm.

    Line 1, baseline 130.
    Letter  Left  Right  Space  Height  Mean gap     Area  Exact area
    S        172    234
    H        261    329      0     100     35.14  3514.00  3514
    O        361    431      0     100     35.99  3599.00  3599
    P        463    527      0     100     35.99  3599.00  3599

    Line 2, baseline 282.
    Letter  Left  Right  Space  Height  Mean gap     Area  Exact area
    T        124    196
    O        210    280      0     100     35.24  3524.00  3524
    L        350    406     38     100     73.99  7399.00  7399
    E        426    484      0     100     35.96  3596.00  3596
    T        504    576      0     100     35.96  3596.00  3596

    """
  check_accepted(sample_font, "'SHOP\nTO LET' --width 700 --margin 30 --minimum 5 --gap 35", tables)
}

test "a long line tightens the whole sign, and fills the board" with scenarios {
  tables = """
    Width 560, height 401, margin 30, minimum 5, depth 19. One unit is 1 mm.

    Line 1, baseline 174.
    Letter  Left  Right  Space  Height  Mean gap     Area  Exact area
    H         30     98
    A        112    196      0     100     27.69  2769.12  47075/17
    V        189    273      0     100     27.00  2700.00  2700
    A        266    350      0     100     27.00  2700.00  2700
    N        363    433      0     100     26.69  2669.12  45375/17
    A        446    530      0     100     26.69  2669.12  45375/17

    Line 2, baseline 326.
    Letter  Left  Right  Space  Height  Mean gap     Area  Exact area
    C         30     96
    A        106    190      0     100     26.40  2639.52  65988/25
    F        203    259      0     100     26.69  2669.12  45375/17
    E        272    330      0     100     26.88  2688.00  2688

    """
  check_accepted(
    sample_font,
    "'HAVANA\nCAFE' --width 560 --margin 30 --minimum 5 --gap 35 --align left --height 401",
    tables,
  )
}

test "with no gap wanted, the longest line sets it, and a low board lowers the leading"
    with scenarios {
  tables = """
    Width 701, height 400, margin 30, minimum 5, depth 19. One unit is 1 mm.

    Line 1, baseline 130.
    Letter  Left  Right  Space  Height  Mean gap     Area  Exact area
    N        489    559
    O        601    671      0     100     45.99  4599.00  4599

    Line 2, baseline 250.
    Letter  Left  Right  Space  Height  Mean gap     Area  Exact area
    P         30     94
    A        108    192      0     100     45.52  4552.23  7624979/1675
    R        224    292      0     100     45.69  4569.12  77675/17
    K        328    398      0     100     45.18  4517.81  3225715/714
    I        429    445      0     100     45.72  4571.87  507478/111
    N        491    561      0     100     46.00  4600.00  4600
    G        603    671      0     100     45.99  4599.00  4599

    Line 3, baseline 370.
    Letter  Left  Right  Space  Height  Mean gap  Area  Exact area
    I        655    671

    """
  check_accepted(
    sample_font,
    "'\n NO \n \nPARKING\nI\n' --width 701 --margin 30 --minimum 5 --align right --height 400",
    tables,
  )
}

test "a leading that's too small is raised to clear the tails" with scenarios {
  tables = """
    Width 500, height 261, margin 20, minimum 5, depth 19. One unit is 1 mm.

    Line 1, baseline 120.
    Letter  Left  Right  Space  Height  Mean gap     Area  Exact area
    Q         78    152
    U        174    242      0     100     30.89  3089.25  12357/4
    A        254    338      0     100     30.01  3001.12  51019/17
    Y        329    407      0     100     30.01  3001.00  3001
    ,        404    422      0      16     30.00   480.00  480

    Line 2, baseline 241.
    Letter  Left  Right  Space  Height  Mean gap     Area  Exact area
    I        142    158
    N        188    258      0     100     30.00  3000.00  3000
    N        288    358      0     100     30.00  3000.00  3000

    """
  check_accepted(
    sample_font,
    "'QUAY,\nINN' --width 500 --margin 20 --minimum 5 --gap 30 --leading 100",
    tables,
  )
}

test "the minimum holds letters wider apart than the gap that's wanted" with scenarios {
  tables = """
    Width 300, height 151, margin 10, minimum 8, depth 19. One unit is 1 mm.

    Line 1, baseline 125.
    Letter  Left  Right  Space  Height  Mean gap    Area  Exact area
    T         74    146
    .        142    158      0      16     24.00  384.00  384
    T        154    226      0      16     24.00  384.00  384

    """
  check_accepted(
    sample_font,
    "'T.T' --width 300 --margin 10 --minimum 8 --gap 0 --height 151",
    tables,
  )
}

test "a sign that can't fit is refused with the width it needs, or else the height" with scenarios {
  (arguments, expected) = each(
    (
      "'QUAY,\nINN' --width 500 --margin 20 --minimum 5 --gap 30 --height 260",
      too_low(261, board: 260),
    ),
    (
      "'INN\nHAVANA' --width 400 --margin 20 --minimum 5 --gap 30 --height 100",
      too_narrow(473, board: 400),
    ),
  )
  check_refused(sample_font, arguments, expected)
}

test "kerns close up an apostrophe, and the line is still centered" with scenarios {
  tables = """
    Width 700, margin 30, minimum 5, depth 19. One unit is 1 mm.

    Letter  Left  Right  Space  Height  Mean gap     Area  Exact area
    M        114    202
    A        224    308      0     100     35.69  3569.12  60675/17
    R        330    398      0     100     35.69  3569.12  60675/17
    Y        408    486      0     100     35.83  3582.89  1202270908/335559
    '        496    512    -15      32     20.02   640.69  373520/583
    S        524    586    -18      32     17.50   560.00  560

    """
  check_accepted(
    sample_font,
    "\"MARY'S\" --width 700 --margin 30 --minimum 5 --gap 35 --kern \"Y'=-15\" --kern \"'S=-18\"",
    tables,
  )
}

test "a kern widens its own pair alone, and pairs that aren't used are ignored" with scenarios {
  tables = """
    Width 400, margin 30, minimum 5, depth 19. One unit is 1 mm.

    Letter  Left  Right  Space  Height  Mean gap     Area  Exact area
    H         30     98
    I        148    164      0     100     50.00  5000.00  5000
    L        224    280     10     100     60.00  6000.00  6000
    L        314    370      0     100     49.96  4996.00  4996

    """
  check_accepted(
    sample_font,
    "HILL --width 400 --margin 30 --minimum 5 --kern IL=10 --kern LI=40 --kern '9?=3'",
    tables,
  )
}

test "a kern applies on every line, beside word spaces" with scenarios {
  tables = """
    Width 700, height 312, margin 30, minimum 5, depth 19. One unit is 1 mm.

    Line 1, baseline 130.
    Letter  Left  Right  Space  Height  Mean gap     Area  Exact area
    T         30    102
    O        110    180     -6     100     29.24  2924.00  2924
    T        232    304     38     100     73.24  7324.00  7324
    O        312    382     -6     100     29.24  2924.00  2924

    Line 2, baseline 282.
    Letter  Left  Right  Space  Height  Mean gap     Area  Exact area
    O         30    100
    T        123    195      9     100     44.24  4424.00  4424
    T        215    287      0     100     35.96  3596.00  3596
    O        295    365     -6     100     29.24  2924.00  2924

    """
  check_accepted(
    sample_font,
    "'TO TO\nOTTO' --width 700 --margin 30 --minimum 5 --gap 35 --align left --kern TO=-6 --kern OT=9",
    tables,
  )
}

test "kerns are left out of the gap that the lines share" with scenarios {
  tables = """
    Width 420, height 312, margin 30, minimum 5, depth 19. One unit is 1 mm.

    Line 1, baseline 130.
    Letter  Left  Right  Space  Height  Mean gap     Area  Exact area
    M         30    118
    I        182    198     12     100     64.00  6400.00  6400
    L        250    306      0     100     52.00  5200.00  5200
    L        334    390     -8     100     43.96  4396.00  4396

    Line 2, baseline 282.
    Letter  Left  Right  Space  Height  Mean gap     Area  Exact area
    H         47    115
    I        166    182      0     100     51.00  5100.00  5100
    L        233    289      0     100     51.00  5100.00  5100
    L        317    373     -8     100     43.96  4396.00  4396

    """
  check_accepted(
    sample_font,
    "'MILL\nHILL' --width 420 --margin 30 --minimum 5 --kern MI=12 --kern LL=-8",
    tables,
  )
}

test "a kern counts toward the width that's needed" with scenarios {
  tables = """
    Width 291, margin 30, minimum 5, depth 19. One unit is 1 mm.

    Letter  Left  Right  Space  Height  Mean gap     Area  Exact area
    H         30     98
    I        123    139     20     100     25.00  2500.00  2500
    L        144    200      0     100      5.00   500.00  500
    L        205    261      0     100     20.96  2096.00  2096

    """
  check_accepted(sample_font, "HILL --width 291 --margin 30 --minimum 5 --kern HI=20", tables)
  check_refused(
    sample_font,
    "HILL --width 280 --margin 30 --minimum 5 --kern HI=20",
    too_narrow(291, board: 280),
  )
}

test "a kern that goes too far is shown as it was given, beside the true gap" with scenarios {
  tables = """
    Width 200, margin 0, minimum 5, depth 19. One unit is 1 mm.

    Letter  Left  Right  Space  Height  Mean gap     Area  Exact area
    H          2     70
    I         75     91    -60     100      5.00   500.00  500
    H        130    198      0     100     39.00  3900.00  3900

    """
  check_accepted(sample_font, "HIH --width 200 --minimum 5 --gap 39 --kern HI=-60", tables)
}

test "each of two spaces adds a word space, in units of half a millimeter" with scenarios {
  tables = """
    Width 800, margin 20, minimum 4, depth 30. One unit is 0.5 mm.

    Letter  Left  Right  Space  Height  Mean gap      Area  Exact area
    C         20     86
    A        118    202      0     100     57.60   5760.47  97928/17
    F        243    299      0     100     57.76   5776.47  98200/17
    E        335    393      0     100     57.36   5736.00  5736
    B        484    550     50     100    107.56  10756.00  10756
    A        587    671      0     100     57.51   5750.67  9632379/1675
    R        712    780      0     100     57.76   5776.47  98200/17

    """
  check_accepted(
    sample_letters("CAFEBR", mm_per_unit: 0.5),
    "'CAFE  BAR' --width 800 --margin 20 --minimum 4 --depth 30 --space 25",
    tables,
  )
}

test "marks that share no height have no area, and are spaced by their boxes" with scenarios {
  tables = """
    Width 260, margin 0, minimum 5, depth 16. One unit is 1 mm.

    Letter  Left  Right  Space  Height  Mean gap     Area  Exact area
    H          0     68
    I        101    117      0     100     33.00  3300.00  3300
    .        149    165      0      16     32.00   512.00  512
    '        197    213      0       0     32.00     0.00  0
    I        244    260      0      32     32.50  1040.00  1040

    """
  check_accepted(sample_letters("HI.'"), "\"HI.'I\" --width 260 --minimum 5", tables)
}

test "an area is below zero where a tight board pushes a hyphen into a C" with scenarios {
  tables = """
    Width 137, margin 0, minimum 2, depth 19. One unit is 1 mm.

    Letter  Left  Right  Space  Height  Mean gap     Area  Exact area
    C          0     66
    -         33     67      0      16    -14.00  -224.00  -224
    D         69    137      0      16      2.00    32.00  32

    """
  check_accepted(sample_letters("C-D"), "C-D --width 137 --minimum 2 --depth 19", tables)
}

test "wording that begins with a hyphen is spaced like any other" with scenarios {
  tables = """
    Width 300, margin 0, minimum 1, depth 16. One unit is 1 mm.

    Letter  Left  Right  Space  Height  Mean gap     Area  Exact area
    -          0     34
    A        108    192      0      16     88.96  1423.36  35584/25
    -        266    300      0      16     88.96  1423.36  35584/25

    """
  with_font(sample_letters("-A"), () => {
    expect run_command("font.json --width 300 -o sign.svg -- -A-")
      == CommandResult { stdout: tables }
  })
}

test "a negative kern does nothing where the letters' order holds the gap open" with scenarios {
  tables = """
    Width 700, margin 0, minimum 5, depth 16. One unit is 1 mm.

    Letter  Left  Right  Space  Height  Mean gap     Area  Exact area
    B        182    248
    I        269    285      0     100     25.51  2551.00  2551
    L        310    366      0     100     25.00  2500.00  2500
    L        378    434      0     100     25.44  2544.00  2544
    '        419    435    -15      32     26.50   848.00  848
    S        455    517      0      32     25.50   816.00  816

    """
  check_accepted(
    sample_letters("BILS'"),
    "\"BILL'S\" --width 700 --minimum 5 --gap 25 --kern \"L'=-15\"",
    tables,
  )
}

test "missing letters are named once each, in order, ahead of a narrow board" with scenarios {
  check_refused(
    sample_letters("CAFE"),
    "'CAFÉ 24\nÉCAFE 7' --width 10",
    refusal(2, `the font has no "É", "2", "4", "7"`),
  )
}

test "a sign that fits isn't saved over its font" with scenarios {
  letters = sample_letters("CAFE")
  with_font(letters, () => {
    expect run_command("font.json CAFE --width 400 -o ./font.json")
      == refusal(2, "--out would overwrite the font")
    expect read_file("font.json") == letters
  })
}
