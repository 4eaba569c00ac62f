// These tests run the real main on a simulated machine.
import server/scenarios { CommandResult, run_command }

fn with_tool(scene: fn()) { scenarios.run(main, autostart: false, scene) }

// Runs the tool once. Standard error has to have the complaint in it, or be empty if there's none.
fn expect_report(
  arguments: Str,
  stdout: Str,
  exit_code: Int,
  input: Str = "",
  complaint: Str? = none,
) {
  with_tool(() => {
    ended = run_command(arguments, input: input)
    expect ended == CommandResult { exit_code, stdout, stderr: ended.stderr }
    expect if complaint is some(words) { ended.stderr.contains(words) } else { ended.stderr == "" }
  })
}

// The exit code, and the lines of the summary with single spaces.
fn answer(arguments: Str) -> (Int, Text) {
  run = run_command(arguments)
  summary = run.stdout.split_text("\n\n").list().last() else panic("a split has a part")
  (run.exit_code, summary.words().list().join(" "))
}

// The headings of the steps that are shown.
fn headings(arguments: Str) -> List<Text> {
  run_command(arguments).stdout
    .lines()
    .filter(line => line.starts_with("Step "))
    .map(line => "{line}")
}

test "an average that overflows on its way" with scenarios {
  stdout = """
    Step 1: 3000u12 + 2000
      carry  1 1111 1110 0000
               1011 1011 1000   0xbb8  3000  u12
      +        0111 1101 0000   0x7d0  2000  u12
      =        0011 1000 1000   0x388   904  u12
      true   1 0011 1000 1000  0x1388  5000  u13
      flags  carry 1, overflow 0
      lost   doesn't fit in u12, needs u13

    Step 2: (3000u12 + 2000) >> 1
             0011 1000 1000  0x388   904  u12
      >>                  1    0x1     1  u1
      =      0001 1100 0100  0x1c4   452  u12
      true   1001 1100 0100  0x9c4  2500  u12
      flags  carry 0, overflow 0

    Wrapped:    452 (u12)
    True:       2500
    First loss: step 1: 3000u12 + 2000
    Its result: 5000, which doesn't fit in u12
    It needs:   13 bits (u13)

    """

  expect_report("'(3000u12 + 2000) >> 1'", stdout, exit_code: 1)
}

test "the arguments are joined, and may begin with a minus sign" with scenarios {
  with_tool(() => {
    expect answer("1 + 2") == (0, "Wrapped: 3 (i32) True: 3 First loss: none")
    expect answer("-5 - 2") == (0, "Wrapped: -7 (i32) True: -7 First loss: none")
    expect answer("'-(5)' -t i4") == (0, "Wrapped: -5 (i4) True: -5 First loss: none")
  })
}

test "--max-shift limits only the true value" with scenarios {
  with_tool(() => {
    expect answer("'1u4 << 5' --max-shift 5").1.starts_with("Wrapped: 0 (u4) True: 32 First")
    (code, summary) = answer("'1u4 << 5' --max-shift 4")
    expect code == 1 and summary.starts_with("Wrapped: 0 (u4) True: no value")
    expect summary.ends_with("It needs: 6 bits (u6)")
  })
}

test "an expression with no wrapped value exits with 2" with scenarios {
  gap = "no value, as step 1 divides by zero"
  with_tool(() => expect answer("1 / 0 + 1") == (2, "Wrapped: {gap} True: {gap} First loss: none"))
}

test "mistakes are reported, and exit with 2" with scenarios {
  with_tool(() => {
    expect run_command("1 +")
      == CommandResult { exit_code: 2, stderr: "anywidth: at the end: expected a number\n" }
    expect run_command("--typo u8 1").stderr
      == "anywidth: column 3, at 'typo u8 1': expected a number or an input, but no --input declares typo\n"
    expect run_command("-t u0 1")
      == CommandResult { exit_code: 2, stderr: "anywidth: --type: a word needs at least one bit\n" }
    expect run_command("--max-shift -1 1").exit_code == 2
  })
}

test "each line of input is an expression, and the worst one gives the exit code" with scenarios {
  with_tool(() => {
    (lossy, intact) = (run_command("-t u4 9 + 9").stdout, run_command("-t u4 1").stdout)
    expect run_command("-t u4", input: "9 + 9\n \r\n1")
      == CommandResult { exit_code: 1, stdout: "{lossy}\n{intact}\n" }
    expect run_command("-t u4", input: "\n1 ?\n1\n") == CommandResult {
      exit_code: 2,
      stdout: "\n{intact}\n",
      stderr: "anywidth: line 2, column 3, at '?': expected an operator\n",
    }

    expect run_command("") == CommandResult {}
  })
}

test "a damaged line is answered or refused" (position: u8, new_byte: u8) with scenarios {
  var input = copy "~(0x1f_u8 + -3) rotl 2 as i9 / (1 << 4) % 0b11".bytes
  input[Int(position) % input.size] = new_byte
  with_tool(() => {
    result = run_command("", input: input)
    expect result.exit_code <= 2
    expect result.stdout.contains("First loss:") or result.stderr.starts_with("anywidth: line ")
  })
}

test "rounding up to a boundary keeps the bit that overflowed" with scenarios {
  stdout = """
    Step 1: 250u8 + 15
      carry  1 1111 1100
               1111 1010   0xfa  250  u8
      +        0000 1111   0x0f   15  u8
      =        0000 1001   0x09    9  u8
      true   1 0000 1001  0x109  265  u9
      flags  carry 1, overflow 0
      lost   doesn't fit in u8, needs u9

    Step 2: ~15
             0000 1111  0x0f   15  u8
      ^      1111 1111  0xff  255  u8
      =      1111 0000  0xf0  240  u8
      flags  carry 0, overflow 0

    Step 3: (250u8 + 15) & ~15
               0000 1001   0x09    9  u8
      &        1111 0000   0xf0  240  u8
      =        0000 0000   0x00    0  u8
      true   1 0000 0000  0x100  256  u9
      flags  carry 0, overflow 0

    Wrapped:    0 (u8)
    True:       256
    First loss: step 1: 250u8 + 15
    Its result: 265, which doesn't fit in u8
    It needs:   9 bits (u9)

    """

  expect_report("'(250u8 + 15) & ~15'", stdout, exit_code: 1)
}

test "a mask may be on the left, and have an expression in it" with scenarios {
  stdout = """
    Step 1: 4096 - 1
      borrow 0 0000 0000 0000 0000 0001 1111 1111 1110
               0000 0000 0000 0000 0001 0000 0000 0000  0x00001000  4096  u32
      -        0000 0000 0000 0000 0000 0000 0000 0001  0x00000001     1  u32
      =        0000 0000 0000 0000 0000 1111 1111 1111  0x00000fff  4095  u32
      flags  carry 0, overflow 0

    Step 2: ~(4096 - 1)
             0000 0000 0000 0000 0000 1111 1111 1111  0x00000fff        4095  u32
      ^      1111 1111 1111 1111 1111 1111 1111 1111  0xffffffff  4294967295  u32
      =      1111 1111 1111 1111 1111 0000 0000 0000  0xfffff000  4294963200  u32
      flags  carry 0, overflow 0

    Step 3: 0xfffff800 + 4095
      carry  1 1111 1111 1111 1111 1111 0000 0000 0000
               1111 1111 1111 1111 1111 1000 0000 0000   0xfffff800  4294965248  u32
      +        0000 0000 0000 0000 0000 1111 1111 1111   0x00000fff        4095  u32
      =        0000 0000 0000 0000 0000 0111 1111 1111   0x000007ff        2047  u32
      true   1 0000 0000 0000 0000 0000 0111 1111 1111  0x1000007ff  4294969343  u33
      flags  carry 1, overflow 0
      lost   doesn't fit in u32, needs u33

    Step 4: ~(4096 - 1) & (0xfffff800 + 4095)
               1111 1111 1111 1111 1111 0000 0000 0000   0xfffff000  4294963200  u32
      &        0000 0000 0000 0000 0000 0111 1111 1111   0x000007ff        2047  u32
      =        0000 0000 0000 0000 0000 0000 0000 0000   0x00000000           0  u32
      true   1 0000 0000 0000 0000 0000 0000 0000 0000  0x100000000  4294967296  u33
      flags  carry 0, overflow 0

    Wrapped:    0 (u32)
    True:       4294967296
    First loss: step 3: 0xfffff800 + 4095
    Its result: 4294969343, which doesn't fit in u32
    It needs:   33 bits (u33)

    """

  expect_report("--type u32 '~(4096 - 1) & (0xfffff800 + 4095)'", stdout, exit_code: 1)
}

test "a masked number stays negative" with scenarios {
  stdout = """
    Step 1: 3u8 - 5
      borrow 1 1111 1000
               0000 0011  0x03    3  u8
      -        0000 0101  0x05    5  u8
      =        1111 1110  0xfe  254  u8
      true     1111 1110  0xfe   -2  i8
      flags  carry 1, overflow 0
      lost   doesn't fit in u8, needs i2

    Step 2: ~3
             0000 0011  0x03    3  u8
      ^      1111 1111  0xff  255  u8
      =      1111 1100  0xfc  252  u8
      flags  carry 0, overflow 0

    Step 3: (3u8 - 5) & ~3
             1111 1110  0xfe  254  u8
      &      1111 1100  0xfc  252  u8
      =      1111 1100  0xfc  252  u8
      true   1111 1100  0xfc   -4  i8
      flags  carry 0, overflow 0

    Wrapped:    252 (u8)
    True:       -4
    First loss: step 1: 3u8 - 5
    Its result: -2, which doesn't fit in u8
    It needs:   2 bits, signed (i2)

    """

  expect_report("'(3u8 - 5) & ~3'", stdout, exit_code: 1)
}

test "a narrower ~ is no mask" with scenarios {
  stdout = """
    Step 1: 0xff00u16 + 0x1234
      carry  1 1111 1100 0000 0000
               1111 1111 0000 0000   0xff00  65280  u16
      +        0001 0010 0011 0100   0x1234   4660  u16
      =        0001 0001 0011 0100   0x1134   4404  u16
      true   1 0001 0001 0011 0100  0x11134  69940  u17
      flags  carry 1, overflow 0
      lost   doesn't fit in u16, needs u17

    Step 2: ~15u8
             0000 1111  0x0f   15  u8
      ^      1111 1111  0xff  255  u8
      =      1111 0000  0xf0  240  u8
      flags  carry 0, overflow 0

    Step 3: ~15u8, converted to u16
                       1111 0000    0xf0  240  u8
      =      0000 0000 1111 0000  0x00f0  240  u16
      flags  carry 0, overflow 0

    Step 4: (0xff00u16 + 0x1234) & ~15u8
             0001 0001 0011 0100  0x1134  4404  u16
      &      0000 0000 1111 0000  0x00f0   240  u16
      =      0000 0000 0011 0000  0x0030    48  u16
      flags  carry 0, overflow 0

    Wrapped:    48 (u16)
    True:       48
    First loss: step 1: 0xff00u16 + 0x1234
    Its result: 69940, which doesn't fit in u16
    It needs:   17 bits (u17)

    """

  expect_report("'(0xff00u16 + 0x1234) & ~15u8'", stdout, exit_code: 1)
}

test "an unsigned ~ of a number that doesn't fit has no true value" with scenarios {
  stdout = """
    Step 1: 200u8 + 100
      carry  1 1000 0000
               1100 1000   0xc8  200  u8
      +        0110 0100   0x64  100  u8
      =        0010 1100   0x2c   44  u8
      true   1 0010 1100  0x12c  300  u9
      flags  carry 1, overflow 0
      lost   doesn't fit in u8, needs u9

    Step 2: ~(200u8 + 100)
             0010 1100  0x2c   44  u8
      ^      1111 1111  0xff  255  u8
      =      1101 0011  0xd3  211  u8
      true   no value, as step 2 inverts a number that doesn't fit its word
      flags  carry 0, overflow 0

    Wrapped:    211 (u8)
    True:       no value, as step 2 inverts a number that doesn't fit its word
    First loss: step 1: 200u8 + 100
    Its result: 300, which doesn't fit in u8
    It needs:   9 bits (u9)

    """

  expect_report("'~(200u8 + 100)'", stdout, exit_code: 1)
}

test "an & goes by its mask's operand, even if the ~ has no true value" with scenarios {
  stdout = """
    Step 1: 1 << 9
                0000 0001   0x01    1  u8
      <<             1001    0x9    9  u4
      =         0000 0000   0x00    0  u8
      true   10 0000 0000  0x200  512  u10
      flags  carry 0, overflow 1
      lost   doesn't fit in u8, needs u10

    Step 2: ~(1 << 9)
             0000 0000  0x00    0  u8
      ^      1111 1111  0xff  255  u8
      =      1111 1111  0xff  255  u8
      true   no value, as step 2 inverts a number that doesn't fit its word
      flags  carry 0, overflow 0

    Step 3: 0xffu8 & ~(1 << 9)
             1111 1111  0xff  255  u8
      &      1111 1111  0xff  255  u8
      =      1111 1111  0xff  255  u8
      flags  carry 0, overflow 0

    Wrapped:    255 (u8)
    True:       255
    First loss: step 1: 1 << 9
    Its result: 512, which doesn't fit in u8
    It needs:   10 bits (u10)

    """

  expect_report("'0xffu8 & ~(1 << 9)'", stdout, exit_code: 1)
}

test "neither side is a mask if both are a ~" with scenarios {
  stdout = """
    Step 1: ~1u8
             0000 0001  0x01    1  u8
      ^      1111 1111  0xff  255  u8
      =      1111 1110  0xfe  254  u8
      flags  carry 0, overflow 0

    Step 2: 200u8 + 100
      carry  1 1000 0000
               1100 1000   0xc8  200  u8
      +        0110 0100   0x64  100  u8
      =        0010 1100   0x2c   44  u8
      true   1 0010 1100  0x12c  300  u9
      flags  carry 1, overflow 0
      lost   doesn't fit in u8, needs u9

    Step 3: ~(200u8 + 100)
             0010 1100  0x2c   44  u8
      ^      1111 1111  0xff  255  u8
      =      1101 0011  0xd3  211  u8
      true   no value, as step 3 inverts a number that doesn't fit its word
      flags  carry 0, overflow 0

    Step 4: ~1u8 & ~(200u8 + 100)
             1111 1110  0xfe  254  u8
      &      1101 0011  0xd3  211  u8
      =      1101 0010  0xd2  210  u8
      true   no value, as step 3 inverts a number that doesn't fit its word
      flags  carry 0, overflow 0

    Wrapped:    210 (u8)
    True:       no value, as step 3 inverts a number that doesn't fit its word
    First loss: step 2: 200u8 + 100
    Its result: 300, which doesn't fit in u8
    It needs:   9 bits (u9)

    """

  expect_report("'~1u8 & ~(200u8 + 100)'", stdout, exit_code: 1)
}

test "a signed ~ keeps its true value after a loss" with scenarios {
  stdout = """
    Step 1: 100i8 + 100
      carry  0 1100 1000
               0110 0100   0x64  100  i8
      +        0110 0100   0x64  100  i8
      =        1100 1000   0xc8  -56  i8
      true   0 1100 1000  0x0c8  200  i9
      flags  carry 0, overflow 1
      lost   doesn't fit in i8, needs i9

    Step 2: ~(100i8 + 100)
               1100 1000   0xc8   -56  i8
      ^        1111 1111   0xff    -1  i8
      =        0011 0111   0x37    55  i8
      true   1 0011 0111  0x137  -201  i9
      flags  carry 0, overflow 0

    Wrapped:    55 (i8)
    True:       -201
    First loss: step 1: 100i8 + 100
    Its result: 200, which doesn't fit in i8
    It needs:   9 bits (i9)

    """

  expect_report("'~(100i8 + 100)'", stdout, exit_code: 1)
}

test "a bad declaration is quoted, and nothing is evaluated" with scenarios {
  with_tool(() => {
    expect run_command("--input adc:u8=0..4095 '1 + 1'") == CommandResult {
      exit_code: 2,
      stderr: "anywidth: --input 'adc:u8=0..4095': an end doesn't fit the type\n",
    }

    dashed = run_command("--input -a:u8", input: "1\n")
    expect dashed.exit_code == 2 and dashed.stdout == "" and dashed.stderr.contains("'-a:u8'")
  })
}

test "inputs that an expression doesn't name are ignored, however wide" with scenarios {
  with_tool(() => {
    expect run_command("--input a:u8 --input b:i200000000000000 1 + 1") == run_command("1 + 1")
  })
}

test "an expression of fixed inputs gets the ordinary report" with scenarios {
  stdout = """
    Step 1: adc * 3300
               0000 0000 0001 0100   0x0014     20  u16
      *        0000 1100 1110 0100   0x0ce4   3300  u16
      =        0000 0001 1101 0000   0x01d0    464  u16
      true   1 0000 0001 1101 0000  0x101d0  66000  u17
      flags  carry 1, overflow 1
      lost   doesn't fit in u16, needs u17

    Wrapped:    464 (u16)
    True:       66000
    First loss: step 1: adc * 3300
    Its result: 66000, which doesn't fit in u16
    It needs:   17 bits (u17)

    """

  expect_report(
    "--input adc:u16=20 {each("", "--input spare:u8")} 'adc * 3300'",
    stdout,
    exit_code: 1,
  )
}

test "a product that's too wide for some readings" with scenarios {
  stdout = """
    Step 1: adc * 3300
      range  0 to 13513500, needs u24, has u16

    First loss: step 1: adc * 3300
    Its range:  0 to 13513500, which doesn't fit in u16
    It needs:   24 bits (u24)
    First at:   adc = 20

    """

  expect_report("--input adc:u16=0..4095 'adc * 3300 / 4095'", stdout, exit_code: 1)
}

test "a product that's safe for every reading" with scenarios {
  stdout = """
    Step 1: adc as u32
      range  0 to 4095, needs u12, has u32

    Step 2: adc as u32 * vref
      range  0 to 13513500, needs u24, has u32

    Step 3: adc as u32 * vref / 4095
      range  0 to 3300, needs u12, has u32

    Answer:     0 to 3300 (u32)
    First loss: none

    """

  expect_report(
    "--input adc:u16=0..0xfff --input vref:u32=3300 --input spare:u64 'adc as u32 * vref / 4095'",
    stdout,
    exit_code: 0,
  )
}

test "an input that's named twice" with scenarios {
  stdout = """
    Step 1: avg >> 3
      range  0 to 31, needs u5, has u8

    Step 2: avg - (avg >> 3)
      range  0 to 224, needs u8, has u8

    Step 3: avg - (avg >> 3) + x
      range  0 to 255, needs u8, has u8

    Answer:     0 to 255 (u8)
    First loss: none

    """

  expect_report("--input avg:u8 --input x:u8=0..31 'avg - (avg >> 3) + x'", stdout, exit_code: 0)
}

test "the inputs hold for every line" with scenarios {
  stdout = """
    Step 1: temp, converted to u16
      range  -40 to 125, needs i8, has u16

    First loss: step 1: temp, converted to u16
    Its range:  -40 to 125, which doesn't fit in u16
    It needs:   8 bits, signed (i8)
    First at:   temp = -40, gain = 1

    Step 1: gain as i16
      range  1 to 8, needs i5, has i16

    Step 2: gain as i16 - 3
      range  -2 to 5, needs i4, has i16

    Step 3: temp / (gain as i16 - 3)
      range  no value, as step 3 divides by zero

    Answer:     no value, as step 3 divides by zero
    First at:   temp = -40, gain = 3


    Step 1: -temp
      range  -125 to 40, needs i8, has i16

    Answer:     -125 to 40 (i16)
    First loss: none


    """

  expect_report(
    "--input temp:i16=-40..125 --input gain:u16=1..8",
    stdout,
    exit_code: 2,
    input: "temp * gain\ntemp / (gain as i16 - 3)\ntemp * gian\n-temp\n",
    complaint: "gian",
  )
}

test "--max-cases counts the combinations of the inputs that are named" with scenarios {
  declared = "--input a:u8=1..3 --input b:u2 --input c:u8=9 --input spare:u64"
  with_tool(() => {
    expect answer("{declared} --max-cases {each("12", "99999999999999999999")} a ^ b ^ a ^ c")
      == (0, "Answer: 8 to 11 (u8) First loss: none")
    expect run_command("{declared} --max-cases 11 a ^ b ^ a ^ c") == CommandResult {
      exit_code: 2,
      stderr: "anywidth: the inputs have more combinations than --max-cases, which is 11\n",
    }

    expect answer("{declared} --max-cases 0 c ^ 1").0 == 0
  })
}

test "an end from a very long shift is written as a power of two" with scenarios {
  with_tool(() => {
    expect answer("--input n:u32=69998..70000 '1u8 << (n | 0)'").1.ends_with(
      "Its range: 1 * 2^69998 to 1 * 2^70000, which doesn't fit in u8 It needs: 70001 bits (u70001) First at: n = 69998"
    )
  })
}

test "two whole u64 inputs" with scenarios {
  stdout = """
    Step 1: b + a
      range  0 to 36893488147419103230, needs u65, has u64

    First loss: step 1: b + a
    Its range:  0 to 36893488147419103230, which doesn't fit in u64
    It needs:   65 bits (u65)
    First at:   a = 1, b = 18446744073709551615

    """

  expect_report("--input a:u64 --input b:u64 '(b + a) / 2'", stdout, exit_code: 1)
}

test "only an expression that has to be tried is held to --max-cases" with scenarios {
  stdout = """

    Step 1: a - b
      range  -255 to 255, needs i9, has u8

    First loss: step 1: a - b
    Its range:  -255 to 255, which doesn't fit in u8
    It needs:   9 bits, signed (i9)
    First at:   a = 0, b = 1


    """

  expect_report(
    "--max-cases 65535 --input a:u8 --input b:u8",
    stdout,
    exit_code: 2,
    input: "a ^ b\na - b\n",
    complaint: "--max-cases",
  )
}

test "--promote does narrow arithmetic in the type that --type names" with scenarios {
  with_tool(() => {
    expect answer("--promote 200u8 + 100") == (0, "Wrapped: 300 (i32) True: 300 First loss: none")
    expect answer("--promote -t u9 '-(0u8)'") == (0, "Wrapped: 0 (u9) True: 0 First loss: none")
    expect answer("--promote -t i8 200u8 + 100") == answer("200u8 + 100")
    expect answer("--promote --input a:u8 a + a") == (0, "Answer: 0 to 510 (i32) First loss: none")
  })
}

test "a promotion takes no number from the steps after it" with scenarios {
  with_tool(() => {
    expect headings("--promote '~1u8 + 2i8 / 0u8'")
      == ["Step 1: ~1u8", "Step 2: 2i8 / 0u8", "Step 3: ~1u8 + 2i8 / 0u8"]
    gap = "no value, as step 2 divides by zero"
    expect answer("--promote '~1u8 + 2i8 / 0u8'")
      == (2, "Wrapped: {gap} True: {gap} First loss: none")
    expect answer("--promote --max-cases 0 --input a:u8 --input b:i8 '~a / b'")
      == (2, "Answer: {gap} First at: a = 0, b = 0")
  })
}

test "a cast to int is a step, and so is a conversion that promotes nothing" with scenarios {
  with_tool(() => {
    expect headings("--promote 1u8 as i32 + 1")[0] == "Step 1: 1u8 as i32"
    expect headings("--promote -t u16 1i16 + 1u16")[0] == "Step 1: 1i16, converted to u16"
    expect headings("1u8 + 1i32")[0] == "Step 1: 1u8, converted to i32"
  })
}

test "a promotion to an unsigned int is a step just if it changes the value" with scenarios {
  with_tool(() => {
    expect answer("--promote -t u16 -- 1u8 + -3i8 / 2")
      == (
        1,
        "Wrapped: 32767 (u16) True: 0 First loss: step 1: -3i8, converted to u16 Its result: -3, which doesn't fit in u16 It needs: 3 bits, signed (i3)",
      )

    expect headings("--promote -t u16 3i8 / 2") == ["Step 1: 3i8 / 2"]
    expect headings("--promote -t u16 '(0x40i8 rotl 2) / 2'").size == 2
    expect headings("--promote -t u16 '(0x40i8 rotl 1) / 2'")[1]
      == "Step 2: 0x40i8 rotl 1, converted to u16"
  })
}

test "such a promotion has the same number for ranges as at their first trouble" with scenarios {
  with_tool(() => {
    arguments = "--promote -t u16 'a * 2 + b'"
    steps: List<Text> = ["Step 1: a * 2", "Step 2: b, converted to u16"]
    expect headings("{arguments} --input a:i8=0..9 --input b:i8") == steps
    expect answer("{arguments} --input a:i8=0..9 --input b:i8")
      == (
        1,
        "First loss: step 2: b, converted to u16 Its range: -128 to 127, which doesn't fit in u16 It needs: 8 bits, signed (i8) First at: a = 0, b = -128",
      )

    expect headings("{arguments} --input a:i8=0 --input b:i8=-128")[..2] == steps
  })
}

test "a promoted sum of bytes doesn't wrap" with scenarios {
  stdout = """
    Step 1: 200u8 + 100
      carry  0 0000 0000 0000 0000 0000 0001 1000 0000
               0000 0000 0000 0000 0000 0000 1100 1000  0x000000c8  200  i32
      +        0000 0000 0000 0000 0000 0000 0110 0100  0x00000064  100  i32
      =        0000 0000 0000 0000 0000 0001 0010 1100  0x0000012c  300  i32
      flags  carry 0, overflow 0

    Step 2: (200u8 + 100) / 2
             0000 0000 0000 0000 0000 0001 0010 1100  0x0000012c  300  i32
      /      0000 0000 0000 0000 0000 0000 0000 0010  0x00000002    2  i32
      =      0000 0000 0000 0000 0000 0000 1001 0110  0x00000096  150  i32
      flags  carry 0, overflow 0

    Wrapped:    150 (i32)
    True:       150
    First loss: none

    """

  expect_report("--promote '(200u8 + 100) / 2'", stdout, exit_code: 0)
}

test "a promoted byte can be shifted into the sign" with scenarios {
  stdout = """
    Step 1: 0x80u8 << 24
               0000 0000 0000 0000 0000 0000 1000 0000   0x00000080          128  i32
      <<                                        1 1000         0x18           24  u5
      =        1000 0000 0000 0000 0000 0000 0000 0000   0x80000000  -2147483648  i32
      true   0 1000 0000 0000 0000 0000 0000 0000 0000  0x080000000   2147483648  i33
      flags  carry 0, overflow 1
      lost   doesn't fit in i32, needs i33

    Wrapped:    -2147483648 (i32)
    True:       2147483648
    First loss: step 1: 0x80u8 << 24
    Its result: 2147483648, which doesn't fit in i32
    It needs:   33 bits (i33)

    """

  expect_report("--promote '0x80u8 << 24'", stdout, exit_code: 1)
}

test "a promoted ~ is signed" with scenarios {
  stdout = """
    Step 1: ~0x0fu8
             0000 0000 0000 0000 0000 0000 0000 1111  0x0000000f   15  i32
      ^      1111 1111 1111 1111 1111 1111 1111 1111  0xffffffff   -1  i32
      =      1111 1111 1111 1111 1111 1111 1111 0000  0xfffffff0  -16  i32
      flags  carry 0, overflow 0

    Step 2: ~0x0fu8 >> 4
             1111 1111 1111 1111 1111 1111 1111 0000  0xfffffff0  -16  i32
      >>                                         100         0x4    4  u3
      =      1111 1111 1111 1111 1111 1111 1111 1111  0xffffffff   -1  i32
      flags  carry 0, overflow 0

    Wrapped:    -1 (i32)
    True:       -1
    First loss: none

    """

  expect_report("--promote '~0x0fu8 >> 4'", stdout, exit_code: 0)
}

test "a rotation and a cast stay narrow until they're used" with scenarios {
  stdout = """
    Step 1: 0x81u8 rotl 1
             1000 0001  0x81  129  u8
      rotl           1   0x1    1  u1
      =      0000 0011  0x03    3  u8
      flags  carry 1, overflow 0

    Step 2: 0x134 as u8
             1 0011 0100  0x134  308  u9
      =        0011 0100   0x34   52  u8
      true   1 0011 0100  0x134  308  u9
      flags  carry 0, overflow 0
      lost   doesn't fit in u8, needs u9

    Step 3: (0x81u8 rotl 1) - (0x134 as u8)
      borrow 1 1111 1111 1111 1111 1111 1111 1111 1000
               0000 0000 0000 0000 0000 0000 0000 0011  0x00000003     3  i32
      -        0000 0000 0000 0000 0000 0000 0011 0100  0x00000034    52  i32
      =        1111 1111 1111 1111 1111 1111 1100 1111  0xffffffcf   -49  i32
      true     1111 1111 1111 1111 1111 1110 1100 1111  0xfffffecf  -305  i32
      flags  carry 1, overflow 0

    Wrapped:    -49 (i32)
    True:       -305
    First loss: step 2: 0x134 as u8
    Its result: 308, which doesn't fit in u8
    It needs:   9 bits (u9)

    """

  expect_report("--promote '(0x81u8 rotl 1) - (0x134 as u8)'", stdout, exit_code: 1)
}

test "an int is converted to an unsigned type that's as wide" with scenarios {
  stdout = """
    Step 1: 100u8 * 100
             0000 0000 0110 0100  0x0064    100  i16
      *      0000 0000 0110 0100  0x0064    100  i16
      =      0010 0111 0001 0000  0x2710  10000  i16
      flags  carry 0, overflow 0

    Step 2: 100u8 * 100, converted to u16
             0010 0111 0001 0000  0x2710  10000  i16
      =      0010 0111 0001 0000  0x2710  10000  u16
      flags  carry 0, overflow 0

    Step 3: 60000u16 + 100u8 * 100
      carry  1 1101 1100 0000 0000
               1110 1010 0110 0000   0xea60  60000  u16
      +        0010 0111 0001 0000   0x2710  10000  u16
      =        0001 0001 0111 0000   0x1170   4464  u16
      true   1 0001 0001 0111 0000  0x11170  70000  u17
      flags  carry 1, overflow 0
      lost   doesn't fit in u16, needs u17

    Wrapped:    4464 (u16)
    True:       70000
    First loss: step 3: 60000u16 + 100u8 * 100
    Its result: 70000, which doesn't fit in u16
    It needs:   17 bits (u17)

    """

  expect_report("--promote --type i16 '60000u16 + 100u8 * 100'", stdout, exit_code: 1)
}

test "a promoted reading has room for its product" with scenarios {
  stdout = """
    Step 1: adc * 3300
      range  0 to 13513500, needs i25, has i32

    Step 2: adc * 3300 / 4095
      range  0 to 3300, needs i13, has i32

    Step 3: (adc * 3300 / 4095) as u16
      range  0 to 3300, needs u12, has u16

    Answer:     0 to 3300 (u16)
    First loss: none

    """

  expect_report(
    "--promote --input adc:u16=0..4095 '(adc * 3300 / 4095) as u16'",
    stdout,
    exit_code: 0,
  )
}

test "a product of two promoted u16s overflows an int" with scenarios {
  stdout = """
    Step 1: a * b
      range  0 to 4294836225, needs i33, has i32

    First loss: step 1: a * b
    Its range:  0 to 4294836225, which doesn't fit in i32
    It needs:   33 bits (i33)
    First at:   a = 32769, b = 65535

    """

  expect_report("--promote --input a:u16 --input b:u16 'a * b'", stdout, exit_code: 1)
}

test "--promote holds for every line" with scenarios {
  stdout = """
    Step 1: 200u8
             1100 1000  0xc8  200  u8
      =      1100 1000  0xc8  200  u8
      flags  carry 0, overflow 0

    Wrapped:    200 (u8)
    True:       200
    First loss: none

    Step 1: -3i8 * 100u8
             1111 1111 1111 1101  0xfffd    -3  i16
      *      0000 0000 0110 0100  0x0064   100  i16
      =      1111 1110 1101 0100  0xfed4  -300  i16
      flags  carry 1, overflow 0

    Wrapped:    -300 (i16)
    True:       -300
    First loss: none

    Step 1: 5u8, converted to u16
                       0000 0101    0x05  5  u8
      =      0000 0000 0000 0101  0x0005  5  u16
      flags  carry 0, overflow 0

    Step 2: 5u8 + 1u16
      carry  0 0000 0000 0000 0010
               0000 0000 0000 0101  0x0005  5  u16
      +        0000 0000 0000 0001  0x0001  1  u16
      =        0000 0000 0000 0110  0x0006  6  u16
      flags  carry 0, overflow 0

    Wrapped:    6 (u16)
    True:       6
    First loss: none

    Step 1: 300u8, converted to u8
             1 0010 1100  0x12c  300  u9
      =        0010 1100   0x2c   44  u8
      true   1 0010 1100  0x12c  300  u9
      flags  carry 0, overflow 0
      lost   doesn't fit in u8, needs u9

    Step 2: 300u8 + 1
      carry  0 0000 0000 0000 0000
               0000 0000 0010 1100  0x002c   44  i16
      +        0000 0000 0000 0001  0x0001    1  i16
      =        0000 0000 0010 1101  0x002d   45  i16
      true     0000 0001 0010 1101  0x012d  301  i16
      flags  carry 0, overflow 0

    Wrapped:    45 (i16)
    True:       301
    First loss: step 1: 300u8, converted to u8
    Its result: 300, which doesn't fit in u8
    It needs:   9 bits (u9)


    """

  expect_report(
    "--promote --type i16",
    stdout,
    exit_code: 1,
    input: "200u8\n-3i8 * 100u8\n5u8 + 1u16\n300u8 + 1\n",
  )
}

test "a product of bare numbers overflows an int, whatever it's added to" with scenarios {
  stdout = """
    Step 1: 60 * 1000
      range  60000 to 60000, needs i17, has i16

    First loss: step 1: 60 * 1000
    Its range:  60000 to 60000, which doesn't fit in i16
    It needs:   17 bits (i17)
    First at:   t = 0

    Step 1: 64 * 250
      range  16000 to 16000, needs i15, has i16

    Step 2: 64 * 250, converted to i32
      range  16000 to 16000, needs i15, has i32

    Step 3: 16000000 / (64 * 250)
      range  1000 to 1000, needs i11, has i32

    Step 4: 16000000 / (64 * 250), converted to u32
      range  1000 to 1000, needs u10, has u32

    Step 5: t + 16000000 / (64 * 250)
      range  1000 to 2000, needs u11, has u32

    Answer:     1000 to 2000 (u32)
    First loss: none


    """

  expect_report(
    "--promote --type i16 --input t:u32=0..1000",
    stdout,
    exit_code: 1,
    input: "t + 60 * 1000\nt + 16000000 / (64 * 250)\n",
  )
}

test "a bare 1 that's shifted into the sign is extended" with scenarios {
  stdout = """
    Step 1: 1 << 31
               0000 0000 0000 0000 0000 0000 0000 0001   0x00000001            1  i32
      <<                                        1 1111         0x1f           31  u5
      =        1000 0000 0000 0000 0000 0000 0000 0000   0x80000000  -2147483648  i32
      true   0 1000 0000 0000 0000 0000 0000 0000 0000  0x080000000   2147483648  i33
      flags  carry 0, overflow 1
      lost   doesn't fit in i32, needs i33

    Step 2: 1 << 31, converted to u64
      bits 63 to 0
                                                 10000000 00000000 00000000 00000000
      =      11111111 11111111 11111111 11111111 10000000 00000000 00000000 00000000
      own    11111111 11111111 11111111 11111111 10000000 00000000 00000000 00000000
      true   00000000 00000000 00000000 00000000 10000000 00000000 00000000 00000000
      hexadecimal
                     0x80000000
      =      0xffffffff80000000
      own    0xffffffff80000000
      true   0x0000000080000000
      decimal
                      -2147483648  i32
      =      18446744071562067968  u64
      own             -2147483648  i64
      true             2147483648  u64
      flags  carry 0, overflow 0
      lost   doesn't fit in u64, needs i32

    Step 3: 1u64 | (1 << 31)
      bits 63 to 0
             00000000 00000000 00000000 00000000 00000000 00000000 00000000 00000001
      |      11111111 11111111 11111111 11111111 10000000 00000000 00000000 00000000
      =      11111111 11111111 11111111 11111111 10000000 00000000 00000000 00000001
      true   00000000 00000000 00000000 00000000 10000000 00000000 00000000 00000001
      hexadecimal
             0x0000000000000001
      |      0xffffffff80000000
      =      0xffffffff80000001
      true   0x0000000080000001
      decimal
                                1  u64
      |      18446744071562067968  u64
      =      18446744071562067969  u64
      true             2147483649  u64
      flags  carry 0, overflow 0

    Wrapped:    18446744071562067969 (u64)
    True:       2147483649
    First loss: step 1: 1 << 31
    Its result: 2147483648, which doesn't fit in i32
    It needs:   33 bits (i33)

    """

  expect_report("--promote '1u64 | (1 << 31)'", stdout, exit_code: 1)
}

test "a ~ of a bare number takes its operator's type only if it's signed" with scenarios {
  stdout = """
    Step 1: ~0xff00
             1111 1111 0000 0000  0xff00  65280  u16
      ^      1111 1111 1111 1111  0xffff  65535  u16
      =      0000 0000 1111 1111  0x00ff    255  u16
      flags  carry 0, overflow 0

    Step 2: ~0xff00, converted to u32
                                 0000 0000 1111 1111      0x00ff  255  u16
      =      0000 0000 0000 0000 0000 0000 1111 1111  0x000000ff  255  u32
      flags  carry 0, overflow 0

    Step 3: 0x12345678u32 & ~0xff00
             0001 0010 0011 0100 0101 0110 0111 1000  0x12345678  305419896  u32
      &      0000 0000 0000 0000 0000 0000 1111 1111  0x000000ff        255  u32
      =      0000 0000 0000 0000 0000 0000 0111 1000  0x00000078        120  u32
      flags  carry 0, overflow 0

    Wrapped:    120 (u32)
    True:       120
    First loss: none

    Step 1: ~0xff0000
             0000 0000 1111 1111 0000 0000 0000 0000  0x00ff0000    16711680  u32
      ^      1111 1111 1111 1111 1111 1111 1111 1111  0xffffffff  4294967295  u32
      =      1111 1111 0000 0000 1111 1111 1111 1111  0xff00ffff  4278255615  u32
      flags  carry 0, overflow 0

    Step 2: 0x12345678u32 & ~0xff0000
             0001 0010 0011 0100 0101 0110 0111 1000  0x12345678   305419896  u32
      &      1111 1111 0000 0000 1111 1111 1111 1111  0xff00ffff  4278255615  u32
      =      0001 0010 0000 0000 0101 0110 0111 1000  0x12005678   302012024  u32
      flags  carry 0, overflow 0

    Wrapped:    302012024 (u32)
    True:       302012024
    First loss: none

    Step 1: ~65280
             0000 0000 0000 0000 1111 1111 0000 0000  0x0000ff00       65280  u32
      ^      1111 1111 1111 1111 1111 1111 1111 1111  0xffffffff  4294967295  u32
      =      1111 1111 1111 1111 0000 0000 1111 1111  0xffff00ff  4294902015  u32
      flags  carry 0, overflow 0

    Step 2: 0x12345678u32 & ~65280
             0001 0010 0011 0100 0101 0110 0111 1000  0x12345678   305419896  u32
      &      1111 1111 1111 1111 0000 0000 1111 1111  0xffff00ff  4294902015  u32
      =      0001 0010 0011 0100 0000 0000 0111 1000  0x12340078   305397880  u32
      flags  carry 0, overflow 0

    Wrapped:    305397880 (u32)
    True:       305397880
    First loss: none


    """

  expect_report(
    "--promote --type i16",
    stdout,
    exit_code: 0,
    input: "0x12345678u32 & ~0xff00\n0x12345678u32 & ~0xff0000\n0x12345678u32 & ~65280\n",
  )
}

test "a mask may clear a bit that a bare number is shifted to" with scenarios {
  stdout = """
    Step 1: 1 << n
      range  1 to 1073741824, needs i32, has i32

    Step 2: 1 << n, converted to u32
      range  1 to 1073741824, needs u31, has u32

    Step 3: ~(1 << n)
      range  3221225471 to 4294967294, needs u32, has u32

    Step 4: 0xffffffffu32 & ~(1 << n)
      range  3221225471 to 4294967294, needs u32, has u32

    Answer:     3221225471 to 4294967294 (u32)
    First loss: none

    """

  expect_report("--promote --input n:u8=0..30 '0xffffffffu32 & ~(1 << n)'", stdout, exit_code: 0)
}

test "a ~ of a bare unsigned int clears the upper half of a wider word" with scenarios {
  with_tool(() => {
    expect answer("--promote '0x100000000u64 & ~0x80000000'")
      == (0, "Wrapped: 0 (u64) True: 0 First loss: none")
  })
}

test "a promoted >> by the width has no wrapped value" with scenarios {
  stdout = """
    Step 1: 0x80000000u32 >> 32
             1000 0000 0000 0000 0000 0000 0000 0000  0x80000000  2147483648  u32
      >>                                     10 0000        0x20          32  u6
      true   0000 0000 0000 0000 0000 0000 0000 0000  0x00000000           0  u32
      =      no value, as step 1 shifts by its width or more

    Wrapped:    no value, as step 1 shifts by its width or more
    True:       0
    First loss: none

    Step 1: 0x80u8 >> 31
             0000 0000 0000 0000 0000 0000 1000 0000  0x00000080  128  i32
      >>                                      1 1111        0x1f   31  u5
      =      0000 0000 0000 0000 0000 0000 0000 0000  0x00000000    0  i32
      flags  carry 0, overflow 0

    Wrapped:    0 (i32)
    True:       0
    First loss: none


    """

  expect_report("--promote", stdout, exit_code: 2, input: "0x80000000u32 >> 32\n0x80u8 >> 31\n")
}

test "a count that may be too long or negative has the cause at its first trouble" with scenarios {
  stdout = """
    Step 1: 32 - n
      range  -8 to 32, needs i7, has i32

    Step 2: x >> (32 - n)
      range  no value, as step 2 shifts by its width or more

    Answer:     no value, as step 2 shifts by its width or more
    First at:   x = 0, n = 0

    """

  expect_report("--promote --input x:u32 --input n:u8=0..40 'x >> (32 - n)'", stdout, exit_code: 2)
}

test "the lowest promoted number % -1 has no wrapped value" with scenarios {
  stdout = """
    Step 1: -2147483648i32 % -1i32
             1000 0000 0000 0000 0000 0000 0000 0000  0x80000000  -2147483648  i32
      %      1111 1111 1111 1111 1111 1111 1111 1111  0xffffffff           -1  i32
      true   0000 0000 0000 0000 0000 0000 0000 0000  0x00000000            0  i32
      =      no value, as step 1 divides its lowest number by -1

    Wrapped:    no value, as step 1 divides its lowest number by -1
    True:       0
    First loss: none

    Step 1: -128i8 % -1i8
             1111 1111 1111 1111 1111 1111 1000 0000  0xffffff80  -128  i32
      %      1111 1111 1111 1111 1111 1111 1111 1111  0xffffffff    -1  i32
      =      0000 0000 0000 0000 0000 0000 0000 0000  0x00000000     0  i32
      flags  carry 0, overflow 0

    Wrapped:    0 (i32)
    True:       0
    First loss: none


    """

  expect_report("--promote", stdout, exit_code: 2, input: "-2147483648i32 % -1i32\n-128i8 % -1i8\n")
}

test "-h is refused if h is an input" with scenarios {
  with_tool(() => {
    ended = run_command("--input h:i8 -h")
    expect ended.exit_code == 2 and ended.stdout == ""
    expect ended.stderr.contains(" -- ") and ended.stderr.contains("--help")
  })
}

test "negating a one-letter input never passes, wherever it's declared" with scenarios {
  with_tool(() => {
    for name in "abcdefghijklmnopqrstuvwxyzABCDEFGHIJKLMNOPQRSTUVWXYZ_".chars {
      for declared in ["--input {name}:i8", "--input={name}:i8"] {
        expect run_command("{declared} -{name}").exit_code is 1 | 2
        expect run_command("1 + -{name} {declared}").exit_code is 1 | 2
        expect run_command("{declared} -- -{name}").exit_code == 1
      }
    }
  })
}

test "the help is still there when it can't be an expression" with scenarios {
  arguments =
    each("-h", "--input hh:i8 --input H:i8 -h", "--input h:i8 --help", "-h -- --input h:i8")
  with_tool(() => {
    ended = run_command(arguments)
    expect ended.exit_code == 0 and ended.stdout.starts_with("usage:")
  })
}
