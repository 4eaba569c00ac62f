// The report for ranges, and --max-cases.
import server/scenarios { CommandResult, run_command }
import /src/main { answer, expect_report, with_tool }

test "a product that's too wide for some readings" with scenarios {
  stdout = """
    Step 1: adc * 3300
      range  0 to 13513500, needs u24, has u16

    First loss: step 1: adc * 3300
    Its range:  0 to 13513500, which doesn't fit in u16
    It needs:   24 bits (u24)
    First at:   adc = 20

    """

  expect_report("--input adc:u16=0..4095 'adc * 3300 / 4095'", stdout, exit_code: 1)
}

test "a product that's safe for every reading" with scenarios {
  stdout = """
    Step 1: adc as u32
      range  0 to 4095, needs u12, has u32

    Step 2: adc as u32 * vref
      range  0 to 13513500, needs u24, has u32

    Step 3: adc as u32 * vref / 4095
      range  0 to 3300, needs u12, has u32

    Answer:     0 to 3300 (u32)
    First loss: none

    """

  expect_report(
    "--input adc:u16=0..0xfff --input vref:u32=3300 --input spare:u64 'adc as u32 * vref / 4095'",
    stdout,
    exit_code: 0,
  )
}

test "an input that's named twice" with scenarios {
  stdout = """
    Step 1: avg >> 3
      range  0 to 31, needs u5, has u8

    Step 2: avg - (avg >> 3)
      range  0 to 224, needs u8, has u8

    Step 3: avg - (avg >> 3) + x
      range  0 to 255, needs u8, has u8

    Answer:     0 to 255 (u8)
    First loss: none

    """

  expect_report("--input avg:u8 --input x:u8=0..31 'avg - (avg >> 3) + x'", stdout, exit_code: 0)
}

test "two whole u64 inputs" with scenarios {
  stdout = """
    Step 1: b + a
      range  0 to 36893488147419103230, needs u65, has u64

    First loss: step 1: b + a
    Its range:  0 to 36893488147419103230, which doesn't fit in u64
    It needs:   65 bits (u65)
    First at:   a = 1, b = 18446744073709551615

    """

  expect_report("--input a:u64 --input b:u64 '(b + a) / 2'", stdout, exit_code: 1)
}

test "an end from a very long shift is written as a power of two" with scenarios {
  with_tool(() => {
    expect answer("--input n:u32=69998..70000 '1u8 << (n | 0)'").1.ends_with(
      "Its range: 1 * 2^69998 to 1 * 2^70000, which doesn't fit in u8 It needs: 70001 bits (u70001) First at: n = 69998"
    )
  })
}

test "--max-cases counts the combinations of the inputs that are named" with scenarios {
  declared = "--input a:u8=1..3 --input b:u2 --input c:u8=9 --input spare:u64"
  with_tool(() => {
    expect answer("{declared} --max-cases {each("12", "99999999999999999999")} a ^ b ^ a ^ c")
      == (0, "Answer: 8 to 11 (u8) First loss: none")
    expect run_command("{declared} --max-cases 11 a ^ b ^ a ^ c") == CommandResult {
      exit_code: 2,
      stderr: "anywidth: the inputs have more combinations than --max-cases, which is 11\n",
    }

    expect answer("{declared} --max-cases 0 c ^ 1").0 == 0
  })
}

test "only an expression that has to be tried is held to --max-cases" with scenarios {
  stdout = """

    Step 1: a - b
      range  -255 to 255, needs i9, has u8

    First loss: step 1: a - b
    Its range:  -255 to 255, which doesn't fit in u8
    It needs:   9 bits, signed (i9)
    First at:   a = 0, b = 1


    """

  expect_report(
    "--max-cases 65535 --input a:u8 --input b:u8",
    stdout,
    exit_code: 2,
    input: "a ^ b\na - b\n",
    complaint: "--max-cases",
  )
}

test "how an expression is written decides whether it's answered at any size" with scenarios {
  stdout = """
    Step 1: ~a
      range  -9223372036854775808 to 9223372036854775807, needs i64, has i64

    Answer:     -9223372036854775808 to 9223372036854775807 (i64)
    First loss: none


    Step 1: b, converted to i64
      range  1 to 255, needs i9, has i64

    Step 2: a / b
      range  -9223372036854775808 to 9223372036854775807, needs i64, has i64

    Answer:     -9223372036854775808 to 9223372036854775807 (i64)
    First loss: none



    """

  expect_report(
    "--input a:i64 --input b:u8=1..255",
    stdout,
    exit_code: 2,
    input: "~a\na ^ -1\na / b\na / (b as i64)\n",
    complaint: "--max-cases",
  )
}
