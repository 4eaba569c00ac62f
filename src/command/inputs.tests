// Declaring inputs with --input.
import server/scenarios { CommandResult, run_command }
import /src/main { expect_report, with_tool }

test "a bad declaration is quoted, and nothing is evaluated" with scenarios {
  with_tool(() => {
    expect run_command("--input adc:u8=0..4095 '1 + 1'") == CommandResult {
      exit_code: 2,
      stderr: "anywidth: --input 'adc:u8=0..4095': an end doesn't fit the type\n",
    }

    dashed = run_command("--input -a:u8", input: "1\n")
    expect dashed.exit_code == 2 and dashed.stdout == "" and dashed.stderr.contains("'-a:u8'")
  })
}

test "inputs that an expression doesn't name are ignored, however wide" with scenarios {
  with_tool(() => {
    expect run_command("--input a:u8 --input b:i200000000000000 1 + 1") == run_command("1 + 1")
  })
}

test "an expression of fixed inputs gets the ordinary report" with scenarios {
  stdout = """
    Step 1: adc * 3300
               0000 0000 0001 0100   0x0014     20  u16
      *        0000 1100 1110 0100   0x0ce4   3300  u16
      =        0000 0001 1101 0000   0x01d0    464  u16
      true   1 0000 0001 1101 0000  0x101d0  66000  u17
      flags  carry 1, overflow 1
      lost   doesn't fit in u16, needs u17

    Wrapped:    464 (u16)
    True:       66000
    First loss: step 1: adc * 3300
    Its result: 66000, which doesn't fit in u16
    It needs:   17 bits (u17)

    """

  expect_report(
    "--input adc:u16=20 {each("", "--input spare:u8")} 'adc * 3300'",
    stdout,
    exit_code: 1,
  )
}

test "the inputs hold for every line" with scenarios {
  stdout = """
    Step 1: temp, converted to u16
      range  -40 to 125, needs i8, has u16

    First loss: step 1: temp, converted to u16
    Its range:  -40 to 125, which doesn't fit in u16
    It needs:   8 bits, signed (i8)
    First at:   temp = -40, gain = 1

    Step 1: gain as i16
      range  1 to 8, needs i5, has i16

    Step 2: gain as i16 - 3
      range  -2 to 5, needs i4, has i16

    Step 3: temp / (gain as i16 - 3)
      range  no value, as step 3 divides by zero

    Answer:     no value, as step 3 divides by zero
    First at:   temp = -40, gain = 3


    Step 1: -temp
      range  -125 to 40, needs i8, has i16

    Answer:     -125 to 40 (i16)
    First loss: none


    """

  expect_report(
    "--input temp:i16=-40..125 --input gain:u16=1..8",
    stdout,
    exit_code: 2,
    input: "temp * gain\ntemp / (gain as i16 - 3)\ntemp * gian\n-temp\n",
    complaint: "gian",
  )
}
