// The types and the steps that --promote gives.
import server/scenarios
import /src/main { answer, expect_report, headings, with_tool }

test "--promote does narrow arithmetic in the type that --type names" with scenarios {
  with_tool(() => {
    expect answer("--promote 200u8 + 100") == (0, "Wrapped: 300 (i32) True: 300 First loss: none")
    expect answer("--promote -t u9 '-(0u8)'") == (0, "Wrapped: 0 (u9) True: 0 First loss: none")
    expect answer("--promote -t i8 200u8 + 100") == answer("200u8 + 100")
    expect answer("--promote --input a:u8 a + a") == (0, "Answer: 0 to 510 (i32) First loss: none")
  })
}

test "--promote holds for every line" with scenarios {
  stdout = """
    Step 1: 200u8
             1100 1000  0xc8  200  u8
      =      1100 1000  0xc8  200  u8
      flags  carry 0, overflow 0

    Wrapped:    200 (u8)
    True:       200
    First loss: none

    Step 1: -3i8 * 100u8
             1111 1111 1111 1101  0xfffd    -3  i16
      *      0000 0000 0110 0100  0x0064   100  i16
      =      1111 1110 1101 0100  0xfed4  -300  i16
      flags  carry 1, overflow 0

    Wrapped:    -300 (i16)
    True:       -300
    First loss: none

    Step 1: 5u8, converted to u16
                       0000 0101    0x05  5  u8
      =      0000 0000 0000 0101  0x0005  5  u16
      flags  carry 0, overflow 0

    Step 2: 5u8 + 1u16
      carry  0 0000 0000 0000 0010
               0000 0000 0000 0101  0x0005  5  u16
      +        0000 0000 0000 0001  0x0001  1  u16
      =        0000 0000 0000 0110  0x0006  6  u16
      flags  carry 0, overflow 0

    Wrapped:    6 (u16)
    True:       6
    First loss: none

    Step 1: 300u8, converted to u8
             1 0010 1100  0x12c  300  u9
      =        0010 1100   0x2c   44  u8
      true   1 0010 1100  0x12c  300  u9
      flags  carry 0, overflow 0
      lost   doesn't fit in u8, needs u9

    Step 2: 300u8 + 1
      carry  0 0000 0000 0000 0000
               0000 0000 0010 1100  0x002c   44  i16
      +        0000 0000 0000 0001  0x0001    1  i16
      =        0000 0000 0010 1101  0x002d   45  i16
      true     0000 0001 0010 1101  0x012d  301  i16
      flags  carry 0, overflow 0

    Wrapped:    45 (i16)
    True:       301
    First loss: step 1: 300u8, converted to u8
    Its result: 300, which doesn't fit in u8
    It needs:   9 bits (u9)


    """

  expect_report(
    "--promote --type i16",
    stdout,
    exit_code: 1,
    input: "200u8\n-3i8 * 100u8\n5u8 + 1u16\n300u8 + 1\n",
  )
}

test "a promoted sum of bytes doesn't wrap" with scenarios {
  stdout = """
    Step 1: 200u8 + 100
      carry  0 0000 0000 0000 0000 0000 0001 1000 0000
               0000 0000 0000 0000 0000 0000 1100 1000  0x000000c8  200  i32
      +        0000 0000 0000 0000 0000 0000 0110 0100  0x00000064  100  i32
      =        0000 0000 0000 0000 0000 0001 0010 1100  0x0000012c  300  i32
      flags  carry 0, overflow 0

    Step 2: (200u8 + 100) / 2
             0000 0000 0000 0000 0000 0001 0010 1100  0x0000012c  300  i32
      /      0000 0000 0000 0000 0000 0000 0000 0010  0x00000002    2  i32
      =      0000 0000 0000 0000 0000 0000 1001 0110  0x00000096  150  i32
      flags  carry 0, overflow 0

    Wrapped:    150 (i32)
    True:       150
    First loss: none

    """

  expect_report("--promote '(200u8 + 100) / 2'", stdout, exit_code: 0)
}

test "a promoted byte can be shifted into the sign" with scenarios {
  stdout = """
    Step 1: 0x80u8 << 24
               0000 0000 0000 0000 0000 0000 1000 0000   0x00000080          128  i32
      <<                                        1 1000         0x18           24  u5
      =        1000 0000 0000 0000 0000 0000 0000 0000   0x80000000  -2147483648  i32
      true   0 1000 0000 0000 0000 0000 0000 0000 0000  0x080000000   2147483648  i33
      flags  carry 0, overflow 1
      lost   doesn't fit in i32, needs i33

    Wrapped:    -2147483648 (i32)
    True:       2147483648
    First loss: step 1: 0x80u8 << 24
    Its result: 2147483648, which doesn't fit in i32
    It needs:   33 bits (i33)

    """

  expect_report("--promote '0x80u8 << 24'", stdout, exit_code: 1)
}

test "a promoted ~ is signed" with scenarios {
  stdout = """
    Step 1: ~0x0fu8
             0000 0000 0000 0000 0000 0000 0000 1111  0x0000000f   15  i32
      ^      1111 1111 1111 1111 1111 1111 1111 1111  0xffffffff   -1  i32
      =      1111 1111 1111 1111 1111 1111 1111 0000  0xfffffff0  -16  i32
      flags  carry 0, overflow 0

    Step 2: ~0x0fu8 >> 4
             1111 1111 1111 1111 1111 1111 1111 0000  0xfffffff0  -16  i32
      >>                                         100         0x4    4  u3
      =      1111 1111 1111 1111 1111 1111 1111 1111  0xffffffff   -1  i32
      flags  carry 0, overflow 0

    Wrapped:    -1 (i32)
    True:       -1
    First loss: none

    """

  expect_report("--promote '~0x0fu8 >> 4'", stdout, exit_code: 0)
}

test "a rotation and a cast stay narrow until they're used" with scenarios {
  stdout = """
    Step 1: 0x81u8 rotl 1
             1000 0001  0x81  129  u8
      rotl           1   0x1    1  u1
      =      0000 0011  0x03    3  u8
      flags  carry 1, overflow 0

    Step 2: 0x134 as u8
             1 0011 0100  0x134  308  u9
      =        0011 0100   0x34   52  u8
      true   1 0011 0100  0x134  308  u9
      flags  carry 0, overflow 0
      lost   doesn't fit in u8, needs u9

    Step 3: (0x81u8 rotl 1) - (0x134 as u8)
      borrow 1 1111 1111 1111 1111 1111 1111 1111 1000
               0000 0000 0000 0000 0000 0000 0000 0011  0x00000003     3  i32
      -        0000 0000 0000 0000 0000 0000 0011 0100  0x00000034    52  i32
      =        1111 1111 1111 1111 1111 1111 1100 1111  0xffffffcf   -49  i32
      true     1111 1111 1111 1111 1111 1110 1100 1111  0xfffffecf  -305  i32
      flags  carry 1, overflow 0

    Wrapped:    -49 (i32)
    True:       -305
    First loss: step 2: 0x134 as u8
    Its result: 308, which doesn't fit in u8
    It needs:   9 bits (u9)

    """

  expect_report("--promote '(0x81u8 rotl 1) - (0x134 as u8)'", stdout, exit_code: 1)
}

test "an int is converted to an unsigned type that's as wide" with scenarios {
  stdout = """
    Step 1: 100u8 * 100
             0000 0000 0110 0100  0x0064    100  i16
      *      0000 0000 0110 0100  0x0064    100  i16
      =      0010 0111 0001 0000  0x2710  10000  i16
      flags  carry 0, overflow 0

    Step 2: 100u8 * 100, converted to u16
             0010 0111 0001 0000  0x2710  10000  i16
      =      0010 0111 0001 0000  0x2710  10000  u16
      flags  carry 0, overflow 0

    Step 3: 60000u16 + 100u8 * 100
      carry  1 1101 1100 0000 0000
               1110 1010 0110 0000   0xea60  60000  u16
      +        0010 0111 0001 0000   0x2710  10000  u16
      =        0001 0001 0111 0000   0x1170   4464  u16
      true   1 0001 0001 0111 0000  0x11170  70000  u17
      flags  carry 1, overflow 0
      lost   doesn't fit in u16, needs u17

    Wrapped:    4464 (u16)
    True:       70000
    First loss: step 3: 60000u16 + 100u8 * 100
    Its result: 70000, which doesn't fit in u16
    It needs:   17 bits (u17)

    """

  expect_report("--promote --type i16 '60000u16 + 100u8 * 100'", stdout, exit_code: 1)
}

test "a promoted reading has room for its product" with scenarios {
  stdout = """
    Step 1: adc * 3300
      range  0 to 13513500, needs i25, has i32

    Step 2: adc * 3300 / 4095
      range  0 to 3300, needs i13, has i32

    Step 3: (adc * 3300 / 4095) as u16
      range  0 to 3300, needs u12, has u16

    Answer:     0 to 3300 (u16)
    First loss: none

    """

  expect_report(
    "--promote --input adc:u16=0..4095 '(adc * 3300 / 4095) as u16'",
    stdout,
    exit_code: 0,
  )
}

test "a product of two promoted u16s overflows an int" with scenarios {
  stdout = """
    Step 1: a * b
      range  0 to 4294836225, needs i33, has i32

    First loss: step 1: a * b
    Its range:  0 to 4294836225, which doesn't fit in i32
    It needs:   33 bits (i33)
    First at:   a = 32769, b = 65535

    """

  expect_report("--promote --input a:u16 --input b:u16 'a * b'", stdout, exit_code: 1)
}

test "a promotion takes no number from the steps after it" with scenarios {
  with_tool(() => {
    expect headings("--promote '~1u8 + 2i8 / 0u8'")
      == ["Step 1: ~1u8", "Step 2: 2i8 / 0u8", "Step 3: ~1u8 + 2i8 / 0u8"]
    gap = "no value, as step 2 divides by zero"
    expect answer("--promote '~1u8 + 2i8 / 0u8'")
      == (2, "Wrapped: {gap} True: {gap} First loss: none")
    expect answer("--promote --max-cases 0 --input a:u8 --input b:i8 '~a / b'")
      == (2, "Answer: {gap} First at: a = 0, b = 0")
  })
}

test "a cast to int is a step, and so is a conversion that promotes nothing" with scenarios {
  with_tool(() => {
    expect headings("--promote 1u8 as i32 + 1")[0] == "Step 1: 1u8 as i32"
    expect headings("--promote -t u16 1i16 + 1u16")[0] == "Step 1: 1i16, converted to u16"
    expect headings("1u8 + 1i32")[0] == "Step 1: 1u8, converted to i32"
  })
}

test "a promotion to an unsigned int is a step just if it changes the value" with scenarios {
  with_tool(() => {
    expect answer("--promote -t u16 -- 1u8 + -3i8 / 2")
      == (
        1,
        "Wrapped: 32767 (u16) True: 0 First loss: step 1: -3i8, converted to u16 Its result: -3, which doesn't fit in u16 It needs: 3 bits, signed (i3)",
      )

    expect headings("--promote -t u16 3i8 / 2") == ["Step 1: 3i8 / 2"]
    expect headings("--promote -t u16 '(0x40i8 rotl 2) / 2'").size == 2
    expect headings("--promote -t u16 '(0x40i8 rotl 1) / 2'")[1]
      == "Step 2: 0x40i8 rotl 1, converted to u16"
  })
}

test "such a promotion has the same number for ranges as at their first trouble" with scenarios {
  with_tool(() => {
    arguments = "--promote -t u16 'a * 2 + b'"
    steps: List<Text> = ["Step 1: a * 2", "Step 2: b, converted to u16"]
    expect headings("{arguments} --input a:i8=0..9 --input b:i8") == steps
    expect answer("{arguments} --input a:i8=0..9 --input b:i8")
      == (
        1,
        "First loss: step 2: b, converted to u16 Its range: -128 to 127, which doesn't fit in u16 It needs: 8 bits, signed (i8) First at: a = 0, b = -128",
      )

    expect headings("{arguments} --input a:i8=0 --input b:i8=-128")[..2] == steps
  })
}

test "an unsigned int's promotion has rows only for a negative operand" with scenarios {
  stdout = """
    Step 1: 3i8 / 2
             0000 0000 0000 0011  0x0003  3  u16
      /      0000 0000 0000 0010  0x0002  2  u16
      =      0000 0000 0000 0001  0x0001  1  u16
      flags  carry 0, overflow 0

    Wrapped:    1 (u16)
    True:       1
    First loss: none

    Step 1: -3i8, converted to u16
                       1111 1101    0xfd     -3  i8
      =      1111 1111 1111 1101  0xfffd  65533  u16
      true   1111 1111 1111 1101  0xfffd     -3  i16
      flags  carry 0, overflow 0
      lost   doesn't fit in u16, needs i3

    Step 2: -3i8 / 2
             1111 1111 1111 1101  0xfffd  65533  u16
      /      0000 0000 0000 0010  0x0002      2  u16
      =      0111 1111 1111 1110  0x7ffe  32766  u16
      true   1111 1111 1111 1111  0xffff     -1  i16
      flags  carry 0, overflow 0

    Wrapped:    32766 (u16)
    True:       -1
    First loss: step 1: -3i8, converted to u16
    Its result: -3, which doesn't fit in u16
    It needs:   3 bits, signed (i3)


    """

  expect_report("--promote --type u16", stdout, exit_code: 1, input: "3i8 / 2\n-3i8 / 2\n")
}
