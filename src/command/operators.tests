// What the operators give without --promote, and when they give no value.
import server/scenarios
import /src/main { answer, expect_report, with_tool }

test "--max-shift limits only the true value" with scenarios {
  with_tool(() => {
    expect answer("'1u4 << 5' --max-shift 5").1.starts_with("Wrapped: 0 (u4) True: 32 First")
    (code, summary) = answer("'1u4 << 5' --max-shift 4")
    expect code == 1 and summary.starts_with("Wrapped: 0 (u4) True: no value")
    expect summary.ends_with("It needs: 6 bits (u6)")
  })
}

test "an expression with no wrapped value exits with 2" with scenarios {
  gap = "no value, as step 1 divides by zero"
  with_tool(() => expect answer("1 / 0 + 1") == (2, "Wrapped: {gap} True: {gap} First loss: none"))
}

test "a rotation may go backward, and has a true value only if its number fits" with scenarios {
  stdout = """
    Step 1: 0o5274_u12 rotr -4
             1010 1011 1100  0xabc  2748  u12
      rotr              100    0x4    -4  i3
      =      1011 1100 1010  0xbca  3018  u12
      flags  carry 0, overflow 0

    Wrapped:    3018 (u12)
    True:       3018
    First loss: none

    Step 1: 0b1001_1110u8 * 3
               1001 1110   0x9e  158  u8
      *        0000 0011   0x03    3  u8
      =        1101 1010   0xda  218  u8
      true   1 1101 1010  0x1da  474  u9
      flags  carry 1, overflow 1
      lost   doesn't fit in u8, needs u9

    Step 2: (0b1001_1110u8 * 3) rotl 5
             1101 1010  0xda  218  u8
      rotl         101   0x5    5  u3
      =      0101 1011  0x5b   91  u8
      true   no value, as step 2 rotates a number that doesn't fit its word
      flags  carry 1, overflow 0

    Wrapped:    91 (u8)
    True:       no value, as step 2 rotates a number that doesn't fit its word
    First loss: step 1: 0b1001_1110u8 * 3
    Its result: 474, which doesn't fit in u8
    It needs:   9 bits (u9)


    """

  expect_report("", stdout, exit_code: 1, input: "0o5274_u12 rotr -4\n(0b1001_1110u8 * 3) rotl 5\n")
}

test "a carry crosses from one band of 64 bits to the next" with scenarios {
  stdout = """
    Step 1: 0x1_ffff_ffff_ffff_ffffu65 + 1
      bits 65 to 64
      carry                                                                       11
                                                                                   1
      +                                                                            0
      =                                                                            0
      true                                                                        10
      bits 63 to 0
      carry  11111111 11111111 11111111 11111111 11111111 11111111 11111111 11111110
             11111111 11111111 11111111 11111111 11111111 11111111 11111111 11111111
      +      00000000 00000000 00000000 00000000 00000000 00000000 00000000 00000001
      =      00000000 00000000 00000000 00000000 00000000 00000000 00000000 00000000
      true   00000000 00000000 00000000 00000000 00000000 00000000 00000000 00000000
      hexadecimal
             0x1ffffffffffffffff
      +      0x00000000000000001
      =      0x00000000000000000
      true   0x20000000000000000
      decimal
             36893488147419103231  u65
      +                         1  u65
      =                         0  u65
      true   36893488147419103232  u66
      flags  carry 1, overflow 0
      lost   doesn't fit in u65, needs u66

    Wrapped:    0 (u65)
    True:       36893488147419103232
    First loss: step 1: 0x1_ffff_ffff_ffff_ffffu65 + 1
    Its result: 36893488147419103232, which doesn't fit in u65
    It needs:   66 bits (u66)

    """

  expect_report("'0x1_ffff_ffff_ffff_ffffu65 + 1'", stdout, exit_code: 1)
}

test "a shift just past --max-shift is written as a power of two" with scenarios {
  stdout = """
    Step 1: 3u8 << 9
                 0000 0011   0x03     3  u8
      <<              1001    0x9     9  u4
      =          0000 0000   0x00     0  u8
      true   110 0000 0000  0x600  1536  u11
      flags  carry 0, overflow 1
      lost   doesn't fit in u8, needs u11

    Wrapped:    0 (u8)
    True:       1536
    First loss: step 1: 3u8 << 9
    Its result: 1536, which doesn't fit in u8
    It needs:   11 bits (u11)

    Step 1: 3u8 << 10
             0000 0011  0x03   3  u8
      <<          1010   0xa  10  u4
      =      0000 0000  0x00   0  u8
      own    3 * 2^10
      true   no value, as step 1 shifts further than --max-shift
      flags  carry 0, overflow 1
      lost   doesn't fit in u8, needs u12

    Wrapped:    0 (u8)
    True:       no value, as step 1 shifts further than --max-shift
    First loss: step 1: 3u8 << 10
    Its result: 3 * 2^10, which doesn't fit in u8
    It needs:   12 bits (u12)


    """

  expect_report("--max-shift 9", stdout, exit_code: 1, input: "3u8 << 9\n3u8 << 10\n")
}

test "a division by a wrapped zero has a true value, and later lines are still read"
    with scenarios {
  stdout = """
    Step 1: 4 * 4
               0100   0x4   4  u4
      *        0100   0x4   4  u4
      =        0000   0x0   0  u4
      true   1 0000  0x10  16  u5
      flags  carry 1, overflow 1
      lost   doesn't fit in u4, needs u5

    Step 2: 9u4 / (4 * 4)
             1001  0x9  9  u4
      /      0000  0x0  0  u4
      true   0000  0x0  0  u4
      =      no value, as step 2 divides by zero

    Wrapped:    no value, as step 2 divides by zero
    True:       0
    First loss: step 1: 4 * 4
    Its result: 16, which doesn't fit in u4
    It needs:   5 bits (u5)



    """

  expect_report("", stdout, exit_code: 2, input: "9u4 / (4 * 4)\n(1 + 2\n", complaint: "closed")
}
