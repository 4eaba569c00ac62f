// The types that --promote gives to numbers with no suffix.
import server/scenarios
import /src/main { answer, expect_report, with_tool }

test "a product of bare numbers overflows an int, whatever it's added to" with scenarios {
  stdout = """
    Step 1: 60 * 1000
      range  60000 to 60000, needs i17, has i16

    First loss: step 1: 60 * 1000
    Its range:  60000 to 60000, which doesn't fit in i16
    It needs:   17 bits (i17)
    First at:   t = 0

    Step 1: 64 * 250
      range  16000 to 16000, needs i15, has i16

    Step 2: 64 * 250, converted to i32
      range  16000 to 16000, needs i15, has i32

    Step 3: 16000000 / (64 * 250)
      range  1000 to 1000, needs i11, has i32

    Step 4: 16000000 / (64 * 250), converted to u32
      range  1000 to 1000, needs u10, has u32

    Step 5: t + 16000000 / (64 * 250)
      range  1000 to 2000, needs u11, has u32

    Answer:     1000 to 2000 (u32)
    First loss: none


    """

  expect_report(
    "--promote --type i16 --input t:u32=0..1000",
    stdout,
    exit_code: 1,
    input: "t + 60 * 1000\nt + 16000000 / (64 * 250)\n",
  )
}

test "a bare 1 that's shifted into the sign is extended" with scenarios {
  stdout = """
    Step 1: 1 << 31
               0000 0000 0000 0000 0000 0000 0000 0001   0x00000001            1  i32
      <<                                        1 1111         0x1f           31  u5
      =        1000 0000 0000 0000 0000 0000 0000 0000   0x80000000  -2147483648  i32
      true   0 1000 0000 0000 0000 0000 0000 0000 0000  0x080000000   2147483648  i33
      flags  carry 0, overflow 1
      lost   doesn't fit in i32, needs i33

    Step 2: 1 << 31, converted to u64
      bits 63 to 0
                                                 10000000 00000000 00000000 00000000
      =      11111111 11111111 11111111 11111111 10000000 00000000 00000000 00000000
      own    11111111 11111111 11111111 11111111 10000000 00000000 00000000 00000000
      true   00000000 00000000 00000000 00000000 10000000 00000000 00000000 00000000
      hexadecimal
                     0x80000000
      =      0xffffffff80000000
      own    0xffffffff80000000
      true   0x0000000080000000
      decimal
                      -2147483648  i32
      =      18446744071562067968  u64
      own             -2147483648  i64
      true             2147483648  u64
      flags  carry 0, overflow 0
      lost   doesn't fit in u64, needs i32

    Step 3: 1u64 | (1 << 31)
      bits 63 to 0
             00000000 00000000 00000000 00000000 00000000 00000000 00000000 00000001
      |      11111111 11111111 11111111 11111111 10000000 00000000 00000000 00000000
      =      11111111 11111111 11111111 11111111 10000000 00000000 00000000 00000001
      true   00000000 00000000 00000000 00000000 10000000 00000000 00000000 00000001
      hexadecimal
             0x0000000000000001
      |      0xffffffff80000000
      =      0xffffffff80000001
      true   0x0000000080000001
      decimal
                                1  u64
      |      18446744071562067968  u64
      =      18446744071562067969  u64
      true             2147483649  u64
      flags  carry 0, overflow 0

    Wrapped:    18446744071562067969 (u64)
    True:       2147483649
    First loss: step 1: 1 << 31
    Its result: 2147483648, which doesn't fit in i32
    It needs:   33 bits (i33)

    """

  expect_report("--promote '1u64 | (1 << 31)'", stdout, exit_code: 1)
}

test "a ~ of a bare number takes its operator's type only if it's signed" with scenarios {
  stdout = """
    Step 1: ~0xff00
             1111 1111 0000 0000  0xff00  65280  u16
      ^      1111 1111 1111 1111  0xffff  65535  u16
      =      0000 0000 1111 1111  0x00ff    255  u16
      flags  carry 0, overflow 0

    Step 2: ~0xff00, converted to u32
                                 0000 0000 1111 1111      0x00ff  255  u16
      =      0000 0000 0000 0000 0000 0000 1111 1111  0x000000ff  255  u32
      flags  carry 0, overflow 0

    Step 3: 0x12345678u32 & ~0xff00
             0001 0010 0011 0100 0101 0110 0111 1000  0x12345678  305419896  u32
      &      0000 0000 0000 0000 0000 0000 1111 1111  0x000000ff        255  u32
      =      0000 0000 0000 0000 0000 0000 0111 1000  0x00000078        120  u32
      flags  carry 0, overflow 0

    Wrapped:    120 (u32)
    True:       120
    First loss: none

    Step 1: ~0xff0000
             0000 0000 1111 1111 0000 0000 0000 0000  0x00ff0000    16711680  u32
      ^      1111 1111 1111 1111 1111 1111 1111 1111  0xffffffff  4294967295  u32
      =      1111 1111 0000 0000 1111 1111 1111 1111  0xff00ffff  4278255615  u32
      flags  carry 0, overflow 0

    Step 2: 0x12345678u32 & ~0xff0000
             0001 0010 0011 0100 0101 0110 0111 1000  0x12345678   305419896  u32
      &      1111 1111 0000 0000 1111 1111 1111 1111  0xff00ffff  4278255615  u32
      =      0001 0010 0000 0000 0101 0110 0111 1000  0x12005678   302012024  u32
      flags  carry 0, overflow 0

    Wrapped:    302012024 (u32)
    True:       302012024
    First loss: none

    Step 1: ~65280
             0000 0000 0000 0000 1111 1111 0000 0000  0x0000ff00       65280  u32
      ^      1111 1111 1111 1111 1111 1111 1111 1111  0xffffffff  4294967295  u32
      =      1111 1111 1111 1111 0000 0000 1111 1111  0xffff00ff  4294902015  u32
      flags  carry 0, overflow 0

    Step 2: 0x12345678u32 & ~65280
             0001 0010 0011 0100 0101 0110 0111 1000  0x12345678   305419896  u32
      &      1111 1111 1111 1111 0000 0000 1111 1111  0xffff00ff  4294902015  u32
      =      0001 0010 0011 0100 0000 0000 0111 1000  0x12340078   305397880  u32
      flags  carry 0, overflow 0

    Wrapped:    305397880 (u32)
    True:       305397880
    First loss: none


    """

  expect_report(
    "--promote --type i16",
    stdout,
    exit_code: 0,
    input: "0x12345678u32 & ~0xff00\n0x12345678u32 & ~0xff0000\n0x12345678u32 & ~65280\n",
  )
}

test "a ~ of a bare unsigned int clears the upper half of a wider word" with scenarios {
  with_tool(() => {
    expect answer("--promote '0x100000000u64 & ~0x80000000'")
      == (0, "Wrapped: 0 (u64) True: 0 First loss: none")
  })
}

test "a mask may clear a bit that a bare number is shifted to" with scenarios {
  stdout = """
    Step 1: 1 << n
      range  1 to 1073741824, needs i32, has i32

    Step 2: 1 << n, converted to u32
      range  1 to 1073741824, needs u31, has u32

    Step 3: ~(1 << n)
      range  3221225471 to 4294967294, needs u32, has u32

    Step 4: 0xffffffffu32 & ~(1 << n)
      range  3221225471 to 4294967294, needs u32, has u32

    Answer:     3221225471 to 4294967294 (u32)
    First loss: none

    """

  expect_report("--promote --input n:u8=0..30 '0xffffffffu32 & ~(1 << n)'", stdout, exit_code: 0)
}
