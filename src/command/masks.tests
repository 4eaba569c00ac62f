// The true values of masks, and of every other ~.
import server/scenarios
import /src/main { expect_report }

test "rounding up to a boundary keeps the bit that overflowed" with scenarios {
  stdout = """
    Step 1: 250u8 + 15
      carry  1 1111 1100
               1111 1010   0xfa  250  u8
      +        0000 1111   0x0f   15  u8
      =        0000 1001   0x09    9  u8
      true   1 0000 1001  0x109  265  u9
      flags  carry 1, overflow 0
      lost   doesn't fit in u8, needs u9

    Step 2: ~15
             0000 1111  0x0f   15  u8
      ^      1111 1111  0xff  255  u8
      =      1111 0000  0xf0  240  u8
      flags  carry 0, overflow 0

    Step 3: (250u8 + 15) & ~15
               0000 1001   0x09    9  u8
      &        1111 0000   0xf0  240  u8
      =        0000 0000   0x00    0  u8
      true   1 0000 0000  0x100  256  u9
      flags  carry 0, overflow 0

    Wrapped:    0 (u8)
    True:       256
    First loss: step 1: 250u8 + 15
    Its result: 265, which doesn't fit in u8
    It needs:   9 bits (u9)

    """

  expect_report("'(250u8 + 15) & ~15'", stdout, exit_code: 1)
}

test "a mask may be on the left, and have an expression in it" with scenarios {
  stdout = """
    Step 1: 4096 - 1
      borrow 0 0000 0000 0000 0000 0001 1111 1111 1110
               0000 0000 0000 0000 0001 0000 0000 0000  0x00001000  4096  u32
      -        0000 0000 0000 0000 0000 0000 0000 0001  0x00000001     1  u32
      =        0000 0000 0000 0000 0000 1111 1111 1111  0x00000fff  4095  u32
      flags  carry 0, overflow 0

    Step 2: ~(4096 - 1)
             0000 0000 0000 0000 0000 1111 1111 1111  0x00000fff        4095  u32
      ^      1111 1111 1111 1111 1111 1111 1111 1111  0xffffffff  4294967295  u32
      =      1111 1111 1111 1111 1111 0000 0000 0000  0xfffff000  4294963200  u32
      flags  carry 0, overflow 0

    Step 3: 0xfffff800 + 4095
      carry  1 1111 1111 1111 1111 1111 0000 0000 0000
               1111 1111 1111 1111 1111 1000 0000 0000   0xfffff800  4294965248  u32
      +        0000 0000 0000 0000 0000 1111 1111 1111   0x00000fff        4095  u32
      =        0000 0000 0000 0000 0000 0111 1111 1111   0x000007ff        2047  u32
      true   1 0000 0000 0000 0000 0000 0111 1111 1111  0x1000007ff  4294969343  u33
      flags  carry 1, overflow 0
      lost   doesn't fit in u32, needs u33

    Step 4: ~(4096 - 1) & (0xfffff800 + 4095)
               1111 1111 1111 1111 1111 0000 0000 0000   0xfffff000  4294963200  u32
      &        0000 0000 0000 0000 0000 0111 1111 1111   0x000007ff        2047  u32
      =        0000 0000 0000 0000 0000 0000 0000 0000   0x00000000           0  u32
      true   1 0000 0000 0000 0000 0000 0000 0000 0000  0x100000000  4294967296  u33
      flags  carry 0, overflow 0

    Wrapped:    0 (u32)
    True:       4294967296
    First loss: step 3: 0xfffff800 + 4095
    Its result: 4294969343, which doesn't fit in u32
    It needs:   33 bits (u33)

    """

  expect_report("--type u32 '~(4096 - 1) & (0xfffff800 + 4095)'", stdout, exit_code: 1)
}

test "a masked number stays negative" with scenarios {
  stdout = """
    Step 1: 3u8 - 5
      borrow 1 1111 1000
               0000 0011  0x03    3  u8
      -        0000 0101  0x05    5  u8
      =        1111 1110  0xfe  254  u8
      true     1111 1110  0xfe   -2  i8
      flags  carry 1, overflow 0
      lost   doesn't fit in u8, needs i2

    Step 2: ~3
             0000 0011  0x03    3  u8
      ^      1111 1111  0xff  255  u8
      =      1111 1100  0xfc  252  u8
      flags  carry 0, overflow 0

    Step 3: (3u8 - 5) & ~3
             1111 1110  0xfe  254  u8
      &      1111 1100  0xfc  252  u8
      =      1111 1100  0xfc  252  u8
      true   1111 1100  0xfc   -4  i8
      flags  carry 0, overflow 0

    Wrapped:    252 (u8)
    True:       -4
    First loss: step 1: 3u8 - 5
    Its result: -2, which doesn't fit in u8
    It needs:   2 bits, signed (i2)

    """

  expect_report("'(3u8 - 5) & ~3'", stdout, exit_code: 1)
}

test "a narrower ~ is no mask" with scenarios {
  stdout = """
    Step 1: 0xff00u16 + 0x1234
      carry  1 1111 1100 0000 0000
               1111 1111 0000 0000   0xff00  65280  u16
      +        0001 0010 0011 0100   0x1234   4660  u16
      =        0001 0001 0011 0100   0x1134   4404  u16
      true   1 0001 0001 0011 0100  0x11134  69940  u17
      flags  carry 1, overflow 0
      lost   doesn't fit in u16, needs u17

    Step 2: ~15u8
             0000 1111  0x0f   15  u8
      ^      1111 1111  0xff  255  u8
      =      1111 0000  0xf0  240  u8
      flags  carry 0, overflow 0

    Step 3: ~15u8, converted to u16
                       1111 0000    0xf0  240  u8
      =      0000 0000 1111 0000  0x00f0  240  u16
      flags  carry 0, overflow 0

    Step 4: (0xff00u16 + 0x1234) & ~15u8
             0001 0001 0011 0100  0x1134  4404  u16
      &      0000 0000 1111 0000  0x00f0   240  u16
      =      0000 0000 0011 0000  0x0030    48  u16
      flags  carry 0, overflow 0

    Wrapped:    48 (u16)
    True:       48
    First loss: step 1: 0xff00u16 + 0x1234
    Its result: 69940, which doesn't fit in u16
    It needs:   17 bits (u17)

    """

  expect_report("'(0xff00u16 + 0x1234) & ~15u8'", stdout, exit_code: 1)
}

test "an & goes by its mask's operand, even if the ~ has no true value" with scenarios {
  stdout = """
    Step 1: 1 << 9
                0000 0001   0x01    1  u8
      <<             1001    0x9    9  u4
      =         0000 0000   0x00    0  u8
      true   10 0000 0000  0x200  512  u10
      flags  carry 0, overflow 1
      lost   doesn't fit in u8, needs u10

    Step 2: ~(1 << 9)
             0000 0000  0x00    0  u8
      ^      1111 1111  0xff  255  u8
      =      1111 1111  0xff  255  u8
      true   no value, as step 2 inverts a number that doesn't fit its word
      flags  carry 0, overflow 0

    Step 3: 0xffu8 & ~(1 << 9)
             1111 1111  0xff  255  u8
      &      1111 1111  0xff  255  u8
      =      1111 1111  0xff  255  u8
      flags  carry 0, overflow 0

    Wrapped:    255 (u8)
    True:       255
    First loss: step 1: 1 << 9
    Its result: 512, which doesn't fit in u8
    It needs:   10 bits (u10)

    """

  expect_report("'0xffu8 & ~(1 << 9)'", stdout, exit_code: 1)
}

test "neither side is a mask if both are a ~" with scenarios {
  stdout = """
    Step 1: ~1u8
             0000 0001  0x01    1  u8
      ^      1111 1111  0xff  255  u8
      =      1111 1110  0xfe  254  u8
      flags  carry 0, overflow 0

    Step 2: 200u8 + 100
      carry  1 1000 0000
               1100 1000   0xc8  200  u8
      +        0110 0100   0x64  100  u8
      =        0010 1100   0x2c   44  u8
      true   1 0010 1100  0x12c  300  u9
      flags  carry 1, overflow 0
      lost   doesn't fit in u8, needs u9

    Step 3: ~(200u8 + 100)
             0010 1100  0x2c   44  u8
      ^      1111 1111  0xff  255  u8
      =      1101 0011  0xd3  211  u8
      true   no value, as step 3 inverts a number that doesn't fit its word
      flags  carry 0, overflow 0

    Step 4: ~1u8 & ~(200u8 + 100)
             1111 1110  0xfe  254  u8
      &      1101 0011  0xd3  211  u8
      =      1101 0010  0xd2  210  u8
      true   no value, as step 3 inverts a number that doesn't fit its word
      flags  carry 0, overflow 0

    Wrapped:    210 (u8)
    True:       no value, as step 3 inverts a number that doesn't fit its word
    First loss: step 2: 200u8 + 100
    Its result: 300, which doesn't fit in u8
    It needs:   9 bits (u9)

    """

  expect_report("'~1u8 & ~(200u8 + 100)'", stdout, exit_code: 1)
}

test "an unsigned ~ of a number that doesn't fit has no true value" with scenarios {
  stdout = """
    Step 1: 200u8 + 100
      carry  1 1000 0000
               1100 1000   0xc8  200  u8
      +        0110 0100   0x64  100  u8
      =        0010 1100   0x2c   44  u8
      true   1 0010 1100  0x12c  300  u9
      flags  carry 1, overflow 0
      lost   doesn't fit in u8, needs u9

    Step 2: ~(200u8 + 100)
             0010 1100  0x2c   44  u8
      ^      1111 1111  0xff  255  u8
      =      1101 0011  0xd3  211  u8
      true   no value, as step 2 inverts a number that doesn't fit its word
      flags  carry 0, overflow 0

    Wrapped:    211 (u8)
    True:       no value, as step 2 inverts a number that doesn't fit its word
    First loss: step 1: 200u8 + 100
    Its result: 300, which doesn't fit in u8
    It needs:   9 bits (u9)

    """

  expect_report("'~(200u8 + 100)'", stdout, exit_code: 1)
}

test "a signed ~ keeps its true value after a loss" with scenarios {
  stdout = """
    Step 1: 100i8 + 100
      carry  0 1100 1000
               0110 0100   0x64  100  i8
      +        0110 0100   0x64  100  i8
      =        1100 1000   0xc8  -56  i8
      true   0 1100 1000  0x0c8  200  i9
      flags  carry 0, overflow 1
      lost   doesn't fit in i8, needs i9

    Step 2: ~(100i8 + 100)
               1100 1000   0xc8   -56  i8
      ^        1111 1111   0xff    -1  i8
      =        0011 0111   0x37    55  i8
      true   1 0011 0111  0x137  -201  i9
      flags  carry 0, overflow 0

    Wrapped:    55 (i8)
    True:       -201
    First loss: step 1: 100i8 + 100
    Its result: 200, which doesn't fit in i8
    It needs:   9 bits (i9)

    """

  expect_report("'~(100i8 + 100)'", stdout, exit_code: 1)
}
