// C's two faults, which have no wrapped value with --promote.
import server/scenarios
import /src/main { expect_report }

test "a promoted >> by the width has no wrapped value" with scenarios {
  stdout = """
    Step 1: 0x80000000u32 >> 32
             1000 0000 0000 0000 0000 0000 0000 0000  0x80000000  2147483648  u32
      >>                                     10 0000        0x20          32  u6
      true   0000 0000 0000 0000 0000 0000 0000 0000  0x00000000           0  u32
      =      no value, as step 1 shifts by its width or more

    Wrapped:    no value, as step 1 shifts by its width or more
    True:       0
    First loss: none

    Step 1: 0x80u8 >> 31
             0000 0000 0000 0000 0000 0000 1000 0000  0x00000080  128  i32
      >>                                      1 1111        0x1f   31  u5
      =      0000 0000 0000 0000 0000 0000 0000 0000  0x00000000    0  i32
      flags  carry 0, overflow 0

    Wrapped:    0 (i32)
    True:       0
    First loss: none


    """

  expect_report("--promote", stdout, exit_code: 2, input: "0x80000000u32 >> 32\n0x80u8 >> 31\n")
}

test "the lowest promoted number % -1 has no wrapped value" with scenarios {
  stdout = """
    Step 1: -2147483648i32 % -1i32
             1000 0000 0000 0000 0000 0000 0000 0000  0x80000000  -2147483648  i32
      %      1111 1111 1111 1111 1111 1111 1111 1111  0xffffffff           -1  i32
      true   0000 0000 0000 0000 0000 0000 0000 0000  0x00000000            0  i32
      =      no value, as step 1 divides its lowest number by -1

    Wrapped:    no value, as step 1 divides its lowest number by -1
    True:       0
    First loss: none

    Step 1: -128i8 % -1i8
             1111 1111 1111 1111 1111 1111 1000 0000  0xffffff80  -128  i32
      %      1111 1111 1111 1111 1111 1111 1111 1111  0xffffffff    -1  i32
      =      0000 0000 0000 0000 0000 0000 0000 0000  0x00000000     0  i32
      flags  carry 0, overflow 0

    Wrapped:    0 (i32)
    True:       0
    First loss: none


    """

  expect_report("--promote", stdout, exit_code: 2, input: "-2147483648i32 % -1i32\n-128i8 % -1i8\n")
}

test "a count that may be too long or negative has the cause at its first trouble" with scenarios {
  stdout = """
    Step 1: 32 - n
      range  -8 to 32, needs i7, has i32

    Step 2: x >> (32 - n)
      range  no value, as step 2 shifts by its width or more

    Answer:     no value, as step 2 shifts by its width or more
    First at:   x = 0, n = 0

    """

  expect_report("--promote --input x:u32 --input n:u8=0..40 'x >> (32 - n)'", stdout, exit_code: 2)
}
