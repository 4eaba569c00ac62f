// C's two faults, which have no wrapped value with --promote.
import server/scenarios
import /src/main { expect_report }

test "a promoted >> by the width has no wrapped value" with scenarios {
  stdout = """
    Step 1: 0x80000000u32 >> 32
             1000 0000 0000 0000 0000 0000 0000 0000  0x80000000  2147483648  u32
      >>                                     10 0000        0x20          32  u6
      true   0000 0000 0000 0000 0000 0000 0000 0000  0x00000000           0  u32
      =      no value, as step 1 shifts by its width or more

    Wrapped:    no value, as step 1 shifts by its width or more
    True:       0
    First loss: none

    Step 1: 0x80u8 >> 31
             0000 0000 0000 0000 0000 0000 1000 0000  0x00000080  128  i32
      >>                                      1 1111        0x1f   31  u5
      =      0000 0000 0000 0000 0000 0000 0000 0000  0x00000000    0  i32
      flags  carry 0, overflow 0

    Wrapped:    0 (i32)
    True:       0
    First loss: none


    """

  expect_report("--promote", stdout, exit_code: 2, input: "0x80000000u32 >> 32\n0x80u8 >> 31\n")
}

test "the lowest promoted number % -1 has no wrapped value" with scenarios {
  stdout = """
    Step 1: -2147483648i32 % -1i32
             1000 0000 0000 0000 0000 0000 0000 0000  0x80000000  -2147483648  i32
      %      1111 1111 1111 1111 1111 1111 1111 1111  0xffffffff           -1  i32
      true   0000 0000 0000 0000 0000 0000 0000 0000  0x00000000            0  i32
      =      no value, as step 1 divides its lowest number by -1

    Wrapped:    no value, as step 1 divides its lowest number by -1
    True:       0
    First loss: none

    Step 1: -128i8 % -1i8
             1111 1111 1111 1111 1111 1111 1000 0000  0xffffff80  -128  i32
      %      1111 1111 1111 1111 1111 1111 1111 1111  0xffffffff    -1  i32
      =      0000 0000 0000 0000 0000 0000 0000 0000  0x00000000     0  i32
      flags  carry 0, overflow 0

    Wrapped:    0 (i32)
    True:       0
    First loss: none


    """

  expect_report("--promote", stdout, exit_code: 2, input: "-2147483648i32 % -1i32\n-128i8 % -1i8\n")
}

test "a count that may be too long or negative has the cause at its first trouble" with scenarios {
  stdout = """
    Step 1: 32 - n
      range  -8 to 32, needs i7, has i32

    Step 2: x >> (32 - n)
      range  no value, as step 2 shifts by its width or more

    Answer:     no value, as step 2 shifts by its width or more
    First at:   x = 0, n = 0

    """

  expect_report("--promote --input x:u32 --input n:u8=0..40 'x >> (32 - n)'", stdout, exit_code: 2)
}

test "neither is a fault without --promote" with scenarios {
  stdout = """
    Step 1: 0x80u8 >> 8
             1000 0000  0x80  128  u8
      >>          1000   0x8    8  u4
      =      0000 0000  0x00    0  u8
      flags  carry 1, overflow 0

    Wrapped:    0 (u8)
    True:       0
    First loss: none

    Step 1: -128i8 % -1i8
             1000 0000  0x80  -128  i8
      %      1111 1111  0xff    -1  i8
      =      0000 0000  0x00     0  i8
      flags  carry 0, overflow 0

    Wrapped:    0 (i8)
    True:       0
    First loss: none


    """

  expect_report("", stdout, exit_code: 0, input: "0x80u8 >> 8\n-128i8 % -1i8\n")
}

test "a report for ranges names the cause that its first combination meets" with scenarios {
  stdout = """
    Step 1: a >> n
      range  no value, as step 1 shifts by a negative count

    Answer:     no value, as step 1 shifts by a negative count
    First at:   a = -32768, n = -20

    Step 1: 3 - n
      range  -17 to 23, needs i6, has i16

    Step 2: a >> 3 - n
      range  no value, as step 2 shifts by its width or more

    Answer:     no value, as step 2 shifts by its width or more
    First at:   a = -32768, n = -20

    Step 1: a % b
      range  no value, as step 1 divides its lowest number by -1

    Answer:     no value, as step 1 divides its lowest number by -1
    First at:   a = -32768, b = -1


    """

  expect_report(
    "--promote --type i16 --input a:i16=-32768..-32760 --input b:i8=-3..-1 --input n:i8=-20..20",
    stdout,
    exit_code: 2,
    input: "a >> n\na >> 3 - n\na % b\n",
  )
}
