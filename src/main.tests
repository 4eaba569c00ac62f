// These tests run the real main on a simulated machine. Here are those of the command line and of
// standard input. Each feature has its own file in command/, which uses the helpers below.
import server/scenarios { CommandResult, run_command }

pub fn with_tool(scene: fn()) { scenarios.run(main, autostart: false, scene) }

// Runs the tool once. Standard error has to have the complaint in it, or be empty if there's none.
pub fn expect_report(
  arguments: Str,
  stdout: Str,
  exit_code: Int,
  input: Str = "",
  complaint: Str? = none,
) {
  with_tool(() => {
    ended = run_command(arguments, input: input)
    expect ended == CommandResult { exit_code, stdout, stderr: ended.stderr }
    expect if complaint is some(words) { ended.stderr.contains(words) } else { ended.stderr == "" }
  })
}

// The exit code, and the lines of the summary with single spaces.
pub fn answer(arguments: Str) -> (Int, Text) {
  run = run_command(arguments)
  summary = run.stdout.split_text("\n\n").list().last() else panic("a split has a part")
  (run.exit_code, summary.words().list().join(" "))
}

// The headings of the steps that are shown.
pub fn headings(arguments: Str) -> List<Text> {
  run_command(arguments).stdout
    .lines()
    .filter(line => line.starts_with("Step "))
    .map(line => "{line}")
}

test "an average that overflows on its way" with scenarios {
  stdout = """
    Step 1: 3000u12 + 2000
      carry  1 1111 1110 0000
               1011 1011 1000   0xbb8  3000  u12
      +        0111 1101 0000   0x7d0  2000  u12
      =        0011 1000 1000   0x388   904  u12
      true   1 0011 1000 1000  0x1388  5000  u13
      flags  carry 1, overflow 0
      lost   doesn't fit in u12, needs u13

    Step 2: (3000u12 + 2000) >> 1
             0011 1000 1000  0x388   904  u12
      >>                  1    0x1     1  u1
      =      0001 1100 0100  0x1c4   452  u12
      true   1001 1100 0100  0x9c4  2500  u12
      flags  carry 0, overflow 0

    Wrapped:    452 (u12)
    True:       2500
    First loss: step 1: 3000u12 + 2000
    Its result: 5000, which doesn't fit in u12
    It needs:   13 bits (u13)

    """

  expect_report("'(3000u12 + 2000) >> 1'", stdout, exit_code: 1)
}

test "the arguments are joined, and may begin with a minus sign" with scenarios {
  with_tool(() => {
    expect answer("1 + 2") == (0, "Wrapped: 3 (i32) True: 3 First loss: none")
    expect answer("-5 - 2") == (0, "Wrapped: -7 (i32) True: -7 First loss: none")
    expect answer("'-(5)' -t i4") == (0, "Wrapped: -5 (i4) True: -5 First loss: none")
  })
}

test "mistakes are reported, and exit with 2" with scenarios {
  with_tool(() => {
    expect run_command("1 +")
      == CommandResult { exit_code: 2, stderr: "anywidth: at the end: expected a number\n" }
    expect run_command("--typo u8 1").stderr
      == "anywidth: column 3, at 'typo u8 1': expected a number or an input, but no --input declares typo\n"
    expect run_command("-t u0 1")
      == CommandResult { exit_code: 2, stderr: "anywidth: --type: a word needs at least one bit\n" }
    expect run_command("--max-shift -1 1").exit_code == 2
  })
}

test "each line of input is an expression, and the worst one gives the exit code" with scenarios {
  with_tool(() => {
    (lossy, intact) = (run_command("-t u4 9 + 9").stdout, run_command("-t u4 1").stdout)
    expect run_command("-t u4", input: "9 + 9\n \r\n1")
      == CommandResult { exit_code: 1, stdout: "{lossy}\n{intact}\n" }
    expect run_command("-t u4", input: "\n1 ?\n1\n") == CommandResult {
      exit_code: 2,
      stdout: "\n{intact}\n",
      stderr: "anywidth: line 2, column 3, at '?': expected an operator\n",
    }

    expect run_command("") == CommandResult {}
  })
}

test "a damaged line is answered or refused" (position: u8, new_byte: u8) with scenarios {
  var input = copy "~(0x1f_u8 + -3) rotl 2 as i9 / (1 << 4) % 0b11".bytes
  input[Int(position) % input.size] = new_byte
  with_tool(() => {
    result = run_command("", input: input)
    expect result.exit_code <= 2
    expect result.stdout.contains("First loss:") or result.stderr.starts_with("anywidth: line ")
  })
}

test "-h is refused if h is an input" with scenarios {
  with_tool(() => {
    ended = run_command("--input h:i8 -h")
    expect ended.exit_code == 2 and ended.stdout == ""
    expect ended.stderr.contains(" -- ") and ended.stderr.contains("--help")
  })
}

test "negating a one-letter input never passes, wherever it's declared" with scenarios {
  with_tool(() => {
    for name in "abcdefghijklmnopqrstuvwxyzABCDEFGHIJKLMNOPQRSTUVWXYZ_".chars {
      for declared in ["--input {name}:i8", "--input={name}:i8"] {
        expect run_command("{declared} -{name}").exit_code is 1 | 2
        expect run_command("1 + -{name} {declared}").exit_code is 1 | 2
        expect run_command("{declared} -- -{name}").exit_code == 1
      }
    }
  })
}

test "the help is still there when it can't be an expression" with scenarios {
  arguments =
    each("-h", "--input hh:i8 --input H:i8 -h", "--input h:i8 --help", "-h -- --input h:i8")
  with_tool(() => {
    ended = run_command(arguments)
    expect ended.exit_code == 0 and ended.stdout.starts_with("usage:")
  })
}
