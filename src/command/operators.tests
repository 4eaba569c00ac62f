// What the operators give without --promote, and when they give no value.
import server/scenarios
import /src/main { answer, with_tool }

test "--max-shift limits only the true value" with scenarios {
  with_tool(() => {
    expect answer("'1u4 << 5' --max-shift 5").1.starts_with("Wrapped: 0 (u4) True: 32 First")
    (code, summary) = answer("'1u4 << 5' --max-shift 4")
    expect code == 1 and summary.starts_with("Wrapped: 0 (u4) True: no value")
    expect summary.ends_with("It needs: 6 bits (u6)")
  })
}

test "an expression with no wrapped value exits with 2" with scenarios {
  gap = "no value, as step 1 divides by zero"
  with_tool(() => expect answer("1 / 0 + 1") == (2, "Wrapped: {gap} True: {gap} First loss: none"))
}
