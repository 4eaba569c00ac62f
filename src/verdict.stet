// How an expression turned out. A worse verdict has a higher code.
pub table Verdict | exit_code: u8 {
  intact          | 0
  lossy           | 1
  no_answer       | 2
}
