import ./word { signed, unsigned }

fn needs(low: Int, high: Int, stated: WordType) -> Text {
  var extent = Extent(Exact { factor: Integer.from_int(high) })
  extent.include(Exact { factor: Integer.from_int(low) })
  "{extent.smallest_type(stated)}"
}

test "a range needs the smallest type that holds both of its ends" {
  expect needs(0, 0, unsigned(8)) == "u1"
  expect needs(0, 255, unsigned(8)) == "u8"
  expect needs(0, 255, signed(16)) == "i9"
  expect needs(-1, 255, unsigned(8)) == "i9"
  expect needs(-129, 1, signed(8)) == "i9"
}
