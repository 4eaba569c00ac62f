// Which of an expression's instructions a report shows as steps, and what it calls them.

// `numbers` has the number that each instruction's step gets if it's shown.
pub type Numbering { pub readonly shown: List<Bool>, numbers: List<Int> }
  claim @numbers.size == @shown.size
  claim every index, number in @numbers { number == @position(index) }

// The steps that are shown count up from 1, with no gaps.
pub spec fn Numbering.position(self, index: Int) -> Int {
  1 + @shown.first_items(index).count(is_shown => is_shown)
}

pub fn Numbering.new(take shown: List<Bool>) -> Numbering {
  claim result.shown == old shown

  var numbers = List<Int>(), next = 1
  for is_shown in shown {
    numbers.push(next)
    if is_shown { next += 1 }
  }

  Numbering { shown, numbers }
}

pub fn Numbering.number(self, index: Size) -> Int {
  claim result == @position(index)

  @numbers.get(index) else panic("a report only names its own steps")
}
