// Which strips are joined to which. Strips are given by their indexes.

// Each strip has its raft's number, if it's in one. So none can be in two.
pub type Rafts { pub readonly numbers: List<Int?> }
  // A raft has two strips or more.
  claim every index, number in @numbers { number is none or has_company(@numbers, index) }

// A number that only one strip has is dropped.
pub fn Rafts.new(numbers: [Int?]) -> Rafts {
  claim never panics
  claim result.numbers.size == numbers.size
  claim every index, number in numbers {
    result.numbers[index] == if has_company(numbers, index) { number } else { none }
  }

  Rafts {
    numbers: List.filled_by(numbers.size, index => if has_company(numbers, index) {
      numbers[index]
    } else {
      none
    }),
  }
}

fn has_company(numbers: [Int?], index: Int) -> Bool {
  require 0 <= index < numbers.size
  claim never panics
  claim result
    == any other in 0..numbers.size { other != index and numbers[other] == numbers[index] }

  for other, number in numbers {
    if other != index and number == numbers[index] { return true }
  }

  false
}

pub fn Rafts.is_joined(self, index: Int) -> Bool {
  require 0 <= index < @numbers.size

  @numbers[index] is not none
}

// Whether the two share a raft, or are the same strip.
pub fn Rafts.are_together(self, a: Int, b: Int) -> Bool {
  require 0 <= a < @numbers.size and 0 <= b < @numbers.size

  a == b or (@is_joined(a) and @numbers[a] == @numbers[b])
}

// The strip and any others in its raft.
pub fn Rafts.members(self, index: Int) -> List<Int> {
  require 0 <= index < @numbers.size
  claim every other: Int {
    result.has(other) == (0 <= other < @numbers.size and @are_together(index, other))
  }

  List.filled_by(@numbers.size, other => other).filter(other => @are_together(index, other))
}

// The new raft keeps a number that either strip had, so that it can still be recognized.
pub fn Rafts.join(edit self, index: Int, target: Int) {
  require 0 <= index < @numbers.size and 0 <= target < @numbers.size and index != target
  claim are_merged(index, target, old self, self)

  number = @numbers[target] else (@numbers[index] else @unused_number())
  self = Rafts(List.filled_by(@numbers.size, other => {
    is_aboard = @are_together(index, other) or @are_together(target, other)
    if is_aboard { some(number) } else { @numbers[other] }
  }))
}

// Both strips and their rafts become one raft, and nothing else is joined or parted.
pub spec fn are_merged(index: Int, target: Int, before: Rafts, after: Rafts) -> Bool {
  require 0 <= index < before.numbers.size and 0 <= target < before.numbers.size

  after.numbers.size == before.numbers.size and every a in 0..before.numbers.size {
    every b in 0..before.numbers.size {
      spec has_a = before.are_together(index, a) or before.are_together(target, a)
      spec has_b = before.are_together(index, b) or before.are_together(target, b)
      after.are_together(a, b) == (before.are_together(a, b) or (has_a and has_b))
    }
  }
}

fn Rafts.unused_number(self) -> Int {
  claim not @numbers.has(result)

  var number = 1
  while @numbers.has(number) { number += 1 }
  number
}

pub fn Rafts.take_out(edit self, index: Int) {
  require 0 <= index < @numbers.size
  claim is_taken_out(index, old self, self)

  var numbers = @numbers
  numbers[index] = none
  self = Rafts(numbers)
}

// The strip is free, and no other two are joined or parted.
pub spec fn is_taken_out(index: Int, before: Rafts, after: Rafts) -> Bool {
  require 0 <= index < before.numbers.size

  after.numbers.size == before.numbers.size
    and not after.is_joined(index)
    and every a in 0..before.numbers.size {
      every b in 0..before.numbers.size {
        a == index or b == index or after.are_together(a, b) == before.are_together(a, b)
      }
    }
}

pub spec fn joins_nothing(before: Rafts, after: Rafts) -> Bool {
  after.numbers.size == before.numbers.size
    and every index, number in after.numbers { number is none or number == before.numbers[index] }
}
