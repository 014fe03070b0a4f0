// Processor and memory use, in units that are fine enough to divide without a noticeable loss.

pub type Quantity = Int where 0 <= it

pub data Usage { cpu_micros: Quantity = 0, memory_kib_seconds: Quantity = 0 }

pub data TooMuchUse {}

TooMuchUse is Shown {
  fn text(self) -> LogLine { "the measurements are too large to add up" }
}

pub fn Usage.plus(self, other: Usage) -> Usage {
  claim if succeeds {
    result.cpu_micros == @cpu_micros + other.cpu_micros
      and result.memory_kib_seconds == @memory_kib_seconds + other.memory_kib_seconds
  }

  Usage {
    cpu_micros: @cpu_micros.checked_add(other.cpu_micros) else fail TooMuchUse {},
    memory_kib_seconds: @memory_kib_seconds.checked_add(other.memory_kib_seconds)
      else fail TooMuchUse {},
  }
}

// Returns how much more this is than `other`, or zero for a resource of which it's less.
pub fn Usage.excess_over(self, other: Usage) -> Usage {
  Usage {
    cpu_micros: max(@cpu_micros - other.cpu_micros, 0),
    memory_kib_seconds: max(@memory_kib_seconds - other.memory_kib_seconds, 0),
  }
}

// Returns what each campaign is assigned when `ways` of them share this use.
pub fn Usage.divided(self, ways: Int) -> Usage {
  require ways >= 1

  // Together they're assigned no more than was used, and less than a unit each is left over.
  claim 0 <= @cpu_micros - result.cpu_micros * ways < ways
  claim 0 <= @memory_kib_seconds - result.memory_kib_seconds * ways < ways

  Usage { cpu_micros: @cpu_micros / ways, memory_kib_seconds: @memory_kib_seconds / ways }
}

expect Usage { cpu_micros: 10, memory_kib_seconds: 2 }.divided(3) == Usage { cpu_micros: 3 }
expect Usage { cpu_micros: Int.max_value() }.plus(Usage { cpu_micros: 1 }) fails TooMuchUse {}
