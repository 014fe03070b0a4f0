// Turns use into money. A campaign's amounts are rounded down and overhead takes what's left, so
// there's never a spare cent to hand to one client before another.
import ./usage { Quantity, Usage }

pub type Cents = Int where 0 <= it
pub type Money = Decimal(2)  // Cents, in the form that people type and read
pub type Percent = Int where 0 <= it <= 100

// An amount of money, in its two parts.
pub data Charge { cpu: Cents, memory: Cents }

pub fn Charge.total(self) -> Int { @cpu + @memory }

// Divides the machine's cost into what pays for the processor and what pays for memory.
pub fn pools(cost: Cents, cpu_percent: Percent) -> Charge {
  claim result.cpu + result.memory == cost
  claim is_share(result.cpu, cost, cpu_percent, 100)

  cpu = share(cost, cpu_percent, 100)
  Charge { cpu, memory: cost - cpu }
}

// Whether `given` is the exact share `amount * part / whole`, less only a fraction of a unit.
pub spec fn is_share(given: Int, amount: Int, part: Int, whole: Int) -> Bool {
  if whole == 0 { given == 0 } else { given * whole <= amount * part < (given + 1) * whole }
}

fn share(amount: Quantity, part: Quantity, whole: Quantity) -> Quantity {
  require part <= whole
  claim is_share(result, amount, part, whole)
  claim result <= amount

  if whole == 0 { 0 } else { amount.mul_div(part, whole, :floor) else never }
}

// Returns each part's share of `amount`, rounded down, and what's left of it.
fn shares(amount: Quantity, parts: [Quantity], whole: Quantity) -> (List<Quantity>, Quantity) {
  require parts.sum() <= whole
  claim result.0.size == parts.size and result.0.sum() + result.1 == amount
  claim every i in 0..parts.size { is_share(result.0[i], amount, parts[i], whole) }
  claim never panics

  var given = List<Quantity>(), left = amount
  for at, part in parts {
    invariant left * whole >= amount * (whole - parts[..at].sum())

    prove parts[..at].sum() + part <= whole
    next = share(amount, part, whole)
    given.push(next)
    left -= next
  }

  (given, left)
}

// The charges are in the order of the uses that they're for.
pub data Split { charges: List<Charge>, overhead: Charge }

// Splits `cost` among campaigns that had `uses`, on a machine whose use was `whole` in all.
pub fn split(cost: Charge, uses: [Usage], whole: Usage) -> Split {
  require uses.sum(used => used.cpu_micros) <= whole.cpu_micros
  require uses.sum(used => used.memory_kib_seconds) <= whole.memory_kib_seconds

  // Callers prove it too, so that no measurements can make a statement crash here.
  proved require uses.sum(used => used.cpu_micros) <= whole.cpu_micros
  proved require uses.sum(used => used.memory_kib_seconds) <= whole.memory_kib_seconds

  // The shares and overhead add up to the cost.
  claim result.charges.sum(charge => charge.cpu) + result.overhead.cpu == cost.cpu
  claim result.charges.sum(charge => charge.memory) + result.overhead.memory == cost.memory

  // Each campaign pays its exact share of each part, less a fraction of a cent.
  claim result.charges.size == uses.size
  claim every i in 0..uses.size { is_fair(result.charges[i], cost, uses[i], whole) }

  // It never crashes, so in particular overhead is never negative.
  claim never panics

  (cpu, cpu_left) = shares(cost.cpu, uses.map(used => used.cpu_micros), whole.cpu_micros)
  (memory, memory_left) =
    shares(cost.memory, uses.map(used => used.memory_kib_seconds), whole.memory_kib_seconds)
  Split {
    charges: List.filled_by(uses.size, i => Charge { cpu: cpu[i], memory: memory[i] }),
    overhead: Charge { cpu: cpu_left, memory: memory_left },
  }
}

pub spec fn is_fair(charge: Charge, cost: Charge, used: Usage, whole: Usage) -> Bool {
  is_share(charge.cpu, cost.cpu, used.cpu_micros, whole.cpu_micros)
    and is_share(charge.memory, cost.memory, used.memory_kib_seconds, whole.memory_kib_seconds)
}

// Only one charge is fair. So a campaign's can't depend on its place in the list, on its name, or
// on how the other campaigns share the rest of the use.
pub proof fn order_never_matters(a: Charge, b: Charge, cost: Charge, used: Usage, whole: Usage) {
  require is_fair(a, cost, used, whole) and is_fair(b, cost, used, whole)
  claim a == b
}

pub proof fn no_use_is_free(charge: Charge, cost: Charge, whole: Usage) {
  require is_fair(charge, cost, Usage {}, whole)
  claim charge.cpu == 0 and charge.memory == 0
}
