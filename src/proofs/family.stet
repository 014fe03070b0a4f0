// Why a search of as many generations as there are processes misses no ancestor.
part of family

proof fn search_is_complete(family: Family, member: Member, interval_end: Moment) {
  require family.is_silent(member, family.members.size, interval_end)
  claim every generations: Generations {
    family.held_above(member, generations, interval_end) is none
  } by {
    is_also_near(family, member, generations)
  }
}

proof fn has_no_gaps(family: Family, member: Member, generations: Int) {
  require generations >= 0
  claim if family.ancestor(member, generations) is none {
    every further in generations..=family.members.size { family.ancestor(member, further) is none }
  } else {
    every nearer in 0..=generations { family.ancestor(member, nearer) is not none }
  }
}

// A line that's longer than the family has gone round a circle, and has nobody new in it.
proof fn is_also_near(family: Family, member: Member, generations: Int) {
  require generations >= 1
  decreases generations
  claim family.ancestor(member, generations) is none or is_near(family, member, generations)

  if generations > family.members.size and family.ancestor(member, generations) is not none {
    has_no_gaps(family, member, generations)
    line = range_list(1, generations + 1)
    if line.all_distinct(step => pid_above(family, member, step)) {
      pigeonhole(line, step => pid_above(family, member, step), family.members.keys())
    } else {
      prove every again in 1..=generations {
        every first in 1..again {
          if pid_above(family, member, first) == pid_above(family, member, again) {
            is_near(family, member, generations)
          }
        }
      } by {
        repeats(family, member, first, again, generations - again)
        is_also_near(family, member, generations - (again - first))
      }
    }
  }
}

spec fn is_near(family: Family, member: Member, generations: Int) -> Bool {
  any near in 1..=family.members.size {
    identical(family.ancestor(member, near), family.ancestor(member, generations))
  }
}

spec fn pid_above(family: Family, member: Member, generations: Int) -> Int {
  family.ancestor(member, generations)?.process.pid else 0
}

proof fn repeats(family: Family, member: Member, first: Int, again: Int, further: Int) {
  require 0 <= first, 0 <= again, 0 <= further
  claim if identical(family.ancestor(member, first), family.ancestor(member, again)) {
    identical(family.ancestor(member, first + further), family.ancestor(member, again + further))
  }
}
