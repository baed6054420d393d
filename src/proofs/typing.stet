// Why judging each group once gives the right verdict for every pair of its rows.
part of typing

spec fn is_profiled(row: [Cell], group: Group, profile: Profile, calls: [Called]) -> Bool {
  is_member(row, group, calls) and describes(profile, group.cells, calls)
}

proof fn profiles_show_fit(
  one: [Cell],
  left: Group,
  first: Profile,
  other: [Cell],
  right: Group,
  second: Profile,
  calls: [Called],
) {
  require is_profiled(one, left, first, calls) and is_profiled(other, right, second, calls)
  claim all_overlap(first.offers, second.needs) == every called in calls {
    could_give(cell_at(one, called.column), cell_at(other, called.column), called.call)
  }
}

proof fn groups_speak_for_rows(
  one: [Cell],
  other: [Cell],
  calls: [Called],
  groups: [Group],
  profiles: [Profile],
  pair: Pair,
) {
  require pair.one <= pair.other < groups.size and profiles.size == groups.size
  require is_profiled(one, groups[pair.one], profiles[pair.one], calls)
  require is_profiled(other, groups[pair.other], profiles[pair.other], calls)
  claim group_verdict(groups, profiles, pair) == true_verdict(one, other, calls)

  (left, first) = (groups[pair.one], profiles[pair.one])
  (right, second) = (groups[pair.other], profiles[pair.other])
  if left.is_deleted {
    profiles_show_fit(other, right, second, other, right, second, calls)
  } else if right.is_deleted {
    profiles_show_fit(one, left, first, one, left, first, calls)
  } else {
    profiles_show_fit(one, left, first, other, right, second, calls)
  }
}

// A verdict depends on nothing but the two rows, and here not on their order. So it's the same
// whichever row is moved to the top as the reference.
pub proof fn order_is_ignored(one: [Cell], other: [Cell], calls: [Called]) {
  claim true_verdict(one, other, calls) == true_verdict(other, one, calls)
}

spec fn are_profiled(
  rows: [List<Cell>],
  calls: [Called],
  groups: [Group],
  profiles: [Profile],
) -> Bool {
  profiles.size == groups.size and every index, group in groups {
    every row in group.rows {
      row < rows.size and is_profiled(rows[row], group, profiles[index], calls)
    }
  }
}

spec fn are_lines_for(lines: [Line], pairs: [Pair], groups: [Group], profiles: [Profile]) -> Bool {
  lines.size == pairs.size and every index, pair in pairs {
    pair.one <= pair.other < groups.size
      and lines[index].one == pair.one
      and lines[index].other == pair.other
      and lines[index].verdict() == group_verdict(groups, profiles, pair)
  }
}

proof fn lines_are_true(
  rows: [List<Cell>],
  calls: [Called],
  groups: [Group],
  profiles: [Profile],
  pairs: [Pair],
  lines: [Line],
) {
  require are_profiled(rows, calls, groups, profiles)
    and are_lines_for(lines, pairs, groups, profiles)
  claim every index, line in lines, one in 0..rows.size, other in 0..rows.size {
    if stands_for(line, groups, one, other) {
      line.verdict() == true_verdict(rows[one], rows[other], calls)
    }
  } by {
    if stands_for(line, groups, one, other) {
      groups_speak_for_rows(rows[one], rows[other], calls, groups, profiles, pairs[index])
    }
  }
}

proof fn pair_is_listed(
  rows: [List<Cell>],
  calls: [Called],
  groups: [Group],
  profiles: [Profile],
  pairs: [Pair],
  lines: [Line],
  one: Size,
  other: Size,
) {
  require are_profiled(rows, calls, groups, profiles)
    and are_lines_for(lines, pairs, groups, profiles)
  require every pair: Pair {
    if groups_fit(groups, profiles, pair) { pairs.has(pair) }
  }

  require one < rows.size and any group in groups { group.rows.has(one) }
  require other < rows.size and any group in groups { group.rows.has(other) }
  require pair_fits(rows[one], rows[other], calls)
  claim any line in lines {
    stands_for(line, groups, one, other) or stands_for(line, groups, other, one)
  }

  left = groups.find_where(group => group.rows.has(one)) else return
  right = groups.find_where(group => group.rows.has(other)) else return
  pair = Pair { one: min(left, right), other: max(left, right) }
  if left <= right {
    groups_speak_for_rows(rows[one], rows[other], calls, groups, profiles, pair)
  } else {
    groups_speak_for_rows(rows[other], rows[one], calls, groups, profiles, pair)
  }
}

proof fn lines_are_complete(
  rows: [List<Cell>],
  calls: [Called],
  groups: [Group],
  profiles: [Profile],
  pairs: [Pair],
  lines: [Line],
) {
  require are_profiled(rows, calls, groups, profiles)
    and are_lines_for(lines, pairs, groups, profiles)
  require every pair: Pair {
    if groups_fit(groups, profiles, pair) { pairs.has(pair) }
  }

  require every row in 0..rows.size {
    any group in groups { group.rows.has(row) }
  }

  claim every one in 0..rows.size, other in 0..rows.size {
    if pair_fits(rows[one], rows[other], calls) {
      any line in lines {
        stands_for(line, groups, one, other) or stands_for(line, groups, other, one)
      }
    }
  } by {
    if pair_fits(rows[one], rows[other], calls) {
      pair_is_listed(rows, calls, groups, profiles, pairs, lines, one, other)
    }
  }
}
