// The lemma for adding a group to a rising list.

part of owners

pub proof fn one_more_listed(before: [u16], now: [u16], count: Int, end: Int) {
  require rise_below(before, count, end), count < now.size, now[count] >= end
  require every i in 0..count { now[i] == before[i] }
  claim rise_below(now, count + 1, now[count] + 1), is_listed(now, count + 1, now[count])
  claim every number in 0..end {
    if is_listed(before, count, number) { is_listed(now, count + 1, number) }
  }
}
