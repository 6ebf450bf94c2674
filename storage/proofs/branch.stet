// Why a branch's running totals stand for its children's counts.

part of branch

proof fn totals_are_sums(page: [u8]) {
  claim every listed: List<Child> {
    if holds(page, listed) {
      every slot in 0..=listed.size { stored_before(page, slot) == sum_of_counts(listed[..slot]) }
    }
  } by {
    if holds(page, listed) {
      prove every slot in 0..=listed.size {
        stored_before(page, slot) == sum_of_counts(listed[..slot])
      } by {
        a_total_is_a_sum(page, listed, slot)
      }
    }
  }
}

proof fn a_total_is_a_sum(page: [u8], listed: [Child], slot: Int) {
  require holds(page, listed), 0 <= slot <= listed.size
  claim stored_before(page, slot) == sum_of_counts(listed[..slot])

  if slot > 0 { a_total_is_a_sum(page, listed, slot - 1) }
}
