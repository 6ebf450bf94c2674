// Why a branch's running totals stand for its children's counts.

part of branch

spec fn has_same_header(page: [u8], other: [u8]) -> Bool {
  page.size == other.size >= header_size and page[..header_size] == other[..header_size]
}

spec fn has_same_entry(page: [u8], slot: Int, other: [u8], other_slot: Int) -> Bool {
  every key: TreeKey {
    every id: PageId {
      if has_entry(other, other_slot, key, id) { has_entry(page, slot, key, id) }
    }
  }
}

proof fn totals_are_sums(page: [u8]) {
  claim every listed: List<Child> {
    if holds(page, listed) {
      every slot in 0..=listed.size { stored_before(page, slot) == sum_of_counts(listed[..slot]) }
    }
  }
}

proof fn totals_rise(page: [u8]) {
  claim every listed: List<Child> {
    if holds(page, listed) {
      every later in 0..=listed.size {
        every earlier in 0..=later { stored_before(page, earlier) <= stored_before(page, later) }
      }
    }
  }

  totals_are_sums(page)
}
