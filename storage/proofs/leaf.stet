// Why a key stays the same while the bytes of its entry do.

part of leaf

spec fn has_same_header(page: [u8], other: [u8]) -> Bool {
  page.size == other.size >= codes_start
    and page[..2] == other[..2]
    and (page[layout_offset] == plain_layout
      or page[header_size..codes_start] == other[header_size..codes_start])
}

spec fn has_same_entry(page: [u8], slot: Int, other: [u8], other_slot: Int) -> Bool {
  every key: TreeKey {
    if has_key_at(other, other_slot, key) { has_key_at(page, slot, key) }
  }
}

proof fn same_bytes_are_the_same_word(
  page: [u8],
  slot: Int,
  other: [u8],
  other_slot: Int,
  width: Width,
) {
  require slot >= 0, other_slot >= 0
  require start_of(width, slot + 1) <= page.size, start_of(width, other_slot + 1) <= other.size
  require every index in 0..width {
    page[start_of(width, slot) + index] == other[start_of(width, other_slot) + index]
  }

  claim word_at(page, width, slot) == word_at(other, width, other_slot)
}

proof fn same_bytes_are_the_same_entry(page: [u8], slot: Int, other: [u8], other_slot: Int) {
  require is_sound(page), is_sound(other), has_same_header(page, other)
  require 0 <= slot < size_of(page), 0 <= other_slot < size_of(other)
  require every index in 0..start_of(page[layout_offset], 1) - start_of(page[layout_offset], 0) {
    page[start_of(page[layout_offset], slot) + index]
      == other[start_of(page[layout_offset], other_slot) + index]
  }

  claim has_same_entry(page, slot, other, other_slot)

  if page[layout_offset] != plain_layout {
    same_bytes_are_the_same_word(page, slot, other, other_slot, page[layout_offset])
  }
}

spec fn has_same_other_entries(page: [u8], other: [u8], changed: Int) -> Bool {
  is_sound(page)
    and is_sound(other)
    and size_of(page) == size_of(other)
    and every slot in 0..size_of(page) {
      slot == changed or has_same_entry(page, slot, other, slot)
    }
}

proof fn other_entries_stay(page: [u8], other: [u8], changed: Int) {
  require is_sound(other), page.size == other.size, 0 <= changed < size_of(other)
  require page[..start_of(other[layout_offset], changed)]
    == other[..start_of(other[layout_offset], changed)]
  require page[start_of(other[layout_offset], changed + 1)..]
    == other[start_of(other[layout_offset], changed + 1)..]
  claim has_same_header(page, other) and has_same_other_entries(page, other, changed)

  prove every slot in 0..size_of(page) {
    if slot != changed { has_same_entry(page, slot, other, slot) }
  } by {
    same_bytes_are_the_same_entry(page, slot, other, slot)
  }
}

proof fn keys_are_read(page: [u8]) {
  claim every slot: Slot {
    every key: TreeKey {
      if has_key_at(page, slot, key) {
        if packing_of(page) is some(packing) {
          packing.key_of(code_at(page, packing.width, slot)) == key
        } else {
          load_key(page, plain_offset(slot)) == key
        }
      }
    }
  } by {
    if has_key_at(page, slot, key) and packing_of(page) is some(packing) {
      a_key_reads_back(packing, key)
    }
  }
}

proof fn keys_are_searched(page: [u8], probe: TreeKey) {
  claim every slot: Slot {
    every key: TreeKey {
      if has_key_at(page, slot, key) {
        if packing_of(page) is some(packing) {
          code_at(page, packing.width, slot) returns _
            and (key <= probe)
              == (code_at(page, packing.width, slot) <= packing.last_code_through(probe))
        } else {
          load_key(page, plain_offset(slot)) == key
        }
      }
    }
  } by {
    if has_key_at(page, slot, key) and packing_of(page) is some(packing) {
      a_search_by_code_is_right(packing, key, probe)
    }
  }
}
