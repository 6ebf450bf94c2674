// The steps that a logged action is made of. The same code applies one when it's first made and
// when it's replayed, so the two can't differ.
//
// In the log, an edit is a tag byte and then its fields. A key takes 12 bytes, and other numbers
// are varints, so a count's difference usually takes four to six bytes in all.

import cursor
import leb128
import ./branch { Child }
import ./damage { Damage }
import ./draft { Draft }
import ./forest { Forest }
import ./header { salted_header_size }
import ./key { TreeKey, key_bytes, key_bytes_are_loaded, key_size, load_key }
import ./leaf
import ./model { Model }
import ./page { Anchors, Level, PageId, Slot, is_leaf }
import ./pager { Pager }

// Names one entry of a page, or the gap before it.
pub data Spot { page: PageId, slot: Slot }

pub type Edit =
  | allocate(Level)
  | release(PageId)
  | reset(PageId, Level)
  | insert_key(Spot, TreeKey)
  | insert_child(Spot, Child)
  | set_key(Spot, TreeKey)
  | remove(Spot)
  | recount(Spot, Int)      // Adds a difference to a child's count.
  | move(Spot, Slot, Spot)  // Moves this many entries from the first spot to the second.
  | anchor(Anchors)         // Earlier versions refuse a log that has one of these.

pub inline fn Edit.apply(self, edit pager: Pager, edit model: Model) {
  claim if succeeds { model.follows(old model, self, @fresh_page(old pager)) }

  expected: ProofOnly<Forest> = proof_only(model.forest.after_edit(self, @fresh_page(pager)))
  match self {
    :allocate(level) => {
      model.see_fresh(pager.allocate(level))
      model.trust(expected)
    }
    :release(page) => {
      pager.release(page)
      model.trust(expected)
    }
    :reset(page, level) => {
      pager.reset(page, level)
      model.trust(expected)
    }
    :insert_key(at, key) => edit_page(edit pager, edit model, at.page, expected, (edit page) => {
      leaf.insert(edit page, at.slot, key)
    })
    :insert_child(at, child) => edit_page(
      edit pager,
      edit model,
      at.page,
      expected,
      (edit page) => { branch.paste(edit page, at.slot, [child]) },
    )
    :set_key(at, key) => edit_page(edit pager, edit model, at.page, expected, (edit page) => {
      if is_leaf(page) {
        leaf.set_key(edit page, at.slot, key)
      } else {
        branch.set_key(edit page, at.slot, key)
      }
    })
    :remove(at) => edit_page(edit pager, edit model, at.page, expected, (edit page) => {
      if is_leaf(page) {
        leaf.remove(edit page, at.slot, 1)
      } else {
        branch.remove(edit page, at.slot, 1)
      }
    })
    :recount(at, difference) => edit_page(
      edit pager,
      edit model,
      at.page,
      expected,
      (edit page) => { branch.add_to_count(edit page, at.slot, difference) },
    )
    :move(from, count, to) => move_entries(edit pager, edit model, from, count, to)
    :anchor(_) => {}  // The store keeps these, and no page changes.
  }
}

pub spec fn Edit.fresh_page(self, pager: Pager) -> PageId {
  if self is :allocate(level) { pager.upcoming_page(level) } else { 0 }
}

inline fn edit_page(
  edit pager: Pager,
  edit model: Model,
  id: PageId,
  expected: ProofOnly<Forest>,
  change: fn(edit [u8]),
) {
  edit page = pager.page_to_edit(id)
  model.see(id, page)
  change(edit page)
  model.confirm(id, page, expected)
}

// Returns the page of an edit that's usually to a leaf.
pub fn Edit.likely_leaf(self) -> PageId? {
  match self {
    :insert_key(at, _) | :set_key(at, _) | :remove(at) => at.page
    else => none
  }
}

// The entries are copied, since fetching the second page may evict the first.
fn move_entries(edit pager: Pager, edit model: Model, from: Spot, count: Slot, to: Spot) {
  claim if succeeds { model.follows(old model, :move(from, count, to), 0) }

  expected: ProofOnly<Forest> = proof_only(model.forest.after_edit(:move(from, count, to), 0))
  edit source = pager.page_to_edit(from.page)
  model.see(from.page, source)
  if is_leaf(source) {
    keys = leaf.keys(source, from.slot, count)
    leaf.remove(edit source, from.slot, count)
    model.confirm(from.page, source, expected)
    edit_page(edit pager, edit model, to.page, expected, (edit page) => {
      leaf.paste(edit page, to.slot, keys)
    })
  } else {
    children = branch.children(source, from.slot, count)
    branch.remove(edit source, from.slot, count)
    model.confirm(from.page, source, expected)
    edit_page(edit pager, edit model, to.page, expected, (edit page) => {
      branch.paste(edit page, to.slot, children)
    })
  }
}

// These are the bytes that stand for an edit in the log. The writer claims to add them. Each reader
// claims that if its own come next, it returns the same value and moves past them.
pub spec fn Edit.bytes(self) -> List<u8> {
  claim result.size >= 1

  match self {
    :allocate(level) => [0] + [u8(level)]
    :release(page) => [1] + leb128.encoding(page)
    :reset(page, level) => [2] + leb128.encoding(page) + [u8(level)]
    :insert_key(at, key) => [3] + spot_bytes(at) + key_bytes(key)
    :insert_child(at, child) => [4] + spot_bytes(at) + child_bytes(child)
    :set_key(at, key) => [5] + spot_bytes(at) + key_bytes(key)
    :remove(at) => [6] + spot_bytes(at)
    :recount(at, difference) => [7] + spot_bytes(at) + leb128.encoding(leb128.zigzag(difference))
    :move(from, count, to) => [8] + spot_bytes(from) + leb128.encoding(count) + spot_bytes(to)
    :anchor(roots) => [9] + leb128.encoding(roots.0) + leb128.encoding(roots.1)
  }
}

pub spec fn action_bytes(edits: [Edit]) -> List<u8> { edits.flat_map(Edit.bytes) }

spec fn spot_bytes(at: Spot) -> List<u8> { leb128.encoding(at.page) + leb128.encoding(at.slot) }

spec fn child_bytes(child: Child) -> List<u8> {
  key_bytes(child.key) + leb128.encoding(child.page) + leb128.encoding(child.count)
}

// A tag and a varint's last byte are under 128, and at most a key and four more bytes come between
// two of those. So an action never has enough higher bytes in a row for a salted header.
pub proof fn an_action_has_a_low_byte(edits: [Edit], start: Size) {
  require start + salted_header_size <= action_bytes(edits).size
  claim any at in start..start + salted_header_size { action_bytes(edits)[at] < 128 }

  (first, rest) = (edits[0].bytes(), edits[1..])
  prove action_bytes(edits) == first + action_bytes(rest)
  if start >= first.size {
    an_action_has_a_low_byte(rest, start - first.size)
  } else if start + salted_header_size > first.size {
    an_action_starts_low(rest)
  } else {
    an_edit_has_a_low_byte(edits[0], start)
  }
}

pub proof fn an_action_starts_low(edits: [Edit]) {
  claim if action_bytes(edits).first() is some(tag) { tag < 128 }
}

proof fn an_edit_has_a_low_byte(change: Edit, start: Size) {
  require start + salted_header_size <= change.bytes().size
  claim any at in start..start + salted_header_size { change.bytes()[at] < 128 }

  match change {
    :insert_key(at, _) | :set_key(at, _) | :recount(at, _) | :move(at, _, _) => {
      prove change.bytes()[spot_bytes(at).size] < 128
    }
    :insert_child(at, child) => {
      prove change.bytes()[spot_bytes(at).size] < 128
      prove change.bytes()[spot_bytes(at).size + key_size + leb128.encoding(child.page).size] < 128
    }
    else => {}
  }
}

pub inline fn Edit.encode(self, edit out: Draft) {
  claim out.body() == (old out).body() + @bytes()

  match self {
    :allocate(level) => {
      out.put_byte(0)
      out.put_byte(u8(level))
    }
    :release(page) => {
      out.put_byte(1)
      out.put_varint(page)
    }
    :reset(page, level) => {
      out.put_byte(2)
      out.put_varint(page)
      out.put_byte(u8(level))
    }
    :insert_key(at, key) => {
      out.put_byte(3)
      put_spot(edit out, at)
      out.put_key(key)
    }
    :insert_child(at, child) => {
      out.put_byte(4)
      put_spot(edit out, at)
      out.put_key(child.key)
      out.put_varint(child.page)
      out.put_varint(u64(child.count))
    }
    :set_key(at, key) => {
      out.put_byte(5)
      put_spot(edit out, at)
      out.put_key(key)
    }
    :remove(at) => {
      out.put_byte(6)
      put_spot(edit out, at)
    }
    :recount(at, difference) => {
      out.put_byte(7)
      put_spot(edit out, at)
      out.put_varint(leb128.zigzag(difference))
    }
    :move(from, count, to) => {
      out.put_byte(8)
      put_spot(edit out, from)
      out.put_varint(u64(count))
      put_spot(edit out, to)
    }
    :anchor(roots) => {
      out.put_byte(9)
      out.put_varint(roots.0)
      out.put_varint(roots.1)
    }
  }
}

// Calls visit with each edit in an action, in order.
pub fn for_each_edit<E>(action: [u8], visit: fn(Edit) fails E) {
  // It reads exactly the edits that were written.
  claim every edits: List<Edit> {
    if action == action_bytes(edits) {
      read_edit never failed
        and if succeeds {
          read_edit.calls.map(call => call.result) == edits.map(written => some(written))
        }
    }
  }

  var input = cursor.new(action)
  spec var count = 0
  while not input.is_at_end() {
    invariant count == read_edit.calls.size
    invariant every edits: List<Edit> {
      if action == action_bytes(edits) {
        count <= edits.size
          and input.rest == action_bytes(edits[count..])
          and read_edit never failed
          and read_edit.calls.map(call => call.result)
            == edits[..count].map(written => some(written))
      }
    }

    decreases input.remaining()

    visit(read_edit(edit input) catch cursor.Error(_) { fail Damage.malformed_record })
    spec count += 1
  }
}

fn read_edit(edit input: cursor.Cursor) -> Edit {
  claim every written: Edit {
    if (old input.rest).starts_with(written.bytes()) {
      succeeds and result == written and old input.rest == written.bytes() + input.rest
    }
  }

  match input.u8() {
    0 => :allocate(read_level(edit input))
    1 => :release(read_page(edit input))
    2 => :reset(read_page(edit input), read_level(edit input))
    3 => :insert_key(read_spot(edit input), read_key(edit input))
    4 => :insert_child(read_spot(edit input), read_child(edit input))
    5 => :set_key(read_spot(edit input), read_key(edit input))
    6 => :remove(read_spot(edit input))
    7 => :recount(read_spot(edit input), input.zigzag_varint())
    8 => :move(read_spot(edit input), read_slot(edit input), read_spot(edit input))
    9 => :anchor((read_page(edit input), read_page(edit input)))
    else => fail Damage.malformed_record
  }
}

inline fn put_spot(edit out: Draft, at: Spot) {
  claim out.body() == (old out).body() + spot_bytes(at)

  out.put_varint(at.page)
  out.put_varint(u64(at.slot))
}

fn read_spot(edit input: cursor.Cursor) -> Spot {
  claim every at: Spot {
    if (old input.rest).starts_with(spot_bytes(at)) {
      succeeds and result == at and old input.rest == spot_bytes(at) + input.rest
    }
  }

  Spot { page: read_page(edit input), slot: read_slot(edit input) }
}

fn read_child(edit input: cursor.Cursor) -> Child {
  claim every child: Child {
    if (old input.rest).starts_with(child_bytes(child)) {
      succeeds and result == child and old input.rest == child_bytes(child) + input.rest
    }
  }

  Child { key: read_key(edit input), page: read_page(edit input), count: input.varint_size() }
}

fn read_key(edit input: cursor.Cursor) -> TreeKey {
  claim every key: TreeKey {
    if (old input.rest).starts_with(key_bytes(key)) {
      succeeds and result == key and old input.rest == key_bytes(key) + input.rest
    }
  }

  bytes = input.bytes(key_size)
  prove every key: TreeKey {
    if bytes == key_bytes(key) { load_key(bytes, 0) == key }
  } by {
    key_bytes_are_loaded(bytes, key)
  }

  load_key(bytes, 0)
}

fn read_page(edit input: cursor.Cursor) -> PageId {
  claim every id: PageId {
    if (old input.rest).starts_with(leb128.encoding(id)) {
      succeeds and result == id and old input.rest == leb128.encoding(id) + input.rest
    }
  }

  u32.of(input.varint()) else fail Damage.malformed_record
}

fn read_slot(edit input: cursor.Cursor) -> Slot {
  claim every slot: Slot {
    if (old input.rest).starts_with(leb128.encoding(slot)) {
      succeeds and result == slot and old input.rest == leb128.encoding(slot) + input.rest
    }
  }

  Slot.of(input.varint_size()) else fail Damage.malformed_record
}

fn read_level(edit input: cursor.Cursor) -> Level {
  claim every level: Level {
    if (old input.rest).starts_with([u8(level)]) {
      succeeds and result == level and old input.rest == [u8(level)] + input.rest
    }
  }

  Level.of(input.u8()) else fail Damage.malformed_record
}
