// The first record of a log, which says where every page was when that log began.
//
//   "RANK", format (1 digit), generation (8 bytes), page size (3), halvings (1)
//   if the format has them: the two anchors (4 each), the salt (4)
//   number of cells (8)
//   for each cell: side, plus 2 for a small page (1), checksum (4)
//   for each free page, to the end: its number (4)

import cursor
import ./damage { Damage }
import ./geometry { Geometry, Halvings }
import ./header { HeaderKind }
import ./page { Anchors, PageId, PageSize, min_page_size }
import ./pager { PageTable, Place }

const format_tag = "RANK"

// The second format added small pages and new layouts. It can still hold pages in the first one's
// layout.
table Format | digit: u8 | has_anchors: Bool | has_salt: Bool {
  first      | '1'       | false             | false
  second     | '2'       | false             | false
  third      | '3'       | true              | false
  fourth     | '4'       | false             | true
  fifth      | '5'       | true              | true
}

// The generation counts the checkpoints before this one. `action_headers` is the kind that the rest
// of its log has, which is plain only if an earlier version began that log.
pub data Checkpoint {
  generation: Size,
  table: PageTable,
  anchors: Anchors?,
  action_headers: HeaderKind,
}

// Returns the latest format that has just this checkpoint's fields.
fn Checkpoint.format(self) -> Format {
  needs = (@anchors is not none, @action_headers is :salted(_))
  Format.all.last_where(format => (format.has_anchors, format.has_salt) == needs)
    else panic("there's a format for each choice of fields")
}

pub fn Checkpoint.encode(self) -> List<u8> {
  var out = copy format_tag.bytes
  out.push(@format().digit)
  out.put_le64(u64(@generation))
  out.put_le32(u32(@table.geometry.halvings << 24 | @table.geometry.page_size))
  if @anchors is some((first, second)) {
    out.put_le32(first)
    out.put_le32(second)
  }

  if @action_headers is :salted(salt) { out.put_le32(salt) }
  out.put_le64(u64(@table.places.size))
  for place in @table.places {
    out.push(place.side + 2 * u8(Int(place.is_small)))
    out.put_le32(place.checksum)
  }

  for page in @table.free { out.put_le32(page) }
  out
}

pub fn Checkpoint.decode(body: [u8]) -> Checkpoint fails Damage {
  var input = cursor.new(body.strip_prefix(format_tag) else fail :malformed_record)
  read_checkpoint(edit input) catch _ { fail :malformed_record }
}

fn read_checkpoint(edit input: cursor.Cursor) -> Checkpoint {
  digit = input.u8()
  format = Format.all.first_where(known => known.digit == digit) else fail Damage.malformed_record
  generation = Size.of(input.le64()) else fail Damage.malformed_record
  sizes = input.le32()
  page_size = PageSize.of(sizes & 0xff_ffff) else fail Damage.malformed_record
  halvings = Halvings.of(sizes >> 24) else fail Damage.malformed_record
  if page_size >> halvings < min_page_size { fail Damage.malformed_record }
  geometry = Geometry { page_size, halvings }
  anchors = if format.has_anchors { some((input.le32(), input.le32())) } else { none }
  action_headers: HeaderKind = if format.has_salt { :salted(input.le32()) } else { :plain }
  page_count = Size.of(input.le64()) else fail Damage.malformed_record
  var places = List<Place>(), free = List<PageId>()
  for _ in 0..page_count {
    flags = input.u8()
    if flags > 3 { fail Damage.malformed_record }
    places.push(Place { side: flags % 2, checksum: input.le32(), is_small: flags >= 2 })
  }

  while not input.is_at_end() {
    decreases input.remaining()

    free.push(input.le32())
  }

  Checkpoint { generation, table: PageTable { geometry, places, free }, anchors, action_headers }
}
