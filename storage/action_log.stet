// The log of actions since the last checkpoint.
//
// The drive's two logs take turns. A checkpoint starts the empty one, and the other is emptied only
// once that's durable, so there's always a checkpoint to recover from.
//
// A torn write may show bytes that were in its place before, and those must never pass for a
// record. So each log has its own salt, and only the session that began a log adds to it. A later
// session can't tell what a power cut has left just past that log's end.

import crc
import ../drive { Area, Drive }
import ./checkpoint { Checkpoint }
import ./damage { Damage }
import ./draft { Draft }
import ./geometry { Geometry }
import ./header { Salt, plain_header_size, salted_header_size }
import ./page { Anchors, PageSize }
import ./pager { PageTable }
import ./records { Records, append_record, is_record_of, read_records, write_first_record }

// Which log this is, and where its checkpoint and its last record end.
pub data Extent { generation: Size, checkpoint_end: Size, end: Size }

// Only a log that this session began takes actions, so only that one needs its salt.
pub type Origin = begun_here(Salt) | recovered

pub type ActionLog { extent: Extent, pub readonly origin: Origin }

// The state to start from, and the actions to replay on it. Torn bytes have been removed.
pub data Recovered { log: ActionLog, table: PageTable, anchors: Anchors?, records: Records }

pub inline fn Recovered.for_each_action<E>(self, visit: fn([u8]) fails E) {
  @records.for_each_body(@log.extent.checkpoint_end, visit)
}

// Finds the latest checkpoint. On a blank drive, it writes a first one with this page size.
pub fn ActionLog.recover(page_size: PageSize, session: Int) -> Recovered {
  // An earlier session may have stopped between a write and its sync. Nothing can be built on such
  // a write while a power cut could still undo it.
  Drive.sync()

  var logs = [Area.even_log, :odd_log].filter_map(read_log)
  newest = logs.find_max_by(found => found.log.extent.generation)
    else return format_drive(page_size, session)
  found = logs.remove(newest)

  // After a restore that left a newer log behind, it's the older one that matches the pages.
  if not logs.is_empty() { found.table.check_drive() }
  Drive.truncate(area_of(found.log.extent.generation), found.log.extent.end)
  Drive.truncate(area_of(found.log.extent.generation + 1), 0)
  Drive.sync()
  found
}

// Reads the log again, and returns its checkpoint's table. Every record has been synced, so even
// the last has to be whole.
pub fn ActionLog.reread(self) -> PageTable {
  found = read_log(area_of(@extent.generation)) else fail Damage.broken_log(0)
  if found.log.extent != @extent { fail Damage.broken_log(found.log.extent.end) }
  found.table
}

// This is how many bytes a recovery would have to replay.
pub fn ActionLog.size(self) -> Int { @extent.end - @extent.checkpoint_end }

pub fn ActionLog.takes_actions(self) -> Bool { @origin is :begun_here(_) }

pub fn ActionLog.append(edit self, edit action: Draft) {
  // The very action that it was given is written at the log's end, and then synced.
  claim before Drive.write(area, offset, bytes) {
    area == area_of(old @extent.generation)
      and offset == old @extent.end
      and (old @origin) is :begun_here(salt)
      and is_record_of(bytes, old @extent.end, salt, (old action).body())
  }

  claim if succeeds {
    append_record(area_of(old @extent.generation), old @extent.end, _, _) returned _
  }

  // The next record goes just after it.
  claim if succeeds {
    self == ActionLog { ..old self, extent: Extent { ..old @extent, end: @extent.end } }
      and @extent.end == old @extent.end + salted_header_size + (old action).body().size
  }

  :begun_here(salt) = @origin else panic("a recovered log takes no actions")
  @extent.end = append_record(area_of(@extent.generation), @extent.end, salt, edit action)
}

// Saves a checkpoint, whose pages have been written, and drops the actions that led to it.
pub fn ActionLog.restart(edit self, take table: PageTable, anchors: Anchors?, session: Int) {
  // The pages are durable before the checkpoint that names them.
  claim before Drive.write(_, _, _) { Drive.sync returned _ }

  // The checkpoint starts the other log, which is where later actions go.
  claim before Drive.write(area, _, _) {
    area != :pages and area != area_of(old @extent.generation)
  }

  claim never uses Drive.write except [write_first_record]
  claim if succeeds {
    @extent.generation == old @extent.generation + 1
      and write_first_record(area_of(@extent.generation), _) returned _
  }

  // The log that's emptied is the old one, and only once the new one is durable.
  claim before Drive.truncate(emptied, size) {
    emptied == area_of(old @extent.generation) and size == 0
  }

  claim before Drive.truncate(emptied, _) {
    last write_first_record(started, _) returned _ and started != emptied
  }

  Drive.sync()
  old_area = area_of(@extent.generation)
  self = begin_log(@extent.generation + 1, table, anchors, session)

  // If the old log stayed, then damage to the new checkpoint would silently bring it back.
  Drive.truncate(old_area, 0)
  Drive.sync()
}

fn begin_log(
  generation: Size,
  take table: PageTable,
  anchors: Anchors?,
  session: Int,
) -> ActionLog {
  // The session goes into the salt because a generation comes again if an older copy is restored.
  salt = crc.crc32c(crc.crc32c(0, u64(generation).le_bytes()), u64.wrap(session).le_bytes())
  checkpoint = Checkpoint { generation, table, anchors, action_headers: :salted(salt) }
  end = write_first_record(area_of(generation), checkpoint.encode())
  ActionLog { extent: Extent { generation, checkpoint_end: end, end }, origin: :begun_here(salt) }
}

fn read_log(area: Area) -> Recovered? {
  records = read_records(area, body => Checkpoint.decode(body).action_headers)
  (first, checkpoint_end) = try records.record_at(0)
  Checkpoint { generation, table, anchors, .. } = Checkpoint.decode(first)
  if area_of(generation) != area { fail Damage.misplaced_log }
  extent = Extent { generation, checkpoint_end, end: records.whole.size }
  Recovered { log: ActionLog { extent, origin: :recovered }, table, anchors, records }
}

// A drive counts as blank if it holds no more than a torn try at its first checkpoint.
fn format_drive(page_size: PageSize, session: Int) -> Recovered {
  table = PageTable { geometry: Geometry.for_blank_drive(page_size) }

  // An earlier try may have had any salt, which makes no difference to its size.
  first = Checkpoint { generation: 0, table, anchors: none, action_headers: :salted(0) }
  is_blank = Drive.size(:pages) == 0
    and Drive.size(:odd_log) == 0
    and Drive.size(:even_log) <= plain_header_size + first.encode().size
  if not is_blank { fail Damage.no_checkpoint }
  Drive.truncate(:even_log, 0)
  Drive.sync()
  Recovered { log: begin_log(0, table, none, session), table, anchors: none, records: Records {} }
}

fn area_of(generation: Size) -> Area {
  if generation % 2 == 0 { :even_log } else { :odd_log }
}
