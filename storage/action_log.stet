// The log of actions since the last checkpoint.
//
// The drive's two logs take turns. A checkpoint starts the empty one, and the other is emptied only
// once that's durable, so there's always a checkpoint to recover from.

import ../drive { Area, Drive }
import ./checkpoint { Checkpoint, Format, usual_format }
import ./damage { Damage }
import ./draft { Draft, record_header_size }
import ./geometry { Geometry }
import ./page { Anchors, PageSize }
import ./pager { PageTable }
import ./records { Records, append_record, is_record_of, read_records, write_first_record }

pub type ActionLog { generation: Size, checkpoint_end: Size, end: Size, format: Format }

// The state to start from, and the actions to replay on it. Torn bytes have been removed.
pub data Recovered { log: ActionLog, table: PageTable, anchors: Anchors?, records: Records }

pub inline fn Recovered.for_each_action<E>(self, visit: fn([u8]) fails E) {
  @records.for_each_body(@log.checkpoint_end, visit)
}

// Finds the latest checkpoint. On a blank drive, it writes a first one with this page size.
pub fn ActionLog.recover(page_size: PageSize) -> Recovered {
  // An earlier session may have stopped between a write and its sync. Nothing can be built on such
  // a write while a power cut could still undo it.
  Drive.sync()

  var logs = [Area.even_log, :odd_log].filter_map(area => parse_log(read_records(area)))
  newest = logs.find_max_by(found => found.log.generation) else return format_drive(page_size)
  found = logs.remove(newest)
  Drive.truncate(area_of(found.log.generation), found.log.end)
  Drive.truncate(area_of(found.log.generation + 1), 0)
  Drive.sync()
  found
}

// Reads the log again, and returns its checkpoint's table. Every record has been synced, so even
// the last has to be whole.
pub fn ActionLog.reread(self) -> PageTable {
  found = parse_log(read_records(area_of(@generation))) else fail Damage.broken_log(0)
  if found.log != self { fail Damage.broken_log(found.log.end) }
  found.table
}

// This is how many bytes a recovery would have to replay.
pub fn ActionLog.size(self) -> Int { @end - @checkpoint_end }

// An earlier version would open such a log, and so mustn't find this version's actions in it.
pub fn ActionLog.is_outdated(self) -> Bool { @format < usual_format }

pub fn ActionLog.append(edit self, edit action: Draft) {
  // The very action that it was given is written at the log's end, and then synced.
  claim before Drive.write(area, offset, bytes) {
    area == area_of(old @generation)
      and offset == old @end
      and is_record_of(bytes, old @end, (old action).body())
  }

  claim if succeeds {
    append_record(area_of(old @generation), old @end, _) returned _
  }

  // The next record goes just after it.
  claim if succeeds {
    self == ActionLog { ..old self, end: @end }
      and @end == old @end + record_header_size + (old action).body().size
  }

  @end = append_record(area_of(@generation), @end, edit action)
}

// Saves a checkpoint, whose pages have been written, and drops the actions that led to it.
pub fn ActionLog.restart(edit self, take table: PageTable, anchors: Anchors?) {
  // The pages are durable before the checkpoint that names them.
  claim before Drive.write(_, _, _) { Drive.sync returned _ }

  // The checkpoint starts the other log, which is where later actions go.
  claim before Drive.write(area, _, _) { area != :pages and area != area_of(old @generation) }
  claim never uses Drive.write except [write_first_record]
  claim if succeeds {
    @generation == old @generation + 1 and write_first_record(area_of(@generation), _) returned _
  }

  // The log that's emptied is the old one, and only once the new one is durable.
  claim before Drive.truncate(emptied, size) { emptied == area_of(old @generation) and size == 0 }
  claim before Drive.truncate(emptied, _) {
    last write_first_record(started, _) returned _ and started != emptied
  }

  Drive.sync()
  old_area = area_of(@generation)
  self = begin_log(Checkpoint.new(@generation + 1, table, anchors))

  // If the old log stayed, then damage to the new checkpoint would silently bring it back.
  Drive.truncate(old_area, 0)
  Drive.sync()
}

fn begin_log(checkpoint: Checkpoint) -> ActionLog {
  end = write_first_record(area_of(checkpoint.generation), checkpoint.encode())
  ActionLog {
    generation: checkpoint.generation,
    checkpoint_end: end,
    end,
    format: checkpoint.format,
  }
}

fn parse_log(take records: Records) -> Recovered? {
  first = try records.body_at(0)
  end = records.whole.size
  Checkpoint { generation, table, format, anchors } = Checkpoint.decode(first)
  log = ActionLog { generation, checkpoint_end: record_header_size + first.size, end, format }
  Recovered { log, table, anchors, records }
}

// A drive counts as blank if it holds no more than a torn try at its first checkpoint.
fn format_drive(page_size: PageSize) -> Recovered {
  geometry = Geometry.for_blank_drive(page_size)
  first = Checkpoint { generation: 0, table: PageTable { geometry } }
  is_blank = Drive.size(:pages) == 0
    and Drive.size(:odd_log) == 0
    and Drive.size(:even_log) <= record_header_size + first.encode().size
  if not is_blank { fail Damage.no_checkpoint }
  Drive.truncate(:even_log, 0)
  Drive.sync()
  Recovered { log: begin_log(first), table: first.table, anchors: none, records: Records {} }
}

fn area_of(generation: Size) -> Area {
  if generation % 2 == 0 { :even_log } else { :odd_log }
}
