// Power cuts on a drive whose torn writes can show what was there before.

import rankings { Applicant, Change, Rankings }
import ../drive { Drive, DriveFailed }
import ./model { make }
import ./region_disk { RegionDisk }

pub const the_three = [
  Applicant { number: 101, score: 250 },
  Applicant { number: 102, score: 280 },
  Applicant { number: 103, score: 310 },
]

// Loads the three, and makes a checkpoint after each change, so that both logs have been used.
fn after_checkpoints(edit disk: RegionDisk, changes: [Change]) -> Rankings {
  with Drive = edit disk {
    var office = Rankings.open()
    office.load(the_three)
    for change in changes {
      make(edit office, [change])
      office.checkpoint()
    }

    office
  }
}

// The cut comes once this many of the change's syncs have succeeded.
fn cut_and_reopen(edit disk: RegionDisk, edit office: Rankings, change: Change, syncs: Size = 0) {
  disk.stop_after_syncs(syncs)
  with Drive = edit disk { expect make(edit office, [change]) fails DriveFailed {} }
  disk.cut_stale()
  office = with Drive = edit disk { Rankings.open() }
}

// A line is a rank, a number and a score.
fn expect_listing(edit disk: RegionDisk, edit office: Rankings, lines: [(Int, Int, Int)]) {
  with Drive = edit disk {
    expect office.listing(1, 9).map(line => (line.rank, Int(line.number), Int(line.score))) == lines
    expect office.courses() == []
    office.verify()
  }
}

test "a stale cut doesn't bring back an old score" {
  var disk = RegionDisk.new()
  var office = after_checkpoints(edit disk, [:correct(101, 260), :correct(101, 270)])
  cut_and_reopen(edit disk, edit office, :correct(103, 320))
  expect_listing(edit disk, edit office, [(1, 103, 310), (2, 102, 280), (3, 101, 270)])
}

test "a stale cut doesn't put the listing out of order" {
  var disk = RegionDisk.new()
  var office = after_checkpoints(edit disk, [:correct(101, 300), :correct(102, 330)])
  cut_and_reopen(edit disk, edit office, :correct(103, 200))
  expect_listing(edit disk, edit office, [(1, 102, 330), (2, 103, 310), (3, 101, 300)])
}

test "after one stale cut and then another, a correction is still saved" {
  var disk = RegionDisk.new()
  var office = after_checkpoints(edit disk, [:correct(101, 260), :correct(101, 270)])
  cut_and_reopen(edit disk, edit office, :correct(103, 320))
  cut_and_reopen(edit disk, edit office, :move(102, 7))
  expect_listing(edit disk, edit office, [(1, 103, 310), (2, 102, 280), (3, 101, 270)])

  with Drive = edit disk { office.correct(103, 265) }
  disk.cut_stale()
  office = with Drive = edit disk { Rankings.open() }
  expect_listing(edit disk, edit office, [(1, 102, 280), (2, 101, 270), (3, 103, 265)])
}

// The last version whose records had no salt saved this drive, as the first test above does before
// its cut. The last two files are what each log held before it was emptied. Don't make them again.
const pages: [u8] = embed "format_2/reused_pages.bin"
const odd_log: [u8] = embed "format_2/reused_odd_log.bin"
const odd_before: [u8] = embed "format_2/reused_odd_before.bin"
const even_before: [u8] = embed "format_2/reused_even_before.bin"

fn earlier_versions_disk() -> RegionDisk {
  var disk = RegionDisk.new()
  with Drive = edit disk {
    Drive.write(:odd_log, 0, odd_before)
    Drive.write(:even_log, 0, even_before)
    Drive.truncate(:odd_log, 0)
    Drive.truncate(:even_log, 0)
    Drive.write(:pages, 0, pages)
    Drive.write(:odd_log, 0, odd_log)
    Drive.sync()
  }

  disk
}

test "an earlier version's drive survives a stale cut after its first change" {
  var disk = earlier_versions_disk()
  var office = with Drive = edit disk { Rankings.open() }
  with Drive = edit disk { office.correct(102, 290) }
  cut_and_reopen(edit disk, edit office, :correct(103, 320))
  expect_listing(edit disk, edit office, [(1, 103, 310), (2, 102, 290), (3, 101, 270)])
}
