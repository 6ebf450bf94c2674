// Copies a drive, and puts back a copy or a drive that an earlier version saved.

import ../../drive { Area, Drive }
import ../../simulated_disk { SimulatedDisk }
import ./model { Model }
import ./samples { the_seven }

// All that a drive holds. It's in the order of `Area.all`.
pub data Snapshot { areas: List<List<u8>> }

pub fn snapshot() -> Snapshot { Snapshot { areas: Area.all[..].map(read_area) } }

pub fn Snapshot.restore(self) {
  for area in Area.all { restore_area(area, @areas[Int(area)]) }
}

pub fn read_area(area: Area) -> List<u8> {
  var bytes = List.filled(Drive.size(area), u8(0))
  Drive.read(area, 0, edit bytes)
  bytes
}

pub fn restore_area(area: Area, bytes: [u8]) {
  Drive.truncate(area, 0)
  Drive.write(area, 0, bytes)
  Drive.sync()
}

// Earlier versions saved these. Don't make them again, since they stand for drives that are already
// in use.
pub type OldDrive =
  // The first version loaded applicants 0 to 31, with pages of 128 bytes. The log then corrects the
  // first 20, adds 32 to 44 and withdraws 31.
  | format_1
  // This has pages of 300 bytes. Its log splits and merges pages, and has a batch.
  | format_1_larger
  // The last version without courses added the seven's numbers and scores one at a time. On the
  // second drive, it then made a checkpoint.
  | format_2_logged
  | format_2_saved
  // The last version without salts loaded the three, and corrected 101 to 260 and then to 270, with
  // a checkpoint after each. There are also files of what each log held before it was emptied.
  | format_2_reused
  // The same version saved a checkpoint with anchors. The log then moves 103 and corrects 101.
  | format_3
  // Each of these has a root with an only child. They have the whole intake of intake.tests, that
  // and a checkpoint, and its tied intake.
  | only_child_logged
  | only_child_saved
  | only_child_tied

const old_files = embed "../old_drives/"

// The drive has to be blank.
pub fn OldDrive.restore(self) {
  for area in Area.all {
    for wanted in ["{@name}_{area.name}_before.bin", "{@name}_{area.name}.bin"] {
      for (name, bytes) in old_files {
        if name == wanted { restore_area(area, bytes) }
      }
    }
  }
}

pub fn OldDrive.disk(self) -> SimulatedDisk {
  var disk = SimulatedDisk.new()
  with Drive = edit disk { @restore() }
  disk
}

// These were loaded on `format_1_larger`.
pub const larger_numbers = List.filled_by(150, n => 2027_0000_0000 + n * 77_777_777)

// Returns who the drive should list.
pub fn OldDrive.model(self) -> Model {
  var model = Model {}
  match self {
    :format_1 => {
      for number in 0..20 { model.scores[number] = 300 }
      for number in 20..31 { model.scores[number] = 200 + number / 2 }
      for number in 32..45 { model.scores[number] = -5 }
    }
    :format_1_larger => {
      for n, number in larger_numbers {
        model.scores[number] = if n < 60 { 300 } else { 170 + n % 9 }
      }

      for n in 0..20 { model.scores[Int.max_value() - n] = -5 }
    }
    :format_2_logged | :format_2_saved => model.scores = Model.of(the_seven).scores
    :format_2_reused => model.scores = Map.of_pairs([(101, 270), (102, 280), (103, 310)])
    :format_3 => {
      model.scores = Map.of_pairs([(101, 290), (102, 280), (103, 310)])
      model.courses = Map.of_pairs([(101, 7), (102, 7), (103, 12)])
    }
    :only_child_logged | :only_child_saved => {
      for number in 1..=164 { model.scores[number] = 100 + number }
    }
    :only_child_tied => {
      for number in 1..=123 { model.scores[number] = 200 }
    }
  }

  model
}
