// What the rankings need from a disk. simulated_disk.stet has a provider.

pub module

// A drive has three areas, which are like files: each is a run of bytes that grows when it's
// written past its end.
pub type Area = pages | even_log | odd_log

// The drive didn't finish an operation. A write, a truncation or a sync may still have had some or
// all of its effect.
pub data DriveFailed {}

DriveFailed is Shown {
  fn text(self) -> Text { "the drive failed" }
}

// Writes and truncations are only sure to survive a power cut once a later sync has returned. Until
// then, each may be kept, lost or torn, in any order. But a torn write mustn't harm any bytes
// outside its own range. A torn truncation may remove too few bytes, but mustn't spoil those that
// it leaves.
pub port Drive {
  // Starts a session, which lasts until the next one starts or the power is cut.
  start_session() -> Int fails DriveFailed
  is_in_session(session: Int) readonly -> Bool

  size(area: Area) -> Size fails DriveFailed

  // Fills the buffer. Whatever is past the area's end reads as zeros.
  read(area: Area, offset: Size, edit buffer: [u8]) fails DriveFailed
  write(area: Area, offset: Size, bytes: [u8]) keeps fails DriveFailed

  // Keeps at most the area's first `size` bytes.
  truncate(area: Area, size: Size) keeps fails DriveFailed
  sync() keeps fails DriveFailed
}
