// A course, and the keys that say who is in it and where its listing is.

import ./applicant { Applicant, ApplicationNumber, Score }
import ./storage/key { TreeKey, payload, payload_span, stem }
import ./storage/page { PageId }

pub type Course = Int where 1 <= it <= 9_999

// An applicant, with the course that they're in, if any.
pub data Entrant { number: ApplicationNumber, score: Score, course: Course? = none }

// These keys have the stem of the applicant's number key, and their course as its payload.
internal fn member_key(number: ApplicationNumber, course: Course) -> TreeKey {
  i128(number) * payload_span + course
}

// These keys sort by course. The payload is the root of the course's listing.
internal fn directory_key(course: Course, root: PageId) -> TreeKey {
  i128(course) * payload_span + root
}

// The last directory key that this course could have.
internal fn last_directory_key(course: Course) -> TreeKey { directory_key(course, u32.max_value()) }

// These pairs sort by course, and then as a listing does.
internal fn course_pair(course: Course, member: Applicant) -> (u64, u64) {
  pair = member.listing_pair()
  ((u64(course) << 32) + pair.0, pair.1)
}

fn course_in(pair: (u64, u64)) -> Course { Int(pair.0 >> 32) }

internal fn from_course_pair(pair: (u64, u64)) -> (Course, Applicant) {
  (course_in(pair), Applicant.from_listing_pair((pair.0 & 0xffff_ffff, pair.1)))
}

// Given `size` sorted pairs, returns the course whose pairs start here, and where they end.
internal inline fn course_run(
  start: Size,
  size: Size,
  pair_at: fn(Size) -> (u64, u64),
) -> (Course, Size) {
  course = course_in(pair_at(start))
  var end = start + 1
  while end < size and course_in(pair_at(end)) == course { end += 1 }
  (course, end)
}

pub proof fn course_keys_read_back(course: Course, member: Applicant, root: PageId) {
  claim stem(member_key(member.number, course)) == stem(member.number_key())
  claim payload(member_key(member.number, course)) == course
  claim stem(directory_key(course, root)) == course and payload(directory_key(course, root)) == root
  claim from_course_pair(course_pair(course, member)) == (course, member)
}
