// An applicant, and the keys that stand for one. The overall listing and each course's have listing
// keys, and the tree that finds a score by number has number keys. course.stet has the other kinds.

import ./storage/key { TreeKey, bottom, payload, payload_span, stem, top }

pub type ApplicationNumber = Int where it >= 0

// A score with decimals is stored in its smallest unit, so that 72.45 is 7245.
pub type Score = Int where min_score <= it <= max_score

pub const min_score = -0x8000_0000
pub const max_score = 0x7fff_ffff

pub data Applicant { number: ApplicationNumber, score: Score }

const number_span: i128 = 1 << 64

// These keys sort as a listing does: highest score first, and then lowest number.
internal fn Applicant.listing_key(self) -> TreeKey {
  i128(max_score - @score) * number_span + @number
}

internal fn Applicant.from_listing_key(key: TreeKey) -> Applicant {
  Applicant { number: Int(bottom(key)), score: score_of_top(top(key)) }
}

// A listing key's top 32 bits stand for its score.
internal fn score_of_top(bits: u32) -> Score { max_score - Int(bits) }

// These keys sort by number. The score is in the low 32 bits, which is a key's payload.
internal fn Applicant.number_key(self) -> TreeKey {
  i128(@number) * payload_span + (@score - min_score)
}

internal fn Applicant.from_number_key(key: TreeKey) -> Applicant {
  Applicant { number: Int(stem(key)), score: Int(payload(key)) + min_score }
}

// These pairs have the same parts as the keys, and sort as they do.
internal fn Applicant.listing_pair(self) -> (u64, u64) { (u64(max_score - @score), u64(@number)) }

internal fn Applicant.from_listing_pair(pair: (u64, u64)) -> Applicant {
  Applicant { number: Int(pair.1), score: max_score - Int(pair.0) }
}

internal fn Applicant.number_pair(self) -> (u64, u64) { (u64(@number), u64(@score - min_score)) }

internal fn Applicant.from_number_pair(pair: (u64, u64)) -> Applicant {
  Applicant { number: Int(pair.0), score: Int(pair.1) + min_score }
}

// The last listing key that anyone with this score could have.
internal fn last_listing_key(score: Score) -> TreeKey {
  Applicant { number: Int.max_value(), score }.listing_key()
}

// The last number key that this applicant could have.
internal fn last_number_key(number: ApplicationNumber) -> TreeKey {
  Applicant { number, score: max_score }.number_key()
}

pub proof fn keys_sort_as_a_listing_does(a: Applicant, b: Applicant) {
  claim (a.listing_key() < b.listing_key())
    == (a.score > b.score or (a.score == b.score and a.number < b.number))
}

pub proof fn keys_read_back(applicant: Applicant) {
  claim Applicant.from_listing_key(applicant.listing_key()) == applicant
  claim Applicant.from_number_key(applicant.number_key()) == applicant
}

pub proof fn last_keys_end_their_runs(applicant: Applicant, other: Applicant) {
  claim (applicant.listing_key() <= last_listing_key(other.score))
    == (applicant.score >= other.score)
  claim (applicant.number_key() <= last_number_key(other.number))
    == (applicant.number <= other.number)
}
