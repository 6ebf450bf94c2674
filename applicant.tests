test "listing keys sort by falling score, and then by rising number" {
  listing = [
    Applicant { number: 0, score: max_score },
    Applicant { number: 7, score: 300 },
    Applicant { number: Int.max_value(), score: 300 },
    Applicant { number: 1, score: 299 },
    Applicant { number: 0, score: -1 },
    Applicant { number: Int.max_value(), score: min_score },
  ]

  keys = listing.map(applicant => applicant.listing_key())
  expect keys.is_sorted() and keys.map(Applicant.from_listing_key) == listing
}
