// What the drive holds isn't what was written to it.

import ./page { PageId }

pub type Damage =
  | bad_checksum(PageId)
  | broken_log(Size)
  | malformed_record
  | no_checkpoint
  | misplaced_log
  // Only an audit finds the rest.
  | wrong_count(PageId)
  | out_of_order(PageId)
  | misplaced_page(PageId)
  | trees_disagree

Damage is Shown {
  fn text(self) -> Text {
    match self {
      :bad_checksum(page) => "page {page} doesn't match its checksum"
      :broken_log(offset) => "the log's record at byte {offset} is damaged"
      :malformed_record => "a record in the log can't be understood"
      :no_checkpoint => "the drive isn't blank, but has no valid checkpoint"
      :misplaced_log => "a log is in the other log's area"
      :wrong_count(page) => "a count in page {page} differs from the entries beneath it"
      :out_of_order(page) => "a key in page {page} is out of order"
      :misplaced_page(page) => "page {page} isn't where it belongs in the trees"
      :trees_disagree => "an applicant isn't in both trees exactly once, with one score"
    }
  }
}
