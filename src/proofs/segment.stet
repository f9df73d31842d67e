part of segment

spec fn all_listed(contents: [u8], entries: [BlockEntry], postings: [Posting]) -> Bool {
  every posting in postings {
    any entry in entries { entry.lists(contents, posting.key, posting.document) }
  }
}

// Writing more doesn't disturb the blocks that are there.
proof fn stay_listed(before: [u8], after: [u8], entries: [BlockEntry], postings: [Posting]) {
  require before.is_prefix_of(after), all_listed(before, entries, postings)
  claim all_listed(after, entries, postings)
}
