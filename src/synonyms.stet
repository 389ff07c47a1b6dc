// Which tags are synonyms.
part of arrangements

// Whether merges join the two tags in the arrangement `version`, apart from those that have been
// separated in `seen_from`. A tag is its own synonym.
pub spec fn Arrangements.are_synonyms(
  self,
  version: Int,
  seen_from: Int,
  tag: TagId,
  other: TagId,
) -> Bool {
  @reaches(Way { version, seen_from, direction: :across }, tag, other)
}

// The synonyms of any of `tags`, including those.
fn Arrangements.synonyms(self, version: Version, seen_from: Version, tags: [TagId]) -> List<TagId> {
  claim every other: TagId {
    result.has(other) == any tag in tags { @are_synonyms(version, seen_from, tag, other) }
  }

  @walk_history(version, version, seen_from, :across, tags).keys()
}

// Each decision is an action, a tag and a target.
fn arranged(decisions: [(Action, TagId, TagId)]) -> Arrangements {
  var arrangements = Arrangements.new()
  for (action, tag, target) in decisions {
    _ = arrangements.decide(action, tag, target, "vera", Moment.epoch())
  }

  arrangements
}

test "synonyms are joined by the merges that were made by then, and haven't been separated" {
  arrangements =
    arranged([(:merge, 1, 2), (:nest, 2, 9), (:merge, 3, 1), (:merge, 2, 4), (:separate, 1, 2)])
  expect arrangements.synonyms(4, 4, [2]).sorted() == [1, 2, 3, 4]
  expect arrangements.synonyms(3, 4, [2]).sorted() == [1, 2, 3]
  expect arrangements.synonyms(3, 5, [2]) == [2]
  expect arrangements.synonyms(5, 5, [3, 9]).sorted() == [1, 3, 9]
}
