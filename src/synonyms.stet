// Which tags are synonyms, and which of them is the main tag.
//
// That's never stored, since a separation has to leave the main tags that there would have been
// without its merge. A promotion only holds among the tags that it would then have reached.
part of arrangements

// Whether merges join the two tags in the arrangement `version`, apart from those that have been
// separated in `seen_from`. A tag is its own synonym.
pub spec fn Arrangements.are_synonyms(
  self,
  version: Int,
  seen_from: Int,
  tag: TagId,
  other: TagId,
) -> Bool {
  @reaches(Way { version, seen_from, direction: :across }, tag, other)
}

// The synonyms of any of `tags`, including those.
fn Arrangements.synonyms(self, version: Version, seen_from: Version, tags: [TagId]) -> List<TagId> {
  require version <= seen_from
  claim every other: TagId {
    result.has(other) == any tag in tags { @are_synonyms(version, seen_from, tag, other) }
  }

  @walk_history(version, version, seen_from, :across, tags).keys()
}

// Whether the decision `number` is a promotion of `tag`.
spec fn Arrangements.promotes(self, number: Int, tag: TagId) -> Bool {
  @entry(number) is some(entry) and entry.action is :promote and entry.tag == tag
}

// Whether it's a promotion of any tag that was then a synonym of `tag`, including that one.
spec fn Arrangements.promotes_among(self, seen_from: Int, number: Int, tag: TagId) -> Bool {
  @entry(number) is some(entry)
    and entry.action is :promote
    and @are_synonyms(number, seen_from, entry.tag, tag)
}

// Whether it merges `tag` into another, or promotes another in its place.
spec fn Arrangements.demotes(self, seen_from: Int, number: Version, tag: TagId) -> Bool {
  entry = @entry(number) else return false
  if entry.tag == tag {
    entry.action is :merge and not @is_separated(seen_from, number)
  } else {
    @promotes_among(seen_from, number, tag)
  }
}

// Whether `tag` would be a main tag in the arrangement `version`, without the merges that have been
// separated in `seen_from`. It is if it has been promoted since each decision that demoted it.
spec fn Arrangements.leads(self, version: Int, seen_from: Int, tag: TagId) -> Bool {
  every number: Version {
    if number <= version and @demotes(seen_from, number, tag) {
      any later: Version { number < later <= version and @promotes(later, tag) }
    }
  }
}

pub spec fn Arrangements.is_main(self, version: Int, tag: TagId) -> Bool {
  @leads(version, version, tag)
}

// Whether the arrangements in `earlier` still have the same synonyms and main tags.
pub spec fn Arrangements.keeps_main_tags_of(self, earlier: Arrangements) -> Bool {
  opaque
  every version: Version, tag: TagId, other: TagId {
    if version <= earlier.latest() {
      @is_main(version, tag) == earlier.is_main(version, tag)
        and @are_synonyms(version, version, tag, other)
          == earlier.are_synonyms(version, version, tag, other)
    }
  }
}

data Promotion { number: Version, tag: TagId }

// The last promotion of each synonym of `tags`, up to the arrangement `version`, oldest first.
fn Arrangements.last_promotions(self, version: Version, tags: [TagId]) -> List<Promotion> {
  claim every promotion in result { @is_made(version, promotion) }
  claim every i in 0..result.size {
    every j in i..result.size { result[i].number <= result[j].number }
  }

  claim every tag: TagId, number: Version {
    if @is_near(version, tags, tag) and number <= version and @promotes(number, tag) {
      any promotion in result { promotion.tag == tag and promotion.number >= number }
    }
  }

  if not @has_promotions() { return [] }
  synonyms = @synonyms(version, version, tags)
  var found = List<Promotion>()
  for done, tag in synonyms {
    invariant every promotion in found { @is_made(version, promotion) }
    invariant every other: TagId, number: Version {
      if synonyms[..done].has(other) and number <= version and @promotes(number, other) {
        any promotion in found { promotion.tag == other and promotion.number >= number }
      }
    }

    found.push(Promotion { number: @last_promotion_of(version, tag) else continue, tag })
  }

  found.sorted_by(promotion => promotion.number)
}

fn Arrangements.has_promotions(self) -> Bool {
  claim every number: Version, tag: TagId {
    if @promotes(number, tag) { result }
  }

  not @decisions.all_by(it => it.promoted).limit(1).keys().is_empty()
}

fn Arrangements.last_promotion_of(self, version: Version, tag: TagId) -> Version? {
  claim if result is some(last) { last <= version and @promotes(last, tag) }
  claim every number: Version {
    if number <= version and @promotes(number, tag) { result is some(last) and number <= last }
  }

  @decisions
    .all_with_key(it => it.promoted, tag)
    .through(version)
    .reversed()
    .limit(1)
    .keys()
    .first()
}

// For each synonym of `tags`, the last promotion among the synonyms that it had at the time.
fn Arrangements.promotions_among(self, version: Version, tags: [TagId]) -> Map<TagId, Promotion> {
  claim every tag: TagId {
    if @is_near(version, tags, tag) { @is_last_among(version, tag, result.get(tag)) }
  }

  promotions = @last_promotions(version, tags)
  var found = Map<TagId, Promotion>()
  for next, promotion in reverse promotions {
    invariant every tag: TagId {
      if found.get(tag) is some(last) {
        @is_made(version, last)
          and @covers(version, last, tag)
          and any i in next..promotions.size { promotions[i] == last }
      }
    }

    invariant every i in next..promotions.size { @is_outdone(version, promotions[i], found) }

    // A later promotion that reached this tag reached all that this one did, so none is walked
    // twice.
    if found.get(promotion.tag) is some(later) {
      proof @later_promotion_covers_more(version, promotion, later)
      continue
    }

    // The newest go first, so a tag that has a promotion already keeps the later one.
    prove every tag: TagId {
      if found.get(tag) is some(later) { promotion.number <= later.number }
    }

    @spread(version, promotion, edit found)
  }

  prove every tag: TagId, number: Version {
    if @is_near(version, tags, tag)
        and number <= version
        and @promotes_among(version, number, tag) {
      found.get(tag) is some(last) and number <= last.number
    }
  } by {
    @no_promotion_is_missed(version, tags, promotions, found, number, tag)
  }

  found
}

// Gives the promotion to each of its tag's synonyms at the time, unless `found` has one for it.
fn Arrangements.spread(
  self,
  version: Version,
  promotion: Promotion,
  edit found: Map<TagId, Promotion>,
) {
  spec earlier = old found
  require promotion.number <= version
  claim every tag: TagId {
    found.get(tag)
      == if not earlier.has(tag) and @covers(version, promotion, tag) {
        some(promotion)
      } else {
        earlier.get(tag)
      }
  }

  synonyms = @synonyms(promotion.number, version, [promotion.tag])
  for done, synonym in synonyms {
    invariant every tag: TagId {
      found.get(tag)
        == if not earlier.has(tag) and synonyms[..done].has(tag) {
          some(promotion)
        } else {
          earlier.get(tag)
        }
    }

    _ = found.get_or_insert(synonym, promotion)
  }
}

// The tag that `tag` has given way to, or none if it's a main tag. `last` is the last promotion
// among its synonyms.
fn Arrangements.successor(self, version: Version, tag: TagId, last: Promotion?) -> TagId? {
  claim if @is_last_among(version, tag, last) { (result is none) == @is_main(version, tag) }

  claim if @is_last_among(version, tag, last) and result is some(next) {
    @are_synonyms(version, version, tag, next)
  }

  proof @synonyms_are_mutual(version, version)
  proof @merges_make_synonyms(version, version)
  prove every number: Version {
    if @is_last_among(version, tag, last) and number <= version and @promotes(number, tag) {
      last is some(promotion) and number <= promotion.number
    }
  } by {
    @reaches_itself(across(number, version), tag)
    prove @promotes_among(version, number, tag)
  }

  if last is some(promotion) and promotion.tag != tag {
    proof if promotion.number <= version {
      @synonyms_stay(promotion.number, version, version, version)
    }

    prove if @is_last_among(version, tag, last) { @demotes(version, promotion.number, tag) }
    prove if @is_last_among(version, tag, last) { not @is_main(version, tag) }
    return promotion.tag
  }

  for (number, link) in @decisions.all_with_key(it => it.tag, tag).to_list() {
    if last is some(promotion) and number < promotion.number { continue }
    if link.action is :merge and link.stands(number, version) {
      prove @demotes(version, number, tag)
      prove if @is_last_among(version, tag, last) { not @is_main(version, tag) }
      return link.target
    }
  }

  none
}

// Those of `tags` that are main tags. Ask about many in one call, since it may walk their synonyms.
pub fn Arrangements.main_tags_among(self, version: Version, tags: [TagId]) -> List<TagId> {
  claim every tag: TagId {
    result.has(tag) == (tags.has(tag) and @is_main(version, tag))
  }

  claim if tags.all_distinct(tag => tag) { result.all_distinct(tag => tag) }

  promotions = @promotions_among(version, tags)
  proof @synonyms_are_mutual(version, version)
  tags.filter(tag => @successor(version, tag, promotions.get(tag)) is none)
}

fn Arrangements.is_main_today(self, tag: TagId) -> Bool {
  claim result == @is_main(@latest(), tag)

  @main_tags_among(@latest(), [tag]).has(tag)
}

// The main tag among a tag's synonyms.
pub fn Arrangements.main_tag(self, version: Version, tag: TagId) -> TagId {
  // There's exactly one, in today's arrangement and in each earlier one.
  claim @is_main(version, result) and @are_synonyms(version, version, tag, result)
  claim every other: TagId {
    if @is_valid() and @is_main(version, other) and @are_synonyms(version, version, tag, other) {
      other == result
    }
  }

  proof @synonyms_are_mutual(version, version)
  promotions = @promotions_among(version, [tag])
  var main = tag
  while @successor(version, main, promotions.get(main)) is some(next) {
    invariant @are_synonyms(version, version, tag, main)

    proof @reach_is_transitive(across(version, version), tag, main, next)
    main = next
  }

  proof if @is_valid() { @has_one_main_tag(version, tag) }
  main
}

fn arranged(proposals: [Proposal<TagId>]) -> Arrangements {
  var arrangements = Arrangements.new()
  for proposal in proposals { _ = arrangements.decide(proposal, "vera", Moment.epoch()) }
  arrangements
}

test "synonyms are joined by the merges that were made by then, and haven't been separated" {
  arrangements = arranged([
    :link(:merge, 1, 2),
    :link(:nest, 2, 9),
    :link(:merge, 3, 1),
    :link(:merge, 2, 4),
    :link(:separate, 1, 2),
  ])
  expect arrangements.synonyms(4, 4, [2]).sorted() == [1, 2, 3, 4]
  expect arrangements.synonyms(3, 4, [2]).sorted() == [1, 2, 3]
  expect arrangements.synonyms(3, 5, [2]) == [2]
  expect arrangements.synonyms(5, 5, [3, 9]).sorted() == [1, 3, 9]
}

// The main tag of each of the tags from 1 to 4.
fn Arrangements.first_main_tags(self, version: Version) -> List<TagId> {
  [1, 2, 3, 4].map(tag => @main_tag(version, tag))
}

test "a promoted tag leads its synonyms, until it's merged or another is promoted" {
  var arrangements = arranged([:link(:merge, 1, 2), :link(:merge, 2, 3)])
  expect arrangements.decide(:promotion(3), "vera", Moment.epoch()) fails :already_main
  expect arrangements.decide(:promotion(1), "vera", Moment.epoch()) == 3
  expect arrangements.decide(:link(:merge, 3, 4), "vera", Moment.epoch()) fails :already_merged
  _ = arrangements.decide(:link(:merge, 1, 4), "vera", Moment.epoch())
  _ = arrangements.decide(:promotion(3), "vera", Moment.epoch())
  expect [2, 3, 4, 5].map(version => arrangements.first_main_tags(version))
    == [[3, 3, 3, 4], [1, 1, 1, 4], [4, 4, 4, 4], [3, 3, 3, 3]]
  expect arrangements.main_tags_among(3, [1, 2, 3, 4]) == [1, 4]
  expect arrangements.history(none, 2, 3).map(row => row.1.target) == [3, 4, 4]
}

test "a separation leaves the main tags that there would have been without the merge" {
  arrangements = arranged([
    :link(:merge, 1, 2),
    :promotion(1),
    :link(:merge, 3, 4),
    :link(:merge, 4, 2),
    :promotion(3),
    :link(:separate, 4, 2),
    :link(:separate, 3, 4),
    :link(:merge, 3, 4),
  ])

  expect [5, 6, 7, 8].map(version => arrangements.first_main_tags(version))
    == [[3, 3, 3, 3], [1, 1, 3, 3], [1, 1, 3, 4], [1, 1, 4, 4]]
}
