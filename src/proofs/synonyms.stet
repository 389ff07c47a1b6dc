// Why the main tags that are found are the right ones, though only some promotions are looked at.
part of arrangements

spec fn across(version: Int, seen_from: Int) -> Way {
  Way { version, seen_from, direction: :across }
}

proof fn Arrangements.synonyms_are_mutual(self, version: Int, seen_from: Int) {
  spec way = across(version, seen_from)
  claim every tag: TagId { @are_synonyms(version, seen_from, tag, tag) } by {
    @reaches_itself(way, tag)
  }

  claim every tag: TagId, other: TagId {
    if @are_synonyms(version, seen_from, tag, other) {
      @are_synonyms(version, seen_from, other, tag)
    }
  }

  prove every tag: TagId, other: TagId, path: Path {
    if @is_path(way, path, tag, other) { @reaches(way, other, tag) }
  } by {
    @path_reverses(way, way, path, tag, other)
  }
}

proof fn Arrangements.merges_make_synonyms(self, version: Int, seen_from: Int) {
  spec way = across(version, seen_from)
  claim every link: Version, tag: TagId, other: TagId {
    if @crosses(way, link, tag, other) { @are_synonyms(version, seen_from, tag, other) }
  } by {
    @reaches_itself(way, tag)
    @one_more_step(way, tag, tag, link, other)
  }
}

// With more merges made, or fewer separated, synonyms are still synonyms.
proof fn Arrangements.synonyms_stay(self, version: Int, seen_from: Int, later: Int, sooner: Int) {
  require version <= later <= seen_from, sooner <= seen_from
  claim every tag: TagId, other: TagId {
    if @are_synonyms(version, seen_from, tag, other) { @are_synonyms(later, sooner, tag, other) }
  }

  @reach_stays(across(version, seen_from), self, across(later, sooner))
}

spec fn Arrangements.is_near(self, version: Int, tags: [TagId], tag: TagId) -> Bool {
  any start in tags { @are_synonyms(version, version, start, tag) }
}

spec fn Arrangements.is_made(self, version: Int, promotion: Promotion) -> Bool {
  promotion.number <= version and @promotes(promotion.number, promotion.tag)
}

spec fn Arrangements.covers(self, version: Int, promotion: Promotion, tag: TagId) -> Bool {
  @are_synonyms(promotion.number, version, promotion.tag, tag)
}

spec fn Arrangements.is_last_among(self, version: Int, tag: TagId, last: Promotion?) -> Bool {
  (if last is some(promotion) {
    @is_made(version, promotion) and @covers(version, promotion, tag)
  })
    and every number: Version {
      if number <= version and @promotes_among(version, number, tag) {
        last is some(promotion) and number <= promotion.number
      }
    }
}

// Whether `found` has this promotion or a later one for every tag that it covers.
spec fn Arrangements.is_outdone(
  self,
  version: Int,
  promotion: Promotion,
  found: Map<TagId, Promotion>,
) -> Bool {
  every tag: TagId {
    if @covers(version, promotion, tag) {
      found.get(tag) is some(last) and promotion.number <= last.number
    }
  }
}

proof fn Arrangements.later_promotion_covers_more(
  self,
  version: Version,
  promotion: Promotion,
  later: Promotion,
) {
  require promotion.number <= later.number <= version, @covers(version, later, promotion.tag)
  claim every tag: TagId {
    if @covers(version, promotion, tag) { @covers(version, later, tag) }
  } by {
    @synonyms_stay(promotion.number, version, later.number, version)
    @reach_is_transitive(across(later.number, version), later.tag, promotion.tag, tag)
  }
}

// A promotion of one of a tag's synonyms is outdone by that synonym's last.
proof fn Arrangements.no_promotion_is_missed(
  self,
  version: Version,
  tags: [TagId],
  promotions: [Promotion],
  found: Map<TagId, Promotion>,
  number: Version,
  tag: TagId,
) {
  require @is_near(version, tags, tag), number <= version, @promotes_among(version, number, tag)
  require every promotion in promotions {
    promotion.number <= version and @is_outdone(version, promotion, found)
  }

  require every other: TagId {
    if @is_near(version, tags, other) and @promotes(number, other) {
      any promotion in promotions { promotion.tag == other and promotion.number >= number }
    }
  }

  claim found.get(tag) is some(last) and number <= last.number

  Decision { tag: promoted, .. } = @decisions.row(number) else return
  @synonyms_stay(number, version, version, version)
  @synonyms_are_mutual(version, version)
  prove every start in tags {
    if @are_synonyms(version, version, start, tag) {
      @are_synonyms(version, version, start, promoted)
    }
  } by {
    @reach_is_transitive(across(version, version), start, tag, promoted)
  }

  prove every promotion in promotions {
    if promotion.tag == promoted and promotion.number >= number { @covers(version, promotion, tag) }
  } by {
    @synonyms_stay(number, version, promotion.number, version)
  }
}
