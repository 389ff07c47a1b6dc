// What each of the archive's posts saves, and why it may be refused. dating.stet gives it its time.
part of stories

pub type Refusal = already_published | unknown_story | in_the_future | before_publication

pub fn Library.publish(
  edit self,
  id: ArchiveId,
  tags: [TagId],
  at: Moment?,
  now: Moment,
  arrangement: Version,
) {
  claim if succeeds {
    @stories.row(@stories.size()) is some(story)
      and story.id == id
      and story.first_tags == tags
      and story.published == (Event { at: at else now, arrangement })
  }

  if @stories.find(it => it.id, id) is not none { fail Refusal.already_published }
  published = Event { at: time_of_publication(at, now), arrangement }
  story = Story { id, published, first_tags: tags, tags, tagged: published.at }
  @stories.insert(@stories.size() + 1, story)
}

// Retaggings may arrive in any order. The latest by its time decides the story's tags, and of two
// with the same time, the one that arrives last.
pub fn Library.retag(edit self, id: ArchiveId, tags: [TagId], at: Moment?, now: Moment) {
  spec earlier = old self
  claim if fails { identical(self, earlier) }
  claim if succeeds {
    any number: StoryNumber, then: Moment {
      @stories.row(number)?.id == id
        and (at else then) == then
        and @retaggings.row((number, then)) == tags
        and @retaggings.differs_only_at(earlier.retaggings, (number, then))
        // An undated retagging leaves each earlier thanks with the tags that had it.
        and if at is none { earlier.judges_no_thanks_after(number, then) }
    }
  }

  // It changes no thanks's tags, unless it's dated before that was posted, or replaces another.
  claim every number: StoryNumber, reader: Text, posted: Moment {
    if @thanks.row((number, reader)) is some(event)
        and earlier.is_settled(number, event.judged_at(), posted) {
      @is_settled(number, event.judged_at(), posted)
        and if earlier.comes_after(number, at, posted) {
          @tags_before(number, event.judged_at()) == earlier.tags_before(number, event.judged_at())
        }
    }
  }

  (number, story) = @stories.find(it => it.id, id) else fail Refusal.unknown_story
  tagged = @time_of_retagging(number, story, at, now)
  @retaggings.put((number, tagged), tags)
  if tagged >= story.tagged { @stories.put(number, Story { ..story, tags, tagged }) }
  prove every other: StoryNumber, moment: Moment {
    if other != number or tagged >= moment or earlier.is_outdone(number, tagged, moment) {
      @tags_before(other, moment) == earlier.tags_before(other, moment)
    }
  } by {
    @same_last_same_tags(earlier, number, tagged, other, moment)
  }
}

// Whether a retagging has no date, or else has a new one that isn't before `posted`.
spec fn Library.comes_after(self, number: StoryNumber, at: Moment?, posted: Moment) -> Bool {
  given = at else return true
  given >= posted and @retaggings.row((number, given)) is none
}

// Returns false if that reader has already thanked that story, which then changes nothing.
pub fn Library.thank(
  edit self,
  id: ArchiveId,
  reader: ArchiveId,
  at: Moment?,
  now: Moment,
  arrangement: Version,
) -> Bool {
  spec earlier = old self
  claim if fails or not result { identical(self, earlier) }
  claim if succeeds {
    any number: StoryNumber {
      @stories.row(number)?.id == id
        and result == (earlier.thanks.row((number, reader)) is none)
        and @thanks.differs_only_at(earlier.thanks, (number, reader))
        and if result {
          @thanks.row((number, reader)) is some(event)
            and @is_posted_as(number, event, at, arrangement)
            // The retaggings that were already posted go by their dates, and no later one has to.
            and @tags_before(number, event.judged_at()) == @tags_before(number, event.at)
            and @is_settled(number, event.judged_at(), now)
        }
    }
  }

  (number, story) = @stories.find(it => it.id, id) else fail Refusal.unknown_story
  thanked = story.time_of_thanks(at, now)
  if @thanks.has((number, reader)) { return false }
  judged_early_by = thanked - @time_to_judge(number, thanked, now)
  @thanks.insert((number, reader), Event { at: thanked, arrangement, judged_early_by })
  true
}

// Whether a thanks has its date, or else follows all of the story's retaggings. Nothing can follow
// the last moment that there is, 18,000 years from now.
spec fn Library.is_posted_as(
  self,
  number: StoryNumber,
  event: Event,
  at: Moment?,
  arrangement: Version,
) -> Bool {
  event.arrangement == arrangement and match at {
    some(given) => event.at == given
    none => every then: Moment {
      if @is_valid() and @retaggings.row((number, then)) is not none and then < then + 1us {
        then < event.at
      }
    }
  }
}

// Takes a story down, or puts it back. These may arrive in any order, as retaggings may.
pub fn Library.set_removed(edit self, id: ArchiveId, is_removed: Bool, at: Moment?, now: Moment) {
  spec earlier = old self
  claim if fails { identical(self, earlier) }
  claim identical(self, Library { ..earlier, removals: @removals })
  claim if succeeds {
    any number: StoryNumber, then: Moment {
      @stories.row(number)?.id == id
        and (at else then) == then
        and @removals.records(earlier.removals, number, then, is_removed)
        // An undated one always takes effect.
        and if at is none { @removals.stands(number) == is_removed }
    }
  }

  // A removal brings no story back, and a restoration takes none down.
  claim every number: StoryNumber {
    @removals.stands(number) == earlier.removals.stands(number)
      or @removals.stands(number) == is_removed
  }

  (number, story) = @stories.find(it => it.id, id) else fail Refusal.unknown_story
  @removals.record(number, @time_of_removal(number, story, at, now), is_removed)
}

pub fn Library.mark_story(edit self, id: ArchiveId, is_spam: Bool) {
  spec earlier = old self
  claim if fails { identical(self, earlier) }
  claim identical(self, Library { ..earlier, spam: @spam })
  claim if succeeds {
    any number: StoryNumber {
      @stories.row(number)?.id == id and @spam.sets_story(earlier.spam, number, is_spam)
    }
  }

  (number, _) = @stories.find(it => it.id, id) else fail Refusal.unknown_story
  @spam.set_story(number, is_spam)
}

pub fn Library.mark_reader(edit self, reader: ArchiveId, is_spam: Bool) {
  claim identical(self, Library { ..old self, spam: @spam })
  claim @spam.sets_reader(old @spam, reader, is_spam)

  @spam.set_reader(reader, is_spam)
}
