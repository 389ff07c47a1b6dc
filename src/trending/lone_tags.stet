// The short cut for a lone tag, which is one that no decision has named.
//
// Most tags are like that, since authors invent them. Each is a main tag with nothing above or
// below it, so it needs no walk, and no memory but its two counts. Without this, the list would run
// out of memory well before the sizes that README.md gives.
part of trending

// What one pass over all of the stints' tags finds. It settles the lone ones, and leaves the named
// ones to be counted by named_tags.stet.
data FirstPass { rising_lone: List<(TagId, Momentum)>, named: List<TagId> }

fn Activity.first_pass(self, arrangements: Arrangements, start: Moment) -> FirstPass {
  claim @has_named_tags(result.named, arrangements)
  claim @are_rising_lone(result.rising_lone, arrangements, start)

  momenta = @lone_momenta(start)
  var named = List<TagId>(), rising_lone = List<(TagId, Momentum)>()
  rising_lone.reserve(momenta.size)
  for tag, momentum in momenta {
    if arrangements.has_decision_on(tag) {
      named.push(tag)
    } else if momentum.rise() > 0 {
      rising_lone.push((tag, momentum))
    }
  }

  FirstPass { rising_lone, named }
}

// The momentum of each tag that a stint has, as if they were all lone tags.
fn Activity.lone_momenta(self, start: Moment) -> Map<TagId, Momentum> {
  claim every tag: TagId { are_lone_counts(result.get(tag), @stints, tag, start) }

  var momenta = Map<TagId, Momentum>()
  for stint in @stints { stint.add_lone_momenta(edit momenta, start) }
  momenta
}

fn Stint.add_lone_momenta(self, edit momenta: Map<TagId, Momentum>, start: Moment) {
  spec earlier = old momenta
  claim every tag: TagId {
    @adds_lone_counts(earlier.get(tag), momenta.get(tag), tag, start)
  }

  var tags = Set.of(@tags_now)
  if @earlier_tags is some(then) { tags.extend(then) }
  for tag in tags {
    invariant every other: TagId {
      if _rest.has(other) {
        momenta.get(other) == earlier.get(other)
      } else {
        @adds_lone_counts(earlier.get(other), momenta.get(other), other, start)
      }
    }

    momenta.get_or_insert(tag, Momentum {}).add(@lone_momentum(tag, start))
  }
}

// What the stint adds for one of its tags, then or now, if that's a lone tag.
fn Stint.lone_momentum(self, tag: TagId, start: Moment) -> Momentum {
  proved require @has(tag)
  claim result.recent == @lone_count(tag, start, :recent)
  claim result.previous == @lone_count(tag, start, :previous)

  is_kept = @earlier_tags is none or (@tags_then().has(tag) and @tags_now.has(tag))
  Momentum {
    recent: if is_kept and not @is_removed { @events.count(event => event.at >= start) } else { 0 },
    previous: @events.count(event => event.at < start),
  }
}
