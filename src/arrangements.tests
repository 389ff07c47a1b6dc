import random
import ./model { Link, Model, tag_count }

// The histories that are sent over HTTP have few merges, so this one has nothing else but
// separations and promotions.
test "every arrangement's main tags agree with the model" (seed: u64) {
  var rng = random.new(seed), real = Arrangements.new(), plain = Model {}
  now = Moment.epoch()
  for _ in 0..60 {
    (tag, target) = (rng.below(tag_count), rng.below(tag_count))
    if rng.below(6) == 0 and rng.choice(plain.links(plain.latest())) is some(link) {
      _ = real.decide(:link(:separate, link.tag, link.target), "vera", now)
      plain.toggle(link, 0)
    } else if rng.below(3) > 0 {
      merge = Link { is_merge: true, tag, target }
      if plain.may_add(merge) { plain.toggle(merge, 0) }
      _ = real.decide(:link(:merge, tag, target), "vera", now) catch _ {}
    } else {
      if not plain.is_main(plain.latest(), tag) { plain.promote(tag, 0) }
      _ = real.decide(:promotion(tag), "vera", now) catch _ {}
    }

    expect real.latest() == plain.latest()
  }

  tags = List.filled_by(tag_count, tag => tag)
  for version in 0..=plain.latest() {
    mains = plain.main_tags(version)
    expect tags.map(tag => real.main_tag(version, tag)) == mains
    some_tags = tags.filter(_ => rng.below(2) == 0)
    expect real.main_tags_among(version, some_tags) == some_tags.filter(tag => mains[tag] == tag)
  }
}
