// The random tags, links and dates that the generated histories are made of.
import random { Rng }
import time
import server/scenarios { day }
import /src/model { Link, one_day, one_minute, tag_count }

pub const quarter_day = one_day / 4

// The model counts milliseconds from the start of the first day.
pub fn moment_of(ms: Int) -> Moment {
  time.Date { year: 2027, month: 3, day: 1 }.start_of_day() + 1ms * ms
}

pub fn time_now() -> Int { (Clock.now() - moment_of(0)).ms() }

// The start of an earlier quarter of a day, so that some events fall at midnight or at the same
// moment as another. If the next quarter is less than a minute away, it may be that one.
pub fn random_date(edit rng: Rng) -> Int {
  next = (time_now() / quarter_day + 1) * quarter_day
  if next - time_now() < one_minute and rng.below(2) == 0 { return next }
  next - (1 + rng.below(6)) * quarter_day
}

pub fn random_tags(edit rng: Rng) -> List<Int> {
  List.filled_by(rng.below(3), _ => rng.below(tag_count))
}

pub fn random_link(edit rng: Rng) -> Link {
  Link { is_merge: rng.below(3) == 0, tag: rng.below(tag_count), target: rng.below(tag_count) }
}

// With so few tags, a story often has several paths to one.
pub const few_tags: List<Text> = ["a", "b", "c", "d"]

pub fn one_of_few(edit rng: Rng) -> Text { few_tags[rng.below(few_tags.size)] }
