// However the tags over a merge are arranged, its preview is quick, and shows what it then does.
// Each shape has its own tags, on the same stories.
import tasks
import web
import ./service { Change, counts, decide, preview, publish, thank }

const stories = 20_000
const fandoms = 600

// Which stories have the tag that's under the fandoms, and which have the other tag of the merge.
type Sizes = big_and_small | small_and_big | both_big

// The fandoms are side by side, or each is under the next, or another big tag is under them all.
type Layout = flat | chained | overlapping

data Shape { sizes: Sizes, layout: Layout }

fn Shape.tag(self, name: Str) -> Text { "{@sizes} {@layout} {name}" }

fn Shape.fandom(self, number: Int) -> Text { @tag("fandom {number}") }

fn Shape.tags_of(self, story: Int) -> List<Text> {
  var tags = List<Text>()
  if story % (if @sizes is :small_and_big { 5000 } else { 2 }) == 0 { tags.push(@tag("nested")) }
  if story % (if @sizes is :big_and_small { 4999 } else { 3 }) == 0 { tags.push(@tag("other")) }
  if @layout is :overlapping and story % 5 < 3 { tags.push(@tag("overlap")) }
  if story % 7 == 0 { tags.push(@fandom(story % fandoms)) }
  tags
}

fn Shape.arrange(self, volunteer: web.Client) {
  for number in 0..fandoms {
    is_chained = @layout is :chained and number > 0
    narrow = if is_chained { @fandom(number - 1) } else { @tag("nested") }
    decide(volunteer, "nest", narrow, @fandom(number))
    if @layout is :overlapping { decide(volunteer, "nest", @tag("overlap"), @fandom(number)) }
  }
}

// Returns how long the slower of the merge's two directions took to preview.
fn Shape.check(self, volunteer: web.Client) -> Duration {
  (nested, other) = (@tag("nested"), @tag("other"))
  var slowest = 0s, changes = List<Change>()
  for (tag, target) in [(nested, other), (other, nested)] {
    asked = Clock.monotonic()
    changes = preview(volunteer, tag, target).changes
    slowest = max(slowest, Clock.monotonic() - asked)
  }

  sample = [nested, other, @fandom(0), @fandom(fandoms / 2), @fandom(fandoms - 1)]
  before = sample.map(tag => counts(volunteer, tag))
  decide(volunteer, "merge", other, nested)
  for i, tag in sample {
    after = counts(volunteer, tag)
    if not changes.has(Change { tag, before: before[i], after }) { panic("the preview is wrong") }
  }

  if changes.size != fandoms + 2 { panic("the preview doesn't list every tag") }
  slowest
}

fn main() -> u8 {
  server = service.start()
  (archive, volunteer) = (service.archive(), service.volunteer())
  shapes = Sizes.all.flat_map(sizes => Layout.all.map(layout => Shape { sizes, layout }))
  _ = tasks.map_index(stories, max_tasks: 64, story => {
    publish(archive, "{story}", shapes.flat_map(shape => shape.tags_of(story)))
    if story % 11 < 5 { thank(archive, "{story}", "ann") }
  })

  _ = tasks.map_index(shapes.size, i => shapes[i].arrange(volunteer))
  var slow = List<Text>()
  for shape in shapes {
    // That's a quarter of what it would take to count each fandom before and after, so this limit
    // suits a slow machine too.
    started = Clock.monotonic()
    big = shape.tag(if shape.sizes is :small_and_big { "other" } else { "nested" })
    for _ in 0..fandoms / 10 { _ = counts(volunteer, big) }
    limit = (Clock.monotonic() - started) * 5 + 1s
    taken = shape.check(volunteer)
    if taken > limit {
      slow.push("{shape}: the preview took {taken}, and may take {limit}")
    }
  }

  service.stop(server)
  for line in slow { Console.print(line) }
  if slow.is_empty() { 0 } else { 1 }
}
