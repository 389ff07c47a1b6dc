// How tags are spelled and ordered, and which names are refused.
import random { Rng }
import server/scenarios { Reply, anonymous }
import ../main { with_older_data, with_server }
import ./helpers/reports { changed_tags, counts, preview, stories_under, trending, trending_tags }
import ./helpers/requests {
  decide, decision, promote, promotion, publication, publish, refusal, retag, retagging,
}

with scenarios

// The tags in their order, each with some of its spellings. "_" is between the capitals and the
// small letters, "ß" counts as "ss", and an accent counts as part of its letter.
const spellings: List<List<Text>> = [
  ["_x", "_X"],
  ["a", "A", " a"],
  ["a b", "A B", "a B"],
  ["ab", "AB", "Ab"],
  ["f", "F"],
  ["ssa", "ßa", "SSA", "ẞA"],
  ["st", "ST"],
  ["z", "Z"],
  ["à", "À"],
  ["é", "É", "e\u{301}", "E\u{301}"],
  ["οδος", "ΟΔΟΣ", "οδοσ"],
  ["οδοσα", "ΟΔΟΣΑ"],
  ["ｚ", "Ｚ"],
  ["🚀"],
]

// Some of Unicode's spaces, Cc and Cf, and some characters that are in none of those, though most
// of them show nothing either.
const unseen_chars = " \t\u{a0}\u{2003}\u{2028}\u{3000}\u{0}\u{1f}\u{7f}\u{9f}"
  + "\u{ad}\u{600}\u{180e}\u{200b}\u{200d}\u{202e}\u{2060}\u{feff}\u{e0041}"

const other_chars = "a.\u{301}\u{34f}\u{2065}\u{2800}\u{3164}\u{e000}\u{fe0f}\u{ffff}"

fn random_chars(edit rng: Rng, chars: Str, count: Int) -> Text {
  all = chars.char_list()
  List.filled_by(count, _ => "{all[rng.below(all.size)]}").join("")
}

// Sends `name` in each of the places where a request can name a new tag.
fn send_everywhere(name: Str) -> List<Reply> {
  var replies: List<Reply> = [
    preview(name, "new"),
    preview("new", name),
    promotion(name).send(),
    publication("2", ["new", name]).send(),
  ]

  for story in ["1", "unknown"] { replies.push(retagging(story, [name, "new"]).send()) }
  for action in ["separate", "unnest", "merge", "nest"] {
    replies.append([decision(action, name, "new").send(), decision(action, "new", name).send()])
  }

  replies
}

// Spellings, and the order of lists

test "a story counts once under each of its tags, however they're spelled" {
  with_server(() => {
    publish("s1", ["Kirk/Spock", "kirk/spock ", "Fluff & Angst"])
    publish("s2", ["KIRK/SPOCK"])
    expect stories_under("kirk/spock") == 2 and stories_under("Fluff & Angst") == 1
    expect counts("kirk/spock").text_at("tag") == "Kirk/Spock"
    expect refusal(counts("Kirk")) == "404 unknown_tag"
    expect anonymous().get("/counts?tag=Kirk").status() == 401
  })
}

test "ties in the trending list, and a preview's changes, are in order whatever their case" {
  with_server(() => {
    publish("1", ["Zed", "alpha", "Beta"])
    for story in ["2", "3"] { publish(story, ["omega"]) }
    expect trending() == [("omega", 2, 0), ("alpha", 1, 0), ("Beta", 1, 0), ("Zed", 1, 0)]
    expect trending_tags("limit=2") == ["omega", "alpha"]

    for target in ["Zed", "Beta"] { decide("nest", "alpha", target) }
    previewed = preview("omega", "alpha")
    expect changed_tags(previewed) == ["alpha", "Beta", "omega", "Zed"]
    for i, before in [1, 1, 2, 1] {
      expect previewed.int_at("changes.{i}.before.stories") == before
      expect previewed.int_at("changes.{i}.after.stories") == 3
    }
  })
}

test "how and when a tag was first typed never changes its place in a list" (seed: u64) {
  with_server(() => {
    var rng = random.new(seed)
    in_order = spellings.map(ways => copy ways[rng.below(ways.size)])
    var typed = copy in_order
    rng.shuffle(edit typed)
    publish("s1", typed)
    shown = in_order.map(name => copy name.trim())
    limit = 1 + rng.below(shown.size)
    expect trending_tags() == shown and trending_tags("limit={limit}") == shown[..limit]

    publish("s2", ["other"])
    for name in typed { decide("nest", "narrow", name) }
    expect changed_tags(preview("narrow", "other")).filter(name => name != "narrow") == shown
  })
}

// Tags with nothing to see

test "a tag with nothing to see is refused, but such characters may be part of a tag" {
  with_server(() => {
    expect refusal(publication("1", ["Fluff", "\u{200b}"]).send()) == "400 bad_request"
    expect counts("Fluff").status() == 404

    tags: List<Text> = ["Fluff", "Fluff\u{200b}", "\u{1f469}\u{200d}\u{1f680}"]
    publish("1", tags)
    expect trending_tags() == tags
    expect refusal(retagging("1", ["\u{0} \u{2060}"]).send()) == "400 bad_request"
    expect refusal(decision("nest", "Fluff", "\u{200b}").send()) == "400 bad_request"
    expect refusal(preview("\u{200b}", "Fluff")) == "400 bad_request"
    expect refusal(counts("\u{200b}")) == "404 unknown_tag"
  })
}

test "a new tag is refused as a space is, just when it has nothing to see" (seed: u64) {
  with_server(() => {
    var rng = random.new(seed)
    publish("1", ["a"])
    saved = scenarios.stored_rows()
    unseen = random_chars(edit rng, unseen_chars, 1 + rng.below(4))
    (replies, for_a_space) = (send_everywhere(unseen), send_everywhere(" "))
    for i, reply in replies {
      expect reply.status() == 400 and reply.body == for_a_space[i].body
    }

    expect scenarios.stored_rows() == saved

    before = random_chars(edit rng, unseen_chars, rng.below(3))
    seen = before + random_chars(edit rng, other_chars, 1) + unseen
    expect send_everywhere(seen).all(reply => reply.status() != 400 and reply.status() < 500)
    expect counts(seen).status() == 200
  })
}

test "a tag with nothing to see that's already saved keeps working everywhere" {
  with_older_data(() => {
    unseen = "\u{200b}"
    publish("3", ["Fluff"])
    expect stories_under(unseen) == 1
    expect changed_tags(preview(unseen, "Fluff")) == ["Fluff", unseen]
    decide("merge", unseen, "Fluff")
    expect stories_under("Fluff") == 2
    _ = promote(unseen)
    decide("separate", unseen, "Fluff")
    expect stories_under("Fluff") == 1

    publish("4", [" {unseen} "])
    retag("3", [unseen])
    decide("nest", "Angst", unseen)
    expect stories_under(unseen) == 4 and trending_tags() == [unseen]
  })
}
