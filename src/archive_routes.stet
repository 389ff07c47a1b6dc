// The routes by which the archive posts what its authors and readers do.
import error
import json { Json }
import server/http { Request, Response }
import server/verbs { Verbs }
import ./callers { Archive }
import ./queries { blank_tag }
import ./query_fields
import ./state { database }
import ./stories { ArchiveId, Refusal }
import ./tags { TagId, TagName, Tags }

pub fn add_routes(edit router: http.Router<Text>) {
  router.write("POST /publications", publish)
  router.write("POST /retaggings", retag)
  router.write("POST /thanks", thank)
  router.write("POST /removals", remove)
  router.write("POST /restorations", restore)
  router.write("POST /spam", mark)
}

type TagNames = List<TagName> where it.size <= 200, "can have at most 200 tags"

// A publication, or a retagging, which replaces all of the story's tags.
data Tagging is Json { story: ArchiveId, tags: TagNames, at: Moment? }

// Returns each tag once, however often it's named.
fn Tagging.tag_ids(self, edit known: Tags) -> List<TagId> {
  var ids = List<TagId>()
  for position, name in @tags {
    ids.push_unique(known.find_or_add(name) catch _ { fail blank_tag("tags[{position}]") })
  }

  ids
}

fn publish(archive: Archive, request: Request, posted: Tagging) -> Response {
  query_fields.refuse_all(request)
  database.write(request, archive.caller, (state, tx) => {
    tags = posted.tag_ids(edit state.tags)
    arrangement = state.arrangements.as_of(posted.at)
    state.library.publish(posted.story, tags, posted.at, tx.now, arrangement) catch refusal {
      fail explain(refusal)
    }

    http.empty(204)
  })
}

fn retag(archive: Archive, request: Request, posted: Tagging) -> Response {
  query_fields.refuse_all(request)
  database.write(request, archive.caller, (state, tx) => {
    tags = posted.tag_ids(edit state.tags)
    state.library.retag(posted.story, tags, posted.at, tx.now) catch refusal {
      fail explain(refusal)
    }

    http.empty(204)
  })
}

data Thanks is Json { story: ArchiveId, reader: ArchiveId, at: Moment? }
data Thanked is Json { counted: Bool }

fn thank(archive: Archive, request: Request, posted: Thanks) -> Response {
  query_fields.refuse_all(request)
  database.write(request, archive.caller, (state, tx) => {
    arrangement = state.arrangements.as_of(posted.at)
    counted = state.library.thank(
      posted.story, posted.reader, posted.at, tx.now, arrangement,
    ) catch refusal {
      fail explain(refusal)
    }

    http.json_of(200, Thanked { counted })
  })
}

// A removal, or a restoration.
data Removal is Json { story: ArchiveId, at: Moment? }

fn remove(archive: Archive, request: Request, posted: Removal) -> Response {
  set_removed(archive, request, posted, is_removed: true)
}

fn restore(archive: Archive, request: Request, posted: Removal) -> Response {
  set_removed(archive, request, posted, is_removed: false)
}

fn set_removed(archive: Archive, request: Request, posted: Removal, is_removed: Bool) -> Response {
  query_fields.refuse_all(request)
  database.write(request, archive.caller, (state, tx) => {
    state.library.set_removed(posted.story, is_removed, posted.at, tx.now) catch refusal {
      fail explain(refusal)
    }

    http.empty(204)
  })
}

// `spam` is true to make a mark, and false to clear it.
data Mark is Json { spam: Bool, story: ArchiveId?, reader: ArchiveId? }

fn mark(archive: Archive, request: Request, posted: Mark) -> Response {
  query_fields.refuse_all(request)
  database.write(request, archive.caller, (state, _) => {
    match (posted.story, posted.reader) {
      (some(story), none) => state.library.mark_story(story, posted.spam) catch refusal {
        fail explain(refusal)
      }
      (none, some(reader)) => state.library.mark_reader(reader, posted.spam)
      else => fail error.bad_request("Name either a story or a reader.", code: "bad_mark")
    }

    http.empty(204)
  })
}

fn explain(refusal: Refusal) -> error.Error {
  match refusal {
    :already_published => error.conflict("That story is already published.", code: "{refusal}")
    :unknown_story => error.new(404, "That story hasn't been published.", code: "{refusal}")
    :before_publication => error.conflict("The story was published later.", code: "{refusal}")
    :in_the_future => error.bad_request("That time hasn't come yet.", code: "{refusal}")
  }
}

test "a story has each of its tags once, however it's spelled" {
  var known = Tags.new()
  expect Tagging { story: "1", tags: ["a", "b", " A"], at: none }.tag_ids(edit known) == [1, 2]
}
