// The routes by which volunteers arrange the tags.
import error
import json { Json }
import server/http { Request, Response }
import server/verbs { Verbs }
import ./arrangements { Action, LinkAction, Proposal, Refusal, Version }
import ./callers { Volunteer }
import ./counts { Counts }
import ./preview
import ./queries { blank_tag, blank_tag_in_query, unknown_tag }
import ./query_fields
import ./state { database }
import ./tags { TagId, TagName, Tags }

pub fn add_routes(edit router: http.Router<Text>) {
  router.write("POST /decisions", decide)
  router.with(
    http.Options { slow: :finish },
    group => group.read("GET /merge-preview", preview_merge),
  )
}

// A promotion has no `target`, and every other action has one.
data NewDecision is Json { action: Action, tag: TagName, target: TagName? }
data Decided is Json { arrangement: Version, decisions_ahead: Int? }

fn NewDecision.proposal(self) -> Proposal<TagName> {
  claim succeeds == ((@action is :promote) == (@target is none))

  match @action {
    :merge => @link(:merge)
    :separate => @link(:separate)
    :nest => @link(:nest)
    :unnest => @link(:unnest)
    :promote if @target is none => :promotion(@tag)
    :promote =>
      fail error.with_field(error.bad_request("must be left out of a promotion"), "target")
  }
}

fn NewDecision.link(self, change: LinkAction) -> Proposal<TagName> {
  :link(change, @tag, error.check_field("target", @target, "is needed"))
}

// A link may name new tags, which this adds. A promotion's tag has to exist already.
fn with_tag_ids(proposal: Proposal<TagName>, edit tags: Tags) -> Proposal<TagId> {
  match proposal {
    :link(change, tag_name, target_name) => {
      tag = tags.find_or_add(tag_name) catch _ { fail blank_tag("tag") }
      target = tags.find_or_add(target_name) catch _ { fail blank_tag("target") }
      :link(change, tag, target)
    }
    :promotion(name) => {
      found = tags.find_or_refuse(name) catch _ { fail blank_tag("tag") }
      :promotion(found else fail unknown_tag())
    }
  }
}

fn decide(volunteer: Volunteer, request: Request, posted: NewDecision) -> Response {
  // A fault in the body comes before one in the query, as on every route.
  named = posted.proposal()
  query_fields.refuse_all(request)
  database.write(request, volunteer.caller, (state, tx) => {
    proposal = with_tag_ids(named, edit state.tags)
    arrangement = state.arrangements.decide(proposal, tx.user_id, tx.now) catch refusal {
      fail explain(refusal)
    }

    // This goes by the reports' clock, since `tx.now` stands still through a small step back.
    decisions_ahead = state.arrangements.decisions_ahead(Clock.now())
    http.json_of(201, Decided { arrangement, decisions_ahead })
  })
}

data ProposedMerge is http.Query { tag: TagName, target: TagName }
data PreviewReport is Json { arrangement: Version, main_tag: Text, changes: List<ListedChange> }
data ListedChange { tag: Text, before: Counts, after: Counts }

fn preview_merge(_: Volunteer, request: Request, proposed: ProposedMerge) -> PreviewReport {
  query_fields.refuse_others(request, proposed)
  database.read(request, state => {
    var tags = copy state.tags

    // allow(lost-edit): a merge may name a new tag, which a preview mustn't save.
    tag = tags.find_or_add(proposed.tag) catch _ { fail blank_tag_in_query("tag") }
    target = tags.find_or_add(proposed.target) catch _ { fail blank_tag_in_query("target") }
    found = preview.merge(state.library, state.arrangements, tag, target) catch refusal {
      fail explain(refusal)
    }

    in_order = found.changes.sorted_by(change => tags.sort_key(change.tag))
    changes = in_order.map(change => ListedChange {
      tag: tags.name(change.tag),
      before: change.before,
      after: change.after,
    })

    PreviewReport {
      arrangement: state.arrangements.latest(),
      main_tag: tags.name(found.main_tag),
      changes,
    }
  })
}

fn explain(refusal: Refusal) -> error.Error {
  match refusal {
    :own_ancestor => error.conflict("A tag would be its own ancestor.", code: "{refusal}")
    :already_synonyms => error.conflict("Those tags are already synonyms.", code: "{refusal}")
    :already_merged => error.conflict("That tag is merged into another.", code: "{refusal}")
    :already_nested => error.conflict("That tag is already nested there.", code: "{refusal}")
    :already_main => error.conflict("That tag is already a main tag.", code: "{refusal}")
    :not_merged => error.conflict("That tag isn't merged into that target.", code: "{refusal}")
    :not_nested => error.conflict("That tag isn't nested under that target.", code: "{refusal}")
  }
}
