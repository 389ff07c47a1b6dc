// The routes that report on tags. A tag is named in the query, since its name may be any text.
import error
import json { Json }
import server/http { Request, SignedIn }
import server/verbs { Verbs }
import ./counts
import ./state { State, database }
import ./tags { TagId, TagName }

pub fn add_routes(edit router: http.Router<Text>) { router.read("GET /counts", show_counts) }

fn known_tag(state: State, name: Str) -> TagId {
  state.tags.find(name) else fail error.new(404, "Nobody has used that tag.", code: "unknown_tag")
}

data CountsQuery is http.Query { tag: TagName }
data CountsReport is Json { tag: Text, main_tag: Text, stories: Int, thanks: Int }

fn show_counts(_: SignedIn<Text>, request: Request, query: CountsQuery) -> CountsReport {
  database.read(request, state => {
    tag = known_tag(state, query.tag)
    version = state.arrangements.latest()
    counted = counts.count(state.library, state.arrangements, version, tag)
    CountsReport {
      tag: state.tags.name(tag),
      main_tag: state.tags.name(state.arrangements.main_tag(version, tag)),
      stories: counted.stories,
      thanks: counted.thanks,
    }
  })
}
