// The doubtful matches that staff have yet to decide. links.stet takes their answers.
import json { Json }
import server/http { Request, Staff }
import server/verbs { Verbs }
import ./candidates { Candidate }
import ./evidence { Evidence }
import ./lineage
import ./paging { Listing, Wanted }
import ./state { Entry, Item, State, Status, database }
import ./words { Name }

pub fn add_routes(edit router: http.Router<Text>) { router.read("GET /questions", list) }

data CandidateView {
  item: Text,
  reference: Text,
  title: Text,
  evidence: Evidence,
  status: Status,
  continued_by: List<Text>,
  restrictions: List<Name>,
}

data QuestionView is Json {
  item: Text,
  archive: Text,
  delivered: Entry,
  candidates: List<CandidateView>,
}

fn candidate_view(state: State, candidate: Candidate) -> CandidateView {
  item = state.item(candidate.item)
  CandidateView {
    item: candidate.item,
    reference: item.entry.reference,
    title: item.entry.title,
    evidence: candidate.evidence,
    status: item.status,
    continued_by: lineage.continued_by(state, candidate.item),
    restrictions: state.local(candidate.item).restrictions,
  }
}

// Candidates that have been replaced come last.
fn view(state: State, id: Str, item: Item) -> QuestionView {
  var shown = candidates.of_item(state, item).map(candidate => candidate_view(state, candidate))
  shown.sort_by(candidate => candidate.status is :replaced)
  QuestionView { item: id, archive: item.archive, delivered: item.entry, candidates: shown }
}

// The oldest come first, which is an order that they can be answered in.
fn list(_: Staff<Text>, request: Request, wanted: Wanted) -> Listing<QuestionView> {
  database.read(request, state => {
    rows = state.items.all_by(it => it.waiting)
    paging.listing(rows.page(wanted.from, wanted.limit, (id, item) => view(state, id, item)))
  })
}
