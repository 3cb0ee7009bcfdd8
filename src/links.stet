// Staff say which earlier items an item continues, to answer a question or to put a match right.
import error
import json { Json }
import server/http { Request, Response, Staff }
import server/saved_state { Tx }
import server/verbs { Verbs }
import ./candidates
import ./guarding { Guardians }
import ./guards { Guards }
import ./items
import ./lineage { Replacing }
import ./local { Local }
import ./pages { Pages }
import ./rematching
import ./renamings { Renamings }
import ./runs { GivenRun, Run }
import ./spans { Span }
import ./standing
import ./state { Item, Stamp, State, database }
import ./words { Name }

pub fn add_routes(edit router: http.Router<Text>) {
  // Making or undoing a match reaches each later version, so it may do as much as a delivery.
  router.with(http.Options { cpu: 60s, time_limit: 120s }, group => {
    group.write("POST /items/:id/continues", add)
    group.write("DELETE /items/:id/continues/:earlier", delete)
  })
}

type GivenRuns = List<GivenRun> where it.size <= 100, "must have at most 100 runs"

pub data Match { earlier: List<Text>, replacing: Replacing = :by_pages, runs: GivenRuns = [] }
pub Match is Json

// Returns the runs of each earlier item that has any.
fn Match.checked_runs(self, state: State, own: Pages?) -> Map<Text, List<Run>> {
  error.check(
    @runs.is_empty() or @replacing is not :wholly,
    "A match that's made wholly can't have runs.",
    code: "bad_pages",
  )

  error.check(
    @runs.all(run => @earlier.has(run.earlier)),
    "Each run's item has to be in `earlier`.",
    code: "bad_pages",
  )

  runs.by_earlier_item(state, own, @runs)
}

// What a waiting item will inherit isn't known yet, so nothing can be decided from it.
fn require_settled(state: State, id: Str) {
  if state.status(id) is :waiting {
    fail error.conflict(
      "Answer the question about the earlier item first.",
      code: "earlier_question",
    )
  }
}

// Whether the same items are there as they came, and any that has stopped waiting has its answer.
spec fn keeps_items(before: State, after: State) -> Bool {
  every id: Text {
    if before.items.row(id) is some(was) {
      after.items.row(id) is some(now)
        and now == Item { ..was, status: now.status, answered: now.answered }
        and (was.status is not :waiting or now.status is :waiting or now.answered is not none)
        and (was.answered is none or now.answered is not none)
    } else {
      after.items.row(id) is none
    }
  }
}

// How staff have matched one earlier item. The later one `has_gaps` if it has a page outside all of
// its runs. A correction takes the place of the match that's there.
data Terms { replacing: Replacing, runs: List<Run>, has_gaps: Bool, is_correction: Bool }

// Returns the descriptions that the match passes on, for the caller to add.
fn link(
  edit state: State,
  tx: Tx,
  edit names: Renamings,
  earlier: Str,
  id: Str,
  terms: Terms,
) -> List<Text> {
  claim lineage.loosens_nothing(old state, state) and keeps_items(old state, state)
  claim if succeeds { lineage.new_links_inherit(old state, state) }
  claim if succeeds { lineage.new_links_hand_down(old state, state, id) }

  item = state.item(id)
  earlier_item = state.items.get(earlier)
    else fail error.bad_request("There's no such earlier item.", code: "unknown_item")
  error.check(
    earlier_item.delivery < item.delivery,
    "An item can only continue one from an earlier delivery.",
    code: "not_earlier",
  )

  require_settled(state, earlier)
  if terms.is_correction { state.links.remove((earlier, id)) }
  if state.links.has((earlier, id)) {
    fail error.conflict("It continues that item already.", code: "already_linked")
  }

  (was, now) = (earlier_item.entry.pages, item.entry.pages)
  new = lineage.new_link(was, now, terms.replacing, Stamp(tx), terms.runs)
  var guardians = Guardians()
  extracts = guardians.passed_on(state, earlier, new, id, item, terms.has_gaps)
  var bequest = lineage.bequest(state, edit names, earlier, new, extracts)
  if terms.is_correction { bequest.places.clear() }
  state.links.insert((earlier, id), new)
  lineage.hand_down(edit state, id, bequest, terms.runs)
  lineage.update_status(edit state, earlier)
  bequest.descriptions
}

// Whether an item will have a page outside all of its runs, once it has been given these.
fn will_have_gaps(state: State, id: Str, runs_of: Map<Text, List<Run>>) -> Bool {
  kept = lineage.links_to(state, id)
    .filter(((earlier, _)) => not runs_of.has(earlier))
    .flat_map(((_, each)) => each.runs)
  given = (kept + runs_of.values().join([])).map(run => run.new_pages())
  not Span(state.item_pages(id)).without(given).is_empty()
}

// Returns the descriptions that the matches pass on, for the caller to add.
fn link_each(
  edit state: State,
  tx: Tx,
  id: Str,
  decision: Match,
  runs_of: Map<Text, List<Run>>,
  take to_correct: Set<Text>,
) -> List<Text> {
  claim lineage.loosens_nothing(old state, state) and keeps_items(old state, state)
  claim if succeeds { lineage.new_links_inherit(old state, state) }
  claim if succeeds { lineage.new_links_hand_down(old state, state, id) }

  has_gaps = will_have_gaps(state, id, runs_of)
  var names = Renamings(), inherited = Set<Text>()
  for earlier in decision.earlier {
    invariant lineage.loosens_nothing(old state, state) and keeps_items(old state, state)
    invariant lineage.new_links_inherit(old state, state)
    invariant lineage.new_links_hand_down(old state, state, id)

    spec links_so_far = state.links
    terms = Terms {
      replacing: decision.replacing,
      runs: runs_of.get(earlier) else [],
      has_gaps,
      is_correction: to_correct.swap_remove(earlier),
    }

    inherited.extend(link(edit state, tx, edit names, earlier, id, terms))
    proof lineage.gains_no_versions(links_so_far, state.links, id)
  }

  inherited.keys()
}

// An item's earlier versions don't guard it, so once it's linked, it inherits from those that
// would. `unguarded` are the restrictions of those that did.
fn restrict_unguarded(edit state: State, id: Str, unguarded: [Name], has_runs: Bool) {
  claim lineage.loosens_nothing(old state, state)

  var own = Local {}
  own.restrict(unguarded)
  own.restrict(guarding.on_gained_pages(state, state.item_pages(id), lineage.links_to(state, id)))
  if not own.restrictions.is_empty() { lineage.hand_down(edit state, id, own) }
  if not has_runs { return }

  // Runs may give it the pages of a guard that's an earlier version of what it has been joined to.
  var guards = Guards()
  owed = lineage.with_later_versions(state, id)[1..].map(each => {
    (each, guards.lost_by_combining(state, lineage.continues(state, each)))
  })

  for (each, restrictions) in owed {
    if not restrictions.is_empty() { lineage.hand_down(edit state, each, Local { restrictions }) }
  }
}

fn close_question(edit state: State, tx: Tx, id: Str) {
  item = state.item(id)
  for candidate in candidates.of_item(state, item) { require_settled(state, candidate.item) }
  state.items.put(id, Item { ..item, status: :current, answered: Stamp(tx) })
}

// An empty list says that a waiting item is new. Runs for an item that's matched already correct
// that match. Runs settle their earlier item's descriptions, whether or not it's matched already.
pub fn decide(edit state: State, tx: Tx, id: Str, decision: Match) {
  claim lineage.loosens_nothing(old state, state) and keeps_items(old state, state)
  claim if succeeds { lineage.new_links_inherit(old state, state) }
  claim if succeeds { lineage.new_links_hand_down(old state, state, id) }

  item = error.found(state.items.get(id))
  runs_of = decision.checked_runs(state, item.entry.pages)
  before = copy state
  if item.status is :waiting {
    close_question(edit state, tx, id)
  } else if decision.earlier.is_empty() {
    fail error.conflict("There's no open question about this item.", code: "no_question")
  }

  // The match may make a guard into an earlier version, so this has to be asked first.
  var guards = Guards()
  sources = lineage.continues(state, id) + decision.earlier.filter(each => state.items.has(each))
  unguarded = guards.lost_by_combining(state, sources)

  corrected = runs_of.keys().filter(earlier => state.links.has((earlier, id)))
  in_question = rematching.wordings_from(state, runs_of.keys())
  rematching.before_runs(edit state, id, runs_of.keys(), in_question)
  inherited = link_each(edit state, tx, id, decision, runs_of, Set.of(corrected))

  spec linked = state
  restrict_unguarded(edit state, id, unguarded, not runs_of.is_empty())
  rematching.settle(edit state, id, in_question, inherited)
  standing.keep(edit state, before, decision.earlier.map(earlier => (earlier, id)))
  proof lineage.stays_handed_down(old state, linked, state, id)
}

// What the later item has inherited stays with it, for staff to remove or lift.
pub fn unlink(edit state: State, earlier: Str, id: Str) {
  if not state.links.has((earlier, id)) { fail error.not_found() }
  rematching.before_undoing(edit state, earlier, id)
  before = copy state
  state.links.remove((earlier, id))
  lineage.update_status(edit state, earlier)
  rematching.after_undoing(edit state, before, id)
}

fn add(staff: Staff<Text>, request: Request, id: Str, decision: Match) -> Response {
  database.write(request, staff, (state, tx) => {
    decide(edit state, tx, id, decision)
    http.json_of(200, items.view(state, id))
  })
}

fn delete(staff: Staff<Text>, request: Request, id: Str, earlier: Str) -> Response {
  database.write(request, staff, (state, _) => {
    unlink(edit state, earlier, id)
    http.empty(204)
  })
}
