// Runs, by which staff say which of an earlier item's pages a later one holds.
import error
import json { Json }
import ./pages { Page, Pages }
import ./spans { Span }
import ./state { State }

// The earlier item's pages `first` to `last` are the later one's from `at` on.
pub data Run { first: Page, last: Page, at: Page } where first <= last

pub fn Run.old_pages(self) -> Span { Span { first: @first, last: @last } }
pub fn Run.new_pages(self) -> Span { Span { first: @at, last: @at + @last - @first } }

pub fn Run.reversed(self) -> Run { Run { first: @at, last: @new_pages().last, at: @first } }

// Returns a run in which each page keeps its number.
pub fn unmoved(span: Span) -> Run { Run { first: span.first, last: span.last, at: span.first } }

// Returns those of the earlier item's pages `span` that the run has, by the later item's numbers.
pub fn Run.carry(self, span: Span) -> Span? {
  // A page is carried exactly when it's in both, and it stays on its leaf.
  claim every page: Int {
    (result is some(now) and now.first <= page - @first + @at <= now.last)
      == (span.first <= page <= span.last and @first <= page <= @last)
  }

  if not span.meets(@old_pages()) { return none }
  (shared, shift) = (span.shared_with(@old_pages()), @at - @first)
  Span { first: shared.first + shift, last: shared.last + shift }
}

// A run as staff give it and see it. Any number is taken, so that each bad one gets `bad_pages`.
pub data GivenRun { earlier: Text, first: Int, last: Int, at: Int }
pub GivenRun is Json

// Returns the runs of each earlier item, or fails if they can't all be true. `own` is the pages of
// the item that they lead to.
pub fn by_earlier_item(state: State, own: Pages?, given: [GivenRun]) -> Map<Text, List<Run>> {
  var found = Map<Text, List<Run>>()
  for index, each in given {
    source = state.items.get(each.earlier)
      else fail error.bad_request("There's no such earlier item.", code: "unknown_item")
    run = fitted(each, source.entry.pages, own)
      else fail error.bad_request("runs[{index}] is outside an item's pages.", code: "bad_pages")

    edit others = found.get_or_insert(each.earlier, [])
    error.check(
      not others.any(other => share_a_page(run, other)),
      "runs[{index}] shares a page with another run of that item.",
      code: "bad_pages",
    )
    others.push(run)
  }

  found
}

// Returns none unless both items have all of the run's pages.
fn fitted(given: GivenRun, earlier: Pages?, later: Pages?) -> Run? {
  claim (result is not none)
    == (earlier is some(x)
      and later is some(y)
      and x.first <= given.first <= given.last <= x.last
      and y.first <= given.at
      and given.at + (given.last - given.first) <= y.last)

  (was, now) = (try earlier, try later)
  if not (was.first <= given.first <= given.last <= was.last) { return none }
  if not (now.first <= given.at <= now.last - (given.last - given.first)) { return none }
  Run { first: given.first, last: given.last, at: given.at }
}

fn share_a_page(a: Run, b: Run) -> Bool {
  a.old_pages().meets(b.old_pages()) or a.new_pages().meets(b.new_pages())
}

// Returns the earlier items that an item has runs from.
pub fn sources_of(state: State, id: Str) -> List<Text> {
  state.links
    .all_with_key(it => it.later, id)
    .filter_map(row => if row.value().runs.is_empty() { none } else { some(row.key().0) })
}

// Returns the pages of an item that its runs account for.
pub fn pages_given(state: State, id: Str) -> List<Span> {
  links = state.links.all_with_key(it => it.later, id).values()
  links.flat_map(link => link.runs.map(run => run.new_pages()))
}

// Returns the runs that lead to an item, in the order of its pages.
pub fn leading_to(state: State, id: Str) -> List<GivenRun> {
  state.links
    .all_with_key(it => it.later, id)
    .to_list()
    .flat_map((((earlier, _), link)) => {
      link.runs.map(run => GivenRun { earlier, first: run.first, last: run.last, at: run.at })
    })
    .sorted_by(run => run.at)
}
