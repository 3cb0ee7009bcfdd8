// Lists of the corrections that staff choose to send back. A list is a draft until it's sent, and
// holds a copy of the chosen words, so nothing that's written later gets into it.
import error
import format
import json { Json }
import server/http { Created, Reply, Request, Response, Staff }
import server/saved_state { Tx }
import server/verbs { Verbs }
import ./guards { Guards, are_all_named }
import ./lineage
import ./paging { Listing, Wanted }
import ./renamings { Renamings }
import ./state {
  Choice, Correction, CorrectionList, Letter, Stamp, State, database, has_written_numbers,
  is_as_chosen,
}

pub fn add_routes(edit router: http.Router<Text>) {
  router.write("POST /archives/:id/lists", add)
  router.read("GET /archives/:id/lists", list_all)
  router.read("GET /lists/:id", show)
  router.write("POST /lists/:id/send", send_list)
  router.write("POST /lists/:id/withdraw", withdraw_list)
}

type Refusal = unknown_item | other_archive | not_current | unknown_description | restricted

spec fn is_offered(state: State, archive: Str, choice: Choice) -> Bool {
  state.items.row(choice.item) is some(item)
    and item.archive == archive
    and item.status is :current
    and state.locals.row(choice.item) is some(local)
    and local.descriptions.has(choice.description)
}

pub spec fn may_share(state: State, archive: Str, choice: Choice) -> Bool {
  is_offered(state, archive, choice) and are_all_named(state, choice.item, choice.despite)
}

// `guards` is as it stands once it has been asked about the choice.
spec fn is_refused(state: State, guards: Guards, archive: Str, choice: Choice) -> Bool {
  not is_offered(state, archive, choice) or guards.has_found_more(choice.item, choice.despite)
}

// Whether each choice is allowed, in every list that a change drafts or gives to an archive.
pub spec fn shares_only_what_it_may(before: State, after: State) -> Bool {
  every id: Text {
    if after.lists.row(id) is some(list)
        and (before.lists.row(id) is none
          or after.letters.row((list.archive, id)) is some(letter)
            and before.letters.row((list.archive, id)) != letter) {
      every choice in list.choices { may_share(before, list.archive, choice) }
    }
  }
}

spec fn keeps_numbers(state: State, choice: Choice, correction: Correction) -> Bool {
  has_written_numbers(state, choice, correction)
    or lineage.has_runs_behind(state.links, choice.item)
}

// Whether each list that a change drafts has the page numbers that were written, except for items
// that come by runs.
pub spec fn renumbers_only_by_runs(before: State, after: State) -> Bool {
  every id: Text {
    if after.lists.row(id) is some(list) and before.lists.row(id) is none {
      list.corrections.size == list.choices.size and every i in 0..list.choices.size {
        keeps_numbers(before, list.choices[i], list.corrections[i])
      }
    }
  }
}

fn refusal(state: State, edit guards: Guards, archive: Str, choice: Choice) -> Refusal? {
  proved require guards.is_for(state)
  claim guards.is_for(state) and guards.extends(old guards)
  claim (result is not none) == is_refused(state, guards, archive, choice)
  claim if result is none {
    may_share(state, archive, choice) and guards.in_force.has(choice.item)
  }

  claim if result is none {
    state.items.row(choice.item)?.archive == archive
      and state.locals.row(choice.item) is some(local)
      and local.descriptions.has(choice.description)
      and every label in local.restrictions { choice.despite.has(label) }
  }

  item = state.items.get(choice.item) else return :unknown_item
  if item.archive != archive { return :other_archive }
  if item.status is not :current { return :not_current }
  if not state.local(choice.item).descriptions.has(choice.description) {
    return :unknown_description
  }

  if not guards.are_all_in(state, choice.item, choice.despite) { return :restricted }
  none
}

fn check_choices(state: State, edit guards: Guards, archive: Str, choices: [Choice]) {
  proved require guards.is_for(state)
  claim fails == any choice in choices { is_refused(state, guards, archive, choice) }
  claim if succeeds {
    every choice in choices { may_share(state, archive, choice) }
  }

  for index, choice in choices {
    // Asking about one choice changes nothing that `guards` has said of the earlier ones.
    invariant guards.is_for(state)
    invariant every i in 0..index {
      guards.in_force.has(choices[i].item) and not is_refused(state, guards, archive, choices[i])
    }

    if refusal(state, edit guards, archive, choice) is some(reason) {
      fail error.conflict("choices[{index}] can't be shared: {reason}.", code: "{reason}")
    }
  }
}

fn correction(state: State, edit names: Renamings, choice: Choice) -> Correction {
  proved require names.is_for(state)
  claim is_as_chosen(state, choice, result) and keeps_numbers(state, choice, result)
  claim names.is_for(state)

  description = names.description_on(state, choice.item, choice.description)
  Correction {
    reference: state.item(choice.item).entry.reference,
    kind: description.kind,
    corrects: description.corrects,
    text: description.text,
    pages: description.pages,
  }
}

// Saves a draft, and returns its id.
pub fn prepare(edit state: State, edit tx: Tx, archive: Str, choices: [Choice]) -> Text {
  _ = error.found(state.archives.get(archive))
  var guards = Guards()
  check_choices(state, edit guards, archive, choices)
  id = tx.new_id()
  var names = Renamings(), corrections = List<Correction>()
  for done, choice in choices {
    invariant corrections.size == done and names.is_for(state)
    invariant every i in 0..done { keeps_numbers(state, choices[i], corrections[i]) }
    invariant every i in 0..done { is_as_chosen(state, choices[i], corrections[i]) }

    corrections.push(correction(state, edit names, choice))
  }

  state.lists.insert(id, CorrectionList {
    archive,
    choices: copy choices,
    corrections,
    prepared: Stamp(tx),
  })

  id
}

pub fn send(edit state: State, tx: Tx, id: Str) {
  var list = error.found(state.lists.get(id))
  if list.sent is not none or list.withdrawn is not none {
    fail error.conflict("Only a draft can be sent.", code: "not_a_draft")
  }

  // An item may have been restricted, reworded or renumbered since the draft was made.
  var guards = Guards()
  check_choices(state, edit guards, list.archive, list.choices)
  list.sent = Stamp(tx)
  state.letters.put((list.archive, id), Letter { sent_at: tx.now, corrections: list.corrections })
  state.lists.put(id, list)
}

// The office keeps its own record of the list.
pub fn withdraw(edit state: State, tx: Tx, id: Str) {
  var list = error.found(state.lists.get(id))
  if list.withdrawn is not none { return }
  list.withdrawn = Stamp(tx)
  state.letters.remove((list.archive, id))
  state.lists.put(id, list)
}

data ListView is Json { id: Text, list: format.Flat<CorrectionList> }

fn view(state: State, id: Str) -> ListView {
  ListView { id, list: format.Flat { value: error.found(state.lists.get(id)) } }
}

type Choices = List<Choice> where 1 <= it.size <= 1_000, "must have 1 to 1,000 choices"
data NewList is Json { choices: Choices }

fn add(staff: Staff<Text>, request: Request, id: Str, new: NewList) -> Response {
  database.write(request, staff, (state, tx) => {
    list = prepare(edit state, edit tx, id, new.choices)
    Created(view(state, list)).respond()
  })
}

fn show(_: Staff<Text>, request: Request, id: Str) -> ListView {
  database.read(request, state => view(state, id))
}

fn list_all(_: Staff<Text>, request: Request, id: Str, wanted: Wanted) -> Listing<ListView> {
  database.read(request, state => {
    _ = error.found(state.archives.get(id))
    rows = state.lists.all_with_key(it => it.archive, id)
    paging.listing(rows.page(wanted.from, wanted.limit, (list, _) => view(state, list)))
  })
}

fn send_list(staff: Staff<Text>, request: Request, id: Str) -> Response {
  database.write(request, staff, (state, tx) => {
    send(edit state, tx, id)
    http.json_of(200, view(state, id))
  })
}

fn withdraw_list(staff: Staff<Text>, request: Request, id: Str) -> Response {
  database.write(request, staff, (state, tx) => {
    withdraw(edit state, tx, id)
    http.json_of(200, view(state, id))
  })
}
