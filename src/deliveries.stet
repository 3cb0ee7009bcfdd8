// Deliveries. Staff upload an archive's scans, and then send its list of entries.
import error
import json { Json }
import server/http { Created, Reply, Request, Response, Staff }
import server/saved_state { Tx }
import server/verbs { Verbs }
import ./guarding { Guardians }
import ./guards { Guards }
import ./lineage { Replacing }
import ./local { Local }
import ./matching { Verdict }
import ./paging { Listing, Wanted }
import ./renamings { Renamings }
import ./standing
import ./state { Delivery, Entry, Item, Link, Outcome, Receipt, Stamp, State, database }
import ./words { Title }

pub fn add_routes(edit router: http.Router<Text>) {
  router.with(http.Options { max_body: 16 << 20, cpu: 60s, time_limit: 120s }, group => {
    group.write("POST /archives/:id/deliveries", add)
  })

  router.read("GET /archives/:id/deliveries", list)
  router.read("GET /deliveries/:id", show)
}

// A delivery is saved as one change, which other writers wait for.
type Entries = List<Entry> where 1 <= it.size <= 1_000, "must have 1 to 1,000 entries"

pub data Manifest { label: Title, entries: Entries }
pub Manifest is Json

fn check_entries(state: State, entries: [Entry]) {
  var references = Set<Text>()
  for index, entry in entries {
    error.check(
      state.scans.has(entry.scan),
      "The scan of entries[{index}] hasn't been uploaded.",
      code: "unknown_scan",
    )

    key = words.reference_key(entry.reference)
    error.check(
      not references.has(key),
      "The reference of entries[{index}] is used twice.",
      code: "repeated_reference",
    )
    references.add(key)
  }
}

// A new item that's yet to be saved. `links` are from the earlier items that it continues.
data Arrival { id: Text, item: Item, local: Local, links: List<(Text, Link)> }

spec fn has_inherited(state: State, arrival: Arrival) -> Bool {
  every pair in arrival.links {
    state.locals.row(pair.0) is some(source)
      and every label in source.restrictions { arrival.local.restrictions.has(label) }
  }
}

spec fn has_archives_restrictions(item: Item, local: Local) -> Bool {
  every label in item.entry.restrictions { local.restrictions.has(label) }
}

// Gives a new item the archive's restrictions, and all that the earlier items pass on. Those in
// `kept` have been delivered again too, so it doesn't replace them.
fn prepare(
  state: State,
  edit names: Renamings,
  edit guardians: Guardians,
  edit guards: Guards,
  id: Str,
  take item: Item,
  verdict: Verdict,
  kept: Set<Text>,
  stamp: Stamp,
) -> Arrival {
  claim has_inherited(state, result)
  claim result.item.entry == item.entry and has_archives_restrictions(result.item, result.local)
  claim if verdict is :doubtful { result.item.status is :waiting and result.links.is_empty() }

  var arrival = Arrival { id, item, local: Local {}, links: [] }
  arrival.local.restrict(item.entry.restrictions)
  if verdict is :doubtful { arrival.item.status = :waiting }
  if verdict is :continues(earlier_ids) {
    order = lineage.order_among_parts(id, item.entry.pages)
    for earlier in earlier_ids {
      replacing: Replacing = if kept.has(earlier) { :nothing } else { :by_pages }
      link = lineage.new_link(state.item(earlier).entry.pages, item.entry.pages, replacing, stamp)
      extracts = guardians.passed_on(state, earlier, link, id, item)
      arrival.local.inherit(lineage.bequest(state, edit names, earlier, link, extracts), order)
      arrival.links.push((earlier, link))
    }

    arrival.local.restrict(guards.lost_by_combining(state, earlier_ids))
    arrival.local.restrict(guarding.on_gained_pages(state, item.entry.pages, arrival.links))
  }

  arrival
}

fn save(edit state: State, arrivals: [Arrival]) {
  proved require every arrival in arrivals { has_inherited(state, arrival) }
  proved require every arrival in arrivals {
    has_archives_restrictions(arrival.item, arrival.local)
  }

  claim every id: Text {
    if state.items.row(id) is some(item) and (old state).items.row(id) is none {
      state.locals.row(id) is some(local) and has_archives_restrictions(item, local)
    }
  }

  claim every key: (Text, Text) {
    if (old state).links.row(key) is some(was) { state.links.row(key) == was }
  }

  claim every id: Text {
    if (old state).locals.row(id) is some(was) { state.locals.row(id) == was }
  }

  claim every id: Text {
    if (old state).items.row(id) is some(was) and was.status is :waiting {
      state.items.row(id) == was
    }
  }

  claim lineage.new_links_inherit(old state, state)
  claim every key: (Text, Text) {
    state.links.row(key) == (old state).links.row(key) or (old state).locals.row(key.1) is none
  }

  var continued = Set<Text>()
  for arrival in arrivals {
    state.items.insert(arrival.id, arrival.item)
    state.locals.insert(arrival.id, arrival.local)
    for (earlier, link) in arrival.links {
      state.links.insert((earlier, arrival.id), link)
      continued.add(earlier)
    }
  }

  for id in continued { lineage.update_status(edit state, id) }
}

table outcome_of(verdict: Verdict) -> Outcome {
  :unchanged(_) => :unchanged
  :new          => :new
  :continues(_) => :matched
  :doubtful     => :doubtful
}

// Saves a delivery, and returns its id. `verdicts` are those of `matching.decide`, for this state.
pub fn receive(
  edit state: State,
  edit tx: Tx,
  archive: Str,
  manifest: Manifest,
  verdicts: [Verdict],
) -> Text {
  _ = error.found(state.archives.get(archive))
  check_entries(state, manifest.entries)

  var kept = Set<Text>()
  for verdict in verdicts {
    if verdict is :unchanged(id) { kept.add(id) }
  }

  delivery = tx.new_id()
  var receipts = List<Receipt>(), arrivals = List<Arrival>(), names = Renamings()
  var guardians = Guardians(), guards = Guards()
  for index, entry in manifest.entries {
    verdict = matching.allowing_for_places(state, entry, verdicts[index])
    id: Text = if verdict is :unchanged(existing) { existing } else { tx.new_id() }
    receipts.push(Receipt { reference: entry.reference, item: id, outcome: outcome_of(verdict) })
    if verdict is not :unchanged(_) {
      item = Item { archive, delivery, entry, status: :current }
      arrivals.push(
        prepare(state, edit names, edit guardians, edit guards, id, item, verdict, kept, Stamp(tx))
      )
    }
  }

  before = copy state
  save(edit state, arrivals)
  linked = arrivals.flat_map(arrival => arrival.links.map(((earlier, _)) => (earlier, arrival.id)))
  standing.keep(edit state, before, linked)
  state.deliveries.insert(delivery, Delivery {
    archive,
    label: manifest.label,
    entered: Stamp(tx),
    receipts,
  })

  delivery
}

data DeliveryView is Json {
  id: Text,
  archive: Text,
  label: Text,
  entered: Stamp,
  entries: List<Receipt>?,  // left out of lists
}

fn summary(id: Str, delivery: Delivery) -> DeliveryView {
  DeliveryView {
    id,
    archive: delivery.archive,
    label: delivery.label,
    entered: delivery.entered,
    entries: none,
  }
}

fn view(state: State, id: Str) -> DeliveryView {
  delivery = error.found(state.deliveries.get(id))
  DeliveryView { ..summary(id, delivery), entries: delivery.receipts }
}

fn add(staff: Staff<Text>, request: Request, id: Str, manifest: Manifest) -> Response {
  // Matching can take seconds, so it's done before the change, which other writers wait for.
  (version, early_verdicts) = database.read(request, state => {
    (state.lineage_version, matching.decide(state, id, manifest.entries))
  })

  database.write(request, staff, (state, tx) => {
    verdicts = if state.lineage_version == version {
      copy early_verdicts
    } else {
      matching.decide(state, id, manifest.entries)
    }

    delivery = receive(edit state, edit tx, id, manifest, verdicts)
    Created(view(state, delivery)).respond()
  })
}

fn show(_: Staff<Text>, request: Request, id: Str) -> DeliveryView {
  database.read(request, state => view(state, id))
}

fn list(_: Staff<Text>, request: Request, id: Str, wanted: Wanted) -> Listing<DeliveryView> {
  database.read(request, state => {
    _ = error.found(state.archives.get(id))
    rows = state.deliveries.all_with_key(it => it.archive, id)
    paging.listing(rows.page(wanted.from, wanted.limit, summary))
  })
}
