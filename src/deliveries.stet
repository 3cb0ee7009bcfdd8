// Deliveries. Staff upload an archive's scans, and then send its list of entries.
import error
import json { Json }
import server/http { Created, Reply, Request, Response, Staff }
import server/saved_state { Tx }
import server/verbs { Verbs }
import ./lineage { Replacing }
import ./local { Local }
import ./matching { Verdict }
import ./paging { Listing, Wanted }
import ./state { Delivery, Entry, Item, Outcome, Question, Receipt, Stamp, State, database }
import ./words { Title }

pub fn add_routes(edit router: http.Router<Text>) {
  router.with(http.Options { max_body: 16 << 20, cpu: 2s }, group => {
    group.write("POST /archives/:id/deliveries", add)
  })

  router.read("GET /archives/:id/deliveries", list)
  router.read("GET /deliveries/:id", show)
}

// A delivery is saved as one change, which other writers wait for.
type Entries = List<Entry> where 1 <= it.size <= 1_000, "must have 1 to 1,000 entries"

pub data Manifest { label: Title, entries: Entries }
pub Manifest is Json

fn check_entries(state: State, entries: [Entry]) {
  var references = Set<Text>()
  for index, entry in entries {
    error.check(
      state.scans.has(entry.scan),
      "The scan of entries[{index}] hasn't been uploaded.",
      code: "unknown_scan",
    )

    key = words.reference_key(entry.reference)
    error.check(
      not references.has(key),
      "The reference of entries[{index}] is used twice.",
      code: "repeated_reference",
    )
    references.add(key)
  }
}

// Saves a new item, with the archive's restrictions and all that the earlier items pass on. Those
// in `kept` have been delivered again too, so it doesn't replace them.
fn add_item(
  edit state: State,
  tx: Tx,
  id: Str,
  take item: Item,
  earlier_ids: [Text],
  kept: Set<Text>,
) {
  var local = Local {}
  local.restrict(item.entry.restrictions)
  for earlier in earlier_ids {
    replacing: Replacing = if kept.has(earlier) { :nothing } else { :by_pages }
    link = lineage.new_link(state.item(earlier).entry.pages, item.entry.pages, replacing, Stamp(tx))
    local.inherit(
      lineage.bequest(state, earlier, link),
      lineage.order_among_parts(id, item.entry.pages),
    )
    state.links.insert((earlier, id), link)
  }

  state.items.insert(id, item)
  state.locals.insert(id, local)
}

fn save_verdict(
  edit state: State,
  edit tx: Tx,
  take item: Item,
  verdict: Verdict,
  kept: Set<Text>,
) -> (Text, Outcome) {
  id = tx.new_id()
  match verdict {
    :unchanged(existing) => (existing, :unchanged)
    :new => {
      add_item(edit state, tx, id, item, [], kept)
      (id, :new)
    }
    :continues(earlier_ids) => {
      add_item(edit state, tx, id, item, earlier_ids, kept)
      (id, :matched)
    }
    :doubtful(candidates) => {
      add_item(edit state, tx, id, Item { ..item, status: :waiting }, [], kept)
      state.questions.insert(id, Question { candidates })
      (id, :doubtful)
    }
  }
}

// Saves a delivery, and returns its id.
pub fn receive(edit state: State, edit tx: Tx, archive: Str, manifest: Manifest) -> Text {
  _ = error.found(state.archives.get(archive))
  check_entries(state, manifest.entries)

  verdicts = matching.decide(state, archive, manifest.entries)
  var kept = Set<Text>(), continued = Set<Text>()
  for verdict in verdicts {
    if verdict is :unchanged(id) { kept.add(id) }
    if verdict is :continues(ids) { continued.extend(ids) }
  }

  delivery = tx.new_id()
  var receipts = List<Receipt>()
  for index, entry in manifest.entries {
    item = Item { archive, delivery, entry, status: :current }
    (id, outcome) = save_verdict(edit state, edit tx, item, verdicts[index], kept)
    receipts.push(Receipt { reference: entry.reference, item: id, outcome })
  }

  for id in continued { lineage.update_status(edit state, id) }
  state.deliveries.insert(delivery, Delivery {
    archive,
    label: manifest.label,
    entered: Stamp(tx),
    receipts,
  })

  delivery
}

data DeliveryView is Json {
  id: Text,
  archive: Text,
  label: Text,
  entered: Stamp,
  entries: List<Receipt>?,  // left out of lists
}

fn summary(id: Str, delivery: Delivery) -> DeliveryView {
  DeliveryView {
    id,
    archive: delivery.archive,
    label: delivery.label,
    entered: delivery.entered,
    entries: none,
  }
}

fn view(state: State, id: Str) -> DeliveryView {
  delivery = error.found(state.deliveries.get(id))
  DeliveryView { ..summary(id, delivery), entries: delivery.receipts }
}

fn add(staff: Staff<Text>, request: Request, id: Str, manifest: Manifest) -> Response {
  database.write(request, staff, (state, tx) => {
    delivery = receive(edit state, edit tx, id, manifest)
    Created(view(state, delivery)).respond()
  })
}

fn show(_: Staff<Text>, request: Request, id: Str) -> DeliveryView {
  database.read(request, state => view(state, id))
}

fn list(_: Staff<Text>, request: Request, id: Str, wanted: Wanted) -> Listing<DeliveryView> {
  database.read(request, state => {
    _ = error.found(state.archives.get(id))
    rows = state.deliveries.all_with_key(it => it.archive, id)
    paging.listing(rows.page(wanted.from, wanted.limit, summary))
  })
}
