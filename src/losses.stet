// Remembers how each item lost a description, so that rewording doesn't bring back what staff took
// off it.
import ./state { Loss, State }

// One description, in the wording `id` and those that led to it. `first` is the oldest of them.
pub type Wordings { id: Text, first: Text, pub readonly all: Set<Text> }

pub fn Wordings.new(state: State, id: Str) -> Wordings {
  var wordings = Wordings { id, first: id, all: Set() }
  loop {
    wordings.all.add(wordings.first)
    wordings.first = state.description(wordings.first).rewords else return wordings
  }
}

pub fn Wordings.is_on(self, state: State, item: Str) -> Bool {
  state.locals.read(item, local => local.descriptions.has(@id)) else panic("each item has a Local")
}

// Once staff have taken it off an item, that stands.
pub fn Wordings.record(self, edit state: State, item: Str, loss: Loss) {
  if state.losses.get((item, @first)) != :taken_off { state.losses.put((item, @first), loss) }
}

// Whether the item is to get nothing when this is reworded on one of its earlier versions.
pub fn Wordings.is_refused_by(self, state: State, item: Str) -> Bool {
  match state.losses.get((item, @first)) {
    some(:taken_off) => true
    // Unless this came from that rewording, staff made it for a part of the item.
    some(:reworded_as(other)) => not @all.has(other) and not @is_on(state, item)
    none => false
  }
}
