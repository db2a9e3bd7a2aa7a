// The queue of gaps, and where the analyst is in it.
import zone { Zone }
import ./batch { Candidate }
import ./decisions { Decisions }
import ./meter { Meter }
import ./narrowing { Narrowing }
import ./question { Question }
import ./repair { Decision, MaxWh, Repair, State }
import ./replacement_form { Form }
import ./review { Review }
import ./place { Change, Place }

// A gap in the queue. Its state is kept here, since working that out reads the whole span.
pub data Gap { place: Place, state: State }

// The outcome of the last key.
pub type Notice = done(Text) | refused(Text)

pub type App {
  pub readonly meters: List<Meter>,
  pub readonly local: Zone,
  pub readonly max_wh: MaxWh?,
  pub readonly queue: List<Gap>,
  // The gaps that this start's notice of changed data counted.
  pub readonly changed: Set<Place>,
  pub readonly narrowing: Narrowing = Narrowing {},
  // The rows of the queue that the narrowing let through when the list was last worked out.
  pub readonly listed: List<Size> = [],
  // A row of the queue, which means nothing while the list is empty.
  pub readonly selected: Size = 0,
  // This is about the selected gap, so it's none only if the list is empty.
  pub review: Review? = none,
  pub form: Form? = none,
  pub question: Question? = none,
  pub notice: Notice? = none,
  // An earlier session's export may be of other decisions or other files, so it doesn't count.
  pub is_export_behind: Bool = true,
  // Why this session's latest export failed or was refused, if it did.
  pub export_failure: Text? = none,
}
  // Nothing but a decision changes a meter or the queue.
  claim every method except [decide, decide_all] { @meters == old @meters and @queue == old @queue }

// The queue has each of the meter's first `count` spans that isn't sound, in its present state.
spec fn lists_gaps(queue: [Gap], meter_index: Int, meter: Meter, count: Int) -> Bool {
  every at, repair in meter.repairs {
    if at < count and repair.state() is not :sound {
      any gap in queue {
        gap.place.meter_index == meter_index
          and gap.place.repair_index == at
          and gap.state == repair.state()
      }
    }
  }
}

pub fn App.new(
  take meters: List<Meter>,
  take local: Zone,
  take changed: Set<Place> = Set(),
  max_wh: MaxWh? = none,
) -> App {
  claim result.meters == meters and result.max_wh == max_wh
  claim every at, meter in meters { lists_gaps(result.queue, at, meter, meter.repairs.size) }

  var queue = List<Gap>()
  for meter_index, meter in meters {
    for repair_index, repair in meter.repairs {
      state = repair.state()
      if state is not :sound {
        queue.push(Gap { place: Place { meter_index, repair_index }, state })
      }
    }
  }

  var app = App { meters, local, max_wh, queue, changed }
  app.list_afresh()
  app
}

// Starts on meters that were just loaded, with the saved decisions that still hold for them.
pub fn App.resume(
  take meters: List<Meter>,
  saved: Decisions,
  take local: Zone,
  max_wh: MaxWh?,
) -> App {
  changed = saved.restore(edit meters)
  var app = App.new(meters, local, changed, max_wh)
  if app.changed.size > 0 {
    gaps = app.changed.size.with_noun("gap", "gaps")
    app.notice = :refused("The data has changed for {gaps} that you decided, so decide again.")
  }

  app
}

pub fn App.meter(self, row: Size) -> read Meter { @meters[@queue[row].place.meter_index] }

pub fn App.repair(self, row: Size) -> read Repair {
  @meter(row).repairs[@queue[row].place.repair_index]
}

pub fn App.count(self, state: State) -> Size { @queue.count(gap => gap.state == state) }

pub fn App.select(edit self, row: Size) {
  require row < @queue.size

  @selected = row
  @review = Review.new(@meter(row), @repair(row), @local, @max_wh)
}

// Returns where the selected gap is in the list.
pub fn App.position(self) -> Size { @listed.find(@selected) else panic("a gap is selected") }

// Goes on to the next listed gap that has no decision, and round to the top if need be.
pub fn App.select_next(edit self) {
  position = @position()
  for step in 1..=@listed.size {
    row = @listed[(position + step) % @listed.size]
    if @repair(row).decision is :undecided { return @select(row) }
  }

  gap = if @narrowing.is_clear() { "gap" } else { "listed gap" }
  @notice = :done("Every {gap} has a decision.")
}

pub fn App.narrow(edit self, take narrowing: Narrowing) {
  if narrowing == @narrowing { return }
  @narrowing = narrowing
  @list_afresh()
}

fn App.list_afresh(edit self) {
  claim every row, gap in @queue {
    @listed.has(row) == @narrowing.admits(@meter(row).name, gap.state)
  }

  // The selection stays if it's still listed, and otherwise goes to the first.
  claim if @listed.first() is some(first) {
    is_kept = not (old @listed).is_empty() and @listed.has(old @selected)
    @selected == if is_kept { old @selected } else { first }
  }

  var listed = List<Size>()
  for row, gap in @queue {
    if @narrowing.admits(@meter(row).name, gap.state) { listed.push(row) }
  }

  is_selection_kept = not @listed.is_empty() and listed.has(@selected)
  @listed = listed
  if @listed.is_empty() { @review = none } else if not is_selection_kept { @select(@listed[0]) }
}

// Changes what's on offer for the selected gap, which decides nothing yet.
pub fn App.try_out(edit self, change: fn(edit Review) fails review.Refusal) {
  edit current = @review else panic("a gap is selected")
  change(edit current) catch refusal { @notice = :refused(refusal.message) }
}

// `decision` has to be one that was offered for the selected gap, or :undecided to reopen it.
pub fn App.decide(edit self, take decision: Decision) {
  // The selected gap gets the decision, by hand. No other does, and no reading or total changes.
  spec chosen = old @queue[@selected].place
  claim @meters.size == old @meters.size
  claim every meter_index, meter in @meters {
    was = (old @meters)[meter_index]
    meter.name == was.name
      and meter.repairs.size == was.repairs.size
      and every at, repair in meter.repairs {
        is_chosen = meter_index == chosen.meter_index and at == chosen.repair_index
        repair.span == was.repairs[at].span
          and repair.decision == (if is_chosen { decision } else { was.repairs[at].decision })
          and repair.batch == if is_chosen { none } else { was.repairs[at].batch }
      }
  }

  // It stays in the queue, with its new state.
  claim @queue == (old @queue).with_item_at(old @selected, Gap {
    place: chosen,
    state: @repair(old @selected).state(),
  })

  edit gap = @queue[@selected]
  edit current = @meters[gap.place.meter_index].repairs[gap.place.repair_index]
  current.decide(decision) catch _ { panic("what's offered balances") }
  gap.state = current.state()
  @is_export_behind = true
  @select(@selected)
}

pub fn App.candidates(self) -> List<Candidate> {
  // They're the listed gaps that are open, and no others.
  claim every each in result {
    any row in @listed {
      @queue[row].state is :open and @queue[row].place == each.place
    }
  }

  claim every row in @listed {
    if @queue[row].state is :open {
      any each in result { each.place == @queue[row].place }
    }
  }

  claim every each in result {
    if each.shaping is :unusual(offer) | :ordinary(offer) { repair.is_within(offer.fill, @max_wh) }
  }

  open = @listed.map(row => @queue[row]).filter(gap => gap.state is :open)
  batch.candidates(@meters, open.map(gap => gap.place), @changed, @local, @max_wh)
}

// Each span has what the last of the changes to it says, and nothing else is different.
spec fn have_changes(meters: [Meter], before: [Meter], changes: [Change]) -> Bool {
  meters.size == before.size and every meter_index, meter in meters {
    was = before[meter_index]
    meter.name == was.name
      and meter.repairs.size == was.repairs.size
      and every at, repair in meter.repairs {
        match changes.last_where(
          each => each.place.meter_index == meter_index and each.place.repair_index == at
        ) {
          some(change) => repair.span == was.repairs[at].span
            and repair.decision == change.decision
            and repair.batch == change.batch
          none => repair == was.repairs[at]
        }
      }
  }
}

// Accepts or undoes a batch. Each decision has to be one that's offered for its gap, or :undecided.
pub fn App.decide_all(edit self, changes: [Change]) {
  claim have_changes(@meters, old @meters, changes)

  // The queue has the same gaps, each in its new state.
  claim @queue.size == old @queue.size
  claim every row, gap in @queue {
    gap.place == (old @queue)[row].place and gap.state == @repair(row).state()
  }

  for at, change in changes {
    invariant have_changes(@meters, old @meters, changes[..at])

    edit current = @meters[change.place.meter_index].repairs[change.place.repair_index]
    current.decide(change.decision, change.batch) catch _ { panic("what's offered balances") }
  }

  for edit gap in @queue {
    gap.state = @meters[gap.place.meter_index].repairs[gap.place.repair_index].state()
  }

  @is_export_behind = true
  @list_afresh()
  if not @listed.is_empty() and changes.any(change => change.place == @queue[@selected].place) {
    @select(@selected)
  }
}
