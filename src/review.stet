// The gap that the analyst is looking at, and what she's trying on it before she accepts.
import zone { Zone }
import ./history { GapDay, Past }
import ./meter { Meter }
import ./repair { Decision, Fill, MaxWh, Method, Repair }
import ./span { Span }
import ./totals { Explanation }

pub table Refusal | message: Str {
  unpinned        | "It can't be filled without a total on each side."
  another_meter   | "These totals are from different meters, so it can't be filled as it is."
  hidden_meter    | "These totals may be from different meters, so it can't be filled as it is."
  suspect_total   | "A gap with a suspect total can't be filled or explained."
  negative        | "This would need negative consumption, so it can't be filled."
  does_not_fit    | "That explanation doesn't fit these totals."
  no_room         | "The readings fall short of the total, but none is missing."
  over_max        | "This would need estimates above --max-wh, so it can't be filled."
  nothing_missing | "No reading is missing, so there's nothing to shape."
  no_history      | "There's no comparable past day to shape a fill by."
  usually_zero    | "This customer usually uses nothing then, which gives a fill no shape."
}

// How what's left to fill compares with what this customer usually uses.
pub type Comparison = far_less | near | far_more

// What filling a gap comes to, or why it can't be filled.
pub type Outlook =
  | blocked(Refusal)
  | nothing_to_estimate
  | no_usual(left: Size)
  | compared(left: Size, usual: Int, comparison: Comparison)

pub type Review {
  // The span as it would be if she accepted what's on offer.
  pub readonly preview: Repair,
  pub readonly explanation: Explanation,
  pub readonly days: List<GapDay>,
  pub readonly shown_day: Size = 0,
  // The usual reading for each missing one.
  pub readonly usual: List<Size>?,
  pub readonly max_wh: MaxWh?,
  // How many of the preview's estimates are capped. That isn't known of a saved fill, which has 0.
  pub readonly capped: Size = 0,
}
  // Whatever is tried, a fill that wasn't already in the preview is within the maximum.
  claim every method except [show] {
    @max_wh == old @max_wh
      and (@preview.decision == old @preview.decision or keeps_within(@preview.decision, @max_wh))
  }

pub spec fn keeps_within(decision: Decision, max_wh: MaxWh?) -> Bool {
  if decision is :fill(fill) { repair.is_within(fill, max_wh) }
}

// A decided gap is shown as it was saved, whatever the maximum, and any other within it.
spec fn begins_with(review: Review, current: Repair, max_wh: MaxWh?) -> Bool {
  review.max_wh == max_wh
    and if current.decision is :undecided {
      keeps_within(review.preview.decision, max_wh)
    } else {
      review.preview == current
    }
}

// It begins with what has been decided, or else with the best that's on offer.
pub fn Review.new(meter: Meter, current: Repair, local: Zone, max_wh: MaxWh?) -> Review {
  claim begins_with(result, current, max_wh)

  past = history.real_days(meter, local, until: current.span.end())
  Review.with_past(past, current, local, max_wh)
}

pub fn Review.with_past(past: Past, current: Repair, local: Zone, max_wh: MaxWh?) -> Review {
  claim begins_with(result, current, max_wh)

  days = history.gap_days(past, current.span, local)
  usual = history.usual_readings(days)
  explanation: Explanation = if current.decision is :fill(fill) {
    fill.explanation
  } else {
    :as_read
  }

  var review = Review { preview: current, explanation, days, usual, max_wh }
  if current.decision is :undecided {
    review.try_explanation(:as_read) catch _ { review.try_visit() }
  }

  review
}

// Returns why the span can't be filled under this explanation, or none if it can.
pub fn obstacle(span: Span, explanation: Explanation, max_wh: MaxWh?) -> Refusal? {
  if span.left_to_fill(explanation) is some(left) {
    return if repair.is_over_max(span, left, max_wh) { :over_max } else { none }
  }

  (opening, closing) = span.judged_totals() else return :unpinned
  if span.context.has_suspect() { return :suspect_total }
  if explanation is :as_read and span.may_hide_new_meter() { return :hidden_meter }
  if explanation is :as_read and totals.is_another_meter(opening, closing) { return :another_meter }
  if explanation is not :as_read and span.counted(explanation) is none { return :does_not_fit }
  if span.counted(explanation) is some(wh) and wh > span.measured() { :no_room } else { :negative }
}

// Returns why no replacement can explain the span, whatever its two totals, or none if one may.
pub fn replacement_obstacle(span: Span) -> Refusal? {
  if span.context.has_suspect() { return :suspect_total }
  (opening, closing) = span.judged_totals() else return :does_not_fit
  if totals.may_be_replaced(opening, closing) { none } else { :does_not_fit }
}

fn Review.weights(self, method: Method) -> List<Size> {
  match method {
    :flat => List<Size>.filled(@preview.span.missing(), 1)
    :shaped => {
      if @preview.span.missing() == 0 { fail Refusal.nothing_missing }
      usual = @usual else fail Refusal.no_history
      if usual.all(wh => wh == 0) { fail Refusal.usually_zero }
      usual
    }
  }
}

pub fn Review.offers_shape(self) -> Bool { @usual is some(usual) and usual.any(wh => wh > 0) }

pub fn Review.can_fill(self, explanation: Explanation) -> Bool {
  obstacle(@preview.span, explanation, @max_wh) is none
}

fn compare(left: Size, usual: Int) -> Comparison {
  if left > 3 * i128(usual) { return :far_more }
  if 3 * left < usual { :far_less } else { :near }
}

pub fn Review.outlook(self) -> Outlook {
  span = @preview.span

  // A saved fill stands, even if the maximum leaves no room for a new one.
  max_wh = if @preview.decision is :fill(_) { none } else { @max_wh }
  if obstacle(span, @explanation, max_wh) is some(refusal) { return :blocked(refusal) }
  if span.missing() == 0 { return :nothing_to_estimate }
  left = span.left_to_fill(@explanation) else panic("nothing stands in its way")
  usual_readings = @usual else return :no_usual(left)
  usual = usual_readings.sum(wh => Int(wh))
  :compared(left, usual, compare(left, usual))
}

// An unusual fill gets a warning, and a batch leaves it out.
pub fn Outlook.is_unusual(self) -> Bool { self is :compared(_, _, :far_less | :far_more) }

fn Review.try_fill(edit self, explanation: Explanation, method: Method) {
  if obstacle(@preview.span, explanation, @max_wh) is some(refusal) { fail refusal }
  offer = repair.propose(@preview.span, explanation, method, @weights(method), @max_wh)
    else panic("nothing stands in its way")
  @show(:fill(offer.fill), offer.capped)
  @explanation = explanation
}

fn Review.show(edit self, take decision: Decision, capped: Size = 0) {
  @preview.decide(decision) catch _ { panic("a proposed fill balances") }
  @capped = capped
}

pub fn Review.try_method(edit self, method: Method) {
  claim if succeeds { keeps_within(@preview.decision, @max_wh) }

  @try_fill(@explanation, method)
}

pub fn Review.try_explanation(edit self, explanation: Explanation) {
  @try_fill(explanation, if @offers_shape() { :shaped } else { :flat })
}

pub fn Review.try_visit(edit self) { @show(:visit) }

pub fn Review.turn_day(edit self, step: Int) {
  if 0 <= @shown_day + step < @days.size { @shown_day += step }
}
