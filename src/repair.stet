// A span together with the analyst's decision about it. Every estimate that leaves the program
// comes from here, so this is where the rules about estimates are stated.
import ./share { Shares }
import ./span { Span }
import ./totals { Explanation, Wh }

pub type Method = flat | shaped

// `estimates` has a value for each missing reading, in order.
pub data Fill { explanation: Explanation, method: Method, estimates: List<Size> }

// The most that a new estimate may be.
pub type MaxWh = Int where 1 <= it <= 999_999

// A new fill, and how many of its estimates were held down to the maximum.
pub data Offer { fill: Fill, capped: Size }

pub type Decision = undecided | fill(Fill) | visit

// One quarter-hour of the repaired series.
pub type Value = real(Wh) | estimate(Size) | missing

pub type State = sound | open | waiting | investigating | filled | explained | visit

// The fill doesn't balance its span.
pub data Unbalanced {}

// Gaps that were filled together share a number, and a later batch has a higher one.
pub type BatchNumber = Size

pub type Repair {
  pub readonly span: Span,
  pub readonly decision: Decision = :undecided,
  // It's none unless the decision came from a batch.
  pub readonly batch: BatchNumber? = none,
}
  claim if @decision is :fill(fill) { balances(@span, fill) }
  // Nothing is filled or explained at a suspect total.
  claim if @span.context.is_opening_suspect or @span.context.is_closing_suspect {
    @decision is not :fill(_)
  }
  // Only a replacement fills across a change of serial number, even one that blanks hide.
  claim if @decision is :fill(fill) and fill.explanation is not :replaced(_, _) {
    before = @span.opening?.serial else @span.context.serial_before
    after = @span.closing?.serial else @span.context.serial_after
    before is none or after is none or before == after
  }

pub fn Repair.new(take span: Span) -> Repair { Repair { span } }

pub fn Value.wh(self) -> Size {
  match self {
    :real(wh) => wh
    :estimate(wh) => wh
    :missing => 0
  }
}

pub spec fn balances(span: Span, fill: Fill) -> Bool {
  span.judged_totals() is some((opening, closing))
    and not span.context.has_suspect()
    and totals.counted(opening, closing, fill.explanation) is some(counted)
    and fill.estimates.size == span.readings.count(reading => reading is none)
    and fill.estimates.sum() + span.readings.sum(reading => Size(reading else 0)) == counted
}

pub spec fn is_within(fill: Fill, max_wh: MaxWh?) -> Bool {
  most = max_wh else return true
  every wh in fill.estimates { wh <= most }
}

// The real readings, with the maximum for each missing one, come to at least what was counted.
spec fn can_carry(span: Span, counted: Int, max_wh: MaxWh?) -> Bool {
  most = max_wh else return true
  counted <= span.measured() + most * span.readings.count(reading => reading is none)
}

// Even with every estimate at the maximum, some of what's left would have nowhere to go.
pub fn is_over_max(span: Span, left: Size, max_wh: MaxWh?) -> Bool {
  max_wh is some(most) and left > i128(most) * span.missing()
}

// Shares what's left of the span's count among its missing readings, by a weight for each.
// Returns none if the span can't be balanced under that explanation, within the maximum.
pub fn propose(
  span: Span,
  explanation: Explanation,
  method: Method,
  weights: [Size],
  max_wh: MaxWh?,
) -> Offer? {
  require weights.size == span.missing()
  require weights.is_empty() or weights.any(weight => weight > 0)
  claim if result?.fill is some(fill) { balances(span, fill) }

  claim if result?.fill is some(fill) { fill.explanation == explanation and fill.method == method }

  claim if result?.fill is some(fill) { is_within(fill, max_wh) }

  // Unless an exact share is above the maximum, each estimate is less than 1 Wh away from its own.
  claim if result is some(offer) {
    estimates = offer.fill.estimates
    needs_cap = max_wh is some(most)
      and any weight in weights { estimates.sum() * weight > most * weights.sum() }
    if not needs_cap {
      offer.capped == 0 and every at, wh in estimates {
        (wh * weights.sum() - estimates.sum() * weights[at]).abs() < weights.sum()
      }
    }
  }

  // With a maximum, the estimates and the count are the ones that `with_cap` describes.
  claim if result is some(offer) and max_wh is some(most) and not weights.is_empty() {
    span.left_to_fill(explanation) is some(amount)
      and share.with_cap(amount, weights, most)
        == Shares { parts: offer.fill.estimates, capped: offer.capped }
  }

  // A gap can be filled just when the explanation fits its totals and leaves room, and neither
  // total is suspect.
  claim if span.judged_totals() is some((opening, closing)) {
    has_room = span.measured() <= totals.difference(opening, closing, explanation)
    if span.readings.has(none) {
      (result is not none)
        == (totals.fits(opening, closing, explanation)
          and has_room
          and can_carry(span, totals.difference(opening, closing, explanation), max_wh)
          and not span.context.has_suspect())
    }
  }

  left = try span.left_to_fill(explanation)
  if is_over_max(span, left, max_wh) { return none }
  Shares { parts, capped } = if weights.is_empty() {
    Shares { parts: [], capped: 0 }
  } else if max_wh is some(most) {
    share.with_cap(left, weights, most)
  } else {
    Shares { parts: share.by_weight(left, weights), capped: 0 }
  }

  Offer { fill: Fill { explanation, method, estimates: parts }, capped }
}

pub fn allows(span: Span, decision: Decision) -> Bool {
  :fill(fill) = decision else return true
  span.left_to_fill(fill.explanation) is some(left)
    and fill.estimates.size == span.missing()
    and fill.estimates.sum(estimate => i128(estimate)) == left
}

pub fn Repair.decide(edit self, take decision: Decision, batch: BatchNumber? = none) {
  claim @span == old @span
  claim fails == (decision is :fill(fill) and not balances(@span, fill))
  claim @decision == if succeeds { decision } else { old @decision }
  claim @batch == if succeeds { batch } else { old @batch }

  if not allows(@span, decision) { fail Unbalanced {} }
  @decision = decision
  @batch = batch
}

// Nobody has to send a gap for investigation. It's there until the analyst explains it.
pub fn Repair.state(self) -> State {
  claim if @span.opening is some(opening) and @span.closing is some(closing) {
    if @decision is :undecided and closing.wh < opening.wh + @span.measured() {
      result is :investigating
    }
  }

  // So is a span between two meters' totals, even if their numbers happen to agree.
  claim if @span.opening is some(opening) and @span.closing is some(closing) {
    if @decision is :undecided and totals.serial_changed(opening, closing) {
      result is :investigating
    }
  }

  // If blanks hide the change, or a total is suspect, the span is never offered as an ordinary gap.
  claim if @span.judged_totals() is some((opening, closing)) {
    is_doubtful = totals.serial_changed(opening, closing) or @span.context.has_suspect()
    if @decision is :undecided and is_doubtful { result is :investigating | :sound }
  }

  // It's open just when it has missing readings and nothing forbids an ordinary fill.
  claim (result is :open)
    == (@decision is :undecided
      and @span.readings.has(none)
      and not @span.context.has_suspect()
      and @span.judged_totals() is some((opening, closing))
      and not totals.serial_changed(opening, closing)
      and opening.wh + @span.measured() <= closing.wh)

  // A span stays out of the queue only if it's complete, and adds up to any totals that it has,
  // which show no change of serial number.
  claim if result is :sound {
    not @span.readings.has(none)
      and if @span.opening is some(opening) and @span.closing is some(closing) {
        opening.wh + @span.measured() == closing.wh and not totals.serial_changed(opening, closing)
      }
  }

  match @decision {
    :fill(fill) => if fill.estimates.is_empty() { :explained } else { :filled }
    :visit => :visit
    :undecided => {
      problem = @span.problem() else return :sound
      if problem.needs_investigation { return :investigating }
      if problem is :unpinned | :fell_silent { :waiting } else { :open }
    }
  }
}

pub fn Repair.series(self) -> List<Value> {
  // Real readings come out as they went in. Any other value is a marked estimate if the analyst
  // chose a fill, and otherwise stays missing.
  claim result.size == @span.readings.size
  claim every at, reading in @span.readings {
    match reading {
      some(wh) => result[at] == :real(wh)
      none => if @decision is :fill(_) {
        result[at] is :estimate(_)
      } else {
        result[at] is :missing
      }
    }
  }

  // A filled series adds up to the difference between its totals.
  claim if @decision is :fill(fill) {
    @span.opening is some(opening)
      and @span.closing is some(closing)
      and result.sum(value => value.wh()) == totals.difference(opening, closing, fill.explanation)
  }

  // If one meter's total didn't fall, but rose by less than its real readings, nothing is
  // estimated, whatever the explanation.
  claim if @span.judged_totals() is some((opening, closing)) {
    is_one_meter =
      opening.serial is none or closing.serial is none or opening.serial == closing.serial
    if is_one_meter and 0 <= closing.wh - opening.wh < @span.measured() {
      every value in result { value is not :estimate(_) }
    }
  }

  // Whatever the totals did, an estimate rests on an explanation that fits them, and under which
  // the meter counted at least its real readings.
  claim if result.any(value => value is :estimate(_)) {
    @decision is :fill(fill)
      and @span.judged_totals() is some((opening, closing))
      and totals.fits(opening, closing, fill.explanation)
      and @span.measured() <= totals.difference(opening, closing, fill.explanation)
  }

  // If the serial numbers show that it's one meter, a fall is filled only as a rollover.
  claim if @span.judged_totals() is some((opening, closing)) {
    if opening.serial is not none and opening.serial == closing.serial and closing.wh < opening.wh {
      if result.any(value => value is :estimate(_)) {
        @decision is :fill(fill) and fill.explanation is :rolled_over
      }
    }
  }

  :fill(fill) = @decision else return @span.readings.map(reading => if reading is some(wh) {
    Value.real(wh)
  } else {
    Value.missing
  })

  var values = List<Value>(), used = 0
  for at, reading in @span.readings {
    invariant values.size == at and used == @span.readings[..at].count(each => each is none)
    invariant values.sum(value => value.wh())
      == fill.estimates[..used].sum() + @span.readings[..at].sum(each => Size(each else 0))

    if reading is some(wh) {
      values.push(:real(wh))
    } else {
      values.push(:estimate(fill.estimates[used]))
      used += 1
    }
  }

  values
}
