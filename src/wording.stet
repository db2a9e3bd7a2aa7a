// The words that explain a gap to the analyst.
import zone { Zone }
import ./quarters
import ./review { Review }
import ./span { Span }
import ./totals { Explanation, Total }

pub fn wh(amount: Int) -> Text { "{amount.with_commas()} Wh" }

pub fn capped(count: Size) -> Text {
  "{count.with_noun("quarter-hour is", "quarter-hours are")} capped"
}

pub fn time(quarter: Int, local: Zone) -> Text {
  local.format("%a %e %b %Y %H:%M", quarters.moment(quarter))
}

fn total(known: Total?) -> Text {
  shown = known else return "none"
  shown.wh.with_commas() + if shown.serial is some(serial) { " ({serial})" } else { "" }
}

pub fn counter(span: Span, explanation: Explanation) -> Text {
  between = match explanation {
    :as_read => ""
    :rolled_over => "rolled over → "
    :replaced(old_final, new_first) =>
      "{old_final.with_commas()}, new meter {new_first.with_commas()} → "
  }

  "Totals {total(span.opening)} → {between}{total(span.closing)}"
}

// The sum that decides whether the span can be filled.
pub fn balance(span: Span, explanation: Explanation) -> Text {
  real = span.measured()
  counted = span.counted(explanation) else return "{wh(real)} in real readings"
  "{wh(counted)} counted - {wh(real)} in real readings = {wh(counted - real)} left"
}

// Compares a fill with what this customer usually uses, and says whether that deserves a warning.
fn against_usual(left: Size, usual: Int) -> (Text, Bool) {
  if left > 3 * i128(usual) { return ("Far more than the usual {wh(usual)}.", true) }
  if 3 * left < usual { return ("Far less than the usual {wh(usual)}.", true) }
  ("The usual is {wh(usual)}.", false)
}

// This has a line to itself, since long serial numbers could push it off the line of totals.
fn suspicion(span: Span) -> Text? {
  (opening, closing) = (wh(try span.opening?.wh), wh(try span.closing?.wh))
  match (span.context.is_opening_suspect, span.context.is_closing_suspect) {
    (true, true) => "Both totals are suspect, {opening} and {closing}"
    (true, false) => "The opening total, {opening}, is suspect"
    (false, true) => "The closing total, {closing}, is suspect"
    (false, false) => none
  }
}

// Says what filling the gap comes to, or why it can't be filled, and whether that's a warning.
pub fn verdict(current: Review) -> (Text, Bool) {
  span = current.preview.span
  if suspicion(span) is some(which) { return ("{which}, so it can't be filled.", true) }

  // A saved fill stands, even if the maximum leaves no room for a new one.
  max_wh = if current.preview.decision is :fill(_) { none } else { current.max_wh }
  if review.obstacle(span, current.explanation, max_wh) is some(refusal) {
    return (refusal.message, true)
  }

  if span.missing() == 0 {
    return ("That accounts for the totals, with nothing to estimate.", false)
  }

  left = span.left_to_fill(current.explanation) else panic("nothing stands in its way")
  fill = "{wh(left)} over {span.missing().with_noun("quarter-hour", "quarter-hours")}."
  usual = current.usual else return ("{fill} There's no usual to compare.", false)
  (comparison, is_warning) = against_usual(left, usual.sum(each => Int(each)))
  ("{fill} {comparison}", is_warning)
}
