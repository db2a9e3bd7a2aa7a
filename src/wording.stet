// The words that explain a gap to the analyst.
import zone { Zone }
import ./quarters
import ./review { Comparison, Outlook }
import ./span { Span }
import ./totals { Explanation, Total }

pub fn wh(amount: Int) -> Text { "{amount.with_commas()} Wh" }

pub fn capped(count: Size) -> Text {
  "{count.with_noun("quarter-hour is", "quarter-hours are")} capped"
}

pub fn time(quarter: Int, local: Zone) -> Text {
  local.format("%a %e %b %Y %H:%M", quarters.moment(quarter))
}

fn total(known: Total?) -> Text {
  shown = known else return "none"
  shown.wh.with_commas() + if shown.serial is some(serial) { " ({serial})" } else { "" }
}

pub fn counter(span: Span, explanation: Explanation) -> Text {
  between = match explanation {
    :as_read => ""
    :rolled_over => "rolled over → "
    :replaced(old_final, new_first) =>
      "{old_final.with_commas()}, new meter {new_first.with_commas()} → "
  }

  "Totals {total(span.opening)} → {between}{total(span.closing)}"
}

// The sum that decides whether the span can be filled.
pub fn balance(span: Span, explanation: Explanation) -> Text {
  real = span.measured()
  counted = span.counted(explanation) else return "{wh(real)} in real readings"
  "{wh(counted)} counted - {wh(real)} in real readings = {wh(counted - real)} left"
}

table lead_in(comparison: Comparison) -> Str {
  :far_less => "Far less than the usual"
  :near     => "The usual is"
  :far_more => "Far more than the usual"
}

fn to_fill(span: Span, left: Size) -> Text {
  "{wh(left)} over {span.missing().with_noun("quarter-hour", "quarter-hours")}."
}

// This has a line to itself, since long serial numbers could push it off the line of totals.
fn suspicion(span: Span) -> Text? {
  (opening, closing) = (wh(try span.opening?.wh), wh(try span.closing?.wh))
  match (span.context.is_opening_suspect, span.context.is_closing_suspect) {
    (true, true) => "Both totals are suspect, {opening} and {closing}"
    (true, false) => "The opening total, {opening}, is suspect"
    (false, true) => "The closing total, {closing}, is suspect"
    (false, false) => none
  }
}

pub fn outlook(span: Span, found: Outlook) -> Text {
  if suspicion(span) is some(which) { return "{which}, so it can't be filled." }
  match found {
    :blocked(refusal) => refusal.message
    :nothing_to_estimate => "That accounts for the totals, with nothing to estimate."
    :no_usual(left) => "{to_fill(span, left)} There's no usual to compare."
    :compared(left, usual, comparison) => "{to_fill(span, left)} {lead_in(comparison)} {wh(usual)}."
  }
}
