// The words that explain a gap to the analyst.
import zone { Zone }
import ./quarters
import ./span { Span }
import ./totals { Explanation, Total }

pub fn wh(amount: Int) -> Text { "{amount.with_commas()} Wh" }

pub fn time(quarter: Int, local: Zone) -> Text {
  local.format("%a %e %b %Y %H:%M", quarters.moment(quarter))
}

fn total(known: Total?) -> Text {
  shown = known else return "none"
  shown.wh.with_commas() + if shown.serial is some(serial) { " ({serial})" } else { "" }
}

pub fn counter(span: Span, explanation: Explanation) -> Text {
  between = match explanation {
    :as_read => ""
    :rolled_over => "rolled over → "
    :replaced(old_final, new_first) =>
      "{old_final.with_commas()}, new meter {new_first.with_commas()} → "
  }

  "Totals {total(span.opening)} → {between}{total(span.closing)}"
}

// The sum that decides whether the span can be filled.
pub fn balance(span: Span, explanation: Explanation) -> Text {
  real = span.measured()
  counted = span.counted(explanation) else return "{wh(real)} in real readings"
  "{wh(counted)} counted - {wh(real)} in real readings = {wh(counted - real)} left"
}
