import ./fixtures { household, span_of }
import ./neighbors { Context }

fn wednesday(meter: Meter, max_wh: MaxWh? = none) -> Review {
  Review.new(meter, meter.repairs[2], Zone.new_utc(), max_wh)
}

fn without_history(span: Span) -> Review {
  only = Repair.new(span)
  Review.new(Meter { name: "M", repairs: [only] }, only, Zone.new_utc(), none)
}

fn estimates(review: Review) -> List<Size>? {
  if review.preview.decision is :fill(fill) { fill.estimates } else { none }
}

test "the usual shape is offered first, scaled to the totals, and a flat fill is even" {
  var review = wednesday(household("M", 50_000, 60_200))
  expect estimates(review) == [600, 200]
  review.try_method(:flat)
  expect estimates(review) == [400, 400]
}

test "with no past day, only a flat fill is offered" {
  var review = without_history(span_of(0, [none, none], 5))
  expect estimates(review) == [2, 3]
  expect review.try_method(:shaped) fails :no_history
}

test "a usual day of zeros gives no shape" {
  var readings = List<totals.Wh?>.filled(97, 0)
  readings[96] = none
  var review = without_history(span_of(0, readings, 5))
  expect estimates(review) == [5]
  expect review.try_method(:shaped) fails :usually_zero
}

test "a negative gap is offered only a visit" {
  var review = wednesday(household("M", 50_000, 59_399))
  expect review.try_method(each(Method.all)) fails :negative
  expect review.preview.decision == :visit
}

test "an explanation is kept for the next fill, unless it's refused" {
  var review = wednesday(household("M", 99_000, 8800))
  review.try_explanation(:rolled_over)
  expect review.try_explanation(:replaced(99_100, 0)) fails :negative
  review.try_method(:flat)
  expect estimates(review) == [200, 200]
}

test "a fill is unusual above three times the usual, or below a third" {
  (left, comparison) =
    each((133, Comparison.far_less), (134, :near), (1200, :near), (1201, :far_more))
  outlook = wednesday(household("M", 50_000, 59_400 + left)).outlook()
  expect outlook == :compared(left, 400, comparison)
  expect outlook.is_unusual() == (comparison is not :near)
}

test "a fill with no usual to compare isn't unusual" {
  outlook = without_history(span_of(0, [none], 9000)).outlook()
  expect outlook == :no_usual(9000) and not outlook.is_unusual()
}

test "each obstacle is named" {
  expect obstacle(span_of(0, [none], none), :as_read, none) == :unpinned
  expect obstacle(span_of(0, [none], 5), :rolled_over, none) == :does_not_fit
  expect obstacle(span_of(0, [4], 5), :as_read, none) == :no_room
  expect obstacle(span_of(9, [none], 5), :as_read, none) == :negative
  expect obstacle(span_of(0, [none], 5), :as_read, 4) == :over_max
}

test "a replacement needs a sign of a new meter, between two totals that aren't suspect" {
  fell = span_of(9, [none], 5)
  expect replacement_obstacle(fell) is none
  expect replacement_obstacle(span_of(0, [none], 5)) == :does_not_fit
  expect replacement_obstacle(span_of(0, [none], none)) == :does_not_fit
  expect replacement_obstacle(Span { ..fell, context: Context { is_closing_suspect: true } })
    == :suspect_total
}

test "with nothing missing, a shaped fill isn't refused for what the customer usually uses" {
  var review = without_history(span_of(995, [5, 5], 5))
  review.try_explanation(:rolled_over)
  expect review.try_method(:shaped) fails :nothing_missing
}

test "only the fill that's being tried counts as capped" {
  var review = wednesday(household("M", 50_000, 60_200), 500)
  expect estimates(review) == [500, 300] and review.capped == 1
  if each(false, true) { review.try_method(:flat) } else { review.try_visit() }
  expect review.capped == 0
}

test "a gap is filled right up to the maximum, and with 1 Wh more is offered only a visit" {
  var full = wednesday(household("M", 50_000, 60_200), 400)
  full.try_method(each(Method.all))
  expect estimates(full) == [400, 400]

  var over = wednesday(household("M", 50_000, 60_201), 400)
  expect over.try_method(each(Method.all)) fails :over_max
  expect over.preview.decision == :visit
}

test "an explanation is refused if it leaves too much for the maximum" {
  var review = wednesday(household("M", 99_000, 8800), 199)
  expect review.try_explanation(:rolled_over) fails :over_max
  review.try_explanation(:replaced(99_900, 0))
  expect estimates(review) == [199, 101]
}

type Usage = Int where 0 <= it <= 2

test "the reason for refusing a shaped fill is true of the customer" (
  usual: Usage?,
  today: [Usage?; 3],
) {
  // Monday has the usual readings, and the counter rolls over at the start of Tuesday.
  used = today.sum(wh => Int(wh else 0))
  monday = span_of(none, List<totals.Wh?>.filled(96, usual.map(wh => totals.Wh(wh))), 999)
  tuesday = Span {
    ..span_of(999, today.map(reading => reading.map(wh => totals.Wh(wh))), max(used - 1, 0)),
    start: monday.end(),
  }

  meter = Meter { name: "M", repairs: [Repair.new(monday), Repair.new(tuesday)] }
  var review = Review.new(meter, meter.repairs[1], Zone.new_utc(), none)
  review.try_explanation(:rolled_over) catch refusal {
    expect refusal is :no_room and used == 0 and not today.has(none)
    return
  }

  review.try_method(:shaped) catch refusal {
    expect (refusal is :usually_zero) == (today.has(none) and usual == 0)
    expect (refusal is :no_history) == (today.has(none) and usual is none)
    expect not today.has(none) or usual is none or usual == 0
    return
  }

  expect today.has(none) and usual is some(wh) and wh > 0
}
