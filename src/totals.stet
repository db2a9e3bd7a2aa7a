// Running totals, and how much a meter counted between two of them.

// Watt-hours, as a reading or on a counter of up to twelve digits.
pub type Wh = Int where 0 <= it <= 999_999_999_999

// `serial` tells one physical meter from its replacement, where the file gives it.
pub data Total { wh: Wh, serial: Text? = none }

// What happened to the counter between two totals.
pub type Explanation = as_read | rolled_over | replaced(old_final: Wh, new_first: Wh)

pub fn parse_wh(text: Str) -> Wh? { Wh.of(try text.parse_digits(10)) }

const powers_of_ten: List<Int> = List.filled_by(12, digits => 10.pow(digits + 1))

// Returns the count at which a counter that shows `wh` next runs out of digits.
pub fn rollover_point(wh: Wh) -> Int {
  claim powers_of_ten.has(result) and wh < result
  claim every power in powers_of_ten {
    if wh < power { result <= power }
  }

  powers_of_ten.first_where(power => wh < power) else panic("a Wh has at most twelve digits")
}

pub fn serials_differ(earlier: Text?, later: Text?) -> Bool {
  earlier is some(before) and later is some(after) and before != after
}

pub fn is_another_meter(opening: Total, closing: Total) -> Bool {
  serials_differ(opening.serial, closing.serial)
}

// Any fall could be called a rollover, and would then bill nearly a whole counter. So the counter
// has to go from the top tenth of its range to the bottom tenth.
pub fn may_have_rolled_over(opening: Total, closing: Total) -> Bool {
  tenth = rollover_point(opening.wh) / 10
  not is_another_meter(opening, closing) and opening.wh >= 9 * tenth and closing.wh < tenth
}

// Serial numbers settle it. Without them, the only sign of a new meter is that the total fell.
pub fn may_be_replaced(opening: Total, closing: Total) -> Bool {
  if opening.serial is none or closing.serial is none { return closing.wh < opening.wh }
  is_another_meter(opening, closing)
}

// The difference between two totals, as the analyst would work it out on paper.
pub spec fn difference(opening: Total, closing: Total, explanation: Explanation) -> Int {
  match explanation {
    :as_read => closing.wh - opening.wh
    :rolled_over => closing.wh + rollover_point(opening.wh) - opening.wh
    :replaced(old_final, new_first) => closing.wh - opening.wh + old_final - new_first
  }
}

// Both totals have a serial number, and they differ.
pub spec fn serial_changed(opening: Total, closing: Total) -> Bool {
  opening.serial is not none and closing.serial is not none and opening.serial != closing.serial
}

// When an explanation may be used, as NOTES.md has it. This calls none of the code that decides.
pub spec fn fits(opening: Total, closing: Total, explanation: Explanation) -> Bool {
  match explanation {
    :as_read => not serial_changed(opening, closing) and opening.wh <= closing.wh
    :rolled_over => not serial_changed(opening, closing) and any range in powers_of_ten {
      9 * range <= 10 * opening.wh < 10 * range and 10 * closing.wh < range
    }
    :replaced(old_final, new_first) => {
      lacks_serial = opening.serial is none or closing.serial is none
      (serial_changed(opening, closing) or lacks_serial and closing.wh < opening.wh)
        and opening.wh <= old_final
        and new_first <= closing.wh
    }
  }
}

// Returns what was counted from one total to the next, or none if the explanation doesn't fit them.
pub fn counted(opening: Total, closing: Total, explanation: Explanation) -> Size? {
  claim if result is some(wh) { wh == difference(opening, closing, explanation) }
  claim (result is not none) == fits(opening, closing, explanation)

  // A rollover never bills a whole counter for a small step back. It comes to something, but less
  // than a quarter of the fall.
  claim if explanation is :rolled_over and result is some(wh) {
    0 < 4 * wh < opening.wh - closing.wh
  }

  // One meter whose total didn't fall has its plain difference, and can't be explained any other
  // way.
  claim if opening.serial == closing.serial and opening.wh <= closing.wh {
    (result is not none) == (explanation is :as_read)
  }

  // The totals of two meters are never subtracted from each other.
  claim if opening.serial is some(before) and closing.serial is some(after) and before != after {
    result is none or explanation is :replaced(_, _)
  }

  match explanation {
    :as_read => {
      if is_another_meter(opening, closing) { return none }
      Size.of(closing.wh - opening.wh)
    }
    :rolled_over => {
      if not may_have_rolled_over(opening, closing) { return none }
      rollover_point(opening.wh) - opening.wh + closing.wh
    }
    :replaced(old_final, new_first) => {
      if not may_be_replaced(opening, closing) { return none }
      on_old_meter = try Size.of(old_final - opening.wh)
      on_new_meter = try Size.of(closing.wh - new_first)
      on_old_meter + on_new_meter
    }
  }
}
