import ./fixtures { household }
import ./review { Review }

fn drawing(thursday_total: Wh, size: (Int, Int)) -> List<Text> {
  meter = household("M", 50_000, thursday_total)
  current = Review.new(meter, meter.repairs[2], Zone.new_utc(), none)
  var frame = Frame.new(size)
  Chart.new(meter, current.preview, current.days[0], Zone.new_utc()).draw(edit frame)
  frame.text().lines().map(line => Text(line.trim_end()))
}

test "the fill is drawn above the usual day and the comparable ones, to one scale" {
  expect drawing(60_200, (72, 8)).join("\n") == """
               ^ the gap  peak 600 Wh a quarter-hour, 1 day not shown
                             ▃
    Wed  4 Mar ▃▃▃▃▃▃▃▃▃▃▃▃▃▃█▃▃▃▃▃▃▃▃▃▃▃▃▃▃▃▃▃▃▃▃▃▃▃▃▃▃▃▃▃▃▃▃▃       800 Wh
               00    03    06^   09    12    15    18    21

    Usual      ▃▃▃▃▃▃▃▃▃▃▃▃▃▃▆▃▃▃▃▃▃▃▃▃▃▃▃▃▃▃▃▃▃▃▃▃▃▃▃▃▃▃▃▃▃▃▃▃       400 Wh

    Tue  3 Mar ▃▃▃▃▃▃▃▃▃▃▃▃▃▃▆▃▃▃▃▃▃▃▃▃▃▃▃▃▃▃▃▃▃▃▃▃▃▃▃▃▃▃▃▃▃▃▃▃       400 Wh
    """
}

test "a wide screen has a bar for each quarter-hour" {
  expect drawing(60_200, (120, 10))[2].contains("▃▃█▆▃▃")
}

test "a gap that can't be filled is drawn as unknown, and a fill of nothing as zero" {
  expect drawing(59_399, (120, 10))[2].contains("▆??▆")
  expect drawing(59_399, (120, 10))[2].ends_with("missing")
  expect drawing(59_400, (120, 10))[2].contains("▆__▆")
}

test "the peak on a narrow screen is a quarter-hour's, and not an average of two" {
  expect drawing(60_200, (80, 10))[0].contains("peak 600 Wh a quarter-hour")
}

type Left = Int where 0 <= it <= 5000
type Columns = Int where 60 <= it <= 200

test "at any width, the peak is the largest value on the days that are drawn" (
  left: Left,
  columns: Columns,
) {
  // The earlier days peak at 300 Wh, and three quarters of what's left goes to 07:00.
  peak = max(300, left * 3 / 4)
  expect drawing(59_400 + left, (columns, 12))[0].contains("peak {peak.with_commas()} Wh")
}
