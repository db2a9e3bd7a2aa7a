// Reads what the program left in its folder.
import csv
import server/scenarios

pub data SeriesRow {
  meter: Text,
  start: Text,
  wh: Int?,
  quality: Text,
  method: Text,
  explanation: Text,
  state: Text,
  decided: Text,
}

pub SeriesRow is csv.Csv

pub data Referral { meter: Text, action: Text, problem: Text }
pub Referral is csv.Csv

pub fn exported(name: Str) -> Text {
  scenarios.read_file("work/{name}") else panic("it wasn't exported")
}

pub fn series() -> List<SeriesRow> { csv.decode<SeriesRow>(exported("series.csv"), ',') }

pub fn referrals() -> List<Referral> { csv.decode<Referral>(exported("referrals.csv"), ',') }

// Returns the first line of series.csv for that local time, such as "2026-03-03T00:45".
pub fn line_at(time: Str) -> Text {
  exported("series.csv").lines().first_where(line => line.contains(",{time}:"))
    else panic("no row has that time")
}

fn estimates_in(rows: [SeriesRow]) -> List<Int> {
  rows
    .filter(row => row.quality == "estimated")
    .map(row => row.wh else panic("an estimate is blank"))
}

pub fn estimates() -> List<Int> { estimates_in(series()) }

pub fn on_the_hour() -> List<SeriesRow> { series().filter(row => row.start.contains(":00:00+")) }

pub fn state_by_hour() -> List<Text> { on_the_hour().map(row => row.state) }

// Describes each referral, as in "visit: fell silent".
pub fn referred() -> List<Text> { referrals().map(row => "{row.action}: {row.problem}") }

// Describes each meter's decided gap, as in "Ash batch 20 60".
pub fn decided() -> List<Text> {
  rows = series().filter(row => row.decided != "")
  rows.chunks_by(row => row.meter).map(gap => {
    ([gap[0].meter, gap[0].decided] + estimates_in(gap).map(wh => "{wh}")).join(" ")
  })
}
