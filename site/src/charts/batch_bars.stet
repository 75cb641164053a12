// Bars that are stacked by installation year, with the oldest batch at the bottom.
import ../model/count { Count }
import ../model/fleet { Batch }
import ../model/years { PastYear, Year, all_years, first_year, past_year_count }
import ../spotlight
import ./scale { Scale }

const bar_share = 0.84

pub data Segment { year: Year, batch_year: PastYear, top: Int, amount: Int }

// `measure` gives a year's amount for each of the batches.
pub fn stack(batches: [Batch], measure: fn(Year) -> List<Count>) -> List<Segment> {
  var segments = List<Segment>()
  for year in all_years {
    amounts = measure(year)
    var top = 0
    for i, batch in batches {
      if batch.year > year { continue }
      amount = amounts[i]
      top += amount
      segments.push(Segment { year, batch_year: batch.year, top, amount })
    }
  }

  segments
}

// How far a batch's color is from the oldest's to the newest's, as a percentage.
pub fn newness(batch_year: PastYear) -> Int {
  100 * (batch_year - first_year) / (past_year_count - 1)
}

// A click on a segment is a shortcut. The keyboard selects a batch in the BatchPicker.
pub view BatchBars(scale: Scale, segments: [Segment]) {
  width = scale.column_width() * bar_share

  for segment in segments key (segment.year, segment.batch_year) {
    is_chosen = spotlight.batch_year == segment.batch_year
    <rect
      role="presentation"
      class.chosen={is_chosen}
      class.faded={not is_chosen and spotlight.batch_year is not none}
      data-year={segment.year}
      data-batch={segment.batch_year}
      x="{scale.center(segment.year) - width / 2.0}%"
      y="{scale.y(segment.top)}%"
      width="{width}%"
      height="{scale.height(segment.amount)}%"
      style.--newness="{newness(segment.batch_year)}%"
      on.click={spotlight.toggle_batch(segment.batch_year)}
    />
  }
}
