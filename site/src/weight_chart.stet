// An object's weight over time, on a band for each bath that it has been in. Positions are
// percentages, so the chart fits any width without stretching its text.
import locale
import ../../src/records { StayLine, WeighingLine }
import ./object_parts { grams_text }
import ./scales { DayScale }
import ./tank_parts { wax_opacity }

// The weights span this part of the chart's height, which leaves room for the bands' labels.
const highest = 22.0
const lowest = 90.0

data Point { x: F64, y: F64, label: Text }

fn points(lines: [WeighingLine], days: DayScale) -> List<Point> {
  least = lines.map(line => line.grams.units).min() else 0
  range = (lines.map(line => line.grams.units).max() else 0) - least
  lines.map(line => {
    share = if range == 0 { 0.5 } else { F64(line.grams.units - least) / F64(range) }
    Point {
      x: days.middle_of(line.day),
      y: lowest - share * (lowest - highest),
      label: "{grams_text(line.grams)} on {locale.date(line.day)}",
    }
  })
}

pub view WeightChart(weighings: [WeighingLine], stays: [StayLine]) {
  live standing = weighings.filter(line => line.strike is none)

  first = stays.first()?.first_day else return
  last = stays.last()?.last_day else return
  lightest = @standing.map(line => line.grams).min() else return
  heaviest = @standing.map(line => line.grams).max() else return
  days = DayScale { first, last }
  dots = points(@standing, days)

  <figure class="weight-chart">
    <div class="weight-axis muted number" class.single={lightest == heaviest}>
      <span>{grams_text(heaviest)}</span>
      if lightest != heaviest { <span>{grams_text(lightest)}</span> }
    </div>
    <svg role="img" aria-label="Its weight over time. The table below has the same figures.">
      for i, stay in stays key i { <Band stay={stay} days={days}/> }
      for i, dot in dots key i {
        if dots.get(i + 1) is some(next) {
          <line x1="{dot.x}%" y1="{dot.y}%" x2="{next.x}%" y2="{next.y}%"/>
        }
        <circle cx="{dot.x}%" cy="{dot.y}%" r="3.5" data-tip={dot.label}/>
      }
    </svg>
    <figcaption class="muted">
      <span>{locale.date(first)}</span><span>{locale.date(last)}</span>
    </figcaption>
  </figure>
}

view Band(stay: StayLine, days: DayScale) {
  live left = days.middle_of(stay.first_day)
  live width = days.middle_of(stay.last_day) - @left

  <rect x="{@left}%" width="{@width}%" height="100%" opacity={wax_opacity(stay.strength) / 2.0}/>
  if @width >= 9.0 { <text x="{@left}%" dx="6" y="16">"{stay.strength}%"</text> }
}
