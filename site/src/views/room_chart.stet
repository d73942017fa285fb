// Explains a row's room, in words and as a curve of the overall error against the row's own.
import ../rules/curve { Sample }
import ../rules/report { Line }
import ../rules/totals
import ../rules/units { Nm, as_float }
import ../wording
import ../workspace
import ./marks

const left = 46.0
const right = 316.0
const top = 16.0
const bottom = 116.0

data Axes { widest: Nm, lowest: Nm, highest: Nm }

fn axes_for(samples: [Sample], limit: Nm) -> Axes {
  var axes = Axes { widest: 0.001, lowest: limit, highest: limit + 0.001 }
  for sample in samples {
    axes.widest = max(axes.widest, sample.own)
    axes.lowest = min(axes.lowest, sample.overall)
    axes.highest = max(axes.highest, sample.overall)
  }

  axes
}

fn Axes.x(self, own: Nm) -> F64 {
  to_tenths(left + (right - left) * as_float(own) / as_float(@widest))
}

fn Axes.y(self, overall: Nm) -> F64 {
  to_tenths(bottom - (bottom - top) * as_float(overall - @lowest) / as_float(@highest - @lowest))
}

fn to_tenths(x: F64) -> F64 { (x * 10.0).round() / 10.0 }

pub view RoomChart(line: Line) {
  live samples = curve.samples(workspace.budget, line)

  <section>
    <h3>"Room to grow"</h3>
    <p class="about-room">{wording.about_room(line)}</p>
    if not @samples.is_empty() { <Curve line={line} samples={@samples}/> }
    if wording.about_standing(line) is some(sentence) {
      <p
        class="about-standing"
        class.danger={line.standing is :over(_)}
        class.warning={line.standing is :beyond_room(_)}
      >
        {sentence}
      </p>
    }
    if totals.feed(workspace.budget, line.id, none) is some(feed) and feed.is_corrected() {
      <p class="about-corrections muted">
        "After the corrections above it, {units.rounded_up(feed.term().size)} nm of it is left."
      </p>
    }
  </section>
}

view Curve(line: Line, samples: [Sample]) {
  (limit, overall) = (workspace.budget.limit, totals.overall_error(workspace.budget))
  axes = axes_for(samples, limit)
  points = samples.map(it => "{axes.x(it.own)},{axes.y(it.overall)}").join(" ")

  <svg
    viewBox="0 0 324 142"
    role="img"
    aria-label="The overall error against this row's error"
    style.color={marks.kind_color(workspace.budget, line.row.kind)}
  >
    <rect
      class="beyond"
      x={left}
      y={top - 6.0}
      width={right - left}
      height={axes.y(limit) - top + 6.0}
    />
    <line class="limit" x1={left} y1={axes.y(limit)} x2={right} y2={axes.y(limit)}/>
    <text class="before" x={left - 6.0} y={axes.y(limit) + 4.0}>"Limit"</text>
    if axes.y(limit) < bottom - 14.0 {
      <text class="before" x={left - 6.0} y={bottom + 4.0}>"{axes.lowest}"</text>
    }
    <line class="base" x1={left} y1={bottom + 8.0} x2={right} y2={bottom + 8.0}/>
    <text x={left} y="139">"0"</text>
    <text x={(left + right) / 2.0} y="139">"Overall error by this row’s, nm"</text>
    <text class="before" x={right} y="139">"{axes.widest}"</text>
    if line.row.allowance.amount() is some(amount) and amount <= axes.widest {
      <line
        class="allowance"
        x1={axes.x(amount)}
        y1={top - 6.0}
        x2={axes.x(amount)}
        y2={bottom + 8.0}
      />
      <text x={axes.x(amount)} y="6">"Allowance"</text>
    }
    <polyline points={points}/>
    if line.ceiling is some(ceiling) {
      <circle class="ceiling" cx={axes.x(ceiling)} cy={axes.y(limit)} r="4"/>
    }
    <circle class="today" cx={axes.x(line.error)} cy={axes.y(overall)} r="5"/>
    <text class="before today-label" x={axes.x(line.error) - 4.0} y={axes.y(overall) - 9.0}>
      "Today"
    </text>
  </svg>
}
