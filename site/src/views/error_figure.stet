// Draws the overall error to scale, against its limit. rules/breakdown.stet explains the figure.
import ../rules/breakdown { Breakdown, Edge }
import ../rules/budget { Budget }
import ../rules/units { as_float }
import ../wording
import ./marks

const width = 640.0
const axis_y = 176.0
const side_margin = 44.0
const tallest = 146.0

// A shorter edge has no room for a label, and is only in the list beside the figure.
const shortest_labeled = 42.0

// Turns nanometers into the drawing's units.
data Frame { origin_x: F64, scale: F64 }

fn Frame.x(self, nm: F64) -> F64 { (@origin_x + nm * @scale).round() }

fn Frame.y(self, nm: F64) -> F64 { (axis_y - nm * @scale).round() }

fn frame_for(edges: [Edge], rightmost: F64) -> Frame {
  var left = 0.0, top = 0.0
  for edge in edges { (left, top) = (min(left, edge.to.x), max(top, edge.to.y)) }

  across = (width - 2.0 * side_margin) / (max(rightmost, 0.001) - left)
  scale = if top * across > tallest { tallest / top } else { across }
  Frame { origin_x: (width - (rightmost + left) * scale) / 2.0, scale }
}

pub view ErrorFigure(budget: Budget, parts: Breakdown) {
  edges = breakdown.fan(parts.legs)
  frame = frame_for(edges, as_float(max(parts.total, budget.limit)))
  (start, joint) = (frame.x(0.0), frame.x(as_float(parts.independent)))
  (end, limit) = (frame.x(as_float(parts.total)), frame.x(as_float(budget.limit)))

  <svg
    viewBox="0 0 {width} 212"
    role="img"
    aria-label="The overall error of {parts.total} nm, drawn against the limit of {budget.limit} nm"
  >
    <rect
      class="gap"
      class.over={parts.total > budget.limit}
      x={min(end, limit)}
      y={axis_y - 40.0}
      width={(limit - end).abs()}
      height="52"
    />
    <line class="axis" x1={start} y1={axis_y} x2={max(end, limit)} y2={axis_y}/>
    for i, edge in edges key i { <Triangle budget={budget} edge={edge} frame={frame}/> }
    <line class="independent" x1={start} y1={axis_y} x2={joint} y2={axis_y}/>
    if parts.fixed > 0 {
      <line class="fixed" x1={joint} y1={axis_y} x2={end} y2={axis_y}/>
    }
    <line class="limit" x1={limit} y1={axis_y - 72.0} x2={limit} y2={axis_y + 12.0}/>
    <circle class="dot" cx={start} cy={axis_y} r="3.5"/>
    <circle class="dot end" cx={end} cy={axis_y} r="5"/>
    <text class="limit-label" x={limit} y={axis_y - 80.0}>"Limit"</text>
    if joint - start > 130.0 {
      <text x={(start + joint) / 2.0} y={axis_y + 26.0}>"Root sum of squares"</text>
    }
    if end - joint > shortest_labeled {
      <text x={(joint + end) / 2.0} y={axis_y + 26.0}>"Fixed"</text>
    }
  </svg>
}

view Triangle(budget: Budget, edge: Edge, frame: Frame) {
  (x1, y1) = (frame.x(edge.from.x), frame.y(edge.from.y))
  (x2, y2) = (frame.x(edge.to.x), frame.y(edge.to.y))
  length = (x2 - x1).hypot(y2 - y1)

  <g style.color={marks.source_color(budget, edge.leg.source)}>
    <polygon points="{frame.x(0.0)},{axis_y} {x1},{y1} {x2},{y2}"/>
    <line class="leg" x1={x1} y1={y1} x2={x2} y2={y2}/>
    if length > shortest_labeled {
      // The label stands off the middle of the edge, on the side that faces away from the fan.
      (out_x, out_y) = ((y2 - y1) / length, (x1 - x2) / length)
      <text
        class="leg-label"
        class.before={out_x < 0.0}
        x={(x1 + x2) / 2.0 + out_x * 10.0}
        y={(y1 + y2) / 2.0 + out_y * 12.0 + 2.0}
      >
        {wording.source(budget, edge.leg.source)}
      </text>
    }
  </g>
}
