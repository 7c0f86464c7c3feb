// A chart of the smaller daughter's share against her mother's patches.
import ./record { Row, near_percent }

// The edges of the plot, in the picture's own units. The rest is for the axes' labels.
const left = 46.0
const right = 284.0
const top = 8.0
const bottom = 104.0

// The smaller daughter gets from a fifth to a half.
const percent_marks = [20, 30, 40, 50]

fn y_of(percent: Int) -> F64 { bottom - (bottom - top) * F64(percent - 20) / 30.0 }

// Five round numbers from 0, of which the last is no less than the largest mother.
fn patch_marks(rows: [Row]) -> List<Int> {
  stride = 250 * (rows.map(row => row.patches).max() else 1).ceil_div(1000)
  List.filled_by(5, k => k * stride)
}

fn x_of(patches: Int, marks: [Int]) -> F64 {
  left + (right - left) * F64(patches) / F64(marks[marks.size - 1])
}

pub view Chart(rows: List<Row>) {
  marks = patch_marks(rows)

  <svg
    class="chart"
    viewBox="0 0 300 136"
    role="img"
    aria-label="The smaller daughter's percentage, against her mother's patches"
  >
    <rect x={left} y={top} width={right - left} height={y_of(near_percent) - top}/>
    <text class="near" x={right - 3.0} y={y_of(near_percent) - 4.0} text-anchor="end">
      "near the middle"
    </text>
    for percent in percent_marks {
      <line x1={left} x2={right} y1={y_of(percent)} y2={y_of(percent)}/>
      <text class="percent" x={left - 4.0} y={y_of(percent) + 4.0} text-anchor="end">
        "{percent}%"
      </text>
    }
    for patches in marks {
      x = x_of(patches, marks)
      <line x1={x} x2={x} y1={top} y2={bottom}/>
      <text class="patches" x={x} y={bottom + 14.0} text-anchor="middle">
        {patches.with_commas()}
      </text>
    }
    <text class="axis" transform="translate(10 56) rotate(-90)" text-anchor="middle">
      "Smaller daughter"
    </text>
    <text class="axis" x={(left + right) / 2.0} y="133" text-anchor="middle">
      "Mother's patches"
    </text>
    for row in rows {
      <circle
        class.near={row.is_near_middle()}
        cx={x_of(row.patches, marks)}
        cy={y_of(row.percent)}
        r="3"
      />
    }
  </svg>
}
