// The notebook beside the dish: one cell's measurements, and the totals for the whole dish.
import ./dish { whole_stock }
import ./notes { Bar, Beat, CellNotes, Count, Notes }
import ./patch { Protein }
import ./rhythm { Sample, most_samples }
import ./watch { clear_percent }

pub view CellPage(cell: CellNotes?) {
  <section aria-label="The chosen cell">
    if cell is some(chosen) {
      <h2>"Cell {chosen.id}" <small>" Point at another to read it"</small></h2>
      <p class="lineage muted">{chosen.lineage()}</p>
      <p class="status-line">{chosen.sentence()}</p>
      if chosen.stalemate is some(stalemate) { <p class="stalemate">{stalemate.advice()}</p> }
      if chosen.status != :uncuttable { <Bars bars={chosen.bars}/> }
      <Pulse samples={chosen.samples} beat={chosen.beat}/>
      for count in chosen.counts { <Tally count={count}/> }
    } else {
      <h2>"No cells yet"</h2>
      <p class="muted">"Drag in the dish to draw one. Rods, loops, stars and blobs all work."</p>
    }
  </section>
}

// The chart's foot is at 50% of the lining's average, and its top at 125%.
fn height_of(percent: Int) -> F64 { F64(percent.clamp(53, 125) - 50) * 0.72 }

view Bars(bars: List<Bar>) {
  width = 300.0 / F64(max(bars.size, 1))

  <figure class="bars">
    <svg viewBox="0 0 300 54" role="img" aria-label="The averages along {bars.size} parallel cuts">
      for at, bar in bars key at {
        <rect
          class.lowest={bar.is_lowest}
          x={(F64(at) + 0.1) * width}
          y={54.0 - height_of(bar.percent)}
          width={width * 0.8}
          height={height_of(bar.percent)}
        />
      }
      <line
        x1="0"
        x2="300"
        y1={54.0 - height_of(clear_percent)}
        y2={54.0 - height_of(clear_percent)}
      />
    </svg>
    <figcaption>"Average MinD at each cut, and the {clear_percent}% mark"</figcaption>
  </figure>
}

view Pulse(samples: List<Sample>, beat: Beat) {
  <figure class="pulse">
    <svg viewBox="0 0 300 40" role="img" aria-label="The proteins attached at one tip, over time">
      <polyline class="min_d" points={points_of(samples, :min_d)}/>
      <polyline class="min_e" points={points_of(samples, :min_e)}/>
    </svg>
    <figcaption>{beat.sentence()}</figcaption>
  </figure>
}

// The newest sample is at the right edge.
fn points_of(samples: [Sample], protein: Protein) -> Text {
  top = F64(max(samples.map(sample => sample.min_d).max() else 0, 600))
  var points = ""
  for at, sample in samples {
    x = 300.0 * F64(at + most_samples - samples.size) / F64(most_samples - 1)
    level = if protein == :min_d { sample.min_d } else { sample.min_e }
    points.add("{x.to_fixed(1)},{(38.0 - 36.0 * F64(level) / top).to_fixed(1)} ")
  }

  points
}

view Tally(count: Count) {
  (free, attached) = (count.census.free, count.census.attached)

  <div class="tally">
    <p>
      <b class={count.protein.name}>{count.protein.label}</b>
      <span class="dose muted">" {count.percent.with_commas()}% of usual dose"</span>
      <span>" {count.supplied.with_commas()} supplied"</span>
    </p>
    <Gauge protein={count.protein} part={attached} whole={count.supplied}/>
    <p class="muted">
      <span>"{attached.with_commas()} attached"</span> <span>" + {free.with_commas()} free"</span>
    </p>
  </div>
}

view Gauge(protein: Protein, part: Int, whole: Int) {
  <div class="gauge {protein.name}" aria-hidden="true">
    <div style.width="{F64(part) * 100.0 / F64(max(whole, 1))}%"></div>
  </div>
}

pub view DishPage(notes: Notes) {
  <section aria-label="The dish">
    <h2>
      "In the flasks" <small>" {notes.cell_count.with_noun("cell", "cells")} in the dish"</small>
    </h2>
    <div class="flasks">
      for protein in Protein.all {
        left = notes.flasks.of(protein)
        <div class="tally">
          <p><b class={protein.name}>{protein.label}</b> <span>" {left.with_commas()}"</span></p>
          <Gauge protein={protein} part={left} whole={whole_stock.of(protein)}/>
        </div>
      }
    </div>
    if notes.last_division is some(division) {
      <div class="shares muted">
        <p>"Cell {division.mother} was the last to divide:"</p>
        for protein in Protein.all {
          (first, second) = (division.shares.0.of(protein), division.shares.1.of(protein))
          <p>
            <b class={protein.name}>{protein.label}</b>
            <span>
              " {division.supplied.of(protein).with_commas()} = {first.with_commas()} + {second.with_commas()}"
            </span>
          </p>
        }
      </div>
    }
  </section>
}
