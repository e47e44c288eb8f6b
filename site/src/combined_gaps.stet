// A chart of how long after one session each later one can be, given all of the gaps.
import ../../share/protocol { SessionName, days_text }
import ../../src/gaps { Combined }

pub view CombinedGaps(sessions: [SessionName], combined: [Combined]) {
  var chosen = 0
  live from = min(@chosen, sessions.size - 2)
  live pairs = combined.filter(pair => pair.from == @from and pair.to < sessions.size)
  live length = chart_length(@pairs)
  live step = tick_step(@length)

  <section class="card stack">
    <div class="row heading">
      <h2>"All the gaps together"</h2>
      <label class="origin end">
        "Days after"
        <select value={edit @chosen}>
          for i in 0..sessions.size - 1 { <option value={i}>{sessions[i]}</option> }
        </select>
      </label>
    </div>
    <ul class="chart">
      for pair in @pairs key pair.to {
        last = pair.most else @length - 1
        <li>
          <p><b>{sessions[pair.to]}</b> " " <small>{days_text(pair.least, pair.most)}</small></p>
          <div class="track">
            <span
              class="bar"
              class.endless={pair.most is none}
              style.left="{percent(pair.least, @length)}%"
              style.width="{percent(last - pair.least + 1, @length)}%"
            ></span>
          </div>
        </li>
      }
      <li aria-hidden="true">
        <div class="axis">
          for tick in 0..@length.ceil_div(@step) {
            <span style.left="{percent(2 * tick * @step + 1, 2 * @length)}%">{tick * @step}</span>
          }
        </div>
      </li>
    </ul>
  </section>
}

// The number of days across the chart, which leaves some room after the last bar.
fn chart_length(pairs: [Combined]) -> Int {
  furthest = pairs.map(pair => pair.most else pair.least).max() else 0
  furthest + furthest / 8 + 2
}

// The days between the axis's numbers, so that there are at most 14 of them.
fn tick_step(length: Int) -> Int {
  [1, 2, 5, 10, 25, 50, 100, 250, 1_000].first_where(step => length <= 14 * step) else 5_000
}

fn percent(part: Int, whole: Int) -> F64 { 100.0 * F64(part) / F64(whole) }
