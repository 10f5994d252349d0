// Someone's evening as a bar: the time that they've spent, and a piece for each thing that's left
// to read or do, in the order of their card.
import ./agenda { Step }
import ./workload { Workload }

pub view TimeBar(workload: Workload, steps: [Step]) {
  whole = F64(max(workload.available, workload.minutes()))

  // The figures beside the bar say the same, so a screen reader can skip it.
  <div class="bar" aria-hidden="true">
    if workload.spent > 0 {
      <span
        class="piece spent"
        style.width="{100.0 * F64(workload.spent) / whole}%"
        data-tip="Spent already, {workload.spent} min"
      ></span>
    }
    for step in steps {
      item = step.item
      if item.minutes == 0 { continue }
      verb = if item.kind == :branch { "Read up on " } else { "" }
      <span
        class="piece"
        class.reading={item.kind == :branch}
        style.width="{100.0 * F64(item.minutes) / whole}%"
        data-tip="{verb}{item.title}, {item.minutes} min"
      ></span>
    }
    if workload.minutes_over() > 0 {
      <span class="overrun" style.width="{100.0 * F64(workload.minutes_over()) / whole}%"></span>
    }
  </div>
}
