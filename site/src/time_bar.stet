// Someone's evening as a bar: the time that they've spent, and a piece for each thing that's left
// to read or do, in the order of their card.
import ./agenda { Step }

pub view TimeBar(spent: Int, steps: [Step], available: Int) {
  minutes = spent + steps.sum(step => step.item.minutes)
  whole = F64(max(available, minutes))

  // The figures beside the bar say the same, so a screen reader can skip it.
  <div class="bar" aria-hidden="true">
    if spent > 0 {
      <span
        class="piece spent"
        style.width="{100.0 * F64(spent) / whole}%"
        data-tip="Spent already, {spent} min"
      ></span>
    }
    for step in steps {
      item = step.item
      if item.minutes == 0 { continue }
      verb = if item.kind == :branch { "Read up on " } else { "" }
      <span
        class="piece"
        class.reading={item.kind == :branch}
        style.width="{100.0 * F64(item.minutes) / whole}%"
        data-tip="{verb}{item.title}, {item.minutes} min"
      ></span>
    }
    if minutes > available {
      <span class="overrun" style.width="{100.0 * F64(minutes - available) / whole}%"></span>
    }
  </div>
}
