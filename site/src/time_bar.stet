// Someone's evening as a bar, with a piece for each thing that they read or do.
import ./bundle { Bundle }
import ./outline { Outline }

pub view TimeBar(outline: Outline, bundle: Bundle, available: Int) {
  whole = F64(max(available, bundle.minutes()))

  // The figures beside the bar say the same, so a screen reader can skip it.
  <div class="bar" aria-hidden="true">
    for at in bundle.steps() key at {
      item = outline.rows[at].item
      if item.minutes == 0 { continue }
      verb = if item.kind == :branch { "Read up on " } else { "" }
      <span
        class="piece"
        class.reading={item.kind == :branch}
        style.width="{100.0 * F64(item.minutes) / whole}%"
        data-tip="{verb}{item.title}, {item.minutes} min"
      ></span>
    }
    if bundle.minutes() > available {
      <span
        class="overrun"
        style.width="{100.0 * F64(bundle.minutes() - available) / whole}%"
      ></span>
    }
  </div>
}
