import random { Rng }
import ./helpers { one_of }
import ./outline_text { Mistake, read_outline }

test "a unit may have a period after it" {
  items = read_outline("Map 20 min.\n  Pins 1 hr. 30 min\n  Zoom 1 hour and 30 minutes")
  expect items.map(it => (it.item.title, Int(it.item.minutes)))
    == [("Map", 20), ("Pins", 90), ("Zoom", 90)]
}

test "a time that can only partly be read is refused, and so is a branch's that has no unit" {
  text = each("Pins 1h + 30m", "Pins 1 hour, and 30 minutes", "Other 1:30\n  Pins 5m")
  expect read_outline(text) fails Mistake { line_number: 1, .. }
}

test "anything else in a title stays there" {
  items = read_outline("Phase 2\n  Record a 5 min video 30m")
  expect items.map(it => (it.item.title, Int(it.item.minutes)))
    == [("Phase 2", 0), ("Record a 5 min video", 30)]
}

// Returns an amount of time as someone might write it, and its minutes.
fn random_amount(edit rng: Rng) -> (Text, Int) {
  (is_hours, count) = (rng.chance(0.5), 1 + rng.below(40))
  unit = if is_hours {
    one_of(edit rng, ["h", "H", "hr", "hrs", "hour", "Hours"])
  } else {
    one_of(edit rng, ["m", "min", "Min", "mins", "minute", "minutes"])
  }

  text = "{count}{one_of(edit rng, ["", " "])}{unit}{one_of(edit rng, ["", "."])}"
  (text, if is_hours { 60 * count } else { count })
}

test "however a line's times are written, they're all counted or it's refused" (seed: Int) {
  var rng = random.new(seed)
  for _ in 0..20 {
    title = one_of(edit rng, ["Pins", "Phase 2", "Deal 1 hand", "Film a 5 min video", "Fix H2M"])
    amounts = List.filled_by(1 + rng.below(3), _ => random_amount(edit rng))
    joint =
      one_of(edit rng, ["", " ", ", ", "; ", " and ", ", and ", " AND ", " + ", "+", " & ", " – "])
    frame = one_of(edit rng, ["@", "@", "(@)", "[@]", "~@", "@:", "(@).", "@…", "@ #css"])
    is_clock = rng.chance(0.1)
    time: Text = if is_clock { "1:30" } else { amounts.map(it => copy it.0).join(joint) }
    text = "{title} {frame.replace("@", time)}{one_of(edit rng, ["", "\n  Zoom 5m"])}"

    items = read_outline(text) catch mistake {
      expect mistake.line_number == 1 and (is_clock or amounts.size > 1 or frame != "@")
      continue
    }

    expect (items[0].item.title, Int(items[0].item.minutes)) == (title, amounts.sum(it => it.1))
  }
}
