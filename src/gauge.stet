// A line that shows how a grain's light would change if the stage were turned either way. It's
// what the player gains by recognizing a mineral, since for any other it shows just the present.
import extra/tui { Run, Style }
import ./layout { Layout }
import ./notebook { Notebook }
import ./optics { Angle, Grain, Light }
import ./styles { muted }

const notches_each_way = optics.quarter_turn / 2

table bar(light: Light) -> (Str, Style) {
  :dark   => ("_", Style { color: :green, bold: true })
  :dim    => ("▂", Style { color: :green })
  :bright => ("▆", Style { color: :white })
}

// `ground` is none for glass. A narrow gauge has thinner bars, on a second row.
pub fn runs(
  title: Str,
  ground: Grain?,
  angle: Angle,
  book: Notebook,
  plan: Layout = :wide,
) -> List<Run> {
  (bar_columns, heading_end) = if plan == :narrow { (1, "\n ") } else { (2, "") }
  (name, is_known) = match ground {
    none => ("glass", true)
    some(grain) if book.recognizes(grain.mineral) => (grain.mineral.name, true)
    else => ("unknown", false)
  }

  var line: List<Run> = [
    Run { text: " {title.pad_end(11)}", style: muted },
    Run { text: name.pad_end(13) + heading_end },
    Run { text: "z ← ", style: muted },
  ]

  for notches in -notches_each_way..=notches_each_way {
    (mark, style) = bar(ground?.light(optics.turned(angle, notches)) else :dark)
    reading = Run { text: mark.repeat(bar_columns), style }
    if notches == 0 {
      line.extend([Run { text: "[" }, reading, Run { text: "]" }])
    } else {
      line.push(
        if is_known { reading } else { Run { text: "·".repeat(bar_columns), style: muted } }
      )
    }
  }

  line.push(Run { text: " → x", style: muted })
  line
}
