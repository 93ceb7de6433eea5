// A line that shows how a grain's light would change if the stage were turned either way. It's
// what the player gains by recognizing a mineral, since for any other it shows just the present.
import extra/tui { Run, Style }
import ./notebook { Notebook }
import ./optics { Angle, Grain, Light }

const notches_each_way = optics.quarter_turn / 2
const muted = Style { dim: true }

table bar(light: Light) -> (Str, Style) {
  :dark   => ("__", Style { color: :green, bold: true })
  :dim    => ("▂▂", Style { color: :green })
  :bright => ("▆▆", Style { color: :white })
}

// `ground` is none for glass.
pub fn runs(title: Str, ground: Grain?, angle: Angle, book: Notebook) -> List<Run> {
  (name, is_known) = match ground {
    none => ("glass", true)
    some(grain) if book.recognizes(grain.mineral) => (grain.mineral.name, true)
    else => ("unknown", false)
  }

  var line: List<Run> = [
    Run { text: " {title.pad_end(11)}", style: muted },
    Run { text: name.pad_end(13) },
    Run { text: "z ← ", style: muted },
  ]

  for notches in -notches_each_way..=notches_each_way {
    (text, style) = bar(ground?.light(optics.turned(angle, notches)) else :dark)
    if notches == 0 {
      line.extend([Run { text: "[" }, Run { text, style }, Run { text: "]" }])
    } else {
      line.push(if is_known { Run { text, style } } else { Run { text: "··", style: muted } })
    }
  }

  line.push(Run { text: " → x", style: muted })
  line
}
