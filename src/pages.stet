// The pages that open over the slice.
import extra/term_ui as ui
import extra/tui { Run, Style }
import ./eyepiece
import ./notebook { Notebook }
import ./optics { Grain, Mineral }
import ./picture

const muted = Style { dim: true }

pub fn notebook_entries(book: Notebook) {
  for mineral in Mineral.all {
    studied = book.grains_studied(mineral)
    if studied == 0 {
      ui.label("······ Not yet found", style: muted)
      ui.label("")
    } else if book.recognizes(mineral) {
      entry(mineral, "{mineral}, {footing_text(mineral)}", notebook.field_note(mineral))
    } else {
      entry(
        mineral,
        "A sketch, with no name yet",
        "Stand on another like it while it's fully dark.",
      )
    }
  }
}

fn entry(mineral: Mineral, heading: Str, note: Str) {
  ui.styled_text(
    swatch(mineral) + [Run { text: " {heading}", style: Style { bold: true } }],
    wraps: false,
  )
  ui.styled_text(swatch(mineral) + [Run { text: " {note}", style: Style {} }], wraps: false)
}

// Each of the mineral's colors at its brightest.
fn swatch(mineral: Mineral) -> List<Run> {
  List.filled_by(3, id => {
    color = picture.grain_color(Grain { id, mineral, extinction: 0 }, optics.quarter_turn / 2)
    Run { text: "██", style: Style { color: eyepiece.terminal_color(color) } }
  })
}

fn footing_text(mineral: Mineral) -> Text {
  if mineral == :garnet { return "always safe" }
  "safe for {mineral.leeway * optics.notch_degrees}° on each side of dark"
}
