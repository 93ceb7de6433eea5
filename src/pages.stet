// The pages that open over the slice.
import extra/term_ui as ui
import extra/tui { Run, Style }
import ./app { App, Page }
import ./bests { Score }
import ./controls
import ./eyepiece { Look }
import ./notebook { Notebook }
import ./optics { Grain, Mineral }
import ./picture
import ./slice_id { SliceId }
import ./styles { bold, muted, warning }
import ./wording

// The name of the part of a page that scrolls.
const scroller = "lines"

const keys: [(Str, Str); 8] = [
  ("arrows, h j k l", "walk, or with Shift dash to the next grain"),
  ("z  x", "turn the stage by 5°, one way or the other"),
  ("u", "take back your last turn, and any steps since"),
  ("n", "open the notebook"),
  ("b", "list your best crossings"),
  ("t", "show a trail for the next leg of the best way"),
  ("r", "start this slice again"),
  ("q", "quit"),
]

const goal = "You're a mote on a slice of rock, between crossed polarizing filters. Cross it from left to right. You can stand only on grains that are dark or dim."
const stencil_key = "Filled-in grains are bright, however they look on your terminal. You can stand only on what isn't filled in."

const paragraphs: [Str; 2] = [
  "Each grain goes dark once in every quarter turn of the stage, at its own angle. Turn to open your neighbors, but the stage stops short of making your own grain bright. Round garnets are always dark, and striped twins are stairs. There's always a way across, and par is its fewest turns.",
  "Stand on two grains of a mineral while they're fully dark, and you'll recognize it. The gauges then show how far to turn for any grain of it. The pieces of a crystal count as one, even if they lie apart.",
]

pub fn show(edit game: App, page: Page, look: Look, is_unsaved: Bool) {
  ui.dialog("page", title_of(page, game.notebook), width: :fixed(80), () => {
    match page {
      :help => ui.scroll(scroller, height: :fit, () => help(look))
      :notebook => ui.scroll(scroller, height: :fit, () => notebook_entries(game.notebook))
      :bests => best_crossings(game.bests.listed(game.slice_id.seed))
    }

    controls.handle_page_keys(edit game, page, scroller)

    // The page may cover the picture's own warning.
    ui.row(() => {
      ui.column(width: :fill, () => ui.key_help())
      if is_unsaved { ui.label(wording.unsaved_text, style: warning) }
    })
  })
}

fn title_of(page: Page, book: Notebook) -> Text {
  match page {
    :help => "When the Crystals Go Dark"
    :notebook => "Notebook: {book.recognized_count()} of {Mineral.all.size} minerals"
    :bests => "Best crossings"
  }
}

fn help(look: Look) {
  ui.text(goal)
  if look == :stencil { ui.text(stencil_key) }

  for paragraph in paragraphs {
    ui.label("")
    ui.text(paragraph)
  }

  // A stencil's help is longer, and with this row it wouldn't fit 80 by 24.
  if look != :stencil { ui.label("") }
  for (key, action) in keys {
    ui.styled_text([Run { text: key.pad_end(17), style: bold }, Run { text: action }])
  }
}

// There may be thousands, so only those in view are laid out.
fn best_crossings(listed: [MapEntry<SliceId, Score>]) {
  if listed.is_empty() {
    return ui.text("No bests yet. Get across a slice to set one.")
  }

  ui.scroll_list(scroller, listed.size, height: :fit, index => {
    (slice_id, best) = (listed[index].key, listed[index].value)
    heading = "Seed {slice_id.seed}, slice {slice_id.number}: {slice_id.rock().title}"
    ui.text(heading, style: bold)
    ui.text("par {best.par} · {best.text()}")
  })
}

fn notebook_entries(book: Notebook) {
  for mineral in Mineral.all {
    studied = book.grains_studied(mineral)
    if studied == 0 {
      ui.label("······ Not yet found", style: muted)
      ui.label("")
    } else if book.recognizes(mineral) {
      entry(mineral, "{mineral}, {footing_text(mineral)}", notebook.field_note(mineral))
    } else {
      entry(
        mineral,
        "A sketch, with no name yet",
        "Stand on another like it while it's fully dark.",
      )
    }
  }
}

fn entry(mineral: Mineral, heading: Str, note: Str) {
  ui.row(gap: 1, () => {
    ui.column(() => for _ in 0..2 { ui.styled_text(swatch(mineral), wraps: false) })
    ui.column(width: :fill, () => {
      ui.text(heading, style: bold)
      ui.text(note)
    })
  })
}

// Each of the mineral's colors at its brightest.
fn swatch(mineral: Mineral) -> List<Run> {
  List.filled_by(3, id => {
    color = picture.brightest_color(Grain { id, mineral, extinction: 0 })
    Run { text: "██", style: Style { color: eyepiece.terminal_color(color) } }
  })
}

fn footing_text(mineral: Mineral) -> Text {
  if mineral == :garnet { return "always safe" }
  "safe for {mineral.leeway * optics.notch_degrees}° on each side of dark"
}
