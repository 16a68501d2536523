// The last screen, where the two halves of the answer's label come together.
import extra/term_ui as ui
import ./facts { Facet }
import ./game { Game }
import ./hints
import ./puzzle { Exhibit, Verdict }
import ./styles

const plinth: List<Text> = ["▀▀▀▀█████████████▀▀▀▀", "█ █ █ █ █", "▄▄█████████████▄▄"]

pub fn show(finished: Game, verdict: Verdict) {
  ui.spacer()
  display_case(verdict.answer)
  if verdict.is_right() { success(finished) } else { failure(finished, verdict) }
  ui.spacer()
  ui.text("Tell your partner to name No. {verdict.named.id + 1} too.", align: :center)
  last_code(finished)
  ui.spacer()
  hints.show([("q", "quit")])
  if ui.is_pressed(:char('q')) { ui.quit() }
}

fn display_case(exhibit: Exhibit) {
  facts = Facet.all.map(facet => facet.value_name(exhibit.object.fact(facet)))
  ui.row(height: :fit, () => {
    ui.spacer()
    ui.panel(
      "No. {exhibit.id + 1}",
      padding: (4, 1),
      border_style: styles.heading,
      children: () => {
        ui.label("The {exhibit.object.name}", style: styles.heading, align: :center)
        ui.label("Made of {facts[0]} by {facts[1]}.", align: :center)
        ui.label("Once {facts[3]}, and now safe in the {facts[2]}.", align: :center)
      },
    )
    ui.spacer()
  })
}

fn success(finished: Game) {
  for line in plinth { ui.label(line, style: styles.muted, align: :center) }
  ui.label("")
  ui.text("You found it: {finished.score()}.", style: styles.good, align: :center)
  ui.text(praise(finished.exchanges.size - finished.half.par), align: :center)
}

fn praise(over_par: Int) -> Text {
  if over_par < 0 {
    return "Under par! The trustees want to know how you did it."
  }

  if over_par == 0 {
    "Not a stamp was wasted."
  } else {
    "There was a shorter way. Could two groups have shared a code?"
  }
}

fn failure(finished: Game, verdict: Verdict) {
  ui.label("")
  ui.text(
    "That was it, and not the {verdict.named.object.name}: {finished.score()}.",
    style: styles.bad,
    align: :center,
  )
  ui.text("What ruled your choice out:", align: :center)
  for held in verdict.broken_clues {
    ui.text("{finished.label_of(held)} {held.sentence()}", style: styles.muted, align: :center)
  }
}

// Someone may name the object before they've passed their last code on.
fn last_code(finished: Game) {
  if finished.exchanges.last() is some(exchange) and exchange.sender == finished.role {
    ui.text("Your last code was {finished.code_for(exchange)}", style: styles.muted, align: :center)
  }
}
