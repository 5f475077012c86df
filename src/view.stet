// What the screen shows. This changes nothing.
import extra/term_ui as ui
import extra/tui { Style }
import ./app { App, Correction, Field }
import ./details
import ./grid
import ./help
import ./readings { letter }
import ./review { Review }

pub const pane_height = 6

// What the keys go to. A field and a list take some keys themselves, so each comes with the result.
pub type Focus = cell | field(text: Text, is_entered: Bool) | corrections(selected: Size) | help

pub fn draw(app: App) -> Focus {
  header(app)
  if app.saving is :failed(reason) { ui.text("Not saved: {reason}", style: grid.suspect_style) }
  match app.mode {
    :figures => {
      tables(app)
      details_pane(app)
      status_line(app)
      :cell
    }
    :naming(field) => {
      tables(app)
      details_pane(app)
      text_field(field, app.draft)
    }
    :choosing(selected) => {
      tables(app)
      correction_list(app, selected)
    }
    :help => {
      help.show()
      :help
    }
  }
}

fn tables(app: App) {
  ui.canvas((edit frame) => grid.draw(edit frame, app))
  ui.separator()
}

fn correction_list(app: App, selected: Size) -> Focus {
  corrections = app.corrections()
  count = corrections.size
  ui.label("Correction {selected + 1} of {count}, the likeliest first", style: Style { bold: true })
  chosen = ui.list("corrections", count, selected, height: :fixed(pane_height - 1), index => {
    ui.with_size(height: :fixed(1), (columns, _) => {
      ui.label(correction_text(app.review, corrections[index], columns))
    })
  })

  if app.notice.is_empty() { ui.key_help() } else { notice(app) }
  :corrections(chosen)
}

fn correction_text(review: Review, correction: Correction, columns: Size) -> Text {
  match correction {
    :offer(offer) => details.offer_text(review.game, offer, columns)
    :suggestion(suggestion) => details.suggestion_text(review, suggestion, columns)
  }
}

fn details_pane(app: App) {
  ui.with_size(height: :fixed(pane_height), (columns, _) => {
    lines = details.explain(app.review, app.cell(), columns)
    shown = if lines.size > pane_height { pane_height - 1 } else { lines.size }
    for line in lines[..shown] { ui.label(line.text, style: line.style) }
    if shown < lines.size { ui.label("  and {lines.size - shown} more checks") }
  })
}

fn text_field(field: Field, draft: Str) -> Focus {
  prompt = if field is :title(_) { "Date and paper:" } else { "Name:" }
  var text: Text = draft, is_entered = false
  ui.row(gap: 1, () => {
    ui.label(prompt, style: Style { bold: true })
    is_entered = ui.text_input("name", edit text)
  })

  :field(text, is_entered)
}

fn header(app: App) {
  review = app.review
  figures = review.game.places().map(place => review.figure(place))
  title = review.game.titles[app.paper]
  ui.row(gap: 2, () => {
    ui.label(
      if title.is_blank() { "Old Box Score Proof" } else { title },
      style: Style { bold: true },
      width: :fill,
    )
    if review.game.paper_count() > 1 {
      ui.label("Paper {letter(app.paper)}", style: Style { bold: true })
    }

    ui.label("{figures.count(figure => figure is :deduced(_))} deduced", style: grid.deduced_style)
    ui.label("{figures.count(figure => figure is :blank(_, _))} blank")
    disputes = figures.count(figure => figure is :disputed(_, _))
    if disputes > 0 { ui.label("{disputes} disputed", style: grid.disputed_style) }
    if not review.contradictions.is_empty() {
      count = review.contradictions.size.with_noun("contradiction", "contradictions")
      ui.label(count, style: grid.suspect_style)
    }
  })
}

fn status_line(app: App) {
  if app.notice.is_empty() {
    keys = match app.cell() {
      :label(:totals(_)) =>
        "Space to the figures and commands  Letters name a new batter  Tab table  ? help"
      :label(:team(_) | :player(_)) =>
        "Space to the figures and commands  Enter edit name  Tab table  ? help"
      :figure(_) | :x =>
        "Space next  Enter next line  Tab table  c corrections  u undo  ? help  q quit"
    }

    ui.label(keys, style: Style { dim: true })
  } else {
    notice(app)
  }
}

fn notice(app: App) { ui.text(app.notice, style: Style { bold: true }) }
