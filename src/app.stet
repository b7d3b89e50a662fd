// The whole game: the title screen, where the player picks a rank, and then a case.
import extra/term_ui as ui
import ./cases { CaseNumber, Rank }
import ./desk { Desk }
import ./dialogs
import ./rules
import ./styles { accent, faint }
import ./view

const least_columns = 80
const least_rows = 24

pub type App {
  rank: Rank = :apprentice,
  desk: Desk? = none,
  // Whether a terminal that's too small is asking about giving up the case. It isn't one of the
  // desk's boxes, since one of those may be waiting too.
  is_asking_to_quit: Bool = false,
}

pub fn App.new() -> App { App {} }

// With no number, the case is a random one.
pub fn App.start_case(edit self, rank: Rank, number: CaseNumber? = none) {
  @rank = rank
  @desk = Desk.new(rank, number else cases.random_number())
}

// This runs again after every key, so the state changes only inside a handler.
pub fn show(edit app: App) {
  // Nothing but y ends an open case or starts it again, and only w spends its weighings.
  claim if old app.desk is some(before) and not before.is_closed() {
    ui.is_pressed(:char('y')) returned true
      or (app.desk is some(after)
        and after.audit.carries_on(before.audit)
        and (after.audit == before.audit or ui.is_pressed(:char('w')) returned true))
  }

  // Quitting the program would end it too.
  claim if old app.desk is some(before) and not before.is_closed() {
    ui.quit never called or ui.is_pressed(:char('y')) returned true
  }

  ui.with_size((columns, rows) => {
    if columns < least_columns or rows < least_rows { return too_small_screen(edit app) }
    app.is_asking_to_quit = false
    if edit app.desk is some(desk) {
      match view.show(edit desk) {
        :stay => {}
        :next_case => app.start_case(app.rank)
        :leave => app.desk = none
      }
    } else {
      title_screen(edit app)
    }
  })
}

fn too_small_screen(edit app: App) {
  if app.is_asking_to_quit {
    ui.text("{dialogs.leaving_question} Press y to quit, or n or Escape to keep it.")
    if ui.is_pressed(:char('y')) { ui.quit() }
    if ui.is_pressed(:char('n')) or ui.is_pressed(:escape) { app.is_asking_to_quit = false }
  } else {
    ui.text(
      "This game needs a terminal of {least_columns} by {least_rows}. Enlarge it, or press q to quit."
    )
    if ui.is_pressed(:char('q')) {
      is_case_open = app.desk is some(desk) and not desk.is_closed()
      if is_case_open { app.is_asking_to_quit = true } else { ui.quit() }
    }
  }
}

const banner = [
  "▀█▀ █ █ █▀▀   █▀▀ █ █ █▀█ █▀█ ▀█▀   █▀▀ █▀█ █▀▀ █ █ █▀▀",
  " █  █▀█ █▀▀   ▀▀█ █▀█ █ █ █▀▄  █    ▀▀█ █▀█ █   █▀▄ ▀▀█",
  " ▀  ▀ ▀ ▀▀▀   ▀▀▀ ▀ ▀ ▀▀▀ ▀ ▀  ▀    ▀▀▀ ▀ ▀ ▀▀▀ ▀ ▀ ▀▀▀",
]

table clerk(rank: Rank) -> Str {
  :apprentice => "A clerk does the sums and clears names."
  :auditor    => "A clerk does the sums."
  :inspector  => "No clerk. Bring a pencil."
  :assessor   => "A clerk does the sums. It's a damp year."
}

fn title_screen(edit app: App) {
  ui.column(height: :fill, gap: 1, padding: (2, 1), () => {
    ui.column(() => for line in banner { ui.label(line, style: accent) })
    rules.premise()
    ui.label("Choose your rank.", style: faint)
    chosen = ui.list("ranks", Rank.all.size, Int(app.rank), at => {
      rank = Rank.all[at]
      ui.label(
        " {rank.title.pad_end(12)}{rank.breadth} sheds, {rank.allowance} weighings. {clerk(rank)}"
      )
    })

    app.rank = Rank.all[chosen]
  })

  if ui.is_pressed(:char('k')) { app.rank = Rank.all[max(Int(app.rank) - 1, 0)] }
  if ui.is_pressed(:char('j')) {
    app.rank = Rank.all[min(Int(app.rank) + 1, Rank.all.size - 1)]
  }

  if ui.is_pressed(:enter, help: "take a case") { app.start_case(app.rank) }
  if ui.is_pressed(:char('q'), help: "quit") { ui.quit() }
  ui.row(padding: (2, 0), () => ui.key_help())
}
