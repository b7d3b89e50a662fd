// Plays the game by its keys, on a terminal that isn't real.
import extra/term_ui as ui
import extra/tui { Frame }
import ./app { App }
import ./cases { CaseNumber, Rank }
import ./desk { Desk }
import ./samples { words_of }
import ./view

// What a test can play: the whole program, or a single case that can't be left.
pub trait Screen { show(edit self, edit provider: ui.ViewProvider) }

pub App is Screen {
  fn show(edit self, edit provider: ui.ViewProvider) {
    with ui.View = edit provider { app.show(edit self) }
  }
}

pub Desk is Screen {
  fn show(edit self, edit provider: ui.ViewProvider) {
    with ui.View = edit provider { _ = view.show(edit self) }
  }
}

// The terminal starts at the least size that the game allows.
pub data Game<T> { state: T, session: ui.Session = ui.Session.new((80, 24)) }

pub fn at_title() -> Game<App> { Game { state: App.new() } }

pub fn at_case(rank: Rank, number: CaseNumber) -> Game<Desk> {
  Game { state: Desk.new(rank, number) }
}

// Sends the keys, and returns all that the player then sees, colors included.
pub fn Game.frame_after<T: Screen>(edit self, keys: Str) -> Frame {
  @session.send_keys(keys, uses_alt: false)
  @session.render((edit provider) => @state.show(edit provider))
}

pub fn Game.press<T: Screen>(edit self, keys: Str) -> Text { @frame_after(keys).text() }

// For looking at words that wrap, or at a row of figures.
pub fn Game.words_after<T: Screen>(edit self, keys: Str) -> Text { words_of(@press(keys)) }

// Returns the words on the screen at its new size.
pub fn Game.resize<T: Screen>(edit self, columns: Int, rows: Int = 24) -> Text {
  @session.resize((columns, rows))
  @words_after("")
}

// Plays Apprentice case 1, whose source is the River shed.
pub fn case_1_after(keys: Str) -> Text { at_case(:apprentice, 1).press(keys) }
