// Plays the game by its keys, on a terminal that isn't real.
import extra/term_ui as ui
import extra/tui { Frame }
import ./app { App }
import ./books { Filter }
import ./cases { CaseNumber, Rank }
import ./desk { Desk }
import ./samples { words_of }
import ./view
import ./walkthrough { move_to }

// What a test can play: the whole program, or a single case that can't be left.
pub trait Screen { show(edit self, edit provider: ui.ViewProvider) }

pub App is Screen {
  fn show(edit self, edit provider: ui.ViewProvider) {
    with ui.View = edit provider { app.show(edit self) }
  }
}

pub Desk is Screen {
  fn show(edit self, edit provider: ui.ViewProvider) {
    with ui.View = edit provider { _ = view.show(edit self) }
  }
}

// The terminal starts at the least size that the game allows.
pub data Game<T> { state: T, session: ui.Session = ui.Session.new((80, 24)) }

pub fn at_title() -> Game<App> { Game { state: App.new() } }

pub fn at_case(rank: Rank, number: CaseNumber) -> Game<Desk> {
  Game { state: Desk.new(rank, number) }
}

// Sends the keys, and returns all that the player then sees, colors included.
pub fn Game.frame_after<T: Screen>(edit self, keys: Str) -> Frame {
  @session.send_keys(keys, uses_alt: false)
  @session.render((edit provider) => @state.show(edit provider))
}

pub fn Game.press<T: Screen>(edit self, keys: Str) -> Text { @frame_after(keys).text() }

// For looking at words that wrap, or at a row of figures.
pub fn Game.words_after<T: Screen>(edit self, keys: Str) -> Text { words_of(@press(keys)) }

// Returns the words on the screen at its new size.
pub fn Game.resize<T: Screen>(edit self, columns: Int, rows: Int = 24) -> Text {
  @session.resize((columns, rows))
  @words_after("")
}

// The two lines under the notebook, as one.
pub fn advice_of(screen: Str) -> Text { words_of(screen.lines()[21..23].join(" ")) }

// Plays Apprentice case 1, whose source is the River shed.
pub fn case_1_after(keys: Str) -> Text { at_case(:apprentice, 1).press(keys) }

// Ticks just these names, such as "North River Winter", and presses w. A warning is left
// showing, unless `anyway` is true.
pub fn weigh(edit game: Game<Desk>, titles: Str, anyway: Bool = false) -> Text {
  _ = game.press("c")
  for title in titles.words() {
    name = copy game.state.books().suspects.first_where(suspect => suspect.title() == title)
    move_to(edit game.state, name else panic("{title} isn't in the books"))
    _ = game.press(" ")
  }

  screen = game.press("w")
  if anyway and game.state.is_warning() { game.press("w") } else { screen }
}

pub fn weigh_past_warning(edit desk: Desk, filter: Filter) {
  desk.select(filter)
  desk.weigh()
  if desk.is_warning() { desk.weigh() }
}
