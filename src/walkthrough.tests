import ./cases { Rank }
import ./playing { Game, at_case }

test "the walkthrough wins a dealt case" (number: cases.CaseNumber) {
  set_time_limit(120s)
  var desk = Desk.new(:apprentice, number)
  play(edit desk)
  expect desk.audit.verdict()?.is_won == true
}

test "a model solution is played afresh with no warning or refusal, and leaves just the source" (
  rank: Rank,
  number: cases.CaseNumber,
) {
  set_time_limit(120s)
  var desk = Desk.new(rank, number), closed = copy desk
  closed.accuse(:cart(:red))
  closed.toggle_solution()
  replay(edit desk, closed)
  expect desk.audit.weighings == closed.weighings() and desk.remark is none
  expect desk.audit.suspects_left() == [(closed.audit.verdict() else panic("it's closed")).culprit]
}

test "the cursor reaches every name, at every rank" {
  var desk = Desk.new(each(Rank.all), 3)
  for name in desk.books().suspects.reversed() {
    move_to(edit desk, name)
    expect desk.name_at_cursor() == name
  }
}

// The proof stops at the desk's methods. This player has only the keys, the smallest screen and a
// pencil, and uses none of the game's arithmetic.
type Player { game: Game<Desk>, column: Int = 0, row: Int = 0 }

// A name as the books show it, with its number of selected sacks.
data Entry { title: Text, column: Int, row: Int, sacks: Int }

fn read_entries(screen: Str) -> List<Entry> {
  var entries = List<Entry>()
  for row, line in screen.lines().filter(line => line.contains("] ") or line.contains("]×")) {
    chars = line.char_list()
    for column in 0..4 {
      cell = chars[6 + 19 * column..18 + 19 * column].map(char => "{char}").join("")
      [title, sacks] = cell.words().list() else continue
      entries.push(Entry {
        title,
        column,
        row,
        sacks: if sacks == "·" { 0 } else { figure(sacks) },
      })
    }
  }

  entries
}

// Reads the digits alone, so "1,234.05" kg is 123405 hundredths.
fn figure(text: Str) -> Int {
  text.replace(",", "").replace(".", "").trim_suffix("%").to_int()
    else panic("{text} isn't a figure")
}

// The words that come after `start` on the screen.
fn words_following(screen: Str, start: Str) -> List<Str> {
  (screen.cut_text(start).1 else panic("the screen doesn't show {start}")).words().list()
}

// The least and the most drying, from each season's rates and booked weight.
fn read_drying(drying_table: Str) -> (Int, Int) {
  seasons = ["10 months", "7 months", "4 months", "1 month"].map(age => {
    match words_following(drying_table, age) {
      [least, "to", most, kilos, ..] =>
        (figure(least) * figure(kilos), figure(most) * figure(kilos))
      words => (figure(words[0]) * figure(words[1]), figure(words[0]) * figure(words[1]))
    }
  })

  (seasons.sum(season => season.0), seasons.sum(season => season.1))
}

// The ends of a range in the notebook, which may be one figure, or "none".
fn read_range(text: Str) -> (Int, Int) {
  if text == "none" { return (0, 0) }
  (least, most) = text.cut_text("–")
  (figure(least), figure(most else least))
}

// The keys that take the cursor to a name, by way of the top row.
fn Player.keys_to(edit self, entries: [Entry], title: Str) -> Text {
  entry = entries.first_where(entry => entry.title == title) else panic("{title} isn't listed")
  keys =
    "k".repeat(@row) + "l".repeat((entry.column - @column).floor_mod(4)) + "j".repeat(entry.row)
  (@column, @row) = (entry.column, entry.row)
  keys
}

fn solve_from_screen(rank: Rank, number: cases.CaseNumber) {
  var player = Player { game: at_case(rank, number) }
  entries = read_entries(player.game.press(""))
  var left = entries.map(entry => entry.title)
  for filter in copy player.game.state.audit.method() {
    var keys = "c"
    for name in filter.ticked { keys.add(player.keys_to(entries, name.title()) + " ") }
    var weighed = player.game.press(keys + "w")
    if weighed.contains("Press w again") { weighed = player.game.press("w") }
    drying_table = player.game.press("d")
    _ = player.game.press("d")

    (least, most) = read_drying(drying_table)
    lost = figure(words_following(drying_table, "sacks had lost")[0])
    for entry in read_entries(weighed) {
      if not (least + 1_00 * entry.sacks <= lost <= most + 2_00 * entry.sacks) {
        left.retain(name => name != entry.title)
      }
    }

    // The clerk, if there is one, has to agree with the pencil.
    if rank.is_drying_worked_out {
      line = words_following(weighed, "▸").split_where(word => word == "│")[0].last_items(2)
      expect read_range(line[0]) == (least, most)
      expect read_range(line[1]) == (max(lost - most, 0), lost - least)
      expect (line[1] == "none") == (lost == least)
    }

    // The clerk compares weighings too, and so may be ahead of the pencil.
    if rank.are_names_struck {
      unstruck = entries.map(entry => entry.title).filter(title => not weighed.contains("×{title}"))
      expect unstruck.all(title => left.has(title))
      expect Set.of(unstruck)
        == Set.of(player.game.state.audit.suspects_left().map(name => "{name.title()}"))
    }
  }

  expect left.size == 1
  verdict = player.game.press(player.keys_to(entries, left[0]) + "ay")
  expect verdict.contains("You're right") and verdict.contains("Proved beyond doubt")

  // The model solution clears everyone else too.
  solution = player.game.press("\rs")
  expect solution.count("×") == entries.size - 1 and solution.contains("] {left[0]}")
}

test "a case is won by the keys, from what the screen shows" {
  set_time_limit(120s)
  solve_from_screen(each(Rank.all), each(1..=8))
}
