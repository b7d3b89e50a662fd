// A picture of the sheds. Each bar is a stack, as tall as its sacks, and it's lit in the color of
// its season if it's selected. Once the case is closed, the floor is marked under the short stacks.
import extra/term_ui as ui
import extra/tui { Frame, Style }
import ./books { Filter, Stack }
import ./cases { most_sacks_in_stack, stacks_per_shed }
import ./desk { Desk }
import ./styles { bad, faint, plain }

const bars = ["▁", "▂", "▃", "▄", "▅", "▆", "▇"]

// There's a wall on each side of the stacks, and a gap between sheds.
const shed_width = stacks_per_shed + 2
const shed_spacing = shed_width + 3

pub fn show(desk: Desk) {
  selected = desk.books().stacks(desk.filter).map(stack => stack.receipt.stack)
  culprit = desk.audit.verdict()?.culprit
  sheds = desk.books().suspects_in(:shed)
  ui.canvas(height: :fixed(3), (edit frame) => {
    margin = (frame.columns - (sheds.size - 1) * shed_spacing - shed_width) / 2
    for shed_at, shed in sheds {
      left = margin + shed_at * shed_spacing
      draw_walls(edit frame, left, shed.title())
      for at, stack in desk.books().stacks(Filter { ticked: [shed] }) {
        draw_stack(edit frame, left + 1 + at, stack, selected.has(stack.receipt.stack))
        if culprit is some(source) and stack.receipt.names(source) {
          frame.put(left + 1 + at, 2, "▲", bad)
        }
      }
    }
  })
}

fn draw_walls(edit frame: Frame, left: Int, title: Str) {
  frame.put(left, 0, "╭{"─".repeat(stacks_per_shed)}╮", faint)
  frame.put(left + (shed_width - title.size) / 2, 0, title, plain)
  frame.put(left, 1, "│{" ".repeat(stacks_per_shed)}│", faint)
  frame.put(left, 2, "┴{"─".repeat(stacks_per_shed)}┴", faint)
}

fn draw_stack(edit frame: Frame, column: Int, stack: Stack, is_selected: Bool) {
  bar = bars[(stack.sacks * bars.size).ceil_div(most_sacks_in_stack) - 1]
  lit = Style { color: styles.season_color(stack.receipt.season) }
  frame.put(column, 1, bar, if is_selected { lit } else { faint })
}
