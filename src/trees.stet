// Shows finishers' trees: the top of one in the sidebar, and any of them on a screen of its own.
import extra/term_ui as ui
import extra/tui { Run, Style }
import ./drop { Drop, Mark }
import ./finishers { Branch, Finisher }
import ./picture

// The top of a tree, for a panel with this many rows.
pub fn summary(finisher: Finisher, rows: Size) {
  for branch in finisher.branches(is_whole: false).first_items(rows) {
    ui.styled_text(branch_runs(branch, finisher), wraps: false)
  }
}

// The whole of a tree, with the sum that gives each drop its volume.
pub fn in_full(finisher: Finisher) {
  count = finisher.drop.raindrop_count().with_noun("raindrop", "raindrops")
  branches = finisher.branches()
  ui.panel("{title(finisher)}, made of {count}", height: :fill, () => {
    ui.scroll_list("tree {finisher.place}", branches.size, row => {
      branch = branches[row]
      sum = Run { text: sum_of(branch.drop.value), style: Style { dim: true } }
      ui.styled_text(branch_runs(branch, finisher) + [sum], wraps: false)
    })
  })
}

pub fn title(finisher: Finisher) -> Text {
  marks =
    Mark.all.filter(mark => finisher.drop.has(mark)).map(mark => " {picture.mark_look(mark).0}")
  "Finisher {finisher.place}{marks.join("")}"
}

fn branch_runs(branch: Branch, finisher: Finisher) -> List<Run> {
  lines = Run { text: branch.lines, style: Style { color: :cyan, dim: true } }
  name = "#{branch.drop.number} {branch.drop.volume} µl"
  if finisher.picked != branch.drop.number { return [lines, Run { text: name }] }

  (star, tint) = picture.mark_look(:favorite)
  [lines, Run { text: "{star} {name}", style: Style { color: tint.color() } }]
}

// A raindrop that was swallowed just as it fell needs no sum.
fn sum_of(drop: Drop) -> Text {
  if drop.absorbed.is_empty() and drop.trail == 0 { return "" }

  var sum = " = {drop.fell_as} fallen"
  if not drop.absorbed.is_empty() {
    sum.add(" + {drop.absorbed.sum(other => other.volume)} absorbed")
  }

  if drop.trail > 0 { sum.add(" - {drop.trail} trail") }
  sum
}

test "a sum names just the parts that a drop has" {
  var drop = Drop.new(1, 9)
  expect sum_of(drop) == ""
  drop.absorb(Drop.new(2, 4))
  expect sum_of(drop) == " = 9 fallen + 4 absorbed"
  drop.leave_trail(3)
  expect sum_of(drop) == " = 9 fallen + 4 absorbed - 3 trail"
}
