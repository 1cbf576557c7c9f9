// Takes generated steps on the page, and compares its corrections with a plain list of them.
import test_tabs { BrowserTab, css, open_tab }
import ./helpers/questions { attributes }

with test_tabs

table Label | button: Str {
  mouth     | "Mouth"
  eye       | "Eye"
  brow      | "Brow"
  other     | "Other"
}

// Strokes are counted from the last, so that steps often meet each other and the guessed mouth.
type FromEnd = Int where 1 <= it <= 3

type Step = choose_mouth(FromEnd) | label(FromEnd, Label) | erase(FromEnd) | undo | redo | reload
type Steps = List<Step> where 4 <= it.size <= 9

data Mark { path: Text, label: Label? = none }
data Model { marks: List<Mark>, past: List<List<Mark>> = [], future: List<List<Mark>> = [] }

fn Model.move_on_to(edit self, take marks: List<Mark>) {
  @past.push(replace(edit @marks, marks))
  @future.clear()
}

fn Model.label(edit self, from_end: FromEnd, label: Label) {
  var marks = copy @marks
  for edit mark in marks {
    if label == :mouth and mark.label == :mouth { mark.label = none }
  }

  marks[marks.size - from_end].label = label
  if marks != @marks { @move_on_to(marks) }
}

fn Model.follow(edit self, step: Step) {
  match step {
    :choose_mouth(from_end) => @label(from_end, :mouth)
    :label(from_end, label) => @label(from_end, label)
    :erase(from_end) => {
      at = @marks.size - from_end
      @move_on_to(@marks[..at] + @marks[at + 1..])
    }
    :undo => if @past.pop() is some(marks) { @future.push(replace(edit @marks, marks)) }
    :redo => if @future.pop() is some(marks) { @past.push(replace(edit @marks, marks)) }
    :reload => {
      @past.clear()
      @future.clear()
    }
  }
}

fn use_tool(tab: BrowserTab, tool: Str, from_end: FromEnd, key: Str) {
  tab.click(tool)
  tab.press_in(css(".target:nth-last-child({from_end})"), key)
}

fn take_step(tab: BrowserTab, step: Step) {
  match step {
    :choose_mouth(from_end) => use_tool(tab, "Mouth", from_end, "enter")
    :label(from_end, label) => use_tool(tab, label.button, from_end, "space")
    :erase(from_end) => {
      use_tool(tab, "Eraser", from_end, "enter")
      tab.click("Eraser")
    }
    :undo => tab.press("ctrl+z")
    :redo => tab.press("ctrl+shift+z")
    :reload => tab.reload()
  }
}

fn expect_labels(tab: BrowserTab, marks: [Mark]) {
  for mark in marks {
    label = mark.label else continue
    expect tab.attribute(css(".stroke[d='{mark.path}']"), "data-part") == label.name
    if label == :mouth {
      expect tab.attribute(css(".highlights [data-part=mouth]"), "d") == mark.path
      expect tab.attribute(css(".stroke[data-motion=lips]"), "d") == mark.path
    }
  }

  expect tab.texts(css(".tag")).has("mouth ✓") == marks.any(mark => mark.label == :mouth)
}

fn expect_agreement(tab: BrowserTab, steps: [Step]) {
  var model = Model { marks: attributes(tab, ".stroke", "d").map(path => Mark { path }) }
  for step in steps {
    take_step(tab, step)
    model.follow(step)
    expect_labels(tab, model.marks)
  }

  expect attributes(tab, ".stroke", "d") == model.marks.map(mark => mark.path)
}

test "a correction sticks through any steps that don't end it" (steps: Steps) {
  set_time_limit(120s)
  expect_agreement(open_tab("/"), [Step.choose_mouth(2)] + steps)
}

test "a face with nothing left to be its mouth can't talk" {
  tab = open_tab("/")
  expect_agreement(tab, [:label(1, :other), :label(2, :brow), :choose_mouth(3), :undo, :reload])
  expect tab.is_visible("I need a mouth to talk with.")
}

test "a correction outlasts a new line, a new tone and a new voice" {
  tab = open_tab("/")
  take_step(tab, :choose_mouth(2))
  for button in ["Another line", "Question", "Mouse"] { tab.click(button) }
  expect attributes(tab, ".stroke", "data-motion")[10..] == ["lips", "with_chin"]
}
