import test_tabs { BrowserTab, becomes_true, css, wait }

import ./visit { is_fixed_at, open, solved_in }

with test_tabs

// The best time that the list gives for each puzzle, or "" where it has none.
fn listed(tab: BrowserTab) -> List<Text> {
  tab.click("Puzzles")
  times = List.filled_by(8, i => tab.texts(css("li:nth-child({i + 1}) .best")).join(""))
  tab.click("Close")
  times
}

fn only_first(time: Str) -> List<Text> { [time, "", "", "", "", "", "", ""] }

// Once its braid has settled, the first puzzle takes between one and two seconds more.
fn solve_after(tab: BrowserTab, dawdle: Duration) -> Text {
  tab.click("Start again")
  tab.click("Chase a kink")
  wait(dawdle)
  tab.click("Ends together")
  expect becomes_true(5s, () => solved_in(tab) is not none)
  solved_in(tab) else ""
}

fn reload(tab: BrowserTab) {
  tab.reload()
  wait(300ms)
}

test "the best time outlasts a slower try and a reload, and a quicker try takes its place" {
  set_time_limit(300s)
  tab = open("/?puzzle=1")
  expect listed(tab) == only_first("")
  expect solve_after(tab, 19s) == "Solved in 0:20" and solve_after(tab, 39s) == "Solved in 0:40"
  reload(tab)
  expect listed(tab) == only_first("Best 0:20")
  expect solve_after(tab, 9s) == "Solved in 0:10"
  reload(tab)
  expect listed(tab) == only_first("Best 0:10")
}

test "two tabs that solve a puzzle together keep the better time, whichever of them has it" {
  set_time_limit(300s)
  tabs = [open("/?puzzle=1"), open("/?puzzle=1")]
  (slow, quick) = each((tabs[0], tabs[1]), (tabs[1], tabs[0]))
  for tab in [slow, quick] {
    tab.click("Start again")
    tab.click("Chase a kink")
    wait(3s)
  }

  wait(6s)
  for tab in tabs { tab.click("Ends together") }
  wait(3s)
  expect solved_in(slow) == "Solved in 0:13" and solved_in(quick) == "Solved in 0:10"
  for tab in tabs { expect listed(tab) == only_first("Best 0:10") }
  reload(slow)
  expect listed(slow) == only_first("Best 0:10")
}

test "times that can't be read count as none, and don't get in the way" {
  set_time_limit(120s)
  tab = open("/?puzzle=1")
  for key, text in Map.of(
    [
      ("1-10", "\{\"puzzle\":"),
      ("1-0", `{"puzzle":"hidden_braid","seconds":0}`),
      ("2-3", `{"puzzle":"office_phone","seconds":-3}`),
      ("3-4", `{"puzzle":"from_nothing","seconds":"4"}`),
      ("9-5", `{"puzzle":"ninth","seconds":5}`),
      ("4-1", "null"),
    ],
    pair => pair,
  ) {
    tab.store_file("times/{key}", text.bytes)
  }

  reload(tab)
  expect listed(tab) == only_first("") and is_fixed_at(tab, "−6")
  expect solve_after(tab, 9s) == "Solved in 0:10"
  tab.store_file("times/8-75", `{"puzzle":"inside_out","seconds":75}`.bytes)
  reload(tab)
  expect listed(tab) == ["Best 0:10", "", "", "", "", "", "", "Best 1:15"]
}

test "a puzzle can be solved when the browser has no room for its time" {
  set_time_limit(120s)
  tab = open("/?puzzle=1")
  tab.set_storage_full(true)
  expect solve_after(tab, 9s) == "Solved in 0:10"
  tab.click("Next puzzle")
  expect is_fixed_at(tab, "−4") and listed(tab) == only_first("Best 0:10")
  tab.click("Puzzles")
  expect tab.is_visible("This browser couldn’t save your best time.")
}
