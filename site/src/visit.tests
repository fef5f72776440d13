// What the page's tests share.
import test_tabs { BrowserTab, becomes_true, css, open_blank_tab, wait }

// The cord moves just the same at a low frame rate, and the tests have less to paint.
pub fn open(address: Str = "/", is_touch: Bool = false) -> BrowserTab {
  tab = open_blank_tab()
  if is_touch { tab.add_touch_screen() }
  tab.set_frame_rate(10)
  tab.visit(address)
  wait(300ms)
  tab
}

pub fn total(tab: BrowserTab) -> Text { tab.texts(css(".total"))[0] }

pub fn is_fixed_at(tab: BrowserTab, turns: Str) -> Bool {
  total(tab) == turns and tab.is_visible("Fixed while held")
}

// The figures for twist, braids and reversed coils.
pub fn shares(tab: BrowserTab) -> List<Text> { tab.texts(css(".figure")) }

pub fn tenths(figure: Str) -> Int {
  figure.replace("−", "-").replace(".", "").to_int() else panic("{figure} isn't a figure")
}

pub fn click_times(tab: BrowserTab, target: Str, times: Int) {
  for _ in 0..times { tab.click(target) }
}

pub fn timer(tab: BrowserTab) -> Text { tab.texts(css(".timer"))[0] }

// The kinks and reversed coils, as the ledger counts them.
pub fn strip(tab: BrowserTab) -> List<Text> { tab.texts(css(".strip p")) }

// The bead that each kink is at, as the ledger's strip shows it.
pub fn kinks(tab: BrowserTab) -> List<Int> {
  List.filled_by(tab.count(css(".strip circle")), i => {
    tab.attribute(css(".strip circle:nth-of-type({i + 1})"), "cx")?.to_int() else panic("no kink")
  })
}

pub fn is_gold_only_at(tab: BrowserTab, first_coil: Int, last_coil: Int) -> Bool {
  gold = css("line.left")
  tab.count(gold) == 1
    and tab.attribute(gold, "x1") == "{12 * (first_coil - 1)}"
    and tab.attribute(gold, "x2") == "{12 * last_coil}"
}

// The things that are ticked on the notepad.
pub fn ticked(tab: BrowserTab) -> List<Text> { tab.texts(css(".done")) }

pub fn is_dragging(tab: BrowserTab) -> Bool { tab.is_visible(css("canvas.dragging")) }

pub fn is_heard(tab: BrowserTab, line: Str) -> Bool {
  becomes_true(9s, () => tab.texts(css(".bubble")) == [line])
}

// What the page says of a puzzle that's solved, or none if it isn't.
pub fn solved_in(tab: BrowserTab) -> Text? { tab.texts(css(".result p")).first() }

pub fn choose(tab: BrowserTab, puzzle: Int) {
  tab.click("Puzzles")
  tab.click(css(".puzzle-list li:nth-child({puzzle}) button"))
}

// Presses Undo, and waits for long enough to see that the kinks stay.
pub fn undo(tab: BrowserTab) {
  tab.click("Undo")
  wait(5s)
}
