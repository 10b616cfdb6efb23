import test_tabs { BrowserTab, css, open_tab }
import ./playing { piece, place_of }

with test_tabs

test "a move or an undo in a tab that was left open doesn't erase the work done in another" {
  left_open = open_tab("/")
  left_open.press_in(piece("Molasses"), "left")
  other = open_tab("/")
  other.press_in(piece("Pickles"), "left")
  left_open.press(each("left", "ctrl+z"))
  other.reload()
  expect place_of(other, "Pickles") == "translate(150 410) rotate(0)"
}

type Step = slide_first | slide_last | undo | redo | start_over | change_order | reload

fn title(tab: BrowserTab) -> Text { tab.texts(css(".clipboard h2"))[0] }
fn names(tab: BrowserTab) -> List<Text> { tab.texts(css(".clipboard .name")) }
fn layout(tab: BrowserTab) -> List<Text?> { names(tab).map(name => place_of(tab, name)) }

fn take_step(tab: BrowserTab, step: Step) {
  match step {
    :slide_first => tab.press_in(piece(names(tab)[0]), "down")
    :slide_last => tab.press_in(piece(names(tab).reversed()[0]), "left")
    :undo => tab.press("ctrl+z")
    :redo => tab.press("ctrl+shift+z")
    :start_over => if tab.is_enabled("Start over") { tab.click("Start over") }
    :change_order => {
      next = if title(tab) == "Three Drums" { "Elbow Room" } else { "Three Drums" }
      tab.click("Orders")
      tab.click(css(".bays button", showing: next))
    }
    :reload => tab.reload()
  }
}

test "two tabs each show an order as it was last left, in whichever tab" (
  turns: [(Bool, Step); 8],
) {
  set_time_limit(120s)
  tabs = [open_tab("/"), open_tab("/")]
  var latest = Map<Text, List<Text?>>()
  for (is_first, step) in turns {
    tab = tabs[if is_first { 0 } else { 1 }]
    take_step(tab, step)
    if step is not (:change_order | :reload) { latest[title(tab)] = layout(tab) }
    for shown in tabs {
      expect layout(shown) == latest.get_or_insert(title(shown), layout(shown))
    }
  }
}
