// Every kind of thing that a player can have saved, and a way to see all that was. They work only
// through the page, so they don't depend on how it's stored.
import test_tabs { BrowserTab, css }
import ./earlier_saves { open_earlier_save }
import ./playing { bays, choose, delete, go_to_bench, link_to, piece, place_of, publish_as, rename }
import ./samples { row_of_three, row_order, row_orders }
import ./storing { Save }

pub type Deed = follow | publish | slide | wrap | rename | delete | rework

// An earlier version saved Row 1 and Row 2, each ready to wrap, and a row on the bench.
pub fn open_earlier_rows(browser: Str) -> BrowserTab {
  drafts = Map.of(row_orders(2), order => (order.id, order.foreman))
  tab = open_earlier_save(Save { own: row_orders(2), drafts, bench: row_of_three() }, browser)
  tab.store(:local, "sound", "false")
  tab
}

// Does this to the row that has this number. Returns false if it can't be done.
pub fn perform(tab: BrowserTab, deed: Deed, number: Int) -> ignorable Bool {
  title = "Row {number}"
  tab.click("Orders")
  is_listed = bays(tab).any(bay => bay.contains(title))
  is_renamed = bays(tab).any(bay => bay.contains("Line {number}"))
  tab.click(if deed is :publish | :rework { "Write an order" } else { "Close" })
  match deed {
    :follow => tab.visit(link_to(row_order(title)))
    :publish => publish_as(tab, title)
    :rework => tab.press_in(piece("B"), "r")
    _ if not is_listed => return false
    :slide => {
      choose(tab, title)
      tab.press_in(piece("C"), "shift+right")
    }
    :wrap => {
      choose(tab, title)
      if tab.is_disabled("Wrap it") { return false }
      tab.click("Wrap it")
    }
    :rename => {
      if is_renamed { return false }
      rename(tab, title, "Line {number}")
      tab.click("Close")
    }
    :delete => {
      delete(tab, title)
      tab.click("Close")
    }
  }

  true
}

// A line for the bench, and one for each of the player's orders, with its title, best and draft.
pub fn survey(tab: BrowserTab) -> List<Text> {
  go_to_bench(tab)
  var lines: List<Text> = ["{tab.value("Title")} {place_of(tab, "B") else ""}"]
  tab.click("Orders")
  for i, bay in bays(tab) {
    tab.click(css(".own [role=group]:nth-child({i + 1}) .bay"))
    lines.push("{bay.cut(' ').1 else ""} {place_of(tab, "C") else ""}")
    tab.click("Orders")
  }

  tab.click("Close")
  lines
}
