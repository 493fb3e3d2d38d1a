// Opening a screen, and reading it.
import test_tabs { BrowserTab, css }
import server/scenarios { TestClient }
import ./common_list { date_picker, kind_id_of }

pub fn chips(label: Str) -> Text { css(".chips[aria-label='{label}'] li") }

pub fn figures(tab: BrowserTab) -> List<Text> { tab.texts(css(".stats dd")) }

// ## A kind's screen

pub fn kind_tab(client: TestClient, kind: Str = date_picker) -> BrowserTab {
  client.open_tab("/kinds/{kind_id_of(client, kind)}")
}

pub fn suggested(tab: BrowserTab) -> List<Text> { tab.texts(css(".needs .suggested")) }

pub fn needs_rows(tab: BrowserTab) -> List<Text> { tab.texts(css(".needs tbody tr:has(.ability)")) }

pub fn own_verdict(tab: BrowserTab) -> Text { tab.texts(css(".standing .verdict")).join("") }

// These three read the lists that a Fit has under the same names.

pub fn lost(tab: BrowserTab) -> List<Text> { tab.texts(css(".losses.needed li span")) }

pub fn given_up(tab: BrowserTab) -> List<Text> { tab.texts(css(".losses:not(.needed) li span")) }

pub fn not_had(tab: BrowserTab) -> List<Text> { tab.texts(css(".not-had li span")) }
