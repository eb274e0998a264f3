// What the page tests share: some cards, and ways to open one, use it and read it back.
import test_tabs { css, open_blank_tab, wait, BrowserTab, TestFile }

pub const birthday_form = "/?from=europe&to=oceania&sender=Ana&recipient=Grandma"
  + "&message=Happy birthday Grandma, I miss you so much"

pub const birthday = birthday_form + "&view=card"

pub fn longest_card() -> Text {
  ws = "W".repeat(30)
  "/?view=card&from=asia&to=africa&sender={ws}&recipient={ws}&message={ws}{ws}{ws}"
}

// The reader has a browser of their own, which shares nothing with the sender's.
pub fn in_window(address: Str, width: Int, height: Int, has_touch: Bool = false) -> BrowserTab {
  tab = open_blank_tab(browser: "reader")
  if has_touch { tab.add_touch_screen() }
  tab.resize(width, height)
  tab.set_frame_rate(4)
  tab.visit(address)
  tab
}

pub fn on_phone(address: Str) -> BrowserTab { in_window(address, 390, 800) }

pub fn last_rung(tab: BrowserTab) -> Int {
  tab.attribute("Rungs crossed", "max")?.to_int() else panic("the slider has an end")
}

// The slider goes only as far as the letters have risen.
pub fn skip_to_end(tab: BrowserTab) {
  wait(6s)
  tab.type("Rungs crossed", "{last_rung(tab)}")
}

// Returns the link without its host, as a tab's address is given.
pub fn copied_link(tab: BrowserTab) -> Text {
  tab.click("Copy link")
  link = tab.copied() else panic("a link is copied")
  "/?{link.cut('?').1 else panic("a link has a query")}"
}

pub fn saved_poster(tab: BrowserTab) -> TestFile {
  earlier = tab.downloads().size
  tab.click("Save poster")
  tab.downloads().get(earlier) else panic("a poster is saved")
}

pub fn fields(tab: BrowserTab) -> List<Text> {
  ["You are in", "They are in", "Your name", "Their name", "Your message"].map(
    label => tab.value(label)
  )
}

pub fn announced(tab: BrowserTab) -> List<Text> { tab.texts(css(".announcements p")) }

pub fn printed(tab: BrowserTab) -> List<Text> { tab.texts(css(".print p")) }

pub fn has_hand_at(tab: BrowserTab, x: Int, y: Int) -> Bool {
  tab.count(css("#ocean [data-name=hand][transform^='translate({x} {y})']")) > 0
}

// How many strokes are still white, and how many are coloured from end to end.
pub fn white_and_coloured(tab: BrowserTab) -> (Int, Int) {
  strokes = "#ocean [data-name=paint] path"
  (
    tab.count(css("{strokes}[stroke-dashoffset='1.01']")),
    tab.count(css("{strokes}[stroke-dashoffset='0']")),
  )
}

pub fn is_wearing_coat(tab: BrowserTab) -> Bool {
  tab.attribute(css("#ocean [data-name=coat]"), "transform")
    == tab.attribute(css("#ocean [data-name=cardigan]"), "transform")
}
