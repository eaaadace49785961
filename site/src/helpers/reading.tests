// Helpers that read what the page says, and what it has kept.
import test_tabs { BrowserTab, css, wait }
import ../painting { Painting }

// The tests have their own copy of the notices' words, so that a slip in the page's is noticed.
pub const needs_gpu = "This page needs WebGPU."
pub const waiting_for_gpu = "Waiting for the graphics to come back. Keep this page open."
pub const cant_read = "Your last painting couldn't be read."
pub const cant_keep = "This browser can't keep your painting. Save a picture of it."
pub const needs_drop = "A pinch needs a wet drop."
pub const too_wet = "The sheet is too wet. Let it dry, or blow on it."

pub const bare_totals = "655,000 in jars + 0 afloat + 0 dried = 655,000 specks"
pub const rose_totals = "652,334 in jars + 0 afloat + 2,666 dried = 655,000 specks"

// From the top down. They have to be in the region that a screen reader listens to.
pub fn notices(tab: BrowserTab) -> List<Text> { tab.texts(css(".notices[role=status] p")) }

pub fn totals(tab: BrowserTab) -> Text { tab.texts(css(".totals")).join("") }

pub fn in_jars(tab: BrowserTab) -> Text { totals(tab).cut(' ').0 }

pub fn jar_has(tab: BrowserTab, jar: Str, left: Str) -> Bool {
  tab.hover(jar)
  wait(600ms)
  tab.has_text(css(".floating-panel"), ": {left} in the jar")
}

pub fn chosen_jars(tab: BrowserTab) -> List<Text> { tab.texts(css(".jar[aria-pressed=true]")) }

pub fn kept_file(tab: BrowserTab) -> List<u8> {
  (tab.stored_file("painting") else panic("a painting has been kept")).body
}

pub fn kept_painting(tab: BrowserTab) -> Painting {
  Painting.read(kept_file(tab)) else panic("the page keeps a sound file")
}

// It has the starting mix, and Auto drip's first drop has just fallen.
pub fn has_opened_afresh(tab: BrowserTab) -> Bool {
  tab.is_checked("Auto drip")
    and chosen_jars(tab) == ["Rose rings", "Indigo spots"]
    and totals(tab) == "635,734 in jars + 19,266 afloat + 0 dried = 655,000 specks"
}
