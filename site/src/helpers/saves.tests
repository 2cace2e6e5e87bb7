// Ways to put a save in a tab's storage, and to read it back.
import json
import test_tabs { BrowserTab }
import ../rules/save { Save }
import ../rules/season { Season }

const slot = "season"

// The page takes this for another tab's write. If it isn't heard, the page finds out when it saves.
pub fn store(tab: BrowserTab, save: Save, is_heard: Bool = true) {
  store_text(tab, json.encode(save), is_heard: is_heard)
}

pub fn store_text(tab: BrowserTab, text: Str, is_heard: Bool = true) {
  tab.store(:local, slot, text, is_heard: is_heard)
}

pub fn reload_with(tab: BrowserTab, save: Save) { reload_with_text(tab, json.encode(save)) }

pub fn reload_with_text(tab: BrowserTab, text: Str) {
  store_text(tab, text)
  tab.reload()
}

pub fn saved_text(tab: BrowserTab) -> Text? { tab.stored(:local, slot) }

pub fn saved_season(tab: BrowserTab) -> Season? { json.try_decode<Season>(try saved_text(tab)) }
