// Reading what the browser has saved.
import json
import test_tabs { BrowserTab }
import ../rules/planting { Planting }

pub const unreadable = "Some of what was saved couldn't be read."

pub fn field_saved_by(tab: BrowserTab) -> Planting? {
  json.try_decode<Planting>(try tab.stored(:local, "field"))
}

pub fn trees_saved_by(tab: BrowserTab) -> Int? { field_saved_by(tab)?.trees.size }
