// Steps that several files' page tests share.
import json
import test_tabs { BrowserTab, open_blank_tab }
import ./drill { Drill, showing }
import ./question { Question }

pub fn open_on(question: Question) -> BrowserTab {
  tab = open_blank_tab()
  tab.store(:local, "drill", json.encode(showing(Drill(), question)))
  tab.visit("/")
  tab
}

pub fn answer(tab: BrowserTab, time: Str) {
  tab.type("Must stop at", time)
  tab.click("Check and show counters")
}

pub fn saved(tab: BrowserTab) -> Drill {
  json.decode<Drill>(tab.stored(:local, "drill") else panic("nothing is saved"))
}
