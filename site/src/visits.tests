// Steps that several files' page tests share.
import json
import test_tabs { BrowserTab, open_blank_tab }
import ./day_form { DayForm }
import ./drill { Drill, showing }
import ./question { Question }

pub fn open_on(question: Question) -> BrowserTab {
  tab = open_blank_tab()
  tab.store(:local, "drill", json.encode(showing(Drill(), question)))
  tab.visit("/")
  tab
}

pub fn answer(tab: BrowserTab, time: Str) {
  tab.type("Must stop at", time)
  tab.click("Check and show counters")
}

pub fn enter(tab: BrowserTab, form: DayForm) {
  tab.click("Enter a day")
  tab.type("Driver's name", form.driver)
  tab.type("Destination", form.to)
  tab.type("Leg length", form.leg)
  tab.type("Duty log", "")
  tab.paste("Duty log", form.log)
  tab.click("Use this day")
}

pub fn in_fields(tab: BrowserTab) -> DayForm {
  DayForm {
    driver: tab.value("Driver's name"),
    to: tab.value("Destination"),
    leg: tab.value("Leg length"),
    log: tab.value("Duty log"),
  }
}

pub fn reopened(tab: BrowserTab) -> DayForm {
  tab.click("Enter a day")
  form = in_fields(tab)
  tab.click("Cancel")
  form
}

pub fn saved(tab: BrowserTab) -> Drill {
  json.decode<Drill>(tab.stored(:local, "drill") else panic("nothing is saved"))
}
