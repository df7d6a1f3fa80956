// Steps that several files' page tests share.
import test_tabs { BrowserTab, open_blank_tab }
import ./day_form { DayForm }
import ./drill { Drill, showing }
import ./helpers { loaded, save_text }
import ./question { Question }

pub fn stored_text(tab: BrowserTab) -> Text? { tab.stored(:local, "drill") }

pub fn saved(tab: BrowserTab) -> Drill { loaded(stored_text(tab) else panic("nothing is saved")) }

// Saves this as another tab would. A tab that doesn't hear of it has fallen behind.
pub fn store_text(tab: BrowserTab, text: Str, is_heard: Bool = true) {
  tab.store(:local, "drill", text, is_heard: is_heard)
}

pub fn store(tab: BrowserTab, drill: Drill, is_heard: Bool = true) {
  store_text(tab, save_text(drill), is_heard: is_heard)
}

pub fn open_save(text: Str) -> BrowserTab {
  tab = open_blank_tab()
  store_text(tab, text)
  tab.visit("/")
  tab
}

pub fn open_on(question: Question) -> BrowserTab {
  open_save(save_text(showing(Drill(), question)))
}

pub fn answer(tab: BrowserTab, time: Str) {
  tab.type("Must stop at", time)
  tab.click("Check and show counters")
}

pub fn answer_late(tab: BrowserTab, minutes: Int) {
  question = saved(tab).question
  answer(tab, question.day.time(question.answer() + minutes))
}

pub fn answer_rightly(tab: BrowserTab) { answer_late(tab, 0) }

pub fn enter(tab: BrowserTab, form: DayForm) {
  tab.click("Enter a day")
  tab.type("Driver's name", form.driver)
  tab.type("Destination", form.to)
  tab.type("Leg length", form.leg)
  tab.type("Duty log", "")
  tab.paste("Duty log", form.duty_log)
  tab.click("Use this day")
}

pub fn show_answer_to(tab: BrowserTab, form: DayForm) {
  enter(tab, form)
  tab.click("Just show the answer")
}

pub fn in_fields(tab: BrowserTab) -> DayForm {
  DayForm {
    driver: tab.value("Driver's name"),
    to: tab.value("Destination"),
    leg: tab.value("Leg length"),
    duty_log: tab.value("Duty log"),
  }
}

pub fn reopened(tab: BrowserTab) -> DayForm {
  tab.click("Enter a day")
  form = in_fields(tab)
  tab.click("Cancel")
  form
}
