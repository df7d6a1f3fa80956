import ./day { Day }
import ./helpers { drive, load, question_of }

test "hours and marks go by the clock, whenever the day began" {
  on_the_hour = question_of([drive(60), load(20)])
  question = Question { ..on_the_hour, day: Day { ..on_the_hour.day, clock_in: 5 * 60 + 42 } }
  expect hours(question) == [18, 78, 138, 198, 258, 318]
  expect question.day.time(minute_ahead(question, 0.5)) == "09:15"
  expect [minute_ahead(question, -1.0), minute_ahead(question, 2.0)] == [80, 350]
}
