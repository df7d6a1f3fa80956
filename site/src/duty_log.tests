import ./helpers { by_turns, drive, load, pause }

test "a line is read in each of its spellings" {
  text = each(
    "06:00-06:30 loading",
    "6:00 - 6:30 LOADING",
    "600–630 Loading",
    "  06.00 –0630   loading  ",
    "06:00–06:30 Loading 30 min",
    "06:00-06:30 loading - bay 4 – driving at 06:45-07:00",
    "06:00\t-\t06:30\tloading\tbay 4",
    "06:00\u{a0}–\u{a0}06:30\u{a0}loading",
  )
  expect read_line(text) == Line { from: 360, to: 390, activity: :loading }
}

test "a line whose times can't be read is refused for them" {
  text = each(
    "loading",
    "06:00 loading",
    "06:00 06:30 loading",
    "06:00- loading",
    "-06:30 loading",
    "06:00-",
    "6-7 loading",
    "23:00-24:00 loading",
    "06:00--06:30 loading",
    "06:00-06:30-07:00 loading",
    "06:00-06:30loading",
    "06:00-06 30 loading",
    "06:00—06:30 loading",
    "at 06:00-06:30 loading",
  )
  expect read_line(text) fails :bad_times
}

test "no activity is guessed" {
  rest = each("", " lunch", " drive", " paused", " driving,slowly", " not driving")
  expect read_line("06:00-06:30{rest}") fails :bad_activity
}

test "a second span is found, whatever it touches and wherever it starts or ends" {
  rest = each(
    "1h4008:10–08:55 Pause 45 min",
    "(07:00-07:10 pause)",
    "slot 07:30-08:00, é0900\u{a0}-\t900 LOADING-bay",
    "7.00-7.10 pause7.10-9.50 lunch",
  )
  expect read_line("06:00-07:00 driving {rest}") fails :several_spans
}

test "a remark that isn't two joined times and an activity is ignored" {
  rest = each(
    "then loading",
    "07:30 loading",
    "07:30 08:00 loading",
    "07:30-08:00 for loading",
    "07:30-08:00 paused",
    "bays 4-5 loading",
    "23:00-24:00 loading",
    "née-07:30 pause",
    "- - -",
  )
  expect read_line("06:00-07:00 driving {rest}") == Line { from: 360, to: 420, activity: :driving }
}

test "a line with two spans ranks as an unreadable one" {
  two = "08:00-08:00 pause 08:00-09:00 driving"
  expect read_lines("06:00-07:00 driving\n{two}\nlunch") fails :in_line(2, :several_spans)
  expect read_lines("06:00-06:00 driving\n{two}") fails :in_line(1, :no_length)
  expect read_lines("{two}\n{by_turns(100)}") fails :too_many(101)
}

test "lines run past midnight, and neighbors of one activity become one span" {
  lines = read_lines(
    "2130 - 0010 DRIVING\n\n0.10-0.22 pause\r\n00:22–00:50 Pause 28 min\n \t\n00:50-02:05 driving\n"
  )
  expect lines[0].from == 21 * 60 + 30
  expect spans(lines) == [drive(160), pause(40), drive(75)]
}

test "a gap or an overlap is refused, with where the line should start" {
  first = "06:00-08:00 driving"
  expect read_lines("{first}\n08:05-08:45 pause") fails :in_line(2, :wrong_start(485, 480))
  expect read_lines("{first}\n07:55-08:45 pause") fails :in_line(2, :wrong_start(475, 480))
}

test "the first bad line is named, counting blank ones" {
  expect read_lines("06:00-08:00 driving\n08:00-08:00 pause\nlunch") fails :in_line(2, :no_length)
  expect read_lines("06:00-11:00 driving\n\n11:00-11:45 lunch") fails :in_line(3, :bad_activity)
  expect read_lines("\n6:00-7:00 pause\n7:05-8:00 pause\nlunch") fails :in_line(
    3,
    :wrong_start(_, _),
  )
}

test "a log has 1 to 100 lines that aren't blank, and that's checked before any is read" {
  expect read_lines(each("", "\n \n\u{a0}\n")) fails :no_spans
  expect spans(read_lines(by_turns(100).replace("\n", "\n\n")))
    == List.filled_by(100, i => if i % 2 == 0 { drive(1) } else { load(1) })
  expect read_lines(by_turns(101)) fails :too_many(101)
  expect read_lines(by_turns(101).replace("loading", "driving")) fails :too_many(101)
  expect read_lines("lunch\n{by_turns(100)}") fails :too_many(101)
}

const dashes: List<Text> = ["-", " - ", "–", "\t–\u{a0}"]

const remarks: List<Text> = [
  "", " 1h40", " 45 min.", " - bay 4-5 loading", " slot 07:30-08:00", " 7:30-8:00 paused",
]

// What can be left of a line break that was lost.
const scars: List<Text> = [" ", "", "\t", "; ", ", then ", " - ", " (", "\r", "\u{2028}"]

fn spelled(time: Int, spelling: u8) -> Text {
  (hour, minute) = (time / 60, (time % 60).zero_pad(2))
  "{hour.zero_pad(1 + spelling % 2)}{[":", ".", ""][spelling % 3]}{minute}"
}

data Written {
  activity: Activity,
  minutes: u8,
  from: u8,
  dash: u8,
  to: u8,
  is_upper: Bool,
  remark: u8,
  scar: u8?,
}

test "however a log is written, all of its spans are read, or it's refused where two share a line" (
  clock_in: TimeOfDay,
  first: Written,
  later: List<Written>,
) {
  var log = "", lines = List<Line>(), shared: Int? = none
  for i, span in [first] + later[..min(later.size, most_lines - 1)] {
    if i > 0 {
      if span.scar is not none and shared is none { shared = i }
      log.add(span.scar.map(scar => scars[scar % scars.size]) else "\n")
    }

    from = lines.last()?.to else clock_in
    to = (from + span.minutes + 1) % clock.minutes_a_day
    name: Text = if span.is_upper { span.activity.name.upper_ascii() } else { span.activity.name }
    log.add("{spelled(from, span.from)}{dashes[span.dash % dashes.size]}{spelled(to, span.to)}")
    log.add(" {name}{remarks[span.remark % remarks.size]}")
    lines.push(Line { from, to, activity: span.activity })
  }

  if shared is some(number) {
    expect read_lines(log) fails :in_line(refused, _) and refused == number
  } else {
    expect read_lines(log) == lines
  }
}

test "any text is either read or refused" (log: Text) {
  _ = read_lines(log) catch _ { [] }
}
