// Finds room for the strip's labels, and leaves out those that have none. Every width is in tenths
// of a digit's, so the same sums serve any size of type.
import ./chart
import ./clock
import ./counters { Activity }
import ./question { Question }

const digit = 10
const gap = 3
const flag_padding = 16
const upright_caption = 2 * digit
const hour_steps: List<Int> = [1, 2, 3, 4, 6]

// The strip's width in a desktop's window, which stands in until it has been measured.
pub const usual_strip_width = 137 * digit

// What a label is for. A span and its caption go by the span's index, and an hour by its minute.
pub type Subject = now | mark | stop | leg | span(Int) | caption(Int) | hour(Int)

// The lines that labels stand on. The style sheet keeps these clear of each other.
pub type Shelf = top | axis | over(Activity) | under(Activity) | bottom

pub data Label { subject: Subject, text: Text, shelf: Shelf, left: Int, width: Int }

pub type Labels {
  pub readonly strip_width: Int,
  pub readonly placed: List<Label> = [],
  // Whether a label had to be left out. Thinning the hours doesn't count.
  pub readonly is_crowded: Bool = false,
}
  // No two labels on one line overlap, and only an hour's can stick out of the strip.
  claim every later in 0..@placed.size {
    every earlier in 0..later { not overlap(@placed[earlier], @placed[later]) }
  }
  claim every label in @placed {
    label.shelf == :axis or (0 <= label.left and label.left + label.width <= @strip_width)
  }

spec fn overlap(a: Label, b: Label) -> Bool {
  a.shelf == b.shelf and a.left < b.left + b.width and b.left < a.left + a.width
}

pub fn Labels.find(self, subject: Subject) -> Label? {
  @placed.first_where(label => label.subject == subject)
}

pub fn Labels.percent(self, width: Int) -> F64 { 100.0 * F64(width) / F64(@strip_width) }

// On a narrow strip, the pauses' captions are turned on their sides.
pub fn Labels.has_upright_captions(self) -> Bool { @strip_width < 80 * digit }

// The labels choose in order of importance.
pub fn lay_out(question: Question, strip_width: Int, mark: Int?, shows_answer: Bool) -> Labels {
  var labels = Labels { strip_width }
  labels.add_top_flags(question, mark)
  labels.add_leg(question)
  labels.add_spans(question)
  if shows_answer {
    labels.add(labels.flag(question, :stop, :bottom, "Stop", question.answer()))
    labels.add_captions(question)
  }

  labels.add_hours(question)
  labels
}

// The spans' labels keep to the left of this, and the hint to its right. That's now, unless the
// history is too short to hold a label.
pub fn Labels.history_end(self, question: Question) -> Int {
  max(@across(question, question.day.now()), 5 * digit)
}

pub fn Labels.has_room_for_hint(self, question: Question) -> Bool {
  @strip_width - @history_end(question) >= 13 * digit
}

fn Labels.across(self, question: Question, minute: Int) -> Int {
  @strip_width * minute / question.horizon()
}

// Now's flag is to the left of its line, and hers to the right of that, unless an edge is in the
// way.
fn Labels.add_top_flags(edit self, question: Question, mark: Int?) {
  now = question.day.now()
  yours = mark.map(minute => @flag(question, :mark, :top, "You", minute))
  text = "Now {question.day.time(now)}"
  width = text_width(text) + flag_padding
  end = yours.map(flag => @strip_width - flag.width - gap) else @strip_width
  left = within(@across(question, now) - width, width, end)
  @add(Label { subject: :now, text, shelf: :top, left, width })
  if yours is some(flag) {
    @add(Label { ..flag, left: max(flag.left, left + width + gap) })
  }
}

// A flag slides along its line as that goes from now to the end. One for a later minute points on.
fn Labels.flag(
  self,
  question: Question,
  subject: Subject,
  shelf: Shelf,
  title: Str,
  minute: Int,
) -> Label {
  (now, horizon) = (question.day.now(), question.horizon())
  place = min(minute, horizon)
  text = "{title} {question.day.time(minute)}{if minute > place { " →" } else { "" }}"
  width = text_width(text) + flag_padding
  left = @across(question, place) - width * (place - now) / (horizon - now)
  Label { subject, text, shelf, left: within(left, width, @strip_width), width }
}

fn Labels.add_leg(edit self, question: Question) {
  minutes = question.day.leg.minutes
  arrow = if chart.leg_on_strip(question) < minutes { " →" } else { "" }
  text = "{clock.short_length(minutes)} leg{arrow}"
  width = text_width(text)
  left = within(@across(question, question.day.now()) + 2 * gap, width, @strip_width)
  @add(Label { subject: :leg, text, shelf: :over(:driving), left, width })
}

fn Labels.add_spans(edit self, question: Question) {
  spans = question.day.spans
  for index in indexes(spans.size).sorted_by(index => -Int(spans[index].minutes)) {
    span = spans[index]
    text = clock.short_length(span.minutes)
    width = text_width(text)
    middle = @across(question, question.day.start_of(index) + question.day.end_of(index)) / 2
    left = within(middle - width / 2, width, @history_end(question))
    over = Label { subject: :span(index), text, shelf: :over(span.activity), left, width }
    @add(if @has_room_for(over) { over } else { Label { ..over, shelf: :under(span.activity) } })
  }
}

// Says under each pause what it counted as. Credits are declared with the breaks first.
fn Labels.add_captions(edit self, question: Question) {
  credits = question.credits()
  for index in indexes(credits.size).sorted_by(index => Int(credits[index])) {
    span = question.day.spans[index]
    if span.activity != :pause { continue }
    text = credits[index].caption
    width = if @has_upright_captions() { upright_caption } else { text_width(text) }
    middle = @across(question, question.day.start_of(index) + span.minutes / 2)
    left = within(middle - width / 2, width, @strip_width)
    @add(Label { subject: :caption(index), text, shelf: :bottom, left, width })
  }
}

// An hour's label is centered on its line, so the first and last can stick out by a digit.
fn Labels.add_hours(edit self, question: Question) {
  step =
    hour_steps.first_where(hours => @across(question, 60 * hours) >= 3 * digit + gap) else return
  for minute in chart.hours(question) {
    if (question.day.clock_in + minute) % (60 * step) != 0 { continue }
    text = question.day.time(minute).first_bytes(2)
    left = @across(question, minute) - digit
    @add(Label { subject: :hour(minute), text, shelf: :axis, left, width: 2 * digit })
  }
}

fn Labels.add(edit self, label: Label) {
  if @has_room_for(label) { @placed.push(label) } else { @is_crowded = true }
}

fn Labels.has_room_for(self, label: Label) -> Bool {
  (label.shelf == :axis or (0 <= label.left and label.left + label.width <= @strip_width))
    and @placed.all(
      other => other.shelf != label.shelf
        or other.left + other.width + gap <= label.left
        or label.left + label.width + gap <= other.left
    )
}

// The nearest place to `left` at which something this wide lies between zero and `end`.
fn within(left: Int, width: Int, end: Int) -> Int { max(0, min(left, end - width)) }

fn indexes(size: Int) -> List<Int> { List.filled_by(size, index => index) }

fn text_width(text: Str) -> Int { text.char_list().sum(char_width) }

// These are a little more than the usual bold sans-serif types need.
table char_width(char: Char) -> Int {
  '0'..='9'                       => digit
  ' ' or ':' or 'l' or 'r' or 't' => 7
  'm' or 'w'                      => 16
  '→'                             => 18
  'A'..='Z'                       => 13
  else                            => 11
}
