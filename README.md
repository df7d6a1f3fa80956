# When must the driver stop?

This page is a drill for trucking dispatchers. It draws a driver's day of driving, loading and
pauses on a strip, and the trainee marks the latest minute at which driving must stop. The hidden
counters then appear beneath the strip. From her minute, the page works out which slip she has made,
such as crediting a pause that's too short, and it builds more days on which that slip matters.
Everything is saved in her browser, and there's no server.

## Running it

The page is written in Stet, whose pages are experimental, and it has only been tried in Chromium.
The tests need Chromium too, and the scripts in test/ need Python.

    stet run --watch    # serves the page at http://127.0.0.1:8080
    stet prove --thorough && stet test --thorough --scripts
    stet release        # writes the site to site/dist

## An example

Run `stet run --watch`, and open http://127.0.0.1:8080. The first day is always Marta's. It's 12:00,
her last break ended at 08:55, and since then she has driven for 2h10 and paused for 35 min. Type
`15:10` in **Must stop at**, and press **Check and show counters**. The page says:

> Marta must stop at 13:50, 1h20 before your mark.
>
> The first limit reached is wheel time, with 1h50 left at 12:00. You'd have sent Marta out, to be
> stranded 20 min short of Harlow.
>
> Credited a short pause. Your minute follows if the 35 min pause at 10:15 cleared the counters.
> It's 5 min short of a break, and only starts a split.

Now press **Enter a day**. Give `Ines` as the driver, `Corby` as the destination, `2h42` as the leg's
length, and this as the duty log:

    06:00-07:40 driving
    07:40-08:25 loading

Press **Use this day**, and then **Just show the answer**. The page says:

> Ines must stop at 10:45.
>
> The first limit reached is wheel time, with 2h20 left at 08:25. The leg to Corby is 22 min too long.

## How to read the rules

The sections below give every rule of the page. Each says which of its rules are **proved**, for all
rules and days, and which are **only tested**. The proofs about time are measured against
site/src/book.stet, which states the depot's rules without any counters or any of the page's code.
Read it to see just what "reached" means.

- The proofs cover what's worked out. That the page shows those results, and passes on what was
  typed or pressed, is only tested, by reading the page back against answers worked by hand.
- They're about calls that return. Working out the answer, reading a typed time and judging a mark
  are also proved not to panic, short of running out of stack. For building a day or reading a log,
  that's only tested.
- The answers and the rests are also tested against a second model, which goes minute by minute and
  so checks the book itself.

## The depot's rules

The starting rules are **invented**, and aren't the law anywhere. The first four are the limits.

| Rule | At the start | What it can be | Skills that a change resets |
|-|-|-|-|
| Wheel time: driving since a break | 4h | 1h to 8h | Wheel time |
| Work time: driving and loading since a break | 5h15 | 1h to 16h, or off | Work time |
| Daily driving | 8h30 | 1h to 16h, or off | Daily driving |
| Shift length: all time since clock-in | 12h | 1h to 16h, or off | Shift length |
| Break: one pause of at least | 40 min | 10 min to 2h | Short pauses, Long loading |
| Split break: two pauses, in order, of at least | 15 + 25 min | each from 5 min to less than a break, or off | Short pauses, Split breaks |

These rules are proved:

- A break clears wheel time and work time, and nothing else ever lowers a counter. A split's first
  part lasts until the next break.
- **Changing a rule resets just the skills that the table gives.** It deals a new day, and keeps the
  score and the logbook.

These are only tested:

- The page shows just the rules that are in force, and labels each as invented until it's edited.
- **Edit rules** saves just the rules that she edited. If another tab changes the rules while the
  editor is open, the ones that she hasn't edited follow.

## The question and its answer

A day's history runs from clock-in until now, and is at most 15h long. The question supposes that
the driver sets off now and doesn't stop. These rules are proved:

- **The answer is the earliest minute of the whole day at which any limit that's switched on is
  reached.** It comes after the history and is on the strip, and only that exact minute is right.
- **Every history obeys the rules up to the question,** so no limit is reached at any minute of it.
  That's checked as each day is built or loaded, and the check refuses a day just if it reaches one.
- The next leg fits just if no limit is reached before it ends, so it may end on the answer's minute.
- Every minute that can be marked can be typed as its clock time, and no two have the same time,
  even past midnight. Typing the answer's time is always taken.
- Each counter is right at every minute, and each pause is given the credit that the rules give it.
- Each limit's own stopping time is the earliest minute at which it's reached. The limits that are
  "reached first" are just those that are reached at the answer.
- A day takes one mark, which is scored and logged. The logbook keeps the last 50.

These are only tested:

- She marks by clicking or dragging on the strip's shaded part, or by typing a time such as `13:50`,
  `13.50` or `1350`. With the strip focused, the arrow keys move the mark by five minutes, or by one
  with Shift, and Enter checks it.
- The strip ends half an hour after a whole wheel time from now. A typed time can be later, up to the
  longest limit from now, since watching only a long limit can lead there.
- She can read the counters at any minute, by pointing at them or moving the slider under them. A
  dashed line shows where her reckoning left the true one.
- The logbook reopens a past day, under the rules that it had.

## Slips

A slip is one way to misread a day, and each belongs to a skill. The page knows these and no others.

| Slip | Skill |
|-|-|
| Taking a short pause since the last break for a break | Short pauses |
| Taking a loading since the last break for a break, if it's as long as one | Long loading |
| Counting no split breaks at all, on a day whose last break was a split | Split breaks |
| Leaving pauses out of the shift | Shift length |
| Watching only one limit | The limit that really came first |

That the slips about loading and the shift's pauses go to those skills is only tested. These rules
are proved:

- A slip's minute is the one that the rules give when they're misread in that way, or now if that
  minute has passed. It can always be marked.
- If the slips of one skill lead to her mark, that skill is blamed. If those of several skills do,
  all are named and none is blamed. "No known slip" means that none does.
- Watching one limit is noticed on every day when another comes first. Crediting a short pause and
  missing a split are noticed on days when wheel time alone comes first and the slip changes it.

## Skills

A day *tests* a skill if one of that skill's slips would give a wrong minute. A skill's *run* is the
right answers in a row that have counted for it. These rules are proved:

- A blamed slip ends its skill's run, and the skill is then **shaky** until it's solid or reset.
- A right answer on a dealt day counts for just the skills that the day tests, apart from the rule
  for short pauses below. **A skill turns solid just when its run reaches three.**
- **Any wrong answer on a dealt day ends the run of each skill that the day tests,** unless that
  skill is solid. That alone changes no standing, and leaves no mark on the skill's card.
- Nothing touches a skill, the score or the logbook but an answer, a change of rules and
  **Start over**, which forgets all three and keeps the rules.
- No control starts over without a yes in a dialog. That proof rests on Stet's experimental model of
  a page, and doesn't cover code that writes to the browser's storage by itself.

It's only tested that a simulated trainee who keeps making one skill's slip ends up shaky at that
skill alone.

## Dealing days

A skill *can be practiced* if one fixed search finds a day for it under the rules in force. These
rules are proved:

- **Next day** always deals a day. If her mark fitted a slip whose skill can be practiced, the day is
  for such a skill. Otherwise it's for any skill that can be, if there is one.
- **Practice** deals a day for the skill that she chose, if it can be practiced.
- On a day that's dealt for a skill, at least one of its slips gives a wrong minute and is blamed on
  it. The builder checks that on every call, and gives up if it finds no such day.
- Every skill can be practiced under the starting rules. The compiler runs that search.

These are only tested:

- Shaky skills come up most often, a skill's days get longer with its run, and they differ from one
  deal to the next.
- A skill that can't be practiced keeps its record on show. Other days still count for or against it.
- The search finds a day for every skill that has something to do under two other sets of rules. With
  any one limit set to any whole hour, it finds each skill that a long list of short days would drill.

### The pause to drill

These rules are proved:

- The *pause to drill* is the longest pause that she has been blamed for crediting since Short pauses
  last turned shaky. It's forgotten when that skill turns solid or is reset. If crediting any of
  several pauses gives her minute, the longest is taken.
- While there is one, **every day that's dealt for Short pauses is one on which crediting a pause at
  least that long gives a wrong minute, and only such days count in the skill's favor.** A day that
  turns only on a shorter pause still tests the skill, so a wrong answer to it ends the run.
- If the search finds no such day, any day for Short pauses is dealt, and counts.

These are only tested:

- Where several pauses give her minute, the page explains only the first.
- Under the starting rules, someone who's caught taking a pause of 1 to 39 min for a break stays
  shaky while she keeps doing it.
- The search finds days for six lengths of pause, with any one limit set to any whole hour. It mostly
  fails where the shift leaves no time for the pause, and it can miss a rare day.

## Entering a real day

**Enter a day** takes a driver's name, the next leg's destination and length, and a duty log with a
span to a line:

    05:47-06:19 loading
    0619 - 8.02 DRIVING
    08:02–08:19 Pause 17 min, and anything else

How the form is read is only tested:

- A name has 1 to 30 characters, not counting spaces at either end. The leg is 1 min to 8h30, and a
  bare number is minutes.
- Times are spelled as for a mark, and joined by a hyphen or an en dash. A line that ends at an
  earlier time than it starts runs past midnight.
- The activity is driving, loading or pause, in any case. Blank lines are ignored, and so is what
  follows the activity and a space. A tab or a no-break space is a space.
- A line is unreadable if what follows its activity holds another span, which is two joined times and
  an activity. That goes even if it touches other text, as in `1h4008:10-08:55 pause,`, since a line
  break that's lost in pasting may leave no space. The refusal asks for one span to a line.

A form is refused for the first of these faults. Given how each name, leg and line was read, it's
proved that these faults and no others refuse it, and that a refusal changes nothing. Their order, the
line's number and the words are only tested, and so is that the form stays open with her text.

1. The driver's name, the destination or the leg is bad, in that order, or the log doesn't have 1 to
   100 lines that aren't blank.
2. A line is unreadable, has no length, or doesn't start where the one before ended. The first such
   line is named, by a number that counts blank lines.
3. The history is too long.
4. The history reaches a limit under the rules in force, even if the driver stopped on that minute.
   It's proved that the earliest such time is named, with just the limits that are reached then.

These rules for an accepted day are proved:

- **It has exactly the activity that the log gave for every minute,** from the first time, which is
  clock-in, to the last, which is now. Neighbors of one activity become one span before the rules are
  applied.
- It replaces the day on show, and is asked, judged, scored and logged like any other. It's recorded
  as entered, which no dealt day is.
- **No entered day ever improves a skill,** since she chose it. A slip on it still counts against
  its skill, and steers **Next day**.
- **Just show the answer** works only on an entered day that hasn't been marked. It changes nothing
  else, and the day then takes no mark unless it's entered again.
- The last accepted form is kept until another is accepted, or **Start over** forgets it.

It's only tested that the day has the names and the leg that were typed, that it's labeled "Entered"
on the page and in the logbook, and that the form reopens with it as it was typed. So is that
**Start over** is offered once a day has been entered, even if none has been answered.

## Resting first

**Rest 25 min first**, with the real length, asks the day again after a break. These rules are proved:

- She can rest just when the answer is on show, the leg is too long by that answer, and the history
  doesn't end in a break, with two exceptions. **The shift mustn't reach its limit during the rest,**
  even on its last minute, **and the history mustn't get too long.**
- **A rest starts now and adds only pause.** Every earlier minute stays as it was, and so do the rules,
  the driver, the clock-in and the leg. If the history ends in a pause, the two become one span.
- **The rested day ends in a break, and wouldn't with any shorter rest.** So the pause is as long as
  a break, or as a split's second part if an earlier pause was its first. The leg may still not fit.
- The rested day waits for a mark as an entered day, and doesn't replace the last accepted form.

These are only tested:

- The button stands beside **Next day**, and gives only the added minutes. If one of the two
  exceptions applies, a sentence in its place says which. A past day in the logbook has neither.
- The rested day has its counters hidden, and its own number in the logbook. As after any entered
  day, **Next day** follows her answer to that day, and no longer a slip on the one before.

## The strip

It's proved that the places worked out for the labels never overlap on any one line. A label's width
is estimated from a digit's, which is measured, so the rest is only tested:

- The words fit their places, and the lines are clear of each other.
- A span's length goes over its bar, or else under it, and longer spans choose first. Under a pause,
  a break's caption comes before the others. If any of those is left out, **Read the day as a list**
  is already open.
- Hours are labeled every 1, 2, 3, 4 or 6 hours, as space allows. Where the shaded part is narrow,
  its hint is shortened and turned on its side.
- A leg that passes the strip's end stops at the edge, with an arrow.
- The rows grow with the labels' type, and the page takes its narrow layouts sooner in large type.
  With a browser's font size up to 24, a minimum size up to 16 and a window from 360 px, no words
  overlap and the page doesn't scroll sideways. That's tried on nine screens under eight settings,
  with the testing machine's fonts.
- With forced colors and in a print, the bars, the flags and the counters keep their colors, and the
  part still to come is gray. That's tried by the pixels of Marta's day, with paper imitated by taking
  out the backgrounds as a browser would.
- A print's labels are laid out for the paper's width, which is all that's checked of a real PDF.

## Saves

It's proved that turning the drill into a save and back loses nothing. Writing and reading the save's
text are only tested, with reloads, two tabs and damaged text. Saves from earlier builds still load:

- One that has no runs takes them from its results. It's proved that each skill stands where it did.
- One that has no pause to drill takes it from the slips that are both on the skill's card and in the
  logbook. If there are none, any day counts until she slips again. That's only tested.

## Known limits

- **A slip is only a guess from one minute.** A lucky guess can be taken for a slip or for skill.
- **Two slips at once aren't named,** and nor is a slip with a wrong sum. They're usually "no known
  slip", and each slip is found on a day when it matters alone.
- **Taking a split's first part for a whole break isn't named as a slip.** After pauses of 35 and
  25 min, someone who credits the first takes the second for the start of a new split, and stops
  early. She's mostly told "no known slip", and now and then that she missed a split. Her habit is
  found on other days.
- **Seeing one split and missing a later one isn't named as a slip.** It's usually "no known slip".
- **The pause to drill starts with a blamed slip.** Until then, and after a reset, days with shorter
  pauses can make her solid. A mark that fits two skills' slips gives no length.
- **The pause to drill is only a length.** Someone who adds up short pauses, or takes too short a
  second part for enough, can still be cleared by days that don't catch that.
- **A skill may get no days, though some exist.** Under edited rules, the search can miss a skill that
  has very few. Its card then says that none was found, even while it's shaky.
- **The strip's end hints that a later time is wrong.** It stops short of the longest limit to stay
  readable.
- **Escape closes Enter a day without asking,** and drops a log that she has typed.
- **A damaged save is replaced with no warning.** The page starts afresh under the invented rules,
  with no skills, score or logbook.
- **A tab of an older build drops the runs and the pause's length when it saves.** What it writes is
  then read as an earlier save.
- **A tab that wakes to another answered day keeps its old reading of the counters,** until she reads
  them again. If that minute is past the new strip's end, the page scrolls sideways.

## The code

The code is in site/src, and the styles are in site/styles. A module's tests are in the .tests file of
the same name. The scripts in test/ drive Chromium under settings that Stet's page tests can't make.

| Job | Files |
|-|-|
| The rules and the answer | rules, counters, day, question, proofs/question |
| Finding slips | slips, verdict, attempt |
| The skills, and what an answer does to them | skills, learning |
| Choosing and building days | first_day, dealer, aim, builder, sketch |
| Reading an entered day, and resting first | duty_log, day_form, rest |
| The whole drill, and how it's saved | drill, saves, session |
| Words and geometry | clock, explain, chart, labels, rule_form |
| Views | app, headline, rule_card, rule_editor, day_entry, strip, asking, review, lanes, skill_board, logbook |
| Steps that the tests share | helpers.tests for days, trainee.tests for a drill, visits.tests for the page |

book.stet, model.tests and the spec functions look like copies of the code on purpose. Keep them apart
from what they check, or one mistake would change both.

The page uses Stet's look, icons, dialogs and data table, and its code field for the duty log's
numbered lines. It leaves out these parts:

- widgets/range_slider has two thumbs, and both the mark and the counters' slider are one minute.
- widgets/tooltips describes a whole element, and the counters' readout follows the pointer.
- widgets/shortcuts is for a page's commands, and the only keys here belong to the strip's slider.
- extra/zoomable would take the drag that marks the strip.
- widgets/tabs would hide the rules or the skills, and nothing here needs widgets/toasts.
