# When must the driver stop?

A drill for trucking dispatchers. It draws a driver's day of driving, loading and pauses, and you
mark the latest minute at which driving must stop. The hidden counters then appear beneath the
strip, with a dashed line where your reckoning left the true one. From your minute it works out
whether you credit pauses that are too short, forget split breaks, take loading for a break or watch
only one limit, and it builds more days on which that matters.

Click or drag on the shaded part of the strip, or type a time. With the strip focused, the arrow
keys move the mark by five minutes, or by one with Shift, and Enter checks it. Point at the
counters, or move the slider under them, to read them at any minute. **Edit rules** changes the
depot's rules, **Practice** deals a day for one skill, **Enter a day** takes a real driver's, and the
logbook reopens a past day. When a leg is too long, **Rest 25 min first** asks the day again after a
break. Everything is saved in your browser, and there's no server.

    stet run --watch    # serves it at http://127.0.0.1:8080
    stet prove --thorough && stet test --thorough --scripts
    stet release        # writes the site to site/dist

It's written in Stet, whose pages are experimental. It has only been tried in Chromium.

## The depot's rules

The starting rules are **invented**, and aren't the law anywhere. The page labels each one so until
it's edited.

| Rule | At the start | Skills that a change resets |
|-|-|-|
| Wheel time: driving since a break | 4h | Wheel time |
| Work time: driving and loading since a break | 5h15 | Work time |
| Daily driving | 8h30 | Daily driving |
| Shift length: all time since clock-in | 12h | Shift length |
| Break: one pause of at least | 40 min | Short pauses, Long loading |
| Split break: two pauses, in order, of at least | 15 + 25 min | Short pauses, Split breaks |

The brief left these open, so they were decided here:

- A break clears wheel time and work time only. A split's first part lasts until the next break.
- The question supposes that the driver sets off now and doesn't stop. Only the exact minute is
  right, and a leg that ends on that minute fits.
- Any rule but wheel time and the break can be switched off. Wheel time can be 1h to 8h, the other
  limits 1h to 16h and a break 10 min to 2h, and a history is at most 15h. That keeps a strip under
  24 hours, so that a clock time names one minute on it.
- The strip ends half an hour after a whole wheel time from now. A typed time can be later, up to the
  longest limit from now, since that's where watching only a long limit can lead.
- A right answer on a dealt day counts for every skill that it tested, apart from the rule for short
  pauses below. A wrong one counts against a skill only if no other skill's slip gives the same
  minute. So a slip and a wrong sum are usually just "no known slip", and a lucky guess can be taken
  for a slip or for skill.
- A skill is solid after three right answers in a row, and its days get longer on the way there. The
  day after a slip is built for that slip's skill, and shaky skills come up most often after that.
- **Any wrong answer on a dealt day ends the run of each skill that the day tests,** unless that skill
  is solid. That changes no standing and leaves no mark on the card: only a blamed slip makes a skill
  shaky. An earlier save keeps its standings and its runs, as they were counted then.
- Some rules leave a skill no days of its own. It then can't be practiced, but its record
  stays on show, and other days still count for or against it.
- Changing a rule deals a new day. The score and the logbook are kept, each day with its own rules.
  If another tab changes the rules while the editor is open, the ones that you haven't edited follow.

## Drilling a pause that she credited

The drill goes by the longest pause that she has been blamed for crediting since Short pauses last
turned shaky. Until that skill is solid or reset, **every day that's built for it is one where
crediting a pause at least that long gives a wrong minute, and only such days count in its favor.**

- If crediting any of several pauses gives her minute, the longest is taken, though the page explains
  the first.
- A day that turns only on a shorter pause still tests the skill, so a wrong answer to it ends the run.

The rule has these limits.

- **If no such day is found, any day for Short pauses is dealt, and counts.** One fixed search decides
  that. It mostly fails where the shift leaves no room for the pause, and it can miss a rare day.
- **An earlier save gives the length only by its logbook,** for the slips that are still on the skill's
  card. If they've left the logbook, any day counts until she slips again. A skill that was saved as
  solid stays so.
- It starts with a blamed slip. Until then, and after a reset, days with shorter pauses can make her
  solid. A mark that fits two skills' slips gives no length.
- It knows only a length. Someone who adds up short pauses, or takes too short a second part for
  enough, can still be cleared by days that don't catch that.

## Entering a real day

**Enter a day** takes a driver's name, the next leg's destination and length, and a duty log. Names
have 1 to 30 characters, not counting spaces at either end. The leg is 1 min to 8h30, and a bare
number is minutes. The log has a span to a line:

    05:47-06:19 loading
    0619 - 8.02 DRIVING
    08:02–08:19 Pause 17 min, and anything else

- Times are spelled as for a mark, and joined by a hyphen or an en dash. The activity is driving,
  loading or pause, in any case. Blank lines are ignored, and so is what follows the activity and a
  space. A tab or a no-break space is a space.
- **A line is unreadable if what follows its activity holds another span:** two joined times and then
  an activity. That may touch other text, as in `1h4008:10-08:55 pause,`, since a line break that's
  lost in pasting may leave no space. The refusal asks for one span to a line.
- The first time is clock-in, and the last is now. A line that ends at an earlier time than it starts
  runs past midnight. Each line starts where the one before ended, and no gap is ever filled in.
- There can be 100 lines that aren't blank. Neighbors of one activity then become one span, before
  the rules are applied.

A refusal keeps the form open with her text, and changes nothing. It's the first of these:

1. A bad driver's name, destination or leg, in that order, or a log with no spans or too many.
2. The first line that's unreadable, has no length, or doesn't start where the one before ended. Its
   number counts blank lines.
3. A history over 15h.
4. A history that reaches a limit under the rules in force, even if the driver stopped on that
   minute. The earliest such time is named, with every limit that's reached then.

An accepted day replaces the one on show, and is labeled "Entered", in the logbook too.

- It's asked, explained, scored and logged like any other, and a slip counts against its skill and
  steers **Next day**. But **a right answer counts for no skill,** since she chose the day.
- **Just show the answer** reveals it without a mark. Nothing is scored or logged, no skill changes,
  and it can't be marked unless it's entered again. Dealt days don't offer that.
- The form reopens with the last accepted day, as it was typed, until **Start over**. So that's
  offered once a day has been entered, even if none has been answered.

## Resting first

**Rest 25 min first**, with the real length, stands beside **Next day**. It's there when the answer is
on show, marked or not, the leg is too long by that answer, and the history doesn't end in a break.
A past day in the logbook doesn't have it.

- The rest starts now. **It adds only pause, and every earlier minute stays as it was.** If the
  history ends in a pause, the two are one span, and the button gives only the added minutes.
- **The rested day ends in a break, and wouldn't with one minute less,** under the rules in force. So
  the pause is as long as a break, or as a split's second part if an earlier pause was its first.
- The day is asked again with its counters hidden, and with the same driver, clock-in and leg. The leg
  may still not fit.
- It counts as an entered day, with its own number in the logbook, so **it never improves a skill.**
  Pressing the button changes no skill, score or logbook entry, and **Enter a day** still holds what
  she last typed. As after any entered day, **Next day** follows her answer to that day, and no longer
  a slip on the one before.

**No rest is offered if the shift would reach its limit during it,** even on its last minute, **or if
it would take the history over 15h.** Every history has to obey the rules up to the question, and a
shorter rest wouldn't be a break. A sentence in the button's place says which it is.

## The strip

- A leg that passes the strip's end stops at the edge, with an arrow.
- No labels overlap. A span's length goes over its bar, or else under it, and longer spans choose
  first. Under a pause, a break's caption comes before the others. If any of those is left out,
  **Read the day as a list** is already open.
- Hours are labeled every 1, 2, 3, 4 or 6 hours, as room allows. Where the shaded part is narrow, its
  hint is shortened and turned on its side.
- The rows grow with the labels' type, and the whole page takes its narrow layouts sooner in large type.
  With a browser's font size up to 24, a minimum size up to 16 and a window from 360 px, no words
  overlap and the page doesn't scroll sideways.
- With forced colors, and in a print, the bars, the flags and the counters keep their colors, and the
  part still to come is gray. A print's labels are laid out for the paper's width.

## Limits

The owner has decided to keep these.

- **Taking a split's first part for a whole break isn't named as a slip.** After pauses of 35 and
  25 min, someone who credits the first takes the second for the start of a new split, and stops
  early. She's mostly told "no known slip", and now and then that she missed a split. Her habit is
  found on other days.
- **Two slips at once aren't named.** They're usually "no known slip", and each is found on a day
  when it matters alone.
- **The strip doesn't run as far as the longest limit.** It stops short to stay readable, so a later
  time has to be typed, and the strip's end hints that such a time is wrong.
- **A tab that wakes to another answered day keeps its old reading of the counters,** until she reads
  them again. If that minute is past the new strip's end, the page scrolls sideways.
- **Escape closes Enter a day without asking,** and drops a log that she has typed.
- **A damaged save is replaced with no warning.** The page starts afresh under the invented rules, with
  no skills, score or logbook.
- **A tab of an older build drops the runs and the pause's length when it saves.**
- **Seeing one split and missing a later one isn't named as a slip.** It's usually "no known slip".
- **A skill may get no days, though some exist.** Under edited rules, the search can miss a skill that
  has very few. Its card then says that none was found, even while it's shaky.

## What's proved

These hold for all rules and days. They're measured against site/src/book.stet, a short statement of
the rules above that keeps no counters and calls none of the page's code: it cuts the day off at a
minute, finds the last break, and adds up the spans. Read that to see what "reached" means.

**The answer and the history**

- **The answer is the earliest minute of the whole day at which any limit that's switched on is
  reached.** It comes after the history, and is on the strip.
- **Every history obeys the rules up to the question:** no limit is reached at any minute of it.
  That's checked at run time as each day is built or loaded, and the check is proved to refuse a day
  just if it reaches a limit.
- Every minute that can be marked can be typed as its clock time, and no two have the same time,
  past midnight too. Typing the answer's time is always taken, and scored as right.

**What's revealed**

- Each counter is right at every minute, and each pause is given the credit that the rules give it.
  Wheel time and work time are zero after a break, and no other span lowers a counter.
- Each limit's own stopping time is the earliest minute at which it's reached, and none is before
  the answer. The limits that are "reached first" are just those reached at the answer.
- The leg is said to fit just if no limit is reached before it ends.

**Finding slips**

- A mark is judged right just when it's the answer. A wrong one is compared with these slips, and no
  others:
  - taking a short pause or a long loading, since the last break, for a break
  - counting no split breaks at all, on a day whose last break was a split
  - leaving pauses out of the shift
  - watching only one limit
- A slip's minute is the one that the rules give when they're misread in that way, or now if that
  minute has passed. It can always be marked.
- If slips of one skill lead to the mark, that skill is blamed. If those of several do, all are named
  and none is blamed. "No known slip" means that none does.
- The brief's three habits are noticed. For watching one limit, that's proved on every day when
  another comes first. For short pauses and split breaks, it's proved on days when wheel time alone
  comes first and the slip changes it.

**Skills and days**

- A day takes one mark, which is scored and logged. The logbook keeps the last 50.
- A right answer on a dealt day counts for just the skills that it tested: those whose slips would
  have given a wrong minute, less Short pauses where the day can't catch the pause that she credited.
  A wrong answer counts against the blamed skill, if there is one. On a dealt day it also ends the run
  of each tested skill that isn't solid, and changes nothing else.
- **A skill turns solid only after three right answers in a row on dealt days that test it,** and does
  once three have counted for it. It's shaky from a slip until then. A run that an earlier save began is
  taken as it was saved.
- While Short pauses is shaky, the pause to go by is the longest that she has been blamed for, and only
  an answer or a reset changes it. If the search finds a day on which crediting one that long gives a
  wrong minute, **every day that's dealt for the skill is like that, and no other adds to its run.**
  That the search finds one is only tested.
- **Changing the rules resets just the skills that the table above gives,** and keeps the score and
  the logbook. Nothing else that the drill does touches a skill, the score or the logbook, apart from
  an answer and **Start over**, and no control starts over without a yes in a dialog.
- **Next day** always deals a day. If her mark fitted a slip whose skill can be practiced, the day is
  for such a skill. Otherwise it's for any skill that can be, if there is one. **Practice** deals a
  day for the skill that she chose, if it can be practiced.
- On a day that's dealt for a skill, at least one slip of that skill gives a wrong minute, and is
  blamed on it. The builder checks that on every call, and gives up if it finds no such day.
- Every skill can be practiced under the starting rules. The compiler runs that search.

**Entered days**

These take each line of the log as it was read: one span, with any remark after it ignored. Reading
a line is only tested, and so are refusing one that holds a second span, and giving the day the names
and the leg that were typed.

- **An accepted day has exactly the activity that the log gave for every minute,** and no minute that
  the log doesn't cover. It runs from the first time to the last, and is asked by the same code as a
  dealt day, so all that's said above of the answer holds for it.
- A form is refused unless its names and leg can be read, and its log has 1 to 100 lines that can all
  be read, leave no gap or overlap, and come to 15h at most.
- **A form that passes those checks is refused just if its log reaches a limit. The time named is the
  earliest,** and the limits named are just those reached then. A refusal changes nothing.
- **No entered day ever improves a skill.** Entering one changes none, and if marking it changes one,
  that has gained a slip and is shaky.
- **Just show the answer** works only on an entered day that hasn't been marked. It changes nothing
  else, and the day then takes no mark. No dealt day is labeled as entered.
- The last accepted form is kept until another is accepted, or **Start over** forgets it.

**Resting first**

- She can rest first just when the answer is on show, the leg is too long, the history doesn't end in
  a break, and the rest would neither reach the shift's limit nor take the history over 15h. At any
  other time, asking for a rest changes nothing.
- **A rest adds only pause, and every earlier minute stays as it was.** So do the rules, the driver,
  the clock-in and the leg. It lengthens a last pause, and the history still obeys the rules.
- **The rested day ends in a break, and wouldn't with any shorter rest.**
- It waits for a mark as an entered day, so **no rested day ever improves a skill.** Resting changes
  no skill, and leaves the score, the logbook and the last accepted form as they were.

**Where the proofs stop**

- They're about calls that return. Working out the answer, reading a typed time and judging a mark
  are also proved not to panic, short of running out of stack. For building a day or reading a log,
  that's only tested.
- "Can be practiced" means that one fixed search finds a day.
- They cover what's worked out, and not what's on the screen. That the page shows those results, and
  passes on what was typed or pressed, is only tested. So is that the editor saves just the rules that
  were edited.
- Saving and loading are only tested.
- That **Start over** asks first rests on Stet's experimental model of a page, and doesn't cover code
  that writes to the browser's storage by itself.
- The places that are worked out for the strip's labels are proved not to overlap on any one line.
  That the words fit those places, and that the lines are clear of each other, is only tested. A
  label's width is estimated from a digit's, which is measured.
- The slips model one mistake at a time. No proof can say that she really made the one that fits.

## What's only tested

- The answers, against a second, minute-by-minute model, which checks the book's reading of the rules.
- That a day is found for every skill that has something to do under two other sets of rules. With
  any one limit set to any whole hour, a skill is found if one of a long list of short days would
  drill it, and its days differ from one deal to the next.
- That the drill adapts: shaky skills come up most, days get longer, and a simulated trainee who makes
  one skill's slip whenever she can ends up shaky at that skill alone.
- That someone who's caught taking a pause of 1 to 39 min for a break stays shaky while she keeps doing
  it, under the starting rules. That days are found for six lengths of pause with any one limit set to
  any whole hour, and that an earlier save's logbook gives the length.
- That taking loading for a break, and leaving pauses out of the shift, are charged to their skills.
- The spellings of a log's line, which refusal comes first, the line's number and the words.
- The rests, against the minute-by-minute model. The rest's button, its length, the sentence in its place, and
  that a past day has neither.
- That the list opens just when a label is left out, the thinning of the hours, the leg's arrow, and
  where the hint goes. The strip measures itself, so the tests that show it need Chromium.
- All that's drawn and said: the "invented" labels, that the card shows just the limits in force, the
  strip, the counters' lines and sums, the dashed line of a slip, the explanations, the
  skills and the logbook. They're read back and compared with answers worked by hand, and the lines
  with the counters on dealt days.
- Marking by pointer, touch and keys, reading the counters by pointer and keys, the other ways to
  spell a time, the editor, the form, reloads, two tabs, earlier and damaged saves, and a phone's
  screen.
- Large type, on nine screens under eight settings, with the fonts that the testing machine has.
- Forced colors and paper, by the pixels of Marta's day. For paper, that's the print styles with the
  backgrounds taken out as a browser would. A real PDF is only checked for its labels.

## The code

It's all in site/src, with the styles in site/styles. The scripts in test/ need Python, and drive
Chromium under settings that Stet's page tests can't make.

| | Files |
|-|-|
| The rules and the answer | rules, counters, day, question |
| What the claims are measured against, and lemmas | book, proofs/question |
| Finding slips | slips, verdict, skills |
| Building days, and running the drill | sketch, builder, drill |
| Reading an entered day | duty_log, day_form |
| Resting first | rest |
| Words and geometry | clock, explain, chart, labels, rule_form |
| What's saved | session |
| Views | app, rule_card, rule_editor, day_entry, strip, asking, review, lanes, skill_board, logbook |

The page uses Stet's look, icons, dialogs and data table, and its code field for the duty log's
numbered lines. It leaves out these parts:

- widgets/range_slider has two thumbs, and both the mark and the counters' slider are one minute.
- widgets/tooltips describes a whole element, and the counters' readout follows the pointer.
- widgets/shortcuts is for a page's commands, and the only keys here belong to the strip's slider.
- extra/zoomable would take the drag that marks the strip.
- widgets/tabs would hide the rules or the skills, and nothing here needs widgets/toasts.
