# When must the driver stop?

A drill for trucking dispatchers. It draws a driver's day of driving, loading and pauses, and you
mark the latest minute at which driving must stop. The hidden counters then appear beneath the
strip, with a dashed line where your reckoning left the true one. From your minute it works out
whether you credit pauses that are too short, forget split breaks, take loading for a break or watch
only one limit, and it builds more days on which that matters.

Click or drag on the shaded part of the strip, or type a time. With the strip focused, the arrow
keys move the mark by five minutes, or by one with Shift, and Enter checks it. **Edit rules** changes
the depot's rules, **Practice** deals a day for one skill, and the logbook reopens a past day.
Everything is saved in your browser, and there's no server.

    stet run --watch    # serves it at http://127.0.0.1:8080
    stet prove --thorough && stet test --thorough --scripts
    stet release        # writes the site to site/dist

It's written in Stet, whose pages are experimental. It has only been tried in Chromium.

## The depot's rules

The starting rules are **invented**, and aren't the law anywhere. The page labels each one so until
it's edited.

| Rule | At the start | Skills that a change resets |
|-|-|-|
| Wheel time: driving since a break | 4h | Wheel time |
| Work time: driving and loading since a break | 5h15 | Work time |
| Daily driving | 8h30 | Daily driving |
| Shift length: all time since clock-in | 12h | Shift length |
| Break: one pause of at least | 40 min | Short pauses, Long loading |
| Split break: two pauses, in order, of at least | 15 + 25 min | Short pauses, Split breaks |

The brief left these open, so they were decided here:

- A break clears wheel time and work time only. A split's first part lasts until the next break.
- The question supposes that the driver sets off now and doesn't stop. Only the exact minute is
  right, and a leg that ends on that minute fits.
- Any rule but wheel time and the break can be switched off. Wheel time can be 1h to 8h, the other
  limits 1h to 16h and a break 10 min to 2h, and a history is at most 15h. That keeps a strip under
  24 hours, so that a clock time names one minute on it.
- A right answer counts for every skill that the day tested. A wrong one counts against a skill only
  if no other skill's slip gives the same minute. So two slips at once, or a slip and a wrong sum,
  are usually just "no known slip", and a lucky guess can be taken for a slip or for skill.
- A skill is solid after three right answers in a row, and its days get longer on the way there. The
  day after a slip is built for that slip, and shaky skills come up most often after that.
- Changing a rule deals a new day. The score and the logbook are kept, each day with its own rules.

## What's proved

These hold for all rules and days, in calls that don't panic.

- **The answer is the earliest minute at which any limit that's switched on is reached.** At that
  minute a counter equals its limit, and at every earlier minute of the day all are under theirs.
- **Every history obeys the rules up to the question.** The answer always comes after the history,
  and is on the strip. This rests on a check that's made of every day as it's built or loaded.
- Each stretch of driving, loading or pausing moves the counters as the rules above say. Stringing
  the stretches together into a day is only tested, against a separate minute-by-minute model.
- **Changing the rules resets just the skills that depend on a changed rule,** and leaves each other
  skill's record as it was. Which skill depends on which rule is the table above, and is only tested.
- A mark is judged right just when it's the answer, and a day is scored once. A single slip is named
  only if it gives the very minute marked, and none that the page lists for another skill does.
  Listing the slips, and working out the minute that each gives, are only tested.
- A day that's built for a skill has a slip of that skill which gives a wrong minute. That's checked
  on every call, and the builder gives up if it finds no such day.

## What's only tested

- That a day is found for every skill under the starting rules, and two other sets. Some rules leave
  a skill nothing to do, or so little that the search misses it, and its card then says so.
- That the drill adapts: a simulated trainee with one bad habit ends up shaky at that skill alone.
- All that's drawn and said: the "invented" labels, the strip, the counters' lines and sums, the
  explanations, the skills and the logbook are read back and compared with answers worked by hand.
- Marking by pointer, touch, keys and typing, the editor, reloads, two tabs, damaged saves and a
  phone's screen. Under very short limits, a phone's strip can get crowded, so the day can also be
  read as a list.

## The code

It's all in site/src, with the styles in site/styles.

| | Files |
|-|-|
| The rules and the answer | rules, counters, day, question |
| Finding slips | slips, verdict, skills |
| Building days, and running the drill | sketch, builder, drill |
| Words and geometry | clock, explain, chart, rule_form |
| What's saved | session |
| Views | app, rule_card, rule_editor, strip, asking, review, lanes, skill_board, logbook |

The page uses Stet's look, icons, dialogs and data table. It leaves out these parts:

- widgets/range_slider has two thumbs, and the mark is one minute that starts out unset.
- widgets/tooltips describes a whole element, and the counters' readout follows the pointer.
- widgets/shortcuts is for a page's commands, and the only keys here belong to the strip's slider.
- extra/zoomable would take the drag that marks the strip.
- widgets/tabs would hide the rules or the skills, and nothing here needs widgets/toasts.
