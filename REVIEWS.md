# Reviews

## 2027-01-09, at 40007b8

**No bug was found.** Five things are left for the owner to decide.

### What was tried

All of it was on the built page, in Chromium.

- About 340 random sets of rules, 1,000 dealt days, 1,650 typed logs and 770 rests, at three widths,
  against a minute-by-minute model written for this review. Every answer, refusal, rest and reason
  for no rest agreed. Dealing a day never took a second.
- Double clicks, a held Enter, a drag let go off the strip, reloads, two tabs, a full disk, a save cut
  short, and Start over from the logbook's second page.
- Markup, emoji and Arabic in names, odd spellings of logs and legs, and a logbook of fifty 100-line
  days, which loads in under half a second.

### For the owner to decide

These look deliberate, but could hurt a user. The worst is first. A slash stands for a new line, the
leg is 2h42, and the rules are the invented ones unless others are given.

1. **A log that has lost its line breaks is cut short with no warning.** Enter
   `06:00-07:00 driving 07:00-07:10 pause 07:10-09:50 driving` as one line. All that follows the first
   activity is ignored, as README.md says, so the page gives 10:00, and the leg "fits, with 18 min to
   spare". On three lines it gives 10:10, and the leg is 2h22 too long. Her only clue is the short
   strip, with now at 07:00. Should a line be refused if it holds a second span?
2. **A skill can be solid when most of its days were got wrong.** Press Practice on Short pauses seven
   times. Get days 1, 4 and 7 right, and mark the others 7 minutes late. Those are "No known slip",
   which doesn't end a run. So the score is 3 of 7 and the skill is Solid, under the words "A skill is
   solid after 3 right answers in a row on days that test it". Should such an answer end the run, or
   should the words change?
3. **Missing only the later of two splits isn't named.** Enter `06:00-07:00 driving / 07:00-07:15 pause /
   07:15-08:00 driving / 08:00-08:25 pause / 08:25-09:25 driving / 09:25-09:40 pause / 09:40-10:25 driving /
   10:25-10:50 pause`, whose answer is 14:50. Someone who sees the first split and misses the second
   marks 13:05, and is told "No known slip fits". Only 11:20, where neither counts, is "Missed a split
   break". Of 200 days dealt for Split breaks, one was like this, but a rest can make one too. Should
   it be a slip?
4. **A damaged save is replaced with no warning.** Set wheel time to 4h30, answer a day, cut the last
   five characters off the saved text, and reload. The page shows Marta's day under the invented rules,
   with no score, and doesn't say why. After the next answer, the old text is only under the storage
   key `drill.unread`. Should the page tell her?
5. **A shaky skill may get no days, though some exist.** Set daily driving to 10h30. Enter
   `05:00-08:50 driving / 08:50-09:30 pause / 09:30-13:20 driving / 13:20-14:00 pause`, and mark 18:00.
   Daily driving turns shaky, so this day drills it. But its card says that no day was found, and Next
   day is for another skill. README.md names this gap. Is it acceptable?

## 2027-01-09, at d3d5588

**Three bugs were found.** The first is in what the drill is for, and the other two are only in how
the page looks. Two more things are left for the owner to decide. The rules are the invented ones
throughout.

### What was tried

This looked where the review above didn't, on the released page in Chromium.

- Simulated trainees with eleven habits, over about 3,800 days. Those who forget splits, watch one or
  two limits, or credit any pause at all were found and kept at it. Bug 1 is about the others.
- The drawn bars, labels, hours and counters' times on 600 dealt days, at five widths from 320 px and
  three settings of type. Also where a click lands, dark mode, high contrast, print and a phone on its side.
- Saves from three earlier builds, and an old build's tab left open beside the new one. Nothing saved
  was lost. Also blocked storage, which is reported, a sleeping tab, and Back.
- Sorting a full logbook by each column and opening its days, typing a log key by key, and odd
  spellings in the rule editor.

### Bugs

1. **Someone who credits a pause that's just too short is mostly drilled on days where that doesn't
   matter, and is then told that she's solid.**
   - Input: on a fresh page, mark 15:10 on Marta's day. The page says "Credited a short pause", of
     the 35 min pause, and "More days are built on which that matters". Keep pressing Next day, and
     answer as someone who takes any pause of 35 min or more for a break, and is otherwise right.
   - Right: the next day should be one on which her slip gives a wrong minute, and she shouldn't be
     cleared by days on which it can't. SPEC.md says that the drill "finds whether she credits pauses
     that are too short" and "builds days on which that matters". This is the very slip that the first
     day is made to catch.
   - Seen: her slip mattered on 47 of 300 such next days, all labeled "Built to check short pauses".
     One was 1h20 driving, 20 min loading, a 10 min pause, 35 min driving and 40 min loading. She got
     it right, and that counted for Short pauses. In 20 runs of 30 days, with her habit unchanged,
     Short pauses turned Solid in every run, by day 4 in three, and without a second slip being charged
     to it in ten. In 19 runs the page went on to say "Solid on every skill".
   - Taking 30 min for a break goes the same way: 55 of 300 days, and "Solid on every skill" in 18
     runs of 20. So did two runs each of adding up short pauses, and of taking 15 min as enough for a
     split's second part. Someone who takes 15 min for a whole break is mostly kept shaky.
2. **With large type set in the browser, labels overlap and the answer's row falls apart.**
   - Input: set Chromium's minimum font size to 16, at 360 px, on a day of `05:30-07:30 driving /
     07:30-08:15 pause / 08:15-10:25 driving / 10:25-11:00 pause / 11:00-11:35 driving / 11:35-11:55 loading /
     11:55-12:50 driving / 12:50-13:15 pause`, where a slash stands for a new line.
   - Right: README.md says "No labels overlap", and that the list is open if one is left out.
   - Seen: the loading's "20m" covers the lower part of the driving's "35m", and the list is shut.
   - Input: set the font size to 24 instead, and open a fresh page in a window 910 px wide.
   - Right: the time's field, its hint and the Check button should be readable together.
   - Seen: the hint runs down more than a screen, a letter or two to a line. The button is far above
     the field and partly off the page, which scrolls sideways. It does so at 1024 px too, but not at 1100.
3. **A tab that wakes to another day keeps the last day's reading, off the edge of the page.**
   - Input: at 1280 px, mark 13:50 on Marta's day, move "Read them at" to its end, and go to another
     site. In a second tab, enter `06:00-07:00 driving` and mark 10:00. Press Back in the first. A tab
     that the browser froze in the meantime does the same.
   - Right: the new day's counters should be read at now, 07:00, as they are in a tab that stayed awake.
   - Seen: they read "10h30 at 16:30", on a strip that ends at 11:30. That makes the page 2,109 px
     wide, so it scrolls sideways. The answer and the score are right.

### For the owner to decide

1. **Escape throws away a typed log without asking.** Open Enter a day, type a log, and press Escape
   in it, even just after a refusal. The form reopens empty, or with the last accepted day. A stray
   click outside is guarded against, and a log can be 100 lines. Should the draft be kept?
2. **The strip has no bars in high contrast, or on paper.** Turn on forced colors, or print with the
   default settings. The bars, the rows' colors and the shading vanish, leaving the lengths among
   upright lines, and the list stays shut. Should either be supported?
