# Reviews

## 2027-01-09, at 40007b8

**No bug was found.** Five things are left for the owner to decide.

### What was tried

All of it was on the built page, in Chromium.

- About 340 random sets of rules, 1,000 dealt days, 1,650 typed logs and 770 rests, at three widths,
  against a minute-by-minute model written for this review. Every answer, refusal, rest and reason
  for no rest agreed. Dealing a day never took a second.
- Double clicks, a held Enter, a drag let go off the strip, reloads, two tabs, a full disk, a save cut
  short, and Start over from the logbook's second page.
- Markup, emoji and Arabic in names, odd spellings of logs and legs, and a logbook of fifty 100-line
  days, which loads in under half a second.

### For the owner to decide

These look deliberate, but could hurt a user. The worst is first. A slash stands for a new line, the
leg is 2h42, and the rules are the invented ones unless others are given.

1. **A log that has lost its line breaks is cut short with no warning.** Enter
   `06:00-07:00 driving 07:00-07:10 pause 07:10-09:50 driving` as one line. All that follows the first
   activity is ignored, as README.md says, so the page gives 10:00, and the leg "fits, with 18 min to
   spare". On three lines it gives 10:10, and the leg is 2h22 too long. Her only clue is the short
   strip, with now at 07:00. Should a line be refused if it holds a second span?
2. **A skill can be solid when most of its days were got wrong.** Press Practice on Short pauses seven
   times. Get days 1, 4 and 7 right, and mark the others 7 minutes late. Those are "No known slip",
   which doesn't end a run. So the score is 3 of 7 and the skill is Solid, under the words "A skill is
   solid after 3 right answers in a row on days that test it". Should such an answer end the run, or
   should the words change?
3. **Missing only the later of two splits isn't named.** Enter `06:00-07:00 driving / 07:00-07:15 pause /
   07:15-08:00 driving / 08:00-08:25 pause / 08:25-09:25 driving / 09:25-09:40 pause / 09:40-10:25 driving /
   10:25-10:50 pause`, whose answer is 14:50. Someone who sees the first split and misses the second
   marks 13:05, and is told "No known slip fits". Only 11:20, where neither counts, is "Missed a split
   break". Of 200 days dealt for Split breaks, one was like this, but a rest can make one too. Should
   it be a slip?
4. **A damaged save is replaced with no warning.** Set wheel time to 4h30, answer a day, cut the last
   five characters off the saved text, and reload. The page shows Marta's day under the invented rules,
   with no score, and doesn't say why. After the next answer, the old text is only under the storage
   key `drill.unread`. Should the page tell her?
5. **A shaky skill may get no days, though some exist.** Set daily driving to 10h30. Enter
   `05:00-08:50 driving / 08:50-09:30 pause / 09:30-13:20 driving / 13:20-14:00 pause`, and mark 18:00.
   Daily driving turns shaky, so this day drills it. But its card says that no day was found, and Next
   day is for another skill. README.md names this gap. Is it acceptable?
