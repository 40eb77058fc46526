# Reviews

The owner has decided all of the first two reviews' bugs and questions. README.md gives the rules and
the limits that came of them, and for the rest the page stays as it is.

## 2027-01-08, at a982531

Three small bugs. None gives a wrong load or verdict, or loses a job that the page could read.

### What was tried

All of it was on the built page in Chromium, with mouse and key events.

- 120 random jobs, against a model written apart from the page. They had limits within a kilogram
  of the loads, unsorted zones, up to 24 axles in a group, and loads far beyond any truck's. The
  loads, ranges, verdicts and Axle by axle agreed with trying every possible blade. The map's
  shapes and Find best setup agreed with trying every setup.
- Odd text for a support, odd names for routes, and files that were cut short, doubled, empty, in
  another encoding, or had a repeated field or a huge number.
- Double clicks, Escape many times in a form, a drag begun with a figure half typed, and Undo.
- Two tabs, a frozen tab, coming back to the page by Back, full storage and a killed browser.
- A4 PDFs with 72 axles, and with 400 bridges and 300 saved setups. No row was lost.
- Find best setup with tolerances, 24 blocks and 30 routes. It took 5 seconds for a 115 m blade
  that can be clamped anywhere, and 15 for one of 200 m.

### Bugs, worst first

1. **The map can leave a workable position unshaded.**
   - Input: a window of 1366 × 768, on a screen that isn't scaled. In the example, give the blade a
     length of 115 m, a balance point of 35 m, and just the zones 3 to 3 m and 45 to 110 m. Remove
     every route, and add one whose only limit is 17,970 kg for the drive group.
   - Right answer: the rear position 70.4 m is shaded, since the route is Open there. SPEC.md says
     that the page shades workable positions.
   - What it did: the whole map had the colour for "0" routes, as if nothing worked. Typing 70.4
     made the route Open. With limits that left only 70.3 or 70.5 m, a thin line was drawn.
2. **A job file that isn't UTF-8 is refused as "empty".**
   - Input: a good job file with a route called "Höhenweg", saved as Windows-1252 or as UTF-16, as
     an editor on Windows may do. Open it.
   - Right answer: it opens, or the refusal says that its text couldn't be read. README.md says
     that a file is opened or refused with a reason, and a false reason tells her that her work is
     gone.
   - What it did: "That file isn't a job that this page can read: must be JSON, but is empty", of a
     file of 1,302 bytes. The same job opened as UTF-8.
3. **After Open replaces a kept job that couldn't be read, the page says that Undo brings it back.**
   - Input: put `{damaged` in place of the kept job in the browser's storage, and reload. Open a
     good file, answer "Replace my job", and press Undo.
   - Right answer: Undo brings back the notice and its download, or the page doesn't say that it
     will. The question had just said, rightly, that the job would be gone.
   - What it did: it said "The job is open. Undo brings back the one before." Undo then gave the
     example, with no notice and no way to download the old text.

### For the owner to decide

These look deliberate, but could hurt a planner.

1. **Should a replaced job outlast Undo's limits?** The question before Open or "Go back to the
   example" says "Undo brings your job back until the page is reloaded". With no reload, the job
   was gone after 210 presses of the arrow keys on the trailer, which a held key makes in seconds.
   It was also gone after one nudge of a support in another tab.
2. **Should the list say that its figures at worst don't add up?** Take the example with tolerances
   of 500 kg and 0.30 m, and a total limit of 50,300 kg at Harbour swing bridge. Coast road is
   Open, but the "At worst" column adds up to 50,610 kg, which a permit office could read as over
   the limit. The line under the list says only that "the loads add up". The explanation is in The
   arithmetic, which printed on a later sheet.
3. **Should Find best setup look at the other routes when one is picked?** It doesn't, though its
   tip still says "Opens the most routes". In the example it opens three routes with none picked,
   and two with Coast road picked. README.md didn't say this, and now does.
4. **Is it all right that two tabs can lose a change with no word?** Each of two tabs removed a
   different route in the same millisecond, and only one was removed. It took a script to do it.

## 2027-01-08, a second review, at 9b68e28

Three more small bugs, all in what's shown or said. None gives a wrong load, or loses a job. No code
has changed since the review above, so its bugs and questions still stand.

### What was tried

All of it was on the built page in Chromium, where the review above didn't look. Touch and high
contrast were Chromium's own emulations, and no real phone or Windows machine was used.

- 550 random steps, in 22 visits, through the forms, the map, the ballast, picks, saves and Undo. At
  each of 66 checks, the page's text and drawings matched those of a newly opened tab. Undoing
  everything always gave the example.
- Touch on a phone: a drag, two fingers at once, a pinch, and swipes from the slider and the map.
- The breaks between printed sheets, in about 50 A4 PDFs. Printing from a phone, in dark mode, with
  a form open, with a long table scrolled, and on Letter, A5 and landscape sheets.
- Every sort of both tables, and scrolling through 120 bridges and 120 saved setups. No row was
  missed. A form with 300 bridges, and dragging a bridge and then changing its limit.
- Ctrl+Z after using the controls and inside the forms, a held Enter, and a click on a button with
  a figure half typed. Names with a NUL, half an emoji or right-to-left text, and a file with a BOM.
- Windows' high contrast, light and dark.
- Two older builds, each left open in a tab beside this one. Their jobs carried over, and neither
  could erase a tolerance.

### Bugs, worst first

1. **The printout can put Weigh first routes under "Routes open", with nothing to say that they
   aren't.**
   - Input: in the example, enter tolerances of 500 kg and 0.30 m. Add the routes Northern bypass,
     River road, Station road, Airfield lane, Quarry track and Southern bypass, each with just a
     drive group limit of 19,800 kg. In place of the two saved setups, save six, with the front
     support at 3.0 m and the rear at 55.5, 55.6 and so on to 56.0 m. Print on A4, from a laptop.
   - Right answer: a setup's routes stay with its name and their verdict. README.md says that the
     printout is for a driver, and lists Weigh first routes apart from Open ones.
   - What it did: Setup 6 was split between sheets 3 and 4. Sheet 4 began with the heading "Routes
     open", and under it "Station road, Airfield lane, Quarry track, Southern bypass". All four are
     Weigh first, but those words and the setup's name were on sheet 3. It also happened with six
     routes and ten setups. On A5, a bridge's row was split from its limits.
2. **In high contrast, the map's key is blank, and a picked route's verdict can hardly be read.**
   - Input: turn on forced colours, as Windows' contrast themes do, or emulate
     `forced-colors: active`. In the example, enter tolerances of 500 kg and 0.30 m, put the rear
     support at 55.5 m, and pick Forest road.
   - Right answer: the key says which shade is which, and the verdict can be read. README.md says
     that the Weigh first marks have a key, and that each gauge shows its range on its bar.
   - What it did: the map was still green and violet, but the key's four swatches were the same
     empty box. The gauges had no bars and no ticks, and "No clamping" had no hatching. The picked
     route's verdict and reason were brown and grey on navy. In the dark theme, "Open" was green on
     cyan, and its reason grey on cyan. The loads, and the routes that weren't picked, were clear.
3. **"Go back to the example" says that Undo brings back a job, when Undo can't.** This is like bug
   3 above, but here nothing is replaced.
   - Input: put `{damaged` in place of the kept job in the browser's storage, and reload. Choose
     "Go back to the example".
   - Right answer: it asks and then replaces the job, or it says that nothing changed.
   - What it did: it asked nothing, and said "This is the example again. Undo brings back your
     job." Undo was disabled, and the notice of the unreadable job stayed. A first visit gives the
     same message, with Undo disabled.

### For the owner to decide

These look deliberate, or are the browser's own way, but could hurt a planner.

1. **Should a swipe over the map scroll a phone's page?** The map is 272 × 296 px on a screen that's
   390 px wide, and she has to scroll past it to reach the loads and the routes. One swipe up from
   it didn't scroll. It moved the example's supports from 3.0 and 55.0 m to 3.7 and 56.4 m, closed a
   route, and was saved, with Undo off the screen. A pinch to zoom moved them too.
2. **Should Ctrl+Z in a support's field undo the move?** It undoes only the text. Type 61.0 over the
   rear support's 55.0, and press Enter and Ctrl+Z. The field says 55.0, but the loads and verdicts
   are still those of 61.0 m until she leaves it, so Moor pass is Open, though it's Closed at 55.0.
   If she typed just 61, Ctrl+Z does nothing. If she cleared the field first, a second Ctrl+Z gives
   "61.055.0".
3. **Should the blade's form say that it rounds a zone?** A zone typed as 2.25 to 3.95 m is accepted
   with no word, and the form opens again with 2.30 to 3.90 m. That errs on the safe side, and allows
   the same positions, but it no longer matches her data sheet. README.md says that a typed figure
   is read exactly as written, or refused.
4. **Should Find best setup warn when it leaves almost nothing to spare?** README.md names this gap,
   and the example shows it. Its best setup opens Forest road by 10 kg and Moor pass by 23 kg. Only
   the small print under each route says so.
