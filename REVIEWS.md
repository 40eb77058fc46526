# Reviews

## 2027-01-08, at a982531

Three small bugs. None gives a wrong load or verdict, or loses a job that the page could read.

### What was tried

All of it was on the built page in Chromium, with mouse and key events.

- 120 random jobs, against a model written apart from the page. They had limits within a kilogram
  of the loads, unsorted zones, up to 24 axles in a group, and loads far beyond any truck's. The
  loads, ranges, verdicts and Axle by axle agreed with trying every possible blade. The map's
  shapes and Find best setup agreed with trying every setup.
- Odd text for a support, odd names for routes, and files that were cut short, doubled, empty, in
  another encoding, or had a repeated field or a huge number.
- Double clicks, Escape many times in a form, a drag begun with a figure half typed, and Undo.
- Two tabs, a frozen tab, coming back to the page by Back, full storage and a killed browser.
- A4 PDFs with 72 axles, and with 400 bridges and 300 saved setups. No row was lost.
- Find best setup with tolerances, 24 blocks and 30 routes. It took 5 seconds for a 115 m blade
  that can be clamped anywhere, and 15 for one of 200 m.

### Bugs, worst first

1. **The map can leave a workable position unshaded.**
   - Input: a window of 1366 × 768, on a screen that isn't scaled. In the example, give the blade a
     length of 115 m, a balance point of 35 m, and just the zones 3 to 3 m and 45 to 110 m. Remove
     every route, and add one whose only limit is 17,970 kg for the drive group.
   - Right answer: the rear position 70.4 m is shaded, since the route is Open there. SPEC.md says
     that the page shades workable positions.
   - What it did: the whole map had the colour for "0" routes, as if nothing worked. Typing 70.4
     made the route Open. With limits that left only 70.3 or 70.5 m, a thin line was drawn.
2. **A job file that isn't UTF-8 is refused as "empty".**
   - Input: a good job file with a route called "Höhenweg", saved as Windows-1252 or as UTF-16, as
     an editor on Windows may do. Open it.
   - Right answer: it opens, or the refusal says that its text couldn't be read. README.md says
     that a file is opened or refused with a reason, and a false reason tells her that her work is
     gone.
   - What it did: "That file isn't a job that this page can read: must be JSON, but is empty", of a
     file of 1,302 bytes. The same job opened as UTF-8.
3. **After Open replaces a kept job that couldn't be read, the page says that Undo brings it back.**
   - Input: put `{damaged` in place of the kept job in the browser's storage, and reload. Open a
     good file, answer "Replace my job", and press Undo.
   - Right answer: Undo brings back the notice and its download, or the page doesn't say that it
     will. The question had just said, rightly, that the job would be gone.
   - What it did: it said "The job is open. Undo brings back the one before." Undo then gave the
     example, with no notice and no way to download the old text.

### For the owner to decide

These look deliberate, but could hurt a planner.

1. **Should a replaced job outlast Undo's limits?** The question before Open or "Go back to the
   example" says "Undo brings your job back until the page is reloaded". With no reload, the job
   was gone after 210 presses of the arrow keys on the trailer, which a held key makes in seconds.
   It was also gone after one nudge of a support in another tab.
2. **Should the list say that its figures at worst don't add up?** Take the example with tolerances
   of 500 kg and 0.30 m, and a total limit of 50,300 kg at Harbour swing bridge. Coast road is
   Open, but the "At worst" column adds up to 50,610 kg, which a permit office could read as over
   the limit. The line under the list says only that "the loads add up". The explanation is in The
   arithmetic, which printed on a later sheet.
3. **Should Find best setup look at the other routes when one is picked?** It doesn't, though its
   tip still says "Opens the most routes". In the example it opens three routes with none picked,
   and two with Coast road picked. README.md didn't say this, and now does.
4. **Is it all right that two tabs can lose a change with no word?** Each of two tabs removed a
   different route in the same millisecond, and only one was removed. It took a script to do it.
