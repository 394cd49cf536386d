# Reviews

## 2027-01-09, of a7a502e

I drove the page in Chromium. Through 5,600 random steps, with edits, spreads and Undo, each kind's
card agreed with a heat model of my own, and the choices and the drawn attenuators agreed with what
was saved. I also tried odd numbers and units, damaged files, double clicks at three window sizes,
Undo during a move, two tabs (one frozen, or left and gone back to), full storage, a table of 30,000
rows, and 10 plates with 12 kinds of 12 attenuators. None of that broke a proved rule. All three
bugs come after an entry has been refused.

### Bugs, worst first

Each starts from the example.

**1. "Go back to the last table" can take the new table instead, and save it.**

- Input: under Materials, replace Stainless steel's table with this, and press Use this table. It's
  rightly refused for its units.

      K W/cm K
      0.01 0.000008
      4 0.0027
      300 0.153

  Delete the heading line, think better of it, and click Go back to the last table.
- Right answer: the example's nine rows, and still 42 more Drive lines. That's what the button says,
  and what it does if the text hasn't been touched since the refusal.
- What it did: the three rows, which are 100 times too low, became the table, and were still there
  after a reload. The answer rose to **48**, and steel left the conductivity warning. No notice said
  that a table was taken, and the earlier one could still be showing: "The figures still use the
  last table." Undo mends it, if it's noticed before a reload.

**2. A refused table's text is lost by an Undo, and comes back after it's been mended.** README.md
says that it "stays with its material until you mend it, go back to the last table or reload the
page".

- Input: rename Stainless steel to SS304, and type the two lines `1 1` and `2` as its table. Click
  Plates, Undo and Materials. The refused text and its reason should be there. The editor had the
  old table, with no message, and Redo didn't bring the text back.
- Input: use the table `0.01 0.001`, `300 15`, then try `1 1`, `2`, and click Undo. The refused text
  went here too, though Redo did bring it back.
- Input: try `1 1`, `2`, and rename the material to SS304. Mend the table to `0.01 0.001`, `300 15`,
  use it, and click Reset. The editor should have the example's table. It had `1 1`, `2` and the old
  refusal.

**3. After a refused entry is corrected, a click on Fit sets or Spread evenly does nothing.**

- Input: in a window of 1280 by 800, under Sets, type `4.5` for Drive lines and press Enter, which
  is refused. Type `4` over it, and click the middle of Fit sets.
- Right answer: one set is fitted, making 28 Drive lines, as happens with no refusal first.
- What it did: Drive stayed at 24 fitted, with no reason or notice, and the button had moved up by
  26 pixels. Spread evenly did nothing either, after Drive's Signal was given as `5 mW` and then
  `-6`.

### For the owner to decide

README.md names each of these, so none is counted as a bug, but each could hurt someone.

- **Compare can miss the only cure for an overload after Spread evenly.** Add plates below the 50 K
  and 4 K plates, set Flux's signal to −4 dBm, and spread Flux. Mixing chamber is 1.66 µW over.
  Compare says that it left one attenuator in place, and "None of these ways ends the overload."
  That one is Mixing chamber's, and moving it by hand to the second plate leaves room for 21 more
  lines. Six plates are enough for this, with 29 dB.
- **A table in other units can be taken.** Steel's table headed `k (W/mm K)` is 1,000 times too low,
  and gives 48 lines for 42. The notice of the heading is gone after 12 seconds.
- **Passing over another Last plate rewires the line, with no notice.** On Drive's Last plate, the
  Up key and then Down leave Mixing chamber's 20 dB on Cold plate. Choosing 4 K plate and then
  Mixing chamber again turns Readout's three NbTi cables into cupronickel.
- **Reset asks no question, and a reload after it loses the earlier work for good,** since Undo
  doesn't outlast the page. Open replaces the work in the same way.
- **An uneven spread has two sizes,** as 23.4, 23.3 and 23.3 dB for 70 dB on three plates, where the
  ticket asks for one. A notice says so, and README.md already asks the owner about it.

## 2027-01-09, of 9c80cfd

A second look at the same code, so the three bugs above are still open. I drove the released site in
Chromium, where the first review didn't go. On 300 random refrigerators, opened as files, a model of
my own agreed with the answer for lines or sets, the ledger, the share that's a guess, all 3,917 of
Compare's ways with their noise, and the best ways. Use gave the way that it named, however the list
was sorted. I also tried drags by mouse and by finger, a double tap, Ctrl+Z in and out of fields,
1,005 changes and then Undo, 18 odd tables, other encodings of a file, saved work that can't be read,
a slow load, six notices at once, and answers near 10¹⁸. None of that broke a proved rule.

### Bugs, worst first

Each starts from the example.

**4. Ctrl+Z in a field can give one kind of line another kind's old number, and save it.**

- Input: under Lines, choose Flux, type `24` over its Number fitted, and press Enter. Choose Drive,
  which also has 24. Click in its Number fitted or its Signal, press Ctrl+Z, and click Compare.
- Right answer: Flux goes back to 16, or nothing changes. Drive was never edited, so it keeps 24.
- What it did: Drive had **16** fitted and Flux kept 24, also after a reload. The answer rose from 42
  to **50**, with no notice. Readout's old number got into DC bias in the same way. It didn't happen
  when the two kinds' numbers differed.

**5. An attenuator that's dropped on the lower half of a plate goes to the next colder plate.**

- Input: drag Drive's 20 dB from the 4 K plate to Still, the gold bar marked 900 mK. Let go with the
  pointer on that bar, two pixels or more below its middle.
- Right answer: it's on Still, which is then 1.85 mW over. README.md says to drag an attenuator "to
  another plate", and the upper half of the same bar does that.
- What it did: it went to Cold plate, and the page said that Cold plate was 7.37 mW over. Only the
  gap that opens during the drag shows this coming. Every plate but the last does it with a mouse,
  and Still did it with a finger too. A drop there on the 50 K plate leaves the 20 dB where it was.
  Pressing the handle and then clicking the middle of a bar moves nothing.

**6. A click on Spread evenly can be lost after a good entry too.** This is like bug 3, but nothing
is refused, so a cure for that one may miss it.

- Input: in a window of 1280 by 800, under Lines, type `Qubit drive, XY control` over Drive's Name.
  Without pressing Enter, click the middle of Spread evenly.
- Right answer: the new name, and five attenuators of 12 dB.
- What it did: the four attenuators stayed, with no notice, and the button had moved down by 28
  pixels. It's the same at 1366 by 768 and at 768 by 1024.

**7. Two refusals say what isn't so.** Neither changes a figure.

- Input: Download, save the file as UTF-16, and Open it. Or save it as Latin-1, with a plate named
  `Stíll`. It should open, or be refused for its encoding. The page said that it "must be JSON, but
  is empty", which tells someone that their work is gone when it's all there.
- Input: under Lines, enter `99` as the size of Drive's first attenuator, and choose Flux. The
  refusal should go, since it was Drive's. "“99” wasn't used" stayed, under Flux's first attenuator.

### For the owner to decide

Both follow from the way that README.md says a row is parted, but each gives a wrong table.

- **One column with decimal commas is taken as a whole table, with no notice.** The temperatures
  `1,5`, `4,2` and `77,4`, pasted alone, become 5, 2 and 4 W/m·K at 1, 4 and 77 K.
- **Columns for two materials are merged, if each row has a figure in just one of them.** With tabs
  between the cells, a row of `4`, an empty cell and copper's `630` went into steel's table. With no
  heading, there's no notice.
