# Heat Down the Wires

This is a wiring calculator for a dilution refrigerator. Such a refrigerator cools an experiment
through a stack of ever colder plates, and every line that runs down it brings them heat. Some heat
is conducted by the cable, and some comes from attenuators, which weaken a signal by turning it into
heat. The page totals the heat on each plate, says how many more lines or whole sets of lines fit,
and compares ways of placing the attenuators.

## Starting it

You need Stet, and Node 22.15 or later. Run this in the project's folder, and open
http://127.0.0.1:8080.

    stet run --watch

The page runs in the browser, with no server of its own, and keeps your work there. It's written in
Stet, whose pages are experimental, and has only been tried in Chromium.

## An example

A first visit shows an example refrigerator, and Reset brings it back. Its figures and tables are
typical ones, and aren't taken from any maker's data sheet. Beside the drawing of the stack are six
panels, called Compare, Plates, Lines, Sets, Cables and Materials.

1. **Read the answer.** The top of the page says "42 more Drive lines fit". Cold plate runs out
   first, since it has 146 µW to spare and each line brings it 3.41 µW. Each kind of line has a
   card, and they read +42, +59, +925 and +896. The yellow warning says that some of the heat is a
   guess, since the example's conductivity tables stop short of its coldest plate.
2. **Change a figure.** Open the Plates panel, type `300 uW` over Cold plate's Capacity, which was
   250 µW, and press Enter. Cold plate now has 196 µW to spare, and 57 more Drive lines fit.
3. **Compare ways.** Open the Compare panel, which has tried 185 ways to place the same 60 dB of
   Drive's attenuators. Each row gives the decibels on each plate, from the warmest. The row marked
   Now is 0, 20, 0, 20 and 20 dB, which fits 57 more lines with 0.00277 photons of noise.
4. **Use a way.** Click Use in the row of 0, 20, 10, 10 and 20 dB. That moves one 10 dB attenuator
   from Cold plate up to Still. Now 323 more Drive lines fit, and Mixing chamber runs out first. The
   price is more noise, at 0.0051 photons.
5. **Go back.** Click Undo twice, and the answer is 42 again.

To describe your own refrigerator, change the figures under Plates, Lines, Cables and Materials.

## What is proved, and what is only tested

A proved rule holds for every input, while a tested one has been tried on some. Three things are
only tested, under every rule below.

- **The physics is only tested.** That means what one cable conducts, what part of a signal each
  attenuator takes, the noise, and turning dBm and watts into whole femtowatts. These are tested by
  hand and against a plain model on varied refrigerators. The proofs about heat start from those
  figures.
- **The page is only tested.** That means all that it draws and says, how it reads what's typed, and
  that each button, field or drag acts on the thing that it shows.
- **That nothing crashes is only tested.** A proof says what's true once a calculation has finished.

**The number of extra lines or sets is whole, and is set by the plate that runs out first.**

- It's proved that a plate's load is its other load plus the heat of every fitted line, and that
  each share of it has just the heat of the source that it names. A set brings the heat of all its
  lines. A signal's heat and its leftover add up to the power that went in.
- It's proved that with the promised lines or sets added, or fewer, no plate is over the capacity
  that was entered. One more overloads at least one plate, and just those that are named. If a plate
  is over already, the answer says so instead.
- It's proved that each way in Compare has the answer that the refrigerator will have once that way
  is used.
- It's only tested that sets are counted just when they're chosen and the set isn't empty.

**Fit sets adds whole sets or nothing, changes only the numbers fitted, and never overloads a
plate.**

- All of that is proved. So is that it's refused just for the three reasons under [Sets](#sets). The
  reason that's worked out is the first that holds, and has just the plates that would be over, each
  with how far, or just the kinds that would have too many lines.
- It's only tested that the page shows that reason, and that one Undo takes the sets back.

**Moving attenuators keeps their total decibels exactly the same.** Sizes are exact tenths of a
decibel.

- It's proved that a line has the same attenuators and the same total after one is moved, a way is
  used, the line's end is moved, or a plate is added or removed. So is where each one ends up. It
  goes to the plate that was asked for, or to the new last plate of a line that's cut short, or to
  the neighbor of a plate that's removed, and otherwise stays on its plate. Each one counts on its
  own plate, and the decibels on the plates add up to the total in every way that's compared.
- It's proved that no other control changes which attenuators a line has, or their sizes, apart from
  adding or removing an attenuator or a kind of line, Open, Reset, Undo, Redo and the text fields.
  Spread evenly changes them too, but keeps every line's total. This rests on Stet's experimental
  model of a page.
- What those exceptions do to the attenuators is only tested. So is that Compare finds every way, up
  to its limit of 1,500, and picks the best.

**Spread evenly changes nothing but the chosen kind's attenuators, and nothing at all when it's
refused. It leaves just one of them on each plate from the From plate down, and none on any other.**

- All of that is proved, for the kind and the plate that it's given. They're listed warmest first,
  and have exactly the total that the line had. Each is less than 0.1 dB from the total divided by
  their number, so they're all that size if it's a whole number of tenths. It's refused just if
  there are no attenuators, or that size is over 60 dB or under 0.1 dB.
- What From plate offers and when it goes back are only tested. So are Undo, and which plates get
  the odd tenths.

**Conductivity is never extended beyond its table without a visible warning.**

- It's proved that the list of warnings names a material and a plate just when some line's cable to
  that plate has that material, and the table doesn't cover the temperatures at both of the cable's
  ends. A table is only used between those two temperatures, and any heat that's counted as a guess
  is on a plate that's warned of. Nothing but the loads and a material's chart extends a table.
- It's only tested how much of a load is a guess, that a table has just the rows that were pasted,
  and that the warnings show.

**No line of a pasted table, unless it's blank, is left out without the page saying so.**

- This is proved by counting. The rows that are taken and the lines that are reported as skipped are
  together at least as many as the lines that aren't blank. Each reported line is one of the
  table's. A table that's taken asks for a notice just when a line is reported.
- It's only tested that the right lines are reported, and that the notice quotes them and lasts.

**Adding a plate changes no length from the top flange to a plate that was there, and removing it
again leaves the refrigerator exactly as it was.**

- It's proved that a new plate cuts one length into halves, unless it's below the last, and that
  every other length stays. A plate that's refused changes nothing. Removing the new plate gives
  back the same refrigerator, provided that the two halves add up to the whole with no rounding.
- It's only tested that the halves do add up, and that a plate is added whenever there's room for
  it.

**An edit changes only what it's about.** Only part of this is proved.

- It's proved that a refused table or entry saves nothing, and that a table that's taken changes
  only its own material.
- It's proved that removing an attenuator, a kind of line, a plate, a cable or a material takes away
  the one that was asked for. The others in that list stay in order and as they were, but for the
  cable length of the plate below a removed one. Removing a cable or a material is refused just if
  something uses it, and never gives a line another cable or a layer another material.
- It's proved that a copy of a cable, a material or a kind of line is of the one that was asked for,
  and that a copied kind has none fitted or in the set.
- It's only tested that the rest of the refrigerator stays as it was when a plate, a cable or a
  material is removed, or a kind is copied. So is the length that a removed plate hands to the one
  below, that each field or choice changes just its own value, and which tables and entries are
  refused.

The remaining rules have no proof at all.

- **A file is either refused, changing nothing, or opened with none of its keys passed over.** This
  is tested by misspelling each key of varied refrigerators, and by adding keys at every place in a
  file. It's also tested that what Download writes opens as the same refrigerator, and that a file
  from before there were sets opens with an empty one.
- **What's typed for one thing never ends up in another, and text that's given up is never saved.**
  This is tested by pressing the undo and redo keys after a field has come to show a look-alike of
  what it showed, and by giving up tables with the mouse, a finger and the keys.
- **A click acts on the button that was pressed, and a drop on the plate where it was let go.** This
  is tested by comparing clicks that end an entry with the same clicks after Enter, and by dropping
  on the corners of bars and wires.
- **The rule for [a refused table's text](#a-refused-table)** is tested against a plain model, on
  drawn runs of changes. It's also tested that each material and each kind of line has an id, by
  which the page follows it.
- **Plates get colder downward, and no line needs a missing plate, cable or material.** This is
  checked at run time, at every change and whenever a file is opened.

## The rules

### The answer and the stack

- The cards at the top choose a kind of line, and the large number is how many more of that kind
  fit. A line or a set that fills a plate exactly still fits, and there's no safety margin.
- The bar beside each plate is its capacity, filled by source. The dashed part is what the extra
  lines would take. The table at the foot of the page has the same heat in figures.
- The warnings that a table is extended are under the answer, where they can't be dismissed, and
  beside each plate that they affect.
- There can be 10 plates, 12 kinds of line, and 12 attenuators on a line.

### Typing in a field

- A field takes a unit, as in `20 mK` or `19 uW`.
- What's refused changes no figure, and the reason shows under the field. Except for Fit sets, the
  reason is given again in a notice when you leave the field.
- A click on a button or on a panel's name ends the entry that's being typed, and then acts just as
  if Enter had been pressed first. Go back to the last table is the one exception.
- Ctrl+Z in a field undoes typing. Those steps are dropped once the field may be showing another
  thing, and the reason under the field goes then too. That happens when another thing is chosen,
  when something is added or removed, and after Spread evenly, Undo, Redo, Open or Reset. It also
  happens when another browser tab changes a name or an attenuator's size.

### Plates

- You add and remove plates under Plates. A new plate and the one below it each get half of the
  cable length that was there. If that was under 20 mm, the plate isn't added, and the page says
  why. A plate added below the last gets the same length as the last.
- Removing a plate adds its length to that of the plate below, if there is one, up to the limit of
  10,000 mm. A line that goes on down keeps its lower cable for that whole length, and that can be
  changed under Lines.
- A removed plate's attenuators go to the plate above, or to the one below if there's none, and no
  others move.

### Lines and cables

- A line that's cut short by its Last plate and then made long again goes on in its upper cable,
  with its attenuators still moved up.
- A coax that's stripped by its Build and then rebuilt gets new outer layers.
- So choosing the earlier Last plate or Build again doesn't bring back what was there, but Undo
  does.

### Moving attenuators, and Compare

- You can drag an attenuator to another plate, or press its handle and then click a plate or use the
  arrow keys. All of a plate's gold bar, and the wires above it, counts as that plate. One that's
  dragged below its line's last plate goes to that last plate, and a click down there moves nothing.
- Heat alone would nearly always favor the warmest plate, so ways are also compared by their noise,
  which is the thermal photons that reach the line's end. Compare plots each way as extra lines
  against noise, and lists the best.
- A way moves the attenuators that a line has, and never splits one. It applies to all the lines of
  that kind, whether fitted or extra.
- If there are more than 1,500 ways, the smallest attenuators stay put, and the page says so.
- The list of ways is a table for a line through up to six plates. With more, or in a narrow window,
  it may be cards.

### Spread evenly

- Spread evenly, under Lines, replaces the chosen kind's attenuators with one on each plate from the
  From plate down to the line's last, listed warmest first. Each has the line's decibels divided by
  the number of those plates. If that isn't a whole number of tenths, the warmest few get 0.1 dB
  more than the others, which keeps the total, and a notice says so.
- It's one change, or none if they're just like that already, and it may overload a plate.
- It's refused, with a notice that says why, if the kind has no attenuators, or if the size would be
  over 60 dB or under 0.1 dB.
- From plate offers the plates that the chosen kind reaches, and starts at the warmest. It goes back
  there when another kind is chosen or takes the chosen one's place, and when the plates on offer
  change, even by a name. It stays while you look at another panel, isn't saved or undone, and
  changes no figure.

### Sets

- A set is the lines that are added together, such as all that one chip needs. Under Sets, you give
  it from 0 to 1,000 lines of each kind. It brings no heat until it's fitted.
- The set is kept, undone, reset, downloaded and opened with the rest. A removed kind leaves the
  set, and a copied kind starts at 0.
- The switch beside the answer counts sets in place of lines. The answer, each plate's room, the
  dashed parts, the last row of the table of heat, and Compare are then for whole sets, even if the
  chosen kind has none in the set. Each kind's card is still for that kind alone, and still chooses
  whose attenuators you work on.
- The switch starts at lines, and isn't saved or undone. An empty set has no answer, so the page
  says so and counts lines meanwhile.
- Fit sets, under Sets, adds a whole number of sets to the numbers fitted, as one change, whichever
  way the switch stands. A double click fits once. The answer goes by heat alone, so it may give
  more sets than can be fitted.
- Fit sets is refused for the first of these reasons that holds.
  1. The set is empty.
  2. Some plates would be over their capacity, even if the set brings them nothing. The reason names
     each one, with how far over it would be.
  3. Some kinds would have more than 100,000 lines. The reason names each one.
- That reason stays under the button until the number or the refrigerator changes.

### Conductivity tables

- You can paste a table from a spreadsheet, under Materials. It's taken when you press Use this
  table, or leave its editor.
- Each row has two numbers, parted by a tab character, a semicolon, spaces or a comma. A row with a
  tab character or a semicolon is parted only there.
- A comma with no space after it parts numbers only if commas do in every row, and is otherwise a
  decimal comma. A cell of `1,250` could be either of two numbers, so it's refused.
- Heading lines above the rows are skipped. A line that has a number in it, or two words that start
  with digits, is never skipped as a heading.
- A table has to be in K and W/m·K, since nothing is converted. It's refused if a heading line has
  `cm`, `mW`, `µW` (with either mu) or `uW`, in those capitals, or has `mK` with no `W` earlier on
  that line, so `W/mK` passes.
- No list of units could be complete, and `W/mm K`, `°C` and `Wire temperature (mK)` all pass. So
  whenever a table is taken and a heading was skipped, a notice names the material, quotes the
  skipped lines, and says that the numbers were taken as K and then W/m·K, whatever the heading
  says. It lasts 12 seconds, as a refused table's does, and a very long heading loses its middle.
- Blank lines get no notice. A line with only separators, such as `;;`, isn't blank, so it's quoted
  wherever it's skipped.

### A refused table

- A refused table's text and reason stay with their material, through renaming, Undo and Redo, until
  you mend it, go back to the last table or reload the page. After that they never return.
- A material that's removed takes them with it, and Undo brings both back. After Reset, Open or
  another browser tab's change, a material is the same one only if it has the same name and the same
  place in the list, and the rest count as removed.
- Go back to the last table discards the editor's text, however it's been edited, and saves nothing.
  While that button shows, the two buttons count as part of the editor, so the Tab key can reach
  them.

### Saving, Undo and files

- Your work is kept in the browser, and Download and Open move it as a file.
- The last 1,000 changes can be undone until the page is reloaded, or another browser tab makes one.
- Open refuses a file that has a key that it doesn't know, at any depth, or the same key twice, and
  the reason names the key. A refused file changes nothing. In what the browser has kept, a key that
  isn't known is skipped.
- A line whose `signal` is absent or null has no signal. A line's number in the set is its `in_set`,
  which is 0 if it's absent, so files and work from before there were sets open with an empty one.

### The physics

- A cable conducts its area over its length, times the integral of its conductivity. A table's
  points are joined by power laws. Every layer is anchored at every plate, and a plate gets no
  credit for the heat that leaks on down. A plate's temperature doesn't change with its load.
- Beyond a table, the slope at its end goes on, kept between T⁰ and T³ below it, and between T⁰ and
  T¹ above it.
- A signal that gets past the attenuators heats its line's last plate. Loss in the cables, direct
  currents and radiation aren't modeled. They can be entered as a plate's other load, which doesn't
  grow with the number of lines.
- One line's heat is rounded to the nearest femtowatt, which only matters if the plate that runs out
  gets less than a picowatt or so from it. No real plate can take as little as a picowatt.

## Known limits

- A file in UTF-16 or Latin-1 is refused as empty.
- Past 1,500 ways, Compare may say that none of its ways ends an overload, though moving an
  attenuator that it left in place would.
- Reset and Open ask no question, so a reload after either loses the earlier work.
- A notice can outlast what it speaks of.
- A table of a single column with decimal commas reads as two columns, with no notice, so `4,2` is
  2 W/m·K at 4 K.
- A table's empty cells are passed over, with no notice. So columns for two materials can merge into
  one table, if each row has a figure in just one of them.

## The code

    stet prove      # proves the claims
    stet test       # runs the tests, some of them in Chromium
    stet release    # writes the site to site/dist

These paths are under site/src.

- **rules/ has the physics, the edits and their claims,** with no vars or views. Its proofs/ has the
  lemmas, and model.tests has the plain model. Lines and sets are counted by the same code, which
  calls one of either a batch.
- **A term that several claims share is beside the type that it's about,** in attenuators.stet,
  line.stet or loads.stet. These spec functions and the plain model may look like the code that they
  check, but are kept apart from it, so that one slip can't change both.
- **Attenuators are either moved or replaced.** `Line.move_attenuator`, `Line.move_attenuators` and
  rules/placements.stet only move them. `line_edits.replace_attenuators_evenly`, which is the Spread
  evenly button, gives them new sizes.
- **workbench.stet has the state,** with its saving and its history, and every change goes through
  it. It passes each one on to rules/identities.stet, which alone decides whether a position still
  holds the same thing.
- **views/ draws the state.** Its field.stet has the controls that the forms share, and its
  notices.stet raises every notice. The claims about the whole page are at the top of app.stet.
- **A view's tests are beside it.** app.tests has those of the whole page, including the example
  above. The other files beside it each test one subject that crosses several views, apart from
  pages.tests, which has the helpers that the page tests share.

The page uses Stet's look, data tables, sortable board, code field, `tabs` widget for the panels,
toasts, tooltips, shortcuts, file button and undo. It leaves these parts.

- It doesn't use the data table's grid for the plates and the conductivity tables. A plate's fields
  take units and are checked against its neighbors, and a pasted table has to bring its own number
  of rows.
- It has no dialogs, since a removal or a reset can be undone.
- It has no menus or combobox, since each choice is among a few plain names, which a select does
  well.
