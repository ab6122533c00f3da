# Reviews

## 2027-01-08, of 39643b8

### Bugs

**1. Pasting her table again after a sort gives her pins to other pits, and can reverse the sequence without a warning.** The page invites her to paste a block from a spreadsheet, as she would after correcting a count there. But her spreadsheet's rows are still in their first order.

- Input: import `Pit,A,B,C / N,90,10,0 / O,60,35,5 / M,30,50,20 / Q,5,45,50 / S,0,10,90`, and pin N before S. Under Counts, click the first pit's name, and paste those same five rows, with tabs between the cells and no headings.
- Right answer: the pin still reads “N before S”, or the paste is refused, or she's told that her pins have changed. The dig has the same pits with the same counts, and she has touched no pin. SPEC.md has every order respect her pinned pairs.
- What it did: it said only “Changed 14 cells”, and the pin became “S before N”. The sequence reads `Untitled, from oldest to youngest / Fit: 100.0% / 1. S / 2. Q / 3. M / 4. O / 5. N / Pinned: S before N`, the opposite of her clue. Undo brings the pin back, if she notices.
- A pit that's set aside goes the same way. Sort Heron Fen, pin Kiln before Well, set Badger Sett aside, and paste the 13 rows of site/src/samples/heron_fen.csv likewise. The pin becomes “Sheepfold before Hearth”, Orchard is set aside, and Badger Sett is back on the shelves. After a sort, the file has Causeway as the oldest pit and Well before Kiln.

**2. A paste that's refused is also reported as made.** This one is small, and loses nothing that was saved.

- Input: import the same five pits. Under Counts, click N's name, and paste `O,1,2,3` with tabs for the commas.
- Right answer: the line under the table says that nothing was changed, as it does when a pasted count is bad.
- What it did: the table rightly stays as it was, and a notice says “Two pits can't both be called O.” But the line under the table says “Changed 4 cells”.

### For the owner to decide

README.md or a claim allows each of these, and each could mislead a student.

- **Totals under another name are taken for finds.** Add the row `Total sherds,185,140,165` to the five pits, and sort. The fit is 91.9% where it was 100%, and the file has `4. Total sherds (shaken loose)`. A column of totals called `Count` or `N` becomes a style.
- **Three alike misfits hide each other.** Import `Pit,A,B,C,D / N,300,0,0,0 / O,200,100,0,0 / P,100,200,0,0 / Q,0,300,0,0 / R,0,150,150,0 / S,0,0,300,0 / X,150,0,150,0 / Y,150,0,150,0 / T,0,0,0,300`, and X and Y shake loose. Add Z with the same counts, and none does, at the same fit of 88.8%. The page says that it tried only single pits and pairs, but the file doesn't.
- **A pin to a pit that's off the shelves can turn them over for nothing.** With the five pits, set M aside and pin N before M. The shelves go from N, O, Q, S to S, Q, O, N, though the pin allows both and the ends stay undated. README.md's “never just to get under a pit that's off the shelves” can be read as ruling that out.
- **A table with no headings loses its first pit if that row has a dash for none.** `N,90,-,0 / O,1,2,3 / P,3,2,1` imports as two pits, under styles called `90`, `-` and `0`. A dash in any later row is refused.
- **A rescue lasts only until a reload.** Cut the saved text short, open the page, jumble the sample and reload. The notice and its download are gone, though the browser still holds the text under `study.unread`.

### What was tried

All but the search was tried on the built site, in Chromium.

- 105 random digs of 2 to 12 pits, with some 3,000 sorts, jumbles, pins, moves, reloads, Undos and pits set aside or put back. A separate model checked the counts, pins, fit, end labels, misfits and marks, some margins and leeways, and 734 downloads of the sequence. It differed only over the needless turn above.
- 500 jumbled tables of perfect spindles, with 12 to 60 pits and up to 20 true pins. The search brought each back to 100%.
- 60 pits and 12 styles, with up to 150 pins. No move or edit took over 0.4 seconds.
- Odd imports, pastes, names and titles; half-typed cells; double clicks; Undo in a drag or a dialog; two tabs editing and sorting at once; full storage; and pictures at 1280 and 360 pixels.

## 2027-01-08, a second review, of 26c3a22

The code is as it was for the review above, so its two bugs stand. Neither of these new ones loses data or changes the order.

### Bugs

**1. Of two neighbors that shake loose together, one can be blamed for a style that it does no harm to.** Its closer look then sends her to the wrong sherds.

- Input: import `Pit,A,B,C,D,E / N,300,0,0,0,0 / O,150,150,0,0,0 / P,0,300,0,0,0 / Q,0,150,150,0,0 / R,0,0,300,0,0 / S,0,0,0,300,0 / X,70,25,0,120,85 / Y,0,66,20,70,144 / T,0,0,0,0,300`. It's settled at 90.5%, with X and Y loose.
- Right answer: Y spoils the B spindle, with its 22% of B long after B has gone. It has no A, and leaving it out saves none of A's climb, with or without X. The page itself says “Y spoils the B spindle” once X is set aside.
- What it did: it listed “Y spoils the A spindle”. Y's closer look says “A makes up 0% of this pit, against 23% in X and 0% in T. Its fill may be mixed, or the pit may have had a special use.”
- It's rare. None of 120 copies of Heron Fen with two more mixed pits had a pit blamed so.

**2. A drop that's refused is announced as made.** This one is small. It was read from the page's live region, and not tried with a real screen reader.

- Input: import `Pit,A,B,C / N,90,10,0 / O,60,35,5 / M,30,50,20 / Q,5,45,50 / S,0,10,90`, and pin S before N. Focus N's handle, and press Space, Down four times, and Space.
- Right answer: a screen reader is told that N is still the first of five.
- What it did: N rightly stays on top, and a notice says that S has to stay below it. But the announcement is “Dropped N, 5 of 5 in Pits, from the top shelf down.”

### For the owner to decide

README.md or a claim allows each of these, or an owner could have wanted it.

- **Turning the shelves over can change which pit shakes loose.** Import site/src/samples/heron_fen.csv with the extra row `Midden,48,60,90,34,0,0,0`, and sort. Badger Sett and Midden are loose. Turn over, and it's Badger Sett and Kiln, at the same 90.9%. Midden and Kiln save just the same, and README.md gives a tie to the higher. So a sound pit can be called mixed, and neither the page nor the file tells of the tie. The list changed in 3 of 100 copies of Heron Fen with two more mixed pits.
- **One pin between pits that could swap dates the whole sequence, and hides that doubt.** Sort The Salt Road, and pin Toll House before Wadi Bend, its one marked pair. The file runs “from oldest to youngest” from Last Well to Ash Mound, with no mark left. The field note's clue gives the very opposite. Which way up it goes rests on a difference that the page had just put down to chance.
- **Groups that share no style are put in one sequence, with no doubt shown.** Import `Pit,A,B,C,D / N,90,10,0,0 / O,50,50,0,0 / P,10,90,0,0 / X,0,0,90,10 / Y,0,0,50,50 / Z,0,0,10,90`, and pin P before N. The file has Z, Y, X, P, O, N “from oldest to youngest”, at 100.0%. With the last three rows reversed, it has X, Y, Z, P, O, N. Nothing dates those three.
- **An arrow key doesn't finish a count, as it does in a spreadsheet.** With the five pits, click N's count of A, and type 12, Down, 30, Down, 45. On leaving the table, N has 123045, and the pits below are unchanged.
- **A block that's pasted into an open name becomes that name.** Double-click a pit's name, paste two rows of cells, and press Enter. The pit is named after all of them, tabs included, and no count changes.
- **A table with no column of names loses its first style.** `A,B,C / 90,10,0 / 60,35,5 / 30,50,20` imports as pits called 90, 60 and 30. The dialog does say that the first column names the pits.

### What was tried

All of it was on the built site, in Chromium, with no panic or error.

- Which pit and style are blamed, against a separate model and either way up, as above.
- 144 jumbled tables of 20 to 60 pits with a known order, and up to 8 true pins. The 80 perfect ones, of only 2 to 4 styles, came back to 100%. The 64 with sampling noise each fitted at least as well as their true order, and ran the right way if they had a pin.
- 59 pits, each pinned above or below one empty pit. No move took over 0.7 seconds.
- Counts typed and pasted in 20 forms, such as `1,234`, `1.000` and `12%`, of which none was misread. Fast typing, AltGr, ragged pastes, and scrolling away from an open cell.
- Files in Latin-1 and UTF-16, with lone CRs, a `sep=` line or nothing in them, and tables with stray quotes, mixed separators or repeated headings.
- Dragging by touch and down a scrolled stack, tapping a cell, storage that the browser blocks, and pictures of 12 styles at 800 and 1280 pixels, and of high contrast.
