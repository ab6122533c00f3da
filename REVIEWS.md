# Reviews

## 2027-01-08, of 39643b8

### Bugs

**1. Pasting her table again after a sort gives her pins to other pits, and can reverse the sequence without a warning.** The page invites her to paste a block from a spreadsheet, as she would after correcting a count there. But her spreadsheet's rows are still in their first order.

- Input: import `Pit,A,B,C / N,90,10,0 / O,60,35,5 / M,30,50,20 / Q,5,45,50 / S,0,10,90`, and pin N before S. Under Counts, click the first pit's name, and paste those same five rows, with tabs between the cells and no headings.
- Right answer: the pin still reads “N before S”, or the paste is refused, or she's told that her pins have changed. The dig has the same pits with the same counts, and she has touched no pin. SPEC.md has every order respect her pinned pairs.
- What it did: it said only “Changed 14 cells”, and the pin became “S before N”. The sequence reads `Untitled, from oldest to youngest / Fit: 100.0% / 1. S / 2. Q / 3. M / 4. O / 5. N / Pinned: S before N`, the opposite of her clue. Undo brings the pin back, if she notices.
- A pit that's set aside goes the same way. Sort Heron Fen, pin Kiln before Well, set Badger Sett aside, and paste the 13 rows of site/src/samples/heron_fen.csv likewise. The pin becomes “Sheepfold before Hearth”, Orchard is set aside, and Badger Sett is back on the shelves. After a sort, the file has Causeway as the oldest pit and Well before Kiln.

**2. A paste that's refused is also reported as made.** This one is small, and loses nothing that was saved.

- Input: import the same five pits. Under Counts, click N's name, and paste `O,1,2,3` with tabs for the commas.
- Right answer: the line under the table says that nothing was changed, as it does when a pasted count is bad.
- What it did: the table rightly stays as it was, and a notice says “Two pits can't both be called O.” But the line under the table says “Changed 4 cells”.

### For the owner to decide

README.md or a claim allows each of these, and each could mislead a student.

- **Totals under another name are taken for finds.** Add the row `Total sherds,185,140,165` to the five pits, and sort. The fit is 91.9% where it was 100%, and the file has `4. Total sherds (shaken loose)`. A column of totals called `Count` or `N` becomes a style.
- **Three alike misfits hide each other.** Import `Pit,A,B,C,D / N,300,0,0,0 / O,200,100,0,0 / P,100,200,0,0 / Q,0,300,0,0 / R,0,150,150,0 / S,0,0,300,0 / X,150,0,150,0 / Y,150,0,150,0 / T,0,0,0,300`, and X and Y shake loose. Add Z with the same counts, and none does, at the same fit of 88.8%. The page says that it tried only single pits and pairs, but the file doesn't.
- **A pin to a pit that's off the shelves can turn them over for nothing.** With the five pits, set M aside and pin N before M. The shelves go from N, O, Q, S to S, Q, O, N, though the pin allows both and the ends stay undated. README.md's “never just to get under a pit that's off the shelves” can be read as ruling that out.
- **A table with no headings loses its first pit if that row has a dash for none.** `N,90,-,0 / O,1,2,3 / P,3,2,1` imports as two pits, under styles called `90`, `-` and `0`. A dash in any later row is refused.
- **A rescue lasts only until a reload.** Cut the saved text short, open the page, jumble the sample and reload. The notice and its download are gone, though the browser still holds the text under `study.unread`.

### What was tried

All but the search was tried on the built site, in Chromium.

- 105 random digs of 2 to 12 pits, with some 3,000 sorts, jumbles, pins, moves, reloads, Undos and pits set aside or put back. A separate model checked the counts, pins, fit, end labels, misfits and marks, some margins and leeways, and 734 downloads of the sequence. It differed only over the needless turn above.
- 500 jumbled tables of perfect spindles, with 12 to 60 pits and up to 20 true pins. The search brought each back to 100%.
- 60 pits and 12 styles, with up to 150 pins. No move or edit took over 0.4 seconds.
- Odd imports, pastes, names and titles; half-typed cells; double clicks; Undo in a drag or a dialog; two tabs editing and sorting at once; full storage; and pictures at 1280 and 360 pixels.
