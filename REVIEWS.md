# Reviews

Nothing below is still open. The bugs have been fixed, apart from printing a wide grid. README.md
gives that as a limit, and has the owner's answer to each question.

## 2027-01-09, at 2980c0b

Tried in Chromium: typing a figure and at once clicking Print, another screen or "Add a product", by
mouse and by touch; odd numbers and names; two tabs; copy, delete and undo; a file that's cut short
or added twice; printing in dark mode; and a phone's width. With 30 rows, 6 stages and 8 products,
or with 200 formulas, nothing took over a second, even when short of water that was 0.01% of the
flour. In tests that aren't committed, 12,000 edited formulas were merged and resized, and 150,000
had a row moved by "all of it" and their scale changed.

### Bugs

**1. A load can have none of the yeast, and is cut into pieces with no warning.**

- Input: New formula, on the 1 g scale with the 3,000 g mixer. Type 62% of Water and 2.8% of Salt.
  Add your own ingredient, "Dried yeast", save its dialog as it is, and type 0.05%. Then type 250 g
  for each piece, and 30 pieces. The grid has 2 g of yeast.
- Right answer: every load has yeast, or the page warns that one can't, as it does when an amount is
  rounded out of a stage. README.md says that each load is the same dough, and the final loads are
  no longer put together.
- What it did: load 1 of 3 has only flour, water and salt, and says "Cut 9 pieces of 250 g." Loads
  2 and 3 have 1 g of yeast each. There's no notice. With 0.1%, the loads have 1 g, 2 g and 2 g.
- It also happens to House brioche on the 5 g scale with a 1,500 g mixer, once Instant yeast is set
  to "On the main scale". The four final loads have none, none, 5 g and 10 g, and the only warning
  is about the sponge.

**2. The pieces are fixed at 66, and it makes 65.**

- Input: Country sourdough. Type 66 pieces. Type 21898 in Water's grams for Autolyse, which is all
  of it. Set the scale to 0.5 g.
- Right answer: 66 pieces. README.md says that an accepted formula has dough for all of its fixed
  pieces after the bowl's loss, and the first "all of it" rule says that they stay as they are.
- What it did: "Pieces" still reads 66, and there's no notice. "Where it all goes" has 65 pieces of
  900 g, with 601 g lost and 899.5 g spare, and the cards cut 65. A reload changes nothing. "Add a
  product", which should change no weight, then takes the dough from 60,000.5 g to 60,001 g, and
  makes 66.
- It's rare: 209 times in those 150,000 formulas, each tried on three scales. A smaller case is the
  sourdough with 16 pieces of 380 g, 5% lost, 2336 typed in that cell and the 0.5 g scale. It makes 15.

### For the owner to decide

- **Should "all of it" follow a weight that's typed for the main flour's own total?** In a new
  formula, type 200 g of Bread flour for Starter and 800 g for Sponge, and then 4,000 g in all. The
  sponge becomes 3,800 g and the final mix has none, since 200 and 800 made the 1,000 g that a new
  formula starts with. Nothing says so. README.md has the cell follow only "until something else is
  typed in that row", as Water's does, but the tests count this as a resize.
- **Should a stage that happens to equal a typed final mix empty it?** In a new formula, type 300 g
  of Water for Final mix, and then 300 g for Sponge. The total is 300 g, and not 600 g. That's
  README.md's rule, but it silently halves a recipe that's typed in that order.
- **Should the figures count what rounding the starter that's kept back does to the dough?** Merge
  House brioche's Starter, and keep back 60 g of the sponge. That adds a whole egg, so 106.2 g is
  kept. By hand, the sponge that goes on has 136 g of egg where the grid has 100 g, and the dough's
  hydration is 67.2% where the grid has 65.8%. README.md says that it changes no percentage.
- **Should a count in the grid stay when the weight of an egg changes?** Type "18 eggs" for House
  brioche's total, and then say that one weighs 60 g. It becomes 15 eggs. Those on hand keep their count.
- **Should having just the eggs that a batch uses still make it?** House brioche makes 60 pieces from
  20 eggs. Choose Eggs under "Short of", and the same 20 make 59. An order of several products is
  spared this.

## 2027-01-09, a second review, at 1c2bd8a

This looked where the first didn't. Tried in Chromium: adding each of the pantry's ingredients by
name; a hydration with no water or milk; editing a scarce row; printing the grid; storage that's
full or cut short; a tab that comes back by Back, or from being frozen, after another tab's change;
and a downloaded book added on another scale. About 2,000 random steps through the controls raised
no error, and after each of those 31 runs a reload showed the same figures. In a test that isn't
committed, 33,000 edited formulas had their pieces retyped, their batch or hydration let go, an
ingredient chosen as scarce and a stage added. None of those got one refused.

### Bugs

**1. Typing "Butter" adds Buttermilk.**

- Input: New formula. In "Add an ingredient", type Butter and press Enter. Type 45 in the cell that
  gets the focus, and then a hydration of 65.
- Right answer: a row of Butter, which is the pantry's exact name for it, and 578 g of Water.
- What it did: the list has Buttermilk first and Butter second, and Enter adds Buttermilk, at 90%
  water. The card has 450 g of Buttermilk and 245 g of Water. Only the row's heading gives it away.
  The pantry's other 24 names each add the right thing.

**2. A typed hydration can be made up with yeast.**

- Input: New formula. Remove Water, and add Cream at 90% and Fresh yeast at 3%. The hydration reads
  54.3. Type 60 there.
- Right answer: the cream makes it up, or the entry is declined. README.md says that the wettest
  liquid does, and no baker would wet a dough with yeast.
- What it did: the typed 3% of yeast is replaced, and the card has 111.4 g of Fresh yeast in place
  of 30 g. The cream stays at 900 g, and there's no notice. It takes a dough with no water, milk or
  whole eggs, so it's rare.

**3. A grid of five stages prints without the final mix's weights.**

- Input: House brioche. Add a stage twice, and print the Formula screen from the browser, on upright
  Letter paper.
- Right answer: the whole grid, as with four stages. The page has a layout for printing it, and
  allows six stages. It's a small bug, since only the cards are promised on paper.
- What it did: the grid is cut off in Final mix's grams, so 1,456 g of flour reads "1," and the
  butter is blank. "To weigh" is missing, and a scroll bar is printed.

### For the owner to decide

- **Should the page say when it forgets a shortage?** House brioche, short of Butter with 500 g. Type
  550 in Butter's grams for Final mix. "Short of" goes back to "nothing" with no notice, and the
  formula is accepted with 550 g. The page's own button does it too: with 14 eggs, type "16 eggs"
  for the sponge, and press "Raise the total to fit". It then uses 16. That's README.md's rule.
- **Should typing the final mix of what's scarce resize the batch from the sponge alone?** House
  brioche, short of Eggs with 14, makes 41 pieces. Type "10 eggs" for Final mix. The batch grows
  until the sponge's 5% takes the other four, so it makes 99 pieces, at 43.4% hydration and not 66.2%.
- **Should her own starter be described by its hydration?** Add "Levain" as "Flour and water, like a
  ripe starter", and type 100 for "Water in it", as a baker quotes an equal mix. It's taken as pure
  water, with no warning, so 400 g of it adds nothing to "All the flour". The page expects 50.
- **Should the cards warn of a formula that has drifted far?** You've ruled that it stays accepted,
  and this is how far it goes. In House brioche, type 5% for all the Eggs, be short of them with
  "140 g", and type 2,600 g of Bread flour for the sponge. The salt is then 1.47% and the butter
  33.1%, for 2% and 45%. Only the grid's small "asked" notes say so.
