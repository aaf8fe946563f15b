# Reviews

## 2027-01-09, at 2980c0b

Tried in Chromium: typing a figure and at once clicking Print, another screen or "Add a product", by
mouse and by touch; odd numbers and names; two tabs; copy, delete and undo; a file that's cut short
or added twice; printing in dark mode; and a phone's width. With 30 rows, 6 stages and 8 products,
or with 200 formulas, nothing took over a second, even when short of water that was 0.01% of the
flour. In tests that aren't committed, 12,000 edited formulas were merged and resized, and 150,000
had a row moved by "all of it" and their scale changed.

### Bugs

**1. A load can have none of the yeast, and is cut into pieces with no warning.**

- Input: New formula, on the 1 g scale with the 3,000 g mixer. Type 62% of Water and 2.8% of Salt.
  Add your own ingredient, "Dried yeast", save its dialog as it is, and type 0.05%. Then type 250 g
  for each piece, and 30 pieces. The grid has 2 g of yeast.
- Right answer: every load has yeast, or the page warns that one can't, as it does when an amount is
  rounded out of a stage. README.md says that each load is the same dough, and the final loads are
  no longer put together.
- What it did: load 1 of 3 has only flour, water and salt, and says "Cut 9 pieces of 250 g." Loads
  2 and 3 have 1 g of yeast each. There's no notice. With 0.1%, the loads have 1 g, 2 g and 2 g.
- It also happens to House brioche on the 5 g scale with a 1,500 g mixer, once Instant yeast is set
  to "On the main scale". The four final loads have none, none, 5 g and 10 g, and the only warning
  is about the sponge.

**2. The pieces are fixed at 66, and it makes 65.**

- Input: Country sourdough. Type 66 pieces. Type 21898 in Water's grams for Autolyse, which is all
  of it. Set the scale to 0.5 g.
- Right answer: 66 pieces. README.md says that an accepted formula has dough for all of its fixed
  pieces after the bowl's loss, and the first "all of it" rule says that they stay as they are.
- What it did: "Pieces" still reads 66, and there's no notice. "Where it all goes" has 65 pieces of
  900 g, with 601 g lost and 899.5 g spare, and the cards cut 65. A reload changes nothing. "Add a
  product", which should change no weight, then takes the dough from 60,000.5 g to 60,001 g, and
  makes 66.
- It's rare: 209 times in those 150,000 formulas, each tried on three scales. A smaller case is the
  sourdough with 16 pieces of 380 g, 5% lost, 2336 typed in that cell and the 0.5 g scale. It makes 15.

### For the owner to decide

- **Should "all of it" follow a weight that's typed for the main flour's own total?** In a new
  formula, type 200 g of Bread flour for Starter and 800 g for Sponge, and then 4,000 g in all. The
  sponge becomes 3,800 g and the final mix has none, since 200 and 800 made the 1,000 g that a new
  formula starts with. Nothing says so. README.md has the cell follow only "until something else is
  typed in that row", as Water's does, but the tests count this as a resize.
- **Should a stage that happens to equal a typed final mix empty it?** In a new formula, type 300 g
  of Water for Final mix, and then 300 g for Sponge. The total is 300 g, and not 600 g. That's
  README.md's rule, but it silently halves a recipe that's typed in that order.
- **Should the figures count what rounding the starter that's kept back does to the dough?** Merge
  House brioche's Starter, and keep back 60 g of the sponge. That adds a whole egg, so 106.2 g is
  kept. By hand, the sponge that goes on has 136 g of egg where the grid has 100 g, and the dough's
  hydration is 67.2% where the grid has 65.8%. README.md says that it changes no percentage.
- **Should a count in the grid stay when the weight of an egg changes?** Type "18 eggs" for House
  brioche's total, and then say that one weighs 60 g. It becomes 15 eggs. Those on hand keep their count.
- **Should having just the eggs that a batch uses still make it?** House brioche makes 60 pieces from
  20 eggs. Choose Eggs under "Short of", and the same 20 make 59. An order of several products is
  spared this.
