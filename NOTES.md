# Notes

A *version* is a recipe at one yield, in grams or in cups. Its amounts are the rounded ones, apart from any that its author has *adjusted*. It's *tested* if a success had exactly those amounts, and *covered* if a success with other amounts is near enough.

## Rules that must always hold
- **Release.** A reader only gets a version if a tester cooked exactly those amounts and it worked, or if every marked ratio is within the author's tolerance of one and the same successful test. That test has to still count, as the rules below say.
- **Ratios** are worked out from the amounts that are printed, for the version and for the test.
- **Margins.** A test never covers a recipe in which any ingredient has moved past its *margin*, which is the smallest tolerance of the ratios that it's now in, or 0 if it's in none. That limits how far the author's written grams per serving, unrounded, may be from those when the test was started, as a percentage of that earlier figure. Exactly at the margin is within it.
- **Switches.** A test never covers a recipe while an ingredient is in whole pieces that wasn't when the test was started, or the reverse.
- **Amounts that failed** only reach readers once a test that was started after that report has made them work. Until then, any version is "Failed" while it has them. A success *stands* only if it was started after every failure of its amounts had been reported. Otherwise it's *overturned*, and releases nothing, whenever it's reported.
- **A version that failed** is *held back*, and is never "Covered", until a success of it that was started after the report, that stands and that has no large adjustment. No edit lifts that, nor does adjusting, putting back, or removing the yield and offering it again. Meanwhile it's "Failed" or "Tested" if its very amounts are, and otherwise it needs a test, which the kitchen suggests.
- **Pins.** A failure *pins* a success if it's reported after that success was started, and any ingredient that both have was written with other grams per serving. A pinned success only covers versions while the recipe has exactly its grams per serving. That goes by names, so it includes an ingredient that was removed and typed in again, and not one that was renamed.
- **Large adjustments.** Readers only get one if a tester made exactly those amounts work, and such a test releases no other amounts.
- **Adjusted amounts.** Each can be measured, and was set by the recipe's author against the rounded amounts that the version has now. Adjusting one version changes no other version's amounts, and no test's.
- **Rounding.** Eggs and other indivisible ingredients come in whole numbers, in grams and in cups. Every amount in cups can be measured with ordinary cups and spoons, and no ingredient is rounded away to nothing.
- **A test's amounts** are the ones that its tester saw when they started it, and nothing ever changes them. Its sheet has only the measure that's being tested.
- **Owners.** Only its tester can report on a test, take the report back or give the test up. Only its author can change a recipe.
- **Readers can't see** untested amounts, even in brackets, or who tested what and what they wrote.
- **An amount in brackets** is exactly the one that the same yield has in the other measure, with any adjustment. It's never converted from the amount before it.
- **Ticks.** No tick stays on a line whose amount has changed, however the reader came back to it. That includes an amount in the other measure that isn't the one that the page last showed.

| Who | May |
|-|-|
| A visitor | Join, as a reader, or sign in |
| A reader | Read the released versions |
| A tester | Also see every recipe, version and test at the desk, and test any version |
| An author | Also write recipes, adjust their own recipes' versions, and invite or disable readers and testers |
| An admin | Also give roles, and shelve anyone's recipe |

## Other rules

### Recipes
- A recipe has 2 to 40 ingredients with different names, and 1 to 12 ratios. Two names are the same if they differ only in capitals, or in spaces at either end.
- Each side of a ratio adds up one or more ingredients, and each ratio has its own tolerance, from 0 to 50%.
- Drift is a percentage of the ratio that it's measured from. It's shown rounded up to a tenth, so one that's over its tolerance never looks as if it's within it. Exactly at the tolerance is within it.
- The author chooses which yields are offered: the one that the recipe is written for, and up to 11 others. A new recipe starts with half and double.
- Grams are rounded to a whole gram from 10 g, to a half from 1 g, and to a tenth below that.
- Cups are US cups of 16 tablespoons. Amounts go from ⅛ teaspoon, by ¼ teaspoon up to a tablespoon, by ½ teaspoon up to ¼ cup, by a tablespoon or ⅓ cup up to 4 cups, and then by ¼ or ⅓ cup. Halfway rounds up.
- In the editor, switching between cups and whole pieces empties the weight, and the recipe can't be saved without one. Choosing a suggested ingredient fills in both.
- If an ingredient has the name and unit of one that the editor suggests, and its weight differs from the suggested one by more than a quarter of that, the editor says so beside the field and gives the usual figure.
- A recipe is never deleted. Shelving it hides it from readers and stops new tests, though one that has begun can still be reported. An author may put back a recipe that an admin shelved, so an admin who wants it to stay out has to demote or disable them.

### Tests
- A tester starts a test before cooking it, and it counts for nothing until it's reported. Taking a report back undoes its effect and erases its notes. A test that has no report can be given up.
- Reported tests keep counting if their tester leaves. Authors may test their own recipes, and the desk marks those tests.
- A test stops covering other amounts once an ingredient is added, removed, renamed, or removed and typed in again. So does one that measured an ingredient by the cup or the piece, if that weight is corrected. One that weighed it still covers them.
- No edit or pin stops a success from counting for its own amounts. Changing the title or the headnote needs no new test.
- "Start a test" leads back to the tester's open test of the same sheet, unless its amounts or its version have failed since it began. Then it starts a new one, and the old one stays open until it's reported or given up.
- If the amounts that a tester has open at the desk change, or the recipe's own yield takes the place of one that's no longer offered, their next press of "Start a test" only says so.
- The kitchen's count for a suggested test leaves out the versions that a more useful suggestion would release.

### What the desk explains
- A version that needs a test is given the first of these reasons that applies:
  1. A failure holds it back.
  2. It has a large adjustment.
  3. A pin is all that stops a success covering it. This names the latest such failure.
  4. It's too far from the nearest success, which is the one whose ratios are nearest, of those that stand and have the same ingredients and no large adjustment. If the recipe has moved away from that one, this names the first ingredient that's past its margin.
  5. No success counts for it.
- That reason goes on to name the version's first large adjustment. If there's none, it names the first ingredient that has been switched since a success that stands, if that test is otherwise near enough or there's no other to compare with.
- A test's sheet and its row in the log have a warning, even before it has a report. If the test is overturned, that's all that it says. Otherwise it names any large adjustment, and then gives the first of these: other ingredients, a margin that has been passed, a pin while the recipe has other grams, or other amounts. A failure's warning leaves out overturning, large adjustments and pins.

### Adjustments
- An author can set any of an offered version's amounts, and put back one or all, even while the recipe is shelved. They see the status that it would have before they save. Only the desk marks each adjusted line and shows its rounded amount.
- An amount has to be one that rounding could give that line, from half to double the rounded amount. Setting the rounded amount puts the line back. If one amount is refused, none is saved.
- A save is refused if the version's amounts, or the ingredients as they're written, aren't the ones that the screen has. If they change under an open form, it starts again from the new ones, and the next press only says so.
- An adjustment is *small* if it changes the rounded amount's weight by no more than the ingredient's margin, as a percentage of that weight. It's also small if the change is at most a quarter of that weight, and at most the grams by which rounding moved the other ingredients in whole pieces that share a side of a ratio with it. Those grams are added up whichever way they went, once for each ingredient, and adjusting the pieces doesn't alter them. Any other is *large*.
- A test's sheet is judged in the same way, from its own figures and today's ratios. So changing a ratio can make an adjustment large or small, on a version or on a sheet.
- If an unadjusted version needs a test, and one small adjustment would release it, the desk offers its author one that leaves the most room in the tightest ratio, in tenths of a percent. Room is measured from the success that would release it, so amounts that have themselves worked come first.
- A version loses all its adjustments, for good, when an edit adds, removes or renames an ingredient or changes any of that version's rounded amounts, or when its yield stops being offered. That includes rewriting the recipe for another yield, if the old one isn't among its others. The preview names those versions, and removing a yield that has adjustments asks first, or is refused if the screen hasn't heard of them.

### The cookbook
- Each amount is followed by the same yield's in the other measure, in lighter brackets, if that version is released too. Where the two read the same, the amount is given once. On a phone, the brackets may go on a line of their own.
- A list that has brackets says to follow one measure all the way through. In the cookbook, a list that has brackets or is in cups also has the note about level US cups and spoons. A test's sheet has neither note. The printed page has the brackets and both notes.
- The line above the list, which says whether the amounts were tested or are covered, is about the chosen measure.
- If the version that a reader has open is withdrawn, the page says so, and never puts another in its place. If the other measure is withdrawn after the page has shown it, the brackets go and the page says so.
- If a version has other amounts than the page has shown for it before, even if it was withdrawn in between, the page warns of that until the reader presses "Got it" or reloads. Amounts count as shown whether they came first, in brackets or once for both. So a change to either measure gives the warning on both pages, and "Got it" dismisses it for both.
- A new order of the ingredients, new capitals in a name, and brackets that only appear, go or come back as they were aren't changes. They give no such warning, and clear no tick.
