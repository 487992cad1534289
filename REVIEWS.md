# Reviews

## 2027-01-09, of cc2aaa1
There are two small bugs, both in what an open cookbook page does when brackets come back. I found no wrong amount, wrong release, leak, lost data or panic.

### What I tried
- **The built server.** 400 random recipes, from 0.1 to 20,000 g and at yields from 1 to 500, each had 25 edits, adjustments or tests. I read the printed amounts back and checked every released version against the tests, in exact fractions. Previews, forecasts and suggestions agreed with what was then saved, and no call took over 0.3 s.
- **Its edges.** The longest recipe in emoji, eight starts at once, `kill -9` and a restart, a stranger, a reader at the desk, and an author inviting over an admin's invitation.
- **The page.** Brackets that change, go and come back, a restart and a lost line under a reader, odd addresses, 12 yields, a phone and print. At the desk: commas in numbers, a German browser, double clicks, lost replies, an old draft over a newer save, and 1,500 random steps.

### Bugs
Each starts from fresh sample muffins, with one successful test of 12 in grams.

**1. A tick stays on a line whose brackets have changed, if its name's capitals changed too.**
- *Input.* A reader opens 24 in cups, where the sugar is "1½ cups + 2 tbsp (320 g)". The author gives 24 in grams 400 g of sugar, so the brackets go. Then they change "Granulated sugar" to "Granulated Sugar". The reader presses "Got it" and ticks the sugar. A test of 24 in grams works.
- *Right answer.* The tick is cleared, as it is without the change of capitals. NOTES.md clears it when the other measure's amount "isn't the one that the page last showed", and says that capitals don't make another name.
- *What it did.* The sugar reads "1½ cups + 2 tbsp (400 g)" and is still ticked. The warning does show.

**2. Brackets that come back as they were give the change warning, if the ingredients were reordered meanwhile.**
- *Input.* A reader opens 24 in grams. A test of 24 in cups fails, so the brackets go. The author moves the sugar above the flour, and the reader dismisses the warning for that. A new test of 24 in cups works.
- *Right answer.* No warning, since every line has the brackets that it had. NOTES.md says that brackets that "come back as they were give no warning of a change".
- *What it did.* "The author has changed these ingredients since you first saw them" shows a second time.

### For the owner to decide
These look deliberate, or no rule covers them, but each could hurt someone. I saw each with the same muffins.

1. **A wrong weight per cup reaches readers under "These exact amounts were tested, and they worked".** With flour at 12 g a cup in place of 120, the page for 12 in grams has that line above "310 g (25¾ cups)". The editor only remarks on the weight. Should the line say that the brackets weren't cooked, or should cups need one test of their own?
2. **A failure doesn't hold back the same recipe at another yield.** With the flour raised to 320 g, 12 in grams fails. 24 in grams is exactly double those amounts, and stays "Covered" by the earlier success.
3. **"Tested" ignores the method and the yield.** With the method replaced by "Bake at 90 C for 2 minutes", the page still says that it worked, and a reader who has it open isn't told. With "Makes" changed to 100, the amounts for 12 are "100 muffins in grams. These exact amounts were tested".
4. **An author can release a version by loosening its ratios after the test.** With every tolerance at 50%, 42% more flour is "Covered". With only the ratio of sugar to butter left, so is one muffin with a whole egg.
5. **A reader on a phone can miss the change warning.** It's above the list, so at 390 px it's off the screen once they've scrolled down through the ingredients. Pressing Cups and then Grams also clears all their ticks.
6. **An author can miss the editor's warnings.** In a window 1,100 px wide, the preview is below "Save the recipe", and saving doesn't ask. That's the only notice that readers will lose versions, or that adjustments will go for good.
7. **A tester can erase a failure,** by taking it back and giving the test up. The version returns to readers, and the log has no trace of it.
8. **An admin's decisions don't always hold.** An author can enable a tester whom an admin disabled, and put back a recipe that an admin shelved. Nobody can take back a disabled tester's report, and their open test stays in the kitchen under "Being cooked by".

## 2027-01-09, of 7fdaab1
This is a second look at the same code, where the review above didn't go. There's one more small bug, in a reader's ticks. I found no wrong release, leak, lost data or panic.

### What I tried
- **Leaving a screen and coming back.** Back, Forward, a reload, a hidden tab, a lost line, and a session that ends under a half-written report. Between them these covered the cookbook, the editor, the form for adjusting and a test's sheet.
- **The editor.** Two devices that reorder, remove, rescale or change a ratio at once, rows and ratios after a reload, another person on the same browser, and an author who is demoted while typing.
- **Accounts.** Two admins demoting each other at once, inviting or deleting a member, odd names, and an ADMIN_EMAIL that a member or an invitation already has.
- **Saved data.** An upgrade from the release before adjustments, two servers on one folder, a folder reached through a link, and files that are cut short or missing.
- **Size.** 68 recipes, one with 40 equal amounts and 120 tests. The slowest query took 1.3 s. I also sorted its tables, and looked at Hebrew names and the print styles.

### Bugs
It starts from fresh sample muffins, with one successful test of 12 in grams. I saw it in a scene, and in Chromium on the built server.

**1. After Back, a tick stays on a line whose brackets have changed.**
- *Input.* A reader opens 24 in cups and ticks the sugar, which is "1½ cups + 2 tbsp (320 g)". They follow the link to the Cookbook. In one save, the author gives 24 in grams 336 g of sugar and 231 g of butter. The reader presses the browser's Back.
- *Right answer.* The sugar's tick is cleared, as it is if they stay on the page (the ticket's case 5). NOTES.md clears it when the other measure's amount "isn't the one that the page last showed". After Back it is cleared if the amount in bold has changed.
- *What it did.* The sugar reads "1½ cups + 2 tbsp (336 g)", ticked and struck out, though only 320 g went in. The warning does show, but doesn't say which line changed.

### For the owner to decide
These look deliberate, or no rule covers them, but each could hurt someone. I saw each with the sample muffins.

1. **Changing how an ingredient is measured keeps its old weight, with no remark.** Switch the blueberries to "Whole pieces", and 150 g a cup becomes 150 g each. The editor gives no warning, five versions stay released, and a reader of 12 in grams gets "Blueberries 2". Typing another name over a suggested one keeps its weight too. Should the weight be cleared, or the version need a test?
2. **A test of a badly rounded batch releases the others.** With the eggs in no ratio, one success of 1 muffin, which has a whole egg, covers 12 and 24 in both measures. Those have a sixth of the egg per muffin that was tested. README.md only names this limit the other way round.
3. **A test's sheet in cups doesn't say that they're level US cups and spoons.** Readers are told, but a tester with a 250 ml cup isn't, and their report counts for the US amounts. NOTES.md says that "every list in cups" has the note, and the ticket says that the sheet stays as it is.
4. **A tester can report on a sheet that they didn't cook from.** They print a sheet, and the author changes the sugar. If they go back by "Start a test", they get a new sheet with the same heading, and no word that the first is still open. The printed sheet has no date or number to match, and the kitchen tells the two apart only by when they were started.
5. **Correcting a report's notes can take a recipe from readers.** The only way is to take the report back and send it again. An old failure then overturns the retest that worked since, and five released versions become none. With the only success, the recipe vanishes under a reader, and comes back without their ticks.
6. **A reload hides a change from a reader who is cooking.** It clears their ticks, and the page forgets what it showed. So does going to another site and pressing Back, after which the sugar was 336 g in place of 320 g with no warning.
7. **Readers aren't told that only the author has tested a recipe.** The desk marks such a test, but the cookbook just says "These exact amounts were tested, and they worked".
8. **An author can't make a tester of someone who has joined as a reader.** The invitation is refused with "That name or email address already has an account", and only an admin can change the role.
