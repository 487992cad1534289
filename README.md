# Every Measure

A cookbook's testing desk. An author writes a recipe in grams and marks the ratios that matter. The desk scales it to other yields, rounds it to a kitchen scale or to real cups and spoons, and shows how far each ratio drifts. Testers cook a version and say whether it worked, and readers get only the versions that a successful test supports.

- **The cookbook** is for readers, who choose a yield and grams or cups. The other measure follows in brackets, if it's released too.
- **The desk** shows where each version stands, and why. Its editor previews what a change would take from readers. An author can adjust one version's amounts there, and is offered a small adjustment if one would release it.
- **The kitchen** tells testers which test would release the most. Starting one puts its amounts on a sheet that no later edit can change.

NOTES.md has the rules, and who may do what. They have three limits:
- **Weights per cup are trusted,** and so are weights per piece. A wrong one gives readers wrong amounts in cups, and no ratio can show it. The editor remarks on a weight that's far from the usual one, but only for the ingredients that it suggests, and it still saves.
- **Rounding is judged only by the marked ratios.** If eggs are in no ratio, one muffin is released with a whole egg, which is six times its share.
- **A failure with the same grams per serving as a success leaves other yields covered,** since the size of the batch may be to blame. If 12 muffins work and 24 of the same recipe fail, readers still get 6.

## Starting it
    ADMIN_EMAIL=you@example.com ADMIN_PASSWORD=a-long-password stet run --watch

Open http://127.0.0.1:8081 and sign in. The desk offers three sample recipes, and People invites authors and testers. Anyone can join as a reader. `stet run` prints the mail that it would send. It needs Node 22.15 or later, and so does `stet test`. Some tests need Chromium, and `stet test --scripts` also needs Python.

## What's proved
A *version* is a recipe at one yield, in grams or in cups. A success *stands* if it was started after every failure of its amounts was reported. An ingredient's *margin* is how far its grams per serving may move from a test's: the smallest tolerance of its ratios, or 0 if it's in none. A *large* adjustment is one that goes past the limits in NOTES.md.

- **What readers get.** A reader gets a version just when it's on offer, the recipe isn't shelved, and it's tested or covered. A recipe is only refused, or left off the list, if it has no such version. This is proved from the saved rows, by the rule in src/promise.stet.
  - It's *tested* if a success that stands had the same amounts of the same ingredients.
  - It's *covered* if one success that stands is near enough: it has the same ingredients, none has been switched between cups and whole pieces, each is within its margin, and every marked ratio is within tolerance. Whatever that tester measured by the cup or the piece must still have the same weight per cup or piece. Neither the test nor the version may have a large adjustment. If a test with other grams per serving has failed since that success was started, which *pins* it, the recipe must have exactly the success's own.
  - Amounts that have failed are never covered. Nor is a version that has failed with other amounts, until it has a later success that stands and has no large adjustment.
- **What they never get.**
  - Amounts that failed, unless a test that was started after that report has made them work.
  - Amounts that nobody has made work, if the recipe has moved past a margin from every success.
  - Amounts that nobody has made work, on the strength of a success whose grams per serving the recipe no longer has, if any others have failed since it was started.
  - Amounts that nobody has made work, of a version that failed, unless a test of that version that was started after the report has worked.
  - A list of ingredients that no tester has made work.
  - A number of pieces of something that was weighed or spooned in the test that releases it, or the reverse.
  - A large adjustment, unless a tester has made exactly those amounts work. Such a test releases nothing else.
- **What that doesn't promise.**
  - A test doesn't vouch for the method, or for how many the recipe makes. An author can change either, and the same amounts stay tested.
  - Double the amounts that failed can still be covered, by a success that had the same grams per serving or was started after the report. Only the ingredients that both tests have are compared, so adding, removing or renaming one doesn't count as other grams per serving. A failure that's taken back counts for nothing.
  - Today's ratios and tolerances decide. An author can remove a ratio or widen one, up to 50%, which can release a version or make a large adjustment small.
  - "Started" is when the tester pressed "Start a test", and not when they cooked. That starts and reports are recorded in the order that they happened is only tested.
- **Ratios.** They're worked out from the amounts that get printed, for the version and for the test, at the author's weights per cup and per piece. The figure on a gauge is within its tolerance just when the exact drift is. That the gauge is given the right test is only tested.
- **Rounding.** Each amount that isn't adjusted is the nearest to the scaled quantity that the scale or the spoons have, and halfway rounds up. Eggs and other pieces are whole, and nothing rounds to zero. The cups, tablespoons and teaspoons of an amount add up to it. Turning those numbers into text is only tested.
- **Adjustments.** Every adjusted amount is one that the scale or the spoons have, or a whole number of pieces, and is from half to double the rounded one. It's found to be large just when NOTES.md says so.
  - Saving them works just when the recipe's author sends such amounts for an offered version, and has seen that version as it is now. It then has those amounts, and no other version or test changes.
  - Editing the recipe keeps an adjustment just when its version is still offered, with the same ingredients and rounded amounts.
  - No other call keeps an adjustment once those have changed or its yield is removed. A new one is always set against the rounded amount that its line has then.
- **Brackets.** The page finds the same yield's other measure just when that's released. A line's brackets have exactly that version's amount, with any adjustment, and are only left off if the two read the same. Drawing them, and leaving them off a test's sheet, is only tested.
- **What a reader can't tell.** A recipe's page only shows which versions are released, their amounts, and which of them were cooked exactly. It shows nothing else about the tests or the adjustments, such as who tested it or what they wrote. A recipe with nothing released is refused in the same way as one that doesn't exist. The desk can't open a recipe or a test for anyone below a tester. That nothing leaks through the cookbook's order, its line of yields or other replies is only tested.
- **A tester's calls.** None of these touches another test.
  - A test starts just when a tester sends the current amounts of a version that's on offer, and the recipe isn't shelved. Those are the amounts in the desk's table, and the test's sheet has them.
  - A tester can report on their own test, or give it up, just when it has no report. A report is saved with the outcome and notes that were sent.
  - They can take back their own report, but only the one that they were looking at.
- **Saved data, after every call.** A test starts with no report, on a version that's on offer, with that version's amounts as they are then. Those never change, and a report can only be changed by taking it back. A recipe's ingredients have different names, and its ratios use only those. Only its tester changes a test, only its author changes a recipe, and only its author or an admin shelves one.
- **The desk's reasons.** An ingredient is only found to be added or removed since a test if one of the two lists lacks it. It's only found to have moved too far, or to have a large adjustment, if it has, and a version's reason only names it as switched if it was. A version is only held back by a failure of its own that's still in force. A failure with other grams per serving is blamed just when it's all that keeps a success from covering the version. The wording and the figures in it are only tested, and so is naming a switch whenever one is in the way.

The proofs are about calls that return, and stop at the server's reply, apart from looking up the brackets. They take Stet's word for the store, for who is signed in, and for which names are the same. The rules for saved data cover changes, and not rows that another release saved.

The compiler checks that only three functions in src/access.stet, and the store's rules, can look inside a saved recipe or test. Two rules aren't proved, but are checked on every call: only an author or an admin sets someone else's name, and a suggested adjustment is small and would release its version.

## What's only tested
Everything else. That includes every screen, the desk's lists and its other explanations, which success is named as the nearest, the editor's preview, its remark on a weight and its emptying one, a sheet's warnings, the status that's shown before an adjustment is saved, reading what an author types, that the best adjustment is suggested whenever there is one, when "Start a test" leads back to an open test, the kitchen's suggestions and accounts.

- src/model.tests is a plain model that reads only the printed amounts. Random histories of edits, adjustments, tests, late reports and reports that are taken back or sent again are checked against it, both on the rules alone and through the server with a crash. So are the kitchen's counts, by cooking what it suggests.
- src/muffins.tests takes the sample muffins through edits, failures and retests, at the desk and in the cookbook. src/adjusting.tests and src/adjusting_page.tests take them through adjustments.
- src/brackets.tests reads both measures back on screen, in print and on a phone, and checks the warning and the ticks as brackets change, go and come back.
- src/ticks.tests checks the ticks and the warning after each kind of change, whether the reader stays, uses Back, Forward or a link, hides the tab or reloads.
- Suggested adjustments are compared with trying every small adjustment of every line.
- Printed amounts are read back, and have to give the amount that was checked.
- Pairs of runs that differ by a secret show that readers can't see an unreleased recipe, who tested a recipe or what they wrote. Nor can they see that a released recipe has other versions waiting, adjusted, being cooked or failed, or what their amounts are.
- Scenes cover each role, stale screens, races, lost replies, crashes and a clock that's put back.
- Random edits under an open page check that a reader is warned of changed amounts, in brackets or not, and that a tester's press only starts the amounts that they chose.
- The main screens are opened at a phone's width, with the most yields and the longest words.
- test/large_desk.py runs the built server with 153 recipes. It adjusts one that has 40 ingredients at a yield of 500, and has one failed edit pin 100 successes of another.

## Finding your way
The rules are pure functions in src/, and each builds on the one before: rounding, card, adjustment, drift, carryover, leeway, verdict, folder, and then published and suggestion. promise.stet says what they have to add up to, and never runs. state.stet has what's saved, and access.stet says who may see it. The files that routes.stet lists are what the screens in site/src/ call, and share/ has what both sides need. site/src/shown.stet remembers what a reader has been shown, for the warning and the ticks. After a saved type changes, run `stet accept`.

The page uses Stet's data table, sortable list, comboboxes, dialog, icons, avatars and relative times. It leaves out tabs, since a version is chosen by two things at once and has its own address, and diff_view, since a test is compared with the recipe by its ratios and not by its text. There are no toasts or tooltips, as each result and explanation is shown in place. People keeps the starter's list, and the form for adjusting is a plain list of fields.

## Putting it online
Stet's pages are experimental.

For a hosting service, run `stet release --verify --target x86_64-linux-gnu` and then `stet deploy docker`, which adds a Dockerfile and out/backup. Ship everything in out/, and give it these settings. `stet doc DEPLOY BACKUPS` has the rest.
- HOST=0.0.0.0 serves other machines, and PORT is 8080 by default. HOSTS lists the names that people call it by, separated by commas, such as notes.example.com or a router's nas.lan or nas.fritz.box. The server refuses any other, apart from an address or a local name such as localhost.
- STET_BEHIND_PROXY=https says that a proxy in front of it handles TLS. With no proxy, as on a local network, set it to `none`. Passwords and cookies then travel unencrypted.
- DATA is the folder that it saves in, which has to be on a disk that lasts. After the first start, set DATA_THERE=1, so that it won't start empty if that disk is missing. Back it up with `out/backup --from FOLDER --to NEW_FOLDER`, and never with cp.
- ADMIN_EMAIL and ADMIN_PASSWORD add an admin. Use an address that's yours, since its mail can reset the password. If no admin can sign in, a new address adds another. Any admin can demote or disable the others.
- SMTP is the mail relay's HOST:PORT, and SMTP_LOGIN is user:password@HOST if it needs a login. MAIL_FROM is the sender's address, and SITE_URL is where a mail's links lead.
