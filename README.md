# Every Measure

Every Measure is a testing desk for a cookbook. An author writes a recipe in grams and marks the ratios that matter, such as flour to water. The desk scales it to other yields, rounds it to a kitchen scale or to real cups and spoons, and shows how far each ratio drifts. Testers cook it and say whether it worked.

A *version* is a recipe at one yield, in grams or in cups. Readers get a version once it's *tested*, which means that exactly its amounts have worked, or *covered*, which means that it's near enough to a test that worked. Each ingredient also has a *margin*, which limits how far the author can change it before it needs a new test.

The app has three parts. Readers use the **cookbook**. Authors edit recipes and adjust amounts at the **desk**, which shows where each version stands and why. The **kitchen** tells testers which test would release the most. NOTES.md has the exact rules, and says who may do what.

## Trying it
You need Stet, and Node 22.15 or later. Start the server from this folder:

    ADMIN_EMAIL=you@example.com ADMIN_PASSWORD=a-long-password stet run --watch

1. Open http://127.0.0.1:8081, and sign in with that address and password.
2. Go to **Desk**, press **Add three samples**, and open **Blueberry buttermilk muffins**. All six versions need a test, and 12 muffins in grams is chosen.
3. Press **Start a test**, which gives you a sheet to cook from. Choose **It worked**, and press **Send the report**.
4. Go to **Cookbook**, and open **Blueberry buttermilk muffins**.

The page says "12 muffins in grams. These exact amounts were tested, and they worked", and the flour is "310 g (2½ cups + 1 tbsp)". That one test has also covered four other versions. If you choose **6 muffins**, you can't choose **Cups**, because rounding to cups has moved a ratio too far, and that version needs a test of its own.

Anyone can join as a reader, and you can invite authors and testers under **People**. `stet run` prints the mail that it would send.

## Its limits
- The author's weights per cup and per piece are trusted. A wrong one gives readers wrong amounts in cups, and no ratio can show it. The editor remarks on an unusual weight, but only for the ingredients that it suggests, and it still saves.
- Rounding is judged only by the marked ratios, though the desk shows how far off each amount is. If eggs are in no ratio, one muffin is released with a whole egg, which is six times its share. That also goes the other way, so a success of one muffin covers 12 and 24.
- Today's ratios and tolerances decide, so an author can release a version by removing a ratio or widening its tolerance.
- A failure with the same grams per serving as a success leaves the other yields covered, since the size of the batch may be to blame. If 12 muffins work and 24 fail, readers still get 6.
- A test doesn't vouch for the method, or for how many the recipe makes. An author can change either, and the same amounts stay tested.
- Readers aren't told if only the author tested a recipe, or if the method changes. Reloading the page, or choosing another version, clears their ticks.
- A tester can erase a failure, by taking it back and giving the test up. Sending a failure again, even to correct its notes, overturns a retest.
- After an edit, "Start a test" gives a new sheet with the same heading as one that was printed before.
- An author can enable a tester whom an admin disabled.

## What's proved
`stet prove` checks these for every input. A test counts as started when its tester presses "Start a test".

**Readers get just the versions that have earned it.** A reader gets a version exactly when it's on offer, its recipe isn't shelved, and it's tested or covered by the rule in src/promise.stet. To be covered, it needs one success with the same ingredients, each within its margin, and with every marked ratio within tolerance. It follows that readers never get any of these:
- They never get amounts that failed, unless a test that was started after that report has made them work.
- They never get a list of ingredients that no tester has made work, or a number of pieces of something that the test weighed or spooned, or the reverse.
- They never get uncooked amounts of a version that failed, until a new test of that version has worked.
- They never get uncooked amounts of a recipe that has moved past a margin from every success.
- They never get uncooked amounts on the strength of a success whose grams per serving the recipe no longer has, if others have failed since that success was started.
- They never get a large adjustment that nobody has made work, or other amounts on the strength of a test that had one.

**The amounts are ones that a cook can measure.** Each is the nearest that the scale or the spoons have, unless the author has adjusted it to another that they have, from half to double the rounded one. Eggs are whole, and nothing rounds to zero. Ratios are worked out from these amounts, and an amount in brackets is exactly the one in the other measure's released version.

**A test keeps the amounts that its tester saw.** It only starts with a version's current amounts, and those never change. Only its tester can report on it, take the report back or give it up.

**Only its author can change a recipe.** Adjusting one version changes no other version and no test. An adjustment lasts only while its version is offered, with the same ingredients and rounded amounts.

**A recipe's page gives nothing away.** Of the tests, it only shows which versions are released and which of those were cooked exactly. A recipe with nothing released is refused in the same way as one that doesn't exist, and readers can't open a recipe or a test at the desk.

**The desk's findings are true.** An ingredient is only found to be added, removed, past its margin or adjusted by a large amount if it is. A gauge's figure is within its tolerance just when the exact drift is. A version is only held back by a failure of its own that's still in force, and a failure with other grams per serving is only blamed when it's all that keeps a success from covering the version.

The proofs are about calls that return. They stop at the server's reply, apart from looking up the brackets. They take Stet's word for the store, for who is signed in, and for which names are the same, and they don't cover rows that another release saved. Two more rules aren't proved, but are checked on every call: only an author or an admin sets someone else's name, and a suggested adjustment is small and would release its version.

## What's only tested
Everything else is only tested. That includes every screen, a reader's ticks and warning, turning amounts into text, and accounts. It includes the wording of the desk's explanations and which one is given, which success is the nearest, the editor's preview, the kitchen's suggestions, and that the best adjustment is suggested. So is the fact that starts and reports are recorded in the order that they happened, and that nothing leaks through the server's other replies.

`stet test` checks random histories of edits and tests against a plain model, which is in src/model.tests. It also plays scenes for each role, with stale screens, races, lost replies and crashes, and some of those need Chromium. `stet test --scripts` needs Python too, and runs the built server with 153 recipes, including the largest that's allowed.

## Finding your way
The server is in src/, the page is in site/src/, and share/ has what both need. After a saved type changes, run `stet accept`.
- card.stet makes a version's amounts, and verdict.stet judges them. For that, finding.stet searches the reported tests, and cover.stet lists what can keep a success from covering a version. explanation.stet puts the result into words.
- promise.stet states what readers get, and consequences.stet has what follows from that. Neither ever runs.
- state.stet has what's saved, access.stet says who may see it, and routes.stet lists the files that the screens call.
- site/src/ticks.stet says when a reader is warned, and when a tick is cleared.
- The scenes share the people and steps in cast.tests, and read a page's ingredients with ingredient_list.tests.

The page uses Stet's data table, sortable list, comboboxes, dialog, icons, avatars and relative times. It leaves out tabs, since a version is chosen by two things at once and has its own address, and diff_view, since a test is compared with the recipe by its ratios and not by its text. There are no toasts or tooltips, as each result and explanation is shown in place. People keeps the starter's list, and the form for adjusting is a plain list of fields.

## Putting it online
Stet's pages are experimental.

For a hosting service, run `stet release --verify --target x86_64-linux-gnu` and then `stet deploy docker`, which adds a Dockerfile and out/backup. Ship everything in out/, and give it these settings. `stet doc DEPLOY BACKUPS` has the rest.
- HOST=0.0.0.0 serves other machines, and PORT is 8080 by default. HOSTS lists the names that people call it by, separated by commas, such as notes.example.com or a router's nas.lan or nas.fritz.box. The server refuses any other, apart from an address or a local name such as localhost.
- STET_BEHIND_PROXY=https says that a proxy in front of it handles TLS. With no proxy, as on a local network, set it to `none`. Passwords and cookies then travel unencrypted.
- DATA is the folder that it saves in, which has to be on a disk that lasts. After the first start, set DATA_THERE=1, so that it won't start empty if that disk is missing. Back it up with `out/backup --from FOLDER --to NEW_FOLDER`, and never with cp.
- ADMIN_EMAIL and ADMIN_PASSWORD add an admin. Use an address that's yours, since its mail can reset the password. If no admin can sign in, a new address adds another. Any admin can demote or disable the others.
- SMTP is the mail relay's HOST:PORT, and SMTP_LOGIN is user:password@HOST if it needs a login. MAIL_FROM is the sender's address, and SITE_URL is where a mail's links lead.
