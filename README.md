# Every Measure

A cookbook's testing desk. An author writes a recipe in grams and marks the ratios that matter. The desk scales it to other yields, rounds it to a kitchen scale or to real cups and spoons, and shows how far each ratio drifts. Testers cook a version and say whether it worked, and readers get only the versions that a successful test supports.

- **The cookbook** is for readers, who choose a yield and grams or cups.
- **The desk** shows where each version stands, and why. Its editor previews what a change would take from readers.
- **The kitchen** tells testers which test would release the most. Starting one puts its amounts on a sheet that no later edit can change.

NOTES.md has the rules, who may do what, and the questions that the brief left open.

## Starting it
    ADMIN_EMAIL=you@example.com ADMIN_PASSWORD=a-long-password stet run --watch

Open http://127.0.0.1:8081 and sign in. The desk offers three sample recipes, and People invites authors and testers. Anyone can join as a reader. `stet run` prints the mail that it would send. It needs Node 22.15 or later, and so does `stet test`. `stet test --scripts` also needs Python and Chromium.

## What's proved
- **What readers get.** Each version that's prepared for readers is the current recipe's, and a test that worked either had the same amounts or has every marked ratio within tolerance. That starts from the recipe's stored tests. Fetching those, weighing a card's amounts, matching two cards' amounts and printing them are only tested.
- **Failures.** Given a recipe's reports in order, amounts that failed aren't released unless they've worked since. Putting the reports in order is only tested.
- **No needless tests.** The verdict on a version never asks for a test if a success that still counts is within tolerance. Which successes still count, and that every released version reaches the cookbook, are only tested.
- **Rounding.** An ingredient that's marked as whole pieces is always a whole number, nothing rounds to zero, and a quantity rounds to the nearest amount that the scale or the spoons have. Working out the quantity to round is only tested, apart from that for pieces.
- **Drift.** The figure for a ratio is within a tolerance just when the exact drift is.
- **Saved data, for every mutation.** A test starts with the recipe's amounts as they are then, and those never change. Only its tester changes a test, only its author changes a recipe, and only its author or an admin shelves one.

The compiler checks that only three functions in src/access.stet, and the store's rules, can look inside a saved recipe or test. That a recipe's ratios fit its ingredients is checked on every save.

## What's only tested
Everything else, including every screen. Scenes cover each role, stale screens, races, lost replies and crashes, and that a test only starts if its tester saw the current amounts. Two runs that differ by a secret show that readers can't see unreleased recipes or testers' notes. src/published.tests checks random histories of edits and tests against a plain model that reads the printed amounts, and test/large_desk.py runs the built server with 151 recipes.

## Finding your way
The rules are pure functions in src/, and each builds on the one before: rounding, card, drift, carryover, verdict, folder and published. state.stet has what's saved, and access.stet says who may see it. The files that routes.stet lists are what the screens in site/src/ call, and share/ has what both sides need. After a saved type changes, run `stet accept`.

The page uses Stet's data table, sortable list, comboboxes, dialog, icons, avatars and relative times. It leaves out tabs, since a version is chosen by two things at once and has its own address, and diff_view, since a test is compared with the recipe by its ratios and not by its text. There are no toasts or tooltips, as each result and explanation is shown in place. People keeps the starter's list.

## Putting it online
Stet's pages are experimental.

For a hosting service, run `stet release --verify --target x86_64-linux-gnu` and then `stet deploy docker`, which adds a Dockerfile and out/backup. Ship everything in out/, and give it these settings. `stet doc DEPLOY BACKUPS` has the rest.
- HOST=0.0.0.0 serves other machines, and PORT is 8080 by default. HOSTS lists the names that people call it by, separated by commas, such as notes.example.com or a router's nas.lan or nas.fritz.box. The server refuses any other, apart from an address or a local name such as localhost.
- STET_BEHIND_PROXY=https says that a proxy in front of it handles TLS. With no proxy, as on a local network, set it to `none`. Passwords and cookies then travel unencrypted.
- DATA is the folder that it saves in, which has to be on a disk that lasts. After the first start, set DATA_THERE=1, so that it won't start empty if that disk is missing. Back it up with `out/backup --from FOLDER --to NEW_FOLDER`, and never with cp.
- ADMIN_EMAIL and ADMIN_PASSWORD add an admin. Use an address that's yours, since its mail can reset the password. If no admin can sign in, a new address adds another. Any admin can demote or disable the others.
- SMTP is the mail relay's HOST:PORT, and SMTP_LOGIN is user:password@HOST if it needs a login. MAIL_FROM is the sender's address, and SITE_URL is where a mail's links lead.
