# Reviews

## 2027-01-09, at 6cbb268
Every case below was seen in the built program, on a terminal. Unless a case says otherwise, the allergen list is `milk: butter, cream, not coconut milk`.

### Bugs, worst first
1. **A small sauce's cream is declared only by the words "coconut milk".**
   - Input: Rice bowl has 985 g rice and 15 g of `@coconut milk dressing`, which has 60 g coconut milk and 40 g cream. Type `rice, coconut milk dressing`.
   - Right: it needs its list, as it does if it's called "coconut dressing". The allergen list says that coconut milk isn't milk, so nothing on this label tells a customer of the dairy (SPEC.md, and rule 1 in NOTES.md).
   - Seen: it completes with "✓ milk", and exports `rice, coconut MILK dressing`. With its list, that "milk" is still emphasized: `coconut MILK dressing (coconut milk, cream (MILK))`.

2. **"Milk and tree nut free" is taken to declare milk, and not to deny it.** So is "milk/egg/nut-free".
   - Input: a dish has 985 g rice and 15 g of `@milk and tree nut free dressing`, which has 60 g oil and 40 g cream. Type `rice, milk and tree nut free dressing`. Or a dish called Milk and tree nut free pilaf has 900 g rice and 100 g butter. Type `Milk and tree nut free pilaf: rice, butter (milk)`.
   - Right: neither completes, just as with "milk and nut free". NOTES.md says that a name which denies an allergen doesn't declare it, and README.md that such a heading can't be used.
   - Seen: both complete. The first exports `rice, MILK and tree nut free dressing`, whose only mention of milk says that there's none. The second exports with its heading.

3. **A false share such as "<1%" passes, and both "To fix" and flattening lead to one.**
   - Input: a bean pot has 601 g beans, 350 g tomatoes, 35 g butter and 14 g of chilli oil, which is 1.4%. Type `beans, tomatoes, butter (milk), chilli oil <2%`, and do as "To fix" says.
   - Right: "<2%" is true, so it should pass, or the sign should be refused. "<1%" is false, and must never complete.
   - Seen: it says "Change 2% to 1% for chilli oil", and `chilli oil <1%` then completes and exports. So does `butter (milk) ≥4%`, at 3.5%.
   - Also: a salad has 720 g lentils and 280 g of a dressing of 955 g vinegar and 45 g salt. Flattening the true `lentils, dressing (vinegar, salt <5%)` gives `lentils, vinegar, salt <1%`, which completes and exports. The salt is 1.26%.

4. **A long warning of outdated exports is cut off, and can't be scrolled.**
   - Input: on an 80 by 24 terminal, with egg and mustard as allergens, Chicken and leek pie 1 to 40 all use one mayonnaise, and are complete and exported. A last dish, Zinger, is complete, but its export is of an earlier statement. Add mustard to the mayonnaise, and reload.
   - Right: every load warns of each export that's out of date (NOTES.md).
   - Seen: the warning fills the screen, ends at "pie 26, …", and goes at the next key. Zinger isn't named, and the list shows it as Complete. A second reload, whose warning is half as long, does name it.

5. **Flattening drops an abbreviation's full stop, or puts it on another name.**
   - Input: with a dressing of 80 g vinegar and 20 g oil, flatten it in the correct labels `tomato conc., dressing (vinegar, oil)` and `rice, dressing (vinegar, oil), M.S.G., salt`. The recipes spell those names the same way.
   - Right: `tomato conc., vinegar, oil` and `rice, vinegar, oil, M.S.G., salt` (rule 6).
   - Seen: `tomato conc., vinegar., oil` and `rice, vinegar, oil, M.S.G, salt`, which complete and export.

6. **"corn flour" and "cornflour" are two foods.**
   - Input: a pie has 50 g apples, 30 g corn flour and 30 g cornflour.
   - Right: NOTES.md says that names which differ only in spacing are one food, so `cornflour, apples`. If it means only the number of spaces, it should say so.
   - Seen: `apples, corn flour, cornflour` completes. Likewise "hoisin sauce" with no `@` loads as a plain ingredient with no allergens, beside a recipe for Hoi sin sauce that has some.

7. **A line break in a percentage isn't a space.**
   - Input: the bean pot of bug 3, with `tomatoes 35 %` broken at its space, or `tomatoes (35%)` broken before its closing bracket.
   - Right: it completes, since a line break is a space (NOTES.md).
   - Seen: "“tomatoes 35 %” isn't a name in your recipes", and "A name is missing here". A no-break space before the sign gives the first of those too.

### Gaps for the owner to decide
README.md or NOTES.md allows each of these, but each could hurt a customer.
- **A reduced sauce can hide much of what went into the jar.** A 1 kg stew has 19 g of a glaze, of which 100 g is made from 1 kg of red wine. `beef, onions, glaze, salt` completes, though 190 g of wine went in, against 80 g of onions.
- **A trace elsewhere is enough to name a large sauce's parts.** Make that glaze from a syrup of wine and sugar, so that the syrup is 19% of the jar, and give the stew half a gram of each. `beef, onions, glaze, red wine, sugar` completes, with the wine ranked at 0.5 g and the syrup not named.
- **Regrouping one small sauce lets another go alone,** against the ticket's second "must hold" and rule 13. If a pesto and a ranch dressing each hold milk, `rice, pesto, ranch` asks for both lists. After `g` on the pesto, it completes with the ranch alone.
- **A name may deny an allergen that's in the jar.** `rice, butter (milk), milk-free pesto` completes, though the pesto has cream. So does the heading "Dairy-free pilaf:" over butter, if the list calls the allergen only "milk".
- **A renamed dish's old export is never warned of.** Rename "bean pot" to "bean pots" and add cream to its chilli oil. The reload says only "The recipes are reloaded", and bean-pot.txt stays.
- **Two slips in the allergen list go unnoticed.** With "cheddar" run on to the line after `milk: butter`, and "sesame seeds" as an allergen that another recipe matches, `rice, cheddar, sesame oil` completes with neither milk nor sesame.

### Tried, with nothing wrong
- About 2 million flattenings and regroupings, through a throwaway caller of the same modules, on random nested recipes with ties, cooking, straining, percentages, describing words and sauces named alone. Some statements were garbled first. Nothing panicked or hung, and no complete label stopped being complete.
- README.md's example, regrouping and undoing it, and the ticket's case 8.
- A recipe file with a byte-order mark, with CRLF, through a pipe, cut short, and changed before an export.
- Two editors on one draft, control characters in a paste, and terminals down to 1 by 1.
- 3,000 dishes that share 500 nested sauces, which load in under a second.

## 2027-01-09, a second review, at 1cd093e
This looked where the first didn't: at how the allergen list, describing words and plurals are read, and at files and keys. The code is unchanged, so the first review's bugs still stand. Every case below was seen in the built program, on a terminal.

### Bugs, worst first
1. **An ingredient of one dish silently takes an allergen off another dish.**
   - Input: the allergen list is `crustaceans: crab, and prawns`. Curry has 800 g rice and 200 g king prawns. Bisque has 50 g crab and 100 g Greenland prawns. Type `rice, king prawns` for the curry.
   - Right: it can't be completed without "crustaceans" (SPEC.md, and rule 1 in NOTES.md), as it can't if the bisque has Atlantic prawns. NOTES.md lets a longer name keep an "and" from separating two entries, but no ingredient here has the word "and".
   - Seen: the curry has no allergens, no entry is named as unmatched, and it completes and exports `rice, king prawns`.
   - Also: the list is `milk: cream/cheese`, and a gratin has 800 g potatoes, 150 g double cream and 50 g cheddar cheese. It rightly needs "milk" until some other dish has cream cheese. Then `potatoes, double cream, cheddar cheese` completes and exports, with no warning.

2. **When one describing phrase begins another, a sauce without its `@` loads as a plain ingredient.**
   - Input: mustard is an allergen, and the describing words are `hot, hot smoked`. Smoked chilli sauce has 9 g chillies and 1 g mustard. A stew has 800 g beans and `50 g hot smoked chilli sauce`.
   - Right: the file is refused, since a recipe is used without `@` after a describing word (NOTES.md). It is refused if the only describing word is "hot".
   - Seen: it loads, and `beans, hot smoked chilli sauce` completes and exports with no mustard.
   - Also: with 20 g smoked paprika in place of the sauce, the correct `beans, hot smoked paprika` "isn't a name in your recipes". It completes if the only describing word is "hot".

3. **"Mixes" isn't taken as the plural of "mix", so it can hide a recipe's allergens.**
   - Input: mustard is an allergen, and Spice mix has 50 g cumin and 5 g mustard. A curry has 800 g rice and `50 g spice mixes`.
   - Right: the file is refused, since two names differ only by a plural (README.md), as it is with "spice blends" and Spice blend. NOTES.md excuses plurals such as "geese", but this is a regular one.
   - Seen: it loads, and `rice, spice mixes` completes and exports with no mustard. And if the recipe has plain "spice mix", a statement can't call it "spice mixes".

4. **One long dish name stops the whole file from opening, but only after the first save.**
   - Input: Soup has 1 g water. Another dish, with 1 g rice, has this name of 48 characters and 120 bytes: `매콤한 고추장 소스를 곁들인 숯불 돼지고기 덮밥과 계절 나물 그리고 된장국 정식 도시락`. With no labels folder, type `water` for the soup, quit, and start again.
   - Right: it opens as it did the first time. No limit on a name is given, and one of 250 English letters works.
   - Seen: it exits with 1 and "….json: the path or the operation is invalid", so no label can be reached until the dish is renamed. In a first session, that dish's own draft is "Not saved". A Thai name of 92 characters can't be saved either.

5. **Reloading recipes that came through a named pipe freezes the editor.**
   - Input: `mkfifo f; cat recipes.txt > f & tmp/main f`, and press `r`.
   - Right: "Recipes that came through a pipe aren't read again" (NOTES.md), so it should say so and go on.
   - Seen: it takes no more keys, not even `q` or Ctrl-C. It was still frozen after 30 seconds, and went on only when something was written to the pipe. With `<(cat recipes.txt)`, it says that the file "has no recipes".

### Gaps for the owner to decide
README.md, NOTES.md or an earlier ticket allows each of these, or says nothing against it. In the first four, the label completes and exports with the allergen missing, and no entry is named as unmatched.
- **An "and" on the allergen list stops separating once any ingredient has the whole phrase.** With `gluten: wheat and barley`, and wheat and barley flakes in a muesli, a loaf passes as `wheat flour, water`.
- **A missing comma after an exception swallows the next name.** With `milk: butter, not peanut butter cream`, and butter in another dish, `potatoes, cream` passes. An earlier ticket left exceptions out of the unmatched entries, but README.md says that "every entry" is named.
- **"And" doesn't separate other names, though it does on the allergen list.** With `crustaceans: prawns`, the other names `prawns: shrimp and gambas`, and prawns in another dish, `rice, shrimp paste` passes.
- **A short listed name is missed if it's spaced differently.** With `sulphites: E220`, and E220 in another dish, `apricots, E 220` passes.
- **A describing word can make any claim.** If "vegan" is one, `Vegan pilaf: rice, vegan butter (milk)` completes for a dish called Pilaf that has ordinary butter.
- **Water that has boiled out of a stock can lead the label.** A stew of 500 g beef and 2 kg of a stock of 1 kg water and 10 g salt makes 700 g. It completes as `water (283 g per 100 g), beef, salt`.
- **Two recipe files share one draft and one export for dishes of the same name,** unless `--labels` is given. The second file's Soup opens with the first's wording and a warning that its export is out of date. Finishing it replaces the first's wording and exports.

### Tried, with nothing wrong
- Closing the terminal straight after typing, Ctrl-C and other control keys, undoing after a label is reopened, and undoing the last mistake from "To fix".
- A recipe file that's replaced by renaming, reached through a link, or in Latin-1, UTF-16 or with bare carriage returns. The last three are refused.
- A labels folder that's a link, is `.` or is above the current one, one that's moved or removed while in use, and an empty draft file.
- 70 random pastes of emoji, combining marks, direction marks and tabs, each followed by random keys. Nothing panicked.
- A dish with 14 allergens at 80 by 24, and 2,000 complete labels, which load, reload after a change, and save in under a second each.
