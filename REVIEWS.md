# Reviews

## 2027-01-09, at 6cbb268
Every case below was seen in the built program, on a terminal. Unless a case says otherwise, the allergen list is `milk: butter, cream, not coconut milk`.

### Bugs, worst first
1. **A small sauce's cream is declared only by the words "coconut milk".**
   - Input: Rice bowl has 985 g rice and 15 g of `@coconut milk dressing`, which has 60 g coconut milk and 40 g cream. Type `rice, coconut milk dressing`.
   - Right: it needs its list, as it does if it's called "coconut dressing". The allergen list says that coconut milk isn't milk, so nothing on this label tells a customer of the dairy (SPEC.md, and rule 1 in NOTES.md).
   - Seen: it completes with "✓ milk", and exports `rice, coconut MILK dressing`. With its list, that "milk" is still emphasized: `coconut MILK dressing (coconut milk, cream (MILK))`.

2. **"Milk and tree nut free" is taken to declare milk, and not to deny it.** So is "milk/egg/nut-free".
   - Input: a dish has 985 g rice and 15 g of `@milk and tree nut free dressing`, which has 60 g oil and 40 g cream. Type `rice, milk and tree nut free dressing`. Or a dish called Milk and tree nut free pilaf has 900 g rice and 100 g butter. Type `Milk and tree nut free pilaf: rice, butter (milk)`.
   - Right: neither completes, just as with "milk and nut free". NOTES.md says that a name which denies an allergen doesn't declare it, and README.md that such a heading can't be used.
   - Seen: both complete. The first exports `rice, MILK and tree nut free dressing`, whose only mention of milk says that there's none. The second exports with its heading.

3. **A false share such as "<1%" passes, and both "To fix" and flattening lead to one.**
   - Input: a bean pot has 601 g beans, 350 g tomatoes, 35 g butter and 14 g of chilli oil, which is 1.4%. Type `beans, tomatoes, butter (milk), chilli oil <2%`, and do as "To fix" says.
   - Right: "<2%" is true, so it should pass, or the sign should be refused. "<1%" is false, and must never complete.
   - Seen: it says "Change 2% to 1% for chilli oil", and `chilli oil <1%` then completes and exports. So does `butter (milk) ≥4%`, at 3.5%.
   - Also: a salad has 720 g lentils and 280 g of a dressing of 955 g vinegar and 45 g salt. Flattening the true `lentils, dressing (vinegar, salt <5%)` gives `lentils, vinegar, salt <1%`, which completes and exports. The salt is 1.26%.

4. **A long warning of outdated exports is cut off, and can't be scrolled.**
   - Input: on an 80 by 24 terminal, with egg and mustard as allergens, Chicken and leek pie 1 to 40 all use one mayonnaise, and are complete and exported. A last dish, Zinger, is complete, but its export is of an earlier statement. Add mustard to the mayonnaise, and reload.
   - Right: every load warns of each export that's out of date (NOTES.md).
   - Seen: the warning fills the screen, ends at "pie 26, …", and goes at the next key. Zinger isn't named, and the list shows it as Complete. A second reload, whose warning is half as long, does name it.

5. **Flattening drops an abbreviation's full stop, or puts it on another name.**
   - Input: with a dressing of 80 g vinegar and 20 g oil, flatten it in the correct labels `tomato conc., dressing (vinegar, oil)` and `rice, dressing (vinegar, oil), M.S.G., salt`. The recipes spell those names the same way.
   - Right: `tomato conc., vinegar, oil` and `rice, vinegar, oil, M.S.G., salt` (rule 6).
   - Seen: `tomato conc., vinegar., oil` and `rice, vinegar, oil, M.S.G, salt`, which complete and export.

6. **"corn flour" and "cornflour" are two foods.**
   - Input: a pie has 50 g apples, 30 g corn flour and 30 g cornflour.
   - Right: NOTES.md says that names which differ only in spacing are one food, so `cornflour, apples`. If it means only the number of spaces, it should say so.
   - Seen: `apples, corn flour, cornflour` completes. Likewise "hoisin sauce" with no `@` loads as a plain ingredient with no allergens, beside a recipe for Hoi sin sauce that has some.

7. **A line break in a percentage isn't a space.**
   - Input: the bean pot of bug 3, with `tomatoes 35 %` broken at its space, or `tomatoes (35%)` broken before its closing bracket.
   - Right: it completes, since a line break is a space (NOTES.md).
   - Seen: "“tomatoes 35 %” isn't a name in your recipes", and "A name is missing here". A no-break space before the sign gives the first of those too.

### Gaps for the owner to decide
README.md or NOTES.md allows each of these, but each could hurt a customer.
- **A reduced sauce can hide much of what went into the jar.** A 1 kg stew has 19 g of a glaze, of which 100 g is made from 1 kg of red wine. `beef, onions, glaze, salt` completes, though 190 g of wine went in, against 80 g of onions.
- **A trace elsewhere is enough to name a large sauce's parts.** Make that glaze from a syrup of wine and sugar, so that the syrup is 19% of the jar, and give the stew half a gram of each. `beef, onions, glaze, red wine, sugar` completes, with the wine ranked at 0.5 g and the syrup not named.
- **Regrouping one small sauce lets another go alone,** against the ticket's second "must hold" and rule 13. If a pesto and a ranch dressing each hold milk, `rice, pesto, ranch` asks for both lists. After `g` on the pesto, it completes with the ranch alone.
- **A name may deny an allergen that's in the jar.** `rice, butter (milk), milk-free pesto` completes, though the pesto has cream. So does the heading "Dairy-free pilaf:" over butter, if the list calls the allergen only "milk".
- **A renamed dish's old export is never warned of.** Rename "bean pot" to "bean pots" and add cream to its chilli oil. The reload says only "The recipes are reloaded", and bean-pot.txt stays.
- **Two slips in the allergen list go unnoticed.** With "cheddar" run on to the line after `milk: butter`, and "sesame seeds" as an allergen that another recipe matches, `rice, cheddar, sesame oil` completes with neither milk nor sesame.

### Tried, with nothing wrong
- About 2 million flattenings and regroupings, through a throwaway caller of the same modules, on random nested recipes with ties, cooking, straining, percentages, describing words and sauces named alone. Some statements were garbled first. Nothing panicked or hung, and no complete label stopped being complete.
- README.md's example, regrouping and undoing it, and the ticket's case 8.
- A recipe file with a byte-order mark, with CRLF, through a pipe, cut short, and changed before an export.
- Two editors on one draft, control characters in a paste, and terminals down to 1 by 1.
- 3,000 dishes that share 500 nested sauces, which load in under a second.
