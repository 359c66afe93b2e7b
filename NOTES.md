# Notes

## Rules that must always hold
1. A complete label names everything in the jar and all that was strained out of it, once in each list, and nothing else. Only a sauce under 2% of the jar may stand for its parts, and never for a sauce of 2% or more, or for an ingredient that holds an allergen. Every allergen that my list finds in an ingredient is named, however deep or small its sauce, and however it's cooked or strained.
2. Which allergens an ingredient holds never depends on what's in other recipes.
3. Order goes by combined weight, heaviest first, and two things that weigh the same can go either way round.
4. No ingredient but water counts for less than went in, and a recipe's water is never more than went in.
5. Flattening or regrouping never changes how much there is of any ingredient, however far each sauce was reduced, nor which sauces may be named alone.
6. None of my words is ever lost, whether I flatten a sauce or leave the program, and merging repeats never adds or drops a describing word.
7. A complete label has no heading but those allowed, and never shows something that's in the jar as 0% or as 0 g per 100 g.
8. What I export is the text that was checked, with its allergens emphasized.
9. Two spellings in my recipe file that differ by a plural or an accent are never one food unless I've said so.
10. A recipe's name without its "@" never loads as a plain ingredient because of describing words, spacing or a regular plural, unless it's that recipe's own ingredient.

## Other rules
These are the ones that SPEC.md and README.md don't give.

### Names in the recipe file
- Names that differ only in case, in the spaces or punctuation between their words, or by "&" for "and", are one food. A hyphen or other punctuation counts as a space, so "corn-flour" beside "cornflour" is refused.
- Two names in headings, recipes or other names are refused for any regular plural, including "es" after "x", "ch" or "sh" in however short a word. An irregular one, such as "geese", is a different food.
- A recipe that's used without `@` is refused after describing words too, in every way of reading them and whatever their spacing. So with the describing word "sweet" and a recipe called Corn, "sweetcorn" is refused. A recipe's own ingredient is let off under all of its names, and in other recipes too.
- The file is also refused if a recipe is empty, is defined twice or contains itself, or if a name has one of `,;:()[]{}%@#`. So is a line of allergens or other names that ends in a comma, a colon, a slash, "and" or "or".
- "organic tahini" is a different ingredient from "tahini", with its own weight and exceptions, but its allergens are also looked for under tahini's other names. So are those of anything that has "organic tahini" as an other name.

### The allergen list
- A listed name of six letters or more is also found where an ingredient spells it with more spaces, as "soybeans" is in "soy beans".
- A side of an "and", "or" or slash that has one or two letters, as in "M&Ms", is taken for an initial and isn't listed.
- If one allergen is listed under another, so is everything on its own line.
- An exception is read whole, and is for one allergen. It covers the one ingredient that has exactly that name, under all of its names, unless one of those is listed exactly.
- A name after an allergen's colon is matched only by an ingredient that holds that allergen, so not by an exception, a recipe's name or an other name that no recipe uses. One that's an allergen itself is also matched by what holds that. If just one side of an "and", "or" or slash matches, the other is shown as unmatched.
- A recipe's name gives it no allergens. If the allergen list names a recipe, one of its ingredients has to hold that allergen, or the file is refused.

### Weights, cooking and straining
- A weight may have six decimal places. Weights on screen are for one batch of the dish, rounded to a milligram, but order goes by the exact ones.
- A "makes" line has nothing after its weight.
- Water is the ingredient that has "water" as one of its whole names. So it isn't rose water, nor "fresh water" even if "fresh" is a describing word. Several lines of water count as one.
- If the allergen list says that water holds an allergen, a millionth of a milligram of it stays in its list however far it's boiled.
- Water that has boiled away is a name that doesn't belong in its list, unless a flattened sauce brings some. "To fix" says that it boils away if that's so of the list's own recipe, or of a sauce that's flattened into it.
- Water can't be strained out, except as part of a sauce that is. A recipe in which everything is strained out is refused at its last line.
- A row is strained out if its line is, or a sauce that it came in. It's partly strained out if it combines such an amount with one that stays. A sauce's own row isn't marked for what was strained out of that sauce.

### Names in a statement
- A name is never guessed at. One that isn't in the recipe file is marked as unknown, and so is any sentence after the list. Its spaces have to be those of a name that the file gives, and it can't use a few plurals, such as "fries" for "fry" or "fizzes" for "fizz".
- Every way of reading the describing words counts, and the longest food name wins. With "hot, hot smoked", "hot smoked paprika" is smoked paprika if the file has it, and otherwise paprika.
- "and" separates two items unless it's in the name of something in that dish, of an allergen or of a describing word. A line break doesn't separate them.
- An allergen is declared only by its whole name, so not by "buttermilk", and not where a name denies it in one of these ways: "milk-free", "milk-less", "non-milk", "no milk", "no added milk", "without milk", "free from milk" or "free of milk". One other word may share the denial, as in "milk and nut free".
- An ingredient's brackets may hold only its own allergens, each perhaps after "contains" or "from". Giving one twice there isn't a mistake.
- An allergen's name is also emphasized in the name of a sauce that holds it, as "milk" is in a "coconut milk dressing" that has cream.
- A heading is any text up to a colon before the first comma or bracket, and has to have some words. Describing words may come before the dish's name. It declares no allergen, and isn't emphasized. It denies one as a name does, or in one word, as "eggless", "eggfree" and "nondairy" do. Only an allergen's own and other names are looked for.

### Sauces
- A sauce that a list doesn't name counts as flattened if the list names all of its parts, or one that the list's own recipe lacks, as it does water that has boiled away. Otherwise it's one omission. Within one list, a sauce is either grouped or flattened, wherever it comes from.
- A sauce's share of the jar is its exact weight against what the dish makes, and counts what's strained out by the weight that went in. Exactly 2% isn't under. The panel says "under 2%" only beside a sauce that's named alone and may be, even if its order or percentage is wrong.

### Shares
- A share is rounded to as many places as were typed, with halves rounded up. It needs a digit before its point, so ".5%" has to be "0.5%".
- A percentage can't read as 100 unless the item is all of its list, though grams per 100 g may. "To fix", flattening and regrouping add any places that a share needs. Those that are added to a whole number come after a point, and not a comma.
- A share of exactly 100 has to be in grams per 100 g too, unless its list should have nothing else. That form may be in any kind of brackets and any case, and may be broken across lines. It can't come before its name, or stand without brackets.
- A sign before or after a share is a punctuation mistake, and no figure is suggested until it's gone. A sign is any character but "=" that Unicode calls mathematical, so the minus sign "−" is one, though "-", "–" and "*" aren't. It counts as far as the nearest word, separator or other bracket, even if it ends a food's name.

### Flattening and regrouping
- They fill in what the list left out, and write a regrouped sauce with the name in its recipe's heading.
- They're refused while that list has a name that doesn't belong, or the statement has a punctuation mistake, but not for a bad heading. They're also refused if they would drop a repeat that has such a name in its brackets, or a repeat in the same list that has any brackets, or an ingredient or allergen that the rest of the list doesn't name.
- When flattening brings two lists together, the outer one decides how each sauce is grouped, and its wording is kept for a repeat. But a sauce under 2% that's named alone takes the list of a repeat that's merged into it, at any depth, and a flattened repeat's parts become that list. That's refused if it would spread a describing word.
- When they write out the parts of a sauce that was named alone, a sauce among those is named alone if it may be. Otherwise it has its list, in which any other that needs one is flattened.
- Repeats' describing words are compared even inside the brackets of a repeated sauce, and when they're typed twice in one list. A phrase such as "our own" counts as one word, phrases that overlap all count, and one that's part of a food's name in the file doesn't count. A flattened sauce's own describing words go with its name. What I haven't named has none.
- A list's opening capital stays at its start. The item that had it keeps it too if the recipe file spells it that way, or if its first word has other capitals.
- A share keeps its form while that's allowed. When "%" has to become grams per 100 g, that's put in round brackets, with my places and decimal mark.

### Saving and exporting
- Loading recipes that a complete label no longer agrees with makes it a draft again, and gives a warning.
- Nothing is exported while the recipe file differs from the one that was loaded, or can't be read. Recipes that came through a pipe aren't compared.
- Earlier exports stay on disk until the next export replaces them. One is out of date if it no longer matches its recipes and statement, or can't be read. Those of a dish that's been removed aren't looked at.
- If capitals wouldn't stand out in the exported text, allergens are also put between asterisks. That's so if nothing else has a small letter, or at least half of the other words in its names are in capitals.
- Drafts are saved every second and on exit, under the dish's name, so a renamed dish starts a new one. A draft that someone else has changed meanwhile isn't overwritten. Whatever can't be saved is printed on exit, with exit code 1.
