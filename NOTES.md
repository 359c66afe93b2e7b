# Notes

## Rules that must always hold
1. A complete label names everything in the jar and all that was strained out of it, once in each list, and nothing else. Only a sauce under 2% of the jar may stand for its parts, and never for a sauce of 2% or more, or for an ingredient that holds an allergen. Every allergen that my list finds in an ingredient is named, however deep or small its sauce, and however it's cooked or strained.
2. Which allergens an ingredient holds never depends on what's in other recipes.
3. Order goes by combined weight, heaviest first, and two things that weigh the same can go either way round.
4. No ingredient but water counts for less than went in, and a recipe's water is never more than went in.
5. Flattening or regrouping never changes how much there is of any ingredient, however far each sauce was reduced, nor which sauces may be named alone.
6. My words are never lost, whether I flatten a sauce or leave the program, and merging repeats never adds or drops a describing word. An abbreviation's full stop isn't one of my words.
7. A complete label has no heading but those allowed, and never shows something that's in the jar as 0% or as 0 g per 100 g.
8. What I export is the text that was checked, with its allergens emphasized.
9. Two spellings in my recipe file that differ by a plural or an accent are never one food unless I've said so.
10. A recipe's name without its "@" never loads as a plain ingredient because of describing words, spacing or a regular plural, unless it's that recipe's own ingredient.

## Other rules
- A recipe's own water counts as what the recipe makes, less its other lines that aren't strained out. Several lines of water count as one. Everything else counts as it went in, and a sauce is weighed as it's made.
- If the allergen list says that water holds an allergen, a trace of it stays in its list however far it's boiled: a millionth of a milligram, the least that the file can give.
- "fresh water" in a recipe isn't water, even if "fresh" is a describing word, unless Other names has "water: fresh water".
- A sauce that's strained out may hold water, which is listed with the rest of that sauce and shown as strained out.
- A sauce's share of the jar counts what's strained out, by the weight that went in. The panel says "under 2%" only beside a sauce that's named alone and may be, even if its order or percentage is wrong.
- Water that has boiled away is a name that doesn't belong in its list, unless a flattened sauce brings some. "To fix" says that it boils away if that's so of the list's own recipe, or of a sauce that's flattened into it.
- A "makes" line has nothing after its weight. A recipe in which everything is strained out is refused at its last line.
- A row is strained out if its line is, or a sauce that it came in. It's partly strained out if it combines such an amount with one that stays. A sauce's own row isn't marked for what was strained out of that sauce.
- Every ingredient that's named and holds an allergen has to give the allergen's own name, as in "whole milk" or "tahini (sesame)".
- Any mistake stops a label from being complete, and only a complete label can be exported.
- A name is never guessed at. One that isn't in the recipe file is marked as unknown, and so is any sentence after the list.
- A heading is any text up to a colon before the first comma or bracket. A colon with no words before it isn't allowed. A heading declares no allergen, and isn't emphasized. It denies one as an ingredient's name does, or in one word, as "eggless", "eggfree" and "nondairy" do. Only an allergen's own and other names are looked for, so "Vegan pilaf:" passes if the dish is called that. Describing words may come before the dish's name. A bad heading doesn't stop flattening or regrouping.
- "and" separates two items unless it's in the name of something in that dish, of an allergen or of a describing word.
- A line break in a statement doesn't separate items. It's a space, except inside a share that has "%".
- A sauce that a list doesn't name counts as flattened if the list names all of its parts, or one that the list's own recipe lacks, as it does water that has boiled away. Otherwise it's one omission.
- Within one list, a sauce is either grouped or flattened, wherever it comes from. When flattening brings two lists together, the outer one decides, and its wording is kept for a repeat. But a sauce under 2% that's named alone takes the list of a repeat that's merged into it, at any depth, and a flattened repeat's parts become that list. That's refused if it would spread a describing word.
- Regrouping a sauce under 2% that's named alone writes its list. When that or flattening writes out its parts, a sauce among them is named alone if it may be. Otherwise it has its list, in which any other that needs one is flattened.
- Flattening and regrouping sort the list, update its percentages and fill in what it left out. They're refused while that list has a name that doesn't belong, or the statement has a punctuation mistake. They're also refused if they would drop a repeat that has such a name in its brackets, or a repeat in the same list that has any brackets, or an ingredient or allergen that the rest of the list doesn't name.
- Repeats whose describing words differ aren't merged, even inside the brackets of a repeated sauce, or when they're typed twice in one list. A describing phrase such as "our own" counts as one word, phrases that overlap all count, and one that's part of a food's name in the file doesn't count. A flattened sauce's own describing words go with its name. What she hasn't named has none.
- A list's opening capital stays at its start. The item that had it keeps it too if the recipe file spells it that way, or if its first word has other capitals.
- A regrouped sauce is written with the name in its recipe's heading.
- A percentage is of what its list's recipe makes, to as many places as were typed, with halves rounded up. It needs a digit before its point, so ".5%" has to be "0.5%". Places that are added to a whole number come after a point, and not a comma.
- A mathematical sign is any character that Unicode calls one, so the minus sign "−" is, though "-" and "–" aren't. The marks beside a share reach as far as the nearest word, separator or other bracket, and include a sign that ends a food's name. While a share has a sign, its row is marked and no figure is suggested for it.
- "(148 g per 100 g)" may be in any kind of brackets and any case, and may be broken across lines. It can't come before its name, or stand without brackets. A share of 100 or more has to be written that way, unless it's exactly 100 and its list should have nothing else. When flattening or regrouping changes "%" to that form, it uses round brackets and keeps her places and decimal mark.
- An allergen is declared only by its whole name, so not by "buttermilk", and not where a name denies it, as "milk-free", "milk and nut free", "non-milk", "no added milk" and "free from milk" do. An ingredient's brackets may hold only its own allergens, each perhaps after "contains" or "from". Giving one twice there isn't a mistake.
- A listed name of six letters or more is also found where an ingredient spells it with more spaces, as "soybeans" is in "soy beans".
- "and", "or" or a slash in a name on the allergen list makes each side a listed name too, so "sulphur dioxide and sulphites" is found in "sulphites". A side of one or two letters, as in "M&Ms", is taken for an initial and isn't listed. An exception is read whole.
- If one allergen is listed under another, as in "gluten: wheat", so is everything on its own line. Each allergen needs its own exceptions.
- An exception covers the one ingredient that has exactly that name, under all of its names, unless one of those is listed exactly.
- In a recipe, "organic tahini" is a different ingredient from "tahini", with its own weight and exceptions, but its allergens are also looked for under tahini's other names. So are those of anything that has "organic tahini" as an other name.
- A name after an allergen's colon is matched only by an ingredient that holds that allergen, so not by an exception, a recipe's name or an other name that no recipe uses. One that's an allergen itself is also matched by what holds that. If just one side of an "and", "or" or slash matches, the other is named as unmatched.
- A recipe's name gives it no allergens. If the allergen list names a recipe, one of its ingredients has to hold that allergen, or the file is refused.
- Names in the file that differ only in case, in the spaces or punctuation between their words, or by "&" for "and", are one food. A hyphen or other punctuation counts as a space, so "corn-flour" beside "cornflour" is refused. An "es" after "x", "ch" or "sh" makes a plural however short the word is. The file is refused for any regular plural, though a statement can't use a few of them, such as "fries" for "fry" or "fizzes" for "fizz". An irregular one, such as "geese", is a different food, so its file isn't refused.
- In looking for a recipe that's used without `@`, the spacing of describing words doesn't matter either. So with the describing word "sweet" and a recipe called Corn, "sweetcorn" is refused as "sweet corn" is. A recipe's own ingredient is let off under all of its names, and in other recipes too.
- The file is also refused if a recipe is empty, is defined twice, contains itself or is used without `@`, even after describing words, or if a name has one of `,;:()[]{}%@#`. So is a line of allergens or other names that ends in a comma, a colon, a slash, "and" or "or", as if it ran on. A weight may have six decimal places.
- Weights on screen are for one batch of the dish, rounded to a milligram. Order goes by the exact weights.
- Any edit makes a complete label a draft again. So does loading recipes that it no longer agrees with, which gives a warning.
- Nothing is exported while the recipe file differs from the one that was loaded, or can't be read. Recipes that came through a pipe aren't compared.
- Earlier exports stay on disk until the next export replaces them. Every load looks for those that no longer match their recipes and statement, or can't be read. Those of a dish that's been renamed or removed aren't looked at.
- If capitals wouldn't stand out in the exported text, allergens are also put between asterisks. That's so if nothing else has a small letter, or at least half of the other words in its names are in capitals.
- Drafts are saved every second and on exit, under the dish's name, so a renamed dish starts a new one. A draft that someone else has changed meanwhile isn't overwritten. Whatever can't be saved is printed on exit, with exit code 1.
