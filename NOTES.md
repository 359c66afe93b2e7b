# Notes

## Open questions
- **Is weight lost in cooking counted?** SPEC.md doesn't say. Weights are taken as they go into the pot, and 60 g of a sauce holds its ingredients in the proportions of its recipe, however far it was reduced.
- **What counts as declaring an allergen?** We took the safest reading. Every ingredient that holds one has to give the allergen's own name, as in "whole milk" or "tahini (sesame)". Naming only "tahini" isn't enough.
- **Do other mistakes stop a label from being complete?** SPEC.md only names allergens. Here any omission, misplaced item or unknown name does too, and only a complete label can be exported.

## Rules that must always hold
1. A label is never complete while an allergen on my list is missing from it, however deep in a sauce it's hidden.
2. Flattening or regrouping a sauce never changes how much there is of any ingredient.
3. Order goes by combined weight, heaviest first, and two things that weigh the same can go either way round.
4. A label that passes names everything in the jar, once in each list, and nothing else.
5. What I export is the text that was checked, with its allergens emphasized.
6. My wording is never lost, whether I flatten a sauce or leave the program.
