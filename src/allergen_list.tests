import ./book { Book }
import ./helpers { refusal }

expect refusal("[Allergens]\negg\neggs: meringue") == "3: eggs is on an earlier line too"

expect refusal("[Allergens]\nmilk: cream,\n  parmesan")
  == "2: the list for milk is unfinished, and has to be on one line"

fn unmatched(allergens: Str) -> List<Text> {
  recipes = "[A]\n1 g cream\n1 g peanut butter\n1 g @relish\n[Relish]\n1 g sesame oil"
  copy Book.read("{recipes}\n[Other names]\nghee: samna\n[Allergens]\n{allergens}").unmatched
}

expect unmatched("milk - cream\nsesame seeds") == ["milk - cream", "sesame seeds"]
expect unmatched("milk: cream, ghee, butter, not peanut butter, not ice") == ["ghee", "butter"]
expect unmatched("milk: cream and parmesn, Curds & Whey") == ["parmesn", "Curds & Whey"]
expect unmatched("sesame: relish, tahini\nseeds: sesame, tahini") == ["relish", "tahini"]
