# Each allergen, and the ingredients that hold it without saying so in their names.
[Allergens]
milk: butter, cream, parmesan, not coconut milk, not peanut butter
egg
fish: anchovies
wheat: soy sauce
soya: soy sauce, tofu
mustard
peanuts
sesame: tahini
celery: celeriac

[Chicken Caesar]
180 g chicken
 90 g romaine lettuce
 60 g @Caesar dressing
 15 g parmesan
  2 g salt
  2 g black pepper

[Caesar dressing]
600 g @mayonnaise
150 g parmesan
120 g lemon juice
100 g @Worcestershire sauce
 30 g salt

[Mayonnaise]
750 g rapeseed oil
130 g egg yolks
 80 g lemon juice
 30 g Dijon mustard
 10 g salt

[Worcestershire sauce]
500 g cider vinegar
250 g molasses
150 g anchovies
 60 g tamarind
 40 g salt

[Satay noodles]
200 g rice noodles
 80 g @satay sauce
 60 g tofu
 60 g carrots
 10 g lime juice

[Satay sauce]
400 g coconut milk
300 g peanut butter
 90 g soy sauce
 60 g lime juice
 15 g chillies

[Carrot soup]
1.2 kg carrots
  1 kg @chicken stock
500 g  water
300 g  onions
 40 g  butter
makes 2.6 kg

[Chicken stock]
  8 kg water
  3 kg chicken bones (strained out)
200 g  celery (strained out)
  4 g  bay leaves (strained out)
makes 4 kg

[Other names]
salt: sea salt
chicken: chicken breast
black pepper: pepper
mayonnaise: mayo

# These may come before any name.
[Describing words]
fresh, organic, free-range, roast, our own
