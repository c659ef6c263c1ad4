Result: unique. Exactly one pairing fits the data.
No intended answer was given.

Solution
  1 = AQ   hiru lemu doma  The bird chases the goat.
  2 = BS   hiru pese sabe  The bird bites the cat.
  3 = CS   hiru kalu sabe  The bird bites the dog.
  4 = BJ   hiru tovo wiki  The bird sees the fox.
  5 = BQ   lemu pese sabe  The goat bites the cat.
  6 = BT   lemu hiru sabe  The goat bites the bird.
  7 = CN   pese tovo wiki  The cat sees the fox.
  8 = AO   tovo lemu doma  The fox chases the goat.
  9 = CJ   hiru pese doma  The bird chases the cat.
  10 = BE  pese hiru wiki  The cat sees the bird.
  11 = BB  lemu tovo wiki  The goat sees the fox.
  12 = AT  pese lemu sabe  The cat bites the goat.
  13 = CM  lemu kalu wiki  The goat sees the dog.
  14 = AM  tovo pese wiki  The fox sees the cat.
  15 = CT  runa pese wiki  The owl sees the cat.
  16 = AB  tovo lemu sabe  The fox bites the goat.
  17 = CB  tovo runa sabe  The fox bites the owl.
  18 = BH  pese hiru sabe  The cat bites the bird.
  19 = CP  lemu tovo doma  The goat chases the fox.
  20 = AL  runa hiru doma  The owl chases the bird.
  21 = CH  runa tovo sabe  The owl bites the fox.
  22 = AD  tovo hiru wiki  The fox sees the bird.
  23 = CO  kalu tovo doma  The dog chases the fox.
  24 = BD  lemu hiru wiki  The goat sees the bird.
  25 = AA  kalu hiru wiki  The dog sees the bird.
  26 = BP  hiru tovo sabe  The bird bites the fox.
  27 = AG  lemu runa wiki  The goat sees the owl.
  28 = AK  tovo hiru sabe  The fox bites the bird.
  29 = BM  hiru lemu sabe  The bird bites the goat.
  30 = AS  kalu lemu sabe  The dog bites the goat.
  31 = CC  pese runa doma  The cat chases the owl.
  32 = AH  runa lemu wiki  The owl sees the goat.
  33 = BA  lemu hiru doma  The goat chases the bird.
  34 = CL  hiru runa wiki  The bird sees the owl.
  35 = BC  pese tovo sabe  The cat bites the fox.
  36 = BL  pese runa sabe  The cat bites the owl.
  37 = BI  kalu pese doma  The dog chases the cat.
  38 = CK  kalu tovo wiki  The dog sees the fox.
  39 = CA  tovo pese sabe  The fox bites the cat.
  40 = BG  runa kalu sabe  The owl bites the dog.
  41 = BR  runa lemu doma  The owl chases the goat.
  42 = AN  kalu hiru doma  The dog chases the bird.
  43 = AP  kalu lemu wiki  The dog sees the goat.
  44 = CG  pese lemu doma  The cat chases the goat.
  45 = AR  hiru runa doma  The bird chases the owl.
  46 = BN  tovo kalu doma  The fox chases the dog.
  47 = CF  tovo lemu wiki  The fox sees the goat.
  48 = BF  pese kalu doma  The cat chases the dog.
  49 = CQ  pese runa wiki  The cat sees the owl.
  50 = BO  lemu kalu sabe  The goat bites the dog.
  51 = CE  runa pese doma  The owl chases the cat.
  52 = CR  hiru lemu wiki  The bird sees the goat.
  53 = AC  hiru kalu wiki  The bird sees the dog.
  54 = AJ  kalu hiru sabe  The dog bites the bird.
  55 = AI  lemu runa doma  The goat chases the owl.
  56 = CI  lemu tovo sabe  The goat bites the fox.
  57 = CD  runa pese sabe  The owl bites the cat.
  58 = AF  pese hiru doma  The cat chases the bird.
  59 = AE  runa hiru wiki  The owl sees the bird.
  60 = BK  kalu runa sabe  The dog bites the owl.

Glossary
  doma = chase
  hiru = bird
  kalu = dog
  lemu = goat
  pese = cat
  runa = owl
  sabe = bite
  tovo = fox
  wiki = see

Order
  subject, object, verb
