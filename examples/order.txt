# Only the order of the words tells phrase 1 from 2, and 3 from 4.

[roles]
subject, verb, object

[phrases]
1. kalu pese wiki
2. pese kalu wiki
3. kalu-mi hiru sabe-ta
4. kalu hiru-mi sabe-ta
5. pese-me kalu-mi wiki-ta
6. pese noru
7. hiru pese sabe

[translations]
A. The cat sees the dog. | subject: cat, verb: see, object: dog
B. The dog bit the birds. | subject: dog, verb: bite past, object: bird plural
C. The cat sleeps. | subject: cat, verb: sleep
D. The dog sees the cat. | subject: dog, verb: see, object: cat
E. The bird bites the cat. | subject: bird, verb: bite, object: cat
F. The cats saw the dogs. | subject: cat plural, verb: see past, object: dog plural
G. The dogs bit the bird. | subject: dog plural, verb: bite past, object: bird

[variants]
mi / me

[answer]
1 = D, 2 = A, 3 = G, 4 = B, 5 = F, 6 = C, 7 = E
