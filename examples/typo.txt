# This is unique.txt with one letter mistyped.

[phrases]
1. kalu-mi noru-ta
2. pese wiki
3. kalu sabe
4. pese-me sabe-te
5. dona kalu-mi wiki
6. hiru noru
7. kalu ul-noru-ta
8. doma pese noru-ta
9. hiru-mi ul-sabe
10. kalu-mi noru
11. doma hiru-mi noru-ta
12. kalu wiki-te

[translations]
A. The birds don't eat.      | bird plural not eat
B. The dog sang.             | dog sing past
C. The dogs slept.           | dog plural sleep past
D. The big cat slept.        | big cat sleep past
E. The dog eats.             | dog eat
F. The dogs sleep.           | dog plural sleep
G. The cat sings.            | cat sing
H. The big birds slept.      | big bird plural sleep past
I. The dog didn't sleep.     | dog not sleep past
J. The cats ate.             | cat plural eat past
K. The bird sleeps.          | bird sleep
L. The big dogs sing.        | big dog plural sing

[variants]
mi / me
ta / te

[answer]
1 = C, 2 = G, 3 = E, 4 = J, 5 = L, 6 = K
7 = I, 8 = D, 9 = A, 10 = F, 11 = H, 12 = B
