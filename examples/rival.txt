# Nothing here tells the cat from the bird.

[phrases]
1. kalu-mi noru
2. pese sabe
3. kalu sabe
4. hiru sabe
5. kalu-mi sabe

[translations]
A. The bird eats.  | bird eat
B. The dogs eat.   | dog plural eat
C. The cat eats.   | cat eat
D. The dogs sleep. | dog plural sleep
E. The dog eats.   | dog eat

[answer]
1 = D, 2 = C, 3 = E, 4 = A, 5 = B
