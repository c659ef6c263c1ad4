[phrases]
1. kalu-mi noru
2. kalu sabe
3. pese-me noru
4. kalu-mi

[translations]
A. The dog eats.   | dog eat
B. The cats sleep. | cat plural sleep
C. The dogs        | dog plural
D. The dogs sleep. | dog plural sleep

[variants]
mi / me

[answer]
1 = D, 2 = A, 3 = B, 4 = C
