# Every phrase has three parts, and every part occurs twice, so counting has nowhere to start.
# The solution is unique, but it takes a search to show that.

[phrases]
1. ba-ke-lo
2. ba-mu-ni
3. mu-po-ra
4. po-su-ti
5. su-vo-wa
6. ti-vo-ye
7. ye-zu-da
8. ke-zu-fi
9. da-fi-go
10. wa-go-hu
11. ra-hu-ja
12. lo-ni-ja

[translations]
A. cow, eel and pig | cow eel pig
B. bee, hen and ibis | bee hen ibis
C. hen, mole and newt | hen mole newt
D. cow, ibis and lynx | cow ibis lynx
E. dog, goat and newt | dog goat newt
F. fox, kite and rat | fox kite rat
G. ant, pig and seal | ant pig seal
H. jay, kite and seal | jay kite seal
I. ant, dog and owl | ant dog owl
J. goat, lynx and owl | goat lynx owl
K. bee, fox and mole | bee fox mole
L. eel, jay and rat | eel jay rat

[answer]
1 = F, 2 = H, 3 = G, 4 = I, 5 = J, 6 = E, 7 = C, 8 = K, 9 = B, 10 = D, 11 = A, 12 = L
