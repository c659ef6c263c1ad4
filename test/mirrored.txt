[roles]
subject, verb, object

[phrases]
1. hiru lemu doma
2. hiru pese sabe
3. hiru kalu sabe
4. hiru tovo wiki
5. lemu pese sabe
6. lemu hiru sabe
7. pese tovo wiki
8. tovo lemu doma
9. hiru pese doma
10. pese hiru wiki
11. lemu tovo wiki
12. pese lemu sabe
13. lemu kalu wiki
14. tovo pese wiki
15. runa pese wiki
16. tovo lemu sabe
17. tovo runa sabe
18. pese hiru sabe
19. lemu tovo doma
20. runa hiru doma
21. runa tovo sabe
22. tovo hiru wiki
23. kalu tovo doma
24. lemu hiru wiki
25. kalu hiru wiki
26. hiru tovo sabe
27. lemu runa wiki
28. tovo hiru sabe
29. hiru lemu sabe
30. kalu lemu sabe
31. pese runa doma
32. runa lemu wiki
33. lemu hiru doma
34. hiru runa wiki
35. pese tovo sabe
36. pese runa sabe
37. kalu pese doma
38. kalu tovo wiki
39. tovo pese sabe
40. runa kalu sabe
41. runa lemu doma
42. kalu hiru doma
43. kalu lemu wiki
44. pese lemu doma
45. hiru runa doma
46. tovo kalu doma
47. tovo lemu wiki
48. pese kalu doma
49. pese runa wiki
50. lemu kalu sabe
51. runa pese doma
52. hiru lemu wiki
53. hiru kalu wiki
54. kalu hiru sabe
55. lemu runa doma
56. lemu tovo sabe
57. runa pese sabe
58. pese hiru doma
59. runa hiru wiki
60. kalu runa sabe

[translations]
AA. The dog sees the bird. | subject: dog, verb: see, object: bird
AB. The fox bites the goat. | subject: fox, verb: bite, object: goat
AC. The bird sees the dog. | subject: bird, verb: see, object: dog
AD. The fox sees the bird. | subject: fox, verb: see, object: bird
AE. The owl sees the bird. | subject: owl, verb: see, object: bird
AF. The cat chases the bird. | subject: cat, verb: chase, object: bird
AG. The goat sees the owl. | subject: goat, verb: see, object: owl
AH. The owl sees the goat. | subject: owl, verb: see, object: goat
AI. The goat chases the owl. | subject: goat, verb: chase, object: owl
AJ. The dog bites the bird. | subject: dog, verb: bite, object: bird
AK. The fox bites the bird. | subject: fox, verb: bite, object: bird
AL. The owl chases the bird. | subject: owl, verb: chase, object: bird
AM. The fox sees the cat. | subject: fox, verb: see, object: cat
AN. The dog chases the bird. | subject: dog, verb: chase, object: bird
AO. The fox chases the goat. | subject: fox, verb: chase, object: goat
AP. The dog sees the goat. | subject: dog, verb: see, object: goat
AQ. The bird chases the goat. | subject: bird, verb: chase, object: goat
AR. The bird chases the owl. | subject: bird, verb: chase, object: owl
AS. The dog bites the goat. | subject: dog, verb: bite, object: goat
AT. The cat bites the goat. | subject: cat, verb: bite, object: goat
BA. The goat chases the bird. | subject: goat, verb: chase, object: bird
BB. The goat sees the fox. | subject: goat, verb: see, object: fox
BC. The cat bites the fox. | subject: cat, verb: bite, object: fox
BD. The goat sees the bird. | subject: goat, verb: see, object: bird
BE. The cat sees the bird. | subject: cat, verb: see, object: bird
BF. The cat chases the dog. | subject: cat, verb: chase, object: dog
BG. The owl bites the dog. | subject: owl, verb: bite, object: dog
BH. The cat bites the bird. | subject: cat, verb: bite, object: bird
BI. The dog chases the cat. | subject: dog, verb: chase, object: cat
BJ. The bird sees the fox. | subject: bird, verb: see, object: fox
BK. The dog bites the owl. | subject: dog, verb: bite, object: owl
BL. The cat bites the owl. | subject: cat, verb: bite, object: owl
BM. The bird bites the goat. | subject: bird, verb: bite, object: goat
BN. The fox chases the dog. | subject: fox, verb: chase, object: dog
BO. The goat bites the dog. | subject: goat, verb: bite, object: dog
BP. The bird bites the fox. | subject: bird, verb: bite, object: fox
BQ. The goat bites the cat. | subject: goat, verb: bite, object: cat
BR. The owl chases the goat. | subject: owl, verb: chase, object: goat
BS. The bird bites the cat. | subject: bird, verb: bite, object: cat
BT. The goat bites the bird. | subject: goat, verb: bite, object: bird
CA. The fox bites the cat. | subject: fox, verb: bite, object: cat
CB. The fox bites the owl. | subject: fox, verb: bite, object: owl
CC. The cat chases the owl. | subject: cat, verb: chase, object: owl
CD. The owl bites the cat. | subject: owl, verb: bite, object: cat
CE. The owl chases the cat. | subject: owl, verb: chase, object: cat
CF. The fox sees the goat. | subject: fox, verb: see, object: goat
CG. The cat chases the goat. | subject: cat, verb: chase, object: goat
CH. The owl bites the fox. | subject: owl, verb: bite, object: fox
CI. The goat bites the fox. | subject: goat, verb: bite, object: fox
CJ. The bird chases the cat. | subject: bird, verb: chase, object: cat
CK. The dog sees the fox. | subject: dog, verb: see, object: fox
CL. The bird sees the owl. | subject: bird, verb: see, object: owl
CM. The goat sees the dog. | subject: goat, verb: see, object: dog
CN. The cat sees the fox. | subject: cat, verb: see, object: fox
CO. The dog chases the fox. | subject: dog, verb: chase, object: fox
CP. The goat chases the fox. | subject: goat, verb: chase, object: fox
CQ. The cat sees the owl. | subject: cat, verb: see, object: owl
CR. The bird sees the goat. | subject: bird, verb: see, object: goat
CS. The bird bites the dog. | subject: bird, verb: bite, object: dog
CT. The owl sees the cat. | subject: owl, verb: see, object: cat
