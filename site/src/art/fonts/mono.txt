 	602
!	602	252,-729 351,-729 351,-409 341,-235 262,-235 252,-409	252,-124 351,-124 351,0 252,0
"	602	437,-729 437,-458 352,-458 352,-729	250,-729 250,-458 165,-458 165,-729
#	602	334,-718 283,-515 403,-515 454,-718 532,-718 481,-515 600,-515 600,-440 463,-440 422,-277 544,-277 544,-202 403,-202 352,0 274,0 325,-202 205,-202 154,0 76,0 127,-202 1,-202 1,-277 146,-277 187,-440 57,-440 57,-515 205,-515 256,-718	385,-440 265,-440 224,-277 344,-277
$	602	338,-283 338,-71 392~-73 452~-129 452,-178 452~-224 397~-274	289,-376 289,-578 238~-576 181~-521 181,-475 181~-433 234~-384	338,147 289,147 289,0 239~-2 141~-25 93,-45 93,-133 142~-103 241~-70 289,-69 289,-293 191~-308 93~-397 93,-470 93~-547 196~-638 289,-645 289,-760 338,-760 338,-645 377~-643 456~-628 497,-615 497,-531 456~-552 377~-575 338,-577 338,-366 438~-351 544~-256 544,-181 544~-106 430~-5 338,-1
%	602	340,-156 340~-118 391~-66 429,-66 467~-66 519~-118 519,-156 519~-193 466~-246 429,-246 391~-246 340~-194	274,-156 274~-222 364~-312 429,-312 460~-312 517~-289 539,-266 562~-243 586~-187 586,-156 586~-91 495~0 429,0 363~0 274~-89	59,-227 42,-274 551,-478 571,-431	82,-543 82~-504 133~-453 172,-453 209~-453 262~-505 262,-543 262~-581 209~-633 172,-633 134~-633 82~-581	16,-543 16~-609 106~-699 172,-699 203~-699 260~-676 282,-654 304~-632 328~-575 328,-543 328~-478 237~-387 172,-387 106~-387 16~-477
&	602	267,-443 470,-170 489~-194 508~-267 508,-318 508~-333 506,-368 506,-371 586,-371 586,-352 586~-273 550~-155 513,-112 596,0 492,0 454,-53 414~-19 323~14 271,14 166~14 28~-117 28,-217 28~-284 95~-398 163,-447 139~-482 115~-549 115,-584 115~-657 212~-742 297,-742 329~-742 393~-730 427,-719 427,-630 398~-649 337~-667 303,-667 256~-667 201~-623 201,-585 201~-556 229~-493	203,-392 158~-356 114~-277 114,-232 114~-158 211~-61 287,-61 308~-61 353~-73 374,-84 387~-91 404~-103 412,-109
'	602	343,-729 343,-458 258,-458 258,-729
(	602	432,-759 367~-647 303~-426 303,-314 303~-202 367~20 432,132 354,132 280~16 208~-205 208,-314 208~-423 280~-644 354,-759
)	602	170,-759 248,-759 322~-644 394~-423 394,-314 394~-204 322~17 248,132 170,132 235~19 299~-203 299,-314 299~-425 235~-647
*	602	521,-609 346,-514 521,-419 493,-371 329,-470 329,-286 273,-286 273,-470 109,-371 81,-419 256,-514 81,-609 109,-657 273,-558 273,-742 329,-742 329,-558 493,-657
+	602	342,-572 342,-355 559,-355 559,-272 342,-272 342,-55 260,-55 260,-272 43,-272 43,-355 260,-355 260,-572
,	602	245,-148 368,-148 368,-47 272,140 197,140 245,-47
-	602	174,-314 428,-314 428,-234 174,-234
.	602	239,-149 362,-149 362,0 239,0
/	602	434,-729 527,-729 143,93 50,93
0	602	236,-366 236~-393 273~-432 300,-432 327~-432 366~-393 366,-366 366~-339 328~-301 300,-301 272~-301 236~-338	301,-664 232~-664 164~-516 164,-364 164~-212 232~-64 301,-64 370~-64 438~-212 438,-364 438~-516 370~-664	301,-742 417~-742 537~-551 537,-364 537~-177 417~14 301,14 184~14 65~-177 65,-364 65~-551 184~-742
1	602	132,-83 285,-83 285,-640 120,-603 120,-693 284,-729 383,-729 383,-83 534,-83 534,0 132,0
2	602	182,-83 517,-83 517,0 74,0 74,-83 166~-179 302~-327 328,-357 377~-417 411~-490 411,-529 411~-590 339~-659 277,-659 232~-659 135~-627 80,-594 80,-694 130~-718 228~-742 275,-742 382~-742 512~-628 512,-536 512~-489 469~-396 420,-339 393~-307 289~-195
3	602	379,-390 451~-371 527~-274 527,-201 527~-101 392~14 272,14 222~14 117~-4 67,-22 67,-120 117~-94 213~-69 261,-69 342~-69 429~-142 429,-211 429~-274 342~-349 268,-349 193,-349 193,-430 268,-430 336~-430 412~-490 412,-543 412~-599 341~-659 276,-659 232~-659 140~-640 89,-620 89,-711 148~-727 240~-742 276,-742 382~-742 510~-635 510,-547 510~-487 443~-407
4	602	359,-639 129,-254 359,-254	343,-729 457,-729 457,-254 554,-254 554,-174 457,-174 457,0 359,0 359,-174 50,-174 50,-267
5	602	101,-729 470,-729 470,-646 191,-646 191,-467 212~-475 254~-482 276,-482 389~-482 522~-348 522,-234 522~-119 383~14 262,14 204~14 108~-1 70,-17 70,-117 115~-93 206~-69 253,-69 334~-69 423~-155 423,-234 423~-312 332~-399 250,-399 210~-399 135~-381 101,-363
6	602	484,-713 484,-622 453~-640 384~-659 346,-659 252~-659 156~-518 156,-381 179~-430 262~-482 316,-482 421~-482 537~-353 537,-234 537~-116 418~14 310,14 183~14 65~-168 65,-364 65~-548 207~-742 342,-742 378~-742 450~-727	308,-405 245~-405 173~-314 173,-234 173~-154 245~-63 308,-63 374~-63 440~-149 440,-234 440~-319 374~-405
7	602	68,-729 527,-729 527,-687 266,0 163,0 417,-646 68,-646
8	602	301,-346 235~-346 163~-272 163,-205 163~-138 236~-63 301,-63 367~-63 439~-137 439,-205 439~-272 366~-346	215,-387 152~-403 81~-491 81,-553 81~-640 199~-742 301,-742 403~-742 521~-640 521,-553 521~-491 450~-403 387,-387 460~-371 538~-273 538,-196 538~-97 412~14 301,14 189~14 64~-97 64,-195 64~-273 142~-371	179,-544 179~-485 242~-424 301,-424 360~-424 423~-485 423,-544 423~-604 361~-666 301,-666 242~-666 179~-603
9	602	291,-323 354~-323 426~-414 426,-494 426~-574 354~-665 291,-665 226~-665 159~-579 159,-494 159~-409 225~-323	115,-15 115,-106 146~-88 215~-69 253,-69 347~-69 443~-210 443,-347 420~-298 337~-246 283,-246 178~-246 62~-376 62,-495 62~-613 181~-742 289,-742 416~-742 534~-560 534,-364 534~-180 392~14 257,14 221~14 149~-1
:	602	239,-519 362,-519 362,-371 239,-371	239,-149 362,-149 362,0 239,0
;	602	245,-148 368,-148 368,-47 272,140 197,140 245,-47	239,-519 362,-519 362,-371 239,-371
<	602	559,-469 144,-313 559,-158 559,-69 43,-273 43,-354 559,-558
=	602	43,-256 559,-256 559,-172 43,-172	43,-454 559,-454 559,-371 43,-371
>	602	43,-469 43,-558 559,-354 559,-273 43,-69 43,-158 458,-313
?	602	334,-196 241,-196 241,-271 241~-319 271~-386 312,-426 356,-469 386~-498 409~-541 409,-565 409~-608 345~-662 292,-662 254~-662 167~-628 119,-595 119,-687 165~-715 258~-742 309,-742 400~-742 508~-648 508,-570 508~-533 475~-469 429,-424 386,-382 353~-350 334~-309 334,-279 334,-256	238,-124 337,-124 337,0 238,0
@	602	507,-266 507~-329 444~-405 392,-405 340~-405 277~-329 277,-266 277~-203 340~-127 392,-127 444~-127 507~-203	575,-66 505,-66 505,-120 487~-89 423~-56 383,-56 304~-56 201~-174 201,-266 201~-358 304~-476 383,-476 422~-476 487~-442 505,-412 505,-443 505~-519 419~-612 348,-612 228~-612 86~-425 86,-265 86~-104 247~86 381,86 407~86 460~76 488,66 511,132 480~144 420~156 392,156 218~156 13~-72 13,-265 13~-456 197~-681 351,-681 453~-681 575~-551 575,-442
A	602	301,-642 197,-269 405,-269	241,-729 361,-729 584,0 482,0 428,-190 173,-190 120,0 18,0
B	602	180,-348 180,-81 297,-81 383~-81 456~-141 456,-210 456~-281 379~-348 297,-348	180,-648 180,-428 295,-428 366~-428 430~-483 430,-544 430~-599 367~-648 295,-648	81,-729 297,-729 409~-729 530~-632 530,-544 530~-477 466~-400 402,-390 474~-379 555~-278 555,-200 555~-101 425~0 297,0 81,0
C	602	524,-26 486~-6 407~14 363,14 223~14 68~-184 68,-364 68~-542 224~-742 363,-742 407~-742 486~-722 524,-702 524,-601 488~-631 405~-662 363,-662 267~-662 171~-514 171,-364 171~-214 267~-66 363,-66 406~-66 488~-97 524,-127
D	602	213,-81 337~-81 436~-204 436,-364 436~-525 338~-648 213,-648 166,-648 166,-81	215,-729 382~-729 540~-551 540,-364 540~-177 382~0 215,0 67,0 67,-729
E	602	96,-729 529,-729 529,-646 195,-646 195,-430 514,-430 514,-347 195,-347 195,-83 538,-83 538,0 96,0
F	602	114,-729 543,-729 543,-646 213,-646 213,-431 512,-431 512,-348 213,-348 213,0 114,0
G	602	539,-60 500~-23 400~14 343,14 204~14 50~-185 50,-364 50~-542 206~-742 345,-742 391~-742 475~-716 514,-690 514,-589 475~-626 392~-662 345,-662 249~-662 153~-513 153,-364 153~-212 246~-66 343,-66 375~-66 425~-81 445,-97 445,-293 339,-293 339,-374 539,-374
H	602	67,-729 166,-729 166,-430 436,-430 436,-729 535,-729 535,0 436,0 436,-347 166,-347 166,0 67,0
I	602	98,-729 503,-729 503,-646 350,-646 350,-83 503,-83 503,0 98,0 98,-83 251,-83 251,-646 98,-646
J	602	53,-30 53,-145 98~-105 192~-66 243,-66 313~-66 368~-139 368,-238 368,-646 182,-646 182,-729 467,-729 467,-238 467~-100 364~14 243,14 196~14 104~-7
K	602	67,-729 166,-729 166,-405 474,-729 590,-729 306,-431 598,0 479,0 241,-365 166,-285 166,0 67,0
L	602	105,-729 204,-729 204,-83 556,-83 556,0 105,0
M	602	42,-729 174,-729 300,-358 427,-729 559,-729 559,0 468,0 468,-644 338,-260 263,-260 133,-644 133,0 42,0
N	602	68,-729 193,-729 439,-129 439,-729 534,-729 534,0 409,0 163,-600 163,0 68,0
O	602	442,-364 442~-524 376~-662 301,-662 226~-662 160~-524 160,-364 160~-204 226~-66 301,-66 376~-66 442~-203	545,-364 545~-173 424~14 301,14 177~14 57~-172 57,-364 57~-555 178~-742 301,-742 424~-742 545~-555
P	602	195,-648 195,-374 309,-374 377~-374 454~-446 454,-511 454~-576 378~-648 309,-648	96,-729 309,-729 431~-729 557~-618 557,-511 557~-403 432~-293 309,-293 195,-293 195,0 96,0
Q	602	320,13 316~13 304~14 300,14 178~14 57~-173 57,-364 57~-555 178~-742 301,-742 424~-742 545~-555 545,-364 545~-220 478~-45 410,-10 508,83 434,132	442,-364 442~-524 376~-662 301,-662 226~-662 160~-524 160,-364 160~-204 226~-66 301,-66 376~-66 442~-203
R	602	371,-344 409~-334 463~-280 503,-199 602,0 496,0 409,-184 372~-263 312~-308 263,-308 169,-308 169,0 70,0 70,-729 273,-729 393~-729 521~-621 521,-518 521~-446 442~-354	169,-648 169,-389 277,-389 348~-389 417~-453 417,-518 417~-581 343~-648 273,-648
S	602	494,-704 494,-604 449~-633 359~-662 313,-662 243~-662 162~-597 162,-542 162~-494 215~-443 288,-426 340,-414 442~-390 536~-288 536,-199 536~-95 407~14 284,14 233~14 129~-8 77,-30 77,-135 133~-99 233~-66 284,-66 359~-66 442~-133 442,-193 442~-248 385~-305 314,-321 261,-333 160~-356 68~-449 68,-527 68~-625 199~-742 308,-742 350~-742 443~-723
T	602	23,-729 579,-729 579,-646 351,-646 351,0 252,0 252,-646 23,-646
U	602	72,-280 72,-729 171,-729 171,-235 171~-182 177~-136 184,-124 200~-95 259~-66 301,-66 343~-66 402~-95 418,-124 425~-136 431~-181 431,-234 431,-729 530,-729 530,-280 530~-168 502~-74 468,-43 436~-14 353~14 301,14 250~14 167~-14 134,-43 100~-73 72~-169
V	602	301,-83 472,-729 574,-729 361,0 241,0 28,-729 130,-729
W	602	0,-729 96,-729 166,-137 249,-529 352,-529 436,-136 506,-729 602,-729 493,0 400,0 301,-433 202,0 109,0
X	602	42,-729 148,-729 308,-454 471,-729 577,-729 359,-386 593,0 487,0 308,-314 115,0 9,0 253,-386
Y	602	18,-729 123,-729 301,-407 478,-729 584,-729 350,-327 350,0 251,0 251,-327
Z	602	87,-729 560,-729 560,-654 179,-83 571,-83 571,0 76,0 76,-75 447,-646 87,-646
[	602	226,-760 433,-760 433,-690 316,-690 316,62 433,62 433,132 226,132
\	602	143,-729 527,93 434,93 50,-729
]	602	376,-760 376,132 169,132 169,62 286,62 286,-690 169,-690 169,-760
^	602	344,-729 567,-457 480,-457 301,-650 122,-457 35,-457 258,-729
_	602	602,197 602,236 0,236 0,197
`	602	233,-800 370,-616 295,-616 136,-800
a	602	343,-275 313,-275 234~-275 155~-220 155,-165 155~-116 214~-61 267,-61 341~-61 426~-164 427,-255 427,-275	517,-312 517,0 427,0 427,-81 398~-32 311~14 248,14 165~14 65~-80 65,-159 65~-250 188~-345 306,-345 427,-345 427,-359 426~-425 361~-484 289,-484 243~-484 149~-458 105,-432 105,-522 155~-541 246~-560 289,-560 357~-560 453~-520 483,-480 501~-456 517~-384
b	602	448,-273 448~-377 382~-484 317,-484 251~-484 184~-377 184,-273 184~-169 251~-62 317,-62 382~-62 448~-168	184,-477 206~-517 281~-560 331,-560 430~-560 543~-408 543,-275 543~-140 429~14 330,14 281~14 207~-28 184,-69 184,0 94,0 94,-760 184,-760
c	602	518,-28 482~-7 405~14 365,14 238~14 95~-138 95,-273 95~-408 238~-560 365,-560 405~-560 480~-540 518,-518 518,-424 482~-456 411~-484 365,-484 281~-484 190~-375 190,-273 190~-172 281~-62 365,-62 412~-62 486~-91 518,-121
d	602	419,-477 419,-760 509,-760 509,0 419,0 419,-69 396~-28 322~14 273,14 174~14 60~-140 60,-275 60~-408 174~-560 273,-560 322~-560 397~-518	155,-273 155~-168 221~-62 286,-62 351~-62 419~-169 419,-273 419~-377 351~-484 286,-484 221~-484 155~-377
e	602	543,-296 543,-252 154,-252 154,-249 154~-160 247~-62 332,-62 375~-62 469~-89 522,-117 522,-28 471~-7 375~14 331,14 204~14 60~-139 60,-273 60~-404 201~-560 318,-560 422~-560 543~-418	453,-322 451~-401 380~-484 314,-484 249~-484 165~-398 157,-322
f	602	519,-760 519,-685 417,-685 369~-685 331~-646 331,-595 331,-547 519,-547 519,-477 331,-477 331,0 241,0 241,-477 95,-477 95,-547 241,-547 241,-585 241~-675 324~-760 411,-760
g	602	419,-278 419~-379 353~-484 290,-484 224~-484 155~-379 155,-278 155~-177 225~-71 291,-71 353~-71 419~-177	509,-35 509~88 393~215 280,215 243~215 162~201 121,188 121,99 169~122 247~143 280,143 353~143 419~64 419,-22 419,-26 419,-87 397~-41 323~4 270,4 174~4 60~-149 60,-278 60~-407 174~-560 270,-560 323~-560 396~-518 419,-474 419,-545 509,-545
h	602	513,-339 513,0 423,0 423,-339 423~-413 371~-482 316,-482 253~-482 185~-393 185,-309 185,0 95,0 95,-760 185,-760 185,-465 209~-512 291~-560 347,-560 431~-560 513~-450
i	602	125,-547 355,-547 355,-70 533,-70 533,0 87,0 87,-70 265,-70 265,-477 125,-477	265,-760 355,-760 355,-646 265,-646
j	602	293,10 293,-477 138,-477 138,-547 383,-547 383,10 383~105 295~208 215,208 91,208 91,132 205,132 249~132 293~71	293,-760 383,-760 383,-646 293,-646
k	602	115,-760 208,-760 208,-320 444,-547 553,-547 338,-341 587,0 477,0 275,-282 208,-219 208,0 115,0
l	602	312,-198 312~-138 356~-76 400,-76 505,-76 505,0 391,0 311~0 222~-104 222,-198 222,-695 78,-695 78,-765 312,-765
m	602	330,-491 347~-526 398~-560 434,-560 500~-560 554~-458 554,-317 554,0 472,0 472,-313 472~-429 446~-485 412,-485 373~-485 344~-425 344,-313 344,0 262,0 262,-313 262~-430 234~-485 198,-485 163~-485 135~-425 135,-313 135,0 53,0 53,-547 135,-547 135,-500 151~-529 199~-560 230,-560 267~-560 316~-526
n	602	513,-339 513,0 423,0 423,-339 423~-413 371~-482 316,-482 253~-482 185~-393 185,-309 185,0 95,0 95,-547 185,-547 185,-465 209~-512 291~-560 347,-560 431~-560 513~-450
o	602	301,-484 232~-484 162~-377 162,-273 162~-169 232~-62 301,-62 370~-62 440~-169 440,-273 440~-377 370~-484	301,-560 415~-560 535~-413 535,-273 535~-133 415~14 301,14 187~14 67~-133 67,-273 67~-413 187~-560
p	602	183,-69 183,208 93,208 93,-547 183,-547 183,-477 206~-518 280~-560 329,-560 428~-560 541~-407 541,-271 541~-138 428~14 329,14 279~14 205~-28	447,-273 447~-377 381~-484 316,-484 250~-484 183~-377 183,-273 183~-169 250~-62 316,-62 381~-62 447~-168
q	602	162,-271 162~-167 228~-60 293,-60 358~-60 425~-167 425,-271 425~-375 358~-482 293,-482 228~-482 162~-375	425,-68 403~-27 328~16 279,16 181~16 67~-136 67,-269 67~-405 180~-558 279,-558 328~-558 402~-516 425,-475 425,-545 515,-545 515,210 425,210
r	602	564,-434 535~-457 476~-477 440,-477 356~-477 267~-372 267,-272 267,0 177,0 177,-547 267,-547 267,-440 290~-498 383~-560 447,-560 480~-560 538~-543 564,-526
s	602	475,-528 475,-440 437~-462 358~-485 318,-485 257~-485 197~-445 197,-405 197~-368 242~-332 331,-315 367,-308 434~-295 503~-219 503,-158 503~-77 388~14 285,14 245~14 156~-3 104,-20 104,-113 154~-87 246~-61 287,-61 347~-61 412~-109 412,-153 412~-215 292,-239 289,-240 255,-247 177~-262 106~-334 106,-396 106~-475 212~-560 311,-560 355~-560 436~-544
t	602	300,-702 300,-547 504,-547 504,-477 300,-477 300,-180 300~-120 346~-72 403,-72 504,-72 504,0 394,0 293~0 210~-81 210,-180 210,-477 64,-477 64,-547 210,-547 210,-702
u	602	95,-207 95,-546 185,-546 185,-207 185~-133 237~-64 292,-64 355~-64 423~-153 423,-237 423,-546 513,-546 513,0 423,0 423,-82 399~-35 316~14 261,14 177~14 95~-96
v	602	49,-547 142,-547 301,-88 460,-547 553,-547 359,0 243,0
w	602	0,-547 89,-547 184,-105 262,-387 339,-387 418,-105 513,-547 602,-547 474,0 388,0 301,-300 214,0 128,0
x	602	546,-547 350,-285 565,0 461,0 301,-219 141,0 37,0 252,-285 56,-547 156,-547 301,-349 445,-547
y	602	419,-176 396~-119 362,-25 313~104 297,132 274~170 207~208 162,208 90,208 90,133 143,133 183~133 228~87 262,-9 51,-547 146,-547 308,-119 468,-547 563,-547
z	602	111,-548 508,-548 508,-466 194,-73 508,-73 508,0 99,0 99,-83 413,-476 111,-476
{	602	494,93 494,163 463,163 341~163 259~91 259,-17 259,-134 259~-208 207~-264 138,-264 108,-264 108,-334 138,-334 207~-334 259~-390 259,-463 259,-580 259~-688 341~-760 463,-760 494,-760 494,-690 460,-690 392~-690 350~-647 350,-578 350,-457 350~-380 306~-311 252,-299 306~-286 350~-216 350,-140 350,-19 350~51 392~93 460,93
|	602	343,-764 343,236 259,236 259,-764
}	602	108,93 141,93 210~93 252~50 252,-19 252,-140 252~-216 296~-286 350,-299 296~-311 252~-380 252,-457 252,-578 252~-647 210~-690 141,-690 108,-690 108,-760 138,-760 260~-760 342~-688 342,-580 342,-463 342~-390 394~-334 463,-334 494,-334 494,-264 463,-264 394~-264 342~-208 342,-134 342,-17 342~91 260~163 138,163 108,163
~	602	559,-381 559,-296 522~-267 453~-240 414,-240 370~-240 315,-265 304~-270 299,-272 261~-288 211~-300 186,-300 147~-300 79~-271 43,-240 43,-325 81~-354 152~-381 193,-381 219~-381 268~-370 304,-355 310~-353 320,-348 376~-321 422,-321 456~-321 523~-351
¡	602	252,-423 252,-547 351,-547 351,-423	252,182 252,-138 262,-312 341,-312 351,-138 351,182
¢	602	518,-526 518,-442 485~-461 422~-483 391,-485 391,-60 422~-62 486~-84 518,-104 518,-20 482~-5 419~12 391,13 391,153 341,153 341,13 231~2 104~-150 104,-273 104~-395 232~-550 341,-559 341,-699 391,-699 391,-559 419~-558 482~-541	341,-62 341,-484 276~-478 198~-363 198,-273 198~-183 276~-68
£	602	533,-714 533,-624 503~-646 441~-667 408,-667 343~-667 281~-580 281,-486 281,-380 462,-380 462,-310 281,-310 281,-83 543,-83 543,0 68,0 68,-83 183,-83 183,-310 86,-310 86,-380 183,-380 183,-496 183~-620 290~-742 399,-742 431~-742 498~-728
¤	602	424,-314 424~-358 363~-418 319,-418 275~-418 214~-358 214,-314 214~-269 275~-208 319,-208 363~-208 424~-270	412,-451 493,-532 537,-487 456,-406 471~-382 485~-336 485,-313 485~-289 470~-244 455,-222 537,-141 491,-95 410,-177 388~-162 343~-147 319,-147 295~-147 249~-161 225,-175 145,-95 100,-139 181,-220 166~-245 152~-291 152,-313 152~-337 167~-383 182,-405 100,-486 146,-532 227,-450 250~-465 294~-480 319,-480 341~-480 387~-466
¥	602	18,-729 123,-729 301,-407 478,-729 584,-729 423,-455 546,-455 546,-401 392,-401 350,-327 350,-310 546,-310 546,-256 350,-256 350,0 251,0 251,-256 56,-256 56,-310 251,-310 251,-327 207,-401 56,-401 56,-455 175,-455
¦	602	343,-699 343,-329 259,-329 259,-699	343,-199 343,171 259,171 259,-199
§	602	457,-714 457,-634 417~-653 347~-672 319,-672 271~-672 219~-633 219,-598 219~-554 319,-498 332~-491 339,-487 442~-429 506~-354 506,-304 506~-260 461~-192 416,-166 446~-141 474~-87 474,-56 474~13 375~95 290,95 254~95 179~81 136,67 136,-13 179~6 251~25 279,25 329~25 384~-16 384,-53 384~-103 276,-163 264,-170 160~-229 97~-303 97,-353 97~-397 143~-467 187,-491 158~-513 129~-567 129,-601 129~-665 227~-742 308,-742 343~-742 418~-728	237,-457 207~-435 177~-391 177,-368 177~-331 246~-265 366,-200 396~-222 426~-266 426,-289 426~-326 356~-393
¨	602	156,-758 255,-758 255,-659 156,-659	347,-758 446,-758 446,-659 347,-659
©	602	422,-523 422,-470 394~-484 339~-497 311,-497 254~-497 188~-424 188,-362 188~-297 256~-228 320,-228 347~-228 397~-240 422,-253 422,-202 396~-191 341~-180 311,-180 223~-180 122~-278 122,-362 122~-446 224~-545 311,-545 341~-545 396~-534	301,-613 249~-613 161~-577 124,-540 87~-503 50~-414 50,-362 50~-311 87~-222 124,-185 161~-148 250~-111 301,-111 353~-111 441~-148 478,-185 515~-222 552~-311 552,-362 552~-414 515~-503 478,-540 441~-577 353~-613	301,-663 363~-663 469~-619 513,-575 557~-531 602~-423 602,-362 602~-301 558~-194 513,-150 469~-105 362~-61 301,-61 240~-61 133~-105 89,-150 44~-194 0~-301 0,-362 0~-423 45~-531 89,-575 133~-619 239~-663
ª	602	334,-539 264~-539 203~-506 203,-468 203~-437 246~-399 281,-399 332~-399 396~-469 396,-525 396,-539	466,-569 466,-350 396,-350 396,-405 372~-373 308~-341 268,-341 205~-341 132~-407 132,-464 132~-527 223~-595 307,-595 396,-595 396,-597 396~-641 338~-686 281,-686 256~-686 195~-669 162,-653 162,-715 195~-729 261~-742 292,-742 382~-742 466~-658	143,-289 469,-289 469,-229 143,-229
«	602	287,-517 287,-424 140,-293 287,-162 287,-69 58,-273 58,-313	509,-517 509,-424 362,-293 509,-162 509,-69 280,-273 280,-313
¬	602	43,-421 559,-421 559,-181 477,-181 477,-337 43,-337
­	602	174,-314 428,-314 428,-234 174,-234
®	602	293,-537 365~-537 435~-489 435,-440 435~-405 392~-360 353,-353 362~-351 391~-318 409,-289 465,-198 395,-198 343,-283 319~-322 289~-343 267,-343 240,-343 240,-198 177,-198 177,-537	290,-496 240,-496 240,-383 290,-383 334~-383 370~-409 370,-440 370~-470 334~-496	301,-663 363~-663 469~-619 513,-575 557~-531 602~-423 602,-362 602~-301 558~-194 513,-150 469~-105 362~-61 301,-61 240~-61 133~-105 89,-150 44~-194 0~-301 0,-362 0~-423 45~-531 89,-575 133~-619 239~-663	301,-613 249~-613 161~-577 124,-540 87~-503 50~-414 50,-362 50~-311 87~-222 124,-185 161~-148 250~-111 301,-111 353~-111 441~-148 478,-185 515~-222 552~-311 552,-362 552~-414 515~-503 478,-540 441~-577 353~-613
¯	602	155,-745 447,-745 447,-673 155,-673
°	602	301,-742 333~-742 390~-718 411,-696 433~-674 456~-618 456,-586 456~-521 365~-432 300,-432 234~-432 146~-520 146,-586 146~-651 236~-742	301,-679 262~-679 208~-625 208,-586 208~-547 261~-494 300,-494 339~-494 394~-548 394,-586 394~-625 339~-679
±	602	43,-83 559,-83 559,0 43,0	342,-572 342,-411 559,-411 559,-328 342,-328 342,-166 260,-166 260,-328 43,-328 43,-411 260,-411 260,-572
²	602	236,-382 436,-382 436,-326 157,-326 157,-380 270,-490 319~-538 359~-597 359,-622 359~-652 310~-689 270,-689 246~-689 191~-671 160,-654 160,-715 192~-729 251~-742 280,-742 349~-742 433~-677 433,-625 433~-597 397~-539 339,-482
³	602	357,-547 403~-537 451~-484 451,-445 451~-384 358~-319 272,-319 244~-319 188~-329 159,-339 159,-398 193~-385 248~-372 270,-372 319~-372 377~-412 377,-445 377~-481 323~-518 270,-518 238,-518 238,-571 274,-571 319~-571 367~-602 367,-631 367~-658 320~-689 278,-689 256~-689 202~-677 173,-666 173,-725 207~-733 264~-742 288,-742 359~-742 441~-685 441,-636 441~-602 398~-556
´	602	369,-800 466,-800 307,-616 232,-616
µ	602	95,209 95,-547 185,-547 185,-207 185~-138 244~-64 298,-64 360~-64 423~-147 423,-228 423,-547 513,-547 513,-125 513~-96 529~-69 545,-69 549~-69 563~-74 577,-80 577,-8 559~3 525~14 509,14 479~14 442~-24 436,-63 414~-24 349~14 305,14 260~14 198~-23 177,-62 177,209
¶	602	284,-729 503,-729 503,96 434,96 434,-669 341,-669 341,96 272,96 272,-317 167~-325 52~-433 52,-523 52~-616 179~-729
·	602	239,-422 362,-422 362,-273 239,-273
¸	602	use part687 0,0
¹	602	177,-380 277,-380 277,-678 168,-658 168,-715 280,-734 347,-734 347,-380 447,-380 447,-326 177,-326
º	602	301,-685 251~-685 195~-609 195,-541 195~-473 251~-398 301,-398 350~-398 407~-475 407,-541 407~-609 351~-685	301,-742 384~-742 483~-633 483,-541 483~-450 384~-341 301,-341 218~-341 119~-450 119,-541 119~-633 218~-742	135,-289 465,-289 465,-229 135,-229
»	602	316,-517 545,-313 545,-273 316,-69 316,-162 463,-293 316,-424	94,-517 323,-313 323,-273 94,-69 94,-162 241,-293 94,-424
¼	602	use part1864 90,458	use ¹ -126,-76	use part3332 0,0
½	602	use ¹ -126,-76	use part3332 0,0	use ² 98,458
¾	602	use part1864 90,458	use ³ -111,-76	use part3332 0,0
¿	602	268,-351 361,-351 361,-276 361~-228 331~-161 290,-121 246,-78 216~-49 193~-6 193,18 193~62 257~115 310,115 348~115 435~82 483,48 483,140 437~168 344~195 293,195 202~195 94~102 94,23 94~-14 127~-78 173,-123 216,-165 249~-196 267~-237 267,-268 267~-269 267,-271 268~-282 268,-291	364,-423 265,-423 265,-547 364,-547
À	602	use A 0,0	use part3329 0,-182
Á	602	use A 0,0	use part3327 0,-182
Â	602	use A 0,0	use part3330 0,-182
Ã	602	use A 0,0	use part3328 0,-182
Ä	602	use A 0,0	use part3326 0,-182
Å	602	375,-794 375~-825 332~-868 301,-868 270~-868 227~-826 227,-794 227~-763 270~-720 301,-720 332~-720 375~-763	301,-640 197,-269 405,-269	227,-683 199~-699 167~-758 167,-794 167~-850 245~-928 301,-928 356~-928 435~-850 435,-794 435~-758 404~-701 375,-683 584,0 482,0 428,-190 173,-190 120,0 18,0
Æ	602	567,-729 567,-646 402,-646 402,-430 552,-430 552,-347 402,-347 402,-83 576,-83 576,0 311,0 311,-187 139,-187 90,0 0,0 200,-729	259,-646 160,-269 311,-269 311,-646
Ç	602	use part687 49,0	use C 0,0
È	602	use E 0,0	use part3329 9,-182
É	602	use E 0,0	use part3327 9,-182
Ê	602	use E 0,0	use part3330 9,-182
Ë	602	use E 0,0	use part3326 9,-182
Ì	602	use I 0,0	use part3329 0,-182
Í	602	use I 0,0	use part3327 0,-182
Î	602	use I 0,0	use part3330 0,-182
Ï	602	use I 0,0	use part3326 0,-182
Ð	602	213,-729 380~-729 538~-551 538,-364 538~-177 379~0 213,0 65,0 65,-346 4,-346 4,-419 65,-419 65,-729	213,-81 337~-81 436~-204 436,-364 436~-525 338~-648 213,-648 166,-648 166,-419 295,-419 295,-346 166,-346 166,-81
Ñ	602	use N 0,0	use part3328 0,-184
Ò	602	use O 0,0	use part3329 0,-182
Ó	602	use O 0,0	use part3327 0,-182
Ô	602	use O 0,0	use part3330 0,-182
Õ	602	use O 0,0	use part3328 0,-182
Ö	602	use O 0,0	use part3326 0,-182
×	602	73,-143 244,-313 73,-484 130,-541 301,-370 472,-541 529,-484 358,-313 528,-143 471,-85 301,-256 131,-85
Ø	602	181,-148 196~-110 260~-66 301,-66 376~-66 442~-203 442,-364 442~-417 437~-484 432,-506	165,-230 411,-581 399~-621 343~-662 301,-662 224~-662 160~-520 160,-335 160~-296 163~-247	504,-609 524~-569 545~-443 545,-364 545~-173 424~14 301,14 242~14 154~-25 124,-65 54,34 4,0 91,-123 75~-159 57~-287 57,-364 57~-555 178~-742 301,-742 357~-742 441~-702 469,-663 537,-761 586,-725
Ù	602	use U 0,0	use part3329 0,-182
Ú	602	use U 0,0	use part3327 0,-182
Û	602	use U 0,0	use part3330 0,-182
Ü	602	use U 0,0	use part3326 0,-182
Ý	602	use Y 0,0	use part3327 0,-182
Þ	602	197,-516 197,-260 311,-260 388~-260 465~-324 465,-388 465~-452 388~-516 311,-516	98,-729 197,-729 197,-597 321,-597 448~-597 569~-495 569,-388 569~-281 448~-179 321,-179 197,-179 197,0 98,0
ß	602	92,-555 92~-659 194~-760 300,-760 399~-760 502~-652 503,-546 427~-540 345~-479 345,-430 345~-406 372~-369 405,-348 433,-330 507~-285 561~-205 561,-148 561~-73 452~14 356,14 322~14 256~2 224,-10 224,-90 261~-75 326~-60 355,-60 408~-60 470~-107 470,-147 470~-182 438~-228 380,-264 347,-283 302~-311 258~-375 258,-414 258~-477 337~-560 413,-577 412~-629 353~-685 298,-685 239~-685 183~-621 183,-553 183,0 92,0
à	602	use a 0,0	use ` 0,0
á	602	use a 0,0	use ´ 0,0
â	602	use a 0,0	use part615 0,0
ã	602	use a 0,0	use part633 0,0
ä	602	use a 0,0	use ¨ 0,0
å	602	use a 0,0	use part631 0,0
æ	602	265,-216 265,-251 241,-251 159~-251 100~-207 100,-152 100~-108 144~-61 184,-61 229~-61 265~-126	506,-321 506,-346 506~-420 468~-485 426,-485 383~-485 346~-418 346,-342 346,-321	586,-251 346,-251 346~-244 345~-227 345,-210 345~-131 395~-61 449,-61 488~-61 551~-86 575,-111 575,-27 548~-7 484~14 449,14 396~14 323~-26 307,-64 288~-25 223~14 176,14 100~14 20~-70 20,-150 20~-233 118~-321 211,-321 268,-321 268,-364 268~-422 220~-485 174,-485 146~-485 82~-464 52,-445 52,-527 89~-544 154~-560 183,-560 228~-560 288~-529 306,-498 322~-528 387~-560 430,-560 515~-560 586~-444 586,-295
ç	602	use part687 51,0	use c 0,0
è	602	use e 0,0	use ` 7,0
é	602	use e 0,0	use ´ 7,0
ê	602	use e 0,0	use part615 7,0
ë	602	use e 0,0	use ¨ 7,0
ì	602	use ı 0,0	use ` 0,0
í	602	use ı 0,0	use ´ 0,0
î	602	use ı 0,0	use part615 0,0
ï	602	use ı 0,0	use ¨ 12,0
ð	602	350,-648 446~-544 535~-359 535,-261 535~-130 413~14 301,14 189~14 67~-130 67,-261 67~-391 189~-535 299,-535 315~-535 333~-534 340,-533 324~-555 289~-599 270,-620 134,-575 119,-623 235,-662 146,-760 253,-760 315,-689 456,-735 472,-687	387,-448 370~-455 330~-461 308,-461 237~-461 162~-358 162,-261 162~-166 234~-62 301,-62 368~-62 440~-166 440,-261 440~-315 412~-414
ñ	602	use n 0,0	use part633 0,0
ò	602	use o 0,0	use ` 0,0
ó	602	use o 0,0	use ´ 0,0
ô	602	use o 0,0	use part615 0,0
õ	602	use o 0,0	use part633 0,0
ö	602	use o 0,0	use ¨ 0,0
÷	602	241,-193 361,-193 361,-73 241,-73	241,-554 361,-554 361,-434 241,-434	43,-355 559,-355 559,-272 43,-272
ø	602	428,-381 202,-108 220~-85 269~-62 301,-62 370~-62 440~-169 440,-273 440~-298 434~-353	399,-438 382~-461 333~-484 301,-484 233~-484 160~-379 160,-281 160~-257 167~-201 174,-166	106,-88 87~-123 67~-218 67,-273 67~-413 187~-560 301,-560 350~-560 427~-533 456,-506 528,-592 573,-554 493,-459 514~-427 535~-333 535,-273 535~-133 415~14 301,14 250~14 174~-15 146,-44 68,47 23,10
ù	602	use u 0,0	use ` 0,0
ú	602	use u 0,0	use ´ 0,0
û	602	use u 0,0	use part615 0,0
ü	602	use u 0,0	use ¨ 0,0
ý	602	use y 0,0	use ´ 0,0
þ	602	183,-69 183,208 93,208 93,-765 183,-765 183,-477 206~-518 280~-560 329,-560 428~-560 541~-407 541,-271 541~-138 428~14 329,14 279~14 205~-28	447,-273 447~-377 381~-484 316,-484 250~-484 183~-377 183,-273 183~-169 250~-62 316,-62 381~-62 447~-168
ÿ	602	use y 0,0	use ¨ 0,0
Ā	602	use part3339 0,0	use A 0,0
ā	602	use part652 0,0	use a 0,0
Ă	602	use part3334 0,0	use A 0,0
ă	602	use part654 0,0	use a 0,0
Ą	602	use part632 222,0	use A 0,0
ą	602	use part632 168,0	use a 0,0
Ć	602	use C 0,0	use part3327 44,-182
ć	602	use c 0,0	use ´ 44,0
Ĉ	602	use part3330 62,-186	use C 0,0
ĉ	602	use part615 44,0	use c 0,0
Ċ	602	use part3335 37,0	use C 0,0
ċ	602	use part655 37,0	use c 0,0
Č	602	use C 0,0	use part3331 44,-182
č	602	use c 0,0	use part616 44,0
Ď	602	use D 0,0	use part3331 -38,-179
ď	602	use part3325 278,40	use d 0,0
Đ	602	use Ð 0,0
đ	602	419,-477 419,-628 270,-628 270,-687 419,-687 419,-760 509,-760 509,-687 602,-687 602,-628 509,-628 509,0 419,0 419,-69 396~-28 322~14 273,14 174~14 60~-140 60,-275 60~-408 174~-560 273,-560 322~-560 397~-518	155,-273 155~-168 221~-62 286,-62 351~-62 419~-169 419,-273 419~-377 351~-484 286,-484 221~-484 155~-377
Ē	602	use part3339 9,0	use E 0,0
ē	602	use part652 17,0	use e 0,0
Ĕ	602	use part3334 9,0	use E 0,0
ĕ	602	use part654 7,0	use e 0,0
Ė	602	use part3335 9,0	use E 0,0
ė	602	use part655 7,0	use e 0,0
Ę	602	use part632 149,0	use E 0,0
ę	602	use part632 120,0	use e 0,0
Ě	602	use E 0,0	use part3331 18,-179
ě	602	use e 0,0	use part616 17,2
Ĝ	602	use part3330 0,-182	use G 0,0
ĝ	602	use part615 0,0	use g 0,0
Ğ	602	use part3334 24,0	use G 0,0
ğ	602	use part654 0,0	use g 0,0
Ġ	602	use part3335 24,0	use G 0,0
ġ	602	use part655 0,0	use g 0,0
Ģ	602	use part686 62,15	use G 0,0
ģ	602	use part666 8,-147	use g 0,0
Ĥ	602	use part3330 0,-182	use H 0,0
ĥ	602	use part3330 0,-182	use h 0,0
Ħ	602	67,-729 166,-729 166,-620 436,-620 436,-729 535,-729 535,-620 601,-620 601,-540 535,-540 535,0 436,0 436,-347 166,-347 166,0 67,0 67,-540 1,-540 1,-620 67,-620	166,-540 166,-430 436,-430 436,-540
ħ	602	513,-339 513,0 423,0 423,-339 423~-413 371~-482 316,-482 253~-482 185~-393 185,-309 185,0 95,0 95,-620 34,-620 34,-700 95,-700 95,-760 185,-760 185,-700 357,-700 357,-620 185,-620 185,-465 209~-512 291~-560 347,-560 431~-560 513~-450
Ĩ	602	use part3328 0,-182	use I 0,0
ĩ	602	use part633 0,0	use ı 0,0
Ī	602	use part3339 0,0	use I 0,0
ī	602	use part652 0,0	use ı 0,0
Ĭ	602	use part3334 0,0	use I 0,0
ĭ	602	use part654 0,0	use ı 0,0
Į	602	use I 0,0	use part632 34,0
į	602	use i 0,0	use part632 39,0
İ	602	use part3335 0,0	use I 0,0
ı	602	125,-547 355,-547 355,-70 533,-70 533,0 87,0 87,-70 265,-70 265,-477 125,-477
Ĳ	602	318,-31 318,-146 348~-107 413~-67 447,-67 495~-67 514,-104 532~-140 532,-239 532,-647 406,-647 406,-730 600,-730 600,-239 600~-102 564,-44 529~13 447,13 416~13 384,2 353~-9	0,-729 295,-729 295,-646 184,-646 184,-83 295,-83 295,0 0,0 0,-83 111,-83 111,-646 0,-646
ĳ	602	478,15 478,-472 323,-472 323,-542 567,-542 567,15 567~110 480~213 399,213 275,213 275,137 390,137 434~137 478~76	478,-754 567,-754 567,-641 478,-641	29,-547 217,-547 217,-70 364,-70 364,0 -2,0 -2,-70 144,-70 144,-477 29,-477	144,-760 217,-760 217,-646 144,-646
Ĵ	602	use part3330 23,-182	use J 0,0
ĵ	602	use part615 0,0	use part486 0,0
Ķ	602	use part686 52,1	use K 0,0
ķ	602	use part686 70,1	use k 0,0
ĸ	602	115,-547 208,-547 208,-320 444,-547 553,-547 338,-341 587,0 477,0 275,-282 208,-219 208,0 115,0
Ĺ	602	use part3327 -134,-183	use L 0,0
ĺ	602	use part3327 -46,-183	use l 0,0
Ļ	602	use part686 50,1	use L 0,0
ļ	602	use part686 -2,1	use l 0,0
Ľ	602	use part3325 85,72	use L 0,0
ľ	602	use part3325 203,35	use l 0,0
Ŀ	602	use · 172,-65	use L 0,0
ŀ	602	use · 230,-70	use l 0,0
Ł	602	105,-729 204,-729 204,-428 358,-535 396,-481 204,-347 204,-83 556,-83 556,0 105,0 105,-279 34,-227 -5,-281 105,-358
ł	602	312,-198 312~-138 356~-76 400,-76 505,-76 505,0 391,0 311~0 222~-104 222,-198 222,-341 76,-239 37,-293 222,-422 222,-695 78,-695 78,-765 312,-765 312,-483 466,-590 505,-536 312,-402
Ń	602	use part3327 16,-182	use N 0,0
ń	602	use ´ 10,-3	use n 0,0
Ņ	602	use part686 21,1	use N 0,0
ņ	602	use part686 23,1	use n 0,0
Ň	602	use N 0,0	use part3331 21,-182
ň	602	use n 0,0	use part616 -6,0
ŉ	602	use n 60,0	use part609 -214,0
Ŋ	602	530,-488 530,10 530~105 486,156 442~208 362,208 262,208 262,132 343,132 387~132 409,102 431~71 431,0 431,-493 431~-581 374~-663 313,-663 245~-663 170~-557 170,-458 170,0 72,0 72,-729 170,-729 170,-632 197~-687 287~-743 348,-743 439~-743 530~-616
ŋ	602	513,-339 513,10 513~105 470,156 426~208 345,208 245,208 245,132 335,132 379~132 401,102 423~71 423,10 423,-339 423~-413 371~-482 316,-482 253~-482 219,-438 185~-393 185,-309 185,0 95,0 95,-547 185,-547 185,-465 209~-512 250,-536 291~-560 347,-560 431~-560 472,-505 513~-450
Ō	602	use part3339 0,0	use O 0,0
ō	602	use part652 0,0	use o 0,0
Ŏ	602	use part3334 0,0	use O 0,0
ŏ	602	use part654 0,0	use o 0,0
Ő	602	use part3336 0,0	use O 0,0
ő	602	use part659 0,0	use o 0,0
Œ	602	594,-83 594,0 299,0 155~0 35~-163 35,-364 35~-567 154~-729 299,-729 589,-729 589,-646 414,-646 414,-430 574,-430 574,-347 414,-347 414,-83	288,-646 202~-646 134~-534 134,-364 134~-195 202~-83 288,-83 318,-83 318,-646
œ	602	511,-321 511~-326 512~-345 512,-349 512~-420 473~-486 431,-486 389~-486 351~-419 351,-342 351,-321	182,-60 232~-60 272~-142 272,-259 272~-401 233~-486 182,-486 132~-486 93~-404 93,-273 93~-142 132~-60	591,-251 351,-251 351,-210 351~-130 399~-60 454,-60 493~-60 557~-86 580,-111 580,-27 551~-6 490~14 454,14 406~14 334~-19 311,-51 286~-18 223~14 182,14 90~14 7~-121 7,-273 7~-425 90~-560 182,-560 226~-560 288~-530 311,-498 329~-528 393~-560 435,-560 521~-560 591~-444 591,-295
Ŕ	602	use part3327 -37,-182	use R 0,0
ŕ	602	use ´ 101,-3	use r 0,0
Ŗ	602	use part686 56,1	use R 0,0
ŗ	602	use part686 -59,1	use r 0,0
Ř	602	use R 0,0	use part3331 -29,-179
ř	602	use r 0,0	use part616 44,0
Ś	602	use part3327 12,-182	use S 0,0
ś	602	use ´ 13,-3	use s 0,0
Ŝ	602	use part3330 0,-182	use S 0,0
ŝ	602	use part615 0,0	use s 0,0
Ş	602	use part687 0,0	use S 0,0
ş	602	use part687 0,0	use s 0,0
Š	602	use S 0,0	use part3331 0,-182
š	602	use s 0,0	use part616 0,0
Ţ	602	use part687 0,0	use T 0,0
ţ	602	use part687 59,0	use t 0,0
Ť	602	use T 0,0	use part3331 3,-182
ť	602	use t 0,0	use part3325 135,-12
Ŧ	602	23,-729 579,-729 579,-646 351,-646 351,-365 480,-365 480,-282 351,-282 351,0 252,0 252,-282 123,-282 123,-365 252,-365 252,-646 23,-646
ŧ	602	300,-702 300,-547 504,-547 504,-477 300,-477 300,-363 412,-363 412,-294 300,-294 300,-180 300~-120 346~-72 403,-72 504,-72 504,0 394,0 293~0 210~-81 210,-180 210,-294 98,-294 98,-363 210,-363 210,-477 64,-477 64,-547 210,-547 210,-702
Ũ	602	use part3328 0,-182	use U 0,0
ũ	602	use part633 0,0	use u 0,0
Ū	602	use part3339 0,0	use U 0,0
ū	602	use part652 0,0	use u 0,0
Ŭ	602	use part3334 0,0	use U 0,0
ŭ	602	use part654 0,0	use u 0,0
Ů	602	use U 0,0	use part631 5,-50
ů	602	use u 0,0	use part631 7,22
Ű	602	use part3336 0,0	use U 0,0
ű	602	use part659 0,0	use u 0,0
Ų	602	use U 0,0	use part632 14,8
ų	602	use u 0,0	use part632 199,0
Ŵ	602	use part3330 0,-186	use W 0,0
ŵ	602	use part615 0,-3	use w 0,0
Ŷ	602	use part3330 0,-186	use Y 0,0
ŷ	602	use part615 6,-3	use y 0,0
Ÿ	602	use Y 0,0	use part3326 0,-182
Ź	602	use part3327 13,-182	use Z 0,0
ź	602	use ´ 42,-3	use z 0,0
Ż	602	use part3335 24,0	use Z 0,0
ż	602	use part655 0,0	use z 0,0
Ž	602	use Z 0,0	use part3331 0,-182
ž	602	use z 0,0	use part616 0,0
ſ	602	331,-595 331,0 241,0 241,-477 95,-477 95,-547 241,-547 241,-585 241~-675 324~-760 411,-760 519,-760 519,-685 417,-685 369~-685 331~-646
Ș	602	use part686 0,0	use S 0,0
ș	602	use part686 0,0	use s 0,0
Ț	602	use part686 0,0	use T 0,0
ț	602	use part686 43,0	use t 0,0
΄	602	use ´ 0,0
΅	602	use ¨ 0,0	use ΄ 0,-181
Ά	602	use Α 0,0	use ΄ -220,0
·	602	use · 0,0
Έ	602	use Ε 0,0	use ΄ -342,0
Ή	602	use Η 0,0	use ΄ -366,0
Ί	602	use Ι 0,0	use ΄ -342,0
Ό	602	use Ο 0,0	use ΄ -269,0
Ύ	602	use Υ 0,0	use ΄ -427,0
Ώ	602	use Ω 0,0	use ΄ -256,0
ΐ	602	use ι 0,0	use ΅ 0,0
Α	602	use A 0,0
Β	602	use B 0,0
Γ	602	use Г 0,0
Δ	602	458,-83 301,-642 144,-83	584,0 18,0 241,-729 361,-729
Ε	602	use E 0,0
Ζ	602	use Z 0,0
Η	602	use H 0,0
Θ	602	398,-347 204,-347 204,-430 398,-430	442,-364 442~-524 376~-662 301,-662 226~-662 160~-524 160,-364 160~-204 226~-66 301,-66 376~-66 442~-203	545,-364 545~-173 424~14 301,14 177~14 57~-172 57,-364 57~-555 178~-742 301,-742 424~-742 545~-555
Ι	602	use I 0,0
Κ	602	use K 0,0
Λ	602	120,0 18,0 241,-729 361,-729 584,0 482,0 301,-642
Μ	602	use M 0,0
Ν	602	use N 0,0
Ξ	602	535,-729 535,-646 67,-646 67,-729	436,-347 166,-347 166,-430 436,-430	535,-83 535,0 67,0 67,-83
Ο	602	use O 0,0
Π	602	use П 0,0
Ρ	602	use P 0,0
Σ	602	384,-365 162,-83 553,-83 553,0 59,0 59,-83 280,-365 59,-646 59,-729 553,-729 553,-646 162,-646
Τ	602	use T 0,0
Υ	602	use Y 0,0
Φ	602	350,-646 350,-588 436~-579 483,-535 544~-479 544,-364 544~-249 484,-193 437~-149 350,-140 350,-83 422,-83 422,0 179,0 179,-83 251,-83 251,-140 165~-149 117,-193 57~-249 57,-364 57~-479 117,-535 165~-579 251,-588 251,-646 179,-646 179,-729 422,-729 422,-646	350,-226 387~-233 408,-254 441~-287 441,-364 441~-441 408,-474 387~-495 350,-502	251,-226 251,-502 214~-495 193,-474 160~-441 160,-364 160~-287 193,-254 214~-233
Χ	602	use X 0,0
Ψ	602	350,-729 350,-273 386~-290 408,-333 445~-403 445,-562 445,-729 544,-729 544,-562 544~-370 484,-277 436~-203 350,-188 350,-83 422,-83 422,0 179,0 179,-83 251,-83 251,-188 165~-203 117,-277 57~-370 57,-562 57,-729 156,-729 156,-562 156~-403 193,-333 215~-290 251,-273 251,-729
Ω	602	36,0 36,-84 156,-84 96~-149 42~-290 42,-382 42~-534 183~-713 300,-713 418~-713 559~-534 559,-382 559~-290 505~-149 445,-84 566,-84 566,0 340,0 340,-84 398~-121 464~-282 464,-390 464~-502 376~-632 301,-632 226~-632 138~-502 138,-390 138~-282 204~-121 262,-84 262,0
Ϊ	602	use part3326 0,-182	use Ι 0,0
Ϋ	602	use part3326 0,-182	use Υ 0,0
ά	602	use α 0,0	use ΄ 0,0
έ	602	use ε 0,0	use ΄ 0,0
ή	602	use η 0,0	use ΄ 0,0
ί	602	use ι 0,0	use ΄ 0,0
ΰ	602	use υ 0,0	use ΅ 0,0
α	602	374,-254 353,-367 331~-482 244,-483 196~-483 167,-429 129~-362 129,-273 129~-166 165,-114 203~-62 244,-62 309~-62 344,-166	424,-404 473,-547 553,-547 453,-250 472,-144 477~-120 494,-100 514~-76 529,-76 572,-76 572,0 519,0 473~0 432,-41 412~-62 403,-104 381~-51 336,-8 314~13 244,12 147~11 92,-62 34~-138 34,-273 34~-418 96,-484 166~-558 244,-559 396~-562
β	602	165,-34 165,208 74,208 74,-543 74~-781 299,-766 494~-753 494,-578 494~-443 410,-396 546~-369 547,-221 549~-1 312,10 248~13	165,-167 204~-98 315,-88 456~-76 456,-220 456~-357 229,-347 229,-430 406~-427 406,-575 406~-667 292,-674 165~-681 165,-541
γ	602	107,-408 85~-470 40,-470 16,-470 16,-547 50,-547 145~-547 176,-461 301,-126 460,-547 553,-547 348,0 348,208 255,208 255,0
δ	602	301,-484 232~-484 162~-377 162,-273 162~-169 232~-62 301,-62 370~-62 440~-169 440,-273 440~-377 370~-484	163,-521 154~-525 134,-545 104~-575 104,-620 104~-686 220~-766 316,-766 366~-766 390,-760 464,-743 464,-658 432~-670 397,-677 356~-686 316,-685 300,-684 265~-683 235,-662 216,-648 203~-637 203,-614 203~-598 209,-589 218~-577 238,-567 250~-561 301,-560 416~-559 475,-486 535~-413 535,-273 535~-133 415~14 301,14 187~14 67~-133 67,-273 67~-413 127,-486 142~-505
ε	602	use part513 0,0
ζ	602	371,-62 436~-62 474,-25 515~14 515,72 515~128 479,167 440~210 360,210 360~173 360,136 394~139 415,117 430~100 430,82 430~56 415,35 399~14 371,14 84~14 75,-261 66~-495 354,-669 94,-669 94,-760 519,-760 519,-669 143~-467 165,-261 187~-62
η	602	513,-339 513,208 423,208 423,-339 423~-413 371~-482 316,-482 253~-482 185~-393 185,-309 185,0 95,0 95,-547 185,-547 185,-465 209~-512 291~-560 347,-560 431~-560 513~-450
θ	602	439,-404 436~-515 405,-581 370~-655 301,-655 232~-655 197,-581 167~-515 163,-404	439,-314 163,-314 166~-205 197,-138 232~-63 301,-63 370~-63 405,-138 436~-205	301,-732 415~-732 535~-541 535,-359 535~-177 415~14 301,14 187~14 67~-177 67,-359 67~-541 187~-732
ι	602	346,-547 346,-193 346~-122 362,-100 380~-76 433,-76 476,-76 476,0 422,0 334~0 294,-47 254~-95 254,-198 254,-477 151,-477 151,-547
κ	602	use ĸ 0,0
λ	602	313,-674 565,0 470,0 317,-404 128,0 33,0 273,-524 237,-621 214~-683 139,-683 115,-683 115,-760 149,-759 283~-755
μ	602	use µ 0,0
ν	602	224,0 57,-547 153,-547 294,-88 353~-148 402,-232 439~-295 441,-350 442~-376 430,-425 417~-483 365,-547 456,-547 489~-503 512,-443 532~-387 532,-349 532~-253 466,-168 379~-57 319,0
ξ	602	383,-62 448~-62 486,-25 527~14 527,72 527~128 491,167 452~210 373,210 373~173 373,136 406~139 427,117 442~100 442,82 442~56 427,35 411~14 383,14 80~14 79,-221 79~-334 242,-389 105~-406 105,-533 105~-629 212,-669 111,-669 111,-760 496,-760 496,-669 189~-669 189,-527 189~-434 447,-430 447,-347 169~-328 169,-221 170~-64
ο	602	use o 0,0
π	602	39,-547 563,-547 563,-457 494,-457 494,-121 494~-86 518~-55 545,-55 552~-55 574~-58 577,-58 577,7 560~13 524~19 506,19 451~19 406~-45 406,-131 406,-457 197,-457 197,0 109,0 109,-457 39,-457
ρ	602	314,-560 428~-561 484,-483 541~-407 541,-271 541~-138 428~14 329,14 279~14 205~-28 183,-69 183,208 93,208 93,-264 93~-418 146,-483 210~-560	447,-273 447~-377 381~-484 316,-484 250~-484 183~-377 183,-273 183~-169 250~-62 316,-62 381~-62 447~-168
ς	602	365,-62 430~-62 468,-25 509~14 509,72 509~128 473,167 434~210 354,210 354~173 354,136 388~139 409,117 424~100 424,82 424~56 409,35 394~14 365,14 238~14 95~-138 95~-408 238~-560 365,-560 405~-560 480~-540 518,-518 518,-424 482~-456 411~-484 365,-484 281~-484 190~-375 190,-273 190~-171 235,-117 281~-63
σ	602	297,-457 231~-457 197,-417 162~-377 162,-273 162~-169 232~-62 301,-62 370~-62 440~-169 440,-240 440~-362 356,-425 327~-447	435,-457 535~-378 535,-240 535~-129 461,-47 406~15 301,14 187~14 67~-133 67,-273 67~-402 127,-477 183~-547 301,-547 552,-547 552,-457
τ	602	362,-100 380~-76 433,-76 476,-76 476,0 422,0 334~0 294,-47 254~-95 254,-198 254,-457 78,-457 78,-546 524,-546 524,-457 346,-457 346,-193 346~-122
υ	602	307,-76 380~-76 424,-164 453~-221 460,-312 464~-362 449,-425 436~-483 384,-547 475,-547 509~-503 531,-443 551~-387 551,-312 551~-202 489,-103 424~0 296,0 208~0 168,-47 128~-95 128,-198 127,-477 25,-477 25,-547 220,-547 220,-193 220~-122 236,-100 254~-76
φ	602	377,-474 346~-474 346,-403 346,-68 391~-68 433,-119 470~-165 470,-273 470~-381 433,-430 398~-474	377,-551 445~-551 503,-486 565~-417 565,-273 565~-136 503,-62 440~12 346,12 346,208 256,208 256,12 159~12 99,-62 37~-138 37,-273 37~-419 99,-484 149~-537 225,-551 225,-471 193~-458 169,-422 132~-366 132,-273 132~-167 169,-118 207~-68 256,-68 256,-403 256~-551
χ	602	366,122 297,-62 167,208 74,208 256,-171 167,-408 144~-470 67,-470 43,-470 43,-547 78,-547 203~-547 235,-461 305,-275 435,-547 528,-547 346,-166 435,69 458~131 535,131 559,131 559,208 524,208 399~208
ψ	602	346,-68 376~-79 407,-110 448~-153 448,-234 448~-234 448,-547 538,-547 538,-230 538~-125 475,-54 416~12 346,12 346~12 346,208 256,208 256,12 187~12 127,-54 64~-125 64,-230 64,-547 154,-547 154,-234 154~-153 195,-110 226~-79 256,-68 256,-547 346,-547
ω	602	504,-547 568~-418 568~-136 544,-76 507~14 417,14 375~14 312~-36 301,-73 292~-38 229~14 186,14 95~14 59,-76 34~-136 34~-418 98,-547 191,-547 129~-413 129,-272 129~-162 138,-132 158~-61 189,-62 231~-63 248,-117 260~-157 260,-341 343,-341 343~-157 355,-117 372~-63 414,-62 445~-61 465,-132 474~-162 473,-272 473~-413 412,-547
ϊ	602	use ι 0,0	use ¨ 0,0
ϋ	602	use υ 0,0	use ¨ 0,0
ό	602	use ο 0,0	use ΄ 0,0
ύ	602	use υ 0,0	use ΄ 0,0
ώ	602	use ω 0,0	use ΄ 0,0
Ѐ	602	use part3329 0,-182	use Е 0,0
Ё	602	use part3326 27,-182	use Е 0,0
Ђ	602	280,140 318,148 324~149 330,149 400~149 455~77 455,-22 455,-226 455~-299 403~-369 348,-369 296~-369 254,-348 231~-338 221,-324 187~-279 187,-196 187,0 88,0 88,-647 -32,-647 -32,-730 404,-730 404,-647 187,-647 187,-391 205~-411 229,-423 245~-431 252,-436 283~-454 356,-458 369~-459 379,-459 458~-459 500,-418 507~-412 513,-404 554~-350 554,-238 554,-22 554~114 502,172 451~229 330,229 290~229 281,229 281~228
Ѓ	602	use part3327 35,-182	use Г 0,0
Є	602	171,-323 173~-211 267~-66 359,-66 451~-66 524,-127 524,-26 449~14 363,14 223~14 68~-184 68,-363 68~-542 224~-742 363,-742 449~-742 524,-702 524,-601 450~-662 357,-662 264~-662 185~-531 173,-406 479,-406 479,-323
Ѕ	602	use S 0,0
І	602	use I 0,0
Ї	602	use І 0,0	use part3326 0,-182
Ј	602	use J 0,0
Љ	602	391,-81 401,-81 445~-81 506~-150 506~-282 447~-355 401,-355 391,-355	391,-729 391,-436 401,-436 472~-436 597~-326 597~-111 471~0 401,0 300,0 300,-646 216,-646 216,-524 216~-371 205~-116 106~0 -9,0 -9,-80 58~-80 116~-150 125~-354 125,-521 125,-729
Њ	602	391,-81 401,-81 445~-81 506~-150 506,-214 506~-282 448~-355 401,-355 391,-355	300,0 300,-347 107,-347 107,0 17,0 17,-729 107,-729 107,-430 300,-430 300,-729 391,-729 391,-436 401,-436 489~-436 547,-381 597~-333 597,-218 597~-111 471~0 401,0
Ћ	602	187,-647 187,-391 205~-411 229,-423 245~-431 252,-436 283~-454 356,-458 369~-459 379,-459 458~-459 500,-418 507~-412 513,-404 554~-350 554,-238 554,0 455,0 455,-226 455~-299 403~-369 348,-369 296~-369 254,-348 231~-338 221,-324 187~-279 187,-196 187,0 88,0 88,-647 -32,-647 -32,-730 404,-730 404,-647
Ќ	602	use part3327 13,-182	use К 0,0
Ѝ	602	use part3329 0,-182	use И 0,0
Ў	602	use part3334 0,0	use У 0,0
Џ	602	67,0 67,-729 166,-729 166,-83 436,-83 436,-729 535,-729 535,0 343,0 343,157 259,157 259,0
А	602	use A 0,0
Б	602	180,-348 180,-81 297,-81 383~-81 456~-141 456,-210 456~-281 379~-348 297,-348	521,-648 180,-648 180,-428 295,-428 480~-421 529,-328 555~-279 555,-200 555~-101 490,-51 425~0 297,0 81,0 81,-729 521,-729
В	602	use B 0,0
Г	602	105,0 105,-729 556,-729 556,-646 204,-646 204,0
Д	602	527,-83 586,-83 586,157 503,157 503,0 99,0 99,157 16,157 16,-83 54,-83 77~-83 96,-245 111~-370 111,-501 111,-729 527,-729	428,-646 210,-646 210,-501 210~-392 196,-251 183~-111 178~-98 178,-94 178~-83 201,-83 428,-83
Е	602	use E 0,0
Ж	602	255,-729 347,-729 347,-438 485,-729 586,-729 446,-435 595,0 499,0 390,-317 347,-227 347,0 255,0 255,-227 212,-317 104,0 7,0 156,-435 16,-729 117,-729 255,-438
З	602	use 3 0,0
И	602	68,0 68,-729 163,-729 163,-129 409,-729 534,-729 534,0 439,0 439,-600 193,0
Й	602	use part3334 0,0	use И 0,0
К	602	use K 0,0
Л	602	236,-646 236,-524 236~-365 225~-116 125~0 2,0 2,-80 69~-80 127~-150 137~-354 137,-521 137,-729 534,-729 534,0 435,0 435,-646
М	602	use M 0,0
Н	602	use H 0,0
О	602	use O 0,0
П	602	67,-729 535,-729 535,0 436,0 436,-646 166,-646 166,0 67,0
Р	602	use P 0,0
С	602	use C 0,0
Т	602	use T 0,0
У	602	362,-208 333~-130 299,-76 278~-40 241,-19 207~0 162,0 90,0 90,-84 143,-84 183~-84 205,-107 227~-129 244,-167 250~-183 258,-203 51,-729 157,-729 309,-324 459,-729 563,-729
Ф	602	251,-154 251,-589 171~-577 135~-469 135,-372 135~-274 171~-167	251,-729 351,-729 351,-669 481~-665 570~-498 570,-372 570~-245 481~-79 351,-74 351,0 251,0 251,-74 129~-79 32~-247 32,-372 32~-499 122~-665 251,-669	351,-154 431~-167 467~-274 467,-372 467~-469 431~-577 351,-589
Х	602	use X 0,0
Ц	602	39,0 39,-729 138,-729 138,-83 408,-83 408,-729 507,-729 507,-83 573,-83 573,157 490,157 490,0
Ч	602	67,-479 67,-729 166,-729 166,-491 166~-412 220~-373 273,-373 330~-373 390~-387 434,-420 434,-729 533,-729 533,0 434,0 434,-321 376~-293 303~-282 242,-282 152~-282 67~-377
Ш	602	547,0 56,0 56,-729 146,-729 146,-83 256,-83 256,-729 347,-729 347,-83 456,-83 456,-729 547,-729
Щ	602	29,0 29,-729 120,-729 120,-83 229,-83 229,-729 320,-729 320,-83 430,-83 430,-729 521,-729 521,-83 586,-83 586,157 503,157 503,0
Ъ	602	242,-81 309,-81 378~-81 454~-153 454,-218 454~-283 377~-355 309,-355 242,-355	143,0 143,-646 16,-646 16,-729 242,-729 242,-436 309,-436 432~-436 557~-326 557,-218 557~-111 431~0 309,0
Ы	602	455,0 455,-729 554,-729 554,0	130,-81 175,-81 225~-81 263,-117 292~-145 292,-218 292~-283 233~-355 175,-355 130,-355	32,0 32,-729 130,-729 130,-436 175,-436 270~-436 395~-326 395,-218 395~-111 269~0 175,0
Ь	602	195,-81 309,-81 378~-81 454~-153 454,-218 454~-283 377~-355 309,-355 195,-355	96,0 96,-729 195,-729 195,-436 309,-436 432~-436 494,-381 557~-326 557,-218 557~-111 494,-56 431~0 309,0
Э	602	229,14 143~14 68,-26 68,-127 141~-66 233,-66 325~-66 372,-138 418~-210 421,-323 112,-323 112,-406 418,-406 404~-541 373,-588 325~-662 233,-662 142~-662 68,-601 68,-702 143~-742 229,-742 368~-742 446,-643 524~-542 524~-184 446,-85 369~14
Ю	602	476,-364 476~-524 430~-662 377,-662 325~-662 279~-524 279,-364 279~-204 325~-66 377,-66 430~-66 476~-203	128,-408 183,-408 188~-566 279~-742 377,-742 476~-742 573~-555 573,-364 573~-173 476~14 377,14 278~14 188~-163 183,-325 128,-325 128,0 29,0 29,-729 128,-729
Я	602	182,-518 182~-453 251~-389 322,-389 454,-389 454,-648 326,-648 255~-648 182~-581	37,0 217,-325 165~-344 78~-431 78,-518 78~-621 206~-729 326,-729 553,-729 553,0 454,0 454,-308 312,-308 142,0
а	602	use a 0,0
б	602	440,-273 440~-484 301,-484 162~-484 162,-273 162~-169 232~-62 301,-62 440~-62	139,-500 198~-560 306,-560 415~-560 535~-413 535,-272 535~-133 415~14 301,14 187~14 64~-136 67,-273 67~-295 67,-303 63,-385 61~-443 61~-483 62,-490 72~-563 89,-599 134~-689 215,-730 278~-762 417,-768 441~-769 458,-777 493,-708 476~-701 451,-699 333,-687 286~-682 250,-661 153~-604 143,-529
в	602	192,-251 192,-73 309,-73 355~-73 404~-128 404,-167 404~-206 363~-251 311,-251	192,-474 192,-325 303,-325 345~-325 386~-366 386,-399 386~-432 345~-474 303,-474	102,-547 296,-547 379~-547 477~-472 477,-417 477~-363 430~-300 382,-293 447~-281 500~-214 500,-157 500~-82 398~0 304,0 102,0
г	602	215,-474 215,0 125,0 125,-547 493,-547 493,-474
д	602	492,-73 551,-73 551,140 478,140 478,0 125,0 125,140 51,140 51,-73 84,-73 111~-73 126~-295 126,-344 126,-547 492,-547	401,-73 401,-474 216,-474 216,-342 216~-293 206,-172 202~-102 195~-86 195~-73 212,-73
е	602	use e 0,0
ж	602	260,-547 342,-547 342,-336 467,-547 564,-547 447,-350 574,0 486,0 393,-258 342,-171 342,0 260,0 260,-171 209,-258 116,0 29,0 155,-350 39,-547 136,-547 260,-336
з	602	use part514 0,0
и	602	423,-395 185,0 95,0 95,-547 185,-547 185,-152 423,-547 513,-547 513,0 423,0
й	602	use part654 0,0	use и 0,0
к	602	use ĸ 0,0
л	602	129,-547 513,-547 513,0 423,0 423,-474 219,-474 219,-354 219~-262 206~-114 132~0 42,0 15,0 15,-73 32,-73 73~-73 119~-131 129~-268 129,-353
м	602	30,-547 120,-547 303,-209 486,-547 576,-547 576,0 486,0 486,-362 348,-127 258,-127 120,-362 120,0 30,0
н	602	423,-251 185,-251 185,0 95,0 95,-547 185,-547 185,-325 423,-325 423,-547 513,-547 513,0 423,0
о	602	use o 0,0
п	602	423,-474 185,-474 185,0 95,0 95,-547 513,-547 513,0 423,0
р	602	use p 0,0
с	602	use c 0,0
т	602	352,-474 352,0 262,0 262,-474 110,-474 110,-547 503,-547 503,-474
у	602	use y 0,0
ф	602	254,-479 195~-467 144~-393 144,-273 144~-153 195~-74 254,-62	254,14 146~3 48~-127 48,-273 48~-419 146~-549 254,-560 254,-760 344,-760 344,-560 452~-549 549~-419 549,-273 549~-127 451~3 344,14 344,208 254,208	344,-479 344,-62 402~-74 454~-153 454,-273 454~-393 402~-467
х	602	use x 0,0
ц	602	546,-73 546,140 473,140 473,0 61,0 61,-547 150,-547 150,-73 388,-73 388,-547 478,-547 478,-73
ч	602	95,-369 95,-548 185,-548 185,-369 185~-320 237~-274 291,-274 334~-274 390~-284 423,-303 423,-548 513,-548 513,0 423,0 423,-228 397~-217 329~-196 261,-196 193~-196 95~-276
ш	602	542,0 61,0 61,-547 143,-547 143,-73 260,-73 260,-547 342,-547 342,-73 459,-73 459,-547 542,-547
щ	602	517,0 39,0 39,-547 121,-547 121,-73 238,-73 238,-547 320,-547 320,-73 438,-73 438,-547 520,-547 520,-73 590,-73 590,140 517,140
ъ	602	226,-76 347,-76 407~-76 473~-119 473,-163 473~-207 406~-251 347,-251 226,-251	136,0 136,-474 15,-474 15,-547 226,-547 226,-326 351,-326 453~-326 568~-244 568,-162 568~-80 455~0 351,0
ы	602	461,0 461,-547 551,-547 551,0	140,-75 180,-75 241~-75 306~-119 306,-163 306~-208 239~-252 180,-252 140,-252	51,0 51,-547 140,-547 140,-326 184,-326 286~-326 402~-244 402,-162 402~-80 289~0 184,0
ь	602	185,-75 306,-75 369~-75 432~-118 432,-162 432~-208 369~-251 306,-251 185,-251	95,0 95,-547 185,-547 185,-326 310,-326 412~-326 527~-244 527,-162 527~-80 415~0 310,0
э	602	95,-28 95,-121 127~-91 201~-62 248,-62 332~-62 378,-117 418~-166 423,-252 158,-252 158,-322 420,-322 412~-389 378,-429 332~-484 248,-484 203~-484 131~-456 95,-424 95,-518 133~-540 208~-560 248,-560 375~-560 518~-408 518,-273 518~-138 446,-62 375~14 248,14 208~14 131~-7
ю	602	475,-281 475~-377 420~-483 383,-483 346~-483 291~-364 291,-270 291~-176 343~-62 384,-62 426~-62 475~-184	128,-310 197,-310 206~-435 308~-560 385,-560 461~-560 570~-417 570,-271 570~-123 458~14 383,14 308~14 205~-121 197,-236 128,-236 128,0 38,0 38,-547 128,-547
я	602	197,-384 197~-337 252~-295 279,-295 391,-295 391,-474 280,-474 252~-474 197~-432	82,0 215,-234 189~-245 106~-308 106,-390 106~-472 213~-547 287,-547 480,-547 480,0 391,0 391,-222 296,-222 170,0
ѐ	602	use е 0,0	use ` -15,-3
ё	602	use е 0,0	use ¨ 17,40
ђ	602	17,-477 17,-547 110,-547 110,-760 200,-760 200,-547 418,-547 418,-477 200,-477 200,-283 224~-330 306~-378 366,-378 452~-378 541~-266 541,-157 541~5 419~186 303,208 303,127 362~115 447~-21 447,-157 447~-231 395~-300 335,-300 268~-300 200~-211 200,-127 200,0 110,0 110,-477
ѓ	602	use г 0,0	use ´ 40,-3
є	602	518,-28 482~-7 405~14 365,14 238~14 167,-62 95~-138 95,-273 95~-408 238~-560 365,-560 405~-560 480~-540 518,-518 518,-424 482~-456 411~-484 365,-484 281~-484 235,-429 202~-389 193,-322 455,-322 455,-252 190,-252 195~-166 235,-117 281~-62 365,-62 412~-62 486~-91 518,-121
ѕ	602	use s 0,0
і	602	use i 0,0
ї	602	use ı 0,0	use ¨ 12,0
ј	602	use j 0,0
љ	602	402,-75 503~-75 503~-251 402,-251 396,-251 396,-75	406,0 406~0 313,0 313,-474 202,-474 202,-354 202~-262 188~-114 148,-51 116~0 24,0 24~0 5,0 5,-73 22,-73 63~-73 109~-131 120~-268 120,-353 120~-353 120,-547 396,-547 396,-326 406,-326 483~-326 599~-244 599~-80 486~0
њ	602	380,-75 481~-75 481,-163 481~-251 380,-251 374,-251 374,-75	374,-326 384,-326 461~-326 577~-244 577~-80 464~0 384,0 384~0 292,0 292,-251 114,-251 114,0 32,0 32,-547 114,-547 114,-325 292,-325 292,-547 374,-547
ћ	602	17,-477 17,-547 110,-547 110,-760 200,-760 200,-547 418,-547 418,-477 200,-477 200,-283 224~-330 306~-378 362,-378 445~-378 528~-269 528,-157 528,0 438,0 438,-157 438~-231 386~-300 331,-300 268~-300 200~-211 200,-127 200,0 110,0 110,-477
ќ	602	use к 0,0	use ´ 23,-3
ѝ	602	use и 0,0	use ` 31,-3
ў	602	use part654 0,0	use у 0,0
џ	602	95,0 95,-547 185,-547 185,-73 423,-73 423,-547 513,-547 513,0 341,0 341,140 267,140 267,0
Ґ	602	105,0 105,-729 473,-729 475,-878 556,-878 556,-646 204,-646 204,0
ґ	602	215,-457 215,0 125,0 125,-547 403,-547 403,-700 493,-700 493,-457
–	602	0,-309 602,-309 602,-240 0,-240
—	602	0,-309 602,-309 602,-240 0,-240
‘	602	349,-472 226,-472 226,-573 322,-760 397,-760 349,-573
’	602	274,-760 397,-760 397,-659 301,-472 226,-472 274,-659
‚	602	245,-148 368,-148 368,-47 272,140 197,140 245,-47
“	602	451,-472 328,-472 328,-573 424,-760 499,-760 451,-573	227,-472 103,-472 103,-573 200,-760 275,-760 227,-573
”	602	375,-760 498,-760 498,-659 402,-472 327,-472 375,-659	151,-760 274,-760 274,-659 178,-472 103,-472 151,-659
„	602	375,-148 498,-148 498,-47 402,140 327,140 375,-47	151,-148 274,-148 274,-47 178,140 103,140 151,-47
•	602	156,-372 156~-433 240~-516 301,-516 361~-516 446~-432 446,-372 446~-312 361~-227 300,-227 239~-227 156~-311
…	602	39,-149 162,-149 162,0 39,0	439,-149 562,-149 562,0 439,0	239,-149 362,-149 362,0 239,0
€	602	103,-463 126~-601 260~-742 369,-742 410~-742 482~-723 518,-702 518,-601 486~-631 408~-664 370,-664 299~-664 214~-562 202,-463 437,-463 413,-410 197,-410 196~-400 196~-378 196,-356 196~-349 196~-330 197,-319 373,-319 349,-265 202,-265 213~-166 298~-64 370,-64 409~-64 485~-97 518,-127 518,-26 483~-5 411~14 369,14 259~14 125~-126 103,-265 18,-265 42,-319 99,-319 99~-325 98,-334 97~-356 97,-364 97~-373 98,-396 99~-405 99,-410 18,-410 42,-463
™	602	214,-729 214,-683 135,-683 135,-447 79,-447 79,-683 0,-683 0,-729	338,-729 405,-604 466,-729 550,-729 550,-447 494,-447 494,-682 418,-535 391,-535 310,-682 310,-447 255,-447 255,-729
←	602	32,-254 32,-294 174,-436 218,-392 140,-314 570,-314 570,-234 140,-234 218,-156 174,-112
↑	602	321,-538 463,-396 419,-352 341,-430 341,0 261,0 261,-430 183,-352 139,-396 281,-538
→	602	570,-254 428,-112 384,-156 462,-234 32,-234 32,-314 462,-314 384,-392 428,-436 570,-294
↓	602	281,0 139,-142 183,-186 261,-108 261,-538 341,-538 341,-108 419,-186 463,-142 321,0
−	602	43,-355 559,-355 559,-272 43,-272
≈	602	559,-470 559,-385 522~-356 453~-329 414,-329 370~-329 315,-354 304~-359 299,-361 261~-377 211~-389 186,-389 147~-389 79~-360 43,-329 43,-414 81~-443 152~-470 193,-470 219~-470 268~-459 304,-444 309~-442 320,-437 376~-410 422,-410 456~-410 523~-439	559,-291 559,-205 522~-176 453~-149 414,-149 370~-149 315,-174 304~-179 299,-181 258~-199 210~-210 186,-210 148~-210 79~-181 43,-149 43,-234 82~-264 153~-291 193,-291 240~-291 303,-264 304,-264 309~-262 320,-257 376~-230 422,-230 455~-230 522~-260
≤	602	559,-214 559,-125 43,-287 43,-369 559,-531 559,-441 168,-328	559,-83 559,0 43,0 43,-83
≥	602	43,-214 435,-328 43,-441 43,-531 559,-369 559,-287 43,-125	43,-83 559,-83 559,0 43,0
★	602	28,-327 236,-327 301,-525 366,-327 574,-327 405,-205 470,-7 301,-129 132,-7 197,-205
♥	602	154,-664 235~-664 282,-569 299~-532 300,-512 301,-512 315~-577 352,-620 395~-664 449,-664 533~-664 584,-574 597~-541 597,-511 597~-411 513,-320 301,-65 298,-65 73,-341 5~-424 5,-511 5~-596 85,-646 119~-664
✓	602	137,-289 153~-289 162,-262 179~-210 187,-210 192~-210 198,-219 318~-411 420,-530 447~-561 504,-561 518~-561 527~-556 527,-552 527~-545 513,-528 348~-330 208,-109 198~-94 167,-94 137~-94 131,-97 116~-103 97,-162 75~-228 75,-244 75~-262 104,-278 123~-289
�	602	301,-887 301~-887 562,-648 562~-648 562,-155 562~-155 301,84 301~84 40,-155 40~-155 40,-648 40~-648	347,-196 347,-279 347~-309 356,-329 365~-349 399,-382 399~-382 442,-424 488~-469 505,-501 521~-533 521,-570 521~-648 413~-742 322,-742 271~-742 178~-715 132,-687 132~-687 132,-595 180~-628 267~-662 305,-662 358~-662 422~-608 422,-565 422~-541 399~-498 369,-469 369~-469 325,-426 284~-385 270,-353 254~-319 254,-271 254~-271 254,-196	251,-124 251,0 350,0 350,-124
part687	602	342,0 369~30 395~82 395,105 395~148 336~193 279,193 257~193 214~187 193,181 193,117 209~125 246~133 269,133 297~133 327~109 327,87 327~72 306~30 284,0
part1864	602	308,-734 387,-734 387,-471 444,-471 444,-417 387,-417 387,-326 320,-326 320,-417 131,-417 131,-476	320,-673 186,-471 320,-471
part3332	602	25,-246 13,-299 531,-427 544,-374
part3329	602	274,-745 370,-616 295,-616 184,-745
part3327	602	328,-745 419,-745 307,-616 232,-616
part3330	602	255,-746 347,-746 450,-616 382,-616 301,-703 220,-616 152,-616
part3328	602	299,-653 271,-669 259~-676 244~-681 238,-681 221~-681 201~-657 201,-635 201,-632 140,-632 140~-681 190~-739 232,-739 250~-739 279~-731 303,-718 331,-703 342~-697 359~-691 366,-691 381~-691 401~-716 401,-736 401,-739 462,-739 461~-690 411~-632 370,-632 354~-632 324~-640
part3326	602	156,-731 255,-731 255,-632 156,-632	347,-731 446,-731 446,-632 347,-632
part615	602	265,-800 337,-800 457,-616 389,-616 301,-736 213,-616 145,-616
part633	602	299,-669 271,-696 261~-706 245~-715 238,-715 219~-715 202~-679 201,-639 140,-639 141~-705 190~-777 235,-777 254~-777 285~-763 303,-747 331,-720 341~-710 357~-701 364,-701 383~-701 400~-737 401,-777 462,-777 461~-711 412~-639 367,-639 348~-639 317~-653
part631	602	435,-744 435~-688 357~-610 301,-610 245~-610 167~-688 167,-744 167~-800 245~-878 301,-878 357~-878 435~-800	375,-744 375~-775 332~-818 301,-818 270~-818 227~-775 227,-744 227~-712 270~-670 301,-670 332~-670 375~-713
part3339	602	155,-898 447,-898 447,-826 155,-826
part652	602	155,-745 447,-745 447,-673 155,-673
part3334	602	148,-928 206,-928 212~-902 261~-874 301,-874 341~-874 389~-901 396,-928 454,-928 449~-870 371~-810 301,-810 230~-810 153~-870
part654	602	148,-785 206,-785 211~-748 258~-712 301,-712 342~-712 389~-748 396,-785 454,-785 449~-715 372~-645 301,-645 230~-645 153~-715
part632	602	258,0 316,0 294~30 273~73 273,88 273~110 300~133 326,133 342~133 372~125 387,118 387,183 369~188 335~193 321,193 261~193 205~150 205,105 205~82 231~30
part3335	602	250,-914 351,-914 351,-814 250,-814
part655	602	250,-758 351,-758 351,-658 250,-658
part3331	602	255,-616 152,-746 220,-746 301,-659 382,-746 450,-746 347,-616
part616	602	265,-616 145,-800 213,-800 301,-680 389,-800 457,-800 337,-616
part3325	602	266,-800 362,-800 307,-616 232,-616
part686	602	245,96 362,96 271,265 199,265
part666	602	346,-472 229,-472 320,-641 392,-641
part486	602	293,10 293,-477 138,-477 138,-547 383,-547 383,10 383~105 295~208 215,208 91,208 91,132 205,132 249~132 293~71
part609	602	use ’ 0,0
part3336	602	420,-927 511,-927 399,-798 324,-798	264,-927 355,-927 243,-798 168,-798
part659	602	261,-800 344,-800 235,-616 168,-616	424,-800 511,-800 390,-616 324,-616
part513	602	219,-296 161~-309 129,-340 98~-372 98,-417 98~-483 217~-560 319,-560 359~-560 403,-554 448~-548 500,-537 500,-455 449~-468 406,-475 364~-480 327,-480 260~-480 188~-438 188,-402 188~-373 223,-352 258~-330 324,-330 405,-330 405,-260 327,-260 254~-260 172~-206 172,-167 172~-119 216,-93 260~-67 345,-67 393~-67 438,-76 482~-84 520,-101 520,-17 472~-3 428,4 384~11 342,11 218~11 150,-34 83~-79 83,-160 83~-213 155~-285
part514	602	382,-296 447~-285 520~-213 520,-160 520~-79 384~11 260,11 218~11 129~-3 83,-17 83,-101 120~-84 208~-67 257,-67 342~-67 430~-119 430,-167 430~-206 348~-260 274,-260 197,-260 197,-330 278,-330 344~-330 415~-373 415,-402 415~-438 342~-480 274,-480 238~-480 153~-468 103,-455 103,-537 154~-548 243~-560 282,-560 385~-560 504~-483 504,-417 504~-372 440~-309
