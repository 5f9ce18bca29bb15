 	313
!	410	126,-729 284,-729 284,-449 262,-245 148,-245 126,-449	126,-174 284,-174 284,0 126,0
"	469	383,-729 383,-458 279,-458 279,-729	190,-729 190,-458 86,-458 86,-729
#	754	400,-718 358,-530 474,-530 517,-718 614,-718 571,-530 693,-530 693,-426 548,-426 518,-292 643,-292 643,-187 495,-187 453,0 355,0 397,-187 282,-187 239,0 142,0 184,-187 61,-187 61,-292 205,-292 236,-426 112,-426 112,-530 260,-530 302,-718	450,-426 334,-426 303,-292 419,-292
$	626	350,147 278,147 278,0 223~-2 120~-25 71,-45 71,-173 122~-144 225~-113 278,-111 278,-263 264,-266 159~-287 70~-375 70,-457 70~-544 178~-643 278,-647 278,-760 350,-760 350,-649 394~-645 481~-628 525,-615 525,-491 481~-512 394~-535 350,-537 350,-397 363,-394 475~-375 565~-283 565,-194 565~-104 458~-8 350,-1	278,-408 278,-536 247~-534 209~-500 209,-474 209~-445 244~-413	350,-249 350,-113 388~-114 426~-146 426,-178 426~-211 391~-244
%	901	697,-301 666~-301 632~-241 632,-185 632~-129 666~-69 697,-69 729~-69 763~-129 763,-185 763~-241 729~-301	697,-383 779~-383 873~-277 873,-185 873~-93 779~14 697,14 616~14 521~-93 521,-185 521~-277 616~-383	294,14 197,14 607,-742 705,-742	204,-742 286~-742 380~-636 380,-544 380~-452 286~-345 204,-345 123~-345 29~-452 29,-544 29~-636 123~-742	204,-660 173~-660 139~-600 139,-544 139~-488 173~-427 204,-427 236~-427 270~-488 270,-544 270~-600 235~-660
&	785	351,-484 531,-264 554~-298 578~-383 581,-437 717,-437 710~-348 662~-209 618,-157 747,0 561,0 518,-53 472~-19 370~14 312,14 197~14 54~-121 54,-228 54~-299 117~-409 188,-461 169~-487 152~-539 152,-567 152~-646 264~-742 356,-742 396~-742 483~-728 530,-714 530,-578 489~-602 415~-624 380,-624 346~-624 309~-595 309,-569 309~-552 330~-510	264,-363 235~-340 206~-282 206,-247 206~-191 281~-112 333,-112 362~-112 414~-132 436,-152
'	275	190,-729 190,-458 86,-458 86,-729
(	411	339,132 209,132 142~11 77~-206 77,-313 77~-420 142~-639 209,-759 339,-759 283~-643 227~-422 227,-314 227~-206 283~16
)	411	72,132 128~16 185~-206 185,-314 185~-422 128~-643 72,-759 203,-759 270~-639 334~-420 334,-313 334~-206 270~11 203,132
*	470	453,-594 308,-510 453,-425 419,-356 273,-446 273,-278 198,-278 198,-446 51,-356 18,-425 165,-510 18,-594 51,-663 198,-574 198,-742 273,-742 273,-574 419,-663
+	754	429,-627 429,-371 659,-371 659,-256 429,-256 429,0 325,0 325,-256 95,-256 95,-371 325,-371 325,-627
,	342	92,-189 250,-189 250,-40 142,142 48,142 92,-40
-	374	49,-359 325,-359 325,-217 49,-217
.	342	92,-189 250,-189 250,0 92,0
/	329	231,-729 329,-729 97,93 0,93
0	626	414,-365 414~-502 368~-614 313,-614 259~-614 212~-502 212,-365 212~-227 259~-114 313,-114 367~-114 414~-227	583,-364 583~-183 442~14 313,14 184~14 43~-183 43,-364 43~-545 184~-742 313,-742 442~-742 583~-545
1	626	105,-130 255,-130 255,-601 102,-566 102,-694 254,-729 415,-729 415,-130 564,-130 564,0 105,0
2	626	259,-138 548,-138 548,0 71,0 71,-138 311,-373 343~-405 374~-467 374,-500 374~-551 312~-614 260,-614 221~-614 126~-576 73,-539 73,-699 130~-720 242~-742 295,-742 413~-742 543~-627 543,-524 543~-464 488~-361 399,-275
3	626	419,-393 485~-374 555~-280 555,-207 555~-99 405~14 262,14 211~14 110~-4 60,-22 60,-167 107~-141 201~-114 247,-114 314~-114 385~-166 385,-214 385~-264 312~-315 240,-315 173,-315 173,-436 244,-436 308~-436 370~-480 370,-526 370~-568 310~-614 254,-614 213~-614 130~-593 88,-573 88,-711 139~-727 237~-742 284,-742 412~-742 539~-649 539,-555 539~-491 479~-410
4	626	332,-574 146,-269 332,-269	303,-729 491,-729 491,-269 585,-269 585,-133 491,-133 491,0 332,0 332,-133 41,-133 41,-294
5	626	95,-729 516,-729 516,-591 230,-591 230,-478 250~-484 289~-490 310,-490 430~-490 563~-357 563,-238 563~-120 418~14 289,14 233~14 124~-10 69,-34 69,-182 123~-148 219~-114 262,-114 323~-114 394~-181 394,-238 394~-295 323~-362 262,-362 226~-362 143~-341 95,-319
6	626	326,-360 281~-360 237~-296 237,-232 237~-168 281~-104 326,-104 371~-104 415~-168 415,-232 415~-296 371~-360	535,-710 535,-575 493~-597 419~-618 384,-618 309~-618 224~-525 217,-433 246~-457 314~-481 354,-481 455~-481 578~-350 578,-244 578~-127 440~14 324,14 196~14 56~-178 56,-354 56~-535 220~-741 362,-741 408~-741 493~-726
7	626	60,-729 555,-729 555,-623 299,0 134,0 376,-591 60,-591
8	626	313,-326 266~-326 215~-269 215,-215 215~-161 266~-104 313,-104 360~-104 411~-161 411,-215 411~-269 360~-326	190,-388 130~-408 69~-491 69,-553 69~-646 193~-742 313,-742 433~-742 556~-646 556,-553 556~-491 495~-408 436,-388 502~-368 570~-275 570,-205 570~-97 441~14 313,14 186~14 55~-97 55,-205 55~-275 123~-368	229,-534 229~-491 273~-444 313,-444 353~-444 396~-491 396,-534 396~-578 353~-624 313,-624 273~-624 229~-577
9	626	90,-16 90,-151 130~-130 204~-109 240,-109 316~-109 400~-202 408,-294 378~-270 310~-245 271,-245 170~-245 46~-375 46,-482 46~-600 184~-741 300,-741 428~-741 569~-549 569,-373 569~-192 404~14 261,14 215~14 130~-1	299,-367 343~-367 388~-431 388,-495 388~-559 343~-623 299,-623 254~-623 209~-559 209,-495 209~-431 254~-367
:	360	101,-547 259,-547 259,-358 101,-358	101,-189 259,-189 259,0 101,0
;	360	101,-189 259,-189 259,-40 150,142 57,142 101,-40	101,-547 259,-547 259,-358 101,-358
<	754	659,-475 235,-313 659,-152 659,-30 95,-256 95,-371 659,-597
=	754	95,-482 659,-482 659,-367 95,-367	95,-260 659,-260 659,-144 95,-144
>	754	95,-475 95,-597 659,-371 659,-256 95,-30 95,-152 520,-313
?	522	312,-246 153,-246 153,-270 153~-310 182~-372 229,-420 257,-448 282~-474 305~-519 305,-541 305~-575 263~-614 225,-614 189~-614 107~-581 62,-549 62,-702 115~-723 203~-742 244,-742 351~-742 464~-645 464,-552 464~-504 429~-428 388,-385 360,-357 330~-327 312~-290 312,-268	153,-174 312,-174 312,0 153,0
@	900	365,-263 365~-203 411~-134 451,-134 490~-134 537~-204 537,-263 537~-322 490~-391 450,-391 411~-391 365~-322	545,-116 532~-82 474~-43 435,-43 359~-43 265~-165 265,-262 265~-360 359~-482 435,-482 474~-482 532~-443 545,-408 545,-472 637,-472 637,-134 692~-143 754~-241 754,-318 754~-367 729~-452 703,-488 661~-547 536~-612 463,-612 412~-612 318~-582 279,-553 214~-505 142~-354 142,-265 142~-192 188~-65 233,-16 277~32 391~82 455,82 511~82 622~36 661,-3 708,76 652~124 523~174 456,174 375~174 230~110 174,49 118~-12 60~-173 60,-265 60~-354 119~-515 174,-576 230~-637 377~-703 456,-703 555~-703 715~-620 770,-541 802~-493 836~-381 836,-320 836~-188 693~-41 562,-41 545,-41
A	696	481,-133 216,-133 174,0 4,0 248,-729 449,-729 692,0 522,0	258,-268 438,-268 349,-558
B	686	345,-447 385~-447 427~-486 427,-524 427~-562 385~-601 345,-601 252,-601 252,-447	351,-128 402~-128 454~-176 454,-224 454~-271 402~-319 351,-319 252,-319 252,-128	508,-390 563~-373 623~-278 623,-209 623~-104 494~0 363,0 83,0 83,-729 336,-729 473~-729 596~-637 596,-536 596~-483 551~-408
C	660	603,-40 556~-13 455~14 400,14 236~14 45~-189 45,-364 45~-539 236~-742 400,-742 455~-742 556~-715 603,-688 603,-537 556~-573 464~-606 414,-606 323~-606 220~-477 220,-364 220~-251 323~-122 414,-122 464~-122 556~-155 603,-191
D	747	252,-587 252,-142 312,-142 416~-142 525~-256 525,-365 525~-474 417~-587 312,-587	83,-729 261,-729 411~-729 557~-682 609,-625 655~-576 700~-447 700,-365 700~-283 655~-153 609,-104 556~-47 409~0 261,0 83,0
E	615	83,-729 539,-729 539,-587 252,-587 252,-451 522,-451 522,-309 252,-309 252,-142 549,-142 549,0 83,0
F	615	83,-729 539,-729 539,-587 252,-587 252,-451 522,-451 522,-309 252,-309 252,0 83,0
G	738	672,-54 609~-20 473~14 400,14 236~14 45~-189 45,-364 45~-540 240~-742 410,-742 475~-742 595~-715 648,-688 648,-537 593~-572 485~-606 430,-606 329~-606 220~-480 220,-364 220~-248 325~-122 422,-122 449~-122 494~-129 512,-137 512,-279 409,-279 409,-405 672,-405
H	753	83,-729 252,-729 252,-451 501,-451 501,-729 670,-729 670,0 501,0 501,-309 252,-309 252,0 83,0
I	334	83,-729 252,-729 252,0 83,0
J	334	83,-729 252,-729 252,-71 252~65 119~200 -16,200 -51,200 -51,58 -24,58 28~58 83~-7 83,-71
K	697	83,-729 252,-729 252,-463 496,-729 692,-729 376,-384 725,0 513,0 252,-287 252,0 83,0
L	573	83,-729 252,-729 252,-142 549,-142 549,0 83,0
M	896	83,-729 298,-729 447,-339 598,-729 812,-729 812,0 652,0 652,-533 501,-140 394,-140 243,-533 243,0 83,0
N	753	83,-729 271,-729 510,-229 510,-729 670,-729 670,0 481,0 243,-500 243,0 83,0
O	765	382,-606 305~-606 220~-479 220,-364 220~-249 305~-122 382,-122 460~-122 545~-249 545,-364 545~-479 460~-606	382,-742 541~-742 720~-541 720,-364 720~-187 541~14 382,14 225~14 45~-187 45,-364 45~-541 225~-742
P	659	83,-729 363,-729 489~-729 623~-605 623,-491 623~-376 489~-253 363,-253 252,-253 252,0 83,0	252,-593 252,-389 345,-389 395~-389 448~-442 448,-491 448~-540 395~-593 345,-593
Q	765	400,13 387,13 225~13 45~-186 45,-364 45~-541 225~-742 382,-742 542~-742 720~-543 720,-364 720~-241 625~-63 537,-18 669,146 508,146	382,-606 305~-606 220~-479 220,-364 220~-247 303~-122 382,-122 460~-122 545~-249 545,-364 545~-479 460~-606
R	693	323,-406 376~-406 422~-450 422,-500 422~-550 376~-593 323,-593 252,-593 252,-406	252,-276 252,0 83,0 83,-729 341,-729 471~-729 591~-632 591,-528 591~-456 529~-363 465,-341 500~-332 555~-270 583,-207 675,0 495,0 415,-181 391~-236 341~-276 300,-276
S	648	539,-706 539,-552 485~-579 382~-606 336,-606 276~-606 218~-569 218,-530 218~-500 257~-468 309,-456 380,-440 490~-416 582~-316 582,-224 582~-104 454~14 321,14 259~14 133~-12 70,-38 70,-197 133~-160 250~-122 305,-122 360~-122 419~-163 419,-201 419~-235 379~-272 319,-287 254,-303 156~-327 64~-429 64,-516 64~-625 191~-742 310,-742 364~-742 478~-724
T	614	4,-729 609,-729 609,-587 392,-587 392,0 222,0 222,-587 4,-587
U	730	83,-729 252,-729 252,-292 252~-202 305~-124 365,-124 426~-124 479~-202 479,-292 479,-729 648,-729 648,-292 648~-137 508~14 365,14 222~14 83~-137 83,-292
V	696	4,-729 174,-729 349,-191 522,-729 692,-729 449,0 248,0
W	993	27,-729 189,-729 302,-199 415,-729 578,-729 690,-199 804,-729 965,-729 810,0 615,0 496,-554 378,0 183,0
X	694	448,-372 676,0 500,0 346,-249 194,0 17,0 245,-372 26,-729 203,-729 346,-494 490,-729 667,-729
Y	651	-9,-729 176,-729 326,-469 475,-729 661,-729 411,-307 411,0 241,0 241,-307
Z	652	51,-729 602,-729 602,-615 250,-142 612,-142 612,0 41,0 41,-114 393,-587 51,-587
[	411	77,-760 350,-760 350,-650 227,-650 227,22 350,22 350,132 77,132
\	329	231,93 0,-729 97,-729 329,93
]	411	334,132 61,132 61,22 185,22 185,-650 61,-650 61,-760 334,-760
^	754	431,-729 663,-457 557,-457 377,-604 197,-457 91,-457 323,-729
_	450	450,143 450,236 0,236 0,143
`	450	166,-800 290,-616 204,-616 42,-800
a	607	296,-246 247~-246 197~-209 197,-173 197~-140 237~-102 273,-102 317~-102 378~-173 378,-226 378,-246	537,-312 537,0 378,0 378,-81 346~-31 267~14 210,14 134~14 39~-85 39,-164 39~-260 158~-350 285,-350 378,-350 378,-364 378~-405 319~-444 257,-444 206~-444 119~-421 82,-399 82,-532 132~-546 234~-560 285,-560 418~-560 537~-443
b	644	337,-113 388~-113 441~-195 441,-273 441~-351 388~-433 337,-433 287~-433 233~-351 233,-273 233~-195 287~-113	233,-467 266~-515 345~-560 396,-560 487~-560 604~-399 604,-273 604~-146 487~14 396,14 345~14 266~-31 233,-79 233,0 76,0 76,-760 233,-760
c	533	473,-530 473,-387 441~-412 376~-435 342,-435 276~-435 203~-350 203,-273 203~-196 276~-111 342,-111 379~-111 445~-135 473,-159 473,-16 437~-1 360~14 322,14 189~14 39~-138 39,-273 39~-408 189~-560 322,-560 361~-560 436~-545
d	644	411,-467 411,-760 569,-760 569,0 411,0 411,-79 378~-31 300~14 248,14 157~14 41~-146 41,-273 41~-399 157~-560 248,-560 299~-560 378~-515	307,-113 357~-113 411~-195 411,-273 411~-351 357~-433 307,-433 257~-433 204~-351 204,-273 204~-195 257~-113
e	610	567,-275 567,-225 199,-225 205~-164 273~-102 335,-102 385~-102 489~-135 543,-168 543,-33 488~-10 376~14 320,14 187~14 39~-137 39,-273 39~-407 184~-560 312,-560 428~-560 567~-405	405,-333 405~-383 353~-444 311,-444 265~-444 208~-387 201,-333
f	391	399,-760 399,-645 312,-645 279~-645 253~-618 253,-585 253,-547 387,-547 387,-422 253,-422 253,0 95,0 95,-422 17,-422 17,-547 95,-547 95,-585 95~-674 185~-760 279,-760
g	644	411,-93 378~-45 300~0 248,0 158~0 41~-158 41,-280 41~-402 158~-559 248,-559 300~-559 378~-514 411,-466 411,-547 569,-547 569,-55 569~77 419~216 276,216 230~216 144~200 101,184 101,48 142~74 221~100 261,100 338~100 411~25 411,-55	307,-433 258~-433 204~-353 204,-280 204~-205 256~-127 307,-127 356~-127 411~-207 411,-280 411~-353 356~-433
h	641	570,-333 570,0 412,0 412,-54 412,-254 412~-326 406~-379 399,-392 390~-409 358~-428 338,-428 289~-428 233~-344 233,-269 233,0 76,0 76,-760 233,-760 233,-467 269~-515 349~-560 397,-560 482~-560 570~-444
i	308	76,-547 233,-547 233,0 76,0	76,-760 233,-760 233,-617 76,-617
j	308	76,-547 233,-547 233,-10 233~100 138~216 48,216 -30,216 -30,101 -2,101 42~101 76~56 76,-10	76,-760 233,-760 233,-617 76,-617
k	598	76,-760 233,-760 233,-346 414,-547 597,-547 356,-296 616,0 425,0 233,-228 233,0 76,0
l	308	76,-760 233,-760 233,0 76,0
m	938	532,-456 562~-507 644~-560 693,-560 778~-560 867~-444 867,-333 867,0 708,0 708,-285 709~-292 709~-305 709,-318 709~-376 679~-428 644,-428 600~-428 551~-346 550,-269 550,0 392,0 392,-285 392~-376 363~-428 327,-428 282~-428 233~-346 233,-269 233,0 75,0 75,-547 233,-547 233,-467 262~-513 337~-560 382,-560 433~-560 512~-505
n	641	570,-333 570,0 412,0 412,-54 412,-255 412~-326 406~-379 399,-392 390~-409 358~-428 338,-428 289~-428 233~-344 233,-269 233,0 76,0 76,-547 233,-547 233,-467 269~-515 349~-560 397,-560 482~-560 570~-444
o	618	310,-435 257~-435 203~-352 203,-273 203~-194 257~-111 310,-111 361~-111 416~-194 416,-273 416~-352 361~-435	310,-560 437~-560 580~-408 580,-273 580~-138 437~14 310,14 183~14 39~-138 39,-273 39~-408 183~-560
p	644	233,-79 233,208 76,208 76,-547 233,-547 233,-467 266~-515 345~-560 396,-560 487~-560 604~-399 604,-273 604~-146 487~14 396,14 345~14 266~-31	337,-433 287~-433 233~-351 233,-273 233~-195 287~-113 337,-113 388~-113 441~-195 441,-273 441~-351 388~-433
q	644	307,-433 257~-433 204~-351 204,-273 204~-195 257~-113 307,-113 357~-113 411~-195 411,-273 411~-351 357~-433	411,-79 378~-31 300~14 248,14 157~14 41~-146 41,-273 41~-399 157~-559 248,-559 300~-559 378~-514 411,-466 411,-547 569,-547 569,208 411,208
r	444	441,-398 420~-409 380~-419 359,-419 298~-419 233~-333 233,-252 233,0 76,0 76,-547 233,-547 233,-457 263~-511 342~-560 397,-560 405~-560 423~-559 441,-556
s	536	460,-530 460,-397 410~-420 315~-444 274,-444 229~-444 186~-419 186,-393 186~-372 218~-350 261,-344 289,-340 410~-323 493~-245 493,-161 493~-74 377~14 262,14 213~14 109~-3 54,-20 54,-153 101~-127 200~-102 251,-102 297~-102 344~-130 344,-158 344~-182 312~-205 264,-211 236,-215 131~-229 46~-309 46,-389 46~-476 154~-560 265,-560 308~-560 404~-545
t	430	248,-702 248,-547 410,-547 410,-422 248,-422 248,-190 248~-152 274~-125 315,-125 396,-125 396,0 261,0 168~0 90~-86 90,-190 90,-422 12,-422 12,-547 90,-547 90,-702
u	641	70,-213 70,-547 229,-547 229,-492 229~-448 228~-313 228,-291 228~-225 234~-167 241,-154 251~-137 282~-118 302,-118 352~-118 408~-202 408,-277 408,-547 565,-547 565,0 408,0 408,-79 372~-31 292~14 245,14 160~14 70~-102
v	586	14,-547 171,-547 293,-169 416,-547 573,-547 380,0 207,0
w	831	32,-547 185,-547 267,-170 350,-547 481,-547 564,-174 647,-547 800,-547 670,0 499,0 416,-376 333,0 161,0
x	580	200,-280 22,-547 189,-547 290,-385 392,-547 558,-547 380,-281 567,0 400,0 290,-173 180,0 14,0
y	586	11,-547 168,-547 301,-176 413,-547 570,-547 363,52 332~143 249~216 181,216 90,216 90,101 139,101 179~101 216~73 226,36 230,21
z	523	51,-547 481,-547 481,-425 222,-125 481,-125 481,0 41,0 41,-122 300,-422 51,-422
{	641	528,53 528,163 433,163 337~163 249~77 249,-17 249,-111 249~-184 202~-241 139,-241 112,-241 112,-350 139,-350 202~-350 249~-407 249,-480 249,-580 249~-674 337~-760 433,-760 528,-760 528,-650 498,-650 436~-650 398~-607 398,-538 398,-457 398~-380 359~-311 311,-299 359~-286 398~-216 398,-140 398,-59 398~11 436~53 498,53
|	329	214,-764 214,236 114,236 114,-764
}	641	112,53 143,53 205~53 242~11 242,-59 242,-140 242~-216 282~-286 331,-299 282~-311 242~-380 242,-457 242,-538 242~-607 205~-650 143,-650 112,-650 112,-760 208,-760 304~-760 392~-674 392,-580 392,-480 392~-407 439~-350 501,-350 528,-350 528,-241 501,-241 439~-241 392~-184 392,-111 392,-17 392~77 304~163 208,163 112,163
~	754	659,-415 659,-296 612~-257 534~-223 491,-223 444~-223 381,-251 375~-254 372,-256 369~-257 362,-260 294~-290 253,-290 214~-290 139~-252 95,-212 95,-331 143~-370 221~-404 263,-404 310~-404 373,-375 379~-373 382,-371 385~-370 392,-367 460~-337 501,-337 539~-337 613~-374
¡	410	126,182 126,-98 148,-302 262,-302 284,-98 284,182	126,-373 126,-547 284,-547 284,-373
¢	626	309,-419 274~-397 240~-326 240,-273 240~-220 274~-147 309,-127	510,-530 510,-387 478~-411 415~-435 386,-435 380,-435 380,-111 419~-112 485~-136 510,-159 510,-16 474~-1 410~14 384,14 380,14 380,153 309,153 309,12 193~-7 77~-155 77,-281 77~-400 195~-542 309,-559 309,-699 380,-699 380,-559 411~-558 476~-543
£	626	546,-716 546,-576 516~-595 450~-614 417,-614 365~-614 315~-553 315,-489 315,-406 479,-406 479,-289 315,-289 315,-130 552,-130 552,0 55,0 55,-130 155,-130 155,-289 69,-289 69,-406 155,-406 155,-489 155~-621 266~-742 387,-742 428~-742 507~-729
¤	572	191,-131 100,-30 33,-105 124,-206 111~-230 99~-282 99,-313 99~-344 112~-396 125,-419 33,-519 101,-594 191,-493 213~-508 260~-522 287,-522 311~-522 358~-509 383,-495 474,-596 541,-521 450,-420 463~-393 475~-339 475,-313 475~-282 462~-231 449,-208 540,-107 473,-32 381,-133 361~-118 314~-104 287,-104 262~-104 214~-117	287,-206 327~-206 383~-268 383,-313 383~-358 327~-420 287,-420 247~-420 191~-358 191,-313 191~-268 246~-206
¥	626	597,-203 397,-203 397,0 229,0 229,-203 30,-203 30,-298 229,-298 229,-330 208,-372 30,-372 30,-466 158,-466 11,-729 187,-729 313,-504 440,-729 616,-729 468,-466 597,-466 597,-372 418,-372 397,-330 397,-298 597,-298
¦	329	214,-699 214,-329 114,-329 114,-699	214,-199 214,171 114,171 114,-199
§	450	389,-714 389,-603 345~-622 276~-641 251,-641 218~-641 185~-617 185,-594 185~-562 267,-523 279~-518 284,-515 376~-472 446~-387 446,-326 446~-269 397~-191 345,-168 379~-148 412~-93 412,-57 412~14 306~95 212,95 175~95 95~81 51,67 51,-49 101~-29 181~-8 206,-8 235~-8 269~-32 269,-52 269~-86 190,-122 174~-129 166,-133 77~-175 6~-263 6,-326 6~-377 55~-452 104,-477 72~-502 43~-556 43,-593 43~-663 144~-742 232,-742 269~-742 348~-728	191,-418 161~-404 131~-367 131,-343 131~-310 186~-262 266,-230 294~-241 325~-280 325,-305 325~-338 264~-390
¨	450	86,-774 190,-774 190,-654 86,-654	260,-774 363,-774 363,-654 260,-654
©	900	582,-550 582,-445 556~-463 508~-480 482,-480 433~-480 377~-417 377,-362 377~-306 433~-244 482,-244 511~-244 561~-262 582,-279 582,-175 553~-164 495~-153 468,-153 375~-153 264~-267 264,-362 264~-457 375~-571 468,-571 499~-571 555~-561	450,-650 397~-650 306~-607 267,-565 229~-522 191~-421 191,-362 191~-303 229~-202 267,-159 305~-117 397~-75 450,-75 504~-75 595~-117 633,-159 671~-202 709~-303 709,-362 709~-421 671~-522 633,-565 594~-608 503~-650	450,-725 517~-725 632~-671 680,-618 728~-565 775~-437 775,-362 775~-288 728~-160 680,-107 632~-54 517~0 450,0 383~0 268~-54 220,-107 172~-160 125~-288 125,-362 125~-437 172~-565 220,-618 268~-671 383~-725
ª	507	77,-280 435,-280 435,-182 77,-182	283,-528 224~-528 178~-502 178,-472 178~-447 208~-419 233,-419 272~-419 322~-475 322,-517 322,-528	440,-569 440,-350 332,-350 332,-412 308~-375 247~-340 205,-340 142~-340 69~-405 69,-462 69~-531 162~-595 261,-595 321,-595 321,-605 321~-632 282~-661 245,-661 207~-661 134~-644 99,-627 99,-715 139~-729 213~-742 247,-742 345~-742 440~-657
«	581	286,-519 286,-401 157,-293 286,-185 286,-67 69,-247 69,-338	497,-519 497,-401 368,-293 497,-185 497,-67 280,-247 280,-338
¬	754	95,-444 659,-444 659,-140 556,-140 556,-328 95,-328
­	374	49,-359 325,-359 325,-217 49,-217
®	900	450,-650 397~-650 306~-607 267,-565 229~-522 191~-421 191,-362 191~-303 229~-202 267,-159 305~-117 397~-75 450,-75 504~-75 595~-117 633,-159 671~-202 709~-303 709,-362 709~-421 671~-522 633,-565 594~-608 503~-650	425,-506 410,-506 410,-405 425,-405 459~-405 494~-431 494,-456 494~-481 460~-506	441,-573 519~-573 595~-515 595,-456 595~-414 549~-359 507,-351 525~-340 556~-301 569,-273 617,-165 517,-165 470,-269 453~-307 428~-339 415,-339 410,-339 410,-165 316,-165 316,-573	450,-725 517~-725 632~-671 680,-618 728~-565 775~-437 775,-362 775~-288 728~-160 680,-107 632~-54 517~0 450,0 383~0 268~-54 220,-107 172~-160 125~-288 125,-362 125~-437 172~-565 220,-618 268~-671 383~-725
¯	450	86,-760 363,-760 363,-668 86,-668
°	450	225,-670 193~-670 149~-621 149,-586 149~-551 193~-503 225,-503 257~-503 301~-551 301,-586 301~-621 256~-670	225,-749 254~-749 308~-724 329,-701 350~-678 371~-619 371,-586 371~-553 350~-494 330,-472 309~-449 254~-424 224,-424 162~-424 78~-517 78,-586 78~-655 163~-749
±	754	429,-627 429,-454 659,-454 659,-339 429,-339 429,-166 325,-166 325,-339 95,-339 95,-454 325,-454 325,-627	95,-116 659,-116 659,0 95,0
²	394	181,-408 344,-408 344,-326 48,-326 48,-401 186,-531 212~-557 235~-596 235,-615 235~-640 203~-670 177,-670 150~-670 87~-648 51,-625 51,-716 89~-729 160~-742 193,-742 263~-742 342~-679 342,-625 342~-590 311~-531 266,-489
³	394	260,-547 301~-538 345~-484 345,-445 345~-382 258~-319 170,-319 134~-319 69~-330 40,-341 40,-426 68~-408 125~-390 151,-390 193~-390 239~-421 239,-450 239~-481 191~-511 142,-511 109,-511 109,-578 146,-578 189~-578 229~-601 229,-626 229~-648 194~-670 159,-670 136~-670 82~-657 51,-644 51,-725 80~-733 146~-742 185,-742 258~-742 336~-688 336,-636 336~-603 296~-556
´	450	284,-800 409,-800 247,-616 160,-616
µ	662	77,209 77,-547 235,-547 235,-229 235~-172 279~-117 324,-117 369~-117 413~-172 413,-229 413,-547 571,-547 571,-181 571~-146 586~-119 603,-119 611~-119 625~-124 634,-130 634,-8 610~3 569~14 550,14 511~14 461~-22 446,-63 425~-24 366~14 327,14 294~14 248~-9 235,-32 235,209
¶	572	266,-729 494,-729 494,96 411,96 411,-657 327,-657 327,96 244,96 244,-317 154~-329 57~-436 57,-523 57~-616 171~-729
·	342	92,-442 250,-442 250,-253 92,-253
¸	450	265,0 290~30 314~82 314,105 314~151 260~196 204,196 183~196 139~189 116,183 115,109 137~117 174~124 188,124 213~124 242~102 242,82 242~69 223~29 204,0
¹	394	62,-403 153,-403 153,-657 54,-632 54,-710 155,-734 254,-734 254,-403 344,-403 344,-326 62,-326
º	507	254,-742 348~-742 456~-634 456,-541 456~-448 348~-341 254,-341 160~-341 51~-448 51,-541 51~-634 160~-742	73,-280 435,-280 435,-182 73,-182	254,-659 217~-659 177~-598 177,-541 177~-484 217~-424 254,-424 291~-424 331~-484 331,-541 331~-598 291~-659
»	581	295,-519 512,-338 512,-247 295,-67 295,-185 424,-293 295,-401	85,-519 301,-338 301,-247 85,-67 85,-185 213,-293 85,-401
¼	932	use part2896 503,326	use part2855 403,0	use ¹ -10,0
½	932	use part2855 403,0	use ² 544,326	use ¹ -10,0
¾	932	use part2896 503,326	use part2855 403,0	use ³ 6,0
¿	522	214,-300 373,-300 373,-276 373~-236 344~-175 296,-126 268,-98 244~-73 221~-28 221,-5 221~29 263~68 301,68 336~68 419~35 464,3 464,156 411~177 322~196 282,196 174~196 62~99 62,6 62~-42 96~-118 138,-161 166,-189 195~-219 214~-256 214,-278	373,-373 214,-373 214,-547 373,-547
À	696	use A 0,0	use part5905 562,-182
Á	696	use A 0,0	use part5903 562,-182
Â	696	use A 0,0	use part5906 573,-182
Ã	696	use A 0,0	use part5904 573,-185
Ä	696	use A 0,0	use part5902 570,-182
Å	696	454,-715 692,0 522,0 481,-133 216,-133 174,0 4,0 243,-715 233~-731 223~-768 223,-789 223~-846 297~-928 349,-928 399~-928 473~-846 473,-789 473~-766 464~-729	291,-789 291~-763 325~-725 349,-725 372~-725 406~-763 406,-789 406~-815 372~-853 349,-853 325~-853 291~-815	258,-268 438,-268 349,-558
Æ	976	392,-604 279,-306 445,-306 445,-604	274,-729 901,-729 901,-587 614,-587 614,-451 884,-451 884,-309 614,-309 614,-142 911,-142 911,0 445,0 445,-171 228,-171 163,0 0,0
Ç	660	use C 0,0	use ¸ 163,0
È	615	use E 0,0	use part5905 529,-182
É	615	use E 0,0	use part5903 529,-182
Ê	615	use E 0,0	use part5906 529,-182
Ë	615	use E 0,0	use part5902 529,-182
Ì	334	use I 0,0	use part5905 381,-182
Í	334	use I 0,0	use part5903 381,-182
Î	334	use I 0,0	use part5906 392,-182
Ï	334	use I 0,0	use part5902 392,-182
Ð	754	260,-587 260,-430 363,-430 363,-303 260,-303 260,-142 320,-142 424~-142 534~-256 534,-365 534~-474 424~-587 320,-587	91,-729 269,-729 419~-729 564~-682 617,-625 663~-576 708~-447 708,-365 708~-283 663~-153 617,-104 564~-47 417~0 269,0 91,0 91,-303 15,-303 15,-430 91,-430
Ñ	753	use N 0,0	use part5904 586,-182
Ò	765	use O 0,0	use part5905 597,-182
Ó	765	use O 0,0	use part5903 597,-182
Ô	765	use O 0,0	use part5906 597,-182
Õ	765	use O 0,0	use part5904 608,-182
Ö	765	use O 0,0	use part5902 607,-182
×	754	642,-525 451,-313 642,-102 568,-20 377,-231 187,-20 112,-102 303,-313 112,-525 187,-607 377,-395 568,-607
Ø	765	266,-181 288~-151 346~-122 382,-122 460~-122 545~-249 545,-364 545~-397 539~-454 532,-478	498,-550 476~-578 418~-606 382,-606 305~-606 220~-479 220,-364 220~-333 226~-277 232,-255	110,-119 77~-168 45~-290 45,-364 45~-541 225~-742 382,-742 450~-742 559~-706 604,-668 691,-765 741,-709 652,-612 687~-563 720~-439 720,-364 720~-187 541~14 382,14 315~14 203~-24 158,-63 69,36 20,-19
Ù	730	use U 0,0	use part5905 580,-182
Ú	730	use U 0,0	use part5903 580,-182
Û	730	use U 0,0	use part5906 591,-182
Ü	730	use U 0,0	use part5902 591,-182
Ý	651	use Y 0,0	use part5903 540,-182
Þ	664	252,-126 252,0 83,0 83,-729 252,-729 252,-602 363,-602 489~-602 623~-479 623,-364 623~-250 489~-126 363,-126	252,-467 252,-262 345,-262 395~-262 448~-315 448,-364 448~-413 395~-467 345,-467
ß	647	76,-544 76~-652 194~-760 314,-760 429~-760 547~-650 547,-544 547,-509 481~-504 417~-466 417,-430 417~-412 439~-384 480,-359 510,-341 561~-310 608~-227 608,-170 608~-78 508~14 406,14 377~14 317~2 284,-10 284,-129 309~-116 359~-102 383,-102 415~-102 454~-137 454,-165 454~-188 429~-221 386,-248 355,-267 317~-291 280~-357 280,-401 280~-458 341~-535 405,-559 404~-601 362~-644 322,-644 278~-644 233~-590 233,-537 233,0 76,0
à	607	use a 0,0	use ` 82,0
á	607	use a 0,0	use ´ 82,0
â	607	use a 0,0	use part648 82,0
ã	607	use a 0,0	use part670 82,0
ä	607	use a 0,0	use ¨ 82,0
å	607	use a 0,0	use part668 82,0
æ	943	738,-333 738~-383 686~-444 644,-444 598~-444 542~-387 535,-333	296,-246 247~-246 197~-209 197,-173 197~-140 237~-102 273,-102 317~-102 378~-173 378,-226 378,-246	82,-532 134~-546 232~-560 274,-560 341~-560 436~-522 467,-484 501~-521 591~-560 644,-560 761~-560 900~-405 900,-275 900,-225 532,-225 538~-164 606~-102 668,-102 718~-102 822~-135 877,-168 877,-33 821~-10 709~14 653,14 575~14 458~-38 427,-87 382~-35 284~14 223,14 138~14 39~-82 39,-164 39~-260 158~-350 285,-350 378,-350 378,-364 378~-405 319~-444 257,-444 206~-444 119~-421 82,-399
ç	533	use c 0,0	use ¸ 81,0
è	610	use e 0,0	use ` 95,0
é	610	use e 0,0	use ´ 95,0
ê	610	use e 0,0	use part648 95,0
ë	610	use e 0,0	use ¨ 95,0
ì	308	use ı 0,0	use ` -60,0
í	308	use ı 0,0	use ´ -60,0
î	308	use ı 0,0	use part648 -71,0
ï	308	use ı 0,0	use ¨ -71,0
ð	618	404,-363 380~-376 333~-389 310,-389 258~-389 203~-324 203,-265 203~-193 260~-111 310,-111 361~-111 416~-194 416,-273 416~-295 410~-340	481,-537 533~-471 580~-345 580,-273 580~-138 437~14 310,14 183~14 39~-138 39,-273 39~-386 171~-515 287,-515 307~-515 341~-509 357,-502 274,-609 110,-551 94,-614 229,-661 146,-760 301,-760 350,-703 515,-759 530,-696 392,-649
ñ	641	use n 0,0	use part670 106,0
ò	618	use o 0,0	use ` 95,0
ó	618	use o 0,0	use ´ 95,0
ô	618	use o 0,0	use part648 84,0
õ	618	use o 0,0	use part670 83,0
ö	618	use o 0,0	use ¨ 83,0
÷	754	310,-193 445,-193 445,-42 310,-42	310,-585 445,-585 445,-434 310,-434	95,-371 659,-371 659,-256 95,-256
ø	618	376,-408 363~-422 331~-435 310,-435 257~-435 203~-352 203,-273 203~-253 206~-221 209,-208	240,-140 254~-125 289~-111 310,-111 361~-111 416~-194 416,-273 416~-294 413~-327 410,-341	98,-77 68~-115 39~-213 39,-273 39~-408 183~-560 310,-560 356~-560 435~-539 468,-517 533,-594 581,-545 519,-472 549~-433 580~-334 580,-273 580~-138 437~14 310,14 262~14 183~-8 148,-30 83,46 34,0
ù	641	use u 0,0	use ` 106,0
ú	641	use u 0,0	use ´ 106,0
û	641	use u 0,0	use part648 93,0
ü	641	use u 0,0	use ¨ 93,0
ý	586	use y 0,0	use ´ 68,0
þ	644	233,-79 233,208 76,208 76,-760 233,-760 233,-467 266~-515 345~-560 396,-560 487~-560 604~-399 604,-273 604~-146 487~14 396,14 345~14 266~-31	337,-433 287~-433 233~-351 233,-273 233~-195 287~-113 337,-113 388~-113 441~-195 441,-273 441~-351 388~-433
ÿ	586	use y 0,0	use ¨ 68,0
Ā	696	use ¯ 123,-154	use A 0,0
ā	607	use ¯ 60,-3	use a 0,0
Ă	696	use part666 122,-150	use A 0,0
ă	607	use part666 96,4	use a 0,0
Ą	696	use part669 323,0	use A 0,0
ą	607	use part669 181,0	use a 0,0
Ć	660	use C 0,0	use part5903 607,-182
ć	533	use c 0,0	use ´ 93,0
Ĉ	660	use part5906 625,-182	use C 0,0
ĉ	533	use part648 97,0	use c 0,0
Ċ	660	use part5909 625,-182	use C 0,0
ċ	533	use part696 548,0	use c 0,0
Č	660	use C 0,0	use part5907 607,-182
č	533	use c 0,0	use part649 93,0
Ď	747	use D 0,0	use part5907 567,-182
ď	644	use d 0,0	use part5901 914,41
Đ	754	use Ð 0,0
đ	644	411,-467 411,-604 267,-604 267,-704 411,-704 411,-760 569,-760 569,-704 636,-704 636,-604 569,-604 569,0 411,0 411,-79 378~-31 300~14 248,14 157~14 41~-146 41,-273 41~-399 157~-560 248,-560 299~-560 378~-515	307,-113 357~-113 411~-195 411,-273 411~-351 357~-433 307,-433 257~-433 204~-351 204,-273 204~-195 257~-113
Ē	615	use ¯ 86,-154	use E 0,0
ē	610	use ¯ 76,-3	use e 0,0
Ĕ	615	use part5908 529,-182	use E 0,0
ĕ	610	use part666 95,0	use e 0,0
Ė	615	use part5909 529,-182	use E 0,0
ė	610	use part696 546,0	use e 0,0
Ę	615	use part669 211,0	use E 0,0
ę	610	use part669 179,0	use e 0,0
Ě	615	use E 0,0	use part5907 538,-182
ě	610	use e 0,0	use part649 93,0
Ĝ	738	use part5906 635,-182	use G 0,0
ĝ	644	use part648 82,0	use g 0,0
Ğ	738	use G 0,0	use part5908 584,-182
ğ	644	use g 0,0	use part666 97,0
Ġ	738	use part5909 635,-182	use G 0,0
ġ	644	use part696 533,0	use g 0,0
Ģ	738	use part727 604,-15	use G 0,0
ģ	644	use part707 482,-202	use g 0,0
Ĥ	753	use part5906 602,-182	use H 0,0
ĥ	641	use part5906 382,-182	use h 0,0
Ħ	876	144,-729 313,-729 313,-638 563,-638 563,-729 732,-729 732,-638 793,-638 793,-543 732,-543 732,0 563,0 563,-309 313,-309 313,0 144,0 144,-543 83,-543 83,-638 144,-638	313,-543 313,-451 563,-451 563,-543
ħ	711	638,-333 638,0 480,0 480,-54 480,-254 480~-326 474~-379 467,-392 458~-409 426~-428 406,-428 357~-428 301~-344 301,-269 301,0 143,0 143,-613 73,-613 73,-708 143,-708 143,-760 301,-760 301,-708 460,-708 460,-613 301,-613 301,-467 336~-515 416~-560 464,-560 550~-560 638~-444
Ĩ	334	use part5904 392,-182	use I 0,0
ĩ	308	use part670 -71,0	use ı 0,0
Ī	334	use ¯ -58,-154	use I 0,0
ī	308	use ¯ -71,-3	use ı 0,0
Ĭ	334	use part5908 392,-182	use I 0,0
ĭ	308	use part666 -71,0	use ı 0,0
Į	334	use part669 -9,0	use I 0,0
į	308	use part669 -28,0	use i 0,0
İ	334	use I 0,0	use part5909 394,-182
ı	308	76,-547 233,-547 233,0 76,0
Ĳ	669	use J 334,0	use I 0,0
ĳ	617	use j 309,0	use i 0,0
Ĵ	334	use part5906 392,-182	use J 0,0
ĵ	308	use part648 -71,0	use part505 0,0
Ķ	697	use part727 607,-29	use K 0,0
ķ	598	use part727 549,-29	use k 0,0
ĸ	598	76,-547 233,-547 233,-346 414,-547 597,-547 356,-296 616,0 425,0 233,-228 233,0 76,0
Ĺ	573	use part5903 421,-183	use L 0,0
ĺ	308	use part5903 399,-183	use l 0,0
Ļ	573	use part727 520,-29	use L 0,0
ļ	308	use part727 358,-29	use l 0,0
Ľ	573	use part5901 678,71	use L 0,0
ľ	431	use part5901 562,41	use l 0,0
Ŀ	573	use · 282,-91	use L 0,0
ŀ	501	use · 186,-89	use l 0,0
Ł	578	87,-729 257,-729 257,-526 368,-616 431,-522 257,-389 257,-142 554,-142 554,0 87,0 87,-256 22,-204 -41,-297 87,-393
ł	334	87,-760 246,-760 246,-515 302,-558 351,-483 246,-403 246,0 87,0 87,-313 33,-271 -16,-346 87,-426
Ń	753	use part5903 582,-183	use N 0,0
ń	641	use ´ 55,-3	use n 0,0
Ņ	753	use part727 581,-29	use N 0,0
ņ	641	use part727 527,-29	use n 0,0
Ň	753	use N 0,0	use part5907 612,-182
ň	641	use n 0,0	use part649 74,0
ŉ	884	use n 231,0	use part638 -11,0
Ŋ	753	657,-71 657~74 600,133 533~200 398,200 364,200 364,58 390,58 443~58 499~-9 499,-71 499,-337 499~-489 477,-522 448~-567 385,-567 315~-567 237~-455 237,-356 237,0 76,0 76,-729 239,-729 239,-618 288~-684 390~-742 454,-742 553~-742 657~-588 657,-441
ŋ	641	570,-333 570,-10 570~99 522,158 475~216 385,216 261,216 261,101 334,101 379~101 412~56 412,-10 412,-255 412~-326 410,-353 406~-379 399,-392 390~-409 375,-419 358~-428 338,-428 289~-428 261,-386 233~-344 233,-269 233,0 76,0 76,-547 233,-547 233,-467 269~-515 309,-537 349~-560 397,-560 482~-560 526,-502 570~-444
Ō	765	use ¯ 157,-154	use O 0,0
ō	618	use ¯ 85,-3	use o 0,0
Ŏ	765	use part5908 604,-182	use O 0,0
ŏ	618	use part666 84,-3	use o 0,0
Ő	765	use part5910 597,-182	use O 0,0
ő	618	use part671 95,0	use o 0,0
Œ	1050	519,-587 473,-587 345~-587 220~-477 220,-365 220~-253 346~-142 473,-142 519,-142	479,-729 975,-729 975,-587 688,-587 688,-451 958,-451 958,-309 688,-309 688,-142 985,-142 985,0 479,0 473~0 453~1 447,1 253~1 45~-189 45,-365 45~-541 253~-730 447,-730 452~-730 473~-729
œ	984	780,-333 780~-383 728~-444 685,-444 640~-444 582~-387 575,-333	941,-275 941,-225 573,-225 579~-164 648~-102 709,-102 759~-102 863~-135 918,-168 918,-33 863~-10 750~14 695,14 622~14 528~-25 497,-68 460~-27 367~14 310,14 183~14 39~-138 39,-273 39~-408 183~-560 310,-560 369~-560 459~-520 495,-478 531~-521 618~-560 678,-560 800~-560 941~-407	310,-435 257~-435 203~-352 203,-273 203~-194 257~-111 310,-111 361~-111 416~-194 416,-273 416~-352 361~-435
Ŕ	693	use part5903 531,-183	use R 0,0
ŕ	444	use ´ 55,-3	use r 0,0
Ŗ	693	use part727 583,-29	use R 0,0
ŗ	444	use part727 358,-29	use r 0,0
Ř	693	use R 0,0	use part5907 538,-182
ř	444	use r 0,0	use part649 37,0
Ś	648	use part5903 531,-183	use S 0,0
ś	536	use ´ 55,-3	use s 0,0
Ŝ	648	use part5906 535,-182	use S 0,0
ŝ	536	use part648 40,0	use s 0,0
Ş	648	use S 0,0	use ¸ 97,0
ş	536	use s 0,0	use ¸ 43,0
Š	648	use S 0,0	use part5907 538,-182
š	536	use part701 490,0	use s 0,0
Ţ	614	use ¸ 83,0	use T 0,0
ţ	430	use ¸ 0,0	use t 0,0
Ť	614	use T 0,0	use part5907 530,-185
ť	430	use t 0,0	use part5901 587,-14
Ŧ	614	4,-729 609,-729 609,-587 392,-587 392,-374 500,-374 500,-247 392,-247 392,0 222,0 222,-247 114,-247 114,-374 222,-374 222,-587 4,-587
ŧ	430	248,-702 248,-547 410,-547 410,-422 248,-422 248,-353 410,-353 410,-228 248,-228 248,-190 248~-152 261,-139 274~-125 315,-125 396,-125 396,0 261,0 168~0 129,-43 90~-86 90,-190 90,-228 12,-228 12,-353 90,-353 90,-422 12,-422 12,-547 90,-547 90,-702
Ũ	730	use part5904 590,-182	use U 0,0
ũ	641	use part670 106,0	use u 0,0
Ū	730	use ¯ 141,-154	use U 0,0
ū	641	use ¯ 93,-3	use u 0,0
Ŭ	730	use part5908 591,-182	use U 0,0
ŭ	641	use part666 106,0	use u 0,0
Ů	730	use U 0,0	use part668 143,-41
ů	641	use u 0,0	use part668 97,7
Ű	730	use part5910 580,-182	use U 0,0
ű	641	use part671 106,0	use u 0,0
Ų	730	use U 0,0	use part669 135,0
ų	641	use u 0,0	use part669 306,0
Ŵ	993	use part5906 721,-186	use W 0,0
ŵ	831	use part648 191,0	use w 0,0
Ŷ	651	use part5906 551,-186	use Y 0,0
ŷ	586	use part648 65,0	use y 0,0
Ÿ	651	use Y 0,0	use part5902 551,-182
Ź	652	use part5903 531,-183	use Z 0,0
ź	523	use ´ 55,-3	use z 0,0
Ż	652	use part5909 542,-184	use Z 0,0
ż	523	use part696 488,0	use z 0,0
Ž	652	use Z 0,0	use part5907 541,-182
ž	523	use z 0,0	use part649 37,0
ſ	391	253,0 95,0 95,-422 17,-422 17,-547 95,-547 95,-585 95~-674 185~-760 279,-760 399,-760 399,-645 312,-645 279~-645 266,-632 253~-618 253,-585
Ș	648	use part727 505,0	use S 0,0
ș	536	use part727 468,0	use s 0,0
Ț	614	use part727 485,0	use T 0,0
ț	430	use part727 416,0	use t 0,0
΄	397	276,-800 401,-800 239,-616 152,-616
΅	450	use ΄ 0,-178	use ¨ 0,0
Ά	717	use Α 21,0	use ΄ -129,0
·	342	use · 0,0
Έ	761	use Ε 145,0	use ΄ -174,0
Ή	908	use Η 153,0	use ΄ -169,0
Ί	507	use Ι 153,0	use ΄ -171,0
Ό	801	use Ο 33,0	use ΄ -169,0
Ύ	882	use Υ 232,0	use ΄ -177,0
Ώ	804	use Ω 40,0	use ΄ -179,0
ΐ	351	use ι 7,0	use ΅ -66,0
Α	696	use A 0,0
Β	686	use B 0,0
Γ	573	use Г 0,0
Δ	696	692,0 4,0 248,-729 449,-729	219,-142 476,-142 349,-558
Ε	615	use E 0,0
Ζ	652	use Z 0,0
Η	753	use H 0,0
Θ	765	382,-606 305~-606 220~-479 220,-364 220~-249 305~-122 382,-122 460~-122 545~-249 545,-364 545~-479 460~-606	382,-742 541~-742 720~-541 720,-364 720~-187 541~14 382,14 225~14 45~-187 45,-364 45~-541 225~-742	271,-451 495,-451 495,-309 271,-309
Ι	334	use I 0,0
Κ	697	use K 0,0
Λ	696	522,0 349,-558 174,0 4,0 248,-729 449,-729 692,0
Μ	896	use M 0,0
Ν	753	use N 0,0
Ξ	568	134,-451 447,-451 447,-309 134,-309	88,-729 493,-729 493,-587 88,-587	88,-142 493,-142 493,0 88,0
Ο	765	use O 0,0
Π	753	use П 0,0
Ρ	659	use P 0,0
Σ	615	237,-142 549,-142 549,0 83,0 83,-157 292,-388 83,-579 83,-729 539,-729 539,-587 244,-587 461,-390
Τ	614	use T 0,0
Υ	651	use Y 0,0
Φ	765	298,-502 278~-493 262,-478 220~-438 220,-364 220~-289 262,-250 277~-235 298,-226	467,-226 488~-235 503,-250 545~-294 545,-364 545~-436 503,-478 488~-493 467,-502	298,-79 199~-95 134,-150 45~-228 45,-364 45~-500 134,-578 199~-633 298,-649 298,-729 467,-729 467,-649 566~-633 630,-578 720~-500 720,-364 720~-228 630,-150 566~-95 467,-79 467,0 298,0
Χ	694	use X 0,0
Ψ	765	298,0 298,-151 217~-151 51~-355 51,-529 51,-729 219,-729 219,-558 219~-439 238,-400 274~-326 298,-326 298,-729 467,-729 467,-326 491~-326 527,-400 547~-439 547,-558 547,-729 715,-729 715,-529 715~-356 550~-151 467,-151 467,0
Ω	765	382,-742 540~-742 720~-541 720,-390 720~-220 605,-142 740,-142 740,0 439,0 439,-152 456~-163 469,-177 545~-262 545,-385 545~-479 459~-606 382,-606 305~-606 220~-479 220,-385 220~-262 296,-177 309~-163 325,-152 325,0 24,0 24,-142 159,-142 45~-220 45,-390 45~-541 225~-742
Ϊ	334	use Ι 0,0	use part5902 394,-182
Ϋ	651	use Υ 0,0	use part5902 554,-182
ά	618	use ΄ 63,0	use α 0,0
έ	501	use ε 0,0	use ΄ 35,0
ή	641	use η 0,0	use ΄ 87,0
ί	351	use ΄ -83,0	use ι 0,0
ΰ	607	use υ 0,0	use ΅ 63,0
α	618	423,-494 438,-547 575,-547 490,-265 502,-190 515~-110 544,-110 581,-110 581,0 536,0 466~0 430,-41 422~-50 420,-55 399~-25 357~13 248,12 139~11 43~-136 43,-280 43~-424 93,-482 156~-558 276,-559 378~-561	362,-288 349,-367 336~-441 279,-442 249~-442 200~-357 200,-272 200~-186 244~-109 277,-108 311~-107 332,-182
β	644	362,-475 390~-517 390,-547 390~-589 355~-645 315,-645 267~-645 233~-562 233,-485 233,-273 233~-195 287~-113 337,-113 394~-113 437~-179 437,-199 437~-269 385,-311 357~-332 279,-333 279,-445 352~-457	76,208 76,-476 76~-613 136,-683 187~-741 284~-773 318,-773 352~-773 357,-772 447~-756 498,-693 532~-650 532,-562 532~-518 508,-477 479~-427 435,-423 500~-404 541,-363 604~-300 604,-201 604~-114 494~14 395,14 296~14 233,-79 233,208
γ	613	249,-383 320,-172 442,-547 600,-547 398,0 398,208 241,208 241,0 112,-367 97~-410 83,-418 60~-432 43,-432 14,-432 14,-547 85,-547 115~-547 182,-511 211~-495
δ	618	508,-617 455~-651 314,-651 239~-651 239,-604 239~-558 342,-541 444~-524 505,-469 580~-403 580,-271 580~-139 436~14 310,14 184~14 39~-139 39,-273 39~-375 111,-453 134~-478 162,-493 97~-532 97,-609 97~-768 329,-768 445~-768 508,-733	272,-430 249~-419 230,-392 202~-349 202,-272 202~-196 259~-110 309,-110 359~-110 417~-197 417,-271 417~-343 354~-417 311,-422 291~-425
ε	501	157,-295 109~-307 85,-338 61~-369 61,-417 61~-490 112,-525 163~-560 265,-560 303~-560 342,-554 381~-548 421,-537 421,-420 395~-433 320~-449 294,-449 253~-449 229,-432 204~-414 204,-394 204~-372 229,-355 251~-341 302,-341 357,-341 357,-231 305,-231 248~-231 221,-213 191~-194 191,-165 191~-137 221,-117 249~-98 300,-98 334~-98 371,-108 413~-119 444,-136 444,-13 404~0 364,7 323~14 283,14 168~14 48~-71 48,-155 48~-210 104~-280
ζ	532	354,-125 409~-123 487~-31 487,46 487~123 411~208 337,208 337,98 368~98 389~69 389,51 389~32 363~0 337,0 39~0 39,-246 39~-480 318,-635 48,-635 48,-760 480,-760 480,-635 197~-491 196,-245 196~-129
η	641	570,-333 570,208 412,208 412,-54 412,-255 412~-326 406~-379 399,-392 390~-409 358~-428 338,-428 289~-428 233~-344 233,-269 233,0 76,0 76,-547 233,-547 233,-467 269~-515 349~-560 397,-560 482~-560 570~-444
θ	618	204,-325 207~-226 230,-185 270~-114 309,-113 348~-113 389,-185 412~-227 415,-325	415,-450 410~-530 388,-576 354~-647 310,-647 264~-647 230,-576 209~-529 204,-450	310,-768 457~-768 580~-555 580,-375 580~-196 453~11 310,11 166~11 39~-196 39,-375 39~-555 162~-768
ι	351	228,-177 228~-114 249~-83 274,-83 299~-83 313,-85 313,7 286~19 192,19 163~19 134,10 89~-5 76,-50 70~-71 70,-114 70,-547 228,-547
κ	639	233,-210 233,0 76,0 76,-547 233,-547 233,-390 389,-547 563,-547 375,-354 589,0 402,0 259,-236
λ	569	217,-498 190,-580 177~-618 145~-645 104,-645 54,-645 54,-760 145,-760 225~-760 312~-685 341,-596 543,0 385,0 288,-287 184,0 27,0
μ	662	use µ 0,0
ν	613	301,-144 415~-260 418,-369 419~-396 408,-440 390~-514 350,-547 470,-547 528~-520 553,-443 571~-387 571,-349 571~-253 512,-168 434~-57 380,0 207,0 14,-547 171,-547
ξ	532	354,-125 407~-125 449,-77 487~-31 487,46 487~123 411~208 337,208 337,98 368~98 389~69 389,51 389~32 363~0 337,0 39~0 39,-210 39~-384 214,-423 94~-426 95,-537 95~-614 200,-635 48,-635 48,-760 480,-760 480,-635 240~-635 240,-537 240~-444 415,-445 415,-333 197~-334 196,-210 197~-125
ο	618	use o 0,0
π	712	38,-547 659,-547 659,-422 573,-422 573,-177 573~-114 594~-83 619,-83 644~-83 658,-85 658,7 631~19 538,19 508~19 479,10 434~-5 421,-50 415~-71 415,-114 415,-422 281,-422 281,0 124,0 124,-422 38,-422
ρ	644	141,-471 200~-533 254,-547 310~-562 363,-562 379~-562 396,-560 481~-553 545,-479 604~-411 604,-273 604~-146 487~14 396,14 345~14 266~-31 233,-79 233,208 76,208 76,-264 76~-401	337,-433 287~-433 233~-351 233,-273 233~-195 287~-113 337,-113 388~-113 441~-195 441,-273 441~-351 388~-433
ς	533	473,-387 411~-435 343,-435 276~-435 203~-350 203,-273 203~-199 272~-130 333,-125 395~-122 472~-31 472,46 472~123 395~208 321,208 321,98 352~98 373~69 373,51 373~32 347~0 321,0 175~0 114,-62 39~-138 39,-273 39~-408 189~-560 322,-560 398~-560 473,-530
σ	701	310,-435 257~-435 203~-352 203,-273 203~-194 257~-111 310,-111 361~-111 416~-194 416,-273 416~-352 361~-435	654,-422 551,-422 580~-358 580,-273 580~-138 437~14 310,14 183~14 39~-138 39,-273 39~-408 110,-484 170~-547 310,-547 654,-547
τ	574	19,-422 19,-547 551,-547 551,-422 363,-422 363,-177 363~-114 385~-83 410,-83 435~-83 449,-85 449,7 421~19 328,19 299~19 270,10 225~-5 212,-50 206~-72 206,-114 206,-422
υ	607	413,-312 413~-380 403,-420 381~-512 345,-547 465,-547 517~-500 548,-423 566~-377 566,-312 566~-157 453~10 299,10 171~10 125,-29 70~-77 70,-175 70,-547 227,-547 227,-168 227~-132 260~-100 302,-100 353~-100 394,-166 413~-197
φ	704	452,-552 519~-552 580,-489 652~-417 652,-273 652~-31 433,0 433,208 277,208 277,0 58~-31 58,-273 58~-408 130,-484 189~-547 263,-547 263,-435 253~-434 216~-352 216,-291 216~-174 277,-125 277,-316 277~-552	457,-422 433~-419 433,-316 433,-125 492~-172 494,-291 496~-356 474~-424
χ	580	300,-360 392,-547 558,-547 371,-164 440,28 454~67 485~93 509,93 558,93 558,208 485,208 405~208 321~135 288,44 280,22 189,208 23,208 209,-174 140,-367 125~-407 93~-432 72,-432 23,-432 23,-547 114,-547 171~-547 257~-478 292,-383
ψ	714	433,-125 494~-174 494,-291 494,-547 652,-547 652,-287 652~-31 433,0 433,208 277,208 277,0 59~-31 59,-287 59,-547 216,-547 216,-291 216~-174 277,-125 277,-547 433,-547
ω	782	391,-127 376~13 233,13 39~14 39,-277 39~-402 125,-547 260,-547 203~-432 203,-279 203~-126 264,-125 314~-125 312,-348 470,-348 468~-125 518,-125 580~-126 580,-279 580~-432 522,-547 657,-547 744~-402 744,-277 744~14 549,13 406~13
ϊ	351	use ¨ -69,0	use ι 7,0
ϋ	607	use ¨ 70,0	use υ 0,0
ό	618	use ο 0,0	use ΄ 55,0
ύ	607	use ΄ 73,0	use υ 0,0
ώ	782	use ΄ 166,0	use ω 0,0
Ѐ	615	use part5905 587,-182	use Е 0,0
Ё	615	use part5902 526,-182	use Е 0,0
Ђ	791	718,-71 718~65 651,133 585~200 450,200 416,200 416,58 442,58 495~58 522,25 549~-7 549,-71 549,-135 549~-207 546,-233 543~-260 536,-273 527~-290 511,-300 495~-309 475,-309 315,-309 315,0 146,0 146,-587 4,-587 4,-729 533,-729 533,-587 315,-587 315,-451 544,-451 629~-451 674,-393 718~-336 718,-224
Ѓ	573	use part5903 531,-183	use Г 0,0
Є	660	227,-293 234~-234 323~-122 417,-122 512~-122 603,-191 603,-40 509~14 400,14 236~14 45~-189 45,-364 45~-539 236~-742 400,-742 509~-742 603,-688 603,-537 512~-606 417,-606 323~-606 234~-494 227,-435 522,-435 522,-293
Ѕ	648	use S 0,0
І	334	use I 0,0
Ї	334	use Ï 0,0
Ј	334	use J 0,0
Љ	1039	720,-128 773~-128 823~-174 823,-219 823~-264 774~-309 720,-309 665,-309 665,-128	732,0 496,0 496,-587 367,-587 367,-542 367~-274 282~-27 42,0 42,-142 154~-165 198~-310 198,-591 198,-729 665,-729 665,-451 732,-451 857~-451 992~-342 992,-225 992~-109 857~0
Њ	1017	784,-219 784~-264 736~-309 682,-309 626,-309 626,-128 682,-128 735~-128 784~-174	83,-729 252,-729 252,-451 458,-451 458,-729 626,-729 626,-451 694,-451 819~-451 954~-342 954,-225 954~-109 819~0 694,0 458,0 458,-309 252,-309 252,0 83,0
Ћ	791	544,-451 629~-451 674,-393 718~-336 718,-224 718,0 549,0 549,-54 549,-135 549~-207 546,-233 543~-260 536,-273 527~-290 511,-300 495~-309 475,-309 315,-309 315,0 146,0 146,-587 4,-587 4,-729 533,-729 533,-587 315,-587 315,-451
Ќ	735	use К 0,0	use part5903 587,-183
Ѝ	753	use И 0,0	use part5905 612,-182
Ў	694	use У 0,0	use part5908 575,-182
Џ	753	441,0 441,157 312,157 312,0 83,0 83,-729 252,-729 252,-142 501,-142 501,-729 670,-729 670,0
А	696	use A 0,0
Б	686	351,-128 404~-128 428,-150 454~-174 454,-219 454~-264 428,-287 405~-309 351,-309 252,-309 252,-128	363,0 83,0 83,-729 579,-729 579,-587 252,-587 252,-451 363,-451 488~-451 559,-394 623~-342 623,-225 623~-109 559,-57 488~0
В	686	use B 0,0
Г	573	83,0 83,-729 549,-729 549,-587 252,-587 252,0
Д	801	303,-142 485,-142 485,-587 344,-587 344,-542 344~-230	104,-142 149~-176 174~-275 174,-591 174,-729 655,-729 655,-142 748,-142 748,157 620,157 620,0 182,0 182,157 54,157 54,-142
Е	615	use E 0,0
Ж	1102	13,0 282,-437 42,-729 219,-729 466,-428 466,-729 635,-729 635,-428 882,-729 1060,-729 820,-437 1088,0 902,0 714,-307 635,-212 635,0 466,0 466,-212 388,-307 200,0
З	639	445,-393 511~-374 580~-280 580,-207 580~-99 431~14 274,14 209~14 107~-4 60,-22 60,-167 107~-141 200~-114 268,-114 339~-114 411~-166 411,-214 411~-264 337~-315 253,-315 172,-315 172,-436 256,-436 333~-436 396~-480 396,-526 396~-568 335~-614 275,-614 213~-614 104~-590 74,-573 74,-711 104~-722 233~-742 274,-742 418~-742 564~-649 564,-555 564~-491 504~-410
И	753	670,-729 670,0 510,0 510,-500 271,0 83,0 83,-729 243,-729 243,-229 481,-729
Й	753	use И 0,0	use part5908 587,-182
К	735	83,-729 252,-729 252,-428 517,-729 708,-729 447,-434 723,0 536,0 339,-311 252,-212 252,0 83,0
Л	747	42,0 42,-142 153~-156 198~-317 198,-591 198,-729 665,-729 665,0 496,0 496,-587 367,-587 367,-542 367~-275 282~-27
М	896	use M 0,0
Н	753	use H 0,0
О	765	use O 0,0
П	753	670,-729 670,0 501,0 501,-587 252,-587 252,0 83,0 83,-729
Р	659	use P 0,0
С	660	use C 0,0
Т	614	use T 0,0
У	694	409,-121 392~-80 366,-53 313~0 164,0 133,0 133,-142 179,-142 241~-142 255,-176 259~-183 262,-190 26,-729 203,-729 348,-397 490,-729 667,-729
Ф	892	220,-372 220~-298 288~-233 362,-226 362,-518 288~-511 220~-445	673,-372 673~-445 604~-511 531,-518 531,-226 604~-233 673~-298	362,-729 531,-729 531,-657 692~-642 847~-508 847,-372 847~-235 692~-102 531,-87 531,0 362,0 362,-87 200~-102 45~-235 45,-372 45~-508 200~-642 362,-657
Х	694	use X 0,0
Ц	835	653,0 83,0 83,-729 252,-729 252,-142 501,-142 501,-729 670,-729 670,-142 781,-142 781,157 653,157
Ч	727	476,0 476,-278 246,-278 163~-278 72~-393 72,-505 72,-729 242,-729 242,-595 242~-479 274~-420 315,-420 476,-420 476,-729 645,-729 645,0
Ш	1112	640,-142 859,-142 859,-729 1029,-729 1029,0 83,0 83,-729 252,-729 252,-142 471,-142 471,-729 640,-729
Щ	1193	1029,-142 1139,-142 1139,157 1011,157 1011,0 83,0 83,-729 252,-729 252,-142 471,-142 471,-729 640,-729 640,-142 859,-142 859,-729 1029,-729
Ъ	845	529,-128 582~-128 631~-174 631,-219 631~-264 583~-309 529,-309 430,-309 430,-128	261,-587 44,-587 44,-729 430,-729 430,-451 542,-451 666~-451 801~-342 801,-225 801~-109 666~0 542,0 261,0
Ы	932	use Ь 0,0	use І 598,0
Ь	686	351,-128 404~-128 428,-150 454~-174 454,-219 454~-264 428,-287 405~-309 351,-309 252,-309 252,-128	623,-225 623~-109 559,-57 488~0 363,0 83,0 83,-729 252,-729 252,-451 363,-451 488~-451 559,-394 623~-342
Э	660	58,-191 148~-122 243,-122 338~-122 427~-234 434,-293 139,-293 139,-435 434,-435 427~-494 338~-606 243,-606 148~-606 58,-537 58,-688 151~-742 260,-742 424~-742 616~-539 616~-189 424~14 260,14 151~14 58,-40
Ю	1056	336,-435 348~-558 430,-650 512~-742 669,-742 828~-742 1007~-541 1007,-364 1007~-187 828~14 669,14 512~14 430,-78 348~-170 336,-293 252,-293 252,0 83,0 83,-729 252,-729 252,-435	669,-606 592~-606 507~-479 507,-364 507~-249 592~-122 669,-122 747~-122 833~-249 833,-364 833~-479 747~-606
Я	693	257,-500 257~-450 304~-406 357,-406 441,-406 441,-593 357,-593 304~-593 257~-550	58,0 221,-310 188~-331 88~-436 88,-508 88~-618 209~-729 339,-729 610,-729 610,0 441,0 441,-276 384,-276 238,0
а	607	use a 0,0
б	628	48,-303 45,-385 39~-417 39,-450 39~-546 64,-608 111~-724 174,-747 226~-767 441,-786 464~-788 489,-792 524,-684 490~-674 319,-658 244~-650 213,-627 162~-588 158,-516 223~-560 320,-560 447~-560 590~-408 590,-273 590~-138 447~14 320,14 192~14 49~-138 49,-273 49~-292	319,-435 268~-435 213~-352 213,-273 213~-194 268~-111 319,-111 371~-111 426~-194 426,-273 426~-352 371~-435
в	569	307,-341 334~-341 362~-366 362,-390 362~-415 334~-439 307,-439 233,-439 233,-341	312,-109 347~-109 382~-140 382,-171 382~-201 347~-231 312,-231 233,-231 233,-109	76,-547 301,-547 411~-547 508~-478 508,-402 508~-362 473~-306 438,-292 482~-279 530~-208 530,-157 530~-78 427~0 323,0 76,0
г	470	76,0 76,-547 449,-547 449,-439 233,-439 233,0
д	727	77,-125 127~-144 169~-267 169,-443 169,-547 595,-547 595,-125 676,-125 676,138 564,138 564,0 163,0 163,138 51,138 51,-125	438,-422 327,-422 327,-407 327~-228 290,-125 438,-125
е	610	use e 0,0
ж	896	13,0 236,-325 30,-547 203,-547 369,-367 369,-547 526,-547 526,-367 693,-547 865,-547 660,-325 882,0 720,0 566,-224 526,-181 526,0 369,0 369,-181 330,-224 176,0
з	523	126,-341 199,-341 263~-341 310~-372 310,-394 310~-444 207,-444 120~-444 66,-410 66,-537 146~-560 241,-560 352~-560 454~-490 454,-417 454~-320 357,-295 466~-265 466,-155 466~-71 346~14 218,14 123~14 44,-13 44,-148 143~-102 201,-102 265~-102 323~-141 323,-165 323~-233 196,-233 126,-233
и	630	555,-547 555,0 397,0 397,-291 239,0 76,0 76,-547 233,-547 233,-256 392,-547
й	630	use и 0,0	use part666 90,20
к	611	76,-547 233,-547 233,-362 408,-547 581,-547 371,-325 598,0 435,0 277,-226 233,-179 233,0 76,0
л	659	50,0 50,-125 127~-143 145,-200 158~-243 158,-458 158,-547 583,-547 583,0 426,0 426,-422 315,-422 315,-404 315~-189 285,-127 224~0
м	735	76,-547 257,-547 367,-273 478,-547 660,-547 660,0 503,0 503,-310 420,-105 316,-105 233,-310 233,0 76,0
н	622	76,-547 233,-547 233,-339 389,-339 389,-547 546,-547 546,0 389,0 389,-231 233,-231 233,0 76,0
о	618	use o 0,0
п	622	546,-547 546,0 389,0 389,-422 233,-422 233,0 76,0 76,-547
р	644	use p 0,0
с	533	use c 0,0
т	521	3,-547 518,-547 518,-439 339,-439 339,0 183,0 183,-439 3,-439
у	586	use y 0,0
ф	893	294,-433 266~-433 212~-351 212,-273 212~-195 266~-113 294,-113 341~-113 368,-149 368,-397 341~-433	368,-760 525,-760 525,-524 572~-560 635,-560 727~-560 843~-399 843,-273 843~-146 727~14 635,14 572~14 525,-21 525,208 368,208 368,-21 321~14 257,14 167~14 50~-146 50,-273 50~-399 167~-560 257,-560 321~-560 368,-524	599,-433 552~-433 525,-397 525,-149 552~-113 599,-113 627~-113 681~-195 681,-273 681~-351 627~-433
х	580	use x 0,0
ц	667	516,138 516,0 76,0 76,-547 233,-547 233,-125 389,-125 389,-547 546,-547 546,-125 628,-125 628,138
ч	618	358,0 358,-211 197,-211 131~-211 58~-298 58,-383 58,-547 215,-547 215,-450 215~-363 241~-319 274,-319 358,-319 358,-547 516,-547 516,0
ш	956	554,-125 717,-125 717,-547 875,-547 875,0 76,0 76,-547 233,-547 233,-125 396,-125 396,-547 554,-547
щ	995	844,0 76,0 76,-547 233,-547 233,-125 396,-125 396,-547 554,-547 554,-125 717,-125 717,-547 875,-547 875,-125 956,-125 956,138 844,138
ъ	676	423,-109 458~-109 493~-140 493,-171 493~-201 458~-231 423,-231 344,-231 344,-109	187,0 187,-439 18,-439 18,-547 344,-547 344,-339 433,-339 533~-339 640~-258 640~-80 532~0 433,0
ы	813	use ı 508,0	use ь 0,0
ь	569	382,-171 382~-202 365,-217 348~-231 312,-231 233,-231 233,-109 312,-109 347~-109 365,-125 382~-140	76,-547 233,-547 233,-339 322,-339 422~-339 476,-299 529~-258 529,-169 529~-80 476,-40 422~0 322,0 76,0
э	533	118,-324 326,-324 320~-360 257~-435 123~-435 60,-387 60,-530 135~-560 211,-560 345~-560 495~-408 495~-138 345~14 211,14 134~14 60,-16 60,-159 117~-111 187,-111 255~-111 321~-184 327,-226 118,-226
ю	875	76,-547 233,-547 233,-328 297,-328 306~-421 372,-491 438~-560 565,-560 692~-560 835~-408 835,-273 835~-138 692~14 565,14 438~14 372,-56 306~-126 297,-220 233,-220 233,0 76,0	565,-435 513~-435 458~-352 458,-273 458~-194 513~-111 565,-111 617~-111 671~-194 671,-273 671~-352 617~-435
я	578	215,-374 215~-339 250~-308 290,-308 346,-308 346,-440 290,-440 250~-440 215~-410	28,0 156,-234 119~-258 63~-341 63,-393 63~-471 158~-547 264,-547 503,-547 503,0 346,0 346,-200 291,-200 181,0
ѐ	610	use е 0,0	use ` 65,-3
ё	610	use е 0,0	use ¨ 86,0
ђ	642	18,-439 18,-547 96,-547 96,-760 253,-760 253,-547 471,-547 471,-439 253,-439 253,-295 323~-388 407,-388 495~-388 602~-254 602,-117 602~37 438~199 332,216 332,111 387~102 439~0 439,-104 439~-195 398~-256 346,-256 310~-256 253~-172 253,-97 253,0 96,0 96,-439
ѓ	470	use г 0,0	use ´ 59,-3
є	533	416,-226 207,-226 212~-184 278~-111 346,-111 417~-111 473,-159 473,-16 399~14 322,14 189~14 39~-138 39,-273 39~-408 189~-560 322,-560 398~-560 473,-530 473,-387 411~-435 343,-435 276~-435 213~-360 208,-324 416,-324
ѕ	536	use s 0,0
і	308	use i 0,0
ї	308	use ï 0,0
ј	308	use j 0,0
љ	892	148,-547 573,-547 573,-339 641,-339 740~-339 848~-258 848~-80 740~0 641,0 416,0 416,-422 306,-422 306,-404 306~-189 275,-127 213~0 40,0 40,-125 117~-143 135,-200 148~-243 148,-458	631,-109 666~-109 701~-140 701,-171 701~-201 666~-231 631,-231 573,-231 573,-109
њ	860	604,-109 639~-109 674~-140 674,-171 674~-201 637~-231 604,-231 546,-231 546,-109	613,0 389,0 389,-231 233,-231 233,0 76,0 76,-547 233,-547 233,-339 389,-339 389,-547 546,-547 546,-339 613,-339 713~-339 821~-258 821~-80 713~0
ћ	661	18,-439 18,-547 96,-547 96,-760 253,-760 253,-547 471,-547 471,-439 253,-439 253,-295 289~-343 369~-388 417,-388 502~-388 591~-272 591,-161 591,0 433,0 433,-92 433~-202 396~-256 358,-256 309~-256 253~-172 253,-97 253,0 96,0 96,-439
ќ	611	use к 0,0	use ´ 86,-3
ѝ	630	use и 0,0	use ` 117,-3
ў	586	use у 0,0	use part666 66,20
џ	622	367,138 255,138 255,0 76,0 76,-547 233,-547 233,-125 389,-125 389,-547 546,-547 546,0 367,0
Ґ	573	83,0 83,-729 421,-729 421,-878 549,-878 549,-587 252,-587 252,0
ґ	470	76,0 76,-547 352,-547 352,-700 449,-700 449,-439 233,-439 233,0
–	450	48,-337 402,-337 402,-211 48,-211
—	900	48,-337 852,-337 852,-211 48,-211
‘	342	242,-418 93,-418 93,-557 192,-729 286,-729 242,-557
’	342	101,-729 250,-729 250,-590 150,-418 57,-418 101,-590
‚	342	109,-189 258,-189 258,-50 157,122 64,122 109,-50
“	591	464,-418 315,-418 315,-556 415,-729 508,-729 464,-556	242,-418 93,-418 93,-557 192,-729 286,-729 242,-557
”	591	127,-729 276,-729 276,-590 176,-418 83,-418 127,-590	350,-729 499,-729 499,-589 398,-418 305,-418 350,-589
„	591	109,-189 258,-189 258,-50 157,122 64,122 109,-50	332,-189 481,-189 481,-49 380,122 287,122 332,-49
•	575	130,-372 130~-408 153~-472 175,-496 199~-521 256~-547 288,-547 320~-547 377~-521 399,-496 422~-471 446~-408 446,-372 446~-336 422~-272 399,-247 377~-222 319~-196 287,-196 255~-196 198~-222 175,-247 153~-272 130~-336
…	900	670,-189 829,-189 829,0 670,0	71,-189 229,-189 229,0 71,0	371,-189 529,-189 529,0 371,0
€	626	566,-40 524~-13 433~14 384,14 269~14 111~-113 78,-233 -17,-233 21,-328 64,-328 64~-335 63~-350 63,-364 63~-378 64~-394 64,-401 -17,-401 21,-496 78,-496 112~-616 269~-742 384,-742 433~-742 524~-715 566,-688 566,-537 530~-575 450~-614 406,-614 350~-614 271~-554 252,-496 489,-496 451,-401 234,-401 233~-393 233~-375 233,-358 233~-352 233~-336 234,-328 422,-328 383,-233 252,-233 274~-173 351~-114 406,-114 450~-114 529~-152 566,-191
™	900	507,-729 559,-618 611,-729 711,-729 711,-447 636,-447 636,-660 576,-535 543,-535 482,-660 482,-447 407,-447 407,-729	357,-729 357,-659 281,-659 281,-447 205,-447 205,-659 130,-659 130,-729
←	754	44,-279 44,-348 217,-540 280,-469 193,-372 703,-372 703,-255 193,-255 280,-158 217,-87
↑	754	347,-732 408,-732 581,-541 517,-470 430,-566 430,0 325,0 325,-566 238,-470 174,-541
→	754	710,-348 710,-279 538,-87 474,-158 561,-255 51,-255 51,-372 561,-372 474,-469 538,-540
↓	754	408,3 347,3 174,-188 238,-259 325,-163 325,-729 430,-729 430,-163 517,-259 581,-188
−	754	95,-371 659,-371 659,-256 95,-256
≈	754	659,-517 659,-398 612~-359 534~-325 491,-325 444~-325 381,-354 375~-356 372,-358 369~-359 362,-362 294~-392 253,-392 214~-392 139~-354 95,-314 95,-433 142~-471 220~-505 263,-505 311~-505 376,-476 380~-474 382,-473 386~-472 392,-469 460~-439 501,-439 539~-439 613~-476	659,-313 659,-194 612~-155 534~-121 491,-121 444~-121 381,-149 375~-152 371,-154 369~-155 362,-158 294~-188 253,-188 214~-188 139~-151 95,-110 95,-229 143~-268 221~-302 263,-302 310~-302 373,-273 379~-271 382,-269 386~-268 392,-265 460~-235 501,-235 539~-235 613~-271
≤	754	659,-116 659,0 95,0 95,-116	659,-463 265,-361 659,-259 659,-140 95,-304 95,-419 659,-582
≥	754	95,-116 659,-116 659,0 95,0	95,-463 95,-582 659,-419 659,-304 95,-140 95,-259 490,-361
★	807	59,-445 322,-445 403,-723 485,-445 749,-445 536,-273 617,4 403,-167 190,4 271,-273
♥	807	243,-729 332~-729 383,-614 401~-568 402,-544 403,-544 419~-624 459,-676 507~-729 566,-729 658~-729 713,-619 728~-579 728,-543 728~-421 636,-310 403,0 401,0 154,-336 80~-437 80,-543 80~-646 167,-707 204~-729
✓	754	199,-319 216~-319 225,-288 243~-229 250,-229 256~-229 262,-239 385~-459 490,-595 518~-630 577,-630 591~-630 601~-624 601,-620 601~-613 586,-593 417~-366 271,-114 262~-97 230,-97 199~-97 193,-100 178~-107 158,-174 135~-249 135,-268 135~-289 166,-308 185~-319
�	1002	501,-926 980,-394 501,139 22,-394	580,-246 580,-268 580~-290 599~-327 628,-357 657,-385 698~-428 732~-504 732,-552 732~-645 620~-742 512,-742 472~-742 384~-723 331,-702 331,-549 375~-581 458~-614 494,-614 531~-614 573~-575 573,-541 573~-519 550~-474 525,-448 497,-420 450~-372 421~-310 421,-270 421,-246	421,-174 421,0 580,0 580,-174
part2896	394	196,-639 91,-481 196,-481	188,-734 297,-734 297,-481 358,-481 358,-405 297,-405 297,-326 196,-326 196,-405 24,-405 24,-487
part2855	150	-81,14 -179,14 231,-742 330,-742
part5905	0	-248,-745 -160,-616 -247,-616 -372,-745
part5903	0	-203,-745 -78,-745 -204,-616 -290,-616
part5906	0	-292,-745 -157,-745 -60,-616 -138,-616 -225,-695 -312,-616 -391,-616
part5904	0	-224,-640 -249,-657 -250~-658 -253,-660 -273~-673 -285,-673 -299~-673 -317~-644 -317,-619 -317,-616 -378,-616 -378~-619 -377~-628 -377,-631 -377~-683 -330~-746 -292,-746 -275~-746 -243~-734 -226,-722 -200,-703 -191~-696 -174~-689 -167,-689 -150~-689 -133~-718 -133,-746 -72,-746 -72~-743 -73~-733 -73,-731 -73~-679 -120~-616 -158,-616 -175~-616 -206~-627
part5902	0	-363,-745 -260,-745 -260,-625 -363,-625	-190,-745 -86,-745 -86,-625 -190,-625
part648	450	172,-800 278,-800 391,-616 312,-616 225,-726 138,-616 60,-616
part670	450	226,-666 202,-684 200~-685 197,-687 177~-702 166,-702 150~-702 133~-672 133,-643 133,-639 72,-639 72~-706 117~-778 158,-778 174~-778 206~-765 224,-750 251,-729 261~-722 277~-714 283,-714 299~-714 317~-745 317,-773 317,-777 378,-777 378~-710 333~-638 292,-638 276~-638 247~-650
part668	450	167,-749 167~-722 201~-685 225,-685 249~-685 283~-723 283,-749 283~-775 249~-813 225,-813 201~-813 167~-775	100,-749 100~-807 173~-888 225,-888 277~-888 350~-807 350,-749 350~-691 277~-610 225,-610 173~-610 100~-691
part666	450	77,-784 140,-784 145~-750 188~-714 225,-714 262~-714 305~-750 310,-784 373,-784 370~-714 293~-639 225,-639 156~-639 80~-714
part669	450	199,0 261,0 239~33 222~68 222,81 222~100 248~124 270,124 287~124 321~117 338,109 338,185 314~190 273~196 255,196 204~196 150~151 150,109 150~83 174~30
part5909	0	-285,-745 -165,-745 -165,-625 -285,-625
part696	0	-305,-760 -147,-760 -147,-617 -305,-617
part5907	0	-292,-616 -391,-745 -312,-745 -225,-666 -138,-745 -60,-745 -157,-616
part649	450	172,-616 60,-800 138,-800 225,-689 312,-800 391,-800 278,-616
part5901	0	-254,-800 -130,-800 -204,-616 -290,-616
part5908	0	-373,-745 -310,-745 -301~-715 -258~-686 -225,-686 -191~-686 -149~-715 -140,-745 -77,-745 -84~-682 -160~-616 -225,-616 -290~-616 -366~-682
part727	0	-255,93 -112,93 -210,239 -294,239
part707	0	-102,-418 -244,-418 -147,-563 -62,-563
part505	308	76,-547 233,-547 233,-10 233~100 138~216 48,216 -30,216 -30,101 -2,101 42~101 76~56 76,-10
part638	342	use ’ 0,0
part5910	0	-128,-745 -3,-745 -129,-616 -215,-616	-292,-745 -168,-745 -293,-616 -380,-616
part671	450	170,-800 266,-800 156,-616 85,-616	330,-800 431,-800 312,-616 235,-616
part701	0	use part649 -451,0
-T	-147
-V	-73
-W	-45
-X	-82
-Y	-147
A,	19
A.	19
A:	19
A;	19
AT	-78
AU	-31
AV	-68
AW	-45
AY	-96
Av	-36
Ay	-36
BV	-41
BW	-55
BY	-55
C-	23
CS	19
D-	19
DY	-73
F,	-161
F-	-31
F.	-147
F:	-55
F;	-55
FA	-115
Fa	-59
Fe	-41
Fo	-41
Fr	-64
Fu	-50
Fy	-55
GT	-18
GY	-22
K-	-87
KC	-45
KO	-45
KU	-18
Ke	-18
Ko	-18
Ku	-18
Ky	-64
LO	-36
LT	-166
LU	-36
LV	-138
LW	-78
LY	-156
Ly	-68
O,	-22
O-	19
O.	-22
OA	-27
OV	-27
OX	-36
OY	-36
P,	-184
P-	-18
P.	-184
PA	-92
Pa	-27
Ps	-18
Py	19
Q-	19
R,	19
R.	19
RT	-45
RY	-55
Ry	-45
SS	-45
T,	-143
T-	-147
T.	-152
T:	-55
T;	-55
TA	-78
TT	23
Ta	-129
Tc	-133
Te	-133
To	-133
Tr	-110
Ts	-133
Tu	-110
Tw	-110
Ty	-119
UA	-31
V,	-129
V-	-73
V.	-129
V:	-45
V;	-45
VA	-68
VO	-18
Va	-55
Ve	-55
Vi	-18
Vo	-55
Vu	-36
W,	-82
W-	-45
W.	-82
W:	-31
W;	-31
WA	-45
Wa	-36
We	-36
Wo	-36
Wr	-18
X-	-82
XC	-36
XO	-36
Xe	-27
Y,	-166
Y-	-147
Y.	-166
Y:	-87
Y;	-87
YA	-96
YC	-36
YO	-36
Ya	-92
Ye	-92
Yo	-92
Yu	-73
Z-	-18
ay	-31
f,	-55
f-	-18
f.	-55
ke	-27
ko	-27
r,	-147
r.	-143
v,	-82
v.	-82
w,	-64
w.	-64
y,	-78
y.	-92
