 	286
!	360	136,-124 225,-124 225,0 136,0	136,-729 225,-729 225,-409 216,-235 145,-235 136,-409
"	414	161,-729 161,-458 86,-458 86,-729	327,-729 327,-458 253,-458 253,-729
#	754	460,-440 332,-440 295,-277 424,-277	394,-718 349,-515 477,-515 523,-718 593,-718 548,-515 685,-515 685,-440 531,-440 495,-277 635,-277 635,-202 478,-202 432,0 362,0 407,-202 278,-202 233,0 162,0 208,-202 69,-202 69,-277 224,-277 261,-440 120,-440 120,-515 278,-515 323,-718
$	572	304,147 260,147 260,0 213~-1 121~-23 75,-45 75,-133 120~-102 211~-70 260,-69 260,-292 163~-310 75~-394 75,-467 75~-546 170~-638 260,-645 260,-760 304,-760 304,-646 345~-645 421~-629 458,-616 458,-531 421~-551 345~-574 304,-576 304,-367 404~-350 498~-262 498,-186 498~-104 398~-8 304,-1	260,-376 260,-576 209~-570 156~-518 156,-475 156~-433 205~-386	304,-282 304,-71 360~-79 417~-133 417,-177 417~-220 362~-271
%	855	654,-321 616~-321 573~-249 573,-184 573~-121 616~-48 654,-48 692~-48 735~-121 735,-184 735~-248 692~-321	654,-383 724~-383 806~-275 806,-184 806~-93 723~14 654,14 584~14 502~-93 502,-184 502~-276 584~-383	201,-680 163~-680 120~-607 120,-544 120~-479 163~-407 201,-407 239~-407 283~-479 283,-544 283~-607 239~-680	598,-742 668,-742 257,14 187,14	201,-742 271~-742 353~-635 353,-544 353~-452 271~-345 201,-345 131~-345 50~-452 50,-544 50~-635 131~-742
&	702	219,-392 179~-353 142~-274 142,-231 142~-160 235~-65 305,-65 347~-65 420~-96 452,-127	281,-447 504,-193 530~-236 559~-335 562,-391 644,-391 638~-327 592~-201 552,-139 674,0 563,0 500,-72 455~-28 354~14 297,14 191~14 57~-120 57,-225 57~-288 116~-397 174,-446 153~-477 131~-538 131,-567 131~-646 229~-742 310,-742 346~-742 419~-725 456,-707 456,-618 418~-641 349~-665 318,-665 272~-665 215~-611 215,-568 215~-543 241~-493
'	247	161,-729 161,-458 86,-458 86,-729
(	351	279,-759 220~-646 163~-427 163,-314 163~-201 221~20 279,132 209,132 143~17 77~-205 77,-314 77~-423 143~-644 209,-759
)	351	72,-759 143,-759 208~-644 274~-423 274,-314 274~-205 208~17 143,132 72,132 130~20 188~-201 188,-314 188~-427 130~-646
*	450	423,-609 266,-514 423,-419 397,-371 250,-470 250,-286 200,-286 200,-470 52,-371 27,-419 185,-514 27,-609 52,-657 200,-558 200,-742 250,-742 250,-558 397,-657
+	754	414,-627 414,-355 659,-355 659,-272 414,-272 414,0 340,0 340,-272 95,-272 95,-355 340,-355 340,-627
,	286	105,-124 198,-124 198,-40 126,116 69,116 105,-40
-	325	44,-314 281,-314 281,-234 44,-234
.	286	96,-124 189,-124 189,0 96,0
/	303	229,-729 303,-729 75,93 0,93
0	572	286,-664 218~-664 148~-514 148,-364 148~-214 218~-64 286,-64 355~-64 424~-214 424,-364 424~-514 355~-664	286,-742 396~-742 513~-548 513,-364 513~-180 396~14 286,14 176~14 60~-180 60,-364 60~-548 176~-742
1	572	112,-83 257,-83 257,-639 99,-604 99,-694 256,-729 345,-729 345,-83 490,-83 490,0 112,0
2	572	173,-83 482,-83 482,0 66,0 66,-83 116~-141 291~-337 313,-365 356~-418 390~-492 390,-528 390~-586 316~-659 257,-659 216~-659 123~-627 70,-594 70,-694 124~-718 217~-742 256,-742 358~-742 479~-629 479,-534 479~-489 449~-409 409,-354 397~-340 280~-205
3	572	365,-393 429~-378 500~-282 500,-212 500~-104 367~14 244,14 203~14 115~-4 68,-22 68,-117 105~-93 193~-69 241,-69 325~-69 412~-142 412,-212 412~-276 331~-349 258,-349 182,-349 182,-430 262,-430 327~-430 397~-488 397,-543 397~-599 325~-659 258,-659 222~-659 139~-642 88,-623 88,-711 139~-727 227~-742 266,-742 367~-742 485~-640 485,-553 485~-493 423~-409
4	572	340,-643 116,-254 340,-254	317,-729 429,-729 429,-254 522,-254 522,-172 429,-172 429,0 340,0 340,-172 44,-172 44,-267
5	572	97,-729 446,-729 446,-646 178,-646 178,-467 198~-475 236~-482 256,-482 366~-482 494~-348 494,-234 494~-116 362~14 242,14 201~14 115~-1 69,-17 69,-116 109~-92 193~-69 240,-69 316~-69 405~-158 405,-234 405~-310 316~-399 240,-399 205~-399 134~-381 97,-363
6	572	297,-404 237~-404 167~-313 167,-234 167~-155 237~-64 297,-64 357~-64 427~-155 427,-234 427~-313 357~-404	473,-713 473,-623 440~-641 372~-659 338,-659 250~-659 158~-527 151,-394 177~-437 255~-482 302,-482 401~-482 516~-349 516,-234 516~-122 396~14 297,14 183~14 63~-180 63,-364 63~-537 210~-742 335,-742 368~-742 437~-728
7	572	74,-729 496,-729 496,-687 257,0 165,0 389,-646 74,-646
8	572	286,-346 223~-346 150~-271 150,-205 150~-139 223~-64 286,-64 350~-64 422~-140 422,-205 422~-271 350~-346	197,-388 140~-404 77~-491 77,-553 77~-641 188~-742 286,-742 384~-742 496~-641 496,-553 496~-491 432~-404 375,-388 439~-372 511~-275 511,-205 511~-99 395~14 286,14 178~14 61~-99 61,-205 61~-275 133~-372	165,-544 165~-487 229~-424 286,-424 343~-424 408~-487 408,-544 408~-601 343~-664 286,-664 229~-664 165~-601
9	572	99,-15 99,-105 132~-87 201~-69 234,-69 322~-69 415~-200 421,-334 396~-292 317~-247 270,-247 171~-247 57~-379 57,-494 57~-606 176~-742 275,-742 389~-742 509~-548 509,-364 509~-191 362~14 238,14 204~14 136~0	275,-324 335~-324 405~-415 405,-494 405~-573 335~-664 275,-664 216~-664 146~-573 146,-494 146~-415 216~-324
:	303	105,-124 198,-124 198,0 105,0	105,-517 198,-517 198,-393 105,-393
;	303	105,-517 198,-517 198,-393 105,-393	105,-124 198,-124 198,-40 126,116 69,116 105,-40
<	754	659,-492 205,-313 659,-135 659,-46 95,-273 95,-354 659,-581
=	754	95,-454 659,-454 659,-372 95,-372	95,-255 659,-255 659,-172 95,-172
>	754	95,-492 95,-581 659,-354 659,-273 95,-46 95,-135 548,-313
?	478	172,-124 261,-124 261,0 172,0	258,-196 174,-196 174,-271 174~-320 199~-384 239,-426 278,-469 303~-495 326~-541 326,-565 326~-608 268~-662 221,-662 186~-662 107~-628 64,-595 64,-687 106~-715 191~-742 236,-742 317~-742 415~-647 415,-570 415~-533 383~-466 344,-424 305,-382 284~-359 267~-333 264,-321 261~-311 258~-281 258,-256
@	900	335,-262 335~-192 397~-113 452,-113 506~-113 568~-193 568,-262 568~-331 504~-411 451,-411 397~-411 335~-331	574,-116 548~-79 480~-43 435,-43 359~-43 265~-165 265,-262 265~-360 359~-482 435,-482 480~-482 548~-445 574,-408 574,-472 637,-472 637,-113 701~-124 774~-232 774,-319 774~-371 746~-463 718,-502 672~-566 541~-634 464,-634 410~-634 310~-602 268,-571 199~-521 121~-359 121,-265 121~-188 172~-52 220,0 266~51 387~104 456,104 513~104 622~62 668,22 708,76 652~124 523~174 456,174 375~174 230~110 174,49 118~-12 60~-173 60,-265 60~-354 119~-515 174,-576 231~-638 380~-704 463,-704 556~-704 715~-619 770,-541 802~-493 837~-381 837,-321 837~-192 697~-44 574,-41
A	615	308,-632 187,-269 429,-269	257,-729 358,-729 608,0 516,0 456,-187 160,-187 101,0 7,0
B	617	177,-348 177,-81 319,-81 391~-81 460~-147 460,-215 460~-283 391~-348 319,-348	177,-648 177,-428 309,-428 374~-428 438~-482 438,-538 438~-593 374~-648 309,-648	88,-729 315,-729 417~-729 526~-635 526,-549 526~-482 470~-403 416,-393 481~-377 554~-278 554,-204 554~-106 434~0 324,0 88,0
C	628	580,-673 580,-569 535~-615 433~-661 376,-661 264~-661 144~-508 144,-364 144~-220 264~-67 376,-67 433~-67 535~-113 580,-159 580,-56 533~-21 429~14 371,14 222~14 51~-188 51,-364 51~-540 222~-742 371,-742 430~-742 534~-708
D	693	177,-648 177,-81 284,-81 420~-81 546~-218 546,-365 546~-512 420~-648 284,-648	88,-729 271,-729 461~-729 640~-553 640,-365 640~-177 460~0 271,0 88,0
E	568	88,-729 503,-729 503,-646 177,-646 177,-430 490,-430 490,-347 177,-347 177,-83 511,-83 511,0 88,0
F	518	88,-729 465,-729 465,-646 177,-646 177,-431 438,-431 438,-348 177,-348 177,0 88,0
G	697	536,-104 536,-300 391,-300 391,-381 624,-381 624,-68 572~-27 448~14 378,14 224~14 51~-186 51,-364 51~-542 224~-742 378,-742 442~-742 558~-707 606,-673 606,-568 557~-614 446~-661 385,-661 265~-661 144~-512 144,-364 144~-216 265~-67 385,-67 433~-67 506~-85
H	677	88,-729 177,-729 177,-430 500,-430 500,-729 588,-729 588,0 500,0 500,-347 177,-347 177,0 88,0
I	265	88,-729 177,-729 177,0 88,0
J	265	88,-729 177,-729 177,-51 177~81 87~200 -13,200 -46,200 -46,117 -19,117 40~117 88~44 88,-51
K	590	88,-729 177,-729 177,-421 472,-729 586,-729 260,-389 609,0 492,0 177,-351 177,0 88,0
L	501	88,-729 177,-729 177,-83 497,-83 497,0 88,0
M	776	88,-729 221,-729 388,-233 556,-729 688,-729 688,0 602,0 602,-640 433,-140 344,-140 174,-640 174,0 88,0
N	673	88,-729 208,-729 499,-119 499,-729 585,-729 585,0 465,0 174,-610 174,0 88,0
O	708	354,-662 258~-662 144~-502 144,-364 144~-226 258~-66 354,-66 451~-66 564~-226 564,-364 564~-502 451~-662	354,-742 493~-742 658~-537 658,-364 658~-191 493~14 354,14 216~14 51~-191 51,-364 51~-537 216~-742
P	542	177,-648 177,-374 289,-374 351~-374 418~-445 418,-511 418~-577 351~-648 289,-648	88,-729 289,-729 399~-729 512~-618 512,-511 512~-403 399~-293 289,-293 177,-293 177,0 88,0
Q	708	354,-662 258~-662 144~-502 144,-364 144~-226 258~-66 354,-66 451~-66 564~-226 564,-364 564~-502 451~-662	479,-13 596,129 489,129 392,12 377~13 362~14 354,14 216~14 51~-191 51,-364 51~-537 216~-742 354,-742 493~-742 658~-537 658,-364 658~-237 566~-56
R	625	399,-342 428~-331 482~-261 509,-199 600,0 504,0 420,-187 388~-260 327~-308 274,-308 177,-308 177,0 88,0 88,-729 289,-729 401~-729 512~-625 512,-519 512~-450 455~-359	177,-648 177,-389 289,-389 353~-389 418~-455 418,-519 418~-583 353~-648 289,-648
S	571	481,-705 481,-609 431~-636 341~-662 300,-662 227~-662 148~-600 148,-542 148~-494 201~-444 274,-429 327,-417 427~-396 521~-290 521,-201 521~-95 394~14 270,14 223~14 118~-9 62,-32 62,-134 116~-100 220~-66 270,-66 346~-66 429~-132 429,-194 429~-248 369~-308 301,-323 248,-335 148~-357 60~-451 60,-534 60~-631 182~-742 290,-742 336~-742 432~-724
T	549	-2,-729 552,-729 552,-646 319,-646 319,0 230,0 230,-646 -2,-646
U	659	78,-729 167,-729 167,-286 167~-169 244~-66 330,-66 415~-66 491~-169 491,-286 491,-729 581,-729 581,-274 581~-131 454~14 330,14 205~14 78~-131 78,-274
V	615	257,0 7,-729 100,-729 308,-115 516,-729 608,-729 358,0
W	890	30,-729 120,-729 257,-113 395,-729 495,-729 633,-113 771,-729 860,-729 696,0 584,0 446,-633 306,0 194,0
X	616	57,-729 152,-729 315,-458 479,-729 574,-729 363,-379 588,0 493,0 309,-310 123,0 27,0 261,-389
Y	549	-2,-729 94,-729 275,-429 456,-729 552,-729 319,-347 319,0 230,0 230,-347
Z	616	51,-729 566,-729 566,-654 151,-83 576,-83 576,0 41,0 41,-75 455,-646 51,-646
[	351	77,-760 264,-760 264,-690 158,-690 158,62 264,62 264,132 77,132
\	303	75,-729 303,93 229,93 0,-729
]	351	274,-760 274,132 87,132 87,62 192,62 192,-690 87,-690 87,-760
^	754	420,-729 659,-457 570,-457 377,-650 184,-457 95,-457 334,-729
_	450	459,166 459,236 -9,236 -9,166
`	450	161,-800 285,-617 218,-617 75,-800
a	551	309,-275 210~-275 135~-225 135,-165 135~-117 191~-61 240,-61 308~-61 389~-167 389,-255 389,-275	470,-312 470,0 389,0 389,-83 361~-33 279~14 219,14 143~14 54~-80 54,-159 54~-251 165~-345 275,-345 389,-345 389,-354 389~-416 315~-484 249,-484 207~-484 127~-461 90,-439 90,-522 134~-541 218~-560 257,-560 364~-560 470~-437
b	571	438,-273 438~-372 365~-485 301,-485 236~-485 163~-372 163,-273 163~-174 236~-61 301,-61 365~-61 438~-174	163,-464 188~-513 266~-560 320,-560 410~-560 522~-402 522,-273 522~-144 410~14 320,14 266~14 188~-33 163,-82 163,0 82,0 82,-760 163,-760
c	495	439,-526 439,-442 405~-463 336~-484 301,-484 222~-484 135~-373 135,-273 135~-173 222~-62 301,-62 336~-62 405~-83 439,-104 439,-21 405~-3 333~14 292,14 181~14 50~-141 50,-273 50~-407 182~-560 297,-560 334~-560 406~-543
d	571	409,-464 409,-760 490,-760 490,0 409,0 409,-82 383~-33 306~14 251,14 162~14 50~-144 50,-273 50~-402 162~-560 251,-560 306~-560 383~-513	133,-273 133~-174 207~-61 271,-61 335~-61 409~-174 409,-273 409~-372 335~-485 271,-485 207~-485 133~-372
e	554	506,-296 506,-252 134,-252 139~-159 229~-62 310,-62 356~-62 444~-87 487,-113 487,-28 443~-7 352~14 305,14 187~14 50~-138 50,-268 50~-402 180~-560 291,-560 390~-560 506~-418	425,-322 424~-396 352~-484 292,-484 224~-484 143~-399 137,-322
f	316	334,-760 334,-685 257,-685 213~-685 179~-646 179,-595 179,-547 312,-547 312,-477 179,-477 179,0 98,0 98,-477 21,-477 21,-547 98,-547 98,-585 98~-676 174~-760 257,-760
g	571	409,-280 409~-377 336~-485 271,-485 206~-485 133~-377 133,-280 133~-183 206~-75 271,-75 336~-75 409~-183	490,-68 490~72 378~208 263,208 220~208 145~194 109,179 109,92 145~113 214~134 250,134 330~134 409~42 409,-52 409,-96 384~-48 306~0 251,0 160~0 50~-153 50,-280 50~-407 160~-560 251,-560 306~-560 384~-512 409,-464 409,-547 490,-547
h	570	494,-330 494,0 413,0 413,-327 413~-405 358~-482 304,-482 239~-482 163~-389 163,-309 163,0 82,0 82,-760 163,-760 163,-462 192~-511 271~-560 322,-560 407~-560 494~-443
i	250	85,-547 166,-547 166,0 85,0	85,-760 166,-760 166,-646 85,-646
j	250	85,-547 166,-547 166,10 166~114 94~208 15,208 -16,208 -16,132 5,132 51~132 85~84 85,10	85,-760 166,-760 166,-646 85,-646
k	521	82,-760 163,-760 163,-311 404,-547 508,-547 247,-291 519,0 413,0 163,-267 163,0 82,0
l	250	85,-760 166,-760 166,0 85,0
m	876	468,-442 499~-502 583~-560 640,-560 717~-560 800~-440 800,-330 800,0 719,0 719,-327 719~-406 669~-482 617,-482 555~-482 481~-389 481,-309 481,0 400,0 400,-327 400~-406 350~-482 298,-482 236~-482 163~-389 163,-309 163,0 82,0 82,-547 163,-547 163,-462 191~-512 268~-560 321,-560 375~-560 450~-500
n	570	494,-330 494,0 413,0 413,-327 413~-405 358~-482 304,-482 239~-482 163~-389 163,-309 163,0 82,0 82,-547 163,-547 163,-462 192~-511 271~-560 322,-560 407~-560 494~-443
o	550	275,-484 210~-484 135~-371 135,-273 135~-175 210~-62 275,-62 340~-62 416~-175 416,-273 416~-370 340~-484	275,-560 381~-560 501~-408 501,-273 501~-139 381~14 275,14 169~14 50~-139 50,-273 50~-408 169~-560
p	571	163,-82 163,208 82,208 82,-547 163,-547 163,-464 188~-513 266~-560 320,-560 410~-560 522~-402 522,-273 522~-144 410~14 320,14 266~14 188~-33	438,-273 438~-372 365~-485 301,-485 236~-485 163~-372 163,-273 163~-174 236~-61 301,-61 365~-61 438~-174
q	571	133,-273 133~-174 207~-61 271,-61 335~-61 409~-174 409,-273 409~-372 335~-485 271,-485 207~-485 133~-372	409,-82 383~-33 306~14 251,14 162~14 50~-144 50,-273 50~-402 162~-560 251,-560 306~-560 383~-513 409,-464 409,-547 490,-547 490,208 409,208
r	370	370,-463 356~-472 324~-480 305,-480 236~-480 163~-381 163,-288 163,0 82,0 82,-547 163,-547 163,-462 188~-512 271~-560 329,-560 337~-560 357~-558 370,-555
s	469	398,-531 398,-446 364~-465 291~-485 251,-485 191~-485 130~-444 130,-403 130~-372 174~-336 239,-320 266,-313 353~-292 425~-218 425,-151 425~-75 316~14 222,14 182~14 96~-3 49,-20 49,-113 94~-87 181~-61 223,-61 280~-61 342~-104 342,-144 342~-181 297~-220 222,-238 194,-245 119~-263 52~-335 52,-399 52~-476 151~-560 241,-560 286~-560 365~-545
t	353	165,-702 165,-547 332,-547 332,-477 165,-477 165,-180 165~-113 198~-75 248,-75 332,-75 332,0 248,0 155~0 83~-78 83,-180 83,-477 24,-477 24,-547 83,-547 83,-702
u	570	77,-216 77,-547 157,-547 157,-219 157~-142 212~-64 266,-64 332~-64 408~-157 408,-237 408,-547 489,-547 489,0 408,0 408,-84 378~-34 301~14 249,14 165~14 77~-103
v	532	27,-547 112,-547 266,-88 420,-547 506,-547 321,0 211,0
w	736	38,-547 119,-547 220,-120 320,-547 416,-547 517,-120 617,-547 698,-547 569,0 474,0 368,-448 262,0 167,0
x	532	494,-547 316,-281 503,0 408,0 265,-215 121,0 26,0 217,-286 42,-547 138,-547 268,-352 398,-547
y	532	290,51 255~148 190~208 136,208 71,208 71,133 119,133 152~133 189~98 211,32 226,-9 27,-547 112,-547 266,-119 420,-547 506,-547
z	472	50,-547 434,-547 434,-465 130,-72 434,-72 434,0 39,0 39,-82 343,-475 50,-475
{	572	460,93 460,163 433,163 323~163 249~91 249,-17 249,-134 249~-208 202~-264 139,-264 112,-264 112,-334 139,-334 202~-334 249~-390 249,-463 249,-580 249~-688 323~-760 433,-760 460,-760 460,-690 430,-690 368~-690 331~-647 331,-578 331,-457 331~-380 291~-311 242,-299 291~-286 331~-216 331,-140 331,-19 331~50 368~93 430,93
|	303	189,-764 189,236 114,236 114,-764
}	572	112,93 143,93 205~93 242~51 242,-19 242,-140 242~-216 282~-286 331,-299 282~-311 242~-380 242,-457 242,-578 242~-647 205~-690 143,-690 112,-690 112,-760 140,-760 250~-760 323~-688 323,-580 323,-463 323~-390 371~-334 433,-334 460,-334 460,-264 433,-264 371~-264 323~-208 323,-134 323,-17 323~91 250~163 140,163 112,163
~	754	659,-399 659,-312 613~-273 534~-240 491,-240 443~-240 379,-269 374~-271 372,-272 369~-273 362,-276 294~-306 253,-306 214~-306 139~-269 95,-228 95,-315 142~-354 220~-387 263,-387 311~-387 376,-358 380~-356 382,-355 386~-354 392,-351 460~-321 501,-321 539~-321 613~-358
¡	360	225,-423 136,-423 136,-547 225,-547	225,182 136,182 136,-138 145,-312 216,-312 225,-138
¢	572	298,-64 298,-482 233~-473 161~-363 161,-273 161~-183 233~-72	465,-526 465,-442 433~-462 373~-482 343,-484 343,-62 374~-64 434~-85 465,-104 465,-21 437~-6 376~11 343,14 343,153 298,153 298,12 192~2 76~-147 76,-273 76~-399 192~-548 298,-559 298,-699 343,-699 343,-559 375~-557 436~-541
£	572	484,-713 484,-624 451~-644 391~-664 364,-664 299~-664 248~-588 248,-485 248,-380 420,-380 420,-310 248,-310 248,-83 493,-83 493,0 57,0 57,-83 160,-83 160,-310 73,-310 73,-380 160,-380 160,-496 160~-624 254~-742 356,-742 383~-742 450~-727
¤	572	392,-485 482,-587 533,-531 442,-430 458~-401 474~-343 474,-313 474~-282 458~-226 440,-198 532,-97 481,-42 391,-143 365~-124 314~-105 287,-105 262~-105 209~-123 182,-141 91,-40 42,-96 132,-197 116~-227 100~-285 100,-313 100~-344 116~-401 133,-428 42,-529 93,-585 184,-484 208~-503 259~-521 287,-521 313~-521 365~-503	405,-314 405~-369 337~-444 287,-444 238~-444 168~-369 168,-314 168~-258 237~-182 287,-182 336~-182 405~-259
¥	572	512,-222 331,-222 331,0 242,0 242,-222 60,-222 60,-282 242,-282 242,-307 205,-383 60,-383 60,-443 175,-443 36,-729 120,-729 286,-387 452,-729 536,-729 396,-443 512,-443 512,-383 367,-383 330,-307 330,-282 512,-282
¦	303	189,-199 189,171 114,171 114,-199	189,-699 189,-329 114,-329 114,-699
§	450	167,-457 139~-435 112~-391 112,-368 112~-331 173~-266 283,-200 310~-222 337~-267 337,-289 337~-326 274~-392	364,-714 364,-634 328~-653 265~-672 240,-672 198~-672 150~-633 150,-598 150~-554 241,-498 252~-491 258,-487 351~-429 409~-354 409,-304 409~-260 368~-192 327,-166 354~-141 380~-87 380,-56 380~13 290~95 214,95 182~95 114~81 76,67 76,-13 114~6 179~25 204,25 249~25 299~-16 299,-53 299~-103 202,-163 191,-170 97~-229 41~-303 41,-353 41~-397 81~-467 121,-491 95~-513 69~-567 69,-601 69~-665 157~-742 230,-742 262~-742 330~-728
¨	450	266,-758 355,-758 355,-659 266,-659	95,-758 184,-758 184,-659 95,-659
©	900	450,-725 517~-725 632~-671 680,-618 728~-565 775~-437 775,-362 775~-288 728~-160 680,-107 632~-54 517~0 450,0 383~0 268~-54 220,-107 172~-160 125~-288 125,-362 125~-437 172~-565 220,-618 268~-671 383~-725	450,-675 393~-675 293~-629 252,-583 210~-537 168~-425 168,-362 168~-299 210~-188 252,-142 293~-96 393~-50 450,-50 508~-50 608~-96 649,-142 690~-188 731~-298 731,-362 731~-427 689~-538 649,-583 608~-629 508~-675	582,-555 582,-492 552~-508 495~-524 466,-524 401~-524 327~-438 327,-362 327~-284 402~-199 471,-199 499~-199 552~-214 582,-231 582,-169 552~-155 492~-141 461,-141 366~-141 256~-260 256,-362 256~-464 366~-582 461,-582 493~-582 553~-568
ª	424	61,-289 363,-289 363,-229 61,-229	362,-569 362,-350 297,-350 297,-405 278~-374 214~-341 174,-341 117~-341 51~-407 51,-462 51~-528 134~-595 217,-595 297,-595 297,-597 297~-642 246~-686 194,-686 167~-686 107~-669 77,-653 77,-715 109~-729 173~-742 204,-742 284~-742 362~-656	241,-539 170~-539 115~-506 115,-468 115~-437 158~-399 194,-399 240~-399 297~-469 297,-525 297,-539
«	550	466,-517 466,-424 334,-293 466,-162 466,-69 260,-273 260,-313	275,-517 275,-424 143,-293 275,-162 275,-69 69,-273 69,-313
¬	754	95,-421 659,-421 659,-140 585,-140 585,-338 95,-338
­	325	44,-314 281,-314 281,-234 44,-234
®	900	450,-675 393~-675 293~-629 252,-583 210~-537 168~-425 168,-362 168~-299 210~-188 252,-142 293~-96 393~-50 450,-50 508~-50 608~-96 649,-142 690~-188 731~-298 731,-362 731~-427 689~-538 649,-583 608~-629 508~-675	450,-725 517~-725 632~-671 680,-618 728~-565 775~-437 775,-362 775~-288 728~-160 680,-107 632~-54 517~0 450,0 383~0 268~-54 220,-107 172~-160 125~-288 125,-362 125~-437 172~-565 220,-618 268~-671 383~-725	438,-523 384,-523 384,-388 438,-388 486~-388 525~-418 525,-455 525~-492 486~-523	441,-573 519~-573 595~-515 595,-456 595~-414 549~-359 507,-351 517~-347 547~-310 567,-274 627,-165 552,-165 495,-267 469~-314 437~-339 413,-339 384,-339 384,-165 316,-165 316,-573
¯	450	94,-745 356,-745 356,-673 94,-673
°	450	225,-679 190~-679 142~-625 142,-586 142~-547 190~-494 225,-494 260~-494 309~-547 309,-586 309~-625 260~-679	225,-742 253~-742 305~-718 324,-696 344~-674 364~-618 364,-586 364~-521 283~-432 224,-432 165~-432 86~-520 86,-586 86~-651 167~-742
±	754	414,-627 414,-438 659,-438 659,-355 414,-355 414,-166 340,-166 340,-355 95,-355 95,-438 340,-438 340,-627	95,-83 659,-83 659,0 95,0
²	360	118,-382 304,-382 304,-326 42,-326 42,-380 56~-395 84,-422 235~-571 235,-617 235~-649 189~-689 152,-689 129~-689 76~-672 44,-655 44,-715 78~-729 136~-742 161,-742 225~-742 301~-678 301,-625 301~-557 156,-418 131~-395
³	360	230,-547 271~-538 315~-485 315,-445 315~-384 231~-319 154,-319 129~-319 74~-329 43,-339 43,-398 66~-385 118~-372 147,-372 195~-372 248~-411 248,-445 248~-481 200~-518 152,-518 114,-518 114,-571 156,-571 197~-571 239~-602 239,-631 239~-659 195~-689 154,-689 136~-689 91~-680 56,-669 56,-725 88~-733 144~-742 168,-742 231~-742 306~-685 306,-636 306~-603 266~-556
´	450	286,-800 374,-800 230,-616 163,-616
µ	572	77,208 77,-547 157,-547 157,-207 157~-136 218~-64 277,-64 342~-64 408~-146 408,-228 408,-547 489,-547 489,-126 489~-97 504~-69 521,-69 524~-69 538~-74 551,-80 551,-8 533~3 500~14 485,14 455~14 419~-24 412,-63 390~-24 327~14 283,14 239~14 176~-24 157,-62 157,208
¶	572	278,-729 475,-729 475,96 413,96 413,-669 330,-669 330,96 267,96 267,-317 173~-325 69~-433 69,-523 69~-616 184~-729
·	286	96,-409 189,-409 189,-285 96,-285
¸	450	262,0 286~30 310~82 310,105 310~148 257~193 205,193 185~193 147~187 128,181 128,117 143~125 175~133 196,133 222~133 248~109 248,87 248~72 229~30 209,0
¹	360	68,-380 158,-380 158,-678 60,-658 60,-715 161,-734 222,-734 222,-380 312,-380 312,-326 68,-326
º	424	61,-289 363,-289 363,-229 61,-229	212,-742 291~-742 381~-634 381,-541 381~-448 291~-341 212,-341 134~-341 42~-448 42,-541 42~-634 134~-742	212,-686 166~-686 111~-607 111,-541 111~-476 167~-398 212,-398 258~-398 313~-476 313,-541 313~-608 259~-686
»	550	85,-517 291,-313 291,-273 85,-69 85,-162 217,-293 85,-424	275,-517 481,-313 481,-273 275,-69 275,-162 408,-293 275,-424
¼	872	use ¹ 0,0	use part2896 511,326	use part2855 361,0
½	872	use ¹ 0,0	use ² 511,326	use part2855 361,0
¾	872	use ³ 0,0	use part2896 511,326	use part2855 361,0
¿	478	220,-351 303,-351 303,-275 303~-226 279~-162 239,-120 200,-77 174~-51 152~-5 152,19 152~62 209~116 257,116 292~116 371~82 413,49 413,141 372~169 288~196 242,196 161~196 63~102 63,24 63~-13 95~-80 134,-122 173,-164 194~-187 210~-213 214,-225 217~-235 220~-265 220,-291	306,-423 217,-423 217,-547 306,-547
À	615	use A 0,0	use part5925 533,-182
Á	615	use A 0,0	use part5923 533,-182
Â	615	use A 0,0	use part5926 533,-182
Ã	615	use A 0,0	use part5924 533,-182
Ä	615	use A 0,0	use part5922 533,-182
Å	615	375,-794 375~-825 335~-868 308,-868 279~-868 241~-826 241,-794 241~-763 280~-720 308,-720 335~-720 375~-763	308,-632 188,-269 428,-269	241,-682 214~-702 187~-758 187,-794 187~-850 257~-928 308,-928 358~-928 429~-850 429,-794 429~-760 401~-702 375,-682 608,0 516,0 456,-187 160,-187 101,0 7,0
Æ	876	811,-729 811,-646 485,-646 485,-430 798,-430 798,-347 485,-347 485,-83 819,-83 819,0 396,0 396,-187 164,-187 94,0 3,0 278,-729	339,-652 194,-269 396,-269 396,-652
Ç	628	use C 0,0	use ¸ 132,0
È	568	use E 0,0	use part5925 520,-182
É	568	use E 0,0	use part5923 520,-182
Ê	568	use E 0,0	use part5926 520,-182
Ë	568	use E 0,0	use part5922 520,-182
Ì	265	use I 0,0	use part5925 358,-182
Í	265	use I 0,0	use part5923 358,-182
Î	265	use I 0,0	use part5926 358,-182
Ï	265	use I 0,0	use part5922 358,-182
Ð	697	93,-729 275,-729 466~-729 644~-553 644,-365 644~-177 465~0 275,0 93,0 93,-342 4,-342 4,-412 93,-412	182,-648 182,-412 330,-412 330,-342 182,-342 182,-81 289,-81 424~-81 551~-218 551,-365 551~-512 424~-648 289,-648
Ñ	673	use N 0,0	use part5924 562,-182
Ò	708	use O 0,0	use part5925 580,-182
Ó	708	use O 0,0	use part5923 580,-182
Ô	708	use O 0,0	use part5926 580,-182
Õ	708	use O 0,0	use part5924 580,-182
Ö	708	use O 0,0	use part5922 580,-182
×	754	631,-537 430,-313 631,-90 579,-31 377,-255 175,-31 124,-90 324,-313 124,-537 175,-596 377,-372 579,-596
Ø	708	530,-543 215,-130 242~-99 313~-66 354,-66 451~-66 564~-226 564,-364 564~-418 547~-508	494,-598 467~-629 396~-662 354,-662 258~-662 144~-502 144,-364 144~-309 161~-217 178,-184	120,-107 85~-157 51~-286 51,-364 51~-537 216~-742 354,-742 412~-742 509~-705 547,-668 618,-761 663,-718 588,-621 623~-571 658~-441 658,-364 658~-191 493~14 354,14 298~14 201~-22 161,-59 90,34 45,-9
Ù	659	use U 0,0	use part5925 555,-182
Ú	659	use U 0,0	use part5923 555,-182
Û	659	use U 0,0	use part5926 555,-182
Ü	659	use U 0,0	use part5922 555,-182
Ý	549	use Y 0,0	use part5923 500,-182
Þ	544	88,-729 177,-729 177,-600 289,-600 399~-600 512~-490 512,-383 512~-275 399~-165 289,-165 177,-165 177,0 88,0	177,-519 177,-246 289,-246 351~-246 418~-317 418,-383 418~-448 351~-519 289,-519
ß	567	82,-555 82~-653 187~-760 283,-760 374~-760 470~-646 472,-537 405~-533 332~-477 332,-430 332~-407 357~-368 385,-347 411,-329 483~-277 525~-208 525,-159 525~-75 427~14 334,14 306~14 246~2 214,-10 214,-90 249~-75 311~-61 339,-61 390~-61 443~-107 443,-152 443~-183 417~-224 373,-254 332,-281 290~-310 252~-375 252,-420 252~-482 325~-566 392,-580 388~-630 331~-685 281,-685 224~-685 164~-617 164,-553 164,0 82,0
à	551	use a 0,0	use ` 36,0
á	551	use a 0,0	use ´ 36,0
â	551	use a 0,0	use part648 36,0
ã	551	use a 0,0	use part670 36,0
ä	551	use a 0,0	use ¨ 36,0
å	551	use a 0,0	use part668 36,0
æ	883	755,-322 754~-396 682~-484 622,-484 555~-484 473~-399 467,-322	438,-470 470~-514 563~-560 621,-560 720~-560 836~-418 836,-296 836,-252 464,-252 470~-159 560~-61 640,-61 686~-61 773~-87 817,-113 817,-28 773~-7 682~14 635,14 562~14 453~-45 419,-103 387~-44 292~14 229,14 146~14 54~-77 54,-159 54~-251 165~-345 275,-345 389,-345 389,-354 389~-416 315~-484 249,-484 207~-484 127~-461 90,-439 90,-522 134~-541 218~-560 257,-560 320~-560 414~-513	309,-275 210~-275 135~-225 135,-165 135~-117 191~-61 240,-61 308~-61 389~-167 389,-255 389,-275
ç	495	use c 0,0	use ¸ 63,0
è	554	use e 0,0	use ` 61,0
é	554	use e 0,0	use ´ 61,0
ê	554	use e 0,0	use part648 61,0
ë	554	use e 0,0	use ¨ 61,0
ì	250	use ` -100,0	use ı 0,0
í	250	use ´ -100,0	use ı 0,0
î	250	use ı 0,0	use part648 -100,0
ï	250	use ı 0,0	use ¨ -100,0
ð	550	368,-447 346~-455 308~-463 290,-463 216~-463 135~-357 135,-262 135~-170 211~-62 275,-62 339~-62 416~-170 416,-262 416~-322 392~-414	396,-557 451~-487 501~-347 501,-262 501~-138 376~14 275,14 174~14 50~-138 50,-262 50~-384 171~-536 268,-536 276~-536 299~-534 317,-531 248,-619 107,-567 93,-615 216,-660 137,-760 237,-760 292,-689 439,-743 454,-696 324,-648
ñ	570	use n 0,0	use part670 67,0
ò	550	use o 0,0	use ` 51,0
ó	550	use o 0,0	use ´ 51,0
ô	550	use o 0,0	use part648 51,0
õ	550	use o 0,0	use part670 51,0
ö	550	use o 0,0	use ¨ 51,0
÷	754	323,-554 431,-554 431,-434 323,-434	323,-193 431,-193 431,-73 323,-73	95,-355 659,-355 659,-272 95,-272
ø	550	397,-391 184,-102 202~-82 247~-62 275,-62 340~-62 416~-175 416,-273 416~-312 407~-369	367,-444 348~-464 303~-484 275,-484 209~-484 135~-369 135,-266 135~-231 143~-177 152,-155	97,-81 73~-119 50~-215 50,-273 50~-408 169~-560 275,-560 316~-560 386~-535 416,-510 477,-592 519,-553 455,-466 478~-428 501~-332 501,-273 501~-139 381~14 275,14 233~14 163~-11 135,-36 74,46 32,8
ù	570	use u 0,0	use ` 54,0
ú	570	use u 0,0	use ´ 54,0
û	570	use u 0,0	use part648 54,0
ü	570	use u 0,0	use ¨ 54,0
ý	532	use y 0,0	use ´ 42,0
þ	571	163,-82 163,208 82,208 82,-760 163,-760 163,-464 188~-513 266~-560 320,-560 410~-560 522~-402 522,-273 522~-144 410~14 320,14 266~14 188~-33	438,-273 438~-372 365~-485 301,-485 236~-485 163~-372 163,-273 163~-174 236~-61 301,-61 365~-61 438~-174
ÿ	532	use y 0,0	use ¨ 42,0
Ā	615	use ¯ 83,-154	use A 0,0
ā	551	use ¯ 33,0	use a 0,0
Ă	615	use part666 90,-161	use A 0,0
ă	551	use part666 35,20	use a 0,0
Ą	615	use A 0,0	use part669 325,0
ą	551	use a 0,0	use part669 196,0
Ć	628	use C 0,0	use part5923 582,-182
ć	495	use c 0,0	use ´ 60,0
Ĉ	628	use part5926 596,-182	use C 0,0
ĉ	495	use c 0,0	use part648 72,0
Ċ	628	use part5930 596,-182	use C 0,0
ċ	495	use part696 522,0	use c 0,0
Č	628	use C 0,0	use part5927 582,-182
č	495	use c 0,0	use part649 60,0
Ď	693	use part5927 554,-182	use D 0,0
ď	571	use d 0,0	use part5921 571,0
Đ	697	use Ð 0,0
đ	571	409,-464 409,-627 266,-627 266,-688 409,-688 409,-760 490,-760 490,-688 557,-688 557,-627 490,-627 490,0 409,0 409,-82 383~-33 306~14 251,14 162~14 50~-144 50,-273 50~-402 162~-560 251,-560 306~-560 383~-513	133,-273 133~-174 207~-61 271,-61 335~-61 409~-174 409,-273 409~-372 335~-485 271,-485 207~-485 133~-372
Ē	568	use E 0,0	use ¯ 71,-155
ē	554	use ¯ 66,0	use e 0,0
Ĕ	568	use part5929 521,-182	use E 0,0
ĕ	554	use part666 66,0	use e 0,0
Ė	568	use part5930 520,-182	use E 0,0
ė	554	use part696 516,0	use e 0,0
Ę	568	use E 0,0	use part669 202,0
ę	554	use e 0,0	use part669 165,0
Ě	568	use E 0,0	use part5927 523,-179
ě	554	use e 0,0	use part649 65,2
Ĝ	697	use part5926 603,-182	use G 0,0
ĝ	571	use part648 46,0	use g 0,0
Ğ	697	use G 0,0	use part5929 574,-182
ğ	571	use g 0,0	use part666 61,0
Ġ	697	use part5930 603,-182	use G 0,0
ġ	571	use part696 497,0	use g 0,0
Ģ	697	use part727 604,9	use G 0,0
ģ	571	use part707 436,-131	use g 0,0
Ĥ	677	use part5926 563,-182	use H 0,0
ĥ	570	use part5926 347,-182	use h 0,0
Ħ	824	162,-729 251,-729 251,-620 573,-620 573,-729 662,-729 662,-620 736,-620 736,-540 662,-540 662,0 573,0 573,-347 251,-347 251,0 162,0 162,-540 88,-540 88,-620 162,-620	251,-540 251,-430 573,-430 573,-540
ħ	625	520,-330 520,0 439,0 439,-327 439~-405 385~-482 330,-482 265~-482 189~-389 189,-309 189,0 107,0 107,-620 53,-620 53,-700 107,-700 107,-760 189,-760 189,-700 344,-700 344,-620 189,-620 189,-462 218~-511 297~-560 348,-560 433~-560 520~-443
Ĩ	265	use part5924 358,-182	use I 0,0
ĩ	250	use part670 -100,0	use ı 0,0
Ī	265	use ¯ -92,-154	use I 0,0
ī	250	use ¯ -100,0	use ı 0,0
Ĭ	265	use part5929 358,-182	use I 0,0
ĭ	250	use part666 -100,0	use ı 0,0
Į	265	use part669 -68,0	use I 0,0
į	250	use part669 -80,0	use i 0,0
İ	265	use I 0,0	use part5930 358,-182
ı	250	85,-547 166,-547 166,0 85,0
Ĳ	531	use J 266,0	use I 0,0
ĳ	500	use j 250,0	use i 0,0
Ĵ	265	use part5926 358,-182	use J 0,0
ĵ	250	use part648 -100,0	use part505 0,0
Ķ	590	use part727 574,-5	use K 0,0
ķ	521	use part727 526,-5	use k 0,0
ĸ	521	82,-547 163,-547 163,-310 404,-547 508,-547 247,-290 519,0 413,0 163,-266 163,0 82,0
Ĺ	501	use part5923 386,-183	use L 0,0
ĺ	250	use part5923 377,-183	use l 0,0
Ļ	501	use part727 518,-5	use L 0,0
ļ	250	use part727 351,-5	use l 0,0
Ľ	501	use part5921 295,30	use L 0,0
ľ	337	use part5921 250,-1	use l 0,0
Ŀ	501	use · 247,-58	use L 0,0
ŀ	308	use · 94,-56	use l 0,0
Ł	505	93,-729 182,-729 182,-428 319,-535 354,-481 182,-347 182,-83 501,-83 501,0 93,0 93,-279 28,-227 -6,-281 93,-358
ł	255	87,-760 168,-760 168,-466 223,-510 257,-458 168,-389 168,0 87,0 87,-325 33,-282 1,-334 87,-403
Ń	673	use part5923 537,-183	use N 0,0
ń	570	use ´ 29,-3	use n 0,0
Ņ	673	use part727 562,-5	use N 0,0
ņ	570	use part727 514,-5	use n 0,0
Ň	673	use N 0,0	use part5927 558,-175
ň	570	use n 0,0	use part649 62,0
ŉ	732	use n 150,0	use part638 12,0
Ŋ	673	485,-437 485~-646 350,-646 271~-646 177~-521 177,-413 177,0 88,0 88,-729 177,-729 177,-611 211~-677 257,-709 304~-742 371,-742 471~-742 573~-586 573,-436 573,10 573~114 538,161 502~208 422,208 384,208 384,132 406,132 451~132 485~88 485,10
ŋ	570	494,-330 494,10 494~114 458,161 422~208 343,208 231,208 231,132 333,132 380~132 396,108 413~84 413,10 413,-327 413~-405 358~-482 304,-482 239~-482 163~-389 163,-309 163,0 82,0 82,-547 163,-547 163,-462 192~-511 231,-536 271~-560 322,-560 407~-560 450,-502 494~-443
Ō	708	use ¯ 130,-154	use O 0,0
ō	550	use ¯ 51,0	use o 0,0
Ŏ	708	use part5929 580,-182	use O 0,0
ŏ	550	use part666 51,0	use o 0,0
Ő	708	use part5931 580,-182	use O 0,0
ő	550	use part671 70,0	use o 0,0
Œ	962	897,-729 897,-646 571,-646 571,-430 884,-430 884,-347 571,-347 571,-83 905,-83 905,0 438,0 247~0 51~-186 51,-365 51~-543 247~-729 438,-729	482,-646 426,-646 285~-646 144~-506 144,-365 144~-224 285~-83 426,-83 482,-83
œ	920	792,-322 791~-396 719~-484 659,-484 591~-484 510~-399 504,-322	873,-296 873,-252 501,-252 507~-159 596~-62 677,-62 723~-62 811~-87 854,-113 854,-28 811~-7 719~14 672,14 602~14 496~-40 460,-93 429~-39 337~14 275,14 169~14 50~-139 50,-273 50~-408 169~-560 275,-560 337~-560 430~-506 459,-453 493~-505 595~-560 658,-560 757~-560 873~-418	275,-484 210~-484 135~-371 135,-273 135~-175 210~-62 275,-62 340~-62 416~-175 416,-273 416~-370 340~-484
Ŕ	625	use part5923 516,-183	use R 0,0
ŕ	370	use ´ 29,-3	use r 0,0
Ŗ	625	use part727 569,-5	use R 0,0
ŗ	370	use part727 348,-5	use r 0,0
Ř	625	use R 0,0	use part5927 505,-175
ř	370	use r 0,0	use part649 12,0
Ś	571	use part5923 516,-183	use S 0,0
ś	469	use ´ 29,-3	use s 0,0
Ŝ	571	use part5926 515,-182	use S 0,0
ŝ	469	use part648 16,0	use s 0,0
Ş	571	use S 0,0	use ¸ 61,0
ş	469	use s 0,0	use ¸ 10,0
Š	571	use S 0,0	use part5927 511,-182
š	469	use s 0,0	use part701 467,0
Ţ	549	use ¸ 35,0	use T 0,0
ţ	353	use ¸ -14,0	use t 0,0
Ť	549	use T 0,0	use part5927 500,-175
ť	353	use t 0,0	use part5921 249,-55
Ŧ	549	-2,-729 552,-729 552,-646 319,-646 319,-365 436,-365 436,-282 319,-282 319,0 230,0 230,-282 114,-282 114,-365 230,-365 230,-646 -2,-646
ŧ	353	165,-702 165,-547 332,-547 332,-477 165,-477 165,-363 332,-363 332,-294 165,-294 165,-180 165~-113 181,-94 198~-75 248,-75 332,-75 332,0 248,0 155~0 119,-39 83~-78 83,-180 83,-294 24,-294 24,-363 83,-363 83,-477 24,-477 24,-547 83,-547 83,-702
Ũ	659	use part5924 555,-182	use U 0,0
ũ	570	use part670 58,0	use u 0,0
Ū	659	use ¯ 104,-154	use U 0,0
ū	570	use ¯ 58,0	use u 0,0
Ŭ	659	use part5929 555,-182	use U 0,0
ŭ	570	use part666 58,0	use u 0,0
Ů	659	use U 0,0	use part668 105,-51
ů	570	use u 0,0	use part668 55,29
Ű	659	use part5931 555,-182	use U 0,0
ű	570	use part671 77,0	use u 0,0
Ų	659	use U 0,0	use part669 110,0
ų	570	use u 0,0	use part669 242,0
Ŵ	890	use part5926 670,-186	use W 0,0
ŵ	736	use part648 143,-3	use w 0,0
Ŷ	549	use part5926 500,-186	use Y 0,0
ŷ	532	use part648 42,-3	use y 0,0
Ÿ	549	use Y 0,0	use part5922 500,-182
Ź	616	use part5923 516,-183	use Z 0,0
ź	472	use ´ 29,-3	use z 0,0
Ż	616	use part5930 534,-182	use Z 0,0
ż	472	use part696 460,0	use z 0,0
Ž	616	use Z 0,0	use part5927 534,-182
ž	472	use z 0,0	use part649 12,0
ſ	316	179,0 98,0 98,-477 21,-477 21,-547 98,-547 98,-585 98~-676 174~-760 257,-760 334,-760 334,-685 257,-685 213~-685 196,-666 179~-646 179,-595
Ș	571	use part727 502,0	use S 0,0
ș	469	use part727 469,0	use s 0,0
Ț	549	use part727 486,0	use T 0,0
ț	353	use part727 450,0	use t 0,0
΄	450	286,-800 374,-800 230,-616 163,-616
΅	450	use ¨ 0,0	use ΄ 0,-178
Ά	623	use ΄ -129,0	use Α 0,0
·	286	use · 0,0
Έ	671	use ΄ -174,0	use Ε 103,0
Ή	784	use ΄ -169,0	use Η 100,0
Ί	367	use ΄ -171,0	use Ι 103,0
Ό	731	use ΄ -169,0	use Ο 18,0
Ύ	742	use ΄ -177,0	use Υ 187,0
Ώ	743	use ΄ -179,0	use Ω 24,0
ΐ	304	use ΅ -92,0	use ι 7,0
Α	615	use A 0,0
Β	617	use B 0,0
Γ	501	88,0 88,-729 497,-729 497,-646 177,-646 177,0
Δ	615	308,-632 127,-82 488,-82	7,0 257,-729 358,-729 608,0
Ε	568	use E 0,0
Ζ	616	use Z 0,0
Η	677	use H 0,0
Θ	708	199,-430 509,-430 509,-347 199,-347	354,-662 258~-662 201,-582 144~-502 144,-364 144~-226 258~-66 354,-66 451~-66 508,-146 564~-226 564,-364 564~-502 508,-582 451~-662	354,-742 493~-742 658~-537 658,-364 658~-191 575,-89 493~14 354,14 216~14 133,-88 51~-191 51,-364 51~-537 133,-640 216~-742
Ι	265	use I 0,0
Κ	590	use K 0,0
Λ	615	101,0 7,0 257,-729 358,-729 608,0 516,0 308,-632
Μ	776	use M 0,0
Ν	673	use N 0,0
Ξ	568	134,-430 447,-430 447,-347 134,-347	88,-729 493,-729 493,-646 88,-646	88,-83 493,-83 493,0 88,0
Ο	708	use O 0,0
Π	677	use П 0,0
Ρ	542	use P 0,0
Σ	568	190,-83 511,-83 511,0 88,0 88,-83 299,-388 88,-646 88,-729 503,-729 503,-646 190,-646 401,-390
Τ	549	use T 0,0
Υ	549	use Y 0,0
Φ	708	310,-569 244~-559 201,-517 144~-460 144,-364 144~-268 201,-211 244~-169 310,-159	399,-159 465~-169 508,-211 564~-268 564,-364 564~-460 508,-517 465~-559 399,-569	310,-77 203~-88 134,-153 51~-231 51,-364 51~-496 134,-575 203~-641 310,-651 310,-729 399,-729 399,-651 506~-640 575,-575 658~-496 658,-364 658~-232 575,-153 506~-88 399,-77 399,0 310,0
Χ	616	use X 0,0
Ψ	708	310,0 311~-65 310,-151 216~-151 133,-254 53~-354 51,-529 51,-729 144,-729 144,-529 144~-392 201,-312 250~-243 310,-236 310,-729 399,-729 399,-236 460~-243 508,-312 565~-392 565,-529 565,-729 659,-729 659,-529 656~-354 576,-254 493~-151 399,-151 398~-116 399,0
Ω	688	653,-87 653,0 390,0 390,-87 468~-134 511,-215 555~-296 555,-395 555~-512 497,-583 438~-654 344,-654 249~-654 132~-512 132,-395 132~-296 176,-215 220~-134 298,-87 298,0 34,0 34,-87 174,-87 105~-155 73,-228 42~-300 42,-390 42~-545 125,-642 209~-738 344,-738 477~-738 562,-642 646~-546 646,-395 646~-300 615,-228 583~-156 513,-87
Ϊ	265	use part5922 358,-182	use Ι 0,0
Ϋ	549	use part5922 500,-182	use Υ 0,0
ά	593	use α 0,0	use ΄ 48,0
έ	486	use ΄ 35,0	use ε 0,0
ή	570	use ΄ 87,0	use η 0,0
ί	304	use ι 0,0	use ΄ -82,0
ΰ	521	use υ 0,0	use ΅ 12,0
α	593	372,-254 353,-367 333~-483 254,-483 196~-483 169,-429 135~-362 135,-273 135~-166 167,-114 201~-62 254,-62 313~-62 345,-166	417,-404 460,-547 533,-547 442,-250 460,-144 464~-120 479,-100 498~-76 512,-76 550,-76 550,0 502,0 460~0 424,-41 406~-62 398,-104 378~-50 337,-8 317~12 254,12 151~12 101,-62 50~-139 50,-273 50~-417 105,-484 167~-559 254,-559 391~-559
β	574	166,-34 166,208 84,208 84,-543 84~-766 271,-766 462~-766 462,-578 462~-444 387,-396 510~-352 510,-221 510~10 298,10 205~10	166,-151 214~-66 301,-66 428~-66 428,-220 428~-357 224,-347 224,-430 383~-430 383,-586 383~-693 280,-693 166~-693 166,-541
γ	532	159,-461 266,-123 420,-547 506,-547 307,0 307,208 226,208 226,0 97,-408 78~-470 36,-470 14,-470 14,-547 45,-547 131~-547
δ	550	441,-633 396~-667 292,-667 180~-667 180,-610 180~-565 296,-542 387~-524 439,-469 501~-403 501,-268 501~-139 441,-62 381~14 275,14 170~14 110,-62 50~-139 50,-273 50~-373 110,-453 133~-484 166,-502 98~-541 98,-609 98~-742 292,-742 389~-742 441,-708	227,-478 197~-463 173,-428 135~-373 135,-273 135~-174 172,-118 210~-62 275,-62 340~-62 416~-175 416,-268 416~-365 376,-412 333~-462 278,-468 250~-471
ε	486	174,-295 125~-307 98,-338 72~-370 72,-415 72~-484 122,-522 171~-561 257,-561 291~-561 366~-549 409,-537 409,-456 366~-470 331,-476 295~-482 264,-482 212~-482 182,-460 151~-438 151,-406 151~-372 181,-350 210~-329 261,-329 329,-329 329,-254 264,-254 204~-254 172,-229 138~-202 138,-159 138~-115 175,-88 212~-61 279,-61 319~-61 357,-69 394~-79 425,-97 425,-13 386~0 349,7 312~14 276,14 172~14 115,-30 59~-75 59,-159 59~-212 119~-283
ζ	489	314,-62 372~-62 406,-25 443~14 443,72 443~128 411,167 375~210 304,210 304~173 304,136 334~139 353,117 367~100 367,82 367~56 353,35 339~14 314,14 47~14 47,-261 47~-501 298,-669 64,-669 64,-760 446,-760 446,-669 128~-492 128,-261 128~-62
η	570	494,-330 494,208 413,208 413,-327 413~-405 358~-482 304,-482 239~-482 163~-389 163,-309 163,0 82,0 82,-547 163,-547 163,-462 192~-511 231,-536 271~-560 322,-560 407~-560 450,-502 494~-443
θ	550	415,-347 135,-347 142~-201 172,-139 210~-62 275,-62 341~-62 378,-139 410~-207	414,-430 401~-568 378,-617 340~-694 275,-694 208~-694 173,-618 145~-557 136,-430	275,-768 381~-768 441,-664 501~-561 501,-378 501~-196 441,-93 381~11 275,11 169~11 110,-93 50~-196 50,-378 50~-561 110,-664 169~-768
ι	304	156,-547 156,-193 156~-122 171,-100 187~-76 234,-76 273,-76 273,0 225,0 146~0 109,-47 73~-95 73,-198 73,-547
κ	530	84,-547 167,-547 167,-320 380,-547 478,-547 284,-341 508,0 410,0 228,-282 167,-219 167,0 84,0
λ	532	279,-674 506,0 420,0 282,-404 112,0 27,0 243,-524 210,-621 189~-683 143,-683 100,-683 100,-760 151,-759 251~-757
μ	572	use µ 0,0
ν	502	183,0 33,-547 120,-547 247,-88 299~-148 343,-232 377~-295 378,-350 379~-376 369,-425 356~-483 310,-547 392,-547 392,-547 422~-503 442,-443 460~-387 460,-349 460~-253 401,-168 323~-57 269,0
ξ	501	321,-62 379~-62 414,-25 450~14 450,72 450~128 418,167 382~210 311,210 311~173 311,136 341~139 360,117 374~100 374,82 374~56 360,35 346~14 321,14 47~14 47,-199 47~-346 193,-389 70~-406 70,-533 70~-629 167,-669 76,-669 76,-760 422,-760 422,-669 146~-669 146,-527 146~-434 378,-430 378,-347 127~-357 128,-199 129~-67
ο	550	use o 0,0
π	542	33,-547 504,-547 504,-457 442,-457 442,-121 442~-86 464~-55 488,-55 494~-55 514~-58 517,-58 517,7 501~13 469~19 453,19 400~19 359~-45 359,-131 359,-457 178,-457 178,0 95,0 95,-457 33,-457
ρ	571	121,-449 148~-499 214,-543 240~-560 320,-560 410~-560 522~-402 522,-273 522~-144 410~14 320,14 266~14 188~-33 163,-82 163,208 82,208 82,-268 82~-381	438,-273 438~-372 365~-485 301,-485 236~-485 163~-372 163,-273 163~-174 236~-61 301,-61 365~-61 438~-174
ς	528	299,14 181~14 50~-141 50,-273 50~-407 182~-560 297,-560 334~-560 406~-543 439,-526 439,-442 405~-463 336~-484 301,-484 222~-484 135~-373 135,-273 135~-173 222~-62 299,-62 356~-62 392,-25 429~14 429,72 429~128 396,167 360~210 289,210 289~173 289,136 319~139 338,117 352~100 352,82 352~56 338,35 324~14
σ	570	275,-476 208~-476 173,-422 135~-366 135,-273 135~-175 210~-62 275,-62 340~-62 416~-175 416,-273 416~-362 378,-422 343~-476	275,-547 544,-547 544,-457 454,-457 501~-381 501,-273 501~-139 441,-62 381~14 275,14 169~14 110,-62 50~-139 50,-273 50~-408 110,-484 160~-547
τ	542	326,-100 342~-76 390,-76 429,-76 429,0 380,0 301~0 265,-47 229~-95 229,-198 229,-457 44,-457 44,-547 498,-547 498,-457 312,-457 312,-193 312~-122
υ	521	148,-547 148,-193 148~-127 171,-96 195~-62 242,-62 308~-62 354,-164 380~-221 386,-312 390~-362 376,-425 364~-483 318,-547 399,-547 399,-547 430~-503 450,-443 468~-387 468,-312 468~-188 412,-97 344~15 232,14 153~14 109,-44 66~-102 66,-198 65,-547
φ	593	364,-474 336~-474 336,-403 336,-68 377~-68 419,-119 457~-165 457,-273 457~-375 419,-430 388~-474	364,-551 426~-551 482,-486 542~-417 542,-273 542~-141 482,-62 425~12 336,12 336,208 255,208 255,12 167~12 109,-62 49~-139 49,-273 49~-413 109,-484 154~-537 227,-551 227,-471 198~-460 172,-422 134~-366 134,-273 134~-174 172,-118 206~-68 255,-68 255,-403 255~-551
χ	520	321,122 256,-65 121,208 26,208 217,-178 137,-408 115~-470 47,-470 26,-470 26,-547 57,-546 170~-542 198,-461 264,-274 398,-547 494,-547 303,-161 383,69 405~131 473,131 494,131 494,208 463,207 350~204
ψ	593	255,12 154~-6 107,-53 49~-111 49,-230 49,-547 131,-547 131,-233 131~-144 168,-107 201~-75 255,-68 255,-547 336,-547 336,-68 394~-75 423,-107 460~-148 460,-234 460,-547 542,-547 542,-230 542~-107 484,-54 433~-5 336,12 336,208 255,208
ω	753	242,14 60~14 60,-276 60~-391 127,-547 214,-547 151~-391 151,-273 151~-62 249,-62 338~-62 338,-325 413,-325 413~-62 502,-62 600~-62 600,-273 600~-391 537,-547 624,-547 692~-391 692,-276 692~14 510,14 390~14 376,-132 358~14
ϊ	304	use ι 7,0	use ¨ -92,0
ϋ	521	use ¨ 13,0	use υ 0,0
ό	550	use ΄ 55,0	use ο 0,0
ύ	521	use ΄ 15,0	use υ 0,0
ώ	753	use ω 0,0	use ΄ 151,0
Ѐ	568	use Е 0,0	use part5925 555,-182
Ё	568	use Е 0,0	use part5922 519,-182
Ђ	708	638,-51 638~81 548~200 448,200 415,200 415,117 442,117 501~117 550~44 550,-51 550,-192 550~-270 495~-347 441,-347 275,-347 275,0 187,0 187,-646 -2,-646 -2,-729 508,-729 508,-646 275,-646 275,-430 459,-430 541~-430 638~-316 638,-200
Ѓ	549	use Г 0,0	use part5923 526,-182
Є	628	580,-159 580,-56 486~14 369,14 222~14 51~-188 51,-364 51~-540 222~-742 369,-742 488~-742 580,-673 580,-569 487~-661 375,-661 258~-661 154~-522 144,-405 495,-405 495,-322 144,-322 154~-206 258~-67 375,-67 487~-67
Ѕ	571	use S 0,0
І	265	use I 0,0
Ї	265	use Ï 0,0
Ј	265	use J 0,0
Љ	984	499,-646 286,-646 286,-556 286~-280 198~-27 37,0 37,-83 132~-106 198~-312 198,-605 198,-729 588,-729 588,-429 691,-429 801~-429 921~-323 921,-215 921~-106 801~0 691,0 499,0	687,-81 827~-81 827,-214 827~-282 758~-348 687,-348 588,-348 588,-81
Њ	940	456,0 456,-347 177,-347 177,0 88,0 88,-729 177,-729 177,-430 456,-430 456,-729 544,-729 544,-429 647,-429 758~-429 877~-323 877,-214 877~-106 758~0 647,0	784,-214 784~-282 714~-348 643,-348 544,-348 544,-81 643,-81 713~-81 784~-147
Ћ	708	459,-430 541~-430 638~-316 638,-200 638,0 550,0 550,-192 550~-270 495~-347 441,-347 275,-347 275,0 187,0 187,-646 -2,-646 -2,-729 508,-729 508,-646 275,-646 275,-430
Ќ	639	use К 0,0	use part5923 555,-182
Ѝ	673	use И 0,0	use part5925 551,-182
Ў	548	use part5929 500,-182	use У 0,0
Џ	677	301,0 88,0 88,-729 177,-729 177,-83 500,-83 500,-729 588,-729 588,0 376,0 376,157 301,157
А	615	use A 0,0
Б	617	460,-214 460~-282 391~-348 319,-348 177,-348 177,-81 319,-81 391~-81 460~-147	508,-729 508,-648 177,-648 177,-429 324,-429 434~-429 554~-323 554,-214 554~-106 438~0 324,0 88,0 88,-729
В	617	use B 0,0
Г	549	88,0 88,-729 497,-729 497,-646 177,-646 177,0
Д	703	205,-83 495,-83 495,-646 282,-646 282,-542 282~-299 233,-137 223~-104	76,-83 134~-114 151,-172 194~-323 194,-591 194,-729 584,-729 584,-83 659,-83 659,157 584,157 584,0 119,0 119,157 44,157 44,-83
Е	568	use E 0,0
Ж	969	440,-729 529,-729 529,-369 829,-729 937,-729 697,-441 952,0 859,0 643,-375 529,-239 529,0 440,0 440,-239 327,-375 110,0 18,0 272,-441 33,-729 141,-729 440,-369
З	577	257,-742 365~-742 502~-640 502,-553 502~-493 440~-409 382,-393 446~-378 518~-282 518,-212 518~-100 362~14 257,14 204~14 79~-18 60,-32 60,-133 126~-90 201~-69 255,-69 338~-69 429~-139 429,-212 429~-276 348~-349 262,-349 173,-349 173,-430 266,-430 345~-430 414~-488 414,-543 414~-599 342~-659 255,-659 196~-659 156~-647 66,-610 66,-706 116~-726 219~-742
И	673	585,-729 585,0 499,0 499,-610 208,0 88,0 88,-729 174,-729 174,-119 465,-729
Й	673	use И 0,0	use part5929 558,-182
К	639	88,-729 177,-729 177,-369 494,-729 608,-729 354,-441 622,0 525,0 297,-375 177,-239 177,0 88,0
Л	677	37,0 37,-83 132~-106 160,-186 198~-312 198,-605 198,-729 588,-729 588,0 499,0 499,-646 286,-646 286,-556 286~-280 241,-151 198~-27
М	776	use M 0,0
Н	677	use H 0,0
О	708	use O 0,0
П	677	588,-729 588,0 500,0 500,-646 177,-646 177,0 88,0 88,-729
Р	542	use P 0,0
С	628	use C 0,0
Т	549	use T 0,0
У	548	288,-88 279~-64 265,-45 230~0 120,0 86,0 86,-83 113,-83 166~-83 186,-96 198~-104 206,-125 226,-177 16,-729 111,-729 274,-301 438,-729 533,-729
Ф	774	343,-579 248~-569 147~-470 147,-374 147~-277 248~-178 343,-168	433,-168 528~-178 628~-277 628,-374 628~-470 528~-569 433,-579	343,-87 204~-98 53~-244 53,-374 53~-503 204~-650 343,-661 343,-729 433,-729 433,-661 572~-650 722~-504 722,-374 722~-244 572~-98 433,-87 433,0 343,0
Х	616	use X 0,0
Ц	699	588,0 88,0 88,-729 177,-729 177,-83 500,-83 500,-729 588,-729 588,-83 663,-83 663,157 588,157
Ч	617	439,0 439,-299 256,-299 174~-299 77~-413 77,-529 77,-729 165,-729 165,-537 165~-459 220~-382 274,-382 439,-382 439,-729 529,-729 529,0
Ш	962	525,-83 785,-83 785,-729 874,-729 874,0 88,0 88,-729 177,-729 177,-83 437,-83 437,-729 525,-729
Щ	984	874,0 88,0 88,-729 177,-729 177,-83 437,-83 437,-729 525,-729 525,-83 785,-83 785,-729 874,-729 874,-83 949,-83 949,157 874,157
Ъ	749	220,0 220,-646 26,-646 26,-729 309,-729 309,-429 456,-429 566~-429 686~-323 686,-214 686~-106 566~0 456,0	592,-214 592~-282 557,-315 523~-348 451,-348 309,-348 309,-81 451,-81 522~-81 557,-114 592~-147
Ы	794	use Ь 0,0	use I 529,0
Ь	617	460,-214 460~-282 425,-315 391~-348 319,-348 177,-348 177,-81 319,-81 391~-81 425,-114 460~-147	88,-729 177,-729 177,-429 324,-429 434~-429 554~-323 554,-214 554~-106 434~0 324,0 88,0
Э	628	49,-159 142~-67 254,-67 370~-67 475~-206 484,-322 134,-322 134,-405 484,-405 475~-522 370~-661 254,-661 142~-661 49,-569 49,-673 140~-742 259,-742 406~-742 578~-540 578,-364 578~-188 406~14 259,14 142~14 49,-56
Ю	971	618,-662 521~-662 464,-582 407~-502 407,-364 407~-226 464,-146 521~-66 618,-66 714~-66 771,-146 828~-226 828,-364 828~-502 771,-582 714~-662	315,-406 321~-542 400,-643 479~-742 618,-742 756~-742 838,-640 921~-537 921,-364 921~-191 838,-89 756~14 618,14 479~14 400,-86 321~-186 315,-323 182,-323 182,0 93,0 93,-729 182,-729 182,-406
Я	625	181,-519 181~-455 246~-389 310,-389 448,-389 448,-648 310,-648 246~-648 181~-583	60,0 239,-319 195~-332 83~-414 83,-519 83~-620 197~-729 310,-729 537,-729 537,0 448,0 448,-308 330,-308 156,0
а	551	use a 0,0
б	555	280,-560 385~-560 506~-408 506,-273 506~-139 385~14 280,14 174~14 57~-134 54,-273 51,-385 49~-443 49,-463 49~-541 75,-599 115~-689 253~-767 369,-768 423~-769 446,-777 469,-706 447~-696 428,-695 318,-687 262~-683 229,-661 142~-604 133,-529 130,-502 187~-560	280,-484 215~-484 139~-371 139,-273 139~-175 214~-62 280,-62 345~-62 420~-175 420,-273 420~-370 345~-484
в	530	163,-252 163,-72 278,-72 333~-72 391~-118 391,-162 391~-206 333~-252 278,-252	163,-475 163,-324 269,-324 314~-324 373~-364 373,-400 373~-437 314~-475 269,-475	82,-547 274,-547 361~-547 454~-477 454,-412 454~-361 406~-302 360,-295 416~-283 477~-209 477,-153 477~-80 376~0 282,0 82,0
г	473	82,0 82,-547 429,-547 429,-475 163,-475 163,0
д	622	195,-72 429,-72 429,-475 259,-475 259,-407 259~-206 208,-98	77,-72 117~-91 135,-133 178~-236 178,-443 178,-547 511,-547 511,-72 575,-72 575,138 511,138 511,0 112,0 112,138 47,138 47,-72
е	554	use e 0,0
ж	811	365,-547 446,-547 446,-290 661,-547 754,-547 578,-336 780,0 693,0 528,-276 446,-178 446,0 365,0 365,-178 283,-276 117,0 31,0 233,-336 56,-547 150,-547 365,-290
з	479	310,-295 365~-283 425~-212 425,-159 425~-75 312~14 208,14 172~14 98~0 59,-13 59,-97 90~-79 165~-61 205,-61 271~-61 346~-115 346,-159 346~-202 280~-254 220,-254 155,-254 155,-329 223,-329 274~-329 333~-372 333,-406 333~-438 272~-482 220,-482 188~-482 118~-470 75,-456 75,-537 118~-549 193~-561 227,-561 312~-561 412~-484 412,-415 412~-370 359~-307
и	584	503,-547 503,0 423,0 423,-439 186,0 82,0 82,-547 162,-547 162,-109 399,-547
й	584	use и 0,0	use part666 67,25
к	543	82,-547 162,-547 162,-290 390,-547 490,-547 301,-335 514,0 423,0 249,-276 162,-178 162,0 82,0
л	575	33,0 33,-75 113~-88 138,-150 168~-236 168,-458 168,-547 500,-547 500,0 420,0 420,-475 249,-475 249,-421 249~-210 210,-115 169~-14
м	679	82,-547 200,-547 340,-181 480,-547 597,-547 597,0 516,0 516,-461 380,-105 299,-105 163,-461 163,0 82,0
н	588	82,-547 163,-547 163,-324 425,-324 425,-547 507,-547 507,0 425,0 425,-252 163,-252 163,0 82,0
о	550	use o 0,0
п	588	507,-547 507,0 425,0 425,-475 163,-475 163,0 82,0 82,-547
р	571	use p 0,0
с	495	use c 0,0
т	524	26,-547 498,-547 498,-475 302,-475 302,0 222,0 222,-475 26,-475
у	532	use y 0,0
ф	769	133,-273 133~-158 197~-61 251,-61 294~-61 344,-143 344,-403 294~-485 251,-485 197~-485 133~-388	344,208 344,-70 319~-24 262~14 225,14 151~14 49~-137 49,-271 49~-405 151~-560 225,-560 262~-560 319~-523 344,-477 344,-729 425,-729 425,-477 450~-523 508~-560 544,-560 618~-560 720~-405 720,-271 720~-137 618~14 544,14 508~14 450~-24 425,-70 425,208	636,-273 636~-388 573~-485 519,-485 476~-485 425,-403 425,-143 476~-61 519,-61 573~-61 636~-158
х	532	use x 0,0
ц	612	507,0 82,0 82,-547 163,-547 163,-72 425,-72 425,-547 507,-547 507,-72 571,-72 571,138 507,138
ч	532	369,0 369,-230 218,-230 151~-230 106,-276 66~-318 66,-408 66,-547 147,-547 147,-417 147~-359 169,-331 193~-302 239,-302 369,-302 369,-547 450,-547 450,0
ш	823	452,-72 661,-72 661,-547 742,-547 742,0 82,0 82,-547 163,-547 163,-72 371,-72 371,-547 452,-547
щ	848	742,0 82,0 82,-547 163,-547 163,-72 371,-72 371,-547 452,-547 452,-72 661,-72 661,-547 742,-547 742,-72 807,-72 807,138 742,138
ъ	636	387,-324 481~-324 583~-244 583,-162 583~-80 481~0 387,0 187,0 187,-475 27,-475 27,-547 268,-547 268,-324	384,-252 268,-252 268,-72 384,-72 439~-72 497~-118 497,-162 497~-206 439~-252
ы	710	use ı 465,0	use ь 0,0
ь	530	391,-162 391~-206 333~-252 278,-252 163,-252 163,-72 278,-72 333~-72 391~-118	82,-547 163,-547 163,-324 282,-324 376~-324 477~-244 477,-162 477~-80 376~0 282,0 82,0
э	494	50,-104 119~-62 188,-62 253~-62 345~-146 354,-252 104,-252 104,-324 351,-324 345~-375 275~-484 188,-484 121~-484 50,-442 50,-526 119~-560 191,-560 307~-560 439~-405 439,-273 439~-141 310~14 197,14 114~14 50,-21
ю	757	482,-484 417~-484 342~-371 342,-273 342~-175 417~-62 482,-62 547~-62 623~-175 623,-273 623~-370 547~-484	259,-329 268~-421 377~-560 482,-560 588~-560 708~-408 708,-273 708~-139 588~14 482,14 376~14 261~-133 257,-254 166,-254 166,0 85,0 85,-547 166,-547 166,-329
я	541	166,-389 166~-349 222~-303 274,-303 384,-303 384,-475 274,-475 222~-475 166~-430	51,0 201,-240 150~-252 83~-319 83,-389 83~-468 177~-547 272,-547 465,-547 465,0 384,0 384,-231 283,-231 138,0
ѐ	554	use е 0,0	use ` 40,-2
ё	554	use е 0,0	use ¨ 66,0
ђ	562	98,-477 21,-477 21,-547 98,-547 98,-760 179,-760 179,-547 417,-547 417,-477 179,-477 179,-280 208~-330 287~-378 338,-378 418~-378 513~-265 513,-129 513~-19 362~188 268,208 268,140 322~129 429~-19 429,-121 429~-223 375~-300 320,-300 253~-300 179~-205 179,-127 179,0 98,0
ѓ	473	use г 0,0	use ´ 59,-3
є	494	297,-560 370~-560 439,-526 439,-442 368~-484 301,-484 213~-484 143~-375 138,-324 385,-324 385,-252 135,-252 144~-146 236~-62 301,-62 370~-62 439,-104 439,-21 375~14 292,14 178~14 50~-141 50,-273 50~-405 182~-560
ѕ	469	use s 0,0
і	250	use i 0,0
ї	250	use ï 0,0
ј	250	use j 0,0
љ	812	33,0 33,-75 113~-88 138,-150 168~-236 168,-458 168,-547 488,-547 488,-324 563,-324 657~-324 759~-244 759,-162 759~-80 657~0 563,0 406,0 406,-475 249,-475 249,-421 249~-210 210,-115 169~-14	560,-72 615~-72 673~-118 673,-162 673~-206 615~-252 560,-252 488,-252 488,-72
њ	809	484,-547 484,-324 560,-324 653~-324 755~-244 755,-162 755~-80 654~0 560,0 403,0 403,-252 163,-252 163,0 82,0 82,-547 163,-547 163,-324 403,-324 403,-547	556,-72 611~-72 669~-118 669,-162 669~-206 611~-252 556,-252 484,-252 484,-72
ћ	586	98,-477 21,-477 21,-547 98,-547 98,-760 179,-760 179,-547 417,-547 417,-477 179,-477 179,-280 208~-330 287~-378 338,-378 421~-378 510~-264 510,-148 510,0 429,0 429,-146 429~-223 375~-300 320,-300 253~-300 179~-206 179,-127 179,0 98,0
ќ	543	use к 0,0	use ´ 49,-3
ѝ	584	use и 0,0	use ` 41,-2
ў	532	use у 0,0	use part666 42,25
џ	588	262,0 82,0 82,-547 163,-547 163,-72 425,-72 425,-547 507,-547 507,0 327,0 327,138 262,138
Ґ	549	88,0 88,-729 422,-729 422,-878 497,-878 497,-646 177,-646 177,0
ґ	473	82,0 82,-547 364,-547 364,-700 429,-700 429,-475 163,-475 163,0
–	450	44,-309 406,-309 406,-239 44,-239
—	900	44,-309 856,-309 856,-239 44,-239
‘	286	169,-489 77,-489 77,-573 148,-729 205,-729 169,-573
’	286	114,-729 207,-729 207,-655 135,-499 78,-499 114,-655
‚	286	112,-124 205,-124 205,-40 133,116 77,116 112,-40
“	466	169,-489 77,-489 77,-573 148,-729 205,-729 169,-573	350,-489 257,-489 257,-573 329,-729 385,-729 350,-573
”	466	112,-729 205,-729 205,-645 133,-489 77,-489 112,-645	292,-729 385,-729 385,-645 313,-489 257,-489 292,-645
„	466	292,-124 385,-124 385,-40 313,116 257,116 292,-40	112,-124 205,-124 205,-40 133,116 77,116 112,-40
•	531	135,-372 135~-433 211~-516 266,-516 321~-516 396~-433 396,-372 396~-311 320~-227 266,-227 210~-227 135~-311
…	900	403,-124 497,-124 497,0 403,0	703,-124 796,-124 796,0 703,0	104,-124 197,-124 197,0 104,0
€	572	513,-673 513,-569 473~-620 398~-664 354,-664 285~-664 196~-566 182,-475 436,-475 411,-415 175,-415 174~-403 174~-381 174,-364 174~-348 174~-326 175,-314 371,-314 346,-254 182,-254 196~-163 285~-64 354,-64 398~-64 473~-108 513,-159 513,-56 474~-21 393~14 350,14 246~14 110~-127 93,-254 0,-254 24,-314 85,-314 85~-325 85~-348 85,-364 85~-381 85~-404 85,-415 0,-415 24,-475 93,-475 110~-601 247~-742 350,-742 394~-742 475~-708
™	900	482,-729 559,-604 631,-729 706,-729 706,-447 656,-447 656,-683 570,-535 546,-535 457,-683 457,-447 407,-447 407,-729	357,-729 357,-683 268,-683 268,-447 218,-447 218,-683 130,-683 130,-729
←	754	44,-292 44,-335 217,-527 270,-469 167,-355 703,-355 703,-272 167,-272 270,-158 217,-100
↑	754	357,-732 397,-732 569,-540 517,-481 415,-596 415,0 340,0 340,-596 237,-481 184,-540
→	754	710,-335 710,-292 538,-100 485,-158 587,-272 51,-272 51,-355 587,-355 485,-469 538,-527
↓	754	397,3 357,3 184,-189 237,-248 340,-133 340,-729 415,-729 415,-133 517,-248 569,-189
−	754	95,-355 659,-355 659,-272 95,-272
≈	754	659,-304 659,-217 613~-179 534~-145 491,-145 443~-145 379,-174 375~-176 371,-177 369~-178 362,-181 294~-211 253,-211 214~-211 139~-174 95,-133 95,-220 142~-258 220~-292 263,-292 311~-292 376,-263 380~-261 383,-260 385~-259 392,-256 460~-226 501,-226 539~-226 613~-263	659,-494 659,-407 613~-369 534~-335 491,-335 443~-335 379,-364 375~-366 371,-367 369~-368 362,-371 294~-401 253,-401 214~-401 139~-364 95,-323 95,-410 142~-448 220~-482 263,-482 311~-482 376,-453 380~-451 382,-450 385~-449 392,-446 460~-416 501,-416 539~-416 613~-453
≤	754	659,-496 237,-361 659,-227 659,-140 95,-320 95,-403 659,-582	95,-83 659,-83 659,0 95,0
≥	754	95,-496 95,-582 659,-403 659,-320 95,-140 95,-227 518,-361	659,-83 659,0 95,0 95,-83
★	807	59,-445 322,-445 403,-723 485,-445 749,-445 536,-273 617,4 403,-167 190,4 271,-273
♥	807	243,-729 332~-729 383,-614 401~-568 402,-544 403,-544 419~-624 459,-676 507~-729 566,-729 658~-729 713,-619 728~-579 728,-543 728~-421 636,-310 403,0 401,0 154,-336 80~-437 80,-543 80~-646 167,-707 204~-729
✓	754	199,-319 216~-319 225,-288 243~-229 250,-229 256~-229 262,-239 385~-459 490,-595 518~-630 577,-630 591~-630 601~-624 601,-620 601~-613 586,-593 417~-366 271,-114 262~-97 230,-97 199~-97 193,-100 178~-107 158,-174 135~-249 135,-268 135~-289 166,-308 185~-319
�	923	461,-912 910,-414 461,84 13,-414	417,-124 417,0 506,0 506,-124	503,-196 503,-256 503~-281 506~-311 508,-321 512~-333 521,-346 530~-361 550,-382 588,-424 629~-468 644,-499 660~-533 660,-570 660~-647 562~-742 481,-742 436~-742 351~-715 310,-687 310,-595 352~-628 431~-662 465,-662 513~-662 570~-608 570,-565 570~-541 548~-495 523,-469 483,-426 444~-384 419~-320 419,-271 419,-196
part2896	360	209,-675 74,-470 209,-470	200,-734 273,-734 273,-470 332,-470 332,-417 273,-417 273,-326 209,-326 209,-417 28,-417 28,-476
part2855	150	245,-742 315,-742 -95,14 -165,14
part5925	0	-250,-745 -164,-616 -231,-616 -332,-745
part5923	0	-201,-745 -120,-745 -220,-616 -287,-616
part5926	0	-266,-746 -184,-746 -91,-616 -152,-616 -225,-703 -298,-616 -359,-616
part5924	0	-227,-653 -252,-669 -263~-676 -276~-681 -282,-681 -297~-681 -315~-657 -315,-635 -315,-632 -370,-632 -370~-681 -325~-739 -287,-739 -271~-739 -244~-731 -223,-718 -198,-703 -188~-697 -173~-691 -167,-691 -152~-691 -135~-716 -135,-736 -135,-739 -80,-739 -81~-690 -126~-632 -163,-632 -178~-632 -204~-640
part5922	0	-184,-731 -95,-731 -95,-632 -184,-632	-355,-731 -266,-731 -266,-632 -355,-632
part648	450	192,-800 257,-800 365,-616 304,-616 225,-736 146,-616 85,-616
part670	450	223,-669 198,-696 188~-706 174~-715 168,-715 151~-715 136~-679 135,-639 80,-639 81~-705 125~-777 166,-777 183~-777 210~-763 227,-747 252,-720 262~-710 276~-701 282,-701 298~-701 314~-737 315,-777 370,-777 369~-711 324~-639 284,-639 268~-639 239~-653
part668	450	292,-744 292~-775 253~-818 225,-818 196~-818 158~-775 158,-744 158~-712 196~-670 225,-670 253~-670 292~-713	345,-744 345~-688 275~-610 225,-610 174~-610 104~-688 104,-744 104~-800 174~-878 225,-878 275~-878 345~-800
part666	450	87,-785 139,-785 144~-749 187~-712 225,-712 263~-712 305~-748 311,-785 362,-785 358~-715 289~-645 225,-645 161~-645 92~-715
part669	450	193,0 246,0 226~30 207~73 207,88 207~110 231~133 255,133 269~133 296~125 310,118 310,183 293~188 263~193 250,193 196~193 146~150 146,105 146~82 169~30
part5930	0	-270,-732 -180,-732 -180,-632 -270,-632
part696	0	-266,-760 -186,-760 -186,-646 -266,-646
part5927	0	-266,-616 -359,-746 -298,-746 -225,-659 -152,-746 -91,-746 -184,-616
part649	450	192,-616 85,-800 146,-800 225,-680 304,-800 365,-800 257,-616
part5921	0	0,-759 87,-759 36,-575 -31,-575
part5929	0	-362,-746 -311,-746 -305~-720 -262~-692 -225,-692 -189~-692 -146~-719 -139,-746 -87,-746 -92~-688 -162~-628 -225,-628 -288~-628 -358~-688
part727	0	-255,84 -162,84 -234,240 -291,240
part707	0	-119,-489 -211,-489 -139,-645 -83,-645
part505	250	85,-547 166,-547 166,10 166~114 94~208 15,208 -16,208 -16,132 5,132 51~132 85~84 85,10
part638	286	use ’ 0,0
part5931	0	-116,-745 -34,-745 -134,-616 -202,-616	-263,-745 -182,-745 -282,-616 -349,-616
part671	450	336,-800 414,-800 305,-616 246,-616	189,-800 264,-800 166,-616 105,-616
part701	0	-256,-616 -363,-800 -302,-800 -223,-680 -144,-800 -83,-800 -191,-616
-A	-22
-B	-36
-G	37
-J	56
-O	28
-Q	37
-T	-92
-V	-59
-W	-41
-X	-50
-Y	-119
-o	19
-v	-27
-y	-18
A-	-22
A.	-18
A:	-18
AA	28
AC	-18
AG	-18
AO	-18
AQ	-18
AT	-78
AV	-64
AW	-55
AY	-78
Ac	-18
Ad	-18
Ae	-18
Af	-36
Ao	-18
Aq	-18
At	-18
Av	-59
Aw	-41
Ay	-68
BC	-18
BG	-18
BO	-18
BS	-18
BV	-31
BW	-36
BY	-55
CY	-18
DA	-18
DV	-18
DY	-55
F.	-161
F:	-78
FA	-92
FS	-18
FT	-18
Fa	-92
Fe	-55
Fi	-73
Fo	-36
Fr	-73
Fu	-55
Fy	-92
GT	-36
GY	-50
H.	-18
J-	-36
JA	-18
K-	-105
KA	-18
KC	-55
KO	-55
KT	-78
KU	-27
KW	-36
KY	-36
Ka	-18
Ke	-50
Ko	-50
Ku	-50
Ky	-73
L-	-18
LA	23
LO	-36
LT	-138
LU	-50
LV	-110
LW	-92
LY	-133
Le	-18
Lo	-18
Lu	-18
Ly	-92
O-	28
O.	-41
O:	-18
OA	-18
OV	-18
OX	-64
OY	-55
P-	-22
P.	-156
PA	-64
PY	-22
Pa	-45
Pe	-36
Pi	-22
Pn	-18
Po	-36
Pr	-18
Ps	-18
Pu	-18
Q-	28
R-	-41
R.	-36
R:	-31
RA	-41
RC	-50
RT	-73
RV	-55
RW	-41
RY	-64
Ra	-22
Re	-45
Ro	-45
Ru	-45
Ry	-55
SA	19
T-	-92
T.	-119
T:	-110
TA	-78
TC	-59
TT	-18
Ta	-166
Tc	-170
Te	-170
Ti	-31
To	-170
Tr	-147
Ts	-166
Tu	-152
Tw	-166
Ty	-156
UZ	-18
V-	-59
V.	-129
V:	-82
VA	-64
VO	-18
Va	-78
Ve	-78
Vi	-22
Vo	-78
Vu	-68
Vy	-27
W-	-41
W.	-115
W:	-59
WA	-55
Wa	-64
We	-59
Wi	-22
Wo	-59
Wr	-45
Wu	-36
Wy	-18
X-	-50
XC	-73
XO	-64
XT	-18
Xe	-45
Y-	-119
Y.	-203
Y:	-133
YA	-78
YC	-55
YO	-55
Ya	-138
Ye	-133
Yi	-36
Yo	-133
Yu	-115
Z-	-18
ex	-18
f-	-55
f.	-73
f:	-36
ft	-18
fw	-18
fy	-18
ka	-18
ke	-36
ko	-36
ku	-31
ky	-36
o-	19
o.	-18
ox	-31
r-	-64
r.	-92
r:	-18
rc	-22
rd	-18
re	-22
rg	-18
rh	-18
rm	-18
rn	-18
ro	-22
rq	-18
rr	-18
rx	-27
v-	-27
v.	-78
v:	-55
w.	-92
w:	-55
xc	-18
xe	-31
xo	-31
y-	-18
y.	-143
y:	-73
