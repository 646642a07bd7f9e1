112,307 112,310 122,314 136,312 146,306 158,306 162,311 168,324 174,332 175,338 173,342 156,355
150,356 138,352 132,353 125,358 120,370 124,374 130,384 147,402 152,414 164,428 170,432 174,454
183,458 189,468 196,471 200,475 234,479 238,474 238,470 232,462 224,448 225,446 230,432 234,428
244,424 256,424 269,436 271,446 266,460 267,466 274,472 282,484 290,485 296,492 302,494 304,492
304,486 307,482 321,466 334,462 352,434 362,426 363,420 358,411 356,409 348,409 344,405 342,400
344,395 356,393 362,378 360,372 353,366 348,354 342,323 332,318 326,313 316,310 306,317 302,318
290,313 284,307 283,298 287,290 290,287 296,284 302,284 308,287 318,297 336,296 339,294 337,280
340,270 338,262 322,244 314,244 311,242 311,236 317,230 318,226 316,223 310,218 304,208 296,210
286,205 253,210 250,214 251,218 253,224 262,236 263,242 260,250 256,254 252,257 242,259 236,257
227,252 224,246 222,234 210,215 198,213 188,217 184,213 180,211 164,217 154,236 143,242 131,260
125,286 115,298

544,156 544,160 547,166 548,178 543,194 544,199 556,203 574,196 582,187 588,187 595,193 597,199
594,205 579,206 566,214 576,231 586,240 592,254 601,264 610,270 622,270 624,271 627,282 635,290
638,297 646,308 656,308 664,304 669,304 690,309 694,317 696,314 697,308 694,290 678,282 672,274
671,264 678,253 686,249 694,249 698,250 710,264 708,280 721,290 730,303 736,304 744,298 756,301
760,301 768,294 774,286 780,284 781,282 782,278 780,270 781,264 782,260 792,252 791,242 795,226
794,223 784,214 780,214 768,224 754,218 744,208 742,198 743,186 750,178 756,177 770,181 780,190
786,190 802,183 817,170 813,156 810,152 800,145 788,143 778,133 767,128 763,124 762,118 760,115
746,111 744,108 744,100 736,93 728,93 720,90 714,94 711,100 711,126 708,130 694,135 676,130 669,124
666,114 674,92 674,86 668,78 664,77 640,79 633,88 626,93 620,95 604,96 596,103 588,105 574,114
568,116 563,122 556,126 551,144 545,152

490,451 488,454 490,460 507,470 524,495 529,512 529,520 525,528 526,532 532,535 548,538 558,537
566,540 570,539 592,529 606,532 614,531 620,532 628,524 632,524 640,527 656,521 664,520 676,527
684,527 692,532 718,544 734,545 745,540 758,524 748,517 738,513 726,504 722,490 725,484 736,475
742,472 746,471 752,475 768,490 786,493 789,492 790,488 788,476 774,467 766,456 750,445 740,430
732,424 720,421 712,424 706,429 702,429 694,420 686,415 673,412 671,410 671,406 668,409 664,407
648,409 639,406 632,400 628,399 588,400 588,408 593,416 596,426 614,431 621,440 625,454 625,460
616,471 612,473 606,474 592,471 584,471 575,460 575,454 585,434 583,430 575,424 574,416 568,402
569,396 566,395 561,396 548,406 541,420 526,427 517,438

-24,-26 -420,-26 -404,14 -360,22 -338,52 -290,48 -262,80 -214,76 -190,104 -150,92 -128,120 -92,112
-70,138 -44,134 -24,146 -18,145 -6,154 -2,155 2,154 8,149 16,138 26,133 30,134 34,140 44,144 50,151
54,153 57,152 60,148 62,136 64,138 65,144 68,146 84,149 92,153 96,152 108,142 120,138 121,134
117,124 115,112 105,104 103,98 109,84 114,80 123,82 129,90 130,98 127,108 136,130 148,138 156,140
162,145 166,145 192,141 200,136 213,132 224,133 238,120 250,115 278,114 297,110 298,102 296,96
286,92 276,84 275,74 278,66 286,59 294,55 306,55 315,62 317,66 321,86 330,97 334,98 346,94 368,75
388,71 390,69 394,58 409,36 408,26 411,-8 416,-14 423,-18 426,-24 396,-26

430,176 428,180 430,184 433,184 436,179 440,178 443,180 448,190 454,193 462,192 476,187 482,182
473,162 456,148 452,149 446,159 434,166

822,345 821,360 826,367 834,370 849,364 850,360 846,349 840,342 834,339 828,340 824,341

52,490 52,494 55,500 58,501 64,501 70,495 74,486 73,482 68,479 62,478

404,522 403,536 406,542 414,546 422,543 427,536 424,526 418,522 408,521

470,58 469,64 473,70 480,73 484,71 487,62 484,55 480,53 476,53

486,201 485,206 487,210 490,212 494,212 497,206 496,199 492,197

850,380 852,384 856,385 861,382 862,378 860,374 856,372 852,375

78,509 76,512 78,515 82,516 84,514 82,509
