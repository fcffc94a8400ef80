v -817 -681 -363
v -862 -479 -383
v -766 -426 -511
v -710 -591 -473
v -984 -820 -219
v -1039 -577 -231
v -971 -809 0
v -1148 -638 0
v -883 -736 196
v -1008 -560 224
v -879 -732 391
v -950 -528 422
v -780 -650 520
v -808 -449 539
v -883 -245 -392
v -764 -212 -510
v -980 -272 -218
v -1172 -325 0
v -962 -267 214
v -955 -265 425
v -782 -217 521
v -865 0 -385
v -785 0 -523
v -945 0 -210
v -1122 0 0
v -936 0 208
v -910 0 404
v -775 0 517
v -878 244 -390
v -795 221 -530
v -1004 279 -223
v -1183 329 0
v -992 276 221
v -945 262 420
v -795 221 530
v -896 498 -398
v -770 428 -514
v -1055 586 -234
v -1172 651 0
v -986 548 219
v -991 551 440
v -826 459 550
v -839 699 -373
v -731 609 -487
v -986 821 -219
v -1009 840 0
v -896 747 199
v -901 750 400
v -791 659 527
v 645 -537 -430
v 745 -414 -496
v 871 -484 -387
v 747 -623 -332
v 1055 -586 -234
v 873 -728 -194
v 983 -546 0
v 834 -695 0
v 1018 -566 226
v 793 -661 176
v 964 -536 429
v 801 -668 356
v 794 -441 529
v 732 -610 488
v 826 -229 -550
v 920 -256 -409
v 1136 -315 -252
v 1077 -299 0
v 1137 -316 253
v 989 -275 440
v 838 -233 559
v 847 0 -565
v 905 0 -402
v 1097 0 -244
v 1027 0 0
v 1106 0 246
v 995 0 442
v 832 0 555
v 820 228 -546
v 902 251 -401
v 1120 311 -249
v 1054 293 0
v 1106 307 246
v 1006 280 447
v 841 234 561
v 748 416 -499
v 834 463 -371
v 1059 588 -235
v 988 549 0
v 1017 565 226
v 926 514 411
v 799 444 532
v 643 536 -429
v 728 607 -324
v 881 734 -196
v 820 684 0
v 783 653 174
v 790 659 351
v 710 592 473
v -517 -646 -517
v -615 -769 -410
v -253 -632 -505
v -325 -811 -433
v 0 -633 -506
v 0 -779 -416
v 259 -648 -518
v 284 -710 -379
v 476 -595 -476
v 504 -630 -336
v -750 -938 -250
v -379 -947 -253
v 0 -854 -228
v 310 -775 -207
v 605 -757 -202
v -726 -907 0
v -366 -916 0
v 0 -941 0
v 372 -930 0
v 644 -804 0
v -703 -879 234
v -378 -945 252
v 0 -871 232
v 307 -767 204
v 574 -717 191
v -662 -828 442
v -312 -780 416
v 0 -696 371
v 276 -690 368
v 549 -686 366
v -531 -664 531
v -255 -637 509
v 0 -626 501
v 253 -632 505
v 496 -621 496
v -607 759 -405
v -495 619 -495
v -315 786 -419
v -252 630 -504
v 0 798 -426
v 0 622 -497
v 287 716 -382
v 258 646 -516
v 494 617 -329
v 499 624 -499
v -742 927 -247
v -385 962 -256
v 0 848 -226
v 295 739 -197
v 624 780 -208
v -723 904 0
v -366 916 0
v 0 931 0
v 370 925 0
v 654 817 0
v -690 863 230
v -391 977 261
v 0 891 238
v 296 740 197
v 576 721 192
v -671 839 447
v -312 779 415
v 0 690 368
v 282 704 376
v 560 700 373
v -515 643 515
v -249 624 499
v 0 636 509
v 261 654 523
v 514 643 514
v -586 -488 -586
v -654 -273 -654
v -651 0 -651
v -632 263 -632
v -598 498 -598
v -305 -509 -611
v -378 -315 -756
v -402 0 -803
v -372 310 -744
v -304 506 -608
v 0 -486 -583
v 0 -319 -765
v 0 0 -896
v 0 314 -754
v 0 494 -593
v 309 -516 -619
v 381 -317 -762
v 425 0 -850
v 372 310 -744
v 307 512 -614
v 598 -498 -598
v 710 -296 -710
v 755 0 -755
v 723 301 -723
v 604 503 -604
v -569 -474 569
v -582 -242 582
v -569 0 569
v -579 241 579
v -583 486 583
v -312 -520 624
v -381 -317 761
v -399 0 797
v -380 317 761
v -314 523 628
v 0 -556 667
v 0 -350 841
v 0 0 930
v 0 353 847
v 0 548 658
v 319 -531 638
v 382 -318 763
v 426 0 852
v 373 311 746
v 322 536 643
v 598 -498 598
v 661 -275 661
v 688 0 688
v 664 277 664
v 592 494 592
usemtl stone
f 1 2 3
f 1 3 4
f 5 6 2
f 5 2 1
f 7 8 6
f 7 6 5
f 9 10 8
f 9 8 7
f 11 12 10
f 11 10 9
f 13 14 12
f 13 12 11
f 2 15 16
f 2 16 3
f 6 17 15
f 6 15 2
f 8 18 17
f 8 17 6
f 10 19 18
f 10 18 8
f 12 20 19
f 12 19 10
f 14 21 20
f 14 20 12
f 15 22 23
f 15 23 16
f 17 24 22
f 17 22 15
f 18 25 24
f 18 24 17
f 19 26 25
f 19 25 18
f 20 27 26
f 20 26 19
f 21 28 27
f 21 27 20
f 22 29 30
f 22 30 23
f 24 31 29
f 24 29 22
f 25 32 31
f 25 31 24
f 26 33 32
f 26 32 25
f 27 34 33
f 27 33 26
f 28 35 34
f 28 34 27
f 29 36 37
f 29 37 30
f 31 38 36
f 31 36 29
f 32 39 38
f 32 38 31
f 33 40 39
f 33 39 32
f 34 41 40
f 34 40 33
f 35 42 41
f 35 41 34
f 36 43 44
f 36 44 37
f 38 45 43
f 38 43 36
f 39 46 45
f 39 45 38
f 40 47 46
f 40 46 39
f 41 48 47
f 41 47 40
f 42 49 48
f 42 48 41
f 50 51 52
f 50 52 53
f 53 52 54
f 53 54 55
f 55 54 56
f 55 56 57
f 57 56 58
f 57 58 59
f 59 58 60
f 59 60 61
f 61 60 62
f 61 62 63
f 51 64 65
f 51 65 52
f 52 65 66
f 52 66 54
f 54 66 67
f 54 67 56
f 56 67 68
f 56 68 58
f 58 68 69
f 58 69 60
f 60 69 70
f 60 70 62
f 64 71 72
f 64 72 65
f 65 72 73
f 65 73 66
f 66 73 74
f 66 74 67
f 67 74 75
f 67 75 68
f 68 75 76
f 68 76 69
f 69 76 77
f 69 77 70
f 71 78 79
f 71 79 72
f 72 79 80
f 72 80 73
f 73 80 81
f 73 81 74
f 74 81 82
f 74 82 75
f 75 82 83
f 75 83 76
f 76 83 84
f 76 84 77
f 78 85 86
f 78 86 79
f 79 86 87
f 79 87 80
f 80 87 88
f 80 88 81
f 81 88 89
f 81 89 82
f 82 89 90
f 82 90 83
f 83 90 91
f 83 91 84
f 85 92 93
f 85 93 86
f 86 93 94
f 86 94 87
f 87 94 95
f 87 95 88
f 88 95 96
f 88 96 89
f 89 96 97
f 89 97 90
f 90 97 98
f 90 98 91
f 99 100 1
f 99 1 4
f 101 102 100
f 101 100 99
f 103 104 102
f 103 102 101
f 105 106 104
f 105 104 103
f 107 108 106
f 107 106 105
f 50 53 108
f 50 108 107
f 100 109 5
f 100 5 1
f 102 110 109
f 102 109 100
f 104 111 110
f 104 110 102
f 106 112 111
f 106 111 104
f 108 113 112
f 108 112 106
f 53 55 113
f 53 113 108
f 109 114 7
f 109 7 5
f 110 115 114
f 110 114 109
f 111 116 115
f 111 115 110
f 112 117 116
f 112 116 111
f 113 118 117
f 113 117 112
f 55 57 118
f 55 118 113
f 114 119 9
f 114 9 7
f 115 120 119
f 115 119 114
f 116 121 120
f 116 120 115
f 117 122 121
f 117 121 116
f 118 123 122
f 118 122 117
f 57 59 123
f 57 123 118
f 119 124 11
f 119 11 9
f 120 125 124
f 120 124 119
f 121 126 125
f 121 125 120
f 122 127 126
f 122 126 121
f 123 128 127
f 123 127 122
f 59 61 128
f 59 128 123
f 124 129 13
f 124 13 11
f 125 130 129
f 125 129 124
f 126 131 130
f 126 130 125
f 127 132 131
f 127 131 126
f 128 133 132
f 128 132 127
f 61 63 133
f 61 133 128
f 44 43 134
f 44 134 135
f 135 134 136
f 135 136 137
f 137 136 138
f 137 138 139
f 139 138 140
f 139 140 141
f 141 140 142
f 141 142 143
f 143 142 93
f 143 93 92
f 43 45 144
f 43 144 134
f 134 144 145
f 134 145 136
f 136 145 146
f 136 146 138
f 138 146 147
f 138 147 140
f 140 147 148
f 140 148 142
f 142 148 94
f 142 94 93
f 45 46 149
f 45 149 144
f 144 149 150
f 144 150 145
f 145 150 151
f 145 151 146
f 146 151 152
f 146 152 147
f 147 152 153
f 147 153 148
f 148 153 95
f 148 95 94
f 46 47 154
f 46 154 149
f 149 154 155
f 149 155 150
f 150 155 156
f 150 156 151
f 151 156 157
f 151 157 152
f 152 157 158
f 152 158 153
f 153 158 96
f 153 96 95
f 47 48 159
f 47 159 154
f 154 159 160
f 154 160 155
f 155 160 161
f 155 161 156
f 156 161 162
f 156 162 157
f 157 162 163
f 157 163 158
f 158 163 97
f 158 97 96
f 48 49 164
f 48 164 159
f 159 164 165
f 159 165 160
f 160 165 166
f 160 166 161
f 161 166 167
f 161 167 162
f 162 167 168
f 162 168 163
f 163 168 98
f 163 98 97
f 3 169 99
f 3 99 4
f 16 170 169
f 16 169 3
f 23 171 170
f 23 170 16
f 30 172 171
f 30 171 23
f 37 173 172
f 37 172 30
f 44 135 173
f 44 173 37
f 169 174 101
f 169 101 99
f 170 175 174
f 170 174 169
f 171 176 175
f 171 175 170
f 172 177 176
f 172 176 171
f 173 178 177
f 173 177 172
f 135 137 178
f 135 178 173
f 174 179 103
f 174 103 101
f 175 180 179
f 175 179 174
f 176 181 180
f 176 180 175
f 177 182 181
f 177 181 176
f 178 183 182
f 178 182 177
f 137 139 183
f 137 183 178
f 179 184 105
f 179 105 103
f 180 185 184
f 180 184 179
f 181 186 185
f 181 185 180
f 182 187 186
f 182 186 181
f 183 188 187
f 183 187 182
f 139 141 188
f 139 188 183
f 184 189 107
f 184 107 105
f 185 190 189
f 185 189 184
f 186 191 190
f 186 190 185
f 187 192 191
f 187 191 186
f 188 193 192
f 188 192 187
f 141 143 193
f 141 193 188
f 189 51 50
f 189 50 107
f 190 64 51
f 190 51 189
f 191 71 64
f 191 64 190
f 192 78 71
f 192 71 191
f 193 85 78
f 193 78 192
f 143 92 85
f 143 85 193
usemtl moss
f 13 129 194
f 13 194 14
f 14 194 195
f 14 195 21
f 21 195 196
f 21 196 28
f 28 196 197
f 28 197 35
f 35 197 198
f 35 198 42
f 42 198 164
f 42 164 49
f 129 130 199
f 129 199 194
f 194 199 200
f 194 200 195
f 195 200 201
f 195 201 196
f 196 201 202
f 196 202 197
f 197 202 203
f 197 203 198
f 198 203 165
f 198 165 164
f 130 131 204
f 130 204 199
f 199 204 205
f 199 205 200
f 200 205 206
f 200 206 201
f 201 206 207
f 201 207 202
f 202 207 208
f 202 208 203
f 203 208 166
f 203 166 165
f 131 132 209
f 131 209 204
f 204 209 210
f 204 210 205
f 205 210 211
f 205 211 206
f 206 211 212
f 206 212 207
f 207 212 213
f 207 213 208
f 208 213 167
f 208 167 166
f 132 133 214
f 132 214 209
f 209 214 215
f 209 215 210
f 210 215 216
f 210 216 211
f 211 216 217
f 211 217 212
f 212 217 218
f 212 218 213
f 213 218 168
f 213 168 167
f 133 63 62
f 133 62 214
f 214 62 70
f 214 70 215
f 215 70 77
f 215 77 216
f 216 77 84
f 216 84 217
f 217 84 91
f 217 91 218
f 218 91 98
f 218 98 168
