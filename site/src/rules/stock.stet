// Which draft each remnant is. The search for good ones was made once, by find_steps in
// stock.tests, so the page cuts any remnant at the first try.
import ./bolt { draft }
import ./pattern { Pattern }
import ./remnant { Grade, Remnant }

pub fn pattern_of(remnant: Remnant) -> Pattern {
  draft(remnant.grade, steps(remnant.grade)[..remnant.number].sum())
}

// Each step is how far a remnant's seed is past the one before it.
fn steps(grade: Grade) -> [Int] {
  match grade {
    :easy => easy
    :medium => medium
    :hard => hard
  }
}

fn read_steps(text: Str) -> List<Int> {
  text.words().list().map(word => word.to_int() else panic("a step isn't a number"))
}

const easy = read_steps("""
  16 25 12 6 28 5 22 14 14 14 1 6 8 6 33 52 5 5 18 11 4 24 20 2 1 18 12 2 9 17 9 9 22 6 21 9 21 7 4
  11 17 3 1 12 6 3 43 6 23 28 4 1 12 23 8 8 3 4 1 4 13 38 8 50 7 4 4 21 5 6 6 22 9 4 9 9 11 24 14 15
  31 20 3 40 21 49 54 20 6 18 14 7 62 27 28 2 20 6 1 10 23 5 2 9 3 20 11 15 16 11 28 2 29 2 9 7 15 4
  1 10 11 5 34 5 5 42 29 5 4 3 2 2 1 2 36 3 10 10 11 43 10 8 5 25 35 5 29 7 4 5 14 7 3 30 46 19 9 15
  1 5 9 26 4 37 3 12 4 2 21 23 29 8 13 14 2 5 24 1 7 5 16 17 18 25 12 9 22 4 13 7 19 9 26 9 15 19 5
  5 17 4 7 2 8 5 12 12 2 13 18 4 7 13 21 4 6 4 5 6 2 19 16 5 7 4 1 5 2 14 1 1 10 3 2 42 7 11 11 2 6
  5 2 5 16 11 33 4 15 31 5 3 8 8 7 9 22 5 1 11 19 2 21 20 16 7 11 11 8 9 8 11 36 4 1 11 9 21 7 6 30
  6 23 3 28 2 19 5 12 1 14 5 9 7 23 31 13 29 12 36 5 41 26 1 1 5 17 16 6 3 1 13 32 9 33 38 36 12 11
  32 7 25 18 26 30 10 6 19 1 9 6 18 3 2 16 3 3 15 33 29 16 4 12 30 27 5 4 5 3 20 3 5 4 7 6 5 26 65 5
  14 27 16 5 20 11 2 6 4 3 6 16 13 2 12 4 5 14 1 12 23 116 21 3 6 9 3 30 10 1 7 12 9 1 4 22 19 13 2
  4 1 8 4 3 7 6 20 6 14 1 3 1 17 5 25 5 13 12 13 1 21 27 46 1 15 22 1 10 29 6 8 4 10 45 8 3 11 16 20
  33 10 4 12 8 4 29 1 8 23 5 20 9 18 18 11 8 7 10 17 13 1 6 11 6 25 15 1 11 3 5 12 5 3 9 18 11 16 16
  28 21 9 18 23 3 2 35 30 1 1 15 11 3 1 2 11 9 13 3 2 17 14 16 3 12 2 2 18 4 1 8 25 18 8 17 6 25 4 3
  3 38 34 30 10 13 23 10 1 5 2 13 6 25 28 14 5 14 9 28 28 4 8 10 3 5 7 13 6 1 14 32 2 13 9 4 7 12 7
  1 15 31 12 25 1 4 12 28 10 7 35 3 7 6 23 5 5 16 8 7 3 24 12 10 10 8 6 1 10 19 19 4 23 18 2 19 15 6
  6 5 24 8 1 8 14 3 23 6 5 15 3 5 10 27 13 2 18 5 47 4 12 18 12 22 22 5 12 27 21 9 59 16 4 1 14 4 5
  18 14 39 34 2 24 3 3 4 18 30 18 23 14 32 15 12 13 24 3 26 2 14 12 19 4 43 4 28 47 9 17 15 17 10 26
  2 2 39 4 14 17 8 24 70 3 9 9 2 1 4 20 19 23 1 15 4 14 13 20 19 15 28 14 6 28 4 8 18 17 1 14 22 4
  10 28 4 24 8 6 18 49 10 19 4 31 5 23 26 1 13 10 9 2 6 3 18 6 5 1 38 1 14 3 3 19 33 2 6 12 16 18 1
  5 7 10 23 14 9 24 4 15 11 18 2 31 2 12 2 9 4 48 18 14 4 2 19 2 35 2 1 2 32 5 9 12 3 5 20 2 1 2 2 1
  7 16 11 35 29 3 2 8 4 9 3 32 1 20 15 6 7 7 6 8 10 4 1 5 6 43 16 2 1 30 62 7 21 5 57 4 10 28 3 10 8
  15 60 101 1 1 25 3 17 3 23 2 3 30 6 1 12 4 4 6 10 10 35 10 29 3 15 13 14 23 1 14 1 1 10 9 9 2 31 2
  8 9 8 9 25 2 4 4 2 53 5 5 2 31 22 56 5 31 22 12 11 37 1 9 7 13 8 5 5 8 24 5 2 3 7 21 23 10 19 33 2
  9 13 23 51 4 39 18 4 7 29 1 18 6 23 1 33 20 1 2 4 8 9 24 10 4 1 16 4 49 1 18 8 2 21 16 5 13 2 11 8
  1 8 15 30 14 28 23 11 12 18 6 16 22 9 41 4 9 6 5 40 4 19 47 1 4 26 11 9 9 61 6 13 8 21 1 4 3 2 16
  12 4 27 1 22 17 15 5 15 3 13 18 13
  """)

const medium = read_steps("""
  4 23 1 6 1 3 5 3 2 7 1 2 3 3 2 12 13 6 9 9 1 2 3 14 1 1 1 3 11 1 7 1 6 3 13 3 4 8 3 2 6 3 2 7 2 2
  1 6 1 2 5 2 6 31 6 3 2 1 5 3 2 4 10 7 1 1 14 2 6 2 10 7 4 1 14 9 2 3 2 9 4 2 19 3 7 1 3 27 1 23 1
  4 10 11 3 1 1 10 13 7 2 2 2 2 2 1 2 5 16 2 6 12 3 6 3 1 6 1 2 1 3 3 20 2 8 32 3 1 3 1 5 5 3 13 7
  11 19 18 2 3 2 6 6 5 1 1 2 4 1 5 18 8 6 3 11 2 16 1 13 6 1 4 12 4 2 2 18 4 7 8 5 7 5 22 13 4 7 3 2
  13 1 1 4 3 32 3 18 5 10 7 8 3 14 7 10 10 3 1 4 2 7 14 3 1 15 1 18 12 8 7 4 9 14 5 10 3 4 4 19 2 3
  2 20 3 1 3 1 1 6 6 8 3 3 3 5 3 6 3 4 1 5 1 17 3 1 5 2 4 28 4 5 11 1 10 3 2 6 5 14 2 13 7 2 1 19 13
  18 11 2 2 1 12 1 1 4 4 9 2 2 2 4 1 3 1 7 12 15 28 6 5 1 2 3 4 11 1 4 1 5 7 10 5 2 8 3 4 2 1 2 8 3
  1 14 10 9 14 4 5 1 2 2 13 10 5 4 8 7 8 1 1 12 1 10 1 1 7 26 3 4 10 2 2 5 5 1 1 16 9 2 1 11 1 14 2
  5 9 6 15 2 1 15 2 3 4 2 11 14 21 10 4 4 3 4 11 21 4 5 16 1 10 2 5 9 6 3 5 10 20 4 5 2 8 9 10 6 13
  7 13 2 2 3 15 5 4 6 2 25 2 30 2 4 5 3 12 23 3 17 7 6 4 11 18 6 5 11 14 8 4 6 7 8 5 1 6 2 7 4 2 16
  48 20 11 1 5 7 10 7 16 19 3 16 15 28 2 1 13 4 19 13 2 3 1 6 2 5 6 15 2 11 26 3 5 3 3 7 13 6 1 1 5
  1 7 17 9 10 1 5 10 1 14 3 3 13 1 2 3 2 4 14 2 13 37 21 1 5 5 5 2 10 9 1 1 1 2 11 4 24 4 9 4 1 5 4
  3 1 6 3 20 1 6 4 8 1 7 1 1 2 5 7 13 1 4 2 15 11 1 6 22 5 3 4 5 6 13 1 14 11 3 4 11 11 1 7 1 5 19 2
  16 10 2 15 2 11 3 10 3 6 2 5 13 5 1 1 3 5 8 4 3 7 13 3 5 9 2 1 6 14 1 9 1 2 5 6 12 4 4 13 3 3 5 18
  2 29 1 19 3 9 2 7 13 1 16 4 9 4 15 1 27 3 5 1 13 7 3 3 13 2 13 13 4 3 13 7 1 21 1 2 2 6 2 10 11 1
  6 3 3 6 2 10 8 6 8 8 1 8 5 3 3 11 8 1 1 2 3 5 5 6 1 10 4 5 4 1 16 20 6 1 1 5 6 7 1 14 14 1 10 4 10
  2 1 3 5 9 2 1 3 1 4 1 2 4 4 7 5 12 13 4 11 7 6 4 3 9 1 1 8 9 14 2 5 21 7 3 6 3 3 18 4 1 1 5 4 1 6
  3 4 2 29 1 7 5 42 7 3 4 4 4 6 1 4 9 7 2 26 13 8 3 5 8 2 3 10 2 1 1 14 18 3 9 9 3 5 14 3 25 4 1 3 6
  9 2 1 2 2 3 6 4 4 3 5 28 4 1 1 5 7 8 4 6 20 4 3 3 7 5 1 14 7 4 4 1 14 5 5 9 5 1 6 3 7 5 12 1 1 6 5
  8 5 8 1 3 7 3 8 2 5 1 1 6 2 5 3 3 8 2 4 9 8 4 17 11 2 13 2 5 10 18 1 10 6 5 4 8 5 13 1 2 2 1 1 20
  2 3 1 2 15 1 9 10 2 1 7 14 10 5 24 1 13 1 2 21 8 4 9 1 5 15 12 1 2 2 4 16 1 2 1 3 12 1 3 1 4 8 5 4
  6 2 2 9 1 1 5 2 6 6 11 6 3 20 5 2 6 17 6 3 3 2 1 5 7 3 4 8 2 3 3 2 2 4 10 16 2 3 2 14 1 4 6 5 3 3
  6 4 27 4 29 1 4 3 1 9 19 12 15 17 20 6 19 11 7 8 23 22 3 1 9 13 2 6
  """)

const hard = read_steps("""
  322 207 6 38 166 212 890 89 184 129 217 89 216 301 159 16 109 22 1 128 669 214 217 173 59 14 60 30
  17 24 542 549 19 62 212 272 365 677 740 103 258 54 181 58 233 116 42 185 348 157 662 435 459 168 7
  72 111 383 293 291 158 221 4 407 88 334 99 9 73 263 63 142 96 305 750 97 181 204 24 129 248 141
  630 150 103 76 12 163 14 10 121 391 70 284 57 22 34 32 794 393 168 35 442 533 289 381 528 1060 404
  392 787 415 106 222 79 97 670 98 411 343 172 795 328 22 11 171 331 196 204 45 53 89 18 174 271 889
  202 540 167 93 157 120 13 201 80 254 216 328 136 132 19 329 189 101 105 188 460 66 477 137 41 251
  388 41 193 211 416 227 37 19 161 64 315 83 286 161 359 354 173 60 373 345 391 17 95 145 916 123
  175 358 78 42 415 68 206 515 233 8 229 46 165 570 22 24 149 40 163 250 21 972 96 260 54 12 77 247
  107 181 612 241 664 470 79 122 63 303 385 6 425 105 93 59 203 113 42 533 5 367 157 102 104 79 196
  210 37 524 213 495 89 439 29 139 31 160 133 238 177 128 273 65 123 309 24 79 54 61 112 197 118 405
  24 425 85 168 461 17 7 232 16 296 3 99 29 157 29 43 137 918 152 137 165 200 80 523 123 165 12 276
  79 59 86 259 386 533 476 6 172 10 248 180 360 78 42 689 109 202 71 1 429 522 13 173 86 202 505 159
  88 18 127 67 213 6 43 49 5 183 243 83 96 939 78 78 52 9 58 214 91 273 170 145 225 113 35 59 169
  147 340 47 322 28 481 179 186 85 18 218 51 150 425 79 277 244 527 38 34 244 22 271 171 115 23 11
  97 135 23 30 3 83 59 179 202 117 77 245 37 3 87 39 98 100 159 86 17 388 1159 229 311 17 225 123
  173 215 213 14 57 316 126 210 118 47 157 1089 9 466 172 37 483 273 169 191 193 801 251 4 13 99 179
  223 28 15 34 361 66 116 99 219 38 62 45 88 759 231 20 317 80 673 278 483 65 324 19 216 83 453 287
  372 17 375 268 52 120 110 10 40 97 72 349 94 317 137 366 647 87 22 91 114 97 274 81 39 172 126 155
  186 57 534 95 428 307 548 183 536 60 173 57 102 187 158 40 32 59 20 70 22 31 98 159 89 578 286 186
  30 120 47 99 143 138 277 523 37 179 418 674 397 527 169 56 1 364 12 179 527 225 34 158 202 114 163
  27 221 453 216 131 119 354 435 125 101 667 119 154 1003 10 396 175 354 15 179 62 54 137 13 274 635
  180 713 120 117 84 113 212 95 200 188 22 47 890 105 258 66 762 126 186 94 498 31 155 77 58 260 41
  229 88 947 456 119 182 70 177 217 31 308 92 515 418 429 49 15 46 471 67 93 163 231 231 17 69 15 4
  44 469 216 302 96 352 190 26 29 68 1217 822 451 147 317 18 471 93 88 362 193 257 509 95 380 88 202
  289 7 61 268 16 548 274 142 215 7 65 312 60 372 66 490 57 221 271 320 55 35 326 271 30 24 338 352
  100 276 134 326 72 434 265 57 9 170 1 318 32 100 222 17 3 11 55 9 185 473 302 255 27 152 93 102
  250 82 123 227 2 53 239 82 193 43 345 160 450 297 48 35 22 430 335 247 20 75 224 55 73 95 102 51
  249 96 452 30 95 332 265 122 127 291 439 111 12 25 92 302 38 140 617 192 131 204 1 52 260 466 751
  230 749 49 768 76 41 294 202 66 251 232 121 87 709 92 513 164 137 487 169 57 476 122 122 16 2 164
  534 420 52 247 40 71 177 161 482 71 145 600 16 45 35 127 766 195 57 233 314 330 10 180 318 109 37
  292 166 103 176 49 466 53 156 60 61 796 124 17 110 309 224 43 139 222 67 91 525 41 85 36 256 388
  200 196 349 742 678 636 27 120 249 21 152 266 192 208 102 984 612 384 209 65 10 72 154 357 247 55
  99 65 453 260 340 288 114 83 125 110 314 425 146 151 76 503 3 15 39 747 323 36 66 142 113 38 193 7
  52 80 83 9 76 34 422 494 230 529 187 143 276 52 500 208 54 138 129 173 251 289 226 204 62 131 22
  40 266 16 95 81 719 150 347 8 564 534 112 4 158 396 144 51 3 1 141 218 44 185 13 166 330 182 335
  86 43 1181 129 58 238 173 472 71 13 16 717 123 50 1077 76 61 106 88 166 267 267 125 71 131 15 65
  27 71 75 35 377 194 481 46 167 3 219 170 295 85 24
  """)
