// The drawing in the sample panel, which is 480 by 360: a fox in a scarf, on a windy hill. Its
// shadows and highlights are brushed on loosely, as people do when they count on clipping.
import ./path { Outline, Point, oval, path }
import ./raster { Mark }

// The fox faces us, and this is the line down its middle.
const middle = 215.0

pub fn drawing() -> List<Mark> {
  landscape() + tail() + body() + scarf() + ears() + head() + face() + balloon()
}

fn mirrored(outline: [Point]) -> Outline {
  outline.map(point => Point { x: 2.0 * middle - point.x, y: point.y })
}

fn landscape() -> List<Mark> {
  [
    :scenery(:sun, oval(52.0, 56.0, 30.0, 30.0)),
    :scenery(
      :cloud,
      path("M 40 92 C 36 76 52 68 62 74 C 68 56 96 58 98 76 C 112 74 118 86 112 92 Z"),
    ),
    :scenery(
      :cloud,
      path(
        "M 412 150 C 410 138 422 132 430 136 C 436 120 462 122 464 138 C 480 134 492 144 486 150 Z"
      ),
    ),
    :scenery(
      :far_hill,
      path("M 0 262 C 60 240 120 262 200 258 C 300 250 400 208 480 236 L 480 360 L 0 360 Z"),
    ),
    :scenery(
      :tree,
      path(
        "M 448 200 L 460 228 L 455 228 L 467 254 L 462 254 L 472 290 L 424 290 L 434 254 L 429 254 L 441 228 L 436 228 Z"
      ),
    ),
    :scenery(:tree, path("M 30 232 L 40 256 L 36 256 L 48 300 L 12 300 L 24 256 L 20 256 Z")),
    :scenery(:hill, path("M 0 296 C 100 262 300 258 480 286 L 480 360 L 0 360 Z")),
    :line(1.2, path("M 62 334 C 62 326 58 320 53 316")),
    :line(1.2, path("M 68 335 C 68 324 70 316 75 310")),
    :line(1.2, path("M 74 335 C 76 329 80 326 85 324")),
    :line(1.2, path("M 436 338 C 436 332 433 327 429 324")),
    :line(1.2, path("M 442 338 C 442 330 445 323 450 319")),
  ]
}

fn tail() -> List<Mark> {
  [
    :shape(
      :fur,
      path(
        "M 266 322 C 330 340 396 316 408 252 C 416 212 402 178 378 152 C 376 176 362 190 344 204 C 312 228 322 272 268 278 Z"
      ),
    ),
    :patch(
      :cream,
      path("M 320 200 L 346 232 L 358 214 L 376 244 L 388 222 L 420 250 L 430 140 L 360 140 Z"),
    ),
    :line(1.1, path("M 338 292 C 350 286 358 276 362 264")),
    :line(1.1, path("M 322 308 C 332 306 341 303 349 298")),
    :shade(
      path(
        "M 270 306 C 330 332 384 300 392 246 C 395 222 392 200 396 176 C 428 192 440 236 428 276 C 412 332 340 362 268 344 Z"
      )
    ),
    :light(
      path(
        "M 376 146 C 378 186 346 206 342 234 C 338 260 324 280 296 290 C 290 262 290 246 294 224 C 300 186 336 156 376 146 Z"
      )
    ),
  ]
}

fn body() -> List<Mark> {
  leg = path("M 180 268 C 178 288 180 306 182 322")
  paw = path("M 172 333 C 168 312 210 310 208 333 C 200 338 180 338 172 333 Z")
  toe = path("M 190 327 L 190 331 L 190 335")
  [
    :shape(
      :fur,
      path(
        "M 172 205 C 148 244 136 292 148 324 C 168 335 262 335 282 324 C 294 292 282 244 258 205 Z"
      ),
    ),
    :patch(
      :cream,
      path(
        "M 182 215 L 186 262 L 194 256 L 200 284 L 207 278 L 215 302 L 223 278 L 230 284 L 236 256 L 244 262 L 248 215 Z"
      ),
    ),
    :line(1.4, leg),
    :line(1.4, mirrored(leg)),
    :line(1.4, path("M 215 304 L 215 314 L 215 322 L 215 331")),
    :shade(
      path(
        "M 160 228 C 190 262 232 258 250 250 C 264 280 262 312 244 346 L 290 346 C 312 300 304 244 276 206 Z"
      )
    ),
    :light(
      path(
        "M 170 240 C 168 272 164 296 170 322 C 144 334 110 328 106 304 C 106 274 134 248 170 240 Z"
      )
    ),
    :shape(:brown, paw),
    :shape(:brown, mirrored(paw)),
    :line(1.0, toe),
    :line(1.0, mirrored(toe)),
  ]
}

fn scarf() -> List<Mark> {
  [
    :shape(
      :scarf,
      path(
        "M 166 206 C 132 214 106 186 60 200 L 72 214 L 58 226 L 72 232 L 66 244 C 102 226 134 250 168 226 Z"
      ),
    ),
    :patch(:stripe, path("M 86 180 L 96 180 L 100 250 L 90 250 Z")),
    :patch(:stripe, path("M 106 180 L 116 180 L 114 250 L 104 250 Z")),
    :shade(path("M 62 236 C 100 214 134 238 168 212 L 166 238 C 132 262 100 244 70 258 Z")),
    :shape(
      :scarf,
      path(
        "M 160 190 C 190 200 240 200 270 190 C 282 200 282 216 274 224 C 240 246 190 246 156 224 C 148 216 148 200 160 190 Z"
      ),
    ),
    :line(1.0, path("M 176 220 C 192 228 210 230 226 228")),
    :light(path("M 146 204 C 156 208 164 216 172 230 C 160 230 148 220 146 204 Z")),
  ]
}

fn ears() -> List<Mark> {
  ear = path("M 144 122 C 128 92 124 54 134 24 C 164 34 190 58 202 92 Z")
  tip = path("M 110 66 L 134 56 L 140 62 L 146 48 L 156 50 L 170 26 L 120 10 Z")
  inside = path("M 154 110 C 146 96 144 80 147 66 C 162 70 176 80 184 96 Z")
  [
    :shape(:fur, ear),
    :patch(:brown, tip),
    :patch(:cream, inside),
    :light(
      path("M 130 30 C 142 56 142 90 152 116 C 128 124 106 106 102 80 C 100 58 112 38 130 30 Z")
    ),
    :shape(:fur, mirrored(ear)),
    :patch(:brown, mirrored(tip)),
    :patch(:cream, mirrored(inside)),
    :shade(path("M 298 22 C 292 54 284 84 262 104 L 300 130 C 326 100 328 48 298 22 Z")),
  ]
}

fn head() -> List<Mark> {
  [
    :shape(
      :fur,
      path(
        "M 204 80 L 208 66 L 217 77 L 228 69 L 229 81 C 262 84 286 102 293 135 C 296 146 304 154 318 159 L 302 166 L 310 179 C 280 202 245 210 215 210 C 185 210 150 202 120 179 L 128 166 L 112 159 C 126 154 134 146 137 135 C 144 102 170 83 204 80 Z"
      ),
    ),
    :patch(
      :cream,
      path(
        "M 105 166 C 150 146 184 152 198 166 C 206 160 224 160 232 166 C 246 152 280 146 325 166 L 325 215 L 105 215 Z"
      ),
    ),
    :patch(:blush, oval(160.0, 169.0, 11.0, 6.5)),
    :patch(:blush, mirrored(oval(160.0, 169.0, 11.0, 6.5))),
    :shade(
      path(
        "M 264 90 C 282 126 284 160 268 182 C 248 202 200 206 164 200 C 186 226 250 230 290 212 C 322 198 338 180 336 158 C 326 128 302 96 264 90 Z"
      )
    ),
    // This stays off the sky beside the cheek, where the close-up is. A highlight that spills turns
    // the sky nearly white, and would hide a pale fringe there.
    :light(
      path(
        "M 222 94 C 186 100 164 118 156 146 C 150 160 144 174 142 186 C 134 172 134 152 141 136 C 126 136 100 140 92 126 C 94 110 116 110 132 106 C 152 84 186 76 222 94 Z"
      )
    ),
  ]
}

fn face() -> List<Mark> {
  smile = path("M 215 177 C 214 187 203 190 196 182")
  [
    :blot(oval(181.0, 143.0, 9.0, 12.0)),
    :blot(oval(249.0, 143.0, 9.0, 12.0)),
    :shape(:glint, oval(178.5, 139.0, 4.8, 5.2)),
    :shape(:glint, oval(246.5, 139.0, 4.8, 5.2)),
    :line(1.6, path("M 170 121 C 176 116 184 116 191 119")),
    :line(1.6, path("M 238 113 C 244 105 254 105 261 112")),
    :blot(
      path(
        "M 205 166 C 208 161 222 161 225 166 C 225 171 219 176 215 177 C 211 176 205 171 205 166 Z"
      )
    ),
    :line(1.4, smile),
    :line(1.4, mirrored(smile)),
  ]
}

fn balloon() -> List<Mark> {
  [
    :shape(
      :glint,
      path(
        "M 362 96 C 336 78 342 24 398 22 C 462 22 468 104 398 106 C 392 106 386 105 381 104 C 372 114 358 122 342 124 C 352 116 359 106 362 96 Z"
      ),
    ),
    :line(3.6, path("M 385 53 C 384 34 416 33 414 52 C 413 62 399 63 399 76")),
    :blot(oval(399.0, 87.0, 3.6, 3.6)),
  ]
}
