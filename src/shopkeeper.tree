reactive selector shopkeeper
  reactive sequence customer
    if customer
    do greet
    do serve for 3
  sequence escape
    if fire
    selector way out
      do flee for 2
      do shout
  do sweep for 2

situation Quiet morning
  => sweep
  => sweep

situation A sale
  => sweep
  +customer => greet
  => serve
  => serve
  => serve
  -customer => sweep

situation Fire while serving
  +customer => greet
  => serve
  +fire => flee
  -customer => flee
  -fire => sweep

situation Fire in an empty shop
  => sweep
  +fire => flee
  => flee
