# Reviews

## 2027-01-09, of d71c481
I typed into the built program on a terminal, mostly at 80 by 24, and tried:

- 600 sessions of 500 random keys and clicks, at five sizes. None panicked, and the saved and
  rescued catalogs had the choices, picks and flags that a separate model worked out.
- Odd CSV (stray quotes, ragged rows, semicolons, control characters), the edges of the order of
  options, and names that join, followed by a save and a reopening.
- Deliveries that were cut short, lacked a column or changed a value. A catalog that was cut short,
  reached through a link, or saved by two copies. Ctrl-C and SIGTERM.
- 50,000 items with barcodes, all clashing, or all gone from the delivery. No step took a second.

No item was lost, put on two pages or sold under the wrong picks. I found three bugs.

### Bugs, worst first
**1. A saved rename can keep items off sale, with no way to take it back.**

    sku,name,color,size
    A,Tee,NVY,S
    B,Tee,BLK,S
    C,Tee,NVY,M
    D,Tee,BLK,M

Gather this, preview Tee, and rename NVY to BLK. The screen says that this flags 4 items. Save, quit
and open the catalog again.

- Right: she can part the two colors. NOTES.md says of joined options that "a blank name gives each
  the supplier's spelling again".
- Seen: the preview offers only sizes, so `r` can't reach the color, and `u` has nothing to undo.
  Removing the page and gathering again leaves all four items flagged. She has to edit the JSON or
  start a new catalog. It takes an attribute whose options are all joined, as one of two can be by a
  single slip.

**2. "Show whole item" leaves out the price, even if that's how two flagged items differ.**

    sku,name,price,color
    A,Tee,9.99,Red
    B,Tee,24.99,Red
    C,Tee,9.99,Blue

Gather this, select Tee, and press `i` on A.

- Right: it shows 9.99. README.md says that `i` shows "the whole item", NOTES.md that it "shows it
  all", and rule 9 that she can read in full which item she's about to move.
- Seen: only the SKU, the name and the color. The list, the proposal and the clash have no price
  either, and the basket, which has, can't be reached for a flagged item. So A and B look like
  duplicates, and the one that she happens to leave on the page sets what shoppers pay.

**3. A split gives a page a title that's cut off inside a bracket.**

    sku,name,color,size
    A,"Tee (NVY, XS)",NVY,XS
    B,"Tee (NVY, S)",NVY,S
    C,"Tee (RED, M)",RED,M
    D,"Tee (RED, L)",RED,L
    E,"Tee (WHT, XL)",WHT,XL
    F,"Tee (WHT, XXL)",WHT,XXL

Gather this, select Tee, press `x` and Enter, and save. README.md gives this form of name as one
that gathering reads.

- Right: a title that's fit for shoppers, such as "Tee (NVY)" or "Tee - NVY".
- Seen: the first page is offered and saved as `Tee (NVY`. She can mend it with `r`.

### For the owner to decide
I saw each of these too. They may be deliberate, but could hurt.

- **A split's title can bring back a code that was renamed.** Rename NVY to Navy on a page of items
  named like "Polo - NVY / XS", and split it. The new page is "Polo - NVY", since that title comes
  from the items' names. NOTES.md promises the new name only in a title made from an option.
- **An option that's a choice on no page can't be renamed.** If every Tee is NVY, the preview shows
  "NVY" under the title, and `r` can't reach it.
- **A changed heading drops the names without a word.** If `color` becomes `colour` in a delivery,
  the catalog opens as just "not saved", and a save has NVY again in place of Navy.
- **One delivery without a column loses its switch.** Switch `barcode` off, and save with a file
  that lacks it. When the column is back, shoppers are asked to choose a barcode. Names outlast such
  a delivery, but switches don't, and neither README.md nor NOTES.md says so.
- **A delivery can change what's for sale, and the start doesn't say so.** If the supplier changes a
  Blue tee to red beside a Red one, both go off sale. There's only the page's `!`, and the total of
  flagged items after the save. A file that's cut inside its last cell sells "Bl" for Blue.
- **Names with a long dash or a bar gather badly,** within README.md's limits. "Tee – Navy" gets a
  page titled `Tee –`, and "Tee | Red | M" one titled `Tee | Red |`.

## 2027-01-09, a second review, of 65d458b
The code hasn't changed since the review above, so its bugs are still open. I looked elsewhere:

- Files of 20 to 150 attributes, splits of up to 50,000 items, and an interruption during a slow step.
- Names whose words resemble an option, other spellings of sizes, and searches for words in brackets.
- Long titles, a long description, 300 items gone from a delivery, pastes and resizing.
- 120 sessions of 150 random keys, each typed slowly, all at once, and on a larger terminal. The
  three ways always left the same catalog.
- A save that runs out of room, a missing folder, odd file names, items from a pipe, one file as both
  arguments, and saving and reopening 200,000 items. These all behaved well.

I found four bugs.

### Bugs, worst first
**1. Closing the terminal during a slow split loses all unsaved work.** This writes the items:

    import random
    print("sku,name," + ",".join(f"a{j}" for j in range(20)))
    for i in range(50_000):
        r = random.Random(i // 10)
        print(f"S{i},P{i // 10},{i % 10}," + ",".join(str(r.randrange(9)) for _ in range(19)))

Put them on one page with `a` and `n`, select it, press `x`, and close the terminal a moment later.

- Right: the work is in unsaved-catalog.json, as README.md and rule 7 promise. With 400 items, it is.
- Seen: after 5 s the program ends with "the grace period after a signal ran out", and writes no
  file. Left alone, `x` takes 12 s here with no sign of progress, which is when she'd close the
  window. It takes 15 s for 10,000 items with 60 attributes, where I saw the same loss, and 93 s for
  50,000 with 60. SIGTERM during a slow split loses the work too. Ctrl-C waits, and keeps it.

**2. Gathering reads "Shirt S" as the option "Shirts", and parts size S from its product.**

    sku,name,category,size
    A,Oxford Shirt S,Shirts,S
    B,Oxford Shirt M,Shirts,M
    C,Oxford Shirt L,Shirts,L

Press `g` and Enter, and save.

- Right: one page, Oxford Shirt, in S, M and L. The names differ only in their own sizes. Ignoring
  spacing and dropping the longest option first allow what happened, but no owner would want it.
- Seen: "Oxford Shirt" has only M and L, and A is alone on a page titled "Oxford". The proposal shows
  none missing on either. Add `D,Oxford Pan S,Pans,S`, and that shirt and that pan share a page.

**3. With a long title, she can't tell which page she's moving an item to.**

    sku,name,color,size
    A,Premium Organic Cotton Crew Neck Everyday T-Shirt,Navy,XS
    B,Premium Organic Cotton Crew Neck Everyday T-Shirt,Navy,S
    C,Premium Organic Cotton Crew Neck Everyday T-Shirt,Red,M
    D,Premium Organic Cotton Crew Neck Everyday T-Shirt,Red,L
    E,Premium Organic Cotton Crew Neck Everyday T-Shirt,White,XL
    F,Premium Organic Cotton Crew Neck Everyday T-Shirt,White,XXL
    Z,Other,Red,S

Gather this with Other skipped, select the page, and press `x` and Enter. Then press `m` on Z.

- Right: she can see that one page ends in "- Navy" and the other in "- Red/White". The split adds
  those words to tell them apart.
- Seen: both rows of the split's offer read `Premium Organic Cotton Crew Neck Ev…`, and both places to
  move to read `Premium Organic Cotton Crew Neck Everyday T-…`. It's the same at 200 columns, and
  neither dialog has a key that shows the rest.

**4. A page with very many choices has no room for its list of items.** Change bug 1's script to 400
items and 40 attributes (`range(400)`, `range(40)` and `range(39)`). Put them on one page and select
it, at 80 by 24. Then type `/S39`, Enter and `a`.

- Right: some of the list shows, so that she can see what she's about to move (rule 9).
- Seen: the summary of choices fills the panel. It says "11 marked" and lists no item, and only the one
  under the cursor is written below. With 24 choices such as color and material, one row is left.

### For the owner to decide
- **Common spellings of sizes are out of order.** Shoppers get "Small, Medium, Large, X Small,
  X Large", and "Small, X-Large, Extra-Small". `1XL`, `XXXS` and `XXXXL` come after `6XL`, though
  README.md's "from XXS to 6XL" seems to cover the first and the last. Her only remedy is a rename.
- **A search misses a word after a bracket or a comma.** `/kids` finds "Kids Tee" but not
  "Tee (Kids)", and `/navy` misses the color "Blue (Navy)". It's within NOTES.md's rule, but `a` then
  marks only some of a product's items.
- **A column for the kind of product takes the noun out of titles.** With `type` Pan, "Frying Pan"
  gets a page titled "Frying". "Copper Wok" and "Copper Skillet" share one titled "Copper".
- **A repeated header row becomes an item.** If two deliveries are joined into one file, gathering
  puts an item with the SKU "SKU" on sale, on a page titled "Name".
