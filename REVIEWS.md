# Reviews

## 2027-01-09, of d71c481
I typed into the built program on a terminal, mostly at 80 by 24, and tried:

- 600 sessions of 500 random keys and clicks, at five sizes. None panicked, and the saved and
  rescued catalogs had the choices, picks and flags that a separate model worked out.
- Odd CSV (stray quotes, ragged rows, semicolons, control characters), the edges of the order of
  options, and names that join, followed by a save and a reopening.
- Deliveries that were cut short, lacked a column or changed a value. A catalog that was cut short,
  reached through a link, or saved by two copies. Ctrl-C and SIGTERM.
- 50,000 items with barcodes, all clashing, or all gone from the delivery. No step took a second.

No item was lost, put on two pages or sold under the wrong picks. I found three bugs.

### Bugs, worst first
**1. A saved rename can keep items off sale, with no way to take it back.**

    sku,name,color,size
    A,Tee,NVY,S
    B,Tee,BLK,S
    C,Tee,NVY,M
    D,Tee,BLK,M

Gather this, preview Tee, and rename NVY to BLK. The screen says that this flags 4 items. Save, quit
and open the catalog again.

- Right: she can part the two colors. NOTES.md says of joined options that "a blank name gives each
  the supplier's spelling again".
- Seen: the preview offers only sizes, so `r` can't reach the color, and `u` has nothing to undo.
  Removing the page and gathering again leaves all four items flagged. She has to edit the JSON or
  start a new catalog. It takes an attribute whose options are all joined, as one of two can be by a
  single slip.

**2. "Show whole item" leaves out the price, even if that's how two flagged items differ.**

    sku,name,price,color
    A,Tee,9.99,Red
    B,Tee,24.99,Red
    C,Tee,9.99,Blue

Gather this, select Tee, and press `i` on A.

- Right: it shows 9.99. README.md says that `i` shows "the whole item", NOTES.md that it "shows it
  all", and rule 9 that she can read in full which item she's about to move.
- Seen: only the SKU, the name and the color. The list, the proposal and the clash have no price
  either, and the basket, which has, can't be reached for a flagged item. So A and B look like
  duplicates, and the one that she happens to leave on the page sets what shoppers pay.

**3. A split gives a page a title that's cut off inside a bracket.**

    sku,name,color,size
    A,"Tee (NVY, XS)",NVY,XS
    B,"Tee (NVY, S)",NVY,S
    C,"Tee (RED, M)",RED,M
    D,"Tee (RED, L)",RED,L
    E,"Tee (WHT, XL)",WHT,XL
    F,"Tee (WHT, XXL)",WHT,XXL

Gather this, select Tee, press `x` and Enter, and save. README.md gives this form of name as one
that gathering reads.

- Right: a title that's fit for shoppers, such as "Tee (NVY)" or "Tee - NVY".
- Seen: the first page is offered and saved as `Tee (NVY`. She can mend it with `r`.

### For the owner to decide
I saw each of these too. They may be deliberate, but could hurt.

- **A split's title can bring back a code that was renamed.** Rename NVY to Navy on a page of items
  named like "Polo - NVY / XS", and split it. The new page is "Polo - NVY", since that title comes
  from the items' names. NOTES.md promises the new name only in a title made from an option.
- **An option that's a choice on no page can't be renamed.** If every Tee is NVY, the preview shows
  "NVY" under the title, and `r` can't reach it.
- **A changed heading drops the names without a word.** If `color` becomes `colour` in a delivery,
  the catalog opens as just "not saved", and a save has NVY again in place of Navy.
- **One delivery without a column loses its switch.** Switch `barcode` off, and save with a file
  that lacks it. When the column is back, shoppers are asked to choose a barcode. Names outlast such
  a delivery, but switches don't, and neither README.md nor NOTES.md says so.
- **A delivery can change what's for sale, and the start doesn't say so.** If the supplier changes a
  Blue tee to red beside a Red one, both go off sale. There's only the page's `!`, and the total of
  flagged items after the save. A file that's cut inside its last cell sells "Bl" for Blue.
- **Names with a long dash or a bar gather badly,** within README.md's limits. "Tee – Navy" gets a
  page titled `Tee –`, and "Tee | Red | M" one titled `Tee | Red |`.
