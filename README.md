# Product Page Grouper
A full-screen terminal program for gathering a supplier's stock items into product pages. It works
out which choices each page needs, shows where shoppers would hit dead ends, flags items that the
choices can't tell apart, and offers to split a page that's mostly holes. You can shop each page in
a preview before you save.

    stet build
    tmp/main examples/supplier.csv catalog.json

The sample has 400 shirts and pans. To try it:

1. Type `/resort` and Enter to find one product's items, `a` to mark them, and `n` and Enter to make
   their page.
2. Press ← and ↓ to select that page, and Enter to see its choices. 99 of its 120 combinations are
   missing.
3. Press `x` and Enter to split it into a linen page and a silk one, with none missing.
4. Press `p` to shop the page, and `s` to save. The same command opens the catalog again.

## Keys
The keys that work are always listed at the bottom. Tab and the arrows move around, `u` undoes a
change, `s` saves and `q` quits.

| Screen | Keys |
|-|-|
| Pages and items | `/` find, Space mark, `a` mark all that are listed, `n` move to a new page, `m` move to another page or off this one, `r` rename, `d` remove the page and keep its items, `x` split |
| Choices (Enter) | `[` and `]` ask earlier or later, Space switch a choice off or on, Tab go to the grid of combinations |
| Preview (`p`) | Enter pick, Backspace unpick, `[` and `]` previous or next page |

Beside a page, ○ means that some combinations are missing, ○○ that most are, and ! that it has
flagged items.

## Files
**The supplier's file** is CSV in UTF-8, and is never changed. Its first row names the columns. `sku`
is required and has to be unique, `name` and `price` are optional, and every other column is an
attribute. If one such as a barcode shouldn't be a choice, switch it off on the page.

**The catalog** is JSON. Each of its `pages` has a `title`, its `choices` in order, and its items
`for_sale`, whose `picks` have an option for each choice. Items that are `flagged` are listed apart,
and aren't for sale. `not_on_a_page` has the SKUs that are left.

After Ctrl-C or a closed terminal, unsaved work goes to unsaved-catalog.json in the working folder.
To keep that work, rename the file to your catalog's name.

## What's proved
An item can't be on two pages, because the catalog stores one page for each item. These are proved
for every input, of the calls that return:

- Moving items changes the page of those items and no others. Removing or splitting a page leaves
  every other page its items, and a split leaves all of the page's items on the new pages.
- A page's choices are exactly the attributes that vary among its items, of those that it may ask
  about.
- A complete set of choices buys an item exactly when it describes that item and no other on the
  page. No two items that a saved page has for sale have the same picks.
- An item is flagged exactly when another on its page has the same picks.
- A split is proposed exactly when a page is mostly holes, and it has each item once. The parts that
  it's made from have fewer missing combinations in all, and none of them is mostly holes.

The rest is only tested: reading the CSV, listing and ordering each choice's options, the grid of
dead ends, that the pages of an accepted split have the holes that were promised, saving and
opening, undo, and the screens and keys that call the proved code. A split's cuts come from a
heuristic, so it may not have the fewest pages.

## The code
| In src/ | What it has |
|-|-|
| stock, catalog | The supplier's items, and the page that each is on |
| survey, option_order, holes, grid, report | A page's choices, flags, missing combinations and dead ends |
| cut, split, proposal | Finding a split |
| shop | What a shopper can buy |
| saved, catalog_file | The catalog's format and file |
| app, view, view/, main | The interface |

test/play.py types into the built program with 400 and 10,000 items, and checks what it saves.
