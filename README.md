# Product Page Grouper
A supplier sends a store one row for each item, such as a navy shirt in size M. A shopper expects
one page for the shirt, on which to choose a color and a size. This full-screen terminal program
helps a store worker to gather the items into such product pages. It works out which choices each
page needs, lets her shop each page in a preview, and saves the pages as a catalog.

It also warns her of two things that would go wrong for shoppers.

- An item is **flagged** when another on its page has the same option for every choice, so a shopper
  who ordered one might be sent the other. Flagged items stay on their page, but are held back from
  sale until a choice tells them apart or all but one are moved.
- A combination of options, such as red in size S, is **missing** when no item on the page has it,
  flagged or not. A shopper who tries it hits a dead end. A page is **mostly holes** when more than
  half of its combinations are missing, and the program then offers to split it into pages that
  aren't.

## Try it
Build the program, and give it the supplier's file and a name for the catalog. The sample has 400
shirts and pans, and these steps start with no catalog.json.

    stet build
    tmp/main examples/supplier.csv catalog.json

1. Press `g` to see the 13 pages that the program proposes, and Enter to make them.
2. Press ← to go to the list of pages, and ↓ three times to select Resort Shirt. Press Enter to see
   its choices. The screen says "99 of 120 combinations missing".
3. Press `x` and Enter to split it into a linen page and a silk one, with none missing.
4. Press `p` to shop the linen page, and Enter twice to pick a color and a size. The basket has
   RES-001 at 51.99.
5. Press `s` to save. The screen says "Saved 14 pages. 6 flagged items are held back from sale."
6. Press `q` to quit. The same command opens the catalog again.

You can also make a page by hand. In place of step 1, type `/resort` and Enter to find its items.
Then press `a` to mark them, and `n` and Enter to put them on a new page. It's then the only page, so
step 2 takes one ↓, and step 5 saves 2 pages.

## Keys
The keys that work are always listed at the bottom. Tab and the arrows move around, `u` undoes a
change, `s` saves and `q` quits. A proposal has to be accepted or canceled before an undo or a save.

| Screen | Keys |
|-|-|
| Pages and items | `g` gather, `/` find, `i` show the whole item, Space mark, `a` mark all that are listed, `n` move to a new page, `m` move to another page or off this one, `r` rename, `d` remove the page and keep its items, `x` split |
| Proposal (`g`) | Space skip a line or take it back, `i` show its items, `l` show the items that are left out, `b` group by name or an attribute, `a` switch attributes off or on, Enter accept, Esc cancel |
| Choices (Enter) | `[` and `]` ask earlier or later, Space switch a choice off or on, Tab go to the grid of combinations, `i` show its row in full, with every clash |
| Preview (`p`) | Enter pick, Backspace unpick, `r` rename the option, `o` rename another, `u` undo a rename, `[` and `]` previous or next page |

Beside a page, ○ means that some combinations are missing, ○○ that it's mostly holes, and ! that it
has flagged items.

## Gathering
Pressing `g` proposes pages for the items that are on none, or for just those of them that are
marked. Items are one product if they have the same short name, which is explained below, or the
same option of an attribute that you pick.

- A product that no page has gets a new page, which has off the attributes that you switched off.
- Any other item joins a page that has its product. Of several, it takes the first where the fewest
  of its options are new. That page keeps its title, its switches and its order.
- An item is left out if what you group by is blank for it, or if it matches an item on any page of
  its product, in every attribute that's on for that page. Incoming items that match only each other
  are flagged.

**A short name** is the name without the item's own options at its end, so "Tee - Navy / M" and
"TEE (Red, S)" are both Tee. It has these limits, and grouping by a style number avoids them all.

- Options are dropped only from the end, so "Navy Tee" and "Tee" are different products.
- Each attribute's option is dropped once at most, so a red "Big Red - Red" is Big Red.
- Only whole words are dropped, and never the whole name. They have to be set off by a space or one
  of `- – — / , : | ( ) [ ] { }`. Any other sign, such as a semicolon, stays in the name.
- The name has to write the option as its column does, apart from case and spacing. So "Medium"
  stays in the name of a size M.
- An option that matches only if a space between two letters of the name is ignored gives way to any
  other that can be dropped there. So "Oxford Shirt S" loses its size S, and not the category
  Shirts. But a LightBlue "Tee Light Blue" whose trim is Blue is "Tee Light".
- An option stays if its attribute is switched off in the proposal.

## Renaming an option
In the preview, `r` gives the option under the cursor a name for shoppers, such as Navy for NVY. The
name holds for that attribute on every page and in later deliveries. It's shown, ordered and saved
in place of the supplier's spelling, and a search finds both. A blank name puts the supplier's back.
Items' names, their short names and pages' titles stay as they were.

`o` lists the options under the page's title, which all of its items share, and every other option
on the page that has a name. Enter renames one of those in the same way.

If another option of the attribute already reads as that name, the two become one, and items that
then have the same choices are flagged. The screen says so. `u` takes it back, and a blank name
parts them at any later time.

## Files
**The supplier's file** is CSV in UTF-8, and is never changed. Its first row names the columns. `sku`
is required and has to be unique, `name` and `price` are optional, and every other column is an
attribute. If one such as a barcode shouldn't be a choice, switch it off on the page, or in the
proposal.

**The catalog** is JSON. Each of its `pages` has a `title`, its `choices` in order, and its items
`for_sale`, whose `picks` have an option for each choice. Items that are `flagged` are listed apart,
and aren't for sale. `not_on_a_page` has the SKUs that are left. If options were renamed,
`option_names` has each attribute's names, under the supplier's spelling in lower case and without
spaces, apart from one between two digits. You can open a catalog with a later delivery, which is a
newer file from the supplier. Its items are matched to the catalog's by SKU.

After Ctrl-C, a closed terminal or a signal such as SIGTERM, unsaved work goes to
unsaved-catalog.json in the working folder. If that name is taken, it goes to the first free one of
unsaved-catalog-2.json, -3 and so on. To keep that work, rename the file to your catalog's name.

## The order of options
Clothing sizes from XXS to 6XL come first, and XX-Small to XXX-Large rank as their letters do. Then
come options that start with a number, by its value, and then the rest. Ties keep the supplier's
order.

- `1/4`, `1/2`, `3/4`, `¼`, `½` and `¾` are fractions, alone or after a whole number and a space or a
  hyphen. The three signs need no space.
- No other fraction is read. Any other slash ends the number, so `1/3` is 1, `6/8` is 6 and `11/2`
  is 11. `1 ⅓` is 1, and `⅓` alone isn't a number.
- A comma between digits is a decimal point, unless exactly three digits follow it, when it groups
  thousands. So `1,25` is 1.25, but `1,250` is 1250. After a lone 0 it's always a decimal point, so
  `0,750` is 0.75. A comma with a space after it ends the number.
- A point never groups thousands, so `1.000` is 1. Units are ignored, so `1 l` comes before `750 ml`.

## Limits
- The split's offer and the list of pages to move to cut long titles.
- At 80 by 24, a page with about 40 choices leaves no room for the list of items.
- If you save with a delivery that lacks a column, that column's switches are lost. A column with a
  new heading doesn't get the names that you gave to the old one's options.
- When it starts, the program doesn't say if a delivery's changed value takes items off sale.
- A split's title that comes from the items' names can have a code that you've renamed.
- `X Small`, `Extra-Small`, `1XL`, `XXXS` and `XXXXL` aren't ordered as clothing sizes.
- A search misses a word just after a bracket or a comma, so `kids` doesn't find "Tee (Kids)".
- A column such as `type`, if it has "Pan", takes that word out of the title "Frying Pan".
- A repeated header row becomes an item.
- A very large split shows no progress, and Ctrl-C waits for it.

## What's proved
The compiler proves these rules for every input, and `stet prove --list-claims` prints the claims
behind them. The next section says where the proofs stop.

- **Items.** No two items that were read have one SKU, and no attribute is named twice.
- **Moves.** An item can't be on two pages, because the catalog stores one page for each item. Moving
  items changes the page of those items and no others. Removing or splitting a page leaves every
  other page its items. Undo brings back the last catalog that was recorded.
- **Order.** Every page has each of the supplier's attributes once, through any reordering, split,
  undo or reopening. Reordering or switching choices changes only those choices, and a split's pages
  keep the original's order and switches.
- **Choices.** A page's choices are exactly the attributes that are switched on and vary among its
  own items, in the page's order. A choice's options are exactly those items' values, each once.
- **Flags and holes.** An item is flagged exactly when another on its page has the same picks. The
  counts of combinations and of missing ones are exact, and so is "mostly holes". The choices, flags
  and counts that the screens draw from are never out of date.
- **Shopping.** A complete set of choices buys an item exactly when it describes that item and no
  other on the page. Each item that's for sale can be reached, a pick at a time, and a path is a
  dead end exactly when no item is behind it.
- **Splits.** A split is offered exactly when a page is mostly holes, and it has each item once. If
  it's accepted as it was offered, each new page has the items and the missing combinations that
  were promised, none is mostly holes, and together they miss fewer than the page did.
- **Gathering.** Accepting a proposal moves no item that's on a page, takes none off sale, and keeps
  each page's title, order and switches. Each accepted line's page has exactly the items, the count
  of missing combinations and the flagged items that were proposed. Every other item that was on no
  page stays on none. An open proposal is never out of date.
- **Names.** Renaming an option moves no item, and keeps each page's title, order and switches, and
  all that the supplier says of each item. It can still take items off sale, by making two options
  one. Unless the name is blank, every item that had the option then has the name. The screens and a
  save are always given the catalog's names, after an undo or a reopening too. The list for `o` has
  every option on the page that isn't spelled as the supplier's.
- **The saved catalog.** Its text lists every item exactly once, on its own page or on none. An item
  on a page has its own name, price and picks, and is for sale exactly when it isn't flagged. With
  the same supplier's items, that text reads back as the same catalog. With a new delivery, the
  titles and the options' names are kept, each item is on the page that lists its SKU, and those
  that are gone from a page are found. Switches are kept only for the attributes that the delivery
  has. Text is refused exactly when it isn't a catalog, or has an item twice.
- **The disk.** Only a save replaces a file, and it replaces the whole file at once. No save, even a
  failed one, records someone else's version of the file as the program's own.

## What's only tested
It isn't proved that the program never panics or hangs. As it runs, it checks that a change names
items, pages and attributes that exist, and that items to gather are on no page. The rest of this
list has tests, but no proof.

- **The screens.** Tests check what the screens draw, including the grid of dead ends, and which
  item, page or option a key acts on.
- **Items.** Tests check that the items are the CSV's rows, which spellings count as one option or as
  a blank, and what a search finds.
- **Moves.** Tests check that each change is recorded for undo.
- **Choices.** Tests check the order of the options, and which choices are marked "not needed".
- **Splits.** Tests check how the new pages are titled, that none is empty, and that the dialog
  accepts the offer for the page as it stands. There may be more pages than are needed.
- **Gathering.** Tests check the short names, the settings, which items are placed and on which page,
  the new pages' titles and switches, and the totals.
- **Names.** Tests check that the list for `o` has the options under the title, that a name is what
  was typed with its spaces tidied, and that a blank one restores the supplier's spelling. They also
  check that names which look alike are one option, that a rename leaves other options alone, and
  that other changes keep the names.
- **The disk.** Tests check that the text gets there and is read at the next start, and that a kill,
  a power cut or a failing disk leaves the old catalog or the new one. They also check that a save
  asks before replacing someone else's changes, and that an interruption keeps unsaved work.

## The code
To check a change, run `stet prove --thorough` and `stet test --thorough --scripts`.

| In src/ | What it has |
|-|-|
| stock, supplier_file | The supplier's items, and reading them from CSV |
| text_rules | Which spellings are one option, and which are a blank |
| catalog | The pages, and the page that each item is on |
| names, renaming | The names that options have been given, and what they do to the items |
| search | The words that find an item |
| survey, option_order, holes, grid, report | A page's choices, flags, missing combinations and dead ends |
| cut, split, split_offer | Finding a split, and the offer of it |
| title | Cutting a name down to a title |
| short_name, product, page_finder, matches, gathering | The proposal of pages for a delivery |
| shop | What a shopper can buy |
| saved, catalog_file | The catalog's format and file |
| app, app/ | The state of the interface, and each thing that the worker can do to it |
| view, view/ | The screens and dialogs |
| main | Starting, saving, and rescuing work after an interruption |
| proofs/ | Lemmas for the modules of the same names, which are never built |

Tests are in the .tests files beside the code. They share the made-up items in samples.tests, and
those of the screens type through the Worker in view/worker.tests.

The script test/play.py types into the built program with 400 and 10,000 items. It checks what's
saved, and that the longest clash can be read to its end. It also gathers 50,000 items into 5,000
pages, renames their options, and times each step. Last, it closes the terminal and sends SIGTERM
during a slow split, and checks the rescued work.
