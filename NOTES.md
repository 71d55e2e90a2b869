# Notes

## Rules that must always hold
1. No item is on two pages, and moving some items never moves or loses another.
2. A page asks shoppers only about attributes that really vary among its items.
3. A shopper who makes every choice gets exactly one item, and it's the one that they described.
4. An item is flagged exactly when another on its page has the same choices.
5. A proposed split keeps every item, and leaves fewer missing combinations.
6. The catalog that I saved is the one that I get back, and a failed save doesn't damage it.
7. An interruption keeps my unsaved work, whatever the program is doing, and replaces no file to do
   so.
8. A search for any of the supplier's spellings of an option finds every item in the list that has
   that option.
9. I can read in full which item I'm about to move, and which items clash.
10. No save replaces someone else's changes without asking.
11. Gathering never moves an item that's already on a page, and never takes one off sale.
12. What I accept is what I get: each page has exactly the items, missing combinations and flagged
    items that the gathering's proposal showed.
13. The name that I gave an option is the one that shoppers see, also after I save and open the
    catalog again.
14. Renaming an option moves no item, and never changes the supplier's file.
15. While an item that has a renamed option is on a page, I can get the supplier's spelling back
    without leaving the program.
16. No title that the program makes ends in a mark that only set off words that it dropped, or
    leaves open a bracket that the name closes. The marks and brackets are those that README.md
    lists.

## Other rules
These are the rules that neither SPEC.md nor README.md gives.

### Items and options
- SKUs are compared exactly, apart from spaces at their ends.
- Values that differ only in case, spacing or invisible characters, as `24cm` and `24 CM` do, are one
  option. Only a space between two digits counts, so `1 1/2` isn't `11/2`. The option is spelled and
  ordered as it first appears.
- A blank value is an option of its own, shown as "(none)" and saved as "". A value that reads
  "(none)", or that can't be seen at all, is a blank. "None", "N/A" and "-" are options of their own.
- Short names, and the names that I give to options, are compared as values are, and are blank when a
  value would be.
- A search finds the items that have a word starting with each word typed. An item's words are those
  of its SKU, its name, its options' names and every spelling that the file has for those options.
  A word also starts after a hyphen, a slash or an underscore.

### Pages
- A new page asks its choices in the order of the file's columns, unless a split made it.
- A choice is marked "not needed" if the others would tell the same items apart without it.
- A split looks only at attributes, so a new page may mix products.
- Two pages may have one title, and a page stays when its last item leaves.
- `n` and `x` title a page by the words, between spaces, that all of its items' names begin with.
  Marks at either end go, and a bracket is closed if any of those names closes it.
- A gathered page is titled by its first item's short name, or if that's blank, by the option that I
  grouped by. Any title that's made from an option uses the name that I gave it.

### Gathering
- Only marks on items that are on no page narrow a gathering, and a search alone doesn't. Gathering
  never splits a page or saves, and one undo takes all of it back.
- Its settings last until I quit, through Esc and undo. A change makes a fresh proposal, in which no
  line is skipped.
- It judges pages by the items that they had before the proposal, and not by their titles. Only the
  attributes that a page has on count toward an item's new options. For an item that's left out, the
  proposal names the first page where it matches.
- The proposal lists the pages that are joined, in their order, and then the new ones, which go last
  in the supplier's order of their first items. Skipping a line changes no other, and its items are
  counted apart from those placed and those left out.
- A short name loses the longest option at its end first, as the supplier writes it. If that's the
  whole name, a shorter one may still go. A bracket that closes one of the short name's own stays,
  so "Tee (Kids, Navy)" is "Tee (Kids)".
- No option gives way to one that's switched off, already dropped, or ignores a space too. An
  option's own spaces are those of the supplier's spelling that has the most.

### Renaming an option
- A name is tidied as a value is, and accepting the name that was offered changes nothing. It holds
  however the supplier spells the option, and is kept through a delivery that doesn't have the
  option, or the attribute.
- Options that a name has made one are spelled as I last typed it. Renaming that option renames them
  all.
- In the preview, `u` works only while the last change is an option's name. After that undo or a
  rename, picks are taken back if they no longer lead to an item for sale, or if a choice has
  appeared before them.

### The screens
- Marks last from one search to the next, but not to another page. With nothing marked, the item
  under the cursor moves.
- The preview shows each option whole, and the basket wraps a long SKU or price. The list of items
  cuts text only when the rows in view don't fit. The item under the cursor is written out below it
  with any price, in up to four lines.
- The grid shows whole columns, with ‹ or › where there are more. Its rows' labels give way to the
  first heading, which is cut only if its column alone wouldn't fit.
- A row of the grid that has flagged combinations says how many are held back from sale, and never
  that it has no dead end.

### Opening, saving and interruptions
- Items that are gone from a delivery leave the catalog's file at the next save, and are named at
  the start if they were on a page. New items start on no page.
- A catalog that can't be read, or has an item twice, is refused and left alone.
- After a save that fails or is called off, the catalog is "not saved" until one succeeds. The next
  save doesn't take exactly what a failed one wrote for someone else's changes. If the disk couldn't
  even be read after that failure, it doesn't ask about the version from before it either.
- A signal, such as a closed terminal's, drops a split or a gathering that's still being worked out,
  with any keys typed behind it. Ctrl-C is a key, so it waits its turn. Either waits for a change
  that has begun, and the program doesn't end until the work is written. A disk or a terminal that
  hangs holds it up too.
