# Notes

## Open questions about the spec
- **Which signs are the marks and brackets of rule 16?** I took them to be those that README.md
  lists for a short name. Others, such as `;`, `·` and `【`, are read as part of a word, so
  "Tee; Navy" is still titled "Tee;".

## Rules that must always hold
1. No item is on two pages, and moving some items never moves or loses another.
2. A page asks shoppers only about attributes that really vary among its items.
3. A shopper who makes every choice gets exactly one item, and it's the one that they described.
4. An item is flagged exactly when another on its page has the same choices.
5. A proposed split keeps every item, and leaves fewer missing combinations.
6. The catalog that I saved is the one that I get back, and a failed save doesn't damage it.
7. An interruption keeps my unsaved work, whatever the program is doing, and replaces no file to do
   so.
8. A search for any of the supplier's spellings of an option finds every item in the list that has
   that option.
9. I can read in full which item I'm about to move, and which items clash.
10. No save replaces someone else's changes without asking.
11. Gathering never moves an item that's already on a page, and never takes one off sale.
12. What I accept is what I get: each page has exactly the items, missing combinations and flagged
    items that the gathering's proposal showed.
13. The name that I gave an option is the one that shoppers see, also after I save and open the
    catalog again.
14. Renaming an option moves no item, and never changes the supplier's file.
15. While an item that has a renamed option is on a page, I can get the supplier's spelling back
    without leaving the program.
16. No title that the program makes ends in a mark that only set off words that it dropped, or
    leaves open a bracket that the name closes.

## Other rules
- The supplier's file is CSV, and the catalog is JSON.
- Flagged items stay on their page, and are held back from sale until a choice tells them apart or
  all but one are moved.
- A page is "mostly holes" when more than half of its combinations have no item. A combination that
  has only flagged items isn't counted as missing.
- Values that a shopper can't tell apart are one option, spelled as it first appears. They're those
  that differ only in case, spacing or invisible characters, as `24cm` and `24 CM` do. Only a space
  between two digits counts, so `1 1/2` isn't `11/2`.
- SKUs are compared exactly, apart from spaces at their ends.
- A blank value is an option of its own, shown as "(none)" and saved as "". A value that reads
  "(none)", or that can't be seen at all, is a blank. "None", "N/A" and "-" are options of their own.
- An option's name holds for that attribute alone, on every page and however the supplier spells the
  option. It's kept through a delivery that doesn't have the option, or the attribute.
- A name is tidied as a value is. One that would be a blank value, such as "(none)", puts back the
  supplier's spelling. Accepting the name that was offered changes nothing.
- Options whose names a shopper can't tell apart are one, spelled as I last typed it. Renaming that
  option renames them all, and a blank name gives each the supplier's spelling again.
- A rename changes no title. One that a later split or gathering makes from an option uses its name.
- In the preview, `u` works only while the last change is an option's name. After that undo or a
  rename, picks are taken back if they no longer lead to an item for sale, or if a choice has
  appeared before them.
- Options are ordered by their names: as clothing sizes, then by a leading number whatever its unit,
  and then as the supplier lists them. Equal numbers keep the supplier's order. A number may have
  quarters or a half, a decimal comma, and commas that group thousands, within README.md's limits.
- A comma followed by a space is punctuation. An option that's first spelled `1, 5 l` is ordered as
  1, even if later rows have `1,5 l`, and `0, 750 l` is ordered as 0.
- A new page asks its choices in the order of the file's columns.
- A choice is marked "not needed" if the others would tell the same items apart without it. So
  switching off just that one flags no more items.
- The preview shows each option whole, and the basket wraps a long SKU or price. The list of items
  cuts text only when the rows in view don't fit. The item under the cursor is written out below it
  with any price, in up to four lines, and `i` shows it all.
- The grid shows whole columns, with ‹ or › where there are more. Its rows' labels give way to the
  first heading, which is cut only if its column alone wouldn't fit.
- A row of the grid that has flagged combinations says how many are held back from sale, and never
  that it has no dead end. `i` shows each of its clashes with all of their SKUs.
- A split looks only at attributes, so a new page may mix products. Titles that come from the items'
  names may repeat.
- `n` and `x` title a page by the words, between spaces, that all of its items' names begin with.
  Marks at either end go, and a bracket is closed if any of those names closes it.
- A split's pages keep the original's order of choices, and those that it had switched off.
- A search finds the items that have a word starting with each word typed. An item's words are those
  of its SKU, its name, its options' names and every spelling that the file has for those options.
  A word also starts after a hyphen, a slash or an underscore.
- Marks last from one search to the next, but not to another page. With nothing marked, the item
  under the cursor moves.
- A search alone doesn't narrow a gathering, and nor do marks on a page's items. Gathering never
  splits a page or saves, and one undo takes all of it back.
- Its settings last until I quit, through Esc and undo. A change makes a fresh proposal, in which no
  line is skipped.
- Short names are compared as options are, and a name is blank when an option would be.
- A short name loses each attribute's option once at most, and only as the supplier writes it.
- The longest option at a name's end is dropped first, unless it gives way for ignoring a space. If
  that's the whole name, a shorter one may still go. A bracket that closes one of the short name's
  own stays, so "Tee (Kids, Navy)" is "Tee (Kids)".
- No option gives way to one that's switched off, already dropped, or ignores a space too. An
  option's own spaces are those of the supplier's spelling that has the most.
- Gathering judges pages by the items that they had before the proposal, and not by their titles.
  Only the attributes that a page has on count toward an item's new options.
- An incoming item is left out if it matches an item on any page of its product, in every attribute
  that's on for that page. The proposal names the first such page.
- New pages go last, in the supplier's order of their first items. Each is titled by that item's
  short name, or by the option that I grouped by if it has no name.
- The proposal lists the pages that are joined, in their order, and then the new ones. Skipping a
  line changes no other, and its items are counted apart from those placed and those left out.
- Two pages may have one title, and a page stays when its last item leaves.
- Opening a catalog matches its items to the supplier's by SKU. New items start on no page. Those
  that are gone leave the file at the next save, and are named at the start if they were on a page.
- A catalog that can't be read, or has an item twice, is refused and left alone.
- If the catalog's file has changed since it was opened or saved, a save asks before replacing it.
  It doesn't ask if the file holds exactly what a failed save of its own wrote. If the disk couldn't
  even be read after that failure, it doesn't ask about the version from before it either.
- After a save that fails or is called off, the catalog is "not saved" until one succeeds.
- Rescued work goes to the first free name of unsaved-catalog.json, unsaved-catalog-2.json and so on.
- A signal, such as a closed terminal's, drops a split or a gathering that's still being worked out,
  with any keys typed behind it. Ctrl-C is a key, so it waits for that step.
- An interruption waits for a change that has begun, and the program doesn't end until the work is
  written, however long that takes. A disk or a terminal that hangs holds it up too.
