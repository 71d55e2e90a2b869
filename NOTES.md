# Notes

## Open questions about the spec
- **What is saved for items that the choices can't tell apart?** The spec wants them flagged, and
  also wants each complete set of choices to identify exactly one item. So they stay on their page,
  flagged, and none of them is for sale until a choice tells them apart or all but one are moved.
- **What are the files?** The spec names no format. The supplier's items are read from CSV, and the
  grouped catalog is saved as JSON.
- **When is a page "mostly holes"?** When more than half of its combinations have no item.

## Rules that must always hold
1. No item is on two pages, and moving some items never moves or loses another.
2. A page asks shoppers only about attributes that really vary among its items.
3. A shopper who makes every choice gets exactly one item, and it's the one that they described.
4. An item is flagged exactly when another on its page has the same choices.
5. A proposed split keeps every item, and leaves fewer missing combinations.
6. The catalog that I saved is the one that I get back, and a failed save doesn't damage it.
