// Proposing pages for the items that are on none, and accepting the proposal.
part of app

// Proposes pages for the marked items that are on none, or if there are no such, for all that are.
pub fn App.propose_gathering(edit self) {
  left = @catalog.items_on(none)
  if left.is_empty() {
    @notice = "There's nothing to gather, since every item is on a page."
    return
  }

  marked = left.filter(item => @marked.has(item))
  incoming = if marked.is_empty() { left } else { marked }
  @screen = :proposal(Frozen.of(Gathering(@stock, @catalog, incoming, @settings)), 0, Set())
}

pub fn App.group_by(edit self, attribute: Text?) {
  if attribute == @settings.by { return }
  @settings.by = attribute
  @propose_gathering()
}

pub fn App.toggle_setting(edit self, attribute: Str) {
  if not @settings.switched_off.swap_remove(attribute) { @settings.switched_off.add(attribute) }
  @propose_gathering()
}

pub fn App.toggle_skip(edit self) {
  :proposal(_, row, skipped) = edit @screen else return
  if not skipped.swap_remove(row) { skipped.add(row) }
}

pub fn App.accept_gathering(edit self) {
  // No item that's on a page moves, and none is taken off sale.
  claim every item, home in (old @catalog).homes {
    if home is not none { @catalog.homes[item] == home }
  }

  claim all_stay_on_sale(old @reports, @reports)

  // Each page keeps its title, its order and its switches.
  claim every at, page in (old @catalog).pages { identical(@catalog.pages[at], page) }

  // What the worker accepts is what she gets.
  claim if old @screen is :proposal(proposal, _, skipped) {
    proposal.came_true(skipped, @catalog, @reports)
      and proposal.accounts_for(old @catalog, @catalog)
  }

  spec before = self
  :proposal(proposal, _, skipped) = copy @screen else return
  count = proposal.placed_count(skipped)
  @notice = "Gathered {count.with_noun("item", "items")}."
  @change_to(proposal.accepted(@stock, @catalog, skipped))
  proof gathering.adding_keeps_items_on_sale(
    @stock, before.catalog, before.reports, @catalog, @reports,
  )
  proof gathering.gathering_comes_true(
    proposal, @stock, before.catalog, skipped, @catalog, @reports,
  )
  if @listed_items().is_empty() { @query.clear() }
}
