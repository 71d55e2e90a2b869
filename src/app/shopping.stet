// The picks that the worker has made in the preview.
part of app

pub fn App.show_preview(edit self, page: Size, take picks: List<Text> = []) {
  @select_page(page)
  @screen = :preview(page, 0, picks)
}

// Takes back the last pick, and leaves the cursor on it.
pub fn App.unpick(edit self, page: Size, take picks: List<Text>) {
  last = picks.pop() else return
  row = @reports[page].survey.choices[picks.size].options.find(last)
    else panic("a pick is an option")
  @show_preview(page, picks)
  @select_row(row)
}

// A change of names can take away an option that the preview has picked, flag all behind it, or put
// another choice before it.
fn App.drop_closed_picks(edit self, before: [Frozen<Report>]) {
  while @screen is :preview(page, _, picks)
      and not picks.is_empty()
      and not shop.picks_still_hold(picks, before[page].survey, @reports[page].survey) {
    @show_preview(page, copy picks[..picks.size - 1])
  }
}
