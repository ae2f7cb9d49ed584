import ./support/model
import ./support/samples { as_slices, files_after, site_of }

fn site_with(files: [(Text, Text)], links: [model.Link]) -> Site {
  entries = files + links.map(link => (link.path, "-> {link.text()}"))
  site_of(as_slices(entries).sorted())
}

fn expect_alike(runs: Rerun) {
  tested claim runs.reads_alike()
}

// This is what the proof that a second run moves nothing takes for granted.
test "without --page, a second run reads a site as the first did" {
  set_time_limit(120s)
  sketch = model.varied_site(u64(each(0..500)))
  site = site_with(sketch.written_out().map((path, text) => (path, text)), sketch.links)
  plan = Plan.of(site)
  places = site.files.map(file => plans.place_after(plan.moves, file.place))
  moved = site_with(files_after(site, plan.moves), sketch.links)
  was: List<Size> = moved.files.filter_map(file => places.find(file.place))
  again = Plan.of(moved)
  expect again.moves.is_empty()
  expect_alike(Rerun { site, plan, moved, again, was })
}
