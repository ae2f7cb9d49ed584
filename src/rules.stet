// The rules of NOTES.md that follow from several modules' claims. Nothing here is run.
import ./addresses
import ./places { Place }
import ./plans { Plan }
import ./scanner { Span }
import ./sites { File, Site }

// The part has a relative path at `span`, which leads to `target` if a page in `folder` shows it.
spec fn leads_from(part: File, span: Span, folder: [Text], target: Place) -> Bool {
  sites.spans_in(part.text, part.place).has(span)
    and sites.source_of(part.text).slice(span.start, span.end) is some(written)
    and sites.is_read_from_page(written, span.style)
    and addresses.meaning(written, span.style, folder) returns _
    and addresses.meaning(written, span.style, folder) == :local(target)
    and addresses.last_name(written, span.style) returns _
    and addresses.leads_elsewhere(written, span.style) returns _
}

// From any folder, a part's relative path reaches the same file before and after the moves, or else
// none. A helper that it reaches counts as used.
pub proof fn parts_keep_their_files(
  site: Site,
  plan: Plan,
  part: Size,
  span: Span,
  folder: [Text],
  target: Place,
) {
  require plan.spares_loose_paths(site)
  require part < site.files.size and site.files[part].is_part
  require leads_from(site.files[part], span, folder, target) and target.name != ""

  claim every file in site.files {
    (plans.place_after(plan.moves, file.place) == target) == (file.place == target)
  }

  claim every id, file in site.files {
    if id != part and file.place == target and not file.is_page { plan.homes.is_used(id) }
  }

  holder = site.files[part]
  prove sites.is_noted(span, sites.source_of(holder.text), holder.loose)
  prove holder.loosely_names(target.name) by {
    if sites.source_of(holder.text).slice(span.start, span.end) is some(written) {
      prove not addresses.leads_elsewhere(written, span.style)
      prove target.name == addresses.last_name(written, span.style)
      unfold sites.is_noted(span, sites.source_of(holder.text), holder.loose)
      prove any path in holder.loose { path.name == addresses.last_name(written, span.style) }
    }
  }
}
