// Sorts the paths that the scanner finds in one file into references and loose paths.
//
// - A reference is a path that we follow, and correct if it or its target moves.
// - A loose path may lead into the site, but we can't tell where to. It's never changed, and it
//   holds its own file and every helper of its last name. A path is loose in these cases:
//   - It's unclear, which means that addresses.stet can't read it, as in `{{ base }}/x.png`.
//   - It may start from another folder than its file's. That's so for a relative path in a style's
//     variable, or in a rebased file, which is a part or a page that pulls in a <base>.
//   - No path in its file can be corrected, as the file is linked to, is in UTF-16 or has a <base>.
//
// Two more kinds of path hold files. A doubtful reference is one that the rest of the site shows
// may not mean its target (doubts.stet). A mention is a helper's name anywhere outside the
// references, whether or not the scanner finds a path there (mentions.stet).
import ./addresses { Style }
import ./imports { guessed_names }
import ./places { Place }
import ./scanner { Span }
import ./sources { Source, narrowed_utf16, source_of }
import ./variables { Variable }

pub data Reference { span: Span, line: Int, target: Place }

// It has no name if it's computed.
pub data LoosePath { line: Int, name: Text? }

pub data Paths {
  references: List<Reference> = [],
  loose: List<LoosePath> = [],
  variables: List<Variable> = [],
}

// Unless the path leads to another site or a package, it's a reference or a loose path.
pub spec fn is_kept(span: Span, source: [u8], references: [Reference], loose: [LoosePath]) -> Bool {
  opaque
  if source.slice(span.start, span.end) is some(written)
      and not addresses.leads_elsewhere(written, span.style) {
    (any reference in references { reference.span == span })
      or any path in loose { path.name == addresses.last_name(written, span.style) }
  }
}

pub spec fn are_rebased_paths(
  references: [Reference],
  loose: [LoosePath],
  text: [u8],
  place: Place,
) -> Bool {
  references.all(reference => is_read_from_file(reference.span, text))
    and every span in spans_in(text, place) { is_noted(span, source_of(text), loose) }
}

pub spec fn is_read_from_file(span: Span, text: [u8]) -> Bool {
  text.slice(span.start, span.end) is some(written) and not is_read_from_page(written, span.style)
}

pub spec fn are_rooted_in_variables(references: [Reference], text: [u8]) -> Bool {
  every reference in references {
    reference.span.variable is none
      or (narrowed_utf16(text) is none and is_read_from_file(reference.span, text))
  }
}

// If the path is read from the page that shows it, and may lead into the site, it's a loose one.
pub spec fn is_noted(span: Span, source: [u8], loose: [LoosePath]) -> Bool {
  opaque
  if source.slice(span.start, span.end) is some(written)
      and is_read_from_page(written, span.style)
      and not addresses.leads_elsewhere(written, span.style) {
    any path in loose { path.name == addresses.last_name(written, span.style) }
  }
}

// The reference's target is what its path means, from the file's own folder.
pub spec fn is_read_rightly(reference: Reference, text: [u8], place: Place) -> Bool {
  span = reference.span
  span.start <= span.end <= text.size
    and addresses.meaning(text[span.start..span.end], span.style, place.folder)
      == :local(reference.target)
}

// Where the first `count` references end.
pub spec fn end_of_first(references: [Reference], count: Int) -> Int {
  if references.get(count - 1) is some(last) { last.span.end } else { 0 }
}

// Each is inside the text, and after the one before.
pub spec fn are_in_order(references: [Reference], text_size: Int) -> Bool {
  every at, reference in references {
    end_of_first(references, at) <= reference.span.start <= reference.span.end <= text_size
  }
}

// Returns all that the scanner finds in a file, whether or not we follow it.
pub fn spans_in(text: [u8], place: Place) -> List<Span> {
  scanner.scan(Source.of(text).bytes(), scanner.language_of(place)).spans
}

// A reference leads to a place in the site, whether or not anything is there. A file that's also
// reached by a link has none, as its paths mean something else when it's reached that way.
pub fn paths_in(
  text: [u8],
  place: Place,
  is_linked: Bool = false,
  is_rebased: Bool = false,
) -> Paths {
  claim are_in_order(result.references, text.size)
  claim every reference in result.references { is_read_rightly(reference, text, place) }
  claim are_rooted_in_variables(result.references, text)
  claim every span in spans_in(text, place) {
    is_kept(span, source_of(text), result.references, result.loose)
  }

  claim if is_rebased {
    are_rebased_paths(result.references, result.loose, text, place)
  }

  decoded = Source.of(text)
  source = decoded.bytes()
  language = scanner.language_of(place)
  scan = scanner.scan(source, language)
  is_all_loose =
    is_linked or decoded.is_utf16() or (language is :markup and scanner.has_base(source))

  var paths = Paths { variables: copy scan.variables }, line = 1, counted = 0
  for at, span in scan.spans {
    invariant are_in_order(paths.references, text.size)
    invariant every done in 0..at {
      is_kept(scan.spans[done], source, paths.references, paths.loose)
    }

    invariant if is_rebased {
      every done in 0..at { is_noted(scan.spans[done], source, paths.loose) }
    }

    invariant end_of_first(paths.references, paths.references.size)
      <= if at == 0 { 0 } else { scan.spans[at - 1].end }

    line += source[counted..span.start].count(byte => byte == '\n')
    counted = span.start
    written = source[span.start..span.end]
    spec earlier = paths
    may_start_elsewhere =
      (is_rebased or span.variable is not none) and is_read_from_page(written, span.style)
    is_loose = is_all_loose or may_start_elsewhere
    match addresses.meaning(written, span.style, place.folder) {
      :elsewhere => {}
      :local(target) if not is_loose => {
        paths.references.push(Reference { span, line, target })

        // This names the reference that keeps the path, which saves the prover a long search.
        prove paths.references[paths.references.size - 1].span == span
      }
      :local(_) | :unclear => {
        name = addresses.last_name(written, span.style)
        paths.loose.push(LoosePath { line, name })
        if may_start_elsewhere and span.variable is some(index) {
          paths.variables[index].has_relative_path = true
        }

        if (is_rebased or is_all_loose) and span.style.needs_dot {
          paths.loose += guessed_names(name).map(guess => LoosePath { line, name: guess })
        }
      }
    }

    prove earlier.loose.is_prefix_of(paths.loose)
      and earlier.references.is_prefix_of(paths.references)
    proof is_kept_if_listed(span, source, paths, earlier.loose.size)

    prove every done in 0..at {
      if is_kept(scan.spans[done], source, earlier.references, earlier.loose) {
        is_kept(scan.spans[done], source, paths.references, paths.loose)
      }
    }

    prove if is_rebased { is_noted(span, source, paths.loose) }
    prove every done in 0..at {
      if is_noted(scan.spans[done], source, earlier.loose) {
        is_noted(scan.spans[done], source, paths.loose)
      }
    }
  }

  if scan.computed_at is some(at) {
    paths.loose.push(LoosePath { line: 1 + source[..at].count(byte => byte == '\n'), name: none })
  }

  // This puts the loop's findings in the claims' terms, which makes the proof quicker.
  prove source == source_of(text) and scan.spans == spans_in(text, place)

  // A path that was noted still is.
  prove if is_rebased {
    every span in scan.spans { is_noted(span, source, paths.loose) }
  }

  paths
}

// Without this, the search for the entry that keeps a path takes half a minute.
proof fn is_kept_if_listed(span: Span, source: [u8], paths: Paths, loose_at: Size) {
  require span.start <= span.end <= source.size
  require addresses.leads_elsewhere(source[span.start..span.end], span.style)
    or paths.references.last()?.span == span
    or (loose_at < paths.loose.size
      and paths.loose[loose_at].name
        == addresses.last_name(source[span.start..span.end], span.style))
  claim is_kept(span, source, paths.references, paths.loose)
}

// Whether a path in a part starts from the folder of whichever page shows the part.
pub fn is_read_from_page(written: [u8], style: Style) -> Bool {
  style is not :include_line and not addresses.is_rooted(written, style)
}
