// Decides which message a first copy is of. Added lines may repeat any other message, so its words
// alone can suggest several.
import ./insertions { Insertion, Lines }
import ./outlines { Outlines }
import ./runs { Run }
import ./sentences
import ./store { SourceId, Store }

// This many of the sources that share the most with a copy are tried, and so are this many of the
// latest, since a short one may share no fingerprint with it.
const tried_sources = 8

// If the source has a copy of its own, only its first `head_size` bytes belong in this one. If
// `is_whole`, the copy has all that belongs in it, and nothing else but the insertions.
pub data Original { source: SourceId, head_size: Int?, insertions: List<Insertion>, is_whole: Bool }

// The source's header may have been rewrapped out of shape, but what's below it is still deeper.
pub fn Original.is_below_header(self, insertion: Insertion) -> Bool {
  @head_size is some(size) and insertion.in_source >= size
}

pub fn find(store: Store, known: Outlines, lines: Lines) -> Original? {
  found = runs.find(store, lines.text)
  var shared_size = Map<SourceId, Int>()
  for run in found { shared_size.get_or_insert(run.source, 0) += run.size() }

  var tried = shared_size.keys().sorted_by(source => -shared_size[source])
  tried.truncate(tried_sources)
  for source in max(store.source_count() - tried_sources, 0)..store.source_count() {
    tried.push_unique(source)
  }

  var wholes = List<Original>()
  for source in tried.sorted() {
    (all, head_size) = (store.source(source).text, known.head_size(store, source))
    text = all[..head_size else all.size]
    inserted = insertions.in_whole(lines, text) else continue
    wholes.push(Original { source, head_size, insertions: inserted, is_whole: true })
    shared_size[source] = text.size
  }

  likeliest = try shared_size.keys().max_by(source => (shared_size[source], source))
  is_whole = wholes.any(original => original.source == likeliest)
  head_size = known.head_size(store, likeliest)
  its_runs = found.filter(run => run.source == likeliest)
  for other in reverse wholes {
    if other.source == likeliest or its_runs.is_empty() { continue }

    // A source that accounts for the next header is likelier than one that doesn't.
    (has_header, rival_has_header) =
      (other.head_size is not none, is_whole and head_size is not none)
    is_likelier = if has_header == rival_has_header {
      other.frames(lines, likeliest)
    } else {
      has_header
    }

    if is_likelier and its_runs.all(run => other.repeats(store, lines, run, is_whole)) {
      return other
    }
  }

  if is_whole {
    return wholes.first_where(original => original.source == likeliest)
  }

  in_head = its_runs.filter(run => run.source_start < (head_size else run.source_end()))
  if in_head.is_empty() { return none }
  inserted = try insertions.in_changed(store, lines, in_head)
  Original { source: likeliest, head_size, insertions: inserted, is_whole: false }
}

// Whether a source is the likelier one for where it stands, though a rival has more of the words.
fn Original.frames(self, lines: Lines, rival: SourceId) -> Bool {
  starts_copy = not @insertions.any(insertion => insertion.span.start == 0)
  ends_copy = not @insertions.any(insertion => insertion.span.end == lines.text.size)
  starts_copy and (ends_copy or @source > rival)
}

// Whether a rival's run is only inserted lines that repeat it. If it might be a changed copy, it
// has to be flagged as one.
fn Original.repeats(self, store: Store, lines: Lines, run: Run, is_of_whole: Bool) -> Bool {
  index = @insertions.partition_point(insertion => insertion.span.end < run.end)
  around = @insertions.get(index) else return false
  text = store.source(run.source).text
  around.span.start <= run.start
    and (is_of_whole
      or @is_below_header(around)
      or [run.start, run.end].all(
        at => lines.is_start(at) and sentences.is_edge(text, run.in_source(at))
      ))
}
