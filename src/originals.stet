// Decides which message a first copy is of. Added lines may repeat any other message, so its words
// alone can suggest several.
import ./insertions { Insertion, Lines }
import ./runs { Run }
import ./sentences
import ./store { SourceId, Store }

// This many of the sources that share the most with a copy are tried, and so are this many of the
// latest, since a short one may share no fingerprint with it.
const tried_sources = 8

// If `is_whole`, the copy has all of the source's words, and nothing else but the insertions.
pub data Original { source: SourceId, insertions: List<Insertion>, is_whole: Bool }

pub fn find(store: Store, lines: Lines) -> Original? {
  found = runs.find(store, lines.text)
  var shared_size = Map<SourceId, Int>()
  for run in found { shared_size.get_or_insert(run.source, 0) += run.size() }

  var tried = shared_size.keys().sorted_by(source => -shared_size[source])
  tried.truncate(tried_sources)
  for source in max(store.source_count() - tried_sources, 0)..store.source_count() {
    tried.push_unique(source)
  }

  var wholes = List<Original>()
  for source in tried.sorted() {
    text = store.source(source).text
    inserted = insertions.in_whole(lines, text) else continue
    wholes.push(Original { source, insertions: inserted, is_whole: true })
    shared_size[source] = text.size
  }

  likeliest = try shared_size.keys().max_by(source => (shared_size[source], source))
  is_whole = wholes.any(original => original.source == likeliest)
  its_runs = found.filter(run => run.source == likeliest)
  for other in reverse wholes {
    if other.source == likeliest or its_runs.is_empty() or not other.frames(lines, likeliest) {
      continue
    }

    if its_runs.all(run => other.repeats(store, lines, run, is_whole)) { return other }
  }

  if is_whole {
    return wholes.first_where(original => original.source == likeliest)
  }

  inserted = try insertions.in_changed(store, lines, its_runs)
  Original { source: likeliest, insertions: inserted, is_whole: false }
}

// Whether a source is the likelier one for where it stands, though a rival has more of the words.
fn Original.frames(self, lines: Lines, rival: SourceId) -> Bool {
  starts_copy = not @insertions.any(insertion => insertion.span.start == 0)
  ends_copy = not @insertions.any(insertion => insertion.span.end == lines.text.size)
  starts_copy and (ends_copy or @source > rival)
}

// Whether a rival's run is only inserted lines that repeat it. If it might be a changed copy, it
// has to be flagged as one.
fn Original.repeats(self, store: Store, lines: Lines, run: Run, is_of_whole: Bool) -> Bool {
  index = @insertions.partition_point(insertion => insertion.span.end < run.end)
  around = @insertions.get(index) else return false
  text = store.source(run.source).text
  around.span.start <= run.start
    and (is_of_whole
      or [run.start, run.end].all(
        at => lines.is_start(at) and sentences.is_edge(text, run.in_source(at))
      ))
}
