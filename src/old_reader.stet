// The older Python module, python/formulas.py. old_reader.py answers this port by calling it.
import glue
import ./book { LeafCount }

pub port OldReader {
  leaf_counts(formula: Str) readonly -> List<LeafCount> fails glue.LibraryError
}
