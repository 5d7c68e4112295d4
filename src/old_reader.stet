// The older Python module, python/formulas.py. old_reader.py answers this port by calling it.
import glue
import ./book { LeafCount }
import ./gathering { Description }

pub port OldReader {
  leaf_counts(formula: Str) readonly -> List<LeafCount> fails glue.LibraryError
  write_formula(gatherings: [Description]) readonly -> Text
}
