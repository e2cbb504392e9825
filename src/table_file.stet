// The tables as they're written in the journal's folder.
import ./tables { Mistake, Tables }

// While there's a mistake, there are no tables, so that none is rolled as it used to be.
pub type TableFile { pub readonly tables: Frozen<Tables>, pub readonly mistake: Mistake? }

pub fn TableFile.new(source: Str) -> TableFile {
  (known, mistake) = interpret(source)
  TableFile { tables: known, mistake }
}

fn interpret(source: Str) -> (Frozen<Tables>, Mistake?) {
  known = tables.parse(source) catch mistake { return (Frozen.of(Tables.empty()), mistake) }
  (Frozen.of(known), none)
}
