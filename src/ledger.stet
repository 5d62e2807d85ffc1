// How far each set has got, so that a later run can carry on from there.
import bytes { Bytes }
import ./dates { ShiftUnit }
import ./manifest { Digest, Manifest }
import ./owners { RunId }

pub data Ledger { sets: Map<Text, Progress> = Map() }

pub Ledger is Bytes { is_saved = true }

// A resumed run doesn't read its export again before it writes. So raise this whenever that reading
// would now save more, or refuse more, and runs that were begun before then will start over.
pub const current_revision = 1

pub data Progress {
  source: Source,
  run: RunId,
  unit: ShiftUnit = :day,
  revision: Int = 0,
  stage: Stage,
}

// All that a set is made from, apart from the table.
pub data Source { plan: Digest, files: Manifest }

// A run that's killed as it delivers leaves its set `ready`, wherever the files are. The manifest
// of the converted files lets the next run tell them from someone else's folder of the same name.
pub type Stage = writing | ready(Manifest) | delivered(Manifest)

// Earlier work counts only if the plan and every file are still the same.
pub fn Ledger.progress(self, set: Str, source: Source) -> Progress? {
  found = try @sets.get(set)
  if found.source == source { found } else { none }
}

pub fn Progress.summary(self) -> Text {
  state = match @stage {
    :writing | :ready(_) => "unfinished"
    :delivered(_) => "delivered"
  }

  "{state}, {@source.files.entries.size.with_noun("file", "files")}"
}
