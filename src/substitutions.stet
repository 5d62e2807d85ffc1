// One group's pairs of real values and stand-ins.
import bytes { Bytes }
import ./declarations { Declarations }
import ./older_vaults
import ./shapes { has_nothing_to_replace }

// `originals` is saved along with `stand_ins`, so the claims are tested whenever a table is loaded.
pub type Substitutions {
  pub readonly stand_ins: Map<Text, Text>,

  // Each text that's taken, and the value that took it. That's every stand-in, and also the numbers
  // from `reserve_older_numbers`, which are no value's stand-in.
  originals: Map<Text, Text>,

  pub readonly declared: Declarations = Declarations {},
}
  claim every original, stand_in in @stand_ins { @originals.get(stand_in) == original }
  // No real value stands for itself.
  claim every original, stand_in in @stand_ins {
    stand_in != original or has_nothing_to_replace(original)
  }
  claim every original, stand_in in @stand_ins { @declared.tolerates_saved(original, stand_in) }

pub Substitutions is Bytes

pub fn Substitutions.new() -> Substitutions { Substitutions { stand_ins: Map(), originals: Map() } }

// Every pair and declaration of `earlier` is still here.
pub spec fn Substitutions.extends(self, earlier: Substitutions) -> Bool {
  @declared.includes(earlier.declared)
    and every original, stand_in in earlier.stand_ins { @stand_ins.get(original) == stand_in }
}

pub fn Substitutions.is_taken(self, candidate: Str) -> Bool { @originals.has(candidate) }

pub fn Substitutions.add(edit self, original: Str, stand_in: Str) {
  require not @stand_ins.has(original), not @is_taken(stand_in)
  proved require stand_in != original or has_nothing_to_replace(original)
  proved require @declared.tolerates_saved(original, stand_in)
  claim @stand_ins.get(original) == stand_in
  claim @extends(old self)

  @stand_ins[original] = stand_in
  @originals[stand_in] = original
}

// Returns false, and changes nothing, unless every saved pair obeys the new declarations.
pub fn Substitutions.declare(edit self, declared: Declarations) -> Bool {
  if not @stand_ins.all((original, stand_in) => declared.tolerates_saved(original, stand_in)) {
    return false
  }

  @declared = declared
  true
}

// Marks as taken the plain spellings of stand-ins from before signs (older_vaults.stet).
pub fn Substitutions.reserve_older_numbers(edit self) {
  claim identical(@stand_ins, old @stand_ins)

  for original, stand_in in @stand_ins {
    number = older_vaults.number_to_reserve(original, stand_in) else continue
    if not @originals.has(number) { @originals[number] = original }
  }
}
