// Chooses stand-ins. They're drawn from the system's random numbers and not derived from the real
// value, so they tell nothing about it except its shape and what its group declares.
import ./check_digits { Check }
import ./shapes { Shape, Style }
import ./substitutions { Substitutions }

const name_draws = 16
const plain_draws = 2

// Returns a free stand-in, or none if every other value that could be one is taken. A value with
// nothing to replace, such as "" or "-", stands for itself.
pub fn invent(original: Str, style: Style, known: Substitutions) -> Text? {
  proved require not known.declared.placeholders.has(original)
  claim if result is some(stand_in) { not known.is_taken(stand_in) }
  claim if result is some(stand_in) { shapes.looks_like(stand_in, original, style) }
  claim if result is some(stand_in) { known.declared.allows(original, stand_in) }
  claim if result == original { shapes.has_nothing_to_replace(original) }

  var shape = Shape.of(original, style)
  if shape.count() == 1 {
    return if known.is_taken(original) { none } else { original }
  }

  (start_count, end_count) = known.declared.fixed_ends(original)
  shape.fix_ends(original, start_count, end_count)
  proof shapes.what_fits_looks_alike(shape, original, style)
  invent_other(original, shape, style, known)
}

fn invent_other(original: Str, shape: Shape, style: Style, known: Substitutions) -> Text? {
  claim if result is some(stand_in) { stand_in != original and not known.is_taken(stand_in) }
  claim if result is some(stand_in) { shape.fits(stand_in) }
  claim if result is some(stand_in) { known.declared.allows(original, stand_in) }

  names = if style is :name { name_draws } else { 0 }
  is_iban = known.declared.check == :iban and Check.iban.passes(original)
  for draw in 0..names + plain_draws {
    candidate = if draw < names {
      shape.random_name()
    } else if is_iban {
      random_iban(shape)
    } else {
      shape.random_value()
    }

    if is_free(candidate, original, known) and not is_real(candidate, known) { return candidate }
  }

  search_crowded(original, shape, known)
}

// Only one draw in 100 is valid by chance, so this works out the check digits. If a pattern fixes
// them, that's left to the search.
fn random_iban(shape: Shape) -> Text {
  claim shape.fits(result)

  drawn = shape.random_value()
  if check_digits.mend_iban(drawn) is some(mended) and shape.has(mended) { mended } else { drawn }
}

// Visits the shape's values in a random order, since ids such as 1 to 9999 need every one of them.
//
// Of the first two that are free, it prefers one that isn't yet known as a real value. So when only
// two are left, the one that remains is never the value that will need it.
fn search_crowded(original: Str, shape: Shape, known: Substitutions) -> Text? {
  claim if result is some(stand_in) { stand_in != original and not known.is_taken(stand_in) }
  claim if result is some(stand_in) { shape.fits(stand_in) }
  claim if result is some(stand_in) { known.declared.allows(original, stand_in) }

  (count, is_all_numbered) = (shape.count(), shape.is_all_numbered())
  stride = random_stride(count)
  var index = Random.below(count), second_best: Text? = none
  for _ in 0..count {
    index = (index + stride) % count
    candidate = if is_all_numbered { shape.nth(index) } else { shape.random_value() }
    if not is_free(candidate, original, known) { continue }
    if not is_real(candidate, known) { return candidate }
    if second_best is not none { break }
    second_best = candidate
  }

  second_best
}

// Returns a step that reaches every index below `count` before it repeats one.
fn random_stride(count: Int) -> Int {
  loop {
    stride = 1 + Random.below(count)
    if stride.gcd(count) == 1 { return stride }
  }
}

fn is_free(candidate: Str, original: Str, known: Substitutions) -> Bool {
  candidate != original
    and not known.is_taken(candidate)
    and known.declared.allows(original, candidate)
}

fn is_real(candidate: Str, known: Substitutions) -> Bool { known.stand_ins.has(candidate) }
