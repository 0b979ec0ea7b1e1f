// Why leaving wrappers out changes no setting that's used, for the proofs.

part of wrappers

// A setting has the same value inside the first `depth` layers as if none were left out.
spec fn is_unchanged(setting: Setting, layers: [Layer], omitted: [Bool], depth: Int) -> Bool {
  0 <= depth <= min(layers.size, omitted.size)
    and value_inside(setting, layers, omitted[..depth]) == value_in_feed(setting, layers[..depth])
}

spec fn value_in_feed(setting: Setting, layers: [Layer]) -> [u8] {
  innermost = layers.last() else return []
  innermost.sets.get(setting) else value_in_feed(setting, layers[..layers.size - 1])
}

// Its value in the document, inside as many layers as `omitted` has.
spec fn value_inside(setting: Setting, layers: [Layer], omitted: [Bool]) -> [u8] {
  depth = omitted.size - 1
  if depth < 0 or depth >= layers.size { return [] }
  if not omitted[depth] and layers[depth].sets.get(setting) is some(value) { return value }
  value_inside(setting, layers, omitted[..depth])
}

// The listing, or a layer from this depth in that may stay, takes the setting from further out.
spec fn is_needed(setting: Setting, layers: [Layer], needed: Set<Setting>, depth: Int) -> Bool {
  decreases layers.size - depth

  layer = layers.get(depth) else return needed.has(setting)
  may_stay = not layer.may_go
    or any each, _ in layer.sets { is_needed(each, layers, needed, depth + 1) }
  not layer.sets.has(setting)
    and (is_needed(setting, layers, needed, depth + 1) or (may_stay and layer.uses.has(setting)))
}

spec fn supplies(layers: [Layer], needed: Set<Setting>, depth: Int) -> [Setting] {
  layer = layers.get(depth) else return []
  layer.sets.keys().filter(each => is_needed(each, layers, needed, depth + 1))
}

proof fn needs_are_met(
  setting: Setting,
  layers: [Layer],
  needed: Set<Setting>,
  omitted: [Bool],
  depth: Int,
) {
  require 0 <= depth <= layers.size, omitted.size == layers.size
  require every at, layer in layers {
    if omitted[at]
        and is_needed(setting, layers, needed, at + 1)
        and layer.sets.get(setting) is some(value) {
      value == value_inside(setting, layers, omitted[..at])
    }
  }

  claim if is_needed(setting, layers, needed, depth) {
    is_unchanged(setting, layers, omitted, depth)
  }

  decreases depth

  if depth > 0 { needs_are_met(setting, layers, needed, omitted, depth - 1) }
}
