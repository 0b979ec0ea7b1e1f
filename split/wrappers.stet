// Chooses the ancestors to leave out of a listing's document. A wrapper has to stay if what's
// inside it would otherwise lose or change a namespace, its language, its base or its xml:space.

part wrappers_meaning

import ../xml/context { Setting }
import ../xml/lexer
import ./inherited
import ./options { Options }

// Tells for each ancestor's start tag, from the root in, whether it's left out. `details` has what
// follows each one. The tags and the listing have to be well formed.
pub fn to_omit(around: [[u8]], details: [List<u8>], listing: [u8], options: Options) -> List<Bool> {
  claim inherited.obeys_omit(result, around, details, options)
  claim every depth, tag in around {
    if result[depth] and context.set_by(tag) returns sets { not sets.has(context.base.bytes) }
  }

  var may_go = List<Bool>(), may_lose_setting = false
  for depth, tag in around {
    invariant may_go.size == depth and every done in 0..depth {
      may_go[done] == inherited.may_omit(around[done], done, details, options)
        and (may_lose_setting or not may_go[done] or not context.may_set(around[done]))
    }

    may_go.push(depth > 0 and details_of(details, depth).is_empty() and is_wrapper(tag, options))
    if may_go[depth] and context.may_set(tag) { may_lose_setting = true }
  }

  // Most wrappers plainly set nothing, and then the listing needn't be read again.
  if not may_lose_setting { return may_go }

  layers = List.filled_by(around.size, depth => {
    sets = context.set_by(around[depth])
    Layer {
      // A base is relative to the one around it, so not even one that's repeated can go.
      may_go: may_go[depth] and not sets.has(context.base.bytes),
      sets,
      uses: context.used_in(concat([around[depth], details_of(details, depth)])),
    }
  })

  var needed = context.used_in(listing)
  for setting, _ in context.set_by(listing) { needed.swap_remove(setting) }
  choose(layers, needed)
}

fn details_of(details: [List<u8>], depth: Size) -> [u8] { details.get(depth) else [] }

fn is_wrapper(tag: [u8], options: Options) -> Bool {
  lexer.tag_name(tag) is some(name) and options.omit.any(each => each.bytes == name.local)
}

// An ancestor's start tag and its details.
data Layer { may_go: Bool, sets: Map<Setting, List<u8>>, uses: Set<Setting> }

// Tells which layers are left out, given the settings that the listing needs from them.
fn choose(layers: [Layer], take needed: Set<Setting>) -> List<Bool> {
  claim result.size == layers.size and every depth, layer in layers {
    if result[depth] { layer.may_go } else { not layer.may_go or not layer.sets.is_empty() }
  }

  // Nothing changes for the listing, or for a layer that stays.
  claim every setting in old needed { is_unchanged(setting, layers, result, layers.size) } by {
    needs_are_met(setting, layers, old needed, result, layers.size)
  }

  claim every depth, layer in layers {
    every setting in layer.uses {
      result[depth] or is_unchanged(setting, layers, result, depth + 1)
    }
  } by {
    needs_are_met(setting, layers, old needed, result, depth)
  }

  dispensable(layers, supplied_by(layers, needed))
}

// Returns the settings that something inside each layer gets from it.
fn supplied_by(layers: [Layer], take needed: Set<Setting>) -> List<List<Setting>> {
  claim result.size == layers.size
  claim every depth in 0..layers.size { result[depth] == supplies(layers, old needed, depth) }

  var supplied = List.filled(layers.size, List<Setting>())
  for depth, layer in reverse layers {
    invariant every each: Setting {
      needed.has(each) == is_needed(each, layers, old needed, depth)
    }

    invariant supplied.size == layers.size
      and every done in depth..layers.size { supplied[done] == supplies(layers, old needed, done) }

    supplied[depth] = layer.sets.keys().filter(setting => needed.has(setting))
    if layer.may_go and supplied[depth].is_empty() { continue }
    needed.add_all(layer.uses)
    for setting, _ in layer.sets { needed.swap_remove(setting) }
  }

  supplied
}

// A layer that may go does, if those that stay around it already have the values that it supplies.
fn dispensable(layers: [Layer], supplied: [List<Setting>]) -> List<Bool> {
  require supplied.size == layers.size
  claim result.size == layers.size
  claim every depth, layer in layers {
    if result[depth] { layer.may_go } else { not layer.may_go or not supplied[depth].is_empty() }
  }

  claim every depth, layer in layers {
    every each in supplied[depth] {
      not result[depth] or value_of(each, layer.sets) == value_inside(each, layers, result[..depth])
    }
  }

  var in_force = Map<Setting, List<u8>>(), omitted = List<Bool>()
  for depth, layer in layers {
    invariant omitted.size == depth
    invariant every each: Setting {
      (in_force.get(each) else []) == value_inside(each, layers, omitted)
    }

    goes = layer.may_go
      and supplied[depth].all(each => value_of(each, layer.sets) == value_of(each, in_force))
    omitted.push(goes)
    if goes { continue }
    for setting, value in layer.sets { in_force[setting] = value }
  }

  omitted
}

// An empty namespace or language is the same as none.
fn value_of(setting: Setting, values: Map<Setting, List<u8>>) -> [u8] {
  values.get(setting) else []
}
