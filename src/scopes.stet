// The sources that each `from=` path names, which are where its samples' origins are looked for.
import ./packed { Packed }

pub type Scopes { by_path: Map<List<u8>, List<Size>> }

// `names` are the sources', as they were given. Each one's endings are looked up, since there may
// be thousands of paths too.
pub fn Scopes.new(paths: [Text], names: [Str]) -> Scopes {
  var by_path = Map<List<u8>, List<Size>>()
  for path in paths { by_path[path.bytes] = [] }
  for source, name in names {
    for start in 0..name.size {
      if start > 0 and name[start - 1] != '/' { continue }
      if edit by_path.get(name.bytes[start..]) is some(named) { named.push(source) }
    }
  }

  Scopes { by_path }
}

// Returns the sources that one of the paths names, in order.
pub fn Scopes.named_by(self, path: Str) -> [Size] {
  if @by_path.get(path.bytes) is some(named) { named } else { [] }
}

// Calls `find` with the indexes of the `paths` that are the same, and with just the sources that
// they name, so that no others count toward its limits. Those that name none get all the sources.
// Each item that's found is a source, a sample and what it has there.
pub inline fn Scopes.search<T: Copy + Owned>(
  self,
  paths: [Text?],
  sources: [Packed],
  find: pure fn([Size], [Packed]) -> List<(Size, Size, T)> allowing threaded,
) -> List<(Size, Size, T)> {
  var anywhere = List<Size>(), by_path = Map<Text, List<Size>>()
  for i, given in paths {
    if given is some(path) and not @named_by(path).is_empty() {
      by_path.get_or_insert(path, []).push(i)
    } else {
      anywhere.push(i)
    }
  }

  // A source is only searched once for each ending of its name, however many paths there are.
  groups = by_path.entry_list()
  var by_group = List.filled(groups.size, List<(Size, Size, T)>())
  by_group.threaded_each((n, edit found) => {
    named = @named_by(groups[n].key)
    found = find(groups[n].value, named.map(source => sources[source]))
    for edit item in found { item.0 = named[item.0] }
  })

  if not anywhere.is_empty() { by_group.push(find(anywhere, sources)) }
  by_group.flatten()
}
