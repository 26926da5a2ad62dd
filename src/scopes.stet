// The sources that each `from=` path names, which are where its samples' origins are looked for.
import ./grouping { InSource, by_source }
import ./packed { Packed }

pub type Scopes { by_path: Map<List<u8>, List<Size>> }

pub spec fn is_named(name: [u8], path: [u8]) -> Bool {
  not path.is_empty() and (name == path or name.ends_with(['/'] + path))
}

// Whether `named` has just those of the first `count` sources that a path names, in order.
spec fn are_named(named: [Size], path: [u8], names: [Str], count: Int) -> Bool {
  every source in named { source < count }
    and every i in 1..named.size { named[i - 1] < named[i] }
    and every source in 0..min(count, names.size) {
      named.has(source) == is_named(names[source].bytes, path)
    }
}

// `names` are the sources', as they were given. Each one's endings are looked up, since there may
// be thousands of paths too.
pub fn Scopes.new(paths: [Text], names: [Str]) -> Scopes {
  claim every path in paths {
    are_named(result.named_by(path), path.bytes, names, names.size)
  }

  var by_path = Map<List<u8>, List<Size>>()
  for path in paths { by_path[path.bytes] = [] }
  for source, name in names {
    invariant every path, named in by_path { are_named(named, path, names, source) }

    add_source(edit by_path, source, name.bytes)
  }

  Scopes { by_path }
}

fn add_source(edit by_path: Map<List<u8>, List<Size>>, source: Size, name: [u8]) {
  claim every path: List<u8> { by_path.has(path) == (old by_path).has(path) }
  claim every path, named in by_path {
    named == (old by_path)[path] + if is_named(name, path) { [source] } else { [] }
  }

  for start in 0..name.size {
    invariant every path: List<u8> { by_path.has(path) == (old by_path).has(path) }
    invariant every path, named in by_path {
      named
        == (old by_path)[path]
          + if is_named(name, path) and path.size > name.size - start { [source] } else { [] }
    }

    if start > 0 and name[start - 1] != '/' { continue }
    if edit by_path.get(name[start..]) is some(named) { named.push(source) }
  }
}

// Returns the sources that one of the paths names, in order.
pub fn Scopes.named_by(self, path: Str) -> [Size] {
  if @by_path.get(path.bytes) is some(named) { named } else { [] }
}

// Calls `find` with the indexes of the `paths` that are the same, and with just the sources that
// they name, so that no others count toward its limits. Those that name none get all the sources.
// Each item that `find` returns is a source, a sample and what it has there.
pub inline fn Scopes.search<T: Copy + Owned>(
  self,
  paths: [Text?],
  sources: [Packed],
  find: pure fn([Size], [Packed]) -> List<(Size, Size, T)> allowing threaded,
) -> List<InSource<T>> {
  var anywhere = List<Size>(), by_path = Map<Text, List<Size>>()
  for i, given in paths {
    if given is some(path) and not @named_by(path).is_empty() {
      by_path.get_or_insert(path, []).push(i)
    } else {
      anywhere.push(i)
    }
  }

  // A source is only searched once for each ending of its name, however many paths there are.
  groups = by_path.entry_list()
  var by_group = List.filled(groups.size, List<(Size, Size, T)>())
  by_group.threaded_each((n, edit found) => {
    named = @named_by(groups[n].key)
    found = find(groups[n].value, named.map(source => sources[source]))
    for edit item in found { item.0 = named[item.0] }
  })

  if not anywhere.is_empty() { by_group.push(find(anywhere, sources)) }
  by_source(by_group.flatten())
}
