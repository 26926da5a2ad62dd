// The sources that each `from=` path names.

pub type Scopes { by_path: Map<List<u8>, List<Size>> }

// `names` are the sources', as they were given. Each one's endings are looked up, since there may
// be thousands of paths too.
pub fn Scopes.new(paths: [Text], names: [Str]) -> Scopes {
  var by_path = Map<List<u8>, List<Size>>()
  for path in paths { by_path[path.bytes] = [] }
  for source, name in names {
    for start in 0..name.size {
      if start > 0 and name[start - 1] != '/' { continue }
      if edit by_path.get(name.bytes[start..]) is some(named) { named.push(source) }
    }
  }

  Scopes { by_path }
}

// Returns the sources that one of the paths names, in order.
pub fn Scopes.named_by(self, path: Str) -> [Size] {
  if @by_path.get(path.bytes) is some(named) { named } else { [] }
}
