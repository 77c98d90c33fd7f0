// Numbers the folders in a site's paths. Each is looked up by its parent and its own name, since
// hashing its whole path would take time that grows with the square of a page's depth.

pub type FolderId = Size

// This stands for `/`, which isn't a folder.
const root: FolderId = 0

pub type Tree {
  pub readonly paths: List<[u8]>,        // by id
  ids: Map<(FolderId, [u8]), FolderId>,  // by parent and name, which includes its final /
}

pub fn Tree.new() -> Tree { Tree { paths: ["/".bytes], ids: Map() } }

// Returns the folder's id, after adding it if it's new.
fn Tree.add(edit self, parent: FolderId, path: [u8]) -> FolderId {
  from path

  key = (parent, path[@paths[parent].size..])
  if @ids.get(key) is some(id) { return id }
  @ids[key] = @paths.size
  @paths.push(path)
  @paths.size - 1
}

// Returns the folders that hold the page with this path, from the outside in.
pub fn Tree.add_folders_of(edit self, path: [u8]) -> List<FolderId> {
  from path

  var holders = List<FolderId>()
  for at, byte in path {
    if byte == '?' { break }
    if byte == '/' and at > 0 { holders.push(@add(holders.last() else root, path[..at + 1])) }
  }

  holders
}
