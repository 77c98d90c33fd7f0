// Numbers the folders in a site's paths. Each is looked up by its parent and its own name, since
// hashing its whole path would take time that grows with the square of a page's depth.

pub type FolderId = Size

// This stands for the empty path, which is the parent of the outermost folders.
const root: FolderId = 0

// A folder is any start of a page's path that ends in `/`, other than `/` alone or one in a query.
pub spec fn is_folder(path: [u8]) -> Bool {
  path.size > 1 and path[path.size - 1] == '/' and every byte in path { byte != '?' }
}

pub spec fn holds(folder: [u8], path: [u8]) -> Bool {
  is_folder(folder) and folder.is_prefix_of(path)
}

spec fn is_parent(parent: [u8], folder: [u8]) -> Bool {
  (parent.is_empty() or holds(parent, folder))
    and parent.size < folder.size
    and every at in max(parent.size, 1)..folder.size - 1 { folder[at] != '/' }
}

pub type Tree {
  pub readonly paths: List<[u8]>,        // by id
  ids: Map<(FolderId, [u8]), FolderId>,  // by parent, and the rest of the path
}
  claim @paths.size > 0 and @paths[root].is_empty()
  // A folder has just one id.
  claim every a in 0..@paths.size {
    every b in 0..a { @paths[a] != @paths[b] }
  }
  claim every key, id in @ids {
    key.0 < id < @paths.size and @paths[id] == @paths[key.0] + key.1
  }
  claim every id in 1..@paths.size {
    any key, found in @ids { found == id and is_parent(@paths[key.0], @paths[id]) }
  }

pub fn Tree.new() -> Tree { Tree { paths: ["".bytes], ids: Map() } }

// Returns the folder's id, after adding it if it's new.
fn Tree.add(edit self, parent: FolderId, path: [u8]) -> FolderId {
  from path
  proved require parent < @paths.size and is_parent(@paths[parent], path)
  claim (old @paths).is_prefix_of(@paths)
  claim result < @paths.size and @paths[result] == path

  key = (parent, path[@paths[parent].size..])
  if @ids.get(key) is some(id) { return id }

  @ids[key] = @paths.size
  @paths.push(path)
  @paths.size - 1
}

// True if these are all the folders that hold the page with this path, from the outside in.
pub spec fn Tree.are_holders(self, holders: [FolderId], path: [u8]) -> Bool {
  (every id in holders { id < @paths.size and holds(@paths[id], path) })
    and (every a in 0..holders.size {
      every b in 0..a { @paths[holders[b]].size < @paths[holders[a]].size }
    })
    and every at in 0..path.size {
      if is_folder(path[..at + 1]) {
        any id in holders { @paths[id].size == at + 1 }
      }
    }
}

pub fn Tree.add_folders_of(edit self, path: [u8]) -> List<FolderId> {
  from path
  claim (old @paths).is_prefix_of(@paths)
  claim @are_holders(result, path)

  var holders = List<FolderId>()
  for at, byte in path {
    invariant every before in 0..at { path[before] != '?' }
    invariant every id in holders {
      id < @paths.size and holds(@paths[id], path) and @paths[id].size <= at
    }

    invariant every end in 1..at {
      if path[end] == '/' {
        any id in holders { @paths[id].size == end + 1 }
      }
    }

    if byte == '?' { break }
    if byte == '/' and at > 0 { holders.push(@add(holders.last() else root, path[..at + 1])) }
  }

  holders
}

// A page's list has a folder's id exactly when that folder holds the page.
pub proof fn Tree.holders_are_exact(self, holders: [FolderId], path: [u8], id: FolderId) {
  require @are_holders(holders, path), id < @paths.size
  claim holders.has(id) == holds(@paths[id], path)
}
