// The layout of a laptop's disk, which is mounted at DOCK/NAME.
import io

// An empty folder that tells one of the cart's laptops from a memory stick, or from a mount point
// with nothing mounted on it.
pub const tag = ".cart"

pub fn add_tag(laptop: io.Folder) { laptop.make_folders(tag) }
