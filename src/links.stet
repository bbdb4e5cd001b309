// Finds the names in the archive that look like copies, but only lead back to the card.
import file_details
import ./listing { Entry, Identity, Listing }

// Returns such a name for each of `originals` that has one, by the original's path.
pub fn find(
  originals: [Entry],
  card: Listing,
  archive: Listing,
  archive_path: Path,
) -> Map<Text, Text> {
  var links = Map<Text, Text>()
  if originals.is_empty() { return links }

  on_card = card.identities()
  var by_target = Map<Identity, Text>()
  for entry in archive.entries {
    if target_of(entry, archive_path) is some(target) and on_card.has(target) {
      _ = by_target.get_or_insert(target, entry.path)
    }
  }

  var by_card_path = Map<Text, Text>()
  for entry in card.entries {
    if by_target.get(entry.identity) is some(link) { by_card_path[entry.path] = link }
  }

  for original in originals {
    if way_to(original.path, by_card_path) is some(link) { links[original.path] = link }
  }

  links
}

// A regular file is its own target, which finds hard links. A link that can't be followed has none:
// it's no copy either way, so its file is just reported as absent.
fn target_of(entry: Entry, archive_path: Path) -> Identity? {
  if entry.is_file() { return entry.identity }
  if entry.stamp.kind != :link { return none }

  path = try archive_path.inside(entry.path)
  target = file_details.metadata(path.any_links(), follow: true) catch _ { return none }
  Identity.of(try target)
}

// Returns a path in the archive that reaches a card file, by a link to it or to a folder above it.
fn way_to(path: Str, links: Map<Text, Text>) -> Text? {
  var above = path
  loop {
    if links.get(above) is some(link) { return link + path[above.size..] }
    (parent, some(_)) = above.cut_last('/') else break
    above = parent
  }

  links.get("").map(link => "{link}/{path}")
}
