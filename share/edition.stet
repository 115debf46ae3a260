// The page works out outcomes with its own copy of the rules, and a tab can outlive its release. So
// each query that it works them out from takes an Edition, which only a page that was built from
// the same source as the server can give. Nothing here has to be changed by hand.
import codec
import sha256 { Sha256 }

const shared_files = embed "../share/"
const page_files = embed "../site/src/"

pub const this_edition: Text = fingerprint(shared_files, page_files)

pub type Edition = Text where it == this_edition, "This page is out of date. Please reload it."

fn fingerprint(shared: [(Str, [u8])], page: [(Str, [u8])]) -> Text {
  var hash = Sha256()
  for files in [shared, page] {
    for (name, source) in files {
      if name.ends_with(".stet") { hash.add(source) }
    }
  }

  codec.hex(hash.digest()[..8])
}
