// What a page that was built from this source gives as its edition (share/edition.stet).
import { createHash } from "node:crypto"
import { readdirSync, readFileSync } from "node:fs"

const hash = createHash("sha256")
for (const folder of ["../share/", "../site/src/"].map(it => new URL(it, import.meta.url))) {
  for (const name of readdirSync(folder, { recursive: true }).sort()) {
    if (name.endsWith(".stet")) hash.update(readFileSync(new URL(name, folder)))
  }
}

export const edition = { _edition: hash.digest("hex").slice(0, 16) }
