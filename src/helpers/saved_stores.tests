// Stores that the built servers of earlier releases wrote, for made-up people.
import server/scenarios { TestClient, anonymous }
import ../reset
import ./scenes { play_on }
import ./steps { accept }

// This is from before periods had minimums. Ann and the administrator have an entry in Spring,
// which has closed, and in Fall, which is open until March 15, 2027.
pub const before_minimums = embed "../../test/before_minimums/"

// This is from da0eb62, before an address could be corrected. Spring is open until March 15, 2027,
// from 3% to 6%. Cy hasn't signed up, and his reminder was given up. Everyone else has.
//
//     José, 10%     josé@example.com
//     Jo, 8%        jo@müller.example
//     Lu            lu@xn--mller-kva.example
//     Max One, 5%   max@müller.example
//     Max Two       max@xn--mller-kva.example
//     Cy, 2%        cy@example-.com
pub const before_corrections = embed "../../test/before_corrections/"

// Starts the server on one of those, and gives the scene its administrator.
pub fn play_on_store(store: [(Str, [u8])], scene: fn(TestClient)) {
  paths: List<Text> = store.map(file => "data/{file.0}")
  play_on(List.filled_by(store.size, i => (paths[i][..], store[i].1)), () => {
    // A scene can't check a password that was hashed outside one.
    anonymous().send(Server.reset.send_link("admin@example.com"))
    scene(accept("admin"))
  })
}
