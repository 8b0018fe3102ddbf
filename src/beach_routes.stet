// The routes for what stands on the beach.
import error
import server/http { Request, Response, SignedIn, Staff }
import server/verbs { Verbs }
import ./beach { Beach }
import ./clock { Now }
import ./refusals
import ./spoiled
import ./state { database }

pub fn add_routes(edit router: http.Router<Text>) {
  router.read("GET /beach", show)

  // This is room for the fullest beach however it's written, and time to try it against every
  // booking that's left in the season.
  router.with(http.Options { max_body: 1 << 20, cpu: 60s, time_limit: 120s }, group => {
    // allow(mass-assignment): every field of the beach is the librarian's to set.
    group.write("PUT /beach", replace_beach)
  })
}

fn show(_: SignedIn<Text>, request: Request) -> Beach {
  database.read(request, state => state.beach)
}

fn replace_beach(librarian: Staff<Text>, request: Request, sent: Beach) -> Response {
  database.write(request, librarian, (state, tx) => {
    if sent.mistake() is some(mistake) {
      fail refusals.explained(error.bad_request(code: "bad_beach"), mistake)
    }

    state.beach = sent
    if spoiled.first(state, Now.at(tx.now), _ => true) is some(it) { fail it.refusal() }
    http.empty(204)
  })
}
