// The routes for what stands on the beach.
import error
import server/http { Request, Response, SignedIn, Staff }
import server/verbs { Verbs }
import ./beach { Beach }
import ./refusals
import ./state { database }

pub fn add_routes(edit router: http.Router<Text>) {
  router.read("GET /beach", show)

  // allow(mass-assignment): every field of the beach is the librarian's to set.
  router.write("PUT /beach", replace_beach)
}

fn show(_: SignedIn<Text>, request: Request) -> Beach {
  database.read(request, state => state.beach)
}

fn replace_beach(librarian: Staff<Text>, request: Request, sent: Beach) -> Response {
  if sent.mistake() is some(mistake) {
    fail refusals.explained(error.bad_request(code: "bad_beach"), mistake)
  }

  database.write(request, librarian, (state, _) => {
    state.beach = sent
    http.empty(204)
  })
}
