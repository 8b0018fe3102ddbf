// The routes by which organizers find and book places.
import server/http { Request, SignedIn }
import server/verbs { Verbs }
import ./clock { Now }
import ./offers { Wanted }
import ./state { database }
import ./views { PlanView }

pub fn add_routes(edit router: http.Router<Text>) { router.read("GET /offer", show_offer) }

// An offer reserves nothing.
fn show_offer(_: SignedIn<Text>, request: Request, wanted: Wanted) -> PlanView {
  now = Now.at(Clock.now())
  views.of_plan(wanted.date, database.read(request, state => offers.find(state, now, wanted)))
}
