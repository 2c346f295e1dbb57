// The routes by which volunteers say which builds they'll run, and until when, and editors
// see and end those offers.
import error
import json { Json }
import server/http { Request, Response }
import server/verbs { Verbs }
import ./access { Editor, Volunteer }
import ./browsers { BuildNames }
import ./paging { Page, Paging }
import ./state { Offer, State, database, find_unknown }

const max_offer_time = 7 * 24h

pub fn add_routes(edit router: http.Router<Text>) {
  router.read("GET /me/offer", show_offer)
  router.write("PUT /me/offer", put_offer)
  router.write("DELETE /me/offer", end_own_offer)
  router.read("GET /offers", list_offers)
  router.write("DELETE /offers/:volunteer", end_any_offer)
}

// An offer that has run out keeps its row until the next replaces it, so there's one for each
// member at most.
fn live_offer(state: State, volunteer: Str, now: Moment) -> Offer? {
  offer = try state.offers.get(volunteer)
  if offer.is_live(now) { offer } else { none }
}

data OfferView is Json { builds: List<Text>, until: Moment }

fn show_offer(volunteer: Volunteer, request: Request) -> OfferView {
  now = Clock.now()
  database.read(request, state => {
    offer = error.found(live_offer(state, volunteer.caller.id, now))
    OfferView { builds: offer.builds, until: offer.until }
  })
}

data OfferForm is Json { builds: BuildNames, until: Moment }

fn put_offer(volunteer: Volunteer, request: Request, form: OfferForm) -> Response {
  named = form.builds.map(name => Text(name))
  database.write(request, volunteer.caller, (state, tx) => {
    access.check_role(tx, :volunteer)
    if find_unknown(state.builds, named) is some(at) { fail browsers.unknown_build(at) }
    if not tx.now < form.until <= tx.now + max_offer_time {
      fail error.new(422, "An offer has to end in the next seven days.", code: "bad_until")
    }

    builds = Set.of(named).keys().sorted()
    state.offers.put(tx.user_id, Offer { builds, until: form.until })
    http.json_of(200, OfferView { builds, until: form.until })
  })
}

fn end_own_offer(volunteer: Volunteer, request: Request) -> Response {
  database.write(request, volunteer.caller, (state, tx) => {
    end_offer(edit state, tx.user_id, tx.now)
    http.empty(204)
  })
}

data ListedOffer is Json { volunteer: Text, builds: List<Text>, until: Moment }

fn list_offers(_: Editor, request: Request, paging: Paging) -> Page<ListedOffer> {
  now = Clock.now()
  database.read(request, state => {
    page = state.offers.all().page(paging.from, paging.limit, (volunteer, offer) => {
      if not offer.is_live(now) { return none }
      ListedOffer { volunteer, builds: offer.builds, until: offer.until }
    })

    Page { items: page.items, next: page.next }
  })
}

fn end_any_offer(editor: Editor, request: Request, volunteer: Str) -> Response {
  database.write(request, editor.caller, (state, tx) => {
    access.check_role(tx, :editor)
    end_offer(edit state, volunteer, tx.now)
    http.empty(204)
  })
}

fn end_offer(edit state: State, volunteer: Str, now: Moment) {
  if live_offer(state, volunteer, now) is none { fail error.not_found() }
  state.offers.remove(volunteer)
}
