// Where an invitation's link leads. The link is /join#CODE.
import router
import ../../src/invitations { Offer }
import ./layout { Shell }
import ./place_fields { describe }

type Lookup = looking | found(Offer) | refused(Text)

view JoinScreen() at "/join" in Shell {
  live code = router.fragment()
  var lookup = Lookup.looking

  // This asks only once, since accepting uses the invitation up.
  task look_up {
    restart on @code

    @lookup = :looking
    offer = await Server.invitations.offer(@code) catch error {
      @lookup = :refused(error.message)
      return
    }

    @lookup = :found(offer)
  }

  <title>"Your invitation"</title>
  <div class="card stack short-form">
    match @lookup {
      :looking => <p class="muted">"Opening your invitation…"</p>
      :refused(reason) => <p>{reason}</p>
      :found(offer) => <OfferCard offer={offer} code={@code}/>
    }
  </div>
}

view OfferCard(offer: Offer, code: Text) {
  <h1>"{offer.invited_by} has invited you to {offer.household}"</h1>
  <p><span class="badge primary">{describe(offer.place)}</span></p>
  <p class="muted">
    "You'll see whether the pets have eaten, claim their meals and log their treats."
  </p>
  <button
    class="primary"
    on.click={
      await Server.invitations.accept(code)
      router.replace("/")
    }
  >
    "Join the household"
  </button>
}
