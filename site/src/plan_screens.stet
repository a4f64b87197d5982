// The screens where a guide posts an outing, and edits one.
import editing { Draft }
import locale
import router
import ../../share/money { shillings }
import ../../share/plan { Plan }
import ../../src/account
import ../../src/board { Listing }
import ../../src/guiding
import ./layout { Shell }
import ./plan_fields { DescriptionFields, TermsFields, TimeField }
import ./wording

view PostScreen() at "/post" in Shell {
  live me = await Server.account.me()

  <PostForm may_post={@me.may_post} like={none}/>
}

view PostAgainScreen(id: Text) at "/outings/{id}/again" in Shell {
  live me = await Server.account.me()
  live detail = await Server.board.outing(id)

  <PostForm may_post={@me.may_post} like={@detail.listing}/>
}

// The form begins with all of `like` but its day.
view PostForm(may_post: Bool, like: Listing?) {
  var draft = Draft<Plan>.blank().preset((edit new) => if like is some(earlier) {
    new.description.set(earlier.description)
    new.terms.leaves_at.set(earlier.terms.leaves_at)
    new.terms.cost.set(earlier.terms.cost)
    new.terms.places.set(earlier.terms.places)
  })

  <title>"Post an outing"</title>
  <div class="stack sheet">
    <h1>"Post an outing"</h1>
    if may_post {
      <form
        class="card"
        edits={edit @draft}
        key={1}
        on.submit={
          id = await Server.guiding.post(form)
          form.reset()
          router.push("/outings/{id}")
        }
      >
        <DescriptionFields description={edit @draft.description}/>
        <TermsFields terms={edit @draft.terms}/>
        <p class="muted">"The day, cost and places are fixed once someone offers."</p>
        <footer>
          <button type="button" on.click={router.push("/")}>"Cancel"</button>
          <button class="primary">"Post it"</button>
        </footer>
      </form>
    } else {
      <p class="alert">
        "Only a guide can post an outing. If you are one, ask an admin for the role."
      </p>
    }
  </div>
}

view EditScreen(id: Text) at "/outings/{id}/edit" in Shell {
  live detail = await Server.board.outing(id)

  <title>"Edit the outing"</title>
  <div class="stack sheet">
    <h1>"Edit the outing"</h1>
    if @detail.may_edit {
      <EditForm listing={@detail.listing} may_move={@detail.may_move} key={id}/>
    } else {
      <p class="alert">
        "Only its guide can edit an outing, and only until it's over or canceled."
      </p>
    }
  </div>
}

view EditForm(listing: Listing, may_move: Bool) {
  var draft = Draft.of(Plan { description: listing.description, terms: listing.terms })
  live is_fixed = listing.offer_count > 0

  // An offer may arrive, or the outing leave, while the guide is typing. What they had typed in the
  // fields that this hides would otherwise stop every save.
  task put_back_terms {
    run while @is_fixed
    restart on may_move

    @draft.terms.day.set(listing.terms.day)
    @draft.terms.cost.set(listing.terms.cost)
    @draft.terms.places.set(listing.terms.places)
    if not may_move { @draft.terms.leaves_at.set(listing.terms.leaves_at) }
  }

  <form
    class="card"
    edits={edit @draft}
    key={listing.id}
    on.submit={
      await Server.guiding.update(listing.id, form)
      router.push("/outings/{listing.id}")
    }
  >
    <DescriptionFields description={edit @draft.description}/>
    if listing.phase is :confirmed {
      <p class="alert">"If you change the meeting point, your riders will be mailed."</p>
    }
    if @is_fixed {
      terms = listing.terms
      if may_move {
        <TimeField terms={edit @draft.terms}/>
        <p class="alert">
          "If you change the time, everyone who is booked or still offering will be mailed."
        </p>
      } else {
        <p class="alert">
          "It was due to leave at {locale.time(terms.leaves_at)}, so the time can't change."
        </p>
      }
      <p class="alert fixed">
        "Someone has offered, so the day, cost and places are fixed: {wording.short_day(terms)} · {shillings(terms.cost)} · {terms.places.with_noun("place", "places")}."
      </p>
    } else {
      <TermsFields terms={edit @draft.terms}/>
    }
    <footer>
      <button type="button" on.click={router.push("/outings/{listing.id}")}>"Cancel"</button>
      <button class="primary">"Save"</button>
    </footer>
  </form>
}
