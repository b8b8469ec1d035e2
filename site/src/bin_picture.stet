// The bin from above, with a tile for each corner.
import ../../share/corners { Corner }
import ../../src/board { Availability, CornerStatus }
import ../../src/feeding

// Its children go where their corners are, by their `data-corner`.
pub view BinFrame(children: view()) {
  <div class="bin">
    children()
    <p class="bin-front">"Front of the bin"</p>
  </div>
}

pub view BinPicture(corners: [CornerStatus]) {
  <BinFrame>
    for status in corners { <CornerTile status={status}/> }
  </BinFrame>
}

view CornerTile(status: CornerStatus) {
  live corner: Corner = status.corner

  <article
    class="corner"
    class.is-chosen={status.availability is :suggested | :held_by_you}
    data-corner={@corner.name}
  >
    <header>
      <h2>{@corner.title}</h2>
      <AvailabilityTag availability={status.availability}/>
    </header>
    if status.availability is :free {
      <button
        class="small"
        aria-label="Claim {@corner.label} instead"
        on.click={await Server.feeding.claim_corner(@corner)}
      >
        "Claim instead"
      </button>
    }
  </article>
}

view AvailabilityTag(availability: Availability) {
  match availability {
    :suggested => <span class="tag go">"Feed next"</span>
    :free => <span class="tag">"Open"</span>
    :held_by_you => <span class="tag go">"Yours"</span>
    :held_by(name) => <span class="tag held">"Claimed by {name}"</span>
    :closed => <span class="tag closed">"Has food"</span>
  }
}
