// One snapshot at full size, in a frame, to look at or to save.
import browser
import widgets/dialog
import ./photo { Photo }
import ./seating { Chair, chair_name }
import ./snapshot { Snapshot }
import ./wording { time_rounded_up }

pub view Keepsake(snapshot: Snapshot, on.close) {
  live said = "“{snapshot.remark()}”"
  live time = time_rounded_up(snapshot.picture.instant.tick)
  live facts = "{snapshot.owner()} · {snapshot.verdict()} · {@time} into the song"

  <dialog.Dialog class="keepsake" aria-label={snapshot.owner()} on.close={on.close()}>
    <figure>
      <Photo chair={snapshot.chair} picture={snapshot.picture} aria-hidden={true}/>
      <figcaption>
        <p class="said">{@said}</p>
        <p class="facts">{@facts}</p>
        if snapshot.left_early { <p class="left">"Left early"</p> }
      </figcaption>
    </figure>
    <footer>
      <button on.click={save(snapshot.chair)}>"Save this picture"</button>
      <button class="primary" autofocus on.click={on.close()}>"Close"</button>
    </footer>
  </dialog.Dialog>

  // This is the file that's saved. Its words would shrink with it in a small window.
  <div hidden>
    <svg id="keepsake" viewBox="0 0 620 720" font-family="Georgia, serif" text-anchor="middle">
      <rect width="620" height="720" rx="6" fill="#fbf6e9"/>
      <Photo
        chair={snapshot.chair}
        picture={snapshot.picture}
        x="30"
        y="30"
        width="560"
        height="560"
      />
      <text x="310" y="642" font-size="26" font-style="italic" fill="#2b1d3a">{@said}</text>
      <text x="310" y="686" font-size="19" fill="#6a5d73">{@facts}</text>
      if snapshot.left_early {
        <text x="310" y="711" font-size="17" font-weight="700" fill="#08602f">"Left early"</text>
      }
    </svg>
  </div>
}

fn save(chair: Chair) {
  drawing = document.get_element_by_id("keepsake") else return
  text = XMLSerializer().serialize_to_string(drawing)
  Files.download(Files.from_bytes("eclipse-{chair_name(chair)}.svg", "image/svg+xml", text))
}
