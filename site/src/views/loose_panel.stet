// The pits that have shaken loose, and those that are off the shelves.
import icons { Icon }
import ../bench
import ../inspection
import ../rules/finds { Pit }
import ../rules/misfits { Misfit }
import ../sorting
import ./pottery { Pot }

pub view LoosePanel() {
  <section class="panel" aria-label="Shaken loose" tabindex="-1">
    <h2>"Shaken loose"</h2>
    if not sorting.is_settled {
      <p>"Once the shelves settle, any pit that still fits badly will shake loose."</p>
    } else if inspection.loose.is_empty() {
      <p>"No single pit, or pair of neighbors, fits badly enough to shake loose."</p>
    }
    for misfit in inspection.loose { <LoosePit misfit={misfit}/> }
    for pit in bench.dig.pits {
      if not pit.is_shelved() { <UnshelvedPit pit={pit}/> }
    }
  </section>
}

view LoosePit(misfit: Misfit) {
  name = bench.dig.name_of(misfit.id)
  style = bench.dig.styles.get(misfit.style) else return

  <div class="misfit">
    <Pot ware={style.ware} size={34}/>
    <p><strong>{name}</strong>" "<small>"spoils the {style.name} spindle"</small></p>
    <button
      class="small"
      aria-label="Look at why {name} is loose"
      on.click={inspection.look_at(misfit.id)}
    >
      <Icon name={icons.search}/>"Look"
    </button>
  </div>
}

view UnshelvedPit(pit: Pit) {
  <div class="unshelved">
    <p>
      <strong>{pit.name}</strong>" "
      <small>
        if pit.is_aside {
          "is set aside, and left out of the fit"
        } else {
          "has no sherds counted yet"
        }
      </small>
    </p>
    if pit.is_aside {
      <button class="small" aria-label="Put back {pit.name}" on.click={inspection.put_back(pit.id)}>
        "Put back"
      </button>
    }
  </div>
}
