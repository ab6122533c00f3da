// The pits that fit badly, and those that are off the shelves.
import icons { Icon }
import ../bench
import ../inspection
import ../rules/finds { Pit }
import ../rules/misfits { Misfit }
import ../sorting
import ./pottery { Pot }

pub view LoosePanel() {
  <section class="panel" aria-label="Shaken loose" tabindex="-1">
    <h2>"Shaken loose"</h2>
    if not sorting.is_settled {
      <p>
        "Once the shelves settle, any pit that still fits badly will shake loose, unless it may be chance."
      </p>
    } else if inspection.loose.is_empty() {
      <p>"No single pit, or pair of neighbors, fits badly enough to shake loose."</p>
    }
    for misfit in inspection.loose { <MisfitRow misfit={misfit} is_loose={true}/> }
    for pit in bench.dig.pits {
      if not pit.is_shelved() { <UnshelvedPit pit={pit}/> }
    }
  </section>
}

pub view ChancePanel() {
  if not inspection.may_be_chance.is_empty() {
    <section class="panel" aria-label="May be chance" tabindex="-1">
      <h2>"May be chance"</h2>
      for misfit in inspection.may_be_chance { <MisfitRow misfit={misfit} is_loose={false}/> }
    </section>
  }
}

view MisfitRow(misfit: Misfit, is_loose: Bool) {
  name = bench.dig.name_of(misfit.id)
  style = bench.dig.styles.get(misfit.style) else return

  <div class="misfit">
    <Pot ware={style.ware} size={34}/>
    <p>
      <strong>{name}</strong>" "
      <small>
        if is_loose { "spoils the {style.name} spindle" } else { "has too few sherds to judge" }
      </small>
    </p>
    <button
      class="small"
      aria-label={
        if is_loose { "Look at why {name} is loose" } else { "Look at why {name} may be chance" }
      }
      on.click={inspection.look_at(misfit.id)}
    >
      <Icon name={icons.search}/>"Look"
    </button>
  </div>
}

view UnshelvedPit(pit: Pit) {
  <div class="unshelved">
    <p>
      <strong>{pit.name}</strong>" "
      <small>
        if pit.is_aside {
          "is set aside, and left out of the fit"
        } else {
          "has no sherds counted yet"
        }
      </small>
    </p>
    if pit.is_aside {
      <button class="small" aria-label="Put back {pit.name}" on.click={inspection.put_back(pit.id)}>
        "Put back"
      </button>
    }
  </div>
}
