// One pit's finds, laid out beside its neighbors' shares.
import fields
import extra/data_table
import widgets/dialog
import ../bench
import ../inspection
import ../rules/finds { Pit, Ware, whole }
import ../rules/leeway { Run }
import ../rules/margins
import ./pottery { Sherds }

// With fewer sherds than this, chance alone can move a share by a lot.
const small_sample = 30

const tray_width = 230.0

data Line { ware: Ware, style: Text, count: Int, width: F64, above: Text, here: Text, below: Text }
Line is fields.Fields

data Neighbors { above: Pit?, below: Pit? }

fn neighbors_of(pit: Pit) -> Neighbors {
  place = bench.order.find(pit.id) else return Neighbors { above: none, below: none }
  Neighbors { above: bench.shelved.get(place - 1), below: bench.shelved.get(place + 1) }
}

fn percent(pit: Pit, style: Int) -> Text {
  rounded = (pit.share(style) * 100 + whole / 2) / whole
  if rounded == 0 and pit.counts[style] > 0 { "<1%" } else { "{rounded}%" }
}

fn points(hundredths: Int) -> Text { "{hundredths / 100}.{(hundredths % 100).zero_pad(2)}" }

pub view CloserLook(pit: Pit) {
  live neighbors = neighbors_of(pit)

  <dialog.Dialog
    class="closer-look"
    aria-label="A closer look at {pit.name}"
    on.close={inspection.look_away()}
  >
    <h2>"{pit.name} "<small class="muted">{pit.total().with_noun("sherd", "sherds")}</small></h2>
    <p class="finding">{finding(pit, @neighbors)}</p>
    if leeway.of(bench.dig, pit.id) is some(run) {
      <p>
        <span class="margin">
          "Its margin for chance is {points(margins.margin(pit))} percentage points."
        </span>" "
        <span class="leeway">{describe(run)}</span>
      </p>
    }
    <Comparison pit={pit} neighbors={@neighbors}/>
    <footer>
      <button on.click={inspection.set_aside(pit.id)}>"Set it aside"</button>
      <button class="primary" autofocus on.click={inspection.look_away()}>
        "Leave it on the shelf"
      </button>
    </footer>
  </dialog.Dialog>
}

fn finding(pit: Pit, neighbors: Neighbors) -> Text {
  var sentences = List<Text>()
  misfits = inspection.loose + inspection.may_be_chance
  if misfits.first_where(misfit => misfit.id == pit.id) is some(misfit) {
    style = misfit.style
    beside = [neighbors.above, neighbors.below].filter_map(
      it => it.map(other => "{percent(other, style)} in {other.name}")
    )
    sentences.push(
      "{bench.dig.styles[style].name} makes up {percent(pit, style)} of this pit, against {beside.join(" and ")}."
    )
    if inspection.loose.has(misfit) {
      sentences.push("Its fill may be mixed, or the pit may have had a special use.")
    } else {
      sentences.push("That may be chance, since it has too few sherds to judge.")
    }

    if bench.dig.pins.any(pin => pin.touches(pit.id)) {
      sentences.push("A pin may also be holding it out of place.")
    }
  } else {
    sentences.push("This pit hasn't shaken loose.")
  }

  if pit.total() < small_sample and not inspection.may_be_chance.any(it => it.id == pit.id) {
    sentences.push("With so few sherds, its shares owe a lot to chance.")
  }

  sentences.join(" ")
}

fn describe(run: Run) -> Text {
  if run.top == run.bottom { return "It has no leeway." }
  "Its leeway runs from {bench.shelved[run.top].name} to {bench.shelved[run.bottom].name}."
}

fn lines(pit: Pit, neighbors: Neighbors) -> List<Line> {
  List.filled_by(bench.dig.styles.size, at => Line {
    ware: bench.dig.styles[at].ware,
    style: bench.dig.styles[at].name,
    count: pit.counts[at],
    width: tray_width * F64(pit.share(at)) / F64(whole),
    above: neighbors.above.map(other => percent(other, at)) else "",
    here: percent(pit, at),
    below: neighbors.below.map(other => percent(other, at)) else "",
  })
}

view Comparison(pit: Pit, neighbors: Neighbors) {
  live columns = [
    data_table.column("style", "Style", sortable: false),
    data_table.column("count", "Sherds", sortable: false),
    data_table.column(
      "above",
      "Above: {neighbors.above?.name else ""}",
      sortable: false,
      hidden: neighbors.above is none,
      numeric: true,
    ),
    data_table.column("here", "Here", sortable: false, numeric: true),
    data_table.column(
      "below",
      "Below: {neighbors.below?.name else ""}",
      sortable: false,
      hidden: neighbors.below is none,
      numeric: true,
    ),
  ]
  live table = data_table.table(lines(pit, neighbors), line => line.ware.name, @columns)

  <data_table.Table table={@table} label="Shares of each style" cards={false}>
    view cell(line, field) {
      match field {
        "count" => <Tray line={line} pit={pit}/>
        "here" => <strong>{line.here}</strong>
        else => "{@table.cell_text(line, field)}"
      }
    }
  </data_table.Table>
}

view Tray(line: Line, pit: Pit) {
  <span class="tray">
    <svg viewBox="{-tray_width / 2.0} -31 {tray_width} 34" width={tray_width} aria-hidden="true">
      if line.count > 0 {
        <Sherds pit={pit.id} ware={line.ware} width={line.width}/>
      }
    </svg>
    {line.count}
  </span>
}
