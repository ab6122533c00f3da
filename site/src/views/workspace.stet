// The dig, either as shelves or as a table of counts.
import widgets/tabs
import ../bench
import ./cabinet { Cabinet }
import ./counts { Counts }
import ./toolbar { Toolbar }

pub table Side | label: Str {
  shelves      | "Shelves"
  counts       | "Counts"
}

var side = Side.shelves

// The sorting stops, so that no row moves away while it's being typed in.
pub fn turn_to(chosen: Side) {
  bench.set_sorting(false)
  @side = chosen
}

pub view Workspace() {
  <section class="workspace" aria-label={bench.study.title}>
    <div class="bar">
      <tabs.Tabs
        id="sides"
        aria-label="Views"
        items={Side.all}
        selected={@side}
        on.select={turn_to(value)}
      >
        view label(tab) { {tab.label} }
      </tabs.Tabs>
      if @side == :shelves { <Toolbar/> }
    </div>
    <tabs.Panel id="sides" class="workspace">
      match @side {
        :shelves if bench.shelved.is_empty() => <BareShelves/>
        :shelves => <Cabinet/>
        :counts => <Counts/>
      }
    </tabs.Panel>
  </section>
}

view BareShelves() {
  <div class="panel empty">
    <h2>"The shelves are bare"</h2>
    <p>"A pit goes on a shelf once it has some sherds, unless it's set aside."</p>
    <button on.click={turn_to(:counts)}>"Enter counts"</button>
  </div>
}
