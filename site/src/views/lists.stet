// The tabs under the drawing.
import widgets/tabs
import ../state
import ./cutting_table { CuttingTable }
import ./workbench

table Listing | label: Str {
  cutting     | "Cutting list"
}

var shown = Listing.cutting

pub view Lists() {
  <section class="lists">
    <tabs.Tabs
      id="lists"
      aria-label="Lists"
      items={Listing.all}
      selected={@shown}
      on.select={@shown = value}
    >
      view label(listing) { {listing.label} }
    </tabs.Tabs>
    <tabs.Panel id="lists">
      match @shown {
        :cutting => <CuttingTable
          lines={state.lines}
          label="This wall's timbers"
          on.point={workbench.light(value)}
        />
      }
    </tabs.Panel>
  </section>
}
