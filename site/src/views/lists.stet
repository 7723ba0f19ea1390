// The tabs under the drawing.
import widgets/tabs
import ../state
import ./cutting_table { CuttingTable }
import ./strips { Strips }
import ./workbench

table Listing | label: Str {
  cutting     | "Cutting list"
  marks       | "Plate marks"
}

var shown = Listing.cutting

pub view Lists() {
  <section class="lists">
    <tabs.Tabs
      id="lists"
      aria-label="Lists"
      items={Listing.all}
      selected={@shown}
      on.select={@shown = value}
    >
      view label(listing) { {listing.label} }
    </tabs.Tabs>
    <tabs.Panel id="lists">
      match @shown {
        :cutting => <CuttingTable
          lines={state.lines}
          label="This wall's timbers"
          on.point={workbench.light(value)}
        />
        :marks => <Strips wall={state.shown_wall} frame={state.shown_frame}/>
      }
    </tabs.Panel>
  </section>
}
