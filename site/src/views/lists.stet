// The tabs under the drawing.
import widgets/tabs
import ../state
import ./cutting_table { CuttingTable }
import ./lintel_table { LintelTable }
import ./order_tab { OrderTab }
import ./strips { Strips }
import ./whole_job { WholeJob }
import ./workbench

table Listing | label: Str {
  cutting     | "Cutting list"
  marks       | "Plate marks"
  lintels     | "Lintel table"
  whole_job   | "All walls"
  order       | "Timber order"
}

var shown = Listing.cutting

pub fn show_lintels() {
  @shown = :lintels
  Window.scroll_to("listings")
}

pub view Lists() {
  <section class="lists" id="listings">
    <tabs.Tabs
      id="lists"
      aria-label="Lists"
      items={Listing.all}
      selected={@shown}
      on.select={@shown = value}
    >
      view label(listing) { {listing.label} }
    </tabs.Tabs>
    <tabs.Panel id="lists">
      match @shown {
        :cutting => <CuttingTable
          lines={state.lines}
          label="This wall's timbers"
          on.point={workbench.light(value)}
        />
        :marks => <Strips wall={state.shown_wall} frame={state.shown_frame}/>
        :lintels => <LintelTable/>
        :whole_job => <WholeJob job={state.current_job}/>
        :order => <OrderTab/>
      }
    </tabs.Panel>
  </section>
}
