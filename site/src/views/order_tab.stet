// The Timber order tab: what's entered for the order, and then what comes of it.
import ../rules/order { Order }
import ../state
import ./timber_order { Coverage, OrderTable }

pub view OrderTab() {
  // This follows the saved job, and not a drag's preview, so it costs a drag nothing.
  live order = Order(state.current_job)

  <div class="stack timber-order">
    <div class="settings">
      <WallTicks/>
    </div>
    <Coverage job={state.current_job} order={@order}/>
    <OrderTable order={@order}/>
  </div>
}

view WallTicks() {
  <fieldset>
    <legend>"Walls to order"</legend>
    <div class="row">
      for index, wall in state.current_job.walls key index {
        <label>
          <input
            type="checkbox"
            checked={wall.is_ticked}
            on.change={state.change_job(it => it.walls[index].is_ticked = checked)}
          />
          {wall.name}
        </label>
      }
    </div>
  </fieldset>
}
