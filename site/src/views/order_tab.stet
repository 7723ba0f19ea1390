// The Timber order tab: what's entered for the order, and then what comes of it.
import ../rules/order { Order }
import ../rules/timber { Section }
import ../state
import ./lengths_field { LengthsField }
import ./number_field { Millimetres, refuse }
import ./saw_plan { SawPlan }
import ./timber_order { Coverage, OrderTable }

pub view OrderTab() {
  // This follows the saved job, and not a drag's preview, so it costs a drag nothing.
  live order = Order(state.current_job)

  <div class="stack timber-order">
    <div class="settings">
      <WallTicks/>
      <StockFields/>
      <OwnLengths needed={@order.sizes}/>
    </div>
    <Coverage job={state.current_job} order={@order}/>
    if not @order.sticks.is_empty() {
      <h3>"To buy"</h3>
      <OrderTable order={@order}/>
      <h3>"Saw plan"</h3>
      <SawPlan job={state.current_job} order={@order}/>
    }
  </div>
}

view WallTicks() {
  <fieldset>
    <legend>"Walls to order"</legend>
    <div class="row">
      for index, wall in state.current_job.walls key index {
        <label>
          <input
            type="checkbox"
            checked={wall.is_ticked}
            on.change={state.change_job(it => it.walls[index].is_ticked = checked)}
          />
          {wall.name}
        </label>
      }
    </div>
  </fieldset>
}

view StockFields() {
  live stock = state.current_job.stock

  <div class="stock">
    <label>
      "Stock lengths"
      <LengthsField
        label="Stock lengths"
        lengths={@stock.lengths}
        on.enter={state.change_job(it => it.stock.lengths = copy value)}
        on.clear={refuse("Stock lengths", "Enter at least one length.")}
      />
    </label>
    <Millimetres
      label="Saw cut"
      amount={@stock.saw_cut}
      on.enter={state.change_job(it => it.stock.saw_cut = value)}
    />
  </div>
}

// A size that has its own lengths is listed even when it isn't needed, so that they can be cleared.
view OwnLengths(needed: [Section]) {
  live own = state.current_job.stock.own_lengths
  live sizes = needed + @own.keys().filter(size => not needed.has(size))

  fn clear(size: Section) {
    state.change_job(it => it.stock.own_lengths.retain((other, _) => other != size))
  }

  if @sizes.is_empty() { return }

  <fieldset>
    <legend>"Sizes that are sold in other lengths"</legend>
    for size in @sizes key size {
      <div class="own-lengths">
        <span>
          {size.text()}
          if not needed.has(size) { <small class="muted">" (not needed now)"</small> }
        </span>
        <LengthsField
          label="Stock lengths for {size.text()}"
          lengths={@own.get(size) else []}
          placeholder="As above"
          on.enter={state.change_job(it => it.stock.own_lengths[size] = copy value)}
          on.clear={clear(size)}
        />
        <button
          class="ghost small"
          aria-label="Clear the lengths for {size.text()}"
          disabled={not @own.has(size)}
          on.click={clear(size)}
        >
          "Clear"
        </button>
      </div>
    }
  </fieldset>
}
