// The sheets to take to the saw. While this dialog is open, it's printed in place of the page.
import icons { Icon }
import widgets/dialog
import ../rules/cutting { cutting_list }
import ../rules/frame { Frame }
import ../rules/job { Job }
import ../rules/order { Order }
import ../rules/paper { Paper }
import ../rules/tags { Numbering }
import ../rules/wall { Wall }
import ../state
import ./checks { Packings, Warnings }
import ./cutting_table { CuttingTable }
import ./elevation { Elevation, JoinKey, Unshown }
import ./saw_plan { SawPlan }
import ./strips { Strips }
import ./timber_order { Coverage, OrderTable }
import ./whole_job { WholeJob }

pub view Printout(on.close) {
  var is_every_wall = true
  live job = state.current_job

  <dialog.Dialog class="printout" aria-label="Site sheets" on.close={on.close()}>
    <div class="row print-tools">
      <label>
        <input type="checkbox" role="switch" checked={edit @is_every_wall}/>"Every wall"
      </label>
      <button class="end" on.click={on.close()}>"Close"</button>
      <button class="primary" autofocus on.click={Window.print()}>
        <Icon name={icons.printer}/>"Print"
      </button>
    </div>
    for index, wall in @job.walls key index {
      if @is_every_wall or index == state.wall_index { <WallSheets job={@job} wall={wall}/> }
    }
    if @is_every_wall and @job.walls.size > 1 {
      <SiteSheet job={@job} title="All walls: cutting list"><WholeJob job={@job}/></SiteSheet>
    }
    if @is_every_wall { <OrderSheets job={@job}/> }
  </dialog.Dialog>
}

view WallSheets(job: Job, wall: Wall) {
  live frame = Frame(wall, job.lintels)
  live lines = cutting_list(@frame.timbers)
  live numbering = Numbering(wall, @frame, @lines, Paper(wall))

  <SiteSheet job={job} title="{wall.name}: cutting list">
    <Warnings wall={wall} lintels={job.lintels}/>
    <Elevation
      wall={wall}
      frame={@frame}
      tags={@numbering.tags}
      role="img"
      aria-label="Frame of {wall.name}"
    />
    <Unshown numbers={@numbering.unshown}/>
    <JoinKey wall={wall}/>
    <Packings frame={@frame}/>
    <CuttingTable lines={@lines} label="Timbers for {wall.name}"/>
  </SiteSheet>
  <SiteSheet job={job} title="{wall.name}: plate marks">
    <Warnings wall={wall} lintels={job.lintels}/>
    <Strips wall={wall} frame={@frame}/>
  </SiteSheet>
}

// The order goes to the yard and the plan stays at the saw, so each says what's left out.
view OrderSheets(job: Job) {
  live order = Order(job)

  <SiteSheet job={job} title="Timber order">
    <Coverage job={job} order={@order}/>
    <OrderTable order={@order}/>
  </SiteSheet>
  <SiteSheet job={job} title="Saw plan">
    <Coverage job={job} order={@order}/>
    <SawPlan job={job} order={@order}/>
  </SiteSheet>
}

view SiteSheet(job: Job, title: Str, children: view()) {
  <section class="site-sheet">
    <header>
      <h2>{title}</h2>
      if not job.are_sizes_confirmed { <strong>"Sizes not confirmed"</strong> }
      <span>{job.name}</span>
    </header>
    children()
  </section>
}
