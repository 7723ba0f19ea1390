// One cutting list for all the walls together.
import ../rules/job { Job }
import ../rules/warnings { warnings }
import ./cutting_table { CuttingTable }

pub view WholeJob(job: Job) {
  live lines = job.lines()
  live pieces = @lines.sum(line => line.quantity)

  <div class="stack whole-job">
    <p class="muted">
      "{@pieces.with_noun("piece", "pieces")} for {job.walls.size.with_noun("wall", "walls")}. The numbers on a drawing go with that wall's own list, and not with this one."
    </p>
    for i, wall in job.walls key i {
      for j, warning in warnings(wall, job.lintels) key j {
        <p class="alert danger">"{wall.name}: {warning.text()}"</p>
      }
    }
    <CuttingTable lines={@lines} label="Every wall's timbers"/>
  </div>
}
