// One cutting list for all the walls together.
import ../rules/job { Job }
import ./checks { NamedWarnings }
import ./cutting_table { CuttingTable }

pub view WholeJob(job: Job) {
  live lines = job.lines()
  live pieces = @lines.sum(line => line.quantity)

  <div class="stack whole-job">
    <p class="muted">
      "{@pieces.with_noun("piece", "pieces")} for {job.walls.size.with_noun("wall", "walls")}. The numbers on a drawing go with that wall's own list, and not with this one."
    </p>
    <NamedWarnings walls={job.walls} lintels={job.lintels}/>
    <CuttingTable lines={@lines} label="Every wall's timbers"/>
  </div>
}
