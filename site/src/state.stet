// The job, which is saved in the browser, and the part of it that's being worked on.
import storage
import ./rules/cutting { cutting_list }
import ./rules/frame { Frame }
import ./rules/job { example_job }

live store = storage.slot("job", example_job())

pub live current_job = @store.value
pub live shown_wall = @current_job.walls[0]
pub live shown_frame = Frame(@shown_wall, @current_job.lintels)
pub live lines = cutting_list(@shown_frame.timbers)
