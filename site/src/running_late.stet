// The passages that won't arrive in time as things stand. Only the musician is shown these.
import ../../share/calendar { Today }
import ../../src/boards { BoardReport }
import ./jobs
import ./timing

const listed_count = 5

pub view RunningLate(board: BoardReport, today: Today) {
  live late = jobs.running_late(board, today)
  live rest = @late.size - listed_count

  if not @late.is_empty() {
    <section class="running-late">
      <h2>"Running late"</h2>
      <ol class="list">
        for job in @late[..min(listed_count, @late.size)] key job.passage.id {
          deadline = job.deadline else continue
          <li>
            <div>
              <a href="/passages/{job.passage.id}">{job.name()}</a>
              <small>
                "{timing.due_words(deadline, today)}. "
                {timing.promise_words(job.passage, deadline, today)}
              </small>
            </div>
          </li>
        }
      </ol>
      if @rest > 0 {
        <p>"{@rest.with_noun("more passage is", "more passages are")} running late."</p>
      }
    </section>
  }
}
