// The top of the page: the evening's name, its figures, and the buttons that affect all of it.
import icons { Icon }
import ./desk
import ./project_menu { ProjectMenu }
import ./totals { Totals }
import ./wording { hours }

pub view Masthead() {
  <header class="sky dark">
    <div class="bar">
      <div class="names">
        <p class="product">"Work in Evening Pieces"</p>
        <h1>{desk.project.title}</h1>
      </div>
      <div class="tools">
        <button
          class="icon"
          aria-label="Undo"
          data-tip="Undo"
          disabled={not desk.can_undo}
          on.click={desk.undo()}
        >
          <Icon name={icons.undo_2}/>
        </button>
        <button
          class="icon"
          aria-label="Redo"
          data-tip="Redo"
          disabled={not desk.can_redo}
          on.click={desk.redo()}
        >
          <Icon name={icons.redo_2}/>
        </button>
        <ProjectMenu/>
      </div>
    </div>
    <Summary/>
  </header>
}

view Summary() {
  live totals = Totals.of(desk.plan)

  <dl class="totals">
    <div>
      <dt>"tasks handed out"</dt><dd>"{@totals.tasks_placed} of {@totals.tasks_unfinished}"</dd>
    </div>
    <div><dt>"of work tonight"</dt><dd>{hours(@totals.work_minutes)}</dd></div>
    <div><dt>"of reading first"</dt><dd>{hours(@totals.reading_minutes)}</dd></div>
    <div tabindex="0" data-tip="Compared with giving each of these tasks to a different newcomer">
      <dt>"of reading spared"</dt><dd class="lamp">{hours(@totals.spared_minutes)}</dd>
    </div>
  </dl>
}
