import widgets/tooltips
import ./crew { CrewPanel }
import ./desk
import ./flags { LeftoversPanel }
import ./outline_view { OutlinePanel }

view Page() {
  <div class="page">
    <header class="sky">
      <p class="brand">"Work in Evening Pieces"</p>
      <h1>{desk.project.title}</h1>
    </header>
    <main>
      <div class="board"><div class="stack"><OutlinePanel/><LeftoversPanel/></div><CrewPanel/></div>
    </main>
    <tooltips.Tooltips/>
  </div>
}
